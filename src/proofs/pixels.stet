// Lemmas about the pixels of bytes that are joined or cut.
part of steps

pub proof fn pixels_join(first: [u8], second: [u8]) {
  require first.size % 3 == 0
  claim pixels_of(first + second) == pixels_of(first) + pixels_of(second)
}

pub proof fn pixels_of_part(bytes: [u8], start: Int, end: Int) {
  require 0 <= start <= end <= bytes.size, start % 3 == 0
  claim pixels_of(bytes[start..end]) == pixels_of(bytes)[start / 3..end / 3]
}

pub proof fn pixels_go_on(bytes: [u8], start: Int, end: Int) {
  require 0 <= start <= end <= bytes.size, start % 3 == 0
  claim pixels_of(bytes[..end]) == pixels_of(bytes[..start]) + pixels_of(bytes[start..end])
}
