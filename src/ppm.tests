fn pixels_of(file: [u8]) -> List<u8> {
  picture = decode(file)
  copy picture.pixels()
}

test "both forms give the same pixels" {
  expect pixels_of("P6 2 1 255 abcdef") == "abcdef".bytes
  expect pixels_of("P3\n2 1\n255\n97 98 99 # first\n100\t101 102") == "abcdef".bytes
}

test "a picture knows its width" {
  expect decode("P6 2 1 255 abcdef".bytes).width == 2
  expect decode("P3 1 2 255 1 2 3 4 5 6".bytes).width == 1
}

test "a header may have comments, and a pixel may look like a space or a comment" {
  expect pixels_of("P6# by hand\r1 # wide\n1\n255\n\n# ") == "\n# ".bytes
}

test "a binary file is written back byte for byte" (pixels: List<[u8; 3]>, last: [u8; 3]) {
  var file = copy "P6\n# kept\n{pixels.size + 1} 1\n255\n".bytes
  for pixel in pixels + [last] { file.extend(pixel) }
  expect decode(file).encode() == file
}

test "a text file is written back as text, with its edits" {
  var picture = decode("P3 # kept\n1 2 255\n0 007 255   1 2 3".bytes)
  picture.pixels()[5] = 30
  expect picture.encode() == "P3 # kept\n1 2 255\n0 7 255\n1 2 30\n".bytes
}

test "a damaged file is refused, with the reason" {
  cases: List<(Str, Problem)> = [
    ("", :not_ppm),
    ("P5 1 1 255 a", :not_ppm),
    ("P61 1 255 abc", :bad_header),
    ("P6 0 1 255 ", :bad_header),
    ("P6 -1 1 255 abc", :bad_header),
    ("P6 1 1 255abcd", :bad_header),
    ("P6 1 # no end", :bad_header),
    ("P6 1 1 65535 aabbcc", :not_8_bit),
    ("P6 1 1 15 abc", :not_8_bit),
    ("P6 1 1 255", :cut_short),
    ("P6 1 1 255 ab", :cut_short),
    ("P6 4294967296 4294967296 255 abc", :cut_short),
    ("P3 1000000 1000000 255 1 2 3", :cut_short),
    ("P6 1 1 255\r\nabc", :extra_data),
    ("P3 1 1 255 1 2 3 4", :extra_data),
    ("P3 1 1 255 1 2 256", :bad_level),
    ("P3 1 1 255 1 2.5 3", :bad_level),
  ]

  for (file, problem) in cases {
    refusal: Problem? = {
      _ = decode(file.bytes)
      none
    } catch e {
      e
    }

    expect refusal == problem
  }
}

test "any damage gives whole pixels or a refusal" (position: u16, new_byte: u8?) {
  var file = copy each("P6 #c\n2 1 255\nabcdef", "P3 #c\n2 1 255\n1 2 3 #d\n40 50 255\n").bytes
  index = Int(position) % file.size
  if new_byte is some(byte) { file[index] = byte } else { file.truncate(index) }
  pixels = pixels_of(file) catch _ { return }
  expect pixels.size > 0 and pixels.size % 3 == 0
}

type Gap = space | tab | new_line | windows_line | comment | comment_to_return

table Gap.text(self) -> Str {
  :space             => " "
  :tab               => "\t"
  :new_line          => "\n"
  :windows_line      => "\r\n"
  :comment           => "# 12 34\n"
  :comment_to_return => " #5\r"
}

// No claim says which levels a text file spells, or where a header ends.
test "text gives its levels however they're spaced, and they survive being written" (
  pixels: List<[(Gap, u8); 3]>,
  last: [(Gap, u8); 3],
) {
  var file = "P3 {pixels.size + 1} 1 255\n", levels = List<u8>()
  for pixel in pixels + [last] {
    for (gap, level) in pixel {
      file.add("{gap.text()}{level}")
      levels.push(level)
    }
  }

  expect pixels_of(file) == levels
  expect pixels_of(decode(file.bytes).encode()) == levels
}

type Gaps = List<Gap> where 1 <= it.size <= 3

test "all that comes before a text file's first level is written back" (gaps: [Gaps; 4]) {
  var header = "P3"
  for index, word in ["1", "1", "255", ""] {
    for gap in gaps[index] { header.add(gap.text()) }
    header.add(word)
  }

  expect decode("{header}1 2 3".bytes).encode() == "{header}1 2 3\n".bytes
  expect decode(header.bytes) fails Problem.cut_short
}

test "the start of a binary file shows where its header ends, once it has all of that" (
  gaps: [Gap; 3],
  pixel: [u8; 3],
) {
  header = "P6{gaps[0].text()}1{gaps[1].text()}1{gaps[2].text()}255\n"
  file = concat([header, pixel])
  expect pixels_of(file) == pixel
  for end in 0..=file.size {
    expect binary_header_size(file[..end], file.size)
      == if end < header.size { none } else { header.size }
  }
}

test "a text file's header keeps all of its last line" {
  header = "P3\r\n1 1\r\n255{each("\r\n", " # by Ann\n", "# by Ann\n")}"
  expect decode("{header}1 2 3\r\n".bytes).encode() == "{header}1 2 3\n".bytes
}
