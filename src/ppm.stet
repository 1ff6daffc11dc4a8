// Reads and writes PPM pictures with 8 bits to a channel, in binary (P6) or as text (P3).
must not panic

pub type Form = binary | text

// The header is kept as it came, comments and all. A binary file is used where it was read, so its
// pixels are never copied.
pub type Picture {
  pub readonly form: Form,
  pub readonly width: Int,
  bytes: List<u8>,  // The header, and then the pixels.
  header_size: Size,
} where width > 0 and header_size <= bytes.size

pub table Problem | message: Str {
  not_ppm         | "it isn't a PPM picture (P6 or P3)"
  bad_header      | "its header needs a width, a height and a maximum value, all above 0"
  not_8_bit       | "its maximum value isn't 255"
  bad_level       | "it has a value that isn't a number from 0 to 255"
  cut_short       | "it ends before its last pixel"
  extra_data      | "it goes on after its last pixel"
}

const spaces = ascii_set(" \t\r\n\u{b}\u{c}")
const digits = ascii_set("0123456789")
const line_ends = ascii_set("\r\n")

// Returns where the next word starts, past any spaces and comments.
fn skip_blanks(file: [u8], from: Size) -> Size {
  require from <= file.size
  claim from <= result <= file.size

  var at = file.skip(from, spaces)
  while at < file.size and file[at] == '#' {
    comment_size = file[at..].find_in(line_ends) else return file.size
    at = file.skip(at + comment_size, spaces)
  }

  at
}

// Reads a number that comes after at least one space or comment, and moves `at` past it.
fn read_number(file: [u8], edit at: Size) -> Int? {
  require at <= file.size
  claim at <= file.size

  start = skip_blanks(file, at)
  if start == at { return none }
  at = file.skip(start, digits)
  file[start..at].parse_digits(10)
}

fn read_header_number(file: [u8], edit at: Size) -> Int {
  require at <= file.size
  claim at <= file.size
  claim if succeeds { result > 0 }

  number = read_number(file, edit at) else fail Problem.bad_header
  if number == 0 { fail Problem.bad_header }
  number
}

// Returns the header followed by the levels as bytes. The list only grows as levels are found, so a
// header can't ask for memory that the file doesn't back up.
fn read_text_levels(file: [u8], header_size: Size, count: Int) -> List<u8> {
  require 1 <= header_size <= file.size
  claim if succeeds { result.size == header_size + max(count, 0) }
  claim if succeeds { result[..header_size] == file[..header_size] }

  var bytes = copy file[..header_size], at: Size = header_size - 1
  for _ in 0..count {
    if skip_blanks(file, at) == file.size { fail Problem.cut_short }
    number = read_number(file, edit at) else fail Problem.bad_level
    bytes.push(u8.of(number) else fail Problem.bad_level)
  }

  if skip_blanks(file, at) < file.size { fail Problem.extra_data }
  bytes
}

// Returns where the first level starts. `at` is just after the header's last number.
fn header_end(file: [u8], form: Form, at: Size) -> Size {
  require at <= file.size
  claim if succeeds { at < result <= file.size }

  next = file.get(at) else fail Problem.cut_short
  match form {
    :binary => {
      // Exactly one space ends the header, since the first pixel may look like another.
      if not spaces.has(next) { fail Problem.bad_header }
      at + 1
    }
    :text => {
      end = skip_blanks(file, at)
      if end == at { fail Problem.bad_header }
      if end == file.size { fail Problem.cut_short }
      end
    }
  }
}

type Header { form: Form, size: Size, width: Int, level_count: Int }

// `file` may be just the file's start. If that holds the whole header, the answer is the same.
fn read_header(file: [u8]) -> Header {
  claim if succeeds {
    1 <= result.size <= file.size and 0 < result.width <= result.level_count / 3
  }

  form: Form = if file.starts_with("P6") {
    :binary
  } else if file.starts_with("P3") {
    :text
  } else {
    fail Problem.not_ppm
  }

  var at: Size = 2
  width = read_header_number(file, edit at)
  height = read_header_number(file, edit at)
  if read_header_number(file, edit at) != 255 { fail Problem.not_8_bit }

  size = header_end(file, form, at)

  // No file is long enough for a count that overflows.
  pixel_count = width.checked_mul(height) else fail Problem.cut_short
  level_count = pixel_count.checked_mul(3) else fail Problem.cut_short
  Header { form, size, width, level_count }
}

// Returns none unless a file of this size, which begins with `start`, is a sound binary picture.
pub fn binary_header_size(start: [u8], file_size: Size) -> Size? {
  claim if result is some(size) { size <= start.size }

  header = read_header(start) catch _ { return none }
  if header.form is not :binary or file_size - header.size != header.level_count { return none }
  header.size
}

pub fn decode(take file: List<u8>) -> Picture {
  claim if succeeds {
    result.pixels().size % 3 == 0 and result.header().is_prefix_of(file)
  }

  claim if succeeds { result.width <= result.pixels().size / 3 }
  claim if succeeds and result.form is :binary { result.file_with(result.pixels()) == file }

  Header { form, size: header_size, width, level_count } = read_header(file)
  match form {
    :binary => {
      if file.size - header_size < level_count { fail Problem.cut_short }
      if file.size - header_size > level_count { fail Problem.extra_data }
      Picture { form, width, bytes: file, header_size }
    }
    :text => Picture {
      form,
      width,
      bytes: read_text_levels(file, header_size, level_count),
      header_size,
    }
  }
}

// The red, green and blue of each pixel in turn.
pub fn Picture.pixels(self) -> edit [u8] { @bytes[@header_size..] }

pub spec fn Picture.header(self) -> [u8] { @bytes[..@header_size] }

spec fn as_text(levels: [u8]) -> [u8] {
  last = levels.last() else return []
  as_text(levels[..levels.size - 1])
    + decimal(last)
    + [if levels.size % 3 == 0 { '\n' } else { ' ' }]
}

// The file that has this picture's form and header, and these pixels.
pub spec fn Picture.file_with(self, pixels: [u8]) -> [u8] {
  @header() + if @form is :binary { pixels } else { as_text(pixels) }
}

// The text form gets one pixel to a line, which keeps within the format's 70 columns.
pub fn Picture.encode(take self) -> List<u8> {
  claim result == @file_with(@pixels())

  if @form is :binary { return @bytes }

  var file = copy @bytes[..@header_size]
  for index, level in @bytes[@header_size..] {
    file.extend_number(level, 10)
    file.push(if index % 3 == 2 { '\n' } else { ' ' })
  }

  file
}
