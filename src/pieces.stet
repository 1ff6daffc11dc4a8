// Adjusts a binary picture a piece at a time, so that it's never held whole, and each piece is
// still in the processor's cache when it's adjusted and written.
import io
import ./highlights { Allowance, Easing, Survey }
import ./merge { Pass }
import ./ppm
import ./steps { Step, full_strength }
import ./vector

// Pieces start at multiples of this in the file, since the system takes aligned writes faster.
const default_piece_bytes = 256 * 1024

// This only decides which way a picture is read. One with a longer header is read whole.
const longest_header = 4096

// An open binary picture, whose size matches its header.
pub type Original { file: io.File, when_opened: io.Stat, header_size: Size, piece_bytes: Size }
  where header_size <= piece_bytes and header_size <= when_opened.size

// Returns none for a picture that has to be read whole, as a text or a damaged one does.
pub fn Original.open(
  folder: io.Folder,
  name: Str,
  piece_bytes: Size = default_piece_bytes,
) -> Original? {
  file = folder.open(name)
  when_opened = file.stat()
  start = try file.read_exact(0, min(when_opened.size, min(longest_header, piece_bytes)))
  header_size = try ppm.binary_header_size(start, when_opened.size)
  Original { file, when_opened, header_size, piece_bytes }
}

// A part of the file, and the pixels that start in it. The last of those may run a byte or two past
// its end. These bytes are carried to the next piece, with any changes that were made to them.
type Piece { buffer: List<u8>, size: Size = 0, pixels_start: Size = 0, pixels_end: Size = 0 }

fn Piece.pixels(self) -> edit [u8] { @buffer[@pixels_start..@pixels_end] }

fn Piece.write(edit self, passes: [Pass], add: fn([u8]) fails io.Error) {
  claim if passes.is_empty() { @buffer == old @buffer }

  vector.run(passes, edit @pixels())
  add(@buffer[..@size])
}

// Fails with :changed unless the file is still as it was when it was opened.
fn Original.each_piece(self, f: fn(edit Piece) fails io.Error) {
  size = @when_opened.size
  var piece = Piece { buffer: List.filled(min(@piece_bytes + 2, size), u8(0)) }
  for start in 0..size by @piece_bytes {
    carried = piece.pixels_end - piece.size
    piece.buffer.copy_items(piece.size, 0, carried)
    piece.size = min(@piece_bytes, size - start)
    piece.pixels_start = if start == 0 { @header_size } else { carried }
    piece.pixels_end = @header_size + (start + piece.size - @header_size).round_up(3) - start

    edit unread = piece.buffer[carried..piece.pixels_end]
    if @file.read_at(start + carried, edit unread) < unread.size { fail @file.error(:changed) }
    f(edit piece)
  }

  if @file.stat() != @when_opened { fail @file.error(:changed) }
}

type NeedsEasing {}

// Most pictures need no easing, so this writes one at full strength while it's being surveyed. If
// that burns too many pixels, only the survey goes on, and nothing is saved.
fn Original.try_full_strength(
  self,
  recipe: [Step],
  edit survey: Survey,
  out: io.Folder,
  name: Str,
) {
  claim if not old survey.may_need_easing { not survey.needs_easing() }

  passes = merge.merge(recipe, full_strength)
  out.save_with(name, add => {
    @each_piece((edit piece) => {
      survey.add(piece.pixels())
      if not survey.needs_easing() { piece.write(passes, add) }
    })

    if survey.needs_easing() { fail NeedsEasing {} }
  }) catch NeedsEasing(_) {}
}

// Saves the picture with as much of the recipe's brightening as the allowance permits. Returns none
// if that was all of it.
pub fn Original.adjust(
  self,
  recipe: [Step],
  allowance: Allowance,
  out: io.Folder,
  name: Str,
) -> Easing? {
  claim if succeeds and recipe.is_empty() { result is none }
  claim before Piece.write(_, passes, _) { not recipe.is_empty() or passes.is_empty() }

  var survey = Survey(recipe, allowance, (@when_opened.size - @header_size) / 3)

  // To read a small picture twice costs less than to make a file that may be dropped.
  if @when_opened.size <= @piece_bytes {
    @each_piece((edit piece) => survey.add(piece.pixels()))
  } else {
    @try_full_strength(recipe, edit survey, out, name)
    if not survey.needs_easing() { return none }
  }

  easing = survey.easing()
  passes = merge.merge(recipe, easing?.strength else full_strength)
  out.save_with(name, add => @each_piece((edit piece) => piece.write(passes, add)))
  easing
}
