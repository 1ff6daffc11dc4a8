// Adjusts a binary picture a piece at a time, so that it's never held whole, and each piece is
// still in the processor's cache when it's adjusted and written.

must not panic

part proofs/drafts

import crc
import io
import ./highlights { Allowance, Easing, Survey }
import ./merge { Pass, after_passes }
import ./ppm
import ./steps { Pixel, Step, Strength, after_steps, full_strength, is_adjusted, pixels_of }
import ./vector

// Pieces start at multiples of this in the file, since the system takes aligned writes faster.
const default_piece_bytes = 256 * 1024

// This only decides which way a picture is read. One with a longer header is read whole.
const longest_header = 4096

// An open binary picture, whose size matches its header.
pub type Original {
  file: io.File,
  when_opened: io.Stat,
  size: Size,
  header_size: Size,
  piece_bytes: Size,
} where 0 < header_size <= piece_bytes and header_size <= size and (size - header_size) % 3 == 0

// Returns none for a picture that has to be read whole, as a text or a damaged one does.
pub fn Original.open(
  folder: io.Folder,
  name: Str,
  piece_bytes: Size = default_piece_bytes,
) -> Original? {
  // It's the file that was named, and its pixels start where the parser said.
  claim before io.Folder.open(source, path) { identical(source, folder) and path == name }
  claim if succeeds and result is some(original) {
    (any io.Folder.open returned opened { identical(opened, original.file) })
      and any ppm.binary_header_size(_, file_size) returned parsed {
        file_size == original.size and parsed == original.header_size
      }
  }

  file = folder.open(name)
  when_opened = file.stat()
  size = try Size.of(when_opened.size)
  start = try file.read_exact(0, min(size, min(longest_header, piece_bytes)))
  header_size = try ppm.binary_header_size(start, size)
  Original { file, when_opened, size, header_size, piece_bytes }
}

pub fn Original.pixel_count(self) -> Size { (@size - @header_size) / 3 }

// A file can change and keep its size and time, so this tells whether two readings of it agree.
type Checksum = u32

// A part of the file, and the pixels that start in it. The last of those may run a byte or two past
// its end. These bytes are carried to the next piece, with any changes that were made to them.
type Piece {
  buffer: List<u8>,
  start: Size = 0,
  size: Size = 0,
  pixels_start: Size = 0,
  pixels_end: Size = 0,
  read: ProofOnly<List<u8>> = proof_only([]),  // The file so far, as it was read.
  checksum: Checksum = 0,                      // That of `read`.
} where pixels_start <= pixels_end <= buffer.size

fn Piece.pixels(self) -> edit [u8] { @buffer[@pixels_start..@pixels_end] }

// An empty piece, at the start of the file.
fn Original.no_piece(self) -> Piece {
  claim @has_piece(result) and result.read.is_empty()

  Piece { buffer: List.filled(min(@piece_bytes + 2, @size), u8(0)) }
}

// Whether the file is this, and every read of it so far has agreed. A proof can't know that nobody
// changes a file, so this is the condition of each claim about its contents.
pub spec fn Original.holds(self, contents: [u8]) -> Bool {
  contents.size == @size and io.holds(@file.name, contents)
}

// Moves on to the next piece, or returns false if there's none. Fails with :changed unless the file
// is still as it was when it was opened.
fn Original.next_piece(self, edit piece: Piece) -> Bool {
  proved require @has_piece(piece)
  claim never uses files except [files.read]
  claim if succeeds and result { @is_next(old piece, piece) }
  claim if succeeds and not result {
    identical(piece, old piece) and piece.start + piece.size == @size
  }

  claim every contents: List<u8> {
    if succeeds and @holds(contents) and (old piece.read).is_prefix_of(contents) {
      piece.read.is_prefix_of(contents)
    }
  }

  start = piece.start + piece.size
  if start == @size {
    if @file.stat() != @when_opened { fail @file.error(:changed) }
    return false
  }

  carried = piece.pixels_end - piece.size
  piece.buffer.copy_items(piece.size, 0, carried)
  piece.start = start
  piece.size = min(@piece_bytes, @size - start)
  (piece.pixels_start, piece.pixels_end) = (
    if start == 0 { @header_size } else { carried },
    @header_size + (start + piece.size - @header_size).round_up(3) - start,
  )

  edit unread = piece.buffer[carried..piece.pixels_end]
  if @file.read_at(start + carried, edit unread) < unread.size { fail @file.error(:changed) }
  piece.checksum = crc.crc32c(piece.checksum, piece.buffer[carried..piece.pixels_end])
  piece.read = proof_only(piece.read + piece.buffer[carried..piece.pixels_end])
  true
}

// A new picture at one strength. For proofs, it remembers the bytes that were handed over to save.
type Draft {
  passes: List<Pass>,
  recipe: ProofOnly<List<Step>>,
  strength: ProofOnly<Strength>,
  bytes: ProofOnly<List<u8>> = proof_only([]),
}
  claim every pixel: Pixel {
    after_passes(@passes, pixel) == after_steps(@recipe, @strength, pixel)
  }

fn Draft.new(recipe: [Step], strength: Strength) -> Draft {
  claim result.recipe == recipe and result.strength == strength and result.bytes.is_empty()

  Draft {
    passes: merge.merge(recipe, strength),
    recipe: proof_only(recipe),
    strength: proof_only(strength),
  }
}

// The proofs take `bytes` for the new file, so nothing else may call `add`.
fn Draft.add(edit self, bytes: [u8], add: fn([u8]) fails io.Error) {
  claim if succeeds { @bytes == old @bytes + bytes }

  add(bytes)
  @bytes = proof_only(@bytes + bytes)
}

// Whether `after` has the header of `before`, and then its pixels as the recipe leaves them.
spec fn Original.is_adjusted_file(
  self,
  recipe: [Step],
  strength: Strength,
  before: [u8],
  after: [u8],
) -> Bool {
  end = min(@header_size, before.size)
  after.size == before.size
    and after[..end] == before[..end]
    and is_adjusted(recipe, strength, before[end..], after[end..])
}

fn Original.write_piece(self, edit piece: Piece, edit draft: Draft, add: fn([u8]) fails io.Error) {
  proved require @is_pending(piece, draft)
  claim if succeeds { @is_drafted(piece, draft) }

  spec earlier = draft.bytes + piece.buffer[..piece.pixels_start]
  spec at = piece.start + piece.pixels_start
  vector.run(draft.passes, edit piece.pixels())
  draft.add(piece.buffer[..piece.size], add)
  proof {
    pixels_extend_file(
      self,
      draft.recipe,
      draft.strength,
      piece.read[..at],
      earlier,
      piece.read[at..],
      piece.pixels(),
    )
  }
}

spec fn Original.pixels_in(self, contents: [u8]) -> [Pixel] {
  pixels_of(contents[min(@header_size, contents.size)..])
}

fn Original.survey_all(self, edit survey: Survey) -> Checksum {
  proved require survey.seen.is_empty() and survey.pixel_count == @pixel_count()
  claim every contents: List<u8> {
    if succeeds and @holds(contents) { survey.seen == @pixels_in(contents) }
  }

  var piece = @no_piece()
  loop {
    invariant @has_piece(piece) and @has_read_from_file(piece)
    invariant survey.seen == @pixels_in(piece.read)

    spec previous = piece
    if not @next_piece(edit piece) { return piece.checksum }
    proof next_adds_pixels(self, previous, piece)
    survey.add(piece.pixels())
  }
}

// Fails with :changed unless it reads the bytes that were surveyed.
fn Original.write_all(self, edit draft: Draft, surveyed: Checksum, add: fn([u8]) fails io.Error) {
  proved require draft.bytes.is_empty()
  claim every contents: List<u8> {
    if succeeds and @holds(contents) {
      @is_adjusted_file(draft.recipe, draft.strength, contents, draft.bytes)
    }
  }

  var piece = @no_piece()
  loop {
    invariant @is_drafted(piece, draft) and @has_read_from_file(piece)

    if not @next_piece(edit piece) { break }
    @write_piece(edit piece, edit draft, add)
  }

  if piece.checksum != surveyed { fail @file.error(:changed) }
}

// Most pictures need no easing, so this writes one at full strength while it's being surveyed. If
// that burns too many pixels, only the survey goes on.
fn Original.survey_and_write(
  self,
  edit survey: Survey,
  edit draft: Draft,
  add: fn([u8]) fails io.Error,
) -> Checksum {
  proved require survey.seen.is_empty() and survey.pixel_count == @pixel_count()
  proved require draft.bytes.is_empty()
  claim every contents: List<u8> {
    if succeeds and @holds(contents) {
      survey.seen == @pixels_in(contents)
        and (survey.needs_easing()
          or @is_adjusted_file(draft.recipe, draft.strength, contents, draft.bytes))
    }
  }

  var piece = @no_piece()
  loop {
    invariant @has_piece(piece) and @has_read_from_file(piece)
    invariant survey.seen == @pixels_in(piece.read)
    invariant survey.needs_easing() or @is_drafted(piece, draft)

    spec previous = piece
    if not @next_piece(edit piece) { return piece.checksum }
    proof next_adds_pixels(self, previous, piece)

    // While the draft goes on, it's right up to this piece's pixels.
    proof if not survey.needs_easing() { next_is_pending(self, previous, piece, draft) }
    survey.add(piece.pixels())
    if not survey.needs_easing() { @write_piece(edit piece, edit draft, add) }
  }
}

// How a picture was eased, and for proofs, the file that was saved.
pub data Saved { easing: Easing?, file: ProofOnly<List<u8>> }

type NeedsEasing {}

// Saves the picture with as much of the recipe's brightening as the allowance permits.
pub fn Original.adjust(
  self,
  recipe: [Step],
  allowance: Allowance,
  out: io.Folder,
  name: Str,
) -> Saved {
  // One save is completed, or none if this fails. So a draft that's turned down is never kept.
  claim before io.Folder.save_with(folder, path) {
    identical(folder, out) and path == name and io.Folder.save_with never returned _
  }

  claim succeeds == io.Folder.save_with returned _

  claim if succeeds and recipe.is_empty() { result.easing is none }
  claim every contents: List<u8> {
    if succeeds and @holds(contents) and recipe.is_empty() { result.file == contents }
  }

  claim every contents: List<u8> {
    if succeeds and @holds(contents) {
      (header, pixels) = (contents[..@header_size], contents[@header_size..])
      header.is_prefix_of(result.file)
        and highlights.is_eased(
          recipe,
          allowance,
          pixels,
          result.file[@header_size..],
          result.easing,
        )
    }
  }

  allowed = highlights.allowed_pixels(allowance, @pixel_count())
  var survey = Survey(recipe, allowed, @pixel_count()), surveyed: Checksum = 0

  // To read a small picture twice costs less than to make a file that may be dropped.
  if @size <= @piece_bytes {
    surveyed = @survey_all(edit survey)
  } else {
    var first_draft = Draft(recipe, full_strength)
    out.save_with(name, add => {
      surveyed = @survey_and_write(edit survey, edit first_draft, add)
      if survey.needs_easing() { fail NeedsEasing {} }
    }) catch NeedsEasing(_) {}

    if not survey.needs_easing() {
      proof empty_recipe_copies_file(self, recipe, full_strength, first_draft.bytes)
      return Saved { easing: survey.easing(), file: first_draft.bytes }
    }
  }

  easing = survey.easing()
  var draft = Draft(recipe, easing?.strength else full_strength)
  out.save_with(name, add => @write_all(edit draft, surveyed, add))
  proof empty_recipe_copies_file(self, recipe, draft.strength, draft.bytes)
  Saved { easing, file: draft.bytes }
}
