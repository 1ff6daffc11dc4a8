// The stages that a piece goes through, and lemmas about joining pieces into a picture.
part of pieces

spec fn Piece.carried(self) -> [u8] {
  require @size <= @pixels_end <= @buffer.size

  @buffer[@size..@pixels_end]
}

// Whether the piece is within its buffer and the file, and has whole pixels.
spec fn Original.has_piece(self, piece: Piece) -> Bool {
  end = piece.start + piece.size
  piece.buffer.size == min(@piece_bytes + 2, @size)
    and piece.pixels_start <= piece.pixels_end <= piece.buffer.size
    and (piece.pixels_end - piece.pixels_start) % 3 == 0
    and piece.size <= piece.pixels_end <= piece.size + 2
    and piece.read.size == piece.start + piece.pixels_end <= @size
    and (piece.read.is_empty() or @header_size <= end and (piece.read.size - @header_size) % 3 == 0)
}

spec fn Original.has_read_from_file(self, piece: Piece) -> Bool {
  every contents: List<u8> {
    if @holds(contents) { piece.read.is_prefix_of(contents) }
  }
}

// Whether the piece starts with what the previous one carried, and goes on with what was just read.
spec fn Original.is_next(self, previous: Piece, piece: Piece) -> Bool {
  @has_piece(previous)
    and @has_piece(piece)
    and previous.read.is_prefix_of(piece.read)
    and piece.start == previous.start + previous.size
    and piece.start + piece.pixels_start == max(@header_size, previous.read.size)
    and piece.buffer[..piece.pixels_end] == previous.carried() + piece.read[previous.read.size..]
    and piece.pixels() == piece.read[piece.start + piece.pixels_start..]
}

// Whether the draft is right up to this piece's pixels, which are still as they were read.
spec fn Original.is_pending(self, piece: Piece, draft: Draft) -> Bool {
  at = piece.start + piece.pixels_start
  @has_piece(piece)
    and @header_size <= at
    and piece.pixels() == piece.read[at..]
    and @is_adjusted_file(
      draft.recipe,
      draft.strength,
      piece.read[..at],
      draft.bytes + piece.buffer[..piece.pixels_start],
    )
}

// Whether the draft, with what this piece carries, is right for all that has been read.
spec fn Original.is_drafted(self, piece: Piece, draft: Draft) -> Bool {
  @has_piece(piece)
    and @is_adjusted_file(draft.recipe, draft.strength, piece.read, draft.bytes + piece.carried())
}

// What comes before a new piece's pixels is the header, or what the last piece carried.
proof fn next_is_pending(original: Original, previous: Piece, piece: Piece, draft: Draft) {
  require original.is_drafted(previous, draft), original.is_next(previous, piece)
  claim original.is_pending(piece, draft)
}

proof fn pixels_extend_file(
  original: Original,
  recipe: [Step],
  strength: Strength,
  before: [u8],
  after: [u8],
  more_before: [u8],
  more_after: [u8],
) {
  spec header_size = original.header_size

  require header_size <= before.size, (before.size - header_size) % 3 == 0
  require original.is_adjusted_file(recipe, strength, before, after)
  require is_adjusted(recipe, strength, more_before, more_after)

  claim original.is_adjusted_file(recipe, strength, before + more_before, after + more_after)
}

// A piece's pixels are the file's next ones.
proof fn next_adds_pixels(original: Original, previous: Piece, piece: Piece) {
  require original.has_piece(previous), original.is_next(previous, piece)
  claim original.pixels_in(piece.read)
    == original.pixels_in(previous.read) + pixels_of(piece.pixels())
}

proof fn empty_recipe_copies_file(
  original: Original,
  recipe: [Step],
  strength: Strength,
  after: [u8],
) {
  claim every before: List<u8> {
    if recipe.is_empty()
        and before.size == original.size
        and original.is_adjusted_file(recipe, strength, before, after) {
      after == before
    }
  }
}
