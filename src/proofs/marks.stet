// Lemmas about marks, whose bits are in another order than the pixels that they stand for.
part of vector

// Which of a row's pixels is in this lane. 43 undoes the 3 in `slot_of`, as 3 * 43 leaves 1.
spec fn index_in_row(lane: Int) -> Int { 43 * lane % lanes }

proof fn lanes_pair_with_pixels(lane: Int) {
  require 0 <= lane < lanes
  claim 3 * index_in_row(lane) % lanes == lane
  claim lane_offset(lane) == 3 * index_in_row(lane)
  claim every index in 0..lanes {
    if 3 * index % lanes == lane { index == index_in_row(lane) }
  }
}

proof fn ones_are_marked_pixels(bits: u64) {
  decreases bits
  claim bits.count_ones() == range_list(0, lanes).count(index => has_bit(bits, 3 * index % lanes))

  if bits != 0 {
    (lane, rest) = (masks.first_set_bit(bits), masks.clear_first_set_bit(bits))
    ones_are_marked_pixels(rest)
    clearing_a_bit_takes_one(bits)
    lanes_pair_with_pixels(lane)
    count_differs_at(
      range_list(0, lanes),
      index_in_row(lane),
      index => has_bit(bits, 3 * index % lanes),
      index => has_bit(rest, 3 * index % lanes),
    )
  }
}

proof fn row_counts_on(marks: Marks, row: Int, done: Int) {
  require 0 <= row < block_rows, 0 <= done <= lanes
  decreases done
  claim marks.count_below(lanes * row + done)
    == marks.count_below(lanes * row)
      + range_list(0, done).count(index => has_bit(marks.rows[row], 3 * index % lanes))

  if done > 0 {
    row_counts_on(marks, row, done - 1)
    prove marks.has(lanes * row + done - 1) == has_bit(marks.rows[row], 3 * (done - 1) % lanes)
  }
}

proof fn row_adds_its_ones(marks: Marks, row: Int) {
  require 0 <= row < block_rows
  claim marks.count_below(lanes * (row + 1))
    == marks.count_below(lanes * row) + marks.rows[row].count_ones()

  ones_are_marked_pixels(marks.rows[row])
  row_counts_on(marks, row, lanes)
}

// If just the pixels that pass a test are marked, counting the marks counts those pixels.
pub proof fn marks_count(marks: Marks, pixels: [u8], passes_test: fn(Pixel) -> Bool) {
  require marks.are_where(pixels, passes_test)
  claim marks.count_below(block_pixels) == pixels_of(pixels).count(passes_test)

  prove every end in 0..=block_pixels {
    marks.count_below(end) == pixels_of(pixels)[..min(end, pixels.size / 3)].count(passes_test)
  }
}

pub proof fn marks_pick(marks: Marks, pixels: [u8], passes_test: fn(Pixel) -> Bool) {
  require marks.are_where(pixels, passes_test)
  claim marks.picked(pixels) == pixels_of(pixels).filter(passes_test)

  prove every end in 0..=block_pixels {
    pixels_at(pixels, range_list(0, end).filter(index => marks.has(index)))
      == pixels_of(pixels)[..min(end, pixels.size / 3)].filter(passes_test)
  }
}

// `taken` has each marked pixel of the first rows once, but for those of the last that are `left`.
spec fn has_taken(marks: Marks, taken: [Int], rows: Int, left: u64) -> Bool {
  (every index in taken { 0 <= index < block_pixels }) and every index in 0..block_pixels {
    is_left = index / lanes == rows - 1 and has_bit(left, 3 * index % lanes)
    taken.count_of(index) == Int(marks.has(index) and index / lanes < rows and not is_left)
  }
}

proof fn takes_next(marks: Marks, taken: [Int], row: Int, bits: u64) {
  require 0 <= row < block_rows, bits != 0, has_taken(marks, taken, row + 1, bits)
  require every lane in 0..lanes { not has_bit(bits, lane) or has_bit(marks.rows[row], lane) }

  spec first = masks.first_set_bit(bits)
  spec index = lanes * row + index_in_row(first)
  claim marks.has(index) and 3 * lanes * row + lane_offset(first) == 3 * index
  claim has_taken(marks, taken + [index], row + 1, masks.clear_first_set_bit(bits))

  lanes_pair_with_pixels(first)
}

proof fn adds_pixel(list: [u8], pixels: [u8], index: Int) {
  require list.size % 3 == 0, 0 <= index < pixels.size / 3

  spec levels = [pixels[3 * index], pixels[3 * index + 1], pixels[3 * index + 2]]
  claim pixels_of(list + levels) == pixels_of(list) + [pixels_of(pixels)[index]]
}

proof fn took_all(marks: Marks, taken: [Int], pixels: [u8], earlier: [Pixel]) {
  require has_taken(marks, taken, block_rows, 0)
  claim is_permutation(earlier + pixels_at(pixels, taken), earlier + marks.picked(pixels))

  marked = range_list(0, block_pixels).filter(index => marks.has(index))
  prove every end in 0..=block_pixels {
    every index in 0..block_pixels {
      range_list(0, end).filter(each => marks.has(each)).count_of(index)
        == Int(index < end and marks.has(index))
    }
  }

  prove is_permutation(taken, marked)
}
