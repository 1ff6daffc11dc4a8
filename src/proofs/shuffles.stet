// How far `look_up_narrow` has got in a lane, and the lemma that takes it a row further.
part of vector

// What a lane holds after `done` rows: each half's entry in the last row that its index picked
// from.
spec fn is_picked(curve: Curve, level: u8, done: Int, index: u8, dark: u8, light: u8) -> Bool {
  require 0 <= done <= 8

  low = Int(level) % 128
  if index != u8.wrap(low - 16 * done) { return false }
  if done == 0 { return dark == 0 and light == 0 }
  at = 16 * min(done - 1, low / 16) + low % 16
  dark == curve[at] and light == curve[128 + at]
}

// A row's XOR cancels the entry that a lane has so far, and leaves the row's own.
proof fn pick_next(
  curve: Curve,
  level: u8,
  row: Int,
  index: u8,
  dark: u8,
  light: u8,
  rows: XorRows,
) {
  require 0 <= row < 8, is_picked(curve, level, row, index, dark, light)
  require every r in 0..16 {
    every k in 0..16 { rows[r][k] == xor_entry(curve, r, k) }
  }

  claim is_picked(
    curve,
    level,
    row + 1,
    index -% 16,
    dark ^ shuffle(rows[row], index),
    light ^ shuffle(rows[row + 8], index),
  )
}
