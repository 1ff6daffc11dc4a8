// Runs merged passes over pixels with SIMD.
//
// Pixels are taken a block at a time and split into a plane for each channel, so that every lane of
// a vector needs the same table. A block stays in the nearest cache for all of its passes.
part proofs/marks, proofs/shuffles

import masks
import ./merge { Curve, Pass, after_passes }
import ./proofs/words { clearing_a_bit_takes_one }
import ./steps { Percent, Pixel, Step, Strength, is_adjusted, nth_pixel, pixels_of }

const block_pixels = 512
pub const block_bytes = 3 * block_pixels

// A row is one vector with AVX-512, and two with AVX2.
const lanes = 64
const block_rows = block_pixels / lanes

type Row = [u8; lanes]
type Plane = [u8; block_pixels]

type Block {
  red: Plane = [0; block_pixels],
  green: Plane = [0; block_pixels],
  blue: Plane = [0; block_pixels],
}

// A slot is a position in a block's planes.
spec fn Block.pixel(self, slot: Int) -> Pixel {
  require 0 <= slot < block_pixels

  Pixel { red: @red[slot], green: @green[slot], blue: @blue[slot] }
}

// A pixel stays in its row, and in the lane where its red was read.
spec fn slot_of(index: Int) -> Int { index / lanes * lanes + 3 * index % lanes }

spec fn Block.holds(self, pixels: [u8]) -> Bool {
  pixels.size <= block_bytes
    and every index in 0..pixels.size / 3 { @pixel(slot_of(index)) == nth_pixel(pixels, index) }
}

inline fn row_at(bytes: [u8], at: Size) -> Row {
  require at + lanes <= bytes.size
  claim every k in 0..lanes { result[k] == bytes[at + k] }

  var row = [u8(0); lanes]
  for k in 0..lanes { row[k] = bytes[at + k] }
  row
}

inline fn put_row(edit bytes: [u8], at: Size, row: Row) {
  require at + lanes <= bytes.size
  claim every i in 0..bytes.size {
    bytes[i] == if at <= i < at + lanes { row[i - at] } else { (old bytes)[i] }
  }

  for k in 0..lanes { bytes[at + k] = row[k] }
}

// Takes a lane from each of the rows in turn.
inline fn weave(first: Row, second: Row, third: Row) -> Row {
  claim every k in 0..lanes {
    result[k] == if k % 3 == 0 { first[k] } else if k % 3 == 1 { second[k] } else { third[k] }
  }

  var row = [u8(0); lanes]
  for k in 0..lanes {
    row[k] = if k % 3 == 0 { first[k] } else if k % 3 == 1 { second[k] } else { third[k] }
  }

  row
}

inline fn rotate(row: Row, first_lane: Int) -> Row {
  require 0 <= first_lane < lanes
  claim every k in 0..lanes { result[k] == row[(k + first_lane) % lanes] }

  var rotated = [u8(0); lanes]
  for k in 0..lanes { rotated[k] = row[(k + first_lane) % lanes] }
  rotated
}

// 64 pixels fill three rows, and 64 leaves 1 when it's divided by 3. So each lane has a red in one
// of those rows, a green in another and a blue in the third, and blends can sort them, which cost
// far less than shuffles. Rotating then brings a pixel's green and blue into its red's lane.
//
// That leaves the 64 pixels out of order, which no pass minds.
simd fn Block.load_whole(edit self, pixels: [u8]) {
  require pixels.size == block_bytes
  claim @holds(pixels)

  for at in 0..block_pixels by lanes {
    invariant every index in 0..at { @pixel(slot_of(index)) == nth_pixel(pixels, index) }

    first = row_at(pixels, 3 * at)
    second = row_at(pixels, 3 * at + lanes)
    third = row_at(pixels, 3 * at + 2 * lanes)
    put_row(edit @red, at, weave(first, third, second))
    put_row(edit @green, at, rotate(weave(second, first, third), 1))
    put_row(edit @blue, at, rotate(weave(third, second, first), 2))
  }
}

simd fn Block.store_whole(self, edit pixels: [u8]) {
  require pixels.size == block_bytes
  claim @holds(pixels)

  for at in 0..block_pixels by lanes {
    invariant every index in 0..at { @pixel(slot_of(index)) == nth_pixel(pixels, index) }

    red = row_at(@red, at)
    green = rotate(row_at(@green, at), lanes - 1)
    blue = rotate(row_at(@blue, at), lanes - 2)
    put_row(edit pixels, 3 * at, weave(red, green, blue))
    put_row(edit pixels, 3 * at + lanes, weave(green, blue, red))
    put_row(edit pixels, 3 * at + 2 * lanes, weave(blue, red, green))
  }
}

// A picture's last block may be short. Its padding is worked on, but never stored or marked.
fn Block.load(edit self, pixels: [u8]) {
  require pixels.size <= block_bytes
  claim @holds(pixels)

  if pixels.size == block_bytes { return @load_whole(pixels) }
  var padded = [u8(0); block_bytes]
  padded[..pixels.size].copy_from(pixels)
  @load_whole(padded)
}

fn Block.store(self, edit pixels: [u8]) {
  require pixels.size <= block_bytes
  claim @holds(pixels)

  if pixels.size == block_bytes { return @store_whole(edit pixels) }
  var padded = [u8(0); block_bytes]
  @store_whole(edit padded)
  pixels.copy_from(padded[..pixels.size])
}

fn plain_look_up(curve: Curve, edit plane: Plane) {
  claim every i in 0..block_pixels { plane[i] == curve[(old plane)[i]] }

  for i in 0..block_pixels { plane[i] = curve[plane[i]] }
}

// Replaces each level with `curve[level]`.
simd fn look_up(curve: Curve, edit plane: Plane) {
  claim same as plain_look_up

  if has_avx512() { look_up_wide(curve, edit plane) } else { look_up_narrow(curve, edit plane) }
}

// With AVX-512, one shuffle picks from half of the curve.
inline fn look_up_wide(curve: Curve, edit plane: Plane) {
  claim every i in 0..block_pixels { plane[i] == curve[(old plane)[i]] }

  var dark_half = [u8(0); 128], light_half = [u8(0); 128]
  for k in 0..128 { dark_half[k] = curve[k] }
  for k in 0..128 { light_half[k] = curve[128 + k] }

  for at in 0..block_pixels by lanes {
    levels = row_at(plane, at)
    var dark = [u8(0); lanes], light = [u8(0); lanes]
    for k in 0..lanes {
      dark[k] = dark_half[Int(levels[k] & 127)]
      light[k] = light_half[Int(levels[k] & 127)]
    }

    for k in 0..lanes {
      plane[at + k] = if levels[k] < 128 { dark[k] } else { light[k] }
    }
  }
}

const narrow_lanes = 32

// A byte shuffle: it picks from 16 entries, and gives 0 for an index whose top bit is set.
inline fn shuffle(row: [u8; 16], index: u8) -> u8 {
  if index < 128 { row[Int(index & 15)] } else { 0 }
}

// Without AVX-512, it takes a shuffle for each of the curve's 16 rows, and choosing among them
// would cost more than the shuffles do. So each half of the curve is stored as its first row, and
// then each row's XOR with the one before. The index drops by 16 for each row, so it wraps and
// gives zeros once it's past the level's own row, and the XOR of all that it picked is that row's
// entry.
inline fn look_up_narrow(curve: Curve, edit plane: Plane) {
  claim every i in 0..block_pixels { plane[i] == curve[(old plane)[i]] }

  rows = xor_rows(curve)
  for at in 0..block_pixels by narrow_lanes {
    invariant every i in 0..block_pixels {
      plane[i] == if i < at { curve[(old plane)[i]] } else { (old plane)[i] }
    }

    var levels = [u8(0); narrow_lanes]
    for k in 0..narrow_lanes { levels[k] = plane[at + k] }
    var index = [u8(0); narrow_lanes], dark = [u8(0); narrow_lanes], light = [u8(0); narrow_lanes]
    for k in 0..narrow_lanes { index[k] = levels[k] & 127 }
    for row in 0..8 {
      invariant every k in 0..narrow_lanes {
        is_picked(curve, levels[k], row, index[k], dark[k], light[k])
      }

      for k in 0..narrow_lanes {
        invariant every j in 0..narrow_lanes {
          is_picked(
            curve,
            levels[j],
            if j < k { row + 1 } else { row },
            index[j],
            dark[j],
            light[j],
          )
        }

        proof {
          pick_next(curve, levels[k], row, index[k], dark[k], light[k], rows)
        }

        dark[k] ^= shuffle(rows[row], index[k])
        light[k] ^= shuffle(rows[row + 8], index[k])
        index[k] = index[k] -% 16
      }
    }

    for k in 0..narrow_lanes {
      plane[at + k] = if levels[k] < 128 { dark[k] } else { light[k] }
    }
  }
}

type XorRows = [[u8; 16]; 16]

spec fn xor_entry(curve: Curve, row: Int, k: Int) -> u8 {
  require 0 <= row < 16, 0 <= k < 16

  if row % 8 == 0 { curve[16 * row + k] } else { curve[16 * row + k] ^ curve[16 * (row - 1) + k] }
}

inline fn xor_rows(curve: Curve) -> XorRows {
  claim every row in 0..16 {
    every k in 0..16 { result[row][k] == xor_entry(curve, row, k) }
  }

  var rows = [[u8(0); 16]; 16]
  for row in 0..16 {
    for k in 0..16 { rows[row][k] = curve[16 * row + k] }
    if row % 8 != 0 {
      for k in 0..16 { rows[row][k] ^= curve[16 * (row - 1) + k] }
    }
  }

  rows
}

// The weights of each sum add up to 256, so it fits in a 16-bit lane.
simd fn Block.mute(edit self, amount: Percent) {
  claim every slot in 0..block_pixels { @pixel(slot) == steps.mute((old self).pixel(slot), amount) }

  gray_share = u16((amount * 256 + 50) / 100)
  own_share = 256 - gray_share
  for at in 0..block_pixels by lanes {
    // The rows before this one are muted, and the rest are as they were.
    invariant every slot in 0..at { @pixel(slot) == steps.mute((old self).pixel(slot), amount) }
    invariant every slot in at..block_pixels { @pixel(slot) == (old self).pixel(slot) }

    var reds = row_at(@red, at), greens = row_at(@green, at), blues = row_at(@blue, at)
    for k in 0..lanes {
      invariant every j in 0..lanes {
        Pixel { red: reds[j], green: greens[j], blue: blues[j] }
          == if j < k { steps.mute(@pixel(at + j), amount) } else { @pixel(at + j) }
      }

      (red, green, blue) = (u16(reds[k]), u16(greens[k]), u16(blues[k]))
      gray = (77 * red + 150 * green + 29 * blue + 128) >> 8
      base = gray * gray_share + 128
      reds[k] = u8((red * own_share + base) >> 8)
      greens[k] = u8((green * own_share + base) >> 8)
      blues[k] = u8((blue * own_share + base) >> 8)
    }

    put_row(edit @red, at, reds)
    put_row(edit @green, at, greens)
    put_row(edit @blue, at, blues)
  }
}

fn Block.run(edit self, passes: [Pass]) {
  claim every slot in 0..block_pixels {
    @pixel(slot) == after_passes(passes, (old self).pixel(slot))
  }

  for pass in passes {
    match pass {
      :curves(curves) => {
        look_up(curves.red, edit @red)
        look_up(curves.green, edit @green)
        look_up(curves.blue, edit @blue)
      }
      :mute(amount) => @mute(amount)
    }
  }
}

// A set of a block's pixels, with a bit for each lane of its planes.
pub type Marks { rows: [u64; block_rows] = [0; block_rows] }

pub spec fn Marks.has(self, index: Int) -> Bool {
  0 <= index < block_pixels and has_bit(@rows[index / lanes], 3 * index % lanes)
}

// Whether the pixels that pass the test are marked, and nothing else is.
pub spec fn Marks.are_where(self, pixels: [u8], passes_test: fn(Pixel) -> Bool) -> Bool {
  pixels.size <= block_bytes and every index in 0..block_pixels {
    @has(index) == (index < pixels.size / 3 and passes_test(nth_pixel(pixels, index)))
  }
}

pub spec fn Marks.count_below(self, end: Int) -> Int {
  range_list(0, end).count(index => @has(index))
}

// The marked pixels, in order. A mark that's past their end stands for white, and is never made.
pub spec fn Marks.picked(self, pixels: [u8]) -> [Pixel] {
  pixels_at(pixels, range_list(0, block_pixels).filter(index => @has(index)))
}

spec fn pixels_at(pixels: [u8], indexes: [Int]) -> [Pixel] {
  indexes.map(index => pixels_of(pixels).get(index) else steps.white)
}

// Where the pixel in this lane starts, among the bytes of its three rows.
fn lane_offset(lane: Int) -> Size {
  require 0 <= lane < lanes

  lane + lanes * (2 * lane % 3)
}

pub fn Marks.empty() -> Marks {
  claim every index in 0..block_pixels { not result.has(index) }

  Marks {}
}

pub fn Marks.all_of(pixels: [u8]) -> Marks {
  require pixels.size <= block_bytes
  claim every index in 0..block_pixels { result.has(index) == (3 * index < pixels.size) }

  var marks = Marks { rows: [u64.max_value(); block_rows] }
  for row in pixels.size / (3 * lanes)..block_rows {
    invariant every index in 0..lanes * row { marks.has(index) == (3 * index < pixels.size) }

    bytes_left = pixels.size - 3 * lanes * row
    marks.rows[row] = masks.bitmask_x64(lane => lane_offset(lane) < bytes_left)
  }

  marks
}

pub simd fn Marks.count(self) -> Size {
  claim result == @count_below(block_pixels)

  var count: Size = 0
  for row in 0..block_rows {
    invariant count == @count_below(lanes * row)

    proof row_adds_its_ones(self, row)
    count += @rows[row].count_ones()
  }

  count
}

pub fn Marks.without(self, others: Marks) -> Marks {
  claim every index in 0..block_pixels {
    result.has(index) == (@has(index) and not others.has(index))
  }

  var marks = Marks {}
  for row in 0..block_rows { marks.rows[row] = @rows[row] & ~others.rows[row] }
  marks
}

// Adds the marked pixels to `list`, in no particular order.
pub simd fn Marks.collect(self, pixels: [u8], edit list: List<u8>) {
  proved require list.size % 3 == 0
  proved require every index in 0..block_pixels { not @has(index) or index < pixels.size / 3 }
  claim list.size % 3 == 0
  claim is_permutation(pixels_of(list), pixels_of(old list) + @picked(pixels))

  spec var taken = List<Int>()
  for row in 0..block_rows {
    invariant pixels_of(list) == pixels_of(old list) + pixels_at(pixels, taken)
    invariant has_taken(self, taken, row, 0)

    var bits = @rows[row]
    while bits != 0 {
      invariant pixels_of(list) == pixels_of(old list) + pixels_at(pixels, taken)

      // The pixels whose bits have been cleared are in the list, each of them once.
      invariant has_taken(self, taken, row + 1, bits)

      at = 3 * lanes * row + lane_offset(masks.first_set_bit(bits))
      spec index = lanes * row + index_in_row(masks.first_set_bit(bits))
      proof {
        takes_next(self, taken, row, bits)
        adds_pixel(list, pixels, index)
      }

      list.extend([pixels[at], pixels[at + 1], pixels[at + 2]])
      spec taken = taken + [index]
      bits = masks.clear_first_set_bit(bits)
    }
  }

  proof took_all(self, taken, pixels, pixels_of(old list))
}

simd fn Block.unmark_all_but_white(self, edit marks: Marks) {
  claim every index in 0..block_pixels {
    marks.has(index) == ((old marks).has(index) and @pixel(slot_of(index)) == steps.white)
  }

  for row in 0..block_rows {
    invariant every index in 0..lanes * row {
      marks.has(index) == ((old marks).has(index) and @pixel(slot_of(index)) == steps.white)
    }

    at = lanes * row
    (red, green, blue) = (row_at(@red, at), row_at(@green, at), row_at(@blue, at))
    marks.rows[row] &= masks.bitmask_x64(k => (red[k] & green[k] & blue[k]) == 255)
  }
}

// Marks which of these pixels, a block's worth at most, the passes would leave pure white.
pub fn find_white(passes: [Pass], pixels: [u8]) -> Marks {
  require pixels.size <= block_bytes
  claim if pixels.size % 3 == 0 {
    result.are_where(pixels, pixel => after_passes(passes, pixel) == steps.white)
  }

  var block = Block {}, marks = Marks.all_of(pixels)
  block.load(pixels)
  block.run(passes)
  block.unmark_all_but_white(edit marks)
  marks
}

// The lowest and highest levels in some pixels, of any channel.
pub data Range { darkest: u8, lightest: u8 }

pub spec fn Range.covers(self, pixels: [u8]) -> Bool {
  every level in pixels { @darkest <= level <= @lightest }
}

pub simd fn range_of(pixels: [u8]) -> Range {
  claim result.covers(pixels)

  var lows = [u8(255); lanes], highs = [u8(0); lanes], at: Size = 0
  while at + lanes <= pixels.size {
    invariant at % lanes == 0 and at <= pixels.size

    row = row_at(pixels, at)
    for k in 0..lanes {
      // Each lane has the range of the levels that have passed through it.
      invariant every i in 0..at + k { lows[i % lanes] <= pixels[i] <= highs[i % lanes] }

      (lows[k], highs[k]) = (min(lows[k], row[k]), max(highs[k], row[k]))
    }

    at += lanes
  }

  var darkest: u8 = 255, lightest: u8 = 0
  for k in 0..lanes {
    invariant every j in 0..k { darkest <= lows[j] and highs[j] <= lightest }

    (darkest, lightest) = (min(darkest, lows[k]), max(lightest, highs[k]))
  }

  for level in pixels[at..] {
    (darkest, lightest) = (min(darkest, level), max(lightest, level))
  }

  Range { darkest, lightest }
}

// Runs the passes that `merge` made of a recipe. Both kinds of picture get their new pixels here.
pub fn run(passes: [Pass], edit pixels: [u8]) {
  require pixels.size % 3 == 0
  spec keeps_white = after_passes(passes, steps.white) == steps.white
  claim if keeps_white {
    every index in 0..pixels.size / 3 {
      nth_pixel(pixels, index) == after_passes(passes, nth_pixel(old pixels, index))
    }
  }

  claim if passes.is_empty() { pixels == old pixels }

  if passes.is_empty() { return }

  var block = Block {}
  for start in 0..pixels.size by block_bytes {
    invariant if keeps_white {
      every index in 0..start / 3 {
        nth_pixel(pixels, index) == after_passes(passes, nth_pixel(old pixels, index))
      }
    }

    invariant every at in start..pixels.size { pixels[at] == (old pixels)[at] }

    edit part = pixels[start..min(start + block_bytes, pixels.size)]

    // Every step leaves pure white as it is, and much of a product photo is often that.
    if part[0] == 255 and range_of(part).darkest == 255 { continue }
    block.load(part)
    block.run(passes)
    block.store(edit part)
  }
}

pub fn adjust_pixels(recipe: [Step], strength: Strength, edit pixels: [u8]) {
  require pixels.size % 3 == 0
  claim if recipe.is_empty() { pixels == old pixels }
  claim is_adjusted(recipe, strength, old pixels, pixels)
  claim same as steps.adjust_pixels

  run(merge.merge(recipe, strength), edit pixels)
}
