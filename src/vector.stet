// Runs merged passes over pixels with SIMD.
//
// Pixels are taken a block at a time and split into a plane for each channel, so that every lane of
// a vector needs the same table. A block stays in the nearest cache for all of its passes.
import ./merge { Curve, Pass }
import ./steps { Percent, Step, Strength }

const block_pixels = 1024
pub const block_bytes = 3 * block_pixels
const lanes = 32

type Plane = [u8; block_pixels]

type Block {
  red: Plane = [0; block_pixels],
  green: Plane = [0; block_pixels],
  blue: Plane = [0; block_pixels],
}

simd fn Block.load_whole(edit self, pixels: [u8]) {
  require pixels.size == block_bytes

  for i in 0..block_pixels {
    @red[i] = pixels[3 * i]
    @green[i] = pixels[3 * i + 1]
    @blue[i] = pixels[3 * i + 2]
  }
}

// A picture's last block may be short. Its padding is worked on, but never stored or counted.
fn Block.load(edit self, pixels: [u8]) {
  require pixels.size <= block_bytes

  if pixels.size == block_bytes { return @load_whole(pixels) }
  var padded = [u8(0); block_bytes]
  padded[..pixels.size].copy_from(pixels)
  @load_whole(padded)
}

simd fn Block.store(self, edit pixels: [u8]) {
  require pixels.size <= block_bytes

  for i in 0..pixels.size / 3 {
    pixels[3 * i] = @red[i]
    pixels[3 * i + 1] = @green[i]
    pixels[3 * i + 2] = @blue[i]
  }
}

// A byte shuffle: it picks from 16 entries, and gives 0 for an index whose top bit is set.
inline fn shuffle(row: [u8; 16], index: u8) -> u8 {
  if index < 128 { row[Int(index & 15)] } else { 0 }
}

// Replaces each level with `curve[level]`.
//
// That takes a shuffle for each of the curve's 16 rows, and choosing among them would cost more
// than the shuffles do. So each half of the curve is stored as its first row, and then each row's
// XOR with the one before. The index drops by 16 for each row, so it wraps and gives zeros once
// it's past the level's own row, and the XOR of all that it picked is that row's entry.
simd fn look_up(curve: Curve, edit plane: Plane) {
  var rows = [[u8(0); 16]; 16]
  for row in 0..16 {
    for k in 0..16 { rows[row][k] = curve[16 * row + k] }
    if row % 8 != 0 {
      for k in 0..16 { rows[row][k] ^= curve[16 * (row - 1) + k] }
    }
  }

  for at in 0..block_pixels by lanes {
    var index = [u8(0); lanes], dark = [u8(0); lanes], light = [u8(0); lanes]
    for k in 0..lanes { index[k] = plane[at + k] & 127 }
    for row in 0..8 {
      for k in 0..lanes {
        dark[k] ^= shuffle(rows[row], index[k])
        light[k] ^= shuffle(rows[row + 8], index[k])
        index[k] = index[k] -% 16
      }
    }

    for k in 0..lanes {
      plane[at + k] = if plane[at + k] < 128 { dark[k] } else { light[k] }
    }
  }
}

// The weights of each sum add up to 256, so it fits in a 16-bit lane.
simd fn Block.mute(edit self, amount: Percent) {
  gray_share = u16((amount * 256 + 50) / 100)
  own_share = 256 - gray_share
  for i in 0..block_pixels {
    (red, green, blue) = (u16(@red[i]), u16(@green[i]), u16(@blue[i]))
    gray = (77 * red + 150 * green + 29 * blue + 128) >> 8
    base = gray * gray_share + 128
    @red[i] = u8((red * own_share + base) >> 8)
    @green[i] = u8((green * own_share + base) >> 8)
    @blue[i] = u8((blue * own_share + base) >> 8)
  }
}

fn Block.run(edit self, passes: [Pass]) {
  for pass in passes {
    match pass {
      :curves(curves) => {
        look_up(curves.red, edit @red)
        look_up(curves.green, edit @green)
        look_up(curves.blue, edit @blue)
      }
      :mute(amount) => @mute(amount)
    }
  }
}

simd fn Block.count_white(self, pixel_count: Size) -> Size {
  require pixel_count <= block_pixels

  var count: u16 = 0
  for i in 0..pixel_count {
    count += if (@red[i] & @green[i] & @blue[i]) == 255 { 1 } else { 0 }
  }

  count
}

// Returns how many of these pixels, a block's worth at most, the passes would leave pure white.
pub fn count_white(passes: [Pass], pixels: [u8]) -> Size {
  require pixels.size <= block_bytes

  var block = Block {}
  block.load(pixels)
  block.run(passes)
  block.count_white(pixels.size / 3)
}

pub fn adjust_pixels(recipe: [Step], strength: Strength, edit pixels: [u8]) {
  require pixels.size % 3 == 0
  claim if recipe.is_empty() { pixels == old pixels }
  tested claim same as steps.adjust_pixels

  passes = merge.merge(recipe, strength)
  if passes.is_empty() { return }

  var block = Block {}
  for start in 0..pixels.size by block_bytes {
    edit part = pixels[start..min(start + block_bytes, pixels.size)]
    block.load(part)
    block.run(passes)
    block.store(edit part)
  }
}
