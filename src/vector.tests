import random

fn noise(pixel_count: Size, seed: u64) -> List<u8> {
  var rng = random.new(seed)
  List.filled_by(3 * pixel_count, _ => u8(rng.below(256)))
}

fn expect_plain_answer(recipe: [Step], strength: Strength, original: [u8]) {
  var fast = copy original, plain = copy original
  adjust_pixels(recipe, strength, edit fast)
  steps.adjust_pixels(recipe, strength, edit plain)
  expect fast == plain
}

test "any recipe gives the plain version's pixels" (
  recipe: List<Step>,
  strength: Strength,
  seed: u64,
) {
  expect_plain_answer(recipe, strength, noise(300, seed))
}

test "sizes around the edge of a vector and of a block" {
  size = each(
    0,
    1,
    narrow_lanes - 1,
    narrow_lanes + 1,
    lanes - 1,
    lanes + 1,
    block_pixels - 1,
    block_pixels,
    block_pixels + 1,
    3 * block_pixels + 7,
  )
  recipe: List<Step> = [:tone(:brighten, 20), :tone(:warm, 40), :mute(30), :tone(:contrast, 50)]
  expect_plain_answer(recipe, 80, noise(size, 1))
}

test "a block of pure white is passed over, but not one that's nearly so" {
  var pixels = List.filled(2 * block_bytes + 30, u8(255))
  pixels[each(1, block_bytes - 1, block_bytes, 2 * block_bytes + 29)] = 254
  expect_plain_answer([:tone(:darken, 100)], 100, pixels)
}

test "every entry of any curve is found" (seed: u64) {
  var curve = [u8(0); 256], plane = [u8(0); block_pixels]
  curve[..].copy_from(noise(256, seed)[..256])
  for i in 0..block_pixels { plane[i] = u8(i % 256) }
  var wide = copy plane, narrow = copy plane
  look_up(curve, edit plane)
  look_up_wide(curve, edit wide)
  look_up_narrow(curve, edit narrow)
  for i in 0..block_pixels { expect plane[i] == curve[i % 256] }
  expect wide == plane and narrow == plane
}

test "every amount of muting, on the colors that come nearest to overflowing a lane" {
  var corners = List<u8>()
  for red in [0, 1, 254, 255] {
    for green in [0, 1, 254, 255] {
      for blue in [0, 1, 254, 255] { corners.extend([u8(red), u8(green), u8(blue)]) }
    }
  }

  for amount in 0..=100 { expect_plain_answer([:mute(amount)], 100, corners) }
}

fn count_white(passes: [Pass], pixels: [u8]) -> Size { find_white(passes, pixels).count() }

test "a pixel is counted as white only if all three channels end at 255" {
  pixels: List<u8> = [255, 255, 255, 254, 255, 255, 255, 254, 255, 255, 255, 254, 128, 128, 128]
  expect count_white([], pixels) == 1
  expect count_white(merge.merge([:tone(:brighten, 1)], 100), pixels) == 4
  expect count_white(merge.merge([:tone(:brighten, 100)], 100), pixels) == 5
  expect count_white([], List.filled(block_bytes, u8(255))) == block_pixels
}

fn sorted_pixels(pixels: [u8]) -> List<List<u8>> {
  pixels.chunks(3).map(pixel => copy pixel).sorted()
}

test "the marks lead back to the pixels that end up white" (size: u16, seed: u64) {
  recipe: List<Step> = [:tone(:brighten, 100), :mute(40), :tone(:brighten, 30)]
  pixels = noise(size % (block_pixels + 1), seed)
  var expected = List<u8>(), white = List<u8>(), all = List<u8>()
  for index in 0..pixels.size / 3 {
    if steps.adjust_pixel(recipe, 100, steps.pixel_at(pixels, index)) == steps.white {
      expected.extend(pixels[3 * index..3 * index + 3])
    }
  }

  find_white(merge.merge(recipe, 100), pixels).collect(pixels, edit white)
  Marks.all_of(pixels).collect(pixels, edit all)
  expect sorted_pixels(white) == sorted_pixels(expected)
  expect sorted_pixels(all) == sorted_pixels(pixels)
}

test "a range takes in every level" {
  for at in 0..3 * lanes + 6 {
    var pixels = List.filled(3 * lanes + 6, u8(100))
    pixels[at] = 7
    pixels[(at + 70) % pixels.size] = 201
    expect range_of(pixels) == Range { darkest: 7, lightest: 201 }
  }
}
