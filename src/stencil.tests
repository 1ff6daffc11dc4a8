import random

test "a pixel is light only if all three channels reach the level" {
  pixels: List<u8> = [235, 235, 235, 234, 255, 255, 255, 234, 255, 255, 255, 234, 255, 255, 255]
  expect of_light(pixels, 235) == [0b10001]
  expect of_light(pixels, 255) == [0b10000]
  expect of_light(pixels, 1) == [0b11111]
}

test "just the light pixels are counted and whitened, wherever the last word ends" (
  size: u8,
  seed: u64,
) {
  var rng = random.new(seed)
  original = List.filled_by(3 * Int(size), _ => u8(198 + rng.below(12)))
  var expected = List<u8>(), light_count = 0
  for pixel in original.chunks(3) {
    is_light = pixel.all(level => level >= 200)
    if is_light { expected.extend([255, 255, 255]) } else { expected.extend(pixel) }
    light_count += Int(is_light)
  }

  var pixels = copy original
  light = of_light(pixels, 200)
  whiten(light, edit pixels)
  expect pixels == expected
  expect count(light) == light_count
}

test "one pixel is found and whitened, in any place" {
  size = each(word_pixels, 2 * word_pixels + 1)
  for index in 0..size {
    var pixels = List.filled(3 * size, u8(9)), expected = List.filled(3 * size, u8(9))
    pixels[3 * index..3 * index + 3].fill(10)
    expected[3 * index..3 * index + 3].fill(255)
    whiten(of_light(pixels, 10), edit pixels)
    expect pixels == expected
  }
}
