// What each step of a recipe does to one pixel. This is the plain version, which defines the
// answer: the rest of the program only gets to the same pixels faster.
//
// Every step leaves pure white as it is. So a pixel that burns out partway through a recipe is
// still white at the end, where it gets counted.
part proofs/order, proofs/pixels

pub type Percent = Int where 0 <= it <= 100

pub data Pixel { red: u8, green: u8, blue: u8 }
pub type Channel = red | green | blue

// A change that treats each channel by itself.
pub type Tone = brighten | darken | warm | cool | contrast | soften
pub type Step = tone(Tone, Percent) | mute(Percent)

// How much of each brighten step is applied.
pub type Strength = Percent
pub const full_strength = 100

pub const white = Pixel { red: 255, green: 255, blue: 255 }

// Multiplies by 1 + gain / 10,000. What would pass 255 is clipped, which is how highlights burn.
fn expose(level: u8, gain: Int) -> u8 {
  require 0 <= gain <= 10_000

  u8(min((Int(level) * (10_000 + gain) + 5000) / 10_000, 255))
}

// Moves the midtones up or down, by 64 levels at the most, and leaves both ends where they are.
fn bend(level: u8, push: Int) -> u8 {
  require -200 <= push <= 200

  x = Int(level)
  scale = 200 * 255
  u8((x * scale + push * x * (255 - x) + scale / 2) / scale)
}

// Moves levels away from the middle along an S-curve, or toward it if `push` is negative.
fn spread(level: u8, push: Int) -> u8 {
  require -100 <= push <= 100

  x = Int(level)
  scale = 100 * 255 * 255
  u8((x * scale + push * x * (255 - x) * (2 * x - 255) + scale / 2) / scale)
}

table Channel.warmth(self) -> Int {
  :red   => 1
  :green => 0
  :blue  => -1
}

pub fn Tone.apply(self, amount: Percent, strength: Strength, channel: Channel, level: u8) -> u8 {
  match self {
    :brighten => expose(level, amount * strength)
    :darken => bend(level, -2 * amount)
    :warm => bend(level, channel.warmth() * amount)
    :cool => bend(level, -channel.warmth() * amount)
    :contrast => spread(level, amount)
    :soften => spread(level, -amount)
  }
}

// Blends a pixel with the gray that looks as bright (Rec. 601). Shares are in 256ths.
pub fn mute(pixel: Pixel, amount: Percent) -> Pixel {
  gray = (77 * Int(pixel.red) + 150 * Int(pixel.green) + 29 * Int(pixel.blue) + 128) / 256
  share = (amount * 256 + 50) / 100
  Pixel {
    red: blend(pixel.red, u8(gray), share),
    green: blend(pixel.green, u8(gray), share),
    blue: blend(pixel.blue, u8(gray), share),
  }
}

fn blend(level: u8, gray: u8, share: Int) -> u8 {
  require 0 <= share <= 256

  u8((Int(level) * (256 - share) + Int(gray) * share + 128) / 256)
}

pub fn Step.apply(self, strength: Strength, pixel: Pixel) -> Pixel {
  claim if pixel == white { result == white }
  claim if self is :tone(_, 0) | :mute(0) { result == pixel }

  // Brightening never darkens, and at no strength it does nothing.
  claim if self is :tone(:brighten, _) { is_no_darker(result, pixel) }
  claim if self is :tone(:brighten, _) and strength == 0 { result == pixel }

  match self {
    :tone(tone, amount) => Pixel {
      red: tone.apply(amount, strength, :red, pixel.red),
      green: tone.apply(amount, strength, :green, pixel.green),
      blue: tone.apply(amount, strength, :blue, pixel.blue),
    }
    :mute(amount) => mute(pixel, amount)
  }
}

pub spec fn is_no_darker(pixel: Pixel, other: Pixel) -> Bool {
  pixel.red >= other.red and pixel.green >= other.green and pixel.blue >= other.blue
}

pub spec fn after_steps(recipe: [Step], strength: Strength, pixel: Pixel) -> Pixel {
  claim if pixel == white { result == white }

  last = recipe.last() else return pixel
  last.apply(strength, after_steps(recipe[..recipe.size - 1], strength, pixel))
}

pub fn adjust_pixel(recipe: [Step], strength: Strength, pixel: Pixel) -> Pixel {
  claim result == after_steps(recipe, strength, pixel)
  claim if recipe.is_empty() { result == pixel }
  claim if pixel == white { result == white }

  var adjusted = pixel
  for at, step in recipe {
    invariant adjusted == after_steps(recipe[..at], strength, pixel)

    adjusted = step.apply(strength, adjusted)
  }

  adjusted
}

// `pixels` has the red, green and blue of each pixel in turn.
pub fn pixel_at(pixels: [u8], index: Size) -> Pixel {
  require index < pixels.size / 3

  Pixel { red: pixels[3 * index], green: pixels[3 * index + 1], blue: pixels[3 * index + 2] }
}

pub spec fn nth_pixel(pixels: [u8], index: Int) -> Pixel {
  require 0 <= index < pixels.size / 3

  Pixel { red: pixels[3 * index], green: pixels[3 * index + 1], blue: pixels[3 * index + 2] }
}

pub spec fn pixels_of(bytes: [u8]) -> [Pixel] {
  opaque

  claim result.size == bytes.size / 3
  claim every index in 0..result.size { result[index] == nth_pixel(bytes, index) }

  range_list(0, bytes.size / 3).map(index => nth_pixel(bytes, index))
}

// Whether `after` is what the recipe makes of `before`, a step and a pixel at a time.
pub spec fn is_adjusted(recipe: [Step], strength: Strength, before: [u8], after: [u8]) -> Bool {
  after.size == before.size and every index in 0..before.size / 3 {
    nth_pixel(after, index) == after_steps(recipe, strength, nth_pixel(before, index))
  }
}

pub fn adjust_pixels(recipe: [Step], strength: Strength, edit pixels: [u8]) {
  require pixels.size % 3 == 0
  claim is_adjusted(recipe, strength, old pixels, pixels)
  claim if recipe.is_empty() { pixels == old pixels }

  for index in 0..pixels.size / 3 {
    invariant every done in 0..index {
      nth_pixel(pixels, done) == after_steps(recipe, strength, nth_pixel(old pixels, done))
    }

    invariant every at in 3 * index..pixels.size { pixels[at] == (old pixels)[at] }

    pixel = adjust_pixel(recipe, strength, pixel_at(pixels, index))
    pixels[3 * index] = pixel.red
    pixels[3 * index + 1] = pixel.green
    pixels[3 * index + 2] = pixel.blue
  }
}
