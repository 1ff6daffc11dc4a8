// A stencil picks out some of a picture's pixels, with one bit for each.
//
// The bits follow the pixels' order, with no padding at the end of a row. So a picture that's one
// pixel wide takes no more room than a square one.
part proofs/counting

import masks
import ./proofs/words { clearing_a_bit_takes_one }
import ./steps { Pixel, nth_pixel }

pub const word_pixels = 64
const word_bytes = 3 * word_pixels

pub type Stencil = List<u64>

pub spec fn has(stencil: [u64], index: Int) -> Bool {
  0 <= index < word_pixels * stencil.size
    and has_bit(stencil[index / word_pixels], index % word_pixels)
}

pub spec fn is_light(pixel: Pixel, level: Int) -> Bool {
  pixel.red >= level and pixel.green >= level and pixel.blue >= level
}

inline fn light_word(pixels: [u8], level: u8) -> u64 {
  require pixels.size == word_bytes
  claim every k in 0..word_pixels { has_bit(result, k) == is_light(nth_pixel(pixels, k), level) }

  var darkest = [u8(0); word_pixels]
  for k in 0..word_pixels {
    darkest[k] = min(pixels[3 * k], min(pixels[3 * k + 1], pixels[3 * k + 2]))
  }

  masks.bitmask_x64(k => darkest[k] >= level)
}

// The pixels whose red, green and blue are all at least `level`.
pub simd fn of_light(pixels: [u8], level: u8) -> Stencil {
  require pixels.size % 3 == 0, level > 0
  claim result.size == pixels.size.ceil_div(word_bytes)
  claim every index in 0..word_pixels * result.size {
    has(result, index) == (index < pixels.size / 3 and is_light(nth_pixel(pixels, index), level))
  }

  var stencil = List.filled(pixels.size.ceil_div(word_bytes), u64(0))
  whole_words = pixels.size / word_bytes
  for word in 0..whole_words {
    invariant every index in 0..word_pixels * word {
      has(stencil, index) == is_light(nth_pixel(pixels, index), level)
    }

    stencil[word] = light_word(pixels[word_bytes * word..word_bytes * (word + 1)], level)
  }

  if whole_words < stencil.size {
    // The padding is black, which is never light.
    rest = pixels[word_bytes * whole_words..]
    var padded = [u8(0); word_bytes]
    padded[..rest.size].copy_from(rest)
    stencil[whole_words] = light_word(padded, level)
  }

  stencil
}

pub spec fn count_below(stencil: [u64], end: Int) -> Int {
  range_list(0, end).count(index => has(stencil, index))
}

pub simd fn count(stencil: [u64]) -> Size {
  claim result == count_below(stencil, word_pixels * stencil.size)

  var total: Size = 0
  for word, bits in stencil {
    proof word_adds_its_ones(stencil, word)
    total += bits.count_ones()
  }

  total
}

inline fn whiten_word(bits: u64, edit pixels: [u8]) {
  require pixels.size == word_bytes
  claim every at in 0..word_bytes {
    pixels[at] == if has_bit(bits, at / 3) { 255 } else { (old pixels)[at] }
  }

  var fill = [u8(0); word_pixels]
  for k in 0..word_pixels {
    fill[k] = if (bits >> k) & 1 == 1 { 255 } else { 0 }
  }

  for row in 0..3 {
    var levels = [u8(0); word_pixels]
    for k in 0..word_pixels { levels[k] = fill[(word_pixels * row + k) / 3] }
    for k in 0..word_pixels { pixels[word_pixels * row + k] |= levels[k] }
  }
}

// Makes the stencil's pixels pure white, and leaves the others alone.
pub simd fn whiten(stencil: [u64], edit pixels: [u8]) {
  require pixels.size % 3 == 0, stencil.size == pixels.size.ceil_div(word_bytes)
  claim every at in 0..pixels.size {
    pixels[at] == if has(stencil, at / 3) { 255 } else { (old pixels)[at] }
  }

  whole_words = pixels.size / word_bytes
  for word in 0..whole_words {
    invariant every at in 0..pixels.size {
      pixels[at]
        == if at < word_bytes * word and has(stencil, at / 3) { 255 } else { (old pixels)[at] }
    }

    if stencil[word] == 0 { continue }
    whiten_word(stencil[word], edit pixels[word_bytes * word..word_bytes * (word + 1)])
  }

  if whole_words < stencil.size {
    edit rest = pixels[word_bytes * whole_words..]
    var padded = [u8(0); word_bytes]
    padded[..rest.size].copy_from(rest)
    whiten_word(stencil[whole_words], edit padded)
    rest.copy_from(padded[..rest.size])
  }
}
