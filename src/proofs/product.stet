// Lemmas about counting the product's pixels, once the backdrop is white.
part of backdrop

proof fn stencil_counts_backdrop(backdrop: Backdrop, width: Int, pixels: [Pixel], found: [u64]) {
  spec bit_count = stencil.word_pixels * found.size

  require width > 0, pixels.size <= bit_count
  require every index in 0..bit_count {
    stencil.has(found, index) == (index < pixels.size and backdrop.has(width, pixels, index))
  }

  claim stencil.count_below(found, bit_count) == pixels.size - backdrop.product(width, pixels).size

  prove every end in 0..=bit_count {
    stencil.count_below(found, end) + range_list(0, min(end, pixels.size))
        .count(index => not backdrop.has(width, pixels, index))
      == min(end, pixels.size)
  }
}

proof fn only_product_burns(
  backdrop: Backdrop,
  recipe: [Step],
  width: Int,
  before: [Pixel],
  whitened: [Pixel],
) {
  require width > 0, backdrop.is_adjusted([], full_strength, width, before, whitened)
  claim every strength in 0..=full_strength {
    highlights.burned_count(recipe, strength, whitened)
      == highlights.burned_count(recipe, strength, backdrop.product(width, before))
  } by {
    prove every end in 0..=before.size {
      highlights.burned_count(recipe, strength, whitened[..end]) == highlights.burned_count(
        recipe,
        strength,
        range_list(0, end)
          .filter(index => not backdrop.has(width, before, index))
          .map(index => before.get(index) else white),
      )
    }
  }
}

proof fn white_is_backdrop_or_product(
  backdrop: Backdrop,
  recipe: [Step],
  strength: Strength,
  width: Int,
  before: [Pixel],
  after: [Pixel],
) {
  require width > 0, backdrop.is_adjusted(recipe, strength, width, before, after)

  spec product = backdrop.product(width, before)
  claim after.count(pixel => pixel == white)
    <= before.size
      - product.size
      + highlights.burned_count(recipe, strength, product)
      + product.count(pixel => after_steps(recipe, 0, pixel) == white)

  prove after.count(pixel => pixel != white)
    == product.count(pixel => after_steps(recipe, strength, pixel) != white)
}
