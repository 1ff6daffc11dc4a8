// Lemmas about the count of burned pixels.
part of highlights

// A pixel is no darker than the gray of its darkest channel, and no lighter than its lightest's.
proof fn grays_settle_pixels(recipe: [Step], strength: Strength, level: u8) {
  spec is_white = after_steps(recipe, strength, gray(level)) == white
  claim every pixel: Pixel {
    if is_white and is_no_darker(pixel, gray(level)) {
      after_steps(recipe, strength, pixel) == white
    }
  } by {
    steps.keeps_order(recipe, strength, strength, gray(level), pixel)
  }

  claim every pixel: Pixel {
    if not is_white and is_no_darker(gray(level), pixel) {
      after_steps(recipe, strength, pixel) != white
    }
  } by {
    steps.keeps_order(recipe, strength, strength, pixel, gray(level))
  }
}

// Counts a stretch of pixels that follows some others.
proof fn burned_count_goes_on(
  recipe: [Step],
  strength: Strength,
  bytes: [u8],
  start: Int,
  end: Int,
) {
  require 0 <= start <= end <= bytes.size, start % 3 == 0
  claim burned_count(recipe, strength, pixels_of(bytes[..end]))
    == burned_count(recipe, strength, pixels_of(bytes[..start]))
      + burned_count(recipe, strength, pixels_of(bytes[start..end]))

  steps.pixels_go_on(bytes, start, end)
}

proof fn burned_stays_burned(recipe: [Step], weaker: Strength, stronger: Strength) {
  require weaker <= stronger
  claim every pixel: Pixel {
    if is_burned(recipe, weaker, pixel) { is_burned(recipe, stronger, pixel) }
  } by {
    steps.keeps_order(recipe, weaker, stronger, pixel, pixel)
  }
}

proof fn more_burns_more(recipe: [Step], weaker: Strength, stronger: Strength, pixels: [Pixel]) {
  require weaker <= stronger
  claim burned_count(recipe, weaker, pixels) <= burned_count(recipe, stronger, pixels)

  burned_stays_burned(recipe, weaker, stronger)
}

proof fn block_adds_burned(recipe: [Step], ceiling: Strength, seen: [Pixel], block: [Pixel]) {
  claim burned_count(recipe, full_strength, seen + block)
    == burned_count(recipe, full_strength, seen) + burned_count(recipe, full_strength, block)
  claim if ceiling < full_strength {
    burned_count(recipe, ceiling + 1, seen + block) >= burned_count(recipe, ceiling + 1, seen)
  }

  claim burned_pixels(recipe, ceiling, seen + block)
    == burned_pixels(recipe, ceiling, seen) + burned_pixels(recipe, ceiling, block)
  claim if burned_count(recipe, full_strength, block) == 0 {
    burned_pixels(recipe, ceiling, seen + block) == burned_pixels(recipe, ceiling, seen)
  }

  more_burns_more(recipe, ceiling, full_strength, block)
}

proof fn permutations_join(whole: [Pixel], start: [Pixel], reordered: [Pixel], rest: [Pixel]) {
  require is_permutation(whole, start + rest), is_permutation(start, reordered)
  claim is_permutation(whole, reordered + rest)
}

proof fn burned_of_burned(recipe: [Step], weaker: Strength, stronger: Strength, pixels: [Pixel]) {
  require weaker <= stronger
  claim burned_pixels(recipe, weaker, burned_pixels(recipe, stronger, pixels))
    == burned_pixels(recipe, weaker, pixels)

  burned_stays_burned(recipe, weaker, stronger)
}

// Up to the ceiling, to count among the suspects is to count among all of the pixels.
proof fn suspects_stand_for_all(
  recipe: [Step],
  ceiling: Strength,
  suspects: [Pixel],
  seen: [Pixel],
) {
  require is_permutation(suspects, burned_pixels(recipe, ceiling, seen))
  claim every pixel in suspects { after_steps(recipe, 0, pixel) != white }
  claim every strength in 0..=ceiling {
    burned_count(recipe, strength, suspects) == burned_count(recipe, strength, seen)
  } by {
    burned_of_burned(recipe, strength, ceiling, seen)
  }
}

// The suspects that a lower ceiling turns white are all the pixels that it burns.
proof fn suspects_narrow(
  recipe: [Step],
  passes: [Pass],
  higher: Strength,
  lower: Strength,
  suspects: [Pixel],
  kept: [Pixel],
  seen: [Pixel],
) {
  require lower <= higher, is_permutation(suspects, burned_pixels(recipe, higher, seen))
  require every pixel: Pixel {
    after_passes(passes, pixel) == after_steps(recipe, lower, pixel)
  }

  require is_permutation(kept, white_pixels(passes, suspects))
  claim is_permutation(kept, burned_pixels(recipe, lower, seen))

  burned_of_burned(recipe, lower, higher, seen)
}

proof fn white_pixels_go_on(
  passes: [Pass],
  bytes: [u8],
  start: Int,
  end: Int,
  kept: [u8],
  found: [u8],
) {
  require 0 <= start <= end <= bytes.size, start % 3 == 0, kept.size % 3 == 0
  require is_permutation(pixels_of(kept), white_pixels(passes, pixels_of(bytes[..start])))
  require is_permutation(pixels_of(found), white_pixels(passes, pixels_of(bytes[start..end])))
  claim found.size / 3 <= (end - start) / 3
  claim is_permutation(pixels_of(kept + found), white_pixels(passes, pixels_of(bytes[..end])))

  steps.pixels_go_on(bytes, start, end)
  steps.pixels_join(kept, found)
}

pub proof fn no_strength_is_no_brightening(recipe: [Step]) {
  claim every pixel: Pixel {
    after_steps(recipe, 0, pixel) == after_steps(without_brightening(recipe), full_strength, pixel)
  }

  if recipe.last() is some(last) {
    earlier = recipe[..recipe.size - 1]
    no_strength_is_no_brightening(earlier)
    if last is :tone(:brighten, _) {
      prove without_brightening(recipe) == without_brightening(earlier)
    } else {
      prove without_brightening(recipe) == without_brightening(earlier) + [last]
    }
  }
}

proof fn white_is_burned_or_was_coming(
  recipe: [Step],
  strength: Strength,
  before: [Pixel],
  after: [Pixel],
) {
  require after.size == before.size
  require every index, pixel in before { after[index] == after_steps(recipe, strength, pixel) }
  claim after.count(pixel => pixel == white)
    <= burned_count(recipe, strength, before)
      + before.count(pixel => after_steps(recipe, 0, pixel) == white)
}
