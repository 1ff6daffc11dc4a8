// Decides how much of a recipe's brightening a picture can take.
//
// A pixel is burned if it ends up pure white, and wouldn't with no brightening. So paper that was
// white already doesn't count, and nor does white that's the work of other steps.
part proofs/burning

import ./merge { Pass, after_passes }
import ./steps { Pixel, Step, Strength, after_steps, full_strength, is_no_darker, pixels_of, white }
import ./vector { Marks, Range, block_bytes }

// The percentage of the product's pixels that may be burned. With no backdrop line, the whole
// picture is the product.
pub type Allowance = Decimal(4) where 0 <= it <= 100

pub fn allowed_pixels(allowance: Allowance, pixel_count: Size) -> Size {
  // It rounds down, so the percentage is never passed.
  claim result * 1_000_000 <= pixel_count * allowance.units < (result + 1) * 1_000_000

  pixel_count.mul_div(allowance.units, 1_000_000, :floor) else never
}

pub spec fn is_burned(recipe: [Step], strength: Strength, pixel: Pixel) -> Bool {
  after_steps(recipe, strength, pixel) == white and after_steps(recipe, 0, pixel) != white
}

pub spec fn burned_count(recipe: [Step], strength: Strength, pixels: [Pixel]) -> Int {
  pixels.count(pixel => is_burned(recipe, strength, pixel))
}

fn gray(level: u8) -> Pixel { Pixel { red: level, green: level, blue: level } }

// A recipe at one strength. `first_white` is the darkest gray that it turns pure white.
type Look { passes: List<Pass>, first_white: u8 }
  claim every pixel: Pixel {
    if is_no_darker(pixel, gray(@first_white)) { after_passes(@passes, pixel) == white }
  }
  claim every pixel: Pixel {
    if max(pixel.red, max(pixel.green, pixel.blue)) < @first_white {
      after_passes(@passes, pixel) != white
    }
  }

spec fn Look.is_of(self, recipe: [Step], strength: Strength) -> Bool {
  every pixel: Pixel {
    after_passes(@passes, pixel) == after_steps(recipe, strength, pixel)
  }
}

fn Look.new(recipe: [Step], strength: Strength) -> Look {
  claim result.is_of(recipe, strength)

  var first_white: u8 = 0
  for bit in reverse 0..8 {
    // The answer is `first_white` with some of the bits that are left to try.
    invariant first_white % (1 << bit) == 0
    invariant first_white == 0 or after_steps(recipe, strength, gray(first_white - 1)) != white
    invariant after_steps(recipe, strength, gray(u8(first_white + (1 << bit) - 1))) == white

    level = first_white | ((u8(1) << bit) - 1)
    if steps.adjust_pixel(recipe, strength, gray(level)) != white { first_white |= u8(1) << bit }
  }

  proof {
    grays_settle_pixels(recipe, strength, first_white)
    if first_white > 0 { grays_settle_pixels(recipe, strength, first_white - 1) }
  }

  Look { passes: merge.merge(recipe, strength), first_white }
}

// A lighter pixel never ends up darker, so most blocks are settled by their range alone.
fn Look.find_white(self, block: [u8], range: Range) -> Marks {
  require block.size <= block_bytes
  claim if block.size % 3 == 0 and range.covers(block) {
    result.are_where(block, pixel => after_passes(@passes, pixel) == white)
  }

  if range.lightest < @first_white { return Marks.empty() }
  if range.darkest >= @first_white { return Marks.all_of(block) }
  vector.find_white(@passes, block)
}

// None of the suspects is white with no brightening, so any that ends up white is burned.
spec fn are_suspects(recipe: [Step], suspects: [u8]) -> Bool {
  suspects.size % 3 == 0
    and every pixel in pixels_of(suspects) { after_steps(recipe, 0, pixel) != white }
}

fn burns_too_many(recipe: [Step], strength: Strength, suspects: [u8], allowed: Size) -> Bool {
  proved require are_suspects(recipe, suspects)
  claim result == (burned_count(recipe, strength, pixels_of(suspects)) > allowed)

  if strength == 0 or suspects.size / 3 <= allowed { return false }

  passes = merge.merge(recipe, strength)
  var burned = 0
  for start in 0..suspects.size by block_bytes {
    invariant burned == burned_count(recipe, strength, pixels_of(suspects[..start]))

    end = min(start + block_bytes, suspects.size)
    marks = vector.find_white(passes, suspects[start..end])
    proof {
      burned_count_goes_on(recipe, strength, suspects, start, end)
      steps.pixels_of_part(suspects, start, end)
      steps.pixels_of_part(suspects, 0, end)
      vector.marks_count(marks, suspects[start..end], pixel => is_burned(recipe, strength, pixel))
    }

    burned += marks.count()
    if burned > allowed { return true }
  }

  false
}

fn safe_strength(recipe: [Step], at_most: Strength, suspects: [u8], allowed: Size) -> Strength {
  proved require are_suspects(recipe, suspects)
  claim result <= at_most
  claim burned_count(recipe, result, pixels_of(suspects)) <= allowed
  claim if result < at_most {
    burned_count(recipe, result + 1, pixels_of(suspects)) > allowed
  }

  if not burns_too_many(recipe, at_most, suspects, allowed) { return at_most }

  var safe: Strength = 0, too_strong: Strength = at_most
  while safe + 1 < too_strong {
    // The answer is always at least `safe`, and below `too_strong`.
    invariant burned_count(recipe, safe, pixels_of(suspects)) <= allowed
    invariant burned_count(recipe, too_strong, pixels_of(suspects)) > allowed

    middle = (safe + too_strong) / 2
    if burns_too_many(recipe, middle, suspects, allowed) {
      too_strong = middle
    } else {
      safe = middle
    }
  }

  safe
}

// A reduction in brightening, and the reason for it.
pub data Easing { strength: Strength, burned_in_full: Size, allowed: Size }

// Whether this is the right answer for a picture: none if it can take all of the brightening, and
// otherwise the greatest strength that keeps it within what's allowed, with true figures.
pub spec fn is_easing_for(recipe: [Step], allowed: Int, pixels: [Pixel], answer: Easing?) -> Bool {
  burned_in_full = burned_count(recipe, full_strength, pixels)
  easing = answer else return burned_in_full <= allowed
  easing.strength < full_strength
    and burned_count(recipe, easing.strength, pixels) <= allowed
    and (every stronger in easing.strength + 1..=full_strength {
      burned_count(recipe, stronger, pixels) > allowed
    })
    and easing.burned_in_full == burned_in_full
    and easing.allowed == allowed
}

// Whether `after` is the recipe on `before`, at the right strength, which `answer` reports.
pub spec fn is_eased(
  recipe: [Step],
  allowance: Allowance,
  before: [u8],
  after: [u8],
  answer: Easing?,
) -> Bool {
  allowed = before.size / 3 * allowance.units / 1_000_000
  is_easing_for(recipe, allowed, pixels_of(before), answer)
    and steps.is_adjusted(recipe, answer?.strength else full_strength, before, after)
}

pub spec fn without_brightening(recipe: [Step]) -> [Step] {
  recipe.filter(step => step is not :tone(:brighten, _))
}

// What the owner relies on, in terms of the new picture, with no word of strengths or burning.
pub proof fn eased_picture_is_unharmed(
  recipe: [Step],
  allowance: Allowance,
  before: [u8],
  after: [u8],
  answer: Easing?,
) {
  require is_eased(recipe, allowance, before, after, answer)

  spec white_anyway = pixels_of(before)
    .count(pixel => after_steps(without_brightening(recipe), full_strength, pixel) == white)

  // Brightening adds no more pure white than the owner's percentage of the picture.
  claim (pixels_of(after).count(pixel => pixel == white) - white_anyway) * 1_000_000
    <= before.size / 3 * allowance.units

  // What was white stays white.
  claim every index in 0..before.size / 3 {
    if pixels_of(before)[index] == white { pixels_of(after)[index] == white }
  }

  // No picture is eased that has nothing to ease, or if the owner has turned easing off.
  claim if without_brightening(recipe) == recipe or allowance == 100 { answer is none }

  no_strength_is_no_brightening(recipe)
  white_is_burned_or_was_coming(
    recipe,
    answer?.strength else full_strength,
    pixels_of(before),
    pixels_of(after),
  )
}

spec fn burned_pixels(recipe: [Step], strength: Strength, pixels: [Pixel]) -> [Pixel] {
  pixels.filter(pixel => is_burned(recipe, strength, pixel))
}

// Finds a picture's easing from one sight of its pixels, which may come a piece at a time.
//
// Less brightening never whitens a pixel that more brightening leaves alone. So once too many are
// burned at some strength, only the pixels that a lower one burns need to be kept.
pub type Survey {
  pub readonly recipe: [Step],
  pub readonly allowed: Size,
  pub readonly may_need_easing: Bool,
  unbrightened: Look,
  full: Look,
  burned_in_full: Size = 0,
  ceiling: Strength = full_strength,  // Any more brightening is known to burn too many.
  at_ceiling: Look,
  suspects: List<u8> = [],                    // All the pixels so far that burn at the ceiling.
  pub readonly pixel_count: ProofOnly<Size>,  // How many pixels the picture has in all.
  pub readonly seen: ProofOnly<List<Pixel>> = proof_only([]),
}
  claim @unbrightened.is_of(@recipe, 0) and @full.is_of(@recipe, full_strength)
  claim @at_ceiling.is_of(@recipe, @ceiling)
  claim @suspects.size % 3 == 0 and @seen.size <= @pixel_count
  claim if @may_need_easing {
    @burned_in_full == burned_count(@recipe, full_strength, @seen)
      and is_permutation(pixels_of(@suspects), burned_pixels(@recipe, @ceiling, @seen))
      and (@ceiling == full_strength or burned_count(@recipe, @ceiling + 1, @seen) > @allowed)
  } else {
    @burned_in_full == 0 and (@allowed >= @pixel_count or never_burns(@recipe))
  }

spec fn never_burns(recipe: [Step]) -> Bool {
  every pixel: Pixel { not is_burned(recipe, full_strength, pixel) }
}

// A search goes over the suspects several times, so it waits until there are plenty to drop.
fn most_suspects(allowed: Size) -> Int { allowed + allowed / 4 + block_bytes / 3 }

fn suspects_bytes(allowed: Size) -> Int { 3 * most_suspects(allowed) + block_bytes }

// The memory that a survey of this many pixels may need for its suspects.
pub fn survey_bytes(allowance: Allowance, pixel_count: Size) -> Int {
  allowed = allowed_pixels(allowance, pixel_count)
  if allowed < pixel_count { suspects_bytes(allowed) } else { 0 }
}

pub fn Survey.new(recipe: [Step], allowed: Size, pixel_count: Size) -> Survey {
  claim result.recipe == recipe and result.allowed == allowed
  claim result.pixel_count == pixel_count and result.seen.is_empty()
  claim not result.needs_easing()
  claim if recipe.is_empty() { not result.may_need_easing }

  (unbrightened, full) = (Look(recipe, 0), Look(recipe, full_strength))
  may_need_easing = allowed < pixel_count and full != unbrightened
  Survey {
    recipe,
    allowed,
    may_need_easing,
    unbrightened,
    full,
    at_ceiling: full,
    pixel_count: proof_only(pixel_count),
  }
}

pub fn Survey.add(edit self, pixels: [u8]) {
  require pixels.size % 3 == 0
  proved require @seen.size + pixels.size / 3 <= @pixel_count
  claim @seen == old @seen + pixels_of(pixels)
  claim if old @needs_easing() { @needs_easing() }

  if not @may_need_easing {
    @seen = proof_only(@seen + pixels_of(pixels))
    return
  }

  for start in 0..pixels.size by block_bytes {
    invariant @seen == old @seen + pixels_of(pixels[..start])

    end = min(start + block_bytes, pixels.size)
    @add_block(pixels[start..end])
    proof steps.pixels_go_on(pixels, start, end)
  }
}

fn Survey.add_block(edit self, block: [u8]) {
  require block.size <= block_bytes
  proved require block.size % 3 == 0 and @may_need_easing
  proved require @seen.size + block.size / 3 <= @pixel_count
  claim @seen == old @seen + pixels_of(block)
  claim @burned_in_full >= old @burned_in_full

  proof block_adds_burned(@recipe, @ceiling, @seen, pixels_of(block))
  @seen = proof_only(@seen + pixels_of(block))

  range = vector.range_of(block)
  if range.lightest < @full.first_white or range.darkest >= @unbrightened.first_white {
    prove every pixel in pixels_of(block) { not is_burned(@recipe, full_strength, pixel) }
    return
  }

  white_in_full = @full.find_white(block, range)
  white_anyway = @unbrightened.find_white(block, range)
  burned_marks = white_in_full.without(white_anyway)
  proof vector.marks_count(burned_marks, block, pixel => is_burned(@recipe, full_strength, pixel))
  burned = burned_marks.count()
  if burned == 0 { return }
  @burned_in_full += burned

  white_at_ceiling = if @ceiling == full_strength {
    white_in_full
  } else {
    @at_ceiling.find_white(block, range)
  }

  // A list that grew by doubling would leave its earlier copies with the allocator.
  if @suspects.is_empty() { @suspects.reserve(suspects_bytes(@allowed)) }
  new_suspects = white_at_ceiling.without(white_anyway)
  proof vector.marks_pick(new_suspects, block, pixel => is_burned(@recipe, @ceiling, pixel))
  spec earlier = pixels_of(@suspects)
  new_suspects.collect(block, edit @suspects)
  proof permutations_join(
    pixels_of(@suspects),
    earlier,
    burned_pixels(@recipe, @ceiling, old @seen),
    burned_pixels(@recipe, @ceiling, pixels_of(block)),
  )
  if @suspects.size / 3 > most_suspects(@allowed) { @lower_ceiling() }
}

fn Survey.lower_ceiling(edit self) {
  proved require @may_need_easing

  proof suspects_stand_for_all(@recipe, @ceiling, pixels_of(@suspects), @seen)
  @ceiling = safe_strength(@recipe, @ceiling, @suspects, @allowed)
  @at_ceiling = Look(@recipe, @ceiling)
  drop_all_but_white(@at_ceiling.passes, edit @suspects)
  proof suspects_narrow(
    @recipe,
    @at_ceiling.passes,
    old @ceiling,
    @ceiling,
    pixels_of(old @suspects),
    pixels_of(@suspects),
    @seen,
  )
}

spec fn white_pixels(passes: [Pass], pixels: [Pixel]) -> [Pixel] {
  pixels.filter(pixel => after_passes(passes, pixel) == white)
}

// Drops all the pixels but those that the passes turn white.
fn drop_all_but_white(passes: [Pass], edit pixels: List<u8>) {
  proved require pixels.size % 3 == 0
  claim pixels.size % 3 == 0
  claim is_permutation(pixels_of(pixels), white_pixels(passes, pixels_of(old pixels)))

  var kept: Size = 0, found = List<u8>()
  for start in 0..pixels.size by block_bytes {
    invariant kept % 3 == 0 and kept <= start and pixels.size == (old pixels).size
    invariant pixels[start..] == (old pixels)[start..]
    invariant is_permutation(
      pixels_of(pixels[..kept]),
      white_pixels(passes, pixels_of((old pixels)[..start])),
    )

    end = min(start + block_bytes, pixels.size)
    block = pixels[start..end]
    prove block == (old pixels)[start..end]
    marks = vector.find_white(passes, block)
    proof vector.marks_pick(marks, block, pixel => after_passes(passes, pixel) == white)
    found.clear()
    marks.collect(block, edit found)
    proof white_pixels_go_on(passes, old pixels, start, end, pixels[..kept], found)

    spec earlier = pixels[..kept]
    pixels[kept..kept + found.size].copy_from(found)
    kept += found.size
    prove pixels[..kept] == earlier + found
  }

  pixels.truncate(kept)
}

// Once this is true, no later pixels can change it.
pub fn Survey.needs_easing(self) -> Bool { @burned_in_full > @allowed }

// The answer for the pixels that have been added. It's none if they can take all the brightening.
pub fn Survey.easing(self) -> Easing? {
  claim is_easing_for(@recipe, @allowed, @seen, result)
  claim (result is not none) == @needs_easing()

  if not @needs_easing() { return none }
  proof suspects_stand_for_all(@recipe, @ceiling, pixels_of(@suspects), @seen)
  strength = safe_strength(@recipe, min(@ceiling, full_strength - 1), @suspects, @allowed)
  prove every stronger in strength + 1..=full_strength {
    burned_count(@recipe, stronger, @seen) > @allowed
  } by {
    more_burns_more(@recipe, strength + 1, stronger, @seen)
  }

  Easing { strength, burned_in_full: @burned_in_full, allowed: @allowed }
}

// Applies the recipe with as much of its brightening as the allowance permits. Returns none if
// that was all of it.
pub fn adjust(recipe: [Step], allowance: Allowance, edit pixels: [u8]) -> Easing? {
  require pixels.size % 3 == 0
  claim is_eased(recipe, allowance, old pixels, pixels, result)
  claim if recipe.is_empty() { pixels == old pixels and result is none }

  adjust_within(recipe, allowed_pixels(allowance, pixels.size / 3), edit pixels)
}

// The same, given how many pixels may be burned.
pub fn adjust_within(recipe: [Step], allowed: Size, edit pixels: [u8]) -> Easing? {
  require pixels.size % 3 == 0
  claim is_easing_for(recipe, allowed, pixels_of(old pixels), result)
  claim steps.is_adjusted(recipe, result?.strength else full_strength, old pixels, pixels)
  claim if recipe.is_empty() { pixels == old pixels and result is none }

  var survey = Survey(recipe, allowed, pixels.size / 3)
  survey.add(pixels)
  easing = survey.easing()
  vector.adjust_pixels(recipe, easing?.strength else full_strength, edit pixels)
  easing
}
