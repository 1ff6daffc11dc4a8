// Decides how much of a recipe's brightening a picture can take.
//
// A pixel is burned if it ends up pure white, and wouldn't with no brightening. So a backdrop that
// was white already doesn't count, and nor does white that's the work of other steps.
import ./merge { Pass }
import ./steps { Pixel, Step, Strength, full_strength }
import ./vector { Marks, Range, block_bytes }

// The percentage of a picture's pixels that may be burned.
pub type Allowance = Decimal(4) where 0 <= it <= 100

pub fn allowed_pixels(allowance: Allowance, pixel_count: Size) -> Size {
  // It rounds down, so the percentage is never passed.
  claim result * 1_000_000 <= pixel_count * allowance.units < (result + 1) * 1_000_000

  pixel_count.mul_div(allowance.units, 1_000_000, :floor) else never
}

// A recipe at one strength. `first_white` is the darkest gray that it turns pure white.
type Look { passes: List<Pass>, first_white: u8 }

fn Look.new(recipe: [Step], strength: Strength) -> Look {
  var first_white: u8 = 0
  for bit in reverse 0..8 {
    level = first_white | ((u8(1) << bit) - 1)
    gray = Pixel { red: level, green: level, blue: level }
    if steps.adjust_pixel(recipe, strength, gray) != steps.white { first_white |= u8(1) << bit }
  }

  Look { passes: merge.merge(recipe, strength), first_white }
}

// A lighter pixel never ends up darker, so most blocks are settled by their range alone.
fn Look.find_white(self, block: [u8], range: Range) -> Marks {
  require block.size <= block_bytes

  if range.lightest < @first_white { return Marks.empty() }
  if range.darkest >= @first_white { return Marks.all_of(block) }
  vector.find_white(@passes, block)
}

// None of the suspects is white with no brightening, so any that ends up white is burned.
fn burns_too_many(recipe: [Step], strength: Strength, suspects: [u8], allowed: Size) -> Bool {
  if strength == 0 or suspects.size / 3 <= allowed { return false }

  passes = merge.merge(recipe, strength)
  var burned = 0
  for block in suspects.chunks(block_bytes) {
    burned += vector.find_white(passes, block).count()
    if burned > allowed { return true }
  }

  false
}

fn safe_strength(recipe: [Step], at_most: Strength, suspects: [u8], allowed: Size) -> Strength {
  claim result <= at_most
  claim not burns_too_many(recipe, result, suspects, allowed)
  claim if result < at_most { burns_too_many(recipe, result + 1, suspects, allowed) }

  if not burns_too_many(recipe, at_most, suspects, allowed) { return at_most }

  var safe: Strength = 0, too_strong: Strength = at_most
  while safe + 1 < too_strong {
    // The answer is always at least `safe`, and below `too_strong`.
    invariant not burns_too_many(recipe, safe, suspects, allowed)
    invariant burns_too_many(recipe, too_strong, suspects, allowed)

    middle = (safe + too_strong) / 2
    if burns_too_many(recipe, middle, suspects, allowed) {
      too_strong = middle
    } else {
      safe = middle
    }
  }

  safe
}

// A reduction in brightening, and the reason for it.
pub data Easing { strength: Strength, burned_in_full: Size, allowed: Size }

// Finds a picture's easing from one sight of its pixels, which may come a piece at a time.
//
// Less brightening never whitens a pixel that more brightening leaves alone. So once too many are
// burned at some strength, only the pixels that a lower one burns need to be kept.
pub type Survey {
  recipe: [Step],
  allowed: Size,
  pub readonly may_need_easing: Bool,
  unbrightened: Look,
  full: Look,
  burned_in_full: Size = 0,
  ceiling: Strength = full_strength,  // Any more brightening is known to burn too many.
  at_ceiling: Look,
  suspects: List<u8> = [],  // All the pixels so far that burn at the ceiling.
}

// A search goes over the suspects several times, so it waits until there are plenty to drop.
fn most_suspects(allowed: Size) -> Int { allowed + allowed / 4 + block_bytes / 3 }

pub fn Survey.new(recipe: [Step], allowance: Allowance, pixel_count: Size) -> Survey {
  claim not result.needs_easing()
  claim if recipe.is_empty() { not result.may_need_easing }

  allowed = allowed_pixels(allowance, pixel_count)
  (unbrightened, full) = (Look(recipe, 0), Look(recipe, full_strength))
  may_need_easing = allowed < pixel_count and full != unbrightened
  Survey { recipe, allowed, may_need_easing, unbrightened, full, at_ceiling: full }
}

pub fn Survey.add(edit self, pixels: [u8]) {
  require pixels.size % 3 == 0
  claim if not old @may_need_easing { self == old self }

  if not @may_need_easing { return }
  for block in pixels.chunks(block_bytes) { @add_block(block) }
}

fn Survey.add_block(edit self, block: [u8]) {
  require block.size <= block_bytes

  range = vector.range_of(block)
  if range.lightest < @full.first_white or range.darkest >= @unbrightened.first_white { return }
  white_in_full = @full.find_white(block, range)
  white_anyway = @unbrightened.find_white(block, range)
  burned = white_in_full.without(white_anyway).count()
  if burned == 0 { return }
  @burned_in_full += burned

  white = if @ceiling == full_strength {
    white_in_full
  } else {
    @at_ceiling.find_white(block, range)
  }

  // A list that grew by doubling would leave its earlier copies with the allocator.
  if @suspects.is_empty() { @suspects.reserve(3 * most_suspects(@allowed) + block_bytes) }
  white.without(white_anyway).collect(block, edit @suspects)
  if @suspects.size / 3 > most_suspects(@allowed) { @lower_ceiling() }
}

fn Survey.lower_ceiling(edit self) {
  @ceiling = safe_strength(@recipe, @ceiling, @suspects, @allowed)
  @at_ceiling = Look(@recipe, @ceiling)

  var kept: Size = 0, burned = List<u8>()
  for start in 0..@suspects.size by block_bytes {
    block = @suspects[start..min(start + block_bytes, @suspects.size)]
    burned.clear()
    vector.find_white(@at_ceiling.passes, block).collect(block, edit burned)
    @suspects[kept..kept + burned.size].copy_from(burned)
    kept += burned.size
  }

  @suspects.truncate(kept)
}

// Once this is true, no later pixels can change it.
pub fn Survey.needs_easing(self) -> Bool { @burned_in_full > @allowed }

// The answer for the pixels that have been added. It's none if they can take all the brightening.
pub fn Survey.easing(self) -> Easing? {
  claim (result is not none) == @needs_easing()
  claim if result is some(easing) {
    easing.strength < full_strength and easing.burned_in_full > easing.allowed
  }

  if not @needs_easing() { return none }
  strength = safe_strength(@recipe, min(@ceiling, full_strength - 1), @suspects, @allowed)
  Easing { strength, burned_in_full: @burned_in_full, allowed: @allowed }
}

// Applies the recipe with as much of its brightening as the allowance permits. Returns none if
// that was all of it.
pub fn adjust(recipe: [Step], allowance: Allowance, edit pixels: [u8]) -> Easing? {
  require pixels.size % 3 == 0
  claim if recipe.is_empty() { pixels == old pixels and result is none }
  claim if result is some(easing) {
    easing.strength < full_strength and easing.burned_in_full > easing.allowed
  }

  var survey = Survey(recipe, allowance, pixels.size / 3)
  survey.add(pixels)
  easing = survey.easing()
  vector.adjust_pixels(recipe, easing?.strength else full_strength, edit pixels)
  easing
}
