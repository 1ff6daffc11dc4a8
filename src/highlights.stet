// Decides how much of a recipe's brightening a picture can take.
//
// A pixel is burned if it ends up pure white, and wouldn't with no brightening. So a backdrop that
// was white already doesn't count, and nor does white that's the work of other steps.
import ./merge
import ./steps { Step, Strength, full_strength }
import ./vector

// The percentage of a picture's pixels that may be burned.
pub type Allowance = Decimal(4) where 0 <= it <= 100

pub fn allowed_pixels(allowance: Allowance, pixel_count: Size) -> Size {
  // It rounds down, so the percentage is never passed.
  claim result * 1_000_000 <= pixel_count * allowance.units < (result + 1) * 1_000_000

  pixel_count.mul_div(allowance.units, 1_000_000, :floor) else never
}

// A block of pixels in which full brightening burns at least one.
type Patch { pixels: [u8], white_anyway: Size }

// Less brightening never whitens a pixel that more brightening leaves alone. So blocks that full
// brightening doesn't burn can be set aside, and the pixels that are white anyway can be
// subtracted.
type Highlights { recipe: [Step], patches: List<Patch>, burned_in_full: Size }

fn Highlights.find(recipe: [Step], pixels: [u8]) -> Highlights {
  var highlights = Highlights { recipe, patches: [], burned_in_full: 0 }
  brightened = merge.merge(recipe, full_strength)
  unbrightened = merge.merge(recipe, 0)
  if brightened == unbrightened { return highlights }

  for block in pixels.chunks(vector.block_bytes) {
    white = vector.count_white(brightened, block)
    if white == 0 { continue }
    white_anyway = vector.count_white(unbrightened, block)
    if white == white_anyway { continue }
    highlights.patches.push(Patch { pixels: block, white_anyway })
    highlights.burned_in_full += white - white_anyway
  }

  highlights
}

fn Highlights.burns_too_many(self, strength: Strength, allowed: Size) -> Bool {
  if strength == 0 { return false }
  if strength == full_strength { return @burned_in_full > allowed }

  passes = merge.merge(@recipe, strength)
  var burned = 0
  for patch in @patches {
    burned += vector.count_white(passes, patch.pixels) - patch.white_anyway
    if burned > allowed { return true }
  }

  false
}

fn Highlights.safe_strength(self, allowed: Size) -> Strength {
  claim (result < full_strength) == (@burned_in_full > allowed)
  claim not @burns_too_many(result, allowed)
  claim if result < full_strength { @burns_too_many(result + 1, allowed) }

  if not @burns_too_many(full_strength, allowed) { return full_strength }

  var safe: Strength = 0, too_strong: Strength = full_strength
  while safe + 1 < too_strong {
    // The answer is always at least `safe`, and below `too_strong`.
    invariant not @burns_too_many(safe, allowed) and @burns_too_many(too_strong, allowed)

    middle = (safe + too_strong) / 2
    if @burns_too_many(middle, allowed) { too_strong = middle } else { safe = middle }
  }

  safe
}

// A reduction in brightening, and the reason for it.
pub data Easing { strength: Strength, burned_in_full: Size, allowed: Size }

// Applies the recipe with as much of its brightening as the allowance permits. Returns none if
// that was all of it.
pub fn adjust(recipe: [Step], allowance: Allowance, edit pixels: [u8]) -> Easing? {
  require pixels.size % 3 == 0
  claim if recipe.is_empty() { pixels == old pixels and result is none }
  claim if result is some(easing) {
    easing.strength < full_strength and easing.burned_in_full > easing.allowed
  }

  allowed = allowed_pixels(allowance, pixels.size / 3)
  highlights = Highlights.find(recipe, pixels)
  strength = highlights.safe_strength(allowed)
  easing = Easing { strength, burned_in_full: highlights.burned_in_full, allowed }
  vector.adjust_pixels(recipe, strength, edit pixels)
  if strength < full_strength { easing } else { none }
}
