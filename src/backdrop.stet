// Makes a picture's backdrop pure white, and adjusts the rest, which is the product.
part proofs/product

import ./flood { Grid }
import ./highlights { Allowance, Easing }
import ./stencil
import ./steps { Pixel, Step, Strength, after_steps, full_strength, pixels_of, white }

pub type Level = Int where 1 <= it <= 255

// A pixel is light if none of its channels is below `level`. The backdrop is the light pixels that
// are joined to the picture's edge, or all of them if it's `everywhere`.
pub data Backdrop { level: Level, is_everywhere: Bool = false }

pub spec fn Backdrop.grid(self, width: Int, pixels: [Pixel]) -> Grid {
  require width > 0

  Grid { light: pixels.map(pixel => stencil.is_light(pixel, @level)), width }
}

// Whether the pixel at this index is part of the backdrop.
pub spec fn Backdrop.has(self, width: Int, pixels: [Pixel], index: Int) -> Bool {
  require width > 0

  grid = @grid(width, pixels)
  if @is_everywhere { grid.is_light(index) } else { grid.is_joined(index) }
}

pub spec fn Backdrop.product(self, width: Int, pixels: [Pixel]) -> [Pixel] {
  require width > 0

  range_list(0, pixels.size)
    .filter(index => not @has(width, pixels, index))
    .map(index => pixels.get(index) else white)
}

// Whether `after` has a pure white backdrop, and the product as the recipe leaves it.
pub spec fn Backdrop.is_adjusted(
  self,
  recipe: [Step],
  strength: Strength,
  width: Int,
  before: [Pixel],
  after: [Pixel],
) -> Bool {
  require width > 0

  after.size == before.size and every index in 0..before.size {
    after[index]
      == if @has(width, before, index) {
        white
      } else {
        after_steps(recipe, strength, before[index])
      }
  }
}

// Whether it's adjusted at the right strength for the product alone, which `answer` reports.
pub spec fn Backdrop.is_eased(
  self,
  recipe: [Step],
  allowance: Allowance,
  width: Int,
  before: [Pixel],
  after: [Pixel],
  answer: Easing?,
) -> Bool {
  require width > 0

  product = @product(width, before)
  highlights.is_easing_for(recipe, product.size * allowance.units / 1_000_000, product, answer)
    and @is_adjusted(recipe, answer?.strength else full_strength, width, before, after)
}

// What the owner relies on, with no word of walks from the edge: if some part of the picture is
// clear of the edge, and has only pixels that aren't light around it, none of it is backdrop.
pub proof fn enclosed_part_is_product(
  backdrop: Backdrop,
  width: Int,
  pixels: [Pixel],
  is_inside: fn(Int) -> Bool,
) {
  require width > 0, not backdrop.is_everywhere

  spec grid = backdrop.grid(width, pixels)

  require every index in 0..pixels.size {
    if is_inside(index) {
      not grid.is_on_edge(index)
        and (is_inside(index - width) or not grid.is_light(index - width))
        and (is_inside(index + width) or not grid.is_light(index + width))
        and (is_inside(index - 1) or not grid.is_light(index - 1))
        and (is_inside(index + 1) or not grid.is_light(index + 1))
    }
  }

  claim every index in 0..pixels.size {
    if is_inside(index) { not backdrop.has(width, pixels, index) }
  } by {
    flood.joined_is_in(grid, index, each => not is_inside(each))
  }
}

// The same for the new picture, with no word of strengths or burning.
pub proof fn eased_product_is_unharmed(
  backdrop: Backdrop,
  recipe: [Step],
  allowance: Allowance,
  width: Int,
  before: [Pixel],
  after: [Pixel],
  answer: Easing?,
) {
  require width > 0, backdrop.is_eased(recipe, allowance, width, before, after, answer)

  spec product = backdrop.product(width, before)
  spec white_anyway = before.size - product.size + product.count(pixel => {
    after_steps(highlights.without_brightening(recipe), full_strength, pixel) == white
  })

  // Brightening adds no more pure white than the owner's percentage of the product.
  claim (after.count(pixel => pixel == white) - white_anyway) * 1_000_000
    <= product.size * allowance.units

  // What was white stays white, whether or not it's taken for backdrop.
  claim every index in 0..before.size {
    if before[index] == white { after[index] == white }
  }

  highlights.no_strength_is_no_brightening(recipe)
  white_is_backdrop_or_product(
    backdrop,
    recipe,
    answer?.strength else full_strength,
    width,
    before,
    after,
  )
}

// Returns how many pixels the backdrop has.
fn Backdrop.whiten(self, width: Size, edit pixels: [u8]) -> Size {
  require pixels.size % 3 == 0, 0 < width <= pixels.size / 3

  spec before = pixels_of(old pixels)
  claim @is_adjusted([], full_strength, width, before, pixels_of(pixels))
  claim result == before.size - @product(width, before).size

  light = stencil.of_light(pixels, u8(@level))
  grid: ProofOnly<Grid> = proof_only(@grid(width, before))
  found = if @is_everywhere { light } else { flood.from_edge(light, width, pixels.size / 3, grid) }
  proof stencil_counts_backdrop(self, width, before, found)
  stencil.whiten(found, edit pixels)
  stencil.count(found)
}

pub data NoProduct {}

// A reason for the owner to look at a picture that was written.
pub type Doubt = no_backdrop | mostly_backdrop(percent: Int)

// With this much backdrop, a pale product may have been taken for some of it.
const doubtful_percent = 95

// Whether it's the right doubt for a picture with this much backdrop.
pub spec fn is_doubt_for(backdrop_count: Int, pixel_count: Int, doubt: Doubt?) -> Bool {
  match doubt {
    none => backdrop_count > 0 and 100 * backdrop_count < 95 * pixel_count
    some(:no_backdrop) => backdrop_count == 0
    some(:mostly_backdrop(percent)) => 95 <= percent < 100
      and percent * pixel_count <= 100 * backdrop_count < (percent + 1) * pixel_count
  }
}

fn doubt_about(backdrop_count: Size, pixel_count: Size) -> Doubt? {
  require backdrop_count < pixel_count
  claim is_doubt_for(backdrop_count, pixel_count, result)

  if backdrop_count == 0 { return :no_backdrop }
  percent = 100 * backdrop_count / pixel_count
  if percent >= doubtful_percent { :mostly_backdrop(percent) } else { none }
}

pub fn Doubt.message(self) -> Text {
  match self {
    :no_backdrop => "no backdrop found"
    :mostly_backdrop(percent) => "backdrop is {percent}% of the picture"
  }
}

// Every step leaves pure white as it is, and white that isn't brightening's doing is never burned.
// So once the backdrop is white, the whole picture can be adjusted as usual.
pub fn Backdrop.adjust(
  self,
  recipe: [Step],
  allowance: Allowance,
  width: Size,
  edit pixels: [u8],
) -> (Easing?, Doubt?) {
  require pixels.size % 3 == 0, 0 < width <= pixels.size / 3

  spec before = pixels_of(old pixels)
  spec product = @product(width, before)
  claim fails == product.is_empty()
  claim if succeeds {
    @is_eased(recipe, allowance, width, before, pixels_of(pixels), result.0)
  }

  claim if succeeds {
    is_doubt_for(before.size - product.size, before.size, result.1)
  }

  pixel_count = pixels.size / 3
  backdrop_count = @whiten(width, edit pixels)
  if backdrop_count == pixel_count { fail NoProduct {} }

  // A survey only knows that it has nothing to look for if it's allowed every pixel.
  allowed = if allowance == 100 {
    pixel_count
  } else {
    highlights.allowed_pixels(allowance, pixel_count - backdrop_count)
  }

  proof only_product_burns(self, recipe, width, before, pixels_of(pixels))
  easing = highlights.adjust_within(recipe, allowed, edit pixels)
  (easing, doubt_about(backdrop_count, pixel_count))
}
