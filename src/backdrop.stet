// Makes a picture's backdrop pure white, and adjusts the rest, which is the product.
import ./flood { Grid }
import ./highlights { Allowance, Easing }
import ./stencil
import ./steps { Pixel, Step, pixels_of }

pub type Level = Int where 1 <= it <= 255

// A pixel is light if none of its channels is below `level`. The backdrop is the light pixels that
// are joined to the picture's edge, or all of them if it's `everywhere`.
pub data Backdrop { level: Level, is_everywhere: Bool = false }

pub spec fn Backdrop.grid(self, width: Int, pixels: [Pixel]) -> Grid {
  require width > 0

  Grid { light: pixels.map(pixel => stencil.is_light(pixel, @level)), width }
}

// Returns how many pixels the backdrop has.
fn Backdrop.whiten(self, width: Size, edit pixels: [u8]) -> Size {
  require pixels.size % 3 == 0, 0 < width <= pixels.size / 3

  light = stencil.of_light(pixels, u8(@level))
  grid: ProofOnly<Grid> = proof_only(@grid(width, pixels_of(pixels)))
  found = if @is_everywhere { light } else { flood.from_edge(light, width, pixels.size / 3, grid) }
  stencil.whiten(found, edit pixels)
  stencil.count(found)
}

pub data NoProduct {}

// A reason for the owner to look at a picture that was written.
pub type Doubt = no_backdrop | mostly_backdrop(percent: Int)

// With this much backdrop, a pale product may have been taken for some of it.
const doubtful_percent = 95

fn doubt_about(backdrop_count: Size, pixel_count: Size) -> Doubt? {
  require backdrop_count < pixel_count

  if backdrop_count == 0 { return :no_backdrop }
  percent = 100 * backdrop_count / pixel_count
  if percent >= doubtful_percent { :mostly_backdrop(percent) } else { none }
}

pub fn Doubt.message(self) -> Text {
  match self {
    :no_backdrop => "no backdrop found"
    :mostly_backdrop(percent) => "backdrop is {percent}% of the picture"
  }
}

// Every step leaves pure white as it is, and white that isn't brightening's doing is never burned.
// So once the backdrop is white, the whole picture can be adjusted as usual.
pub fn Backdrop.adjust(
  self,
  recipe: [Step],
  allowance: Allowance,
  width: Size,
  edit pixels: [u8],
) -> (Easing?, Doubt?) {
  require pixels.size % 3 == 0, 0 < width <= pixels.size / 3

  pixel_count = pixels.size / 3
  backdrop_count = @whiten(width, edit pixels)
  if backdrop_count == pixel_count { fail NoProduct {} }

  // A survey only knows that it has nothing to look for if it's allowed every pixel.
  allowed = if allowance == 100 {
    pixel_count
  } else {
    highlights.allowed_pixels(allowance, pixel_count - backdrop_count)
  }

  easing = highlights.adjust_within(recipe, allowed, edit pixels)
  (easing, doubt_about(backdrop_count, pixel_count))
}
