// Finds a picture's backdrop, and makes it pure white.
import ./flood
import ./stencil

pub type Level = Int where 1 <= it <= 255

// A pixel is light if none of its channels is below `level`. The backdrop is the light pixels that
// are joined to the picture's edge, or all of them if it's `everywhere`.
pub data Backdrop { level: Level, is_everywhere: Bool = false }

// Returns how many pixels the backdrop has.
pub fn Backdrop.whiten(self, width: Size, edit pixels: [u8]) -> Size {
  require pixels.size % 3 == 0, 0 < width <= pixels.size / 3

  light = stencil.of_light(pixels, u8(@level))
  found = if @is_everywhere { light } else { flood.from_edge(light, width, pixels.size / 3) }
  stencil.whiten(found, edit pixels)
  stencil.count(found)
}
