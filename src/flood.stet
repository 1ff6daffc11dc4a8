// Finds the light pixels that are joined to a picture's edge, 64 at a time.
//
// A word is only visited again once it has gained a pixel, and it waits in the list only once. So
// the time and the memory are proportional to the picture's size, whatever its shapes.
import ./stencil { Stencil, word_pixels }

type Flood {
  light: [u64],
  found: Stencil,
  waiting: List<Size> = [],  // The words that have gained pixels since they were last visited.
  is_waiting: List<Bool>,
}

// Extends each seed both ways, as far as its run of light pixels goes in this word.
fn spread(seeds: u64, light: u64) -> u64 {
  if light == u64.max_value() { return light }

  var bits = seeds
  loop {
    wider = bits | (light & ((bits <<% 1) | (bits >> 1)))
    if wider == bits { return bits }
    bits = wider
  }
}

inline fn Flood.reach_word(edit self, word: Int, bits: u64) {
  if not (0 <= word < @light.size) { return }
  gained = bits & @light[word] & ~@found[word]
  if gained == 0 { return }
  @found[word] |= spread(gained, @light[word])
  if @is_waiting[word] { return }
  @is_waiting[word] = true
  @waiting.push(word)
}

// Takes in the light ones among some pixels. The lowest bit stands for the pixel at `first`.
inline fn Flood.reach(edit self, first: Int, bits: u64) {
  (word, shift) = (first.floor_div(word_pixels), first.floor_mod(word_pixels))
  @reach_word(word, bits <<% shift)
  if shift > 0 { @reach_word(word + 1, bits >> (word_pixels - shift)) }
}

fn Flood.reach_edge(edit self, width: Size, pixel_count: Size) {
  require 0 < width <= pixel_count

  for index in 0..width { @reach(index, 1) }
  for index in pixel_count - width..pixel_count { @reach(index, 1) }
  for row_start in 0..pixel_count by width {
    @reach(row_start, 1)
    @reach(row_start + width - 1, 1)
  }
}

// A step to the side may wrap around to another row. That does no harm, as it lands on the edge.
fn Flood.visit(edit self, word: Size, width: Size) {
  (first, bits) = (word_pixels * word, @found[word])
  @is_waiting[word] = false
  @reach(first - width, bits)
  @reach(first + width, bits)
  @reach(first - 1, bits)
  @reach(first + 1, bits)
}

pub fn from_edge(light: [u64], width: Size, pixel_count: Size) -> Stencil {
  require 0 < width <= pixel_count

  var flood = Flood {
    light,
    found: List.filled(light.size, u64(0)),
    is_waiting: List.filled(light.size, false),
  }

  flood.reach_edge(width, pixel_count)
  while flood.waiting.pop() is some(word) { flood.visit(word, width) }
  flood.found
}
