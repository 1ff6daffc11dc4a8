// Finds the light pixels that are joined to a picture's edge, 64 at a time.
//
// A word is only visited again once it has gained a pixel, and it waits in the list only once. So
// the time and the memory are proportional to the picture's size, whatever its shapes.
part proofs/walks

import masks
import ./stencil { Stencil, has, word_pixels }

// Which of a picture's pixels are light, a row at a time.
pub spec data Grid { light: List<Bool>, width: Int } where width > 0

pub spec fn Grid.is_light(self, index: Int) -> Bool { 0 <= index < @light.size and @light[index] }

pub spec fn Grid.is_on_edge(self, index: Int) -> Bool {
  index < @width
    or index >= @light.size - @width
    or index % @width == 0
    or index % @width == @width - 1
}

// Whether one pixel is directly above the other, or beside it in the same row.
pub spec fn Grid.are_neighbors(self, one: Int, other: Int) -> Bool {
  (first, last) = (min(one, other), max(one, other))
  last == first + @width or (last == first + 1 and last % @width != 0)
}

pub spec data Walk { indexes: List<Int> }

// Whether the walk leads from the edge to this pixel, through light ones.
pub spec fn Grid.leads_to(self, walk: Walk, index: Int) -> Bool {
  walk.indexes.size > 0
    and @is_on_edge(walk.indexes[0])
    and walk.indexes[walk.indexes.size - 1] == index
    and (every at in 0..walk.indexes.size { @is_light(walk.indexes[at]) })
    and every at in 1..walk.indexes.size { @are_neighbors(walk.indexes[at - 1], walk.indexes[at]) }
}

pub spec fn Grid.is_joined(self, index: Int) -> Bool {
  opaque

  any walk: Walk { @leads_to(walk, index) }
}

type Flood {
  light: [u64],
  found: Stencil,
  waiting: List<Size> = [],  // The words that have gained pixels since they were last visited.
  is_waiting: List<Bool>,
  grid: ProofOnly<Grid>,
}
  claim @found.size == @light.size and @is_waiting.size == @light.size
  claim @grid.light.size <= word_pixels * @light.size
  claim every index: Int { has(@light, index) == @grid.is_light(index) }
  claim every word in 0..@found.size { @grid.are_joined(word_pixels * word, @found[word]) }
  claim every word in @waiting { word < @light.size }
  claim every word in 0..@light.size {
    if @is_waiting[word] { @waiting.has(word) }
  }

// Extends each seed both ways, as far as its run of light pixels goes in this word.
fn Flood.spread(self, word: Size, seeds: u64) -> u64 {
  require word < @light.size
  proved require seeds != 0 and @grid.are_joined(word_pixels * word, seeds)
  claim @grid.are_joined(word_pixels * word, result)
  claim every k in 0..word_pixels {
    if has_bit(seeds, k) { has_bit(result, k) }
  }

  light = @light[word]
  if light == u64.max_value() {
    proof light_word_is_joined(self, word, seeds)
    return light
  }

  var bits = seeds
  loop {
    wider = bits | (light & ((bits <<% 1) | (bits >> 1)))
    if wider == bits { return bits }
    bits = wider
  }
}

inline fn Flood.reach_word(edit self, word: Int, bits: u64) {
  proved require @grid.may_reach(word_pixels * word, bits)
  claim @follows(old self) and @has_reached(word_pixels * word, bits)

  if not (0 <= word < @light.size) { return }
  gained = bits & @light[word] & ~@found[word]
  if gained == 0 { return }
  @found[word] |= @spread(word, gained)
  proof bits_are_pixels(@found, word)
  if @is_waiting[word] { return }
  @is_waiting[word] = true
  @waiting.push(word)
}

// Takes in the light ones among some pixels. The lowest bit stands for the pixel at `first`.
inline fn Flood.reach(edit self, first: Int, bits: u64) {
  proved require @grid.may_reach(first, bits)
  claim @follows(old self) and @has_reached(first, bits)

  (word, shift) = (first.floor_div(word_pixels), first.floor_mod(word_pixels))
  @reach_word(word, bits <<% shift)
  if shift > 0 { @reach_word(word + 1, bits >> (word_pixels - shift)) }
}

inline fn Flood.start_at(edit self, index: Int) {
  proved require @grid.is_on_edge(index)
  claim @follows(old self) and @has_tried(index)

  proof edge_is_joined(@grid, index)
  @reach(index, 1)
}

fn Flood.start_at_edge(edit self, width: Size, pixel_count: Size) {
  require 0 < width <= pixel_count
  proved require width == @grid.width and pixel_count == @grid.light.size
  claim @follows(old self)
  claim every index in 0..pixel_count {
    if @grid.is_on_edge(index) { @has_tried(index) }
  }

  for index in 0..width {
    invariant @follows(old self) and every done in 0..index { @has_tried(done) }

    @start_at(index)
  }

  spec with_top = self
  for index in pixel_count - width..pixel_count {
    invariant @follows(with_top) and every done in pixel_count - width..index { @has_tried(done) }

    @start_at(index)
  }

  spec with_bottom = self
  var row_start = 0
  while row_start < pixel_count {
    invariant @follows(with_bottom) and row_start >= 0 and row_start % width == 0
    invariant every done in 0..row_start {
      if done % width == 0 or done % width == width - 1 { @has_tried(done) }
    }

    @start_at(row_start)
    @start_at(row_start + width - 1)
    row_start += width
  }
}

fn Flood.next_word(edit self) -> Size? {
  claim @found == old @found and identical(@grid, old @grid) and @light == old @light
  claim every word in 0..@light.size {
    if @is_waiting[word] != (old @is_waiting)[word] { result == word }
  }

  claim if result is some(word) {
    word < @light.size
  } else {
    every word in 0..@light.size { not @is_waiting[word] }
  }

  word = try @waiting.pop()
  @is_waiting[word] = false
  word
}

// A step to the side may wrap around to another row. That does no harm, as it lands on the edge.
fn Flood.visit(edit self, word: Size, width: Size) {
  require word < @light.size
  proved require width == @grid.width and word < 1 << 50
  claim @follows(old self) and @has_surrounded(word_pixels * word, (old @found)[word])

  (first, bits) = (word_pixels * word, @found[word])
  proof neighbors_may_be_reached(@grid, first, bits)
  @reach(first - width, bits)
  @reach(first + width, bits)
  @reach(first - 1, bits)
  @reach(first + 1, bits)
}

pub fn from_edge(light: [u64], width: Size, pixel_count: Size, grid: ProofOnly<Grid>) -> Stencil {
  require 0 < width <= pixel_count, light.size == pixel_count.ceil_div(word_pixels)
  proved require width == grid.width and pixel_count == grid.light.size
  proved require every index: Int { has(light, index) == grid.is_light(index) }
  claim result.size == light.size
  claim every index: Int { has(result, index) == grid.is_joined(index) }

  var flood = Flood {
    light,
    found: List.filled(light.size, u64(0)),
    is_waiting: List.filled(light.size, false),
    grid,
  }

  flood.start_at_edge(width, pixel_count)
  loop {
    // Only the words that are waiting can have a light neighbor that hasn't been found.
    invariant flood.is_settled_but_for(-1)

    word = flood.next_word() else break
    flood.visit(word, width)
  }

  proof settled_flood_is_complete(flood)
  flood.found
}
