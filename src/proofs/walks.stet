// The stages of a flood, and lemmas about walks from the edge.
part of flood

// In each of these, the lowest bit stands for the pixel at `first`.
spec fn Grid.are_joined(self, first: Int, bits: u64) -> Bool {
  every k in 0..word_pixels {
    if has_bit(bits, k) { @is_light(first + k) and @is_joined(first + k) }
  }
}

spec fn Grid.may_reach(self, first: Int, bits: u64) -> Bool {
  every k in 0..word_pixels {
    if has_bit(bits, k) and @is_light(first + k) { @is_joined(first + k) }
  }
}

spec fn Flood.has_tried(self, index: Int) -> Bool {
  has(@found, index) or not @grid.is_light(index)
}

spec fn Flood.has_reached(self, first: Int, bits: u64) -> Bool {
  every k in 0..word_pixels {
    if has_bit(bits, k) { @has_tried(first + k) }
  }
}

spec fn Flood.has_surrounded(self, first: Int, bits: u64) -> Bool {
  @has_reached(first - @grid.width, bits)
    and @has_reached(first + @grid.width, bits)
    and @has_reached(first - 1, bits)
    and @has_reached(first + 1, bits)
}

// Whether nothing was lost since then, and each word that has changed is waiting.
spec fn Flood.follows(self, earlier: Flood) -> Bool {
  identical(@grid, earlier.grid)
    and @light == earlier.light
    and (every index: Int {
      if has(earlier.found, index) { has(@found, index) }
    })
    and every word in 0..@light.size {
      @is_waiting[word] or (not earlier.is_waiting[word] and @found[word] == earlier.found[word])
    }
}

spec fn Flood.is_settled_but_for(self, visited: Int) -> Bool {
  every word in 0..@light.size {
    word == visited or @is_waiting[word] or @has_surrounded(word_pixels * word, @found[word])
  }
}

proof fn bits_are_pixels(stencil: [u64], word: Int) {
  require 0 <= word < stencil.size
  claim every k in 0..word_pixels {
    has(stencil, word_pixels * word + k) == has_bit(stencil[word], k)
  }
}

proof fn edge_is_joined(grid: Grid, index: Int) {
  claim if grid.is_on_edge(index) and grid.is_light(index) { grid.is_joined(index) }

  prove if grid.is_on_edge(index) and grid.is_light(index) {
    grid.leads_to(Walk { indexes: [index] }, index)
  }
}

proof fn neighbor_is_joined(grid: Grid, from: Int, to: Int) {
  require grid.is_joined(from), grid.is_light(to), grid.are_neighbors(from, to)
  claim grid.is_joined(to)

  prove every walk: Walk {
    if grid.leads_to(walk, from) { grid.is_joined(to) }
  } by {
    prove grid.leads_to(Walk { indexes: walk.indexes + [to] }, to)
  }
}

// A step of 1 that wraps around to another row isn't to a neighbor, but it lands on the edge.
proof fn step_is_joined(grid: Grid, from: Int, to: Int) {
  require to - from == 1 or from - to == 1 or to - from == grid.width or from - to == grid.width
  claim if grid.is_joined(from) and grid.is_light(to) { grid.is_joined(to) }

  if grid.is_joined(from) and grid.is_light(to) {
    if grid.are_neighbors(from, to) {
      neighbor_is_joined(grid, from, to)
    } else {
      edge_is_joined(grid, to)
    }
  }
}

proof fn run_is_joined(grid: Grid, from: Int, to: Int) {
  require grid.is_joined(from)
  require every index in min(from, to)..=max(from, to) { grid.is_light(index) }
  decreases max(from, to) - min(from, to)
  claim grid.is_joined(to)

  if from != to {
    nearer = if from < to { to - 1 } else { to + 1 }
    run_is_joined(grid, from, nearer)
    step_is_joined(grid, nearer, to)
  }
}

proof fn light_word_is_joined(flood: Flood, word: Int, seeds: u64) {
  spec first = word_pixels * word

  require 0 <= word < flood.light.size, flood.light[word] == u64.max_value()
  require seeds != 0, flood.grid.are_joined(first, seeds)

  claim flood.grid.are_joined(first, flood.light[word])

  prove every k in 0..word_pixels { flood.grid.is_joined(first + k) } by {
    run_is_joined(flood.grid, first + masks.first_set_bit(seeds), first + k)
  }
}

proof fn step_may_be_reached(grid: Grid, first: Int, bits: u64, step: Int) {
  require grid.are_joined(first, bits)
  require step == 1 or step == -1 or step == grid.width or step == -grid.width
  claim grid.may_reach(first + step, bits)

  prove every k in 0..word_pixels {
    if has_bit(bits, k) and grid.is_light(first + step + k) { grid.is_joined(first + step + k) }
  } by {
    step_is_joined(grid, first + k, first + step + k)
  }
}

proof fn neighbors_may_be_reached(grid: Grid, first: Int, bits: u64) {
  require grid.are_joined(first, bits)
  claim grid.may_reach(first - grid.width, bits) and grid.may_reach(first + grid.width, bits)
  claim grid.may_reach(first - 1, bits) and grid.may_reach(first + 1, bits)

  // This is the step up. The other three go the same way, and need no hint.
  step_may_be_reached(grid, first, bits, -grid.width)
}

// A set that has the light pixels on the edge, and its own light neighbors, has every walk.
proof fn walk_stays_in(grid: Grid, walk: Walk, index: Int, is_in: fn(Int) -> Bool, at: Int) {
  require grid.leads_to(walk, index), 0 <= at < walk.indexes.size
  require grid.is_closed(is_in)
  decreases at
  claim is_in(walk.indexes[at])

  if at > 0 { walk_stays_in(grid, walk, index, is_in, at - 1) }
}

pub spec fn Grid.is_closed(self, is_in: fn(Int) -> Bool) -> Bool {
  (every index in 0..@light.size {
    if @is_light(index) and @is_on_edge(index) { is_in(index) }
  })
    and every from in 0..@light.size {
      every to in 0..@light.size {
        if is_in(from) and @is_light(from) and @is_light(to) and @are_neighbors(from, to) {
          is_in(to)
        }
      }
    }
}

pub proof fn joined_is_in(grid: Grid, index: Int, is_in: fn(Int) -> Bool) {
  require grid.is_closed(is_in)
  claim if grid.is_joined(index) { grid.is_light(index) and is_in(index) }

  prove every walk: Walk {
    if grid.leads_to(walk, index) { grid.is_light(index) and is_in(index) }
  } by {
    walk_stays_in(grid, walk, index, is_in, walk.indexes.size - 1)
  }
}

proof fn settled_flood_is_complete(flood: Flood) {
  require flood.is_settled_but_for(-1),
    every word in 0..flood.light.size { not flood.is_waiting[word] }
  require every index in 0..flood.grid.light.size {
    if flood.grid.is_on_edge(index) { flood.has_tried(index) }
  }

  claim every index: Int { has(flood.found, index) == flood.grid.is_joined(index) }

  prove every index: Int {
    if flood.grid.is_joined(index) { has(flood.found, index) }
  } by {
    joined_is_in(flood.grid, index, each => has(flood.found, each))
  }
}
