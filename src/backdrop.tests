import random

// In a drawing, # is the product, a dot is a light pixel, and W is pure white.
fn drawn(rows: [Str]) -> List<u8> {
  rows.join("").bytes.flat_map(mark => match mark {
    '#' => [250, 234, 250]
    '.' => [235, 240, 250]
    else => [255, 255, 255]
  })
}

fn expect_whitened(backdrop: Backdrop, before: [Str], after: [Str]) {
  var pixels = drawn(before)
  expect backdrop.whiten(before[0].size, edit pixels) == after.join("").count("W")
  expect pixels == drawn(after)
}

const paper = Backdrop { level: 235 }

test "a glint inside the product is backdrop only with everywhere" {
  mug: List<Str> = [".....", ".###.", ".#.#.", ".###.", "....."]
  expect_whitened(paper, mug, ["WWWWW", "W###W", "W#.#W", "W###W", "WWWWW"])
  expect_whitened(Backdrop { level: 235, is_everywhere: true }, mug, [
    "WWWWW", "W###W", "W#W#W", "W###W", "WWWWW",
  ])
}

test "a diagonal step joins nothing" {
  expect_whitened(paper, [".#.", "#.#", ".#."], ["W#W", "#.#", "W#W"])
}

test "the backdrop may come in from any side, and turn back on itself" {
  expect_whitened(
    paper,
    ["###.###", "###.###", "#######", "..#.#..", "#######", "###.###", "###.###"],
    ["###W###", "###W###", "#######", "WW#.#WW", "#######", "###W###", "###W###"],
  )
  expect_whitened(
    paper,
    ["#####", "#...#", "#.#.#", "#.###", "#...#", "###.#"],
    ["#####", "#WWW#", "#W#W#", "#W###", "#WWW#", "###W#"],
  )
}

test "a picture of one row or one column is all edge" {
  expect_whitened(paper, ["#.#."], ["#W#W"])
  expect_whitened(paper, ["#", ".", "#", "."], ["#", "W", "#", "W"])
}

// The model walks out from the edge, one pixel at a time.
fn model_backdrop(backdrop: Backdrop, width: Int, height: Int, pixels: [u8]) -> Set<(Int, Int)> {
  var found = Set<(Int, Int)>(), to_try = List<(Int, Int)>()
  for y in 0..height {
    for x in 0..width {
      is_on_edge = x == 0 or y == 0 or x == width - 1 or y == height - 1
      if is_on_edge or backdrop.is_everywhere { to_try.push((x, y)) }
    }
  }

  while to_try.pop() is some((x, y)) {
    if not (0 <= x < width and 0 <= y < height) or found.has((x, y)) { continue }
    at = 3 * (y * width + x)
    if pixels[at..at + 3].any(level => level < backdrop.level) { continue }
    found.add((x, y))
    to_try.extend([(x - 1, y), (x + 1, y), (x, y - 1), (x, y + 1)])
  }

  found
}

// Each pixel is just light enough, or has one channel that's just too dark.
fn speckle(level: Level, pixel_count: Size, dark_percent: Int, seed: u64) -> List<u8> {
  var rng = random.new(seed), pixels = List.filled(3 * pixel_count, u8(level))
  for index in 0..pixel_count {
    if rng.below(100) < dark_percent { pixels[3 * index + rng.below(3)] -= 1 }
  }

  pixels
}

fn expect_model_answer(backdrop: Backdrop, width: Size, height: Size, original: [u8]) {
  found = model_backdrop(backdrop, width, height, original)
  var pixels = copy original, expected = copy original
  for (x, y) in found { expected[3 * (y * width + x)..][..3].fill(255) }
  expect backdrop.whiten(width, edit pixels) == found.size
  expect pixels == expected
}

type Width = Int where 1 <= it <= 200
type Height = Int where 1 <= it <= 20
type DarkPercent = Int where 0 <= it <= 60

test "any speckle gets the model's backdrop" (
  backdrop: Backdrop,
  width: Width,
  height: Height,
  dark_percent: DarkPercent,
  seed: u64,
) {
  pixels = speckle(backdrop.level, width * height, dark_percent, seed)
  expect_model_answer(backdrop, width, height, pixels)
}

// With two pixels in five dark, the light ones only just join up, in long and winding paths.
test "so does a maze, however its rows fall across the words" {
  width = each(2, 3, 7, 31, 63, 64, 65, 127, 128, 129)
  expect_model_answer(paper, width, 40, speckle(235, width * 40, each(2, 40), 1))
}
