import random
import ./samples { FewSteps, grays }

// In a drawing, # is the product, a dot is a light pixel, and W is pure white.
fn drawn(rows: [Str]) -> List<u8> {
  rows.join("").bytes.flat_map(mark => match mark {
    '#' => [250, 234, 250]
    '.' => [235, 240, 250]
    else => [255, 255, 255]
  })
}

fn expect_whitened(backdrop: Backdrop, before: [Str], after: [Str]) {
  var pixels = drawn(before)
  expect backdrop.whiten(before[0].size, edit pixels) == after.join("").count("W")
  expect pixels == drawn(after)
}

const paper = Backdrop { level: 235 }

test "a glint inside the product is backdrop only with everywhere" {
  mug: List<Str> = [".....", ".###.", ".#.#.", ".###.", "....."]
  expect_whitened(paper, mug, ["WWWWW", "W###W", "W#.#W", "W###W", "WWWWW"])
  expect_whitened(Backdrop { level: 235, is_everywhere: true }, mug, [
    "WWWWW", "W###W", "W#W#W", "W###W", "WWWWW",
  ])
}

test "a diagonal step joins nothing" {
  expect_whitened(paper, [".#.", "#.#", ".#."], ["W#W", "#.#", "W#W"])
}

test "the backdrop may come in from any side, and turn back on itself" {
  expect_whitened(
    paper,
    ["###.###", "###.###", "#######", "..#.#..", "#######", "###.###", "###.###"],
    ["###W###", "###W###", "#######", "WW#.#WW", "#######", "###W###", "###W###"],
  )
  expect_whitened(
    paper,
    ["#####", "#...#", "#.#.#", "#.###", "#...#", "###.#"],
    ["#####", "#WWW#", "#W#W#", "#W###", "#WWW#", "###W#"],
  )
}

test "a picture of one row or one column is all edge" {
  expect_whitened(paper, ["#.#."], ["#W#W"])
  expect_whitened(paper, ["#", ".", "#", "."], ["#", "W", "#", "W"])
}

// The model walks out from the edge, one pixel at a time.
fn model_backdrop(backdrop: Backdrop, width: Int, height: Int, pixels: [u8]) -> Set<(Int, Int)> {
  var found = Set<(Int, Int)>(), to_try = List<(Int, Int)>()
  for y in 0..height {
    for x in 0..width {
      is_on_edge = x == 0 or y == 0 or x == width - 1 or y == height - 1
      if is_on_edge or backdrop.is_everywhere { to_try.push((x, y)) }
    }
  }

  while to_try.pop() is some((x, y)) {
    if not (0 <= x < width and 0 <= y < height) or found.has((x, y)) { continue }
    at = 3 * (y * width + x)
    if pixels[at..at + 3].any(level => level < backdrop.level) { continue }
    found.add((x, y))
    to_try.extend([(x - 1, y), (x + 1, y), (x, y - 1), (x, y + 1)])
  }

  found
}

// Each pixel is just light enough, or has one channel that's just too dark.
fn speckle(level: Level, pixel_count: Size, dark_percent: Int, seed: u64) -> List<u8> {
  var rng = random.new(seed), pixels = List.filled(3 * pixel_count, u8(level))
  for index in 0..pixel_count {
    if rng.below(100) < dark_percent { pixels[3 * index + rng.below(3)] -= 1 }
  }

  pixels
}

fn expect_model_answer(backdrop: Backdrop, width: Size, height: Size, original: [u8]) {
  found = model_backdrop(backdrop, width, height, original)
  var pixels = copy original, expected = copy original
  for (x, y) in found { expected[3 * (y * width + x)..][..3].fill(255) }
  expect backdrop.whiten(width, edit pixels) == found.size
  expect pixels == expected
}

type Width = Int where 1 <= it <= 200
type Height = Int where 1 <= it <= 20
type DarkPercent = Int where 0 <= it <= 60

test "any speckle gets the model's backdrop" (
  backdrop: Backdrop,
  width: Width,
  height: Height,
  dark_percent: DarkPercent,
  seed: u64,
) {
  pixels = speckle(backdrop.level, width * height, dark_percent, seed)
  expect_model_answer(backdrop, width, height, pixels)
}

// With two pixels in five dark, the light ones only just join up, by long and winding walks.
test "a maze gets the model's backdrop, however its rows fall across the words" {
  width = each(2, 3, 7, 31, 63, 64, 65, 127, 128, 129)
  expect_model_answer(paper, width, 40, speckle(235, width * 40, each(2, 40), 1))
}

const brighten_25: List<Step> = [:tone(:brighten, 25)]

test "the allowance is a share of the product, and the backdrop uses none of it" {
  var pixels = grays([240, 240, 240, 240, 100, 100, 220, 230])
  expect paper.adjust(brighten_25, 25, 8, edit pixels).0
    == Easing { strength: 62, burned_in_full: 2, allowed: 1 }
  expect pixels == grays([255, 255, 255, 255, 116, 116, 254, 255])
}

test "all of the product may burn if easing is off" {
  var pixels = grays([240, 220, 230])
  expect paper.adjust(brighten_25, 100, 3, edit pixels).0 is none
  expect pixels == grays([255, 255, 255])
}

test "a picture needs some product" {
  var pixels = grays([240, 255])
  expect paper.adjust(brighten_25, 100, 2, edit pixels) fails NoProduct {}
}

type Side = Int where 1 <= it <= 9

// The model runs the steps on just the product, at every strength from the top down.
test "any recipe leaves the backdrop white, and is eased as the model says for the product" (
  before: FewSteps,
  amount: steps.Percent,
  after: FewSteps,
  percent: steps.Percent,
  is_everywhere: Bool,
  width: Side,
  height: Side,
  seed: u64,
) {
  recipe = before + [Step.tone(:brighten, amount)] + after
  backdrop = Backdrop { level: 190, is_everywhere }
  var rng = random.new(seed)
  original = List.filled_by(3 * width * height, _ => u8(175 + rng.below(81)))
  found = model_backdrop(backdrop, width, height, original)
  product = List
    .filled_by(width * height, index => index)
    .filter(index => not found.has((index % width, index / width)))

  var pixels = copy original
  (easing, _) = backdrop.adjust(
    recipe,
    Allowance.units(percent * 10_000),
    width,
    edit pixels,
  ) catch _ {
    expect product.is_empty()
    return
  }

  allowed = product.size * percent / 100
  burned = List.filled_by(101, strength => product.count(index => {
    pixel = steps.pixel_at(original, index)
    steps.adjust_pixel(recipe, strength, pixel) == steps.white
      and steps.adjust_pixel(recipe, 0, pixel) != steps.white
  }))

  strength = burned.find_last_where(count => count <= allowed) else panic("0% burns nothing")
  expect not product.is_empty()
  expect easing
    == if strength == 100 {
      none
    } else {
      Easing { strength, burned_in_full: burned[100], allowed }
    }

  for index in 0..width * height {
    adjusted = steps.adjust_pixel(recipe, strength, steps.pixel_at(original, index))
    expect steps.pixel_at(pixels, index) == if product.has(index) { adjusted } else { steps.white }
  }
}

test "no backdrop is doubtful, and so is 95% or more, rounded down" {
  expect doubt_about(0, each(1, 1000)) == :no_backdrop
  expect doubt_about(each(1, 949), 1000) is none
  expect doubt_about(each(950, 959), 1000) == :mostly_backdrop(95)
  expect doubt_about(107_999_999, 108_000_000) == :mostly_backdrop(99)
}
