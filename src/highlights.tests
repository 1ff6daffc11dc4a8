import random
import ./samples { FewSteps, grays }

fn easing_of(recipe: [Step], allowance: Allowance, original: [u8]) -> Easing? {
  var pixels = copy original
  adjust(recipe, allowance, edit pixels)
}

const brighten_50: List<Step> = [:tone(:brighten, 50)]

test "brightening stops just short of one pixel too many" {
  // 200 rounds to 255 from a gain of 27.25%, which is 54.5% of the 50.
  var pixels = grays([100, 200, 240, 250])
  expect adjust(brighten_50, 50, edit pixels)
    == Easing { strength: 54, burned_in_full: 3, allowed: 2 }
  expect pixels == grays([127, 254, 255, 255])
}

test "exactly the allowance isn't too many" {
  expect easing_of(brighten_50, 25, grays([10, 20, 30, 250])) is none
  expect easing_of(brighten_50, 24.9999, grays([10, 20, 30, 250])) is not none
  expect easing_of(brighten_50, 100, grays([250, 250])) is none
}

test "white that brightening didn't cause isn't held against it" {
  expect easing_of(brighten_50, 0, grays([255, 255, 255, 100])) is none
  expect easing_of([:tone(:brighten, 50), :tone(:contrast, 100)], 0, grays([253, 100])) is none
  expect easing_of([:tone(:contrast, 100)], 0, grays([253])) is none
}

test "one or two clipped channels aren't pure white" {
  expect easing_of(brighten_50, 0, [250, 250, 100, 250, 10, 10]) is none
}

test "a later step can't hide a burned highlight" {
  later =
    each(Step.tone(:warm, 100), Step.tone(:darken, 100), Step.tone(:soften, 100), Step.mute(50))
  expect easing_of(brighten_50 + [later], 0, grays([200]))?.burned_in_full == 1
}

test "the other steps still run when no brightening is left" {
  var pixels = grays([254, 128])
  expect adjust([:tone(:brighten, 100), :tone(:darken, 100)], 0, edit pixels)?.strength == 0
  expect pixels == grays([253, 64])
}

// The model runs the plain version on the whole picture, at every strength from the top down.
fn plain_picture(recipe: [Step], strength: Strength, original: [u8]) -> List<u8> {
  var pixels = copy original
  steps.adjust_pixels(recipe, strength, edit pixels)
  pixels
}

fn newly_white(before: [u8], after: [u8]) -> Size {
  var count: Size = 0
  for at in 0..after.size by 3 {
    if after[at..at + 3] == [255, 255, 255] and before[at..at + 3] != [255, 255, 255] { count += 1 }
  }

  count
}

fn expect_model_answer(recipe: [Step], percent: steps.Percent, original: [u8]) {
  var pixels = copy original
  easing = adjust(recipe, Allowance.units(percent * 10_000), edit pixels)

  allowed = original.size / 3 * percent / 100
  unbrightened =
    plain_picture(recipe.filter(step => step is not :tone(:brighten, _)), 100, original)
  burned_in_full = newly_white(unbrightened, plain_picture(recipe, 100, original))
  var strength = 100
  while newly_white(unbrightened, plain_picture(recipe, strength, original)) > allowed {
    strength -= 1
  }

  expect pixels == plain_picture(recipe, strength, original)
  expect easing == if strength == 100 { none } else { Easing { strength, burned_in_full, allowed } }
}

fn bright_noise(pixel_count: Size, darkest: u8, seed: u64) -> List<u8> {
  var rng = random.new(seed)
  List.filled_by(3 * pixel_count, _ => u8(255 - rng.below(256 - Int(darkest))))
}

test "any recipe is eased as the model says" (
  before: FewSteps,
  amount: steps.Percent,
  after: FewSteps,
  percent: steps.Percent,
  seed: u64,
) {
  recipe = before + [Step.tone(:brighten, amount)] + after
  expect_model_answer(recipe, percent, bright_noise(30, 170, seed) + grays([255, 254, 0]))
}

test "dark, white and burning blocks in one picture" {
  size = vector.block_bytes / 3
  picture = List.filled(3 * size, u8(40))
    + bright_noise(size, 180, 1)
    + List.filled(3 * size + 30, u8(255))
    + bright_noise(200, 230, 2)
  expect_model_answer([:tone(:brighten, 30), :mute(20)], each(0, 5, 20), picture)
}

test "a look knows the darkest gray that it turns white" (recipe: FewSteps, strength: Strength) {
  ramp = plain_picture(recipe, strength, grays(List.filled_by(256, level => u8(level))))
  expect ramp.chunks(3).list().find_where(pixel => pixel == [255, 255, 255])
    == Int(Look(recipe, strength).first_white)
}

// Grain on levels that go from `first` to `last`.
fn grainy_ramp(pixel_count: Size, first: Int, last: Int) -> List<u8> {
  var rng = random.new(1)
  List.filled_by(3 * pixel_count, at => {
    u8(min(first + (last - first) * at / (3 * pixel_count) + rng.below(5), 255))
  })
}

const twice_brightened: List<Step> = [:tone(:brighten, 20), :mute(30), :tone(:brighten, 10)]

test "the ceiling may fall early, late or again and again" {
  set_time_limit(120s)
  (first, last) = each((190, 255), (255, 190), (240, 240))
  expect_model_answer(twice_brightened, each(0, 3, 30), grainy_ramp(5000, first, last))
}

test "the answer doesn't depend on where the pieces are cut" (
  piece_pixels: u16,
  percent: steps.Percent,
) {
  pixels = grainy_ramp(4000, 190, 255)
  allowance = Allowance.units(percent * 10_000)
  var survey = Survey(twice_brightened, allowed_pixels(allowance, 4000), 4000)
  for piece in pixels.chunks(3 * (100 + piece_pixels % 4000)) { survey.add(piece) }
  expect survey.easing() == easing_of(twice_brightened, allowance, pixels)
}

test "a survey keeps few of the pixels that full brightening burns" {
  var survey = Survey(twice_brightened, 300, 30_000)
  for block in grainy_ramp(30_000, 200, 250).chunks(block_bytes) {
    survey.add(block)
    expect survey.suspects.size / 3 <= 375 + 512
  }

  expect survey.burned_in_full > 25_000
}
