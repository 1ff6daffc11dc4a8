fn rgb(red: u8, green: u8, blue: u8) -> Pixel { Pixel { red, green, blue } }

fn at_full(step: Step, pixel: Pixel) -> Pixel { step.apply(full_strength, pixel) }

test "each step, worked out by hand" {
  expect at_full(:tone(:brighten, 25), rgb(10, 100, 220)) == rgb(13, 125, 255)
  expect at_full(:tone(:darken, 100), rgb(0, 128, 255)) == rgb(0, 64, 255)
  expect at_full(:tone(:warm, 50), rgb(128, 128, 128)) == rgb(144, 128, 112)
  expect at_full(:tone(:cool, 50), rgb(128, 128, 128)) == rgb(112, 128, 144)
  expect at_full(:tone(:contrast, 100), rgb(51, 128, 204)) == rgb(27, 128, 228)
  expect at_full(:tone(:soften, 100), rgb(51, 128, 204)) == rgb(75, 128, 180)
  expect at_full(:mute(100), rgb(200, 100, 0)) == rgb(119, 119, 119)
  expect at_full(:mute(50), rgb(200, 100, 0)) == rgb(160, 110, 60)
}

test "steps run in the order that they're written" {
  gray = rgb(100, 100, 100)
  expect adjust_pixel([:tone(:brighten, 100), :tone(:darken, 100)], 100, gray).red == 157
  expect adjust_pixel([:tone(:darken, 100), :tone(:brighten, 100)], 100, gray).red == 78
}

test "strength scales brightening, and nothing else" (
  step: Step,
  strength: Strength,
  pixel: Pixel,
) {
  if step is :tone(:brighten, _) {
    expect step.apply(50, pixel) == Step.tone(:brighten, 50).apply(amount_of(step), pixel)
  } else {
    expect step.apply(strength, pixel) == at_full(step, pixel)
  }
}

fn amount_of(step: Step) -> Percent {
  match step {
    :tone(_, amount) | :mute(amount) => amount
  }
}

test "no tone step lifts black or turns two levels around" {
  tone = each(Tone.all)
  for channel in Channel.all {
    for amount in 0..=100 {
      levels = List.filled_by(256, level => tone.apply(amount, 100, channel, u8(level)))
      expect levels[0] == 0
      expect levels.is_sorted()
    }
  }
}
