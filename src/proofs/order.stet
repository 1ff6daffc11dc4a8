// Lemmas that no step turns a darker pixel and a lighter one around.
part of steps

proof fn expose_keeps_order(darker: u8, lighter: u8, less: Int, more: Int) {
  require darker <= lighter, 0 <= less <= more <= 10_000
  claim expose(darker, less) <= expose(lighter, more)
}

proof fn curves_keep_order(darker: u8, lighter: u8, push: Int) {
  require darker <= lighter, -200 <= push <= 200
  claim bend(darker, push) <= bend(lighter, push)
  claim if -100 <= push <= 100 { spread(darker, push) <= spread(lighter, push) }

  if darker < lighter {
    curves_keep_order(darker, lighter - 1, push)
    prove bend(lighter - 1, push) <= bend(lighter, push) by { cases lighter }
    prove if -100 <= push <= 100 { spread(lighter - 1, push) <= spread(lighter, push) } by {
      cases lighter
    }
  }
}

proof fn tone_keeps_order(
  tone: Tone,
  amount: Percent,
  weaker: Strength,
  stronger: Strength,
  channel: Channel,
  darker: u8,
  lighter: u8,
) {
  require weaker <= stronger, darker <= lighter
  claim tone.apply(amount, weaker, channel, darker)
    <= tone.apply(amount, stronger, channel, lighter)

  match tone {
    :brighten => expose_keeps_order(darker, lighter, amount * weaker, amount * stronger)
    :darken => curves_keep_order(darker, lighter, -2 * amount)
    :warm => curves_keep_order(darker, lighter, channel.warmth() * amount)
    :cool => curves_keep_order(darker, lighter, -channel.warmth() * amount)
    :contrast => curves_keep_order(darker, lighter, amount)
    :soften => curves_keep_order(darker, lighter, -amount)
  }
}

proof fn step_keeps_order(
  step: Step,
  weaker: Strength,
  stronger: Strength,
  darker: Pixel,
  lighter: Pixel,
) {
  require weaker <= stronger, is_no_darker(lighter, darker)
  claim is_no_darker(step.apply(stronger, lighter), step.apply(weaker, darker))

  if step is :tone(tone, amount) {
    tone_keeps_order(tone, amount, weaker, stronger, :red, darker.red, lighter.red)
    tone_keeps_order(tone, amount, weaker, stronger, :green, darker.green, lighter.green)
    tone_keeps_order(tone, amount, weaker, stronger, :blue, darker.blue, lighter.blue)
  }
}

// Easing off can only help: in any recipe, less brightening never makes a pixel lighter. The search
// for a safe strength relies on this, so a new kind of step has to keep it true.
pub proof fn less_is_never_lighter(
  recipe: [Step],
  weaker: Strength,
  stronger: Strength,
  pixel: Pixel,
) {
  require weaker <= stronger
  claim is_no_darker(after_steps(recipe, stronger, pixel), after_steps(recipe, weaker, pixel))

  if recipe.last() is some(last) {
    earlier = recipe[..recipe.size - 1]
    less_is_never_lighter(earlier, weaker, stronger, pixel)
    step_keeps_order(
      last,
      weaker,
      stronger,
      after_steps(earlier, weaker, pixel),
      after_steps(earlier, stronger, pixel),
    )
  }
}

// A lighter pixel never ends up darker. Settling a block by its range relies on this.
pub proof fn keeps_order(recipe: [Step], strength: Strength, darker: Pixel, lighter: Pixel) {
  claim if is_no_darker(lighter, darker) {
    is_no_darker(after_steps(recipe, strength, lighter), after_steps(recipe, strength, darker))
  }

  if is_no_darker(lighter, darker) and recipe.last() is some(last) {
    earlier = recipe[..recipe.size - 1]
    keeps_order(earlier, strength, darker, lighter)
    step_keeps_order(
      last,
      strength,
      strength,
      after_steps(earlier, strength, darker),
      after_steps(earlier, strength, lighter),
    )
  }
}
