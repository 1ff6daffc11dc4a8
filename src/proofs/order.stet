// Lemmas that no step turns a darker pixel and a lighter one around.
part of steps

proof fn expose_keeps_order(darker: u8, lighter: u8, less: Int, more: Int) {
  require darker <= lighter, 0 <= less <= more <= 10_000
  claim expose(darker, less) <= expose(lighter, more)
}

proof fn curves_keep_order(darker: u8, lighter: u8, push: Int) {
  require darker <= lighter, -200 <= push <= 200
  claim bend(darker, push) <= bend(lighter, push)
  claim if -100 <= push <= 100 { spread(darker, push) <= spread(lighter, push) }

  if darker < lighter {
    curves_keep_order(darker, lighter - 1, push)
    prove bend(lighter - 1, push) <= bend(lighter, push) by { cases lighter }
    prove if -100 <= push <= 100 { spread(lighter - 1, push) <= spread(lighter, push) } by {
      cases lighter
    }
  }
}

proof fn tone_keeps_order(
  tone: Tone,
  amount: Percent,
  weaker: Strength,
  stronger: Strength,
  channel: Channel,
  darker: u8,
  lighter: u8,
) {
  require weaker <= stronger, darker <= lighter
  claim tone.apply(amount, weaker, channel, darker)
    <= tone.apply(amount, stronger, channel, lighter)

  match tone {
    :brighten => expose_keeps_order(darker, lighter, amount * weaker, amount * stronger)
    :darken => curves_keep_order(darker, lighter, -2 * amount)
    :warm => curves_keep_order(darker, lighter, channel.warmth() * amount)
    :cool => curves_keep_order(darker, lighter, -channel.warmth() * amount)
    :contrast => curves_keep_order(darker, lighter, amount)
    :soften => curves_keep_order(darker, lighter, -amount)
  }
}

proof fn step_keeps_order(
  step: Step,
  weaker: Strength,
  stronger: Strength,
  darker: Pixel,
  lighter: Pixel,
) {
  require weaker <= stronger, is_no_darker(lighter, darker)
  claim is_no_darker(step.apply(stronger, lighter), step.apply(weaker, darker))

  if step is :tone(tone, amount) {
    tone_keeps_order(tone, amount, weaker, stronger, :red, darker.red, lighter.red)
    tone_keeps_order(tone, amount, weaker, stronger, :green, darker.green, lighter.green)
    tone_keeps_order(tone, amount, weaker, stronger, :blue, darker.blue, lighter.blue)
  }
}

// In any recipe, neither a darker pixel nor less brightening ever gives a lighter result. Settling
// a block by its range relies on the first, and the search for a safe strength on the second. So a
// new kind of step has to keep this true.
pub proof fn keeps_order(
  recipe: [Step],
  weaker: Strength,
  stronger: Strength,
  darker: Pixel,
  lighter: Pixel,
) {
  require weaker <= stronger
  claim if is_no_darker(lighter, darker) {
    is_no_darker(after_steps(recipe, stronger, lighter), after_steps(recipe, weaker, darker))
  }

  if is_no_darker(lighter, darker) and recipe.last() is some(last) {
    earlier = recipe[..recipe.size - 1]
    keeps_order(earlier, weaker, stronger, darker, lighter)
    step_keeps_order(
      last,
      weaker,
      stronger,
      after_steps(earlier, weaker, darker),
      after_steps(earlier, stronger, lighter),
    )
  }
}
