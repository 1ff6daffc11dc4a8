// Merges a recipe's steps into as few passes over the pixels as give exactly the same picture.
//
// Neighboring tone steps become one lookup table for each channel. That's safe because the table
// is filled by running the steps themselves, so it keeps all of their rounding and clipping. Muting
// mixes the channels, so nothing merges across it. Nor do two mutes merge, as each one rounds.
import ./steps { Channel, Percent, Pixel, Step, Strength, Tone, after_steps }

// The new level for each old one.
pub type Curve = [u8; 256]
pub data Curves { red: Curve, green: Curve, blue: Curve }
pub type Pass = curves(Curves) | mute(Percent)

fn straight_curve() -> Curve {
  claim every level in 0..256 { result[level] == level }

  var curve = [u8(0); 256]
  for level in 0..256 { curve[level] = u8(level) }
  curve
}

fn followed_by(
  curve: Curve,
  tone: Tone,
  amount: Percent,
  strength: Strength,
  channel: Channel,
) -> Curve {
  claim every level in 0..256 {
    result[level] == tone.apply(amount, strength, channel, curve[level])
  }

  var longer = [u8(0); 256]
  for level in 0..256 {
    longer[level] = tone.apply(amount, strength, channel, curve[level])
  }

  longer
}

fn Curves.straight() -> Curves {
  Curves { red: straight_curve(), green: straight_curve(), blue: straight_curve() }
}

fn Curves.then(self, tone: Tone, amount: Percent, strength: Strength) -> Curves {
  Curves {
    red: followed_by(@red, tone, amount, strength, :red),
    green: followed_by(@green, tone, amount, strength, :green),
    blue: followed_by(@blue, tone, amount, strength, :blue),
  }
}

fn add_curves(edit passes: List<Pass>, curves: Curves) {
  claim every pixel: Pixel {
    after_passes(passes, pixel) == curves.apply(after_passes(old passes, pixel))
  }

  if curves != Curves.straight() { passes.push(:curves(curves)) }
}

// Steps that change nothing get no pass, and don't keep their neighbors apart.
pub fn merge(recipe: [Step], strength: Strength) -> List<Pass> {
  claim if recipe.is_empty() { result.is_empty() }
  claim every pixel: Pixel {
    after_passes(result, pixel) == after_steps(recipe, strength, pixel)
  }

  var passes = List<Pass>(), pending = Curves.straight()
  for at, step in recipe {
    invariant every pixel: Pixel {
      pending.apply(after_passes(passes, pixel)) == after_steps(recipe[..at], strength, pixel)
    }

    match step {
      :tone(tone, amount) => pending = pending.then(tone, amount, strength)
      :mute(0) => {}
      :mute(amount) => {
        add_curves(edit passes, pending)
        passes.push(:mute(amount))
        pending = Curves.straight()
      }
    }
  }

  add_curves(edit passes, pending)
  passes
}

fn Curves.apply(self, pixel: Pixel) -> Pixel {
  Pixel { red: @red[pixel.red], green: @green[pixel.green], blue: @blue[pixel.blue] }
}

// What a pass means, for one pixel.
fn Pass.apply(self, pixel: Pixel) -> Pixel {
  match self {
    :curves(curves) => curves.apply(pixel)
    :mute(amount) => steps.mute(pixel, amount)
  }
}

pub spec fn after_passes(passes: [Pass], pixel: Pixel) -> Pixel {
  last = passes.last() else return pixel
  last.apply(after_passes(passes[..passes.size - 1], pixel))
}
