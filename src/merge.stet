// Merges a recipe's steps into as few passes over the pixels as give exactly the same picture.
//
// Neighboring tone steps become one lookup table for each channel. That's safe because the table
// is filled by running the steps themselves, so it keeps all of their rounding and clipping. Muting
// mixes the channels, so nothing merges across it. Nor do two mutes merge, as each one rounds.
import ./steps { Channel, Percent, Pixel, Step, Strength, Tone }

// The new level for each old one.
pub type Curve = [u8; 256]
pub data Curves { red: Curve, green: Curve, blue: Curve }
pub type Pass = curves(Curves) | mute(Percent)

fn straight_curve() -> Curve {
  var curve = [u8(0); 256]
  for level in 0..256 { curve[level] = u8(level) }
  curve
}

fn followed_by(
  curve: Curve,
  tone: Tone,
  amount: Percent,
  strength: Strength,
  channel: Channel,
) -> Curve {
  var longer = [u8(0); 256]
  for level in 0..256 {
    longer[level] = tone.apply(amount, strength, channel, curve[level])
  }

  longer
}

fn Curves.straight() -> Curves {
  Curves { red: straight_curve(), green: straight_curve(), blue: straight_curve() }
}

fn Curves.then(self, tone: Tone, amount: Percent, strength: Strength) -> Curves {
  Curves {
    red: followed_by(@red, tone, amount, strength, :red),
    green: followed_by(@green, tone, amount, strength, :green),
    blue: followed_by(@blue, tone, amount, strength, :blue),
  }
}

fn add_curves(edit passes: List<Pass>, curves: Curves) {
  if curves != Curves.straight() { passes.push(:curves(curves)) }
}

// Steps that change nothing get no pass, and don't keep their neighbors apart.
pub fn merge(recipe: [Step], strength: Strength) -> List<Pass> {
  claim if recipe.is_empty() { result.is_empty() }

  var passes = List<Pass>(), pending = Curves.straight()
  for step in recipe {
    match step {
      :tone(tone, amount) => pending = pending.then(tone, amount, strength)
      :mute(0) => {}
      :mute(amount) => {
        add_curves(edit passes, pending)
        passes.push(:mute(amount))
        pending = Curves.straight()
      }
    }
  }

  add_curves(edit passes, pending)
  passes
}

// What a pass means, for one pixel.
pub fn Pass.apply(self, pixel: Pixel) -> Pixel {
  match self {
    :curves(curves) => Pixel {
      red: curves.red[pixel.red],
      green: curves.green[pixel.green],
      blue: curves.blue[pixel.blue],
    }
    :mute(amount) => steps.mute(pixel, amount)
  }
}
