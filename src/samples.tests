// Pixels and recipes for the tests of several modules.
import ./steps { Step }

pub fn grays(levels: [u8]) -> List<u8> { levels.flat_map(level => List.filled(3, level)) }

// The slow models run every step on every pixel at up to 101 strengths, so drawn recipes are short.
// Four steps are enough for a `mute` on each side of two that merge.
pub type FewSteps = List<Step> where it.size <= 4
