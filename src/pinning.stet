// Settles which pins apply to one post's colors.
import ./cascade { Rendering }
import ./color { Color, Pair, Role }
import ./grounds { is_hidden }
import ./inks { Palette }
import ./pins { Pin }

// The pin for each of a post's original colors that has one.
pub data Pinning { text: Map<Color, Pin> = Map() }

pub fn find_pinning(rendering: Rendering, palette: Palette) -> Pinning {
  if palette.pins.all.is_empty() { return Pinning {} }

  pairs = rendering.runs.map(run => run.pair) + rendering.values.map(value => value.pair)
  Pinning { text: find_covered(:text, pairs.map(pair => pair.text), palette) }
}

fn find_covered(role: Role, originals: [Color], palette: Palette) -> Map<Color, Pin> {
  var covered = Map<Color, Pin>()
  for color in Set.of(originals) {
    if palette.pin_for(role, color) is some(pin) { covered[color] = pin }
  }

  covered
}

pub fn Pinning.is_empty(self) -> Bool { @text.is_empty() }

// The color that a pin gives to this text, unless it's hidden or that wouldn't be legible.
pub fn Pinning.text_on(self, original: Pair, new_ground: Color, palette: Palette) -> Color? {
  pinned = (try @text.get(original.text)).replacement
  if is_hidden(original) or not palette.is_legible(pinned, new_ground) { none } else { pinned }
}
