// Settles which pins apply to one post's colors.
import ./cascade { Rendering, Run }
import ./color { Color, Pair, Role }
import ./inks { failure_cost }
import ./likeness { is_hidden, look_alike }
import ./palette { Palette }
import ./pins { Pin }

// The pin for each of a post's original colors that has one. A highlight's is left out if it gives
// way in this post.
pub data Pinning {
  text: Map<Color, Pin> = Map(),
  grounds: Map<Color, Pin> = Map(),
  // The highlights whose pin gives way, and that mustn't go back to the color of the page or a
  // quotation, since no text is legible there.
  stranded: Map<Color, Pin> = Map(),
}

pub spec fn Pinning.is_from(self, palette: Palette) -> Bool {
  (every _, pin in @text { palette.has(pin.replacement) })
    and every _, pin in @grounds { palette.has(pin.replacement) }
}

pub fn find_pinning(rendering: Rendering, palette: Palette) -> Pinning {
  claim result.is_from(palette)

  if palette.pins.all.is_empty() { return Pinning {} }

  pairs = rendering.runs.map(run => run.pair) + rendering.values.map(value => value.pair)
  var grounds = find_covered(:highlight, pairs.map(pair => pair.background), palette)
  var giving_way = Set<Pin>()
  for run in rendering.runs {
    if grounds.get(run.pair.background) is some(pin)
        and not can_go_on(run, pin.replacement, palette) {
      giving_way.add(pin)
    }
  }

  var stranded = copy grounds
  stranded.retain((ground, pin) => giving_way.has(pin) and is_like_illegible_page(ground, palette))
  grounds.retain((_, pin) => not giving_way.has(pin))
  Pinning { text: find_covered(:text, pairs.map(pair => pair.text), palette), grounds, stranded }
}

fn is_like_illegible_page(ground: Color, palette: Palette) -> Bool {
  (before, after) = (palette.theme.before, palette.theme.after)
  if look_alike(ground, before.background) { return not palette.has_legible_on(after.background) }
  look_alike(ground, before.quote) and not palette.has_legible_on(after.quote)
}

// The only locked text on a highlight is an address, which shows even if it was hidden.
fn can_go_on(run: Run, new_ground: Color, palette: Palette) -> Bool {
  if run.is_locked {
    return palette.is_legible(palette.theme.after.link, new_ground)
  }

  is_hidden(run.pair) or palette.has_legible_on(new_ground)
}

fn find_covered(role: Role, originals: [Color], palette: Palette) -> Map<Color, Pin> {
  claim every _, pin in result { palette.has(pin.replacement) }

  var covered = Map<Color, Pin>()
  for color in Set.of(originals) {
    if palette.pin_for(role, color) is some(pin) { covered[color] = pin }
  }

  covered
}

pub fn Pinning.is_empty(self) -> Bool {
  @text.is_empty() and @grounds.is_empty() and @stranded.is_empty()
}

// The color that a pin gives to this text, unless it's hidden or that wouldn't be legible.
pub fn Pinning.text_on(self, original: Pair, new_ground: Color, palette: Palette) -> Color? {
  pinned = (try @text.get(original.text)).replacement
  if is_hidden(original) or not palette.is_legible(pinned, new_ground) { none } else { pinned }
}

// What it costs to give a highlight this color, when text with these pins is on it. One pin that
// can't be followed outweighs distinctions, and all of them together weigh less than a failure.
pub fn cost_to_pins(pins: Set<Pin>, new_ground: Color, palette: Palette) -> Int {
  missed = pins.count(pin => not palette.is_legible(pin.replacement, new_ground))
  if missed == 0 { 0 } else { failure_cost / 2 / pins.size * missed }
}
