// Settles which pins apply to one post's colors.
import ./cascade { Rendering, Run }
import ./color { Color, Pair }
import ./inks { failure_cost }
import ./likeness { Role, is_hidden, look_alike }
import ./palette { Palette }
import ./pins { Pin }

// What the pins decide in one post.
pub data Pinning {
  text: Map<Color, Pin> = Map(),  // for each text color that has one
  // The highlights that a pin groups, each with its leader, which is the color that the pin is for.
  ground_leaders: Map<Color, Color> = Map(),
  grounds: Map<Color, Color> = Map(),  // the replacement for each leader whose pin is followed
}

pub spec fn Pinning.is_from(self, palette: Palette) -> Bool {
  (every _, pin in @text { palette.has(pin.replacement) })
    and every _, replacement in @grounds { palette.has(replacement) }
}

pub fn find_pinning(rendering: Rendering, palette: Palette) -> Pinning {
  claim result.is_from(palette)

  if palette.pins.all.is_empty() { return Pinning {} }

  pairs = rendering.runs.map(run => run.pair) + rendering.values.map(value => value.pair)
  highlights = find_covered(:highlight, pairs.map(pair => pair.background), palette)
  giving_way = find_giving_way(highlights, rendering.runs, palette)
  var pinning = Pinning { text: find_covered(:text, pairs.map(pair => pair.text), palette) }
  for ground, pin in highlights {
    is_followed = not giving_way.has(pin)
    if is_followed { pinning.grounds[pin.original] = pin.replacement }

    // With no pin to follow, a highlight goes back among its look-alikes. But it mustn't join a
    // page or a quotation on which no text is legible.
    if is_followed or is_like_illegible_page(ground, palette) {
      pinning.ground_leaders[ground] = pin.original
    }
  }

  pinning
}

// A highlight's pin gives way throughout a post if any text can't go on its color.
fn find_giving_way(highlights: Map<Color, Pin>, runs: [Run], palette: Palette) -> Set<Pin> {
  var giving_way = Set<Pin>()
  for run in runs {
    if highlights.get(run.pair.background) is some(pin)
        and not can_go_on(run, pin.replacement, palette) {
      giving_way.add(pin)
    }
  }

  giving_way
}

fn is_like_illegible_page(ground: Color, palette: Palette) -> Bool {
  (before, after) = (palette.theme.before, palette.theme.after)
  if look_alike(ground, before.background) { return not palette.has_legible_on(after.background) }
  look_alike(ground, before.quote) and not palette.has_legible_on(after.quote)
}

// The only locked text on a highlight is an address, which shows even if it was hidden.
fn can_go_on(run: Run, new_ground: Color, palette: Palette) -> Bool {
  if run.is_locked {
    return palette.is_legible(palette.theme.after.link, new_ground)
  }

  is_hidden(run.pair) or palette.has_legible_on(new_ground)
}

fn find_covered(role: Role, originals: [Color], palette: Palette) -> Map<Color, Pin> {
  claim every _, pin in result { palette.has(pin.replacement) }

  var covered = Map<Color, Pin>()
  for color in Set.of(originals) {
    if palette.pin_for(role, color) is some(pin) { covered[color] = pin }
  }

  covered
}

pub fn Pinning.is_empty(self) -> Bool { @text.is_empty() and @ground_leaders.is_empty() }

// The color that a pin gives to this text, unless it's hidden or that wouldn't be legible.
pub fn Pinning.text_on(self, original: Pair, new_ground: Color, palette: Palette) -> Color? {
  pinned = (try @text.get(original.text)).replacement
  if is_hidden(original) or not palette.is_legible(pinned, new_ground) { none } else { pinned }
}

// What it costs to give a highlight this color, when text with these pins is on it. One pin that
// can't be followed outweighs distinctions, and all of them together weigh less than a failure.
pub fn cost_to_pins(pins: Set<Pin>, new_ground: Color, palette: Palette) -> Int {
  missed = pins.count(pin => not palette.is_legible(pin.replacement, new_ground))
  if missed == 0 { 0 } else { failure_cost / 2 / pins.size * missed }
}
