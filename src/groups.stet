// Sorts a post's colors into groups that are replaced as one, and finds what's on each background.
import ./cascade { Rendering }
import ./color { Color, Pair }
import ./likeness { Shade, find_leaders, find_lettering_leaders, is_hidden, look_alike }
import ./pinning { Pinning }
import ./pins { Pin }
import ./theme { Look }

// A group is known by one color, which is its leader.
pub type Groups {
  pub readonly shown: Set<Pair>,  // the original pairs in which text will be seen
  locked: Set<Pair>,              // those of them that code or an address has
  text_leaders: Map<Color, Color>,
  ground_leaders: Map<Color, Color>,
}

pub fn find_groups(rendering: Rendering, pinning: Pinning, before: Look) -> Groups {
  claim every pair in result.shown {
    not is_hidden(pair) or rendering.runs.any(run => run.is_locked and run.pair == pair)
  }

  runs = rendering.runs
  locked = Set.of(runs.filter(run => run.is_locked).map(run => run.pair))
  shown = Set.of(runs.map(run => run.pair)).filter(pair => locked.has(pair) or not is_hidden(pair))
  Groups {
    text_leaders: find_text_leaders(shown.map(pair => pair.text), before),
    ground_leaders: find_ground_leaders(grounds_in(rendering), pinning, before),
    shown,
    locked,
  }
}

fn grounds_in(rendering: Rendering) -> List<Color> {
  rendering.runs.map(run => run.pair.background) + rendering.bare_grounds
}

fn find_ground_leaders(grounds: [Color], pinning: Pinning, before: Look) -> Map<Color, Color> {
  unpinned = grounds.filter(ground => not pinning.ground_leaders.has(ground))
  var leaders = find_leaders([before.background, before.quote], unpinned)
  for ground, leader in pinning.ground_leaders { leaders[ground] = leader }
  leaders
}

// Text that was pasted from elsewhere is often nearly plain, such as #333 among black. Keeping that
// distinct could turn whole paragraphs pink, so it's replaced as plain text is.
fn find_text_leaders(text_colors: [Color], before: Look) -> Map<Color, Color> {
  plain = Shade(before.text)
  others = text_colors.filter(color => color == before.link or not Shade(color).is_near(plain))

  // If any text looks like a link, the link's color comes first, so that it leads its group.
  var links = others.filter(color => look_alike(color, before.link))
  if not links.is_empty() { links.insert(0, before.link) }
  var leaders = find_lettering_leaders(links + others)
  for color in text_colors { _ = leaders.get_or_insert(color, before.text) }
  leaders
}

// The color that stands for this text color and those that are replaced with it.
pub fn Groups.ink_of(self, text: Color) -> Color { @text_leaders.get(text) else text }

// The same, for a background.
pub fn Groups.ground_of(self, background: Color) -> Color {
  @ground_leaders.get(background) else background
}

// The leaders of the text that shows on one background, and whether each is locked there.
pub type Inks = Map<Color, Bool>

// What shows on one group of backgrounds.
pub data Contents {
  inks: Inks = Map(),
  has_unlocked_text: Bool = false,  // text in other colors than those of code or an address
  text_pins: Set<Pin> = Set(),
}

pub fn Contents.has_locked_text(self) -> Bool { @inks.any((_, is_locked) => is_locked) }

// Has each group's leader, in the order that they're first seen in.
pub fn Groups.contents_by_ground(
  self,
  rendering: Rendering,
  pinning: Pinning,
  before: Look,
) -> Map<Color, Contents> {
  // The page shows around everything, even if no text is directly on it.
  var grounds = Map.of_pairs([(before.background, Contents {})])
  for ground in grounds_in(rendering) {
    _ = grounds.get_or_insert_by(@ground_of(ground), () => Contents {})
  }

  for pair in @shown {
    edit contents = grounds[@ground_of(pair.background)]
    edit is_locked = contents.inks.get_or_insert(@ink_of(pair.text), false)
    if @locked.has(pair) { is_locked = true } else { contents.has_unlocked_text = true }
    if pinning.text.get(pair.text) is some(pin) { contents.text_pins.add(pin) }
  }

  grounds
}
