// Chooses a post's backgrounds together with the text colors on each.
import ./cascade { Rendering }
import ./color { Color, Pair }
import ./inks { Ink, choose_inks, sharing_cost }
import ./likeness { Shade, find_leaders, find_lettering_leaders, is_hidden, look_alike, mismatch }
import ./matching { match_up }
import ./palette { Palette, free_swatches }
import ./pinning { Pinning, cost_to_pins }
import ./pins { Pin }
import ./theme { Look }

// The text colors that show on one background, and whether each is locked there.
type Inks = Map<Color, Bool>

pub type Choices {
  pub readonly shown: Set<Pair>,  // the original pairs in which text will be seen

  // Colors that look alike are replaced as one, by way of their leader.
  text_leaders: Map<Color, Color>,
  ground_leaders: Map<Color, Color>,
  grounds: Map<Color, Color> = Map(),
  inks: Map<Color, Map<Color, Color>> = Map(),  // by ground
  usual_inks: Map<Color, Color>,                // those of the theme, the page and its quotations
}

pub spec fn Choices.are_from(self, palette: Palette) -> Bool {
  (every _, ground in @grounds { palette.has(ground) })
    and (every _, ink in @usual_inks { palette.has(ink) })
    and every _, chosen in @inks {
      every _, ink in chosen { palette.has(ink) }
    }
}

pub fn choose(rendering: Rendering, pinning: Pinning, palette: Palette) -> Choices {
  proved require pinning.is_from(palette)
  claim result.are_from(palette)
  claim every pair in result.shown {
    not is_hidden(pair) or rendering.runs.any(run => run.is_locked and run.pair == pair)
  }

  runs = rendering.runs
  before = palette.theme.before
  after = palette.theme.after
  locked = Set.of(runs.filter(run => run.is_locked).map(run => run.pair))
  shown = Set.of(runs.map(run => run.pair)).filter(pair => locked.has(pair) or not is_hidden(pair))
  var choices = Choices {
    shown,
    text_leaders: find_text_leaders(shown.map(pair => pair.text), before),
    ground_leaders: find_ground_leaders(
      runs.map(run => run.pair.background) + rendering.bare_grounds,
      pinning,
      before,
    ),
    usual_inks: Map.of_pairs([(before.text, after.text), (before.link, after.link)]),
  }

  // The page shows around everything, even if no text is directly on it.
  var occurring = Map.of_pairs([(before.background, Map<Color, Bool>())])
  for run in runs {
    edit inks = occurring.get_or_insert(choices.ground_leaders[run.pair.background], Map())
    if choices.shown.has(run.pair) {
      edit is_locked = inks.get_or_insert(choices.text_leaders[run.pair.text], false)
      is_locked = is_locked or run.is_locked
    }
  }

  for ground in rendering.bare_grounds {
    _ = occurring.get_or_insert(choices.ground_leaders[ground], Map())
  }

  // Once the page and its quotations are taken out, what's left are the highlights.
  for (ground, replacement) in [
    (before.background, after.background),
    (before.quote, after.quote),
  ] {
    if occurring.swap_remove(ground) is some(inks) {
      choices.choose_for_page(ground, replacement, inks, palette)
    }
  }

  for ground, replacement in pinning.grounds {
    if occurring.get(ground) is some(inks) {
      choices.set_highlight(ground, replacement, inks, palette)
    }
  }

  choices.choose_under_failing_addresses(occurring, locked, palette)
  occurring.retain((ground, _) => not choices.grounds.has(ground))
  choices.choose_highlights(occurring, pinning, palette)
  choices
}

fn find_ground_leaders(grounds: [Color], pinning: Pinning, before: Look) -> Map<Color, Color> {
  unpinned = grounds.filter(ground => not pinning.ground_leaders.has(ground))
  var leaders = find_leaders([before.background, before.quote], unpinned)
  for ground, leader in pinning.ground_leaders { leaders[ground] = leader }
  leaders
}

// Text that was pasted from elsewhere is often nearly plain, such as #333 among black. Keeping that
// distinct could turn whole paragraphs pink, so it's replaced as plain text is.
fn find_text_leaders(text_colors: [Color], before: Look) -> Map<Color, Color> {
  plain = Shade(before.text)
  others = text_colors.filter(color => color == before.link or not Shade(color).is_near(plain))

  // If any text looks like a link, the link's color comes first, so that it leads its group.
  var links = others.filter(color => look_alike(color, before.link))
  if not links.is_empty() { links.insert(0, before.link) }
  var leaders = find_lettering_leaders(links + others)
  for color in text_colors { _ = leaders.get_or_insert(color, before.text) }
  leaders
}

// A reader takes the page and its quotations as one, so a color on either keeps its meaning on the
// other.
fn Choices.choose_for_page(
  edit self,
  ground: Color,
  replacement: Color,
  inks: Inks,
  palette: Palette,
) {
  proved require @are_from(palette) and palette.has(replacement)
  claim @are_from(palette)

  // An ink that's here too reserves nothing, so it can have a look-alike of its own replacement.
  var in_use = Set<Color>()
  for _, chosen in @inks {
    for ink, color in chosen {
      if not inks.has(ink) { in_use.add(color) }
    }
  }

  reserved = in_use.map(color => Shade(color))
  inking = choose_inks(palette, @describe(inks), Shade(ground), Shade(replacement), reserved)
  for ink, chosen in inking.replacements { _ = @usual_inks.get_or_insert(ink, chosen) }
  @grounds[ground] = replacement
  @inks[ground] = inking.replacements
}

// An address that's illegible on every color would cost the same on each, so it isn't left to be
// weighed against hues and distinctions. The only locked text on a highlight is an address.
fn Choices.choose_under_failing_addresses(
  edit self,
  highlights: Map<Color, Inks>,
  locked: Set<Pair>,
  palette: Palette,
) {
  proved require @are_from(palette)
  claim @are_from(palette)

  if locked.is_empty() or palette.has_ground_for_address() { return }
  with_other_text = Set.of(@shown.difference(locked).map(pair => @ground_leaders[pair.background]))
  for ground, inks in highlights {
    if inks.any((_, is_locked) => is_locked) {
      @set_highlight(
        ground,
        palette.best_ground_for_address(with_other_text.has(ground)),
        inks,
        palette,
      )
    }
  }
}

// A swatch suits a highlight as well as it suits both its color and the text that's on it.
fn Choices.choose_highlights(
  edit self,
  highlights: Map<Color, Inks>,
  pinning: Pinning,
  palette: Palette,
) {
  proved require @are_from(palette)
  claim @are_from(palette)

  old_page = Shade(palette.theme.before.background)
  new_page = Shade(palette.theme.after.background)
  described = highlights.map((ground, inks) => (Shade(ground), @describe(inks)))
  text_pins = @text_pins_by_ground(pinning)
  costs = described.map(((ground, inks)) => {
    pins = text_pins.get(ground.color) else Set()
    palette.swatches.map(swatch => {
      mismatch(ground, old_page, swatch.shade, new_page)
        + choose_inks(palette, inks, ground, swatch.shade).cost
        + cost_to_pins(pins, swatch.shade.color, palette)
    })
  })

  taken = @grounds.values().map(color => Shade(color))
  free = free_swatches(palette.swatches, taken, Shade.looks_like)
  for at, choice in match_up(costs, free, sharing_cost) {
    ground = described[at].0.color
    @set_highlight(
      ground,
      palette.swatches[choice.candidate].shade.color,
      highlights[ground],
      palette,
    )
  }
}

fn Choices.text_pins_by_ground(self, pinning: Pinning) -> Map<Color, Set<Pin>> {
  var pins = Map<Color, Set<Pin>>()
  for pair in @shown {
    if pinning.text.get(pair.text) is some(pin) {
      pins.get_or_insert(@ground_leaders[pair.background], Set()).add(pin)
    }
  }

  pins
}

fn Choices.set_highlight(
  edit self,
  ground: Color,
  replacement: Color,
  inks: Inks,
  palette: Palette,
) {
  proved require @are_from(palette) and palette.has(replacement)
  claim @are_from(palette)

  @grounds[ground] = replacement
  @inks[ground] =
    choose_inks(palette, @describe(inks), Shade(ground), Shade(replacement)).replacements
}

fn Choices.describe(self, inks: Inks) -> List<Ink> {
  claim every ink in result { ink.usual == @usual_inks.get(ink.shade.color) }

  inks.map((color, is_locked) => Ink {
    shade: Shade(color),
    usual: @usual_inks.get(color),
    is_locked,
  })
}

// The color that stands for this text color and those that are replaced with it.
pub fn Choices.ink_of(self, text: Color) -> Color { @text_leaders.get(text) else text }

// Returns what was chosen for a pair. One that no text shows in competes with no other, and just
// gets its pin's background or the nearest colors.
pub fn Choices.for_pair(self, pair: Pair, pinning: Pinning, palette: Palette) -> Pair {
  proved require @are_from(palette) and pinning.is_from(palette)
  claim palette.theme.has_pair(result)

  ground = @ground_leaders.get(pair.background) else pair.background
  ink = @ink_of(pair.text)
  background =
    @grounds.get(ground) else pinning.grounds.get(ground) else nearest_ground(ground, palette)
  if @inks.get(ground) is some(chosen) and chosen.get(ink) is some(text) {
    return Pair { text, background }
  }

  alone = @describe(Map.of_pairs([(ink, false)]))
  inking = choose_inks(palette, alone, Shade(ground), Shade(background))
  Pair { text: inking.replacements[ink], background }
}

fn nearest_ground(ground: Color, palette: Palette) -> Color {
  if ground == palette.theme.before.quote { return palette.theme.after.quote }

  original = Shade(ground)
  old_page = Shade(palette.theme.before.background)
  new_page = Shade(palette.theme.after.background)
  nearest = palette.swatches.min_by(swatch => mismatch(original, old_page, swatch.shade, new_page))
  (nearest else panic("a palette has the theme's own colors")).shade.color
}
