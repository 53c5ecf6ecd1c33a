// Chooses a post's backgrounds together with the text colors on each.
import ./cascade { Rendering }
import ./color { Color, Pair }
import ./groups { Contents, Groups, Inks, find_groups }
import ./inks { Ink, choose_inks, sharing_cost }
import ./likeness { Shade, is_hidden, mismatch }
import ./matching { match_up }
import ./palette { Palette, free_swatches }
import ./pinning { Pinning, cost_to_pins }

pub type Choices {
  pub readonly groups: Groups,  // the colors below are replaced by way of their leaders here
  grounds: Map<Color, Color> = Map(),
  inks: Map<Color, Map<Color, Color>> = Map(),  // by ground
  usual_inks: Map<Color, Color>,                // those of the theme, the page and its quotations
}

pub spec fn Choices.are_from(self, palette: Palette) -> Bool {
  (every _, ground in @grounds { palette.has(ground) })
    and (every _, ink in @usual_inks { palette.has(ink) })
    and every _, chosen in @inks {
      every _, ink in chosen { palette.has(ink) }
    }
}

pub fn choose(rendering: Rendering, pinning: Pinning, palette: Palette) -> Choices {
  proved require pinning.is_from(palette)
  claim result.are_from(palette)
  claim every pair in result.groups.shown {
    not is_hidden(pair) or rendering.runs.any(run => run.is_locked and run.pair == pair)
  }

  before = palette.theme.before
  after = palette.theme.after
  var choices = Choices {
    groups: find_groups(rendering, pinning, before),
    usual_inks: Map.of_pairs([(before.text, after.text), (before.link, after.link)]),
  }

  var occurring = choices.groups.contents_by_ground(rendering, pinning, before)

  // Once the page and its quotations are taken out, what's left are the highlights.
  for (ground, replacement) in [
    (before.background, after.background),
    (before.quote, after.quote),
  ] {
    if occurring.swap_remove(ground) is some(contents) {
      choices.choose_for_page(ground, replacement, contents.inks, palette)
    }
  }

  for ground, replacement in pinning.grounds {
    if occurring.get(ground) is some(contents) {
      choices.set_highlight(ground, replacement, contents.inks, palette)
    }
  }

  choices.choose_under_failing_addresses(occurring, palette)
  occurring.retain((ground, _) => not choices.grounds.has(ground))
  choices.choose_highlights(occurring, palette)
  choices
}

// A reader takes the page and its quotations as one, so a color on either keeps its meaning on the
// other.
fn Choices.choose_for_page(
  edit self,
  ground: Color,
  replacement: Color,
  inks: Inks,
  palette: Palette,
) {
  proved require @are_from(palette) and palette.has(replacement)
  claim @are_from(palette)

  // An ink that's here too reserves nothing, so it can have a look-alike of its own replacement.
  var in_use = Set<Color>()
  for _, chosen in @inks {
    for ink, color in chosen {
      if not inks.has(ink) { in_use.add(color) }
    }
  }

  reserved = in_use.map(color => Shade(color))
  inking = choose_inks(palette, @describe(inks), Shade(ground), Shade(replacement), reserved)
  for ink, chosen in inking.replacements { _ = @usual_inks.get_or_insert(ink, chosen) }
  @grounds[ground] = replacement
  @inks[ground] = inking.replacements
}

// An address that's illegible on every color would cost the same on each, so it isn't left to be
// weighed against hues and distinctions. The only locked text on a highlight is an address.
fn Choices.choose_under_failing_addresses(
  edit self,
  highlights: Map<Color, Contents>,
  palette: Palette,
) {
  proved require @are_from(palette)
  claim @are_from(palette)

  for ground, contents in highlights {
    if contents.inks.any((_, is_locked) => is_locked) and not palette.has_ground_for_address() {
      best = palette.best_ground_for_address(contents.has_free_text)
      @set_highlight(ground, best, contents.inks, palette)
    }
  }
}

// A swatch suits a highlight as well as it suits both its color and the text that's on it.
fn Choices.choose_highlights(edit self, highlights: Map<Color, Contents>, palette: Palette) {
  proved require @are_from(palette)
  claim @are_from(palette)

  old_page = Shade(palette.theme.before.background)
  new_page = Shade(palette.theme.after.background)
  costs = highlights.map((color, contents) => {
    ground = Shade(color)
    inks = @describe(contents.inks)
    palette.swatches.map(swatch => {
      mismatch(ground, old_page, swatch.shade, new_page)
        + choose_inks(palette, inks, ground, swatch.shade).cost
        + cost_to_pins(contents.text_pins, swatch.shade.color, palette)
    })
  })

  taken = @grounds.values().map(color => Shade(color))
  free = free_swatches(palette.swatches, taken, Shade.looks_like)
  grounds = highlights.keys()
  for at, choice in match_up(costs, free, sharing_cost) {
    replacement = palette.swatches[choice.candidate].shade.color
    @set_highlight(grounds[at], replacement, highlights[grounds[at]].inks, palette)
  }
}

fn Choices.set_highlight(
  edit self,
  ground: Color,
  replacement: Color,
  inks: Inks,
  palette: Palette,
) {
  proved require @are_from(palette) and palette.has(replacement)
  claim @are_from(palette)

  @grounds[ground] = replacement
  @inks[ground] =
    choose_inks(palette, @describe(inks), Shade(ground), Shade(replacement)).replacements
}

fn Choices.describe(self, inks: Inks) -> List<Ink> {
  claim every ink in result { ink.usual == @usual_inks.get(ink.shade.color) }

  inks.map((color, is_locked) => Ink {
    shade: Shade(color),
    usual: @usual_inks.get(color),
    is_locked,
  })
}

// Returns what was chosen for a pair. One that no text shows in competes with no other, and just
// gets its pin's background or the nearest colors.
pub fn Choices.for_pair(self, pair: Pair, pinning: Pinning, palette: Palette) -> Pair {
  proved require @are_from(palette) and pinning.is_from(palette)
  claim palette.theme.has_pair(result)

  ground = @groups.ground_of(pair.background)
  ink = @groups.ink_of(pair.text)
  background =
    @grounds.get(ground) else pinning.grounds.get(ground) else nearest_ground(ground, palette)
  if @inks.get(ground) is some(chosen) and chosen.get(ink) is some(text) {
    return Pair { text, background }
  }

  alone = @describe(Map.of_pairs([(ink, false)]))
  inking = choose_inks(palette, alone, Shade(ground), Shade(background))
  Pair { text: inking.replacements[ink], background }
}

fn nearest_ground(ground: Color, palette: Palette) -> Color {
  if ground == palette.theme.before.quote { return palette.theme.after.quote }

  original = Shade(ground)
  old_page = Shade(palette.theme.before.background)
  new_page = Shade(palette.theme.after.background)
  nearest = palette.swatches.min_by(swatch => mismatch(original, old_page, swatch.shade, new_page))
  (nearest else panic("a palette has the theme's own colors")).shade.color
}
