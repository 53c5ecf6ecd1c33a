// Chooses a post's backgrounds together with the text colors on each.
import ./cascade { Rendering }
import ./color { Color, Pair }
import ./groups { Contents, Groups, Inks, find_groups }
import ./inks { Ink, choose_inks, sharing_cost }
import ./likeness { Shade, is_hidden, mismatch }
import ./matching { match_up }
import ./palette { Palette, free_swatches }
import ./pinning { Pinning, cost_to_pins }

pub type Choices {
  pub readonly groups: Groups,  // the colors below are replaced by way of their leaders here
  grounds: Map<Color, Color> = Map(),
  inks: Map<Color, Map<Color, Color>> = Map(),  // by ground
  usual_inks: Map<Color, Color>,                // those of the theme, the page and its quotations
}

pub spec fn Choices.are_from(self, palette: Palette) -> Bool {
  (every _, ground in @grounds { palette.has(ground) })
    and (every _, ink in @usual_inks { palette.has(ink) })
    and every _, chosen in @inks {
      every _, ink in chosen { palette.has(ink) }
    }
}

pub fn choose(rendering: Rendering, pinning: Pinning, palette: Palette) -> Choices {
  proved require pinning.is_from(palette)
  claim result.are_from(palette)
  claim every pair in result.groups.shown {
    not is_hidden(pair) or rendering.runs.any(run => run.is_locked and run.pair == pair)
  }

  (before, after) = (palette.theme.before, palette.theme.after)
  var choices = Choices {
    groups: find_groups(rendering, pinning, before),
    usual_inks: Map.of_pairs([(before.text, after.text), (before.link, after.link)]),
  }

  // There are four kinds of background, and these are in their order of rank. Each step takes those
  // that it settles out of `waiting`.
  var waiting = choices.groups.contents_by_ground(rendering, pinning, before)
  choices.settle_page_and_quotations(edit waiting, palette)
  choices.settle_pinned(edit waiting, pinning, palette)
  choices.settle_under_failing_addresses(edit waiting, palette)
  choices.settle_by_cost(waiting, palette)
  choices
}

// The backgrounds that have no replacement yet. Their order settles ties between highlights, so
// taking one out in another way can change a post's colors.
type Waiting = Map<Color, Contents>

fn Choices.settle_page_and_quotations(edit self, edit waiting: Waiting, palette: Palette) {
  proved require @are_from(palette)
  claim @are_from(palette)

  (before, after) = (palette.theme.before, palette.theme.after)
  for (ground, replacement) in [
    (before.background, after.background),
    (before.quote, after.quote),
  ] {
    if waiting.swap_remove(ground) is some(contents) {
      @set_page(ground, replacement, contents.inks, palette)
    }
  }
}

fn Choices.settle_pinned(edit self, edit waiting: Waiting, pinning: Pinning, palette: Palette) {
  proved require @are_from(palette) and pinning.is_from(palette)
  claim @are_from(palette)

  for ground, contents in waiting {
    if pinning.grounds.get(ground) is some(pinned) {
      @set_highlight(ground, pinned, contents.inks, palette)
    }
  }

  waiting.retain((ground, _) => not @grounds.has(ground))
}

fn Choices.settle_under_failing_addresses(edit self, edit waiting: Waiting, palette: Palette) {
  proved require @are_from(palette)
  claim @are_from(palette)

  for ground, contents in waiting {
    if ground_for_failing_address(contents, palette) is some(best) {
      @set_highlight(ground, best, contents.inks, palette)
    }
  }

  waiting.retain((ground, _) => not @grounds.has(ground))
}

// An address that's illegible on every color would cost the same on each, so it isn't left to be
// weighed against hues and distinctions. Its highlight gets the color that gives it the most
// contrast, though any other text there comes first. Returns none if there's no such address.
fn ground_for_failing_address(highlight: Contents, palette: Palette) -> Color? {
  claim if result is some(best) { palette.has(best) }

  // The only locked text on a highlight is an address.
  link = palette.theme.after.link
  grounds = palette.theme.palette
  if not highlight.has_locked_text() or grounds.any(ground => palette.is_legible(link, ground)) {
    return none
  }

  grounds.max_by(background => {
    suits_other_text = highlight.has_unlocked_text and palette.has_legible_on(background)
    (suits_other_text, Pair { text: link, background }.contrast())
  })
}

// A swatch suits a highlight as well as it suits both its color and the text that's on it.
fn Choices.settle_by_cost(edit self, highlights: Waiting, palette: Palette) {
  proved require @are_from(palette)
  claim @are_from(palette)

  old_page = Shade(palette.theme.before.background)
  new_page = Shade(palette.theme.after.background)
  costs = highlights.map((color, contents) => {
    ground = Shade(color)
    inks = @describe(contents.inks)
    palette.swatches.map(swatch => {
      mismatch(ground, old_page, swatch.shade, new_page)
        + choose_inks(palette, inks, ground, swatch.shade).cost
        + cost_to_pins(contents.text_pins, swatch.shade.color, palette)
    })
  })

  taken = @grounds.values().map(color => Shade(color))
  free = free_swatches(palette.swatches, taken, Shade.looks_like)
  grounds = highlights.keys()
  for at, choice in match_up(costs, free, sharing_cost) {
    replacement = palette.swatches[choice.candidate].shade.color
    @set_highlight(grounds[at], replacement, highlights[grounds[at]].inks, palette)
  }
}

// A reader takes the page and its quotations as one, so a color on either keeps its meaning on the
// other.
fn Choices.set_page(edit self, ground: Color, replacement: Color, inks: Inks, palette: Palette) {
  proved require @are_from(palette) and palette.has(replacement)
  claim @are_from(palette)

  // An ink that's here too reserves nothing, so it can have a look-alike of its own replacement.
  var in_use = Set<Color>()
  for _, chosen in @inks {
    for ink, color in chosen {
      if not inks.has(ink) { in_use.add(color) }
    }
  }

  reserved = in_use.map(color => Shade(color))
  inking = choose_inks(palette, @describe(inks), Shade(ground), Shade(replacement), reserved)
  for ink, chosen in inking.replacements { _ = @usual_inks.get_or_insert(ink, chosen) }
  @grounds[ground] = replacement
  @inks[ground] = inking.replacements
}

fn Choices.set_highlight(
  edit self,
  ground: Color,
  replacement: Color,
  inks: Inks,
  palette: Palette,
) {
  proved require @are_from(palette) and palette.has(replacement)
  claim @are_from(palette)

  @grounds[ground] = replacement
  @inks[ground] =
    choose_inks(palette, @describe(inks), Shade(ground), Shade(replacement)).replacements
}

fn Choices.describe(self, inks: Inks) -> List<Ink> {
  claim every ink in result { ink.usual == @usual_inks.get(ink.shade.color) }

  inks.map((color, is_locked) => Ink {
    shade: Shade(color),
    usual: @usual_inks.get(color),
    is_locked,
  })
}

// Returns what was chosen for a pair. One that no text shows in competes with no other, and just
// gets its pin's background or the nearest colors.
pub fn Choices.for_pair(self, pair: Pair, pinning: Pinning, palette: Palette) -> Pair {
  proved require @are_from(palette) and pinning.is_from(palette)
  claim palette.theme.has_pair(result)

  ground = @groups.ground_of(pair.background)
  ink = @groups.ink_of(pair.text)
  background =
    @grounds.get(ground) else pinning.grounds.get(ground) else nearest_ground(ground, palette)
  if @inks.get(ground) is some(chosen) and chosen.get(ink) is some(text) {
    return Pair { text, background }
  }

  alone = @describe(Map.of_pairs([(ink, false)]))
  inking = choose_inks(palette, alone, Shade(ground), Shade(background))
  Pair { text: inking.replacements[ink], background }
}

fn nearest_ground(ground: Color, palette: Palette) -> Color {
  if ground == palette.theme.before.quote { return palette.theme.after.quote }

  original = Shade(ground)
  old_page = Shade(palette.theme.before.background)
  new_page = Shade(palette.theme.after.background)
  nearest = palette.swatches.min_by(swatch => mismatch(original, old_page, swatch.shade, new_page))
  (nearest else panic("a palette has the theme's own colors")).shade.color
}
