// Settles the replacement for each pair of colors in a post.
import ./cascade { Rendering }
import ./clashes { Lettering, separate }
import ./color { Pair }
import ./grounds { choose }
import ./groups { Groups }
import ./likeness { Shade, is_hidden, mismatch }
import ./palette { Palette }
import ./pinning { Pinning, find_pinning }

// The replacement for each original pair.
pub type Plan = Map<Pair, Pair>

pub fn make_plan(rendering: Rendering, palette: Palette) -> Plan {
  claim is_sound(result, rendering, palette)

  // A pin never makes text miss a contrast that it would have met without pins.
  claim every run in rendering.runs {
    if plan_with(Pinning {}, rendering, palette).get(run.pair) is some(without_pins)
        and without_pins.meets(palette.contrast) {
      result.get(run.pair) is some(with_pins) and with_pins.meets(palette.contrast)
    }
  }

  unpinned = plan_with(Pinning {}, rendering, palette)
  pinning = find_pinning(rendering, palette)
  if pinning.is_empty() { return unpinned }

  plan = plan_with(pinning, rendering, palette)
  for run in rendering.runs {
    if unpinned[run.pair].meets(palette.contrast) and not plan[run.pair].meets(palette.contrast) {
      panic("pins cost no text its contrast")
    }
  }

  plan
}

// All replacements are the theme's. Text is left illegible only if it stays hidden, if no tag can
// reach it, or if no color of the palette would be legible on its new background and it has the
// one with the most contrast.
spec fn is_sound(plan: Plan, rendering: Rendering, palette: Palette) -> Bool {
  (every original, replacement in plan {
    is_as_legible_as_can_be(replacement, palette)
      or (is_hidden(original) and replacement.text == replacement.background)
      or rendering.runs.any(run => run.is_locked and run.pair == original)
  }) and every _, replacement in plan { palette.theme.has_pair(replacement) }
}

fn plan_with(pinning: Pinning, rendering: Rendering, palette: Palette) -> Plan {
  proved require pinning.is_from(palette)
  claim is_sound(result, rendering, palette)

  choices = choose(rendering, pinning, palette)
  var plan = Map<Pair, Pair>()

  // Locked runs come first, since all others with their colors have to match them.
  for run in rendering.runs {
    if run.is_locked {
      plan[run.pair] = choices.for_pair(run.pair, pinning, palette)
    }
  }

  for original in rendering.runs.map(run => run.pair) + rendering.values.map(value => value.pair) {
    if plan.has(original) { continue }
    chosen = choices.for_pair(original, pinning, palette)
    plan[original] = if is_hidden(original) {
      Pair { ..chosen, text: chosen.background }
    } else {
      made_legible(Pair { ..original, text: choices.groups.ink_of(original.text) }, chosen, palette)
    }
  }

  // Text pins go over what was chosen without them, which stays wherever they aren't legible.
  for original, edit replacement in plan {
    if pinning.text_on(original, replacement.background, palette) is some(pinned) {
      replacement.text = pinned
    }
  }

  look = palette.theme.after
  for _, originals in choices.groups.shown.keys()
      .group_by(pair => look.surface_of(plan[pair].background)) {
    separate_pairs(edit plan, originals, choices.groups, pinning, palette)
  }

  plan
}

// Colors were chosen for one background at a time. But a reader sees the page together with its
// quotations, and highlights may have come out as one, so text can still clash across them. It can
// also clash with what a pin put beside it.
fn separate_pairs(
  edit plan: Plan,
  originals: [Pair],
  groups: Groups,
  pinning: Pinning,
  palette: Palette,
) {
  proved require every _, replacement in plan { palette.theme.has_pair(replacement) }
  claim every _, replacement in plan { palette.theme.has_pair(replacement) }
  claim every original, replacement in plan {
    (old plan).get(original) == replacement or replacement.meets(palette.contrast)
  }

  claim every original, replacement in plan {
    originals.has(original) or (old plan).get(original) == replacement
  }

  var letterings = originals.map(original => {
    chosen = plan[original]
    is_pinned = pinning.text_on(original, chosen.background, palette) is not none

    // What's nearly plain stays with plain text unless it's pinned, but what only resembles a link
    // can leave it.
    leader = groups.ink_of(original.text)
    ink = if is_pinned and leader == palette.theme.before.text { original.text } else { leader }
    role = if ink == palette.theme.before.text { ink } else { original.text }
    Lettering {
      ink: Shade(ink),
      old_ground: Shade(original.background),
      replacement: Shade(chosen.text),
      new_ground: Shade(chosen.background),
      is_fixed: is_pinned or palette.theme.is_own_text(role, chosen.text),
    }
  })

  separate(edit letterings, palette.swatches, palette)
  for at, lettering in letterings { plan[originals[at]].text = lettering.replacement.color }
}

pub spec fn is_as_legible_as_can_be(pair: Pair, palette: Palette) -> Bool {
  pair.meets(palette.contrast)
    or (not palette.theme.palette.any(text => Pair { ..pair, text }.meets(palette.contrast))
      and pair.text == palette.most_legible_on(pair.background))
}

// A choice can fall short if it was made for a locked color that only looks like this one.
fn made_legible(original: Pair, chosen: Pair, palette: Palette) -> Pair {
  claim is_as_legible_as_can_be(result, palette)
  claim if palette.theme.has_pair(chosen) { palette.theme.has_pair(result) }

  if chosen.meets(palette.contrast) { return chosen }
  legible = palette.theme.palette.filter(text => Pair { ..chosen, text }.meets(palette.contrast))
  ink = Shade(original.text)
  old_ground = Shade(original.background)
  new_ground = Shade(chosen.background)
  nearest = legible.min_by(text => mismatch(ink, old_ground, Shade(text), new_ground))
  Pair { ..chosen, text: nearest else palette.most_legible_on(chosen.background) }
}
