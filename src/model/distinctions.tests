// Colors that an author told apart stay apart, or the report says that they don't.
import random
import ../color { Color, Contrast, rgb }
import ../palette { Palette }
import ../pins { Pin, Pins }
import ../samples { draw }
import ../theme { Look, Theme }
import ./draws {
  Place, Scheme, Words, close_colors, draw_contrast, draw_full_theme, draw_near, draw_spans,
  draw_theme, span_of, theme_of,
}
import ./measures { can_tell, distance, pin_of, ratio }
import ./reader { Seen, backgrounds_in, is_still_hidden }
import ./trial { Trial, adapted_text, is_listed, try_post }

// Whether a reader has the two side by side. The page and its quotations count as one.
fn are_together(a: Seen, b: Seen, look: Look) -> Bool {
  page = [look.background, look.quote]
  a.now.background == b.now.background
    or (page.has(a.now.background) and page.has(b.now.background))
}

fn is_nearly_plain(seen: Seen, theme: Theme) -> Bool {
  distance(seen.was.text, theme.before.text) < 0.08
}

fn has_own_color_of_theme(seen: Seen, theme: Theme) -> Bool {
  (is_nearly_plain(seen, theme) and seen.now.text == theme.after.text)
    or (seen.was.text == theme.before.link and seen.now.text == theme.after.link)
}

fn is_pinned(seen: Seen, pins: [Pin], theme: Theme) -> Bool {
  pin_of(:text, seen.was.text, pins, theme.before)?.replacement == seen.now.text
}

// Whatever an author told apart, a reader can tell apart too. If not, the report says so, and
// neither color could have had a legible one that no other text beside it resembles, unless it's
// pinned.
pub fn check_distinctions(post: Str, theme: Theme, wanted: Contrast, pins: [Pin] = []) {
  trial = try_post(post, Palette(theme, wanted, Pins(pins)))
  losses = trial.section("Lost distinctions")
  var visible = List<Seen>()
  for seen in trial.letters() {
    if not is_still_hidden(seen) { visible.push_unique(seen) }
  }

  var is_any_lost = false
  for seen in visible {
    beside = visible.filter(other => {
      are_together(seen, other, theme.after) and other.was.text != seen.was.text
    })

    free = theme.palette.filter(text => {
      ratio(text, seen.now.background) >= wanted
        and beside.all(other => can_tell(text, other.now.text))
    })

    for other in beside {
      if not can_tell(seen.was.text, other.was.text) or can_tell(seen.now.text, other.now.text) {
        continue
      }

      is_any_lost = true
      expect is_listed(losses, "text colors", seen.was.text, other.was.text)
      if is_pinned(seen, pins, theme) { continue }
      are_both_plain = is_nearly_plain(seen, theme)
        and is_nearly_plain(other, theme)
        and not is_pinned(other, pins, theme)
      if not are_both_plain and not has_own_color_of_theme(seen, theme) { expect free == [] }
    }
  }

  expect losses.any(line => line.contains("text colors")) == is_any_lost
  check_backgrounds(trial)
}

// Two backgrounds that differed and now look alike are reported, and no others are.
pub fn check_backgrounds(trial: Trial) {
  losses = trial.section("Lost distinctions")
  before = backgrounds_in(trial.original, trial.theme.before)
  after = backgrounds_in(trial.adapted, trial.theme.after)
  var changes = List<(Color, Color)>(), is_any_lost = false
  for at, was in before { changes.push_unique((was, after[at])) }
  for (was, now) in changes {
    for (other_was, other_now) in changes {
      if distance(was, other_was) < 0.025 or distance(now, other_now) >= 0.025 { continue }
      is_any_lost = true
      expect is_listed(losses, "backgrounds", was, other_was)
    }
  }

  expect losses.any(line => line.contains("backgrounds")) == is_any_lost
}

// Generated lists lean to small values, and seldom bring look-alikes together. So we use a seed.
test "distinctions are kept or reported, whatever look-alikes a palette has" (seed: u64) {
  var rng = random.new(seed)
  for _ in 0..20 {
    post = draw_spans(edit rng, 12).join(" ")
    theme = draw_theme(edit rng, 20)
    check_distinctions(post, theme, draw_contrast(edit rng))
  }
}

test "distinctions are kept or reported, for any two spans among plain text" {
  theme = theme_of(each(Scheme.all), close_colors[..12])
  spans = Place.all.flat_map(on => Words.all.map(words => span_of(on, words)))
  for first in spans {
    for second in spans { check_distinctions("x {first} {second}", theme, 4.5) }
  }
}

// Every two new backgrounds stand for some two that a reader could tell apart. What looks like the
// page or a quotation goes with that.
test "no distinction between backgrounds is made up" (seed: u64) {
  var rng = random.new(seed)
  for _ in 0..20 {
    base = draw(edit rng, [rgb(rng.below(0x1000000)), rgb(0xf0f0f0)])
    post = List
      .filled_by(
        rng.below(8),
        _ => "[highlight={draw_near(edit rng, base, 12)}]{draw(edit rng, Words.all).source}",
      )
      .join("")
    theme = draw_full_theme(edit rng)
    adapted = adapted_text(post, Palette(theme, 4.5))
    after = backgrounds_in("[quote][/quote]{adapted}", theme.after)
    var originals = Map<Color, List<Color>>()
    for at, was in backgrounds_in("[quote][/quote]{post}", theme.before) {
      originals.get_or_insert(after[at], []).push(was)
    }

    for now, group in originals {
      for other_now, others in originals {
        if now == other_now { continue }
        expect group.any(was => others.any(other => distance(was, other) >= 0.025))
      }
    }
  }
}
