// The rules that every post has to meet: its text is legible or listed, its colors are the theme's,
// each pair has one replacement, and nothing else changes.
import random
import ../color { Contrast, rgb }
import ../palette { Palette }
import ../pins { Pin, Pins }
import ../samples { dark_theme, draw, red, yellow }
import ../theme { Look, Theme, new_theme }
import ./distinctions { check_backgrounds }
import ./draws {
  Coarse, Token, Wanted, color_of, draw_coarse_colors, draw_contrast, draw_pins, draw_post,
  draw_spans, draw_theme, theme_from, token_sources,
}
import ./measures { distance, ratio }
import ./reader { Seen, has_locked_colors, is_same_pair, read_post }
import ./trial { is_listed, try_post }

fn check_rules(post: Str, theme: Theme, wanted: Contrast, pins: [Pin] = []) {
  trial = try_post(post, Palette(theme, wanted, Pins(pins)))
  failures = trial.section("Contrast failures")
  losses = trial.section("Lost distinctions")
  expect read_post(trial.adapted, theme.after).skeleton == read_post(post, theme.before).skeleton

  letters = trial.letters()
  var spoiler_count = 0
  for Seen { was, now } in letters {
    expect theme.palette.has(now.text) and theme.palette.has(now.background)
    is_locked = has_locked_colors(was, letters)

    // Code and addresses have the theme's colors, which may or may not hide them again.
    is_spoiler = was.text == was.background and (not is_locked or now.text == now.background)
    if is_spoiler { expect now.text == now.background }
    if is_spoiler { spoiler_count += 1 }
    if not is_spoiler and ratio(now.text, now.background) < wanted {
      change = "{was.text} on {was.background} -> {now.text} on {now.background}"
      expect failures.any(line => line.contains(change))
      expect is_locked or theme.palette.all(text => ratio(text, now.background) < wanted)

      // A highlight could have taken any color.
      is_highlight =
        was.background != theme.before.background and was.background != theme.before.quote
      if is_highlight and not is_locked {
        expect theme.palette.all(ground => theme.palette.all(text => ratio(text, ground) < wanted))
      }
    }

    for Seen { was: other_was, now: other_now } in letters {
      if is_same_pair(was, other_was) { expect is_same_pair(now, other_now) }
      if now.background != other_now.background { continue }
      if was.background != other_was.background {
        expect is_listed(losses, "backgrounds", was.background, other_was.background)
      }

      is_shown = was.text != was.background and other_was.text != other_was.background
      if is_shown and was.text != other_was.text and now.text == other_now.text {
        expect is_listed(losses, "text colors", was.text, other_was.text)
      }
    }
  }

  expect trial.section("Hidden text that stays hidden").is_empty() == (spoiler_count == 0)
  check_backgrounds(trial)
}

test "the rules hold for any nesting and any theme" (
  tokens: List<(Token, Bool)>,
  roles: [Coarse; 4],
  accents: List<Coarse>,
  wanted: Wanted,
) {
  post =
    tokens.map(((token, has_word)) => "{token.source}{if has_word { "x" } else { "" }}").join("")
  check_rules(post, theme_from(roles.map(color_of) + accents.map(color_of)), wanted.ratio)
}

// The old page may have had any of the colors that the tags have, so that links can be hidden, or
// look like plain text.
test "the rules hold whatever the old page looked like" (seed: u64) {
  texts = [0x000000, 0xffffff, 0x0000ee, 0xff0000].map(code => rgb(code))
  grounds = [0xffffff, 0xeeeeee, 0x000000, 0xffff00, 0x0000ee].map(code => rgb(code))
  var rng = random.new(seed)
  for _ in 0..20 {
    before = Look {
      text: draw(edit rng, texts),
      background: draw(edit rng, grounds),
      link: draw(edit rng, texts),
      quote: draw(edit rng, grounds),
    }

    count = 4 + rng.below(6)
    colors = draw_coarse_colors(edit rng, count)
    after = Look {
      text: colors[0],
      background: colors[1],
      link: colors[if before.link == before.text { 0 } else { 2 }],
      quote: colors[if before.quote == before.background { 1 } else { 3 }],
    }

    post = draw_post(edit rng, 16, token_sources, ["", "x"])
    check_rules(post, new_theme(before, after, colors), draw_contrast(edit rng))
  }
}

test "the rules hold for every nesting of three tags, on a dark theme" {
  theme = dark_theme([red, yellow])
  for a in Token.all {
    for b in Token.all {
      for c in Token.all { check_rules("{a.source}x{b.source}x{c.source}x", theme, 4.5) }
    }
  }
}

test "the rules hold for any nesting, whatever is pinned" (seed: u64) {
  var rng = random.new(seed)
  for _ in 0..10 {
    count = 4 + rng.below(6)
    colors = draw_coarse_colors(edit rng, count)
    theme = theme_from(colors)
    post = draw_post(edit rng, 16, token_sources)
    check_rules(post, theme, draw_contrast(edit rng), draw_pins(edit rng, theme))
  }
}

test "no text vanishes unlisted, at any contrast that can be asked for" (
  wanted: Contrast,
  seed: u64,
) {
  var rng = random.new(seed)
  for _ in 0..5 {
    post = draw_spans(edit rng, 12).join(" ")
    theme = draw_theme(edit rng, 3)

    // An address vanishes in a quotation that has the links' color.
    look = Look { ..theme.after, quote: draw(edit rng, [theme.after.quote, theme.after.link]) }
    trial = try_post(post, Palette(new_theme(theme.before, look, theme.palette), wanted))
    failures = trial.section("Contrast failures")
    for Seen { was, now } in trial.letters() {
      if distance(was.text, was.background) >= 0.025
          and distance(now.text, now.background) < 0.025 {
        expect failures.any(line => line.contains("{was.text} on {was.background} -> "))
      }
    }
  }
}
