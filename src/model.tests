// Checks the rules on generated posts and themes. Both the original and the adapted post are read
// by a slow, plain reader that shares nothing with the program's.
import random
import ./color { Color, Contrast, Pair, rgb }
import ./job { Job }
import ./likeness { Role, Shade, is_hidden }
import ./model/draws {
  Coarse, Place, Scheme, Token, Wanted, Words, close_colors, color_of, draw_coarse_colors,
  draw_contrast, draw_full_theme, draw_lines, draw_near, draw_pins, draw_pins_or_none, draw_post,
  draw_spans, draw_theme, span_of, theme_from, theme_of, token_sources,
}
import ./model/measures { can_tell, distance, pin_of, ratio }
import ./model/reader {
  Letter, Seen, backgrounds_in, has_locked_colors, is_same_pair, is_still_hidden, read_post,
}
import ./model/trial { Trial, adapt_into, adapted_text, is_listed, try_post }
import ./palette { Palette }
import ./pins { Pin, Pins }
import ./report { Report }
import ./samples { dark_theme, draw, red, yellow }
import ./theme { Look, Theme, new_theme }

fn check_rules(post: Str, theme: Theme, wanted: Contrast, pins: [Pin] = []) {
  trial = try_post(post, Palette(theme, wanted, Pins(pins)))
  failures = trial.section("Contrast failures")
  losses = trial.section("Lost distinctions")
  expect read_post(trial.adapted, theme.after).skeleton == read_post(post, theme.before).skeleton

  letters = trial.letters()
  var spoiler_count = 0
  for Seen { was, now } in letters {
    expect theme.palette.has(now.text) and theme.palette.has(now.background)
    is_locked = has_locked_colors(was, letters)

    // Code and addresses have the theme's colors, which may or may not hide them again.
    is_spoiler = was.text == was.background and (not is_locked or now.text == now.background)
    if is_spoiler { expect now.text == now.background }
    if is_spoiler { spoiler_count += 1 }
    if not is_spoiler and ratio(now.text, now.background) < wanted {
      change = "{was.text} on {was.background} -> {now.text} on {now.background}"
      expect failures.any(line => line.contains(change))
      expect is_locked or theme.palette.all(text => ratio(text, now.background) < wanted)

      // A highlight could have taken any color.
      is_highlight =
        was.background != theme.before.background and was.background != theme.before.quote
      if is_highlight and not is_locked {
        expect theme.palette.all(ground => theme.palette.all(text => ratio(text, ground) < wanted))
      }
    }

    for Seen { was: other_was, now: other_now } in letters {
      if is_same_pair(was, other_was) { expect is_same_pair(now, other_now) }
      if now.background != other_now.background { continue }
      if was.background != other_was.background {
        expect is_listed(losses, "backgrounds", was.background, other_was.background)
      }

      is_shown = was.text != was.background and other_was.text != other_was.background
      if is_shown and was.text != other_was.text and now.text == other_now.text {
        expect is_listed(losses, "text colors", was.text, other_was.text)
      }
    }
  }

  expect trial.section("Hidden text that stays hidden").is_empty() == (spoiler_count == 0)
  check_backgrounds(trial)
}

test "the rules hold for any nesting and any theme" (
  tokens: List<(Token, Bool)>,
  roles: [Coarse; 4],
  accents: List<Coarse>,
  wanted: Wanted,
) {
  post =
    tokens.map(((token, has_word)) => "{token.source}{if has_word { "x" } else { "" }}").join("")
  check_rules(post, theme_from(roles.map(color_of) + accents.map(color_of)), wanted.ratio)
}

// The old page may have had any of the colors that the tags have, so that links can be hidden, or
// look like plain text.
test "the rules hold whatever the old page looked like" (seed: u64) {
  texts = [0x000000, 0xffffff, 0x0000ee, 0xff0000].map(code => rgb(code))
  grounds = [0xffffff, 0xeeeeee, 0x000000, 0xffff00, 0x0000ee].map(code => rgb(code))
  var rng = random.new(seed)
  for _ in 0..20 {
    before = Look {
      text: draw(edit rng, texts),
      background: draw(edit rng, grounds),
      link: draw(edit rng, texts),
      quote: draw(edit rng, grounds),
    }

    count = 4 + rng.below(6)
    colors = draw_coarse_colors(edit rng, count)
    after = Look {
      text: colors[0],
      background: colors[1],
      link: colors[if before.link == before.text { 0 } else { 2 }],
      quote: colors[if before.quote == before.background { 1 } else { 3 }],
    }

    post = draw_post(edit rng, 16, token_sources, ["", "x"])
    check_rules(post, new_theme(before, after, colors), draw_contrast(edit rng))
  }
}

test "the rules hold for every nesting of three tags, on a dark theme" {
  theme = dark_theme([red, yellow])
  for a in Token.all {
    for b in Token.all {
      for c in Token.all { check_rules("{a.source}x{b.source}x{c.source}x", theme, 4.5) }
    }
  }
}

test "the plain reader sees colors as the theme's artist does" {
  (first, second) = each(
    (0xd8dee9, 0xe5e9f0),
    (0xd8dee9, 0xeceff4),
    (0x88c0d0, 0x8fbcbb),
    (0x93a1a1, 0x839496),
    (0xeee8d5, 0xfdf6e3),
  )
  expect not can_tell(rgb(first), rgb(second))
  expect can_tell(rgb(0x7cc4ff), rgb(0xa8b1ff))
}

// The claims are stated by these measures, so they would still hold if one of them were wrong.
test "the program measures colors as the plain reader does" (seed: u64) {
  var rng = random.new(seed)
  for _ in 0..200 {
    text = rgb(rng.below(0x1000000))
    background = draw_near(edit rng, text, draw(edit rng, [8, 24, 255]))
    pair = Pair { text, background }
    expect (pair.contrast() - ratio(text, background)).abs() < 1e-9

    // Whatever counts as hidden, it has next to no contrast. The limit allows about 1.25:1.
    if is_hidden(pair) { expect ratio(text, background) < 1.3 }

    // The two round differently, so they needn't agree at the very limit.
    apart = distance(text, background)
    if (apart - 0.025).abs() < 1e-6 or (apart - 0.055).abs() < 1e-6 { continue }
    expect is_hidden(pair) == (apart < 0.025)
    expect Role.highlight.confuses(Shade(text), Shade(background)) == (apart < 0.025)
    expect Role.text.confuses(Shade(text), Shade(background)) == (apart < 0.055)
  }
}

// Whether a reader has the two side by side. The page and its quotations count as one.
fn are_together(a: Seen, b: Seen, look: Look) -> Bool {
  page = [look.background, look.quote]
  a.now.background == b.now.background
    or (page.has(a.now.background) and page.has(b.now.background))
}

fn is_nearly_plain(seen: Seen, theme: Theme) -> Bool {
  distance(seen.was.text, theme.before.text) < 0.08
}

fn has_own_color_of_theme(seen: Seen, theme: Theme) -> Bool {
  (is_nearly_plain(seen, theme) and seen.now.text == theme.after.text)
    or (seen.was.text == theme.before.link and seen.now.text == theme.after.link)
}

// Whatever an author told apart, a reader can tell apart too. If not, the report says so, and
// neither color could have had a legible one that no other text beside it resembles, unless it's
// pinned.
fn check_distinctions(post: Str, theme: Theme, wanted: Contrast, pins: [Pin] = []) {
  trial = try_post(post, Palette(theme, wanted, Pins(pins)))
  losses = trial.section("Lost distinctions")
  var visible = List<Seen>()
  for seen in trial.letters() {
    if not is_still_hidden(seen) { visible.push_unique(seen) }
  }

  var is_any_lost = false
  for seen in visible {
    beside = visible.filter(other => {
      are_together(seen, other, theme.after) and other.was.text != seen.was.text
    })

    free = theme.palette.filter(text => {
      ratio(text, seen.now.background) >= wanted
        and beside.all(other => can_tell(text, other.now.text))
    })

    for other in beside {
      if not can_tell(seen.was.text, other.was.text) or can_tell(seen.now.text, other.now.text) {
        continue
      }

      is_any_lost = true
      expect is_listed(losses, "text colors", seen.was.text, other.was.text)
      if is_pinned(seen, pins, theme) { continue }
      are_both_plain = is_nearly_plain(seen, theme)
        and is_nearly_plain(other, theme)
        and not is_pinned(other, pins, theme)
      if not are_both_plain and not has_own_color_of_theme(seen, theme) { expect free == [] }
    }
  }

  expect losses.any(line => line.contains("text colors")) == is_any_lost
  check_backgrounds(trial)
}

// Two backgrounds that differed and now look alike are reported, and no others are.
fn check_backgrounds(trial: Trial) {
  losses = trial.section("Lost distinctions")
  before = backgrounds_in(trial.original, trial.theme.before)
  after = backgrounds_in(trial.adapted, trial.theme.after)
  var changes = List<(Color, Color)>(), is_any_lost = false
  for at, was in before { changes.push_unique((was, after[at])) }
  for (was, now) in changes {
    for (other_was, other_now) in changes {
      if distance(was, other_was) < 0.025 or distance(now, other_now) >= 0.025 { continue }
      is_any_lost = true
      expect is_listed(losses, "backgrounds", was, other_was)
    }
  }

  expect losses.any(line => line.contains("backgrounds")) == is_any_lost
}

// Generated lists lean to small values, and seldom bring look-alikes together. So we use a seed.
test "distinctions are kept or reported, whatever look-alikes a palette has" (seed: u64) {
  var rng = random.new(seed)
  for _ in 0..20 {
    post = draw_spans(edit rng, 12).join(" ")
    theme = draw_theme(edit rng, 20)
    check_distinctions(post, theme, draw_contrast(edit rng))
  }
}

test "no text vanishes unlisted, at any contrast that can be asked for" (
  wanted: Contrast,
  seed: u64,
) {
  var rng = random.new(seed)
  for _ in 0..5 {
    post = draw_spans(edit rng, 12).join(" ")
    theme = draw_theme(edit rng, 3)

    // An address vanishes in a quotation that has the links' color.
    look = Look { ..theme.after, quote: draw(edit rng, [theme.after.quote, theme.after.link]) }
    trial = try_post(post, Palette(new_theme(theme.before, look, theme.palette), wanted))
    failures = trial.section("Contrast failures")
    for Seen { was, now } in trial.letters() {
      if distance(was.text, was.background) >= 0.025
          and distance(now.text, now.background) < 0.025 {
        expect failures.any(line => line.contains("{was.text} on {was.background} -> "))
      }
    }
  }
}

test "distinctions are kept or reported, for any two spans among plain text" {
  theme = theme_of(each(Scheme.all), close_colors[..12])
  spans = Place.all.flat_map(on => Words.all.map(words => span_of(on, words)))
  for first in spans {
    for second in spans { check_distinctions("x {first} {second}", theme, 4.5) }
  }
}

// Every two new backgrounds stand for some two that a reader could tell apart. What looks like the
// page or a quotation goes with that.
test "no distinction between backgrounds is made up" (seed: u64) {
  var rng = random.new(seed)
  for _ in 0..20 {
    base = draw(edit rng, [rgb(rng.below(0x1000000)), rgb(0xf0f0f0)])
    post = List
      .filled_by(
        rng.below(8),
        _ => "[highlight={draw_near(edit rng, base, 12)}]{draw(edit rng, Words.all).source}",
      )
      .join("")
    theme = draw_full_theme(edit rng)
    adapted = adapted_text(post, Palette(theme, 4.5))
    after = backgrounds_in("[quote][/quote]{adapted}", theme.after)
    var originals = Map<Color, List<Color>>()
    for at, was in backgrounds_in("[quote][/quote]{post}", theme.before) {
      originals.get_or_insert(after[at], []).push(was)
    }

    for now, group in originals {
      for other_now, others in originals {
        if now == other_now { continue }
        expect group.any(was => others.any(other => distance(was, other) >= 0.025))
      }
    }
  }
}

// No tag can reach code or an address, but one can reach the text that only resembles them.
test "text gets the same color beside illegible code or an address as beside words" (seed: u64) {
  after = Look {
    text: rgb(0x606060),
    background: rgb(0x000000),
    link: rgb(0x2020c0),
    quote: rgb(0x202020),
  }

  var rng = random.new(seed)
  for _ in 0..20 {
    (place, locked, words, base) = draw(edit rng, [
      ("", "[url]a[/url]", "[url=a]x", Look {}.link),
      ("[quote]", "[url]a[/url]", "[url=a]x", Look {}.link),
      ("[quote]", "[code]c[/code]", "x", Look {}.text),
    ])
    color = draw_near(edit rng, base, 3)
    if color == base { continue }
    accents = draw_coarse_colors(edit rng, 6)
    palette = Palette(new_theme(Look {}, after, accents), 4.5)
    post = "{place}[color={color}]x[/color]"
    by_words = try_post(post + words, palette).letters()[0].now
    by_locked = try_post(post + locked, palette).letters()[0].now
    if ratio(by_words.text, by_words.background) >= 4.5 { expect by_locked == by_words }
  }
}

fn is_pinned(seen: Seen, pins: [Pin], theme: Theme) -> Bool {
  pin_of(:text, seen.was.text, pins, theme.before)?.replacement == seen.now.text
}

// Whether this letter could meet the contrast on that background, or needn't.
fn could_go_on(was: Letter, ground: Color, theme: Theme, wanted: Contrast) -> Bool {
  if was.is_locked { return ratio(theme.after.link, ground) >= wanted }
  distance(was.text, was.background) < 0.025
    or theme.palette.any(text => ratio(text, ground) >= wanted)
}

// The post has one letter on each line.
fn check_pins(post: Str, theme: Theme, wanted: Contrast, pins: [Pin]) {
  trial = try_post(post, Palette(theme, wanted, Pins(pins)))
  unpinned = try_post(post, Palette(theme, wanted))
  (letters, without) = (trial.letters(), unpinned.letters())
  var misses = Map<Pin, Text>()
  for at, seen in letters {
    Seen { was, now } = seen
    expect theme.palette.has(now.text) and theme.palette.has(now.background)
    if ratio(without[at].now.text, without[at].now.background) >= wanted {
      expect ratio(now.text, now.background) >= wanted
    }

    if is_still_hidden(without[at]) and not was.is_locked { expect is_still_hidden(seen) }

    var used = List<(Pin, Color)>()
    if pin_of(:highlight, was.background, pins, theme.before) is some(pin) {
      gives_way = letters.any(other => {
        pin_of(:highlight, other.was.background, pins, theme.before) == pin
          and not could_go_on(other.was, pin.replacement, theme, wanted)
      })

      expect gives_way or now.background == pin.replacement
      used.push((pin, now.background))
    }

    if pin_of(:text, was.text, pins, theme.before) is some(pin) and not is_still_hidden(seen) {
      expect ratio(pin.replacement, now.background) < wanted or now.text == pin.replacement
      used.push((pin, now.text))
    }

    for (pin, color) in used.filter(each => each.1 != each.0.replacement) {
      _ = misses.get_or_insert(pin, "post:{at + 1}: {pin}: used {color} instead")
    }
  }

  expect trial.section("Pins that weren't followed") == misses.values()
  if not has_covered_color(post, pins, theme.before) { expect trial.adapted == unpinned.adapted }
}

// A tag's color counts even if it colors nothing, as a highlight around code doesn't.
fn has_covered_color(post: Str, pins: [Pin], look: Look) -> Bool {
  post.split('[').any(tag => {
    (name, some(rest)) = tag.cut_text("=#") else return false
    code = rest[..6].parse_digits(16) else panic("a value is in hex")
    pin_of(if name == "color" { :text } else { :highlight }, rgb(Int(code)), pins, look) is not none
  })
}

test "pins are followed or listed, and cost no text its contrast" (seed: u64) {
  var rng = random.new(seed)
  for _ in 0..10 {
    theme = draw_theme(edit rng, 12)
    (post, pins) = (draw_lines(edit rng), draw_pins(edit rng, theme))
    wanted = draw_contrast(edit rng)
    check_pins(post, theme, wanted, pins)
    check_distinctions(post, theme, wanted, pins)
  }
}

test "the rules hold for any nesting, whatever is pinned" (seed: u64) {
  var rng = random.new(seed)
  for _ in 0..10 {
    count = 4 + rng.below(6)
    colors = draw_coarse_colors(edit rng, count)
    theme = theme_from(colors)
    post = draw_post(edit rng, 16, token_sources)
    check_rules(post, theme, draw_contrast(edit rng), draw_pins(edit rng, theme))
  }
}

// Each post is given as the original colors that it has in this role, with their replacements.
fn color_lines_of(role: Role, posts: [List<(Color, Color)>]) -> List<Text> {
  swaps = Set.of(posts.flat_map(post => post)).keys()
  Set.of(swaps.map(swap => swap.0))
    .map(was => (posts.count(post => post.any(swap => swap.0 == was)), was))
    .sorted_by(((count, was)) => (-count, "{was}"))
    .map(((count, was)) => {
      replacements = swaps
        .filter(swap => swap.0 == was)
        .map(swap => (-posts.count(post => post.has(swap)), "{swap.1}"))
        .sorted()
        .map(each => "{each.1} ({-each.0})")
      "{role.name} {was} in {count} post{if count == 1 { "" } else { "s" }}: {replacements.join(", ")}"
    })
}

test "the list of colors counts what a reader sees in each post" (seed: u64) {
  var rng = random.new(seed)
  theme = draw_full_theme(edit rng)
  palette = Palette(theme, 4.5, Pins(draw_pins(edit rng, theme)))
  posts = List.filled_by(rng.below(8), _ => draw_lines(edit rng))
  job = Job { palette, lists_colors: true }
  var report = Report(job)
  for post in posts { _ = adapt_into(edit report, post, job) }

  visible =
    posts.map(post => try_post(post, palette).letters().filter(seen => not is_still_hidden(seen)))
  text = visible.map(post => post.map(seen => (seen.was.text, seen.now.text)))
  highlights = visible.map(post => {
    post
      .map(seen => (seen.was.background, seen.now.background))
      .filter(swap => swap.0 != theme.before.background and swap.0 != theme.before.quote)
  })

  expect report.color_lines()
    == color_lines_of(:text, text) + color_lines_of(:highlight, highlights)
}

fn check_failing_addresses(post: Str, theme: Theme, wanted: Contrast, pins: [Pin]) {
  palette = Palette(theme, wanted, Pins(pins))
  letters = try_post(post, palette).letters()
  others = List
    .filled_by(letters.size, at => at)
    .filter(
      at => not has_locked_colors(letters[at].was, letters) and not is_still_hidden(letters[at])
    )

  // Other text is legible, or else has the most contrast that it can.
  for now in others.map(at => letters[at].now) {
    most = theme.palette.map(text => ratio(text, now.background)).max() else panic("a palette")
    expect ratio(now.text, now.background) >= min(wanted, most)
  }

  link = theme.after.link
  if theme.palette.any(ground => ratio(link, ground) >= wanted) { return }

  // None of it fails that wouldn't with hidden words in place of each address.
  without = try_post(with_addresses_hidden(post, theme.before), palette).letters()
  for at in others {
    if ratio(without[at].now.text, without[at].now.background) >= wanted {
      expect ratio(letters[at].now.text, letters[at].now.background) >= wanted
    }
  }

  // A highlight gives its address the most, unless it only stands for the page or a quotation.
  for address in letters.filter(each => each.was.letter == 'a') {
    ground = address.was.background
    if [theme.before.background, theme.before.quote].any(each => distance(each, ground) < 0.025) {
      continue
    }

    suitable = theme.palette.filter(each => theme.palette.any(text => ratio(text, each) >= wanted))
    has_others = others.any(at => letters[at].was.background == ground)
    choices = if has_others and not suitable.is_empty() { suitable } else { theme.palette }
    expect choices.has(address.now.background)
    expect choices.all(each => ratio(link, each) <= ratio(link, address.now.background))
  }
}

// The post has one letter on each line.
fn with_addresses_hidden(post: Str, look: Look) -> Text {
  post.lines()
    .map(line => {
      ground = read_post(line, look).letters[0].background
      line.replace("[url]a[/url]", "[color={ground}]x[/color]")
    })
    .join("\n")
}

test "an address that has to fail gets what it can, and costs other text nothing" (seed: u64) {
  words: List<Words> = [:address, :address, :link, :code, :plain, :dark_gray, :blue, :red, :white]
  var rng = random.new(seed)
  for _ in 0..20 {
    colors = List.filled_by(4 + rng.below(5), _ => rgb(rng.below(0x1000000)))
    theme = theme_from(colors)
    post = draw_spans(edit rng, 8, words).join("\n")
    pins = draw_pins_or_none(edit rng, theme)
    check_failing_addresses(post, theme, draw_contrast(edit rng), pins)
  }
}

data Opened { name: Text, stays: Bool }

// Takes a post that was adapted without the option, and returns what's left and how many tags went.
fn without_plain(post: Str, look: Look) -> (Text, Int) {
  var open = List<Opened>(), left = post.cut('[').0 + "", count = 0
  for part in post.split('[').list()[1..] {
    (tag, some(text)) = part.cut(']') else panic("a tag ends")
    name = tag.cut('=').0
    var stays = true
    if name is "color" | "url" | "quote" {
      stays = tag != "color={look.text}"
        or open.any(each => each.name == "url" or (each.name == "color" and each.stays))
      open.push(Opened { name, stays })
      if not stays { count += 1 }
    } else if open.find_last_where(each => "/{each.name}" == name) is some(at) {
      stays = open[at].stays
      if name == "/quote" { open.truncate(at) } else { _ = open.remove(at) }
    }

    left += if stays { "[{tag}]{text}" } else { text }
  }

  (left, count)
}

fn check_dropping(post: Str, palette: Palette) {
  look = palette.theme.after
  kept = Trial(post, Job { palette, lists_colors: true })
  dropped = Trial(post, Job { palette, lists_colors: true, drops_plain: true })
  expect (dropped.adapted, dropped.dropped_count) == without_plain(kept.adapted, look)
  expect read_post(dropped.adapted, look) == read_post(kept.adapted, look)

  summary = kept.report.summary()
  line = "Plain color tags dropped: {dropped.dropped_count}\n"
  expect dropped.report.full_text() == kept.report.full_text().replace(summary, summary + line)
  expect dropped.report.color_lines() == kept.report.color_lines()
}

test "just the plain tags are dropped and no color changes, with any nesting and pins" (seed: u64) {
  sources = token_sources
    + ["[color=#333333]", "[color=#000000]", "[color=#000000]", "[/color]", "[/color]"]
  var rng = random.new(seed)
  for _ in 0..20 {
    theme = draw_theme(edit rng, 8)
    pins = draw_pins_or_none(edit rng, theme)
    post = draw_post(edit rng, 20, sources, ["", "x"])
    check_dropping(post, Palette(theme, draw_contrast(edit rng), Pins(pins)))
  }
}

test "just the plain tags are dropped, in every order of five tags that nest" {
  palette = Palette(theme_of(:nord, [0xff9c9c]), 4.5)
  tokens: List<Token> = [:black, :red, :end_color, :link, :end_link, :quote, :end_quote]
  var posts: List<Text> = [""]
  for _ in 0..5 {
    posts = posts.flat_map(post => tokens.map(token => "{post}{token.source}x"))
  }

  for post in posts { check_dropping(post, palette) }
}
