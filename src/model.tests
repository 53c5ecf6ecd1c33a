// Checks the rules on generated posts and themes. Both the original and the adapted post are read
// by a slow, plain reader that shares nothing with the program's.
import random
import ./color { Color, Contrast, rgb }
import ./job { Job }
import ./likeness { Role }
import ./model/distinctions { check_distinctions }
import ./model/draws {
  Token, Words, draw_coarse_colors, draw_contrast, draw_full_theme, draw_lines, draw_near,
  draw_pins, draw_pins_or_none, draw_post, draw_spans, draw_theme, theme_from, theme_of,
  token_sources,
}
import ./model/measures { distance, pin_of, ratio }
import ./model/reader { Letter, Seen, has_locked_colors, is_still_hidden, read_post }
import ./model/trial { Trial, adapt_into, try_post }
import ./palette { Palette }
import ./pins { Pin, Pins }
import ./report { Report }
import ./samples { draw }
import ./theme { Look, Theme, new_theme }

// No tag can reach code or an address, but one can reach the text that only resembles them.
test "text gets the same color beside illegible code or an address as beside words" (seed: u64) {
  after = Look {
    text: rgb(0x606060),
    background: rgb(0x000000),
    link: rgb(0x2020c0),
    quote: rgb(0x202020),
  }

  var rng = random.new(seed)
  for _ in 0..20 {
    (place, locked, words, base) = draw(edit rng, [
      ("", "[url]a[/url]", "[url=a]x", Look {}.link),
      ("[quote]", "[url]a[/url]", "[url=a]x", Look {}.link),
      ("[quote]", "[code]c[/code]", "x", Look {}.text),
    ])
    color = draw_near(edit rng, base, 3)
    if color == base { continue }
    accents = draw_coarse_colors(edit rng, 6)
    palette = Palette(new_theme(Look {}, after, accents), 4.5)
    post = "{place}[color={color}]x[/color]"
    by_words = try_post(post + words, palette).letters()[0].now
    by_locked = try_post(post + locked, palette).letters()[0].now
    if ratio(by_words.text, by_words.background) >= 4.5 { expect by_locked == by_words }
  }
}

// Whether this letter could meet the contrast on that background, or needn't.
fn could_go_on(was: Letter, ground: Color, theme: Theme, wanted: Contrast) -> Bool {
  if was.is_locked { return ratio(theme.after.link, ground) >= wanted }
  distance(was.text, was.background) < 0.025
    or theme.palette.any(text => ratio(text, ground) >= wanted)
}

// The post has one letter on each line.
fn check_pins(post: Str, theme: Theme, wanted: Contrast, pins: [Pin]) {
  trial = try_post(post, Palette(theme, wanted, Pins(pins)))
  unpinned = try_post(post, Palette(theme, wanted))
  (letters, without) = (trial.letters(), unpinned.letters())
  var misses = Map<Pin, Text>()
  for at, seen in letters {
    Seen { was, now } = seen
    expect theme.palette.has(now.text) and theme.palette.has(now.background)
    if ratio(without[at].now.text, without[at].now.background) >= wanted {
      expect ratio(now.text, now.background) >= wanted
    }

    if is_still_hidden(without[at]) and not was.is_locked { expect is_still_hidden(seen) }

    var used = List<(Pin, Color)>()
    if pin_of(:highlight, was.background, pins, theme.before) is some(pin) {
      gives_way = letters.any(other => {
        pin_of(:highlight, other.was.background, pins, theme.before) == pin
          and not could_go_on(other.was, pin.replacement, theme, wanted)
      })

      expect gives_way or now.background == pin.replacement
      used.push((pin, now.background))
    }

    if pin_of(:text, was.text, pins, theme.before) is some(pin) and not is_still_hidden(seen) {
      expect ratio(pin.replacement, now.background) < wanted or now.text == pin.replacement
      used.push((pin, now.text))
    }

    for (pin, color) in used.filter(each => each.1 != each.0.replacement) {
      _ = misses.get_or_insert(pin, "post:{at + 1}: {pin}: used {color} instead")
    }
  }

  expect trial.section("Pins that weren't followed") == misses.values()
  if not has_covered_color(post, pins, theme.before) { expect trial.adapted == unpinned.adapted }
}

// A tag's color counts even if it colors nothing, as a highlight around code doesn't.
fn has_covered_color(post: Str, pins: [Pin], look: Look) -> Bool {
  post.split('[').any(tag => {
    (name, some(rest)) = tag.cut_text("=#") else return false
    code = rest[..6].parse_digits(16) else panic("a value is in hex")
    pin_of(if name == "color" { :text } else { :highlight }, rgb(Int(code)), pins, look) is not none
  })
}

test "pins are followed or listed, and cost no text its contrast" (seed: u64) {
  var rng = random.new(seed)
  for _ in 0..10 {
    theme = draw_theme(edit rng, 12)
    (post, pins) = (draw_lines(edit rng), draw_pins(edit rng, theme))
    wanted = draw_contrast(edit rng)
    check_pins(post, theme, wanted, pins)
    check_distinctions(post, theme, wanted, pins)
  }
}

// Each post is given as the original colors that it has in this role, with their replacements.
fn color_lines_of(role: Role, posts: [List<(Color, Color)>]) -> List<Text> {
  swaps = Set.of(posts.flat_map(post => post)).keys()
  Set.of(swaps.map(swap => swap.0))
    .map(was => (posts.count(post => post.any(swap => swap.0 == was)), was))
    .sorted_by(((count, was)) => (-count, "{was}"))
    .map(((count, was)) => {
      replacements = swaps
        .filter(swap => swap.0 == was)
        .map(swap => (-posts.count(post => post.has(swap)), "{swap.1}"))
        .sorted()
        .map(each => "{each.1} ({-each.0})")
      "{role.name} {was} in {count} post{if count == 1 { "" } else { "s" }}: {replacements.join(", ")}"
    })
}

test "the list of colors counts what a reader sees in each post" (seed: u64) {
  var rng = random.new(seed)
  theme = draw_full_theme(edit rng)
  palette = Palette(theme, 4.5, Pins(draw_pins(edit rng, theme)))
  posts = List.filled_by(rng.below(8), _ => draw_lines(edit rng))
  job = Job { palette, lists_colors: true }
  var report = Report(job)
  for post in posts { _ = adapt_into(edit report, post, job) }

  visible =
    posts.map(post => try_post(post, palette).letters().filter(seen => not is_still_hidden(seen)))
  text = visible.map(post => post.map(seen => (seen.was.text, seen.now.text)))
  highlights = visible.map(post => {
    post
      .map(seen => (seen.was.background, seen.now.background))
      .filter(swap => swap.0 != theme.before.background and swap.0 != theme.before.quote)
  })

  expect report.color_lines()
    == color_lines_of(:text, text) + color_lines_of(:highlight, highlights)
}

fn check_failing_addresses(post: Str, theme: Theme, wanted: Contrast, pins: [Pin]) {
  palette = Palette(theme, wanted, Pins(pins))
  letters = try_post(post, palette).letters()
  others = List
    .filled_by(letters.size, at => at)
    .filter(
      at => not has_locked_colors(letters[at].was, letters) and not is_still_hidden(letters[at])
    )

  // Other text is legible, or else has the most contrast that it can.
  for now in others.map(at => letters[at].now) {
    most = theme.palette.map(text => ratio(text, now.background)).max() else panic("a palette")
    expect ratio(now.text, now.background) >= min(wanted, most)
  }

  link = theme.after.link
  if theme.palette.any(ground => ratio(link, ground) >= wanted) { return }

  // None of it fails that wouldn't with hidden words in place of each address.
  without = try_post(with_addresses_hidden(post, theme.before), palette).letters()
  for at in others {
    if ratio(without[at].now.text, without[at].now.background) >= wanted {
      expect ratio(letters[at].now.text, letters[at].now.background) >= wanted
    }
  }

  // A highlight gives its address the most, unless it only stands for the page or a quotation.
  for address in letters.filter(each => each.was.letter == 'a') {
    ground = address.was.background
    if [theme.before.background, theme.before.quote].any(each => distance(each, ground) < 0.025) {
      continue
    }

    suitable = theme.palette.filter(each => theme.palette.any(text => ratio(text, each) >= wanted))
    has_others = others.any(at => letters[at].was.background == ground)
    choices = if has_others and not suitable.is_empty() { suitable } else { theme.palette }
    expect choices.has(address.now.background)
    expect choices.all(each => ratio(link, each) <= ratio(link, address.now.background))
  }
}

// The post has one letter on each line.
fn with_addresses_hidden(post: Str, look: Look) -> Text {
  post.lines()
    .map(line => {
      ground = read_post(line, look).letters[0].background
      line.replace("[url]a[/url]", "[color={ground}]x[/color]")
    })
    .join("\n")
}

test "an address that has to fail gets what it can, and costs other text nothing" (seed: u64) {
  words: List<Words> = [:address, :address, :link, :code, :plain, :dark_gray, :blue, :red, :white]
  var rng = random.new(seed)
  for _ in 0..20 {
    colors = List.filled_by(4 + rng.below(5), _ => rgb(rng.below(0x1000000)))
    theme = theme_from(colors)
    post = draw_spans(edit rng, 8, words).join("\n")
    pins = draw_pins_or_none(edit rng, theme)
    check_failing_addresses(post, theme, draw_contrast(edit rng), pins)
  }
}

data Opened { name: Text, stays: Bool }

// Takes a post that was adapted without the option, and returns what's left and how many tags went.
fn without_plain(post: Str, look: Look) -> (Text, Int) {
  var open = List<Opened>(), left = post.cut('[').0 + "", count = 0
  for part in post.split('[').list()[1..] {
    (tag, some(text)) = part.cut(']') else panic("a tag ends")
    name = tag.cut('=').0
    var stays = true
    if name is "color" | "url" | "quote" {
      stays = tag != "color={look.text}"
        or open.any(each => each.name == "url" or (each.name == "color" and each.stays))
      open.push(Opened { name, stays })
      if not stays { count += 1 }
    } else if open.find_last_where(each => "/{each.name}" == name) is some(at) {
      stays = open[at].stays
      if name == "/quote" { open.truncate(at) } else { _ = open.remove(at) }
    }

    left += if stays { "[{tag}]{text}" } else { text }
  }

  (left, count)
}

fn check_dropping(post: Str, palette: Palette) {
  look = palette.theme.after
  kept = Trial(post, Job { palette, lists_colors: true })
  dropped = Trial(post, Job { palette, lists_colors: true, drops_plain: true })
  expect (dropped.adapted, dropped.dropped_count) == without_plain(kept.adapted, look)
  expect read_post(dropped.adapted, look) == read_post(kept.adapted, look)

  summary = kept.report.summary()
  line = "Plain color tags dropped: {dropped.dropped_count}\n"
  expect dropped.report.full_text() == kept.report.full_text().replace(summary, summary + line)
  expect dropped.report.color_lines() == kept.report.color_lines()
}

test "just the plain tags are dropped and no color changes, with any nesting and pins" (seed: u64) {
  sources = token_sources
    + ["[color=#333333]", "[color=#000000]", "[color=#000000]", "[/color]", "[/color]"]
  var rng = random.new(seed)
  for _ in 0..20 {
    theme = draw_theme(edit rng, 8)
    pins = draw_pins_or_none(edit rng, theme)
    post = draw_post(edit rng, 20, sources, ["", "x"])
    check_dropping(post, Palette(theme, draw_contrast(edit rng), Pins(pins)))
  }
}

test "just the plain tags are dropped, in every order of five tags that nest" {
  palette = Palette(theme_of(:nord, [0xff9c9c]), 4.5)
  tokens: List<Token> = [:black, :red, :end_color, :link, :end_link, :quote, :end_quote]
  var posts: List<Text> = [""]
  for _ in 0..5 {
    posts = posts.flat_map(post => tokens.map(token => "{post}{token.source}x"))
  }

  for post in posts { check_dropping(post, palette) }
}
