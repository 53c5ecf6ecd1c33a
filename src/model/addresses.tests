// Code or an address that has to fail gets what it can, and costs other text nothing.
import random
import ../color { Contrast, rgb }
import ../palette { Palette }
import ../pins { Pin, Pins }
import ../samples { draw }
import ../theme { Look, Theme, new_theme }
import ./draws {
  Words, draw_coarse_colors, draw_contrast, draw_near, draw_pins_or_none, draw_spans, theme_from,
}
import ./measures { distance, ratio }
import ./reader { has_locked_colors, is_still_hidden, read_post }
import ./trial { try_post }

// No tag can reach code or an address, but one can reach the text that only resembles them.
test "text gets the same color beside illegible code or an address as beside words" (seed: u64) {
  after = Look {
    text: rgb(0x606060),
    background: rgb(0x000000),
    link: rgb(0x2020c0),
    quote: rgb(0x202020),
  }

  var rng = random.new(seed)
  for _ in 0..20 {
    (place, locked, words, base) = draw(edit rng, [
      ("", "[url]a[/url]", "[url=a]x", Look {}.link),
      ("[quote]", "[url]a[/url]", "[url=a]x", Look {}.link),
      ("[quote]", "[code]c[/code]", "x", Look {}.text),
    ])
    color = draw_near(edit rng, base, 3)
    if color == base { continue }
    accents = draw_coarse_colors(edit rng, 6)
    palette = Palette(new_theme(Look {}, after, accents), 4.5)
    post = "{place}[color={color}]x[/color]"
    by_words = try_post(post + words, palette).letters()[0].now
    by_locked = try_post(post + locked, palette).letters()[0].now
    if ratio(by_words.text, by_words.background) >= 4.5 { expect by_locked == by_words }
  }
}

fn check_failing_addresses(post: Str, theme: Theme, wanted: Contrast, pins: [Pin]) {
  palette = Palette(theme, wanted, Pins(pins))
  letters = try_post(post, palette).letters()
  others = List
    .filled_by(letters.size, at => at)
    .filter(
      at => not has_locked_colors(letters[at].was, letters) and not is_still_hidden(letters[at])
    )

  // Other text is legible, or else has the most contrast that it can.
  for now in others.map(at => letters[at].now) {
    most = theme.palette.map(text => ratio(text, now.background)).max() else panic("a palette")
    expect ratio(now.text, now.background) >= min(wanted, most)
  }

  link = theme.after.link
  if theme.palette.any(ground => ratio(link, ground) >= wanted) { return }

  // None of it fails that wouldn't with hidden words in place of each address.
  without = try_post(with_addresses_hidden(post, theme.before), palette).letters()
  for at in others {
    if ratio(without[at].now.text, without[at].now.background) >= wanted {
      expect ratio(letters[at].now.text, letters[at].now.background) >= wanted
    }
  }

  // A highlight gives its address the most, unless it only stands for the page or a quotation.
  for address in letters.filter(each => each.was.letter == 'a') {
    ground = address.was.background
    if [theme.before.background, theme.before.quote].any(each => distance(each, ground) < 0.025) {
      continue
    }

    suitable = theme.palette.filter(each => theme.palette.any(text => ratio(text, each) >= wanted))
    has_others = others.any(at => letters[at].was.background == ground)
    choices = if has_others and not suitable.is_empty() { suitable } else { theme.palette }
    expect choices.has(address.now.background)
    expect choices.all(each => ratio(link, each) <= ratio(link, address.now.background))
  }
}

// The post has one letter on each line.
fn with_addresses_hidden(post: Str, look: Look) -> Text {
  post.lines()
    .map(line => {
      ground = read_post(line, look).letters[0].background
      line.replace("[url]a[/url]", "[color={ground}]x[/color]")
    })
    .join("\n")
}

test "an address that has to fail gets what it can, and costs other text nothing" (seed: u64) {
  words: List<Words> = [:address, :address, :link, :code, :plain, :dark_gray, :blue, :red, :white]
  var rng = random.new(seed)
  for _ in 0..20 {
    colors = List.filled_by(4 + rng.below(5), _ => rgb(rng.below(0x1000000)))
    theme = theme_from(colors)
    post = draw_spans(edit rng, 8, words).join("\n")
    pins = draw_pins_or_none(edit rng, theme)
    check_failing_addresses(post, theme, draw_contrast(edit rng), pins)
  }
}
