// With --drop-plain, just the plain tags go, and nothing else changes.
import random
import ../job { Job }
import ../palette { Palette }
import ../pins { Pins }
import ../theme { Look }
import ./draws {
  Token, draw_contrast, draw_pins_or_none, draw_post, draw_theme, theme_of, token_sources,
}
import ./reader { read_post }
import ./trial { Trial }

data Opened { name: Text, stays: Bool }

// Takes a post that was adapted without the option, and returns what's left and how many tags went.
fn without_plain(post: Str, look: Look) -> (Text, Int) {
  var open = List<Opened>(), left = post.cut('[').0 + "", count = 0
  for part in post.split('[').list()[1..] {
    (tag, some(text)) = part.cut(']') else panic("a tag ends")
    name = tag.cut('=').0
    var stays = true
    if name is "color" | "url" | "quote" {
      stays = tag != "color={look.text}"
        or open.any(each => each.name == "url" or (each.name == "color" and each.stays))
      open.push(Opened { name, stays })
      if not stays { count += 1 }
    } else if open.find_last_where(each => "/{each.name}" == name) is some(at) {
      stays = open[at].stays
      if name == "/quote" { open.truncate(at) } else { _ = open.remove(at) }
    }

    left += if stays { "[{tag}]{text}" } else { text }
  }

  (left, count)
}

fn check_dropping(post: Str, palette: Palette) {
  look = palette.theme.after
  kept = Trial(post, Job { palette, lists_colors: true })
  dropped = Trial(post, Job { palette, lists_colors: true, drops_plain: true })
  expect (dropped.adapted, dropped.dropped_count) == without_plain(kept.adapted, look)
  expect read_post(dropped.adapted, look) == read_post(kept.adapted, look)

  summary = kept.report.summary()
  line = "Plain color tags dropped: {dropped.dropped_count}\n"
  expect dropped.report.full_text() == kept.report.full_text().replace(summary, summary + line)
  expect dropped.report.color_lines() == kept.report.color_lines()
}

test "just the plain tags are dropped and no color changes, with any nesting and pins" (seed: u64) {
  sources = token_sources
    + ["[color=#333333]", "[color=#000000]", "[color=#000000]", "[/color]", "[/color]"]
  var rng = random.new(seed)
  for _ in 0..20 {
    theme = draw_theme(edit rng, 8)
    pins = draw_pins_or_none(edit rng, theme)
    post = draw_post(edit rng, 20, sources, ["", "x"])
    check_dropping(post, Palette(theme, draw_contrast(edit rng), Pins(pins)))
  }
}

test "just the plain tags are dropped, in every order of five tags that nest" {
  palette = Palette(theme_of(:nord, [0xff9c9c]), 4.5)
  tokens: List<Token> = [:black, :red, :end_color, :link, :end_link, :quote, :end_quote]
  var posts: List<Text> = [""]
  for _ in 0..5 {
    posts = posts.flat_map(post => tokens.map(token => "{post}{token.source}x"))
  }

  for post in posts { check_dropping(post, palette) }
}
