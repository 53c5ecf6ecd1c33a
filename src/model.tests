// Checks the rules on generated posts and themes. Both the original and the adapted post are read
// by a slow, plain reader that shares nothing with the program's.
import ./adapt { adapt }
import ./color { Color, Contrast, rgb }
import ./inks { Palette }
import ./report { Report }
import ./theme { Look, Theme, new_theme }

table Token     | source: Str {
  word          | "x"
  space         | " \n"
  bold          | "[b]"
  red           | "[color=#ff0000]"
  maroon        | "[color=#800000]"
  black         | "[color=#000000]"
  white         | "[color=#ffffff]"
  blue          | "[color=#0000ee]"
  end_color     | "[/color]"
  on_yellow     | "[highlight=#ffff00]"
  on_black      | "[highlight=#000000]"
  on_white      | "[highlight=#ffffff]"
  on_gray       | "[highlight=#eeeeee]"
  end_highlight | "[/highlight]"
  link          | "[url=a]"
  end_link      | "[/url]"
  address       | "[url]a[/url]"
  quote         | "[quote]"
  end_quote     | "[/quote]"
  code          | "[code]c[/code]"
}

// With three levels, two colors are either the same or plainly different.
table Level | value: u8 {
  dark      | 0x20
  middle    | 0x90
  light     | 0xf8
}

type Coarse = [Level; 3]

fn color_of(levels: Coarse) -> Color {
  Color { red: levels[0].value, green: levels[1].value, blue: levels[2].value }
}

table Wanted | ratio: Contrast {
  any        | 1.0
  large_text | 3.0
  usual      | 4.5
  strict     | 7.0
  most       | 21.0
}

data Letter { letter: Char, text: Color, background: Color, is_locked: Bool }
data Open { name: Text, color: Color }

// `skeleton` is the post without its color tags and its highlights' values.
data Reading { letters: List<Letter>, skeleton: Text }

fn read_post(post: Str, look: Look) -> Reading {
  var open = List<Open>(), letters = List<Letter>(), skeleton = "", rest = post
  while rest.char_list().first() is some(letter) {
    if letter != '[' {
      text = open.last_where(tag => tag.name is "color" | "url")?.color else look.text
      background =
        open.last_where(tag => tag.name is "highlight" | "quote")?.color else look.background
      if letter == 'x' {
        letters.push(Letter { letter, text, background, is_locked: false })
      }

      if letter == 'a' {
        letters.push(Letter { letter, text: look.link, background, is_locked: true })
      }

      if letter == 'c' {
        letters.push(Letter { letter, text: look.text, background: look.quote, is_locked: true })
      }

      skeleton.push_char(letter)
      rest = rest[1..]
      continue
    }

    (tag, after) = rest[1..].cut(']')
    rest = after else panic("a tag ends")
    (name, value) = tag.cut('=')
    if name is not "color" | "/color" {
      skeleton += "[{if name == "highlight" { name } else { tag }}]"
    }

    if name is "color" | "highlight" {
      code = (value else "").trim_prefix("#").parse_digits(16) else panic("a value is in hex")
      open.push(Open { name, color: rgb(Int(code)) })
    } else if name is "url" | "quote" {
      open.push(Open { name, color: if name == "url" { look.link } else { look.quote } })
    } else if open.find_last_where(each => "/{each.name}" == name) is some(at) {
      if name == "/quote" { open.truncate(at) } else { _ = open.remove(at) }
    }
  }

  Reading { letters, skeleton }
}

fn light(channel: u8) -> F64 {
  level = F64(channel) / 255.0
  if level <= 0.04045 { level / 12.92 } else { ((level + 0.055) / 1.055).pow(2.4) }
}

fn ratio(first: Color, second: Color) -> F64 {
  a = 0.2126 * light(first.red) + 0.7152 * light(first.green) + 0.0722 * light(first.blue)
  b = 0.2126 * light(second.red) + 0.7152 * light(second.green) + 0.0722 * light(second.blue)
  (max(a, b) + 0.05) / (min(a, b) + 0.05)
}

fn section(report: Str, title: Str) -> List<Text> {
  body = report.cut_text("## {title}\n").1 else return []
  body.cut_text("\n## ").0.lines().map(line => Text(line))
}

fn check_rules(post: Str, theme: Theme, wanted: Contrast) {
  palette = Palette(theme, wanted)
  adapted = adapt(post, palette)
  var report = Report(wanted)
  report.add_post("post", adapted, palette)
  failures = section(report.full_text(), "Contrast failures")
  losses = section(report.full_text(), "Lost distinctions")
  before = read_post(post, theme.before)
  after = read_post(adapted.post.utf8_lossy(), theme.after)
  expect after.skeleton == before.skeleton

  for at, was in before.letters {
    now = after.letters[at]
    expect theme.palette.has(now.text) and theme.palette.has(now.background)
    is_locked = before.letters.any(each => each.is_locked and is_same_pair(each, was))
    is_hidden = was.text == was.background and not is_locked
    if is_hidden { expect now.text == now.background }
    if not is_hidden and ratio(now.text, now.background) < wanted {
      change = "{was.text} on {was.background} -> {now.text} on {now.background}"
      expect failures.any(line => line.contains(change))
      expect is_locked or theme.palette.all(text => ratio(text, now.background) < wanted)
    }

    for other_at, other_was in before.letters {
      other_now = after.letters[other_at]
      if is_same_pair(was, other_was) { expect is_same_pair(now, other_now) }
      if now.background != other_now.background { continue }
      if was.background != other_was.background {
        expect is_listed(losses, "backgrounds", was.background, other_was.background)
      }

      is_shown = was.text != was.background and other_was.text != other_was.background
      if is_shown and was.text != other_was.text and now.text == other_now.text {
        expect is_listed(losses, "text colors", was.text, other_was.text)
      }
    }
  }
}

fn is_same_pair(a: Letter, b: Letter) -> Bool { a.text == b.text and a.background == b.background }

fn is_listed(losses: [Text], what: Str, first: Color, second: Color) -> Bool {
  losses.any(line => {
    originals = line.cut_text(" -> ").0
    originals.contains(what) and originals.contains("{first}") and originals.contains("{second}")
  })
}

test "the rules hold for any nesting and any theme" (
  tokens: List<(Token, Bool)>,
  roles: [Coarse; 4],
  accents: List<Coarse>,
  wanted: Wanted,
) {
  after = Look {
    text: color_of(roles[0]),
    background: color_of(roles[1]),
    link: color_of(roles[2]),
    quote: color_of(roles[3]),
  }

  post =
    tokens.map(((token, has_word)) => "{token.source}{if has_word { "x" } else { "" }}").join("")
  check_rules(post, new_theme(Look {}, after, accents.map(color_of)), wanted.ratio)
}

test "the rules hold for every nesting of three tags, on a dark theme" {
  after = Look {
    text: rgb(0xeeeeee),
    background: rgb(0x181818),
    link: rgb(0x80c0ff),
    quote: rgb(0x303030),
  }

  theme = new_theme(Look {}, after, [rgb(0xff8080), rgb(0xffff80)])
  for a in Token.all {
    for b in Token.all {
      for c in Token.all { check_rules("{a.source}x{b.source}x{c.source}x", theme, 4.5) }
    }
  }
}
