import random
import ./bbcode { split_finely }
import ./color { Color, rgb }
import ./likeness { Role }
import ./pins { Pin, Pins }
import ./samples { dark_theme, draw, green, red, yellow }
import ./theme { Look, new_theme }

fn adapted(post: [u8]) -> List<u8> {
  adapt(post, Palette(dark_theme([red, green, yellow]), 4.5)).post
}

fn adapted_text(post: Str) -> Text { adapted(post).utf8_lossy() }

test "a post with no colors is unchanged" {
  post = each("", " \n", "a [b]b[/b]\r\n[quote=Ann][url]c[/url][/quote][code][color=red]d[/code]")
  expect adapted_text(post) == post
}

test "only the value of a tag changes" {
  expect adapted_text(`[COLOR="DarkRed"] a [/COLOR]`) == `[COLOR="#ff8080"] a [/COLOR]`
}

test "a post can be in an old encoding" {
  expect adapted(concat(["[color=red]caf", [0xe9]])) == concat(["[color=#ff8080]caf", [0xe9]])
}

test "plain words on a light highlight get a tag" {
  expect adapted_text("[highlight] a [b]b[/b][/highlight]")
    == "[highlight=#ffff80] [color=#181818]a[/color] [b][color=#181818]b[/color][/b][/highlight]"
}

test "a tag that reaches across two backgrounds suits its own" {
  expect adapted_text("[color=black][bg=yellow]a[/bg]b[/color]")
    == "[color=#eeeeee][bg=#ffff80][color=#181818]a[/color][/bg]b[/color]"
  expect adapted_text("[color=red][bg=yellow]a[/bg]b[/color]")
    == "[color=#ff8080][bg=#303030]a[/bg]b[/color]"
}

test "a tag whose text is all on a highlight suits that" {
  expect adapted_text("[color=black][bg=yellow]a[/bg][/color]")
    == "[color=#181818][bg=#ffff80]a[/bg][/color]"
}

test "a tag that colors no text still gets a color of the theme" {
  expect adapted_text("[color=green][/color][bg=maroon] [/bg]")
    == "[color=#80e080][/color][bg=#ff8080] [/bg]"
}

test "highlights that hold only spaces stay apart, as in a key to a chart" {
  expect adapted_text("[bg=red]  [/bg] broken [bg=maroon]  [/bg] dead").count("#ff8080") == 1
  expect not adapted_text("a [bg=#ddd]  [/bg] b").contains("#181818")
}

test "no tag is put into a link's address" {
  expect adapted_text("[highlight=yellow]a[url='/?q[b]=1']b[/url]").contains("[url='/?q[b]=1']")
}

test "a picture or an address that's never closed doesn't last to the end of a later one" {
  (first, later) = each(("[img]", "[img]a.png[/img]"), ("[url]", "[url=a]b[/url]"))
  expect adapted_text("Use {first} for [color=maroon]this[/color]: {later}")
    == "Use {first} for [color=#ff8080]this[/color]: {later}"
}

test "no tag is put into a forum's own tag whose text has brackets" {
  expect adapted_text("[highlight=yellow][icode]argv[0][/icode]")
    == "[highlight=#ffff80][color=#181818][icode]argv[0][/icode][/color]"
}

test "a value that isn't a color is left alone" {
  expect adapted_text("[color=NAME]a[/color]") == "[color=NAME]a[/color]"
}

test "a tag is listed if it's closed anywhere in the address that it opens in" {
  (post, value) = each(
    ("[url][color=navy]a[email]b[/colour][/email][/url]", "navy"),
    ("[url][color=navy]a[color=red]b[/color][/url][/color]", "red"),
    ("[url][bg=navy]=a[color=red]b[/highlight][/url]", "navy"),
    ("[url]?f[color]=red[/color][/url]", ""),
    ("[url][color=navy]a[Color Black][/color][/url]", "navy"),
  )
  expect adapt(post, Palette(dark_theme([]), 4.5)).unread
    == [Unread { line: 1, value: value.bytes }]
}

// These are the places where the rules for a key differ in what they take for one.
test "a tag before an equals sign gives way as a key does, by how it's spelled" {
  (address, line, value) = each(
    ("[color navy]a[color]=[/color]", 1, "navy"),
    ("[color navy]a[color ]=[/color]", 1, ""),
    ("[color=navy]a[color=]=[/color]", 1, "navy"),
    ("[color=navy]a[color=red]=[/color]", 1, "red"),
    ("[color=]=\n[color=]=[/color]", 1, ""),
    ("[color]=\n[color]=[/color]", 2, ""),
  )
  expect adapt("[url]{address}[/url]", Palette(dark_theme([]), 4.5)).unread
    == [Unread { line, value: value.bytes }]
}

table Fragment    | source: Str {
  open            | "["
  end             | "[/"
  close           | "]"
  equals          | "="
  quotes          | "=\""
  quotation_mark  | "\""
  space           | " "
  line            | "\n"
  word            | "x"
  color           | "color"
  color_value     | "[color=navy]"
  quoted_value    | "[color=\"#0008\"]"
  bad_value       | "[color=x]"
  end_color       | "[/color]"
  highlight       | "[highlight]"
  end_highlight   | "[/highlight]"
  quote           | "[quote"
  end_quote       | "[/quote]"
  url             | "[url"
  end_url         | "[/url]"
  code            | "[code]"
  end_code        | "[/code]"
  noparse         | "[noparse]"
  end_noparse     | "[/noparse]"
  own             | "[x]"
  end_own         | "[/x]"
  own_quotes      | "[x=\""
  end_quotes      | "\"]"
  spaced_value    | "[bg rgb(0, 0, 238)]"
  bad_highlight   | "[bg=x]"
  picture         | "[img]"
  end_picture     | "[/img]"
  apostrophe      | "'"
  single_quotes   | "='"
  named_value     | "[url a="
  open_picture    | "[img"
  prose           | "[0]"
  lit             | "[highlight=yellow]"
  color_words     | "[Color Black]"
  link_words      | "[url x]"
  code_words      | "[code x]"
  picture_words   | "[img x]"
  own_words       | "[x x]"
  unquoted_link   | "[url="
  unquoted_pair   | "[quote=[0]"
  byte_order_mark | "\u{feff}"
}

// Adapting panics if the result doesn't read back as planned.
test "broken markup reads back with the same words" (is_lit: Bool, fragments: List<Fragment>) {
  post =
    (if is_lit { "[highlight=yellow]" } else { "" }) + fragments.map(each => each.source).join("")
  expect words_of(adapted(post)) == words_of(post)
}

// Three colors and their near neighbors make up the old page, the theme and the tags, so that many
// of them are alike.
fn draw_color(edit rng: random.Rng, bases: [Int]) -> Color {
  base = draw(edit rng, bases)
  rgb(base ^ (rng.below(0x1000000) & draw(edit rng, [0, 0x030303, 0x1f1f1f])))
}

fn draw_look(edit rng: random.Rng, bases: [Int]) -> Look {
  colors = List.filled_by(4, _ => draw_color(edit rng, bases))
  Look { text: colors[0], background: colors[1], link: colors[2], quote: colors[3] }
}

test "no post is refused, with any markup, any theme and any pins" (seed: u64) {
  var rng = random.new(seed)
  for _ in 0..20 {
    bases = List.filled_by(3, _ => rng.below(0x1000000))
    accents = List.filled_by(rng.below(6), _ => draw_color(edit rng, bases))
    theme = new_theme(draw_look(edit rng, bases), draw_look(edit rng, bases), accents) catch _ {
      continue
    }

    // A post that repeats a few kinds of fragment is the likeliest to pair them up.
    fragments = List.filled_by(8, _ => draw(edit rng, Fragment.all).source)
    var post = ""
    for _ in 0..rng.below(40) {
      post += match rng.below(8) {
        0 => "[color={draw_color(edit rng, bases)}]"
        1 => "[bg={draw_color(edit rng, bases)}]"
        2 => "x"
        3 => draw(edit rng, ["[url]x[/url]", "[code]x[/code]", "[url=x]", "[quote]"])
        else => draw(edit rng, fragments)
      }
    }

    contrast = draw(edit rng, [1.5, 3.0, 4.5])
    expect words_of(adapt(post, Palette(theme, contrast)).post) == words_of(post)

    pins = List.filled_by(1 + rng.below(4), _ => Pin {
      role: draw(edit rng, Role.all),
      original: draw_color(edit rng, bases),
      replacement: draw(edit rng, theme.palette),
    })

    expect words_of(adapt(post, Palette(theme, contrast, Pins(pins))).post) == words_of(post)
  }
}

fn words_of(post: [u8]) -> List<Piece> {
  split(post).filter(piece => piece.kind is :words | :address | :code)
}

// A post without its color tags, in which each opening bracket that isn't among words is doubled.
fn outline_of(post: [u8]) -> List<u8> {
  pieces = split_finely(post)
  var outline = List<u8>()
  for at, piece in pieces {
    is_in_color_tag = piece.kind == :close(:color)
      or pieces[max(at - 1, 0)..].first_items(min(at + 2, 3)).any(each => each.kind is :color(_))
    if is_in_color_tag { continue }
    outline += if piece.kind == :words { piece.bytes } else { piece.bytes.replace("[", "[[") }
  }

  outline
}

test "dropping plain tags from broken markup makes no tag and unmakes none" (seed: u64) {
  palette = Palette(dark_theme([red, yellow]), 4.5)
  plain = ["[color=black]", `[color="#000"]`, "[/color]"]
  joiners = ["[", "]", "b", "/", "x", "url", "code", "=", "\""]
  var rng = random.new(seed)
  for _ in 0..50 {
    fragments = List.filled_by(5, _ => draw(edit rng, Fragment.all).source)
    var post = ""
    for _ in 0..rng.below(30) {
      post += match rng.below(3) {
        0 => draw(edit rng, plain)
        1 => draw(edit rng, joiners)
        else => draw(edit rng, fragments)
      }
    }

    (kept, dropped) = (adapt(post, palette), adapt(post, palette, drops_plain: true))
    expect outline_of(dropped.post) == outline_of(kept.post)
    expect count_colors(kept.post) - count_colors(dropped.post) == dropped.dropped_count
  }
}

fn count_colors(post: [u8]) -> Int { split(post).count(piece => piece.kind is :color(_)) }
