// The posts, themes and pins that the tests in this folder draw.
import random
import ../color { Color, Contrast, rgb }
import ../likeness { Role }
import ../pins { Pin }
import ../samples { draw }
import ../theme { Look, Theme, new_theme }

// What posts are made of. The plain reader takes x for words, a for an address and c for code.
pub table Token | source: Str {
  word          | "x"
  space         | " \n"
  line_end      | "\n"
  bold          | "[b]"
  red           | "[color=#ff0000]"
  maroon        | "[color=#800000]"
  black         | "[color=#000000]"
  white         | "[color=#ffffff]"
  blue          | "[color=#0000ee]"
  end_color     | "[/color]"
  on_yellow     | "[highlight=#ffff00]"
  on_black      | "[highlight=#000000]"
  on_white      | "[highlight=#ffffff]"
  on_gray       | "[highlight=#eeeeee]"
  end_highlight | "[/highlight]"
  link          | "[url=a]"
  end_link      | "[/url]"
  address       | "[url]a[/url]"
  quote         | "[quote]"
  end_quote     | "[/quote]"
  code          | "[code]c[/code]"
}

pub const token_sources: List<Text> = Token.all.map(token => Text(token.source))

// Fewer than `limit` parts, each of which is one of `sources` and then one of `texts`.
pub fn draw_post(edit rng: random.Rng, limit: Int, sources: [Text], texts: [Str] = ["x"]) -> Text {
  List.filled_by(rng.below(limit), _ => "{draw(edit rng, sources)}{draw(edit rng, texts)}").join("")
}

pub table Place | open: Str                    | close: Str {
  page          | ""                           | ""
  quote         | "[quote]"                    | "[/quote]"
  yellow        | "[highlight=#ffff00]"        | "[/highlight]"
  silver        | "[highlight=#c0c0c0]"        | "[/highlight]"
  off_white     | "[highlight=#fafafa]"        | "[/highlight]"
  quoted_silver | "[quote][highlight=#c0c0c0]" | "[/highlight][/quote]"
}

// The reds are each like the next, and the two blues are like a link but not like each other.
pub table Words | source: Str {
  plain         | "x"
  blank         | " "
  link          | "[url=b]x[/url]"
  address       | "[url]a[/url]"
  code          | "[code]c[/code]"
  dark_gray     | "[color=#333333]x[/color]"
  gray          | "[color=#808080]x[/color]"
  white         | "[color=#ffffff]x[/color]"
  red           | "[color=#ff0000]x[/color]"
  darker_red    | "[color=#ea0000]x[/color]"
  darkest_red   | "[color=#d40000]x[/color]"
  orange        | "[color=#ff8c00]x[/color]"
  green         | "[color=#008000]x[/color]"
  teal          | "[color=#008080]x[/color]"
  blue          | "[color=#0000ff]x[/color]"
  darker_blue   | "[color=#0000d0]x[/color]"
}

// A span is some words in one place, with all of its tags closed.
pub fn span_of(place: Place, words: Words) -> Text { "{place.open}{words.source}{place.close}" }

// Fewer than `limit` spans.
pub fn draw_spans(edit rng: random.Rng, limit: Int, words: [Words] = Words.all) -> List<Text> {
  List.filled_by(rng.below(limit), _ => span_of(draw(edit rng, Place.all), draw(edit rng, words)))
}

// A post that has one letter on each line.
pub fn draw_lines(edit rng: random.Rng) -> Text {
  draw_spans(edit rng, 10, Words.all.filter(each => each != :blank)).join("\n")
}

// With three levels, two colors are either the same or plainly different.
pub table Level | value: u8 {
  dark          | 0x20
  middle        | 0x90
  light         | 0xf8
}

pub type Coarse = [Level; 3]

pub fn color_of(levels: Coarse) -> Color {
  Color { red: levels[0].value, green: levels[1].value, blue: levels[2].value }
}

pub fn draw_coarse_colors(edit rng: random.Rng, count: Size) -> List<Color> {
  List.filled_by(count, _ => {
    color_of([draw(edit rng, Level.all), draw(edit rng, Level.all), draw(edit rng, Level.all)])
  })
}

pub fn draw_near(edit rng: random.Rng, color: Color, reach: Int) -> Color {
  levels = [color.red, color.green, color.blue].map(level => {
    u8((Int(level) + rng.below(2 * reach + 1) - reach).clamp(0, 255))
  })

  Color { red: levels[0], green: levels[1], blue: levels[2] }
}

// The first four colors are the theme's own.
pub fn theme_from(colors: [Color]) -> Theme {
  after = Look { text: colors[0], background: colors[1], link: colors[2], quote: colors[3] }
  new_theme(Look {}, after, colors[4..])
}

pub table Scheme | text: Int | background: Int | link: Int | quote: Int {
  nord           | 0xd8dee9  | 0x2e3440        | 0x88c0d0  | 0x3b4252
  pale_link      | 0xd8dee9  | 0x2e3440        | 0xeceff4  | 0x3b4252
  dim_link       | 0xd8dee9  | 0x2e3440        | 0x5e81ac  | 0x3b4252
  solarized      | 0x839496  | 0x002b36        | 0x268bd2  | 0x073642
}

// Nord's colors, some of Solarized's, and two runs in which each color is like the next.
pub const close_colors: [Int; 22] = [
  0x434c5e, 0x4c566a, 0xe5e9f0, 0xeceff4, 0x8fbcbb, 0x81a1c1, 0x5e81ac, 0xbf616a, 0xd08770,
  0xebcb8b, 0xa3be8c, 0xb48ead, 0x93a1a1, 0xeee8d5, 0xfdf6e3, 0x2aa198,
  0xff9c9c, 0xff8888, 0xffb0b0, 0x70d070, 0x64c264, 0x7cde7c,
]

pub fn theme_of(scheme: Scheme, accents: [Int] = close_colors) -> Theme {
  own: List<Int> = [scheme.text, scheme.background, scheme.link, scheme.quote]
  theme_from((own + accents).map(code => rgb(code)))
}

// Any scheme, with all of the close colors.
pub fn draw_full_theme(edit rng: random.Rng) -> Theme { theme_of(draw(edit rng, Scheme.all)) }

// Any scheme, with fewer than `limit` of the close colors.
pub fn draw_theme(edit rng: random.Rng, limit: Int) -> Theme {
  accents = List.filled_by(rng.below(limit), _ => draw(edit rng, close_colors))
  theme_of(draw(edit rng, Scheme.all), accents)
}

pub table Wanted | ratio: Contrast {
  least          | 1.5
  large_text     | 3.0
  usual          | 4.5
  strict         | 7.0
  most           | 21.0
}

pub fn draw_contrast(edit rng: random.Rng) -> Contrast { draw(edit rng, Wanted.all).ratio }

pub fn draw_pins(edit rng: random.Rng, theme: Theme) -> List<Pin> {
  texts = [0x333333, 0x080808, 0x808080, 0xffffff, 0xff0000, 0xd40000, 0x800000, 0x008000, 0x0000ff]
  grounds = [0xffff00, 0xfffc10, 0xc0c0c0, 0xfcfcfc, 0x000000]
  (texts.map(code => (Role.text, code)) + grounds.map(code => (Role.highlight, code)))
    .filter(_ => rng.below(3) == 0)
    .map(((role, code)) => Pin {
      role,
      original: rgb(code),
      replacement: draw(edit rng, theme.palette),
    })
}

// Half of the time, there are none.
pub fn draw_pins_or_none(edit rng: random.Rng, theme: Theme) -> List<Pin> {
  if rng.below(2) == 0 { draw_pins(edit rng, theme) } else { [] }
}
