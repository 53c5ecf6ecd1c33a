// Colors, and the contrast between two of them as WCAG 2 defines it.
import colors

// An opaque sRGB color.
pub data Color { red: u8, green: u8, blue: u8 }

pub Color is Ordered  // by hex value

pub Color is Shown {
  fn text(self) -> Text {
    // This is written into posts, where any other byte could be taken for markup.
    claim result.size == 7 and result[0] == '#'
    claim every at in 1..7 { result[at] is '0'..='9' | 'a'..='f' }

    "#{@red.hex(2)}{@green.hex(2)}{@blue.hex(2)}"
  }
}

pub Color is FromText {
  misfit = "must be an opaque color, such as #ff8800 or orange"

  fn read(text: Str) -> Color? {
    tint = try parse_tint(text)
    if tint.opacity == 255 { tint.color } else { none }
  }
}

pub fn rgb(code: Int) -> Color {
  require 0 <= code <= 0xffffff

  Color { red: u8(code >> 16), green: u8((code >> 8) & 0xff), blue: u8(code & 0xff) }
}

// A color as an author wrote it, which may let its background show through.
pub data Tint { color: Color, opacity: u8 = 255 }

// Reads any CSS color, or hex digits without their #, which old forums accepted too.
pub fn parse_tint(text: Str) -> Tint? {
  is_bare_hex = text.size is 3 | 6 and text.parse_digits(16) is not none
  parsed = try if is_bare_hex { colors.parse("#{text}") } else { colors.parse(text) }
  color = Color { red: parsed.red(), green: parsed.green(), blue: parsed.blue() }
  Tint { color, opacity: parsed.alpha() }
}

// Returns the color that a reader sees.
pub fn Tint.over(self, background: Color) -> Color {
  Color {
    red: blend(@color.red, background.red, @opacity),
    green: blend(@color.green, background.green, @opacity),
    blue: blend(@color.blue, background.blue, @opacity),
  }
}

fn blend(top: Int, bottom: Int, opacity: Int) -> u8 {
  u8((top * opacity + bottom * (255 - opacity) + 127) / 255)
}

// A text color on a background.
pub data Pair { text: Color, background: Color }

pub Pair is Shown {
  fn text(self) -> Text { "{@text} on {@background}" }
}

// A contrast ratio that can be asked for. Black on white has the highest. Much below the lowest,
// text could meet it and still vanish into its background.
pub type Contrast = F64 where 1.5 <= it <= 21.0, "must be from 1.5 to 21"

const light_of_channel: List<F64> = List.filled_by(256, n => colors.srgb_to_linear(F64(n) / 255.0))

fn Color.luminance(self) -> F64 {
  0.2126 * light_of_channel[@red]
    + 0.7152 * light_of_channel[@green]
    + 0.0722 * light_of_channel[@blue]
}

pub fn Pair.contrast(self) -> F64 {
  text = @text.luminance() + 0.05
  background = @background.luminance() + 0.05
  if text > background { text / background } else { background / text }
}

pub fn Pair.meets(self, wanted: Contrast) -> Bool { @contrast() >= wanted }
