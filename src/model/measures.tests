// The plain reader's own measures of color. They mustn't call the program's, which they check.
import ../color { Color }
import ../likeness { Role }
import ../pins { Pin }
import ../theme { Look }

fn light(channel: u8) -> F64 {
  level = F64(channel) / 255.0
  if level <= 0.04045 { level / 12.92 } else { ((level + 0.055) / 1.055).pow(2.4) }
}

pub fn ratio(first: Color, second: Color) -> F64 {
  a = 0.2126 * light(first.red) + 0.7152 * light(first.green) + 0.0722 * light(first.blue)
  b = 0.2126 * light(second.red) + 0.7152 * light(second.green) + 0.0722 * light(second.blue)
  (max(a, b) + 0.05) / (min(a, b) + 0.05)
}

// A channel's light with 5% of glare, at the nearest level that a screen can show.
fn light_with_glare(channel: u8) -> F64 {
  seen = (light(channel) + 0.05) / 1.05
  level = (1.055 * seen.pow(1.0 / 2.4) - 0.055) * 255.0
  light(u8(level.round().to_int() else panic("a level is finite")))
}

// A color's place in Oklab, by Ottosson's formulas.
fn place(color: Color) -> [F64; 3] {
  r = light_with_glare(color.red)
  g = light_with_glare(color.green)
  b = light_with_glare(color.blue)
  l = (0.4122214708 * r + 0.5363325363 * g + 0.0514459929 * b).cbrt()
  m = (0.2119034982 * r + 0.6806995451 * g + 0.1073969566 * b).cbrt()
  s = (0.0883024619 * r + 0.2817188376 * g + 0.6299787005 * b).cbrt()
  [
    0.2104542553 * l + 0.7936177850 * m - 0.0040720468 * s,
    1.9779984951 * l - 2.4285922050 * m + 0.4505937099 * s,
    0.0259040371 * l + 0.7827717662 * m - 0.8086757660 * s,
  ]
}

pub fn distance(first: Color, second: Color) -> F64 {
  a = place(first)
  b = place(second)
  ((a[0] - b[0]).powi(2) + (a[1] - b[1]).powi(2) + (a[2] - b[2]).powi(2)).sqrt()
}

pub fn can_tell(first: Color, second: Color) -> Bool { distance(first, second) >= 0.055 }

// The pin that covers a color.
pub fn pin_of(role: Role, color: Color, pins: [Pin], look: Look) -> Pin? {
  (never_covered, limit) = match role {
    :text => ([look.text, look.link], 0.055)
    :highlight => ([look.background, look.quote], 0.025)
  }

  if never_covered.has(color) { return none }
  pins
    .filter(pin => pin.role == role and distance(pin.original, color) < limit)
    .min_by(pin => (pin.original != color, distance(pin.original, color), "{pin.original}"))
}
