import ./color { rgb }
import ./samples { dark_theme, green, page, red }

fn parsed(source: Str) -> Pins { parse_pins(source, dark_theme([red, green])) }

fn refusal(source: Str) -> Text {
  _ = parsed(source) catch e {
    return match e {
      BadPins(bad) => bad.message
      json.Error(reason) => "{reason}"
    }
  }

  panic("the pins were accepted")
}

test "either part may be left out, and both can pin one color" {
  text = Pin { role: :text, original: rgb(0xff0000), replacement: red }
  highlight = Pin { role: :highlight, original: rgb(0xff0000), replacement: page }
  expect parsed("\{}").all == []
  expect parsed(`{"text": {"Red": "#FF8080"}}`).all == [text]
  expect parsed(`{"highlight": {"#f00": "#181818"}, "text": {"red": "rgb(255, 128, 128)"}}`).all
    == [text, highlight]
}

test "a file of another shape is refused" {
  source = each(
    "",
    "[]",
    "null",
    "\{} x",
    `{"txt": {}}`,
    `{"text": null}`,
    `{"text": ["red"]}`,
    `{"text": {"red": 1}}`,
    `{"text": {"red": null}}`,
    `{"text": {}, "text": {}}`,
  )
  expect parsed(source) fails _
}

test "a color that isn't opaque CSS is refused by name" {
  color = each("reddish", "#ff808080", "transparent", "ff8080", "")
  source = each(`{"text": {"C": "#ff8080"}}`, `{"text": {"red": "C"}}`).replace("C", color)
  expect refusal(source) == "in \"text\", \"{color}\" {not_a_color}"
}

test "a replacement has to be among the theme's colors" {
  expect refusal(`{"highlight": {"red": "pink"}}`)
    == `in "highlight", "pink" isn't among the theme's colors`
}

test "a part can't pin a color twice, however it's spelled" {
  again = each("red", "RED", "#f00", "hsl(0, 100%, 50%)")
  expect refusal(`{"text": {"red": "#ff8080", "C": "#ff8080"}}`.replace("C", again))
    == "in \"text\", \"{again}\" pins #ff0000 twice, after \"red\""
}

test "a part can't pin the old page's own colors, but the other part can" {
  (part, other, color) = each(
    ("text", "highlight", "black"),
    ("text", "highlight", "#00e"),
    ("highlight", "text", "white"),
    ("highlight", "text", "#eee"),
  )
  source = `{"P": {"C": "#ff8080"}}`.replace("C", color)
  expect refusal(source.replace("P", part))
    .starts_with("in \"{part}\", \"{color}\" is the old page's own ")
  expect parsed(source.replace("P", other)).all.size == 1
}

// Which of these pinned colors covers `color`.
fn cover(role: Role, originals: [Int], color: Int) -> Color? {
  pins = Pins(originals.map(code => Pin { role, original: rgb(code), replacement: red }))
  pins.covering(role, rgb(color), Look {})?.original
}

test "a pin covers what's alike, by the limit for its part" {
  expect cover(:text, [0xff0000], 0xea0000) == rgb(0xff0000)
  expect cover(:text, [0xff0000], 0xd40000) is none
  expect cover(:highlight, [0xff0000], 0xfa0000) == rgb(0xff0000)
  expect cover(:highlight, [0xff0000], 0xea0000) is none
  expect parsed(`{"text": {"red": "#ff8080"}}`).covering(:highlight, rgb(0xff0000), Look {}) is none
}

test "a color's own pin wins, then the nearest, then the lowest" {
  expect cover(:text, [0xe00000, 0xff0000], 0xf40000) == rgb(0xff0000)

  // With glare, these can't be told apart at all.
  tied: List<Int> = [0x800002, 0x800000, 0x800001]
  expect tied.all(code => Shade(rgb(code)).squared_distance(Shade(rgb(0x800000))) == 0.0)
  expect cover(:text, tied, 0x800002) == rgb(0x800002)
  expect cover(:text, tied, 0x820000) == rgb(0x800000)
}

test "no pin covers the old page's exact colors" {
  (role, own, near) = each(
    (Role.text, 0x000000, 0x010101),
    (Role.text, 0x0000ee, 0x0000ef),
    (Role.highlight, 0xffffff, 0xfefefe),
    (Role.highlight, 0xeeeeee, 0xededed),
  )
  expect cover(role, [near], own) is none
  expect cover(role, [near], near) == rgb(near)
}
