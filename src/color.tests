fn contrast_of(text: Int, background: Int) -> F64 {
  Pair { text: rgb(text), background: rgb(background) }.contrast()
}

test "contrast matches WCAG's well-known ratios" {
  expect contrast_of(0x000000, 0xffffff) == 21.0
  expect contrast_of(0x767676, 0xffffff).to_fixed(2) == "4.54"
  expect contrast_of(0xff0000, 0xffffff).to_fixed(2) == "4.00"
  expect contrast_of(0x008000, 0xffffff).to_fixed(2) == "5.14"
  expect contrast_of(0x0000ff, 0xffffff).to_fixed(2) == "8.59"
}

test "a ratio isn't rounded up to pass" {
  expect Pair { text: rgb(0x767676), background: rgb(0xffffff) }.meets(4.5)
  expect not Pair { text: rgb(0x777777), background: rgb(0xffffff) }.meets(4.5)
}

test "contrast is from 1 to 21, whichever color is on top" (a: Color, b: Color) {
  ratio = Pair { text: a, background: b }.contrast()
  expect 1.0 <= ratio <= 21.0
  expect ratio == Pair { text: b, background: a }.contrast()
}

test "a color has many spellings" {
  spelling = each("red", "RED", "#f00", "#FF0000", "ff0000", "f00", "rgb(255, 0, 0)")
  expect parse_tint(spelling) == Tint { color: rgb(0xff0000) }
}

test "what isn't a color is refused" {
  expect parse_tint(each("", "reddish", "#12345", "2024", "inherit")) is none
  expect Color.read("#ff000080") is none
}

test "a color reads back as it's written" (color: Color) { expect Color.read("{color}") == color }

test "a translucent color is blended with its background" (color: Color, background: Color) {
  expect Tint { color }.over(background) == color
  expect Tint { color, opacity: 0 }.over(background) == background
  expect Tint { color: rgb(0xff0000), opacity: 128 }.over(rgb(0xffffff)) == rgb(0xff7f7f)
}
