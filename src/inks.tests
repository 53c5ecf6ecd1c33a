import ./color { Contrast, rgb }
import ./samples { dark_theme, green, orange, page, red, sky, white, yellow }

const plain = Ink { shade: Shade(rgb(0x000000)), usual: white }
const link = Ink { shade: Shade(rgb(0x0000ee)), usual: sky }

fn ink(code: Int) -> Ink { Ink { shade: Shade(rgb(code)) } }

fn inking(accents: [Color], inks: [Ink], on: Color = page, contrast: Contrast = 4.5) -> Inking {
  choose_inks(Palette(dark_theme(accents), contrast), inks, Shade(rgb(0xffffff)), Shade(on))
}

test "each color gets the nearest hue" {
  expect inking([green, orange, red], [plain, ink(0x800000), ink(0x008000)]).replacements.values()
    == [white, red, green]
}

test "a second red takes the next hue to stay distinct" {
  chosen = inking([green, orange, red], [ink(0xff4500), ink(0xcc0033)])
  expect chosen.replacements.values() == [orange, red]
  expect chosen.cost < sharing_cost
}

test "colors share only when the palette runs out" {
  chosen = inking([red], [plain, link, ink(0xff0000), ink(0x800000)])
  expect chosen.replacements.values() == [white, sky, red, red]
  expect sharing_cost <= chosen.cost < failure_cost
}

test "two swatches that look alike aren't a distinction" {
  chosen = inking([red, rgb(0xff8181)], [plain, ink(0xff0000), ink(0x800000)])
  expect chosen.replacements.values().has(sky)
}

// Each of these reads like the next, but the first and the last differ.
const reds = [rgb(0xff8888), rgb(0xff9c9c), rgb(0xffb0b0)]

test "two swatches that read alike aren't a distinction either" {
  chosen = inking([reds[0], reds[1]], [plain, link, ink(0xff0000), ink(0x800000)])
  expect sharing_cost <= chosen.cost < 2 * sharing_cost
}

test "a swatch doesn't keep two that read like it from being used" {
  chosen = inking([reds[1], reds[0], reds[2]], [plain, link, ink(0xff0000), ink(0x800000)])
  expect chosen.replacements.values() == [white, sky, reds[0], reds[2]]
  expect chosen.cost < sharing_cost
}

test "a swatch is free if only an illegible one looks like it" {
  dim = rgb(0x7e7e7e)
  bright = rgb(0x828282)
  chosen = inking([dim, bright], [plain, link, ink(0xff0000)])
  expect chosen.replacements.values() == [white, sky, bright]
}

test "a usual replacement gives way to the theme's own" {
  chosen = inking([red], [Ink { ..ink(0x008080), usual: sky }, link, plain])
  expect chosen.replacements.values() == [red, sky, white]
}

test "a color's usual replacement gives way where it isn't legible, unless it's locked" {
  expect inking([], [plain], on: yellow).replacements.values() == [page]
  locked = inking([], [Ink { ..link, is_locked: true }], on: yellow)
  expect locked.replacements.values() == [sky] and locked.cost == failure_cost
}

test "if nothing is legible, the most legible color is taken" {
  chosen = inking([red], [ink(0xff0000)], contrast: 21.0)
  expect chosen.replacements.values() == [white] and chosen.cost == failure_cost
}
