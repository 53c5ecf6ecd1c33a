// The plain reader's measures of color agree with the theme's artist, and the program's with them.
import random
import ../color { Pair, rgb }
import ../likeness { Role, Shade, is_hidden }
import ../samples { draw }
import ./draws { draw_near }
import ./measures { can_tell, distance, ratio }

test "the plain reader sees colors as the theme's artist does" {
  (first, second) = each(
    (0xd8dee9, 0xe5e9f0),
    (0xd8dee9, 0xeceff4),
    (0x88c0d0, 0x8fbcbb),
    (0x93a1a1, 0x839496),
    (0xeee8d5, 0xfdf6e3),
  )
  expect not can_tell(rgb(first), rgb(second))
  expect can_tell(rgb(0x7cc4ff), rgb(0xa8b1ff))
}

// The claims are stated by these measures, so they would still hold if one of them were wrong.
test "the program measures colors as the plain reader does" (seed: u64) {
  var rng = random.new(seed)
  for _ in 0..200 {
    text = rgb(rng.below(0x1000000))
    background = draw_near(edit rng, text, draw(edit rng, [8, 24, 255]))
    pair = Pair { text, background }
    expect (pair.contrast() - ratio(text, background)).abs() < 1e-9

    // Whatever counts as hidden, it has next to no contrast. The limit allows about 1.25:1.
    if is_hidden(pair) { expect ratio(text, background) < 1.3 }

    // The two round differently, so they needn't agree at the very limit.
    apart = distance(text, background)
    if (apart - 0.025).abs() < 1e-6 or (apart - 0.055).abs() < 1e-6 { continue }
    expect is_hidden(pair) == (apart < 0.025)
    expect Role.highlight.confuses(Shade(text), Shade(background)) == (apart < 0.025)
    expect Role.text.confuses(Shade(text), Shade(background)) == (apart < 0.055)
  }
}
