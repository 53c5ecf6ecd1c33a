import ./bbcode { split }
import ./cascade { render }
import ./color { rgb }
import ./pins { Pins }
import ./plan { make_plan }
import ./samples { dark_theme, green, orange, page, red, sky, white }

fn text_pin(original: Int, replacement: Color) -> Pin {
  Pin { role: :text, original: rgb(original), replacement }
}

// The new text color and background of each run.
fn planned(post: Str, accents: [Color], pins: [Pin]) -> List<(Color, Color)> {
  theme = dark_theme(accents)
  rendering = render(split(post), theme.before)
  plan = make_plan(rendering, Palette(theme, 4.5, Pins(pins)))
  rendering.runs.map(run => (plan[run.pair].text, plan[run.pair].background))
}

fn inks(post: Str, accents: [Color], pins: [Pin]) -> List<Color> {
  planned(post, accents, pins).map(pair => pair.0)
}

test "a pin outranks a hue, for its color and those that are like it" {
  post = "[color=red]a[color=#ea0000]b[color=#ff0000f8]c[quote]d"
  expect inks(post, [red, green], [text_pin(0xff0000, green)]) == List.filled(4, green)
}

test "a pin takes its color away from plain text, links and look-alikes" {
  pins = [text_pin(0x111111, orange), text_pin(0x0000ff, green)]
  expect inks("a[color=#111]b[color=blue]c[url=x]d", [orange, green], pins)
    == [white, orange, green, sky]
  expect inks("[color=#ea0000]a[color=#d40000]b", [red, green], [text_pin(0xff0000, green)])
    == [green, red]
}

test "a color that clashes with a pinned one moves, if one is free" {
  post = "a[url=x]b[/url][color=green]c[quote][color=red]d"
  pins = [text_pin(0xff0000, green)]
  expect inks(post, [green, orange], pins) == [white, sky, orange, green]
  expect inks(post, [green], pins) == [white, sky, green, green]
}

test "neither pinned colors nor the theme's own move apart" {
  pins = [text_pin(0xff0000, white), text_pin(0x008000, white)]
  expect inks("a[color=red]b[color=green]c", [red, green], pins) == [white, white, white]
}

// This is legible on the page, and not in a quotation.
const dim = rgb(0x888888)

test "where its pin isn't legible, text is chosen as if it had none" {
  expect inks("[color=red]a[quote]b", [dim, red], [text_pin(0xff0000, dim)]) == [dim, red]
  expect inks("[color=#333]a[quote]b", [dim, red], [text_pin(0x333333, dim)]) == [dim, white]
}

test "pinned text that's hidden stays hidden" {
  expect planned("[color=white]a", [red], [text_pin(0xffffff, red)]) == [(page, page)]
}
