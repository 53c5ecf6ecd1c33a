import ./color { rgb }
import ./adapt { adapt }
import ./pins { Pins }
import ./samples { dark_theme, green, olive, orange, page, panel, planned, red, sky, white, yellow }
import ./theme { Look, new_theme }

fn text_pin(original: Int, replacement: Color) -> Pin {
  Pin { role: :text, original: rgb(original), replacement }
}

fn highlight_pin(original: Int, replacement: Color) -> Pin {
  Pin { role: :highlight, original: rgb(original), replacement }
}

fn inks(post: Str, accents: [Color], pins: [Pin]) -> List<Color> {
  planned(post, accents, pins).map(pair => pair.0)
}

test "a pin outranks a hue, for its color and those that are like it" {
  post = "[color=red]a[color=#ea0000]b[color=#ff0000f8]c[quote]d"
  expect inks(post, [red, green], [text_pin(0xff0000, green)]) == List.filled(4, green)
}

test "a pin takes its color away from plain text, links and look-alikes" {
  pins = [text_pin(0x111111, orange), text_pin(0x0000ff, green)]
  expect inks("a[color=#111]b[color=blue]c[url=x]d", [orange, green], pins)
    == [white, orange, green, sky]
  expect inks("[color=#ea0000]a[color=#d40000]b", [red, green], [text_pin(0xff0000, green)])
    == [green, red]
}

test "a color that clashes with a pinned one moves, if one is free" {
  post = "a[url=x]b[/url][color=green]c[quote][color=red]d"
  pins = [text_pin(0xff0000, green)]
  expect inks(post, [green, orange], pins) == [white, sky, orange, green]
  expect inks(post, [green], pins) == [white, sky, green, green]
}

test "neither pinned colors nor the theme's own move apart" {
  pins = [text_pin(0xff0000, white), text_pin(0x008000, white)]
  expect inks("a[color=red]b[color=green]c", [red, green], pins) == [white, white, white]
}

// This is legible on the page, and not in a quotation.
const dim = rgb(0x888888)

test "where its pin isn't legible, text is chosen as if it had none" {
  expect inks("[color=red]a[quote]b", [dim, red], [text_pin(0xff0000, dim)]) == [dim, red]
  expect inks("[color=#333]a[quote]b", [dim, red], [text_pin(0x333333, dim)]) == [dim, white]
}

test "pinned text that's hidden stays hidden" {
  expect planned("[color=white]a", [red], [text_pin(0xffffff, red)]) == [(page, page)]
}

test "a highlight takes its pin's color, even if a text pin then gives way" {
  pins = [highlight_pin(0xffff00, yellow), text_pin(0xff0000, red)]
  expect planned("[bg=#fffa00]a[/bg][bg=yellow][color=red]b", [red, yellow, olive], pins)
    == [(page, yellow), (olive, yellow)]
}

test "a pin takes a highlight away from the page" {
  expect planned("[bg=#fafafa]a[bg=white]b", [olive], [highlight_pin(0xfafafa, olive)])
    == [(white, olive), (white, page)]
}

test "a highlight that clashes with a pinned one moves" {
  post = "[bg=yellow]a[/bg][bg=cyan]b"
  expect planned(post, [olive, yellow], [highlight_pin(0x00ffff, olive)])
    == [(page, yellow), (white, olive)]
}

test "a highlight's pin gives way throughout a post if an address on it would be illegible" {
  post = "[bg=#fffa00]a[/bg][bg=yellow][url]b[/url][/bg][bg=cyan]c"
  pins = [highlight_pin(0xffff00, yellow), highlight_pin(0x00ffff, orange)]
  expect planned(post, [olive, yellow, orange], pins)
    == [(white, olive), (sky, olive), (page, orange)]
}

// No color of these themes is legible on this.
const middling = rgb(0x777777)

test "a highlight's pin gives way if no text is legible on it, unless that's hidden" {
  pins = [highlight_pin(0x000000, middling)]
  expect planned("[bg=black]a", [middling], pins) == [(middling, middling)]
  expect planned("[bg=black]a[color=white]b", [middling], pins).all(pair => pair.1 != middling)
}

test "a tag that colors nothing follows its pin, and takes nothing from one that does" {
  pins = Pins([highlight_pin(0x00ffff, olive), text_pin(0xff0000, green)])
  palette = Palette(dark_theme([red, green, olive, yellow]), 4.5, pins)
  expect adapt("[bg=cyan][/bg][color=red][/color][bg=yellow][color=green]a", palette).post
      .utf8_lossy()
    == "[bg={olive}][/bg][color={green}][/color][bg={olive}][color={green}]a"
  expect adapt("[bg=cyan] [/bg]", palette).post.utf8_lossy() == "[bg={olive}] [/bg]"
}

test "a highlight gives up its hue, or even a distinction, so that a text pin can be followed" {
  post = "[bg=yellow][color=red]a"
  pins = [text_pin(0xff0000, green)]
  maroon = rgb(0x601010)
  expect planned(post, [green, yellow, maroon], []) == [(maroon, yellow)]
  expect planned(post, [green, yellow, maroon], pins)[0].0 == green
  expect planned("[quote]a[/quote]{post}", [green, yellow], pins)[1].0 == green
}

test "a highlight doesn't make an address illegible so that a text pin can be followed" {
  post = "[bg=yellow][url]a[/url][color=red]b"
  expect planned(post, [red, yellow], [text_pin(0xff0000, page)]) == [(sky, panel), (red, panel)]
}

// The address is illegible on any background, so it fails wherever its highlight goes.
test "a highlight that a pin displaces stays legible for words that look like an address" {
  dull = rgb(0x858500)
  after = Look { ..dark_theme([]).after, link: middling }
  theme = new_theme(Look {}, after, [yellow, dull])
  post = "[bg=#606000][url]a[/url][color=#0000f0]b[/color][/bg][bg=cyan]c"
  pins = each(Pins([]), Pins([highlight_pin(0x00ffff, yellow)]))
  expect adapt(post, Palette(theme, 7.0, pins)).changes[1].after.meets(7.0)
}

// Nothing is legible in a quotation at this contrast, and the address isn't anywhere.
test "an address doesn't send a pinned highlight's words to where they can't be legible" {
  palette = Palette(dark_theme([]), 12.0, Pins([highlight_pin(0xf0f0f0, page)]))
  post = "[bg=#f0f0f0]a{each("", "[url]b[/url]")}"
  expect adapt(post, palette).changes[0].after == Pair { text: white, background: page }
}
