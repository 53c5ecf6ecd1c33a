import ./color { Color, rgb }
import ./samples {
  dark_theme, green, olive, orange, page, panel, planned, planned_for, red, sky, white, yellow,
}
import ./theme { Look, new_theme }

fn with_link(link: Color, accents: [Color]) -> Palette {
  Palette(new_theme(Look {}, Look { ..dark_theme([]).after, link }, accents), 4.5)
}

test "the theme's own colors go to what had the old theme's, even by a tag" {
  expect planned("a[url=x]b[/url][quote]c[/quote][color=black]d[/color][color=#010101]e", [red])
    == [(white, page), (sky, page), (white, panel), (white, page), (white, page)]
}

test "text that's nearly plain isn't given a hue" {
  expect planned("a[color=#333]b[/color][color=#600]c", [red, green])
    == [(white, page), (white, page), (red, page)]
}

test "text colors that read alike leave the spare color to one that didn't" {
  post = "a[url=x]b[/url][color=red]c[color=#e80000]d[color=green]e"
  expect planned(post, [red, orange]).map(pair => pair.0)[2..] == [red, red, orange]
}

test "a color that reads like a link is replaced as one only if the post has links" {
  palette = with_link(orange, [sky])
  expect planned_for("[color=#0000d0]a", palette) == [(sky, page)]
  expect planned_for("[color=#0000d0]a[url=x]b", palette) == [(orange, page), (orange, page)]
}

test "a highlight takes a dark tint of its hue if there is one, and else its text turns dark" {
  expect planned("[highlight=yellow]a", [red, yellow, olive]) == [(white, olive)]
  expect planned("[highlight=yellow]a", [red, yellow]) == [(page, yellow)]
}

test "a highlight suits text that no tag can recolor" {
  expect planned("[highlight=yellow][url]a[/url]", [yellow]) == [(sky, panel)]
}

test "a highlight gives up its hue before it merges the colors on it" {
  post = "[highlight=yellow][color=red]a[color=green]b[color=navy]c"
  expect planned(post, [red, green, yellow]) == [(red, panel), (green, panel), (sky, panel)]
}

test "a highlight gives up its hue before the colors on it read alike" {
  gold = rgb(0x686000)
  cream = rgb(0xffffe8)
  post = "[highlight=yellow]a[color=red]b"
  expect planned(post, [gold, cream, red]) == [(white, panel), (red, panel)]
}

test "highlights stay apart from each other, from the page and from quotations" {
  post = "[bg=yellow]a[/bg][bg=gold]b[/bg][bg=#ddd]c[/bg][quote]d"
  backgrounds = planned(post, [yellow, orange]).map(pair => pair.1)
  expect backgrounds == [yellow, orange, white, panel]
}

test "highlights that look alike are replaced as one" {
  post = "[bg=#ffffcc]a[/bg][bg=#ffffc0]b[/bg][bg=lemonchiffon]c[/bg]"
  expect planned(post, [olive, yellow, green]) == List.filled(3, (white, olive))
}

test "a highlight that fills a quotation stays apart from it" {
  gray = rgb(0x585858)
  expect planned("[quote][bg=#e4e4e4]a[/bg][/quote]", [gray]) == [(white, gray)]
}

test "a color keeps its meaning in a quotation" {
  post = "[color=#cc0033]a[/color][quote][color=#ff2000]b[color=#cc0033]c"
  expect planned(post, [red, orange]) == [(red, page), (orange, panel), (red, panel)]
}

test "a color that isn't legible in a quotation can have its own look-alike there" {
  dim = rgb(0xe86868)
  bright = rgb(0xf87878)
  post = "[color=#ff8080]a[quote]b"
  expect planned(post, [dim, bright, orange]) == [(dim, page), (bright, panel)]
}

test "a color on the page gives way to a link that's only in a quotation" {
  expect planned("a[color=navy]b[/color][quote][url=x]c", [green])
    == [(white, page), (green, page), (sky, panel)]
}

test "a color on the page makes room for one in a quotation" {
  only_on_page = rgb(0x9070e0)
  post = "a[url=x]b[/url][color=red]c[/color][quote][color=maroon]d"
  expect planned(post, [red, only_on_page])[2..] == [(only_on_page, page), (red, panel)]
}

test "text on a highlight that became the quotations' color is kept apart from the page's" {
  post = "[color=#cc0033]a[/color][bg=#ddd][color=#ff4500]b"
  expect planned(post, [red, orange]) == [(red, page), (orange, panel)]
}

test "a color that resembles a link doesn't follow it into plain text" {
  pale = rgb(0xf8f8f8)
  expect planned_for("a[url=x]b[/url][color=blue]c", with_link(pale, [green]))
    == [(white, page), (pale, page), (green, page)]
}

test "a color that covers no text takes nothing from one that does" {
  expect planned("[color=red][color=#ff2000]a", [red, orange]) == [(red, page)]
}

test "a spoiler stays hidden" {
  expect planned("[color=white]a[/color][bg=black]b", [])[0] == (page, page)
  bar = planned("[bg=black]b", [])[0]
  expect bar.0 == bar.1 and bar.1 != page
}

test "a color that only looks like a locked one is still made legible" {
  palette = Palette(dark_theme([]), 12.0)
  expect planned_for("[url]a[/url][color=#0000ef]b", palette).map(pair => pair.0) == [sky, white]
}

test "where nothing is legible, text that looks like code gets the most contrast" {
  palette = Palette(dark_theme([rgb(0xffffff)]), 21.0)
  expect planned_for("[code]a[/code][quote][color=#333]b", palette).map(pair => pair.0)
    == [white, rgb(0xffffff)]
}

test "a color that looks like an illegible address keeps its hue" {
  palette = with_link(rgb(0x4060c0), [red, sky])
  expect planned_for("[color=blue]a[/color][url]b[/url]", palette)[0] == (sky, page)
}
