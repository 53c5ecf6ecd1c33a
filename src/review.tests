import ./adapt { adapt }
import ./color { Pair, rgb }
import ./palette { Palette }
import ./samples { dark_theme, page, panel, red, white }
import ./theme { Look, new_theme }

fn changes_in(post: Str, theme: Theme, contrast: Contrast = 4.5) -> List<Change> {
  adapt(post, Palette(theme, contrast)).changes
}

fn losses_in(post: Str, accents: [Color]) -> List<Loss> {
  theme = dark_theme(accents)
  find_losses(adapt(post, Palette(theme, 4.5)), theme)
}

fn merge_of(originals: [Int], replacement: Color) -> Merge {
  Merge { originals: originals.map(code => rgb(code)), replacements: [replacement] }
}

test "each run that falls short is a failure, and a spoiler isn't" {
  changes = changes_in("a[url]b[/url][url=x]c[/url][color=white]d", dark_theme([]), 12.0)
  expect find_failures(changes, 12.0) == changes[1..3]
  expect changes.filter(stays_hidden) == changes[3..]
}

test "text that vanished by accident is a failure" {
  before = Pair { text: rgb(0x000000), background: rgb(0xffffff) }
  change = Change { piece: 0, before, after: Pair { text: page, background: page } }
  expect find_failures([change], 4.5) == [change]
}

test "nothing is lost if there's room, or if the colors already looked alike" {
  expect losses_in("a[url=x]b[/url][color=red]c[color=#fe0000]d", [red]) == []
}

test "text colors that were alike in lettering aren't a loss" {
  expect losses_in("a[url=x]b[/url][color=#222]c[color=red]d[color=#e00]e", [red]) == []
}

test "text colors that merge are a loss, on the page or in a quotation" {
  post = each("[color=red]c[color=maroon]d", "[color=red]c[quote][color=maroon]d")
  expect losses_in("a[url=x]b[/url]{post}", [red])
    == [:text(merge_of([0xff0000, 0x800000], red), on: page)]
}

test "a highlight that merges with another background is a loss" {
  expect losses_in("[quote]a[/quote][bg=#ddd][url]b[/url]", [])
    == [:backgrounds(merge_of([0xeeeeee, 0xdddddd], panel))]
}

test "a highlight that fills a quotation and merges with it is a loss" {
  expect losses_in("[quote][bg=#ddd][url]a[/url][/bg][/quote]", [])
    == [:backgrounds(merge_of([0xeeeeee, 0xdddddd], panel))]
}

test "a highlight that holds only spaces and merges with another background is a loss" {
  theme = new_theme(Look {}, Look { text: white, background: page, link: white, quote: page }, [])
  losses = find_losses(adapt("[bg=red] [/bg][bg=maroon]\t[/bg]", Palette(theme, 4.5)), theme)
  expect losses is [:backgrounds(_)]
}

test "two replacements that look alike are a loss" {
  theme = new_theme(Look {}, Look { ..dark_theme([]).after, link: rgb(0xededed) }, [])
  originals: List<Color> = [rgb(0x000000), rgb(0x0000ee)]
  expect find_losses(adapt("a[url]b[/url]", Palette(theme, 4.5)), theme)
    == [:text(Merge { originals, replacements: [white, rgb(0xededed)] }, on: page)]
}
