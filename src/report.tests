import ./adapt { adapt }
import ./color { rgb }
import ./pins { Pin, Pins }
import ./samples { dark_theme, olive, page, red, yellow }

fn report_on(post: Str, contrast: Contrast = 4.5, name: Str = "post") -> Report {
  palette = Palette(dark_theme([]), contrast)
  var report = Report(Job { palette })
  report.add_post(name, adapt(post, palette), palette)
  report
}

test "each finding is in its section, with its place" {
  post = "a\n[url]http://example.com/a/very/long/address/indeed[/url]\n"
    + "[color=red]b[/color] [color=white]the\r\n  butler[/color]\n[color=reddish]c"
  var report = report_on(post, 12.0)
  report.add_skipped("photo", "it isn't text")
  expect report.full_text() == """
    Adapted 1 post for a contrast of 12:1.
    Contrast failures: 1
    Color values that weren't read: 1
    Files that weren't adapted: 1
    Lost distinctions: 1
    Hidden text that stays hidden: 1

    ## Contrast failures
    post:2: "http://example.com/a/very/long/address/i...": #0000ee on #ffffff -> #80c0ff on #181818 (9.21:1)

    ## Color values that weren't read
    post:5: "reddish"

    ## Files that weren't adapted
    photo: it isn't text

    ## Lost distinctions
    post: text colors #000000, #ff0000 -> #eeeeee on #181818

    ## Hidden text that stays hidden
    post:3: "the butler"

    ## Replacements
    post: #000000 on #ffffff -> #eeeeee on #181818 (15.30:1)
    post: #0000ee on #ffffff -> #80c0ff on #181818 (9.21:1)
    post: #ff0000 on #ffffff -> #eeeeee on #181818 (15.30:1)

    """
}

test "illegible or unknown colors need attention, and a loss or a spoiler doesn't" {
  expect report_on("a", 21.0).needs_attention()
  expect report_on("[color=reddish]a").needs_attention()
  expect not report_on("a[color=red]b[color=green]c[color=white]d").needs_attention()
}

test "a name or a post can't forge a line of the report" {
  text = report_on("\u{1b}[2J", 21.0, name: "a\nb").full_text()
  expect text.contains("a\u{fffd}b:1: \"\u{fffd}[2J\"")
}

test "each pin that isn't followed has one line, between the losses and the hidden text" {
  pins = [
    Pin { role: :text, original: rgb(0xff0000), replacement: page },
    Pin { role: :text, original: rgb(0xffffff), replacement: red },
    Pin { role: :text, original: rgb(0x008000), replacement: red },
    Pin { role: :text, original: rgb(0x800080), replacement: red },
    Pin { role: :highlight, original: rgb(0xffff00), replacement: yellow },
  ]
  post = "[color=green]a[/color] [color=purple]b[/color] [color=white]spoiler[/color]\n"
    + "[bg=#fffa00] [/bg]\n[color=#fa0000]c[/color]\n[bg=yellow][url]d[/url][/bg] [color=red]e"
  palette = Palette(dark_theme([red, yellow, olive]), 4.5, Pins(pins))
  var report = Report(Job { palette })
  report.add_post("post", adapt(post, palette), palette)
  expect report.summary().ends_with(
    "Lost distinctions: 1\nPins that weren't followed: 2\nHidden text that stays hidden: 1\n"
  )
  expect report.full_text().contains("""
    post: text colors #008000, #800080 -> #ff8080 on #181818

    ## Pins that weren't followed
    post:2: highlight #ffff00 -> #ffff80: used #484000 instead
    post:3: text #ff0000 -> #181818: used #eeeeee instead

    ## Hidden text that stays hidden
    """)
  expect not report.needs_attention()
}
