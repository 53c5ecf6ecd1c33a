import file_details
import sim
import system { FakeDisk }
import server/scenarios {
  CommandResult, check_concurrent, read_file, main_host, run_command, write_file,
}
import ./color { Color }
import ./samples { dark_theme, orange, red }
import ./theme { Look, Theme }

fn theme_with(accent: Str) -> Text {
  roles = `"text": "#eee", "background": "#181818", "link": "#80c0ff", "quote": "#303030"`
  "\{{roles}, \"palette\": [\"{accent}\"]}"
}

const warning = "[color=red]Stop[/color] here"
const adapted_warning = "[color=#ff8080]Stop[/color] here"

fn with_tool(scene: fn()) { scenarios.run(main, autostart: false, scene) }

// For the tests of files and folders, which need only a theme and some posts in in/.
fn with_samples(scene: fn()) {
  with_tool(() => {
    write_file("theme", theme_with("#ff8080"))
    write_file("in/a", warning)
    write_file("in/old/b", "[url]b[/url]")
    scene()
  })
}

fn refusal(message: Str) -> CommandResult {
  CommandResult { exit_code: 2, stderr: "recolor: {message}\n" }
}

const nothing_lost = "Contrast failures: 0\nLost distinctions: 0"

fn summed_up(
  exit_code: u8,
  posts: Str,
  counts: Str,
  contrast: Str = "4.5",
  out: Str = "out",
) -> CommandResult {
  heading = "Adapted {posts} for a contrast of {contrast}:1."
  CommandResult { exit_code, stdout: "{heading}\n{counts}\nThe report is in {out}/report.txt.\n" }
}

// What the report begins with too.
fn summary_in(outcome: CommandResult) -> Text { outcome.stdout.cut_text("The report is in").0 }

fn with_colors(outcome: CommandResult, lines: [Str]) -> CommandResult {
  CommandResult { ..outcome, stdout: "{outcome.stdout}{lines.join("\n")}\n" }
}

test "a folder of posts is adapted, and reported on" with scenarios {
  with_samples(() => {
    write_file("in/.git/config", "not a post")
    outcome = run_command("in out --theme theme")
    expect outcome == summed_up(0, "2 posts", nothing_lost)
    expect read_file("out/posts/a") == adapted_warning
    expect read_file("out/posts/old/b") == "[url]b[/url]"
    expect read_file("out/report.txt") is some(report) and report.starts_with(summary_in(outcome))
    expect read_file("in/a") == warning
  })
}

test "one post can be adapted alone" with scenarios {
  with_samples(() => {
    expect run_command("in/a out --theme theme").exit_code == 0
    expect read_file("out/posts/a") == adapted_warning
  })
}

test "a failure is listed, and the posts are still written" with scenarios {
  with_samples(() => {
    expect run_command("in out --theme theme --contrast 12").exit_code == 1
    expect read_file("out/report.txt") is some(report) and report.contains("\nold/b:1: \"b\": ")
    expect read_file("out/posts/a") == "[color=#eeeeee]Stop[/color] here"
  })
}

test "a file that isn't text is listed, and the rest go on" with scenarios {
  with_samples(() => {
    write_file("in/0", [0xff, 0xfe, '[', 0])
    expect run_command("in out --theme theme").exit_code == 1
    expect read_file("out/report.txt") is some(report) and report.contains("\n0: it's binary")
    expect read_file("out/posts/0") is none
    expect read_file("out/posts/a") == adapted_warning
  })
}

test "a post or a folder that can't be read is listed, and the rest go on" with scenarios {
  name = each("a", "old")
  with_samples(() => {
    write_file("in/z", warning)
    main_host().edit_disk((edit disk) => {
      with Fs, Disk, FileInfo, FileControl = edit disk {
        file_details.chmod("in/{name}", 0) catch e { panic("{e}") }
      }
    })

    expect run_command("in out --theme theme").exit_code == 1
    expect read_file("out/report.txt") is some(report)
      and report.contains("\n## Files that weren't adapted\n{name}: ")
    expect read_file("out/posts/z") == adapted_warning
  })
}

test "a post that doesn't read back as planned is listed, and the rest go on"
    with Fs, Disk, FileInfo, FileControl = FakeDisk.new() {
  run_as_written()  // With this theme, a damaged copy of the second post could panic too.
  sim.allow_panics(1)

  // No theme file is let through like this, since its links would have two replacements.
  theme = Theme { ..dark_theme([red]), before: Look { link: Look {}.text } }
  Fs.write_file("a", "[quote][url]address[/url][code]code[/code]")
  Fs.write_file("b", "[color=red]Stop")
  job = Job { palette: Palette(theme, 4.5) }
  var report = Report(job)
  sources = [Source { name: "a", path: "a" }, Source { name: "b", path: "b" }]
  write_all(sources, "out", job, edit report)
  expect not io.exists("out/posts/a")
  expect io.read_text("out/posts/b") == "[color=#ff8080]Stop"
  expect io.read_text("out/report.txt")
    .contains("\n## Files that weren't adapted\na: it met a bug in recolor\n")
  expect report.needs_attention()
}

test "the output can't overlap an input" with scenarios {
  arguments = each("in in", "in in/new", "in/old in", "in/a in", "in .", "in out/../in")
  with_samples(() => {
    write_file("out/other", "")
    expect run_command("{arguments} --theme theme")
      == refusal("OUT can't hold the posts or the theme, or be among the posts")
  })
}

test "a reversed run is refused, and the first can be run again" with scenarios {
  with_samples(() => {
    write_file("site/posts/a", warning)
    first = run_command("site/posts dark --theme theme")
    expect first.exit_code == 0
    expect run_command("dark/posts site --theme theme")
      == refusal("site: OUT has a report.txt or something in posts/, and no run made it")
    expect read_file("site/posts/a") == warning and read_file("site/report.txt") is none
    expect run_command("site/posts dark --theme theme") == first
  })
}

test "no file is replaced or removed in an OUT that no run made, whatever it has" with scenarios {
  names = ["report.txt", "posts/a", "posts/old/b", "posts/.other", "a", "old/posts/a"]
  mine = names.filter(_ => each(false, true))
  with_samples(() => {
    for name in mine { write_file("out/{name}", "mine") }
    is_taken = mine.any(name => name == "report.txt" or name.starts_with("posts/"))

    // A run that's refused mustn't make way for the next.
    for _ in 0..2 {
      expect run_command("in out --theme theme").exit_code == if is_taken { 2 } else { 0 }
      for name in names {
        if mine.has(name) {
          expect read_file("out/{name}") == "mine"
        } else if is_taken {
          expect read_file("out/{name}") is none
        }
      }
    }
  })
}

test "bad input is refused before anything is written" with scenarios {
  with_samples(() => {
    write_file("bad", theme_with("reddish"))
    expect run_command("in out --theme bad")
      == refusal(`bad: "palette[0]": must be an opaque color, such as #ff8800 or orange`)
    expect run_command("in out --theme none") == refusal(`"none": no such file or folder`)
    expect run_command("none out --theme theme") == refusal(`"none": no such file or folder`)
    for contrast in ["0.9", "21.1", "nan", "high"] {
      expect run_command("in out --theme theme --contrast {contrast}").exit_code == 2
    }

    expect read_file("out/report.txt") is none
  })
}

test "a run that can't finish leaves no report" with scenarios {
  with_samples(() => {
    expect run_command("in/a out --theme theme").exit_code == 0
    expect read_file("out/report.txt") is not none
    write_file("out/posts/old", "in the way of a folder")
    expect run_command("in out --theme theme").exit_code == 3
    expect read_file("out/report.txt") is none
  })
}

fn adapt_with(accent: Color) {
  job = Job { palette: Palette(dark_theme([accent]), 4.5) }
  var report = Report(job)
  write_all([Source { name: "a", path: "a" }], "out", job, edit report)
}

test "a report describes the post beside it, wherever a power cut or a failure comes"
    with Fs, Disk, FileInfo, FileControl = FakeDisk.new() {
  io.save("a", warning)
  adapt_with(orange)
  changes = each(0..30)
  if each(true, false) { Disk.power_loss_after = changes } else { Fs.failing_changes = [changes] }
  is_done = {
    adapt_with(red)
    true
  } catch _ {
    false
  }

  Disk.restart(each(0..6))
  Fs.failing_changes = []
  Disk.power_loss_after = -1

  expect io.read_text("a") == warning
  if changes == 29 { expect is_done }
  if is_done {
    expect io.read_text("out/posts/a") == adapted_warning and io.exists("out/report.txt")
  }

  if io.exists("out/report.txt") {
    accent = if io.read_text("out/report.txt").contains("-> {red}") { red } else { orange }
    expect io.read_text("out/posts/a") == "[color={accent}]Stop[/color] here"
  }
}

test "a first run can be redone, wherever a power cut or a failure stopped it"
    with Fs, Disk, FileInfo, FileControl = FakeDisk.new() {
  io.save("a", warning)
  changes = each(0..30)
  if each(true, false) { Disk.power_loss_after = changes } else { Fs.failing_changes = [changes] }
  adapt_with(orange) catch _ { expect changes < 29 }
  Disk.restart(each(0..6))
  Fs.failing_changes = []
  Disk.power_loss_after = -1

  adapt_with(red)
  expect io.read_text("out/posts/a") == adapted_warning and io.exists("out/report.txt")
}

test "two runs into one folder act as if one ran after the other" with scenarios {
  with_samples(() => {
    write_file("other", theme_with("pink"))
    check_concurrent("in out --theme theme", "in out --theme other")
  })
}

const nord = `"text": "#d8dee9", "background": "#2e3440", "link": "#88c0d0", "quote": "#3b4252"`
const example = `"text": "#e6e6ea", "background": "#1e1f26", "link": "#7cc4ff", "quote": "#2e303b"`

// This theme's links look like its text, so each post that has a link loses a distinction.
const pale_links =
  `"text": "#d8dee9", "background": "#2e3440", "link": "#eceff4", "quote": "#3b4252"`

const example_palette =
  "#ff8a85 #ffb86c #f1e479 #84dd8b #6fe0d6 #a8b1ff #e0a0f5 #a2a5b0 #5c2326 #544a12 #1d4a28 #1f3d63"

// `roles` has all of the theme's fields but its palette.
fn write_theme(roles: Str, palette: Str) {
  colors = palette.words().map(color => "\"{color}\"").join(", ")
  write_file("theme.json", "\{{roles}, \"palette\": [{colors}]}\n")
}

// The posts are a.txt, b.txt and so on.
fn post_name(at: Size) -> Text { "{"abcde"[at..at + 1]}.txt" }

fn write_posts(posts: [Str]) {
  for at, post in posts { write_file("posts/{post_name(at)}", "{post}\n") }
}

fn run_on_posts(options: Str = "") -> CommandResult {
  run_command("posts out --theme theme.json {options}")
}

fn saved_post(at: Size = 0) -> Text {
  read_file("out/posts/{post_name(at)}") else panic("the post was saved")
}

fn expect_posts(wanted: [Str]) {
  for at, post in wanted { expect saved_post(at) == "{post}\n" }
}

const warning_and_link = "[color=red]Back up first.[/color] Read [url=faq]this[/url]."

test "a warning doesn't come out looking like plain text while a color is free" with scenarios {
  with_tool(() => {
    palette = "#434c5e #4c566a #e5e9f0 #eceff4 #8fbcbb #81a1c1 #5e81ac #bf616a #d08770 #ebcb8b "
      + "#a3be8c #b48ead"
    write_theme(nord, palette)
    write_posts(["[color=red]Back up first.[/color] Then [color=darkorange]restart[/color]."])
    expect run_on_posts() == summed_up(0, "1 post", nothing_lost)
    for plain in ["#d8dee9", "#e5e9f0", "#eceff4"] { expect not saved_post().contains(plain) }

    write_theme(nord, "#e5e9f0 #a3be8c")
    write_posts([warning_and_link])
    expect run_on_posts() == summed_up(0, "1 post", nothing_lost)
    expect saved_post().starts_with("[color=#a3be8c]Back")
  })
}

test "text colors that come out alike are reported" with scenarios {
  (post, palette) = each(
    (warning_and_link, "#e5e9f0"),
    ("Read [url=faq]this[/url]. [quote][color=red]Back up first.[/color][/quote]", "#eceff4"),
    ("[color=green]Safe.[/color] Read [url=faq]this[/url].", "#8fbcbb"),
  )
  with_tool(() => {
    write_theme(nord, palette)
    write_posts([post])
    expect run_on_posts() == summed_up(0, "1 post", "Contrast failures: 0\nLost distinctions: 1")
  })
}

test "the theme's own text and link stay, and are reported if they're alike" with scenarios {
  with_tool(() => {
    post = "Read [url=faq]this[/url]."
    write_theme(pale_links, each("", "#a3be8c"))
    write_posts([post])
    expect run_on_posts() == summed_up(0, "1 post", "Contrast failures: 0\nLost distinctions: 1")
    expect_posts([post])
    loss = "a.txt: text colors #000000, #0000ee -> look-alikes #d8dee9, #eceff4 on #2e3440"
    expect read_file("out/report.txt") is some(report) and report.contains("\n{loss}\n")
  })
}

test "text is legible in a quotation whose author has brackets in the name" with scenarios {
  tag = each("[quote='[mod] Ann' pid='7']", `[quote name="[mod] Ann"]`, "[quote=[mod] Ann]")
  with_tool(() => {
    // This blue is legible on the page, and not in a quotation.
    write_theme(nord, "#81a1c1")
    write_posts(["{tag}[color=navy]Try this.[/color][/quote]"])
    expect run_on_posts() == summed_up(0, "1 post", nothing_lost)
    expect not saved_post().contains("#81a1c1")
  })
}

test "a text color just past the limit is a distinction" with scenarios {
  with_tool(() => {
    write_theme(example, "#a8b1ff")
    write_posts(["[color=purple]Optional.[/color] Read [url=faq]this[/url]."])
    expect run_on_posts() == summed_up(0, "1 post", nothing_lost)
    expect saved_post().starts_with("[color=#a8b1ff]Optional")
  })
}

test "backgrounds can be closer than text colors, and still differ" with scenarios {
  with_tool(() => {
    write_theme(nord, "#434c5e")
    write_posts(["Plain [quote]quoted[/quote] [highlight=silver]marked[/highlight]"])
    expect run_on_posts() == summed_up(0, "1 post", nothing_lost)
    expect saved_post().contains("[highlight=#434c5e]marked")
  })
}

test "a failure is listed in a quotation whose unquoted author has brackets" with scenarios {
  with_tool(() => {
    roles = `"text": "#999999", "background": "#000000", "link": "#6688ff", "quote": "#444444"`
    posts = ["[quote=[mod] Ann]Hello[/quote]"]
    write_theme(roles, "")
    write_posts(posts)
    expect run_on_posts() == summed_up(1, "1 post", "Contrast failures: 1\nLost distinctions: 0")
    expect_posts(posts)
  })
}

test "a link's unquoted address can hold pairs of brackets" with scenarios {
  with_tool(() => {
    posts = [
      "Read [url=/?a[b]=1]this[/url].",
      "Read [URL=/?a[]=1&c[d][e]=2]this[/URL].",
      "Ask [email=ann[at]example.org]Ann[/email].",
    ]
    write_theme(pale_links, "")
    write_posts(posts)
    expect run_on_posts() == summed_up(0, "3 posts", "Contrast failures: 0\nLost distinctions: 3")
    expect_posts(posts)
  })
}

test "an unquoted address with any other brackets makes no link" with scenarios {
  with_tool(() => {
    posts = [
      "Read [url=/?a[b=1]this[/url].",
      "Read [url=faq[b]this[/b][/url] :]",
      "Read [url=/?a[b[c]]=1]this[/url].",
      "Read [url=/?a[b]\n=1]this[/url].",
    ]
    write_theme(pale_links, "")
    write_posts(posts)
    expect run_on_posts() == summed_up(0, "4 posts", nothing_lost)
    expect_posts(posts)
  })
}

test "no tag is put into an unquoted address that has brackets" with scenarios {
  with_tool(() => {
    write_theme(example, example_palette)
    write_posts(["[color=red]See [highlight][url=/?a[b]=1]this[/url][/highlight][/color]"])
    expect run_on_posts() == summed_up(0, "1 post", nothing_lost)
    expect saved_post().contains("[url=/?a[b]=1]")
  })
}

test "no tag is put into the address of a link whose value is empty" with scenarios {
  with_tool(() => {
    posts = [`[url=""]http://a[/url]`, "[email=]ann@example.org[/email]"]
    write_theme(example.replace("#7cc4ff", "#3355aa"), "#7cc4ff")
    write_posts(posts)
    expect run_on_posts() == summed_up(1, "2 posts", "Contrast failures: 2\nLost distinctions: 0")
    expect_posts(posts)
  })
}

test "a color or a highlight inside a bare address is left, and listed" with scenarios {
  with_tool(() => {
    post = "[url][color=navy]http://a[/color][/url]\n"
      + "[email][highlight=yellow]ann@example.org[/highlight][/email]"
    counts = "Contrast failures: 0\nColor values that weren't read: 2\nLost distinctions: 0"
    write_theme(example, "")
    write_posts([post])
    expect run_on_posts() == summed_up(1, "1 post", counts)
    expect_posts([post])
    expect read_file("out/report.txt") is some(report)
      and report.contains("weren't read\na.txt:1: \"navy\"\na.txt:2: \"yellow\"\n\n")
  })
}

test "a key in an address isn't listed, and nor is a color in code or noparse" with scenarios {
  with_tool(() => {
    post = "[url]http://a/?f[color]=red[/url] [code][url][color=navy]x[/color][/url][/code] "
      + "[noparse][color=navy]y[/color][/noparse]"
    write_theme(example, "")
    write_posts([post])
    expect run_on_posts() == summed_up(0, "1 post", nothing_lost)
    expect_posts([post])
  })
}

test "OUT is refused among the posts, even before it exists" with scenarios {
  with_tool(() => {
    write_theme(example, "")
    write_posts(["Hello"])
    expect run_command("posts posts/dark --theme theme.json")
      == refusal("OUT can't hold the posts or the theme, or be among the posts")
  })
}

test "a theme is refused if it would give one old color two replacements" with scenarios {
  with_tool(() => {
    write_theme(example + `, "original": {"link": "black"}`, "")
    write_posts(["Hello"])
    expect run_on_posts()
      == refusal("theme.json: text and link are the same in the original, so they must stay so")
  })
}

test "a contrast below 1.5 is refused, as the help says" with scenarios {
  contrast = each("1", "1.49")
  with_tool(() => {
    write_theme(example, "")
    write_posts(["[color=red]Stop[/color] [color=green]Go[/color]"])
    outcome = run_on_posts("--contrast {contrast}")
    expect outcome.exit_code == 2 and outcome.stdout == ""
    expect outcome.stderr.contains("must be from 1.5 to 21")
    expect read_file("out/posts/a.txt") is none
    expect run_command("--help").stdout.contains("from 1.5 to 21")
  })
}

test "a contrast of 1.5 can be asked for" with scenarios {
  with_tool(() => {
    write_theme(example, "")
    write_posts(["[color=red]Stop[/color]"])
    expect run_on_posts("--contrast 1.5") == summed_up(0, "1 post", nothing_lost, contrast: "1.5")
  })
}

test "the colors of visible text and its highlights are listed after the summary" with scenarios {
  with_tool(() => {
    write_theme(example, "#ff8a85 #544a12")
    write_posts([
      "Do [color=red]this[/color], and [color=red]that[/color].",
      "[color=#f00]Stop[/color] [color=white]spoiler[/color]",
      "See [url=http://a]the wiki[/url] and press [highlight]Apply[/highlight].",
    ])
    summary = summed_up(0, "3 posts", "{nothing_lost}\nHidden text that stays hidden: 1")
    expect run_command("posts plain --theme theme.json").exit_code == 0
    expect run_on_posts("--colors") == with_colors(summary, [
      "text #000000 in 2 posts: #e6e6ea (2)",
      "text #ff0000 in 2 posts: #ff8a85 (2)",
      "text #0000ee in 1 post: #7cc4ff (1)",
      "highlight #ffff00 in 1 post: #544a12 (1)",
    ])
    expect read_file("out/report.txt") == read_file("plain/report.txt")
  })
}

test "the old page can be dark, and a spoiler on it stays hidden" with scenarios {
  with_tool(() => {
    original = `{"text": "#cccccc", "background": "#000033", "link": "yellow", "quote": "#222255"}`
    write_theme("{example}, \"original\": {original}", "#ff8a85")
    write_posts(["Read [url=faq]this[/url] [color=red]now[/color]. [color=#000033]Spoiler[/color]"])
    summary = summed_up(0, "1 post", "{nothing_lost}\nHidden text that stays hidden: 1")
    expect run_on_posts("--colors") == with_colors(summary, [
      "text #cccccc in 1 post: #e6e6ea (1)",
      "text #ff0000 in 1 post: #ff8a85 (1)",
      "text #ffff00 in 1 post: #7cc4ff (1)",
    ])
  })
}

test "a translucent color is listed as blended, and hex digits need no #" with scenarios {
  with_tool(() => {
    write_theme(example, "#ff8a85 #84dd8b")
    write_posts(["[color=#ff000080]Faint[/color] [color=008000]Go[/color]"])
    expect run_command("posts/a.txt out --theme theme.json --colors")
      == with_colors(summed_up(0, "1 post", nothing_lost), [
        "text #008000 in 1 post: #84dd8b (1)",
        "text #ff7f7f in 1 post: #ff8a85 (1)",
      ])
  })
}

test "posts in subfolders are listed, but not a binary file or what's behind a dot" with scenarios {
  with_tool(() => {
    write_theme(example, "#ff8a85")
    write_file("posts/2019/may/a.txt", "[color=red]Stop[/color]\n")
    write_file("posts/.drafts/b.txt", "[color=green]Go[/color]\n")
    write_file("posts/photo.png", concat(["[color=navy]", [0], "x\n"]))
    counts = "Contrast failures: 0\nFiles that weren't adapted: 1\nLost distinctions: 0"
    expect run_on_posts("--colors")
      == with_colors(summed_up(1, "1 post", counts), ["text #ff0000 in 1 post: #ff8a85 (1)"])
  })
}

test "a post that isn't saved has no colors listed" with scenarios {
  with_samples(() => {
    write_file("in/0", concat([warning, [0]]))
    outcome = run_command("in/0 out --theme theme --colors")
    expect outcome.exit_code == 1 and outcome.stdout.ends_with("out/report.txt.\n")
  })
}

fn run_with_pins(pins: Str, options: Str = "--colors") -> CommandResult {
  write_file("pins.json", "{pins}\n")
  run_on_posts("--pins pins.json {options}")
}

test "a pinned color has one replacement in every post, and others make room" with scenarios {
  with_tool(() => {
    write_theme(example, "#ff8a85 #ffb86c")
    write_posts([
      "[color=red]Stop[/color] [color=darkred]Careful[/color]",
      "[color=#ff1111]Stop[/color] [color=darkred]Careful[/color]",
      "[color=darkred]Careful[/color]",
    ])
    expect run_with_pins(`{"text": {"red": "#ff8a85"}}`)
      == with_colors(summed_up(0, "3 posts", nothing_lost), [
        "text #8b0000 in 3 posts: #ffb86c (2), #ff8a85 (1)",
        "text #ff0000 in 1 post: #ff8a85 (1)",
        "text #ff1111 in 1 post: #ff8a85 (1)",
      ])
  })
}

test "a text pin gives way where it isn't legible, and is listed once" with scenarios {
  with_tool(() => {
    roles = `"text": "#f8f8f2", "background": "#282a36", "link": "#8be9fd", "quote": "#44475a"`
    write_theme(roles, "#ff5555 #ffb86c")
    write_posts([
      "[color=red]Stop[/color]",
      "[color=red]Stop[/color]\n[quote][color=red]Wait[/color][/quote]\n"
        + "[quote][color=red]No[/color][/quote]",
    ])
    summary = summed_up(0, "2 posts", "{nothing_lost}\nPins that weren't followed: 1")
    expect run_with_pins(`{"text": {"red": "#ff5555"}}`)
      == with_colors(summary, ["text #ff0000 in 2 posts: #ff5555 (2), #ffb86c (1)"])
    expect read_file("out/report.txt") is some(report)
      and report.contains("followed\nb.txt:2: text #ff0000 -> #ff5555: used #ffb86c instead\n\n")
  })
}

test "pins outrank hues, distinctions, plain text and links, but not hiding" with scenarios {
  with_tool(() => {
    write_theme(example, "#ff8a85 #84dd8b #a2a5b0 #e0a0f5 #544a12 #1f3d63")
    write_posts([
      "[color=red]Stop[/color] [color=green]Go[/color]",
      "Plain [color=#333]aside[/color] [color=white]spoiler[/color]",
      "[color=blue]Note[/color] [url=http://a]wiki[/url]",
      "Press [highlight]Apply[/highlight]",
    ])
    pins = `{"text": {"red": "#84dd8b", "green": "#84dd8b", "#333": "#a2a5b0", "white": "#ff8a85", `
      + `"blue": "#e0a0f5"}, "highlight": {"yellow": "#1f3d63"}}`
    counts = "Contrast failures: 0\nLost distinctions: 1\nHidden text that stays hidden: 1"
    expect run_with_pins(pins) == with_colors(summed_up(0, "4 posts", counts), [
      "text #000000 in 2 posts: #e6e6ea (2)",
      "text #0000ee in 1 post: #7cc4ff (1)",
      "text #0000ff in 1 post: #e0a0f5 (1)",
      "text #008000 in 1 post: #84dd8b (1)",
      "text #333333 in 1 post: #a2a5b0 (1)",
      "text #ff0000 in 1 post: #84dd8b (1)",
      "highlight #ffff00 in 1 post: #1f3d63 (1)",
    ])
  })
}

test "a highlight's pin outranks a text pin, and gives way to a bare address" with scenarios {
  with_tool(() => {
    write_theme(example, "#ff8a85 #f1e479 #544a12 #5c2326")
    write_posts([
      "Press [highlight]Apply[/highlight]",
      `Get [highlight][URL unfurl="true"]http://a[/URL][/highlight]`,
      "Do [highlight][color=red]not[/color][/highlight]",
      "Get [highlight][url=http://a]this[/url][/highlight]",
    ])
    expect run_with_pins(`{"text": {"red": "#ff8a85"}, "highlight": {"yellow": "#f1e479"}}`, "")
      == summed_up(0, "4 posts", "{nothing_lost}\nPins that weren't followed: 2")
    expect saved_post(1)
      == "Get [highlight=#544a12][URL unfurl=\"true\"]http://a[/URL][/highlight]\n"
    misses = "b.txt:1: highlight #ffff00 -> #f1e479: used #544a12 instead\n"
      + "c.txt:1: text #ff0000 -> #ff8a85: used #5c2326 instead\n"
    expect read_file("out/report.txt") is some(report) and report.contains(misses)
  })
}

test "a highlight whose pin gives way doesn't join an illegible quotation" with scenarios {
  with_tool(() => {
    write_theme(example, "")
    write_posts(["[bg=#f0f0f0]Get [url]http://a[/url][/bg]"])
    summary = summed_up(1, "1 post", "Contrast failures: 1\nLost distinctions: 1", contrast: "12")
    expect run_with_pins(`{"highlight": {"#f0f0f0": "#1e1f26"}}`, "--contrast 12 --colors")
      == with_colors(summary, [
        "text #000000 in 1 post: #e6e6ea (1)",
        "text #0000ee in 1 post: #7cc4ff (1)",
        "highlight #f0f0f0 in 1 post: #1e1f26 (1)",
      ])
  })
}

test "bad pins are refused before anything is written" with scenarios {
  (pins, message) = each(
    (`{"text": {"red": "#ff5555"}}`, `in "text", "#ff5555" isn't among the theme's colors`),
    (
      `{"text": {"red": "#ff8a85", "#f00": "#ffb86c"}}`,
      `in "text", "#f00" pins #ff0000 twice, after "red"`,
    ),
    ("[]", "must be an object"),
  )
  with_tool(() => {
    write_theme(example, "#ff8a85 #ffb86c")
    write_posts(["[color=red]Stop[/color]"])
    expect run_with_pins(pins) == refusal("pins.json: {message}")
    expect read_file("out/posts/a.txt") is none and read_file("out/report.txt") is none
  })
}

test "pins that are missing, or within OUT, are refused" with scenarios {
  with_samples(() => {
    write_file("out/pins.json", `{"text": {"red": "#ff8080"}}`)
    expect run_command("in out --theme theme --pins out/pins.json")
      == refusal("out/pins.json: OUT can't hold the pins")
    expect run_command("in out --theme theme --pins none")
      == refusal(`"none": no such file or folder`)
    expect read_file("out/posts/a") is none and read_file("out/report.txt") is none
  })
}

// Runs with --drop-plain, and checks that the posts come out as `wanted`. Apart from the count, all
// else has to be as it is without the option.
fn run_dropping(wanted: [Str], dropped: Str, options: Str = "") -> CommandResult {
  without = run_on_posts(options)
  report = read_file("out/report.txt") else panic("the report was written")
  outcome = run_on_posts("--drop-plain {options}")
  expect_posts(wanted)

  counts = summary_in(without)
  with_line = "{counts}Plain color tags dropped: {dropped}\n"
  expect outcome == CommandResult { ..without, stdout: without.stdout.replace(counts, with_line) }
  expect read_file("out/report.txt") == report.replace(counts, with_line)
  outcome
}

const pasted: [Str] = [
  "[color=#000000]Open Settings.[/color]",
  `Then [COLOR="Black"]press [b]Apply[/b][/COLOR] and [colour=#000]wait.`,
]

test "plain tags are dropped and counted, and a later run finds plain text" with scenarios {
  with_tool(() => {
    write_theme(example, "#ff8a85 #544a12")
    write_posts(pasted)
    expect run_dropping(["Open Settings.", "Then press [b]Apply[/b] and wait."], "3")
      == summed_up(0, "2 posts", "{nothing_lost}\nPlain color tags dropped: 3")
    expect run_command("out/posts again --theme theme.json --colors")
      == with_colors(summed_up(0, "2 posts", nothing_lost, out: "again"), [
        "text #000000 in 2 posts: #e6e6ea (2)",
      ])
  })
}

test "without the option, plain tags stay and aren't counted" with scenarios {
  with_tool(() => {
    write_theme(example, "#ff8a85 #544a12")
    write_posts(pasted)
    expect run_on_posts() == summed_up(0, "2 posts", nothing_lost)
    expect_posts(["[color=#e6e6ea]Open Settings.[/color]"])
  })
}

test "plain tags stay inside a color or a link, and a count of 0 is shown" with scenarios {
  with_tool(() => {
    write_theme(example, "#ff8a85 #544a12")
    write_posts([
      "[color=red]Stop [color=black]now[/color][/color]",
      "See [url=http://a][color=black]the wiki[/color][/url]",
    ])
    wanted = [
      "[color=#ff8a85]Stop [color=#e6e6ea]now[/color][/color]",
      "See [url=http://a][color=#e6e6ea]the wiki[/color][/url]",
    ]
    expect run_dropping(wanted, "0")
      == summed_up(0, "2 posts", "{nothing_lost}\nPlain color tags dropped: 0")
  })
}

test "the losses and the list of colors still count the tags that were dropped" with scenarios {
  with_tool(() => {
    write_theme(example, "#ff8a85 #544a12")
    write_posts([
      "[color=#333]Do [color=red]not [color=black]ever[/color][/color] reboot[/color]",
      "[color=black][color=black]Pasted twice[/color][/color]\n[quote][color=red]Stop[/quote]\n"
        + "[color=black]Press [highlight]Apply[/highlight][/color]",
    ])
    wanted = [
      "Do [color=#ff8a85]not [color=#e6e6ea]ever[/color][/color] reboot",
      "Pasted twice\n[quote][color=#ff8a85]Stop[/quote]\nPress [highlight=#544a12]Apply[/highlight]",
    ]
    counts = "Contrast failures: 0\nLost distinctions: 1\nPlain color tags dropped: 4"
    expect run_dropping(wanted, "4", "--colors") == with_colors(summed_up(0, "2 posts", counts), [
      "text #000000 in 2 posts: #e6e6ea (2)",
      "text #ff0000 in 2 posts: #ff8a85 (2)",
      "text #333333 in 1 post: #e6e6ea (1)",
      "highlight #ffff00 in 1 post: #544a12 (1)",
    ])
  })
}

test "code, an unread value, a spoiler and a stray closing tag aren't dropped" with scenarios {
  with_tool(() => {
    write_theme(example, "#ff8a85 #544a12")
    unread = "[code][color=black]x[/color][/code]\n[color=nope]odd[/color]\n"
    write_posts(["{unread}[color=white]spoiler[/color]\n[color=black]The end[/color][/color]"])
    counts = "Contrast failures: 0\nColor values that weren't read: 1\nLost distinctions: 0\n"
      + "Hidden text that stays hidden: 1\nPlain color tags dropped: 1"
    expect run_dropping(["{unread}[color=#1e1f26]spoiler[/color]\nThe end[/color]"], "1")
      == summed_up(1, "1 post", counts)
  })
}

test "a pin can make a tag plain, or keep it from being so" with scenarios {
  with_tool(() => {
    write_theme(example, "#a2a5b0 #a8b1ff")
    write_posts([
      "[color=#333]An aside[/color]",
      "[color=navy]One[/color]\n[color=navy]Two[/color]",
    ])
    write_file("pins.json", `{"text": {"#333": "#a2a5b0", "navy": "#e6e6ea"}}`)
    wanted = ["[color=#a2a5b0]An aside[/color]", "One\nTwo"]
    expect run_dropping(wanted, "2", "--pins pins.json --colors")
      == with_colors(summed_up(0, "2 posts", "{nothing_lost}\nPlain color tags dropped: 2"), [
        "text #000080 in 1 post: #e6e6ea (1)",
        "text #333333 in 1 post: #a2a5b0 (1)",
      ])
  })
}

test "only tags that were left out of saved posts are counted" with scenarios {
  with_tool(() => {
    write_theme(example, "")
    write_posts(["[color=black]a[/color]".repeat(1204), "a[[color=black]i[/color]]"])
    write_file("posts/c.txt", concat(["[color=black]a", [0]]))
    wanted = ["a".repeat(1204), "a[[color=#e6e6ea]i[/color]]"]
    expect run_dropping(wanted.map(post => post[..]), "1,204").exit_code == 1
  })
}

test "a plain tag stays where dropping it would make markup of words" with scenarios {
  with_tool(() => {
    write_theme(example, "")
    write_posts([
      "a[[color=black]i[/color]]",
      "a[[color=black]0[/color]]",
      "[spoiler][color=black]The butler[/color][/spoiler]",
      "[quote][color=black]Pick[/quote] [Color Black][/color]",
    ])
    wanted = [
      "a[[color=#e6e6ea]i[/color]]",
      "a[0]",
      "[spoiler]The butler[/spoiler]",
      "[quote][color=#e6e6ea]Pick[/quote] [Color Black][/color]",
    ]
    expect run_dropping(wanted, "2")
      == summed_up(0, "4 posts", "{nothing_lost}\nPlain color tags dropped: 2")
  })
}

test "a closing tag isn't taken by [code here], or by a key in an address" with scenarios {
  with_tool(() => {
    write_theme(example, "#ff8a85 #84dd8b")
    write_posts([
      "[code here] [color=red]Stop[/color] [code]x[/code]",
      "[quote][color=green]Go[/quote] on",
      "[url][color=navy]http://a/?f[color]=red[/color][/url]",
    ])
    counts = "Contrast failures: 0\nColor values that weren't read: 1\nLost distinctions: 0"
    expect run_on_posts("--colors") == with_colors(summed_up(1, "3 posts", counts), [
      "text #000000 in 2 posts: #e6e6ea (2)",
      "text #0000ee in 1 post: #7cc4ff (1)",
      "text #008000 in 1 post: #84dd8b (1)",
      "text #ff0000 in 1 post: #ff8a85 (1)",
    ])
    expect read_file("out/report.txt") is some(report)
      and report.contains("weren't read\nc.txt:1: \"navy\"\n\n")
  })
}

test "words in brackets are neither rewritten nor dropped" with scenarios {
  with_tool(() => {
    write_theme(example, example_palette)
    write_posts([
      "Choose [Color Black] in the menu.",
      "[Background]\nColor=30,31,38\n[color=red]Stop[/color]",
      "[bg] Bulgarian, under [Color]",
      "[color=red]Choose [Color Black] now[/color]",
      "[color black]Pasted[/color] [highlight]Apply[/highlight]",
    ])
    wanted = [
      "Choose [Color Black] in the menu.",
      "[Background]\nColor=30,31,38\n[color=#ff8a85]Stop[/color]",
      "[bg] Bulgarian, under [Color]",
      "[color=#ff8a85]Choose [Color Black] now[/color]",
      "Pasted [highlight=#544a12]Apply[/highlight]",
    ]
    expect run_dropping(wanted, "1", "--colors")
      == with_colors(summed_up(0, "5 posts", "{nothing_lost}\nPlain color tags dropped: 1"), [
        "text #000000 in 4 posts: #e6e6ea (4)",
        "text #ff0000 in 2 posts: #ff8a85 (2)",
        "highlight #ffff00 in 1 post: #544a12 (1)",
      ])
  })
}

test "words in brackets are made legible, and an unclosed [b] isn't words" with scenarios {
  with_tool(() => {
    write_theme(example, example_palette)
    write_posts([
      "Hold [highlight=cyan][Left Alt][/highlight] and drag.",
      "[color=red][right click][/color]",
      "[color=red]Mail [email removed] now[/color]",
      "Plain [color=green][b][/color]",
    ])
    outcome = run_on_posts("--colors")
    expect_posts([
      "Hold [highlight=#6fe0d6][color=#1e1f26][Left Alt][/color][/highlight] and drag.",
    ])
    expect outcome == with_colors(summed_up(0, "4 posts", nothing_lost), [
      "text #000000 in 2 posts: #e6e6ea (2), #1e1f26 (1)",
      "text #ff0000 in 2 posts: #ff8a85 (2)",
      "highlight #00ffff in 1 post: #6fe0d6 (1)",
    ])
  })
}

test "a highlight suits an address that has to fail, and the words beside it" with scenarios {
  with_tool(() => {
    roles = `"text": "#839496", "background": "#002b36", "link": "#268bd2", "quote": "#073642"`
    write_theme(roles, "#fdf6e3 #d33682")
    write_posts([
      "[highlight=pink][color=blue]Download:[/color] [url]http://a[/url][/highlight]",
      "[highlight]Get [url]http://a/b[/url][/highlight]",
    ])
    expect run_on_posts() == summed_up(1, "2 posts", "Contrast failures: 2\nLost distinctions: 2")

    // The report rounds 4.079 down.
    failure = `a.txt:1: "http://a": #0000ee on #ffc0cb -> #268bd2 on #002b36 (4.07:1)`
    expect read_file("out/report.txt") is some(report)
      and report.contains("failures\n{failure}\nb.txt:1: \"http://a/b\": ")
      and report.contains("a.txt: backgrounds #ffffff, #ffc0cb -> #002b36\n")
  })
}

test "where nothing is legible, words like an address get the most contrast" with scenarios {
  with_tool(() => {
    write_theme(example, example_palette)
    write_posts(["[quote][color=blue]See[/color] [url]http://a[/url][/quote]"])
    summary = summed_up(1, "1 post", "Contrast failures: 2\nLost distinctions: 0", contrast: "12")
    expect run_on_posts("--contrast 12 --colors") == with_colors(summary, [
      "text #0000ee in 1 post: #7cc4ff (1)",
      "text #0000ff in 1 post: #e6e6ea (1)",
    ])
  })
}

test "a no-break space takes no color from a warning" with scenarios {
  with_tool(() => {
    write_theme(example, example_palette)
    write_posts([
      "[color=red]Warning[/color][color=darkred]\u{a0}[/color] text",
      "Plain[color=#333]\u{a0} \u{3000}\u{2009}[/color]text",
      "Go [color=green]\u{e0}[/color] Paris",
    ])
    outcome = run_on_posts("--colors")
    expect_posts([
      "[color=#ff8a85]Warning[/color][color=#ff8a85]\u{a0}[/color] text",
      "Plain[color=#e6e6ea]\u{a0} \u{3000}\u{2009}[/color]text",
    ])
    expect outcome == with_colors(summed_up(0, "3 posts", nothing_lost), [
      "text #000000 in 3 posts: #e6e6ea (3)",
      "text #008000 in 1 post: #84dd8b (1)",
      "text #ff0000 in 1 post: #ff8a85 (1)",
    ])
  })
}
