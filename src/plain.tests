import ./samples { dark_theme }

// In these posts, < and > stand for a tag of the theme's text color and its closing tag.
fn spelled(post: Str) -> Text {
  post.replace("<", "[color=#eeeeee]").replace(">", "[/color]")
}

fn expect_dropped(post: Str, wanted: Str, dropped_count: Size) {
  stripped = drop_plain(spelled(post), dark_theme([]).after)
  expect stripped.post.utf8_lossy() == spelled(wanted)
  expect stripped.dropped.size == dropped_count
}

fn expect_kept(post: Str) { expect_dropped(post, post, 0) }

test "a plain tag goes with its closing tag, however they're spelled" {
  expect_dropped("a <b> <<c>\n>", "a b c\n", 3)
  expect_dropped(`[COLOUR= "#eeeeee" ]a[/Color]`, "a", 1)
  expect_dropped("<><", "", 2)
  expect_kept("")
}

test "a color that only looks like the theme's text stays" { expect_kept("[color=#eeeeef]a>") }

test "a plain tag stays inside a link, or a color tag that stays" {
  expect_dropped("<a[color=red]b<c<d>>>e>", "a[color=red]b<c<d>>>e", 1)
  expect_dropped("<[url=a]b<c>[/url]<d>>", "[url=a]b<c>[/url]d", 2)
  expect_kept("[color=reddish]<a>>")
  expect_kept("[email=a][quote]<b>")
}

test "it's where a tag opens that counts, when tags overlap" {
  expect_dropped("<a[url=b]c>d[/url]", "a[url=b]cd[/url]", 1)
  expect_kept("[url=a]<b[/url]<c>>")
  expect_dropped("<a[color=red]b>c", "a[color=red]b>c", 1)
}

test "the end of a quotation closes the tags that were opened in it" {
  expect_dropped("[quote][color=red][url=a]b[/quote]<c>", "[quote][color=red][url=a]b[/quote]c", 1)
  expect_dropped("[quote]<a[/quote]b>", "[quote]a[/quote]b>", 1)
  expect_dropped("<[quote][color=red]a[/quote]b>", "[quote][color=red]a[/quote]b", 1)
  expect_dropped("<[quote]a>b[/quote]", "[quote]ab[/quote]", 1)
}

test "highlights and stray closing tags stay" {
  expect_dropped(">[bg=#eeeeee][bg=x]<a[/bg]>>", ">[bg=#eeeeee][bg=x]a[/bg]>", 1)
}

test "a tag stays where nothing is markup" {
  name = each("code", "noparse", "img", "url")
  expect_dropped("<[{name}]<a>[/{name}]>", "[{name}]<a>[/{name}]", 1)
}

test "a plain tag goes from inside a forum's own tag, and from before a byte order mark" {
  expect_dropped("[spoiler]<a>[/spoiler]", "[spoiler]a[/spoiler]", 1)
  expect_dropped("<\u{feff}a>", "\u{feff}a", 1)
}

test "a tag stays if the words around it would join into markup, and other tags still go" {
  joining = each(
    "a[<i>]",
    "<[>color=red]a",
    "[</b>]",
    "[<own>]a[/own]",
    "[<Left Alt>]a[/left]",
    "[<noparse>]a[noparse]b[/noparse]",
    "a[/co<de>]",
    "[quote=<Ann>]a",
    "[<url=a>]b",
    `[b="a][color="#eeeeee"]b>"]`,
  )
  expect_dropped("[code]<x>{joining}<y>", "[code]x{joining}y", 2)
}

test "of the tags that would join words, the first stays, with those that are inside it" {
  expect_dropped("<a[><i><]>", "<a[>i]", 2)
  expect_dropped("<a[<i]<b>>c>", "a[<i]<b>>c", 1)
  expect_dropped("<[b]><[i]>", "[b][i]", 2)
}

test "every tag stays if the post would still be read differently" {
  expect_kept(
    each(
      "<a>[img]a[img]<=>[img]b[/img]",
      "[quote]<a[/quote][Color Black]>",
      `<a>[b="a]<b>[color="#eeeeee"]c>"]`,
      `<a>[b="a]<>[color="#eeeeee"]>[i="]`,
    )
  )
}

test "a tag goes if the words around it join into other words" {
  name = each("0", "sic", "see below", "img", "url", "code", "Left Alt", "Background")
  expect_dropped("a[<{name}>]", "a[{name}]", 1)
}
