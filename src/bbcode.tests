import ./color { rgb }

fn texts_of(post: Str, kind: Kind) -> List<Text> {
  split(post).filter(piece => piece.kind == kind).map(piece => piece.bytes.utf8_lossy())
}

test "a color's value is a piece of its own" {
  red = Tint { color: rgb(0xff0000) }
  expect texts_of(`[COLOR="Red"]a[/COLOR]`, :color(red)) == ["Red"]
  expect texts_of("[bgcolor=#f00]a[/bgcolor]", :highlight(red)) == ["#f00"]
  expect texts_of("[highlight]a[/highlight]", :highlight(none)) == [""]
  expect texts_of("[color=reddish]a[/color]", :unreadable(:color)) == ["reddish"]
}

test "words leave out markup and the whitespace around them" {
  expect texts_of("\u{feff} a b\r\n[b] [/b][list][*]c[/list]\n", :words) == ["a b", "c"]
  expect texts_of("a[/color]b", :words) == ["a", "b"]
}

test "whitespace is a blank only if it takes room among the words" {
  expect texts_of("[b] [/b]\r\n[b]\ta\n [code] c [/code][img] [/img]", :blank) == [" ", "\t", "\n "]
}

test "brackets in prose are words" {
  expect texts_of("see [1], x[n] and [ [sic]", :words) == ["see [1], x[n] and [ [sic]"]
  expect texts_of("the [code] tag", :words) == ["the [code] tag"]
}

test "a closing tag goes to the latest open tag of its name, those with an equals sign first" {
  expect texts_of("[Left Alt][left x]a[/left]", :words) == ["[Left Alt]", "a"]
  expect texts_of("[colour=red][Color Black][/color]", :words) == ["[Color Black]"]
  expect texts_of("[color=red][Color Black]a[/color][/color]", :words) == ["a"]
  expect texts_of("[Background]a[/highlight]", :words) == ["[Background]a"]
  expect texts_of("[quote][bg]a[/quote][/bg]", :words) == ["a"]
  expect texts_of("[code here][code]a[/code]", :words) == ["[code here]"]
  expect texts_of("[url t=1]a[url here][/url]", :address) == ["a[url here]"]
  expect texts_of("[img=a]b[img here][/img]", :words) == []
}

test "a tag that's only shown in code neither closes another nor takes its closing tag" {
  expect texts_of("[Color Black][code][/color][/code]", :words) == ["[Color Black]"]
  expect texts_of("[bg][code][bg=red][/code]a[/bg]", :words) == ["a"]
  expect texts_of("[code][code=c][/code][code c]a[/code]", :code) == ["[code=c]", "a"]
}

test "tags inside code, addresses, pictures and noparse aren't markup" {
  expect texts_of("[code][color=red]a[/color][/CODE]", :code) == ["[color=red]a[/color]"]
  expect texts_of("[url]/?a[b]=1[/url]", :address) == ["/?a[b]=1"]
  expect texts_of("[url]/?a[url]=1[/url]", :address) == ["/?a[url]=1"]
  expect texts_of("[code]a [code] b[/code]", :code) == ["a [code] b"]
  expect texts_of("[img]a.png[/img]", :words) == []
  expect texts_of("a [noparse][b][/noparse] c", :words) == ["a [noparse][b][/noparse] c"]
}

test "a link whose value is only spaces has none" {
  expect texts_of(`[url=" "]a[/url]`, :address) == ["a"]
  expect texts_of(`[url=" "]a`, :words) == [`[url=" "]a`]
}

test "a link that has attributes and no value is a bare address" {
  tag = each(
    `[URL unfurl="true"]`,
    "[url t=1]",
    "[url nofollow t = 1]",
    "[url t='[1]']",
    "[url= t=1]",
    `[url="" t=1]`,
    `[url="" t="1"]`,
    "[url=' ' nofollow]",
    `[url="";7]`,
  )
  expect texts_of("{tag}a[/url]", :address) == ["a"]
  expect texts_of("[email t=1]a[/email]", :address) == ["a"]
}

test "a link that has a value has words, with or without attributes" {
  tag = each(
    "[url=a t=1]",
    `[url="a" t=""]`,
    "[url=t=1]",
    `[url=" t=1"]`,
    "[url= http://a?t=1]",
    "[url http://a?t=1]",
    "[url faq]",
    "[url =a]",
    `[url=""a]`,
    `[url="' t=1]`,
  )
  expect texts_of("{tag}a[/url]", :words) == ["a"]
}

test "a forum's own tag is never cut off from its closing tag" {
  expect texts_of("ask [user]12[/user]", :words) == ["ask [user]12[/user]"]
  expect texts_of("[spoiler]a [b]c[/b][/spoiler]", :words) == ["a", "c"]
}

test "any bytes can be split" (post: List<u8>) { expect join(split(post)) == post }
