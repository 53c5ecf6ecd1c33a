import ./samples { dark_theme, green, red, yellow }

fn adapted(post: [u8]) -> List<u8> {
  adapt(post, Palette(dark_theme([red, green, yellow]), 4.5)).post
}

fn adapted_text(post: Str) -> Text { adapted(post).utf8_lossy() }

test "a post with no colors is unchanged" {
  post = each("", " \n", "a [b]b[/b]\r\n[quote=Ann][url]c[/url][/quote][code][color=red]d[/code]")
  expect adapted_text(post) == post
}

test "only the value of a tag changes" {
  expect adapted_text(`[COLOR="DarkRed"] a [/COLOR]`) == `[COLOR="#ff8080"] a [/COLOR]`
}

test "a post can be in an old encoding" {
  expect adapted(concat(["[color=red]caf", [0xe9]])) == concat(["[color=#ff8080]caf", [0xe9]])
}

test "plain words on a light highlight get a tag" {
  expect adapted_text("[highlight] a [b]b[/b][/highlight]")
    == "[highlight=#ffff80] [color=#181818]a[/color] [b][color=#181818]b[/color][/b][/highlight]"
}

test "a tag that reaches across two backgrounds suits its own" {
  expect adapted_text("[color=black][bg=yellow]a[/bg]b[/color]")
    == "[color=#eeeeee][bg=#ffff80][color=#181818]a[/color][/bg]b[/color]"
  expect adapted_text("[color=red][bg=yellow]a[/bg]b[/color]")
    == "[color=#ff8080][bg=#303030]a[/bg]b[/color]"
}

test "a tag whose text is all on a highlight suits that" {
  expect adapted_text("[color=black][bg=yellow]a[/bg][/color]")
    == "[color=#181818][bg=#ffff80]a[/bg][/color]"
}

test "a tag that colors no text still gets a color of the theme" {
  expect adapted_text("[color=green][/color][bg=maroon] [/bg]")
    == "[color=#80e080][/color][bg=#ff8080] [/bg]"
}

test "a value that isn't a color is left alone" {
  expect adapted_text("[color=NAME]a[/color]") == "[color=NAME]a[/color]"
}

table Fragment   | source: Str {
  open           | "["
  end            | "[/"
  close          | "]"
  equals         | "="
  quotes         | "=\""
  quotation_mark | "\""
  space          | " "
  line           | "\n"
  word           | "x"
  color          | "color"
  color_value    | "[color=navy]"
  quoted_value   | "[color=\"#0008\"]"
  bad_value      | "[color=x]"
  end_color      | "[/color]"
  highlight      | "[highlight]"
  end_highlight  | "[/highlight]"
  quote          | "[quote"
  end_quote      | "[/quote]"
  url            | "[url"
  end_url        | "[/url]"
  code           | "[code]"
  end_code       | "[/code]"
  noparse        | "[noparse]"
  end_noparse    | "[/noparse]"
  own            | "[x]"
  end_own        | "[/x]"
}

// Adapting panics if the result doesn't read back as planned.
test "broken markup reads back with the same words" (is_lit: Bool, fragments: List<Fragment>) {
  post = (if is_lit { "[highlight]" } else { "" }) + fragments.map(each => each.source).join("")
  expect words_of(adapted(post)) == words_of(post)
}

fn words_of(post: [u8]) -> List<Piece> {
  split(post).filter(piece => piece.kind is :words | :address | :code)
}
