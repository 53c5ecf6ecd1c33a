import ./bbcode { split }

fn seen(post: Str) -> List<Text> {
  pieces = split(post)
  render(pieces, Look {}).runs.map(run => "{pieces[run.piece].bytes.utf8_lossy()} {run.pair}")
}

test "a color and a highlight each inherit the other half" {
  expect seen("a[color=red]b[highlight]c[color=navy]d[/color][/highlight]e[/color]") == [
    "a #000000 on #ffffff",
    "b #ff0000 on #ffffff",
    "c #ff0000 on #ffff00",
    "d #000080 on #ffff00",
    "e #ff0000 on #ffffff",
  ]
}

test "a link overrides a color around it, but not one inside it" {
  expect seen("[color=red][bg=pink][url=x]a[color=green]b[/color][/url][url]c[/url]")
    == ["a #0000ee on #ffc0cb", "b #008000 on #ffc0cb", "c #0000ee on #ffc0cb"]
}

test "a quotation covers a highlight and inherits a color, and code inherits neither" {
  expect seen("[color=red][highlight=yellow][quote]a[/quote]b[code]c[/code]")
    == ["a #ff0000 on #eeeeee", "b #ff0000 on #ffff00", "c #000000 on #eeeeee"]
}

test "a pair that covers no text doesn't occur" {
  expect seen("[color=red] [color=green]a[/color]\n[/color]") == ["a #008000 on #ffffff"]
}

test "tags can overlap, and a stray closing tag does nothing" {
  expect seen("[/color][color=red][highlight]a[/color]b[/highlight][/quote]c")
    == ["a #ff0000 on #ffff00", "b #000000 on #ffff00", "c #000000 on #ffffff"]
}

test "the end of a quotation closes what was opened in it" {
  expect seen("[color=red][quote][color=green][highlight=yellow]a[/quote]b")
    == ["a #008000 on #ffff00", "b #ff0000 on #ffffff"]
}

test "a value that isn't a color has no effect, but takes its closing tag" {
  expect seen("[color=red][color=reddish]a[/color]b[/color]c")
    == ["a #ff0000 on #ffffff", "b #ff0000 on #ffffff", "c #000000 on #ffffff"]
}

test "a translucent color shows what's under it" {
  expect seen("[highlight=yellow][highlight=transparent][color=#00000080]a")
    == ["a #7f7f00 on #ffff00"]
}
