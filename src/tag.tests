fn argument_of(source: Str) -> Text? {
  tag = try read_tag(source, 0)
  source[tag.argument.start..tag.argument.end]
}

test "a name can be in either case" {
  expect read_tag("a[B]c", 1)
    is some(Tag { name: "b", is_closing: false, is_bare: true, end: 4, .. })
  expect read_tag("[/Color]", 0) is some(Tag { name: "color", is_closing: true, end: 8, .. })
}

test "an argument leaves out its quotation marks and spaces" {
  source = each(`[color=red]`, `[color="red"]`, `[color='red']`, `[color= " red " ]`)
  expect argument_of(source) == "red"
}

test "an argument can be free text" {
  expect argument_of(`[quote="[mod] Ann"]`) == "[mod] Ann"
  expect argument_of(`[quote=O'Brien]`) == "O'Brien"
  expect argument_of(`[quote="Ann]`) == `"Ann`
  expect argument_of(`[quote author=Ann]`) == "author=Ann"
  expect argument_of(`[color=]`) == ""
}

test "other brackets aren't tags" {
  source = each("[", "[/", "[]", "[ b]", "[b", "[b=x", "[b=x[i]", "[b=x\n]", "[/b=x]", "[a+b]")
  expect read_tag(source, 0) is none
}
