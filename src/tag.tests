fn argument_of(source: Str) -> Text? {
  tag = try read_tag(source, 0)
  source[tag.argument.start..tag.argument.end]
}

test "a name can be in either case" {
  expect read_tag("a[B]c", 1)
    is some(Tag { name: "b", is_closing: false, is_bare: true, end: 4, .. })
  expect read_tag("[/Color]", 0) is some(Tag { name: "color", is_closing: true, end: 8, .. })
}

test "an argument leaves out its quotation marks and spaces" {
  source = each(`[color=red]`, `[color="red"]`, `[color='red']`, `[color= " red " ]`)
  expect argument_of(source) == "red"
}

test "an argument can be free text" {
  expect argument_of(`[quote="[mod] Ann"]`) == "[mod] Ann"
  expect argument_of(`[quote=O'Brien]`) == "O'Brien"
  expect argument_of(`[quote="Ann]`) == `"Ann`
  expect argument_of(`[quote author=Ann]`) == "author=Ann"
  expect argument_of(`[color=]`) == ""
}

test "a stray mark leaves a value unquoted, and no pair can follow a quoted one" {
  expect argument_of(`[quote='Tis [mod] Ann]`) == "'Tis [mod] Ann"
  expect argument_of(`[quote="[mod] Ann]Say "hi" [b]`) == `"[mod] Ann`
  expect argument_of(`[quote="Ann" date=[7]]`) is none
}

test "other brackets aren't tags" {
  source = each("[", "[/", "[]", "[ b]", "[b", "[b=x", "[b=x[i]", "[b=x\n]", "[/b=x]", "[a+b]")
  expect read_tag(source, 0) is none
}

// Whether this is on one line, and each of its brackets is part of a pair that isn't a closing tag.
fn has_only_pairs(value: Str) -> Bool {
  parts = value.split('[').list()
  not value.has('\n')
    and not parts[0].has(']')
    and parts[1..].all(part => part.count("]") == 1 and not part.starts_with("/"))
}

test "an unquoted value ends at the first bracket that closes no pair, in any short text" {
  (opening, allows_pairs) = each(
    ("[url=", true),
    ("[EMAIL=", true),
    ("[quote=", true),
    ("[quote a=", false),
    ("[color=", false),
    ("[img=", false),
  )
  var texts: List<Text> = [""]
  for _ in 0..6 {
    texts = texts.flat_map(text => ["[", "]", "/", "a", "\n"].map(next => "{text}{next}"))
    for text in texts {
      value = List.filled_by(text.size, size => Text(text[..size])).first_where(start => {
        text[start.size] == ']' and has_only_pairs(start) and (allows_pairs or not start.has('['))
      })

      expect read_tag(opening + text, 0).map(tag => Int(tag.end))
        == value.map(found => "{opening}{found}]".size)
    }
  }
}
