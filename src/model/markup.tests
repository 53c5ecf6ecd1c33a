// How a tag is spelled makes no difference to the colors of a drawn post.
import random
import ../adapt { adapt }
import ../palette { Palette }
import ../samples { draw }
import ./draws { Token, draw_full_theme, draw_post, theme_of, token_sources }
import ./trial { adapted_text }

// What may follow the name of a link or a quotation: a quoted value that holds anything but its own
// mark, or a value with a stray mark.
fn draw_argument(edit rng: random.Rng) -> Text {
  (mark, other_mark) = draw(edit rng, [("\"", "'"), ("'", "\"")])
  parts = ["[", "]", "[b]", "[/url]", "[color=#ff0000]", "=", " ", "Ann", other_mark]
  value = List.filled_by(1 + rng.below(4), _ => draw(edit rng, parts)).join("")
  quoted = "{mark}{value}{mark}{draw(edit rng, ["", ";7", " pid='7'"])}"
  draw(edit rng, ["=", " name="]) + draw(edit rng, [quoted, "{mark}Ann", "O{mark}Brien"])
}

test "a post is adapted the same, whatever its links and quotations say in their tags" (seed: u64) {
  palette = Palette(theme_of(:nord), 4.5)
  sources = token_sources + ["it's", "\"x\" ", "xs' "]
  var rng = random.new(seed)
  for _ in 0..20 {
    post = draw_post(edit rng, 12, sources)
    (tag, name) = draw(edit rng, [("[quote]", "quote"), ("[url=a]", "url")])
    respelled = "[{name}{draw_argument(edit rng)}]"

    // A link has no value if it's only spaces or an attribute. No token is spelled in capitals.
    is_bare = [`[url=""`, "[url=''", "[urlname="].any(start => {
      respelled.replace(" ", "").starts_with(start)
    })

    plain = if is_bare { "[URL]" } else { tag }

    // A bare address's tag is text unless it's closed, and then any tag that it holds is markup.
    rest = if is_bare and respelled.count("[") > 1 { "a[/url]" } else { "" }
    expect adapted_text("{tag}{post}".replace(tag, "{respelled}{rest}"), palette)
      == adapted_text("{tag}{post}".replace(tag, "{plain}{rest}"), palette)
        .replace(plain, respelled)
  }
}

// An unquoted value that has pairs of brackets, some of which look like tags.
fn draw_paired_value(edit rng: random.Rng) -> Text {
  pairs = ["[]", "[b]", "[a/]", "[color=#ff0000]", "[highlight]", "[url]", "[quote=a]", "[code]"]
  others = ["", "", "a", "/?a", "=1", " Ann", "'"]
  draw(edit rng, others)
    + List
      .filled_by(1 + rng.below(3), _ => "{draw(edit rng, pairs)}{draw(edit rng, others)}")
      .join("")
}

test "a value with pairs of brackets is adapted as it is between quotation marks" (seed: u64) {
  palette = Palette(theme_of(:nord), 4.5)
  sources = token_sources + ["TAG", "[/email]", "[", "]"]
  var rng = random.new(seed)
  for _ in 0..20 {
    post = draw_post(edit rng, 12, sources)
    name = draw(edit rng, ["url", "EMAIL", "Quote"])
    value = draw_paired_value(edit rng)
    (unquoted, quoted) = ("[{name}={value}]", "[{name}=\"{value}\"]")
    tagged = "{draw(edit rng, Token.all).source}TAGx{post}"
    adapted = adapted_text(tagged.replace("TAG", unquoted), palette)
    expect adapted.count(unquoted) == tagged.count("TAG")
    expect adapted == adapted_text(tagged.replace("TAG", quoted), palette).replace(quoted, unquoted)
  }
}

test "a link with an empty value, or just attributes, is adapted as one with neither" (seed: u64) {
  sources = token_sources + ["TAG", "TAGa[/url]", "TAGa[/email]"]
  var rng = random.new(seed)
  for _ in 0..20 {
    palette = Palette(draw_full_theme(edit rng), 4.5)
    post = draw_post(edit rng, 12, sources)
    name = draw(edit rng, ["URL", "email"])
    spaces = List.filled_by(3, _ => " ".repeat(rng.below(3)))
    mark = draw(edit rng, ["", "\"", "'"])
    attributes = draw(edit rng, ["", "", " t=1", ` unfurl="true" t=''`])
    value = draw(edit rng, ["", "={spaces.join(mark)}"])
    (bare, empty) = ("[{name}]", "[{name}{value}{attributes}]")
    with_bare = adapt(post.replace("TAG", bare), palette)
    with_empty = adapt(post.replace("TAG", empty), palette)
    expect with_empty.post.utf8_lossy() == with_bare.post.utf8_lossy().replace(bare, empty)
    expect with_empty.changes == with_bare.changes
  }
}
