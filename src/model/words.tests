// Words in brackets are adapted as any other words are.
import random
import ../adapt { adapt }
import ../color { Pair }
import ../palette { Palette }
import ../samples { draw }
import ./draws { Token, draw_post, theme_of }
import ./trial { adapted_text }

// Checks that `prose` is adapted as a word would be, wherever it stands in a drawn post.
fn check_is_word(edit rng: random.Rng, prose: Str) {
  palette = Palette(theme_of(:nord), 4.5)
  sources = Token.all
      .filter(token => token is not :link | :end_link)
      .map(token => Text(token.source))
    + ["[url=a]x[/url]", "[email]a[/email]", "[img]a[/img]", "[attachment=0]a[/attachment]"]
  post = draw_post(edit rng, 12, sources, ["x", "WORD"])
  expect adapted_text(post.replace("WORD", prose), palette)
    == adapted_text(post, palette).replace("WORD", prose)
}

test "a picture or an address that's never closed is a word, whatever follows it" (seed: u64) {
  var rng = random.new(seed)
  for _ in 0..20 {
    prose = draw(edit rng, ["[url]", "[EMAIL]", "[img]", "[img=a]", "[attachment=7]"])
    check_is_word(edit rng, prose)
  }
}

test "a forum's own tag that holds only text is a word, whatever the text" (seed: u64) {
  parts = ["a", " ", "\n", "[", "]", "[]", "[0]", "[mod]", "[ b]", "[/", "[x+1]", "[n=1]"]
  var rng = random.new(seed)
  for _ in 0..20 {
    text = List.filled_by(rng.below(5), _ => draw(edit rng, parts)).join("-+")
    check_is_word(edit rng, "{draw(edit rng, ["[own]", "[own=7]"])}{text}[/own]")
  }
}

// The parts of a post, in groups that are drawn together. A part that begins with a bracket is a
// single tag. One that begins with x is text, and may hold tags where nothing is markup.
const bracketed_groups: List<List<Text>> = [
  ["[Color Black]"],
  ["[colour red]"],
  ["[color]"],
  ["[color=red]"],
  ["[color=black]"],
  ["[/color]"],
  ["[/color]"],
  ["[/COLOUR]"],
  ["[Background]"],
  ["[background=cyan]"],
  ["[/background]"],
  ["[bg]"],
  ["[highlight]"],
  ["[highlight cyan]"],
  ["[highlight=cyan]"],
  ["[/highlight]"],
  ["[Left Alt]"],
  ["[Left]"],
  ["[left=1]"],
  ["[/left]"],
  ["[b]"],
  ["[b ]"],
  ["[* note]"],
  ["[quote of the day]"],
  ["[quote]"],
  ["[quote by=Ann]"],
  ["[/quote]"],
  ["[email removed]"],
  ["[/email]"],
  ["[url here]"],
  ["[url=a]"],
  ["[/url]"],
  ["[url]", "a", "[/url]"],
  ["[own words]"],
  ["[own=1]"],
  ["[/own]"],
  ["[own]", "x", "[/own]"],
  ["[code here]"],
  ["[plain text]"],
  ["[img here]"],
  ["[code c]", "c", "[/code]"],
  ["[img=a]", "[img here]", "[/img]"],
  ["x[code][/color][/left][highlight=red][/code]"],
  ["x[plain][color=red][/email][/plain]"],
  ["x[img][/background][/img]"],
  ["x[font='[/color]']"],
  ["x"],
  ["x"],
  [" "],
]

fn name_in(tag: Str) -> Text {
  tag.trim_chars(ascii_set("[/]")).cut(' ').0.cut('=').0.lower_ascii().replace("colour", "color")
}

// The position of each part that's words in brackets, by the rule in README.md.
fn find_words_in_brackets(parts: [Text]) -> List<Size> {
  var open = List<Size>()
  for at, part in parts {
    if part.starts_with("[/") {
      named = open.filter(each => name_in(parts[each]) == name_in(part))
      closed = named.last_where(each => parts[each].has('=')) else named.last()
      open.retain(each => each != closed)
    } else if part.starts_with("[") {
      open.push(at)
    }
  }

  open.filter(at => {
    is_color = name_in(parts[at]) is "color" | "highlight" | "background" | "bg"
    not parts[at].has('=') and (is_color or parts[at].trim_suffix("]").words().count() > 1)
  })
}

// Respells a tag so that it can't be words. Links that have no value are never drawn unclosed.
fn with_equals(part: Str) -> Text {
  if not part.starts_with("[") or part.starts_with("[/") or part.has('=') or part == "[url]" {
    return part
  }

  if part.has(' ') { part.replace(" ", "=") } else { part.replace("]", "=yellow]") }
}

fn pairs_in(post: Str, palette: Palette) -> List<(Pair, Pair)> {
  adapt(post, palette).changes.map(change => (change.before, change.after))
}

test "words in brackets are adapted as any words are, and all other tags are tags" (seed: u64) {
  palette = Palette(theme_of(:nord), 4.5)
  var rng = random.new(seed)
  for _ in 0..50 {
    // A post that repeats a few neighbors in the list is the likeliest to pair them up.
    groups = List
      .filled_by(3, _ => rng.below(bracketed_groups.size))
      .flat_map(at => bracketed_groups[at..].first_items(5))
    parts = List.filled_by(rng.below(14), _ => draw(edit rng, groups)).flat_map(group => group)
    words = find_words_in_brackets(parts)
    post = parts.join("")
    unbracketed = List.filled_by(parts.size, at => {
      if words.has(at) { "<{parts[at].trim_chars(ascii_set("[]"))}>" } else { parts[at] }
    })

    for drops_plain in [false, true] {
      adapted = adapt(post, palette, drops_plain)
      wanted = adapt(unbracketed.join(""), palette, drops_plain)

      // A plain tag that its quotation ends may be waiting for a closing tag that comes later. If
      // words would get that in its place, all of the tags stay.
      if post.contains("[/quote]") and adapted.dropped_count == 0 and wanted.dropped_count > 0 {
        expect adapted.post == adapt(post, palette).post and not words.is_empty()
        continue
      }

      expect adapted.post == wanted.post.replace("<", "[").replace(">", "]")
      expect adapted.changes == wanted.changes and adapted.unread == wanted.unread
    }

    respelled =
      unbracketed.map(part => if part == "[color]" { "[color=]" } else { with_equals(part) })
    expect pairs_in(post, palette) == pairs_in(respelled.join(""), palette)
  }
}
