// A slow, plain reader of the posts that the tests in this folder draw. It mustn't call the
// program's reader, which it checks.
import ../color { Color, rgb }
import ../theme { Look }
import ./measures { distance }

pub data Letter { letter: Char, text: Color, background: Color, is_locked: Bool }
data Open { name: Text, color: Color }

// `skeleton` is the post without its color tags and its highlights' values. `backgrounds` has what
// shows behind each letter and space.
pub data Reading { letters: List<Letter>, backgrounds: List<Color>, skeleton: Text }

pub fn read_post(post: Str, look: Look) -> Reading {
  var open = List<Open>(), letters = List<Letter>(), skeleton = "", rest = post
  var backgrounds = List<Color>()
  while rest.char_list().first() is some(letter) {
    if letter != '[' {
      text = open.last_where(tag => tag.name is "color" | "url")?.color else look.text
      background =
        open.last_where(tag => tag.name is "highlight" | "quote")?.color else look.background
      if letter == 'x' {
        letters.push(Letter { letter, text, background, is_locked: false })
      }

      if letter == 'a' {
        letters.push(Letter { letter, text: look.link, background, is_locked: true })
      }

      if letter == 'c' {
        letters.push(Letter { letter, text: look.text, background: look.quote, is_locked: true })
      }

      if letter != '\n' {
        backgrounds.push(if letter == 'c' { look.quote } else { background })
      }

      skeleton.push_char(letter)
      rest = rest[1..]
      continue
    }

    (tag, after) = rest[1..].cut(']')
    rest = after else panic("a tag ends")
    (name, value) = tag.cut('=')
    if name is not "color" | "/color" {
      skeleton += "[{if name == "highlight" { name } else { tag }}]"
    }

    if name is "color" | "highlight" {
      code = (value else "").trim_prefix("#").parse_digits(16) else panic("a value is in hex")
      open.push(Open { name, color: rgb(Int(code)) })
    } else if name is "url" | "quote" {
      open.push(Open { name, color: if name == "url" { look.link } else { look.quote } })
    } else if open.find_last_where(each => "/{each.name}" == name) is some(at) {
      if name == "/quote" { open.truncate(at) } else { _ = open.remove(at) }
    }
  }

  Reading { letters, backgrounds, skeleton }
}

// The page and a quotation show around their text, even if all of that is highlighted.
pub fn backgrounds_in(post: Str, look: Look) -> List<Color> {
  var shown = read_post(post, look).backgrounds
  shown.push(look.background)
  if post.contains("[quote]") { shown.push(look.quote) }
  shown
}

pub fn is_same_pair(a: Letter, b: Letter) -> Bool {
  a.text == b.text and a.background == b.background
}

// One letter, in the original post and in the adapted one.
pub data Seen { was: Letter, now: Letter }

pub fn is_still_hidden(seen: Seen) -> Bool {
  distance(seen.was.text, seen.was.background) < 0.025 and seen.now.text == seen.now.background
}

// Whether code or an address among these letters had the same colors as this one.
pub fn has_locked_colors(was: Letter, letters: [Seen]) -> Bool {
  letters.any(each => each.was.is_locked and is_same_pair(each.was, was))
}
