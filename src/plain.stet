// Leaves out of an adapted post the color tags that only give text the color it would have anyway.
import ./bbcode { Piece, byte_order_mark, split }
import ./cascade { ColorTag, find_color_tags, render }
import ./color { Pair, Tint }
import ./theme { Look }

// A post, and the number of opening tags that were left out of it.
pub data Stripped { post: List<u8>, dropped_count: Size }

pub fn drop_plain(post: [u8], look: Look) -> Stripped {
  pieces = split(post)
  plain = find_plain(pieces, look)
  shorter = without(pieces, plain)

  // The text on either side of a tag may join up into markup.
  if letters_of(shorter, look) != letters_of(post, look) {
    return Stripped { post, dropped_count: 0 }
  }

  Stripped { post: shorter, dropped_count: plain.size }
}

fn find_plain(pieces: [Piece], look: Look) -> List<ColorTag> {
  var plain = Map<Size, ColorTag>()
  for tag in find_color_tags(pieces) {
    is_plain = pieces[tag.value].kind == :color(Tint { color: look.text })
    overrides = tag.is_in_link or (tag.outer is some(outer) and not plain.has(outer))
    if is_plain and not overrides { plain[tag.value] = tag }
  }

  plain.values()
}

fn without(pieces: [Piece], tags: [ColorTag]) -> List<u8> {
  dropped = Set.of(tags.flat_map(tag => tag.pieces()))
  var post = List<u8>()
  for at, piece in pieces {
    if not dropped.has(at) { post.extend(piece.bytes) }
  }

  post
}

// One byte of visible text, and how it's drawn.
pub data Letter { byte: u8, pair: Pair, is_locked: Bool }

// Dropping a tag joins runs, so posts are compared by their letters. It can also leave a forum's
// own tag holding only text, which is no change to that tag.
pub fn letters_of(post: [u8], look: Look) -> List<Letter> {
  pieces = split(post, keeps_own_tags_whole: false)
  var letters = List<Letter>()
  for run in render(pieces, look).runs {
    for byte in pieces[run.piece].bytes.replace(byte_order_mark, "") {
      if byte.is_space() { continue }
      letters.push(Letter { byte, pair: run.pair, is_locked: run.is_locked })
    }
  }

  letters
}
