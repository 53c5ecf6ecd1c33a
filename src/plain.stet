// Leaves out of an adapted post the color tags that only give text the color it would have anyway.
import ./bbcode { Piece, byte_order_mark, find_possible_markup, split }
import ./cascade { ColorTag, find_color_tags, render }
import ./color { Pair, Tint }
import ./theme { Look }

// A post, and the number of opening tags that were left out of it.
pub data Stripped { post: List<u8>, dropped_count: Size }

pub fn drop_plain(post: [u8], look: Look) -> Stripped {
  pieces = split(post)
  tags = find_color_tags(pieces)
  joining = find_joining(pieces, find_plain(pieces, tags, Set(), look))
  plain = find_plain(pieces, tags, joining, look)
  shorter = without(pieces, plain)

  // Very odd markup can still change its meaning. Trying again could take a pass for each tag.
  is_same = (joining.is_empty() or find_joining(pieces, plain).is_empty())
    and letters_of(shorter, look) == letters_of(post, look)
  if not is_same { return Stripped { post, dropped_count: 0 } }

  Stripped { post: shorter, dropped_count: plain.size }
}

// The tags that can go, if those in `kept` stay.
fn find_plain(
  pieces: [Piece],
  tags: [ColorTag],
  kept: Set<ColorTag>,
  look: Look,
) -> List<ColorTag> {
  var plain = Map<Size, ColorTag>()
  for tag in tags {
    is_plain = pieces[tag.value].kind == :color(Tint { color: look.text })
    overrides = tag.is_in_link or (tag.outer is some(outer) and not plain.has(outer))
    if is_plain and not overrides and not kept.has(tag) { plain[tag.value] = tag }
  }

  plain.values()
}

// Where a tag, or its closing tag, was taken out of a post.
data Seam { at: Size, tag: ColorTag }

// Without these tags, the text around some of them may join into markup, as in a[[color=…]i]. This
// finds the first of them in each such place.
fn find_joining(pieces: [Piece], dropped: [ColorTag]) -> Set<ColorTag> {
  owners = Map.of_pairs(dropped.flat_map(tag => tag.pieces().map(at => (at, tag))))
  var seams = List<Seam>(), size: Size = 0
  for at, piece in pieces {
    if owners.get(at) is some(tag) {
      seams.push(Seam { at: size, tag })
    } else {
      size += piece.bytes.size
    }
  }

  Set.of(find_possible_markup(without(pieces, dropped)).filter_map(span => {
    next = try seams.get(seams.partition_point(seam => seam.at <= span.start))
    if next.at < span.end { next.tag } else { none }
  }))
}

fn without(pieces: [Piece], tags: [ColorTag]) -> List<u8> {
  dropped = Set.of(tags.flat_map(tag => tag.pieces()))
  var post = List<u8>()
  for at, piece in pieces {
    if not dropped.has(at) { post.extend(piece.bytes) }
  }

  post
}

// One byte of visible text, and how it's drawn.
pub data Letter { byte: u8, pair: Pair, is_locked: Bool }

// Dropping a tag joins runs, so posts are compared by their letters. It can also leave a forum's
// own tag holding only text, which is no change to that tag.
pub fn letters_of(post: [u8], look: Look) -> List<Letter> {
  pieces = split(post, keeps_own_tags_whole: false)
  var letters = List<Letter>()
  for run in render(pieces, look).runs {
    for byte in pieces[run.piece].bytes.replace(byte_order_mark, "") {
      if byte.is_space() { continue }
      letters.push(Letter { byte, pair: run.pair, is_locked: run.is_locked })
    }
  }

  letters
}
