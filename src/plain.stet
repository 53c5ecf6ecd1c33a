// Leaves out of an adapted post the color tags that only give text the color it would have anyway.
import ./bbcode { Piece, byte_order_mark, find_possible_markup, split, split_finely }
import ./cascade { ColorTag, find_color_tags, render }
import ./color { Pair, Tint }
import ./spaces { encoding_of }
import ./theme { Look }

// A post, and the tags that were left out of it.
pub data Stripped { post: List<u8>, dropped: List<ColorTag> }

pub fn drop_plain(post: [u8], look: Look) -> Stripped {
  // The words are the same, and are drawn in the same colors.
  claim letters_of(result.post, look) == letters_of(post, look)

  // Nothing is left out but color tags of exactly the theme's text color.
  claim result.post == left_by(result.dropped, split(post))
  claim every tag in result.dropped { is_plain(tag, split(post), look) }

  pieces = split(post)
  tags = find_color_tags(pieces)
  joining = find_joining(pieces, find_plain(pieces, tags, Set(), look))
  plain = find_plain(pieces, tags, joining, look)
  shorter = without(pieces, plain)

  // Very odd markup can still change its meaning. Trying again could take a pass for each tag.
  is_same = (joining.is_empty() or find_joining(pieces, plain).is_empty())
    and letters_of(shorter, look) == letters_of(post, look)
  if not is_same {
    proof all_is_left(pieces, pieces.size)
    return Stripped { post, dropped: [] }
  }

  Stripped { post: shorter, dropped: plain }
}

spec fn is_plain(tag: ColorTag, pieces: [Piece], look: Look) -> Bool {
  pieces.get(tag.value)?.kind == :color(Tint { color: look.text })
    and if tag.closing is some(closing) { pieces.get(closing)?.kind == :close(:color) }
}

spec fn left_by(dropped: [ColorTag], pieces: [Piece]) -> [u8] {
  range_list(0, pieces.size).flat_map(at => left_of_piece(dropped, pieces, at))
}

spec fn left_of_piece(dropped: [ColorTag], pieces: [Piece], at: Int) -> [u8] {
  if dropped.any(tag => tag.covers(at)) { [] } else { pieces[at].bytes }
}

proof fn all_is_left(pieces: [Piece], count: Int) {
  require 0 <= count <= pieces.size
  claim range_list(0, count).flat_map(at => left_of_piece([], pieces, at))
    == pieces[..count].flat_map(piece => piece.bytes)

  if count > 0 { all_is_left(pieces, count - 1) }
}

// The tags that can go, if those in `kept` stay.
fn find_plain(
  pieces: [Piece],
  tags: [ColorTag],
  kept: Set<ColorTag>,
  look: Look,
) -> List<ColorTag> {
  proved require every tag in tags { tag.is_in(pieces) }
  claim every tag in result { is_plain(tag, pieces, look) }

  var plain = Map<Size, ColorTag>()
  for tag in tags {
    has_text_color = pieces[tag.value].kind == :color(Tint { color: look.text })
    overrides = tag.is_in_link or (tag.outer is some(outer) and not plain.has(outer))
    if has_text_color and not overrides and not kept.has(tag) { plain[tag.value] = tag }
  }

  plain.values()
}

// Where a tag, or its closing tag, was taken out of a post.
data Seam { at: Size, tag: ColorTag }

// Without these tags, the text around some of them may join into markup, as in a[[color=…]i]. This
// finds the first of them in each such place.
fn find_joining(pieces: [Piece], dropped: [ColorTag]) -> Set<ColorTag> {
  owners = Map.of_pairs(dropped.flat_map(tag => tag.pieces().map(at => (at, tag))))
  var seams = List<Seam>(), size: Size = 0
  for at, piece in pieces {
    if owners.get(at) is some(tag) {
      seams.push(Seam { at: size, tag })
    } else {
      size += piece.bytes.size
    }
  }

  Set.of(find_possible_markup(without(pieces, dropped)).filter_map(span => {
    next = try seams.get(seams.partition_point(seam => seam.at <= span.start))
    if next.at < span.end { next.tag } else { none }
  }))
}

fn without(pieces: [Piece], tags: [ColorTag]) -> List<u8> {
  claim result == left_by(tags, pieces)

  dropped = Set.of(tags.flat_map(tag => tag.pieces()))
  var post = List<u8>()
  for at, piece in pieces {
    invariant post == range_list(0, at).flat_map(i => left_of_piece(tags, pieces, i))

    prove dropped.has(at) == tags.any(tag => tag.covers(at))
    if not dropped.has(at) { post.extend(piece.bytes) }
  }

  post
}

// One byte of visible text, and how it's drawn.
pub data Letter { byte: u8, pair: Pair, is_locked: Bool }

// Dropping a tag joins runs, so posts are compared by their letters. It can also leave a forum's
// own tag holding only text, which is no change to that tag.
pub fn letters_of(post: [u8], look: Look) -> List<Letter> {
  pieces = split_finely(post)
  encoding = encoding_of(post)
  var letters = List<Letter>()
  for run in render(pieces, look).runs {
    for byte in encoding.without_spaces(pieces[run.piece].bytes.replace(byte_order_mark, "")) {
      letters.push(Letter { byte, pair: run.pair, is_locked: run.is_locked })
    }
  }

  letters
}
