// Writes a plan's colors into a post.
import ./bbcode { Piece, join }
import ./cascade { Rendering, render }
import ./color { Color, Pair, Tint }
import ./plan { Plan }
import ./theme { Look }

// The color to write for each piece that needs one, by its position.
pub type NewColors = Map<Size, Color>

// All that may be done to a post: each piece stays in its place, and keeps its bytes or is given a
// color.
pub spec fn recolored(pieces: [Piece], colors: NewColors) -> [u8] {
  range_list(0, pieces.size).flat_map(at => recolored_piece(pieces[at], colors.get(at)))
}

spec fn recolored_piece(piece: Piece, new_color: Color?) -> [u8] {
  color = new_color else return piece.bytes
  value = "{color}".bytes
  match piece.kind {
    :color(_) | :highlight(some(_)) => value
    :highlight(none) => "=".bytes + value
    :words => "[color=".bytes + value + "]".bytes + piece.bytes + "[/color]".bytes
    else => piece.bytes
  }
}

pub fn rewrite(pieces: [Piece], colors: NewColors) -> List<u8> {
  claim result == recolored(pieces, colors)

  join(with_colors(pieces, colors))
}

pub spec fn is_planned(color: Color, plan: Plan) -> Bool {
  any _, pair in plan { color == pair.text or color == pair.background }
}

// Gives each color and highlight tag a new value. Then it gives a color to any words that still
// wouldn't inherit their replacement on a page with the new look.
pub fn place_colors(pieces: [Piece], original: Rendering, plan: Plan, look: Look) -> NewColors {
  claim every _, color in result { is_planned(color, plan) }

  var colors = choose_values(pieces, original, plan)
  revalued = render(with_colors(pieces, colors), look)
  for at, run in original.runs {
    wanted = plan[run.pair].text
    if not run.is_locked and revalued.runs[at].pair.text != wanted { colors[run.piece] = wanted }
  }

  colors
}

// A color tag suits the text that's on its own background if there is any, and otherwise the first
// text that it colors.
fn choose_values(pieces: [Piece], original: Rendering, plan: Plan) -> NewColors {
  claim every _, color in result { is_planned(color, plan) }

  at_tag = Map.of(original.values, value => (value.piece, value.pair))
  var served = Map<Size, Pair>()
  for run in original.runs {
    if run.color_tag is some(tag) and (not served.has(tag) or run.pair == at_tag[tag]) {
      served[tag] = run.pair
    }
  }

  Map.of(original.values, value => {
    pair = plan[served.get(value.piece) else value.pair]
    (value.piece, if pieces[value.piece].kind is :color(_) { pair.text } else { pair.background })
  })
}

fn with_colors(pieces: [Piece], colors: NewColors) -> List<Piece> {
  claim result.flat_map(piece => piece.bytes) == recolored(pieces, colors)

  var colored = List<Piece>()
  for at, piece in pieces {
    invariant colored.flat_map(each => each.bytes)
      == range_list(0, at).flat_map(i => recolored_piece(pieces[i], colors.get(i)))

    colored.push(if colors.get(at) is some(color) { with_color(piece, color) } else { piece })
  }

  colored
}

fn with_color(piece: Piece, color: Color) -> Piece {
  claim result.bytes == recolored_piece(piece, color)

  match piece.kind {
    :color(_) => Piece { kind: :color(Tint { color }), bytes: "{color}".into_bytes() }
    :highlight(tint) => {
      value = if tint is none { "={color}" } else { "{color}" }
      Piece { kind: :highlight(Tint { color }), bytes: value.into_bytes() }
    }

    // Words hold no markup, so a pair of tags around them can't disturb how others nest.
    :words => Piece { kind: :words, bytes: concat(["[color={color}]", piece.bytes, "[/color]"]) }
    else => piece
  }
}
