// Writes a plan's colors into a post.
import ./bbcode { Piece, without_colors }
import ./cascade { Rendering, render }
import ./color { Color, Pair, Tint }
import ./plan { Plan }
import ./theme { Look }

// Gives each color and highlight tag a new value. Then it puts a color tag around any words that
// still wouldn't inherit their replacement on a page with the new look.
pub fn rewrite(pieces: [Piece], original: Rendering, plan: Plan, look: Look) -> List<Piece> {
  claim without_colors(result) == without_colors(pieces)

  revalued = with_values(pieces, choose_values(original, plan))
  with_added_tags(revalued, find_missing_colors(original, render(revalued, look), plan))
}

// Returns the new colors for each value, by its piece. A color tag suits the text that's on its own
// background if there is any, and otherwise the first text that it colors.
fn choose_values(original: Rendering, plan: Plan) -> Map<Size, Pair> {
  at_tag = Map.of(original.values, value => (value.piece, value.pair))
  var served = Map<Size, Pair>()
  for run in original.runs {
    if run.color_tag is some(tag) and (not served.has(tag) or run.pair == at_tag[tag]) {
      served[tag] = run.pair
    }
  }

  Map.of(original.values, value => (value.piece, plan[served.get(value.piece) else value.pair]))
}

fn find_missing_colors(original: Rendering, revalued: Rendering, plan: Plan) -> Map<Size, Color> {
  var missing = Map<Size, Color>()
  for at, run in original.runs {
    wanted = plan[run.pair].text
    if not run.is_locked and revalued.runs[at].pair.text != wanted { missing[run.piece] = wanted }
  }

  missing
}

fn with_values(pieces: [Piece], values: Map<Size, Pair>) -> List<Piece> {
  claim without_colors(result) == without_colors(pieces)

  var revalued = List<Piece>()
  for at, piece in pieces {
    invariant without_colors(revalued) == without_colors(pieces[..at])

    revalued.push(match piece.kind {
      :color(_) => color_value(values[at].text)
      :highlight(tint) => highlight_value(values[at].background, was_bare: tint is none)
      else => piece
    })
  }

  revalued
}

fn color_value(color: Color) -> Piece {
  Piece { kind: :color(Tint { color }), bytes: "{color}".into_bytes() }
}

fn highlight_value(color: Color, was_bare: Bool) -> Piece {
  value = if was_bare { "={color}" } else { "{color}" }
  Piece { kind: :highlight(Tint { color }), bytes: value.into_bytes() }
}

// A piece of words holds no markup, so a pair of tags around one can't disturb how others nest.
fn with_added_tags(pieces: [Piece], missing: Map<Size, Color>) -> List<Piece> {
  claim without_colors(result) == without_colors(pieces)

  var tagged = List<Piece>()
  for at, piece in pieces {
    invariant without_colors(tagged) == without_colors(pieces[..at])

    if missing.get(at) is some(color) {
      tagged.push(Piece { kind: :added, bytes: "[color={color}]".into_bytes() })
      tagged.push(piece)
      tagged.push(Piece { kind: :added, bytes: copy "[/color]".bytes })
    } else {
      tagged.push(piece)
    }
  }

  tagged
}
