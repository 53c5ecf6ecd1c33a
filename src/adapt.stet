// Adapts one post, and reads the result back to see how it really looks.
import ./bbcode { Kind, Piece, split }
import ./cascade { Run, render }
import ./change { Change, Swap }
import ./color { Color }
import ./likeness { is_hidden }
import ./palette { Palette }
import ./plain { Stripped, drop_plain, letters_of }
import ./plan { Plan, is_as_legible_as_can_be, make_plan }
import ./rewrite { NewColors, place_colors, recolored, rewrite }
import ./unread { Unread, find_unread }

pub type Adapted {
  pub readonly original: List<Piece>,
  pub readonly post: List<u8>,
  pub readonly changes: List<Change>,
  pub readonly bare_grounds: List<Swap>,  // the backgrounds of blanks and quotations
  pub readonly unread: List<Unread>,
  pub readonly dropped_count: Size,  // the plain color tags that were left out of `post`
  new_colors: ProofOnly<NewColors>,
  with_all_tags: ProofOnly<List<u8>>,  // `post`, before any were left out
}
  claim every change in @changes { change.piece < @original.size }
  claim @bare_grounds.size == @original.count(piece => piece.kind is :blank | :open_quote)

pub fn adapt(post: [u8], palette: Palette, drops_plain: Bool = false) -> Adapted {
  // The same color on the same background always gets the same replacement.
  claim every first in result.changes {
    every second in result.changes {
      if first.before == second.before { first.after == second.after }
    }
  }

  // The adapted post has the original's bytes, apart from color values and tags around words.
  claim result.original == split(post)
  claim result.with_all_tags == recolored(result.original, result.new_colors)

  // Tags are only left out if that was asked for, and all text is drawn as it would be with them.
  claim if drops_plain {
    result.post == drop_plain(result.with_all_tags, palette.theme.after).post
      and result.dropped_count == drop_plain(result.with_all_tags, palette.theme.after).dropped.size
  } else {
    result.post == result.with_all_tags and result.dropped_count == 0
  }

  claim letters_of(result.post, palette.theme.after)
    == letters_of(result.with_all_tags, palette.theme.after)

  // Read back, it has the same text, so no words have become markup or code, or the other way
  // round.
  claim text_of(split(result.with_all_tags)) == text_of(split(post))

  // All text is in the theme's colors, and so is each value that's written, even if it colors none.
  claim every change in result.changes { palette.theme.has_pair(change.after) }
  claim every _, color in result.new_colors { palette.has(color) }

  // Text is illegible only if it has the most contrast that the theme allows on its new background,
  // if it stays hidden, or if it has the colors of code or an address, where no tag can go.
  claim every change in result.changes {
    is_as_legible_as_can_be(change.after, palette)
      or (is_hidden(change.before) and change.after.text == change.after.background)
      or render(split(post), palette.theme.before).runs
        .any(run => run.is_locked and run.pair == change.before)
  }

  // The changes cover every run of the adapted post, in the colors that it really has.
  claim result.changes.map(change => change.after)
    == render(split(result.with_all_tags), palette.theme.after).runs.map(run => run.pair)
  claim result.changes.map(change => change.before)
    == render(split(post), palette.theme.before).runs.map(run => run.pair)

  // The same goes for the backgrounds that show with no text on them.
  claim result.bare_grounds.map(swap => swap.now)
    == render(split(result.with_all_tags), palette.theme.after).bare_grounds
  claim result.bare_grounds.map(swap => swap.was)
    == render(split(post), palette.theme.before).bare_grounds

  original = split(post)
  before = render(original, palette.theme.before)
  plan = make_plan(before, palette)
  colors = place_colors(original, before, plan, palette.theme.after)
  adapted = rewrite(original, colors)
  reread = split(adapted)
  if text_of(reread) != text_of(original) { panic("an adapted post has the text of its original") }
  after = render(reread, palette.theme.after)
  changes = pair_up(before.runs, after.runs, plan)
  spec with_all_tags = adapted
  stripped = if drops_plain {
    drop_plain(adapted, palette.theme.after)
  } else {
    Stripped { post: adapted, dropped: [] }
  }

  Adapted {
    unread: find_unread(original),
    original,
    new_colors: proof_only(colors),
    with_all_tags: proof_only(with_all_tags),
    post: stripped.post,
    dropped_count: stripped.dropped.size,
    changes,
    bare_grounds: pair_up_grounds(before.bare_grounds, after.bare_grounds),
  }
}

fn text_of(pieces: [Piece]) -> List<(Kind, [u8])> {
  pieces.filter_map(piece => {
    if piece.kind is :words | :address | :code { (piece.kind, piece.bytes[..]) } else { none }
  })
}

// The report is made from these, so it describes the bytes that are saved and not just the plan.
fn pair_up(before: [Run], after: [Run], plan: Plan) -> List<Change> {
  claim every change in result { plan.get(change.before) == change.after }
  claim result.size == before.size == after.size
  claim every at, change in result {
    change.piece == before[at].piece
      and change.before == before[at].pair
      and change.after == after[at].pair
  }

  if before.size != after.size { panic("an adapted post has the same runs as its original") }
  var changes = List<Change>()
  for at, run in before {
    if plan.get(run.pair) != after[at].pair { panic("an adapted post looks as it was planned to") }
    changes.push(Change { piece: run.piece, before: run.pair, after: after[at].pair })
  }

  changes
}

fn pair_up_grounds(before: [Color], after: [Color]) -> List<Swap> {
  claim result.map(swap => swap.was) == before and result.map(swap => swap.now) == after

  if before.size != after.size { panic("an adapted post has the same blanks and quotations") }
  List.filled_by(before.size, at => Swap { was: before[at], now: after[at] })
}
