// Counts the posts in which each original color is seen, and those in which it has each
// replacement.
import ./change { Change, Swap }
import ./color { Color }
import ./likeness { Role }
import ./theme { Look }

// A number of posts for each color.
type Counts = Map<Color, Int>

type Tally { originals: Counts = Map(), replacements: Map<Color, Counts> = Map() }

pub type Census { text: Tally, highlights: Tally }

pub fn Census.new() -> Census { Census { text: Tally {}, highlights: Tally {} } }

pub fn Census.add_post(edit self, changes: [Change], old_page: Look) {
  var text = Set<Swap>(), highlights = Set<Swap>()
  for change in changes {
    // A highlight is only listed if there's visible text on it.
    text.add(change.visible_text() else continue)
    background = change.background()
    if not old_page.owns(:highlight, background.was) { highlights.add(background) }
  }

  @text.add_post(text)
  @highlights.add_post(highlights)
}

fn Tally.add_post(edit self, swaps: Set<Swap>) {
  for was in Set.of(swaps.map(swap => swap.was)) { @originals.increment(was) }
  for swap in swaps {
    @replacements.get_or_insert(swap.was, Map()).increment(swap.now)
  }
}

pub fn Census.lines(self) -> List<Text> { @text.lines(:text) + @highlights.lines(:highlight) }

fn Tally.lines(self, role: Role) -> List<Text> {
  ranked(@originals).map(((original, posts)) => {
    replacements =
      ranked(@replacements[original]).map(((color, count)) => "{color} ({count.with_commas()})")
    "{role.name} {original} in {posts.with_noun("post")}: {replacements.join(", ")}"
  })
}

// By most posts, and then by lowest hex value.
fn ranked(counts: Counts) -> List<(Color, Int)> {
  counts.map((color, count) => (color, count)).sorted_by(((color, count)) => (-count, color))
}
