// What a reader sees of the change to one run of text. Claims elsewhere spell this out for
// themselves, so that they'd catch a slip in a method here.
import ./color { Color, Pair }
import ./likeness { is_hidden }

// One run of text, as it looked on the old page and as it looks on the new one.
pub data Change { piece: Size, before: Pair, after: Pair }

// What became of one color.
pub data Swap { was: Color, now: Color }

pub fn stays_hidden(change: Change) -> Bool {
  change.after.text == change.after.background and is_hidden(change.before)
}

// What became of the text's color. A reader sees none if it stays hidden.
pub fn Change.visible_text(self) -> Swap? {
  if stays_hidden(self) { none } else { Swap { was: @before.text, now: @after.text } }
}

// What became of the background, which shows even if its text doesn't.
pub fn Change.background(self) -> Swap { Swap { was: @before.background, now: @after.background } }
