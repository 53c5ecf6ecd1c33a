// The report on all of the posts, with a line for each thing that was found.
import printf { replace_control_chars }
import ./adapt { Adapted, Change }
import ./bbcode { Piece }
import ./color { Color, Contrast, Pair }
import ./inks { Palette }
import ./merges { Merge }
import ./review { Loss, find_failures, find_losses, stays_hidden }

table Section  | title: Str                       | needs_attention: Bool {
  failures     | "Contrast failures"              | true
  unreadable   | "Color values that weren't read" | true
  skipped      | "Files that weren't adapted"     | true
  losses       | "Lost distinctions"              | false
  hidden       | "Hidden text that stays hidden"  | false
  replacements | "Replacements"                   | false
}

pub type Report { contrast: Contrast, post_count: Int, lines: List<List<Text>> }

pub fn Report.new(contrast: Contrast) -> Report {
  Report { contrast, post_count: 0, lines: List.filled(Section.all.size, List<Text>()) }
}

pub fn Report.add_post(edit self, name: Str, adapted: Adapted, palette: Palette) {
  @post_count += 1
  pieces = adapted.original
  lines = line_numbers(pieces)
  for failure in find_failures(adapted.changes, palette.contrast) {
    words = excerpt(pieces[failure.piece])
    @add(:failures, "{name}:{lines[failure.piece]}: {words}: {describe(failure)}")
  }

  for at, piece in pieces {
    if piece.kind is :unreadable(_) { @add(:unreadable, "{name}:{lines[at]}: {excerpt(piece)}") }
  }

  for loss in find_losses(adapted, palette.theme) { @add(:losses, "{name}: {describe_loss(loss)}") }

  var seen = Set<Pair>()
  for change in adapted.changes {
    if stays_hidden(change) {
      @add(:hidden, "{name}:{lines[change.piece]}: {excerpt(pieces[change.piece])}")
    } else if not seen.has(change.before) {
      seen.add(change.before)
      @add(:replacements, "{name}: {describe(change)}")
    }
  }
}

pub fn Report.add_skipped(edit self, name: Str, reason: Str) { @add(:skipped, "{name}: {reason}") }

// Names and excerpts are other people's text, which mustn't start a line or control a terminal.
fn Report.add(edit self, section: Section, line: Str) {
  @lines[Int(section)].push(replace_control_chars(line))
}

// Whether some text may be illegible or missing.
pub fn Report.needs_attention(self) -> Bool {
  Section.all.any(section => section.needs_attention and not @lines[Int(section)].is_empty())
}

pub fn Report.summary(self) -> Text {
  var summary =
    "Adapted {@post_count.with_noun("post", "posts")} for a contrast of {@contrast}:1.\n"
  for section in Section.all {
    count = @lines[Int(section)].size
    is_shown = section is :failures | :losses or (count > 0 and section != :replacements)
    if is_shown { summary += "{section.title}: {count.with_commas()}\n" }
  }

  summary
}

pub fn Report.full_text(self) -> Text {
  var text = @summary()
  for section in Section.all {
    lines = @lines[Int(section)]
    if not lines.is_empty() { text += "\n## {section.title}\n" }
    for line in lines { text += "{line}\n" }
  }

  text
}

// The line on which each piece begins.
fn line_numbers(pieces: [Piece]) -> List<Int> {
  var numbers = List<Int>(), line = 1
  for piece in pieces {
    numbers.push(line)
    line += piece.bytes.count(byte => byte == '\n')
  }

  numbers
}

const excerpt_bytes = 40

fn excerpt(piece: Piece) -> Text {
  words = piece.bytes.words().list().join(" ").utf8_lossy()
  "\"{words.first_bytes(excerpt_bytes)}{if words.size > excerpt_bytes { "..." } else { "" }}\""
}

fn describe(change: Change) -> Text {
  // Rounded down, so that a failure never seems to have the ratio that it missed.
  ratio = (change.after.contrast() * 100.0).floor() / 100.0
  "{change.before} -> {change.after} ({ratio.to_fixed(2)}:1)"
}

fn describe_loss(loss: Loss) -> Text {
  match loss {
    :backgrounds(merge) => "backgrounds {describe_merge(merge)}"
    :text(merge, background) => "text colors {describe_merge(merge)} on {background}"
  }
}

fn describe_merge(merge: Merge) -> Text {
  alike = if merge.replacements.size > 1 { "look-alikes " } else { "" }
  "{list_colors(merge.originals)} -> {alike}{list_colors(merge.replacements)}"
}

fn list_colors(colors: [Color]) -> Text { colors.map(color => "{color}").join(", ") }
