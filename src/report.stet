// The report on all of the posts, with a line for each thing that was found.
import printf { replace_control_chars }
import ./adapt { Adapted }
import ./bbcode { Piece, line_numbers }
import ./census { Census }
import ./change { Change, stays_hidden }
import ./color { Color, Contrast, Pair }
import ./job { Job }
import ./merges { Merge }
import ./misses { Miss, find_misses, is_missed }
import ./palette { Palette }
import ./pins { Pin }
import ./review { Distinction, Loss, find_failures, find_losses }
import ./theme { Theme }
import ./unread { Unread }

table Section  | title: Str                       | needs_attention: Bool {
  failures     | "Contrast failures"              | true
  unreadable   | "Color values that weren't read" | true
  skipped      | "Files that weren't adapted"     | true
  losses       | "Lost distinctions"              | false
  misses       | "Pins that weren't followed"     | false
  hidden       | "Hidden text that stays hidden"  | false
  replacements | "Replacements"                   | false
}

pub type Report {
  contrast: Contrast,
  post_count: Int,
  dropped_count: Int?,  // only kept if plain color tags are to be dropped
  lines: List<List<Text>>,
  census: Census?,  // only kept if the colors are to be listed
}
  claim @lines.size == Section.all.size

spec fn Report.lists(self, section: Section, line: Text) -> Bool { @lines[Int(section)].has(line) }

// Whether nothing has been taken out of the report since it was `earlier`.
pub spec fn Report.extends(self, earlier: Report) -> Bool {
  opaque
  every section: Section {
    every line in earlier.lines[Int(section)] { @lists(section, line) }
  }
}

// Whether each run that can be seen meets the contrast, or has its line among the failures.
spec fn Report.lists_failures(self, name: Str, adapted: Adapted, wanted: Contrast) -> Bool {
  every change in adapted.changes {
    change.after.meets(wanted)
      or stays_hidden(change)
      or @lists(
        :failures,
        printable(failure_line(name, adapted.original, line_numbers(adapted.original), change)),
      )
  }
}

// Whether the report has all that it owes of this post.
pub spec fn Report.covers(self, name: Str, adapted: Adapted, palette: Palette) -> Bool {
  opaque
  @lists_failures(name, adapted, palette.contrast)
    and @lists_unread(name, adapted.unread)
    and @lists_losses(name, adapted, palette.theme)
    and @lists_misses(name, adapted, palette)
}

spec fn Report.lists_unread(self, name: Str, values: [Unread]) -> Bool {
  every unread in values { @lists(:unreadable, printable(unread_line(name, unread))) }
}

// Whether each distinction that was lost is part of a loss that has its line.
spec fn Report.lists_losses(self, name: Str, adapted: Adapted, theme: Theme) -> Bool {
  every lost: Distinction {
    if lost.is_lost_in(adapted, theme) {
      any loss: Loss {
        loss.names(lost) and @lists(:losses, printable(loss_line(name, loss)))
      }
    }
  }
}

// Whether each pin that isn't followed throughout has a line.
spec fn Report.lists_misses(self, name: Str, adapted: Adapted, palette: Palette) -> Bool {
  every pin: Pin {
    if is_missed(pin, adapted, palette) {
      any miss: Miss {
        miss.pin == pin
          and miss.piece < adapted.original.size
          and @lists(:misses, printable(miss_line(name, line_numbers(adapted.original), miss)))
      }
    }
  }
}

proof fn stays_covered(
  earlier: Report,
  later: Report,
  name: Str,
  adapted: Adapted,
  palette: Palette,
) {
  about later.extends(earlier), earlier.covers(name, adapted, palette)
  claim if later.extends(earlier) and earlier.covers(name, adapted, palette) {
    later.covers(name, adapted, palette)
  }
}

proof fn still_needs_attention(earlier: Report, later: Report) {
  about later.extends(earlier)
  claim if later.extends(earlier) and earlier.needs_attention() { later.needs_attention() }
}

pub fn Report.new(job: Job) -> Report {
  Report {
    contrast: job.palette.contrast,
    post_count: 0,
    dropped_count: if job.drops_plain { 0 } else { none },
    lines: List.filled(Section.all.size, List<Text>()),
    census: if job.lists_colors { Census() } else { none },
  }
}

pub fn Report.add_post(edit self, name: Str, adapted: Adapted, palette: Palette) {
  claim @extends(old self) and @covers(name, adapted, palette)

  // A panic here would stop the whole run. These two only count posts, tags and lines, in 63 bits.
  claim never panics except [Report.count_post, line_numbers]

  @count_post(adapted.dropped_count)
  if edit @census is some(census) { census.add_post(adapted.changes, palette.theme.before) }
  lines = line_numbers(adapted.original)
  @add_failures(name, adapted, lines, palette.contrast)
  @add_unread(name, adapted.unread)
  @add_losses(name, adapted, palette.theme)
  @add_misses(name, adapted, lines, palette)
  @add_details(name, adapted, lines)
}

fn Report.count_post(edit self, dropped_count: Size) {
  @post_count += 1
  if edit @dropped_count is some(total) { total += dropped_count }
}

fn Report.add_failures(edit self, name: Str, adapted: Adapted, lines: [Int], wanted: Contrast) {
  proved require lines == line_numbers(adapted.original) and lines.size == adapted.original.size
  claim @extends(old self) and @lists_failures(name, adapted, wanted)

  failures = find_failures(adapted.changes, wanted)
  for at, failure in failures {
    invariant every done in failures[..at] {
      @lists(:failures, printable(failure_line(name, adapted.original, lines, done)))
    }

    @add(:failures, failure_line(name, adapted.original, lines, failure))
  }
}

fn Report.add_unread(edit self, name: Str, values: [Unread]) {
  claim @extends(old self) and @lists_unread(name, values)

  for unread in values { @add(:unreadable, unread_line(name, unread)) }
}

fn Report.add_losses(edit self, name: Str, adapted: Adapted, theme: Theme) {
  claim @extends(old self) and @lists_losses(name, adapted, theme)

  losses = find_losses(adapted, theme)
  for at, loss in losses {
    invariant every done in losses[..at] { @lists(:losses, printable(loss_line(name, done))) }

    @add(:losses, loss_line(name, loss))
  }
}

fn Report.add_misses(edit self, name: Str, adapted: Adapted, lines: [Int], palette: Palette) {
  proved require lines == line_numbers(adapted.original) and lines.size == adapted.original.size
  claim @extends(old self) and @lists_misses(name, adapted, palette)

  misses = find_misses(adapted, palette)
  for at, miss in misses {
    invariant every done in misses[..at] {
      @lists(:misses, printable(miss_line(name, lines, done)))
    }

    @add(:misses, miss_line(name, lines, miss))
  }
}

fn Report.add_details(edit self, name: Str, adapted: Adapted, lines: [Int]) {
  proved require lines.size == adapted.original.size
  claim @extends(old self)

  pieces = adapted.original
  var seen = Set<Pair>()
  for change in adapted.changes {
    if stays_hidden(change) {
      @add(:hidden, "{name}:{lines[change.piece]}: {excerpt(pieces[change.piece].bytes)}")
    } else if not seen.has(change.before) {
      seen.add(change.before)
      @add(:replacements, "{name}: {describe(change)}")
    }
  }
}

pub fn Report.add_skipped(edit self, name: Str, reason: Str) {
  claim @extends(old self) and @needs_attention()

  @add(:skipped, "{name}: {reason}")
}

fn Report.add(edit self, section: Section, line: Str) {
  claim @extends(old self) and @lists(section, printable(line))

  @lines[Int(section)].push(printable(line))
}

// Names and excerpts are other people's text, which mustn't start a line or control a terminal.
fn printable(line: Str) -> Text { replace_control_chars(line) }

// Whether some text may be illegible or missing.
pub fn Report.needs_attention(self) -> Bool {
  claim result
    == not (@lines[Int(Section.failures)].is_empty()
      and @lines[Int(Section.unreadable)].is_empty()
      and @lines[Int(Section.skipped)].is_empty())

  Section.all.any(section => section.needs_attention and not @lines[Int(section)].is_empty())
}

pub fn Report.summary(self) -> Text {
  var summary =
    "Adapted {@post_count.with_noun("post", "posts")} for a contrast of {@contrast}:1.\n"
  for section in Section.all {
    count = @lines[Int(section)].size
    is_shown = section is :failures | :losses or (count > 0 and section != :replacements)
    if is_shown { summary += "{section.title}: {count.with_commas()}\n" }
  }

  if @dropped_count is some(count) {
    summary += "Plain color tags dropped: {count.with_commas()}\n"
  }

  summary
}

pub fn Report.color_lines(self) -> List<Text> {
  if @census is some(census) { census.lines() } else { [] }
}

pub fn Report.full_text(self) -> Text {
  // Every line that was listed is there, below its section's title.
  claim result.bytes
    == @summary().bytes
      + Section.all.flat_map(section => section_text(section, @lines[Int(section)]))

  var text = @summary()
  for at, section in Section.all {
    invariant text.bytes
      == @summary().bytes
        + Section.all[..at].flat_map(done => section_text(done, @lines[Int(done)]))

    write_section(edit text, section, @lines[Int(section)])
  }

  text
}

spec fn section_text(section: Section, lines: [Text]) -> [u8] {
  if lines.is_empty() { return [] }
  "\n## {section.title}\n".bytes + lines.flat_map(line => "{line}\n".bytes)
}

fn write_section(edit text: Text, section: Section, lines: [Text]) {
  claim text.bytes == (old text).bytes + section_text(section, lines)

  if not lines.is_empty() { text += "\n## {section.title}\n" }
  for line in lines { text += "{line}\n" }
}

const excerpt_bytes = 40

fn excerpt(bytes: [u8]) -> Text {
  words = bytes.words().list().join(" ").utf8_lossy()
  "\"{words.first_bytes(excerpt_bytes)}{if words.size > excerpt_bytes { "..." } else { "" }}\""
}

fn failure_line(name: Str, pieces: [Piece], lines: [Int], failure: Change) -> Text {
  "{name}:{lines[failure.piece]}: {excerpt(pieces[failure.piece].bytes)}: {describe(failure)}"
}

fn unread_line(name: Str, unread: Unread) -> Text {
  "{name}:{unread.line}: {excerpt(unread.value)}"
}

fn loss_line(name: Str, loss: Loss) -> Text { "{name}: {describe_loss(loss)}" }

fn miss_line(name: Str, lines: [Int], miss: Miss) -> Text {
  "{name}:{lines[miss.piece]}: {miss.pin}: used {miss.used} instead"
}

fn describe(change: Change) -> Text {
  // Rounded down, so that a failure never seems to have the ratio that it missed.
  ratio = (change.after.contrast() * 100.0).floor() / 100.0
  "{change.before} -> {change.after} ({ratio.to_fixed(2)}:1)"
}

fn describe_loss(loss: Loss) -> Text {
  match loss {
    :backgrounds(merge) => "backgrounds {describe_merge(merge)}"
    :text(merge, background) => "text colors {describe_merge(merge)} on {background}"
  }
}

fn describe_merge(merge: Merge) -> Text {
  alike = if merge.replacements.size > 1 { "look-alikes " } else { "" }
  "{list_colors(merge.originals)} -> {alike}{list_colors(merge.replacements)}"
}

fn list_colors(colors: [Color]) -> Text { colors.map(color => "{color}").join(", ") }
