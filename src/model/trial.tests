// Adapts a post as a run does, and reads what comes of it.
import ../adapt { Adapted, adapt }
import ../color { Color }
import ../job { Job }
import ../palette { Palette }
import ../report { Report }
import ../theme { Theme }
import ./reader { Seen, read_post }

pub fn adapted_text(post: Str, palette: Palette) -> Text { adapt(post, palette).post.utf8_lossy() }

pub fn adapt_into(edit report: Report, post: Str, job: Job) -> Adapted {
  adapted = adapt(post, job.palette, job.drops_plain)
  report.add_post("post", adapted, job.palette)
  adapted
}

// One post, what was made of it, and the report on it alone.
pub data Trial { theme: Theme, original: Text, adapted: Text, dropped_count: Size, report: Report }

pub fn Trial.new(post: Str, job: Job) -> Trial {
  var report = Report(job)
  adapted = adapt_into(edit report, post, job)
  Trial {
    theme: job.palette.theme,
    original: post,
    adapted: adapted.post.utf8_lossy(),
    dropped_count: adapted.dropped_count,
    report,
  }
}

pub fn try_post(post: Str, palette: Palette) -> Trial { Trial(post, Job { palette }) }

// Each letter of the post, as the plain reader sees it.
pub fn Trial.letters(self) -> List<Seen> {
  before = read_post(@original, @theme.before).letters
  after = read_post(@adapted, @theme.after).letters
  List.filled_by(before.size, at => Seen { was: before[at], now: after[at] })
}

// The report's lines below this title.
pub fn Trial.section(self, title: Str) -> List<Text> {
  report = @report.full_text()
  body = report.cut_text("## {title}\n").1 else return []
  body.cut_text("\n## ").0.lines().map(line => Text(line))
}

// Whether one of the lost distinctions is of this kind, and names both original colors.
pub fn is_listed(losses: [Text], what: Str, first: Color, second: Color) -> Bool {
  losses.any(line => {
    originals = line.cut_text(" -> ").0
    originals.contains(what) and originals.contains("{first}") and originals.contains("{second}")
  })
}
