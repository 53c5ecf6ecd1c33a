// recolor POSTS OUT --theme FILE [--contrast RATIO] [--pins FILE] [--colors] [--drop-plain]
import cli
import io
import json
import system
import tasks
import ./adapt { Adapted, adapt }
import ./change { stays_hidden }
import ./color { Contrast }
import ./job { Job }
import ./palette { Palette }
import ./pins { BadPins, Pins, parse_pins }
import ./report { Report }
import ./theme { Conflict, Theme, parse_theme }

// Adapts the text colors and highlights of BBCode posts to a new theme.
data Options {
  posts: cli.File,           // a post, or a folder of them
  out: cli.File,             // the folder to write posts/ and report.txt in
  theme: cli.File,           // the theme, in JSON
  contrast: Contrast = 4.5,  // the least contrast ratio for text, from 1.5 to 21
  pins: cli.File?,           // what some old colors become in every post, in JSON
  colors: Bool,              // also list each original color, and what it became
  drop_plain: Bool,          // leave out the color tags that only give text the theme's text color
}

Options is cli.Cli {
  posts as "POSTS",
  out as "OUT",
  theme as "--theme FILE",
  contrast as "--contrast RATIO",
  pins as "--pins FILE"
}

type Failure = bad_input(Text) | write_failed(Text)

// Why a run may not write to OUT.
type BadOut =
  | overlaps_inputs
  | holds_pins(cli.File)
  | is_foreign  // it has files that a run could replace, and no run made it

fn BadOut.message(self, out: cli.File) -> Text {
  match self {
    :overlaps_inputs => "OUT can't hold the posts or the theme, or be among the posts"
    :holds_pins(pins) => "{pins}: OUT can't hold the pins"
    :is_foreign => {
      "{out}: OUT has a {report_name} or something in {posts_name}/, and no run made it"
    }
  }
}

// `name` is where the adapted post goes below OUT/posts.
type Source { name: Text, path: Path }

const posts_name = "posts"
const report_name = "report.txt"

// A run knows an OUT that an earlier one made by this file.
const mark_name = ".made-by-recolor"

claim never uses files except [files.read, run]

fn main() -> u8 {
  // The exit code is 0 only if all the text that can be seen in the saved posts has the contrast
  // that was asked for.
  claim if result == 0 {
    any cli.read<Options>(_, _, _, _, _) returned options {
      every save_post(_, _, adapted) returned _ { is_legible(adapted, options.contrast) }
    }
  }

  // And only if no post that was found is missing.
  claim if result == 0 {
    any find_sources(_, _) returned sources { save_post.calls.size == sources.size }
  }

  options = cli.read<Options>("recolor") catch e { return cli.report(e) }
  report = run(options) catch failure {
    return match failure {
      :bad_input(message) => report_error(2, message)
      :write_failed(message) => report_error(3, message)
    }
  }

  Console.print(
    "{report.summary()}The report is in {options.out.text().trim_suffix("/")}/{report_name}."
  )
  for line in report.color_lines() { Console.print(line) }
  if report.needs_attention() { 1 } else { 0 }
}

spec fn is_legible(adapted: Adapted, wanted: Contrast) -> Bool {
  every change in adapted.changes { change.after.meets(wanted) or stays_hidden(change) }
}

fn report_error(exit_code: u8, message: Str) -> u8 {
  io.report(exit_code, "recolor: {system.unquoted_line(message)}")
}

fn run(options: Options) -> Report {
  // Nothing is written until OUT is known to be apart from the inputs.
  claim before write_all(_, out, _, _) { out == options.out.path() and is_out_apart(options) }
  claim never uses files except [files.read, write_all]

  // Tags are dropped only with --drop-plain.
  claim before write_all(_, _, asked, _) { asked.drops_plain == options.drop_plain }

  claim if succeeds and not result.needs_attention() {
    every save_post(_, _, adapted) returned _ { is_legible(adapted, options.contrast) }
  }

  claim if succeeds and not result.needs_attention() {
    any find_sources(_, _) returned sources { save_post.calls.size == sources.size }
  }

  job = read_job(options)
  var report = Report(job)
  sources = find_sources(options, edit report) catch e { fail Failure.bad_input("{e}") }
  check_out_is_apart(options) catch e {
    fail Failure.bad_input(match e {
      BadOut(bad) => bad.message(options.out)
      io.Error(cause) => "{cause}"
    })
  }

  write_all(sources, options.out.path(), job, edit report) catch e {
    fail match e {
      BadOut(bad) => Failure.bad_input(bad.message(options.out))
      io.Error(cause) => Failure.write_failed("the output is incomplete: {cause}")
    }
  }

  report
}

fn read_job(options: Options) -> Job {
  claim if succeeds { result.palette.contrast == options.contrast }

  source = io.read(options.theme.path()) catch e { fail Failure.bad_input("{e}") }
  theme = parse_theme(source) catch e { fail Failure.bad_input("{options.theme}: {e}") }
  Job {
    palette: Palette(theme, options.contrast, read_pins(options, theme)),
    drops_plain: options.drop_plain,
    lists_colors: options.colors,
  }
}

fn read_pins(options: Options, theme: Theme) -> Pins {
  file = options.pins else return Pins([])
  source = io.read(file.path()) catch e { fail Failure.bad_input("{e}") }
  parse_pins(source, theme) catch e {
    fail Failure.bad_input(match e {
      BadPins(bad) => "{file}: {bad.message}"
      json.Error(misshapen) => "{file}: {misshapen}"
    })
  }
}

fn find_sources(options: Options, edit report: Report) -> List<Source> {
  posts = options.posts.path()
  stat = io.stat(posts) else fail io.error(posts, :missing)
  if stat.kind != :folder {
    return [Source { name: file_name(options.posts.text()), path: posts }]
  }

  entries = io.walk(
    posts,
    enter: name => not is_dot_file(name),
    on_failure: (name, e) => report.add_skipped(name, "{e}"),
  )
  var sources = List<Source>()
  for entry in take entries {
    if is_dot_file(entry.name) or entry.stat.kind == :folder { continue }
    if entry.stat.kind == :file {
      sources.push(Source { name: entry.name, path: entry.path })
    } else {
      report.add_skipped(entry.name, "it isn't a regular file")
    }
  }

  sources
}

fn file_name(path: Str) -> Str { path.cut_last('/').1 else path }

fn is_dot_file(path: Str) -> Bool { file_name(path).starts_with(".") }

// Whether OUT was found to hold none of the inputs, and not to be among the posts.
spec fn is_out_apart(options: Options) -> Bool {
  is_outside(options.posts.path(), options.out.path())
    and is_outside(options.theme.path(), options.out.path())
    and is_outside(options.out.path(), options.posts.path())
    and if options.pins is some(pins) { is_outside(pins.path(), options.out.path()) }
}

spec fn is_outside(path: Path, folder: Path) -> Bool { io.is_within(path, folder) returned false }

// The first of OUT's two guards. It comes before OUT is made.
fn check_out_is_apart(options: Options) {
  claim if succeeds { is_out_apart(options) }

  (posts, out) = (options.posts.path(), options.out.path())
  if io.is_within(posts, out)
      or io.is_within(options.theme.path(), out)
      or io.is_within(out, posts) {
    fail BadOut.overlaps_inputs
  }

  if options.pins is some(pins) and io.is_within(pins.path(), out) { fail BadOut.holds_pins(pins) }
}

// Whether OUT was found to have a run's mark, or else no report and nothing in posts/.
spec fn is_out_ours() -> Bool {
  io.Folder.exists(_, mark_name) returned true
    or (io.Folder.exists(_, report_name) returned false and has_no_posts())
}

spec fn has_no_posts() -> Bool {
  (any io.Folder.stat(_, name) returned stat {
    name == posts_name and stat?.kind != :folder and stat?.kind != :link
  }) or any io.Folder.list_names(_, name) returned names { name == posts_name and names.is_empty() }
}

// The second guard. It comes once OUT is locked, since another run may be filling it.
fn check_out_is_ours(out: io.Folder) {
  claim if succeeds { is_out_ours() }

  if not out.exists(mark_name) and (out.exists(report_name) or has_posts(out)) {
    fail BadOut.is_foreign
  }
}

// We can't look behind a link, so one in place of posts/ is taken to have something in it.
fn has_posts(out: io.Folder) -> Bool {
  posts = out.stat(posts_name) else return false
  posts.kind == :link or (posts.kind == :folder and not out.list_names(posts_name).is_empty())
}

// The old report goes first and the new one comes last, so a report always describes the posts that
// are beside it. A Folder follows no links, so none that's in OUT can lead a write to an original.
fn write_all(sources: [Source], out: Path, job: Job, edit report: Report) {
  // Files are saved and removed only through the Folder.
  claim before io.Folder.open_or_create(path) { path == out }
  claim never uses files except [
    files.read,
    io.Folder.open_or_create,
    io.Folder.open_to_write,
    io.Folder.make_folders,
    io.Folder.save,
    io.Folder.remove,
    io.lock,
    io.sync_tree,
  ]

  // No file is replaced or removed in an OUT that no run made.
  claim before io.Folder.save(_, _, _, _, _) { is_out_ours() }
  claim before io.Folder.remove(_, _) { is_out_ours() }

  // Nor is it marked. Any other OUT is, before a file is saved, so a run that stops can be redone.
  claim before io.Folder.open_to_write(_, name, _, _, _) { name == mark_name and is_out_ours() }
  claim before io.Folder.save(_, _, _, _, _) { io.Folder.open_to_write returned _ }

  // What's saved as a post is what `adapt` made of the bytes that were read.
  claim before save_post(_, name, adapted) {
    last read_post(source, _) returned some(post)
      and source.name == name
      and last adapt_alone(_, from, used, _) returned some(made)
      and from == post
      and identical((used, made), (job, adapted))
  }

  // Nothing else is saved but the report.
  claim if succeeds { io.Folder.save.calls.size == save_post.calls.size + 1 }

  // Nothing is removed but the old report.
  claim before io.Folder.remove(_, name) { name == report_name }

  // No post is passed over in silence.
  claim if succeeds and not report.needs_attention() { save_post.calls.size == sources.size }

  // The report that's saved lists the failures and losses of every post that was saved.
  claim if succeeds {
    every save_post(_, name, adapted) returned _ { report.covers(name, adapted, job.palette) }
  }

  claim if succeeds {
    last io.Folder.save(_, name, text, _, _) returned _
      and name == report_name
      and text == report.full_text().bytes
  }

  folder = io.Folder.open_or_create(out)
  _lock = io.lock("{out}/")
  check_out_is_ours(folder)
  _ = folder.open_to_write(mark_name)
  folder.remove(report_name)
  for at, source in sources {
    invariant report.needs_attention() or save_post.calls.size == at

    post = read_post(source, edit report) else continue
    adapted = adapt_alone(source.name, post, job, edit report) else continue
    save_post(folder, source.name, adapted)
    report.add_post(source.name, adapted, job.palette)
  }

  io.sync_tree(out)
  folder.save(report_name, report.full_text())
}

fn save_post(folder: io.Folder, name: Str, adapted: Adapted) {
  claim before io.Folder.save(_, saved_as, bytes, _, _) {
    saved_as == "{posts_name}/{name}" and bytes == adapted.post
  }

  claim if succeeds { io.Folder.save.calls.size == 1 }

  path = "{posts_name}/{name}"
  folder.make_folders(path.cut_last('/').0, durable: false)
  folder.save(path, adapted.post, durable: false)
}

// Returns none if the post has to be skipped, and says why in the report.
fn read_post(source: Source, edit report: Report) -> List<u8>? {
  claim report.extends(old report)
  claim if result is some(post) {
    any io.read(path, _) returned bytes { path == source.path and bytes == post }
  } else {
    report.needs_attention()
  }

  post = io.read(source.path) catch e {
    report.add_skipped(source.name, "{e}")
    return none
  }

  // We'd find no tags in UTF-16, and wrongly call it legible.
  if post.has(0) {
    report.add_skipped(source.name, "it's binary or UTF-16, as it has a zero byte")
    return none
  }

  post
}

// Only a bug can make adapting panic, as it does if a post doesn't read back as planned. That post
// mustn't be saved, but it needn't cost the rest of the archive.
fn adapt_alone(name: Str, post: [u8], job: Job, edit report: Report) -> Adapted? {
  claim report.extends(old report)
  claim if result is some(adapted) {
    identical(adapted, adapt(post, job.palette, job.drops_plain))
  } else {
    report.needs_attention()
  }

  tasks.isolated(() => adapt(post, job.palette, job.drops_plain)) catch tasks.StopReport(_) {
    report.add_skipped(name, "it met a bug in recolor")
    return none
  }
}
