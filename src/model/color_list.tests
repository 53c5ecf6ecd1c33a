// What --colors prints is what a reader sees.
import random
import ../color { Color }
import ../job { Job }
import ../likeness { Role }
import ../palette { Palette }
import ../pins { Pins }
import ../report { Report }
import ./draws { draw_full_theme, draw_lines, draw_pins }
import ./reader { is_still_hidden }
import ./trial { adapt_into, try_post }

// Each post is given as the original colors that it has in this role, with their replacements.
fn color_lines_of(role: Role, posts: [List<(Color, Color)>]) -> List<Text> {
  swaps = Set.of(posts.flat_map(post => post)).keys()
  Set.of(swaps.map(swap => swap.0))
    .map(was => (posts.count(post => post.any(swap => swap.0 == was)), was))
    .sorted_by(((count, was)) => (-count, "{was}"))
    .map(((count, was)) => {
      replacements = swaps
        .filter(swap => swap.0 == was)
        .map(swap => (-posts.count(post => post.has(swap)), "{swap.1}"))
        .sorted()
        .map(each => "{each.1} ({-each.0})")
      "{role.name} {was} in {count} post{if count == 1 { "" } else { "s" }}: {replacements.join(", ")}"
    })
}

test "the list of colors counts what a reader sees in each post" (seed: u64) {
  var rng = random.new(seed)
  theme = draw_full_theme(edit rng)
  palette = Palette(theme, 4.5, Pins(draw_pins(edit rng, theme)))
  posts = List.filled_by(rng.below(8), _ => draw_lines(edit rng))
  job = Job { palette, lists_colors: true }
  var report = Report(job)
  for post in posts { _ = adapt_into(edit report, post, job) }

  visible =
    posts.map(post => try_post(post, palette).letters().filter(seen => not is_still_hidden(seen)))
  text = visible.map(post => post.map(seen => (seen.was.text, seen.now.text)))
  highlights = visible.map(post => {
    post
      .map(seen => (seen.was.background, seen.now.background))
      .filter(swap => swap.0 != theme.before.background and swap.0 != theme.before.quote)
  })

  expect report.color_lines()
    == color_lines_of(:text, text) + color_lines_of(:highlight, highlights)
}
