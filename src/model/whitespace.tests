// Unicode's spaces are adapted as ordinary ones are, but only in a post that's UTF-8.
import random
import ../adapt { adapt }
import ../palette { Palette }
import ./draws { Token, draw_full_theme, draw_post }

// Unicode's White_Space characters beyond ASCII.
const wide_spaces = "\u{85}\u{a0}\u{1680}\u{2000}\u{2001}\u{2002}\u{2003}\u{2004}\u{2005}\u{2006}"
  + "\u{2007}\u{2008}\u{2009}\u{200a}\u{2028}\u{2029}\u{202f}\u{205f}\u{3000}"

// Checks that a post is adapted with `one` for each underscore as it is with `other`.
fn check_same_with(edit rng: random.Rng, one: [u8], other: [u8], prefix: [u8]) {
  palette = Palette(draw_full_theme(edit rng), 4.5)
  sources = Token.all.filter(token => token != :space).map(token => Text(token.source))
    + ["[url]_[/url]", "[url]_a_[/url]", "[code]_[/code]", "[code]_c_[/code]"]

  // These letters share bytes with spaces.
  texts = ["", "_", "_", "__\n", "_x", "x_x_", "\u{e0}", "_\u{2020}_", "\u{3001}"]
  post = concat([prefix, draw_post(edit rng, 12, sources, texts)])
  for drops_plain in [false, true] {
    with_one = adapt(post.replace("_", one), palette, drops_plain)
    with_other = adapt(post.replace("_", other), palette, drops_plain)
    expect with_one.post == with_other.post.replace(other, one)
    expect with_one.changes == with_other.changes
    expect with_one.bare_grounds == with_other.bare_grounds
  }
}

test "each of Unicode's spaces is adapted as an ordinary one is" (seed: u64) {
  var rng = random.new(seed)
  for space in wide_spaces.chars { check_same_with(edit rng, "{space}", " ", prefix: "") }
}

// In Windows-1251, the bytes of UTF-8's no-break space are a word and a space.
test "in a post that isn't UTF-8, the same bytes are letters" (seed: u64) {
  var rng = random.new(seed)
  for space in wide_spaces.chars { check_same_with(edit rng, "{space}", "~", prefix: [0xe9]) }
}
