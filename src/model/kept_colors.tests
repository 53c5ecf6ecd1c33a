// The report lists the color values that are left as they were.
import random
import ../color { Color }
import ../palette { Palette }
import ../samples { draw }
import ./draws { theme_of, token_sources }
import ./trial { try_post }

// A post that's written a part at a time, with the report's line for each color that it will keep.
data Draft { post: Text = "", unread: List<Text> = [] }

fn Draft.expect_here(edit self, value: Str) {
  @unread.push("post:{@post.count("\n") + 1}: \"{value}\"")
}

// Writes text and nested tags inside an address. `links` has the names that aren't open yet.
fn Draft.fill_address(edit self, edit rng: random.Rng, links: [Str], depth: Int) {
  for _ in 0..rng.below(depth + 1) {
    match rng.below(6) {
      0 | 1 => {
        name = draw(edit rng, ["color", "COLOUR", "highlight", "bg"])
        value = draw(edit rng, ["navy", "#ff0", "reddish", ""])
        @expect_here(value)
        @post += if value == "" { "[{name}]" } else { "[{name}={value}]" }
        @fill_address(edit rng, links, depth - 1)
        @post += "[/{name}]"
      }
      2 => {
        name = draw(edit rng, ["code", "noparse", "img"])
        @post += "[{name}][color=red]\n[/color][/{name}]"
      }
      3 if not links.is_empty() => @write_address(edit rng, links, depth - 1)
      else => @post += draw(edit rng, ["a", "\n", " ", "[b]", "?f[color]=red", "&f[bg]=1"])
    }
  }
}

fn Draft.write_address(edit self, edit rng: random.Rng, links: [Str], depth: Int) {
  @post += "[{links[0]}{draw(edit rng, ["", "=''"])}]"
  @fill_address(edit rng, links[1..], depth)
  @post += "[/{links[0]}]"
}

test "the colors that a post keeps are listed, each once and with its line" (seed: u64) {
  palette = Palette(theme_of(:nord), 4.5)
  others = token_sources
    + ["[url]a[color=red][/url]", "[url][/color]a[bg=red][/color][/url]"]
    + ["[noparse][url][bg]a[/bg][/url][/noparse]", "[img][url][bg]a[/bg][/url][/img]"]
  var rng = random.new(seed)
  for _ in 0..20 {
    var draft = Draft {}
    for _ in 0..rng.below(8) {
      match rng.below(5) {
        0 => draft.write_address(edit rng, ["url", "email"], 4)
        1 => draft.write_address(edit rng, ["email", "url"], 4)
        2 => {
          draft.expect_here("reddish")
          draft.post += "[color=reddish]"
        }
        else => draft.post += draw(edit rng, others)
      }
    }

    expect try_post(draft.post, palette).section("Color values that weren't read") == draft.unread
  }
}
