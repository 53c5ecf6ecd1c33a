// Pins are followed wherever they can be, and are listed elsewhere.
import random
import ../color { Color, Contrast, rgb }
import ../palette { Palette }
import ../pins { Pin, Pins }
import ../theme { Look, Theme }
import ./distinctions { check_distinctions }
import ./draws { draw_contrast, draw_lines, draw_pins, draw_theme }
import ./measures { distance, pin_of, ratio }
import ./reader { Letter, Seen, is_still_hidden }
import ./trial { try_post }

// Whether this letter could meet the contrast on that background, or needn't.
fn could_go_on(was: Letter, ground: Color, theme: Theme, wanted: Contrast) -> Bool {
  if was.is_locked { return ratio(theme.after.link, ground) >= wanted }
  distance(was.text, was.background) < 0.025
    or theme.palette.any(text => ratio(text, ground) >= wanted)
}

// The post has one letter on each line.
fn check_pins(post: Str, theme: Theme, wanted: Contrast, pins: [Pin]) {
  trial = try_post(post, Palette(theme, wanted, Pins(pins)))
  unpinned = try_post(post, Palette(theme, wanted))
  (letters, without) = (trial.letters(), unpinned.letters())
  var misses = Map<Pin, Text>()
  for at, seen in letters {
    Seen { was, now } = seen
    expect theme.palette.has(now.text) and theme.palette.has(now.background)
    if ratio(without[at].now.text, without[at].now.background) >= wanted {
      expect ratio(now.text, now.background) >= wanted
    }

    if is_still_hidden(without[at]) and not was.is_locked { expect is_still_hidden(seen) }

    var used = List<(Pin, Color)>()
    if pin_of(:highlight, was.background, pins, theme.before) is some(pin) {
      gives_way = letters.any(other => {
        pin_of(:highlight, other.was.background, pins, theme.before) == pin
          and not could_go_on(other.was, pin.replacement, theme, wanted)
      })

      expect gives_way or now.background == pin.replacement
      used.push((pin, now.background))
    }

    if pin_of(:text, was.text, pins, theme.before) is some(pin) and not is_still_hidden(seen) {
      expect ratio(pin.replacement, now.background) < wanted or now.text == pin.replacement
      used.push((pin, now.text))
    }

    for (pin, color) in used.filter(each => each.1 != each.0.replacement) {
      _ = misses.get_or_insert(pin, "post:{at + 1}: {pin}: used {color} instead")
    }
  }

  expect trial.section("Pins that weren't followed") == misses.values()
  if not has_covered_color(post, pins, theme.before) { expect trial.adapted == unpinned.adapted }
}

// A tag's color counts even if it colors nothing, as a highlight around code doesn't.
fn has_covered_color(post: Str, pins: [Pin], look: Look) -> Bool {
  post.split('[').any(tag => {
    (name, some(rest)) = tag.cut_text("=#") else return false
    code = rest[..6].parse_digits(16) else panic("a value is in hex")
    pin_of(if name == "color" { :text } else { :highlight }, rgb(Int(code)), pins, look) is not none
  })
}

test "pins are followed or listed, and cost no text its contrast" (seed: u64) {
  var rng = random.new(seed)
  for _ in 0..10 {
    theme = draw_theme(edit rng, 12)
    (post, pins) = (draw_lines(edit rng), draw_pins(edit rng, theme))
    wanted = draw_contrast(edit rng)
    check_pins(post, theme, wanted, pins)
    check_distinctions(post, theme, wanted, pins)
  }
}
