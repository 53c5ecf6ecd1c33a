// Themes and helpers that several modules' tests share.
import random
import ./bbcode { split }
import ./cascade { render }
import ./color { Color, rgb }
import ./palette { Palette }
import ./pins { Pin, Pins }
import ./plan { make_plan }
import ./theme { Look, Theme, new_theme }

pub const white = rgb(0xeeeeee)
pub const page = rgb(0x181818)
pub const sky = rgb(0x80c0ff)
pub const panel = rgb(0x303030)
pub const red = rgb(0xff8080)
pub const orange = rgb(0xffb060)
pub const green = rgb(0x80e080)
pub const yellow = rgb(0xffff80)
pub const olive = rgb(0x484000)

// A dark theme with these colors beside its own four.
pub fn dark_theme(accents: [Color]) -> Theme {
  after = Look { text: white, background: page, link: sky, quote: panel }
  new_theme(Look {}, after, accents) catch e { panic("{e}") }
}

// The new text color and background of each run.
pub fn planned_for(post: Str, palette: Palette) -> List<(Color, Color)> {
  rendering = render(split(post), palette.theme.before)
  plan = make_plan(rendering, palette)
  rendering.runs.map(run => (plan[run.pair].text, plan[run.pair].background))
}

// The same, on the dark theme and at the usual contrast.
pub fn planned(post: Str, accents: [Color], pins: [Pin] = []) -> List<(Color, Color)> {
  planned_for(post, Palette(dark_theme(accents), 4.5, Pins(pins)))
}

pub fn draw<T: Copy>(edit rng: random.Rng, choices: [T]) -> T { choices[rng.below(choices.size)] }
