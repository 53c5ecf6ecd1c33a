// How alike two colors look, and how well one stands in for another.
import colors
import ./color { Color, Pair }

// A color with its place in Oklab, where equal distances look about equally large.
pub type Shade { pub readonly color: Color, lightness: F64, a: F64, b: F64 }

pub fn Shade.new(color: Color) -> Shade {
  seen = colors.rgb(with_glare[color.red], with_glare[color.green], with_glare[color.blue])
  (lightness, a, b) = seen.to_oklab()
  Shade { color, lightness, a, b }
}

// Oklab spreads the darkest colors far apart, though nobody can tell #000 from #050505. So we add
// the 5% of glare that WCAG's contrast also allows for.
const with_glare: List<u8> = List.filled_by(256, channel => {
  light = (colors.srgb_to_linear(F64(channel) / 255.0) + 0.05) / 1.05
  u8((colors.linear_to_srgb(light) * 255.0).round().to_int_clamped(0, 255))
})

// Closer than this, two backgrounds are one, and text is hidden on its background. It's about the
// distance of #fff from #f6f6f6.
const noticeable = 0.025

// Closer than this, two text colors are one, since thin strokes show less of a color than areas do.
// It's about the distance of #fff from #ececec.
const noticeable_in_lettering = 0.055

// About the distance of #000 from #3a3a3a.
const slight = 0.08

pub fn Shade.squared_distance(self, other: Shade) -> F64 {
  (@lightness - other.lightness).powi(2) + (@a - other.a).powi(2) + (@b - other.b).powi(2)
}

fn Shade.is_within(self, other: Shade, distance: F64) -> Bool {
  @squared_distance(other) < distance * distance
}

pub fn Shade.looks_like(self, other: Shade) -> Bool { @is_within(other, noticeable) }

// Whether a reader would take text in these two colors for one.
pub fn Shade.reads_like(self, other: Shade) -> Bool { @is_within(other, noticeable_in_lettering) }

pub fn Shade.is_near(self, other: Shade) -> Bool { @is_within(other, slight) }

pub fn look_alike(first: Color, second: Color) -> Bool { Shade(first).looks_like(Shade(second)) }

// Whether the author hid this text, as spoilers were hidden, by giving it its background's color.
pub fn is_hidden(pair: Pair) -> Bool { look_alike(pair.text, pair.background) }

// What a color is for, which sets how close two can be and still be told apart. The page and its
// quotations are compared as highlights are.
pub type Role = text | highlight

// The order of two colors makes no difference to their distance, but the prover can't see that of
// floats. Asking both ways lets a proof rely on it.
pub fn Role.confuses(self, first: Shade, second: Shade) -> Bool {
  match self {
    :text => first.reads_like(second) or second.reads_like(first)
    :highlight => first.looks_like(second) or second.looks_like(first)
  }
}

// Sorts backgrounds into groups, and returns each one's group leader. Each of `fixed` leads the
// colors that look like it. In any other group, all members look like each other.
pub fn find_leaders(fixed: [Color], others: [Color]) -> Map<Color, Color> {
  fixed_shades = fixed.map(color => Shade(color))
  var result = Map.of(fixed, color => (color, color)), rest = List<Color>()
  for color in Set.of(others) {
    if result.has(color) { continue }
    shade = Shade(color)
    if fixed_shades.first_where(each => each.looks_like(shade)) is some(leader) {
      result[color] = leader.color
    } else {
      rest.push(color)
    }
  }

  for color, leader in group_alike(rest, Shade.looks_like) { result[color] = leader }
  result
}

pub fn find_lettering_leaders(text_colors: [Color]) -> Map<Color, Color> {
  group_alike(text_colors, Shade.reads_like)
}

// Sorts colors into groups whose members are all alike, and returns each one's group leader, which
// is its first member. A color starts a group only if it differs from a member of every other.
fn group_alike(originals: [Color], are_alike: fn(Shade, Shade) -> Bool) -> Map<Color, Color> {
  var groups = List<List<Shade>>(), result = Map<Color, Color>()
  for color in originals {
    if result.has(color) { continue }
    shade = Shade(color)
    if groups.find_where(group => group.all(member => are_alike(member, shade))) is some(at) {
      groups[at].push(shade)
      result[color] = groups[at][0].color
    } else {
      groups.push([shade])
      result[color] = color
    }
  }

  result
}

// No mismatch is as large as this.
pub const mismatch_limit = 100_000

// Says how badly `replacement` stands in for `original`, given the ground that each is seen
// against. Hue counts most. Lightness is measured from the ground, so that what was faint on a
// light page is faint on a dark one.
pub fn mismatch(original: Shade, old_ground: Shade, replacement: Shade, new_ground: Shade) -> Int {
  (old_x, old_y) = original.hue()
  (new_x, new_y) = replacement.hue()
  hue = (old_x - new_x).powi(2) + (old_y - new_y).powi(2)
  prominence = (original.lightness - old_ground.lightness).abs()
    - (replacement.lightness - new_ground.lightness).abs()
  chroma = original.chroma() - replacement.chroma()
  total = hue + prominence.powi(2) + 0.4 * chroma.powi(2)
  (total * 10_000.0).to_int(0, mismatch_limit - 1) else panic("a mismatch is under 5")
}

fn Shade.chroma(self) -> F64 { (@a * @a + @b * @b).sqrt() }

// From this chroma up, a color plainly has a hue.
const vivid = 0.05

// A point on the color wheel, which has gray at its center and every vivid color on its rim. So
// navy is close to sky blue, and gray is as far from either as a turn of 60 degrees.
fn Shade.hue(self) -> (F64, F64) {
  radius = max(@chroma(), vivid)
  (@a / radius, @b / radius)
}
