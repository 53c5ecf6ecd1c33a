// How alike two colors look, and how well one stands in for another.
import colors
import ./color { Color }

// A color with its place in Oklab, where equal distances look about equally large.
pub type Shade { pub readonly color: Color, lightness: F64, a: F64, b: F64 }

pub fn Shade.new(color: Color) -> Shade {
  (lightness, a, b) = colors.rgb(color.red, color.green, color.blue).to_oklab()
  Shade { color, lightness: as_on_screen(lightness), a, b }
}

// Oklab spreads the darkest colors far apart, though nobody can tell #000 from #030303. This is
// Ottosson's correction for that.
fn as_on_screen(lightness: F64) -> F64 {
  scaled = lightness * 1.206 / 1.03
  ((scaled - 0.206) + ((scaled - 0.206).powi(2) + 4.0 * 0.03 * scaled).sqrt()) / 2.0
}

// Colors that are closer than this aren't a distinction. It's about that of #808080 from #888888.
const noticeable = 0.03

fn Shade.is_within(self, other: Shade, distance: F64) -> Bool {
  (@lightness - other.lightness).powi(2) + (@a - other.a).powi(2) + (@b - other.b).powi(2)
    < distance * distance
}

pub fn Shade.looks_like(self, other: Shade) -> Bool { @is_within(other, noticeable) }

pub fn look_alike(first: Color, second: Color) -> Bool { Shade(first).looks_like(Shade(second)) }

// Sorts colors into groups whose members all look alike, and returns each one's group leader. Each
// of `fixed` leads a group.
pub fn find_leaders(fixed: [Color], others: [Color]) -> Map<Color, Color> {
  var leaders = fixed.map(color => Shade(color)), result = Map.of(fixed, color => (color, color))
  for color in others {
    if result.has(color) { continue }
    shade = Shade(color)
    if leaders.first_where(each => each.is_within(shade, noticeable / 2.0)) is some(leader) {
      result[color] = leader.color
    } else {
      result[color] = color
      leaders.push(shade)
    }
  }

  result
}

// No mismatch is as large as this.
pub const mismatch_limit = 100_000

// Says how badly `replacement` stands in for `original`, given the ground that each is seen
// against. Hue counts most. Lightness is measured from the ground, so that what was faint on a
// light page is faint on a dark one.
pub fn mismatch(original: Shade, old_ground: Shade, replacement: Shade, new_ground: Shade) -> Int {
  (old_x, old_y) = original.hue()
  (new_x, new_y) = replacement.hue()
  hue = (old_x - new_x).powi(2) + (old_y - new_y).powi(2)
  prominence = (original.lightness - old_ground.lightness).abs()
    - (replacement.lightness - new_ground.lightness).abs()
  chroma = original.chroma() - replacement.chroma()
  total = hue + 0.4 * prominence.powi(2) + 0.4 * chroma.powi(2)
  (total * 10_000.0).to_int(0, mismatch_limit - 1) else panic("a mismatch is at most 4.5")
}

fn Shade.chroma(self) -> F64 { (@a * @a + @b * @b).sqrt() }

// From this chroma up, a color plainly has a hue.
const vivid = 0.06

// A point on the color wheel, which has gray at its center and every vivid color on its rim. So
// navy is close to sky blue, and gray is as far from either as a turn of 60 degrees.
fn Shade.hue(self) -> (F64, F64) {
  radius = max(@chroma(), vivid)
  (@a / radius, @b / radius)
}
