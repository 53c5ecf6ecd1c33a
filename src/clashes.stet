// Moves apart the replacements of text colors that a reader would take for one.
import ./color { Color }
import ./likeness { Shade, mismatch }
import ./palette { Palette, Swatch }

// An original text color on one background, and the replacement that it has there so far.
pub data Lettering {
  ink: Shade,
  old_ground: Shade,
  replacement: Shade,
  new_ground: Shade,
  is_fixed: Bool,  // the replacement is a pin's, or the theme's own text or link color, and stays
}

pub fn Lettering.clashes_with(self, other: Lettering) -> Bool {
  @ink.color != other.ink.color and @replacement.reads_like(other.replacement)
}

pub fn Lettering.mismatch_with(self, replacement: Shade) -> Int {
  mismatch(@ink, @old_ground, replacement, @new_ground)
}

// Gives letterings that clash a legible swatch that clashes with nothing, until none is left for
// them. Each move ends a clash and starts none, so this comes to an end.
pub fn separate(edit letterings: [Lettering], swatches: [Swatch], palette: Palette) {
  // Nothing is moved to a color that isn't legible.
  claim every at, each in letterings {
    each.new_ground.color == (old letterings)[at].new_ground.color
      and (each.replacement.color == (old letterings)[at].replacement.color
        or palette.is_legible(each.replacement.color, each.new_ground.color))
  }

  // Nor to one that isn't among the swatches.
  claim every at, each in letterings {
    each.replacement.color == (old letterings)[at].replacement.color
      or swatches.any(swatch => swatch.shade.color == each.replacement.color)
  }

  while cheapest_move(letterings, swatches, palette) is some(move) {
    for edit each in letterings {
      // An ink moves on all of its backgrounds if it can, so that it keeps one meaning.
      is_meant = each.ink.color == move.ink and each.replacement.color == move.from
      if is_meant
          and not each.is_fixed
          and palette.is_legible(move.to.color, each.new_ground.color) {
        each.replacement = move.to
      }
    }
  }
}

data Move { ink: Color, from: Color, to: Shade, cost: Int }

// The ink that loses least gives way.
fn cheapest_move(letterings: [Lettering], swatches: [Swatch], palette: Palette) -> Move? {
  claim if result is some(move) { swatches.any(swatch => swatch.shade.color == move.to.color) }

  var users = Map<Color, Users>()
  clashing = letterings.filter(each => {
    not each.is_fixed
      and users.get_or_insert_by(
        each.replacement.color,
        () => users_of(each.replacement, letterings),
      ) == :several
  })

  if clashing.is_empty() { return none }

  // Whoever clashes may take a swatch that no other ink could be taken for.
  offers = swatches
    .map(swatch => (swatch.shade, users_of(swatch.shade, letterings)))
    .filter(offer => offer.1 != :several)
  var cheapest: Move? = none
  for each in clashing {
    present = each.mismatch_with(each.replacement)
    for (to, others) in offers {
      is_free = others == :nobody or others == :only(each.ink.color)
      if not is_free or not palette.is_legible(to.color, each.new_ground.color) { continue }
      cost = each.mismatch_with(to) - present
      if cheapest is some(move) and move.cost <= cost { continue }
      cheapest = Move { ink: each.ink.color, from: each.replacement.color, to, cost }
    }
  }

  cheapest
}

// The inks that text in some color could be taken for.
type Users = nobody | only(Color) | several

fn users_of(shade: Shade, letterings: [Lettering]) -> Users {
  var users = Users.nobody
  for each in letterings {
    if not each.replacement.reads_like(shade) { continue }
    if users is :only(ink) and ink != each.ink.color { return :several }
    users = :only(each.ink.color)
  }

  users
}
