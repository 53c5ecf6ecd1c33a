// Chooses replacements for the text colors on one background.
import ./clashes { Lettering, separate }
import ./color { Color }
import ./likeness { Shade, mismatch, mismatch_limit }
import ./matching { match_up }
import ./palette { Palette, Swatch, free_swatches }

// Legibility comes first, then pins, then distinctions, then hues.
pub const sharing_cost: u32 = 100 * mismatch_limit
pub const failure_cost = 100_000 * Int(sharing_cost)

// An original text color. `usual` is the replacement that it has elsewhere, which it keeps if
// that's legible here, or if it's locked.
pub data Ink { shade: Shade, usual: Color? = none, is_locked: Bool = false }

pub spec fn Ink.is_from(self, palette: Palette) -> Bool {
  if @usual is some(usual) { palette.has(usual) } else { true }
}

pub data Inking { replacements: Map<Color, Color>, cost: Int }

// `reserved` has the replacements that already mean some other color to a reader.
pub fn choose_inks(
  palette: Palette,
  inks: [Ink],
  old_ground: Shade,
  new_ground: Shade,
  reserved: [Shade] = [],
) -> Inking {
  proved require every ink in inks { ink.is_from(palette) }
  claim every _, replacement in result.replacements { palette.has(replacement) }

  legible =
    palette.swatches.filter(swatch => palette.is_legible(swatch.shade.color, new_ground.color))
  matched = match_inks(palette, inks, legible, old_ground, new_ground, reserved)
  var letterings = inks.map(ink => {
    replacement = matched[ink.shade.color]
    is_fixed = palette.theme.is_own_text(ink.shade.color, replacement.color)
    Lettering { ink: ink.shade, old_ground, replacement, new_ground, is_fixed }
  })

  separate(edit letterings, legible, palette)
  var replacements = Map<Color, Color>(), cost = 0
  for at, lettering in letterings {
    replacement = lettering.replacement
    replacements[lettering.ink.color] = replacement.color
    if not palette.is_legible(replacement.color, new_ground.color) {
      cost += failure_cost
      continue
    }

    if is_sharing(letterings, at) { cost += sharing_cost }

    // Mismatches are averaged, so that together they weigh as much as their background's own.
    if inks[at].usual != replacement.color {
      cost += lettering.mismatch_with(replacement) / inks.size
    }
  }

  Inking { replacements, cost }
}

// Of letterings that clash, those that are fixed own the color, or else the first does.
fn is_sharing(letterings: [Lettering], at: Size) -> Bool {
  own = letterings[at]
  if own.is_fixed { return false }
  letterings[..at].any(other => other.clashes_with(own))
    or letterings[at + 1..].any(other => other.is_fixed and other.clashes_with(own))
}

// Gives each ink a swatch of its own while they last. Two of those may still read alike.
fn match_inks(
  palette: Palette,
  inks: [Ink],
  legible: [Swatch],
  old_ground: Shade,
  new_ground: Shade,
  reserved: [Shade],
) -> Map<Color, Shade> {
  proved require every ink in inks { ink.is_from(palette) }
  proved require every swatch in legible { palette.has(swatch.shade.color) }
  claim every _, replacement in result { palette.has(replacement.color) }

  var replacements = Map<Color, Shade>(), taken = copy reserved, open = List<Shade>()
  for ink in inks {
    if ink.usual is some(usual) and (ink.is_locked or palette.is_legible(usual, new_ground.color)) {
      kept = Shade(usual)
      replacements[ink.shade.color] = kept
      taken.push_unique(kept)
    } else if legible.is_empty() {
      replacements[ink.shade.color] = Shade(palette.most_legible_on(new_ground.color))
    } else {
      open.push(ink.shade)
    }
  }

  if open.is_empty() { return replacements }

  costs = open.map(ink => {
    legible.map(swatch => mismatch(ink, old_ground, swatch.shade, new_ground))
  })

  free = free_swatches(legible, taken, Shade.reads_like)
  for at, choice in match_up(costs, free, sharing_cost) {
    replacements[open[at].color] = legible[choice.candidate].shade
  }

  replacements
}
