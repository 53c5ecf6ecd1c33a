// Chooses replacements for the text colors on one background.
import ./clashes { Lettering, separate }
import ./color { Color, Contrast, Pair, Role }
import ./likeness { Shade, mismatch, mismatch_limit }
import ./matching { match_up }
import ./pins { Pin, Pins }
import ./theme { Theme }

// Legibility comes first, then pins, then distinctions, then hues.
pub const sharing_cost: u32 = 100 * mismatch_limit
pub const failure_cost = 100_000 * Int(sharing_cost)

// A theme, and the contrast and pins that are asked of it, made ready for many posts.
pub type Palette {
  pub readonly theme: Theme,
  pub readonly contrast: Contrast,
  pub readonly swatches: List<Swatch>,
  pub readonly pins: Pins,
}
  claim every pin in @pins.all { @theme.palette.has(pin.replacement) }
  claim every swatch in @swatches { @theme.palette.has(swatch.shade.color) }

pub spec fn Palette.has(self, color: Color) -> Bool { @theme.palette.has(color) }

pub spec fn Palette.has_usual(self, ink: Ink) -> Bool {
  if ink.usual is some(usual) { @has(usual) } else { true }
}

// `is_spare` is true if it looks like an earlier swatch, so that it can't add a distinction.
pub data Swatch { shade: Shade, is_spare: Bool }

pub fn Palette.new(theme: Theme, contrast: Contrast, pins: Pins = Pins([])) -> Palette {
  require pins.all.all(pin => theme.palette.has(pin.replacement))
  claim identical(result.theme, theme) and result.contrast == contrast

  var swatches = List<Swatch>()
  for color in theme.palette {
    shade = Shade(color)
    is_spare = swatches.any(each => not each.is_spare and each.shade.looks_like(shade))
    swatches.push(Swatch { shade, is_spare })
  }

  Palette { theme, contrast, swatches, pins }
}

pub fn Palette.pin_for(self, role: Role, color: Color) -> Pin? {
  @pins.covering(role, color, @theme.before)
}

// Returns the positions of the swatches that are neither spare nor like any of `taken`.
pub fn free_swatches(
  swatches: [Swatch],
  taken: [Shade],
  are_alike: fn(Shade, Shade) -> Bool,
) -> List<Size> {
  var free = List<Size>()
  for at, swatch in swatches {
    if not swatch.is_spare and not taken.any(shade => are_alike(shade, swatch.shade)) {
      free.push(at)
    }
  }

  free
}

pub fn Palette.is_legible(self, text: Color, background: Color) -> Bool {
  Pair { text, background }.meets(@contrast)
}

pub fn Palette.has_legible_on(self, background: Color) -> Bool {
  @theme.palette.any(text => @is_legible(text, background))
}

pub fn Palette.most_legible_on(self, background: Color) -> Color {
  claim not @theme.palette.any(text => {
    Pair { text, background }.contrast() > Pair { text: result, background }.contrast()
  })

  @theme.palette.max_by(text => Pair { text, background }.contrast())
    else panic("a palette has the theme's own colors")
}

pub fn Palette.has_ground_for_address(self) -> Bool {
  @theme.palette.any(background => @is_legible(@theme.after.link, background))
}

// The background that gives an address the most contrast. Any other text on it comes first.
pub fn Palette.best_ground_for_address(self, has_other_text: Bool) -> Color {
  claim @has(result)

  @theme.palette.max_by(
    background => (
      has_other_text and @has_legible_on(background),
      Pair { text: @theme.after.link, background }.contrast(),
    )
  ) else panic("a palette has the theme's own colors")
}

// An original text color. `usual` is the replacement that it has elsewhere, which it keeps if
// that's legible here, or if it's locked.
pub data Ink { shade: Shade, usual: Color? = none, is_locked: Bool = false }

pub data Inking { replacements: Map<Color, Color>, cost: Int }

// `reserved` has the replacements that already mean some other color to a reader.
pub fn Palette.choose_inks(
  self,
  inks: [Ink],
  old_ground: Shade,
  new_ground: Shade,
  reserved: [Shade] = [],
) -> Inking {
  proved require every ink in inks { @has_usual(ink) }
  claim every _, replacement in result.replacements { @has(replacement) }

  legible = @swatches.filter(swatch => @is_legible(swatch.shade.color, new_ground.color))
  matched = @match_inks(inks, legible, old_ground, new_ground, reserved)
  var letterings = inks.map(ink => {
    replacement = matched[ink.shade.color]
    is_fixed = @theme.is_own_text(ink.shade.color, replacement.color)
    Lettering { ink: ink.shade, old_ground, replacement, new_ground, is_fixed }
  })

  separate(edit letterings, legible, self)
  var replacements = Map<Color, Color>(), cost = 0
  for at, lettering in letterings {
    replacement = lettering.replacement
    replacements[lettering.ink.color] = replacement.color
    if not @is_legible(replacement.color, new_ground.color) {
      cost += failure_cost
      continue
    }

    if is_sharing(letterings, at) { cost += sharing_cost }

    // Mismatches are averaged, so that together they weigh as much as their background's own.
    if inks[at].usual != replacement.color {
      cost += lettering.mismatch_with(replacement) / inks.size
    }
  }

  Inking { replacements, cost }
}

// Of letterings that clash, those that are fixed own the color, or else the first does.
fn is_sharing(letterings: [Lettering], at: Size) -> Bool {
  own = letterings[at]
  if own.is_fixed { return false }
  letterings[..at].any(other => other.clashes_with(own))
    or letterings[at + 1..].any(other => other.is_fixed and other.clashes_with(own))
}

// Gives each ink a swatch of its own while they last. Two of those may still read alike.
fn Palette.match_inks(
  self,
  inks: [Ink],
  legible: [Swatch],
  old_ground: Shade,
  new_ground: Shade,
  reserved: [Shade],
) -> Map<Color, Shade> {
  proved require every ink in inks { @has_usual(ink) }
  proved require every swatch in legible { @has(swatch.shade.color) }
  claim every _, replacement in result { @has(replacement.color) }

  var replacements = Map<Color, Shade>(), taken = copy reserved, open = List<Shade>()
  for ink in inks {
    if ink.usual is some(usual) and (ink.is_locked or @is_legible(usual, new_ground.color)) {
      kept = Shade(usual)
      replacements[ink.shade.color] = kept
      taken.push_unique(kept)
    } else if legible.is_empty() {
      replacements[ink.shade.color] = Shade(@most_legible_on(new_ground.color))
    } else {
      open.push(ink.shade)
    }
  }

  if open.is_empty() { return replacements }

  costs = open.map(ink => {
    legible.map(swatch => mismatch(ink, old_ground, swatch.shade, new_ground))
  })

  free = free_swatches(legible, taken, Shade.reads_like)
  for at, choice in match_up(costs, free, sharing_cost) {
    replacements[open[at].color] = legible[choice.candidate].shade
  }

  replacements
}
