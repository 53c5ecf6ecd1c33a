// The colors that a run chooses among, and what's asked of them.
import ./color { Color, Contrast, Pair }
import ./likeness { Role, Shade }
import ./pins { Pin, Pins }
import ./theme { Theme }

// A theme, and the contrast and pins that are asked of it, made ready for many posts.
pub type Palette {
  pub readonly theme: Theme,
  pub readonly contrast: Contrast,
  pub readonly swatches: List<Swatch>,
  pub readonly pins: Pins,
}
  claim every pin in @pins.all { @theme.palette.has(pin.replacement) }
  claim every swatch in @swatches { @theme.palette.has(swatch.shade.color) }

pub spec fn Palette.has(self, color: Color) -> Bool { @theme.palette.has(color) }

// `is_spare` is true if it looks like an earlier swatch, so that it can't add a distinction.
pub data Swatch { shade: Shade, is_spare: Bool }

pub fn Palette.new(theme: Theme, contrast: Contrast, pins: Pins = Pins([])) -> Palette {
  require pins.all.all(pin => theme.palette.has(pin.replacement))
  claim identical(result.theme, theme) and result.contrast == contrast

  var swatches = List<Swatch>()
  for color in theme.palette {
    shade = Shade(color)
    is_spare = swatches.any(each => not each.is_spare and each.shade.looks_like(shade))
    swatches.push(Swatch { shade, is_spare })
  }

  Palette { theme, contrast, swatches, pins }
}

pub fn Palette.pin_for(self, role: Role, color: Color) -> Pin? {
  @pins.covering(role, color, @theme.before)
}

// Returns the positions of the swatches that are neither spare nor like any of `taken`.
pub fn free_swatches(
  swatches: [Swatch],
  taken: [Shade],
  are_alike: fn(Shade, Shade) -> Bool,
) -> List<Size> {
  var free = List<Size>()
  for at, swatch in swatches {
    if not swatch.is_spare and not taken.any(shade => are_alike(shade, swatch.shade)) {
      free.push(at)
    }
  }

  free
}

pub fn Palette.is_legible(self, text: Color, background: Color) -> Bool {
  Pair { text, background }.meets(@contrast)
}

pub fn Palette.has_legible_on(self, background: Color) -> Bool {
  @theme.palette.any(text => @is_legible(text, background))
}

pub fn Palette.most_legible_on(self, background: Color) -> Color {
  claim not @theme.palette.any(text => {
    Pair { text, background }.contrast() > Pair { text: result, background }.contrast()
  })

  @theme.palette.max_by(text => Pair { text, background }.contrast())
    else panic("a palette has the theme's own colors")
}
