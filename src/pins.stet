// The pins' file, which says what some old colors become in every post.
import colors
import json
import ./color { Color }
import ./likeness { Role, Shade }
import ./theme { Look, Theme }

pub data Pin { role: Role, original: Color, replacement: Color }

pub Pin is Shown {
  fn text(self) -> Text { "{@role.name} {@original} -> {@replacement}" }
}

// Pins that are ready to be compared with many colors.
pub type Pins { pub readonly all: List<Pin>, shades: List<Shade> }
  claim @shades.size == @all.size

pub fn Pins.new(all: [Pin]) -> Pins { Pins { all, shades: all.map(pin => Shade(pin.original)) } }

pub fn Pins.covering(self, role: Role, color: Color, old_page: Look) -> Pin? {
  claim if result is some(pin) { @all.has(pin) and pin.role == role }
  claim if old_page.owns(role, color) { result is none }

  // No other pin takes a color from its own.
  claim every pin in @all {
    if pin.role == role and pin.original == color and not old_page.owns(role, color) {
      result is some(found) and found.original == color
    }
  }

  if @all.is_empty() or old_page.owns(role, color) { return none }

  // Two dark colors can be no distance apart, so a color's own pin may not be the only nearest one.
  if @all.first_where(pin => pin.role == role and pin.original == color) is some(own) { return own }

  shade = Shade(color)
  var alike = List<(F64, Pin)>()
  for at, pin in @all {
    if pin.role == role and role.confuses(@shades[at], shade) {
      alike.push((@shades[at].squared_distance(shade), pin))
    }
  }

  alike.min_by(((distance, pin)) => (distance, pin.original))?.1
}

// Why a file was refused. Colors are named as the file spells them.
pub data BadPins { message: Text }

pub fn parse_pins(source: [u8], theme: Theme) -> Pins {
  // Repeated names are let through here, so that the refusal can name the color.
  file = json.parse_with(source, json.Options { allow_duplicates: true })
  file.root().deny_unknown_names(Role.all.map(role => role.name))
  var pins = List<Pin>()
  for role in Role.all {
    parts = file.root().entries().list().filter(member => member.name == role.name)
    if parts.size > 1 { fail BadPins { message: "\"{role.name}\" appears twice" } }
    for part in parts { pins += read_part(role, part.value, theme) }
  }

  Pins(pins)
}

fn read_part(role: Role, part: json.Node, theme: Theme) -> List<Pin> {
  var pins = List<Pin>(), spellings = Map<Color, Text>()
  for member in part.entries() {
    name = member.name
    original = read_color(name) else fail bad_color(role, name, not_a_color)
    if theme.before.owns(role, original) {
      fail bad_color(role, name, "is the old page's own {original}, which the theme replaces")
    }

    if spellings.get(original) is some(earlier) {
      fail bad_color(role, name, "pins {original} twice, after \"{earlier}\"")
    }

    value = member.value.text()
    replacement = read_color(value) else fail bad_color(role, value, not_a_color)
    if not theme.palette.has(replacement) {
      fail bad_color(role, value, "isn't among the theme's colors")
    }

    spellings[original] = name
    pins.push(Pin { role, original, replacement })
  }

  pins
}

// A post may leave the # off its hex digits, but CSS may not.
fn read_color(text: Str) -> Color? {
  if colors.parse(text) is none { none } else { Color.read(text) }
}

const not_a_color = "isn't an opaque CSS color, such as #ff8800 or orange"

fn bad_color(role: Role, spelling: Str, reason: Str) -> BadPins {
  BadPins { message: "in \"{role.name}\", \"{spelling}\" {reason}" }
}
