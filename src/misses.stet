// Finds the pins that an adapted post doesn't follow, going only by how it looked and how it looks.
import ./adapt { Adapted }
import ./color { Color, Role }
import ./inks { Palette }
import ./merges { Swap }
import ./pins { Pin }
import ./review { stays_hidden }

// The first piece in which a pin isn't followed, and the color that's used there instead.
pub data Miss { pin: Pin, piece: Size, used: Color }

pub fn find_misses(adapted: Adapted, palette: Palette) -> List<Miss> {
  if palette.pins.all.is_empty() { return [] }

  var seen = Set<(Role, Swap)>(), misses = Map<Pin, Miss>()
  for Sighting { piece, role, swap } in find_sightings(adapted).sorted_by(each => each.piece) {
    if seen.has((role, swap)) { continue }
    seen.add((role, swap))
    if palette.pin_for(role, swap.was) is some(pin) and swap.now != pin.replacement {
      _ = misses.get_or_insert(pin, Miss { pin, piece, used: swap.now })
    }
  }

  misses.values()
}

// A color that a reader sees in one piece of the post.
data Sighting { piece: Size, role: Role, swap: Swap }

// A highlight shows even if the text on it is hidden, or is only spaces.
fn find_sightings(adapted: Adapted) -> List<Sighting> {
  var sightings = List<Sighting>(), bare_count = 0
  for change in adapted.changes {
    ground = Swap { was: change.before.background, now: change.after.background }
    sightings.push(Sighting { piece: change.piece, role: :highlight, swap: ground })
    if stays_hidden(change) { continue }
    text = Swap { was: change.before.text, now: change.after.text }
    sightings.push(Sighting { piece: change.piece, role: :text, swap: text })
  }

  for at, piece in adapted.original {
    if piece.kind is not :blank | :open_quote { continue }
    sightings.push(Sighting { piece: at, role: :highlight, swap: adapted.bare_grounds[bare_count] })
    bare_count += 1
  }

  sightings
}
