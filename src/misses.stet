// Finds the pins that an adapted post doesn't follow, going only by how it looked and how it looks.
import ./adapt { Adapted }
import ./bbcode { Piece }
import ./change { Swap, stays_hidden }
import ./color { Color }
import ./likeness { Role }
import ./palette { Palette }
import ./pins { Pin }

// The first piece in which a pin isn't followed, and the color that's used there instead.
pub data Miss { pin: Pin, piece: Size, used: Color }

// Whether a reader sees a color that this pin covers, and it isn't the pin's replacement.
pub spec fn is_missed(pin: Pin, adapted: Adapted, palette: Palette) -> Bool {
  any swap: Swap {
    is_seen(pin.role, swap, adapted)
      and palette.pin_for(pin.role, swap.was) == pin
      and swap.now != pin.replacement
  }
}

// A highlight shows even if the text on it is hidden, or is only spaces.
spec fn is_seen(role: Role, swap: Swap, adapted: Adapted) -> Bool {
  match role {
    :text => any change in adapted.changes {
      swap == Swap { was: change.before.text, now: change.after.text } and not stays_hidden(change)
    }
    :highlight => {
      adapted.bare_grounds.has(swap) or any change in adapted.changes {
        swap == Swap { was: change.before.background, now: change.after.background }
      }
    }
  }
}

pub fn find_misses(adapted: Adapted, palette: Palette) -> List<Miss> {
  claim every pin: Pin {
    if is_missed(pin, adapted, palette) {
      any miss in result { miss.pin == pin }
    }
  }

  // Nothing is listed without cause, or twice.
  claim every miss in result { is_missed(miss.pin, adapted, palette) }
  claim result.all_distinct(miss => miss.pin)
  claim every miss in result { miss.piece < adapted.original.size }

  if palette.pins.all.is_empty() { return [] }

  sightings = find_sightings(adapted).sorted_by(each => each.piece)
  var seen = Set<(Role, Swap)>(), misses = Map<Pin, Miss>()
  for at, Sighting { piece, role, swap } in sightings {
    invariant every done in sightings[..at] { seen.has((done.role, done.swap)) }
    invariant every each in seen {
      if palette.pin_for(each.0, each.1.was) is some(pin) and each.1.now != pin.replacement {
        misses.has(pin)
      }
    }

    invariant every pin, miss in misses {
      miss.pin == pin and is_missed(pin, adapted, palette) and miss.piece < adapted.original.size
    }

    if seen.has((role, swap)) { continue }
    seen.add((role, swap))
    if palette.pin_for(role, swap.was) is some(pin) and swap.now != pin.replacement {
      _ = misses.get_or_insert(pin, Miss { pin, piece, used: swap.now })
    }
  }

  prove every role: Role {
    every swap: Swap {
      if is_seen(role, swap, adapted) { seen.has((role, swap)) }
    }
  }

  prove every pin: Pin {
    if is_missed(pin, adapted, palette) { misses.has(pin) }
  }

  misses.values()
}

// A color that a reader sees in one piece of the post.
data Sighting { piece: Size, role: Role, swap: Swap }

fn find_sightings(adapted: Adapted) -> List<Sighting> {
  claim every each in result {
    is_seen(each.role, each.swap, adapted) and each.piece < adapted.original.size
  }

  claim every role: Role {
    every swap: Swap {
      if is_seen(role, swap, adapted) {
        any each in result { each.role == role and each.swap == swap }
      }
    }
  }

  grounds = adapted.changes.map(change => {
    Sighting { piece: change.piece, role: :highlight, swap: change.background() }
  })

  text = adapted.changes.filter_map(change => {
    Sighting { piece: change.piece, role: :text, swap: try change.visible_text() }
  })

  bare_pieces = find_bare_pieces(adapted.original)
  bare_grounds = List.filled_by(bare_pieces.size, at => {
    Sighting { piece: bare_pieces[at], role: :highlight, swap: adapted.bare_grounds[at] }
  })

  grounds + text + bare_grounds
}

// The position of each blank and quotation.
fn find_bare_pieces(pieces: [Piece]) -> List<Size> {
  claim result.size == pieces.count(piece => piece.kind is :blank | :open_quote)
  claim every at in result { at < pieces.size }

  var found = List<Size>()
  for at, piece in pieces {
    if piece.kind is :blank | :open_quote { found.push(at) }
  }

  found
}
