// Finds what an adapted post has lost, going only by how it looked before and how it looks now.
import ./adapt { Adapted }
import ./change { Change, Swap, stays_hidden }
import ./color { Color, Contrast }
import ./likeness { is_hidden }
import ./merges { Merge, find_merges, is_lost }
import ./theme { Theme }

pub fn find_failures(changes: [Change], wanted: Contrast) -> List<Change> {
  // Every visible run meets the contrast or is listed, and nothing is listed without cause.
  claim every change in changes {
    change.after.meets(wanted) or stays_hidden(change) or result.has(change)
  }

  claim every failure in result { changes.has(failure) and not failure.after.meets(wanted) }

  // Text that its author didn't hide is never passed over, even if it has vanished.
  claim every change in changes {
    if not is_hidden(change.before) { change.after.meets(wanted) or result.has(change) }
  }

  changes.filter(change => not change.after.meets(wanted) and not stays_hidden(change))
}

pub type Loss = backgrounds(Merge) | text(Merge, on: Color)

// Two colors that a reader might compare.
pub type Distinction = backgrounds(Swap, Swap) | text(Swap, Swap, on: Color)

// Whether a reader sees both colors in this post, could tell them apart, and now can't.
pub spec fn Distinction.is_lost_in(self, adapted: Adapted, theme: Theme) -> Bool {
  match self {
    :backgrounds(first, second) => {
      is_background(first, adapted, theme)
        and is_background(second, adapted, theme)
        and is_lost(:highlight, first, second)
    }
    :text(first, second, on) => {
      is_text_on(on, first, adapted.changes, theme)
        and is_text_on(on, second, adapted.changes, theme)
        and is_lost(:text, first, second)
    }
  }
}

// A reader sees the page, and the background of each blank, quotation and run.
spec fn is_background(swap: Swap, adapted: Adapted, theme: Theme) -> Bool {
  swap == Swap { was: theme.before.background, now: theme.after.background }
    or adapted.bare_grounds.has(swap)
    or any change in adapted.changes {
      swap == Swap { was: change.before.background, now: change.after.background }
    }
}

spec fn is_text_on(surface: Color, swap: Swap, changes: [Change], theme: Theme) -> Bool {
  any change in changes {
    swap == Swap { was: change.before.text, now: change.after.text }
      and surface == theme.after.surface_of(change.after.background)
      and not stays_hidden(change)
  }
}

pub spec fn Loss.names(self, distinction: Distinction) -> Bool {
  match distinction {
    :backgrounds(first, second) =>
      self is :backgrounds(merge) and merge.names(first.was, second.was)
    :text(first, second, surface) => {
      self is :text(merge, on) and on == surface and merge.names(first.was, second.was)
    }
  }
}

spec fn Loss.is_real(self, adapted: Adapted, theme: Theme) -> Bool {
  any lost: Distinction { lost.is_lost_in(adapted, theme) and @names(lost) }
}

pub fn find_losses(adapted: Adapted, theme: Theme) -> List<Loss> {
  // Every two colors that were told apart and now look alike are listed together.
  claim every lost: Distinction {
    if lost.is_lost_in(adapted, theme) {
      any loss in result { loss.names(lost) }
    }
  }

  // Nothing is listed without cause.
  claim every loss in result { loss.is_real(adapted, theme) }

  find_lost_backgrounds(adapted, theme) + find_lost_text_colors(adapted, theme)
}

fn find_lost_backgrounds(adapted: Adapted, theme: Theme) -> List<Loss> {
  claim every lost: Distinction {
    if lost is :backgrounds(_, _) and lost.is_lost_in(adapted, theme) {
      any loss in result { loss.names(lost) }
    }
  }

  claim every loss in result { loss.is_real(adapted, theme) }

  var swaps: List<Swap> = [Swap { was: theme.before.background, now: theme.after.background }]
  swaps += adapted.bare_grounds
  swaps += adapted.changes.map(change => change.background())

  prove every swap: Swap { swaps.has(swap) == is_background(swap, adapted, theme) }
  losses = find_merges(swaps, :highlight).map(merge => Loss.backgrounds(merge))

  // This names the distinction that each loss stands for.
  prove every first in swaps {
    every second in swaps {
      if is_lost(:highlight, first, second) {
        Distinction.backgrounds(first, second).is_lost_in(adapted, theme)
          and any loss in losses { loss.names(:backgrounds(first, second)) }
      }
    }
  }

  // This keeps the proof short.
  prove every lost: Distinction {
    if lost is :backgrounds(_, _) and lost.is_lost_in(adapted, theme) {
      any loss in losses { loss.names(lost) }
    }
  } by {
    if lost is :backgrounds(first, second) { prove swaps.has(first) and swaps.has(second) }
  }

  losses
}

fn find_lost_text_colors(adapted: Adapted, theme: Theme) -> List<Loss> {
  claim every lost: Distinction {
    if lost is :text(_, _, _) and lost.is_lost_in(adapted, theme) {
      any loss in result { loss.names(lost) }
    }
  }

  claim every loss in result { loss.is_real(adapted, theme) }

  surfaces = text_by_surface(adapted.changes, theme)
  var losses = List<Loss>()
  for surface, swaps in surfaces {
    invariant every lost: Distinction {
      if lost is :text(_, _, on) and not _rest.has(on) and lost.is_lost_in(adapted, theme) {
        any loss in losses { loss.names(lost) }
      }
    }

    found = find_merges(swaps, :text).map(merge => Loss.text(merge, on: surface))

    // This names the distinction that each loss stands for.
    prove every first in swaps {
      every second in swaps {
        if is_lost(:text, first, second) {
          Distinction.text(first, second, on: surface).is_lost_in(adapted, theme)
            and any loss in found { loss.names(:text(first, second, on: surface)) }
        }
      }
    }

    prove every lost: Distinction {
      if lost is :text(_, _, on) and on == surface and lost.is_lost_in(adapted, theme) {
        any loss in found { loss.names(lost) }
      }
    } by {
      if lost is :text(first, second, _) { prove swaps.has(first) and swaps.has(second) }
    }

    losses += found
  }

  losses
}

fn text_by_surface(changes: [Change], theme: Theme) -> Map<Color, List<Swap>> {
  claim every surface: Color {
    every swap: Swap {
      (result.get(surface) is some(swaps) and swaps.has(swap))
        == is_text_on(surface, swap, changes, theme)
    }
  }

  var surfaces = Map<Color, List<Swap>>()
  for at, change in changes {
    invariant every surface: Color {
      every swap: Swap {
        (surfaces.get(surface) is some(swaps) and swaps.has(swap))
          == is_text_on(surface, swap, changes[..at], theme)
      }
    }

    swap = change.visible_text() else continue
    surfaces.get_or_insert(theme.after.surface_of(change.after.background), []).push(swap)
  }

  surfaces
}
