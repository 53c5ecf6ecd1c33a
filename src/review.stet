// Finds what an adapted post has lost, going only by how it looked before and how it looks now.
import ./adapt { Adapted, Change }
import ./color { Color, Contrast }
import ./grounds { is_hidden }
import ./likeness { Shade }
import ./theme { Theme }

pub fn stays_hidden(change: Change) -> Bool {
  is_hidden(change.before) and change.after.text == change.after.background
}

pub fn find_failures(changes: [Change], wanted: Contrast) -> List<Change> {
  // Every visible run meets the contrast or is listed, and nothing is listed without cause.
  claim every change in changes {
    change.after.meets(wanted) or stays_hidden(change) or result.has(change)
  }

  claim every failure in result { changes.has(failure) and not failure.after.meets(wanted) }

  // Text that its author didn't hide is never passed over, even if it has vanished.
  claim every change in changes {
    if not is_hidden(change.before) { change.after.meets(wanted) or result.has(change) }
  }

  changes.filter(change => not change.after.meets(wanted) and not stays_hidden(change))
}

// Colors that didn't all look alike, and now do. They have one replacement, or two that look alike.
pub data Merge { originals: List<Color>, replacements: List<Color> }

pub type Loss = backgrounds(Merge) | text(Merge, on: Color)

// The original colors that each replacement stands for.
type Sources = Map<Color, Set<Color>>

pub fn find_losses(adapted: Adapted, theme: Theme) -> List<Loss> {
  page = theme.after.background
  var backgrounds: Sources = Map.of_pairs([(page, Set.of([theme.before.background]))])
  if adapted.has_quotation {
    backgrounds.get_or_insert(theme.after.quote, Set()).add(theme.before.quote)
  }

  var texts = Map<Color, Sources>()
  for change in adapted.changes {
    background = change.after.background
    backgrounds.get_or_insert(background, Set()).add(change.before.background)
    if stays_hidden(change) { continue }

    edit sources = texts.get_or_insert(theme.after.surface_of(background), Map())
    sources.get_or_insert(change.after.text, Set()).add(change.before.text)
  }

  var losses = find_merges(backgrounds, Shade.looks_like).map(merge => Loss.backgrounds(merge))
  for background, sources in texts {
    for merge in find_merges(sources, Shade.reads_like) {
      losses.push(:text(merge, on: background))
    }
  }

  losses
}

fn find_merges(sources: Sources, are_alike: fn(Shade, Shade) -> Bool) -> List<Merge> {
  groups = sources.entry_list()
  var merges = List<Merge>()
  for at, group in groups {
    if any_differ(group.value, group.value, are_alike) {
      merges.push(Merge { originals: group.value.keys(), replacements: [group.key] })
    }

    for other in groups[at + 1..] {
      if are_alike(Shade(group.key), Shade(other.key))
          and any_differ(group.value, other.value, are_alike) {
        originals = Set.of(group.value.keys() + other.value.keys()).keys()
        merges.push(Merge { originals, replacements: [group.key, other.key] })
      }
    }
  }

  merges
}

fn any_differ(first: Set<Color>, second: Set<Color>, are_alike: fn(Shade, Shade) -> Bool) -> Bool {
  others = second.map(color => Shade(color))
  first.map(color => Shade(color)).any(shade => others.any(other => not are_alike(shade, other)))
}
