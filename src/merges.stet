// Finds the colors that a reader could tell apart, and whose replacements look alike.
import ./change { Swap }
import ./color { Color }
import ./likeness { Role, Shade }

// Colors that didn't all look alike, and now do. They have one replacement, or two that look alike.
pub data Merge { originals: List<Color>, replacements: List<Color> }

// Whether a reader could tell two colors apart, and now can't.
pub spec fn is_lost(role: Role, first: Swap, second: Swap) -> Bool {
  not are_alike(role, first.was, second.was)
    and (first.now == second.now or are_alike(role, first.now, second.now))
}

spec fn are_alike(role: Role, first: Color, second: Color) -> Bool {
  opaque
  role.confuses(Shade(first), Shade(second))
}

pub spec fn Merge.names(self, first: Color, second: Color) -> Bool {
  @originals.has(first) and @originals.has(second)
}

spec fn has_cause(merge: Merge, swaps: [Swap], role: Role) -> Bool {
  any first in swaps {
    any second in swaps {
      is_lost(role, first, second) and merge.names(first.was, second.was)
    }
  }
}

pub fn find_merges(swaps: [Swap], role: Role) -> List<Merge> {
  claim every first in swaps {
    every second in swaps {
      if is_lost(role, first, second) {
        any merge in result { merge.names(first.was, second.was) }
      }
    }
  }

  claim every merge in result { has_cause(merge, swaps, role) }

  groups = group_swaps(swaps)
  var merges = List<Merge>()
  for at, group in groups {
    // Each group so far has been compared with itself and with all that follow it.
    invariant covers_first(at, groups, merges, role)

    for other in at..groups.size {
      invariant covers_first(at, groups, merges, role)
      invariant every done in at..other { covers(group, groups[done], merges, role) }

      if merge_groups(group, groups[other], role) is some(merge) { merges.push(merge) }
    }
  }

  merges
}

// A replacement, and the original colors that it stands for.
type Group = MapEntry<Color, Set<Color>>

fn group_swaps(swaps: [Swap]) -> List<Group> {
  claim result.all_distinct(group => group.key)
  claim every swap in swaps {
    any group in result { group.key == swap.now and group.value.has(swap.was) }
  }

  claim every group in result {
    every was in group.value { swaps.has(Swap { was, now: group.key }) }
  }

  var groups = Map<Color, Set<Color>>()
  for at, swap in swaps {
    invariant every done in swaps[..at] { groups.get(done.now) is some(set) and set.has(done.was) }

    groups.get_or_insert(swap.now, Set()).add(swap.was)
  }

  groups.entry_list()
}

// The two groups may be one and the same.
fn merge_groups(group: Group, other: Group, role: Role) -> Merge? {
  proved require if group.key == other.key { group.value == other.value }
  claim (result is not none) == any a in group.value {
    any b in other.value {
      is_lost(role, Swap { was: a, now: group.key }, Swap { was: b, now: other.key })
    }
  }

  claim if result is some(merge) {
    every a in group.value {
      every b in other.value { merge.names(a, b) }
    }
  }

  is_same = group.key == other.key
  if not is_same and not role.confuses(Shade(group.key), Shade(other.key)) { return none }
  if not any_differ(group.value, other.value, role) { return none }
  if is_same {
    return Merge { originals: group.value.keys(), replacements: [group.key] }
  }

  originals = Set.of(group.value.keys() + other.value.keys()).keys()
  Merge { originals, replacements: [group.key, other.key] }
}

fn any_differ(first: Set<Color>, second: Set<Color>, role: Role) -> Bool {
  claim result == any a in first {
    any b in second { not are_alike(role, a, b) }
  }

  others = second.map(color => Shade(color))
  first
    .map(color => Shade(color))
    .any(shade => others.any(other => not role.confuses(shade, other)))
}

// Whether all that was lost between these two groups is among the merges.
spec fn covers(group: Group, other: Group, merges: [Merge], role: Role) -> Bool {
  every a in group.value {
    every b in other.value {
      if is_lost(role, Swap { was: a, now: group.key }, Swap { was: b, now: other.key }) {
        any merge in merges { merge.names(a, b) }
      }
    }
  }
}

spec fn covers_first(count: Int, groups: [Group], merges: [Merge], role: Role) -> Bool {
  every at in 0..count {
    every other in at..groups.size { covers(groups[at], groups[other], merges, role) }
  }
}

// This is why each two groups are compared only once.
proof fn likeness_is_mutual(role: Role, first: Color, second: Color) {
  about are_alike(role, first, second)
  claim are_alike(role, first, second) == are_alike(role, second, first)
}
