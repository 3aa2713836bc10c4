// Finds the changes that travel together, which suggest an unfinished rollout.
import graph
import ./findings { Blame, Deviation, times_in }
import ./server { TreePath }
import ./vote

// Who has a change, and of whom that isn't known.
data Reach { carriers: List<Size>, unchecked: List<Size> }

// Puts each change in one set. A set of one is a change that travels alone.
pub fn bundle(changes: [Deviation]) -> List<List<Deviation>> {
  claim every blame: Blame {
    result.sum(set => times_in(set, blame)) == times_in(changes, blame)
  }

  claim every set in result {
    set.size > 0 and every change in set { changes.has(change) }
  }

  // Thousands of changes can have the same reach, so reaches are compared and not changes.
  var positions = Map<Reach, Size>()
  for change in changes {
    _ = positions.get_or_insert(reach_of(change), positions.size)
  }

  reaches = positions.keys()

  var sets = graph.UnionFind.new()
  for at, reach in reaches {
    for earlier in 0..at {
      if travel_together(reaches[earlier], reach) { _ = sets.union(earlier, at) }
    }
  }

  labels = sets.labels(reaches.size)
  by_label =
    changes.group_by(change => label_of(change, positions, labels) else panic("it was added above"))
  prove every blame: Blame {
    by_label.values().sum(set => times_in(set, blame)) == times_in(changes, blame)
  } by {
    sum_by_groups(
      changes,
      change => label_of(change, positions, labels) else 0,
      by_label,
      change => change.times(blame),
    )
  }

  by_label.values()
}

fn label_of(change: Deviation, positions: Map<Reach, Size>, labels: [Size]) -> Size? {
  labels[try positions.get(reach_of(change))]
}

fn reach_of(change: Deviation) -> Reach {
  Reach { carriers: change.camp.servers, unchecked: change.unchecked }
}

// Most of the servers that have either change must have both. Asking that of all of them would let
// one half-updated server split a rollout. A server that's unchecked for either has no say.
fn travel_together(a: Reach, b: Reach) -> Bool {
  both = count_common(a.carriers, b.carriers)
  if both < 2 { return false }
  checked_with_a = a.carriers.size - count_common(a.carriers, b.unchecked)
  checked_with_b = b.carriers.size - count_common(b.carriers, a.unchecked)
  vote.is_majority(both, checked_with_a + checked_with_b - both)
}

// Both lists are in ascending order.
fn count_common(a: [Size], b: [Size]) -> Size {
  var common = 0, at = 0
  for server in a {
    while at < b.size and b[at] < server { at += 1 }
    if at < b.size and b[at] == server { common += 1 }
  }

  common
}

// A rollout's changes to each of its paths. It can hold several versions of one.
pub fn by_path(changes: [Deviation]) -> Map<TreePath, List<Deviation>> {
  changes.group_by(change => change.from.path)
}

// `complete` servers have a change at each of the paths that they could be checked at.
pub data Progress { complete: List<Size>, partial: List<Size> }

pub fn progress_of(changes: [Deviation]) -> Progress {
  paths = by_path(changes)
  var progress = Progress { complete: [], partial: [] }
  for server in Set.of(changes.flat_map(change => change.camp.servers)).keys().sorted() {
    if paths.any((_, versions) => lacks(server, versions)) {
      progress.partial.push(server)
    } else {
      progress.complete.push(server)
    }
  }

  progress
}

// The server was checked at a path, and has none of these changes to it.
pub fn lacks(server: Size, versions: [Deviation]) -> Bool {
  versions.all(change => not change.camp.servers.has(server) and not change.unchecked.has(server))
}
