// Finds the natural groups. Each server starts as a cluster, and the two closest are merged for as
// long as any are close enough. Clusters are compared by their own consensus, so the oddities of
// single servers fade as clusters grow, and can't chain two groups together.
import parallel
import ./rows { Row }
import ./vote { Choice }

// Roles differ in more paths where more of each server was collected.
pub table default_tolerance(paths_per_server: Size) -> Size {
  0..=7     => 2
  8..=15    => 3
  16..=29   => 4
  30..=99   => 6
  100..=499 => 8
  else      => 16
}

// What a server or a cluster has at one path, as far as grouping cares.
pub type Mark = Choice

pub const absent_mark: Mark = 0

// Every value that no other server has gets this mark, or host keys would keep all servers apart.
const unique_mark: Mark = 1
const first_shared_mark: Mark = 2

// Returns each server's mark, or none for a path that only one has, which says nothing of kinship.
fn marks_of(row: Row) -> List<Mark?>? {
  var counts = List.filled(row.versions.size, 0), holders = 0
  for ballot in row.ballots {
    choice = ballot else continue
    counts[choice] += 1
    if row.versions[choice].value != :absent { holders += 1 }
  }

  if holders < 2 { return none }
  row.ballots.map(ballot => ballot.map(choice => {
    if row.versions[choice].value == :absent { return absent_mark }
    if counts[choice] == 1 { unique_mark } else { first_shared_mark + choice }
  }))
}

// The members' consensus at one path, and whether more than one of them was seen to have it.
data Norm { mark: Mark, is_seconded: Bool }

// A profile has a norm for each path at which the members have a consensus.
data Cluster { members: List<Size>, profile: List<Norm?> }

fn cluster_of(take members: List<Size>, marks: [List<Mark?>]) -> Cluster {
  profile = parallel.map(marks, row => norm_of(members.map(member => row[member])))
  Cluster { members, profile }
}

fn norm_of(ballots: [Mark?]) -> Norm? {
  mark = try vote.consensus(ballots)
  Norm { mark, is_seconded: ballots.count(ballot => ballot == mark) > 1 }
}

// Whether a difference counts toward the tolerance. Oddities don't, since strays are what the
// survey is for. Those are what only one server of a cluster was seen to have, and one-of-a-kind
// copies where the other side shares a value.
fn is_systematic(ours: Norm, theirs: Norm) -> Bool {
  is_on_one_side = ours.mark == absent_mark or theirs.mark == absent_mark
  is_one_of_a_kind = ours.mark == unique_mark or theirs.mark == unique_mark
  ours.is_seconded and theirs.is_seconded and (is_on_one_side or not is_one_of_a_kind)
}

// `compared` counts the paths that are known for both profiles, and that at least one has.
data Distance { differing: Size, systematic: Size, compared: Size }

fn distance(a: [Norm?], b: [Norm?]) -> Distance {
  require a.size == b.size

  var differing = 0, systematic = 0, compared = 0
  for at, norm in a {
    if norm is some(ours) and b[at] is some(theirs) {
      if ours.mark != absent_mark or theirs.mark != absent_mark { compared += 1 }
      if ours.mark == theirs.mark { continue }
      differing += 1
      if is_systematic(ours, theirs) { systematic += 1 }
    }
  }

  Distance { differing, systematic, compared }
}

fn may_merge(apart: Distance, tolerance: Size) -> Bool {
  is_half_alike = apart.compared > 0 and apart.differing * 2 <= apart.compared
  is_half_alike and apart.systematic <= tolerance
}

// `distances[later][earlier]` is between those two clusters.
type Merger { clusters: List<Cluster>, distances: List<List<Distance>> }

fn Merger.add(edit self, take cluster: Cluster) {
  @distances.push(parallel.map(@clusters, other => distance(cluster.profile, other.profile)))
  @clusters.push(cluster)
}

fn Merger.remove(edit self, at: Size) -> List<Size> {
  _ = @distances.remove(at)
  for edit row in @distances[at..] { _ = row.remove(at) }
  @clusters.remove(at).members
}

// A tie goes to the pair with more evidence, then to the larger, and then to the first.
fn Merger.closest_pair(self, tolerance: Size) -> (Size, Size)? {
  var closest: (Size, Size)? = none, best_rank = (0, 0, 0)
  for later, row in @distances {
    later_size = @clusters[later].members.size
    for earlier, apart in row {
      earlier_size = @clusters[earlier].members.size
      rank: (Int, Int, Int) = (apart.differing, -apart.compared, -(earlier_size + later_size))
      if (closest is none or rank < best_rank) and may_merge(apart, tolerance) {
        closest = (earlier, later)
        best_rank = rank
      }
    }
  }

  closest
}

// The position of another group, and the number of paths at which the two differ.
pub data Neighbor { group: Size, differing: Size }

// `members` are positions of ballots, in ascending order. `nearest` is never a single server.
pub data Grouping { members: List<Size>, nearest: Neighbor? }

pub spec fn Grouping.was_checked_for(self, row: Row) -> Bool {
  any member in @members {
    member < row.ballots.size and row.ballots[member] is not none
  }
}

// Returns the groups, largest first. A server that's like no other is in one of its own.
pub fn find_groups(table: [Row], server_count: Size, tolerance: Size) -> List<Grouping> {
  // Merging never loses a server, or puts one in two groups.
  claim every server: Size {
    result.sum(group => group.members.count(member => member == server))
      == Int(server < server_count)
  }

  claim result.sum(group => group.members.size) == server_count

  marks = table.filter_map(marks_of)
  var merger = Merger { clusters: [], distances: [] }
  for server in 0..server_count {
    invariant holds_each_once(merger.clusters, server)

    merger.add(cluster_of([server], marks))
  }

  while merger.closest_pair(tolerance) is some((earlier, later)) {
    invariant holds_each_once(merger.clusters, server_count)

    var members = merger.remove(later)
    members.append(merger.remove(earlier))
    merger.add(cluster_of(members.sorted(), marks))
  }

  groups = merger.clusters.sorted_by(group => (-group.members.size, group.members[0]))
  groupings = List.filled_by(groups.size, at => Grouping {
    members: groups[at].members,
    nearest: nearest_to(at, groups),
  })

  prove holds_each_once(groups, server_count)
  prove groupings.sum(group => group.members.size) == groups.sum(group => group.members.size)

  groupings
}

spec fn holds_each_once(clusters: [Cluster], server_count: Int) -> Bool {
  clusters.sum(cluster => cluster.members.size) == server_count and every server: Size {
    clusters.sum(cluster => cluster.members.count(member => member == server))
      == Int(server < server_count)
  }
}

fn nearest_to(own: Size, groups: [Cluster]) -> Neighbor? {
  var neighbors = List<Neighbor>()
  for group, other in groups {
    if group == own or other.members.size == 1 { continue }
    apart = distance(groups[own].profile, other.profile)
    if apart.compared > 0 {
      neighbors.push(Neighbor { group, differing: apart.differing })
    }
  }

  neighbors.min_by(neighbor => neighbor.differing)
}

// Returns the mark that each group is compared by at one path, which is none if it isn't compared.
pub fn group_marks(row: Row, groups: [Grouping]) -> List<Mark?> {
  claim result.size == groups.size
  claim every at, group in groups { result[at] is none or group.was_checked_for(row) }

  marks = marks_of(row) else return List.filled(groups.size, none)
  groups.map(group => norm_of(group.members.map(member => marks[member]))?.mark)
}
