// From scanned servers to groups and findings. Nothing here touches the disk.
import system { FsError }
import ./cluster { Neighbor }
import ./findings { Findings }
import ./rows
import ./server { Server, TreePath }

// The findings refer to servers by their position in `names`.
pub data Group { names: List<Text>, nearest: Neighbor?, findings: Findings }

// A server that belongs to no group, and so has no peers to be judged by.
pub data Loner { name: Text, nearest: Neighbor? }

// Something that couldn't be read.
pub data Gap { server: Text, path: TreePath, reason: FsError }

pub data Survey { groups: List<Group> = [], loners: List<Loner> = [], gaps: List<Gap> = [] }

pub fn Survey.has_findings(self) -> Bool {
  not @loners.is_empty() or @groups.any(group => not group.findings.is_unanimous())
}

// The servers must have different names. Sorting by them is what keeps the order of the survey from
// breaking any tie.
pub fn of(servers: [Frozen<Server>], tolerance: Size? = none) -> Survey {
  analyze(in_name_order(servers), tolerance)
}

fn in_name_order(servers: [Frozen<Server>]) -> List<Frozen<Server>> {
  servers.sorted_by(member => member.name[..])
}

pub proof fn order_never_matters(a: [Frozen<Server>], b: [Frozen<Server>], tolerance: Size?) {
  require is_permutation(a, b)
  require every i, x in a {
    every j, y in a { i == j or x.name != y.name }
  }

  claim if of(a, tolerance) returns one {
    if of(b, tolerance) returns other { identical(one, other) }
  }

  spec first = in_name_order(a)
  spec second = in_name_order(b)
  permutation_transitive(first, a, b)
  permutation_transitive(first, b, second)
  permutation_transitive(second, b, a)
  permutation_all_pairs(second, a, (x, y) => x.name != y.name)
  permutation_sorted(first, second, (x, y) => x.name < y.name)
}

fn analyze(servers: [Frozen<Server>], tolerance: Size?) -> Survey {
  limit = tolerance else cluster.default_tolerance(median_path_count(servers))
  var survey = Survey { gaps: servers.flat_map(member => gaps_of(member.value)) }
  for grouping in cluster.find_groups(rows.line_up(servers), servers.size, limit) {
    members = grouping.members.map(at => servers[at])
    if members is [only] {
      survey.loners.push(Loner { name: only.name, nearest: grouping.nearest })
    } else {
      survey.groups.push(Group {
        names: members.map(member => member.name),
        nearest: grouping.nearest,
        findings: findings.of(rows.line_up(members)),
      })
    }
  }

  survey
}

fn median_path_count(servers: [Frozen<Server>]) -> Size {
  counts = servers
    .filter(member => member.entry_at("") is :checked(_))
    .map(member => member.entries.size)
    .sorted()
  if counts.is_empty() { 0 } else { counts[counts.size / 2] }
}

fn gaps_of(member: Server) -> List<Gap> {
  member.entries
    .filter_map((path, entry) => {
      if entry is :unreadable(reason) { Gap { server: member.name, path, reason } } else { none }
    })
    .sorted_by(gap => gap.path[..])
}
