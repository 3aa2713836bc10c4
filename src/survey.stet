// From scanned servers to groups and findings. Nothing here touches the disk.
import system { FsError }
import ./cluster { Neighbor }
import ./findings { Findings }
import ./identity { Identity }
import ./offshoots { Offshoot }
import ./rows
import ./server { Server, TreePath }

// The findings refer to servers by their position in `names` and `identities`.
pub data Group {
  names: List<Text>,
  identities: List<Identity>,
  nearest: Neighbor?,
  offshoot: Offshoot?,
  findings: Findings,
}

// A server that belongs to no group, and so has no peers to be judged by.
pub data Loner { name: Text, nearest: Neighbor? }

// Something that couldn't be read.
pub data Gap { server: Text, path: TreePath, reason: FsError }

pub data Survey { groups: List<Group> = [], loners: List<Loner> = [], gaps: List<Gap> = [] }

pub fn Survey.has_findings(self) -> Bool {
  not @loners.is_empty()
    or @groups.any(group => group.offshoot is not none or not group.findings.is_unanimous())
}

// The servers must have different names. Sorting by them is what keeps the order of the survey from
// breaking any tie.
pub fn of(servers: [Frozen<Server>], tolerance: Size? = none) -> Survey {
  analyze(in_name_order(servers), tolerance)
}

fn in_name_order(servers: [Frozen<Server>]) -> List<Frozen<Server>> {
  servers.sorted_by(member => member.name[..])
}

pub proof fn order_never_matters(a: [Frozen<Server>], b: [Frozen<Server>], tolerance: Size?) {
  require is_permutation(a, b)
  require every i, x in a {
    every j, y in a { i == j or x.name != y.name }
  }

  claim if of(a, tolerance) returns one {
    if of(b, tolerance) returns other { identical(one, other) }
  }

  spec first = in_name_order(a)
  spec second = in_name_order(b)
  permutation_transitive(first, a, b)
  permutation_transitive(first, b, second)
  permutation_transitive(second, b, a)
  permutation_all_pairs(second, a, (x, y) => x.name != y.name)
  permutation_sorted(first, second, (x, y) => x.name < y.name)
}

fn analyze(servers: [Frozen<Server>], tolerance: Size?) -> Survey {
  // Each server is in a group or is ungrouped, and there's no room for one to be in two places.
  claim every member in servers { result.places(member.name) }
  claim result.groups.sum(group => group.names.size) + result.loners.size == servers.size

  // Each group is judged by its own members' votes.
  claim every group in result.groups {
    any members: List<Frozen<Server>> {
      is_judged_by(group, members) and members.all(member => servers.has(member))
    }
  }

  // All that couldn't be read is listed.
  claim every member in servers {
    every path, entry in member.entries {
      if entry is :unreadable(reason) { result.gaps.has(Gap { server: member.name, path, reason }) }
    }
  }

  limit = tolerance else cluster.default_tolerance(median_path_count(servers))
  var survey = Survey { gaps: servers.flat_map(member => gaps_of(member.value)) }
  table = rows.line_up(servers)
  groupings = cluster.find_groups(table, servers.size, limit)
  offshoot_by_group = offshoots.among(groupings, table, servers)

  // Each server is counted once among the groupings, so one of them has it.
  prove every at in 0..servers.size {
    any grouping in groupings { grouping.members.has(at) }
  }

  for done, grouping in groupings {
    invariant every earlier in groupings[..done] {
      every at in earlier.members { at < servers.size and survey.places(servers[at].name) }
    }

    invariant survey.groups.sum(group => group.names.size) + survey.loners.size
      == groupings[..done].sum(earlier => earlier.members.size)

    // The groups so far were judged by their own members.
    invariant every group in survey.groups {
      any judges: List<Frozen<Server>> {
        is_judged_by(group, judges) and judges.all(member => servers.has(member))
      }
    }

    members = grouping.members.map(at => servers[at])
    if members is [only] {
      survey.loners.push(Loner { name: only.name, nearest: grouping.nearest })
    } else {
      survey.groups.push(Group {
        names: members.map(member => member.name),
        identities: members.map(member => member.identity),
        nearest: grouping.nearest,
        offshoot: offshoot_by_group[done],
        findings: findings_among(members),
      })
    }
  }

  survey
}

fn findings_among(members: [Frozen<Server>]) -> Findings { findings.of(rows.line_up(members)) }

spec fn Survey.places(self, name: Str) -> Bool {
  @groups.any(group => group.names.has(name)) or @loners.any(loner => loner.name == name)
}

spec fn is_judged_by(group: Group, members: List<Frozen<Server>>) -> Bool {
  group.names == members.map(member => member.name)
    and findings_among(members) returns _
    and findings_among(members) == group.findings
}

fn median_path_count(servers: [Frozen<Server>]) -> Size {
  counts = servers
    .filter(member => member.entry_at("") is :checked(_))
    .map(member => member.entries.size)
    .sorted()
  if counts.is_empty() { 0 } else { counts[counts.size / 2] }
}

fn gaps_of(member: Server) -> List<Gap> {
  claim every path, entry in member.entries {
    if entry is :unreadable(reason) { result.has(Gap { server: member.name, path, reason }) }
  }

  member.entries
    .filter_map((path, entry) => {
      if entry is :unreadable(reason) { Gap { server: member.name, path, reason } } else { none }
    })
    .sorted_by(gap => gap.path[..])
}
