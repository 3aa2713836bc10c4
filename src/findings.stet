// What the votes in one group come to. A server is known here by its position in the group.
import ./rollouts
import ./rows { Row }
import ./server { TreePath, Version }
import ./vote

// `support` servers have this version, of the `checked` whose copy could be checked.
pub data Consensus { path: TreePath, version: Version, support: Size, checked: Size }

// The servers that have one version of a path, in ascending order.
pub data Camp { version: Version, servers: List<Size> }

// A camp that was outvoted. `unchecked` lists the servers that cast no vote.
pub data Deviation { from: Consensus, camp: Camp, unchecked: List<Size> }

// A path at which no version has a majority.
pub data Dispute { path: TreePath, camps: List<Camp> }

pub data Findings {
  consensus: List<Consensus> = [],
  lone: List<Deviation> = [],
  rollouts: List<List<Deviation>> = [],
  shared: List<Deviation> = [],  // on several servers, but with no other change
  disputes: List<Dispute> = [],
}

pub fn Findings.is_unanimous(self) -> Bool {
  @lone.is_empty() and @rollouts.is_empty() and @shared.is_empty() and @disputes.is_empty()
}

pub fn of(table: [Row]) -> Findings {
  var found = Findings {}
  for row in table { found.add(row) }
  for changes in rollouts.bundle(replace(edit found.shared, [])) {
    if changes is [only] { found.shared.push(only) } else { found.rollouts.push(changes) }
  }

  found
}

fn Findings.add(edit self, row: Row) {
  var checked = List<Size>(), unchecked = List<Size>()
  for member, ballot in row.ballots {
    if ballot is none { unchecked.push(member) } else { checked.push(member) }
  }

  verdict = vote.judge(row.ballots)
  winner = verdict.consensus else {
    if not checked.is_empty() {
      @disputes.push(Dispute { path: row.path, camps: camps_among(checked, row) })
    }

    return
  }

  agreed = Consensus {
    path: row.path,
    version: row.versions[winner],
    support: checked.size - verdict.dissenters.size,
    checked: checked.size,
  }

  for camp in camps_among(verdict.dissenters, row) {
    edit list = if camp.servers.size == 1 { @lone } else { @shared }
    list.push(Deviation { from: agreed, camp, unchecked })
  }

  @consensus.push(agreed)
}

fn camps_among(voters: [Size], row: Row) -> List<Camp> {
  voters
    .group_by(voter => row.ballots[voter] else panic("a voter has a ballot"))
    .map((choice, servers) => Camp { version: row.versions[choice], servers })
}
