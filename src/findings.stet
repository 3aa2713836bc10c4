// What the votes in one group come to. A server is known here by its position in the group.
import ./rollouts
import ./rows { Row }
import ./server { TreePath, Value, Version }
import ./vote { Choice }

// `support` servers have this version, of the `checked` whose copy could be checked.
pub data Consensus { path: TreePath, version: Version, support: Size, checked: Size }

// The servers that have one version of a path, in ascending order.
pub data Camp { version: Version, servers: List<Size> }

// A camp that was outvoted. `unchecked` lists the servers that cast no vote.
pub data Deviation { from: Consensus, camp: Camp, unchecked: List<Size> }

// A path at which no version has a majority.
pub data Dispute { path: TreePath, camps: List<Camp> }

pub data Findings {
  consensus: List<Consensus> = [],
  lone: List<Deviation> = [],
  rollouts: List<List<Deviation>> = [],
  shared: List<Deviation> = [],  // on several servers, but with no other change
  disputes: List<Dispute> = [],
}

pub fn Findings.is_unanimous(self) -> Bool {
  @lone.is_empty() and @rollouts.is_empty() and @shared.is_empty() and @disputes.is_empty()
}

// That a server has `found` at a path, where the consensus is `usual`.
pub data Blame { path: TreePath, server: Size, found: Value, usual: Value }

spec fn is_deserved(blame: Blame, row: Row) -> Bool {
  row.path == blame.path
    and blame.server < row.ballots.size
    and row.ballots[blame.server] is some(own)
    and row.value_of(own) == blame.found
    and any winner: Choice {
      vote.has_strict_majority(row.ballots, winner)
        and winner != own
        and row.value_of(winner) == blame.usual
    }
}

// Each `times` counts how often a blame is recorded.
spec fn Camp.times(self, blame: Blame) -> Int {
  if @version.value == blame.found { @servers.count(server => server == blame.server) } else { 0 }
}

pub spec fn Deviation.times(self, blame: Blame) -> Int {
  if @from.path == blame.path and @from.version.value == blame.usual {
    @camp.times(blame)
  } else {
    0
  }
}

pub spec fn times_in(deviations: [Deviation], blame: Blame) -> Int {
  deviations.sum(deviation => deviation.times(blame))
}

spec fn Findings.times(self, blame: Blame) -> Int {
  times_in(@lone, blame) + times_in(@shared, blame) + @rollouts.sum(set => times_in(set, blame))
}

spec fn is_agreed(path: [u8], value: Value, row: Row) -> Bool {
  row.path == path and any winner: Choice {
    vote.has_strict_majority(row.ballots, winner) and row.value_of(winner) == value
  }
}

spec fn Findings.times_agreed(self, path: [u8], value: Value) -> Int {
  @consensus.count(agreed => agreed.path == path and agreed.version.value == value)
}

spec fn is_disputed(path: [u8], row: Row) -> Bool {
  row.path == path
    and row.ballots.any(ballot => ballot is not none)
    and every choice: Choice { not vote.has_strict_majority(row.ballots, choice) }
}

spec fn Findings.times_disputed(self, path: [u8]) -> Int {
  @disputes.count(dispute => dispute.path == path)
}

pub fn of(table: [Row]) -> Findings {
  // A path that anyone could check is listed with its majority's value, or else as disputed.
  claim every path: TreePath {
    result.times_disputed(path) == table.count(row => is_disputed(path, row))
      and every value: Value {
        result.times_agreed(path, value) == table.count(row => is_agreed(path, value, row))
      }
  }

  // A server is blamed exactly where it was checked and outvoted, and only once for each.
  claim every blame: Blame {
    result.times(blame) == table.count(row => is_deserved(blame, row))
  }

  claim every deviation in result.lone { deviation.camp.servers.size == 1 }
  claim every deviation in result.shared { deviation.camp.servers.size > 1 }
  claim every changes in result.rollouts {
    changes.size > 1 and every change in changes { change.camp.servers.size > 1 }
  }

  var found = Findings {}
  for done, row in table {
    invariant every deviation in found.shared { deviation.camp.servers.size > 1 }
    invariant found.rollouts.is_empty()
    invariant every path: TreePath {
      found.times_disputed(path) == table[..done].count(earlier => is_disputed(path, earlier))
        and every value: Value {
          found.times_agreed(path, value)
            == table[..done].count(earlier => is_agreed(path, value, earlier))
        }
    }

    invariant every blame: Blame {
      found.times(blame) == table[..done].count(earlier => is_deserved(blame, earlier))
    }

    found.add(row)
  }

  sets = rollouts.bundle(replace(edit found.shared, []))
  for done, changes in sets {
    invariant every deviation in found.shared { deviation.camp.servers.size > 1 }
    invariant every blame: Blame {
      found.times(blame) + sets[done..].sum(set => times_in(set, blame))
        == table.count(row => is_deserved(blame, row))
    }

    if changes is [only] { found.shared.push(only) } else { found.rollouts.push(changes) }
  }

  found
}

fn Findings.add(edit self, row: Row) {
  claim every path: TreePath {
    @times_disputed(path) == (old self).times_disputed(path) + Int(is_disputed(path, row))
      and every value: Value {
        @times_agreed(path, value)
          == (old self).times_agreed(path, value) + Int(is_agreed(path, value, row))
      }
  }

  claim every blame: Blame {
    @times(blame) == (old self).times(blame) + Int(is_deserved(blame, row))
  }

  claim identical(@rollouts, old @rollouts)
  claim if (old @lone).all(odd => odd.camp.servers.size == 1) {
    @lone.all(odd => odd.camp.servers.size == 1)
  }

  claim if (old @shared).all(odd => odd.camp.servers.size > 1) {
    @shared.all(odd => odd.camp.servers.size > 1)
  }

  var checked = List<Size>(), unchecked = List<Size>()
  for member, ballot in row.ballots {
    invariant checked.size == row.ballots[..member].count(cast => cast is not none)

    if ballot is none { unchecked.push(member) } else { checked.push(member) }
  }

  verdict = vote.judge(row.ballots)
  winner = verdict.consensus else {
    if not checked.is_empty() {
      @disputes.push(Dispute { path: row.path, camps: camps_among(checked, row) })
    }

    return
  }

  agreed = Consensus {
    path: row.path,
    version: row.versions[winner],
    support: checked.size - verdict.dissenters.size,
    checked: checked.size,
  }

  prove every blame: Blame {
    is_deserved(blame, row)
      == (blame.path == row.path
        and blame.usual == agreed.version.value
        and row.vote_of(blame.server) == blame.found
        and verdict.dissenters.has(blame.server))
  }

  prove every server: Size {
    verdict.dissenters.count(voter => voter == server) == Int(verdict.dissenters.has(server))
  }

  camps = camps_among(verdict.dissenters, row)
  for done, camp in camps {
    invariant every blame: Blame {
      @times(blame)
        == (old self).times(blame)
          + if blame.path == row.path and blame.usual == agreed.version.value {
            camps[..done].sum(earlier => earlier.times(blame))
          } else {
            0
          }
    }

    edit list = if camp.servers.size == 1 { @lone } else { @shared }
    list.push(Deviation { from: agreed, camp, unchecked })
  }

  @consensus.push(agreed)
}

fn camps_among(voters: [Size], row: Row) -> List<Camp> {
  claim every camp in result { camp.servers.size > 0 }
  claim every blame: Blame {
    result.sum(camp => camp.times(blame))
      == if row.vote_of(blame.server) == blame.found {
        voters.count(voter => voter == blame.server)
      } else {
        0
      }
  }

  by_choice = voters.group_by(voter => ballot_of(voter, row) else panic("a voter has a ballot"))
  camps = by_choice.map((choice, servers) => Camp { version: row.versions[choice], servers })
  prove every blame: Blame {
    camps.sum(camp => camp.times(blame)) == voters.sum(voter => Int(fits(blame, voter, row)))
  } by {
    sum_by_groups(
      voters,
      voter => ballot_of(voter, row) else 0,
      by_choice,
      voter => Int(fits(blame, voter, row)),
    )
    prove every at, entry in by_choice.entry_list() {
      camps[at].times(blame) == entry.value.sum(voter => Int(fits(blame, voter, row)))
    }
  }

  camps
}

spec fn fits(blame: Blame, voter: Int, row: Row) -> Bool {
  voter == blame.server and row.vote_of(voter) == blame.found
}

fn ballot_of(voter: Size, row: Row) -> Choice? { try row.ballots.get(voter) }
