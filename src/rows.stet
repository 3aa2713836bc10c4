// Lines up servers' trees, with a row for each path that any of them has.
import parallel
import ./identity
import ./masking { Masks }
import ./server { Server, TreePath, Value, Version }
import ./vote { Choice }

// There's a ballot for each server, and a choice is a position in `versions`.
pub data Row { path: TreePath, versions: List<Version>, ballots: List<Choice?> }

pub spec fn Row.value_of(self, choice: Choice) -> Value? { @versions.get(choice)?.value }

pub spec fn Row.vote_of(self, server: Int) -> Value? {
  if 0 <= server < @ballots.size and @ballots[server] is some(choice) {
    @value_of(choice)
  } else {
    none
  }
}

pub fn line_up(servers: [Frozen<Server>]) -> List<Row> {
  // No path has two rows, and none that a server has is left out.
  claim every i, a in result {
    every j, b in result { i == j or a.path != b.path }
  }

  claim every member in servers {
    every path, _ in member.entries {
      path.is_empty()
        or any row in result { masking.hides_only_facts(row.path, path, member.identity) }
    }
  }

  claim every row in result { is_fair(row, servers) }

  // Whatever a server has counts as itself in some row, so no extra file can pass for absent.
  claim every at, member in servers {
    every path, _ in member.entries {
      if not path.is_empty() and not path.has(0) and member.has_every_parent() {
        any row in result {
          member.identity.filled_in(row.path) == path and has_own_vote(row, at, member.value)
        }
      }
    }
  }

  renamed = masking.path_masks(servers)
  paths = row_paths(servers, renamed)
  table = parallel.map(paths, path => row_at(path, servers, renamed))
  prove every at, member in servers {
    every path, _ in member.entries {
      path.is_empty()
        or any row in table { masking.hides_only_facts(row.path, path, member.identity) }
    }
  } by {
    if not path.has(0) { identity.plain_bytes_are_kept(member.identity, [], path) }
    if paths.find(row_path(path, renamed[at])) is some(place) {
      prove masking.hides_only_facts(table[place].path, path, member.identity)
    }
  }

  prove every at, member in servers {
    every path, _ in member.entries {
      if not path.is_empty() and not path.has(0) and member.has_every_parent() {
        any row in table {
          member.identity.filled_in(row.path) == path and has_own_vote(row, at, member.value)
        }
      }
    }
  } by {
    identity.plain_bytes_are_kept(member.identity, [], path)
    if paths.find(row_path(path, renamed[at])) is some(place) {
      prove member.identity.filled_in(table[place].path) == path
      prove is_own_row(table[place].path, member.value, renamed[at])
    }
  }

  table
}

fn row_paths(servers: [Frozen<Server>], renamed: [Masks]) -> List<TreePath> {
  require renamed.size == servers.size
  claim every i, a in result {
    every j, b in result { i == j or a != b }
  }

  claim every at, member in servers {
    every path, _ in member.entries { path.is_empty() or result.has(row_path(path, renamed[at])) }
  }

  var paths = Set<TreePath>()
  for at, member in servers {
    invariant every i in 0..at {
      every path, _ in servers[i].entries {
        path.is_empty() or paths.has(row_path(path, renamed[i]))
      }
    }

    spec earlier = paths
    for path, _ in member.entries {
      invariant every known in earlier { paths.has(known) }
      invariant every own, _ in member.entries {
        _rest.has(own) or own.is_empty() or paths.has(row_path(own, renamed[at]))
      }

      if not path.is_empty() { paths.add(row_path(path, renamed[at])) }
    }
  }

  prove every known in paths { paths.keys().has(known) and paths.keys().sorted().has(known) }
  paths.keys().sorted()
}

spec fn own_version(member: Server, path: [u8]) -> Version? {
  member.version_at(member.identity.filled_in(path))
}

// A server votes exactly if its copy could be checked, and for what it has there, once masked. Only
// if absent wins may it vote for that instead, so a file that it has is never called missing.
spec fn is_fair(row: Row, servers: [Frozen<Server>]) -> Bool {
  row.ballots.size == servers.size
    and (not servers.all(member => member.has_every_parent()) or every at, member in servers {
      match own_version(member.value, row.path) {
        none => row.ballots[at] is none
        some(own) => row.ballots[at] is some(choice)
          and row.value_of(choice) is some(value)
          and (masking.is_masked_value(value, own, member.identity)
            or value is :absent and vote.has_strict_majority(row.ballots, choice))
      }
    })
}

spec fn has_own_vote(row: Row, at: Int, member: Server) -> Bool {
  own = own_version(member, row.path) else return true
  row.vote_of(at) is some(value) and masking.is_masked_value(value, own, member.identity)
}

// What the server has for this row belongs to it, and isn't standing in.
spec fn is_own_row(path: [u8], member: Server, renamed: Masks) -> Bool {
  own_path = member.identity.filled_in(path)
  (renamed.get(own_path) else own_path) == path
}

fn row_at(path: [u8], servers: [Frozen<Server>], renamed: [Masks]) -> Row {
  require renamed.size == servers.size
  claim result.path == path
  claim is_fair(result, servers)
  claim every at, member in servers {
    if member.has_every_parent() and is_own_row(path, member.value, renamed[at]) {
      has_own_vote(result, at, member.value)
    }
  }

  var copies = copies_at(path, servers, renamed)
  spec unmasked = copies
  masking.mask_copies(edit copies, servers)
  row = row_of(path, copies)
  prove every at, held in unmasked {
    (held is none) == (row.ballots[at] is none) and is_absent(held) == (row.vote_of(at) == :absent)
  }

  prove every at, held in unmasked {
    if held is some(own) {
      copies[at] is some(masked)
        and row.vote_of(at) == masked.value
        and masking.is_masked_value(masked.value, own, servers[at].identity)
    }
  }

  prove row.ballots.count(ballot => ballot is not none) == unmasked.count(held => held is not none)
  prove every choice: Choice {
    if row.value_of(choice) == :absent {
      row.ballots.count(ballot => ballot == choice) == unmasked.count(is_absent)
    }
  }

  row
}

// The row for a path that's already masked. Each server votes for what it has there.
pub fn look_up(path: [u8], servers: [Frozen<Server>]) -> Row {
  var copies = servers.map(member => member.entry_at(member.identity.unmask(path)).version())
  masking.mask_copies(edit copies, servers)
  row_of(path, copies)
}

spec fn is_absent(held: Version?) -> Bool { held is some(version) and version.value is :absent }

// The row that one of a server's paths belongs to.
fn row_path(own_path: [u8], renamed: Masks) -> [u8] { renamed.get(own_path) else own_path }

// On web1, the file web1.pem fits two rows: "web1.pem" and "{name}.pem". It belongs to one, and
// stands in for the other only if most of the rest have something there. So it's neither an extra
// file in that row nor a missing one.
fn copies_at(path: [u8], servers: [Frozen<Server>], renamed: [Masks]) -> List<Version?> {
  require renamed.size == servers.size
  claim result.size == servers.size
  claim every at, member in servers {
    if member.has_every_parent() {
      own = own_version(member.value, path)
      result[at] == own
        or own is not none
          and not is_own_row(path, member.value, renamed[at])
          and is_absent(result[at])
          and 2 * result.count(is_absent) > result.count(held => held is not none)
    }
  }

  is_masked = path.has(identity.fence)
  var copies = List<Version?>(), stand_ins = List<Size>(), checked = 0, holders = 0
  for at, member in servers {
    invariant copies.size == at
    invariant every i in 0..at {
      if servers[i].has_every_parent() { copies[i] == own_version(servers[i].value, path) }
    }

    invariant every i in stand_ins {
      i < at
        and copies[i] is not none
        and not is_absent(copies[i])
        and not is_own_row(path, servers[i].value, renamed[i])
    }

    invariant every j in 0..stand_ins.size {
      every i in 0..j { stand_ins[i] < stand_ins[j] }
    }

    invariant copies.count(held => held is not none) == checked + stand_ins.size
    invariant copies.count(is_absent) == checked - holders

    proof if not is_masked { identity.plain_bytes_are_kept(member.identity, [], path) }
    own_path = if is_masked { member.identity.unmask(path) } else { copy path }
    held = member.entry_at(own_path).version()
    if held is some(version) {
      is_present = version.value != :absent
      if is_present and row_path(own_path, renamed[at]) != path {
        stand_ins.push(at)
      } else {
        checked += 1
        if is_present { holders += 1 }
      }
    }

    copies.push(held)
  }

  if not vote.is_majority(holders, checked) {
    spec found = copies
    for done, at in stand_ins {
      invariant copies.size == found.size
      invariant every i, held in found {
        copies[i] == held
          or held is not none and is_absent(copies[i]) and done > 0 and stand_ins.has(i)
      }

      invariant every j in done..stand_ins.size {
        copies[stand_ins[j]] is not none and not is_absent(copies[stand_ins[j]])
      }

      invariant copies.count(held => held is not none) == checked + stand_ins.size
      invariant copies.count(is_absent) == checked - holders + done

      copies[at] = Version { value: :absent }
    }
  }

  copies
}

fn row_of(path: [u8], copies: [Version?]) -> Row {
  // A server votes exactly if its copy was checked, and it votes for the value that it has.
  claim result.ballots.size == copies.size
  claim every at, held in copies { stands_for(result.ballots[at], result.versions, held) }

  // Equal values never split a vote.
  claim every i, a in result.versions {
    every j, b in result.versions { i == j or a.value != b.value }
  }

  var choices = Map<Value, Choice>(), versions = List<Version>(), ballots = List<Choice?>()
  for done, held in copies {
    invariant every at in 0..done { stands_for(ballots[at], versions, copies[at]) }
    invariant every value, at in choices { at < versions.size and versions[at].value == value }
    invariant every at, known in versions { choices.get(known.value) is some(same) and same == at }

    version = held else {
      ballots.push(none)
      continue
    }

    choice = choices.get_or_insert(version.value, Choice(versions.size))
    if choice == versions.size { versions.push(version) }
    ballots.push(choice)
  }

  Row { path, versions, ballots }
}

spec fn stands_for(ballot: Choice?, versions: [Version], held: Version?) -> Bool {
  version = held else return ballot is none
  ballot is some(choice) and choice < versions.size and versions[choice].value == version.value
}
