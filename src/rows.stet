// Lines up servers' trees, with a row for each path that any of them has.
import parallel
import ./identity
import ./masking { Masks }
import ./server { Server, TreePath, Value, Version }
import ./vote { Choice }

// There's a ballot for each server, and a choice is a position in `versions`.
pub data Row { path: TreePath, versions: List<Version>, ballots: List<Choice?> }

pub spec fn Row.value_of(self, choice: Choice) -> Value? { @versions.get(choice)?.value }

pub spec fn Row.vote_of(self, server: Int) -> Value? {
  if 0 <= server < @ballots.size and @ballots[server] is some(choice) {
    @value_of(choice)
  } else {
    none
  }
}

pub fn line_up(servers: [Frozen<Server>]) -> List<Row> {
  renamed = masking.path_masks(servers)
  var paths = Set<TreePath>()
  for at, member in servers {
    for path, _ in member.entries {
      if not path.is_empty() { paths.add(row_path(path, renamed[at])) }
    }
  }

  parallel.map(paths.keys().sorted(), path => {
    var copies = copies_at(path, servers, renamed)
    masking.mask_copies(edit copies, servers)
    row_of(path, copies)
  })
}

// The row that one of a server's paths belongs to.
fn row_path(own_path: [u8], renamed: Masks) -> [u8] { renamed.get(own_path) else own_path }

// On web1, the file web1.pem fits two rows: "web1.pem" and "{name}.pem". It belongs to one, and
// stands in for the other only if most of the rest have something there. So it's neither an extra
// file in that row nor a missing one.
fn copies_at(path: [u8], servers: [Frozen<Server>], renamed: [Masks]) -> List<Version?> {
  is_masked = path.has(identity.fence)
  var copies = List<Version?>(), stand_ins = List<Size>(), checked = 0, holders = 0
  for at, member in servers {
    own_path = if is_masked { member.identity.unmask(path) } else { copy path }
    held = member.entry_at(own_path).version()
    if held is some(version) {
      is_present = version.value != :absent
      if is_present and row_path(own_path, renamed[at]) != path {
        stand_ins.push(at)
      } else {
        checked += 1
        if is_present { holders += 1 }
      }
    }

    copies.push(held)
  }

  if not vote.is_majority(holders, checked) {
    for at in stand_ins { copies[at] = Version { value: :absent } }
  }

  copies
}

fn row_of(path: [u8], copies: [Version?]) -> Row {
  // A server votes exactly if its copy was checked, and it votes for the value that it has.
  claim result.ballots.size == copies.size
  claim every at, held in copies { stands_for(result.ballots[at], result.versions, held) }

  // Equal values never split a vote.
  claim every i, a in result.versions {
    every j, b in result.versions { i == j or a.value != b.value }
  }

  var choices = Map<Value, Choice>(), versions = List<Version>(), ballots = List<Choice?>()
  for done, held in copies {
    invariant every at in 0..done { stands_for(ballots[at], versions, copies[at]) }
    invariant every value, at in choices { at < versions.size and versions[at].value == value }
    invariant every at, known in versions { choices.get(known.value) is some(same) and same == at }

    version = held else {
      ballots.push(none)
      continue
    }

    choice = choices.get_or_insert(version.value, Choice(versions.size))
    if choice == versions.size { versions.push(version) }
    ballots.push(choice)
  }

  Row { path, versions, ballots }
}

spec fn stands_for(ballot: Choice?, versions: [Version], held: Version?) -> Bool {
  version = held else return ballot is none
  ballot is some(choice) and choice < versions.size and versions[choice].value == version.value
}
