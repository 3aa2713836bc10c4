// Lines up servers' trees, with a row for each path that any of them has.
import parallel
import ./masking
import ./server { Server, TreePath, Value, Version }
import ./vote { Choice }

// There's a ballot for each server, and a choice is a position in `versions`.
pub data Row { path: TreePath, versions: List<Version>, ballots: List<Choice?> }

pub fn line_up(servers: [Frozen<Server>]) -> List<Row> {
  var paths = Set<TreePath>()
  for member in servers {
    for path, _ in member.entries {
      if not path.is_empty() { paths.add(path) }
    }
  }

  parallel.map(paths.keys().sorted(), path => {
    var copies = servers.map(member => member.entry_at(path).version())
    masking.mask_copies(edit copies, servers)
    row_of(path, copies)
  })
}

fn row_of(path: [u8], copies: [Version?]) -> Row {
  // A server votes exactly if its copy was checked, and it votes for the value that it has.
  claim result.ballots.size == copies.size
  claim every at, held in copies { stands_for(result.ballots[at], result.versions, held) }

  // Equal values never split a vote.
  claim every i, a in result.versions {
    every j, b in result.versions { i == j or a.value != b.value }
  }

  var choices = Map<Value, Choice>(), versions = List<Version>(), ballots = List<Choice?>()
  for done, held in copies {
    invariant ballots.size == done
    invariant every at in 0..done { stands_for(ballots[at], versions, copies[at]) }
    invariant every value, at in choices { at < versions.size and versions[at].value == value }
    invariant every at, known in versions { choices.get(known.value) is some(same) and same == at }

    version = held else {
      ballots.push(none)
      continue
    }

    choice = choices.get_or_insert(version.value, Choice(versions.size))
    if choice == versions.size { versions.push(version) }
    ballots.push(choice)
  }

  Row { path, versions, ballots }
}

spec fn stands_for(ballot: Choice?, versions: [Version], held: Version?) -> Bool {
  version = held else return ballot is none
  ballot is some(choice) and choice < versions.size and versions[choice].value == version.value
}
