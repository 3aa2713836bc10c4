// Fleets to generate, and the spec's rules for them, counted the slow way.
import sha256
import ./identity { Identity }
import ./samples { text_file }
import ./server { Entry, Server, TreePath, Value, Version }

// A generated server has few possible values at few paths, so that ties are common. Servers with
// the same cell should agree, even where it holds their own names.
pub type Cell = missing | first | second | private | named | linked | named_link | denied
pub type Folder = open | private | missing | denied
pub data Machine { cells: [Cell; 6], folder: Folder }
pub type Machines = List<Machine> where it.size <= 12

// The path of each cell. `folder` is the state of d.
const cell_paths: List<Text> = ["0", "1", "2", `{name}.key`, "d/4", `d/{name}`]
const common_paths: List<Text> = ["a", "b", "c", "e"]

// Independent cells seldom make a rollout, so this changes several paths on several servers.
pub data Push { paths: List<Slot>, servers: List<Number>, cell: Cell }
type Slot = Int where 0 <= it < 6
type Number = Int where 0 <= it < 12

pub fn machines_after(pushes: [Push]) -> Machines {
  var machines = List.filled(12, Machine { cells: [Cell.first; 6], folder: :open })
  for push in pushes {
    for number in push.servers.first_items(4) {
      for slot in push.paths.first_items(2) { machines[number].cells[slot] = push.cell }
    }
  }

  machines
}

// Nor do they often make several groups, so this is a few servers that are all alike.
pub data Batch { size: BatchSize, has: [Bool; 6], edits: List<(Slot, Cell)>, folder: Folder }
type BatchSize = Int where 1 <= it <= 3

pub fn machines_in(batches: [Batch; 4]) -> Machines {
  batches.flat_map(batch => {
    var cells = [Cell.missing; 6]
    for slot, is_there in batch.has {
      if is_there { cells[slot] = :first }
    }

    for (slot, cell) in batch.edits { cells[slot] = cell }
    List.filled(batch.size, Machine { cells, folder: batch.folder })
  })
}

fn file_entry(cell: Cell, name: Str) -> Entry? {
  match cell {
    :missing => none
    :first => :checked(text_file("x"))
    :second => :checked(text_file("y"))
    :private => :checked(Version { ..text_file("x"), value: :file(0o600, sha256.sha256("x")) })
    :named => :checked(text_file("x\nhost {name}"))
    :linked => :checked(Version { value: :link("x".bytes) })
    :named_link => :checked(Version { value: :link("/{name}".bytes) })
    :denied => :unreadable(:denied)
  }
}

// The entries of one machine, other than those that are hidden or gone with their folder.
fn entries_of(machine: Machine, name: Str) -> Map<Text, Entry> {
  var entries = Map<Text, Entry>()
  for path in common_paths { entries[path] = :checked(text_file("usual")) }
  match machine.folder {
    :open => entries["d"] = :checked(Version { value: :folder(0o755) })
    :private => entries["d"] = :checked(Version { value: :folder(0o700) })
    :denied => entries["d"] = :unreadable(:denied)
    :missing => {}
  }

  for at, path in cell_paths {
    if path.starts_with("d/") and machine.folder is :missing | :denied { continue }
    if file_entry(machine.cells[at], name) is some(entry) { entries[path] = entry }
  }

  entries
}

// The servers are named s0, s1 and so on.
pub fn fleet_of(machines: Machines) -> List<Frozen<Server>> {
  List.filled_by(machines.size, number => {
    name = "s{number}"
    entries: List<(TreePath, Entry)> = entries_of(machines[number], name)
      .map((path, entry) => (path.replace(`{name}`, name).into_bytes(), entry))
    Frozen.of(Server { name, identity: Identity(name), entries: Map.of_pairs(entries) })
  })
}

const name_mask = "\0name\0"

// What the machine should vote for. They're all given one name here, in place of masking.
fn vote_of(machine: Machine, path: Str) -> Value? {
  if path.starts_with("d/") and machine.folder == :denied { return none }
  entry = entries_of(machine, name_mask).get(path) else return :absent
  if entry is :checked(version) { version.value } else { none }
}

fn number_of(name: Str) -> Int { name[1..].to_int() else panic("no number") }

fn votes_of(group: [Text], machines: Machines, path: Str) -> List<Value?> {
  group.map(name => vote_of(machines[number_of(name)], path))
}

// The `servers` have `found`, where `support` of the `checked` have `usual`.
pub data Oddity {
  path: Text,
  servers: List<Text>,
  found: Value,
  usual: Value,
  support: Size,
  checked: Size,
}

pub data Outcome { oddities: List<Oddity> = [], disputed: List<Text> = [] }

pub fn outcome_for(group: [Text], machines: Machines) -> Outcome {
  var outcome = Outcome {}
  for path in cell_paths + ["d"] {
    votes = votes_of(group, machines, path)
    cast = votes.filter_map(vote => vote)
    usual = cast.first_where(
      value => cast.count(v => v == value) > cast.count(v => v != value)
    ) else {
      if not cast.is_empty() { outcome.disputed.push(path) }
      continue
    }

    for found in Set.of(cast.filter(value => value != usual)) {
      var servers = List<Text>()
      for at, vote in votes {
        if vote == found { servers.push(group[at]) }
      }

      // The only copy of a path has no peer to be masked against, so it's shown as it's written.
      shown: Value = if found is :link(target) and cast.count(value => value != :absent) == 1 {
        :link(target.replace(name_mask, servers[0]))
      } else {
        found
      }

      support = cast.count(value => value == usual)
      outcome.oddities.push(Oddity {
        path,
        servers,
        found: shown,
        usual,
        support,
        checked: cast.size,
      })
    }
  }

  outcome
}

// What a group has at a path, when it's compared with another.
type Holding = nothing | one_of_a_kind | shared(Value)

fn holding_of(group: [Text], machines: Machines, path: Str) -> Holding? {
  everyone = machines.filter_map(machine => vote_of(machine, path))
  if everyone.count(value => value != :absent) < 2 { return none }
  cast: List<Holding> = votes_of(group, machines, path).filter_map(vote => vote).map(value => {
    if value == :absent { return Holding.nothing }
    if everyone.count(other => other == value) == 1 { :one_of_a_kind } else { :shared(value) }
  })

  cast.first_where(held => cast.count(h => h == held) > cast.count(h => h != held))
}

fn is_lacked(votes: [Value?]) -> Bool {
  votes.count(vote => vote == :absent) * 2 > votes.count(vote => vote is not none)
}

// The paths that `owners` are known to have and `others` to lack, but that couldn't be compared.
fn unread_own_paths(owners: [Text], others: [Text], machines: Machines) -> Size {
  (cell_paths + ["d"]).count(path => {
    ours = votes_of(owners, machines, path)
    having = owners.count(name => entries_of(machines[number_of(name)], name).has(path))
    holding_of(owners, machines, path) is none
      and ours.any(vote => vote is none)
      and having > ours.count(vote => vote == :absent)
      and not is_lacked(ours)
      and is_lacked(votes_of(others, machines, path))
  })
}

// A line for each path at which the later group differs, if it's an offshoot of the earlier.
fn departures(earlier: [Text], later: [Text], machines: Machines) -> List<Text>? {
  var lines = List<Text>(), agreed = 0, earlier_has = 0
  for path in (common_paths + cell_paths + ["d"]).sorted_by(
    path => path.replace(`{name}`, name_mask)
  ) {
    before = holding_of(earlier, machines, path) else continue
    after = holding_of(later, machines, path) else continue
    if before != :nothing { earlier_has += 1 }
    match (before, after) {
      (:nothing, :nothing) => {}
      (:nothing, _) => lines.push("{path}: extra")
      (_, :nothing) => lines.push("{path}: missing")
      else => if before == after { agreed += 1 } else { lines.push("{path}: changed") }
    }
  }

  extra = lines.count(line => line.ends_with("extra")) + unread_own_paths(later, earlier, machines)
  missing =
    lines.count(line => line.ends_with("missing")) + unread_own_paths(earlier, later, machines)
  changed = lines.count(line => line.ends_with("changed"))
  if agreed * 2 < earlier_has or extra > changed and missing > changed { return none }
  lines
}

// The block that the report should have for one of these groups, which is empty for most.
pub fn offshoot_block(own: Size, groups: [List<Text>], machines: Machines) -> List<Text> {
  var block = List<Text>()
  for at, earlier in groups[..own] {
    var lines = departures(earlier, groups[own], machines) else continue
    lines.insert(0, "Offshoot of group {at + 1}, which may be an unfinished rollout")
    if block.is_empty() or lines.size < block.size { block = lines }
  }

  block
}
