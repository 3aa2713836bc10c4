// Finds the groups that look like an unfinished rollout on an earlier group, and not like a role.
// A group is known here by its position in the report.
import parallel
import ./cluster { Grouping, Mark, absent_mark }
import ./rows { Row }
import ./server { Server, TreePath }
import ./vote

// What a group has at a path. It's `unread` if the path is known to be there, but too few copies
// could be read to compare it.
type Holding = absent | marked(Mark) | unread | unknown

// A path is extra if only the later group has it, and missing if only the earlier one does.
pub table Relation | is_difference: Bool {
  alike            | false
  extra            | true
  missing          | true
  changed          | true
  unread_extra     | false
  unread_missing   | false
  uncompared       | false
}

pub data Difference { path: TreePath, relation: Relation }

// `parent` is the earlier group.
pub data Offshoot { parent: Size, differences: List<Difference> }

fn relation_of(earlier: Holding, later: Holding) -> Relation {
  match (earlier, later) {
    (:marked(before), :marked(after)) => if before == after { :alike } else { :changed }
    (:absent, :marked(_)) => :extra
    (:marked(_), :absent) => :missing
    (:absent, :unread) => :unread_extra
    (:unread, :absent) => :unread_missing
    else => :uncompared
  }
}

// How many paths have each relation.
data Tally {
  alike: Size = 0,
  extra: Size = 0,
  missing: Size = 0,
  changed: Size = 0,
  unread_extra: Size = 0,
  unread_missing: Size = 0,
}

fn Tally.add(edit self, relation: Relation) {
  match relation {
    :alike => @alike += 1
    :extra => @extra += 1
    :missing => @missing += 1
    :changed => @changed += 1
    :unread_extra => @unread_extra += 1
    :unread_missing => @unread_missing += 1
    :uncompared => {}
  }
}

fn Tally.apart(self) -> Int { @extra + @missing + @changed }

// Being unreadable mustn't make a group an offshoot. So half of nothing won't do, and a role's own
// paths count even if they couldn't be read.
fn Tally.is_offshoot(self) -> Bool {
  is_half_alike = @alike > 0 and @alike >= @missing + @changed
  is_role = @extra + @unread_extra > @changed and @missing + @unread_missing > @changed
  @apart() > 0 and is_half_alike and not is_role
}

// Like a Row, with a holding for each group in place of a ballot for each server.
data GroupRow { path: TreePath, holdings: List<Holding> }

spec fn GroupRow.is_known(self, group: Size) -> Bool {
  @holdings.get(group) is some(:absent | :marked(_))
}

fn GroupRow.relation(self, earlier: Size, later: Size) -> Relation {
  relation_of(@holdings[earlier], @holdings[later])
}

// Returns what each group is an offshoot of. Those of a single server have to come last.
pub fn among(groups: [Grouping], table: [Row], servers: [Frozen<Server>]) -> List<Offshoot?> {
  // An offshoot differs from an earlier group somewhere, and only where both cast a vote.
  claim result.size == groups.size
  claim every own, found in result {
    if found is some(offshoot) {
      offshoot.parent < own
        and offshoot.differences.size > 0
        and every apart in offshoot.differences {
          any row in table {
            row.path == apart.path
              and groups[own].was_checked_for(row)
              and groups[offshoot.parent].was_checked_for(row)
          }
        }
    }
  }

  group_rows = table.filter_map(row => group_row_of(row, groups, servers))
  members = groups.map(group => group.members.map(at => servers[at]))
  List.filled_by(groups.size, own => {
    if groups[own].members.size > 1 { offshoot_of(own, group_rows, members) } else { none }
  })
}

// Returns none for a path that no group has.
fn group_row_of(row: Row, groups: [Grouping], servers: [Frozen<Server>]) -> GroupRow? {
  claim if result is some(found) {
    found.path == row.path and every at, group in groups {
      if found.is_known(at) { group.was_checked_for(row) }
    }
  }

  marks = cluster.group_marks(row, groups)
  holdings: List<Holding> = List.filled_by(groups.size, group => {
    mark = marks[group] else return presence_among(groups[group].members, row, servers)
    if mark == absent_mark { :absent } else { :marked(mark) }
  })

  if holdings.all(holding => holding is :absent | :unknown) { return none }
  GroupRow { path: row.path, holdings }
}

// A copy that couldn't be read is still known to be there, unless a folder above it hid it.
fn presence_among(members: [Size], row: Row, servers: [Frozen<Server>]) -> Holding {
  cast = members.filter_map(at => row.ballots[at])
  lacking = cast.count(choice => row.versions[choice].value == :absent)
  if vote.is_majority(lacking, cast.size) { return :absent }

  unread = members.count(at => {
    row.ballots[at] is none and servers[at].entries.has(servers[at].identity.unmask(row.path))
  })

  having = cast.size - lacking + unread
  if cast.size < members.size and having > lacking { :unread } else { :unknown }
}

fn offshoot_of(own: Size, table: [GroupRow], members: [List<Frozen<Server>>]) -> Offshoot? {
  claim if result is some(offshoot) {
    offshoot.parent < own
      and offshoot.differences.size > 0
      and every apart in offshoot.differences {
        any row in table {
          row.path == apart.path and row.is_known(own) and row.is_known(offshoot.parent)
        }
      }
  }

  candidates = List
    .filled_by(own, earlier => (earlier, tally_of(earlier, own, table)))
    .filter(((_, tally)) => tally.is_offshoot())
    .sorted_by(((_, tally)) => tally.apart())

  // Confirming is slow, so it stops at the closest candidate that passes.
  for (parent, _) in candidates {
    relations = parallel.map(table, row => {
      confirmed(row.relation(parent, own), row.path, members[parent], members[own])
    })

    var tally = Tally {}, differences = List<Difference>()
    for at, relation in relations {
      invariant differences.size == tally.apart()

      tally.add(relation)
      if relation.is_difference {
        differences.push(Difference { path: table[at].path, relation })
      }
    }

    if tally.is_offshoot() { return Offshoot { parent, differences } }
  }

  none
}

fn tally_of(earlier: Size, later: Size, table: [GroupRow]) -> Tally {
  var tally = Tally {}
  for row in table { tally.add(row.relation(earlier, later)) }
  tally
}

// The whole fleet chose the masks. If a third group has "site east" word for word, then the east's
// copies can go unmasked, and seem to differ from "site west". So the two are masked by themselves.
fn confirmed(
  relation: Relation,
  path: TreePath,
  earlier: [Frozen<Server>],
  later: [Frozen<Server>],
) -> Relation {
  spellings: List<TreePath> = match relation {
    :changed => [path]
    :missing => spellings_of(path, earlier)
    :extra => spellings_of(path, later)
    else => return relation
  }

  if spellings.any(spelling => agree_at(spelling, earlier, later)) { :alike } else { relation }
}

// The path as it is, with no mask and with every mask, where that names the owners' same files.
fn spellings_of(path: TreePath, owners: [Frozen<Server>]) -> List<TreePath> {
  written = owners[0].identity.unmask(path)
  Set.of([path, written, owners[0].identity.mask(written)]).keys().filter(spelling => {
    owners.all(owner => owner.identity.unmask(spelling) == owner.identity.unmask(path))
  })
}

fn agree_at(path: TreePath, earlier: [Frozen<Server>], later: [Frozen<Server>]) -> Bool {
  ballots = rows.look_up(path, earlier + later).ballots
  usual = vote.consensus(ballots[..earlier.size]) else return false
  vote.consensus(ballots[earlier.size..]) == usual
}
