// Finds the groups that look like an unfinished rollout on an earlier group, and not like a role.
// A group is known here by its position in the report.
import ./cluster { Grouping, Mark, absent_mark }
import ./rows { Row }
import ./server { TreePath }

// A path is extra if only the later group has it, and missing if only the earlier one does.
pub type Relation = alike | extra | missing | changed

pub data Difference { path: TreePath, relation: Relation }

// `parent` is the earlier group.
pub data Offshoot { parent: Size, differences: List<Difference> }

// Returns none if the path isn't compared.
fn relation_of(earlier: Mark?, later: Mark?) -> Relation? {
  match ((try earlier) == absent_mark, (try later) == absent_mark) {
    (true, true) => none
    (true, false) => :extra
    (false, true) => :missing
    (false, false) => if earlier == later { :alike } else { :changed }
  }
}

// How many paths have each relation.
data Tally { alike: Size = 0, extra: Size = 0, missing: Size = 0, changed: Size = 0 }

fn Tally.add(edit self, relation: Relation) {
  match relation {
    :alike => @alike += 1
    :extra => @extra += 1
    :missing => @missing += 1
    :changed => @changed += 1
  }
}

fn Tally.apart(self) -> Int { @extra + @missing + @changed }

fn Tally.is_offshoot(self) -> Bool {
  // Half of nothing won't do, or a group would be an offshoot just for being unreadable.
  is_half_alike = @alike > 0 and @alike >= @missing + @changed
  is_role = @extra > @changed and @missing > @changed
  is_half_alike and not is_role
}

// Each group's mark at one path.
data MarkedPath { path: TreePath, marks: List<Mark?> }

fn MarkedPath.relation(self, earlier: Size, later: Size) -> Relation? {
  relation_of(@marks[earlier], @marks[later])
}

// Returns what each group is an offshoot of. Those of a single server have to come last.
pub fn among(groups: [Grouping], table: [Row]) -> List<Offshoot?> {
  paths = table.filter_map(row => {
    MarkedPath { path: row.path, marks: try cluster.group_marks(row, groups) }
  })

  List.filled_by(groups.size, own => {
    if groups[own].members.size > 1 { offshoot_of(own, paths) } else { none }
  })
}

fn offshoot_of(own: Size, paths: [MarkedPath]) -> Offshoot? {
  (parent, _) = try List
    .filled_by(own, earlier => (earlier, tally_of(earlier, own, paths)))
    .filter(((_, tally)) => tally.is_offshoot())
    .min_by(((_, tally)) => tally.apart())
  Offshoot { parent, differences: differences_of(parent, own, paths) }
}

fn tally_of(earlier: Size, later: Size, paths: [MarkedPath]) -> Tally {
  var tally = Tally {}
  for marked in paths {
    if marked.relation(earlier, later) is some(relation) { tally.add(relation) }
  }

  tally
}

fn differences_of(earlier: Size, later: Size, paths: [MarkedPath]) -> List<Difference> {
  paths.filter_map(marked => {
    relation = try marked.relation(earlier, later)
    if relation == :alike { none } else { Difference { path: marked.path, relation } }
  })
}
