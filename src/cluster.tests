import ./samples { fleet }

const base = "a=0 b=0 c=0 d=0 e=0 f=0 g=0 h=0"
const web = "{base} srv/w1=0 srv/w2=0"
const db = "{base} srv/d1=0 srv/d2=0"

fn groupings_of(trees: [Str], tolerance: Size = 2) -> List<Grouping> {
  find_groups(rows.line_up(fleet(trees)), trees.size, tolerance)
}

fn groups_of(trees: [Str], tolerance: Size = 2) -> Text {
  groupings_of(trees, tolerance).map(group => "{group.members}").join(" ")
}

test "roles are groups, and the largest comes first" {
  expect groups_of([db, web, web, db, web]) == "[1, 2, 4] [0, 3]"
  expect groupings_of([db, web, web, db, web])[0].nearest == Neighbor { group: 1, differing: 4 }
}

test "contents or links alone can make a group" {
  (blue, green) = each(("x=1 y=1 z=1", "x=2 y=2 z=2"), ("x->1 y->1 z->1", "x->2 y->2 z->2"))
  expect groups_of(["{base} {blue}", "{base} {green}", "{base} {blue}", "{base} {green}"])
    == "[0, 2] [1, 3]"
}

test "the tolerance is the most paths at which parts of one group differ" {
  expect groups_of([web, web, db, db], tolerance: 3) == "[0, 1] [2, 3]"
  expect groups_of([web, web, db, db], tolerance: 4) == "[0, 1, 2, 3]"
}

test "a server that strays far stays with its peers" {
  stray = "a=9 b=9 c=9 d=9 e=0 f=0 g=0 h=0 srv/w1=0 srv/w2=0 j1=0 j2=0 j3=0 j4=0"
  expect groups_of([web, web, db, db, stray]) == "[0, 1, 4] [2, 3]"
}

test "files that differ on every server don't break a group up" {
  trees = List.filled_by(4, at => "{web} k1={at} k2={at} k3={at} only{at}=0")
  expect groups_of(trees.map(tree => tree[..]), tolerance: 0) == "[0, 1, 2, 3]"
}

test "unreadable servers don't bridge two groups" {
  blind = "{base} srv?"
  expect groups_of([blind, blind, blind, blind, db, db, web, web, web])
    == "[0, 1, 2, 3, 6, 7, 8] [4, 5]"
}

test "an unreadable server doesn't back a stray up" {
  usual = "{base} srv/a=0 srv/b=0 srv/c=0"
  stray = "{base} new=0 srv/a=9 srv/b=9 srv/c=9"
  expect groups_of([usual, usual, usual, stray, "{base} new=0 srv?"]) == "[0, 1, 2, 3, 4]"
}

test "a server with both roles doesn't bridge two groups" {
  expect groups_of(["{web} srv/d1=0 srv/d2=0", web, web, web, db, db]) == "[0, 1, 2, 3] [4, 5]"
}

test "an alien, an empty and an unreadable server each stand alone" {
  expect groups_of([web, web, "a=0 x=1 y=1", "", "?"]) == "[0, 1] [2] [3] [4]"
}

// A path at which at most one server is seen to differ.
data LonePath { stray: Number, is_missing: Bool, is_unreadable: [Bool; 6] }
type LonePaths = List<LonePath> where it.size <= 6
type Number = Int where 0 <= it < 6

fn LonePath.word(self, path: Str, server: Size) -> Text {
  if @is_unreadable[server] { return "{path}?" }
  if server != @stray { return "{path}=0" }
  if @is_missing { "" } else { "{path}=9" }
}

test "what only one server is seen to have never splits a group" (
  paths: LonePaths,
  is_updated: [Bool; 6],
) {
  trees = List.filled_by(6, server => {
    words = List.filled_by(paths.size, at => paths[at].word("p{at}", server))
    "{base} release={is_updated[server]} {words.join(" ")}"
  })

  expect groups_of(trees.map(tree => tree[..]), tolerance: 1) == "[0, 1, 2, 3, 4, 5]"
}

test "a key for each of one role's servers counts toward the tolerance" {
  trees: List<Str> = [base, base, base, "{base} k1=1 k2=1 k3=1", "{base} k1=2 k2=2 k3=2"]
  expect groups_of(trees, tolerance: 2) == "[0, 1, 2] [3, 4]"
  expect groups_of(trees, tolerance: 3) == "[0, 1, 2, 3, 4]"
}

// For each path, which servers have edited it.
type Edits = List<[Bool; 6]> where it.size <= 8

test "edits that no two servers share never split a group" (edits: Edits) {
  trees = List.filled_by(6, server => {
    words = List.filled_by(edits.size, at => "p{at}={if edits[at][server] { server } else { 9 }}")
    "{base} {words.join(" ")}"
  })

  expect groups_of(trees.map(tree => tree[..]), tolerance: 0) == "[0, 1, 2, 3, 4, 5]"
}
