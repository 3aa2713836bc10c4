import ./identity { Fact }
import ./samples { fleet, sample }
import ./server { Server }
import ./survey
import ./wording { printable }

const base = "a=0 b=0 c=0 d=0 e=0 f=0 g=0 h=0"

// Lists each offshoot as its first server, its parent's first server, and their differences.
fn offshoots_among(servers: [Frozen<Server>]) -> List<Text> {
  groups = survey.of(servers, tolerance: 0).groups
  expect groups.size > 1
  groups.filter_map(group => {
    offshoot = try group.offshoot
    paths = offshoot.differences.map(apart => "{printable(apart.path)}:{apart.relation.name}")
    "{group.names[0]} of {groups[offshoot.parent].names[0]} {paths.join(" ")}"
  })
}

fn offshoots_in(trees: [Str]) -> List<Text> { offshoots_among(fleet(trees)) }

fn files(prefix: Str, count: Size, contents: Str = "0") -> Text {
  List.filled_by(count, number => "{prefix}{number}={contents}").join(" ")
}

test "a role has more extra paths than changed ones, and more missing paths too" {
  (extra, missing, changed, is_role) = each(
    (1, 1, 0, true),
    (2, 2, 1, true),
    (1, 2, 1, false),
    (2, 1, 1, false),
    (3, 0, 0, false),
    (0, 3, 0, false),
  )

  earlier = "{base} {files("m", missing)} {files("n", changed)}"
  later = "{base} {files("x", extra)} {files("n", changed, "1")}"
  expect offshoots_in([earlier, earlier, later, later]).is_empty() == is_role
}

test "an offshoot agrees on half of the earlier group's paths, however many it adds" {
  changed = each(8, 9)
  earlier = "{base} {files("n", changed)}"
  later = "{base} {files("n", changed, "1")} {files("x", 20)}"
  expect offshoots_in([earlier, earlier, later, later]).size == Int(changed == 8)
}

test "a tie goes to the group that's listed first" {
  (first, second, third) = ("{base} v=1", "{base} v=2", "{base} v=3")
  expect offshoots_in([second, second, third, third, first, first, first])
    == ["s0 of s4 v:changed", "s2 of s4 v:changed"]
}

test "a nearer role doesn't hide the group that an offshoot came from" {
  role = "{base} p=1 q=1 r=1 db=0"
  parent = "{base} p=0 q=0 r=0 web=0"
  updated = "{base} p=1 q=1 r=1 web=0"
  expect offshoots_in([role, role, parent, parent, updated, updated])
    .has("s4 of s2 p:changed q:changed r:changed")
}

test "an ungrouped server is neither an offshoot nor a parent" {
  (web, db) = ("{base} web=0", "{base} db=0")
  loner = "{web} {files("x", 20)}"
  alien = "{files("x", 20, "1")} {files("y", 20)}"
  trees: List<Str> = [loner, web, web, db, db, alien, alien]
  expect survey.of(fleet(trees), tolerance: 0).loners.size == 1
  expect offshoots_in(trees) == []
}

test "names, keys, disputes and unreadable paths aren't differences" {
  trees = List.filled_by(4, number => {
    rest = if number < 2 { "v=1 w=1 secret=0 side=0" } else { "v=2 w=2 secret? side={number % 2}" }
    "{base} host=s{number} s{number}.pem=0 key={number} {rest}"
  })

  expect offshoots_in(trees.map(tree => tree[..])) == ["s2 of s0 v:changed w:changed"]
}

test "a group is no offshoot of one whose paths it couldn't be checked for" {
  (web, db) = ("etc/a=0 etc/b=0", "etc? x=0 y=0")
  expect offshoots_in([web, web, db, db]) == []
}

test "a role stays a role if its own files can't be read" {
  (web, db) = ("{base} v=0 w1=0 w2=0", "{base} v=1 d1=0 d2=0")
  (own, unread) = each(("w1=0", "w1?"), ("d1=0", "d1?"))
  trees = [web, web, db, db].map(tree => each(tree, tree.replace(own, unread)))
  expect offshoots_in(trees.map(tree => tree[..])) == []
}

test "an unreadable copy casts no vote against a group's lacking a path" {
  trees: List<Str> = ["{base} w=0 x?", "{base} w=0", "{base} x=0", "{base} x?"]
  expect offshoots_in(trees) == []
}

// A path that only one of two pairs of servers has.
data OwnPath { is_extra: Bool, is_unreadable: [Bool; 2] }
type OwnPaths = List<OwnPath> where it.size <= 6

fn OwnPath.word(self, path: Str, server: Size) -> Text {
  if @is_extra != (server >= 2) { return "" }
  if @is_unreadable[server % 2] { "{path}?" } else { "{path}=0" }
}

test "whether a group is a role doesn't depend on reading the files that only one has" (
  paths: OwnPaths,
) {
  trees = List.filled_by(4, server => {
    words = List.filled_by(paths.size, at => paths[at].word("p{at}", server))
    "{base} v={server / 2} {words.join(" ")}"
  })

  extra = paths.count(path => path.is_extra)
  found = offshoots_in(trees.map(tree => tree[..]))
  expect found.is_empty() == (extra > 1 and paths.size - extra > 1)
  for at, path in paths {
    expect found.all(line => line.contains(" p{at}:") == not path.is_unreadable.has(true))
  }
}

type Site = north | east | west

// Where a server is, and the site that it gets its time from.
data Placement { site: Site, ntp: Site }

// The site that's named goes in place of the * in `tree`.
fn Placement.server(self, number: Size, tree: Str) -> Frozen<Server> {
  site = Fact { label: "site", value: @site.name.bytes }
  sample("s{number}", tree.replace("*", @ntp.name), [site])
}

// The first two roles are close, so a change to ntp makes one an offshoot. The third is unrelated.
fn three_roles(placements: [Placement; 3]) -> List<Frozen<Server>> {
  trees: List<Text> = ["{base} web=0", "{base} db=0", files("other", 8)]
  List.filled_by(7, number => {
    role = min(number / 2, 2)
    placements[role].server(number, "{trees[role]} ntp=*")
  })
}

test "a file that names each server's site isn't changed because a third group copies it" {
  servers = three_roles([
    Placement { site: :east, ntp: :east },
    Placement { site: :west, ntp: :west },
    Placement { site: :north, ntp: :east },
  ])

  expect offshoots_among(servers) == []
}

test "a path is changed only if no template fits both groups" (placements: [Placement; 3]) {
  [web, db, _] = placements
  is_one_template = web.ntp == db.ntp or web.ntp == web.site and db.ntp == db.site
  expect offshoots_among(three_roles(placements)).is_empty() == is_one_template
}

type Bystanders = List<Placement> where it.size <= 4

test "servers made from one template are never offshoots, whatever others have" (
  bystanders: Bystanders,
) {
  word = each("ntp=*", "ntp->*", "*.conf=0")
  west = Placement { site: :west, ntp: each(Site.west, :east) }
  placements = List.filled(2, Placement { site: :east, ntp: :east }) + [west, west] + bystanders
  servers = List.filled_by(placements.size, number => {
    rest = if number < 4 { "{base}" } else { files("other", 8) }
    placements[number].server(number, "{rest} {word}")
  })

  groups = survey.of(servers, tolerance: 0).groups
  expect groups.all(group => group.names[0] >= "s4" or group.offshoot is none)
}
