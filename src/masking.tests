import ./findings
import ./rows
import ./samples { fleet, sample }
import ./wording { printable }

// Lists each deviation as "path:[servers]", and each dispute as "path:disputed".
fn oddities(trees: [Str]) -> Text { oddities_among(fleet(trees)) }

fn oddities_among(servers: [Frozen<Server>]) -> Text {
  found = findings.of(rows.line_up(servers))
  deviations = found.lone + found.shared + found.rollouts.flat_map(changes => changes)
  (
    deviations.map(odd => "{printable(odd.from.path)}:{odd.camp.servers}")
      + found.disputes.map(dispute => "{printable(dispute.path)}:disputed")
  ).join(" ")
}

test "a server's own name is masked in contents and in links" {
  expect oddities(["host=s0 l->/s0.pem", "host=s1 l->/s1.pem", "host=s2 l->/s2.pem"]) == ""
}

test "another server's name is not masked" {
  expect oddities(["host=s0", "host=s1", "host=s2", "host=s0"]) == "host:[3]"
}

test "a difference beside the name is not masked" {
  expect oddities(["host=s0:80", "host=s1:80", "host=s2:81"]) == "host:[2]"
}

test "an unfilled template doesn't pass for a mask" {
  expect oddities(["host=s0", "host=s1", `host={name}`]) == "host:[2]"
}

test "the server that everyone names isn't odd" {
  expect oddities(["ntp=s0", "ntp=s0", "ntp=s0", "ntp=pool"]) == "ntp:[3]"
}

test "a file may name its own server and list them all" {
  expect oddities(["f=me:s0;s0;s1;s2", "f=me:s1;s0;s1;s2", "f=me:s2;s0;s1;s2"]) == ""
  expect oddities(["f=me:s0;s0;s1;s2", "f=me:s1;s0;s1;s2", "f=me:s2;s1;s2"]) == "f:[2]"
}

test "one line may be about the server in one place and not in another" {
  expect oddities(["f=s0;s0", "f=s1;s0", "f=s2;s0"]) == ""
}

test "one line may name its own server and list others" {
  expect oddities(["f=s0:s0", "f=s0:s1"]) == ""
  expect oddities(["f=s0:s0,s1,s2", "f=s1:s0,s1,s2", "f=s2:s0,s1,s2"]) == ""
}

test "a fact that most servers share is still masked" {
  servers = List.filled_by(7, number => {
    site = if number < 6 { "east" } else { "west" }
    release = if number < 5 { "old" } else { "new" }
    sample("s{number}", "f={site};{release}", [identity.Fact { label: "site", value: site.bytes }])
  })

  expect rows.line_up(servers)[0].ballots == [0, 0, 0, 0, 0, 1, 1]
}

test "a change that names one of its servers is still one change" {
  expect oddities(["f=s0", "f=s0", "f=old", "f=old", "f=old"]) == "f:[0, 1]"
}

test "a change that was made from one template is one change" {
  old_files = ["f=s3", "f=s4", "f=s5", "f=s6"]
  expect oddities(["f=s0:s0,s1,s2", "f=s1:s0,s1,s2", "f=s2:s0,s1,s2"] + old_files) == "f:[0, 1, 2]"
}

test "one server's name may begin another's" {
  template = each("f=@,db-2", "@,db-2=a")
  expect oddities_among(["db", "db-2"].map(name => sample(name, template.replace("@", name)))) == ""
}

test "a name inside a longer word is not masked" {
  expect oddities(["f=s0s0", "f=s1s1"]) == "f:disputed"
}

test "files named after their servers are compared with each other" {
  expect oddities(["s0/s0.pem=a", "s1/s1.pem=a", "s2/s2.pem=b"]) == `{name}/{name}.pem:[2]`
}

test "a clone with another server's file is odd, and that server isn't" {
  expect oddities(["s0.pem=a", "s1.pem=a", "s2.pem=a", "s0.pem=a"]) == `{name}.pem:[3] s0.pem:[3]`
}

test "every server may have a file for each of the others" {
  expect oddities(["s0=a s1=b s2=c", "s0=a s1=b s2=c", "s1=b s2=c"]) == "s0:[2]"
}

test "one file may be both the server's own and the one that all have" {
  expect oddities(["s0.pem=a", "s0.pem=a s1.pem=a", "s0.pem=a s2.pem=a"]) == ""
}

test "one path may name its own server and another" {
  expect oddities(["s0-to-s0=a", "s1-to-s0=a"]) == ""
  expect oddities(["s0/s0-s1=a", "s1/s0-s1=a"]) == ""
  expect oddities(["s0/s0=a", "s1/s0=a", "s2/s0=b"]) == `{name}/s0:[2]`
}

test "two servers' own paths may happen to be spelled alike" {
  expect oddities(["s0-s0=a s0-s1=a", "s0-s1=a s1-s1=a", "s0-s2=a s2-s1=a"]) == ""
  expect oddities(["s1-s0=a", "s1-s0=a s1-s1=a"]) == ""
}

test "a server's file isn't blamed for fitting another server's stray" {
  expect oddities(["s0-s0=a", "s1-s1=a s1-s0=a", "s2-s2=a", "s3-s3=a", "s4-s4=a"])
    == `{name}-s0:[1]`
}

test "an unreadable folder that's named after its server casts no vote" {
  expect oddities(["s0/key=a", "s1?", "s2?"]) == ""
}

table Word | text: Str {
  own      | "@"
  first    | "s0"
  second   | "s1"
  other    | "x"
  colon    | ":"
  newline  | ";"
}

fn file_of(words: [Word], number: Int, between: Str = "") -> Text {
  "f={words.map(word => word.text).join(between).replace("@", "s{number}")}"
}

test "copies made from one template agree" (template: List<Word>) {
  between = each(":", ";")
  trees = List.filled_by(each(2..=5), number => file_of(template, number, between))
  expect oddities(trees.map(tree => tree[..])) == ""
}

test "paths made from one template agree" (templates: [List<Word>; 2]) {
  trees = List.filled_by(each(2..=5), number => {
    templates.map(words => "{file_of(words, number, ":").replace("=", ":")}=a").join(" ")
  })

  expect oddities(trees.map(tree => tree[..])) == ""
}

test "a majority of identical copies is never outvoted" (
  usual: List<Word>,
  a: List<Word>,
  b: List<Word>,
) {
  same = file_of(usual, 2)
  row = rows.line_up(fleet([same, file_of(a, 1), same, same, file_of(b, 4)]))[0]
  expect [0, 2, 3].all(at => row.ballots[at] == vote.consensus(row.ballots))
}

test "filling a server's facts into its vote gives back its file" (files: [List<Word>; 4]) {
  trees = List.filled_by(4, number => file_of(files[number], number))
  servers = fleet(trees.map(tree => tree[..]))
  row = rows.line_up(servers)[0]
  for at, ballot in row.ballots {
    voted = text_of(row.versions[ballot else panic("it's readable")]) else panic("it's text")
    expect servers[at].identity.unmask(voted) == trees[at][2..].replace(";", "\n").bytes
  }
}

type Place = north | south | east

// The server's tree is the template, with its site for %, its rack for # and its name for @.
fn placed(name: Str, place: (Place, Place), template: Str) -> Frozen<Server> {
  (site, rack) = (place.0.name, place.1.name)
  sample(name, template.replace("%", site).replace("#", rack).replace("@", name), [
    identity.Fact { label: "site", value: site.bytes },
    identity.Fact { label: "rack", value: rack.bytes },
  ])
}

fn placed_fleet(template: Str, places: [(Place, Place)]) -> List<Frozen<Server>> {
  List.filled_by(places.size, number => placed("s{number}", places[number], template))
}

test "a template is found though any two neighbors share a fact" {
  places: List<(Place, Place)> = [
    (:north, :north),
    (:south, :north),
    (:south, :south),
    (:north, :south),
  ]
  var servers = placed_fleet("f=%,#,north,south", places)
  expect oddities_among(servers) == ""

  servers.push(sample("s4", "f=other"))
  expect oddities_among(servers) == "f:[4]"
}

test "a path's template is found though servers share facts" {
  places: List<(Place, Place)> = [
    (:east, :south),
    (:east, :east),
    (:south, :east),
    (:south, :south),
  ]
  expect oddities_among(placed_fleet("f,#=a", places[each(0, 1)..])) == ""
  expect oddities_among(placed_fleet("south,%=a", [
    (:south, :south),
    (:south, :north),
    (:east, :south),
  ])) == ""
}

test "a server that lacks its file doesn't get another blamed" {
  places: List<(Place, Place)> = [(:east, :south), (:east, :north), (:east, :north)]
  servers = placed_fleet("d/s1,#=a", places)
  expect oddities_among(servers + [placed("s3", (:east, :south), "")]) == `d/s1,{rack}:[3]`
  expect oddities_among(servers + [sample("s3", "d?")]) == ""
}

test "an unreadable folder that's named after a rare fact casts no vote" {
  servers = placed_fleet("%/@=a", [(:east, :north), (:east, :north)])
  expect oddities_among(servers + [placed("s2", (:south, :north), "%?")]) == ""
}

type Slot = site | rack | own | first | suffix | place(Place)
type Places = List<(Place, Place)> where it.size <= 6

fn Slot.word(self) -> Text {
  match self {
    :site => "%"
    :rack => "#"
    :own => "@"
    :first => "s0"
    :suffix => "2"
    :place(place) => place.name
  }
}

test "files made from one template agree, whatever facts they share" (
  slots: List<Slot>,
  places: Places,
) {
  words = slots.map(Slot.word)
  template = each("f={words.join(",")}", "f={words.join(";")}", "f,{words.join(",")}=a")
  expect oddities_among(placed_fleet(template, places)) == ""
}

type Release = older | newer | missing | unreadable
data Member { place: (Place, Place), release: Release }
type Members = List<Member> where 1 <= it.size <= 6

// Some of these begin or end another, and one is a fact of other servers.
const tangled_names: List<Text> = ["s0", "s0-2", "s1", "north", "s0-2-2", "north-s0"]

// Each release is a template, which goes in place of the * in `tree`.
fn released_fleet(tree: Str, templates: [List<Slot>; 2], members: Members) -> List<Frozen<Server>> {
  List.filled_by(members.size, at => {
    release = members[at].release
    placed(tangled_names[at], members[at].place, match release {
      :older | :newer =>
        tree.replace("*", "{templates[Int(release)].map(Slot.word).join("-")}-{release.name}")
      :missing => ""
      :unreadable => "d?"
    })
  })
}

// For each version of each path, the servers that have it.
fn camps_in(table: [rows.Row]) -> List<List<Int>> {
  var camps = Map<(List<u8>, vote.Choice), List<Int>>()
  for row in table {
    for at, ballot in row.ballots {
      if ballot is some(choice) and row.versions[choice].value != :absent {
        camps.get_or_insert((row.path, choice), []).push(at)
      }
    }
  }

  camps.values().sorted()
}

test "servers agree exactly if they have the same release" (
  templates: [List<Slot>; 2],
  members: Members,
) {
  servers = released_fleet(each("d/f=*", "d/l->*", "d/*=a"), templates, members)
  expected = List
    .filled_by(members.size, at => Int(at))
    .filter(at => members[at].release is :older | :newer)
    .group_by(at => members[at].release)
  expect camps_in(rows.line_up(servers)) == expected.values().sorted()
}
