import random
import ./findings { Deviation }
import ./samples { fleet, sample }

test "each group has its own consensus" {
  web = "a=0 b=0 w1=0 w2=0 w3=0"
  db = "a=0 b=0 d1=0 d2=0 d3=0"
  surveyed = of(fleet(["{web} n=1", "{web} n=1", "{web} n=2", "{db} n=2", "{db} n=2", "?"]))
  expect surveyed.groups.map(group => group.names.join(" ")) == ["s0 s1 s2", "s3 s4"]
  expect surveyed.groups[0].findings.lone[0].camp.servers == [2]
  expect surveyed.groups[1].findings.is_unanimous()
  expect surveyed.loners == [Loner { name: "s5", nearest: none }]
  expect surveyed.gaps == [Gap { server: "s5", path: [], reason: :denied }]
}

// A generated server has few possible values at few paths, so that ties are common.
type Cell = missing | first | second | linked | denied
type Machines = List<[Cell; 4]> where it.size <= 12

fn fleet_of(machines: Machines) -> List<Frozen<Server>> {
  List.filled_by(machines.size, number => {
    var tree = "a=0 b=0"
    for path, cell in machines[number] {
      tree.add(match cell {
        :missing => ""
        :first => " {path}=x"
        :second => " {path}=y"
        :linked => " {path}->x"
        :denied => " {path}?"
      })
    }

    sample("s{number}", tree)
  })
}

test "the order of the servers changes nothing" (machines: Machines, seed: u64) {
  var shuffled = fleet_of(machines), rng = random.new(seed)
  rng.shuffle(edit shuffled)
  expect of(shuffled) == of(fleet_of(machines))
}

test "every server is in exactly one place" (machines: Machines) {
  surveyed = of(fleet_of(machines))
  placed = surveyed.groups.flat_map(group => group.names) + surveyed.loners.map(loner => loner.name)
  expect placed.sorted() == fleet_of(machines).map(member => member.name).sorted()
}

// The spec's rule, counted the slow way. Returns "server path" for each deviation.
fn model_deviations(machines: Machines, names: [Text]) -> List<Text> {
  var deviations = List<Text>()
  for path in 0..4 {
    cells = names.map(name => machines[name[1..].to_int() else panic("it's numbered")][path])
    checked = cells.filter(cell => cell != :denied)
    for winner in Cell.all {
      if checked.count(cell => cell == winner) <= checked.count(cell => cell != winner) { continue }
      for at, cell in cells {
        if cell != :denied and cell != winner { deviations.push("{names[at]} {path}") }
      }
    }
  }

  deviations.sorted()
}

test "each deviation is found once, and nothing else is" (machines: Machines, tolerance: u8) {
  for group in of(fleet_of(machines), Int(tolerance)).groups {
    found = group.findings
    together: List<Deviation> = found.shared + found.rollouts.flat_map(changes => changes)
    reported = (found.lone + together).flat_map(odd => {
      odd.camp.servers.map(at => "{group.names[at]} {odd.from.path.utf8_lossy()}")
    })

    expect reported.sorted() == model_deviations(machines, group.names)
    expect found.lone.all(odd => odd.camp.servers.size == 1)
    expect together.all(odd => odd.camp.servers.size > 1)
  }
}
