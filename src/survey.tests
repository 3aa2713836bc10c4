import random
import ./findings { Deviation }
import ./model { Machines, Push, fleet_of }
import ./samples { fleet }
import ./wording { printable }

test "each group has its own consensus" {
  web = "a=0 b=0 w1=0 w2=0 w3=0"
  db = "a=0 b=0 d1=0 d2=0 d3=0"
  surveyed = of(fleet(["{web} n=1", "{web} n=1", "{web} n=2", "{db} n=2", "{db} n=2", "?"]))
  expect surveyed.groups.map(group => group.names.join(" ")) == ["s0 s1 s2", "s3 s4"]
  expect surveyed.groups[0].findings.lone[0].camp.servers == [2]
  expect surveyed.groups[1].findings.is_unanimous()
  expect surveyed.loners == [Loner { name: "s5", nearest: none }]
  expect surveyed.gaps == [Gap { server: "s5", path: [], reason: :denied }]
}

test "the default tolerance grows with the median readable server's paths" {
  (path_count, tolerance) = each((7, 2), (8, 3), (16, 4), (30, 6), (100, 8), (499, 8), (500, 16))
  apart = each(tolerance, tolerance + 1)
  usual = List.filled_by(path_count, path => "p{path}=0").join(" ")
  changed = List.filled_by(path_count, path => "p{path}={Int(path < apart)}").join(" ")
  surveyed = of(fleet([usual, usual, changed, changed, "x=0", "?", "?", "?", "?"]))
  expect surveyed.groups.size == if apart == tolerance { 1 } else { 2 }
}

test "the order of the servers changes nothing" (machines: Machines, seed: u64) {
  var shuffled = fleet_of(machines), rng = random.new(seed)
  rng.shuffle(edit shuffled)
  expect of(shuffled) == of(fleet_of(machines))
}

test "every server is in exactly one place" (machines: Machines) {
  surveyed = of(fleet_of(machines))
  placed = surveyed.groups.flat_map(group => group.names) + surveyed.loners.map(loner => loner.name)
  expect placed.sorted() == fleet_of(machines).map(member => member.name).sorted()
}

fn check_findings(machines: Machines, tolerance: Size) {
  for group in of(fleet_of(machines), tolerance).groups {
    found = group.findings
    together: List<Deviation> = found.shared + found.rollouts.flat_map(changes => changes)
    reported = (found.lone + together).flat_map(odd => {
      odd.camp.servers.map(at => "{group.names[at]} {printable(odd.from.path)}")
    })

    expected = model.outcome_for(group.names, machines)
    expect reported.sorted()
      == expected.oddities.flat_map(odd => odd.servers.map(name => "{name} {odd.path}")).sorted()
    expect found.disputes.map(dispute => printable(dispute.path)).sorted()
      == expected.disputed.sorted()
    expect found.lone.all(odd => odd.camp.servers.size == 1)
    expect together.all(odd => odd.camp.servers.size > 1)
  }
}

test "each deviation is found once, and nothing else is" (machines: Machines, tolerance: u8) {
  check_findings(machines, Int(tolerance))
}

test "that holds for changes that were pushed together too" (pushes: List<Push>, tolerance: u8) {
  check_findings(model.machines_after(pushes), Int(tolerance))
}
