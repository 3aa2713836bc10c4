import ./samples { fleet, text_file }

fn findings_of(trees: [Str]) -> Findings { of(rows.line_up(fleet(trees))) }

test "lone deviations are kept apart from shared ones" {
  found = findings_of(["a=1 b=2", "a=1 b=1", "a=2 b=1", "a=1 b=2", "a=1 b=1"])
  expect found.lone.map(odd => odd.camp) == [Camp { version: text_file("2"), servers: [2] }]
  expect found.shared.map(odd => odd.camp) == [Camp { version: text_file("2"), servers: [0, 3] }]
  expect found.consensus.map(agreed => (agreed.support, agreed.checked)) == [(4, 5), (3, 5)]
}

test "absence can lose a vote, and can win one" {
  found = findings_of(["a=1", "a=1", "b=1"])
  expect found.lone.size == 2
  expect found.lone[0].camp == Camp { version: Version { value: :absent }, servers: [2] }
  expect found.lone[1].from.version.value == :absent
}

test "unreadable copies neither outvote the rest nor deviate" {
  found = findings_of(["d/a=1", "d/a=1", "d/a=2", "d/a?", "d?", "?"])
  expect found.lone.map(odd => (odd.from.support, odd.from.checked)) == [(2, 3)]
  expect found.lone[0].camp.servers == [2]
  expect found.shared.is_empty() and found.disputes.is_empty()
}

test "a tie is a dispute, and blames nobody" {
  found = findings_of(["a=1", "", "a=1", "", "a?"])
  expect found.disputes[0].camps.map(camp => camp.servers) == [[0, 2], [1, 3]]
  expect found.lone.is_empty() and found.shared.is_empty() and not found.is_unanimous()
}

test "a path that nobody could read has neither a consensus nor a dispute" {
  expect findings_of(["a?", "a?"]) == Findings {}
}
