// Reads reports back as a person would, and compares what they say with the model.
import ./model { Machines, Oddity, Push }

// What one group's part of a report says. A change is a line such as "a: missing (consensus: …)".
data Reading {
  names: List<Text> = [],
  blamed: List<Text> = [],  // "server path"
  lone: List<Text> = [],    // "server change"
  shared_changes: List<Text> = [],
  disputed: List<Text> = [],
}

fn depth_of(line: Str) -> Int { (line.size - line.trim_start().size) / 2 }

// Splits lines into blocks, each of a line at this depth and the deeper ones below it.
fn blocks(lines: [Text], depth: Int) -> List<List<Text>> {
  var found = List<List<Text>>()
  for line in lines {
    if depth_of(line) == depth { found.push([]) }
    found[found.size - 1].push(line)
  }

  found
}

fn names_in(list: Str) -> List<Text> { list.trim().split_text(", ").map(name => "{name}") }

// Some servers, and either the changes that they have or the paths that they're excused from.
fn Reading.add_block(edit self, block: [Text], is_lone: Bool) {
  title = block[0].trim()
  items = block[1..].map(line => "{line.trim()}")
  for excuse in [" has only part of it,", " couldn't be checked for"] {
    if title.cut_text(excuse) is (who, some(_)) {
      for name in names_in(who) {
        for path in items {
          _ = @blamed.remove(@blamed.find("{name} {path}") else panic("it wasn't listed"))
        }
      }

      return
    }
  }

  for change in items {
    if is_lone { @lone.push("{title} {change}") } else { @shared_changes.push(change) }
    for name in names_in(title) { @blamed.push("{name} {change.cut(':').0}") }
  }
}

fn read_group(lines: [Text]) -> Reading {
  var reading = Reading {}
  for section in blocks(lines, 1) {
    title = section[0].trim()
    if title.strip_prefix("Servers:") is some(names) { reading.names = names_in(names) }
    for block in blocks(section[1..], 2) {
      if title.starts_with("Disputed") {
        reading.disputed.push(block[0].trim())
      } else {
        reading.add_block(block, is_lone: title == "Lone deviations")
      }
    }
  }

  reading
}

fn change_line(odd: Oddity) -> Text {
  "{odd.path}: {wording.difference(odd.usual, odd.found)} (consensus: {odd.support} of {odd.checked})"
}

fn check_report(machines: Machines, tolerance: Size) {
  surveyed = survey.of(model.fleet_of(machines), tolerance)
  report = render(surveyed, Detail { consensus: false, diffs: false })
  parts = blocks(report.lines().filter(line => not line.is_empty()).map(line => "{line}"), 0)
  readings = parts.filter(part => part[0].starts_with("Group")).map(part => read_group(part[1..]))
  expect readings.map(reading => reading.names) == surveyed.groups.map(group => group.names)

  counts = [
    (readings.sum(reading => reading.lone.size), "lone deviation"),
    (report.count("  Possible unfinished rollout:"), "possible unfinished rollout"),
    (surveyed.groups.sum(group => group.findings.shared.size), "shared deviation"),
    (readings.sum(reading => reading.disputed.size), "disputed path"),
  ]

  for (count, noun) in counts {
    expect parts[0].has("  {count.with_noun(noun, "{noun}s")}") == (count > 0)
  }

  for reading in readings {
    expected = model.outcome_for(reading.names, machines)
    lone = expected.oddities.filter(odd => odd.servers.size == 1)
    shared = expected.oddities.filter(odd => odd.servers.size > 1)
    expect reading.blamed.sorted()
      == expected.oddities.flat_map(odd => odd.servers.map(name => "{name} {odd.path}")).sorted()
    expect reading.lone.sorted() == lone.map(odd => "{odd.servers[0]} {change_line(odd)}").sorted()
    expect reading.shared_changes.sorted() == shared.map(change_line).sorted()
    expect reading.disputed.sorted() == expected.disputed.sorted()
  }
}

test "a report blames each outvoted server once, and no other" (machines: Machines, tolerance: u8) {
  check_report(machines, Int(tolerance))
}

test "so does a report of changes that were pushed together" (pushes: List<Push>, tolerance: u8) {
  check_report(model.machines_after(pushes), Int(tolerance))
}

test "every rollout and every shared deviation is printed" {
  pushes = [
    Push { paths: [0, 1], servers: [0, 1, 2], cell: :second },
    Push { paths: [1], servers: [2], cell: each(model.Cell.first, :denied) },
    Push { paths: [2, 3], servers: [3, 4], cell: :private },
    Push { paths: [4], servers: [5, 6], cell: :missing },
    Push { paths: [5], servers: [7, 8], cell: :named_link },
  ]

  machines = model.machines_after(pushes)
  found = survey.of(model.fleet_of(machines), 9).groups[0].findings
  expect (found.rollouts.size, found.shared.size) == (2, 2)
  check_report(machines, 9)
}
