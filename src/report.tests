// Reads reports back as a person would, and compares what they say with the model.
import ./model { Batch, Cell, Machines, Oddity, Push }
import ./samples

// A line such as "a: missing (consensus: …)", and the servers that it's said of.
data Change { line: Text, servers: List<Text> }

// What one group's part of a report says.
data Reading {
  names: List<Text> = [],
  offshoot: List<Text> = [],
  lone: List<Change> = [],
  shared: List<Change> = [],
  disputed: List<Text> = [],
}

fn depth_of(line: Str) -> Int { (line.size - line.trim_start().size) / 2 }

// Splits lines into blocks, each of a line at this depth and the deeper ones below it.
fn blocks(lines: [Text], depth: Int) -> List<List<Text>> {
  var found = List<List<Text>>()
  for line in lines {
    if depth_of(line) == depth { found.push([]) }
    found[found.size - 1].push(line)
  }

  found
}

fn names_in(list: Str) -> List<Text> { list.trim().split_text(", ").map(name => "{name}") }

// A block has some servers, and either their changes or the paths that they're excused from.
fn read_block(block: [Text], edit changes: List<Change>) {
  title = block[0].trim()
  for excuse in [" has only part of it,", " couldn't be checked for"] {
    (who, some(_)) = title.cut_text(excuse) else continue
    for path in block[1..] {
      start = "{path.trim()}: "
      for name in names_in(who) {
        expect changes.any(change => change.line.starts_with(start) and change.servers.has(name))
        for edit change in changes {
          if change.line.starts_with(start) { change.servers.retain(other => other != name) }
        }
      }
    }

    return
  }

  for lines in blocks(block[1..], 3) {
    carriers = if lines is [_, only_on] { only_on.trim().trim_prefix("on ") } else { title }
    changes.push(Change { line: lines[0].trim(), servers: names_in(carriers) })
  }
}

fn read_group(lines: [Text]) -> Reading {
  var reading = Reading {}
  for section in blocks(lines, 1) {
    title = section[0].trim()
    if title.strip_prefix("Servers:") is some(names) { reading.names = names_in(names) }
    if title.starts_with("Offshoot") {
      reading.offshoot += section.map(line => "{line.trim()}")
      continue
    }

    var changes = List<Change>()
    for block in blocks(section[1..], 2) {
      if title.starts_with("Disputed") {
        reading.disputed.push(block[0].trim())
      } else {
        read_block(block, edit changes)
      }
    }

    if title == "Lone deviations" { reading.lone += changes } else { reading.shared += changes }
  }

  reading
}

fn change_of(odd: Oddity) -> Change {
  difference = wording.difference(odd.usual, odd.found)
  line = "{odd.path}: {difference} (consensus: {odd.support} of {odd.checked})"
  Change { line, servers: odd.servers }
}

fn in_order(changes: [Change]) -> List<Change> { changes.sorted_by(change => "{change}") }

fn check_report(machines: Machines, tolerance: Size) {
  surveyed = survey.of(model.fleet_of(machines), tolerance)
  report = render(surveyed, Detail { consensus: false, diffs: false })
  parts = blocks(report.lines().filter(line => not line.is_empty()).map(line => "{line}"), 0)
  readings = parts.filter(part => part[0].starts_with("Group")).map(part => read_group(part[1..]))
  expect readings.map(reading => reading.names) == surveyed.groups.map(group => group.names)

  counts = [
    (readings.sum(reading => reading.lone.size), "lone deviation"),
    (report.count("  Possible unfinished rollout:"), "possible unfinished rollout"),
    (readings.count(reading => not reading.offshoot.is_empty()), "offshoot group"),
    (surveyed.groups.sum(group => group.findings.shared.size), "shared deviation"),
    (readings.sum(reading => reading.disputed.size), "disputed path"),
  ]

  for (count, noun) in counts {
    expect parts[0].has("  {count.with_noun(noun, "{noun}s")}") == (count > 0)
    if count > 0 { expect not report.contains("no deviations") }
  }

  for at, reading in readings {
    expect reading.offshoot
      == model.offshoot_block(at, readings.map(group => group.names), machines)
    expected = model.outcome_for(reading.names, machines)
    lone = expected.oddities.filter(odd => odd.servers.size == 1)
    shared = expected.oddities.filter(odd => odd.servers.size > 1)
    expect in_order(reading.lone) == in_order(lone.map(change_of))
    expect in_order(reading.shared) == in_order(shared.map(change_of))
    expect reading.disputed.sorted() == expected.disputed.sorted()
  }
}

test "a report blames each outvoted server once, and no other" (machines: Machines, tolerance: u8) {
  check_report(machines, Int(tolerance))
}

test "so does a report of changes that were pushed together" (pushes: List<Push>, tolerance: u8) {
  check_report(model.machines_after(pushes), Int(tolerance))
}

test "a group that strays from an earlier one is its offshoot, and no other is" (
  batches: [Batch; 4],
) {
  check_report(model.machines_in(batches), each(0, 2))
}

// The first three pushes make one chain, which can draw in a version of path 3 at either end.
test "so does a report of a rollout with several versions of a path" (cells: [Cell; 2]) {
  pushes = [
    Push { paths: [0], servers: [0, 1, 2], cell: :second },
    Push { paths: [1], servers: [0, 1, 2, 3], cell: :second },
    Push { paths: [2], servers: [1, 2, 3], cell: :second },
    Push { paths: [3], servers: [0, 1], cell: cells[0] },
    Push { paths: [3], servers: [2, 3], cell: cells[1] },
  ]

  check_report(model.machines_after(pushes), 9)
}

test "every rollout and every shared deviation is printed" {
  pushes = [
    Push { paths: [0, 1], servers: [0, 1, 2], cell: :second },
    Push { paths: [1], servers: [2], cell: each(Cell.first, :denied) },
    Push { paths: [2, 3], servers: [3, 4], cell: :private },
    Push { paths: [4], servers: [5, 6], cell: :missing },
    Push { paths: [5], servers: [7, 8], cell: :named_link },
  ]

  machines = model.machines_after(pushes)
  found = survey.of(model.fleet_of(machines), 9).groups[0].findings
  expect (found.rollouts.size, found.shared.size) == (2, 2)
  check_report(machines, 9)
}

table Word | text: Str {
  own      | "@"
  first    | "s0"
  second   | "s1"
  newline  | ";"
}

test "a diff shows just the line that was edited" (template: List<Word>) {
  usual = template.map(word => word.text).join(":")
  edited = each(1, 2)
  trees = List.filled_by(7, number => {
    "a=0 b=0 f={usual.replace("@", "s{number}")};{if number < edited { "new" } else { "old" }};"
  })

  surveyed = survey.of(samples.fleet(trees.map(tree => tree[..])))
  report = render(surveyed, Detail { consensus: false, diffs: true })
  lines = Set.of(report.lines().map(line => "{line.trim()}"))
  expect lines.keys().filter(line => line.get(0) is some('+' | '-')) == ["-old", "+new"]
}
