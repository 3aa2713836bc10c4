import ./rows
import ./samples { fleet }

// These servers come first in a group whose other servers all have a=0 b=0 c=0 d=0.
fn findings_with(odd: [Str]) -> findings.Findings {
  var trees = copy odd
  trees.grow_by(8, "a=0 b=0 c=0 d=0")
  findings.of(rows.line_up(fleet(trees)))
}

fn paths_of(changes: [Deviation]) -> Text {
  changes.map(change => change.from.path.utf8_lossy()).join(" ")
}

test "edits, additions and removals on the same servers are one rollout" {
  found = findings_with(["a=1 c=0 d=0 e=1", "a=1 c=0 d=0 e=1", "a=1 c=0 d=9 e=1"])
  expect found.rollouts.map(paths_of) == ["a b e"]
  expect progress_of(found.rollouts[0]) == Progress { complete: [0, 1, 2], partial: [] }
  expect paths_of(found.lone) == "d"
}

test "two rollouts that meet on one server stay apart" {
  found = findings_with(["a=1 b=1 c=0 d=0", "a=1 b=1 c=1 d=1", "a=0 b=0 c=1 d=1"])
  expect found.rollouts.map(paths_of) == ["a b", "c d"]
}

test "one shared change is no rollout, and nor are one server's many" {
  found = findings_with(["a=1 b=0 c=0 d=0", "a=1 b=0 c=0 d=0", "a=0 b=1 c=1 d=1"])
  expect found.rollouts.is_empty()
  expect paths_of(found.shared) == "a" and paths_of(found.lone) == "b c d"
}

test "a half-updated server doesn't split a rollout" {
  found = findings_with(["a=1 b=1 c=0 d=0", "a=1 b=1 c=0 d=0", "a=1 b=0 c=0 d=0"])
  expect progress_of(found.rollouts[0]) == Progress { complete: [0, 1], partial: [2] }
}

test "changes that only half of their servers share don't travel together" {
  found =
    findings_with(["a=1 b=1 c=0 d=0", "a=1 b=1 c=0 d=0", "a=1 b=0 c=0 d=0", "a=1 b=0 c=0 d=0"])
  expect paths_of(found.shared) == "a b"
}

test "unreadable copies don't split a rollout" {
  found = findings_with(["a=1 b=1 c=0 d=0", "a=1 b=1 c=0 d=0", "a=1 b? c=0 d=0", "a=1 b? c=0 d=0"])
  expect progress_of(found.rollouts[0]) == Progress { complete: [0, 1, 2, 3], partial: [] }
}

test "one server isn't enough to tie two changes together" {
  found = findings_with(["a=1 b=1 c=0 d=0", "a=1 b? c=0 d=0", "a? b=1 c=0 d=0"])
  expect paths_of(found.shared) == "a b"
}
