// Lays a survey out for a person to read.
import diff
import io
import unicode/wrapping
import ./cluster { Neighbor }
import ./findings { Camp, Consensus, Deviation, Dispute }
import ./masking
import ./offshoots { Offshoot }
import ./rollouts
import ./survey { Gap, Group, Loner, Survey }
import ./vote
import ./wording { printable }

const width = 100

// This many servers are always worth naming.
const few = 5

// What to show beyond the findings. Diffs are optional because configuration can hold secrets.
pub data Detail { consensus: Bool, diffs: Bool }

type Report { detail: Detail, text: Text = "" }

pub fn render(surveyed: Survey, detail: Detail) -> Text {
  var report = Report { detail }
  report.add_summary(surveyed)
  for at, group in surveyed.groups { report.add_group(at + 1, group) }
  report.add_loners(surveyed.loners)
  report.add_gaps(surveyed.gaps)
  report.text
}

fn Report.line(edit self, depth: Size, line: Str) { @text.add("{"  ".repeat(depth)}{line}\n") }

fn Report.heading(edit self, depth: Size, title: Str) {
  @text.add("\n")
  @line(depth, title)
}

// For a line with a list of servers, of which there may be hundreds.
fn Report.wrapped(edit self, depth: Size, text: Str) {
  room = F64(width - 2 * (depth + 2))
  for at, piece in wrapping.at_spaces(text, room, part => F64(part.char_count())) {
    @line(if at == 0 { depth } else { depth + 2 }, piece)
  }
}

fn names_of(group: Group, servers: [Size]) -> Text {
  servers.map(at => printable(group.names[at])).join(", ")
}

fn Report.add_summary(edit self, surveyed: Survey) {
  groups = surveyed.groups
  total = groups.sum(group => group.names.size) + surveyed.loners.size
  @line(
    0,
    "Surveyed {total.with_noun("server", "servers")} and found {groups.size.with_noun("group", "groups")}.",
  )
  @add_count(groups.sum(group => group.findings.lone.size), "lone deviation")
  @add_count(groups.sum(group => group.findings.rollouts.size), "possible unfinished rollout")
  @add_count(groups.count(group => group.offshoot is not none), "offshoot group")
  @add_count(groups.sum(group => group.findings.shared.size), "shared deviation")
  @add_count(groups.sum(group => group.findings.disputes.size), "disputed path")
  @add_count(surveyed.loners.size, "ungrouped server")
  @add_count(surveyed.gaps.size, "unreadable path")
  if not surveyed.has_findings() { @line(1, "no deviations in what could be checked") }
}

fn Report.add_count(edit self, count: Int, noun: Str) {
  if count > 0 { @line(1, count.with_noun(noun, "{noun}s")) }
}

fn Report.add_group(edit self, number: Int, group: Group) {
  found = group.findings
  agreed = found.consensus.size.with_noun("path", "paths")
  @heading(0, "Group {number}: {group.names.size} servers, with a consensus on {agreed}")
  @wrapped(1, "Servers: {group.names.map(name => printable(name)).join(", ")}")
  if group.nearest is some(neighbor) { @line(1, "Nearest: {describe_neighbor(neighbor)}") }

  if group.offshoot is some(offshoot) { @add_offshoot(offshoot) }
  @add_lone(group)
  for changes in found.rollouts { @add_rollout(group, changes) }

  if not found.shared.is_empty() { @heading(1, "Shared deviations") }
  for deviation in found.shared {
    @wrapped(2, names_of(group, deviation.camp.servers))
    @add_deviation(group, deviation)
  }

  if not found.disputes.is_empty() { @heading(1, "Disputed paths, with no consensus") }
  for dispute in found.disputes { @add_dispute(group, dispute) }

  if @detail.consensus { @add_consensus(found.consensus) }
}

fn Report.add_offshoot(edit self, offshoot: Offshoot) {
  @heading(1, "Offshoot of group {offshoot.parent + 1}, which may be an unfinished rollout")
  for difference in offshoot.differences {
    @line(2, "{printable(difference.path)}: {difference.relation.name}")
  }
}

fn Report.add_consensus(edit self, consensus: [Consensus]) {
  @heading(1, "Consensus")
  for agreed in consensus {
    @line(
      2,
      "{printable(agreed.path)}: {wording.identify(agreed.version.value)} ({agreed.support} of {agreed.checked})",
    )
  }
}

fn describe_neighbor(neighbor: Neighbor) -> Text {
  "group {neighbor.group + 1}, {neighbor.differing.with_noun("path", "paths")} apart"
}

fn describe_support(agreed: Consensus) -> Text {
  "(consensus: {agreed.support} of {agreed.checked})"
}

fn Report.add_deviation(edit self, group: Group, deviation: Deviation, says_who: Bool = false) {
  agreed = deviation.from
  difference = wording.difference(agreed.version.value, deviation.camp.version.value)
  @line(3, "{printable(agreed.path)}: {difference} {describe_support(agreed)}")
  if says_who { @wrapped(4, "on {names_of(group, deviation.camp.servers)}") }
  if @detail.diffs
      and agreed.version.text is some(usual)
      and deviation.camp.version.text is some(odd) {
    owners = deviation.camp.servers.map(at => group.identities[at])
    (before, after) = masking.masked_alike(usual.value, odd.value, owners)
    @add_diff(before, after)
  }
}

fn Report.add_diff(edit self, usual: [u8], odd: [u8]) {
  hunks = diff.unified(usual, odd, context: 1)
  for line in hunks.split('\n') {
    sign = line.first() else continue
    @line(4, "{Char(sign)}{line[1..].split('\t').map(part => printable(part)).join("\t")}")
  }
}

// The server with the most deviations comes first.
fn Report.add_lone(edit self, group: Group) {
  by_server = group.findings.lone.group_by(deviation => deviation.camp.servers[0]).entry_list()
  if not by_server.is_empty() { @heading(1, "Lone deviations") }
  for stray in by_server.sorted_by(entry => (-entry.value.size, entry.key)) {
    @line(2, names_of(group, [stray.key]))
    for deviation in stray.value { @add_deviation(group, deviation) }
  }
}

fn Report.add_rollout(edit self, group: Group, changes: [Deviation]) {
  progress = rollouts.progress_of(changes)
  reached = (progress.complete + progress.partial).sorted()
  @heading(
    1,
    "Possible unfinished rollout: {changes.size} changes travel together on {reached.size} of {group.names.size} servers",
  )
  @wrapped(2, names_of(group, reached))
  paths = rollouts.by_path(changes)
  for _, versions in paths {
    for change in versions { @add_deviation(group, change, says_who: versions.size > 1) }
  }

  for member in progress.partial {
    @line(2, "{names_of(group, [member])} has only part of it, without the change to")
    for path, versions in paths {
      if rollouts.lacks(member, versions) { @line(3, printable(path)) }
    }
  }

  // Without this, the list above would blame a server at a path that couldn't be read.
  for unchecked, alike in paths.keys()
      .group_by(path => paths[path][0].unchecked.filter(at => reached.has(at))) {
    if unchecked.is_empty() { continue }
    @wrapped(2, "{names_of(group, unchecked)} couldn't be checked for the change to")
    for path in alike { @line(3, printable(path)) }
  }
}

// Files that differ on every server share a line, so that one with an odd mode stands out.
fn Report.add_dispute(edit self, group: Group, dispute: Dispute) {
  @line(2, printable(dispute.path))
  for label, camps in dispute.camps.sorted_by(camp => -camp.servers.size).group_by(describe_camp) {
    servers = camps.flat_map(camp => camp.servers)
    is_most_of_many = servers.size > few and vote.is_majority(servers.size, group.names.size)
    who = if is_most_of_many { "each of {servers.size} servers" } else { names_of(group, servers) }
    @wrapped(3, "{label}: {who}")
  }
}

fn describe_camp(camp: Camp) -> Text {
  value = camp.version.value
  if camp.servers.size == 1 and value is :file(_, _) {
    "{wording.outline(value)}, one of a kind"
  } else {
    wording.identify(value)
  }
}

fn Report.add_loners(edit self, loners: [Loner]) {
  if not loners.is_empty() { @heading(0, "Ungrouped servers") }
  for loner in loners {
    kin = loner.nearest.map(neighbor => "nearest is {describe_neighbor(neighbor)}")
      else "no group to compare with"
    @line(1, "{printable(loner.name)}: {kin}")
  }
}

fn Report.add_gaps(edit self, gaps: [Gap]) {
  if not gaps.is_empty() { @heading(0, "Unreadable, so casting no vote") }
  for (path, reason), alike in gaps
      .sorted_by(gap => gap.path[..])
      .group_by(gap => (gap.path, gap.reason)) {
    place = if path.is_empty() { "the whole folder" } else { printable(path) }
    @line(1, io.Error { path: place, reason }.unquoted())
    @wrapped(2, alike.map(gap => printable(gap.server)).join(", "))
  }
}
