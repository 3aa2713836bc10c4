import cli
import glob
import io
import system
import ./facts { Facts }
import ./identity { Identity }
import ./report
import ./scan { Scope, Source }
import ./survey { Survey }

// Groups servers by their configuration files, and reports those that stray from their peers.
// Exits with 0 if all agree, 1 if there are findings, 2 if the survey couldn't be made, and 3 if
// there are no findings but something couldn't be read.
data Options {
  servers: Folders,       // a folder of one server's files, named after that server
  facts: cli.File?,       // a CSV file of other values to mask, with a row for each server
  ignore: List<Pattern>,  // leave these paths out, written as in .gitignore
  varies: List<Pattern>,  // compare only the presence and mode of these files
  tolerance: Size?,       // the most paths at which parts of one group may differ
  consensus: Bool,        // also list each group's consensus for every path
  diff: Bool,             // show how deviant text files differ, which may print secrets
}

type Folders = List<cli.File> where it.size > 0

type Pattern = Text
  where glob.GitPattern.parse(it.trim_prefix("!")) is not none, "isn't a valid pattern"

Options is cli.Cli {
  servers as "SERVER", ignore as "--ignore PATTERN", varies as "--varies PATTERN"
}

// A mistake in what the user asked for.
type Refusal { message: Text }

fn read_facts(named: cli.File?, surveyed: [Text]) -> Facts {
  file = named else return Facts()
  text = io.read_text(file.path())
  facts.parse(text, surveyed) catch problem {
    fail Refusal { message: "{file.text()}: {problem.message()}" }
  }
}

fn server_name(operand: cli.File) -> Text {
  // A folder that's there but can't be examined is surveyed, and reported as unreadable.
  is_folder = (io.stat(operand.path())?.kind == :folder) catch _ { true }
  if not is_folder { fail Refusal { message: "{operand.text()} isn't a folder" } }

  var name = last_name(operand.text())
  if name is "." | ".." { name = last_name(io.real_path(operand.path())) }
  if name.is_empty() {
    fail Refusal { message: "{operand.text()} isn't named after a server" }
  }

  name
}

fn source_of(operand: cli.File, name: Text, known: Facts) -> Source {
  Source { name, identity: Identity(name, known.get(name) else []), folder: operand.path() }
}

fn last_name(path: Str) -> Text {
  path.split('/').filter(name => not name.is_empty()).last() else ""
}

fn sources_of(operands: [cli.File], facts_file: cli.File?) -> List<Source> {
  // The proof that order never matters relies on this.
  claim if succeeds {
    every i, a in result {
      every j, b in result { i == j or a.name != b.name }
    }
  }

  names = operands.map(operand => server_name(operand))
  known = read_facts(facts_file, names)
  sources = List.filled_by(operands.size, at => source_of(operands[at], names[at], known))
  var seen = Set<Text>()
  for source in sources {
    if seen.has(source.name) {
      fail Refusal { message: "two servers are named {source.name}" }
    }

    seen.add(source.name)
  }

  sources
}

spec fn has_something_to_show(surveyed: Survey) -> Bool {
  surveyed.loners.size > 0 or any group in surveyed.groups {
    found = group.findings
    group.offshoot is not none
      or found.lone.size + found.rollouts.size + found.shared.size + found.disputes.size > 0
  }
}

fn exit_code(surveyed: Survey) -> u8 {
  claim (result == 1) == has_something_to_show(surveyed)
  claim (result == 0) == (not has_something_to_show(surveyed) and surveyed.gaps.size == 0)
  claim result is 0 | 1 | 3

  if surveyed.has_findings() { 1 } else if surveyed.gaps.is_empty() { 0 } else { 3 }
}

fn run(options: Options) -> u8 {
  sources = sources_of(options.servers, options.facts)
  servers = scan.scan_all(sources, Scope(options.ignore, options.varies))
  surveyed = survey.of(servers, options.tolerance)
  detail = report.Detail { consensus: options.consensus, diffs: options.diff }
  io.write_stdout(report.render(surveyed, detail))
  exit_code(surveyed)
}

fn main() -> u8 {
  claim never uses files except [files.read]

  options = cli.read<Options>("odd-server-out") catch e { return cli.report(e) }
  run(options) catch failure {
    match failure {
      Refusal(refusal) => io.report(2, "odd-server-out: {system.unquoted_line(refusal.message)}")
      io.Error(e) if e.reason is :closed => 141  // The reader has left, as `head` does.
      io.Error(e) => io.report(2, "odd-server-out: {e}")
    }
  }
}
