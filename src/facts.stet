// Reads a CSV file of the other things that are expected to differ, such as addresses. The first
// column names the server, and each of the others is a fact.
import csv
import ./identity { Fact, FactValue, Label }

pub type Facts = Map<Text, List<Fact>>

pub type Problem =
  | malformed(csv.ParseError)
  | no_heading(Text)
  | no_facts
  | bad_label(Text)
  | repeated_server(Text)

pub fn Problem.message(self) -> Text {
  match self {
    :malformed(cause) => "{cause}"
    :no_heading(name) => "the file needs a heading such as server,address above the row for {name}"
    :no_facts => "expected a heading such as server,address"
    :bad_label(label) => "a column can't be called \"{label}\""
    :repeated_server(name) => "{name} has two rows"
  }
}

pub fn parse(text: Str, surveyed: [Text]) -> Facts {
  {
    check_heading(text, surveyed)
    read_rows(text)
  } catch csv.ParseError(cause) {
    fail Problem.malformed(cause)
  }
}

// This comes first, or a server's facts could be refused for being poor labels.
fn check_heading(text: Str, surveyed: [Text]) {
  names = csv.rows(text, ',').map(row => "{row[0].trim()}")
  if names is [first, ..] and surveyed.has(first) and not names[1..].has(first) {
    fail Problem.no_heading(first)
  }
}

fn read_rows(text: Str) -> Facts {
  var reader = csv.named_reader(text, ',')
  if reader.names.size < 2 { fail Problem.no_facts }
  var labels = List<Label>()
  for heading in reader.names[1..] {
    label = Label.of(heading.trim()) else fail Problem.bad_label(heading)
    if label is "name" | "fqdn" or labels.has(label) { fail Problem.bad_label(heading) }
    labels.push(label)
  }

  var facts = Facts()
  while reader.next() {
    if reader.row.all(cell => cell.is_blank()) { continue }
    name = reader.row[0].trim()
    if facts.has(name) { fail Problem.repeated_server(name) }
    edit own = facts.get_or_insert(name, [])
    for at, label in labels {
      if FactValue.of(reader.row[at + 1].trim().bytes) is some(value) {
        own.push(Fact { label, value })
      }
    }
  }

  facts
}
