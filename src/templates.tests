import ./identity { Fact }
import ./wording { printable }

fn documents_of(owners: [Identity], texts: [Text]) -> List<Document> {
  List.filled_by(texts.size, at => Document { owner: owners[at], text: texts[at].bytes })
}

test "a text can be in several families" {
  owners = ["a", "b", "c", "d"].map(name => Identity(name))
  texts: List<Text> = ["ntp a", "ntp a", "ntp c", "ntp pool"]
  found = families(documents_of(owners, texts))
  expect found.map(family => "{printable(family.template)} {family.members}")
    == [`ntp {name} [0, 2]`, "ntp a [0, 1]"]
}

test "many mentions of shared facts don't multiply the search" {
  labels = ["a", "b", "c", "d", "e", "f"]
  owners = List.filled_by(64, number => {
    Identity("s{number}", List.filled_by(6, bit => {
      Fact { label: labels[bit], value: "{(number >> bit) & 1}".bytes }
    }))
  })

  template = labels.map(label => "\0{label}\0 ").join("").repeat(5)
  texts = owners.map(owner => owner.unmask(template).utf8_lossy())
  found = families(documents_of(owners, texts))
  expect found[0].template == template.bytes and found[0].members.size == 64
  expect found.size < 10
}

table Word | text: Str {
  a        | "a"
  b        | "b"
  a_b      | "a-b"
}

type Words = List<Word> where it.size <= 3
data Drawn { name: Word, rack: Word, words: Words }

// Every way to mask the text from `at` on.
fn readings(document: Document, at: Size = 0) -> List<List<u8>> {
  byte = document.text.get(at) else return [[]]
  var all = readings(document, at + 1).map(rest => concat([[byte], rest]))
  for fact in document.owner.facts_at(document.text, at) {
    for rest in readings(document, at + fact.value.size) {
      all.push(concat(["\0{fact.label}\0", rest]))
    }
  }

  all
}

test "the search finds all that trying every reading does" (drawn: [Drawn; 6]) {
  owners = drawn.map(one => {
    Identity(one.name.text, [Fact { label: "rack", value: one.rack.text.bytes }])
  })

  texts = drawn.map(one => one.words.map(word => word.text).join("-"))
  documents = documents_of(owners, texts)
  found = families(documents)

  var readers = Map<List<u8>, List<Size>>()
  for at, document in documents {
    for template in readings(document) { readers.get_or_insert(template, []).push(at) }
  }

  for family in found { expect readers.get(family.template) == family.members }
  for _, members in readers {
    expect members.size == 1 or found.any(family => members.all(at => family.members.has(at)))
  }
}
