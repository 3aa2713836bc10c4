import random
import ./identity { Fact }
import ./wording { printable }

fn documents_of(owners: [Identity], texts: [Text]) -> List<Document> {
  List.filled_by(texts.size, at => Document { owner: owners[at], text: texts[at].bytes })
}

test "a text can be in several families" {
  owners = ["a", "b", "c", "d"].map(name => Identity(name))
  texts: List<Text> = ["ntp a", "ntp a", "ntp c", "ntp pool"]
  found = families(documents_of(owners, texts))
  expect found.map(family => "{printable(family.template)} {family.members}")
    == [`ntp {name} [0, 2]`, "ntp a [0, 1]"]
}

const labels: List<Text> = ["a", "b", "c", "d", "e", "f"]

// Each has a fact for each bit of its number.
fn owners_by_bits(count: Size) -> List<Identity> {
  List.filled_by(count, number => {
    facts = List.filled_by(labels.size, bit => {
      Fact { label: labels[bit], value: "{(number >> bit) & 1}".bytes }
    })

    Identity("s{number}", facts)
  })
}

fn every_fact(times: Size) -> Text { labels.map(label => "\0{label}\0 ").join("").repeat(times) }

test "many mentions of shared facts don't multiply the search" {
  owners = owners_by_bits(64)
  texts = owners.map(owner => owner.unmask(every_fact(5)).utf8_lossy())
  found = families(documents_of(owners, texts))
  expect found[0].template == every_fact(5).bytes and found[0].members.size == 64
  expect found.size < 10
}

test "coincidences among strays don't hide the majority" {
  var rng = random.new(1)
  owners = owners_by_bits(128)
  texts = List.filled_by(128, number => {
    if number < 65 {
      return owners[number].unmask("0 1 ".repeat(6) + every_fact(2)).utf8_lossy()
    }

    List.filled_by(24, _ => "{rng.below(2)} ").join("")
  })

  found = families(documents_of(owners, texts))
  expect found.any(family => family.members.count(number => number < 65) == 65)
}

table Word | text: Str {
  a        | "a"
  b        | "b"
  a_b      | "a-b"
}

type Words = List<Word> where it.size <= 3
data Drawn { name: Word, rack: Word, words: Words }

// Every way to mask the text from `at` on.
fn readings(document: Document, at: Size = 0) -> List<List<u8>> {
  byte = document.text.get(at) else return [[]]
  var all = readings(document, at + 1).map(rest => concat([[byte], rest]))
  for fact in document.owner.facts_at(document.text, at) {
    for rest in readings(document, at + fact.value.size) {
      all.push(concat(["\0{fact.label}\0", rest]))
    }
  }

  all
}

test "the search finds all that trying every reading does" (drawn: [Drawn; 6]) {
  owners = drawn.map(one => {
    Identity(one.name.text, [Fact { label: "rack", value: one.rack.text.bytes }])
  })

  texts = drawn.map(one => one.words.map(word => word.text).join("-"))
  documents = documents_of(owners, texts)
  found = families(documents)

  var readers = Map<List<u8>, List<Size>>()
  for at, document in documents {
    for template in readings(document) { readers.get_or_insert(template, []).push(at) }
  }

  for family in found { expect readers.get(family.template) == family.members }
  for _, members in readers {
    expect members.size == 1 or found.any(family => members.all(at => family.members.has(at)))
  }
}
