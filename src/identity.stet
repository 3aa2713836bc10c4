// What is expected to differ on each server, and how it's masked.
import system

part proofs/identity

// In masked text, a fact is its label between two of these. No text file, path or link can hold a
// NUL, so nothing that a server really has can pass for a mask.
pub const fence: u8 = 0

pub type Label = Text where not it.is_empty() and not it.has(0)
pub type FactValue = List<u8> where not it.is_empty()
pub data Fact { label: Label, value: FactValue }

// The longest value comes first, so that web1.example.com isn't taken for web1.
pub type Identity { facts: List<Fact> }
  claim has_distinct_labels(@facts)

fn has_distinct_labels(facts: [Fact]) -> Bool {
  every i, a in facts {
    every j, b in facts { i == j or a.label != b.label }
  }
}

pub fn Identity.new(server_name: Str, other_facts: [Fact] = []) -> Identity {
  require not server_name.is_empty()

  facts = name_facts(system.raw_name_bytes(server_name)) + other_facts
  if not has_distinct_labels(facts) { panic("two facts have one label") }
  Identity { facts: facts.sorted_by(fact => -fact.value.size) }
}

fn name_facts(full: FactValue) -> List<Fact> {
  (host, domain) = full.cut('.')

  // The first part of an address such as 10.0.0.7 is no name.
  if domain is none or host.all(byte => byte.is_digit()) {
    return [Fact { label: "name", value: full }]
  }

  [Fact { label: "fqdn", value: full }, Fact { label: "name", value: host }]
}

// What masked text stands for on this server: itself, with the server's own value for each mask.
pub spec fn Identity.filled_in(self, masked: [u8]) -> [u8] {
  so_far = @reading(masked)
  if so_far.label is some(unfinished) { so_far.text + @value_for(unfinished) } else { so_far.text }
}

// `label` is as much as has been read of a mask that hasn't ended yet.
pub spec data Reading { text: [u8], label: [u8]? }

pub spec fn Identity.reading(self, masked: [u8]) -> Reading {
  byte = masked.last() else return Reading { text: [], label: none }
  before = @reading(masked[..masked.size - 1])
  if before.label is some(label) {
    if byte == fence {
      return Reading { text: before.text + @value_for(label), label: none }
    }

    return Reading { text: before.text, label: label + [byte] }
  }

  if byte == fence { return Reading { text: before.text, label: some([]) } }
  Reading { text: before.text + [byte], label: none }
}

spec fn Identity.value_for(self, label: [u8]) -> [u8] {
  found =
    @facts.first_where(fact => fact.label.bytes == label) else return [fence] + label + [fence]
  found.value
}

// Like `filled_in(masked) == text`, and every mask in it is ended.
pub spec fn Identity.spells(self, masked: [u8], text: [u8]) -> Bool {
  @reading(masked).label is none and @reading(masked).text == text
}

// A quick test. If it's false, `mask` would change nothing.
pub fn Identity.may_appear_in(self, text: [u8]) -> Bool {
  @facts.any(fact => text.contains(fact.value))
}

// Masks each fact that stands as a whole word, so that web1 is not found in web10.
pub fn Identity.mask(self, text: [u8]) -> List<u8> {
  claim if not text.has(fence) { @spells(result, text) }

  var masked = List<u8>(), at = 0
  while at < text.size {
    // What has been written stands for just what has been read.
    invariant at <= text.size and (text.has(fence) or @spells(masked, text[..at]))

    if @facts.first_where(fact => is_word_at(text, at, fact.value)) is some(found) {
      proof mask_spells_fact(self, masked, text[..at], found)
      masked.extend(mask_for(found.label))
      at += found.value.size
    } else {
      masked.push(text[at])
      at += 1
    }
  }

  masked
}

// The facts that stand as whole words at this place in the text.
pub fn Identity.facts_at(self, text: [u8], at: Size) -> List<Fact> {
  @facts.filter(fact => is_word_at(text, at, fact.value))
}

pub fn Identity.has_fact_at(self, text: [u8], at: Size) -> Bool {
  byte = text.get(at) else return false
  @facts.any(fact => fact.value[0] == byte and is_word_at(text, at, fact.value))
}

pub fn mask_for(label: [u8]) -> List<u8> { concat([[fence], label, [fence]]) }

fn is_word_at(text: [u8], at: Size, word: [u8]) -> Bool {
  not is_alphanumeric(text.get(at - 1))
    and text[at..].starts_with(word)
    and not is_alphanumeric(text.get(at + word.size))
}

fn is_alphanumeric(neighbor: u8?) -> Bool {
  neighbor is some(byte) and (byte.is_letter() or byte.is_digit())
}

// Fills in this server's facts. The mask of a fact that it doesn't have is left as it is.
pub fn Identity.unmask(self, masked: [u8]) -> List<u8> {
  claim result == @filled_in(masked)

  var text = List<u8>(), is_label = false
  spec var at = 0
  for piece in masked.split(fence) {
    invariant if at > masked.size { _rest.remaining().size == 0 and text == @filled_in(masked) }
    invariant if at <= masked.size {
      _rest.remaining() == masked[at..].parts(fence)
        and @reading(masked[..at]).text == text
        and @reading(masked[..at]).label == if is_label { some(masked[..0]) } else { none }
    }

    proof first_part(masked[at..], fence)
    proof plain_bytes_are_kept(self, masked[..at], piece)
    prove masked[..at] + piece == masked[..at + piece.size]
    spec at += piece.size + 1
    if not is_label {
      text.extend(piece)
    } else if @facts.first_where(fact => fact.label.bytes == piece) is some(found) {
      text.extend(found.value)
    } else {
      text.extend(mask_for(piece))
    }

    is_label = not is_label
  }

  text
}
