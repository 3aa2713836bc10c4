// What is expected to differ on each server, and how it's masked.
import system

// In masked text, a fact is its label between two of these. No text file, path or link can hold a
// NUL, so nothing that a server really has can pass for a mask.
pub const fence: u8 = 0

pub type Label = Text where not it.is_empty() and not it.has(0)
pub type FactValue = List<u8> where not it.is_empty()
pub data Fact { label: Label, value: FactValue }

// The longest value comes first, so that web1.example.com isn't taken for web1.
pub type Identity { facts: List<Fact> }

pub fn Identity.new(server_name: Str, other_facts: [Fact] = []) -> Identity {
  require not server_name.is_empty()

  facts = name_facts(system.raw_name_bytes(server_name)) + other_facts
  Identity { facts: facts.sorted_by(fact => -fact.value.size) }
}

fn name_facts(full: FactValue) -> List<Fact> {
  (host, domain) = full.cut('.')

  // The first part of an address such as 10.0.0.7 is no name.
  if domain is none or host.all(byte => byte.is_digit()) {
    return [Fact { label: "name", value: full }]
  }

  [Fact { label: "fqdn", value: full }, Fact { label: "name", value: host }]
}

// A quick test. If it's false, `mask` would change nothing.
pub fn Identity.may_appear_in(self, text: [u8]) -> Bool {
  @facts.any(fact => text.contains(fact.value))
}

// Masks each fact that stands as a whole word, so that web1 is not found in web10.
pub fn Identity.mask(self, text: [u8]) -> List<u8> {
  var masked = List<u8>(), at = 0
  while at < text.size {
    if @facts.first_where(fact => is_word_at(text, at, fact.value)) is some(found) {
      masked.extend(mask_for(found.label))
      at += found.value.size
    } else {
      masked.push(text[at])
      at += 1
    }
  }

  masked
}

// Returns the masked text that this server's text and a peer's could both have been made from.
pub fn Identity.common_template(self, text: [u8], peer: Identity, peer_text: [u8]) -> List<u8>? {
  var template = List<u8>(), at = 0, peer_at = 0
  while at < text.size and peer_at < peer_text.size {
    if @fact_in_both(text, at, peer, peer_text, peer_at) is some((ours, theirs)) {
      template.extend(mask_for(ours.label))
      at += ours.value.size
      peer_at += theirs.value.size
    } else {
      if text[at] != peer_text[peer_at] { return none }
      template.push(text[at])
      at += 1
      peer_at += 1
    }
  }

  if at == text.size and peer_at == peer_text.size { template } else { none }
}

fn Identity.fact_in_both(
  self,
  text: [u8],
  at: Size,
  peer: Identity,
  peer_text: [u8],
  peer_at: Size,
) -> (Fact, Fact)? {
  for ours in @facts {
    if not is_word_at(text, at, ours.value) { continue }
    theirs = peer.facts.first_where(fact => fact.label == ours.label) else continue
    if is_word_at(peer_text, peer_at, theirs.value) { return (ours, theirs) }
  }

  none
}

fn mask_for(label: [u8]) -> List<u8> { concat([[fence], label, [fence]]) }

fn is_word_at(text: [u8], at: Size, word: [u8]) -> Bool {
  not is_alphanumeric(text.get(at - 1))
    and text[at..].starts_with(word)
    and not is_alphanumeric(text.get(at + word.size))
}

fn is_alphanumeric(neighbor: u8?) -> Bool {
  neighbor is some(byte) and (byte.is_letter() or byte.is_digit())
}

// Fills in this server's facts. The mask of a fact that it doesn't have is left as it is.
pub fn Identity.unmask(self, masked: [u8]) -> List<u8> {
  var text = List<u8>(), is_label = false
  for piece in masked.split(fence) {
    if not is_label {
      text.extend(piece)
    } else if @facts.first_where(fact => fact.label.bytes == piece) is some(found) {
      text.extend(found.value)
    } else {
      text.extend(mask_for(piece))
    }

    is_label = not is_label
  }

  text
}
