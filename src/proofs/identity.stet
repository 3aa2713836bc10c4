// Lemmas on what masked text stands for.
part of identity

// Each step of a `split` takes all that's before the next separator.
pub proof fn first_part(text: [u8], separator: u8) {
  spec first = text.parts(separator)[0]
  claim text.parts(separator).size > 0 and first.is_prefix_of(text) and not first.has(separator)
  claim if first.size == text.size {
    text.parts(separator).size == 1
  } else {
    text[first.size] == separator
      and text.parts(separator)[1..] == text[first.size + 1..].parts(separator)
  }
}

// Bytes without a fence add to the open label if there is one, and otherwise to the text.
pub proof fn plain_bytes_are_kept(own: Identity, masked: [u8], plain: [u8]) {
  require not plain.has(fence)

  spec before = own.reading(masked)
  spec after = own.reading(masked + plain)
  claim if before.label is some(label) {
    after.text == before.text and after.label is some(longer) and longer == label + plain
  } else {
    after.text == before.text + plain and after.label is none
  }

  if plain.size > 0 { plain_bytes_are_kept(own, masked, plain[..plain.size - 1]) }
}

// This needs labels to be distinct, or a mask could be filled in with another fact.
proof fn mask_spells_fact(own: Identity, masked: [u8], text: [u8], fact: Fact) {
  require own.facts.has(fact)

  claim if own.spells(masked, text) {
    own.spells(masked + ([fence] + fact.label.bytes + [fence]), text + fact.value)
  }

  plain_bytes_are_kept(own, masked + [fence], fact.label.bytes)
}

// After text whose masks are all ended, more text reads as it would alone.
pub proof fn spellings_join(own: Identity, a: [u8], b: [u8]) {
  require own.reading(a).label is none

  claim own.reading(a + b).text == own.reading(a).text + own.reading(b).text
  claim own.reading(a + b).label == own.reading(b).label

  if b.size > 0 { spellings_join(own, a, b[..b.size - 1]) }
}
