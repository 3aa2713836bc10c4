// Decides which mentions of a server's own name to mask. Masking them all would invent differences:
// if every server says "ntp web1", then web1's line isn't about itself. So the peers decide.
import parallel
import sha256
import ./identity { Cursor, Identity }
import ./server { Digest, Server, Version }
import ./templates
import ./vote

// One server's copy of something that's compared in pieces, as a file is in lines.
data Document { server: Size, owner: read Identity, text: [u8] }

// The pieces of one document that are to be masked, and what each becomes.
pub type Masks = Map<List<u8>, List<u8>>

// Each mask hides only the owner's facts. No path, link or text file has a NUL.
spec fn are_faithful(masks: Masks, owner: Identity) -> Bool {
  every piece, masked in masks { piece.has(0) or owner.spells(masked, piece) }
}

// How many documents have a piece word for word, how many have it with their own facts in it, and
// for how many those are the same, as for servers that share a rack.
data Usage { as_written: Size, as_masked: Size, as_both: Size }

fn stays_as_written(usage: Usage, document_count: Size) -> Bool {
  is_used_by_others = usage.as_written > usage.as_both
  is_used_by_others
    and (usage.as_written >= usage.as_masked or vote.is_majority(usage.as_written, document_count))
}

fn possible_masks(document: Document, separator: u8) -> Masks {
  claim are_faithful(result, document.owner)

  var masks = Masks()
  if not document.owner.may_appear_in(document.text) { return masks }
  for piece in document.text.split(separator) {
    if not document.owner.may_appear_in(piece) { continue }
    masked = document.owner.mask(piece)
    if masked != piece { masks[piece] = masked }
  }

  masks
}

fn choose_masks(documents: [Document], separator: u8) -> List<Masks> {
  claim result.size == documents.size
  claim every at, masks in result { are_faithful(masks, documents[at].owner) }

  var chosen = documents.map(document => possible_masks(document, separator))
  var as_written = Map<List<u8>, Int>(), as_masked = Map<List<u8>, Int>()
  var as_both = Map<(List<u8>, List<u8>), Int>()
  for masks in chosen {
    for piece, masked in masks {
      as_written[piece] = 0
      as_masked.increment(masked)
      as_both.increment((piece, masked))
    }
  }

  if as_written.is_empty() { return chosen }
  for document in documents {
    var counted = Set<List<u8>>()
    for piece in document.text.split(separator) {
      if as_written.has(piece) { counted.add(piece) }
    }

    for piece in counted { as_written.increment(piece) }
  }

  for edit masks in chosen {
    masks.retain((piece, masked) => {
      usage = Usage {
        as_written: as_written.get(piece) else panic("it was counted"),
        as_masked: as_masked.get(masked) else panic("it was counted"),
        as_both: as_both.get((piece, masked)) else panic("it was counted"),
      }

      not stays_as_written(usage, documents.size)
    })
  }

  chosen
}

pub spec fn hides_only_facts(masked: [u8], text: [u8], owner: Identity) -> Bool {
  text.has(0) or owner.filled_in(masked) == text
}

// Returns the paths of each server that are named after it, such as ssl/web1.pem.
pub fn path_masks(servers: [Frozen<Server>]) -> List<Masks> {
  claim result.size == servers.size
  claim every at, masks in result {
    every path, masked in masks { hides_only_facts(masked, path, servers[at].identity) }
  }

  listings = servers.map(member => member.entries.keys().join([0]))
  documents = List.filled_by(servers.size, at => Document {
    server: at,
    owner: servers[at].identity,
    text: listings[at],
  })

  var chosen = choose_masks(documents, 0)
  reach = reach_of_masks(documents.map(document => possible_masks(document, 0)), servers)
  for at, edit masks in chosen {
    for masked, count in reach {
      if count == 1 { continue }  // It can't be better, and there may be thousands like it.
      path = servers[at].identity.unmask(masked)
      if is_better_mask(masked, path, masks, reach, servers) { masks[path] = masked }
    }
  }

  chosen
}

// How many servers have each masked path, once their own facts are filled in.
type Reach = Map<List<u8>, Size>

fn reach_of_masks(possible: [Masks], servers: [Frozen<Server>]) -> Reach {
  var owners = Map<List<u8>, Size>()
  for at, masks in possible {
    for _, masked in masks { _ = owners.get_or_insert(masked, at) }
  }

  counted = parallel.map(owners.entry_list(), entry => {
    var counts: List<(List<u8>, Size)> = [(entry.key, count_holders(entry.key, servers))]
    if counts[0].1 < servers.size
        and template_for_all(entry.key, servers[entry.value].identity, possible, servers)
          is some(template) {
      counts.push((template, count_holders(template, servers)))
    }

    counts
  })

  Map.of_pairs(counted.flat_map(counts => counts))
}

fn count_holders(masked: [u8], servers: [Frozen<Server>]) -> Size {
  servers.count(member => member.entries.has(member.identity.unmask(masked)))
}

// If every server is named in "{name}/web1-web2", none shows by itself which names are fixed.
fn template_for_all(
  masked: [u8],
  owner: Identity,
  possible: [Masks],
  servers: [Frozen<Server>],
) -> List<u8>? {
  own_path = owner.unmask(masked)
  own = Cursor { owner, text: own_path }
  var template = copy masked, paths = List<List<u8>>()
  for at, member in servers {
    expected = member.identity.unmask(template)
    if member.entries.has(expected) {
      paths.push(expected)
      continue
    }

    paths.push(try counterpart_of(own, member.identity, possible[at]))
    cursors = List.filled_by(paths.size, i => Cursor { owner: servers[i].identity, text: paths[i] })
    template = try identity.common_template(cursors + [own])
  }

  template
}

// One of a peer's paths that could have been made from the same template as `own`.
fn counterpart_of(own: Cursor, peer: Identity, masks: Masks) -> List<u8>? {
  for path, _ in masks {
    if identity.common_template([own, Cursor { owner: peer, text: path }]) is not none {
      return path
    }
  }

  none
}

// By itself, web1 takes web1-to-web1 for "{name}-to-{name}". Its peers may show that it's their
// "{name}-to-web1". A path that was left as written is masked only if it's a coincidence, as when
// web1's "{name}-to-web2" is also web2's "web1-to-{name}".
fn is_better_mask(
  masked: [u8],
  path: [u8],
  masks: Masks,
  reach: Reach,
  servers: [Frozen<Server>],
) -> Bool {
  if masks.get(path) is some(current) { return reach[masked] > reach[current] }
  if reach[masked] < servers.size { return false }
  holders = servers.filter(member => member.entries.has(path))
  holders.size < servers.size and holders.all(member => {
    reach.any((other, count) => count == servers.size and member.identity.unmask(other) == path)
  })
}

// Nothing has changed but the text, and that only where it had the owner's facts.
pub spec fn is_masked_copy(masked: Version?, held: Version?, owner: Identity) -> Bool {
  original = held else return masked is none
  version = masked else return false
  version == original or match (version.value, original.value) {
    (:link(target), :link(written)) => hides_only_facts(target, written, owner)
    (:file(mode, digest), :file(own_mode, _)) => mode == own_mode
      and version.text is some(text)
      and original.text is some(written)
      and digest == digest_of(text.value)
      and hides_only_facts(text.value, written.value, owner)
    else => false
  }
}

fn digest_of(text: [u8]) -> Digest? { sha256.sha256(text) }

// Masks the text files and link targets among the servers' copies of one path.
pub fn mask_copies(edit copies: [Version?], servers: [Frozen<Server>]) {
  claim copies.size == (old copies).size
  claim every at, held in old copies {
    at >= servers.size or is_masked_copy(copies[at], held, servers[at].identity)
  }

  // This is the usual case, and spares a search of every copy.
  if copies.all(held => held?.value == copies[0]?.value) { return }

  for (at, text) in masked_texts(copies, servers) {
    if edit copies[at] is some(version) { version = with_text(version, text) }
  }
}

fn masked_texts(copies: [Version?], servers: [Frozen<Server>]) -> List<(Size, List<u8>)> {
  claim every (at, masked) in result {
    at < copies.size
      and at < servers.size
      and copies[at] is some(version)
      and text_of(version) is some(text)
      and hides_only_facts(masked, text, servers[at].identity)
  }

  var documents = List<Document>()
  for at, held in copies {
    invariant every document in documents {
      document.server < at
        and document.server < servers.size
        and identical(document.owner, servers[document.server].identity)
        and copies[document.server] is some(version)
        and text_of(version) == document.text
    }

    if held is some(version) and text_of(version) is some(text) {
      documents.push(Document { server: at, owner: servers[at].identity, text })
    }
  }

  if documents.all(document => document.text == documents[0].text) { return [] }
  if not documents.any(document => document.owner.may_appear_in(document.text)) { return [] }

  chosen = choose_templates(documents.map(document => templates.Document {
    owner: document.owner,
    text: document.text,
  }))

  List.filled_by(
    documents.size,
    at => (documents[at].server, masked_text(documents[at], chosen[at])),
  )
}

// The template that fits the most copies takes them, and so on with the rest. In a tie, the one
// with the fewest masks wins. A copy that's like no other gets none.
fn choose_templates(documents: [templates.Document]) -> List<List<u8>?> {
  var chosen: List<List<u8>?> = List.filled(documents.size, none)
  var families = templates.families(documents)
  families.sort_by_int(family => family.template.count(byte => byte == identity.fence))
  while families.find_max_by(family => family.members.size) is some(largest) {
    winner = families.remove(largest)
    for at in winner.members { chosen[at] = winner.template }
    for edit family in families { family.members.retain(at => chosen[at] is none) }
    families.retain(family => family.members.size > 1)
  }

  chosen
}

fn masked_text(document: Document, chosen: List<u8>?) -> List<u8> {
  claim hides_only_facts(result, document.text, document.owner)

  template = chosen else return document.owner.mask(document.text)
  if document.owner.unmask(template) != document.text { panic("a template fits its family") }
  template
}

fn text_of(version: Version) -> [u8]? {
  if version.value is :link(target) { return target }
  (try version.text).value
}

fn with_text(version: Version, text: [u8]) -> Version {
  match version.value {
    :link(_) => Version { value: :link(text) }
    :file(mode, _) => Version {
      value: :file(mode, sha256.sha256(text)),
      text: Frozen.of(copy text),
    }
    else => panic("only files and links have text")
  }
}

// One line can be masked in several ways. This picks one way for lines that stand for the same on
// all of these servers, so that the two texts differ only where those servers' copies really do.
pub fn masked_alike(usual: [u8], odd: [u8], owners: [Identity]) -> (List<u8>, List<u8>) {
  var ways = Ways()
  first = with_known_ways(usual, owners, edit ways)
  (first, with_known_ways(odd, owners, edit ways))
}

// From what a line stands for on each server, to the first masked line that did.
type Ways = Map<List<List<u8>>, List<u8>>

fn with_known_ways(text: [u8], owners: [Identity], edit ways: Ways) -> List<u8> {
  var lines = List<List<u8>>()
  for line in text.split('\n') {
    lines.push(ways.get_or_insert(owners.map(owner => owner.unmask(line)), line))
  }

  lines.join(['\n'])
}
