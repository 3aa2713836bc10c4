// Decides which mentions of a server's own name to mask. Masking them all would invent differences:
// if every server says "ntp web1", then web1's line isn't about itself. So the peers decide.
import sha256
import ./identity { Identity }
import ./server { Digest, Server, TreePath, Value, Version }
import ./templates { Document }
import ./vote

// The paths of one server that are to be masked, and what each becomes.
pub type Masks = Map<TreePath, TreePath>

// No path, link or text file has a NUL.
pub spec fn hides_only_facts(masked: [u8], text: [u8], owner: Identity) -> Bool {
  text.has(0) or owner.filled_in(masked) == text
}

fn mask_count(masked: [u8]) -> Size { masked.count(byte => byte == identity.fence) / 2 }

// Returns the paths of each server that are named after it, such as ssl/web1.pem.
pub fn path_masks(servers: [Frozen<Server>]) -> List<Masks> {
  claim result.size == servers.size
  claim every at, masks in result {
    every path, masked in masks { hides_only_facts(masked, path, servers[at].identity) }
  }

  reach = reach_of_masks(servers)
  var chosen = widest_masks(reach, servers)
  for (at, path) in paths_to_leave(chosen, reach, servers) { _ = chosen[at].swap_remove(path) }
  chosen
}

// The servers that have each masked path, once their own facts are filled in.
type Reach = Map<TreePath, Set<Size>>

// By itself, web1 takes web1-to-web1 for "{name}-to-{name}". Its peers may show that it's their
// "{name}-to-web1".
fn reach_of_masks(servers: [Frozen<Server>]) -> Reach {
  var reach = Reach(), documents = List<Document>(), holders = List<Size>()
  for at, member in servers {
    for path, _ in member.entries {
      if not member.identity.may_appear_in(path) { continue }
      masked = member.identity.mask(path)
      if masked == path { continue }
      reach.get_or_insert(masked, Set()).add(at)
      documents.push(Document { owner: member.identity, text: path })
      holders.push(at)
    }
  }

  for family in templates.families(documents) {
    if family.template.has(identity.fence) {
      reach.get_or_insert(family.template, Set()).extend(family.members.map(at => holders[at]))
    }
  }

  reach
}

// Gives each path the mask that most servers have. In a tie, the one with the most facts wins,
// since it's the best guess at where a server that lacks the path, or can't be read, would have it.
fn widest_masks(reach: Reach, servers: [Frozen<Server>]) -> List<Masks> {
  claim result.size == servers.size
  claim every at, masks in result {
    every path, masked in masks { hides_only_facts(masked, path, servers[at].identity) }
  }

  var widest = List.filled(servers.size, Masks())
  for masked in reach.keys().sorted_by(key => (-reach[key].size, -mask_count(key))) {
    for at in reach[masked] {
      path = servers[at].identity.unmask(masked)
      if not widest[at].has(path) { widest[at][path] = masked }
    }
  }

  widest
}

// Returns each server and path whose mask is to be dropped, since others have it word for word.
fn paths_to_leave(
  widest: [Masks],
  reach: Reach,
  servers: [Frozen<Server>],
) -> List<(Size, TreePath)> {
  var to_leave = List<(Size, TreePath)>()
  for path, holders in holders_of(widest.flat_map(masks => masks.keys()), servers) {
    by_mask = holders.group_by(at => copy (widest[at].get(path) else path))
    if by_mask.size == 1 { continue }

    // It can be a coincidence, as when web1's "{name}-to-web2" is also web2's "web1-to-{name}".
    if by_mask.all((masked, _) => masked != path and reach[masked].size > holders.size) { continue }

    for masked, takers in by_mask {
      if masked != path and stays_as_written(holders, reach[masked]) {
        for at in takers { to_leave.push((at, path)) }
      }
    }
  }

  to_leave
}

fn holders_of(paths: [TreePath], servers: [Frozen<Server>]) -> Map<TreePath, List<Size>> {
  var holders = Map.of(paths, path => (path, List<Size>()))
  for at, member in servers {
    for path, _ in member.entries {
      if edit holders.get(path) is some(known) { known.push(at) }
    }
  }

  holders
}

// Only servers that are seen to have the path in one form or the other have a say.
fn stays_as_written(as_written: [Size], as_masked: Set<Size>) -> Bool {
  either = as_masked.size + as_written.count(at => not as_masked.has(at))
  as_written.size >= as_masked.size or vote.is_majority(as_written.size, either)
}

// Nothing has changed but the text, and that only where it had the owner's facts.
pub spec fn is_masked_copy(masked: Version?, held: Version?, owner: Identity) -> Bool {
  original = held else return masked is none
  version = masked else return false
  version == original or match (version.value, original.value) {
    (:link(target), :link(written)) => hides_only_facts(target, written, owner)
    (:file(mode, digest), :file(own_mode, _)) => mode == own_mode
      and version.text is some(text)
      and original.text is some(written)
      and digest == digest_of(text.value)
      and hides_only_facts(text.value, written.value, owner)
    else => false
  }
}

pub spec fn is_masked_value(value: Value, held: Version, owner: Identity) -> Bool {
  any masked: Version {
    masked.value == value and is_masked_copy(masked, held, owner)
  }
}

fn digest_of(text: [u8]) -> Digest? { sha256.sha256(text) }

// Masks the text files and link targets among the servers' copies of one path.
pub fn mask_copies(edit copies: [Version?], servers: [Frozen<Server>]) {
  claim copies.size == (old copies).size
  claim every at, held in old copies {
    at >= servers.size or is_masked_copy(copies[at], held, servers[at].identity)
  }

  // This is the usual case, and spares a search of every copy.
  if copies.all(held => held?.value == copies[0]?.value) { return }

  for (at, text) in masked_texts(copies, servers) {
    if edit copies[at] is some(version) { version = with_text(version, text) }
  }
}

fn masked_texts(copies: [Version?], servers: [Frozen<Server>]) -> List<(Size, List<u8>)> {
  claim every (at, masked) in result {
    at < copies.size
      and at < servers.size
      and copies[at] is some(version)
      and text_of(version) is some(text)
      and hides_only_facts(masked, text, servers[at].identity)
  }

  var documents = List<Document>(), holders = List<Size>()
  for at, held in copies {
    invariant holders.size == documents.size
    invariant every i, holder in holders {
      holder < at
        and holder < servers.size
        and identical(documents[i].owner, servers[holder].identity)
        and copies[holder] is some(version)
        and text_of(version) == documents[i].text
    }

    if held is some(version) and text_of(version) is some(text) {
      documents.push(Document { owner: servers[at].identity, text })
      holders.push(at)
    }
  }

  if documents.all(document => document.text == documents[0].text) { return [] }
  if not documents.any(document => document.owner.may_appear_in(document.text)) { return [] }

  chosen = choose_templates(documents)
  List.filled_by(documents.size, at => (holders[at], masked_text(documents[at], chosen[at])))
}

// The template that fits the most copies takes them, and so on with the rest. In a tie, the one
// with the fewest masks wins. A copy that's like no other gets none.
fn choose_templates(documents: [Document]) -> List<List<u8>?> {
  var chosen: List<List<u8>?> = List.filled(documents.size, none)
  var families = templates.families(documents)
  families.sort_by_int(family => mask_count(family.template))
  while families.find_max_by(family => family.members.size) is some(largest) {
    winner = families.remove(largest)
    for at in winner.members { chosen[at] = winner.template }
    for edit family in families { family.members.retain(at => chosen[at] is none) }
    families.retain(family => family.members.size > 1)
  }

  chosen
}

fn masked_text(document: Document, chosen: List<u8>?) -> List<u8> {
  claim hides_only_facts(result, document.text, document.owner)

  template = chosen else return document.owner.mask(document.text)
  if document.owner.unmask(template) != document.text { panic("a template fits its family") }
  template
}

fn text_of(version: Version) -> [u8]? {
  if version.value is :link(target) { return target }
  (try version.text).value
}

fn with_text(version: Version, text: [u8]) -> Version {
  match version.value {
    :link(_) => Version { value: :link(text) }
    :file(mode, _) => Version {
      value: :file(mode, sha256.sha256(text)),
      text: Frozen.of(copy text),
    }
    else => panic("only files and links have text")
  }
}

// One line can be masked in several ways. This picks one way for lines that stand for the same on
// all of these servers, so that the two texts differ only where those servers' copies really do.
pub fn masked_alike(usual: [u8], odd: [u8], owners: [Identity]) -> (List<u8>, List<u8>) {
  var ways = Ways()
  first = with_known_ways(usual, owners, edit ways)
  (first, with_known_ways(odd, owners, edit ways))
}

// From what a line stands for on each server, to the first masked line that did.
type Ways = Map<List<List<u8>>, List<u8>>

fn with_known_ways(text: [u8], owners: [Identity], edit ways: Ways) -> List<u8> {
  var lines = List<List<u8>>()
  for line in text.split('\n') {
    lines.push(ways.get_or_insert(owners.map(owner => owner.unmask(line)), line))
  }

  lines.join(['\n'])
}
