// Finds the templates that several servers' texts could have been made from. All the texts are read
// side by side, and part ways where they differ. Where they each have their own value of a fact,
// both readings are tried: as that fact's mask, and as plain text.
import ./identity { Identity }

// Strays that share many facts can fit a vast number of templates by coincidence. So once a place
// in a document has been in this many forks, it only joins larger ones. Six documents never need
// more.
const max_forks = 32

// A file's contents, a link's target or a path, and the server that has it.
pub data Document { owner: read Identity, text: [u8] }

// The positions of two or more documents that a template gives, with their owners' facts filled in.
pub data Family { template: List<u8>, members: List<Size> }

data Cursor { document: Size, at: Size }

// A reading to try. The cursors are past the first `kept` bytes of the template, and then `piece`.
data Branch { kept: Size, piece: List<u8>, cursors: List<Cursor> }

// Any documents that share a template are together in some family, short of `max_forks`. Families
// may overlap.
pub fn families(documents: [Document]) -> List<Family> {
  starts = List.filled_by(documents.size, document => Cursor { document, at: 0 })
  var untried: List<Branch> = [Branch { kept: 0, piece: [], cursors: starts }]
  var found = List<Family>(), template = List<u8>(), forks = Forks {}
  while untried.pop() is some(branch) {
    if branch.cursors.size < 2 { continue }
    template.truncate(branch.kept)
    template.extend(branch.piece)
    var cursors = copy branch.cursors
    while common_plain_byte(cursors, documents) is some(byte) {
      template.push(byte)
      for edit cursor in cursors { cursor.at += 1 }
    }

    cursors = forks.worth_following(cursors)
    ended = cursors.filter(cursor => cursor.at == documents[cursor.document].text.size)
    if ended.size > 1 {
      found.push(Family { template, members: ended.map(cursor => cursor.document) })
    }

    // The mask that most have is tried first, since its forks will cover most of the other
    // branches.
    masks = mask_branches(template.size, cursors, documents)
    if not masks.is_empty() { forks.add(cursors) }
    untried.append(byte_branches(template.size, cursors, documents))
    untried.append(masks.sorted_by(mask => mask.cursors.size))
  }

  found
}

// The byte that comes next for all of them, unless it begins a fact for any.
fn common_plain_byte(cursors: [Cursor], documents: [Document]) -> u8? {
  byte = try documents[cursors[0].document].text.get(cursors[0].at)
  for cursor in cursors {
    document = documents[cursor.document]
    if document.text.get(cursor.at) != byte
        or document.owner.has_fact_at(document.text, cursor.at) {
      return none
    }
  }

  byte
}

fn byte_branches(kept: Size, cursors: [Cursor], documents: [Document]) -> List<Branch> {
  var by_byte = Map<u8, List<Cursor>>()
  for cursor in cursors {
    byte = documents[cursor.document].text.get(cursor.at) else continue
    by_byte.get_or_insert(byte, []).push(Cursor { ..cursor, at: cursor.at + 1 })
  }

  by_byte.map((byte, past) => Branch { kept, piece: [byte], cursors: past })
}

// A fact that has the same value for all of them is left to be read as plain text.
fn mask_branches(kept: Size, cursors: [Cursor], documents: [Document]) -> List<Branch> {
  mentions = cursors.flat_map(cursor => {
    document = documents[cursor.document]
    document.owner.facts_at(document.text, cursor.at).map(fact => (fact, cursor))
  })

  mentions.group_by(((fact, _)) => fact.label).filter_map((label, alike) => {
    if alike.all(((fact, _)) => fact == alike[0].0) { return none }
    past = alike.map(((fact, cursor)) => Cursor { ..cursor, at: cursor.at + fact.value.size })
    Branch { kept, piece: identity.mask_for(label), cursors: past }
  })
}

// A fork is a set of cursors at which a mask was tried. It's known by its position in `sizes`.
type Forks { sizes: List<Size> = [], by_cursor: Map<Cursor, List<Size>> = Map() }

fn Forks.add(edit self, cursors: [Cursor]) {
  for cursor in cursors { @by_cursor.get_or_insert(cursor, []).push(@sizes.size) }
  @sizes.push(cursors.size)
}

fn Forks.at(self, cursor: Cursor) -> [Size] { @by_cursor.get(cursor) else [] }

fn Forks.worth_following(self, cursors: [Cursor]) -> List<Cursor> {
  // Cursors that were all in one fork can find nothing new.
  if @at(cursors[0]).any(fork => cursors.all(cursor => @at(cursor).has(fork))) { return [] }
  cursors.filter(cursor => {
    @at(cursor).size < max_forks or @at(cursor).all(fork => @sizes[fork] < cursors.size)
  })
}
