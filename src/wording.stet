// How paths, values and differences are put in words.
import codec
import ./identity
import ./server { Mode, Value }

// Shows a masked fact as its label in braces.
pub fn printable(bytes: [u8]) -> Text {
  var shown = "", is_label = false
  for piece in bytes.split(identity.fence) {
    shown.add(if is_label { "\{{escaped(piece)}}" } else { escaped(piece) })
    is_label = not is_label
  }

  shown
}

// Names and contents come from other machines, so nothing in them may steer a terminal or forge a
// line of the report. Nor may a pair of braces pass for a mask.
fn escaped(bytes: [u8]) -> Text {
  last_closing = bytes.find_last('}') else 0
  var shown = "", at = 0
  while at < bytes.size {
    if bytes.decode_char(at) is some((char, size))
        and char >= ' '
        and not char.is_unsafe_to_print() {
      if char == '\\' or char == '{' and at < last_closing { shown.push('\\') }
      shown.push_char(char)
      at += size
    } else {
      shown.add("\\x{bytes[at].hex(2)}")
      at += 1
    }
  }

  shown
}

fn octal(mode: Mode) -> Text { mode.to_radix(8, 4) }

// Says all that's known of a value, apart from a file's contents.
pub fn outline(value: Value) -> Text {
  match value {
    :absent => "absent"
    :file(mode, _) | :varying_file(mode) => "file {octal(mode)}"
    :folder(mode) => "folder {octal(mode)}"
    :link(target) => "link to {printable(target)}"
    :special(kind, mode, major, minor) => {
      numbers = if kind is :char_device | :block_device { " {major}:{minor}" } else { "" }
      "{kind.name.replace("_", " ")}{numbers} {octal(mode)}"
    }
  }
}

// Like `outline`, with enough of a file's digest for a reader to tell versions apart.
pub fn identify(value: Value) -> Text {
  if value is :file(_, digest) {
    "{outline(value)} #{codec.hex(digest[..4])}"
  } else {
    outline(value)
  }
}

pub fn difference(expected: Value, found: Value) -> Text {
  require expected != found

  match (expected, found) {
    (_, :absent) => "missing"
    (:absent, _) => "extra {outline(found)}"
    (:file(usual, _), :file(mode, _)) if mode == usual => "contents differ"
    (:file(usual, usual_digest), :file(mode, digest)) if digest != usual_digest => {
      "contents differ, and mode {octal(mode)} instead of {octal(usual)}"
    }
    else => "{outline(found)} instead of {outline(expected)}"
  }
}
