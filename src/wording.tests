expect printable("etc/café") == "etc/café"
expect printable(['a', '\n', 0x1b, '[', 0xff, '\\', 0x7f]) == `a\x0a\x1b[\xff\\\x7f`
expect printable([0xe2, 0x80, 0xae]) == `\xe2\x80\xae`  // This reverses the text after it.

test "a difference says what differs" {
  usual = Value.file(0o644, [1; 32])
  expect difference(usual, :absent) == "missing"
  expect difference(:absent, :folder(0o755)) == "extra folder 0755"
  expect difference(usual, :file(0o644, [2; 32])) == "contents differ"
  expect difference(usual, :file(0o4755, [1; 32])) == "file 4755 instead of file 0644"
  expect difference(usual, :file(0o600, [2; 32]))
    == "contents differ, and mode 0600 instead of 0644"
  expect difference(usual, :link("/dev/null".bytes)) == "link to /dev/null instead of file 0644"
  expect difference(:absent, :special(:char_device, 0o666, 1, 3)) == "extra char device 1:3 0666"
}

test "a template that was never filled in doesn't look like a mask" {
  usual = Value.link(identity.Identity("web1").mask("/web1.pem"))
  expect difference(usual, :link(`/{name}.pem`.bytes))
    == `link to /\{name}.pem instead of link to /{name}.pem`
  expect printable(`} else {`) == `} else {`
}

table Piece | text: Str {
  own       | "web1"
  unfilled  | `{name}`
  opening   | `{`
  closing   | `}`
  backslash | `\`
  newline   | "\n"
  spelled   | `\x0a`
}

test "different texts are never printed alike" {
  own = identity.Identity("web1")
  var texts: List<Text> = [""]
  for _ in 0..4 {
    texts += texts.flat_map(text => Piece.all.map(piece => "{text}{piece.text}"))
  }

  masked = Set.of(texts.map(text => own.mask(text)))
  expect Set.of(masked.map(text => printable(text))).size == masked.size
}
