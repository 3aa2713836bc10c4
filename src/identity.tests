import ./wording { printable }

fn masked(name: Str, text: Str) -> Text { printable(Identity(name).mask(text)) }

expect masked("web1", "web1 web10 aweb1 web1.pem /web1_log")
  == `{name} web10 aweb1 {name}.pem /{name}_log`

expect masked("web1.example.com", "web1.example.com web1") == `{fqdn} {name}`
expect masked("10.0.0.7", "10.0.0.7 10.0.0.70 10") == `{name} 10.0.0.70 10`
expect masked("web1", "Xweb1 web1X WEB1") == "Xweb1 web1X WEB1"
expect masked(".old", "a .old") == `a {name}`

table Piece | text: Str {
  host      | "web1"
  domain    | ".example"
  digit     | "0"
  space     | " "
  label     | "name"
  shown     | `{name}`
}

test "masking loses nothing" (pieces: List<Piece>) {
  text = pieces.map(piece => piece.text).join("")
  own = Identity("web1.example")
  expect own.unmask(own.mask(text)) == text.bytes
}

test "a fact that a server lacks can't be filled in" {
  with_domain = Identity("web1.example").mask("web1.example")
  expect Identity("web2").unmask(with_domain) == with_domain
}

test "the longest fact is masked first" {
  own = Identity("web1", [Fact { label: "bmc", value: "web1-mgmt".bytes }])
  expect printable(own.mask("web1-mgmt web1")) == `{bmc} {name}`
}
