test "cells are trimmed, and an empty one is no fact" {
  facts = parse("host, ip, rack\r\nweb1, 10.0.0.1,\r\nweb2,,\"b,7\"\r\n", ["web1"])
  expect facts.get("web1") == [Fact { label: "ip", value: "10.0.0.1".bytes }]
  expect facts.get("web2") == [Fact { label: "rack", value: "b,7".bytes }]
}

test "a spreadsheet's empty rows are skipped" {
  empty = each("", ",", " , ", `"",""`)
  expect parse("host,ip\n{empty}\nweb1,1\n{empty}\n", ["web1"]).keys() == ["web1"]
}

test "a file that could be misread is refused" {
  expect parse("host;ip\nweb1;10.0.0.1", ["web1"]) fails Problem.no_facts
  expect parse("host,name\nweb1,x", ["web1"]) fails Problem.bad_label("name")
  expect parse("host,\nweb1,x", ["web1"]) fails Problem.bad_label("")
  expect parse("host,ip, ip\nweb1,x,y", ["web1"]) fails Problem.bad_label(" ip")
  expect parse("host,ip\nweb1,1\nweb1,2", ["web1"]) fails Problem.repeated_server("web1")
  expect parse("host,ip\nweb1", ["web1"]) fails Problem.malformed(_)
}

test "the first row is a heading unless it's a surveyed server's only row" {
  expect parse("web1,1\nweb2,2", ["web1", "web2"]) fails Problem.no_heading("web1")
  expect parse("web1,1", ["web1"]) fails Problem.no_heading("web1")
  expect parse("web1,1\nweb2,2", ["web2"]).keys() == ["web2"]
  expect parse("web1,ip\n web1 ,", ["web1"]).keys() == ["web1"]
  expect parse("", ["web1"]) fails Problem.no_facts
}
