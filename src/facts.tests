test "cells are trimmed, and an empty one is no fact" {
  facts = parse("host, ip, rack\r\nweb1, 10.0.0.1,\r\nweb2,,\"b,7\"\r\n")
  expect facts.get("web1") == [Fact { label: "ip", value: "10.0.0.1".bytes }]
  expect facts.get("web2") == [Fact { label: "rack", value: "b,7".bytes }]
}

test "a spreadsheet's empty rows are skipped" {
  empty = each("", ",", " , ", `"",""`)
  expect parse("host,ip\n{empty}\nweb1,1\n{empty}\n").keys() == ["web1"]
}

test "a file that could be misread is refused" {
  expect parse("host;ip\nweb1;10.0.0.1") fails Problem.no_facts
  expect parse("host,name\nweb1,x") fails Problem.bad_label("name")
  expect parse("host,\nweb1,x") fails Problem.bad_label("")
  expect parse("host,ip, ip\nweb1,x,y") fails Problem.bad_label(" ip")
  expect parse("host,ip\nweb1,1\nweb1,2") fails Problem.repeated_server("web1")
  expect parse("host,ip\nweb1") fails Problem.malformed(_)
}
