// These tests run the real main on a simulated machine.
import server/scenarios { CommandResult, main_host, run_command, write_file }

// The machine has a folder for each of these servers, and all of them hold the same eight files.
fn with_servers(names: Str, scene: fn()) {
  with_files(names, "fstab group issue motd ntp passwd shells sudoers", scene)
}

fn with_files(servers: Str, paths: Str, scene: fn()) {
  scenarios.run(main, autostart: false, () => {
    put(servers, paths, "usual\n")
    scene()
  })
}

fn put(servers: Str, paths: Str, contents: Str) {
  for name in servers.words() {
    for path in paths.words() { write_file("{name}/{path}", contents) }
  }
}

fn deny(path: Str) { main_host().edit_disk(disk => disk.denied.push(path)) }

fn refusal(message: Str) -> CommandResult {
  CommandResult { exit_code: 2, stderr: "odd-server-out: {message}\n" }
}

test "servers that agree" with scenarios {
  with_servers("w1 w2", () => {
    expected = """
      Surveyed 2 servers and found 1 group.
        no deviations in what could be checked

      Group 1: 2 servers, with a consensus on 8 paths
        Servers: w1, w2

      """
    expect run_command("./w2/ w1") == CommandResult { stdout: expected }
  })
}

test "every kind of finding, in either order" with scenarios {
  with_servers("w1 w2 w3 w4 w5 w6 w7 d1 d2", () => {
    put("d1 d2", "pg/hba", "")
    put("d1 d2", "pg/ident", "")
    put("d1", "pg/role", "primary")
    put("d2", "pg/role", "standby")
    put("w1", "sudoers", "everyone")
    put("w1 w2", "issue", "welcome")
    put("w4 w5 w6", "ntp", "new")
    put("w5 w6", "chrony", "new")
    put("x1", "other", "")
    deny("w3/sudoers")
    expected = """
      Surveyed 10 servers and found 2 groups.
        1 lone deviation
        1 possible unfinished rollout
        1 offshoot group
        1 shared deviation
        1 disputed path
        1 ungrouped server
        1 unreadable path

      Group 1: 7 servers, with a consensus on 9 paths
        Servers: w1, w2, w3, w4, w5, w6, w7
        Nearest: group 2, 4 paths apart

        Lone deviations
          w1
            sudoers: contents differ (consensus: 5 of 6)

        Possible unfinished rollout: 2 changes travel together on 3 of 7 servers
          w4, w5, w6
            chrony: extra file 0644 (consensus: 5 of 7)
            ntp: contents differ (consensus: 4 of 7)
          w4 has only part of it, without the change to
            chrony

        Shared deviations
          w1, w2
            issue: contents differ (consensus: 5 of 7)

      Group 2: 2 servers, with a consensus on 11 paths
        Servers: d1, d2
        Nearest: group 1, 4 paths apart

        Offshoot of group 1, which may be an unfinished rollout
          pg: extra
          pg/hba: extra
          pg/ident: extra
          pg/role: extra

        Disputed paths, with no consensus
          pg/role
            file 0644, one of a kind: d1, d2

      Ungrouped servers
        x1: nearest is group 1, 8 paths apart

      Unreadable, so casting no vote
        sudoers: access is denied
          w3

      """
    expect run_command(each("w1 w2 w3 w4 w5 w6 w7 d1 d2 x1", "x1 d2 w7 w6 w5 d1 w4 w3 w2 w1"))
      == CommandResult { exit_code: 1, stdout: expected }
  })
}

test "a rollout doesn't blame a server for a change that couldn't be checked" with scenarios {
  with_servers("w1 w2 w3 w4 w5 w6 w7", () => {
    put("w1 w2 w3", "issue", "new")
    put("w1 w2", "motd", "new")
    deny("w3/motd")
    deny("w7/motd")
    expected = """
        Possible unfinished rollout: 2 changes travel together on 3 of 7 servers
          w1, w2, w3
            issue: contents differ (consensus: 4 of 7)
            motd: contents differ (consensus: 3 of 5)
          w3 couldn't be checked for the change to
            motd

      Unreadable, so casting no vote
        motd: access is denied
          w3, w7

      """
    expect run_command("w1 w2 w3 w4 w5 w6 w7").stdout.ends_with(expected)
  })
}

test "a rollout with two changes to one path says who has which" with scenarios {
  with_servers("w1 w2 w3 w4 w5 w6 w7 w8 w9", () => {
    put("w1 w2 w3 w4", "group", "new")
    put("w1 w2 w3", "issue", "new")
    put("w2 w3 w4", "ntp", "new")
    put("w1 w2", "motd", "new")
    put("w3 w4", "motd", "newer")
    expected = """
        Possible unfinished rollout: 5 changes travel together on 4 of 9 servers
          w1, w2, w3, w4
            group: contents differ (consensus: 5 of 9)
            issue: contents differ (consensus: 6 of 9)
            motd: contents differ (consensus: 5 of 9)
              on w1, w2
            motd: contents differ (consensus: 5 of 9)
              on w3, w4
            ntp: contents differ (consensus: 6 of 9)
          w1 has only part of it, without the change to
            ntp
          w4 has only part of it, without the change to
            issue

      """
    expect run_command("--tolerance 4 w1 w2 w3 w4 w5 w6 w7 w8 w9").stdout.ends_with(expected)
  })
}

test "any one finding makes the exit code 1, with or without a gap" with scenarios {
  with_servers("w1 w2 w3 w4 w5", () => {
    (servers, paths, finding) = each(
      ("w1", "motd", "lone deviation"),
      ("w1 w2", "motd", "shared deviation"),
      ("w1 w2", "motd ntp", "possible unfinished rollout"),
      ("w1 w2 w3 w4", "key", "disputed path"),
      ("x1", "other", "ungrouped server"),
    )

    for path in paths.words() { put(servers, path, "odd") }
    if finding == "disputed path" { put("w1 w2", "key", "odder") }
    has_gap = each(false, true)
    if has_gap { deny("w5/group") }
    result = run_command(if servers == "x1" { "w1 w2 w3 w4 w5 x1" } else { "w1 w2 w3 w4 w5" })
    gaps = if has_gap { "  1 unreadable path\n" } else { "" }
    expect result.stdout.contains("group.\n  1 {finding}\n{gaps}\n")
    expect result.exit_code == 1
  })
}

test "a survey with a gap doesn't pass as clean" with scenarios {
  with_servers("w1 w2", () => {
    deny("w2/motd")
    expect run_command("w1 w2").exit_code == 3
  })
}

test "the summary adds up all groups, and every loner and gap is listed" with scenarios {
  with_servers("w1 w2 w3 d1 d2 d3", () => {
    for file in "a b c d".words() { put("d1 d2 d3", file, "") }
    put("w1 d1", "motd", "edited")
    put("d1", "ntp", "edited")
    put("x1", "one", "")
    put("x2", "two", "")
    for path in "w2/issue w2/group d3/issue".words() { deny(path) }
    report = run_command("w1 w2 w3 d1 d2 d3 x1 x2").stdout
    summary = """
      Surveyed 8 servers and found 2 groups.
        3 lone deviations
        1 offshoot group
        2 ungrouped servers
        3 unreadable paths

      """
    ending = """
      Ungrouped servers
        x1: nearest is group 2, 8 paths apart
        x2: nearest is group 2, 8 paths apart

      Unreadable, so casting no vote
        group: access is denied
          w2
        issue: access is denied
          d3, w2

      """
    expect report.starts_with(summary)
    expect report.ends_with(ending)
  })
}

test "a server has to be a folder, with a name of its own" with scenarios {
  with_servers("w1 old/w1", () => {
    expect run_command("w1 w9") == refusal("w9 isn't a folder")
    expect run_command("w1/motd") == refusal("w1/motd isn't a folder")
    expect run_command("w1 old/w1") == refusal("two servers are named w1")
    expect run_command("").exit_code == 2
    expect run_command("--tolerance -1 w1").exit_code == 2
  })
}

test "--facts masks each server's own address, and no other" with scenarios {
  with_servers("w1 w2 w3 w4", () => {
    write_file("facts.csv", "server,ip\nw1,10.0.0.1\nw2,10.0.0.2\nw3,10.0.0.3\nw4,10.0.0.4\n")
    for n in 1..=4 { put("w{n}", "hosts", "10.0.0.{n} w{n}") }
    expect run_command("w1 w2 w3 w4").stdout.contains("1 disputed path")
    expect run_command("--facts facts.csv w1 w2 w3 w4").exit_code == 0

    put("w4", "hosts", "10.0.0.1 w4")
    expect run_command("--facts facts.csv w1 w2 w3 w4").stdout
      .ends_with("w4\n      hosts: contents differ (consensus: 3 of 4)\n")

    write_file("facts.csv", "server,ip\nw1,1\nw1,2\n")
    expect run_command("--facts facts.csv w1") == refusal("facts.csv: w1 has two rows")
  })
}

test "a file of facts with no heading is refused" with scenarios {
  with_files("web1 web2 web3 web4", "a b", () => {
    for n in 1..=4 { put("web{n}", "net", "address 10.0.0.{n}\n") }
    write_file("facts.csv", "web1,10.0.0.1\nweb2,10.0.0.2\nweb3,10.0.0.3\nweb4,10.0.0.4\n")
    expect run_command("--facts facts.csv {each("web1", "./web1/", "web1/.")} web2 web3 web4")
      == refusal(
        "facts.csv: the file needs a heading such as server,address above the row for web1"
      )
  })
}

// Some of these couldn't be a column's label, alone or twice in a row.
table FactCell | text: Str {
  own          | "10.0.0.#"
  common       | "east"
  reserved     | "name"
  empty        | ""
}

table Preamble    | text: Str {
  nothing         | ""
  space           | " "
  blank_line      | "\r\n"
  byte_order_mark | "\u{feff}"
}

type FactCells = List<FactCell> where 1 <= it.size <= 3

test "any facts are used if they have a heading, and refused if they don't" (
  cells: FactCells,
  preamble: Preamble,
  first: u8,
) with scenarios {
  with_files("w0 w1 w2", "a", () => {
    var rows = ""
    for n in [0, 1, 2].map(at => (Int(first) + at) % 3) {
      values = cells.map(cell => cell.text.replace("#", "{n}")).join(",")
      put("w{n}", "net", values)
      rows.add("w{n},{values}\n")
    }

    heading = ["server", "x", "y", "z"].first_items(cells.size + 1).join(",")
    write_file("facts.csv", "{preamble.text}{heading}\n{rows}")
    expect run_command("--facts facts.csv w0 w1 w2").exit_code == 0

    write_file("facts.csv", "{preamble.text}{rows}")
    refused = run_command("--facts facts.csv w0 w1 w2")
    expect (refused.exit_code, refused.stdout) == (2, "")
    expect refused.stderr.contains("needs a heading")
  })
}

test "a server may have the same name as the first column" with scenarios {
  with_files("server web2 web3", "a b", () => {
    for at, name in ["server", "web2", "web3"] { put(name, "net", "address 10.0.0.{at + 1}\n") }
    write_file("facts.csv", "server,ip\nserver,10.0.0.1\nweb2,10.0.0.2\nweb3,10.0.0.3\n")
    expected = """
      Surveyed 3 servers and found 1 group.
        no deviations in what could be checked

      Group 1: 3 servers, with a consensus on 3 paths
        Servers: server, web2, web3

      """
    expect run_command("--facts facts.csv server web2 web3") == CommandResult { stdout: expected }
  })
}

test "--ignore leaves paths out, even unreadable ones" with scenarios {
  with_servers("w1 w2 w3", () => {
    put("w1", "motd.bak", "")
    put("w2 w3", "cache/index", "")
    deny("w3/cache")
    expect run_command("--ignore '*.bak' --ignore cache/ w1 w2 w3").exit_code == 0
    expect run_command("--ignore '*.bak' w1 w2 w3").exit_code == 1
    expect run_command("--ignore '*.bak' --ignore '!motd*' --ignore cache/ w1 w2 w3").exit_code == 1
    expect run_command("--ignore '[a' w1").exit_code == 2
  })
}

test "a pattern may begin with #" with scenarios {
  with_servers("w1 w2 w3", () => {
    for n in 1..=3 { put("w{n}", "#motd#", "{n}") }
    expect run_command("{each("--ignore", "--varies")} '#*#' w1 w2 w3").exit_code == 0
  })
}

test "--varies excuses a file's contents, but not its absence" with scenarios {
  with_servers("w1 w2 w3", () => {
    put("w1", "host_key", "one")
    put("w2", "host_key", "two")
    expect run_command("--varies '*_key' w1 w2").exit_code == 0
    expect run_command("--varies '*_key' w1 w2 w3").stdout
      .ends_with("w3\n      host_key: missing (consensus: 2 of 3)\n")
  })
}

test "contents are shown only with --diff" with scenarios {
  with_servers("w1 w2 w3", () => {
    for n in 1..=3 { put("w{n}", "motd", "w{n}\n\tsecret {n / 3}\n") }
    expect not run_command("--consensus w1 w2 w3").stdout.contains("secret")
    expected = """
      motd: contents differ (consensus: 2 of 3)
              @@ -1,2 +1,2 @@
               \{name}
              -\tsecret 0
              +\tsecret 1

      """
    expect run_command("--diff w1 w2 w3").stdout.ends_with(expected)
  })
}

test "a diff doesn't show a line that's as it should be" with scenarios {
  with_servers("w1 w2 w3", () => {
    for n in 1..=3 { put("w{n}", "motd", "node w{n} seed w1\nport {Int(n == 1)}") }
    expected = """
      motd: contents differ (consensus: 2 of 3)
              @@ -1,2 +1,2 @@
               node \{name} seed w1
              -port 0
              \\ No newline at end of file
              +port 1
              \\ No newline at end of file

      """
    expect run_command("--diff w1 w2 w3").stdout.ends_with(expected)
  })
}

test "--consensus lists every path's" with scenarios {
  with_servers("w1 w2 w3", () => {
    put("w1 w2", "y", "")
    put("w1", "z", "")
    listed = run_command("--consensus w1 w2 w3").stdout
    expect listed.count("(3 of 3)") == 8
    expect listed.ends_with("    y: file 0644 #e3b0c442 (2 of 3)\n    z: absent (2 of 3)\n")
  })
}

test "a file that differs everywhere doesn't list the whole group" with scenarios {
  with_servers("w1 w2 w3 w4 w5 w6 w7", () => {
    for n in 1..=6 { put("w{n}", "key", "{n}") }
    expect run_command("w1 w2 w3 w4 w5 w6 w7").stdout
      .ends_with("key\n      file 0644, one of a kind: each of 6 servers\n      absent: w7\n")
  })
}

test "a dispute names every server on each side" with scenarios {
  with_servers("w1 w2 w3 w4", () => {
    put("w1 w3", "key", "")
    expect run_command("w1 w2 w3 w4").stdout
      .ends_with("key\n      file 0644 #e3b0c442: w1, w3\n      absent: w2, w4\n")
  })
}

const six_webs = "web1 web2 web3 web4 web5 web6"
const a_to_l = "a b c d e f g h i j k l"

test "a rollout that's large enough to make a group is an offshoot" with scenarios {
  with_files(six_webs, a_to_l, () => {
    put("web4 web5", "a b c d", "new\n")
    expected = """
      Surveyed 6 servers and found 2 groups.
        1 offshoot group

      Group 1: 4 servers, with a consensus on 12 paths
        Servers: web1, web2, web3, web6
        Nearest: group 2, 4 paths apart

      Group 2: 2 servers, with a consensus on 12 paths
        Servers: web4, web5
        Nearest: group 1, 4 paths apart

        Offshoot of group 1, which may be an unfinished rollout
          a: changed
          b: changed
          c: changed
          d: changed

      """
    expect run_command(six_webs) == CommandResult { exit_code: 1, stdout: expected }
  })
}

test "a group that only adds files is an offshoot, in either order" with scenarios {
  with_files("web1 web2 web3 web4", "a b", () => {
    for n in 1..=4 { put("web{n}", "hostname", "web{n}\n") }
    put("web2 web3", "old/1 old/2 old/3 old/4", "left\n")
    expected = """
      Surveyed 4 servers and found 2 groups.
        1 offshoot group

      Group 1: 2 servers, with a consensus on 3 paths
        Servers: web1, web4
        Nearest: group 2, 5 paths apart

      Group 2: 2 servers, with a consensus on 8 paths
        Servers: web2, web3
        Nearest: group 1, 5 paths apart

        Offshoot of group 1, which may be an unfinished rollout
          old: extra
          old/1: extra
          old/2: extra
          old/3: extra
          old/4: extra

      """
    expect run_command(each("web4 web3 web2 web1", "web2 web3 web1 web4"))
      == CommandResult { exit_code: 1, stdout: expected }
  })
}

test "a role of its own is no offshoot" with scenarios {
  with_files("web1 web2 web3 db1 db2", "a b e f g h", () => {
    put("web1 web2 web3", "c d", "usual\n")
    put("db1 db2", "a", "new\n")
    put("db1 db2", "x y", "own\n")
    expected = """
      Surveyed 5 servers and found 2 groups.
        no deviations in what could be checked

      Group 1: 3 servers, with a consensus on 8 paths
        Servers: web1, web2, web3
        Nearest: group 2, 5 paths apart

      Group 2: 2 servers, with a consensus on 8 paths
        Servers: db1, db2
        Nearest: group 1, 5 paths apart

      """
    expect run_command("web1 web2 web3 db1 db2") == CommandResult { stdout: expected }
  })
}

test "an offshoot is judged by its own members, and has no diffs" with scenarios {
  with_files("{six_webs} web7", "a b f g h i j", () => {
    put("web1 web2 web3 web4", "c d e", "usual\n")
    put("web5 web6 web7", "a b", "new\n")
    put("web5 web6 web7", "x y", "own\n")
    put("web7", "j", "by hand\n")
    expected = """
      Surveyed 7 servers and found 2 groups.
        1 lone deviation
        1 offshoot group

      Group 1: 4 servers, with a consensus on 10 paths
        Servers: web1, web2, web3, web4
        Nearest: group 2, 7 paths apart

      Group 2: 3 servers, with a consensus on 9 paths
        Servers: web5, web6, web7
        Nearest: group 1, 7 paths apart

        Offshoot of group 1, which may be an unfinished rollout
          a: changed
          b: changed
          c: missing
          d: missing
          e: missing
          x: extra
          y: extra

        Lone deviations
          web7
            j: contents differ (consensus: 2 of 3)
              @@ -1 +1 @@
              -usual
              +by hand

      """
    expect run_command("--diff {six_webs} web7") == CommandResult { exit_code: 1, stdout: expected }
  })
}

test "an offshoot names the closest of the groups before it" with scenarios {
  with_files("{six_webs} web7 web8 web9", a_to_l, () => {
    put("web5 web6 web7 web8 web9", "a b c", "new\n")
    put("web8 web9", "d e", "newer\n")
    expected = """
      Surveyed 9 servers and found 3 groups.
        2 offshoot groups

      Group 1: 4 servers, with a consensus on 12 paths
        Servers: web1, web2, web3, web4
        Nearest: group 2, 3 paths apart

      Group 2: 3 servers, with a consensus on 12 paths
        Servers: web5, web6, web7
        Nearest: group 3, 2 paths apart

        Offshoot of group 1, which may be an unfinished rollout
          a: changed
          b: changed
          c: changed

      Group 3: 2 servers, with a consensus on 12 paths
        Servers: web8, web9
        Nearest: group 2, 2 paths apart

        Offshoot of group 2, which may be an unfinished rollout
          d: changed
          e: changed

      """
    expect run_command("--tolerance 1 {six_webs} web7 web8 web9")
      == CommandResult { exit_code: 1, stdout: expected }
  })
}

test "unrelated edits to the same files are lone deviations" with scenarios {
  with_files(six_webs, a_to_l, () => {
    put("web4", "a b c d", "one way\n")
    put("web5", "a b c d", "another way\n")
    expected = """
      Surveyed 6 servers and found 1 group.
        8 lone deviations

      Group 1: 6 servers, with a consensus on 12 paths
        Servers: web1, web2, web3, web4, web5, web6

        Lone deviations
          web4
            a: contents differ (consensus: 4 of 6)
            b: contents differ (consensus: 4 of 6)
            c: contents differ (consensus: 4 of 6)
            d: contents differ (consensus: 4 of 6)
          web5
            a: contents differ (consensus: 4 of 6)
            b: contents differ (consensus: 4 of 6)
            c: contents differ (consensus: 4 of 6)
            d: contents differ (consensus: 4 of 6)

      """
    expect run_command(six_webs) == CommandResult { exit_code: 1, stdout: expected }
  })
}
