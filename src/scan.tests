import system { FakeDisk }
import ./samples

with Fs, Disk, FileInfo, FileControl = FakeDisk.new()

fn put(path: Path, contents: [u8]) {
  io.make_folders("web1/etc/ssh")
  io.save(path, contents)
}

fn Entry.value(self) -> Value? {
  if self is :checked(version) { version.value } else { none }
}

fn scan_web1() -> Server {
  scan_all([Source { name: "web1", identity: Identity("web1"), folder: "web1" }], Scope())[0].value
}

test "contents, modes and kinds are recorded" {
  put("web1/etc/motd", "hello\n")
  file_details.chmod("web1/etc/motd", 0o4750)
  file_details.chmod("web1/etc/ssh", 0o700)
  scanned = scan_web1()
  expect scanned.entry_at("etc/motd").value() == :file(0o4750, sha256.sha256("hello\n"))
  expect scanned.entry_at("etc/motd") is :checked(motd)
    and motd.text is some(text)
    and text.value == "hello\n".bytes
  expect scanned.entry_at("etc/ssh").value() == :folder(0o700)
  expect scanned.entry_at("etc/no/such/file").value() == :absent
}

test "only the digest of a binary file is kept" {
  put("web1/etc/blob", [1, 0, 2])
  expect scan_web1().entry_at("etc/blob")
    == :checked(Version { value: :file(0o644, sha256.sha256([1, 0, 2])) })
}

// These files take several reads.
test "one NUL makes a long file binary, wherever it is" {
  var contents = List.filled(300_000, u8('x'))
  contents[each(0, 150_000, 299_999)] = 0
  put("web1/etc/blob", contents)
  expect scan_web1().entry_at("etc/blob")
    == :checked(Version { value: :file(0o644, sha256.sha256(contents)) })
}

test "a long text is kept whole" {
  contents = "a line of text\n".repeat(20_000)
  put("web1/etc/long", contents)
  expect scan_web1().entry_at("etc/long") == :checked(samples.text_file(contents))
}

test "a link is recorded and not followed" {
  put("web1/etc/ssh/config", "")
  file_details.make_symlink("ssh", "web1/etc/shortcut")
  scanned = scan_web1()
  expect scanned.entry_at("etc/shortcut").value() == :link("ssh".bytes)
  expect scanned.entry_at("etc/shortcut/config").value() == :absent
}

test "what can't be read isn't absent" {
  put("web1/etc/ssh/config", "")
  put("web1/etc/zone", "")
  Fs.denied = [each("web1/etc/ssh/config", "web1/etc/ssh")]
  scanned = scan_web1()
  expect scanned.entry_at("etc/ssh/config") == :unreadable(:denied)
  expect scanned.entry_at("etc/zone").value() is some(:file(_, _))
  expect scanned.entry_at("etc/sshd").value() == :absent
}

test "nothing is known of a server whose folder can't be read" {
  put("web1/etc/motd", "")
  Fs.denied = ["web1"]
  expect scan_web1().entry_at("any/path") == :unreadable(:denied)
}

test "whichever call fails, each path is either right or unreadable" {
  put("web1/etc/ssh/config", "Port 22\n")
  put("web1/etc/zone", "UTC\n")
  file_details.make_symlink("zone", "web1/etc/localtime")
  Fs.failing_calls = [each(0..60)]
  damaged = scan_web1()
  Fs.failing_calls = []
  for path, entry in scan_web1().entries {
    expect damaged.entry_at(path) is :unreadable(_) or damaged.entry_at(path) == entry
  }

  // `entry_at` only finds an unreadable folder if those above it were recorded.
  for path, _ in damaged.entries {
    if path.cut_last('/') is (parent, some(_)) { expect damaged.entries.has(parent) }
  }
}

test "a folder that can't be listed, or can't be searched, hides what's in it" {
  put("web1/etc/ssh/config", "")
  folder: Path = if each(true, false) { "web1" } else { "web1/etc" }
  file_details.chmod(folder, each(0o000, 0o100, 0o400))
  expect scan_web1().entry_at("etc/ssh/config") == :unreadable(:denied)
}

test "a file that changes while it's read casts no vote" {
  put("web1/motd", "hello\n")
  before = io.stat("web1/motd") else panic("it was just saved")
  file = io.open("web1/motd")
  Disk.stat_file.answer_next(:ok(system.Stat { ..before, size: 2 }))
  expect read_file(file) fails io.Error { reason: :changed, .. }
}

test "a file that's removed after its folder was listed is absent" {
  put("web1/motd", "hello\n")
  file_trees.walk_in(io.Folder.open_to_read("web1"), found => {
    if found.relative_path == "motd".bytes {
      io.remove("web1/motd")
      expect examine(found, Scope()) is none
    }

    :skip
  })
}

test "a pipe is recorded by its kind and mode, and an owner isn't recorded" {
  put("web1/motd", "hello\n")
  file_details.make_pipe("web1/pipe", 0o640)
  scanned = scan_web1()
  expect scanned.entry_at("pipe").value() == :special(:pipe, 0o640, 0, 0)

  file_details.chown("web1/motd", 7, 7)
  file_details.chmod("web1", 0o700)
  expect scan_web1() == scanned
}

test "a pattern matches its own name, whatever it begins with" {
  first = Char(u8(each(0x21..0x7f)))
  if first is '!' | '/' | '[' | '\\' { return }  // These have a meaning in a pattern.
  name = "{first}x"
  scope = Scope([name], [name])
  expect scope.ignored.ignores(name, false) and scope.varying.ignores(name, false)
}
