// What a survey knows of one server.
import system { FileKind, FsError }
import ./identity { Identity }

pub type Digest = [u8; 32]

// The permission bits, with setuid, setgid and sticky.
pub type Mode = Int where 0 <= it <= 0o7777

// What a server has at a path. Two servers agree when their values are equal.
pub type Value =
  | absent
  | file(mode: Mode, digest: Digest)
  | varying_file(mode: Mode)  // Its contents are expected to differ, so they aren't read.
  | folder(mode: Mode)
  | link(target: List<u8>)
  | special(kind: FileKind, mode: Mode, major: Int, minor: Int)

// The contents of a file that has no NUL byte. Servers with equal files share one.
pub type SharedText = Frozen<List<u8>>

// A value, with the text that it's the digest of, if it's a text file.
pub data Version { value: Value, text: SharedText? = none }

pub type Entry = checked(Version) | unreadable(FsError)

pub fn Entry.version(take self) -> Version? {
  if take self is :checked(version) { version } else { none }
}

// A path below a server's folder, as bytes, since it needn't be UTF-8. The folder's own is empty.
pub type TreePath = List<u8>

// `entries` has the folders above each of its paths too.
pub data Server { name: Text, identity: Identity, entries: Map<TreePath, Entry> }

pub spec fn Server.has_every_parent(self) -> Bool {
  every path, _ in @entries {
    every end, byte in path { byte != '/' or @entries.has(path[..end]) }
  }
}

// The server's own folder, or another on the way to `path`, couldn't be read.
pub spec fn Server.is_hidden(self, path: [u8]) -> Bool {
  @entries.get(path[..0]) is some(:unreadable(_)) or any end, byte in path {
    byte == '/' and @entries.get(path[..end]) is some(:unreadable(_))
  }
}

// What the server should vote for, which is none if it couldn't be checked.
pub spec fn Server.version_at(self, path: [u8]) -> Version? {
  match @entries.get(path) {
    some(:checked(version)) => version
    some(:unreadable(_)) => none
    none => if @is_hidden(path) { none } else { Version { value: :absent } }
  }
}

// A path that wasn't found is absent only if all that's above it could be read.
pub fn Server.entry_at(self, path: [u8]) -> Entry {
  claim if @entries.get(path) is some(found) { result == found }
  claim if not @entries.has(path) and not @is_hidden(path) {
    result is :checked(version) and version.value is :absent
  }

  claim if not @entries.has(path) and @is_hidden(path) and @has_every_parent() {
    result is :unreadable(_)
  }

  claim if @has_every_parent() { result.version() == @version_at(path) }

  if @entries.get(path) is some(entry) { return entry }
  if @entries.get(path[..0]) is some(:unreadable(reason)) { return :unreadable(reason) }
  for end, byte in path {
    if byte != '/' { continue }
    above = @entries.get(path[..end]) else break
    if above is :unreadable(_) { return above }
  }

  :checked(Version { value: :absent })
}
