// What a survey knows of one server.
import system { FileKind, FsError }
import ./identity { Identity }

pub type Digest = [u8; 32]

// The permission bits, with setuid, setgid and sticky.
pub type Mode = Int where 0 <= it <= 0o7777

// What a server has at a path. Two servers agree when their values are equal.
pub type Value =
  | absent
  | file(mode: Mode, digest: Digest)
  | varying_file(mode: Mode)  // Its contents are expected to differ, so they aren't read.
  | folder(mode: Mode)
  | link(target: List<u8>)
  | special(kind: FileKind, mode: Mode, major: Int, minor: Int)

// The contents of a file that has no NUL byte. Servers with equal files share one.
pub type SharedText = Frozen<List<u8>>

// A value, with the text that it's the digest of, if it's a text file.
pub data Version { value: Value, text: SharedText? = none }

pub type Entry = checked(Version) | unreadable(FsError)

pub fn Entry.version(take self) -> Version? {
  if take self is :checked(version) { version } else { none }
}

// A path below a server's folder, as bytes, since it needn't be UTF-8. The folder's own is empty.
pub type TreePath = List<u8>

pub fn parent_of(path: [u8]) -> [u8]? {
  if path.is_empty() { none } else { path[..path.find_last('/') else 0] }
}

pub data Server { name: Text, identity: Identity, entries: Map<TreePath, Entry> }

// A path that wasn't found is absent only if the nearest thing above it could be read.
pub fn Server.entry_at(self, path: [u8]) -> Entry {
  if @entries.get(path) is some(entry) { return entry }
  var rest = path
  while parent_of(rest) is some(parent) {
    match @entries.get(parent) {
      some(:unreadable(reason)) => return :unreadable(reason)
      some(:checked(_)) => break
      none => rest = parent
    }
  }

  :checked(Version { value: :absent })
}
