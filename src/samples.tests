// Servers for tests, made without a disk.
import sha256
import ./identity { Fact, Identity }
import ./server { Entry, Server, TreePath, Version }

pub fn text_file(text: Str) -> Version {
  Version { value: :file(0o644, sha256.sha256(text)), text: Frozen.of(copy text.bytes) }
}

// `tree` has a word for each entry: "path=contents", "path->target", or "path?" if it's unreadable.
// A semicolon in the contents stands for a line break.
pub fn sample(name: Str, tree: Str, facts: [Fact] = []) -> Frozen<Server> {
  var entries = Map<TreePath, Entry>()
  for word in tree.words() {
    if word.cut('=') is (path, some(contents)) {
      entries[path.bytes] = :checked(text_file(contents.replace(";", "\n")))
    } else if word.cut_text("->") is (path, some(target)) {
      entries[path.bytes] = :checked(Version { value: :link(target.bytes) })
    } else {
      entries[word.trim_suffix("?").bytes] = :unreadable(:denied)
    }
  }

  Frozen.of(Server { name, identity: Identity(name, facts), entries })
}

// The servers are named s0, s1 and so on.
pub fn fleet(trees: [Str]) -> List<Frozen<Server>> {
  List.filled_by(trees.size, at => sample("s{at}", trees[at]))
}
