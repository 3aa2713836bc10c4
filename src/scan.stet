// Reads servers' folders. The walk goes by open handles, so it never follows a link.
import cores
import file_details
import file_trees { WalkEntry }
import glob { Gitignore }
import io
import sha256
import system
import ./identity { Identity }
import ./server { Digest, Entry, Server, SharedText, TreePath, Value, Version }

pub data Source { name: Text, identity: Identity, folder: Path }

// The paths to leave out, and the files whose contents to leave out.
pub data Scope { ignored: Gitignore, varying: Gitignore }

pub fn Scope.new(ignored: [Text] = [], varying: [Text] = []) -> Scope {
  Scope { ignored: rules_of(ignored), varying: rules_of(varying) }
}

// A leading # is escaped, or the pattern would be taken for a comment.
fn rules_of(patterns: [Text]) -> Gitignore {
  lines = patterns.map(pattern => if pattern.starts_with("#") { "\\{pattern}" } else { pattern })
  glob.parse_gitignore(lines.join("\n"))
}

fn covers(patterns: Gitignore, found: WalkEntry) -> Bool {
  is_folder = found.event is :found(:folder) | :failed(_)
  patterns.ignores(system.decode_file_name(found.relative_path), is_folder)
}

// Most servers have the same files, so each distinct text is kept only once.
type Fleet { servers: List<Frozen<Server>> = [], texts: Map<Digest, SharedText> = Map() }

fn Fleet.add(edit self, take scanned: Server) {
  for _, edit entry in scanned.entries {
    if edit entry is :checked(Version { value: :file(_, digest), text: some(text) }) {
      text = copy @texts.get_or_insert(digest, text)
    }
  }

  @servers.push(Frozen.of(scanned))
}

pub fn scan_all(sources: [Source], scope: Scope) -> List<Frozen<Server>> {
  cores.fold(sources, :in_order, Fleet {}, source => scan_one(source, scope), Fleet.add).servers
}

fn scan_one(source: Source, scope: Scope) -> Server {
  var entries = Map<TreePath, Entry>()
  file_trees.walk_in(io.Folder.open_to_read(source.folder), found => {
    if covers(scope.ignored, found) { return :skip }
    entry: Entry? = match found.event {
      :found(_) => examine(found, scope) catch e { :unreadable(e.reason) }
      :failed(reason) => :unreadable(reason)
      :leaving(..) => none
    }

    if entry is some(known) { entries[found.relative_path] = known }
    :enter
  }) catch e {
    entries = Map.of_pairs([(TreePath(), Entry.unreadable(e.reason))])
  }

  Server { name: source.name, identity: source.identity, entries }
}

// Returns none if it has been removed since its folder was listed.
fn examine(found: WalkEntry, scope: Scope) -> Entry? {
  metadata = try file_trees.metadata_of(found)
  value: Value = match metadata.kind {
    :file if covers(scope.varying, found) => :varying_file(metadata.mode)
    :file => return :checked(read_file(try file_trees.open_entry(found)))
    :folder => :folder(metadata.mode)
    :link => :link(file_trees.link_target_of(found))
    // These aren't opened, since a pipe could block and a device could act.
    :pipe | :socket | :char_device | :block_device | :unknown => {
      :special(metadata.kind, metadata.mode, metadata.major, metadata.minor)
    }
  }

  :checked(Version { value })
}

fn read_file(file: io.File) -> Version {
  // Masking relies on this, since a NUL could pass for part of a mask.
  claim if succeeds and result.text is some(kept) { not kept.value.has(0) }

  // Something else may have taken the name since it was looked up.
  metadata = file_details.metadata_of(file)
  if metadata.kind != :file { fail file.error(:changed) }

  var hash = sha256.Sha256.new(), text = List<u8>(), is_binary = false
  file.fail_if_changed(() => file.read_with(chunk => {
    hash.add(chunk)
    is_binary = is_binary or chunk.has(0)
    if not is_binary { text.extend(chunk) }
  }))

  Version {
    value: :file(metadata.mode, hash.digest()),
    text: if is_binary { none } else { Frozen.of(text) },
  }
}
