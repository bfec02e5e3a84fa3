// Clears away the folders that a cleanup leaves empty.
import file_changes
import io
import ./aliases { FileId }
import ./cache { Artifacts, Locked }
import ./paths
import ./review { Accepted }

// `path` is above a deleted artifact, and losing it takes nothing from a kept one.
pub spec fn may_go(path: Text, artifacts: Artifacts, deleted: Set<Text>) -> Bool {
  is_above_just_deleted(path, artifacts, deleted) and not is_linked(path, artifacts, deleted)
}

spec fn is_above_just_deleted(path: Text, artifacts: Artifacts, deleted: Set<Text>) -> Bool {
  (any name in deleted { name.bytes.starts_with(path.bytes + "/") })
    and every name, _ in artifacts { deleted.has(name) or not paths.is_within(path, name) }
}

spec fn is_linked(path: Text, artifacts: Artifacts, deleted: Set<Text>) -> Bool {
  any name, artifact in artifacts { not deleted.has(name) and artifact.links.folders.has(path) }
}

// Returns how many went. One that can't be removed just stays, since the cleanup is done by now.
pub fn remove_folders(cache: Locked, accepted: Accepted) -> Size {
  claim never uses files except [
    files.read,
    io.Folder.remove_folder_if_empty,
    file_changes.sync_reachable,
  ]
  claim before io.Folder.remove_folder_if_empty(_, path, _) {
    may_go(path, accepted.artifacts, accepted.deleted)
  }

  var removed = List<Text>()
  for path, _ in candidates(cache, accepted.artifacts, accepted.deleted) {
    if cache.remove_folder_if_empty(path) catch _ { false } { removed.push(path) }
  }

  cache.sync_parents(removed) catch _ {}
  removed.size
}

// How many would go with `deleted`, if the user may remove them. One that can't be listed isn't
// known to be empty, so it isn't counted.
pub fn count_emptied(cache: Locked, artifacts: Artifacts, deleted: Set<Text>) -> Size {
  folders = candidates(cache, artifacts, deleted)

  // The disk may spell a name in another way than the manifest, so entries are counted, not named.
  var leaving = Map<FileId, Int>()
  for name in deleted {
    if artifacts[name].state is not :present(_) { continue }
    if folders.get(paths.parent_of(name)) is some(parent) { leaving.increment(parent) }
  }

  var emptied = Set<FileId>()
  for path, id in folders {
    if emptied.has(id) { continue }
    entries = cache.count_entries(path) catch _ { continue }
    if entries > (leaving.get(id) else 0) { continue }

    emptied.add(id)
    if folders.get(paths.parent_of(path)) is some(parent) { leaving.increment(parent) }
  }

  emptied.size
}

// The folders that go if they're empty, each before the one that it's in. On a disk that ignores
// case, one folder may be there by several paths.
fn candidates(cache: Locked, artifacts: Artifacts, deleted: Set<Text>) -> Map<Text, FileId> {
  claim every path, _ in result { may_go(path, artifacts, deleted) }

  linked = linked_folders(artifacts, deleted)
  linked_ids = Set.of(linked.values())
  var found = Map<Text, FileId>()
  for path in above_deleted(artifacts, deleted).keys().sorted_by(path => -path.count("/")) {
    id = (cache.folder_at(path) catch _ { none }) else continue
    if not linked.has(path) and not linked_ids.has(id) { found[path] = id }
  }

  found
}

// The folders above the deleted artifacts, less any that are part of a kept one. They can be, if
// the manifest has dropped "a/b/c" during the edit and listed "a".
fn above_deleted(artifacts: Artifacts, deleted: Set<Text>) -> Set<Text> {
  claim every path in result { is_above_just_deleted(path, artifacts, deleted) }

  var folders = Set<Text>()
  for name in deleted {
    for path in paths.folders_above(name) {
      if artifacts.has(path) and not deleted.has(path) { break }
      folders.add(path)
    }
  }

  folders
}

// The folders without which a link in a kept artifact would no longer lead to the same place.
fn linked_folders(artifacts: Artifacts, deleted: Set<Text>) -> Map<Text, FileId> {
  claim every path: Text { result.has(path) == is_linked(path, artifacts, deleted) }

  var folders = Map<Text, FileId>()
  for name, artifact in artifacts {
    if deleted.has(name) { continue }
    for path, id in artifact.links.folders { folders[path] = id }
  }

  folders
}
