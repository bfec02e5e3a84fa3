// Finds artifacts that overlap on the disk, or that a link spells in another way than the manifest.
//
// On a disk that ignores case, as a Mac's does, a stale "Foo.o" and a kept "foo.o" are one file,
// and "tools/cc" is inside "Tools". Each disk has its own rules, so this compares files, not names.
import io
import json
import ./manifest
import ./paths { last_name, parent_of }

// A file's device and inode.
pub type FileId = (Int, Int)

pub fn id_of(stat: io.Stat) -> FileId { (stat.device, stat.inode) }

// Some of a cache's artifacts, by what they are on the disk.
pub type Index {
  pub readonly names: Set<Text>,
  owners: Map<FileId, List<Text>>,  // the artifacts that are folders
  files: Map<FileId, List<Text>>,   // the others, and the manifest
  folders: Map<Text, FileId>,       // those that lead to an artifact, with "" for the cache itself
  listings: Map<Text, Set<Text>> = Map(),
}

pub fn index(cache: io.Folder, names: [Text]) -> Index {
  claim if succeeds { result.names == Set.of(names) }

  var owners = Map<FileId, List<Text>>(), files = Map<FileId, List<Text>>()
  for name in names + [copy manifest.file_name] {
    stat = cache.stat(name) else continue
    edit alike = if stat.kind == :folder { owners } else { files }
    alike.get_or_insert(id_of(stat), []).push(name)
  }

  var folders = Map<Text, FileId>()
  for name in names + [copy manifest.file_name] {
    for above in paths.folders_above(name) + [""] {
      if folders.has(above) { continue }
      stat = cache.stat(above) else continue
      folders[above] = id_of(stat)
    }
  }

  Index { names: Set.of(names), owners, files, folders }
}

// Fails if removing one of the artifacts would take another of them, or the manifest.
pub fn Index.refuse_overlaps(edit self, cache: io.Folder) {
  @refuse_shared_folders()
  @refuse_nested_artifacts()
  @refuse_unless_hard_links(cache, shared(@files))
}

// Each group of several names for one file or folder.
fn shared(names: Map<FileId, List<Text>>) -> List<List<Text>> {
  names.filter_map((_, alike) => if alike.size > 1 { some(alike) } else { none })
}

// This names the first artifact that is the same folder as one before it.
fn Index.refuse_shared_folders(self) {
  first = shared(@owners).min_by(alike => @names.position(alike[1]) else @names.size) else return
  fail overlap(first[0], first[1])
}

fn Index.refuse_nested_artifacts(self) {
  for folder, id in @folders {
    outer = @owners.get(id) else continue
    inner = @names.keys().first_where(name => folder == "" or name.starts_with("{folder}/"))
      else manifest.file_name
    fail overlap(inner, outer[0])
  }
}

// Each of `groups` has several names for one file. Those can be removed one at a time if they're in
// different folders, or if their folder lists each of them.
fn Index.refuse_unless_hard_links(edit self, cache: io.Folder, groups: [List<Text>]) {
  for group in groups {
    for _, siblings in group.group_by(name => @folders.get(parent_of(name))) {
      if siblings.size == 1 { continue }
      var seen = Map<Text, Text>()
      for at, name in siblings {
        last = last_name(name)
        if seen.get(last) is some(other) { fail overlap(other, name) }
        seen[last] = name

        if not @is_listed(cache, name) {
          fail overlap(name, siblings[if at == 0 { 1 } else { 0 }])
        }
      }
    }
  }
}

// The artifact whose removal would take the name `path`, where `stat` was found. If that's another
// spelling of one of several hard links in a folder, there's no telling which, so it's all of them.
pub fn Index.artifacts_at(edit self, cache: io.Folder, path: Str, stat: io.Stat) -> List<Text> {
  if @names.has(path) { return [copy path] }

  // Only dropped artifacts can share a folder, and then the last of them stands for it.
  if @owners.get(id_of(stat)) is some(owners) { return copy owners.last_items(1) }

  alike = @files.get(id_of(stat)) else return []
  folder = cache.stat(parent_of(path)).map(parent => id_of(parent))
  siblings = alike.filter(name => @names.has(name) and @folders.get(parent_of(name)) == folder)
  siblings.filter(name => {
    last_name(name) == last_name(path) or not @is_listed(cache, name) or not @is_listed(cache, path)
  })
}

// The artifacts that `path` is inside, by name.
pub fn Index.artifacts_around(self, path: Str) -> List<Text> {
  if @names.is_empty() { return [] }  // That's usual, and a deep path has many folders above it.
  paths.folders_above(path).filter(above => @names.has(above))
}

// Whether its folder lists the last name of `path` just as it's spelled.
fn Index.is_listed(edit self, cache: io.Folder, path: Str) -> Bool {
  parent = parent_of(path)
  if not @listings.has(parent) { @listings[parent] = Set.of(cache.list_names(parent)) }
  @listings[parent].has(last_name(path))
}

fn overlap(name: Str, other: Str) -> manifest.Invalid {
  manifest.Invalid { reason: "{json.quote(name)} and {json.quote(other)} overlap on this disk" }
}
