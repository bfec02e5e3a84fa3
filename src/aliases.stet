// Finds artifacts that overlap on the disk, or that a link spells in another way than the manifest.
//
// On a disk that ignores case, as a Mac's does, a stale "Foo.o" and a kept "foo.o" are one file,
// and "tools/cc" is inside "Tools". Each disk has its own rules, so this compares files, not names.
import io
import json
import ./manifest
import ./paths { last_name, parent_of }

// A file's device and inode.
pub type FileId = (Int, Int)

pub fn id_of(stat: io.Stat) -> FileId { (stat.device, stat.inode) }

// A cache's artifacts, by what they are on the disk.
pub type Index {
  names: Set<Text>,
  owners: Map<FileId, Text>,       // the artifacts that are folders
  files: Map<FileId, List<Text>>,  // the others, and the manifest
  folders: Map<Text, FileId>,      // those that lead to an artifact, with "" for the cache itself
  listings: Map<Text, Set<Text>> = Map(),
}

// Fails if removing one of `names` would take another of them, or the manifest, unless they
// `may_overlap`, as artifacts that are never removed can.
pub fn index(cache: io.Folder, names: [Text], may_overlap: Bool = false) -> Index {
  var owners = Map<FileId, Text>()
  var files = Map<FileId, List<Text>>()
  for name in names + [copy manifest.file_name] {
    stat = cache.stat(name) else continue
    if stat.kind != :folder {
      files.get_or_insert(id_of(stat), []).push(name)
      continue
    }

    if owners.get(id_of(stat)) is some(other) and not may_overlap { fail overlap(other, name) }
    owners[id_of(stat)] = name
  }

  var folders = Map<Text, FileId>()
  for name in names + [copy manifest.file_name] {
    for above in paths.folders_above(name) + [""] {
      if folders.has(above) { continue }
      stat = cache.stat(above) else continue
      if owners.get(id_of(stat)) is some(outer) and not may_overlap { fail overlap(name, outer) }
      folders[above] = id_of(stat)
    }
  }

  groups = files.values().filter(alike => alike.size > 1)
  var found = Index { names: Set.of(names), owners, files, folders }
  if not may_overlap { found.refuse_unless_hard_links(cache, groups) }
  found
}

// Each of `groups` has several names for one file. Those can be removed one at a time if they're in
// different folders, or if their folder lists each of them.
fn Index.refuse_unless_hard_links(edit self, cache: io.Folder, groups: [List<Text>]) {
  for group in groups {
    for _, siblings in group.group_by(name => @folders.get(parent_of(name))) {
      if siblings.size == 1 { continue }
      var seen = Map<Text, Text>()
      for at, name in siblings {
        last = last_name(name)
        if seen.get(last) is some(other) { fail overlap(other, name) }
        seen[last] = name

        if not @is_listed(cache, name) {
          fail overlap(name, siblings[if at == 0 { 1 } else { 0 }])
        }
      }
    }
  }
}

// The artifact whose removal would take the name `path`, where `stat` was found. If that's another
// spelling of one of several hard links in a folder, there's no telling which, so it's all of them.
pub fn Index.artifacts_at(edit self, cache: io.Folder, path: Str, stat: io.Stat) -> List<Text> {
  if @names.has(path) { return [copy path] }
  if @owners.get(id_of(stat)) is some(owner) { return [owner] }

  alike = @files.get(id_of(stat)) else return []
  folder = cache.stat(parent_of(path)).map(parent => id_of(parent))
  siblings = alike.filter(name => @names.has(name) and @folders.get(parent_of(name)) == folder)
  siblings.filter(name => {
    last_name(name) == last_name(path) or not @is_listed(cache, name) or not @is_listed(cache, path)
  })
}

// The artifacts that `path` is inside, by name.
pub fn Index.artifacts_around(self, path: Str) -> List<Text> {
  if @names.is_empty() { return [] }  // That's usual, and a deep path has many folders above it.
  paths.folders_above(path).filter(above => @names.has(above))
}

// Whether its folder lists the last name of `path` just as it's spelled.
fn Index.is_listed(edit self, cache: io.Folder, path: Str) -> Bool {
  parent = parent_of(path)
  if not @listings.has(parent) { @listings[parent] = Set.of(cache.list_names(parent)) }
  @listings[parent].has(last_name(path))
}

fn overlap(name: Str, other: Str) -> manifest.Invalid {
  manifest.Invalid { reason: "{json.quote(name)} and {json.quote(other)} overlap on this disk" }
}
