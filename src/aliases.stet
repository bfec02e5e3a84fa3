// Finds artifacts that overlap on the disk, though their names don't show it.
//
// On a disk that ignores case, as a Mac's does, a stale "Foo.o" and a kept "foo.o" are one file,
// and "tools/cc" is inside "Tools". Each disk has its own rules, so this compares files, not names.
import io
import json
import system
import ./manifest

// A file's device and inode.
type FileId = (Int, Int)

fn id_of(stat: io.Stat) -> FileId { (stat.device, stat.inode) }

// Fails if removing one of `names` would take another of them, or the manifest.
pub fn refuse(cache: io.Folder, names: [Text]) {
  var owners = Map<FileId, Text>()  // the artifacts that are folders
  var files = Map<FileId, List<Text>>()
  for name in names + [copy manifest.file_name] {
    stat = cache.stat(name) else continue
    if stat.kind != :folder {
      files.get_or_insert(id_of(stat), []).push(name)
      continue
    }

    if owners.get(id_of(stat)) is some(other) { fail overlap(other, name) }
    owners[id_of(stat)] = name
  }

  var folders = Map<Text, FileId>()  // those that lead to an artifact, with "" for the cache itself
  for name in names + [copy manifest.file_name] {
    for above in manifest.folders_above(name) + [""] {
      if folders.has(above) { continue }
      stat = cache.stat(above) else continue
      if owners.get(id_of(stat)) is some(outer) { fail overlap(name, outer) }
      folders[above] = id_of(stat)
    }
  }

  refuse_unless_hard_links(cache, files.values().filter(alike => alike.size > 1), folders)
}

// Each of `groups` has several names for one file. Those can be removed one at a time if they're in
// different folders, or if their folder lists each of them.
fn refuse_unless_hard_links(cache: io.Folder, groups: [List<Text>], folders: Map<Text, FileId>) {
  var listings = Map<Text, Set<Text>>()
  for group in groups {
    for _, siblings in group.group_by(name => folders.get(split(name).0)) {
      if siblings.size == 1 { continue }
      var seen = Map<Text, Text>()
      for at, name in siblings {
        (parent, written) = split(name)
        last = system.decode_file_name(system.raw_name_bytes(written))  // as a listing escapes it
        if seen.get(last) is some(other) { fail overlap(other, name) }
        seen[last] = name

        if not listings.has(parent) { listings[parent] = Set.of(cache.list_names(parent)) }
        if not listings[parent].has(last) {
          fail overlap(name, siblings[if at == 0 { 1 } else { 0 }])
        }
      }
    }
  }
}

// Returns "a/b" and "c" for "a/b/c".
fn split(name: Str) -> (Str, Str) {
  (parent, some(last)) = name.cut_last('/') else return ("", name)
  (parent, last)
}

fn overlap(name: Str, other: Str) -> manifest.Invalid {
  manifest.Invalid { reason: "{json.quote(name)} and {json.quote(other)} overlap on this disk" }
}
