// Paths as text, with "/" between their names. Nothing here looks at the disk.
import system

// A plain path can't leave the cache, and is the only way to spell its file.
pub fn is_plain_path(name: Str) -> Bool {
  not name.has('\0') and name.split('/').all(part => part is not "" | "." | "..")
}

// Returns "a" and "a/b" for "a/b/c".
pub fn folders_above(name: Str) -> List<Text> {
  claim every outer: Text {
    if name.bytes.starts_with(outer.bytes + "/") { result.has(outer) }
  }

  claim every outer in result { name.bytes.starts_with(outer.bytes + "/") }
  claim every at in 0..result.size {
    every later in at + 1..result.size { result[at].size < result[later].size }
  }

  var folders = List<Text>()
  for at, byte in name.bytes {
    if byte == '/' { folders.push(name[..at]) }
  }

  folders
}

// Returns "a/b" for "a/b/c", and "" for "a".
pub fn parent_of(path: Str) -> Str {
  (parent, some(_)) = path.cut_last('/') else return ""
  parent
}

// Returns "c" for "a/b/c", escaped as it would be in a listing of its folder.
pub fn last_name(path: Str) -> Text {
  system.decode_file_name(system.raw_name_bytes(path.cut_last('/').1 else path))
}

// The path of what's at `below` in `top`, which is `top` itself if that's "".
pub fn join(top: Str, below: Str) -> Text {
  if below == "" { copy top } else { "{top}/{below}" }
}

// Returns "a", ".." and "b" for "/a/./..//b/".
pub fn names_in(path: Str) -> List<Text> {
  path.split('/').filter(name => name is not "" | ".").map(name => copy name)
}

// `path` is the artifact, or is inside it.
pub spec fn is_within(path: [u8], artifact: [u8]) -> Bool {
  path == artifact or path.starts_with(artifact + "/")
}
