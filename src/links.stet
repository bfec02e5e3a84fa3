// Follows a cache's symbolic links as the system would, to find what they need.
//
// It goes one name at a time, and reads each link itself, so the disk is never asked to follow one.
import file_details
import io
import system
import ./aliases { FileId }
import ./paths { names_in }

// What an artifact's links pass through or end at.
pub data Links {
  artifacts: Map<Text, Text> = Map(),  // each other artifact, with the path of one of those links
  folders: Map<Text, FileId> = Map(),  // each folder, by its path as a link spells it
}

// Linux takes a path that leads through more links than this for a loop. Other systems allow fewer.
const max_links = 40

// What's at a path in the cache.
data Found { kind: Kind, artifacts: List<Text> }
type Kind = folder(FileId) | link(target: Text) | file

type Follower {
  cache: read io.Folder,
  tops: List<List<Text>>,  // the absolute paths of the cache, as their names
  listed: aliases.Index,
  dropped: aliases.Index,  // those that the manifest has dropped, which may overlap any other
  seen: Map<Text, Found?> = Map(),
}

// `link_paths` has the paths of each artifact's links, in the cache that was opened as `typed`.
pub fn follow(
  cache: io.Folder,
  typed: Path,
  take listed: aliases.Index,
  take dropped: aliases.Index,
  link_paths: Map<Text, List<Text>>,
) -> Map<Text, Links> {
  if link_paths.is_empty() { return Map() }

  var follower = Follower { cache, tops: tops_of(typed), listed, dropped }
  Map.of(
    link_paths.keys(),
    artifact => (artifact, follower.links_of(artifact, link_paths[artifact])),
  )
}

// The cache's real path, and the path as it was typed, after the working folder if it's relative.
fn tops_of(typed: Path) -> List<List<Text>> {
  real = names_in(io.real_path(typed))
  names = names_in(typed.display())
  if typed.display().starts_with("/") { return [real, names] }

  // A real path has no link in it, so a ".." that follows one just drops its last name. The root is
  // its own parent.
  working = names_in(io.real_path("."))
  ups = names.find_where(name => name != "..") else names.size
  [real, working + names, working[..max(working.size - ups, 0)] + names[ups..]]
}

fn Follower.links_of(edit self, artifact: Str, link_paths: [Text]) -> Links {
  var links = Links {}
  for path in link_paths {
    for needed in @route(path, edit links.folders) {
      if needed != artifact and not links.artifacts.has(needed) { links.artifacts[needed] = path }
    }
  }

  links
}

// The artifacts that the link at `path` passes through or ends at. Each folder that it enters is
// added to `folders`.
fn Follower.route(edit self, path: Str, edit folders: Map<Text, FileId>) -> List<Text> {
  var reached = names_in(path)  // the way from the top of the cache, with no link or ".." in it
  var ahead = reached.split_off(reached.size - 1)  // the names that are left, with the next last
  var passed = List<Text>(), links_followed = 0
  while ahead.pop() is some(name) {
    if name == ".." {
      if reached.pop() is none { break }  // It has left the cache.
      continue
    }

    reached.push(name)
    here = reached.join("/")
    found = @look_up(here) else break
    passed.extend(found.artifacts)
    match found.kind {
      :folder(id) => folders[here] = id
      :file => break
      :link(_) if links_followed == max_links => break
      :link(target) => {
        links_followed += 1
        _ = reached.pop()
        if target.starts_with("/") {
          reached.clear()
          ahead.append((@below_top(target) else break).reversed())
        } else {
          ahead.append(names_in(target).reversed())
        }
      }
    }
  }

  passed
}

// The rest of an absolute target, if it begins with one of the cache's own paths.
fn Follower.below_top(self, target: Str) -> List<Text>? {
  names = names_in(target)
  top = try @tops.first_where(top => names.starts_with(top))
  copy names[top.size..]
}

fn Follower.look_up(edit self, path: Str) -> Found? {
  if not @seen.has(path) {
    found = @read(path)
    @seen[path] = found
  }

  @seen[path]
}

// Returns none where the system would find nothing: the name is missing, is too long to be one, or
// is in a folder that this user may not enter.
fn Follower.read(edit self, path: Str) -> Found? {
  stat = try (@cache.stat(path) catch io.Error { reason: :invalid | :denied, .. } { none })
  kind: Kind = match stat.kind {
    :folder => :folder(aliases.id_of(stat))
    :link => :link(try read_target(@cache, path))
    else => :file
  }

  // A link that starts inside a dropped artifact can reach all of it without passing its top.
  dropped = @dropped.artifacts_at(@cache, path, stat) + @dropped.artifacts_around(path)
  Found { kind, artifacts: @listed.artifacts_at(@cache, path, stat) + dropped }
}

fn read_target(cache: io.Folder, path: Str) -> Text? {
  target = file_details.link_target_in(cache, path) catch io.Error { reason: :missing, .. } {
    return none
  }

  system.decode_file_name(target)
}
