// Scans a cache: what its manifest records, beside what's really on the disk.
import file_changes { Snapshot }
import io
import xxh
import ./aliases { FileId }
import ./links { Links }
import ./manifest
import ./paths
import ./permissions

// What a scan found of an artifact. A dropped one was listed earlier in the edit and no longer is,
// but its files are still there. One whose files aren't is missing, whether or not it's listed.
pub type State =
  | present(fingerprint: u64)  // which changes when anything in it does
  | missing
  | dropped

pub data Artifact {
  state: State,
  size: Size,  // what deleting it frees: its size on the disk if it's present, and otherwise 0
  recorded_size: Size,
  last_used: Moment,
  inputs: List<Text>,
  links: Links = Links {},
}

pub type Artifacts = Map<Text, Artifact>

// The artifacts that it needs directly.
pub fn Artifact.needs(self) -> List<Text> { @inputs + @links.artifacts.keys() }

// They differ at most in where their links lead, which a change elsewhere in the cache can alter.
pub spec fn is_unchanged(earlier: Artifact?, artifact: Artifact) -> Bool {
  earlier is some(was) and Artifact { ..was, links: artifact.links } == artifact
}

pub data Scan {
  artifacts: Artifacts,
  source: List<u8>,  // the manifest as it was read
}

// The artifacts on the disk that have been added, used or rebuilt since an earlier scan, or are
// among those that had `already` changed by then.
pub fn Scan.changed_since(self, earlier: Artifacts, already: Set<Text>) -> Set<Text> {
  claim every name: Text {
    result.has(name)
      == (@artifacts.get(name) is some(artifact)
        and artifact.state is :present(_)
        and (already.has(name) or not is_unchanged(earlier.get(name), artifact)))
  }

  var changed = Set<Text>()
  for name, artifact in @artifacts {
    if artifact.state is not :present(_) { continue }
    expected = earlier.get(name).map(was => Artifact { ..was, links: artifact.links })
    if already.has(name) or expected != artifact { changed.add(name) }
  }

  changed
}

// Whichever folder is at `path` when it's locked.
pub type Cache { path: Path }

pub fn Cache.new(path: Path) -> Cache { Cache { path } }

// A cache whose lock is held, until this is dropped. Nothing can be scanned or changed without one.
// Artifacts are only reached through `folder`, which follows no link.
pub type Locked {
  cache: read Cache,
  folder: io.Folder,
  lock: io.Lock,
  manifest_stat: io.Stat?,  // as it was when the lock was taken, and so before any scan
}

pub fn Cache.lock(self) -> Locked {
  claim if succeeds {
    any io.Folder.lock returned held { identical(result.lock, held) }
  }

  claim if succeeds {
    (any io.Folder.open_to_edit returned opened { identical(result.folder, opened) })
      and last io.Folder.stat(_, name) returned stat
      and name == manifest.file_name
      and stat == result.manifest_stat
  }

  folder = io.Folder.open_to_edit(@path)
  lock = wait_for_lock(folder)
  Locked { cache: self, folder, lock, manifest_stat: folder.stat(manifest.file_name) }
}

// The library tries for the lock now and then, and has no way to join the system's queue for it. So
// builds that do queue can keep this waiting for as long as they keep coming.
fn wait_for_lock(folder: io.Folder) -> io.Lock {
  folder.lock(wait: 10s) catch io.Error { reason: :busy, .. } {
    io.print_error(long_wait_message)

    // If this had no end, the library would add advice of its own, which doesn't fit.
    folder.lock(wait: 24h * 365 * 100)
  }
}

const long_wait_message =
  "sweep: still waiting, because a build or another run holds the cache's lock. "
    + "Builds that queue for it go first, so pause them until sweep has had its turn. "
    + "Or press Ctrl-C to give up, which deletes nothing and discards any edits."

// The path of each symbolic link, by the artifact that holds it.
type LinkPaths = Map<Text, List<Text>>

// `earlier` are the artifacts of an earlier scan, which the user may be keeping, listed or not.
pub fn Locked.scan(self, earlier: Artifacts = Map()) -> Scan {
  // The manifest is read anew by each scan.
  claim if succeeds {
    last io.Folder.read(_, name, _) returned bytes
      and name == manifest.file_name
      and bytes == result.source
  }

  // It has the manifest's entries, each with all of its inputs. Its only others are the earlier
  // ones, and none of those counts as present.
  claim if succeeds {
    last manifest.parse(parsed) returned entries
      and parsed == result.source
      and (every name, entry in entries { records(result.artifacts.get(name), entry) })
      and (every name: Text {
        result.artifacts.has(name) == (entries.has(name) or earlier.has(name))
      })
      and every name, artifact in result.artifacts {
        entries.has(name) or artifact.state is not :present(_)
      }
  }

  // Its links are followed anew too, and none that's found is left out.
  claim if succeeds {
    last links.follow returned followed and has_links(result.artifacts, followed)
  }

  source = @folder.read(manifest.file_name)
  entries = manifest.parse(source)
  var link_paths = LinkPaths()
  var artifacts = @measure_listed(entries, edit link_paths)
  dropped = @carry_over(edit artifacts, earlier, edit link_paths)
  set_links(edit artifacts, @follow_links(entries.keys(), dropped, link_paths))
  Scan { artifacts, source }
}

fn Locked.measure_listed(
  self,
  entries: Map<Text, manifest.Entry>,
  edit link_paths: LinkPaths,
) -> Artifacts {
  claim if succeeds {
    (every name, _ in result { entries.has(name) })
      and every name, entry in entries { records(result.get(name), entry) }
  }

  var artifacts = Artifacts(), total: Size = 0
  for name, entry in entries {
    invariant every done, listed in entries {
      _rest.has(done) or records(artifacts.get(done), listed)
    }

    files = @tree(name)
    artifact = @measure(entry, files)
    add_link_paths(edit link_paths, name, files)

    // Sparse files can be of any size. This check keeps every later sum of sizes in range.
    total = Size.of(total + artifact.size) else fail @folder.error(name, :too_large)
    artifacts[name] = artifact
  }

  artifacts
}

// Adds the `earlier` artifacts that are no longer listed, as dropped or missing, and returns the
// names of the dropped ones. The plan still has lines for them all, which aren't the user's
// mistake.
fn Locked.carry_over(
  self,
  edit artifacts: Artifacts,
  earlier: Artifacts,
  edit link_paths: LinkPaths,
) -> List<Text> {
  claim every name, artifact in old artifacts { identical(artifacts.get(name), some(artifact)) }
  claim every name, artifact in artifacts {
    (old artifacts).has(name) or artifact.state is not :present(_)
  }

  claim if succeeds {
    every name: Text {
      artifacts.has(name) == ((old artifacts).has(name) or earlier.has(name))
    }
  }

  overlaps = overlaps_of(earlier.keys().filter(name => not artifacts.has(name)), artifacts)
  var dropped = List<Text>()
  for name, artifact in earlier {
    if artifacts.has(name) { continue }
    files = @tree(name) catch io.Error { reason: :link, .. } { [] }
    add_link_paths(edit link_paths, name, files)
    state: State = if files.is_empty() { :missing } else { :dropped }
    if state == :dropped { dropped.push(name) }

    // Its files may now be another artifact's, which can't go while this one is kept.
    inputs = Set.of(artifact.inputs + (overlaps.get(name) else [])).keys()
    artifacts[name] = Artifact { ..artifact, state, size: 0, inputs, links: Links {} }
  }

  dropped
}

// For each of `names`, the listed artifacts that it's inside, or that are inside it.
fn overlaps_of(names: [Text], listed: Artifacts) -> Map<Text, List<Text>> {
  if names.is_empty() { return Map() }  // That's usual, and saves going through all that's listed.
  var overlaps =
    Map.of(names, name => (name, paths.folders_above(name).filter(outer => listed.has(outer))))

  for name, _ in listed {
    for outer in paths.folders_above(name) {
      if edit overlaps.get(outer) is some(inside) { inside.push(name) }
    }
  }

  overlaps
}

// Fails if listed artifacts overlap on the disk. Dropped ones may, since they're never removed.
fn Locked.follow_links(
  self,
  listed: [Text],
  dropped: [Text],
  link_paths: LinkPaths,
) -> Map<Text, Links> {
  dropped_index = aliases.index(@folder, dropped)
  var listed_index = aliases.index(@folder, listed)
  listed_index.refuse_overlaps(@folder)
  links.follow(@folder, @cache.path, listed_index, dropped_index, link_paths)
}

fn set_links(edit artifacts: Artifacts, followed: Map<Text, Links>) {
  claim has_links(artifacts, followed)
  claim every name: Text { artifacts.has(name) == (old artifacts).has(name) }
  claim every name, artifact in artifacts { is_unchanged((old artifacts).get(name), artifact) }

  for name, needed in followed {
    invariant every done, linked in followed {
      _rest.has(done) or identical(artifacts.get(done)?.links, some(linked))
    }

    artifacts[name].links = needed
  }
}

fn add_link_paths(edit link_paths: LinkPaths, artifact: Str, files: [io.Entry]) {
  for file in files {
    if file.stat.kind == :link {
      link_paths.get_or_insert(artifact, []).push(paths.join(artifact, file.name))
    }
  }
}

pub spec fn records(found: Artifact?, entry: manifest.Entry) -> Bool {
  found is some(artifact)
    and artifact.inputs == entry.inputs
    and artifact.last_used == entry.last_used
    and artifact.state != :dropped
}

pub spec fn has_links(artifacts: Artifacts, followed: Map<Text, Links>) -> Bool {
  every name, needed in followed { identical(artifacts.get(name)?.links, some(needed)) }
}

// Fails if the manifest has been written since the lock was taken, by a build that doesn't take it.
pub fn Locked.check_manifest(self) {
  claim if succeeds { last io.stat returned now and now == @manifest_stat }

  if io.stat("{@cache.path}/{manifest.file_name}") != @manifest_stat {
    fail @folder.error(manifest.file_name, :changed)
  }
}

// A removal failed after it had begun.
pub data PartlyRemoved { cause: io.Error }

// Removes an artifact, unless it or the manifest has changed since it was `scanned`.
pub fn Locked.remove(self, name: Str, scanned: Artifact) {
  claim before io.Folder.remove(_, removed, _) {
    removed == name and @has_passed_last_checks(name, scanned)
  }

  claim before io.Folder.remove_tree(_, removed, _) {
    removed == name and @has_passed_last_checks(name, scanned) and is_just_not_empty()
  }

  claim before permissions.make_writable(_, path) {
    paths.is_within(path, name) and @has_passed_last_checks(name, scanned) and is_just_not_empty()
  }

  claim succeeds == (io.Folder.remove returned _ or io.Folder.remove_tree returned _)
  claim if fails io.Error { .. } {
    permissions.make_writable never called and io.Folder.remove_tree never called
  }

  files = @tree(name)
  if state_of(files) != scanned.state { fail @folder.error(name, :changed) }
  @check_manifest()

  // The system decides whether this user may remove a folder before it looks inside. So one that
  // can't go is refused here, while it's still whole. `forget` syncs all the removals at once.
  @folder.remove(name, durable: false) catch io.Error { reason: :not_empty, .. } {
    @remove_full_folder(name, files) catch cause { fail PartlyRemoved { cause } }
  }
}

fn Locked.remove_full_folder(self, name: Str, files: [io.Entry]) {
  for file in files {
    if file.stat.kind == :folder {
      permissions.make_writable(@folder, paths.join(name, file.name))
    }
  }

  @folder.remove_tree(name, durable: false)
}

// The system has been asked to remove the artifact, and only objected that it isn't empty.
spec fn is_just_not_empty() -> Bool { io.Folder.remove failed io.Error { reason: :not_empty, .. } }

// The manifest is checked last, since walking a folder can take a while.
spec fn Locked.has_passed_last_checks(self, name: Str, scanned: Artifact) -> Bool {
  last Locked.tree(_, walked) returned files
    and walked == name
    and last state_of(hashed) returned state
    and hashed == files
    and state == scanned.state
    and (after Locked.tree returned _ { Locked.check_manifest returned _ })
    and last io.stat returned now
    and now == @manifest_stat
}

// Takes the entries for `names` out of the manifest, unless it has changed since `source` was read.
pub fn Locked.forget(self, source: [u8], names: Set<Text>) {
  claim never uses files except [file_changes.sync_reachable, Snapshot.replace_if_unchanged]
  claim before Snapshot.replace_if_unchanged(seen, _, saved, _) {
    seen.bytes is some(expected)
      and expected == source
      and last manifest.without(original, forgotten) returned text
      and original == source
      and forgotten == names
      and saved == text
  }

  claim if succeeds { names.is_empty() or Snapshot.replace_if_unchanged returned _ }

  if names.is_empty() { return }

  // Without this, a power cut could bring back files that the manifest no longer lists.
  @sync_parents(names.keys())

  Snapshot { bytes: copy source }.replace_if_unchanged(
    "{@cache.path}/{manifest.file_name}",
    manifest.without(source, names),
  )
}

// Makes the removal of `names` durable.
pub fn Locked.sync_parents(self, names: [Text]) {
  parents = Set.of(names.map(name => copy paths.parent_of(name)))
  file_changes.sync_reachable(@folder, parents.keys())
}

// Returns none unless there's a folder at `path`.
pub fn Locked.folder_at(self, path: Str) -> FileId? {
  stat = try @folder.stat(path)
  if stat.kind == :folder { aliases.id_of(stat) } else { none }
}

pub fn Locked.count_entries(self, path: Str) -> Size { @folder.list_names(path).size }

// The system checks and removes in one step, so this can't take a file that has just been made.
pub fn Locked.remove_folder_if_empty(self, path: Str) -> Bool {
  @folder.remove_folder_if_empty(path, durable: false)
}

fn Locked.measure(self, entry: manifest.Entry, files: [io.Entry]) -> Artifact {
  bytes = files.filter(file => file.stat.kind != :folder).sum(file => i128(file.stat.size))
  Artifact {
    state: state_of(files),
    size: Size.of(bytes) else fail @folder.error(entry.name, :too_large),
    recorded_size: entry.size,
    last_used: entry.last_used,
    inputs: entry.inputs,
  }
}

// Describes what's at `name` and, if that's a folder, everything below it.
fn Locked.tree(self, name: Str) -> List<io.Entry> {
  stat = @folder.stat(name) else return []
  top = io.Entry { name: "", stat }
  if stat.kind == :folder { @folder.walk(name, _ => true) + [top] } else { [top] }
}

// The state of a listed artifact with this tree. Every file counts towards its fingerprint, and not
// just the latest, since archives and builds set dates of their own.
fn state_of(files: [io.Entry]) -> State {
  claim result != :dropped

  if files.is_empty() { return :missing }
  var hash = xxh.Xxh64.new()
  for file in files {
    hash.add("{file.name}\0{file.stat.size} {file.stat.modified} {file.stat.inode}\0")
  }

  :present(hash.digest())
}
