import file_details
import io
import system { FakeDisk }
import unix { FileControl, FileInfo }
import ./cache { Cache }
import ./deletion { Report }
import ./editor { Editor }
import ./fixtures {
  AgreeableUser, Sample, SlowUser, folders_in_cache, list_artifacts, make_files, make_link,
  with_pruning,
}
import ./paths
import ./session

with Editor = AgreeableUser {}, Fs, Disk, FileInfo, FileControl = FakeDisk.new()

fn prune() -> Report {
  report = session.run(Cache("cache"), with_pruning)
  expect report.failure is none
  report
}

// Accepts the proposal, and returns how many folders went, which is as many as it said.
fn prune_as_proposed() -> Size {
  count = prune().pruned
  expect Editor.open.calls[0].args.text.contains("\n# Empty folders to remove: {count}.\n\n")
  count
}

test "whatever is left in a folder keeps it" {
  make_files(["a/old", "a/new", "b/old", "b/.lock", "c/old", "c/empty/", "d/old", "e/f/old", "g/"])
  make_link("d/dangling", "nowhere")
  list_artifacts(recent: ["a/new"], stale: ["a/old", "b/old", "c/old", "d/old", "e/f/old"])

  expect prune_as_proposed() == 2
  expect folders_in_cache() == ["a", "b", "c", "c/empty", "d", "g"]
}

test "above a missing artifact, an empty folder goes and a file doesn't" {
  make_files(["gone/", "file"])
  list_artifacts(recent: ["gone/kept"], stale: ["gone/deep/m.o", "file/m.o"])
  expect prune_as_proposed() == 1 and folders_in_cache() == [] and io.exists("cache/file")
}

test "a folder that a kept link ends at or passes through stays" {
  make_files(["obj/3f/aa/a.o", "obj/7c/c.o", "lib"])
  make_link("latest", "obj/3f")
  (target, left): (Text, List<Text>) = each(
    ("../obj/3f/aa", ["obj", "obj/3f", "obj/3f/aa"]),
    ("../obj/3f", ["obj", "obj/3f"]),
    ("../latest", ["obj", "obj/3f"]),
    ("/here/cache/obj/7c", ["obj", "obj/7c"]),
    ("../obj/7c/../../lib", ["obj", "obj/7c"]),
    ("../obj/7c/missing", ["obj", "obj/7c"]),
    ("../lib", []),
  )

  make_link("app/it", target)
  list_artifacts(recent: ["app"], stale: ["obj/3f/aa/a.o", "obj/7c/c.o"])
  expect prune_as_proposed() == 4 - left.size and folders_in_cache() == ["app"] + left
}

test "a link that's deleted or unlisted keeps no folder" {
  make_files(["obj/a.o"])
  for name in ["stale", "unlisted"] { make_link(name, "obj") }
  list_artifacts(recent: [], stale: ["obj/a.o", "stale"])
  expect prune_as_proposed() == 1 and folders_in_cache() == []
}

test "on a disk that ignores case, a folder is the same one by any spelling" {
  Fs.ignores_case = true
  make_files(["obj/x/a.o", "obj/x/b.o", "obj/y/c.o", "tools/cc"])
  make_link("app", "TOOLS")
  list_artifacts(recent: ["app"], stale: ["Obj/x/A.o", "obj/X/b.o", "OBJ/y/c.o", "Tools/cc"])
  expect prune_as_proposed() == 3 and folders_in_cache() == ["tools"]
}

test "the empty folders of a kept artifact stay, though a deleted one was listed inside it" {
  make_files(["box/tools/bin/"])
  list_artifacts(recent: [], stale: ["box/tools/bin/cc"])
  listed = [Sample { name: each("box", "box/tools", "box/tools/bin") }]
  report = with Editor = SlowUser { listed, plan: "delete box/tools/bin/cc\n" } { prune() }
  expect report.pruned == 0 and folders_in_cache() == ["box", "box/tools", "box/tools/bin"]
}

test "a kept artifact that the manifest drops still keeps the folder that it links to" {
  make_files(["obj/a.o"])
  make_link("app", "obj")
  list_artifacts(recent: ["app"], stale: ["obj/a.o"])
  listed = [Sample { name: "obj/a.o" }]
  report = with Editor = SlowUser { listed, plan: "keep app\ndelete obj/a.o\n" } { prune() }
  expect report.removed == ["obj/a.o"] and folders_in_cache() == ["obj"]
}

test "no folder goes if a removal fails" {
  make_files(["a/old", "b/old", "c/old"])
  list_artifacts(recent: [], stale: ["a/old", "b/old", "c/old"])
  file_details.chmod("cache/b", 0o555)
  report = session.run(Cache("cache"), with_pruning)

  expect report.removed.size == 1 and report.failure is some(io.Error { reason: :denied, .. })
  expect report.pruned == 0 and folders_in_cache() == ["a", "b", "c"]
}

test "a folder that can't be removed holds up no other" {
  make_files(["a/deep/old", "b/old"])
  list_artifacts(recent: [], stale: ["a/deep/old", "b/old"])
  FileControl.remove_folder_in.answer_next(:failed(each(:denied, :busy, :read_only, :other)))
  expect prune().pruned == 1 and folders_in_cache() == ["a", "a/deep"]
}

test "a folder that can't be listed isn't counted, and doesn't stop the run" {
  make_files(["a/deep/old", "b/old", "c/"])
  list_artifacts(recent: [], stale: ["a/deep/old", "b/old", "c/missing"])
  for name in ["a", "c"] { file_details.chmod("cache/{name}", 0o300) }

  // The count is of a/deep and b. But a/deep can't be removed from a, and c turns out to be empty.
  expect prune().pruned == 2 and io.list_names("cache") == ["a", "manifest.json"]
  expect Editor.open.calls[0].args.text.contains("\n# Empty folders to remove: 2.\n")
}

type Intrusion = fills_it | replaces_it_with_a_file | replaces_it_with_a_link | removes_it

// A build that takes no lock, and gets to the folder "obj/aa" just before sweep's call to remove
// it.
type BuildDuringPruning { intrusion: Intrusion }

BuildDuringPruning is FileControl {
  forward reopen,
    check_write_access_in,
    open_append,
    append,
    set_crash_log,
    set_crash_file,
    make_pipe_in,
    remove_in,
    rename_new_in,
    swap_in,
    link_in,
    symlink_in,
    any_link_in,
    chmod_in,
    chown_in,
    set_times_in,
    flock,
    sync_filesystem,
    send_to_drive,
    set_attribute,
    clone_file

  fn remove_folder_in(self, folder: system.OpenFile, name: [u8]) -> FileControl.remove_folder_in {
    if name != "aa".bytes { return FileControl.remove_folder_in(folder, name) }

    if @intrusion != :fills_it { expect FileControl.remove_folder_in(folder, name) == :done }
    match @intrusion {
      :fills_it => Fs.write_file("cache/obj/aa/new", "x")
      :replaces_it_with_a_file => Fs.write_file("cache/obj/aa", "x")
      :replaces_it_with_a_link => expect FileControl.any_link_in("../empty", folder, name) == :done
      :removes_it => {}
    }

    FileControl.remove_folder_in(folder, name)
  }
}

test "what a build puts in a folder or in its place at the last moment stays" {
  make_files(["obj/aa/old", "empty/"])
  list_artifacts(recent: [], stale: ["obj/aa/old"])
  intrusion = each(Intrusion.all)
  report = with FileControl = BuildDuringPruning { intrusion } { prune() }

  expect io.exists("cache/obj/aa") == (intrusion != :removes_it) and io.exists("cache/empty")
  expect io.exists("cache/obj/aa/new") == (intrusion == :fills_it)
  expect report.pruned == if intrusion == :removes_it { 1 } else { 0 }
}

// What a generated cache has at each of `places`, none of which is inside another.
type Content =
  | nothing
  | stale_file
  | stale_folder
  | stale_but_missing
  | missing_with_its_folder
  | kept_file
  | kept_folder
  | unlisted_file
  | unlisted_folder

const places: List<Text> = ["a/b/c/1", "a/b/c/2", "a/b/d/3", "a/b/4", "a/e/5", "f/g/6", "7"]

// Where the kept artifact "link" leads, if there is one.
const targets: List<Text> = ["a", "a/b/c", "a/b/d/..", "a/e/../../f/g", "f/g/../../7", "a/b/c/1"]
type TargetIndex = Int where 0 <= it < targets.size

fn make_generated(contents: [Content; 7], target: TargetIndex?) {
  var recent: List<Text> = ["link"], stale = List<Text>()
  for at, name in places {
    match contents[at] {
      :stale_file | :kept_file | :unlisted_file => make_files([name])
      :stale_folder | :kept_folder | :unlisted_folder => make_files(["{name}/"])
      :stale_but_missing => make_files(paths.folders_above(name).map(above => "{above}/"))
      :nothing | :missing_with_its_folder => {}
    }

    match contents[at] {
      :stale_file | :stale_folder | :stale_but_missing | :missing_with_its_folder =>
        stale.push(name)
      :kept_file | :kept_folder => recent.push(name)
      :nothing | :unlisted_file | :unlisted_folder => {}
    }
  }

  if target is some(index) { make_link("link", targets[index]) }
  list_artifacts(recent, stale)
}

fn all_paths() -> List<Text> {
  io.Folder.open_to_read("cache").walk("", _ => true).map(entry => entry.name).sorted()
}

// The paths that the system looks up for a target with no link on its way, until one is missing.
fn looked_up(target: Str, paths: [Text]) -> List<Text> {
  var reached = List<Str>(), passed = List<Text>()
  for name in target.split('/') {
    if name == ".." {
      _ = reached.pop()
      continue
    }

    reached.push(name)
    if not paths.has(reached.join("/")) { break }
    passed.push(reached.join("/"))
  }

  passed
}

test "pruning and its count match a simple model" (contents: [Content; 7], target: TargetIndex?) {
  make_generated(contents, target)
  (before, folders, destination) = (all_paths(), folders_in_cache(), io.stat("cache/link")?.inode)
  linked = if target is some(index) { looked_up(targets[index], before) } else { [] }
  count = prune_as_proposed()

  shown = Editor.open.calls[0].args.text
  deleted = places.filter(name => shown.contains("\ndelete {name} "))
  var left = before.filter(path => not deleted.has(path)), emptied = 0
  while left.find_where(path => {
    folders.has(path)
      and not linked.has(path)
      and deleted.any(name => name.starts_with("{path}/"))
      and not left.any(other => other.starts_with("{path}/"))
  }) is some(at) {
    _ = left.remove(at)
    emptied += 1
  }

  expect all_paths() == left and count == emptied
  expect io.stat("cache/link")?.inode == destination
}
