import file_details
import io
import system { FakeDisk }
import unix { FileControl, FileInfo }
import ./cache { Cache }
import ./deletion { Report }
import ./editor { Editor }
import ./fixtures {
  AgreeableUser, Sample, folders_in_cache, list_artifacts, make_link, manifest_of,
}
import ./session

with Editor = AgreeableUser {}, Fs, Disk, FileInfo, FileControl = FakeDisk.new()

// Makes these files, and the folders above them. A name that ends with "/" is an empty folder.
fn make(names: [Text]) {
  cache = io.Folder.open_or_create("cache")
  for name in names {
    for above in manifest.folders_above(name) { cache.make_folders(above) }
    if not name.ends_with("/") { cache.save(name, "x") }
  }
}

fn prune() -> Report {
  report = session.run(Cache("cache"), 30, prune: true)
  expect report.failure is none
  report
}

// Accepts the proposal, and returns how many folders went, which is as many as it said.
fn prune_as_proposed() -> Size {
  count = prune().pruned
  expect Editor.open.calls[0].args.text.contains("\n# Empty folders to remove: {count}.\n\n")
  count
}

test "whatever is left in a folder keeps it" {
  make(["a/old", "a/new", "b/old", "b/.lock", "c/old", "c/empty/", "d/old", "e/f/old", "g/"])
  make_link("d/dangling", "nowhere")
  list_artifacts(recent: ["a/new"], stale: ["a/old", "b/old", "c/old", "d/old", "e/f/old"])

  expect prune_as_proposed() == 2
  expect folders_in_cache() == ["a", "b", "c", "c/empty", "d", "g"]
}

test "above a missing artifact, an empty folder goes and a file doesn't" {
  make(["gone/", "file"])
  list_artifacts(recent: ["gone/kept"], stale: ["gone/deep/m.o", "file/m.o"])
  expect prune_as_proposed() == 1 and folders_in_cache() == [] and io.exists("cache/file")
}

test "a folder that a kept link ends at or passes through stays" {
  make(["obj/3f/aa/a.o", "obj/7c/c.o", "lib"])
  make_link("latest", "obj/3f")
  (target, left): (Text, List<Text>) = each(
    ("../obj/3f/aa", ["obj", "obj/3f", "obj/3f/aa"]),
    ("../obj/3f", ["obj", "obj/3f"]),
    ("../latest", ["obj", "obj/3f"]),
    ("/here/cache/obj/7c", ["obj", "obj/7c"]),
    ("../obj/7c/../../lib", ["obj", "obj/7c"]),
    ("../obj/7c/missing", ["obj", "obj/7c"]),
    ("../lib", []),
  )

  make_link("app/it", target)
  list_artifacts(recent: ["app"], stale: ["obj/3f/aa/a.o", "obj/7c/c.o"])
  expect prune_as_proposed() == 4 - left.size and folders_in_cache() == ["app"] + left
}

test "a link that's deleted or unlisted keeps no folder" {
  make(["obj/a.o"])
  for name in ["stale", "unlisted"] { make_link(name, "obj") }
  list_artifacts(recent: [], stale: ["obj/a.o", "stale"])
  expect prune_as_proposed() == 1 and folders_in_cache() == []
}

test "on a disk that ignores case, a folder is the same one by any spelling" {
  Fs.ignores_case = true
  make(["obj/x/a.o", "obj/x/b.o", "obj/y/c.o", "tools/cc"])
  make_link("app", "TOOLS")
  list_artifacts(recent: ["app"], stale: ["Obj/x/A.o", "obj/X/b.o", "OBJ/y/c.o", "Tools/cc"])
  expect prune_as_proposed() == 3 and folders_in_cache() == ["tools"]
}

// A user who saves `plan`, and during whose edit a build replaces the manifest.
type SlowUser { manifest: Text, plan: Text }

SlowUser is Editor {
  fn open(edit self, _text: Str) -> Editor.open {
    Fs.write_file("cache/manifest.json", @manifest)
    :closed(@plan)
  }
}

test "the empty folders of a kept artifact stay, though a deleted one was listed inside it" {
  make(["box/tools/bin/"])
  list_artifacts(recent: [], stale: ["box/tools/bin/cc"])
  manifest = manifest_of([Sample { name: each("box", "box/tools", "box/tools/bin") }])
  report = with Editor = SlowUser { manifest, plan: "delete box/tools/bin/cc\n" } { prune() }
  expect report.pruned == 0 and folders_in_cache() == ["box", "box/tools", "box/tools/bin"]
}

test "a kept artifact that the manifest drops still keeps the folder that it links to" {
  make(["obj/a.o"])
  make_link("app", "obj")
  list_artifacts(recent: ["app"], stale: ["obj/a.o"])
  manifest = manifest_of([Sample { name: "obj/a.o" }])
  report = with Editor = SlowUser { manifest, plan: "keep app\ndelete obj/a.o\n" } { prune() }
  expect report.removed == ["obj/a.o"] and folders_in_cache() == ["obj"]
}

test "no folder goes if a removal fails" {
  make(["a/old", "b/old", "c/old"])
  list_artifacts(recent: [], stale: ["a/old", "b/old", "c/old"])
  file_details.chmod("cache/b", 0o555)
  report = session.run(Cache("cache"), 30, prune: true)

  expect report.removed.size == 1 and report.failure is some(io.Error { reason: :denied, .. })
  expect report.pruned == 0 and folders_in_cache() == ["a", "b", "c"]
}

test "a folder that can't be removed holds up no other" {
  make(["a/deep/old", "b/old"])
  list_artifacts(recent: [], stale: ["a/deep/old", "b/old"])
  FileControl.remove_folder_in.answer_next(:failed(each(:denied, :busy, :read_only, :other)))
  expect prune().pruned == 1 and folders_in_cache() == ["a", "a/deep"]
}

test "a folder that can't be listed isn't counted, and doesn't stop the run" {
  make(["a/deep/old", "b/old", "c/"])
  list_artifacts(recent: [], stale: ["a/deep/old", "b/old", "c/missing"])
  for name in ["a", "c"] { file_details.chmod("cache/{name}", 0o300) }

  // The count is of a/deep and b. But a/deep can't be removed from a, and c turns out to be empty.
  expect prune().pruned == 2 and io.list_names("cache") == ["a", "manifest.json"]
  expect Editor.open.calls[0].args.text.contains("\n# Empty folders to remove: 2.\n")
}
