import file_details
import system { FakeDisk }
import ./fixtures { Sample, files_of }
import ./paths

with Fs, Disk, FileInfo, FileControl = FakeDisk.new()

fn scan() -> Artifacts { Cache("cache").lock().scan().artifacts }

test "sizes come from the disk" {
  Fs.files = files_of(["grown", "gone", "tools"].map(name => Sample { name, size: 9 }))
  Fs.files["cache/grown"] = "twelve bytes".bytes
  Fs.files.swap_remove("cache/gone")
  Fs.files.swap_remove("cache/tools")
  Fs.files["cache/tools/bin/cc"] = "123".bytes
  Fs.files["cache/tools/README"] = "45".bytes

  expect scan().map((_, found) => (found.size, found.recorded_size, found.state == :missing))
    == [(12, 9, false), (0, 9, true), (5, 9, false)]
}

test "a link is measured by itself, and never followed" {
  Fs.files = files_of([Sample { name: "real/a", size: 500 }])
  file_details.make_symlink("real", "cache/link")

  io.save("cache/manifest.json", fixtures.manifest_of([Sample { name: "link" }]))
  expect scan()["link"].size == "real".size

  io.save("cache/manifest.json", fixtures.manifest_of([Sample { name: "link/a" }]))
  expect scan() fails io.Error { reason: :link, .. }
}

test "names that differ in case are refused only where they overlap" {
  ignores_case = each(true, false)
  (stale, kept) = each(("Foo.o", "foo.o"), ("Tools", "tools/cc"))
  Fs.ignores_case = ignores_case
  folder = io.Folder.open_or_create("cache")
  for name in ["Tools", "tools"] { folder.make_folders(name) }
  for name in ["Foo.o", "foo.o", "tools/cc"] { folder.save(name, "x") }
  folder.save("manifest.json", fixtures.manifest_of([
    Sample { name: stale },
    Sample { name: kept },
  ]))

  if ignores_case { expect scan() fails manifest.Invalid { .. } } else { expect scan().size == 2 }
}

test "of several overlaps, the first to be found is named" {
  Fs.ignores_case = true
  fixtures.make_files(["a/bin/cc", "a/bin/ld", "b/cc", "f"])
  (names, pair): (List<Text>, Text) = each(
    (["a", "b", "B", "A"], `"b" and "B"`),
    (["f", "F", "a", "A/bin", "B", "b"], `"B" and "b"`),
    (["f", "F", "B", "a/bin/ld", "b/cc", "a/bin/cc", "A"], `"a/bin/ld" and "A"`),
    (["F", "f"], `"F" and "f"`),
  )

  fixtures.list_artifacts(recent: [], stale: names)
  expect scan() fails manifest.Invalid { reason: "{pair} overlap on this disk" }
}

test "a folder counts as changed when anything in it does, even at the same size" {
  Fs.files = files_of([Sample { name: "tools" }, Sample { name: "other" }])
  Fs.files.swap_remove("cache/tools")
  io.make_folders("cache/tools/bin")
  for name in ["bin/cc", "bin/ld", "README"] { Fs.files["cache/tools/{name}"] = "old".bytes }
  earlier = scan()

  Fs.time += 60_000_000_000
  match each("rebuild", "rename") {
    "rebuild" => io.save("cache/tools/bin/cc", "new")
    else => io.rename("cache/tools/README", "cache/tools/NEWS")
  }

  later = Scan { artifacts: scan(), source: [] }
  expect later.artifacts["tools"].size == earlier["tools"].size
  expect later.changed_since(earlier, already: Set()) == Set.of(["tools"])
}

test "an artifact hasn't changed just because its link now leads elsewhere" {
  Fs.files = files_of(["app", "gcc-11", "gcc-12"].map(name => Sample { name }))
  io.remove("cache/app")
  fixtures.make_link("app", "latest")
  fixtures.make_link("latest", "gcc-11")
  earlier = scan()

  io.remove("cache/latest")
  fixtures.make_link("latest", "gcc-12")
  later = Scan { artifacts: scan(), source: [] }
  expect earlier["app"].needs() == ["gcc-11"] and later.artifacts["app"].needs() == ["gcc-12"]
  expect later.changed_since(earlier, already: Set()).is_empty()
}

test "two spellings of U+FFFD in a name are one file, on any disk" {
  Fs.files = files_of([Sample { name: "a\u{fffd}" }])
  names = ["a\u{fffd}", "a\u{10feef}\u{10febf}\u{10febd}"]
  io.save("cache/manifest.json", fixtures.manifest_of(names.map(name => Sample { name })))
  expect scan() fails manifest.Invalid { .. }
}

test "hard links are separate artifacts, even if their names differ only in case" {
  Fs.files = files_of([Sample { name: "foo.o" }, Sample { name: "Foo.o" }])
  io.remove("cache/Foo.o")
  file_details.make_hard_link("cache/foo.o", "cache/Foo.o")
  expect scan().size == 2
}

const spellings: List<Text> = [
  "foo",
  "Foo",
  "bar",
  "\u{e9}",
  "\u{c9}",
  "e\u{301}",
  "\u{fffd}",
  "\u{10feef}\u{10febf}\u{10febd}",
]

test "two artifacts are refused just when removing one would take the other" {
  Fs.ignores_case = each(true, false)
  (first, other) = (each(spellings), each(spellings))
  (stale, kept) = each(
    (first, other),
    ("obj/{first}", "obj/{other}"),
    ("{first}/cc", "{other}/cc"),
    (first, "{other}/bin/cc"),
  )

  folder = io.Folder.open_or_create("cache")
  for name in [kept, stale] {
    for above in paths.folders_above(name) { folder.make_folders(above) }
  }

  // Where the names are different files, they're as alike as two files can be.
  folder.save(kept, "x")
  if not folder.exists(stale) { file_details.make_hard_link_in(folder, kept, stale) }
  folder.save("manifest.json", fixtures.manifest_of([stale, kept].map(name => Sample { name })))

  found = some(scan()) catch manifest.Invalid(_) { none }
  folder.remove_tree(stale)
  expect (found is not none) == folder.exists(kept)
}

test "a file that's dated in the future doesn't hide a change beside it" {
  Fs.files = files_of([Sample { name: "tools" }])
  Fs.files.swap_remove("cache/tools")
  for name in ["cc", "ld"] { Fs.files["cache/tools/{name}"] = "old".bytes }
  future = system.FileTime.from_seconds(4_000_000_000)
  file_details.set_times("cache/tools/ld", future, future)
  earlier = scan()

  Fs.time += 60_000_000_000
  io.save("cache/tools/cc", "new")
  expect scan() != earlier
}

type Change = nothing | rewritten | resized | replaced | renamed | added | removed

// Archives and reproducible builds set times of their own, so a change can have any date.
test "an artifact counts as changed just when one of its files has, whatever their dates" {
  (artifact, file) = each(("tools", "tools/bin/cc"), ("tools/bin/cc", "tools/bin/cc"))
  Fs.files["cache/manifest.json"] = fixtures.manifest_of([Sample { name: artifact }]).bytes
  for name in [file, "tools/README"] { Fs.files["cache/{name}"] = "old".bytes }
  folder = io.Folder.open_to_edit("cache")
  (past, future) = (system.FileTime.from_seconds(1), system.FileTime.from_seconds(4_000_000_000))
  dated = each(past, future)
  file_details.set_metadata(folder, file, modified: dated)
  file_details.set_metadata(folder, "tools/README", modified: each(past, future))
  file_details.set_metadata(folder, "tools/bin", modified: past)
  earlier = scan()

  change = each(Change.all)
  match change {
    :nothing => {}
    :rewritten => folder.open_to_write(file).write_at(0, "new")
    :resized => folder.open_to_write(file).resize(2)
    :replaced => folder.save(file, "new")
    :renamed => folder.rename(file, "{file}2")
    :added => folder.save("{file}2", "")
    :removed => folder.remove(file)
  }

  // All the times are put back, but for the only trace that's left by writing in place.
  if change is :resized | :replaced { file_details.set_metadata(folder, file, modified: dated) }
  file_details.set_metadata(folder, "tools/bin", modified: past)

  is_outside = change == :added and artifact == file
  expect (scan() != earlier) == (change != :nothing and not is_outside)
}

// Lists each file with the length of a huge sparse one, which a FakeDisk can't hold.
type Sparse { size: Int }

Sparse is Fs {
  forward begin, read, write, list, stat_path, prefetch, mkdir, mkdir_above, rename, remove

  fn list_with_stat(self, at: system.At) -> Fs.list_with_stat {
    answer = Fs.list_with_stat(at)
    :ok(entries) = answer else return answer
    :ok(entries.map(entry => io.Entry { ..entry, stat: io.Stat { ..entry.stat, size: @size } }))
  }
}

test "sizes may add up to 2^56 bytes and no more, in one artifact or in several" {
  for name in ["d/a/f", "d/b/f"] { Fs.files["cache/{name}"] = [] }
  names: List<Text> = each(["d"], ["d/a", "d/b"])
  io.save("cache/manifest.json", fixtures.manifest_of(names.map(name => Sample { name })))

  with Fs = Sparse { size: 1 << 55 } { expect scan().values().sum(found => found.size) == 1 << 56 }
  with Fs = Sparse { size: each((1 << 55) + 1, Int.max_value()) } {
    expect scan() fails io.Error { reason: :too_large, .. }
  }
}
