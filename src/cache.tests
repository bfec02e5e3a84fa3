import file_details
import system { FakeDisk }
import ./fixtures { Sample, files_of }

with Fs, Disk, FileInfo, FileControl = FakeDisk.new()

fn scan() -> Artifacts { Cache.open("cache").scan().artifacts }

test "sizes come from the disk" {
  Fs.files = files_of(["grown", "gone", "tools"].map(name => Sample { name, size: 9 }))
  Fs.files["cache/grown"] = "twelve bytes".bytes
  Fs.files.swap_remove("cache/gone")
  Fs.files.swap_remove("cache/tools")
  Fs.files["cache/tools/bin/cc"] = "123".bytes
  Fs.files["cache/tools/README"] = "45".bytes

  expect scan().map((_, found) => (found.size, found.recorded_size, found.is_missing()))
    == [(12, 9, false), (0, 9, true), (5, 9, false)]
}

test "a link is measured by itself, and never followed" {
  Fs.files = files_of([Sample { name: "real/a", size: 500 }])
  file_details.make_symlink("real", "cache/link")

  io.save("cache/manifest.json", fixtures.manifest_of([Sample { name: "link" }]))
  expect scan()["link"].size == "real".size

  io.save("cache/manifest.json", fixtures.manifest_of([Sample { name: "link/a" }]))
  expect scan() fails io.Error { reason: :link, .. }
}
