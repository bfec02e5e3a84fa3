import file_details
import io
import system { FakeDisk }
import unix { FakeProcess, FileControl, FileInfo, Process }
import ./cache { Cache }
import ./editor { Editor, NotSaved }
import ./fixtures { AgreeableUser, by_age, list_artifacts, make_link }
import ./paths
import ./session

with Editor = AgreeableUser {},
  Process = FakeProcess.new(),
  Fs, Disk, FileInfo, FileControl = FakeDisk.new()

test "a toolchain with a read-only folder goes whole" {
  for (name, contents) in [("a", "123"), ("pkg/b", "12345"), ("z", "12")] {
    Fs.write_file("cache/go/{name}", contents)
  }

  file_details.chmod("cache/go/pkg", 0o555)
  list_artifacts(recent: [], stale: ["go"])
  report = session.run(Cache("cache"), by_age)

  expect report.summary() == "Deleted 1 artifact and freed 10 bytes."
  expect report.failure is none and not Fs.is_folder("cache/go")
}

// `app` is kept, and `go` and `box/tc` are stale. `box` is only a folder above an artifact.
const folders: List<Text> = [
  "app", "app/lib", "go", "go/pkg", "go/pkg/deep", "go/empty", "box", "box/tc", "box/tc/lib",
]

const files: List<Text> = ["app/lib/f", "go/a", "go/pkg/deep/b", "box/tc/lib/c"]

table Mode          | bits: u16 {
  writable          | 0o755
  read_only         | 0o555
  private           | 0o500
  others_may_write  | 0o577
  shared_with_group | 0o2550
}

// `go` also has a hard link to a read-only file in `app`, and symbolic links to folders outside it.
fn make_cache(modes: [Mode; 9]) {
  cache = io.Folder.open_or_create("cache")
  for name in folders { cache.make_folders(name) }
  for name in files { cache.save(name, "x", mode: 0o444) }
  file_details.make_hard_link_in(cache, "app/lib/f", "go/pkg/hard")
  make_link("go/pkg/soft", "../../app/lib")
  make_link("box/tc/up", "..")
  list_artifacts(recent: ["app"], stale: ["go", "box/tc"])
  for at, name in folders {
    file_details.set_metadata(cache, name, mode: Int(modes[at].bits))
  }
}

// The mode of all that's in the cache, by its path.
fn all_modes() -> Map<Text, Int?> {
  cache = io.Folder.open_to_read("cache")
  Map.of(
    cache.walk("", _ => true).map(entry => entry.name) + [""],
    name => (name, file_details.metadata_in(cache, name)?.mode),
  )
}

fn is_stale(path: Str) -> Bool {
  ["go/", "box/tc/"].any(stale => "{path}/".starts_with(stale))
}

test "whatever its folders' modes, an artifact goes whole, and no other mode changes" (
  modes: [Mode; 9],
) {
  make_cache(modes)
  before = all_modes()
  report = session.run(Cache("cache"), by_age)

  after = all_modes()
  expect after.filter((path, _) => not is_stale(path))
    == before.filter((path, _) => not is_stale(path))
  if before["box"] == 0o755 {
    expect report.failure is none and report.removed.sorted() == ["box/tc", "go"]
    expect not after.any((path, _) => is_stale(path))
  } else {
    expect report.failure is some(io.Error { reason: :denied, path: "cache/box/tc", .. })

    // It's just as it was, and so is any artifact whose turn hadn't come.
    expect report.removed == if after.has("go") { [] } else { ["go"] }
    expect after == before.filter((path, _) => after.has("go") or not path.starts_with("go"))
  }
}

test "whatever an artifact is, it's left as it was if the folder that holds it is read-only" (
  modes: [Mode; 9],
) {
  make_cache(modes)
  name = each("go", "go/a", "go/empty", "go/pkg", "go/pkg/soft", "go/pkg/deep", "box/tc/lib")
  list_artifacts(recent: [], stale: [name])
  cache = io.Folder.open_to_edit("cache")
  file_details.set_metadata(cache, paths.parent_of(name), mode: each(0o555, 0o577))
  before = all_modes()

  expect session.run(Cache("cache"), by_age).failure is some(io.Error { reason: :denied, .. })
  expect all_modes() == before
}

test "no mode changes unless a plan is accepted" (modes: [Mode; 9]) {
  make_cache(modes)
  before = all_modes()
  Editor.open.answer_next(each(:failed("quit"), :closed("delete go\ndelete ghost\n")))

  expect session.run(Cache("cache"), by_age) fails NotSaved { .. }
  expect all_modes() == before
}

test "someone else's folder keeps its mode, even for root, who could change it" {
  make_cache([:read_only; 9])
  file_details.chown("cache/go/pkg", 1000, none)
  cache = io.Folder.open_to_edit("cache")
  for path in ["go", "go/pkg"] { make_writable(cache, path) }
  expect all_modes()["go"] == 0o755 and all_modes()["go/pkg"] == 0o555
}

test "no mode changes if a file or a link has taken a folder's name" {
  make_cache([:read_only; 9])
  before = all_modes()
  path = each("go/pkg/hard", "go/pkg/soft", "box/tc/up/tc")
  expect make_writable(io.Folder.open_to_edit("cache"), path) fails io.Error { .. }
  expect all_modes() == before
}

test "no mode changes if an artifact's last checks fail" {
  make_cache([:read_only; 9])
  cache = Cache("cache")
  locked = cache.lock()
  scanned = locked.scan().artifacts["go"]
  Fs.write_file(each("cache/manifest.json", "cache/go/a"), "rebuilt")
  before = all_modes()

  expect locked.remove("go", scanned) fails io.Error { reason: :changed, .. }
  expect all_modes() == before
}
