// Whole sessions on caches that have symbolic links.
import system { FakeDisk }
import unix { FileControl, FileInfo }
import ./cache { Cache }
import ./editor { Editor }
import ./fixtures { Sample, make_link, manifest_of }
import ./session

// Accepts the proposal as it stands, and gives up if it's reopened.
type AgreeableUser {}

AgreeableUser is Editor {
  fn open(self, text: Str) -> Editor.open { :closed(text.replace("# To accept", "#")) }
}

with Editor = AgreeableUser {}, Fs, Disk, FileInfo, FileControl = FakeDisk.new()

// Lists the artifacts in the manifest, with no inputs.
fn list(recent: [Text], stale: [Text]) {
  samples = recent.map(name => Sample { name, age: 0 }) + stale.map(name => Sample { name })
  Fs.write_file("cache/manifest.json", manifest_of(samples))
}

fn add_files(names: [Text]) {
  for name in names { Fs.write_file("cache/{name}", "x") }
}

// Accepts the proposal, and returns what it deletes.
fn sweep(path: Path = "cache") -> List<Text> {
  report = session.run(Cache(path), 30)
  expect report.failure is none
  report.removed.sorted()
}

test "a link in a kept folder keeps its target" {
  add_files(["python-3.11/bin/python", "old.tar"])
  make_link("venv/bin/python", "../../python-3.11/bin/python")
  list(recent: ["venv"], stale: ["python-3.11", "old.tar"])
  expect sweep() == ["old.tar"]
}

test "a kept artifact that's a link keeps its target" {
  add_files(["gcc-11/cc", "gcc-12/cc"])
  make_link("gcc", "gcc-12")
  list(recent: ["gcc"], stale: ["gcc-11", "gcc-12"])
  expect sweep() == ["gcc-11"]
}
