// Whole sessions on caches that have symbolic links.
import file_details
import io
import system { FakeDisk }
import unix { FileControl, FileInfo }
import ./cache { Cache }
import ./editor { Editor }
import ./fixtures { Sample, make_link, manifest_of }
import ./session

// Accepts the proposal as it stands, and gives up if it's reopened.
type AgreeableUser {}

AgreeableUser is Editor {
  fn open(self, text: Str) -> Editor.open { :closed(text.replace("# To accept", "#")) }
}

with Editor = AgreeableUser {}, Fs, Disk, FileInfo, FileControl = FakeDisk.new()

// Lists the artifacts in the manifest, with no inputs.
fn list(recent: [Text], stale: [Text]) {
  samples = recent.map(name => Sample { name, age: 0 }) + stale.map(name => Sample { name })
  Fs.write_file("cache/manifest.json", manifest_of(samples))
}

fn add_files(names: [Text]) {
  for name in names { Fs.write_file("cache/{name}", "x") }
}

// Accepts the proposal, and returns what it deletes.
fn sweep(path: Path = "cache") -> List<Text> {
  report = session.run(Cache(path), 30)
  expect report.failure is none
  report.removed.sorted()
}

test "a link in a kept folder keeps its target" {
  add_files(["python-3.11/bin/python", "old.tar"])
  make_link("venv/bin/python", "../../python-3.11/bin/python")
  list(recent: ["venv"], stale: ["python-3.11", "old.tar"])
  expect sweep() == ["old.tar"]
}

test "a kept artifact that's a link keeps its target" {
  add_files(["gcc-11/cc", "gcc-12/cc"])
  make_link("gcc", "gcc-12")
  list(recent: ["gcc"], stale: ["gcc-11", "gcc-12"])
  expect sweep() == ["gcc-11"]
}

// The generated caches have these files, and a link at each Site. `box` only holds artifacts.
const files: List<Text> = ["a/bin/cc", "b/bin/cc", "box/c/cc", "f"]

table Site     | path: Str | artifact: Str? {
  in_a         | "a/x"     | "a"
  deep_in_b    | "b/bin/x" | "b"
  in_c         | "box/c/x" | "box/c"
  listed       | "l"       | "l"
  boxed        | "box/m"   | "box/m"
  unlisted     | "u"       | none
  unlisted_too | "box/x"   | none
}

const artifacts: List<Text> = ["a", "b", "box/c", "f", "l", "box/m"]
const places: List<Text> = [".", "box", "a/bin", "b/bin", "gone"] + artifacts + files
const steps: List<Text> = ["..", "../a", "../f", "../c", "..", ".", "", "x", "bin", "cc", "u"]

// A target goes to the top of the cache, then to a place or another link, and then a little
// further.
data Target { start: Start, place: Place, further: [Step?; 3] }
type Start = relative | as_typed | real
type Place = fixed(PlaceIndex) | link(Site)
type PlaceIndex = Int where 0 <= it < places.size
type Step = Int where 0 <= it < steps.size

// The cache's real path is /here/cache, and this is a link to it.
const typed: Path = "/alias"

fn Target.text(self, at: Site) -> Text {
  top = match @start {
    :relative => "../".repeat(at.path.count("/"))
    :as_typed => "/alias/"
    :real => "/here/cache/"
  }

  place = match @place {
    :fixed(index) => places[index]
    :link(site) => copy site.path
  }

  ([top + place] + @further.filter_map(step => step.map(index => steps[index]))).join("/")
}

type Targets = [Target; 7]  // one for each Site

fn make_cache(targets: Targets) {
  add_files(files)
  file_details.make_symlink("/here/cache", typed)
  for site in Site.all { make_link(site.path, targets[Int(site)].text(site)) }
}

// The inode that the system reaches by following the link.
fn destination(site: Site) -> Int? {
  stat = io.stat(system.any_path("cache/{site.path}")) catch io.Error { reason: :invalid, .. } {
    none
  }

  stat?.inode
}

test "each link that's kept leads to the same place after a cleanup" (targets: Targets) {
  make_cache(targets)
  recent = each(artifacts)
  list(recent: [recent], stale: artifacts.filter(name => name != recent))
  before = Site.all.map(site => destination(site))
  removed = sweep(typed)

  for site in Site.all {
    if site.artifact is some(name) and not removed.has(name) {
      expect destination(site) == before[Int(site)]
    }
  }
}
