import file_details
import io
import system { FakeDisk }
import unix { FileControl, FileInfo }
import ./cache { Cache }
import ./deletion { Report }
import ./editor { Editor, NotSaved }
import ./fixtures {
  AgreeableUser, Node, Sample, SlowUser, by_age, list_artifacts, make_files, make_link, manifest_of,
  names_of, samples_of, with_all_inputs, with_pruning,
}
import ./paths
import ./session

with Editor = AgreeableUser {}, Fs, Disk, FileInfo, FileControl = FakeDisk.new()

// Accepts the proposal, and returns what it deletes.
fn sweep(path: Path = "cache") -> List<Text> {
  report = session.run(Cache(path), by_age)
  expect report.failure is none
  report.removed.sorted()
}

test "a link in a kept folder keeps its target" {
  make_files(["python-3.11/bin/python", "old.tar"])
  make_link("venv/bin/python", "../../python-3.11/bin/python")
  list_artifacts(recent: ["venv"], stale: ["python-3.11", "old.tar"])
  expect sweep() == ["old.tar"]
}

test "a kept artifact that's a link keeps its target" {
  make_files(["gcc-11/cc", "gcc-12/cc"])
  make_link("gcc", "gcc-12")
  list_artifacts(recent: ["gcc"], stale: ["gcc-11", "gcc-12"])
  expect sweep() == ["gcc-11"]
}

// What a scan finds that the artifact's links need.
fn needed_by(name: Str, path: Path = "cache") -> List<Text> {
  Cache(path).lock().scan().artifacts[name].links.artifacts.keys().sorted()
}

// What's needed by the link app/bin/it, in a cache whose real path is /here/cache.
fn needed_for(target: Str, path: Path = "cache") -> Text {
  make_files(["gcc/bin/cc", "tools/old", "tools/ld", "unlisted/file"])
  make_link("current", "gcc/bin")
  make_link("latest", "current")
  make_link("top", ".")
  make_link("ping", "tools/../gcc/../pong")
  make_link("pong", "ping")
  make_link("app/bin/it", target)
  file_details.make_symlink("/here/cache", "/alias")
  list_artifacts(recent: ["app"], stale: ["gcc", "current", "tools/old", "tools/ld", "gone"])
  needed_by("app", path).join(" ")
}

const routes: List<(Text, Text)> = [
  ("../../gcc/bin/cc", "gcc"),
  ("..//./../gcc/", "gcc"),
  ("../../gcc/../tools/ld", "gcc tools/ld"),
  ("../../latest/cc", "current gcc"),
  ("../../top/top/top/tools/ld", "tools/ld"),
  // After a link, ".." goes up from where it led.
  ("../../current/../../tools/old", "current gcc tools/old"),
  ("../../current/../tools/old", "current gcc"),
  // It ends at no other artifact.
  ("..", ""),
  ("../..", ""),
  ("../../tools", ""),
  ("../../unlisted/file", ""),
  ("../../manifest.json", ""),
  // It stops at a missing name, a file or a loop.
  ("../../gone", ""),
  ("../../gcc/gone/../../tools/ld", "gcc"),
  ("../../tools/old/../ld", "tools/old"),
  ("../../gcc/{"long".repeat(100)}/../../tools/ld", "gcc"),
  ("it", ""),
  ("../../ping/../tools/ld", "gcc"),
  // It stops on leaving the cache.
  ("../../gcc/../../cache/tools/ld", "gcc"),
  ("/gcc", ""),
  ("/cache/gcc", ""),
  ("/here/cachegcc", ""),
  ("/here/cache2/gcc", ""),
  ("/alias/gcc", ""),
  ("/here/cache/gcc", "gcc"),
  ("//here/./cache//latest", "current gcc"),
]

test "a link needs what it passes through or ends at" {
  (target, needed) = each(routes)
  expect needed_for(target) == needed
}

test "a link's route has the folders that it enters" {
  (target, folders) = each(
    ("../../tools", "tools"),
    ("../../tools/gone", "tools"),
    ("../../tools/../unlisted/file", "tools unlisted"),
    ("/here/cache/latest", "gcc gcc/bin"),
    ("../../gone/../tools", ""),
    ("../..", ""),
    ("/tools", ""),
  )

  _ = needed_for(target)
  expect Cache("cache").lock().scan().artifacts["app"].links.folders.keys().join(" ") == folders
}

test "an absolute target may begin with the cache as it was typed, or with its real path" {
  typed_as: Path = each("/alias", "/alias/", "//alias/.")
  expect needed_for(each("/alias/gcc", "/here/cache/gcc"), typed_as) == "gcc"
}

test "a relative cache also counts with the working folder in front" {
  file_details.make_symlink("/here/cache", "near")
  (typed_as, target, needed): (Path, Text, Text) = each(
    ("near", "/here/near/gcc", "gcc"),
    ("./near/", "/here/near/gcc", "gcc"),
    ("../alias", "/alias/gcc", "gcc"),
    ("../alias", "/here/../alias/gcc", "gcc"),
    ("../../alias", "/alias/gcc", "gcc"),
    ("near", "/here/cache/gcc", "gcc"),
    ("near", "/near/gcc", ""),
    ("near", "/here/gcc", ""),
    ("cache", "/here/near/gcc", ""),
  )

  expect needed_for(target, typed_as) == needed
}

test "following stops at a folder that can't be entered" {
  make_files(["private/file", "gcc/cc"])
  make_link("app", "gcc/../private/file")
  list_artifacts(recent: ["app"], stale: ["gcc"])
  file_details.chmod("cache/private", 0)
  expect needed_by("app") == ["gcc"]
}

test "a link that can't be read fails the scan, and isn't taken to need nothing" {
  make_link("app", "gcc")
  list_artifacts(recent: ["app"], stale: [])
  FileInfo.read_link_in.answer_next(:failed(each(:other, :denied)))
  expect needed_by("app") fails io.Error { .. }
}

test "a chain of links is followed for as long as the system follows it" {
  length = each(40, 41)
  make_files(["gcc"])
  for at in 1..=length {
    make_link("{at}", if at == length { "gcc" } else { "{at + 1}" })
  }

  list_artifacts(recent: ["1"], stale: ["gcc"])
  expect needed_by("1") == if length == 40 { ["gcc"] } else { [] }
}

test "a link and its target needn't be UTF-8" {
  odd = system.decode_file_name([0xff])
  make_link("app/{odd}", "../{odd}")
  make_link(odd, "gcc")
  make_files(["gcc"])
  list_artifacts(recent: ["app"], stale: ["gcc"])
  expect needed_by("app") == ["gcc"]
}

const spellings: List<Text> = [
  "gcc",
  "GCC",
  "\u{e9}",
  "e\u{301}",
  "\u{fffd}",
  "\u{10feef}\u{10febf}\u{10febd}",
]

test "however it's spelled, a target is needed just when removing the artifact would take it" {
  Fs.ignores_case = each(true, false)
  (first, other) = (each(spellings), each(spellings))
  (stale, target) = each((first, other), ("{first}/cc", "{other}/cc"), (first, "{other}/bin/cc"))

  folder = io.Folder.open_or_create("cache")
  for name in [target, stale] {
    for above in paths.folders_above(name) { folder.make_folders(above) }
  }

  // Where the names are different files, they're as alike as two files can be.
  folder.save(target, "x")
  if not folder.exists(stale) { file_details.make_hard_link_in(folder, target, stale) }
  make_link("app", target)
  list_artifacts(recent: ["app"], stale: [stale])

  needed = needed_by("app")
  folder.remove_tree(stale)
  expect needed == if folder.exists(target) { [] } else { [stale] }
}

test "the manifest may spell a target in another way than the disk and the link" {
  Fs.ignores_case = true
  make_link("app", "gcc")
  io.save("cache/gcc", "x")
  list_artifacts(recent: ["app"], stale: ["GCC"])
  expect needed_by("app") == ["GCC"]
}

// The generated caches have these files, and a link at each Site. `box` only holds artifacts.
const files: List<Text> = ["a/bin/cc", "b/bin/cc", "box/c/cc", "f"]

table Site     | path: Str | artifact: Str? {
  in_a         | "a/x"     | "a"
  deep_in_b    | "b/bin/x" | "b"
  in_c         | "box/c/x" | "box/c"
  listed       | "l"       | "l"
  boxed        | "box/m"   | "box/m"
  unlisted     | "u"       | none
  unlisted_too | "box/x"   | none
}

const artifacts: List<Text> = ["a", "b", "box/c", "f", "l", "box/m"]
const places: List<Text> = [".", "box", "a/bin", "b/bin", "gone"] + artifacts + files
const steps: List<Text> = ["..", "../a", "../f", "../c", "..", ".", "", "x", "bin", "cc", "u"]

// A target goes to the top of the cache, then to a place or another link, and then a little
// further.
data Target { start: Start, place: Place, further: [Step?; 3] }
type Start = relative | as_typed | real
type Place = fixed(PlaceIndex) | link(Site)
type PlaceIndex = Int where 0 <= it < places.size
type Step = Int where 0 <= it < steps.size

// The cache's real path is /here/cache, and this is a link to it.
const typed: Path = "/alias"

fn Target.text(self, at: Site) -> Text {
  top = match @start {
    :relative => "../".repeat(at.path.count("/"))
    :as_typed => "/alias/"
    :real => "/here/cache/"
  }

  place = match @place {
    :fixed(index) => places[index]
    :link(site) => copy site.path
  }

  ([top + place] + @further.filter_map(step => step.map(index => steps[index]))).join("/")
}

type Targets = [Target; 7]  // one for each Site

fn make_cache(targets: Targets) {
  make_files(files)
  file_details.make_symlink("/here/cache", typed)
  for site in Site.all { make_link(site.path, targets[Int(site)].text(site)) }
}

// The inode that the system reaches by following the link.
fn destination(site: Site) -> Int? {
  stat = io.stat(system.any_path("cache/{site.path}")) catch io.Error { reason: :invalid, .. } {
    none
  }

  stat?.inode
}

test "each link that's kept leads to the same place after a cleanup" (targets: Targets) {
  make_cache(targets)
  recent = each(artifacts)
  list_artifacts(recent: [recent], stale: artifacts.filter(name => name != recent))
  before = Site.all.map(site => destination(site))
  removed = sweep(typed)

  for site in Site.all {
    if site.artifact is some(name) and not removed.has(name) {
      expect destination(site) == before[Int(site)]
    }
  }
}

test "a link that leads somewhere needs just the artifacts that it would miss" (targets: Targets) {
  make_cache(targets)
  list_artifacts(recent: [], stale: artifacts)
  scanned = Cache(typed).lock().scan().artifacts
  before = Site.all.map(site => destination(site))
  cache = io.Folder.open_to_edit("cache")

  for other in artifacts {
    cache.rename(other, "aside")
    for site in Site.all {
      if site.artifact is some(name) and name != other and before[Int(site)] is not none {
        expect scanned[name].links.artifacts.has(other) == (destination(site) != before[Int(site)])
      }
    }

    cache.rename("aside", other)
  }
}

// Returns the report, or none if the user gave up, and the artifacts that got a note.
fn sweep_as(take user: SlowUser) -> (Report?, Set<Text>) {
  var slow = user
  report = with Editor = edit slow {
    some(session.run(Cache("cache"), with_pruning)) catch NotSaved(_) { none }
  }

  (report, slow.noted)
}

// What becomes of an artifact during the edit.
type Fate = listed | dropped | dropped_and_removed

data Edit { fates: [Fate; 6], inputs: DenseEdges, linked: DenseEdges, kept: List<Node> }
type DenseEdges = List<(Node, Node)> where it.size <= 8

fn Edit.fate(self, node: Node) -> Fate { @fates[Int(node)] }

// A manifest has to list its inputs, so only a dropped artifact can have a dropped one.
fn Edit.recorded(self) -> List<(Node, Node)> {
  @inputs.filter(((user, input)) => @fate(user) != :listed or @fate(input) == :listed)
}

// Each artifact is a folder with a 1-byte file, and its links are named after their targets.
fn Edit.play(self) -> (Report?, Set<Text>) {
  samples = samples_of(@recorded())
  make_files(samples.map(sample => "{sample.name}/file"))
  for (user, target) in Set.of(@linked) {
    make_link("{user.name}/{target.name}", "../{target.name}")
  }

  Fs.write_file("cache/manifest.json", manifest_of(samples))
  sweep_as(SlowUser {
    plan: Node.all
      .map(node => "{if @kept.has(node) { "keep" } else { "delete" }} {node.name}\n")
      .join(""),
    listed: Node.all.filter(node => @fate(node) == :listed).map(node => samples[Int(node)]),
    gone: names_of(Node.all.filter(node => @fate(node) == :dropped_and_removed)).keys(),
  })
}

test "edits during which artifacts are dropped match a simple model" (session: Edit) {
  (report, noted) = session.play()

  // A dropped artifact that's linked into, from what's kept or needed, is as if it were marked
  // keep.
  linked = session.linked.filter(((user, target)) => {
    user != target and [user, target].all(node => session.fate(node) != :dropped_and_removed)
  })

  needed = with_all_inputs(session.recorded() + linked, session.kept)
  held = linked.filter(((user, target)) => needed.has(user) and session.fate(target) == :dropped)
  marked = Node.all.filter(node => not session.kept.has(node))
  in_the_way = marked.filter(node => needed.has(node) and not held.any(link => link.1 == node))
  expect noted == names_of(in_the_way) and (report is none) == (not in_the_way.is_empty())

  // Whatever the verdict, nothing is lost that could be reached from what's kept.
  for node in needed {
    expect io.exists("cache/{node.name}/file") == (session.fate(node) != :dropped_and_removed)
  }

  done = report else return
  expect Set.of(done.removed) == names_of(marked.filter(node => session.fate(node) == :listed))
  counts = [(Fate.dropped_and_removed, "Already missing"), (Fate.dropped, "No longer listed")].map(
    ((fate, words)) => {
      count = marked.count(node => session.fate(node) == fate)
      if count == 0 { "" } else { " {words}: {count}." }
    }
  )

  expect done.summary().cut('.').1 == counts.join("")
}

test "by whatever route a kept link enters a dropped artifact, that one protects its needs" {
  Fs.ignores_case = true
  (app, at, target) = each(
    ("app", "app/it", "../box/sdk"),
    ("app", "app/it", "../box/sdk/bin"),
    ("app", "app/it", "/here/cache/box/sdk"),
    ("app", "app/it", "../latest"),
    ("app", "app/it", "../BOX/SDK"),
    // The manifest has regrouped it, and now lists just a part.
    ("box/sdk/app", "box/sdk/app/it", "../bin"),
  )

  make_files(["lib", "input", "obj/old"])
  make_link(at, target)
  make_link("latest", "box/sdk")
  make_link("box/sdk/bin/lib", "../../../lib")
  stale = ["lib", "input", "obj/old"].map(name => Sample { name })
  Fs.write_file(
    "cache/manifest.json",
    manifest_of(stale + [Sample { name: "box/sdk", inputs: ["input"] }]),
  )

  plan = "delete box/sdk\ndelete lib\ndelete input\ndelete obj/old\n"
  (report, noted) = sweep_as(SlowUser { plan, listed: stale + [Sample { name: app }] })
  expect report is none and noted == Set.of(["lib", "input"])
}

test "pruning spares a folder that a kept link reaches through a dropped artifact" {
  make_files(["obj/old"])
  make_link("app", "sdk")
  make_link("sdk/out", "../obj")
  list_artifacts(recent: ["app"], stale: ["sdk", "obj/old"])
  listed = [Sample { name: "app", used: :days_ago(0) }, Sample { name: "obj/old" }]
  (report, noted) = sweep_as(SlowUser { plan: "delete sdk\ndelete obj/old\n", listed })
  expect report?.removed == ["obj/old"] and noted.is_empty() and io.exists("cache/app/out")
}
