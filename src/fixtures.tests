// Caches for the other tests.
import io
import json
import system
import time
import unix { FileControl }
import ./cache { Artifact, Artifacts }
import ./editor { Editor }
import ./paths
import ./plan { Line }
import ./request { Request }
import ./review { Verdict }

// An artifact as a test describes it.
pub data Sample {
  name: Text,
  size: Size = 1,
  used: LastUse = :days_ago(100),
  inputs: List<Text> = [],
}

// A future hour is one on the first day of 2999, so a plan words it the same way on any day.
pub type LastUse = days_ago(Int) | future_hour(Int)

// `app` is in use, and needs `lib`, which needs `cc`. Nothing needs the other two.
pub const project: List<Sample> = [
  Sample { name: "cc", size: 4000 },
  Sample { name: "obj/lib", size: 300, inputs: ["cc"] },
  Sample { name: "app", size: 20, used: :days_ago(1), inputs: ["obj/lib"] },
  Sample { name: "obj/old", size: 7, inputs: ["cc"] },
  Sample { name: "bundle", size: 50, inputs: ["obj/old"] },
]

// Days count from the top of the hour, so that a test's own waits don't change its fixtures.
fn Sample.last_used(self) -> Moment {
  match @used {
    :days_ago(days) => Moment.from_seconds(Clock.now().seconds() / 3600 * 3600) - 24h * days
    :future_hour(hour) =>
      time.parse("2999-01-01T{hour.zero_pad(2)}:00:00Z") else panic("it's an hour of the day")
  }
}

pub fn manifest_of(samples: [Sample]) -> Text {
  entries = samples.map(
    sample => json.object()
      .put("name", sample.name)
      .put("size", sample.size)
      .put("last_used", time.format(sample.last_used()))
      .put("inputs", sample.inputs)
      .finish()
  )
  "\{\"artifacts\": [{entries.join(", ")}]}"
}

// The files of a cache in the folder "cache", by path.
pub fn files_of(samples: [Sample]) -> Map<Text, List<u8>> {
  var files = Map<Text, List<u8>>()
  files["cache/manifest.json"] = manifest_of(samples).into_bytes()
  for sample in samples {
    files["cache/{sample.name}"] = List.filled(sample.size, u8('x'))
  }

  files
}

// What a scan of those files would find.
pub fn artifacts_of(samples: [Sample]) -> Artifacts {
  Map.of(
    samples,
    sample => (
      sample.name,
      Artifact {
        state: :present(0),
        size: sample.size,
        recorded_size: sample.size,
        last_used: sample.last_used(),
        inputs: sample.inputs,
      },
    ),
  )
}

pub const by_age = Request { days: 30, goal: none, prune: false }
pub const with_pruning = Request { ..by_age, prune: true }

// The verdict on a whole plan with no goal, if nothing has changed during the edit.
pub fn verdict_on(lines: [Line], artifacts: Artifacts) -> Verdict {
  review.review(lines, artifacts, changed: Set(), at_least: 0, is_cut_short: false)
}

// Generated caches have few artifacts, so that chains, diamonds and cycles are all common.
pub type Node = a | b | c | d | e | f

// Each edge is an artifact and one of its inputs. The sizes are powers of two, so that each set of
// artifacts has a different total.
pub fn samples_of(edges: [(Node, Node)], recent: [Node] = []) -> List<Sample> {
  Node.all.map(node => Sample {
    name: node.name,
    size: 1 << Int(node),
    used: :days_ago(if recent.has(node) { 1 } else { 100 }),
    inputs: edges.filter(edge => edge.0 == node).map(edge => copy edge.1.name),
  })
}

// A scan of such a cache, in which each of `linked` is an artifact and one that it links to.
pub fn linked_artifacts_of(edges: [(Node, Node)], linked: [(Node, Node)]) -> Artifacts {
  var artifacts = artifacts_of(samples_of(edges))
  for (user, target) in linked {
    artifacts[user.name].links.artifacts[target.name] = "{user.name}/link"
  }

  artifacts
}

// A slow and obvious model of dependency: `kept`, and everything that they lead to.
pub fn with_all_inputs(edges: [(Node, Node)], kept: [Node]) -> Set<Node> {
  var needed = Set.of(kept)
  for _ in Node.all {
    for (user, input) in edges {
      if needed.has(user) { needed.add(input) }
    }
  }

  needed
}

pub fn names_of(nodes: [Node]) -> Set<Text> { Set.of(nodes.map(node => copy node.name)) }

// The artifacts whose lines have an annotation below them.
pub fn annotated(text: Str) -> Set<Text> {
  lines = text.lines()
  var found = Set<Text>()
  for at, line in lines {
    if line.starts_with("#! ^") { found.add(lines[at - 1].words().list()[1]) }
  }

  found
}

// Makes these 1-byte files in the folder "cache", and the folders above them. A name that ends with
// "/" is an empty folder.
pub fn make_files(names: [Text]) {
  cache = io.Folder.open_or_create("cache")
  for name in names {
    for above in paths.folders_above(name) { cache.make_folders(above) }
    if not name.ends_with("/") { cache.save(name, "x") }
  }
}

// Makes a link with exactly this target. `at` is its path in the folder "cache".
pub fn make_link(at: Str, target: Str) {
  cache = io.Folder.open_or_create("cache")
  for above in paths.folders_above(at) { cache.make_folders(above) }
  cache.with_parent(at, (parent, name) => {
    expect FileControl.any_link_in(
      system.raw_name_bytes(target),
      parent.handle,
      system.raw_name_bytes(name),
    ) == :done
  })
}

// Lists the artifacts in the manifest, with no inputs.
pub fn list_artifacts(recent: [Text], stale: [Text]) {
  samples =
    recent.map(name => Sample { name, used: :days_ago(0) }) + stale.map(name => Sample { name })
  io.Folder.open_or_create("cache").save("manifest.json", manifest_of(samples))
}

// Accepts the proposal as it stands, and gives up if it's reopened.
pub data AgreeableUser {}

pub AgreeableUser is Editor {
  fn open(self, text: Str) -> Editor.open { :closed(text.replace("# To accept", "#")) }
}

// A user during whose edit a build replaces the manifest with one that has just `listed`, and
// removes the files of `gone`. They save `plan`, and confirm whatever has changed, but give up if
// it reopens for any other reason. `noted` has the artifacts that got a note.
pub data SlowUser {
  plan: Text,
  listed: List<Sample>,
  gone: List<Text> = [],
  noted: Set<Text> = Set(),
}

pub SlowUser is Editor {
  fn open(edit self, text: Str) -> Editor.open {
    if not text.starts_with("#!") {
      @build() catch e { panic("{e}") }
      return :closed(@plan)
    }

    @noted.add_all(annotated(text))
    can_confirm = text.contains("was used or changed") and not text.contains("can't be deleted")
    :closed(if can_confirm { @plan } else { copy text })
  }
}

fn SlowUser.build(self) {
  io.save("cache/manifest.json", manifest_of(@listed))
  for name in @gone { io.remove_tree("cache/{name}") }
}

// The path of each folder in the folder "cache", in order.
pub fn folders_in_cache() -> List<Text> {
  entries = io.Folder.open_to_read("cache").walk("", _ => true)
  entries.filter(entry => entry.stat.kind == :folder).map(entry => entry.name).sorted()
}
