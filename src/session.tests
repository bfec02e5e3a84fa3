import file_details
import io
import system { FakeDisk }
import ./editor { Editor, NotSaved }
import ./fixtures {
  Node, Sample, SlowUser, annotated, artifacts_of, by_age, files_of, names_of, project, samples_of,
  verdict_on, with_all_inputs, with_pruning,
}
import ./goal_model

// A turn is what the user does each time that the plan is opened: pairs of old and new text.
type Turn = List<(Text, Text)>

// Once its turns are used up, it quits without saving.
shared type FakeUser { turns: List<Turn> = [] }

FakeUser is Editor {
  fn open(edit self, text: Str) -> Editor.open {
    var edited = copy text
    if @turns.is_empty() { return :closed(edited) }
    for (from, to) in @turns.remove(0) {
      expect edited.contains(from)
      edited = edited.replace(from, to)
    }

    :closed(edited)
  }
}

with Editor = FakeUser {}, Fs, Disk, FileInfo, FileControl = FakeDisk.new()

const accept: Turn = [("# To accept this plan as it stands, delete this line and save.\n", "")]

// Runs a session on the sample project, and returns the names that it deletes.
fn play(turns: [Turn]) -> List<Text> {
  Fs.files = files_of(project)
  Editor.turns = copy turns
  report = run(Cache("cache"), by_age)
  expect report.failure is none
  expect Set.of(report.removed) == gone() and listed() == names(project).difference(gone())
  expect report.freed == size_of(gone())
  report.removed.sorted()
}

fn names(samples: [Sample]) -> Set<Text> { Set.of(samples.map(sample => sample.name)) }

fn gone() -> Set<Text> {
  names(project).filter(name => not Fs.files.has("cache/{name}"))
}

fn listed() -> Set<Text> { Set.of(Cache("cache").lock().scan().artifacts.keys()) }

fn size_of(chosen: Set<Text>) -> Int {
  project.filter(sample => chosen.has(sample.name)).sum(sample => sample.size)
}

fn shown(round: Int) -> Text { Editor.open.calls[round].args.text }

test "the proposal can be accepted as it stands" {
  expect play([accept]) == ["bundle", "obj/old"]
  expect Editor.open.calls.size == 1
}

test "quitting without a change gives up, at first or after a refusal" {
  expect play(each([], [[("keep   cc", "delete cc")]])) fails NotSaved {
    reason: "the plan was left unchanged",
  }

  expect Fs.files == files_of(project)
}

test "an editor that fails gives up" {
  Editor.open.answer_next(each(:failed("no"), :canceled, :timed_out, :malformed))
  expect play([accept]) fails NotSaved { .. }
  expect Fs.files == files_of(project)
}

test "a refused plan reopens as the user left it, with the line annotated" {
  first: Turn = [("keep   cc", "delete cc"), ("delete bundle", "# mine\nkeep bundle")]
  second: Turn = [("delete cc", "keep cc")]
  third: Turn = [("delete obj/old", "keep obj/old"), ("keep   app", "delete app")]
  expect play([first, second, third]) == ["app"]

  lines = shown(1).lines()
  at = lines.find_where(line => line.starts_with("delete cc")) else panic("cc has a line")
  expect lines[at + 1] == "#! ^ can't be deleted: obj/lib is kept, and needs it"
  expect lines[0] == `#! Nothing has been deleted yet. See the 2 notes marked "#! ^" below.`
  expect lines.has("# mine")

  // The note on the line that was mended is gone, and the other isn't doubled.
  expect shown(2).lines().filter(line => line.starts_with("#! ^"))
    == ["#! ^ can't be deleted: bundle is kept, and needs it"]
}

test "removing an annotation doesn't get a plan past the checks" {
  first: Turn = [("keep   app", "keep ap")]
  second: Turn = [("#! ^ the manifest has no artifact named ap\n", "")]
  expect play([first, second]) fails NotSaved { .. }
  expect shown(2) == shown(1)
  expect Fs.files == files_of(project)
}

// The latest time that the editor closed, it left a changed plan that passes the checks.
fn has_saved_a_good_plan() -> Bool {
  call = Editor.open.calls.last() else return false
  call.result is some(:closed(saved))
    and saved != call.args.text
    and verdict_on(plan.read(saved), artifacts_of(project)) is :accepted(_)
}

test "no file is removed before a plan is saved that passes the checks" {
  unsafe: Turn = [("keep   cc", "delete cc")]
  unknown: Turn = [("delete cc", "keep ccc")]
  mended: Turn = [("keep ccc", "keep cc")]
  expect play([unsafe, unknown, mended]) == ["bundle", "obj/old"]

  expect FileControl.remove_in called
  expect before FileControl.remove_in(_, _) {
    Editor.open.calls.size == 3 and has_saved_a_good_plan()
  }
}

test "a removal that fails spares that artifact's inputs, and isn't counted" {
  Fs.files = files_of(project)
  Editor.turns = [[("keep  ", "delete")]]
  file_details.chmod("cache/obj", 0o555)
  report = run(Cache("cache"), by_age)

  expect report.failure is some(io.Error { reason: :denied, .. })
  expect not gone().is_empty() and not gone().has("cc")
  expect Set.of(report.removed) == gone() and report.freed == size_of(gone())
  expect listed() == names(project)
}

test "a folder that's only partly removed isn't counted, and stays in the manifest" {
  Fs.files = files_of([Sample { name: "tools" }])
  Fs.files.swap_remove("cache/tools")
  for name in ["a", "bin/b", "z"] { Fs.files["cache/tools/{name}"] = "123".bytes }
  Editor.turns = [accept]
  Fs.failing_changes = [4]  // By then some of its files have gone.
  report = run(Cache("cache"), by_age)

  expect report.failure is some(io.Error { reason: :other, .. })
  expect report.partly_removed == "tools"
  expect report.removed == [] and report.freed == 0 and listed() == Set.of(["tools"])
  expect not Fs.files.has("cache/tools/z")
}

test "an artifact that was already missing frees nothing, and leaves the manifest" {
  Fs.files = files_of(project)
  Fs.files.swap_remove("cache/bundle")
  Editor.turns = [accept]
  expect run(Cache("cache"), by_age).summary()
    == "Deleted 1 artifact and freed 7 bytes. Already missing: 1."
  expect listed() == Set.of(["cc", "obj/lib", "app"])
}

test "a plan that deletes nothing leaves the manifest's bytes alone" {
  expect play([[("delete", "keep")]]) == []
  expect Fs.files == files_of(project)
}

test "a manifest that a build changes during the deletions isn't overwritten" {
  Fs.files = files_of(project)
  cache = Cache("cache")
  locked = cache.lock()
  scan = locked.scan()
  newer = fixtures.manifest_of(project + [Sample { name: "new" }])
  io.save("cache/manifest.json", newer)

  :accepted(accepted) =
    verdict_on(plan.read("delete bundle"), scan.artifacts) else panic("nothing needs bundle")
  report = carry_out(locked, accepted, scan.source, prune: false)
  expect report.freed == 0 and report.failure is some(io.Error { reason: :changed, .. })
  expect gone().is_empty()
  expect io.read_text("cache/manifest.json") == newer
}

// In each round this user flips the marks of some artifacts, and touches no other decision.
shared type Flipper { rounds: List<List<Node>> = [] }

Flipper is Editor {
  fn open(edit self, text: Str) -> Editor.open {
    if @rounds.is_empty() { return :closed(copy text) }
    flips = names_of(@rounds.remove(0))
    var edited = ""
    for line in text.lines() {
      words = line.words().list()
      edited.add(match words {
        ["keep", name, ..] if flips.has(name) => "delete{line.trim_prefix("keep")}\n"
        ["delete", name, ..] if flips.has(name) => "keep{line.trim_prefix("delete")}\n"
        else => "{line}\n"
      })
    }

    :closed("{edited}# saved\n")
  }
}

type Rounds = List<List<Node>> where it.size <= 5

test "whole sessions match a simple model" (
  edges: List<(Node, Node)>,
  recent: List<Node>,
  rounds: Rounds,
) with Editor = Flipper {} {
  samples = samples_of(edges, recent)
  Fs.files = files_of(samples)
  Editor.rounds = copy rounds
  report = some(run(Cache("cache"), by_age)) catch NotSaved(_) { none }

  var kept = with_all_inputs(edges, recent)
  for round, flips in rounds {
    kept = Set.of(Node.all.filter(node => kept.has(node) != flips.has(node)))
    in_the_way = with_all_inputs(edges, kept.keys()).difference(kept)
    if not in_the_way.is_empty() {
      expect annotated(shown(round + 1)) == names_of(in_the_way.keys())
      continue
    }

    deleted = Node.all.filter(node => not kept.has(node))
    expect Editor.open.calls.size == round + 1
    expect report?.freed == deleted.sum(node => 1 << Int(node))
    expect Set.of(Node.all.filter(node => Fs.files.has("cache/{node.name}"))) == kept
    expect listed() == names_of(kept.keys())
    return
  }

  expect report is none and Fs.files == files_of(samples)
}

// This reaches past the total of a generated cache.
type SessionGoal = Int where 1 <= it <= 70

test "whole sessions with a goal match a simple model" (
  edges: goal_model.SparseEdges,
  bytes: SessionGoal,
  rounds: Rounds,
) with Editor = Flipper {} {
  samples = samples_of(edges)
  Fs.files = files_of(samples)
  Editor.rounds = copy rounds
  report = some(run(Cache("cache"), Request {
    days: none,
    goal: Goal { bytes },
    prune: false,
  })) catch NotSaved(_) {
    none
  }

  var deleted = Node.all.filter(node => shown(0).contains("\ndelete {node.name} "))
  var shortfall_shown = max(bytes - deleted.sum(node => 1 << Int(node)), 0)
  for round, flips in rounds {
    deleted = Node.all.filter(node => deleted.has(node) != flips.has(node))
    kept = Node.all.filter(node => not deleted.has(node))
    in_the_way = with_all_inputs(edges, kept).keys().filter(node => deleted.has(node))
    frees = deleted.sum(node => 1 << Int(node))
    shortfall = max(bytes - frees, 0)
    if in_the_way.is_empty() and shortfall <= shortfall_shown {
      expect Editor.open.calls.size == round + 1 and report?.freed == frees
      expect listed() == names_of(kept)
      return
    }

    standing = if shortfall == 0 {
      "The goal is"
    } else {
      "That's {shortfall} B short of the goal of"
    }

    expect shown(round + 1).lines()[1]
      == "#! As it stands, it frees {frees} B. {standing} {bytes} B."
    expect annotated(shown(round + 1)) == names_of(in_the_way)
    shortfall_shown = shortfall
  }

  expect report is none and Fs.files == files_of(samples)
}

// A build that takes no lock, and saves `manifest` just after the scan that follows the edit has
// read the old one.
type BuildDuringScan { manifest: Text, reads: Int = 0 }

BuildDuringScan is Fs {
  forward begin,
    write,
    list,
    list_with_stat,
    stat_path,
    prefetch,
    mkdir,
    mkdir_above,
    rename,
    remove

  fn read(edit self, at: system.At, max_bytes: Int) -> Fs.read {
    answer = Fs.read(at, max_bytes)
    @reads += 1
    if @reads == 2 {
      io.save("cache/manifest.json", @manifest) catch e { panic("{e}") }
    }

    answer
  }
}

test "a build that ends during the last scan keeps its input, and the plan reopens" {
  Fs.files = files_of(project)
  Editor.turns = [accept]
  manifest = fixtures.manifest_of(project + [Sample { name: "new", inputs: ["bundle"] }])
  with Fs = BuildDuringScan { manifest } {
    _ = run(Cache("cache"), by_age) catch NotSaved(_) {}
  }

  expect gone().is_empty()
  expect shown(1).contains("it has changed since it was read")
}

type Work = needs | uses_it | rebuilds | removes

// A build that takes no lock, and does `work` on `target` just after sweep's nth removal.
type BuildDuringRemovals { removals_left: Int, work: Work, target: Text }

BuildDuringRemovals is FileControl {
  forward reopen,
    check_write_access_in,
    open_append,
    append,
    set_crash_log,
    set_crash_file,
    make_pipe_in,
    remove_folder_in,
    rename_new_in,
    swap_in,
    link_in,
    symlink_in,
    any_link_in,
    chmod_in,
    chown_in,
    set_times_in,
    flock,
    sync_filesystem,
    send_to_drive,
    set_attribute,
    clone_file

  fn remove_in(edit self, folder: system.OpenFile, name: [u8]) -> FileControl.remove_in {
    answer = FileControl.remove_in(folder, name)
    @removals_left -= 1
    if @removals_left == 0 { build(@work, @target) }
    answer
  }
}

fn build(work: Work, target: Str) {
  Fs.time += 1_000_000_000
  needing = project + [Sample { name: "new", inputs: [copy target] }]
  using = project.map(old_one => Sample {
    ..old_one,
    used: if old_one.name == target { :days_ago(0) } else { old_one.used },
  })

  match work {
    :needs => Fs.write_file("cache/manifest.json", fixtures.manifest_of(needing))
    :uses_it => Fs.write_file("cache/manifest.json", fixtures.manifest_of(using))
    :rebuilds => Fs.write_file("cache/{target}", "rebuilt")
    :removes => _ = Fs.files.swap_remove("cache/{target}")
  }
}

test "what a build touches between two removals is neither removed nor counted" {
  Fs.files = files_of(project)
  Editor.turns = [[("keep  ", "delete")], [("keep  ", "delete")]]
  order = run(Cache("cache"), by_age).removed

  Fs.files = files_of(project)
  done = each(1..project.size)
  (work, target) = (each(Work.all), each(order[done..]))
  report = with FileControl = BuildDuringRemovals { removals_left: done, work, target } {
    run(Cache("cache"), by_age)
  }

  expect report.failure is some(io.Error { reason: :changed, .. })
  expect not report.removed.has(target) and gone().has(target) == (work == :removes)
  expect Set.of(report.removed) == gone().filter(name => name != target)
  expect report.freed == size_of(Set.of(report.removed))
}

test "a manifest that a build changes after the last removal isn't overwritten" {
  Fs.files = files_of(project)
  Editor.turns = [accept]
  report = with FileControl = BuildDuringRemovals { removals_left: 2, work: :needs, target: "cc" } {
    run(Cache("cache"), by_age)
  }

  expect report.freed == 57 and report.failure is some(io.Error { reason: :changed, .. })
  expect listed().has("new")
}

test "a kept file isn't deleted with a folder that takes its place in the manifest" {
  Fs.files = files_of([Sample { name: "tools/cc" }])
  user = SlowUser { plan: "keep tools/cc\ndelete tools\n", listed: [Sample { name: "tools" }] }
  with Editor = take user {
    _ = run(Cache("cache"), by_age) catch NotSaved(_) {}
  }

  expect Fs.files.has("cache/tools/cc")
}

const groupings: List<Text> = ["tools", "tools/bin", "tools/bin/cc", "tools/bin/ld", "tools2"]

test "however the manifest is regrouped, a deletion is refused just if it would take a kept file" {
  (earlier, later, mark) = (each(groupings), each(groupings), each("keep", "# keep", "delete"))
  if earlier == later { return }
  files = ["tools/bin/cc", "tools/bin/ld", "tools2"]
  for name in files { Fs.files["cache/{name}"] = "x".bytes }
  Fs.write_file("cache/manifest.json", fixtures.manifest_of([Sample { name: earlier }]))

  user = SlowUser { plan: "{mark} {earlier}\ndelete {later}\n", listed: [Sample { name: later }] }
  with Editor = take user {
    _ = run(Cache("cache"), by_age) catch NotSaved(_) {}
  }

  kept = Set.of(files.filter(name => mark != "delete" and "{name}/".starts_with("{earlier}/")))
  marked = Set.of(files.filter(name => "{name}/".starts_with("{later}/")))
  removed = Set.of(files.filter(name => not Fs.files.has("cache/{name}")))
  expect removed == if marked.has_any(kept) { Set() } else { marked }
}

test "a plan that falls short reopens once, and says by how much" {
  Fs.files = files_of(project)
  Editor.turns = [
    [("delete bundle", "keep bundle"), ("delete obj/old", "keep obj/old")],
    [("#! To accept it anyway", "#!")],
  ]
  expect run(Cache("cache"), Request { ..by_age, goal: Goal { bytes: 55 } }).removed == []
  expect shown(1).starts_with("""
    #! Nothing has been deleted yet, because this plan doesn't free enough.
    #! As it stands, it frees 0 B. That's 55 B short of the goal of 55 B.
    #! To accept it anyway, delete this line and save. Or change it, or quit without changes to give up.
    # To accept this plan
    """)
}

test "the count of empty folders isn't updated when the plan reopens" {
  Fs.files = files_of([Sample { name: "obj/old" }])
  Editor.turns = [[("delete obj/old", "typo\nkeep obj/old")], [("typo\n", "")]]
  expect run(Cache("cache"), with_pruning).summary() == "Deleted 0 artifacts and freed 0 bytes."
  expect shown(1).lines().filter(line => line.contains("folders"))
    == ["# Empty folders to remove: 1."]
}

test "no folder goes if the manifest's update fails" {
  Fs.files = files_of([Sample { name: "obj/old" }])
  Editor.turns = [accept]
  report = with FileControl = BuildDuringRemovals { removals_left: 1, work: :needs, target: "cc" } {
    run(Cache("cache"), with_pruning)
  }

  expect report.removed == ["obj/old"] and report.failure is some(io.Error { reason: :changed, .. })
  expect report.pruned == 0 and FileControl.remove_folder_in never called
}

test "wherever a save is cut, only whole lines are carried out" {
  Fs.files = files_of(["a", "ab", "abc"].map(name => Sample { name }))
  whole = "# mine\ndelete abc # old\r\n#! ^ a note\nkeep a\n\ndelete \"ab\"\n"
  saved = whole[..each(0..=whole.size)]
  Editor.open.answer_next(:closed(saved))
  report = some(run(Cache("cache"), by_age)) catch NotSaved(_) { none }

  removed = ["a", "ab", "abc"].filter(name => not Fs.files.has("cache/{name}"))
  if saved == "" or saved.ends_with("\n") {
    expect report is not none
    expect removed
      == if saved == whole {
        ["ab", "abc"]
      } else if saved.contains("delete") {
        ["abc"]
      } else {
        []
      }
  } else {
    expect report is none and removed == []
    expect shown(1).lines()[0].contains("its last line may be cut short")
    expect shown(1).ends_with("\n") and plan.read(shown(1)) == plan.read(saved)
  }
}
