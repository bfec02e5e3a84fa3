import system { FakeDisk }
import ./editor { Editor, NotSaved }
import ./fixtures { files_of, project }

// A turn is what the user does each time that the plan is opened: pairs of old and new text.
type Turn = List<(Text, Text)>

// Once its turns are used up, it quits without saving.
shared type FakeUser { turns: List<Turn> = [] }

FakeUser is Editor {
  fn open(edit self, text: Str) -> Editor.open {
    var edited = copy text
    if @turns.is_empty() { return :closed(edited) }
    for (from, to) in @turns.remove(0) {
      expect edited.contains(from)
      edited = edited.replace(from, to)
    }

    :closed(edited)
  }
}

with Editor = FakeUser {}, Fs, Disk, FileInfo, FileControl = FakeDisk.new()

const accept: Turn = [("# To accept this plan as it stands, delete this line and save.\n", "")]

// Runs a session on the sample project, and returns the names that it deletes.
fn play(turns: [Turn]) -> List<Text> {
  Fs.files = files_of(project)
  Editor.turns = copy turns
  run(Cache.open("cache"), 30).deleted.keys().sorted()
}

fn shown(round: Int) -> Text { Editor.open.calls[round].args.text }

test "the proposal can be accepted as it stands" {
  expect play([accept]) == ["bundle", "obj/old"]
  expect Editor.open.calls.size == 1
}

test "quitting without a change gives up, at first or after a refusal" {
  expect play(each([], [[("keep   cc", "delete cc")]])) fails NotSaved {
    reason: "the plan was left unchanged",
  }
}

test "an editor that fails gives up" {
  Editor.open.answer_next(each(:failed("no"), :canceled, :timed_out, :malformed))
  expect play([accept]) fails NotSaved { .. }
}

test "a refused plan reopens as the user left it, with the line annotated" {
  first: Turn = [("keep   cc", "delete cc"), ("delete bundle", "# mine\nkeep bundle")]
  second: Turn = [("delete cc", "keep cc")]
  third: Turn = [("delete obj/old", "keep obj/old"), ("keep   app", "delete app")]
  expect play([first, second, third]) == ["app"]

  lines = shown(1).lines()
  at = lines.find_where(line => line.starts_with("delete cc")) else panic("cc has a line")
  expect lines[at + 1] == "#! ^ can't be deleted: obj/lib is kept, and needs it"
  expect lines[0] == `#! Nothing has been deleted yet. See the 2 notes marked "#! ^" below.`
  expect lines.has("# mine")

  // The note on the line that was mended is gone, and the other isn't doubled.
  expect shown(2).lines().filter(line => line.starts_with("#! ^"))
    == ["#! ^ can't be deleted: bundle is kept, and needs it"]
}

test "removing an annotation doesn't get a plan past the checks" {
  first: Turn = [("keep   app", "keep ap")]
  second: Turn = [("#! ^ the manifest has no artifact named ap\n", "")]
  expect play([first, second]) fails NotSaved { .. }
  expect shown(2) == shown(1)
}
