// Runs the real main on a simulated machine. The tests of its command line are here, and the rest
// are in end_to_end/, by topic.
import tasks
import server/scenarios {
  CommandResult, main_host, read_file, run_command, start_command, wait, write_file,
}
import ./fixtures { Sample, files_of, make_link, manifest_of, project }

// Stands in for the shell that runs the editor. The nth time that a plan is opened, it's copied to
// the file shown-n, and a minute later it's replaced with the file saved-n, if there is one. Then
// the editor exits, with 9 if there's a file fails-n.
fn scripted_editor() -> u8 {
  draft: Path = "{Env.get("APP_FILE") else panic("std/user names the file in APP_FILE")}"
  user = Env.get("USER") else panic("each command names its user")
  {
    var round = 1
    while io.exists("{user}/shown-{round}") { round += 1 }
    io.copy_file(draft, "{user}/shown-{round}")
    _ = tasks.sleep(1m)
    if io.exists("{user}/saved-{round}") { io.copy_file("{user}/saved-{round}", draft) }
    if io.exists("{user}/fails-{round}") { return 9 }
  } catch e {
    return io.report(1, "ed: {e}")  // A simulated disk fails under the editor too.
  }

  0
}

// Runs `scene` on a cache that lists `samples`. Each is a file of its recorded size, unless `files`
// gives all the cache's files, with their sizes. Each of `links` is a link's path and its target.
pub fn with_cache(
  samples: [Sample],
  files: List<(Text, Size)>? = none,
  links: [(Text, Text)] = [],
  scene: fn(),
) {
  scenarios.run(main, autostart: false, other_programs: _ => scripted_editor(), () => {
    write_file("cache/manifest.json", manifest_of(samples))
    for (name, size) in files else samples.map(sample => (sample.name, sample.size)) {
      write_file("cache/{name}", "x".repeat(size))
    }

    for (at, target) in links { main_host().run_function(() => make_link(at, target)) }
    scene()
  })
}

// Returns the command line of a user who saves each of `plans` in turn.
pub fn saving(plans: [Text], user: Str = "ann") -> Text {
  write_file("{user}/home", "")
  for at, text in plans { write_file("{user}/saved-{at + 1}", text) }
  "USER={user} EDITOR=ed cache"
}

// Runs the command, and calls `build` while the editor is first open.
pub fn run_during(plans: [Text], build: fn(), options: Str = "") -> CommandResult {
  process = start_command("{saving(plans)} {options}")
  wait(30s)
  build()
  exit_code = process.wait_for_exit(10m) else panic("the command ends")
  CommandResult { exit_code, stdout: process.stdout(), stderr: process.stderr() }
}

// The plan that the editor was given in that round, counting from 1.
pub fn shown(round: Int) -> Text { read_file("ann/shown-{round}") else "never shown" }

// What the proposal marks `delete`.
pub fn proposed() -> List<Text> {
  plan.read(shown(1))
    .filter_map(line => if line.meaning is :decision(:delete, name) { some(name) } else { none })
}

// The names in the manifest.
pub fn listed() -> List<Text> {
  source = read_file("cache/manifest.json") else panic("the manifest is never removed")
  manifest.parse(source).keys()
}

pub fn folders() -> List<Text> { main_host().run_function(() => fixtures.folders_in_cache()) }

// The artifacts of `project` that are still there.
pub fn on_disk() -> List<Text> {
  project.map(sample => sample.name).filter(name => read_file("cache/{name}") is not none)
}

pub const everything: List<Text> = ["cc", "obj/lib", "app", "obj/old", "bundle"]

// All of `project` is in that folder, just as it was written.
pub fn has_project(folder: Str) -> Bool {
  files_of(project).all((path, contents) => {
    read_file(path.replace("cache/", "{folder}/"))?.bytes == contents[..]
  })
}

pub const unchanged = CommandResult {
  exit_code: 1,
  stderr: "sweep: nothing was deleted: the plan was left unchanged\n",
}

test "a cache that can't be read exits with 2" with scenarios {
  scenarios.run(main, autostart: false, files: [("cache/a", "")], () => {
    expect run_command(each("cache", "cache --print")) == CommandResult {
      exit_code: 2,
      stderr: "sweep: \"cache/manifest.json\": no such file or folder\n",
    }

    write_file("cache/manifest.json", "\{}")
    expect run_command("cache")
      == CommandResult { exit_code: 2, stderr: "sweep: manifest.json: \"artifacts\": is needed\n" }
  })
}

test "an input that isn't listed, or an artifact inside another, exits with 2" with scenarios {
  (samples, problem): (List<Sample>, Text) = each(
    (
      [Sample { name: "main.o", inputs: ["src/main.c"] }],
      `"main.o" has the input "src/main.c", which isn't listed`,
    ),
    (
      [Sample { name: "venv", inputs: ["python-3.11/bin/python"] }, Sample { name: "python-3.11" }],
      `"venv" has the input "python-3.11/bin/python", which isn't listed`,
    ),
    ([Sample { name: "go" }, Sample { name: "go/pkg" }], `"go/pkg" is inside the artifact "go"`),
  )

  names: List<Text> = ["main.o", "venv/cfg", "python-3.11/bin/python", "go/a", "go/pkg/b"]
  with_cache(samples, files: names.map(name => (name, Size(1))), () => {
    expect run_command("cache")
      == CommandResult { exit_code: 2, stderr: "sweep: manifest.json: {problem}\n" }
  })
}

test "a name that leaves the cache exits with 2" with scenarios {
  with_cache([Sample { name: "../precious" }], files: [], () => {
    write_file("precious", "x")
    expect run_command("cache") == CommandResult {
      exit_code: 2,
      stderr: "sweep: manifest.json: \"../precious\" isn't a plain path inside the cache\n",
    }

    expect read_file("precious") == "x"
  })
}

test "a name that's listed twice exits with 2" with scenarios {
  with_cache([Sample { name: "a.o" }, Sample { name: "a.o" }], () => {
    expect run_command("cache --print")
      == CommandResult { exit_code: 2, stderr: "sweep: manifest.json: \"a.o\" is listed twice\n" }
  })
}

test "an entry whose inputs are misspelled exits with 2" with scenarios {
  samples = [Sample { name: "a.o" }]
  with_cache(samples, () => {
    write_file("cache/manifest.json", manifest_of(samples).replace(`"inputs"`, `"input"`))
    result = run_command("cache --print")
    expect result.exit_code == 2 and result.stdout == "" and result.stderr.contains("inputs")
  })
}

test "a manifest with no artifacts needs no editor, and deletes no file" with scenarios {
  with_cache([], files: [("go/a", 3)], () => {
    expect run_command("cache --days 0")
      == CommandResult { stdout: "Deleted 0 artifacts and freed 0 bytes.\n" }
    expect read_file("cache/go/a") == "xxx"
  })
}

test "an artifact is proposed after 30 days, or as many as --days says" with scenarios {
  with_cache(project, () => {
    (option, days) = each(("", 30), (" --days 7", 7))
    samples = [
      Sample { name: "cc", used: :days_ago(days) },
      Sample { name: "app", used: :days_ago(days - 1) },
    ]
    write_file("cache/manifest.json", manifest_of(samples))
    expect run_command("{saving([])}{option}") == unchanged
    expect shown(1).contains("\ndelete cc ") and shown(1).contains("\nkeep   app ")
  })
}

test "a goal that isn't a whole number of bytes above 0 exits with 2" with scenarios {
  with_cache(project, () => {
    result = run_command("cache --print --free {each("1.5", "0", "-1", "1GiB", "")}")
    expect result.exit_code == 2 and result.stdout == "" and result.stderr.contains("--free")
  })
}
