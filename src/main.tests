// Runs the real main on a simulated machine. The tests of its command line are here, and the rest
// are in end_to_end/, by topic.
import file_details
import tasks
import server/scenarios {
  CommandResult, main_host, power_loss, read_file, remove_file, run_command, start_command, wait,
  write_file,
}
import ./fixtures { Sample, files_of, make_link, manifest_of, project }

// Stands in for the shell that runs the editor. The nth time that a plan is opened, it's copied to
// the file shown-n, and a minute later it's replaced with the file saved-n, if there is one. Then
// the editor exits, with 9 if there's a file fails-n.
fn scripted_editor() -> u8 {
  draft: Path = "{Env.get("APP_FILE") else panic("std/user names the file in APP_FILE")}"
  user = Env.get("USER") else panic("each command names its user")
  {
    var round = 1
    while io.exists("{user}/shown-{round}") { round += 1 }
    io.copy_file(draft, "{user}/shown-{round}")
    _ = tasks.sleep(1m)
    if io.exists("{user}/saved-{round}") { io.copy_file("{user}/saved-{round}", draft) }
    if io.exists("{user}/fails-{round}") { return 9 }
  } catch e {
    return io.report(1, "ed: {e}")  // A simulated disk fails under the editor too.
  }

  0
}

// Runs `scene` on a cache that lists `samples`. Each is a file of its recorded size, unless `files`
// gives all the cache's files, with their sizes. Each of `links` is a link's path and its target.
pub fn with_cache(
  samples: [Sample],
  files: List<(Text, Size)>? = none,
  links: [(Text, Text)] = [],
  scene: fn(),
) {
  scenarios.run(main, autostart: false, other_programs: _ => scripted_editor(), () => {
    write_file("cache/manifest.json", manifest_of(samples))
    for (name, size) in files else samples.map(sample => (sample.name, sample.size)) {
      write_file("cache/{name}", "x".repeat(size))
    }

    for (at, target) in links { main_host().run_function(() => make_link(at, target)) }
    scene()
  })
}

// Returns the command line of a user who saves each of `plans` in turn.
pub fn saving(plans: [Text], user: Str = "ann") -> Text {
  write_file("{user}/home", "")
  for at, text in plans { write_file("{user}/saved-{at + 1}", text) }
  "USER={user} EDITOR=ed cache"
}

// Runs the command, and calls `build` while the editor is first open.
pub fn run_during(plans: [Text], build: fn(), options: Str = "") -> CommandResult {
  process = start_command("{saving(plans)} {options}")
  wait(30s)
  build()
  exit_code = process.wait_for_exit(10m) else panic("the command ends")
  CommandResult { exit_code, stdout: process.stdout(), stderr: process.stderr() }
}

// The plan as it was opened for that time, counting from 1.
pub fn shown(round: Int) -> Text { read_file("ann/shown-{round}") else "never shown" }

// What the proposal marks `delete`.
pub fn proposed() -> List<Text> {
  plan.read(shown(1))
    .filter_map(line => if line.meaning is :decision(:delete, name) { some(name) } else { none })
}

// The names in the manifest.
pub fn listed() -> List<Text> {
  source = read_file("cache/manifest.json") else panic("the manifest is never removed")
  manifest.parse(source).keys()
}

pub fn folders() -> List<Text> { main_host().run_function(() => fixtures.folders_in_cache()) }

// The artifacts of `project` that are still there.
pub fn on_disk() -> List<Text> {
  project.map(sample => sample.name).filter(name => read_file("cache/{name}") is not none)
}

pub const everything: List<Text> = ["cc", "obj/lib", "app", "obj/old", "bundle"]

// All of `project` is in that folder, just as it was written.
pub fn has_project(folder: Str) -> Bool {
  files_of(project).all((path, contents) => {
    read_file(path.replace("cache/", "{folder}/"))?.bytes == contents[..]
  })
}

pub const unchanged = CommandResult {
  exit_code: 1,
  stderr: "sweep: nothing was deleted: the plan was left unchanged\n",
}

test "a cache that can't be read exits with 2" with scenarios {
  scenarios.run(main, autostart: false, files: [("cache/a", "")], () => {
    expect run_command(each("cache", "cache --print")) == CommandResult {
      exit_code: 2,
      stderr: "sweep: \"cache/manifest.json\": no such file or folder\n",
    }

    write_file("cache/manifest.json", "\{}")
    expect run_command("cache")
      == CommandResult { exit_code: 2, stderr: "sweep: manifest.json: \"artifacts\": is needed\n" }
  })
}

test "an input that isn't listed, or an artifact inside another, exits with 2" with scenarios {
  (samples, problem): (List<Sample>, Text) = each(
    (
      [Sample { name: "main.o", inputs: ["src/main.c"] }],
      `"main.o" has the input "src/main.c", which isn't listed`,
    ),
    (
      [Sample { name: "venv", inputs: ["python-3.11/bin/python"] }, Sample { name: "python-3.11" }],
      `"venv" has the input "python-3.11/bin/python", which isn't listed`,
    ),
    ([Sample { name: "go" }, Sample { name: "go/pkg" }], `"go/pkg" is inside the artifact "go"`),
  )

  names: List<Text> = ["main.o", "venv/cfg", "python-3.11/bin/python", "go/a", "go/pkg/b"]
  with_cache(samples, files: names.map(name => (name, Size(1))), () => {
    expect run_command("cache")
      == CommandResult { exit_code: 2, stderr: "sweep: manifest.json: {problem}\n" }
  })
}

test "a manifest with no artifacts needs no editor, and deletes no file" with scenarios {
  with_cache([], files: [("go/a", 3)], () => {
    expect run_command("cache --days 0")
      == CommandResult { stdout: "Deleted 0 artifacts and freed 0 bytes.\n" }
    expect read_file("cache/go/a") == "xxx"
  })
}

test "an artifact is proposed after 30 days, or as many as --days says" with scenarios {
  with_cache(project, () => {
    (option, days) = each(("", 30), (" --days 7", 7))
    samples = [
      Sample { name: "cc", used: :days_ago(days) },
      Sample { name: "app", used: :days_ago(days - 1) },
    ]
    write_file("cache/manifest.json", manifest_of(samples))
    expect run_command("{saving([])}{option}") == unchanged
    expect shown(1).contains("\ndelete cc ") and shown(1).contains("\nkeep   app ")
  })
}

test "whatever fails, what's kept survives and a second run finishes the job" with scenarios {
  with_cache(project, () => {
    text = "delete obj/old\ndelete bundle\n"
    command = saving([text])
    first = simulate(() => run_command(command))
    power_loss()

    expect on_disk().starts_with(["cc", "obj/lib", "app"])
    expect on_disk().all(name => listed().has(name))
    if first.exit_code == 0 {
      expect first.stdout == "Deleted 2 artifacts and freed 57 bytes.\n"
      expect listed() == on_disk()
    }

    if listed() == everything {
      expect run_command(saving([text], user: "bob")).exit_code == 0
    }

    power_loss()
    expect on_disk() == ["cc", "obj/lib", "app"] and listed() == on_disk()
  })
}

test "a removal that fails exits with 3, and reports what was freed before it" with scenarios {
  with_cache(project, () => {
    main_host().run_function(() => file_details.chmod("cache/obj", 0o555))
    expect run_command(saving(["delete obj/old\ndelete bundle\n"])) == CommandResult {
      exit_code: 3,
      stdout: "Deleted 1 artifact and freed 50 bytes.\n",
      stderr: "sweep: the cleanup is incomplete: \"cache/obj/old\": access is denied\n",
    }
  })
}

// The plan in the file that a failed run's message names, without its annotations.
fn rescued(result: CommandResult) -> List<Text>? {
  path = try result.stderr.cut_text("and left your edits in ").1
  plan.read(try read_file(path.trim())).map(line => line.text)
}

test "an editor that fails on a reopened plan doesn't lose the edits" with scenarios {
  with_cache(project, () => {
    write_file("ann/fails-2", "")
    expect rescued(run_command(saving(["delete cc # an hour's work\n"])))
      == ["delete cc # an hour's work"]
  })
}

test "whenever the editor fails, the message leads to the plan that was last saved" with scenarios {
  with_cache(project, () => {
    round = each(1..=3)
    saves = each(round - 1, round)
    is_scannable = each(true, false)
    write_file("ann/fails-{round}", "")
    plans = List.filled_by(saves, at => "delete cc # save {at + 1}\n")
    result = run_during(plans, () => if not is_scannable { remove_file("cache/manifest.json") })

    expect result.exit_code == 1 and on_disk() == everything
    expect result.stderr.starts_with("sweep: nothing was deleted: the editor exited with 9")
    expect rescued(result) == plans.last().map(text => [copy text.trim()])
  })
}

test "a goal that isn't a whole number of bytes above 0 exits with 2" with scenarios {
  with_cache(project, () => {
    result = run_command("cache --print --free {each("1.5", "0", "-1", "1GiB", "")}")
    expect result.exit_code == 2 and result.stdout == "" and result.stderr.contains("--free")
  })
}

// python3.11 is stale, and python3 is in use.
const pythons: List<Sample> = [
  Sample { name: "python3.11", size: 9 },
  Sample { name: "python3", size: 4, used: :days_ago(0) },
]

// Runs the command for a user who saves the nth plan as `change(n, shown)`, which is a way to quit
// if that's unchanged.
fn run_editing(change: fn(Int, Str) -> Text) -> CommandResult {
  process = start_command(saving([]))
  wait(30s)
  var round = 1
  while process.exit_code() is none {
    write_file("ann/saved-{round}", change(round, shown(round)))
    wait(1m)
    round += 1
  }

  exit_code = process.exit_code() else panic("it has ended")
  CommandResult { exit_code, stdout: process.stdout(), stderr: process.stderr() }
}

const freed_python = CommandResult { stdout: "Deleted 1 artifact and freed 9 bytes.\n" }

test "a plan that's cut short inside a name reopens, and can be mended" with scenarios {
  with_cache(pythons, () => {
    is_mended = each(true, false)
    result = run_editing((round, text) => match round {
      1 => "{text.cut_text("delete python3").0}delete python3"
      _ if is_mended => text.replace("delete python3\n", "delete python3.11\n")
      else => copy text
    })

    expect result == if is_mended { freed_python } else { unchanged }
    expect read_file("cache/python3") == "xxxx"
    expect (read_file("cache/python3.11") is none) == is_mended
    expect shown(2).ends_with("\ndelete python3\n") and shown(2).starts_with("""
      #! Nothing has been deleted yet. The plan's final line break is missing, so its last line may be cut short.
      #! Check that line. To accept the plan as it stands, delete this line and save. Or change it, or quit without changes to give up.
      # To accept this plan
      """)
  })
}

test "a plan that only lacks its final line break is accepted at the next save" with scenarios {
  with_cache(pythons, () => {
    result = run_editing((round, text) => {
      copy if round == 1 { text.trim_suffix("\n") } else { text.cut('\n').1 else "" }
    })

    expect result == freed_python
    expect shown(2).contains("may be cut short") and shown(2).ends_with(shown(1))
  })
}

test "an emptied plan keeps everything" with scenarios {
  with_cache(pythons, () => {
    expect run_command(saving([each("", "\u{feff}")]))
      == CommandResult { stdout: "Deleted 0 artifacts and freed 0 bytes.\n" }
  })
}

test "the heading says that a plan is cut short even if the scan fails" with scenarios {
  with_cache(pythons, () => {
    expect run_during(["delete python3"], () => remove_file("cache/manifest.json")) == unchanged
    expect shown(2).contains("couldn't be scanned") and shown(2).contains("may be cut short")
  })
}

const toolchain = Sample { name: "tools/go", size: 8 }
const toolchain_files: List<(Text, Size)> = [("tools/go/bin/go", 5), ("tools/go/VERSION", 3)]

fn is_toolchain_whole() -> Bool {
  toolchain_files.all(((name, size)) => read_file("cache/{name}") == "x".repeat(size))
}

test "a toolchain in a read-only folder is left whole, until that's writable" with scenarios {
  with_cache([toolchain], files: toolchain_files, () => {
    main_host().run_function(() => {
      file_details.chmod("cache/tools/go/bin", 0o555)
      file_details.chmod("cache/tools", 0o555)
    })

    expect run_command(saving(["delete tools/go\n"])) == CommandResult {
      exit_code: 3,
      stdout: "Deleted 0 artifacts and freed 0 bytes.\n",
      stderr: "sweep: the cleanup is incomplete: \"cache/tools/go\": access is denied\n",
    }

    expect is_toolchain_whole()
    main_host().run_function(() => {
      expect file_details.metadata("cache/tools/go/bin", false)?.mode == 0o555
      expect file_details.metadata("cache/tools", false)?.mode == 0o555
      file_details.chmod("cache/tools", 0o755)
    })

    expect run_command(saving(["delete tools/go\n"], "bob"))
      == CommandResult { stdout: "Deleted 1 artifact and freed 8 bytes.\n" }
  })
}

test "whichever change to the disk fails, what's left of an artifact is whole or is warned of"
    with scenarios {
  with_cache([toolchain], files: toolchain_files, () => {
    main_host().run_function(() => file_details.chmod("cache/tools/go/bin", 0o555))
    passed = each(0..=25)
    result = run_during(["delete tools/go\n"], () => {
      main_host().edit_disk(disk => disk.failing_changes = [passed])
    })

    is_warned_of = result.stderr.ends_with(", and tools/go may be partly removed\n")
    if result.stdout.starts_with("Deleted 1 artifact") {
      expect folders() == ["tools"] and not is_warned_of
    } else if not is_toolchain_whole() {
      expect is_warned_of and result.exit_code == 3 and listed() == ["tools/go"]
    }

    if passed == 25 { expect result.exit_code == 0 }  // So every change has had its turn to fail.
  })
}
