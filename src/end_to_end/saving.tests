// Editors that fail, and plans that are cut short.
import server/scenarios {
  CommandResult, read_file, remove_file, run_command, start_command, wait, write_file,
}
import ../fixtures { Sample, project }
import ../main { everything, on_disk, run_during, saving, shown, unchanged, with_cache }
import ../plan

// python3.11 is stale, and python3 is in use.
const pythons: List<Sample> = [
  Sample { name: "python3.11", size: 9 },
  Sample { name: "python3", size: 4, used: :days_ago(0) },
]

const freed_python = CommandResult { stdout: "Deleted 1 artifact and freed 9 bytes.\n" }

// Runs the command for a user who saves the nth plan as `change(n, shown)`, which is a way to quit
// if that's unchanged.
fn run_editing(change: fn(Int, Str) -> Text) -> CommandResult {
  process = start_command(saving([]))
  wait(30s)
  var round = 1
  while process.exit_code() is none {
    write_file("ann/saved-{round}", change(round, shown(round)))
    wait(1m)
    round += 1
  }

  exit_code = process.exit_code() else panic("it has ended")
  CommandResult { exit_code, stdout: process.stdout(), stderr: process.stderr() }
}

// The plan in the file that a failed run's message names, without its annotations.
fn rescued(result: CommandResult) -> List<Text>? {
  path = try result.stderr.cut_text("and left your edits in ").1
  plan.read(try read_file(path.trim())).map(line => line.text)
}

test "an editor that fails on a reopened plan doesn't lose the edits" with scenarios {
  with_cache(project, () => {
    write_file("ann/fails-2", "")
    expect rescued(run_command(saving(["delete cc # an hour's work\n"])))
      == ["delete cc # an hour's work"]
  })
}

test "whenever the editor fails, the message leads to the plan that was last saved" with scenarios {
  with_cache(project, () => {
    round = each(1..=3)
    saves = each(round - 1, round)
    is_scannable = each(true, false)
    write_file("ann/fails-{round}", "")
    plans = List.filled_by(saves, at => "delete cc # save {at + 1}\n")
    result = run_during(plans, () => if not is_scannable { remove_file("cache/manifest.json") })

    expect result.exit_code == 1 and on_disk() == everything
    expect result.stderr.starts_with("sweep: nothing was deleted: the editor exited with 9")
    expect rescued(result) == plans.last().map(text => [copy text.trim()])
  })
}

test "a plan that's cut short inside a name reopens, and can be mended" with scenarios {
  with_cache(pythons, () => {
    is_mended = each(true, false)
    result = run_editing((round, text) => match round {
      1 => "{text.cut_text("delete python3").0}delete python3"
      _ if is_mended => text.replace("delete python3\n", "delete python3.11\n")
      else => copy text
    })

    expect result == if is_mended { freed_python } else { unchanged }
    expect read_file("cache/python3") == "xxxx"
    expect (read_file("cache/python3.11") is none) == is_mended
    expect shown(2).ends_with("\ndelete python3\n") and shown(2).starts_with("""
      #! Nothing has been deleted yet. The plan's final line break is missing, so its last line may be cut short.
      #! Check that line. To accept the plan as it stands, delete this line and save. Or change it, or quit without changes to give up.
      # To accept this plan
      """)
  })
}

test "a plan that only lacks its final line break is accepted at the next save" with scenarios {
  with_cache(pythons, () => {
    result = run_editing((round, text) => {
      copy if round == 1 { text.trim_suffix("\n") } else { text.cut('\n').1 else "" }
    })

    expect result == freed_python
    expect shown(2).contains("may be cut short") and shown(2).ends_with(shown(1))
  })
}

test "an emptied plan keeps everything" with scenarios {
  with_cache(pythons, () => {
    expect run_command(saving([each("", "\u{feff}")]))
      == CommandResult { stdout: "Deleted 0 artifacts and freed 0 bytes.\n" }
  })
}

test "the heading says that a plan is cut short even if the scan fails" with scenarios {
  with_cache(pythons, () => {
    expect run_during(["delete python3"], () => remove_file("cache/manifest.json")) == unchanged
    expect shown(2).contains("couldn't be scanned") and shown(2).contains("may be cut short")
  })
}
