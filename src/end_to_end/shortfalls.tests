// Edited plans that free less than the goal.
import tasks
import server/scenarios {
  CommandResult, read_file, remove_file, run_command, start_command, wait, write_file,
}
import ../fixtures { Sample }
import ../main { listed, proposed, run_during, saving, shown, unchanged, with_cache }

const abc: List<Sample> = [
  Sample { name: "a", size: 4, used: :days_ago(20) },
  Sample { name: "b", size: 4, used: :days_ago(10) },
  Sample { name: "c", size: 4, used: :days_ago(2) },
]

const freed_a = CommandResult { stdout: "Deleted 1 artifact and freed 4 bytes.\n" }
const freed_two = CommandResult { stdout: "Deleted 2 artifacts and freed 8 bytes.\n" }
const three_short = "4 B. That's 3 B short of the goal of 7 B."

// A plan for a, b and c that deletes those whose names are in `deleted`.
fn deleting(deleted: Str) -> Text {
  ["a", "b", "c"]
    .map(name => "{if deleted.contains(name) { "delete" } else { "keep" }} {name}\n")
    .join("")
}

// What the heading says that the plan frees.
fn figure(round: Int) -> Text? {
  shown(round).lines().filter_map(line => line.strip_prefix("#! As it stands, it frees ")).first()
}

test "a plan that falls short is carried out if it's saved again, and only then" with scenarios {
  with_cache(abc, () => {
    saves = each(1, 2)
    result = run_command("{saving(List.filled(saves, deleting("a")))} --free 7")

    expect proposed() == ["a", "b"] and figure(2) == three_short
    expect shown(2).ends_with(deleting("a")) and not shown(2).contains("#! ^")
    expect result == if saves == 2 { freed_a } else { unchanged }
    expect (read_file("cache/a") is none) == (saves == 2)
  })
}

test "a plan that falls shorter still reopens again" with scenarios {
  with_cache(abc, () => {
    expect run_command("{saving([deleting("a"), deleting(""), deleting("bc")])} --free 7")
      == freed_two
    expect figure(3) == "0 B. That's 7 B short of the goal of 7 B." and listed() == ["a"]
  })
}

test "a shortfall that the proposal showed needs no second look" with scenarios {
  with_cache(abc, () => {
    (deleted, stdout) =
      each(("ab", freed_two.stdout), ("abc", "Deleted 3 artifacts and freed 12 bytes.\n"))
    expect run_command("{saving([deleting(deleted)])} --free 10 --days 7")
      == CommandResult { stdout }
    expect proposed() == ["a", "b"]
      and shown(1).contains("\n# That's 2 B short of the goal of 10 B.\n")
    expect shown(2) == "never shown"
  })
}

test "an artifact that vanishes during the edit can leave the plan short" with scenarios {
  with_cache(abc, () => {
    result = run_during([deleting("ab"), deleting("ab")], () => remove_file("cache/b"), "--free 7")
    expect figure(2) == three_short
    expect result
      == CommandResult { stdout: "Deleted 1 artifact and freed 4 bytes. Already missing: 1.\n" }
  })
}

test "a heading with notes has the figure too, and only the latest figure counts" with scenarios {
  with_cache(abc, () => {
    plans = [deleting("a") + "typo", deleting("ab") + "typo", deleting("a"), deleting("a")]
    expect run_command("{saving(plans)} --free 7") == freed_a
    expect figure(2) == three_short
      and figure(3) == "8 B. The goal is 7 B."
      and figure(4) == three_short
  })
}

test "a failed scan shows no figure, and leaves the one before it standing" with scenarios {
  with_cache(abc, () => {
    is_shown_first = each(true, false)
    plans = [
      deleting(if is_shown_first { "a" } else { "ab" }) + "typo",
      deleting("a"),
      deleting("a"),
    ]
    source = read_file("cache/manifest.json") else panic("it was just written")
    process = start_command("{saving(plans)} --free 7")
    wait(90s)
    remove_file("cache/manifest.json")
    wait(1m)
    write_file("cache/manifest.json", source)

    expect process.wait_for_exit(10m) == if is_shown_first { 0 } else { 1 }
    expect shown(3).contains("couldn't be scanned") and figure(3) is none
    expect figure(4) == if is_shown_first { none } else { some(three_short) }
  })
}

test "a plan that's cut short has its usual notes and figure, which count as shown" with scenarios {
  with_cache(abc, () => {
    plans: List<Text> = ["delete a\ndelete", "delete a\n"]
    expect run_during(plans, () => write_file("cache/a", "yyyy"), "--free 7") == freed_a
    expect shown(2).lines()[0].ends_with(`may be cut short. See the 2 notes marked "#! ^" below.`)
    expect figure(2) == three_short
    expect shown(2).contains("\ndelete a\n#! ^ was used or changed")
      and shown(2).contains("\ndelete\n#! ^ expected")
  })
}

test "a change still has to be confirmed when it's marked to make up a shortfall" with scenarios {
  with_cache(abc, () => {
    plans = [deleting("a"), deleting("ac"), deleting("ac")]
    expect run_during(plans, () => write_file("cache/c", "yyyy"), "--free 7") == freed_two
    expect shown(3).ends_with("even one that only removes this note\n")
  })
}

test "a run whose deletions another has made meanwhile is told that it falls short" with scenarios {
  with_cache(abc, () => {
    commands = ["ann", "bob"].map(user => "{saving([deleting("ab")], user)} --free 7")
    results = simulate(only: [], () => tasks.map(commands, command => run_command(command)))

    expect results.has(freed_two) and results.has(unchanged) and listed() == ["c"]
    expect ["ann", "bob"].any(user => {
      read_file("{user}/shown-2") is some(text) and text.contains("frees 0 B. That's 7 B short")
    })
  })
}
