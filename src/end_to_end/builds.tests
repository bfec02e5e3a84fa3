// Builds and other runs that use the cache at the same time.
import io
import tasks
import server/scenarios {
  CommandResult, main_host, read_file, remove_file, run_command, start_command, wait, write_file,
}
import ../fixtures { Sample, files_of, manifest_of, project }
import ../main {
  everything, has_project, listed, on_disk, run_during, saving, shown, unchanged, with_cache,
}

const long_wait = "sweep: still waiting, because a build or another run holds the cache's lock. "
  + "Builds that queue for it go first, so pause them until sweep has had its turn. "
  + "Or press Ctrl-C to give up, which deletes nothing and discards any edits.\n"

// A build that holds the cache's lock while it adds an artifact that needs bundle. Under
// `run_during`, it ends 5 seconds after the user saves.
fn build_on_bundle() {
  _lock = io.lock("cache/")
  _ = tasks.sleep(35s)
  built = Sample { name: "new", inputs: ["bundle"] }
  io.save("cache/manifest.json", manifest_of(project + [built]))
}

// Changes during the edit

test "what a build comes to need during the edit is protected" with scenarios {
  with_cache(project, () => {
    result = run_during(["delete bundle\n"], () => {
      write_file(
        "cache/manifest.json",
        manifest_of(project + [Sample { name: "new", inputs: ["bundle"] }]),
      )
    })

    expect result == unchanged and on_disk() == everything
    expect shown(2).ends_with(
      "delete bundle\n#! ^ can't be deleted: new has no line, so it's kept, and needs it\n"
    )
  })
}

test "an artifact that changes during the edit has to be confirmed" with scenarios {
  with_cache(project, () => {
    is_rebuilt = each(true, false)
    result = run_during(["delete bundle\n", "delete bundle\n"], () => {
      if is_rebuilt {
        write_file("cache/bundle", "y".repeat(50))
      } else {
        write_file(
          "cache/manifest.json",
          manifest_of(project[..4] + [Sample { ..project[4], used: :days_ago(0) }]),
        )
      }
    })

    expect shown(2).contains("delete bundle\n#! ^ was used or changed while you were editing")
    expect result == CommandResult { stdout: "Deleted 1 artifact and freed 50 bytes.\n" }
  })
}

test "a change is confirmed even if its line only says delete after a reopening" with scenarios {
  with_cache(project, () => {
    first = each("delte bundle\n", "keep bundle\ndelete cc\n", "keep bundle\ndelete bundle\n")
    result = run_during(
      [first, "delete bundle\n", "delete bundle\n"],
      () => write_file("cache/bundle", "rebuilt"),
    )

    expect shown(3).contains("delete bundle\n#! ^ was used or changed while you were editing")
    expect result == CommandResult { stdout: "Deleted 1 artifact and freed 7 bytes.\n" }
  })
}

test "a build that doesn't touch the deletions doesn't reopen the plan" with scenarios {
  with_cache(project, () => {
    result = run_during(["keep bundle\ndelete app\n"], () => {
      write_file("cache/cc", "rebuilt")
      write_file("cache/manifest.json", manifest_of(project[..4] + [Sample { name: "new" }]))
    })

    expect result == CommandResult { stdout: "Deleted 1 artifact and freed 20 bytes.\n" }
    expect read_file("cache/manifest.json") is some(text)
      and text.contains(`"new"`)
      and not text.contains(`"app"`)
  })
}

test "a manifest that breaks during the edit doesn't lose the user's edits" with scenarios {
  with_cache(project, () => {
    expect run_during(["delete bundle\n"], () => remove_file("cache/manifest.json")) == unchanged
    expect shown(2) == """
      #! Nothing has been deleted yet, because the cache couldn't be scanned: "cache/manifest.json": no such file or folder
      #! To try again, delete this line and save. Quit without changes to give up.
      delete bundle

      """
  })
}

test "a cache that's moved aside during the edit is left alone" with scenarios {
  with_cache(project, () => {
    _ = run_during(["delete bundle\n"], () => {
      main_host().run_function(() => io.rename("cache", "backup"))
      for path, contents in files_of(project) { write_file(path, contents) }
    })

    expect has_project("backup")
  })
}

test "the cache is whichever folder has its name when the plan is saved" with scenarios {
  with_cache(project, () => {
    (is_moved, is_replaced) = (each(true, false), each(true, false))
    result = run_during(["delete bundle\n", "delete bundle\n"], () => {
      main_host().run_function(() => {
        if is_moved { io.rename("cache", "backup") } else { io.remove_tree("cache") }
      })

      if is_replaced {
        for path, contents in files_of(project) { write_file(path, contents) }
      }
    })

    expect has_project("backup") == is_moved
    if is_replaced {
      expect shown(2).contains("delete bundle\n#! ^ was used or changed")
      expect result == CommandResult { stdout: "Deleted 1 artifact and freed 50 bytes.\n" }
      expect on_disk() == everything[..4] and listed() == on_disk()
    } else {
      expect result == unchanged
      expect shown(3).contains("couldn't be scanned") and shown(3).ends_with("\ndelete bundle\n")
    }
  })
}

// Taking turns at the lock

test "a plan that's saved during a build waits for the build's lock" with scenarios {
  with_cache(project, () => {
    result =
      run_during(["delete bundle\n"], () => { main_host().run_function(() => build_on_bundle()) })

    expect result == unchanged and on_disk() == everything
    expect shown(2).contains("can't be deleted: new has no line")
  })
}

test "a long wait for the lock says so once, and goes on for as long as it takes" with scenarios {
  with_cache(project, () => {
    (held, stderr): (Duration, Text) = each((5s, ""), (15s, long_wait), (1h, long_wait))
    (option, is_after_save) = each(("--print", false), ("", false), ("", true))
    command = "{saving(["delete bundle\n"])} {option}"
    early = if is_after_save { some(start_command(command)) } else { none }
    if is_after_save { wait(59s) }
    process = main_host().run_function(() => {
      _lock = io.lock("cache/")
      started = early else start_command(command)
      _ = tasks.sleep(held)
      expect started.exit_code() is none and on_disk() == everything
      started
    })

    expect process.wait_for_exit(10m) == 0 and process.stderr() == stderr
  })
}

test "a reopened plan doesn't hold up another run" with scenarios {
  with_cache(project, () => {
    waiting = start_command(saving(["delete cc\n"]))
    wait(90s)
    expect shown(2).contains("#! ^ can't be deleted")
    expect run_command("cache").stderr
      == "sweep: nothing was deleted: neither VISUAL nor EDITOR names an editor\n"
    expect waiting.exit_code() is none and waiting.wait_for_exit(1m) == 1
  })
}

test "two runs at once count each artifact once" with scenarios {
  with_cache(project, () => {
    commands = [
      saving(["delete bundle\ndelete app\n"]),
      saving(["delete bundle\ndelete obj/old\n"], user: "bob"),
    ]
    results = simulate(only: [], () => tasks.map(commands, command => run_command(command)))

    expect results.all(result => result.exit_code == 0) and on_disk() == ["cc", "obj/lib"]
    expect results.map(result => result.stdout) is [
      "Deleted 2 artifacts and freed 70 bytes.\n",
      "Deleted 1 artifact and freed 7 bytes. Already missing: 1.\n",
    ]
      | [
        "Deleted 1 artifact and freed 20 bytes. Already missing: 1.\n",
        "Deleted 2 artifacts and freed 57 bytes.\n",
      ]
  })
}
