// Removals that fail.
import file_details
import server/scenarios { CommandResult, main_host, power_loss, read_file, run_command }
import ../fixtures { Sample, project }
import ../main { everything, folders, listed, on_disk, run_during, saving, with_cache }

const toolchain = Sample { name: "tools/go", size: 8 }
const toolchain_files: List<(Text, Size)> = [("tools/go/bin/go", 5), ("tools/go/VERSION", 3)]

fn is_toolchain_whole() -> Bool {
  toolchain_files.all(((name, size)) => read_file("cache/{name}") == "x".repeat(size))
}

test "a removal that fails exits with 3, and reports what was freed before it" with scenarios {
  with_cache(project, () => {
    main_host().run_function(() => file_details.chmod("cache/obj", 0o555))
    expect run_command(saving(["delete obj/old\ndelete bundle\n"])) == CommandResult {
      exit_code: 3,
      stdout: "Deleted 1 artifact and freed 50 bytes.\n",
      stderr: "sweep: the cleanup is incomplete: \"cache/obj/old\": access is denied\n",
    }
  })
}

test "whatever fails, what's kept survives and a second run finishes the job" with scenarios {
  with_cache(project, () => {
    text = "delete obj/old\ndelete bundle\n"
    command = saving([text])
    first = simulate(() => run_command(command))
    power_loss()

    expect on_disk().starts_with(["cc", "obj/lib", "app"])
    expect on_disk().all(name => listed().has(name))
    if first.exit_code == 0 {
      expect first.stdout == "Deleted 2 artifacts and freed 57 bytes.\n"
      expect listed() == on_disk()
    }

    if listed() == everything {
      expect run_command(saving([text], user: "bob")).exit_code == 0
    }

    power_loss()
    expect on_disk() == ["cc", "obj/lib", "app"] and listed() == on_disk()
  })
}

test "a toolchain in a read-only folder is left whole, until that's writable" with scenarios {
  with_cache([toolchain], files: toolchain_files, () => {
    main_host().run_function(() => {
      file_details.chmod("cache/tools/go/bin", 0o555)
      file_details.chmod("cache/tools", 0o555)
    })

    expect run_command(saving(["delete tools/go\n"])) == CommandResult {
      exit_code: 3,
      stdout: "Deleted 0 artifacts and freed 0 bytes.\n",
      stderr: "sweep: the cleanup is incomplete: \"cache/tools/go\": access is denied\n",
    }

    expect is_toolchain_whole()
    main_host().run_function(() => {
      expect file_details.metadata("cache/tools/go/bin", false)?.mode == 0o555
      expect file_details.metadata("cache/tools", false)?.mode == 0o555
      file_details.chmod("cache/tools", 0o755)
    })

    expect run_command(saving(["delete tools/go\n"], "bob"))
      == CommandResult { stdout: "Deleted 1 artifact and freed 8 bytes.\n" }
  })
}

test "whichever change to the disk fails, what's left of an artifact is whole or is warned of"
    with scenarios {
  with_cache([toolchain], files: toolchain_files, () => {
    main_host().run_function(() => file_details.chmod("cache/tools/go/bin", 0o555))
    passed = each(0..=25)
    result = run_during(["delete tools/go\n"], () => {
      main_host().edit_disk(disk => disk.failing_changes = [passed])
    })

    is_warned_of = result.stderr.ends_with(", and tools/go may be partly removed\n")
    if result.stdout.starts_with("Deleted 1 artifact") {
      expect folders() == ["tools"] and not is_warned_of
    } else if not is_toolchain_whole() {
      expect is_warned_of and result.exit_code == 3 and listed() == ["tools/go"]
    }

    if passed == 25 { expect result.exit_code == 0 }  // So every change has had its turn to fail.
  })
}
