// Artifacts that a build drops from the manifest during the edit.
import io
import server/scenarios { CommandResult, main_host, read_file, remove_file, write_file }
import ../fixtures { Sample, make_link, manifest_of, project }
import ../main { everything, folders, on_disk, run_during, shown, unchanged, with_cache }

// Runs the command on a cache where app links to sdk and sdk links to lib, and all three are stale.
// A build drops sdk from the manifest during the first edit, and leaves its files.
fn run_dropping_sdk(plans: [Text], check: fn(CommandResult)) {
  (app, lib) = (Sample { name: "app" }, Sample { name: "lib" })
  links: List<(Text, Text)> = [("app/sdk", "../sdk"), ("sdk/lib", "../lib")]
  with_cache([app, Sample { name: "sdk" }, lib], files: [("lib/a", 4)], links: links, () => {
    check(run_during(plans, () => write_file("cache/manifest.json", manifest_of([app, lib]))))
  })
}

test "a file that the manifest drops during the edit is left alone" with scenarios {
  with_cache(project, () => {
    result = run_during(
      ["delete bundle\n"],
      () => write_file("cache/manifest.json", manifest_of(project[..4])),
    )
    expect result.stdout == "Deleted 0 artifacts and freed 0 bytes. No longer listed: 1.\n"
    expect on_disk() == everything
  })
}

test "a dropped artifact is only counted as missing if it's gone" with scenarios {
  samples = [("a", 4), ("b", 3), ("obj/c", 2)].map(((name, size)) => Sample { name, size })
  with_cache(samples, () => {
    result = run_during(["delete a\ndelete b\ndelete obj/c\n"], () => {
      write_file("cache/manifest.json", manifest_of(samples[2..]))
      remove_file("cache/b")
    }, "--prune")

    expect result == CommandResult {
      stdout: "Deleted 1 artifact and freed 2 bytes. Already missing: 1. No longer listed: 1. Empty folders removed: 1.\n",
    }

    expect read_file("cache/a") == "xxxx"
  })
}

test "a dropped artifact whose name now leads through a link doesn't fail the scan" with scenarios {
  with_cache(project, () => {
    result = run_during(["delete bundle\n", "delete bundle\n"], () => {
      write_file("cache/manifest.json", manifest_of([
        project[0],
        Sample { ..project[4], inputs: [] },
      ]))
      main_host().run_function(() => {
        io.rename("cache/obj", "cache/moved")
        make_link("obj", "moved")
      })
    })

    expect result == CommandResult { stdout: "Deleted 1 artifact and freed 50 bytes.\n" }
  })
}

test "a kept artifact that the manifest drops during the edit still protects its inputs"
    with scenarios {
  with_cache(project, () => {
    result = run_during(
      ["keep bundle\ndelete obj/old\n"],
      () => write_file("cache/manifest.json", manifest_of(project[..4])),
    )
    expect result == unchanged and on_disk() == everything
    expect shown(2).ends_with("#! ^ can't be deleted: bundle is kept, and needs it\n")
  })
}

test "the links of a kept artifact are read anew even after the manifest drops it" with scenarios {
  tars = [Sample { name: "old.tar" }, Sample { name: "older.tar" }]
  links: List<(Text, Text)> = [("envs/app/data", "../../older.tar")]
  samples = tars[..] + [Sample { name: "envs/app" }]
  with_cache(samples, files: [("old.tar", 1), ("older.tar", 1)], links: links, () => {
    result = run_during(["keep envs/app\ndelete old.tar\ndelete older.tar\n"], () => {
      write_file("cache/manifest.json", manifest_of(tars))
      main_host().run_function(() => {
        io.remove("cache/envs/app/data")
        make_link("envs/app/data", "../../old.tar")
      })
    })

    expect result == unchanged
    expect shown(2).ends_with("""
      delete old.tar
      #! ^ can't be deleted: envs/app is kept, and needs it (through the link envs/app/data)
      delete older.tar

      """)
  })
}

test "what a kept link reaches through a dropped artifact is protected" with scenarios {
  plans: List<Text> = ["keep app\ndelete sdk\ndelete lib\n", "keep app\ndelete sdk\nkeep lib\n"]
  run_dropping_sdk(plans, result => {
    expect read_file("cache/lib/a") == "xxxx"
    expect main_host().run_function(() => io.read_text("cache/app/sdk/lib/a")) == "xxxx"
    expect shown(2).ends_with("""
      keep app
      delete sdk
      delete lib
      #! ^ can't be deleted: app is kept, and needs it (through the link sdk/lib)

      """)
    expect result
      == CommandResult { stdout: "Deleted 0 artifacts and freed 0 bytes. No longer listed: 1.\n" }
  })
}

test "a dropped artifact that nothing kept links into protects nothing" with scenarios {
  run_dropping_sdk(["delete app\ndelete sdk\ndelete lib\n"], result => {
    expect result
      == CommandResult { stdout: "Deleted 2 artifacts and freed 10 bytes. No longer listed: 1.\n" }
    expect folders() == ["sdk"]
  })
}
