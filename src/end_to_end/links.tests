// What symbolic links protect.
import io
import server/scenarios { CommandResult, main_host, read_file, run_command }
import ../fixtures { Sample, make_link }
import ../main { proposed, run_during, saving, shown, with_cache }
import ../manifest

test "links and recorded inputs form one chain, which can be deleted as a whole" with scenarios {
  samples = [
    Sample { name: "app", used: :days_ago(0) },
    Sample { name: "current" },
    Sample { name: "gcc-12", inputs: ["gmp"] },
    Sample { name: "gmp" },
    Sample { name: "gcc-11" },
  ]
  links: List<(Text, Text)> = [
    ("app", "latest/bin/cc"),
    ("latest", "current"),
    ("current", "gcc-12"),
  ]
  with_cache(
    samples,
    files: [("gcc-12/bin/cc", 1), ("gmp", 1), ("gcc-11", 1)],
    links: links,
    () => {
      all = samples.map(sample => "delete {sample.name}\n").join("")
      expect run_command(saving([all.replace("delete app", "keep app"), all]))
        == CommandResult { stdout: "Deleted 5 artifacts and freed 22 bytes.\n" }

      expect proposed() == ["gcc-11"]
      expect shown(2).ends_with("""
        keep app
        delete current
        #! ^ can't be deleted: app is kept, and needs it (through the link app)
        delete gcc-12
        #! ^ can't be deleted: app is kept, and needs it (through the link app)
        delete gmp
        #! ^ can't be deleted: app is kept, and needs it (as an input of gcc-12)
        delete gcc-11

        """)
    },
  )
}

test "links to a folder of artifacts, to themselves and out of the cache need nothing"
    with scenarios {
  samples = [Sample { name: "app", used: :days_ago(0) }, Sample { name: "tools/old" }]
  links: List<(Text, Text)> = [
    ("app/tools", "../tools"),
    ("app/loop", "loop"),
    ("app/sh", "/bin/sh"),
  ]
  with_cache(samples, files: [("tools/old", 1)], links: links, () => {
    expect run_command(saving(["delete tools/old\n"]))
      == CommandResult { stdout: "Deleted 1 artifact and freed 1 byte.\n" }
    expect proposed() == ["tools/old"]
  })
}

test "a link that's made during the edit reopens the plan at each save" with scenarios {
  samples = [
    Sample { name: "app", used: :days_ago(0) },
    Sample { name: "old.tar" },
    Sample { name: "older.tar" },
  ]
  with_cache(samples, files: [("app/run", 1), ("old.tar", 1), ("older.tar", 1)], () => {
    (mended, left) =
      each(("delete older.tar\n", "old.tar"), ("delete old.tar\ndelete app\n", "older.tar"))
    refused = "delete old.tar\n"

    // The last save confirms the deletion of app, which has changed.
    result = run_during(
      [copy refused, copy refused, copy mended, copy mended],
      () => main_host()
        .run_function(() => { make_link("app/data", "{io.real_path("cache")}/old.tar") }),
    )

    expect proposed() == ["old.tar", "older.tar"]
    for round in [2, 3] {
      expect shown(round).ends_with(
        "delete old.tar\n#! ^ can't be deleted: app has no line, so it's kept, and needs it (through the link app/data)\n"
      )
    }

    expect result.exit_code == 0
    expect ["old.tar", "older.tar"].filter(name => read_file("cache/{name}") is not none) == [left]
    expect read_file("cache/manifest.json") is some(text)
      and manifest.parse(text).all((_, entry) => entry.inputs.is_empty())
  })
}
