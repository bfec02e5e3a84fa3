// What --print prints.
import server/scenarios { CommandResult, run_command, write_file }
import ../fixtures { Sample, project }
import ../main { folders, has_project, saving, shown, with_cache }

// Expects `--print` with these options to give `output`, for a cache as `with_cache` makes it.
fn expect_printed(samples: [Sample], options: Str, output: Str, files: List<(Text, Size)>? = none) {
  with_cache(samples, files: files, () => {
    expect run_command("cache --print {options}") == CommandResult { stdout: "{output}\n" }
  })
}

const small_app: List<Sample> = [
  Sample { name: "main.o", size: 5, used: :future_hour(1) },
  Sample { name: "a", size: 4, used: :future_hour(2) },
  Sample { name: "b", size: 4, used: :future_hour(3) },
  Sample { name: "c", size: 1, used: :future_hour(4) },
  Sample { name: "app", size: 3, used: :future_hour(9), inputs: ["main.o"] },
]

const objects: List<Sample> = [
  Sample { name: "obj/3f/aa/a.o", size: 4, used: :future_hour(1) },
  Sample { name: "obj/3f/bb/b.o", size: 4, used: :future_hour(2) },
  Sample { name: "obj/7c/c.o", size: 4, used: :future_hour(3) },
]

test "--print prints the proposal without its instructions" with scenarios {
  expect_printed(
    small_app,
    "",
    """
      # As proposed, it deletes 0 of 5 and frees 0 B.

      keep   main.o                           # 5 B, last use is in the future
      keep   a                                # 4 B, last use is in the future
      keep   b                                # 4 B, last use is in the future
      keep   app                              # 3 B, last use is in the future
      keep   c                                # 1 B, last use is in the future
      """,
  )
}

test "--print prints a proposal even for a cache with no artifacts" with scenarios {
  expect_printed([], "", "# As proposed, it deletes 0 of 0 and frees 0 B.\n")
}

test "--print opens no editor and changes nothing, and shows what a run would" with scenarios {
  with_cache(project, () => {
    printed = run_command("{saving(["delete bundle\n"])} --print")
    expect printed.exit_code == 0 and shown(1) == "never shown" and has_project("cache")

    expect run_command(saving(["delete bundle\n"])).exit_code == 0
    expect printed.stdout.starts_with("# As proposed") and shown(1).ends_with(printed.stdout)
  })
}

test "a name that begins another has a line of its own" with scenarios {
  expect_printed(
    [
      Sample { name: "python3.11", size: 9, used: :future_hour(1) },
      Sample { name: "python3", size: 4, used: :future_hour(2) },
    ],
    "--free 9",
    """
      # As proposed, it deletes 1 of 2 and frees 9 B.
      # The goal is 9 B.

      delete python3.11                       # 9 B, last use is in the future
      keep   python3                          # 4 B, last use is in the future
      """,
  )
}

test "an awkward name is quoted, and a long one pushes its reason along" with scenarios {
  expect_printed(
    [
      Sample { name: "my app", size: 4, used: :future_hour(1) },
      Sample { name: "a#1", size: 3, used: :future_hour(1) },
      Sample { name: "tab\there", size: 2, used: :future_hour(1) },
      Sample { name: "toolchains/x86_64-unknown-linux-gnu/gcc", size: 1, used: :future_hour(1) },
    ],
    "",
    """
      # As proposed, it deletes 0 of 4 and frees 0 B.

      keep   "my app"                         # 4 B, last use is in the future
      keep   "a#1"                            # 3 B, last use is in the future
      keep   "tab\\there"                      # 2 B, last use is in the future
      keep   toolchains/x86_64-unknown-linux-gnu/gcc # 1 B, last use is in the future
      """,
  )
}

test "an input may be listed twice" with scenarios {
  expect_printed(
    [
      Sample { name: "obj/a.o", size: 4, used: :future_hour(1) },
      Sample { name: "obj/b.o", size: 2, used: :future_hour(2) },
      Sample {
        name: "app",
        size: 3,
        used: :future_hour(3),
        inputs: ["obj/a.o", "obj/b.o", "obj/a.o"],
      },
    ],
    "--free 5",
    """
      # As proposed, it deletes 2 of 3 and frees 7 B.
      # The goal is 5 B.

      delete obj/a.o                          # 4 B, last use is in the future
      delete app                              # 3 B, last use is in the future
      keep   obj/b.o                          # 2 B, last use is in the future
      """,
    files: [("obj/a.o", 4), ("obj/b.o", 2), ("app/run", 3)],
  )
}

// With a goal

test "a goal spares what's old but needed, and says who needs it" with scenarios {
  expect_printed(
    small_app,
    "--free 7",
    """
      # As proposed, it deletes 2 of 5 and frees 8 B.
      # The goal is 7 B.

      delete a                                # 4 B, last use is in the future
      delete b                                # 4 B, last use is in the future
      keep   c                                # 1 B, last use is in the future
      keep   app                              # 3 B, last use is in the future
      keep   main.o                           # 5 B, last use is in the future, but needed by app
      """,
  )
}

test "a goal that can't be met takes all that it can, and says how far short that is"
    with scenarios {
  expect_printed(
    small_app,
    "--free 0.02KB",
    """
      # As proposed, it deletes 5 of 5 and frees 17 B.
      # That's 3 B short of the goal of 20 B.

      delete main.o                           # 5 B, last use is in the future
      delete a                                # 4 B, last use is in the future
      delete b                                # 4 B, last use is in the future
      delete app                              # 3 B, last use is in the future
      delete c                                # 1 B, last use is in the future
      """,
  )
}

test "with a goal, --days protects all that it alone would keep" with scenarios {
  expect_printed(
    small_app,
    "--free 7B --days 0",
    """
      # As proposed, it deletes 0 of 5 and frees 0 B.
      # That's 7 B short of the goal of 7 B.

      keep   main.o                           # 5 B, last use is in the future, but needed by app
      keep   a                                # 4 B, last use is in the future
      keep   b                                # 4 B, last use is in the future
      keep   app                              # 3 B, last use is in the future
      keep   c                                # 1 B, last use is in the future
      """,
  )
}

test "a goal spares what a larger artifact makes unnecessary" with scenarios {
  samples = [
    Sample { name: "a", size: 2, used: :future_hour(1) },
    Sample { name: "b", size: 3, used: :future_hour(2) },
    Sample { name: "big", size: 9, used: :future_hour(3) },
    Sample { name: "new", size: 1, used: :future_hour(4) },
  ]
  expect_printed(
    samples,
    "--free 10",
    """
      # As proposed, it deletes 2 of 4 and frees 11 B.
      # The goal is 10 B.

      delete big                              # 9 B, last use is in the future
      delete a                                # 2 B, last use is in the future
      keep   b                                # 3 B, last use is in the future
      keep   new                              # 1 B, last use is in the future
      """,
  )
}

test "a goal takes an input's users with it, even a missing one" with scenarios {
  samples = [
    Sample { name: "gcc", size: 9, used: :future_hour(1), inputs: ["gmp"] },
    Sample { name: "gmp", size: 3, used: :future_hour(0) },
    Sample { name: "junk", size: 2, used: :future_hour(2) },
    Sample { name: "x.o", size: 1, used: :future_hour(3), inputs: ["gcc"] },
    Sample { name: "gone.o", size: 6, used: :future_hour(4), inputs: ["gcc"] },
    Sample { name: "new", size: 8, used: :future_hour(5) },
  ]
  expect_printed(
    samples,
    "--free 9",
    """
      # As proposed, it deletes 3 of 6 and frees 10 B.
      # The goal is 9 B.

      delete gcc                              # 9 B, last use is in the future
      delete x.o                              # 1 B, last use is in the future
      delete gone.o                           # missing from the disk, last use is in the future
      keep   junk                             # 2 B, last use is in the future
      keep   gmp                              # 3 B, last use is in the future
      keep   new                              # 8 B, last use is in the future
      """,
    files: [("gcc", 9), ("gmp", 3), ("junk", 2), ("x.o", 1), ("new", 8)],
  )
}

test "a goal takes a cycle as one, and breaks ties by size and then by name" with scenarios {
  samples = [
    Sample { name: "p", size: 2, used: :future_hour(1), inputs: ["q"] },
    Sample { name: "q", size: 2, used: :future_hour(5), inputs: ["p"] },
    Sample { name: "r", size: 3, used: :future_hour(5) },
    Sample { name: "s", size: 3, used: :future_hour(5) },
    Sample { name: "t", size: 1, used: :future_hour(3) },
    Sample { name: "u", size: 1, used: :future_hour(8), inputs: ["v"] },
    Sample { name: "v", size: 1, used: :future_hour(6), inputs: ["w"] },
    Sample { name: "w", size: 7, used: :future_hour(0) },
  ]
  expect_printed(
    samples,
    "--free 4",
    """
      # As proposed, it deletes 2 of 8 and frees 4 B.
      # The goal is 4 B.

      delete p                                # 2 B, last use is in the future
      delete q                                # 2 B, last use is in the future
      keep   t                                # 1 B, last use is in the future
      keep   r                                # 3 B, last use is in the future
      keep   s                                # 3 B, last use is in the future
      keep   u                                # 1 B, last use is in the future
      keep   v                                # 1 B, last use is in the future, but needed by u
      keep   w                                # 7 B, last use is in the future, but needed by u
      """,
  )
}

test "a goal goes by the sizes on the disk, and shows the manifest's where they differ"
    with scenarios {
  expect_printed(
    [
      Sample { name: "shrunk", size: 2_500_000, used: :future_hour(1) },
      Sample { name: "grown", size: 1, used: :future_hour(2) },
      Sample { name: "new", size: 9, used: :future_hour(3) },
    ],
    "--free 5",
    """
      # As proposed, it deletes 2 of 3 and frees 5 B.
      # The goal is 5 B.

      delete grown                            # 3 B (the manifest says 1 B), last use is in the future
      delete shrunk                           # 2 B (the manifest says 2.5 MB), last use is in the future
      keep   new                              # 9 B, last use is in the future
      """,
    files: [("shrunk", 2), ("grown", 3), ("new", 9)],
  )
}

test "a goal compares last uses to the microsecond and across zones, and ignores other fields"
    with scenarios {
  with_cache([], files: [("a", 1), ("b", 1), ("c", 1)], () => {
    write_file(
      "cache/manifest.json",
      """
        \{"version": 3, "artifacts": [
          \{"name": "a", "size": 1, "last_used": "2999-01-01T01:00:00.000001Z", "inputs": [], "sha": "9f"},
          \{"name": "b", "size": 1, "last_used": "2999-01-01T01:00:00Z", "inputs": []},
          \{"name": "c", "size": 1, "last_used": "2999-01-01T02:30:00+02:00", "inputs": []}
        ]}
        """,
    )

    printed = """
      # As proposed, it deletes 1 of 3 and frees 1 B.
      # The goal is 1 B.

      delete c                                # 1 B, last use is in the future
      keep   b                                # 1 B, last use is in the future
      keep   a                                # 1 B, last use is in the future

      """
    expect run_command("cache --free 1 --print") == CommandResult { stdout: printed }
  })
}

// With --prune

test "the proposal counts the folder that a deletion would empty" with scenarios {
  expect_printed(
    objects,
    "--free 4 --prune",
    """
      # As proposed, it deletes 1 of 3 and frees 4 B.
      # The goal is 4 B.
      # Empty folders to remove: 1.

      delete obj/3f/aa/a.o                    # 4 B, last use is in the future
      keep   obj/3f/bb/b.o                    # 4 B, last use is in the future
      keep   obj/7c/c.o                       # 4 B, last use is in the future
      """,
  )
}

test "the proposal counts the folders that would go in turn" with scenarios {
  expect_printed(
    objects,
    "--free 8 --prune",
    """
      # As proposed, it deletes 2 of 3 and frees 8 B.
      # The goal is 8 B.
      # Empty folders to remove: 3.

      delete obj/3f/aa/a.o                    # 4 B, last use is in the future
      delete obj/3f/bb/b.o                    # 4 B, last use is in the future
      keep   obj/7c/c.o                       # 4 B, last use is in the future
      """,
  )
}

test "the proposal doesn't count the cache's own folder, or any towards a goal" with scenarios {
  expect_printed(
    objects,
    "--prune --free 13",
    """
      # As proposed, it deletes 3 of 3 and frees 12 B.
      # That's 1 B short of the goal of 13 B.
      # Empty folders to remove: 5.

      delete obj/3f/aa/a.o                    # 4 B, last use is in the future
      delete obj/3f/bb/b.o                    # 4 B, last use is in the future
      delete obj/7c/c.o                       # 4 B, last use is in the future
      """,
  )
}

test "the proposal has a count of folders even if it's 0" with scenarios {
  expect_printed(
    objects,
    "--prune",
    """
      # As proposed, it deletes 0 of 3 and frees 0 B.
      # Empty folders to remove: 0.

      keep   obj/3f/aa/a.o                    # 4 B, last use is in the future
      keep   obj/3f/bb/b.o                    # 4 B, last use is in the future
      keep   obj/7c/c.o                       # 4 B, last use is in the future
      """,
  )
}

test "without --prune, the proposal has no count of folders" with scenarios {
  expect_printed(
    objects,
    "--free 8",
    """
      # As proposed, it deletes 2 of 3 and frees 8 B.
      # The goal is 8 B.

      delete obj/3f/aa/a.o                    # 4 B, last use is in the future
      delete obj/3f/bb/b.o                    # 4 B, last use is in the future
      keep   obj/7c/c.o                       # 4 B, last use is in the future
      """,
  )
}

test "the proposal counts no folder that's an artifact, is missing or has an unlisted file"
    with scenarios {
  samples = [
    Sample { name: "tools/x/gcc", size: 6, used: :future_hour(1) },
    Sample { name: "tools/y/old.tar", size: 3, used: :future_hour(2) },
    Sample { name: "top.o", size: 2, used: :future_hour(3) },
    Sample { name: "gone/deep/m.o", size: 1, used: :future_hour(4) },
  ]
  files: List<(Text, Size)> = [
    ("tools/x/gcc/bin/cc", 6),
    ("tools/y/old.tar", 3),
    ("tools/y/.lock", 0),
    ("top.o", 2),
  ]
  with_cache(samples, files: files, () => {
    printed = """
      # As proposed, it deletes 4 of 4 and frees 11 B.
      # That's 9 B short of the goal of 20 B.
      # Empty folders to remove: 1.

      delete tools/x/gcc                      # 6 B, last use is in the future
      delete tools/y/old.tar                  # 3 B, last use is in the future
      delete top.o                            # 2 B, last use is in the future
      delete gone/deep/m.o                    # missing from the disk, last use is in the future

      """
    expect run_command("cache --free 20 --prune --print") == CommandResult { stdout: printed }
    expect folders() == ["tools", "tools/x", "tools/x/gcc", "tools/x/gcc/bin", "tools/y"]
  })
}

test "the proposal counts the folder above a toolchain, and none inside it" with scenarios {
  expect_printed(
    [
      Sample { name: "tools/go", size: 8, used: :future_hour(1) },
      Sample { name: "z.tar", size: 2, used: :future_hour(2) },
    ],
    "--free 8 --prune",
    """
      # As proposed, it deletes 1 of 2 and frees 8 B.
      # The goal is 8 B.
      # Empty folders to remove: 1.

      delete tools/go                         # 8 B, last use is in the future
      keep   z.tar                            # 2 B, last use is in the future
      """,
    files: [("tools/go/bin/go", 5), ("tools/go/VERSION", 3), ("z.tar", 2)],
  )
}

test "what an earlier build dropped isn't proposed, and keeps its folder" with scenarios {
  expect_printed(
    [
      Sample { name: "deps/lib", size: 4, used: :future_hour(1) },
      Sample { name: "app", size: 3, used: :future_hour(2) },
    ],
    "--free 10 --prune",
    """
      # As proposed, it deletes 2 of 2 and frees 7 B.
      # That's 3 B short of the goal of 10 B.
      # Empty folders to remove: 0.

      delete deps/lib                         # 4 B, last use is in the future
      delete app                              # 3 B, last use is in the future
      """,
    files: [("deps/lib/x", 4), ("deps/sdk/y", 6), ("app", 3)],
  )
}

test "the proposal for a cache with no artifacts has its shortfall and its count" with scenarios {
  expect_printed(
    [],
    "--free 2kB --prune",
    """
      # As proposed, it deletes 0 of 0 and frees 0 B.
      # That's 2.0 kB short of the goal of 2.0 kB.
      # Empty folders to remove: 0.

      """,
    files: [("obj/a", 3)],
  )
}
