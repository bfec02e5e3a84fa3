// What --prune removes.
import file_details
import io
import tasks
import server/scenarios {
  CommandResult, main_host, power_loss, read_file, remove_file, run_command,
}
import ../fixtures { Sample }
import ../main { folders, listed, proposed, saving, shown, unchanged, with_cache }

// Each object has a folder of its own, and only c.o is in use.
const objects: List<Sample> = [
  Sample { name: "obj/3f/aa/a.o", size: 4, used: :days_ago(99) },
  Sample { name: "obj/3f/bb/b.o", size: 4, used: :days_ago(99) },
  Sample { name: "obj/7c/c.o", size: 4, used: :days_ago(2) },
]

const object_folders: List<Text> = ["obj", "obj/3f", "obj/3f/aa", "obj/3f/bb", "obj/7c"]
const stale_objects = "delete obj/3f/aa/a.o\ndelete obj/3f/bb/b.o\n"

const pruned_two = CommandResult {
  stdout: "Deleted 2 artifacts and freed 8 bytes. Empty folders removed: 2.\n",
}

test "--prune removes the folders that a cleanup empties, working upwards" with scenarios {
  with_cache(objects, () => {
    expect run_command("{saving([stale_objects])} --prune") == CommandResult {
      stdout: "Deleted 2 artifacts and freed 8 bytes. Empty folders removed: 3.\n",
    }

    expect proposed() == ["obj/3f/aa/a.o", "obj/3f/bb/b.o"]
    expect folders() == ["obj", "obj/7c"] and read_file("cache/obj/7c/c.o") == "xxxx"
  })
}

test "every folder stays if the user quits, or doesn't give --prune" with scenarios {
  with_cache(objects, () => {
    expect run_command("{saving([])} --prune") == unchanged and folders() == object_folders
    expect run_command(saving([stale_objects], "bob"))
      == CommandResult { stdout: "Deleted 2 artifacts and freed 8 bytes.\n" }
    expect folders() == object_folders
  })
}

test "--prune follows the plan that was saved, and not the proposal" with scenarios {
  with_cache(objects, () => {
    text = "delete obj/3f/aa/a.o\nkeep obj/3f/bb/b.o\ndelete obj/7c/c.o\n"
    expect run_command("{saving([text])} --prune") == pruned_two
    expect folders() == ["obj", "obj/3f", "obj/3f/bb"]
  })
}

test "--prune takes a missing artifact's folder, but not one that never had any" with scenarios {
  with_cache(objects, () => {
    remove_file("cache/obj/3f/aa/a.o")
    main_host().run_function(() => io.make_folders("cache/obj/3f/cc"))
    expect run_command("{saving([stale_objects])} --prune") == CommandResult {
      stdout: "Deleted 1 artifact and freed 4 bytes. Already missing: 1. Empty folders removed: 2.\n",
    }

    expect folders() == ["obj", "obj/3f", "obj/3f/cc", "obj/7c"]
  })
}

test "a folder that can't be removed stays, with no message" with scenarios {
  with_cache(objects, () => {
    main_host().run_function(() => file_details.chmod("cache/obj", 0o555))
    expect run_command("{saving([stale_objects])} --prune") == pruned_two
    expect folders() == ["obj", "obj/3f", "obj/7c"]
    expect shown(1).contains("\n# Empty folders to remove: 3.\n")
  })
}

test "--prune leaves a cache with no artifacts alone" with scenarios {
  with_cache([], files: [("obj/a", 3)], () => {
    expect run_command("cache --prune")
      == CommandResult { stdout: "Deleted 0 artifacts and freed 0 bytes.\n" }
    expect read_file("cache/obj/a") == "xxx"
  })
}

test "whatever fails, no folder goes before the manifest's update" with scenarios {
  with_cache(objects, () => {
    command = "{saving([stale_objects])} --prune"
    result = simulate(() => run_command(command))
    power_loss()

    expect read_file("cache/obj/7c/c.o") == "xxxx"
    if result.exit_code == 0 { expect listed() == ["obj/7c/c.o"] }
    if listed() != ["obj/7c/c.o"] { expect folders() == object_folders }
  })
}

test "the folders that were reported as removed don't come back after a power cut" with scenarios {
  with_cache(objects, () => {
    expect run_command("{saving([stale_objects])} --prune").exit_code == 0
    power_loss()
    expect folders() == ["obj", "obj/7c"]
  })
}

test "two runs at once remove the folder that they empty between them, once" with scenarios {
  with_cache(objects, () => {
    commands = [("ann", "aa/a.o"), ("bob", "bb/b.o")].map(
      ((user, name)) => "{saving(["delete obj/3f/{name}\n"], user)} --prune"
    )
    results = simulate(only: [], () => tasks.map(commands, command => run_command(command)))

    expect folders() == ["obj", "obj/7c"]
    for count in [1, 2] {
      expect results.has(CommandResult {
        stdout: "Deleted 1 artifact and freed 4 bytes. Empty folders removed: {count}.\n",
      })
    }
  })
}
