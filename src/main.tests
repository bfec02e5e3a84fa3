// These tests run the real main on a simulated machine.
import server/scenarios { CommandResult, run_command, write_file }

test "a cache that can't be read exits with 2" with scenarios {
  scenarios.run(main, autostart: false, files: [("cache/a", "")], () => {
    expect run_command("cache") == CommandResult {
      exit_code: 2,
      stderr: "sweep: \"cache/manifest.json\": no such file or folder\n",
    }

    write_file("cache/manifest.json", "\{}")
    expect run_command("cache")
      == CommandResult { exit_code: 2, stderr: "sweep: manifest.json: \"artifacts\": is needed\n" }
  })
}
