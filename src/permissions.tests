import file_details
import system { FakeDisk }
import unix { FakeProcess, FileControl, FileInfo, Process }
import ./cache { Cache }
import ./editor { Editor }
import ./fixtures { AgreeableUser, list_artifacts }
import ./session

with Editor = AgreeableUser {},
  Process = FakeProcess.new(),
  Fs, Disk, FileInfo, FileControl = FakeDisk.new()

test "a toolchain with a read-only folder goes whole" {
  for (name, contents) in [("a", "123"), ("pkg/b", "12345"), ("z", "12")] {
    Fs.write_file("cache/go/{name}", contents)
  }

  file_details.chmod("cache/go/pkg", 0o555)
  list_artifacts(recent: [], stale: ["go"])
  report = session.run(Cache("cache"), 30)

  expect report.summary() == "Deleted 1 artifact and freed 10 bytes."
  expect report.failure is none and not Fs.is_folder("cache/go")
}
