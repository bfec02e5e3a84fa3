test "a refusal's first line has the warning of a cut, and then points to the notes" {
  expect for_refusal(1, Goal { bytes: 7 }, 4, is_cut_short: true) == [
    `Nothing has been deleted yet. The plan's final line break is missing, so its last line may be cut short. See the 1 note marked "#! ^" below.`,
    "As it stands, it frees 4 B. That's 3 B short of the goal of 7 B.",
    "Change the plan and save it again, or quit without changes to give up.",
  ]
}

test "after a failed scan, the warning of a cut has a line of its own" {
  expect for_failed_scan("it's gone", is_cut_short: true) == [
    "Nothing has been deleted yet, because the cache couldn't be scanned: it's gone",
    "The plan's final line break is missing, so its last line may be cut short.",
    "To try again, delete this line and save. Quit without changes to give up.",
  ]
}
