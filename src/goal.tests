const sizes: List<(Text, Int)> = [
  ("7", 7),
  ("7B", 7),
  ("007b", 7),
  ("7.0", 7),
  ("0.02KB", 20),
  ("1.001kB", 1001),
  (".5mb", 500_000),
  ("4.35Gb", 4_350_000_000),
  ("100GB", 100_000_000_000),
  ("0.000000000001TB", 1),
  ("1.500000000000000000000000tb", 1_500_000_000_000),
  ("9007.199254740993TB", 9_007_199_254_740_993),
  ("9223372036854775807", Int.max_value()),
]

test "a size is read exactly, in powers of 1,000" {
  (text, bytes) = each(sizes)
  expect Goal.read(text) == Goal { bytes }
}

test "a size has to come to a whole number of bytes above 0" {
  expect Goal.read(each("0", "0.0GB", "-1", "1.5", "1.5B", "1.0001kB", "9223372036854775808"))
    is none
}

test "nothing else is a size" {
  expect Goal.read(each("", ".", "GB", ".GB", "+1", "1e3", "1,000", "1.2.3MB", "1.-5kB")) is none
}

test "nothing else is a unit" {
  expect Goal.read("1{each("k", "G", "KiB", "PB", " GB", "BB", ".\u{e9}kB", ".00\u{e9}kB")}")
    is none
}

test "a goal reads back as it's printed" (goal: Goal) { expect Goal.read("{goal}") == goal }

test "any text is either read or refused" (text: Text) {
  if Goal.read(text) is some(goal) { expect goal.bytes > 0 }
}

test "a plan meets the goal from its last byte on" {
  goal = Goal { bytes: 2500 }
  expect goal.describe(each(2500, 9000)) == "The goal is 2.5 kB."
  expect goal.describe(2499) == "That's 1 B short of the goal of 2.5 kB."
  expect goal.describe(0) == "That's 2.5 kB short of the goal of 2.5 kB."
}
