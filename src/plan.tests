fn meanings(text: Str) -> List<Meaning> { read(text).map(line => line.meaning) }

test "spacing and comments don't matter" {
  line = each("delete a/b", " \tdelete\ta/b  # why", `delete "a/b"# why`, "\u{feff}delete a/b\r\n")
  expect meanings(line) == [:decision(:delete, "a/b")]
}

expect meanings("\n  # delete a\nkeep a # delete b") == [:comment, :comment, :decision(:keep, "a")]

test "a line that could be misread is malformed" {
  line = each(
    "delete",
    "delete # a",
    "remove a",
    "deletea",
    "delete a b",
    "keep delete a",
    `delete "a`,
    `delete "a\`,
    `delete "a\é"`,
    `delete "a"b`,
  )
  expect meanings(line) == [:malformed]
}

test "awkward names read back" {
  name = each("a b", " a ", "#a", "#!a", `"a"`, `a\`, `a \`, "a\ndelete b", "a\r", "a\u{c}", "é")
  expect meanings(decision_line(:keep, name, "why\ndelete b")) == [:decision(:keep, name)]
}

test "any line that's written reads back" (mark: Mark, name: Text, reason: Text) {
  if name.is_empty() { return }  // A manifest with an empty name is refused.
  expect meanings(decision_line(mark, name, reason)) == [:decision(mark, name)]
}

test "new annotations replace the old ones, and leave the user's lines as they were" {
  lines = read("#! old\nkeep  a # mine\n  #! ^ old\ndelete b\n")
  expect annotate(lines, ["top"], [Annotation { at: 0, message: "one\ndelete a" }])
    == "#! top\nkeep  a # mine\n#! ^ one\u{fffd}delete a\ndelete b\n"
}

test "a line comes back exactly, whatever it starts or ends with" {
  lines = read("#! old\n{each("", "\u{feff}", " ")}keep a{each("", "\r", "\r\r", "\r\r\n")}")
  expect lines.size == 1 and read(annotate(lines, ["top"], [])) == lines
}

type Piece = written(Mark, Text) | typed(Text)

test "annotations never change what a plan means" (
  pieces: List<Piece>,
  heading: Text,
  notes: List<(u8, Text)>,
) {
  text = pieces
    .map(piece => match piece {
      :written(mark, name) => decision_line(mark, name, "why")
      :typed(line) => line
    })
    .join("\n")

  annotations = notes.map(((at, message)) => Annotation { at, message })
  expect meanings(annotate(read(text), [heading], annotations)) == meanings(text)
}

expect label("a\u{202e}o.exe") == `"a\u202eo.exe"`

test "a line has nothing that's unsafe to show, and still reads back" {
  code = each(0, 0x600, 0x2000, 0x10fe80) + each(0..0x100)
  name = "a{Char.of(u32(code)) else panic("none of them is a surrogate")}b"
  line = decision_line(:keep, name, name)
  expect not line.char_list().any(c => c.is_unsafe_to_print())
  expect meanings(line) == [:decision(:keep, name)]
}
