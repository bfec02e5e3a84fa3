import tasks

fn entry_json(name: Str, inputs: [Text] = []) -> Text {
  fields = `"size":1,"last_used":"2027-01-01T00:00:00Z"`
  "\{\"name\":{json.quote(name)},{fields},\"inputs\":{json.encode(inputs)}}"
}

fn listing(entries: [Text]) -> Text { "\{\"artifacts\":[{entries.join(",")}]}" }

fn refusal(source: Str) -> Text {
  _ = parse(source) catch e { return e.reason }
  "accepted"
}

test "entries keep their order, and may form a cycle" {
  entries = parse(listing([entry_json("z", ["a/b"]), entry_json("a/b", ["z", "a/b"])]))
  expect entries.keys() == ["z", "a/b"]
  expect entries["z"].inputs == ["a/b"] and entries["z"].size == 1
}

test "a name can't leave the cache, or have a second spelling" {
  name = each("", "/etc/passwd", "../a", "a/../b", "./a", "a//b", "a/", ".", "a\0b")
  expect refusal(listing([entry_json(name)]))
    == "{json.quote(name)} isn't a plain path inside the cache"
}

test "entries that contradict each other are refused" {
  expect refusal(listing([entry_json("Manifest.json")])) == `"Manifest.json" is the manifest itself`
  expect refusal(listing([entry_json("a"), entry_json("a")])) == `"a" is listed twice`
  expect refusal(listing([entry_json("a", ["./b"]), entry_json("b")]))
    == `"a" has the input "./b", which isn't listed`
  expect refusal(listing([entry_json("a/b/c"), entry_json("a")]))
    == `"a/b/c" is inside the artifact "a"`
  expect refusal(listing([entry_json("a/b"), entry_json("a/bc")])) == "accepted"
}

test "a field that's missing, repeated or out of range is refused" {
  (from, to) = each(
    (`"inputs"`, `"input"`),
    (`"inputs":[]`, `"inputs":["a"],"inputs":[]`),
    (`"size":1`, `"size":-1`),
    ("2027-01-01T00:00:00Z", "yesterday"),
  )
  expect parse(listing([entry_json("a").replace(from, to)])) fails Invalid { .. }
}

test "a damaged manifest doesn't crash or hang the parser" (position: u16, new_byte: u8?) {
  var source = copy listing([entry_json("é/a", ["b"]), entry_json("b")]).bytes
  index = Int(position) % source.size
  if new_byte is some(byte) { source[index] = byte } else { source.truncate(index) }
  _ = tasks.isolated(limits: tasks.Limits { cpu: :total(1s), memory: 1 << 28 }, () => {
    entries = parse(source) catch _ { return 0 }
    without(source, Set.of(entries.keys())).size
  })
}

test "dropping an entry leaves all else as it was recorded" {
  source = """
    \{"version": 3, "artifacts": [
      {entry_json("a", ["b"])},
      \{ "name": "b", "size": 1, "last_used": "2027-01-01T02:00:00.123456789+02:00",
        "inputs": [ ], "hash": 12345678901234567890123 }
    ]}
    """
  expect without(source, Set.of(["a"])) == """
    \{
      "artifacts": [
        \{
          "name": "b",
          "size": 1,
          "last_used": "2027-01-01T02:00:00.123456789+02:00",
          "inputs": [],
          "hash": 12345678901234567890123
        }
      ],
      "version": 3
    }

    """
}
