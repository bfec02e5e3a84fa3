import tasks

fn entry_json(name: Str, inputs: [Text] = []) -> Text {
  fields = `"size":1,"last_used":"2027-01-01T00:00:00Z"`
  "\{\"name\":{json.quote(name)},{fields},\"inputs\":{json.encode(inputs)}}"
}

fn listing(entries: [Text]) -> Text { "\{\"artifacts\":[{entries.join(",")}]}" }

fn refusal(source: Str) -> Text {
  _ = parse(source) catch e { return e.reason }
  "accepted"
}

test "entries keep their order, and may form a cycle" {
  entries = parse(listing([entry_json("z", ["a/b"]), entry_json("a/b", ["z", "a/b"])]))
  expect entries.keys() == ["z", "a/b"]
  expect entries["z"].inputs == ["a/b"] and entries["z"].size == 1
}

test "a name can't leave the cache, or have a second spelling" {
  name = each("", "/etc/passwd", "../a", "a/../b", "./a", "a//b", "a/", ".", "a\0b")
  expect refusal(listing([entry_json(name)]))
    == "{json.quote(name)} isn't a plain path inside the cache"
}

test "entries that contradict each other are refused" {
  expect refusal(listing([entry_json("Manifest.json")])) == `"Manifest.json" is the manifest itself`
  expect refusal(listing([entry_json("a"), entry_json("a")])) == `"a" is listed twice`
  expect refusal(listing([entry_json("a", ["./b"]), entry_json("b")]))
    == `"a" has the input "./b", which isn't listed`
  expect refusal(listing([entry_json("a/b/c"), entry_json("a")]))
    == `"a/b/c" is inside the artifact "a"`
  expect refusal(listing([entry_json("a/b"), entry_json("a/bc")])) == "accepted"
}

test "a field that's missing, repeated or out of range is refused" {
  (from, to) = each(
    (`"inputs"`, `"input"`),
    (`"inputs":[]`, `"inputs":["a"],"inputs":[]`),
    (`"size":1`, `"size":-1`),
    ("2027-01-01T00:00:00Z", "yesterday"),
  )
  expect parse(listing([entry_json("a").replace(from, to)])) fails Invalid { .. }
}

test "a damaged manifest doesn't crash or hang the parser" (position: u16, new_byte: u8?) {
  var source = copy listing([entry_json("é/a", ["b"]), entry_json("b")]).bytes
  index = Int(position) % source.size
  if new_byte is some(byte) { source[index] = byte } else { source.truncate(index) }
  _ = tasks.isolated(limits: tasks.Limits { cpu: :total(1s), memory: 1 << 28 }, () => {
    entries = parse(source) catch _ { return 0 }
    without(source, Set.of(entries.keys())).size
  })
}

test "dropping an entry leaves all else as it was recorded" {
  source = """
    \{"version": 3, "artifacts": [
      {entry_json("a", ["b"])},
      \{ "name": "b", "size": 1, "last_used": "2027-01-01T02:00:00.123456789+02:00",
        "inputs": [ ], "hash": 12345678901234567890123 }
    ]}
    """
  expect without(source, Set.of(["a"])) == """
    \{
      "version": 3,
      "artifacts": [
        \{
          "name": "b",
          "size": 1,
          "last_used": "2027-01-01T02:00:00.123456789+02:00",
          "inputs": [],
          "hash": 12345678901234567890123
        }
      ]
    }

    """
}

test "a field that's ignored survives, even if it's repeated or looks like the list" {
  field = each(`"x":1,"x":2`, `"\ud800":1e999`, `"x":{"artifacts":[],"artifacts":1}`)
  (start, gap) = each(("", ""), ("\u{feff} ", " \r\n"))
  list = "[{gap}{entry_json("a")}{gap},{entry_json("b")}{gap}]"
  source = "{start}\{{field},{gap}\"artifacts\"{gap}:{gap}{list}{gap},{gap}{field}}{gap}"

  expect parse(source).keys() == ["a", "b"]
  expect without(source, Set.of(["a"])).words().list().join("")
    == "\{{field},\"artifacts\":[{entry_json("b")}],{field}}"
}

test "just the named entries are dropped" (names: List<Text>, dropped: List<u8>) {
  listed = Set.of(names.map(name => "{name.replace("/", "").replace("\0", "")}.o")).keys()
  gone = Set.of(dropped.filter_map(at => listed.get(at)))
  source = listing(listed.map(name => entry_json(name, [name])))
  expect parse(without(source, gone)).entry_list()
    == parse(source).entry_list().filter(entry => not gone.has(entry.key))
}
