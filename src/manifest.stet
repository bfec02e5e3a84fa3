// The manifest: the JSON file in which a build records each artifact of its cache.
import json { Json }
import system
import ./paths

pub const file_name = "manifest.json"

// `inputs` has no default, so that a misspelled field can't hide an artifact's dependencies.
pub data Entry { name: Text, size: Size, last_used: Moment, inputs: List<Text> }
Entry is Json

data Document { artifacts: List<Entry> }
Document is Json

pub data Invalid { reason: Text }

pub Invalid is Shown {
  fn text(self) -> LogLine { "manifest.json: {system.unquoted_line(@reason)}" }
}

// Returns the entries by name, in the manifest's order. Each input is among them, and none is
// inside another.
pub fn parse(source: [u8]) -> Map<Text, Entry> {
  claim if succeeds {
    last json.decode_strict<Document>(given, _, _) returned decoded
      and given == source
      and every entry in decoded.artifacts { result.get(entry.name) == entry }
  }

  claim if succeeds {
    every _, entry in result {
      every input in entry.inputs { result.has(input) }
    }
  }

  // Removing one artifact's folder can't take another artifact, as far as their names can tell.
  claim if succeeds {
    every name, _ in result { is_outermost(result, name) }
  }

  document = json.decode_strict<Document>(source, ignores_unknown_names: true) catch e {
    fail Invalid { reason: "{e}" }
  }

  var entries = Map<Text, Entry>()
  for at, entry in document.artifacts {
    invariant every done in document.artifacts[..at] { entries.get(done.name) == done }
    invariant every name, listed in entries { listed.name == name }

    if not paths.is_plain_path(entry.name) {
      fail invalid(entry, "isn't a plain path inside the cache")
    }

    if entry.name.lower_ascii() == file_name { fail invalid(entry, "is the manifest itself") }
    if entries.has(entry.name) { fail invalid(entry, "is listed twice") }
    entries[entry.name] = entry
  }

  for _, entry in entries {
    invariant every name, _ in entries { _rest.has(name) or is_outermost(entries, name) }

    if entry.inputs.first_where(input => not entries.has(input)) is some(input) {
      fail invalid(entry, "has the input {json.quote(input)}, which isn't listed")
    }

    // Deleting the outer one would take the inner one with it, whatever the plan said.
    if paths.folders_above(entry.name).first_where(folder => entries.has(folder)) is some(outer) {
      fail invalid(entry, "is inside the artifact {json.quote(outer)}")
    }
  }

  entries
}

// No listed artifact is a folder that has `name` inside it.
pub spec fn is_outermost(entries: Map<Text, Entry>, name: Text) -> Bool {
  every outer, _ in entries { not name.bytes.starts_with(outer.bytes + "/") }
}

fn invalid(entry: Entry, problem: Str) -> Invalid {
  Invalid { reason: "{json.quote(entry.name)} {problem}" }
}

// Returns a manifest that `parse` has accepted, less the entries for `names`. It belongs to the
// build, so whatever else it records is written back as it was. This runs after the removals, and
// so mustn't be stricter than `parse` about the fields that it skips.
pub fn without(source: [u8], names: Set<Text>) -> Text {
  text = (source.utf8() else panic("a manifest that was parsed is UTF-8")).trim_prefix("\u{feff}")
  var members = json.Parts.of(text)
  while members.next_member() is some((field, value)) {
    if field != "artifacts" { continue }
    end = text.size - members.bytes_left()
    edited = "{text[..end - value.size]}{entries_without(value, names)}{text[end..]}"
    return "{json.pretty(edited)}\n"
  }

  panic("a manifest that was parsed lists its artifacts")
}

fn entries_without(list: Str, names: Set<Text>) -> Text {
  var entries = json.Parts.of(list), kept = List<Str>()
  while entries.next_item() is some(written) {
    entry = json.decode<Entry>(written) catch e { panic("it was parsed before: {e}") }
    if not names.has(entry.name) { kept.push(written) }
  }

  "[{kept.join(",")}]"
}
