// The text of a plan, with a line such as `delete obj/a.o  # why` for each artifact.
part proofs/plan

import json
import printf

pub type Mark = keep | delete

// What a line says. That never depends on any other line.
pub type Meaning = decision(mark: Mark, name: Text) | comment | malformed

// One of the user's own lines, as `read` found it. Its text alone decides what it means.
pub type Line { pub readonly text: Text, pub readonly meaning: Meaning }
  claim not @text.has('\n') and not is_annotation(@text)
  claim @meaning == meaning_of(@text)

// A message for the user about the line whose index is `at`.
pub data Annotation { at: Int, message: Text }

const annotation_prefix = "#!"
const whitespace = ascii_set(" \t\r\u{c}")

// Spells a name as a plan does: as a JSON string, if it couldn't be read back as one word.
pub fn label(name: Str) -> Text {
  is_word = name.char_list().all(c => c is not ' ' | '#' | '"' and not c.is_unsafe_to_print())
  if is_word { return copy name }

  // JSON allows some characters that would mislead in an editor, such as those that reverse text.
  json.quote(name)
    .char_list()
    .map(c => if c.is_unsafe_to_print() { escape(c) } else { "{c}" })
    .join("")
}

fn escape(c: Char) -> Text {
  "{c}".to_utf16().map(unit => "\\u{Int(unit).hex(4)}").join("")
}

pub fn decision_line(mark: Mark, name: Str, reason: Str) -> Text {
  "{mark.name.pad_end(6)} {label(name).pad_end(32)} # {printf.replace_control_chars(reason)}"
}

pub spec fn is_annotation(line: [u8]) -> Bool { line.trim_start().starts_with("#!") }

pub spec fn stripped(lines: [List<u8>]) -> List<List<u8>> {
  lines.filter(line => not is_annotation(line))
}

// Strips the annotations, and reads the lines that are left.
pub fn read(text: Str) -> List<Line> {
  claim result.map(line => line.text) == stripped(text.lines())

  proof stripped_text(text.lines())
  text.lines()
    .filter(line => not line.trim_start().starts_with(annotation_prefix))
    .map(line => Line { text: line, meaning: meaning_of(line) })
}

// The text stops partway through a line, as a save to a full disk can. An emptied plan has no line,
// though it may have a byte order mark.
pub fn is_cut_short(text: Str) -> Bool {
  not (text.ends_with("\n") or text.trim_prefix("\u{feff}").is_empty())
}

// A line is read in the same way in any text that has it.
pub proof fn line_is_read(text: Str, line: Line) {
  require text.lines().has(line.text)
  claim if read(text) returns lines { lines.has(line) }

  prove stripped(text.lines()).has(line.text)
}

// Two texts that differ only in their annotations are read as the same plan.
pub proof fn annotations_are_ignored(text: Str, other: Str) {
  require stripped(text.lines()) == stripped(other.lines())
  claim if read(text) returns lines and read(other) returns others { lines == others }
}

fn meaning_of(line: Str) -> Meaning {
  claim never panics
  claim terminates

  // A line has the mark that it starts with, and only a blank line or a # one is passed over.
  claim if result is :decision(:keep, _) { line.trim().starts_with("keep") }
  claim if result is :decision(:delete, _) { line.trim().starts_with("delete") }
  claim (result is :comment) == (line.is_blank() or line.trim_start().starts_with("#"))

  if is_comment(line) { return :comment }
  (word, after_mark) = split_word(line.trim())
  mark = Mark.from_name(word) else return :malformed
  (name, after_name) = split_name(after_mark.trim_start()) else return :malformed
  if is_comment(after_name) { :decision(mark, name) } else { :malformed }
}

fn is_comment(text: Str) -> Bool { text.is_blank() or text.trim_start().starts_with("#") }

fn split_word(text: Str) -> (Str, Str) {
  end = text.find_in(whitespace) else text.size
  (text[..end], text[end..])
}

// Returns the name whose label starts `text`, and what follows it.
fn split_name(text: Str) -> (Text, Str)? {
  if is_comment(text) { return none }
  if not text.starts_with("\"") {
    (word, rest) = split_word(text)
    return (copy word, rest)
  }

  var at = 1
  while (try text.get(at)) != '"' {
    at += if text[at] == '\\' { 2 } else { 1 }
  }

  (try json.try_decode<Text>(text[..at + 1]), text[at + 1..])
}

// Below a heading, `text` has just `lines`, each with an annotation below it for each of its own.
pub spec fn is_reopening(text: [u8], lines: [Line], annotations: [Annotation]) -> Bool {
  rows = outline(text)
  body = layout(lines, annotations)
  text.starts_with("#") and rows.size >= body.size and rows == notes(rows.size - body.size) + body
}

// A reopened plan reads as the very lines that were saved, so annotations never pile up.
pub proof fn reopened_plan_reads_back(text: Str, lines: [Line], annotations: [Annotation]) {
  require is_reopening(text, lines, annotations)
  claim if read(text) returns again { again == lines }

  reopening_strips_to(text, lines, annotations)
}

// The lines of a text, with none in place of each annotation.
pub spec fn outline(text: [u8]) -> List<List<u8>?> {
  text.line_list().map(line => if is_annotation(line) { none } else { some(line) })
}

pub spec fn layout(lines: [Line], annotations: [Annotation]) -> List<List<u8>?> {
  last = lines.last() else return []
  at = lines.size - 1
  layout(lines[..at], annotations)
    + [some(last.text.bytes)]
    + notes(annotations.count(note => note.at == at))
}

pub spec fn notes(count: Int) -> List<List<u8>?> {
  claim result.size == max(count, 0) and every row in result { row is none }

  if count <= 0 { [] } else { notes(count - 1) + [none] }
}

// Puts `heading` above the user's own lines, and each annotation below the line that it's about.
pub fn annotate(lines: [Line], heading: [Text], annotations: [Annotation]) -> Text {
  // Without a heading, a byte order mark on the first line would be dropped when it's read.
  claim if not heading.is_empty() { is_reopening(result, lines, annotations) }

  by_line = annotations.group_by(annotation => annotation.at)
  var text = ""
  for done, message in heading {
    invariant is_whole(text) and outline(text) == notes(done)
    invariant done == 0 or text.starts_with("#")

    add_annotation(edit text, message)
  }

  for at, line in lines {
    invariant is_whole(text)
      and outline(text) == notes(heading.size) + layout(lines[..at], annotations)
    invariant heading.is_empty() or text.starts_with("#")

    add_line(edit text, line.text)
    spec count = annotations.count(note => note.at == at)
    prove lines[..at + 1][..at] == lines[..at]
    prove layout(lines[..at + 1], annotations)
      == layout(lines[..at], annotations) + [some(line.text.bytes)] + notes(count)
    prove count == if by_line.get(at) is some(group) { group.size } else { 0 }
    below = by_line.get(at) else continue
    spec above = outline(text)
    for done, annotation in below {
      invariant is_whole(text) and outline(text) == above + notes(done)
      invariant heading.is_empty() or text.starts_with("#")

      add_annotation(edit text, "^ {annotation.message}")
    }
  }

  text
}

// A line break in a message would otherwise start a line that isn't stripped.
fn add_annotation(edit text: Text, message: Str) {
  proved require is_whole(text)
  claim is_whole(text) and outline(text) == outline(old text) + [none]
  claim text.starts_with(old text + "#")

  add_line(edit text, "{annotation_prefix} {printf.replace_control_chars(message)}")
}

fn add_line(edit text: Text, line: Str) {
  proved require is_whole(text) and not line.has('\n')
  claim is_whole(text) and text.bytes.line_list() == (old text).bytes.line_list() + [line.bytes]
  claim outline(text)
    == outline(old text) + [if is_annotation(line) { none } else { some(line.bytes) }]
  claim text.starts_with(old text + line)

  // A line's own last CR would be taken for part of a plain LF after it.
  ending = if line.ends_with("\r") { "\r\n" } else { "\n" }
  text.add("{line}{ending}")
}
