// The text of a plan, with a line such as `delete obj/a.o  # why` for each artifact.
import json
import printf

pub type Mark = keep | delete

// What a line says. That never depends on any other line.
pub type Meaning = decision(mark: Mark, name: Text) | comment | malformed

// One of the user's own lines, as `read` found it. Its text alone decides what it means.
pub type Line { pub readonly text: Text, pub readonly meaning: Meaning }
  claim not @text.has('\n') and not is_annotation(@text)
  claim @meaning == meaning_of(@text)

// A message for the user about the line whose index is `at`.
pub data Annotation { at: Int, message: Text }

const annotation_prefix = "#!"
const whitespace = ascii_set(" \t\r\u{c}")

// Spells a name as a plan does: as a JSON string, if it couldn't be read back as one word.
pub fn label(name: Str) -> Text {
  is_word = name.char_list().all(c => c is not ' ' | '#' | '"' and not c.is_unsafe_to_print())
  if is_word { copy name } else { json.quote(name) }
}

pub fn decision_line(mark: Mark, name: Str, reason: Str) -> Text {
  "{mark.name.pad_end(6)} {label(name).pad_end(32)} # {printf.replace_control_chars(reason)}"
}

pub spec fn is_annotation(line: [u8]) -> Bool { line.trim_start().starts_with("#!") }

// Strips the annotations, and reads the lines that are left.
pub fn read(text: Str) -> List<Line> {
  claim result.map(line => line.text) == text.lines().filter(line => not is_annotation(line))

  text.lines()
    .filter(line => not line.trim_start().starts_with(annotation_prefix))
    .map(line => Line { text: line, meaning: meaning_of(line) })
}

// A line is read in the same way in any text that has it.
pub proof fn line_is_read(text: Str, line: Line) {
  require text.lines().has(line.text)
  claim if read(text) returns lines { lines.has(line) }
}

// Two texts that differ only in their annotations are read as the same plan.
pub proof fn annotations_are_ignored(text: Str, other: Str) {
  require text.lines().filter(line => not is_annotation(line))
    == other.lines().filter(line => not is_annotation(line))
  claim if read(text) returns lines and read(other) returns others { lines == others }
}

fn meaning_of(line: Str) -> Meaning {
  claim never panics
  claim terminates

  if is_comment(line) { return :comment }
  (word, after_mark) = split_word(line.trim())
  mark = Mark.from_name(word) else return :malformed
  (name, after_name) = split_name(after_mark.trim_start()) else return :malformed
  if is_comment(after_name) { :decision(mark, name) } else { :malformed }
}

fn is_comment(text: Str) -> Bool { text.is_blank() or text.trim_start().starts_with("#") }

fn split_word(text: Str) -> (Str, Str) {
  end = text.find_in(whitespace) else text.size
  (text[..end], text[end..])
}

// Returns the name whose label starts `text`, and what follows it.
fn split_name(text: Str) -> (Text, Str)? {
  if is_comment(text) { return none }
  if not text.starts_with("\"") {
    (word, rest) = split_word(text)
    return (copy word, rest)
  }

  var at = 1
  while (try text.get(at)) != '"' {
    at += if text[at] == '\\' { 2 } else { 1 }
  }

  (try json.try_decode<Text>(text[..at + 1]), text[at + 1..])
}

// Puts `heading` above the user's own lines, and each annotation below the line that it's about.
pub fn annotate(lines: [Line], heading: [Text], annotations: [Annotation]) -> Text {
  by_line = annotations.group_by(annotation => annotation.at)
  var text = ""
  for message in heading { text.add(annotation_line(message)) }
  for at, line in lines {
    text.add("{line.text}\n")
    below = by_line.get(at) else continue
    for annotation in below { text.add(annotation_line("^ {annotation.message}")) }
  }

  text
}

// A line break in a message would otherwise start a line that isn't stripped.
fn annotation_line(message: Str) -> Text {
  "{annotation_prefix} {printf.replace_control_chars(message)}\n"
}
