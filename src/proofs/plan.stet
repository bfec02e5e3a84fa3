// Why a plan that's reopened reads as the one that was saved.
part of plan

// `text` doesn't end partway through a line.
spec fn is_whole(text: [u8]) -> Bool { text.size == 0 or text[text.size - 1] == '\n' }

// The user's own lines in an outline.
spec fn own(rows: [List<u8>?]) -> List<List<u8>> {
  rows.flat_map(row => if row is some(line) { [line] } else { [] })
}

proof fn own_of_notes(count: Int) { claim own(notes(count)).is_empty() }

proof fn own_of_layout(lines: [Line], annotations: [Annotation]) {
  claim own(layout(lines, annotations)) == lines.map(line => line.text)

  if lines.last() is some(last) {
    at = lines.size - 1
    own_of_layout(lines[..at], annotations)
    own_of_notes(annotations.count(note => note.at == at))
  }
}

proof fn own_of_outline(lines: [List<u8>]) {
  claim own(lines.map(line => if is_annotation(line) { none } else { some(line) }))
    == stripped(lines)
}

proof fn reopening_strips_to(text: [u8], lines: [Line], annotations: [Annotation]) {
  require is_reopening(text, lines, annotations)
  claim stripped(text.line_list()) == lines.map(line => line.text)

  body = layout(lines, annotations)
  count = outline(text).size - body.size
  own_of_notes(count)
  own_of_layout(lines, annotations)
  own_of_outline(text.line_list())
}

// The prover doesn't see by itself that filtering texts is the same as filtering their bytes.
proof fn stripped_text(lines: [Str]) {
  claim stripped(lines) == lines.filter(line => not is_annotation(line))

  if lines.size > 0 { stripped_text(lines[..lines.size - 1]) }
}
