// Why a review annotates just the lines that are at fault.
part of review

// These are the marks of the first `count` lines.
spec fn Marks.covers(self, lines: [Line], count: Int, artifacts: Artifacts) -> Bool {
  (every note in @problems {
    0 <= note.at < count and is_unusable(lines, note.at, artifacts)
  })
    and (every at in 0..count {
      not is_unusable(lines, at, artifacts) or is_annotated(@problems, at)
    })
    and (every name in @marked { @line_of.has(name) })
    and (every name, at in @line_of {
      at < count
        and not is_unusable(lines, at, artifacts)
        and says(lines, at, if @marked.has(name) { :delete } else { :keep }, name)
    })
    and every at in 0..count {
      if lines.get(at) is some(line)
          and line.meaning is :decision(_, name)
          and artifacts.has(name) {
        @line_of.get(name) is some(first) and first <= at
      }
    }
}

// Each of `notes` is on the line of the name in the same position.
spec fn Marks.places(self, notes: [Annotation], names: [Text]) -> Bool {
  notes.size == names.size and every i in 0..names.size { @line_of.get(names[i]) == notes[i].at }
}

proof fn faults_are_annotated(
  lines: [Line],
  artifacts: Artifacts,
  changed: Set<Text>,
  marks: Marks,
  needed: [Text],
  warned: [Text],
  conflicts: [Annotation],
  warnings: [Annotation],
) {
  require marks.covers(lines, lines.size, artifacts)
  require every name, _ in artifacts { marks.marked.has(name) == is_marked_delete(lines, name) }
  require every name: Text {
    needed.has(name)
      == (dependencies.is_needed(artifacts, marks.marked, name)
        and not is_held(lines, artifacts, name))
  }

  require every name: Text {
    warned.has(name) == (marks.marked.has(name) and changed.has(name))
  }

  require marks.places(conflicts, needed), marks.places(warnings, warned)

  spec annotations = marks.problems + conflicts + warnings
  claim every at in 0..lines.size {
    is_annotated(annotations, at) == is_at_fault(lines, at, artifacts, changed)
  }

  claim annotations.is_empty()
    == every at in 0..lines.size { not is_at_fault(lines, at, artifacts, changed) }

  // Each annotation is on a line that's at fault.
  prove every name in marks.marked {
    marks.line_of.get(name) is some(at)
      and says(lines, at, :delete, name)
      and not is_unusable(lines, at, artifacts)
  }

  prove every name in needed { is_at_fault(lines, marks.line_of[name], artifacts, changed) }
  prove every name in warned { is_at_fault(lines, marks.line_of[name], artifacts, changed) }

  // Each line that's at fault has an annotation.
  prove every name in needed { is_annotated(conflicts, marks.line_of[name]) }
  prove every name in warned { is_annotated(warnings, marks.line_of[name]) }

  prove every at in 0..lines.size {
    if is_at_fault(lines, at, artifacts, changed) {
      is_annotated(marks.problems, at) or is_annotated(conflicts, at) or is_annotated(warnings, at)
    }
  }
}

// Going by the set of marks is the same as going by the lines.
proof fn held_by_lines(lines: [Line], artifacts: Artifacts, marks: Marks, deleted: Set<Text>) {
  spec marked = marks.marked

  require marks.covers(lines, lines.size, artifacts)
  require every name, _ in artifacts { marked.has(name) == is_marked_delete(lines, name) }
  require every name: Text {
    deleted.has(name) == (marked.has(name) and not dependencies.is_held(artifacts, marked, name))
  }

  claim are_deletions(lines, artifacts, deleted)
  claim every name: Text {
    dependencies.is_held(artifacts, marked, name) == is_held(lines, artifacts, name)
  }

  prove every name in marked { artifacts.has(name) }
  prove every user, _ in artifacts {
    is_wanted(lines, artifacts, user)
      == (not marked.has(user) or dependencies.is_needed(artifacts, marked, user))
  } by {
    dependencies.leads_to_itself(artifacts, user)
  }
}
