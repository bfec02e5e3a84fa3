// Decides whether an edited plan may be carried out, and explains why if it may not.
import ./cache { Artifacts }
import ./dependencies { Need, is_safe }
import ./plan { Annotation, Line, label }

// Only `review` makes one of these, and nothing can be deleted without one.
pub type Accepted { pub readonly artifacts: Artifacts, pub readonly deleted: Set<Text> }
  claim is_safe(@artifacts, @deleted)

// `warned` are the changed artifacts whose deletion the annotations ask the user to confirm.
pub type Verdict = accepted(Accepted) | refused(List<Annotation>, warned: Set<Text>)

// The plan's lines alone decide what's deleted, and an artifact that has no line is kept.
// `changed` are the artifacts that have changed during the edit, with no warning so far.
pub fn review(lines: [Line], artifacts: Artifacts, changed: Set<Text>) -> Verdict {
  claim if result is :accepted(accepted) {
    identical(accepted.artifacts, artifacts)
      and follows(lines, artifacts, accepted.deleted)
      and is_asked_for(lines, accepted.deleted)
      and not accepted.deleted.has_any(changed)
  }

  Marks { line_of, deleted, problems } = read_marks(lines, artifacts)
  needs = dependencies.needs(artifacts, deleted)
  if problems.is_empty() and needs.is_empty() and not deleted.has_any(changed) {
    return :accepted(Accepted { artifacts, deleted })
  }

  conflicts = needs.map((name, need) => Annotation {
    at: line_of[name],
    message: explain(need, has_line: line_of.has(need.kept)),
  })

  warned = deleted.intersection(changed)
  warnings = warned.map(name => Annotation {
    at: line_of[name],
    message: "was used or changed while you were editing. To delete it anyway, remove this note",
  })

  :refused(problems + conflicts + warnings, warned)
}

// Each line is well formed and names a known artifact, which is deleted if the line says so, and
// only then.
pub spec fn follows(lines: [Line], artifacts: Artifacts, deleted: Set<Text>) -> Bool {
  every line in lines {
    match line.meaning {
      :decision(mark, name) => artifacts.has(name) and deleted.has(name) == (mark == :delete)
      :comment => true
      :malformed => false
    }
  }
}

// Nothing is deleted without a line that says so.
pub spec fn is_asked_for(lines: [Line], deleted: Set<Text>) -> Bool {
  every name in deleted {
    any line in lines { line.meaning == :decision(:delete, name) }
  }
}

data Marks {
  line_of: Map<Text, Int> = Map(),
  deleted: Set<Text> = Set(),
  problems: List<Annotation> = [],
}

fn read_marks(lines: [Line], artifacts: Artifacts) -> Marks {
  claim is_asked_for(lines, result.deleted)
  claim if result.problems.is_empty() { follows(lines, artifacts, result.deleted) }

  var marks = Marks {}
  for at, line in lines {
    invariant if marks.problems.is_empty() { follows(lines[..at], artifacts, marks.deleted) }
    invariant every name in marks.deleted { marks.line_of.has(name) }
    invariant every earlier in lines[..at] {
      if marks.problems.is_empty() and earlier.meaning is :decision(_, name) {
        marks.line_of.has(name)
      }
    }

    match line.meaning {
      :comment => {}
      :malformed =>
        marks.refuse(at, `expected "keep NAME" or "delete NAME", and then at most a # comment`)
      :decision(_, name) if not artifacts.has(name) =>
        marks.refuse(at, "the manifest has no artifact named {label(name)}")
      :decision(_, name) if marks.line_of.has(name) =>
        marks.refuse(at, "{label(name)} already has a line above")
      :decision(mark, name) => {
        marks.line_of[name] = at
        if mark == :delete { marks.deleted.add(name) }
      }
    }
  }

  marks
}

fn Marks.refuse(edit self, at: Int, message: Str) { @problems.push(Annotation { at, message }) }

fn explain(need: Need, has_line: Bool) -> Text {
  route = if need.user == need.kept { "" } else { " (as an input of {label(need.user)})" }
  status = if has_line { "is kept" } else { "has no line, so it's kept" }
  "can't be deleted: {label(need.kept)} {status}, and needs it{route}"
}
