// Decides whether an edited plan may be carried out, and explains why if it may not.
part proofs/review

import ./cache { Artifact, Artifacts }
import ./dependencies { Need, is_safe, leads_to }
import ./plan { Annotation, Line, Mark, label }

// Only `review` makes one of these, and nothing can be deleted without one.
pub type Accepted {
  pub readonly artifacts: Artifacts,
  pub readonly marked: Set<Text>,   // what its lines mark `delete`
  pub readonly deleted: Set<Text>,  // those, less any that are held
}
  claim is_safe(@artifacts, @deleted)

// `warned` are the changed artifacts whose deletion the annotations ask the user to confirm.
// `frees` is what the plan's deletions come to. One that's only too small or cut short has no
// annotations.
pub type Verdict = accepted(Accepted) | refused(List<Annotation>, warned: Set<Text>, frees: Int)

const change_warning = "was used or changed while you were editing. To spare it, mark it keep. "
  + "Any other save deletes it, even one that only removes this note"

// The plan's lines decide what's deleted, and an artifact that has no line is kept. So is one
// that's held.
// `changed` are the artifacts that have changed during the edit, with no warning so far.
// It has to free `at_least` so many bytes.
pub fn review(
  lines: [Line],
  artifacts: Artifacts,
  changed: Set<Text>,
  at_least: Int,
  is_cut_short: Bool,
) -> Verdict {
  claim if result is :accepted(accepted) {
    identical(accepted.artifacts, artifacts)
      and follows(lines, artifacts, accepted.marked)
      and are_deletions(lines, artifacts, accepted.deleted)
      and is_asked_for(lines, accepted.deleted)
      and not accepted.deleted.has_any(changed)
      and total_size(artifacts, accepted.deleted) >= at_least
  }

  // A plan is accepted unless it's cut short, it frees too little or a line is at fault. Just those
  // lines are annotated.
  claim (result is :accepted(_))
    == (not is_cut_short
      and not (result is :refused(_, _, frees) and frees < at_least)
      and every at in 0..lines.size { not is_at_fault(lines, at, artifacts, changed) })
  claim if result is :refused(_, _, frees) {
    frees >= 0 and any deleted: Set<Text> {
      are_deletions(lines, artifacts, deleted) and frees == total_size(artifacts, deleted)
    }
  }

  claim if result is :refused(annotations, _, _) {
    every at in 0..lines.size {
      is_annotated(annotations, at) == is_at_fault(lines, at, artifacts, changed)
    }
  }

  claim if result is :refused(annotations, warned, _) {
    every name in warned {
      any note in annotations {
        note.message == change_warning and says(lines, note.at, :delete, name)
      }
    }
  }

  marks = read_marks(lines, artifacts)
  (deleted, in_the_way) = dependencies.settle(artifacts, marks.marked)
  proof held_by_lines(lines, artifacts, marks, deleted)

  warned = marks.marked.intersection(changed)
  users = Set.of(in_the_way.map((_, need) => need.user))
  links = Map.of(users.keys(), user => (user, unrecorded_links(artifacts[user])))
  conflicts = in_the_way.map((name, need) => Annotation {
    at: marks.line_of[name],
    message: explain(need, links[need.user].get(name), has_line: marks.line_of.has(need.kept)),
  })

  warnings = warned.map(name => Annotation { at: marks.line_of[name], message: change_warning })
  prove marks.places(conflicts, in_the_way.keys()) and marks.places(warnings, warned.keys())
  proof faults_are_annotated(
    lines,
    artifacts,
    changed,
    marks,
    in_the_way.keys(),
    warned.keys(),
    conflicts,
    warnings,
  )

  annotations = marks.problems + conflicts + warnings
  frees = deleted.keys().sum(name => artifacts[name].size)
  if annotations.is_empty() and frees >= at_least and not is_cut_short {
    :accepted(Accepted { artifacts, marked: marks.marked, deleted })
  } else {
    :refused(annotations, warned, frees)
  }
}

// Any line that's still in the saved text keeps its decision, whatever else the user has changed.
pub proof fn untouched_line_keeps_its_decision(
  line: Line,
  saved: Str,
  artifacts: Artifacts,
  changed: Set<Text>,
  at_least: Int,
  is_cut_short: Bool,
) {
  require saved.lines().has(line.text)
  claim if line.meaning is :decision(mark, name)
      and plan.read(saved) returns lines
      and review(lines, artifacts, changed, at_least, is_cut_short) returns :accepted(accepted) {
    accepted.marked.has(name) == (mark == :delete)
      and accepted.deleted.has(name) == (mark == :delete and not is_held(lines, artifacts, name))
  }

  plan.line_is_read(saved, line)
}

// Each line is well formed and names a known artifact, which is `marked` if the line says to delete
// it, and only then.
pub spec fn follows(lines: [Line], artifacts: Artifacts, marked: Set<Text>) -> Bool {
  every line in lines {
    match line.meaning {
      :decision(mark, name) => artifacts.has(name) and marked.has(name) == (mark == :delete)
      :comment => true
      :malformed => false
    }
  }
}

// `deleted` has just the known artifacts that the plan marks `delete`, and that aren't held.
pub spec fn are_deletions(lines: [Line], artifacts: Artifacts, deleted: Set<Text>) -> Bool {
  every name: Text {
    deleted.has(name)
      == (artifacts.has(name)
        and is_marked_delete(lines, name)
        and not is_held(lines, artifacts, name))
  }
}

// The artifact is kept, or one that's kept needs it, directly or through others.
pub spec fn is_wanted(lines: [Line], artifacts: Artifacts, name: Text) -> Bool {
  any kept, _ in artifacts {
    not is_marked_delete(lines, kept) and leads_to(artifacts, kept, name)
  }
}

// The artifact is dropped, and a wanted one links into it. Its files stay whatever its line says,
// so that line isn't at fault, and it counts as kept.
pub spec fn is_held(lines: [Line], artifacts: Artifacts, name: Text) -> Bool {
  artifacts.get(name)?.state == :dropped and any user, artifact in artifacts {
    artifact.links.artifacts.has(name) and is_wanted(lines, artifacts, user)
  }
}

pub spec fn total_size(artifacts: Artifacts, names: Set<Text>) -> Int {
  names.keys().sum(name => if artifacts.get(name) is some(artifact) { artifact.size } else { 0 })
}

// Nothing is deleted without a line that says so.
pub spec fn is_asked_for(lines: [Line], deleted: Set<Text>) -> Bool {
  every name in deleted {
    any line in lines { line.meaning == :decision(:delete, name) }
  }
}

// The line is unusable, or deletes an artifact that has changed or that a kept one needs.
pub spec fn is_at_fault(lines: [Line], at: Int, artifacts: Artifacts, changed: Set<Text>) -> Bool {
  if is_unusable(lines, at, artifacts) { return true }
  some(:decision(:delete, name)) = lines.get(at)?.meaning else return false
  changed.has(name) or (is_wanted(lines, artifacts, name) and not is_held(lines, artifacts, name))
}

// The line is malformed, or names an artifact that's unknown or has a line above.
pub spec fn is_unusable(lines: [Line], at: Int, artifacts: Artifacts) -> Bool {
  line = lines.get(at) else return false
  match line.meaning {
    :decision(_, name) => not artifacts.has(name) or has_line_above(lines, at, name)
    :comment => false
    :malformed => true
  }
}

// The artifact's first line says to delete it.
pub spec fn is_marked_delete(lines: [Line], name: Text) -> Bool {
  any at in 0..lines.size {
    says(lines, at, :delete, name) and not has_line_above(lines, at, name)
  }
}

pub spec fn has_line_above(lines: [Line], at: Int, name: Text) -> Bool {
  any above in 0..at {
    says(lines, above, :keep, name) or says(lines, above, :delete, name)
  }
}

pub spec fn says(lines: [Line], at: Int, mark: Mark, name: Text) -> Bool {
  0 <= at < lines.size and lines[at].meaning == :decision(mark, name)
}

pub spec fn is_annotated(annotations: [Annotation], at: Int) -> Bool {
  any note in annotations { note.at == at }
}

data Marks {
  line_of: Map<Text, Int> = Map(),
  marked: Set<Text> = Set(),  // the artifacts whose first line says `delete`
  problems: List<Annotation> = [],
}

fn read_marks(lines: [Line], artifacts: Artifacts) -> Marks {
  claim is_asked_for(lines, result.marked)
  claim if result.problems.is_empty() { follows(lines, artifacts, result.marked) }
  claim result.covers(lines, lines.size, artifacts)
  claim every name, _ in artifacts { result.marked.has(name) == is_marked_delete(lines, name) }

  var marks = Marks {}
  for at, line in lines {
    invariant marks.covers(lines, at, artifacts)
    invariant if marks.problems.is_empty() { follows(lines[..at], artifacts, marks.marked) }
    invariant every name in marks.marked { marks.line_of.has(name) }
    invariant every earlier in lines[..at] {
      if marks.problems.is_empty() and earlier.meaning is :decision(_, name) {
        marks.line_of.has(name)
      }
    }

    match line.meaning {
      :comment => {}
      :malformed =>
        marks.refuse(at, `expected "keep NAME" or "delete NAME", and then at most a # comment`)
      :decision(_, name) if not artifacts.has(name) =>
        marks.refuse(at, "the manifest has no artifact named {label(name)}")
      :decision(_, name) if marks.line_of.has(name) =>
        marks.refuse(at, "{label(name)} already has a line above")
      :decision(mark, name) => {
        marks.line_of[name] = at
        if mark == :delete { marks.marked.add(name) }
      }
    }
  }

  marks
}

fn Marks.refuse(edit self, at: Int, message: Str) { @problems.push(Annotation { at, message }) }

// What the artifact links to but doesn't record as an input, each with the path of a link. It's
// worked out once for all the notes, since there can be one for each of its inputs.
fn unrecorded_links(artifact: Artifact) -> Map<Text, Text> {
  inputs = Set.of(artifact.inputs)
  artifact.links.artifacts.filter((name, _) => not inputs.has(name))
}

// `link` is the one that accounts for the need, if the manifest doesn't.
fn explain(need: Need, link: Text?, has_line: Bool) -> Text {
  route = if link is some(path) {
    " (through the link {label(path)})"
  } else if need.user != need.kept {
    " (as an input of {label(need.user)})"
  } else {
    ""
  }

  status = if has_line { "is kept" } else { "has no line, so it's kept" }
  "can't be deleted: {label(need.kept)} {status}, and needs it{route}"
}
