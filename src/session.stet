// One run of the command: propose a plan, reopen it until it's accepted, and carry it out.
import ./cache { Cache, Scan }
import ./deletion { Report }
import ./editor
import ./plan
import ./proposal
import ./review { Accepted }

pub fn run(cache: Cache, days: Size) -> Report {
  Scan { artifacts, source } = cache.scan()
  if artifacts.is_empty() { return Report {} }

  var text = proposal.propose(artifacts, Clock.now(), days)
  loop {
    lines = plan.read(editor.saved_version(text))
    match review.review(lines, artifacts) {
      :accepted(accepted) => return carry_out(cache, accepted, source)
      :refused(annotations) => text = plan.annotate(lines, heading(annotations.size), annotations)
    }
  }
}

// If this stops partway, the manifest is left as it was, and the next run finds what's missing.
fn carry_out(cache: Cache, accepted: Accepted, source: [u8]) -> Report {
  var report = deletion.remove_files(cache, accepted)
  if report.failure is none {
    cache.forget(source, accepted.deleted) catch e { report.failure = e }
  }

  report
}

fn heading(problem_count: Size) -> List<Text> {
  [
    "Nothing has been deleted yet. See the {problem_count.with_noun("note", "notes")} marked \"#! ^\" below.",
    "Change the plan and save it again, or quit without changes to give up.",
  ]
}
