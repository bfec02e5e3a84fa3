// One run of the command: propose a plan, and reopen it until it's accepted.
import ./cache { Cache }
import ./editor
import ./plan
import ./proposal
import ./review { Accepted }

pub fn run(cache: Cache, days: Size) -> Accepted {
  artifacts = cache.scan()
  var text = proposal.propose(artifacts, Clock.now(), days)
  loop {
    lines = plan.read(editor.saved_version(text))
    match review.review(lines, artifacts) {
      :accepted(accepted) => return accepted
      :refused(annotations) => text = plan.annotate(lines, heading(annotations.size), annotations)
    }
  }
}

fn heading(problem_count: Size) -> List<Text> {
  [
    "Nothing has been deleted yet. See the {problem_count.with_noun("note", "notes")} marked \"#! ^\" below.",
    "Change the plan and save it again, or quit without changes to give up.",
  ]
}
