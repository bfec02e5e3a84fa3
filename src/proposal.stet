// The plan that the user is shown first.
import printf
import ./cache { Artifact, Artifacts }
import ./dependencies { Need }
import ./plan { Mark }

const instructions = """
  # To accept this plan as it stands, delete this line and save.
  #
  # Otherwise change any marks to "keep" or "delete", and save. An artifact with no line is kept.
  # If you quit without changing anything, nothing is deleted.
  """

// `body` is the plan from its "As proposed" line on.
pub data Proposal { body: Text }

// The plan as it's opened in the editor.
pub fn Proposal.text(self) -> Text { "{instructions}\n{@body}" }

data Row { mark: Mark, name: Text, size: Size, reason: Text }

// Proposes to delete what has been unused for `days`, unless something that's kept needs it.
pub fn propose(artifacts: Artifacts, now: Moment, days: Size) -> Proposal {
  stale = Set.of(artifacts.filter((_, artifact) => is_stale(artifact, now, days)).keys())
  needs = dependencies.needs(artifacts, stale)
  var rows = artifacts.map((name, artifact) => Row {
    mark: if stale.has(name) and not needs.has(name) { :delete } else { :keep },
    name,
    size: artifact.size,
    reason: reason(artifact, now, needs.get(name)),
  })

  // The lines that most deserve a second look come first.
  rows.sort_by(row => (row.mark == :keep, -row.size, row.name[..]))

  var body = "# {summary(rows)}\n\n"
  for row in rows {
    body.add("{plan.decision_line(row.mark, row.name, row.reason)}\n")
  }

  Proposal { body }
}

fn is_stale(artifact: Artifact, now: Moment, days: Size) -> Bool {
  days_unused(artifact, now) >= days
}

// This is negative for a last use that's in the future.
fn days_unused(artifact: Artifact, now: Moment) -> Int {
  (now - artifact.last_used).ms().floor_div(24h.ms())
}

fn summary(rows: [Row]) -> Text {
  deleted = rows.filter(row => row.mark == :delete)
  size = printf.format_size(deleted.sum(row => row.size), :decimal)
  "As proposed, it deletes {deleted.size.with_commas()} of {rows.size.with_commas()} and frees {size}."
}

fn reason(artifact: Artifact, now: Moment, need: Need?) -> Text {
  days = days_unused(artifact, now)
  usage = match days {
    0 => "used in the last day"
    _ if days < 0 => "last use is in the future"
    else => "unused for {days.with_noun("day", "days")}"
  }

  needed = if need is some(found) { ", but needed by {plan.label(found.kept)}" } else { "" }
  "{describe_size(artifact)}, {usage}{needed}"
}

fn describe_size(artifact: Artifact) -> Text {
  if artifact.is_missing() { return "missing from the disk" }
  measured = printf.format_size(artifact.size, :decimal)
  recorded = printf.format_size(artifact.recorded_size, :decimal)
  if measured == recorded { measured } else { "{measured} (the manifest says {recorded})" }
}
