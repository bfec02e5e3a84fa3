// The plan that the user is shown first.
import printf
import ./cache { Artifact, Artifacts }
import ./dependencies { Need }
import ./goal { Goal }
import ./plan { Mark }
import ./request { Request }
import ./selection

const default_days = 30

const instructions = """
  # To accept this plan as it stands, delete this line and save.
  #
  # Otherwise change any marks to "keep" or "delete", and save. An artifact with no line is kept.
  # If you quit without changing anything, nothing is deleted.
  """

// `body` is the plan from its "As proposed" line on.
pub data Proposal { body: Text, frees: Int }

// The plan as it's opened in the editor.
pub fn Proposal.text(self) -> Text { "{instructions}\n{@body}" }

data Row { mark: Mark, name: Text, size: Size, reason: Text }

// `count_emptied` says how many folders those deletions would empty.
pub fn propose(
  artifacts: Artifacts,
  now: Moment,
  request: Request,
  count_emptied: fn([Text]) -> Size,
) -> Proposal {
  rows = if request.goal is some(goal) {
    rows_for_goal(artifacts, now, request.days, goal)
  } else {
    rows_by_age(artifacts, now, request.days else default_days)
  }

  deleted = rows.filter(row => row.mark == :delete)
  frees = deleted.sum(row => row.size)
  var body = "# {summary(deleted.size, rows.size, frees)}\n"
  if request.goal is some(goal) { body.add("# {goal.describe(frees)}\n") }
  if request.prune {
    count = count_emptied(deleted.map(row => row.name))
    body.add("# Empty folders to remove: {count.with_commas()}.\n")
  }

  body.add("\n")
  for row in rows {
    body.add("{plan.decision_line(row.mark, row.name, row.reason)}\n")
  }

  Proposal { body, frees }
}

// Deletes what has been unused for `days`, unless something that's kept needs it.
fn rows_by_age(artifacts: Artifacts, now: Moment, days: Size) -> List<Row> {
  (unused, needs) = unused_for(artifacts, now, days)
  var deleted = List<Row>(), kept = List<Row>()
  for name, artifact in artifacts {
    if unused.has(name) {
      deleted.push(row_of(:delete, name, artifact, now, none))
    } else {
      kept.push(row_of(:keep, name, artifact, now, needs.get(name)?.kept))
    }
  }

  largest_first(deleted) + largest_first(kept)
}

// The kept lines are in the order that they'd go in, so that the user can mark the next few.
fn rows_for_goal(artifacts: Artifacts, now: Moment, days: Size?, goal: Goal) -> List<Row> {
  unprotected = if days is some(limit) {
    unused_for(artifacts, now, limit).0
  } else {
    Set.of(artifacts.keys())
  }

  groups = selection.in_order(artifacts, unprotected)
  var deleted = List<Text>(), spared = List<Text>()
  for at, is_deleted in selection.choose(groups, goal) {
    if is_deleted { deleted.extend(groups[at].names) } else { spared.extend(groups[at].names) }
  }

  protected = artifacts.keys().filter(name => not unprotected.has(name))
  users = dependencies.later_users(artifacts, spared + protected)
  largest_first(deleted.map(name => row_of(:delete, name, artifacts[name], now, none)))
    + spared.map(name => row_of(:keep, name, artifacts[name], now, users.get(name)))
    + largest_first(
      protected.map(name => row_of(:keep, name, artifacts[name], now, users.get(name)))
    )
}

// The lines that most deserve a second look come first.
fn largest_first(take rows: List<Row>) -> List<Row> {
  rows.sort_by(row => (-row.size, row.name[..]))
  rows
}

// Returns what's stale and can go, and why each of the other stale artifacts can't.
fn unused_for(artifacts: Artifacts, now: Moment, days: Size) -> (Set<Text>, Map<Text, Need>) {
  var stale = Set.of(artifacts.filter((_, artifact) => is_stale(artifact, now, days)).keys())
  needs = dependencies.needs(artifacts, stale)
  stale.retain(name => not needs.has(name))
  (stale, needs)
}

fn is_stale(artifact: Artifact, now: Moment, days: Size) -> Bool {
  days_unused(artifact, now) >= days
}

// This is negative for a last use that's in the future.
fn days_unused(artifact: Artifact, now: Moment) -> Int {
  (now - artifact.last_used).ms().floor_div(24h.ms())
}

fn summary(deleted: Size, total: Size, frees: Int) -> Text {
  size = printf.format_size(frees, :decimal)
  "As proposed, it deletes {deleted.with_commas()} of {total.with_commas()} and frees {size}."
}

fn row_of(mark: Mark, name: Str, artifact: Artifact, now: Moment, needed_by: Str?) -> Row {
  Row { mark, name, size: artifact.size, reason: reason(artifact, now, needed_by) }
}

fn reason(artifact: Artifact, now: Moment, needed_by: Str?) -> Text {
  days = days_unused(artifact, now)
  usage = match days {
    0 => "used in the last day"
    _ if days < 0 => "last use is in the future"
    else => "unused for {days.with_noun("day", "days")}"
  }

  needed = if needed_by is some(user) { ", but needed by {plan.label(user)}" } else { "" }
  "{describe_size(artifact)}, {usage}{needed}"
}

fn describe_size(artifact: Artifact) -> Text {
  if artifact.state == :missing { return "missing from the disk" }
  measured = printf.format_size(artifact.size, :decimal)
  recorded = printf.format_size(artifact.recorded_size, :decimal)
  if measured == recorded { measured } else { "{measured} (the manifest says {recorded})" }
}
