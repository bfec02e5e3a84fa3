import ./fixtures {
  Node, Sample, artifacts_of, by_age, project, samples_of, with_all_inputs, with_pruning,
}
import ./goal_model { WorldGoal, World, now }

fn proposal_by_age(artifacts: Artifacts, days: Size = 30) -> Proposal {
  propose(artifacts, Clock.now(), Request { ..by_age, days }, never_counted)
}

fn never_counted(_deleted: [Text]) -> Size { panic("folders are only counted with --prune") }

fn decision_lines(artifacts: Artifacts, days: Size = 30) -> List<Text> {
  plan.read(proposal_by_age(artifacts, days).text())
    .filter(line => line.meaning != :comment)
    .map(line => line.text.words().list().join(" "))
}

test "each artifact gets a mark and a reason, with the largest deletions first" {
  expect decision_lines(artifacts_of(project)) == [
    "delete bundle # 50 B, unused for 100 days",
    "delete obj/old # 7 B, unused for 100 days",
    "keep cc # 4.0 kB, unused for 100 days, but needed by app",
    "keep obj/lib # 300 B, unused for 100 days, but needed by app",
    "keep app # 20 B, unused for 1 day",
  ]
  expect proposal_by_age(artifacts_of(project)).body.contains("deletes 2 of 5 and frees 57 B.")
}

test "an artifact is stale after exactly that many days" {
  var artifacts = artifacts_of([Sample { name: "a", used: :days_ago(30) }])
  expect decision_lines(artifacts) == ["delete a # 1 B, unused for 30 days"]
  artifacts["a"].last_used += 1ms
  expect decision_lines(artifacts) == ["keep a # 1 B, unused for 29 days"]
}

test "a last use in the future is never stale" {
  artifacts = artifacts_of([Sample { name: "a", used: :days_ago(each(-1, -2_000_000)) }])
  expect decision_lines(artifacts, days: 0) == ["keep a # 1 B, last use is in the future"]
}

test "the reason says when the disk disagrees with the manifest" {
  var artifacts = artifacts_of([Sample { name: "a", used: :days_ago(0) }, Sample { name: "b" }])
  artifacts["a"].size = 2_500_000
  artifacts["b"] = Artifact { ..artifacts["b"], size: 0, state: :missing }
  expect decision_lines(artifacts) == [
    "delete b # missing from the disk, unused for 100 days",
    "keep a # 2.5 MB (the manifest says 1 B), used in the last day",
  ]
}

test "it keeps just what's recent and what that needs" (
  edges: List<(Node, Node)>,
  recent: List<Node>,
) {
  text = proposal_by_age(artifacts_of(samples_of(edges, recent))).text()
  decisions = plan.read(text).map(line => line.meaning).filter(meaning => meaning != :comment)

  needed = with_all_inputs(edges, recent)
  expect decisions.size == Node.all.size
  for node in Node.all {
    expect decisions.has(:decision(if needed.has(node) { :keep } else { :delete }, node.name))
  }
}

type Days = Int where 0 <= it <= 4

data Listed { mark: Mark, node: Node, needed_by: Node? }

fn lines_for_goal(world: World, days: Days?, bytes: Int) -> List<Listed> {
  request = Request { days, goal: Goal { bytes }, prune: false }
  plan.read(propose(world.artifacts(), now, request, never_counted).text()).filter_map(line => {
    :decision(mark, name) = line.meaning else return none
    Listed {
      mark,
      node: Node.from_name(name) else panic("each line names a Node"),
      needed_by: Node.from_name(line.text.cut_text(", but needed by ").1 else ""),
    }
  })
}

fn protected_by(world: World, days: Days?) -> List<Node> {
  limit = days else return []
  world.with_needs(Node.all.filter(node => now - world.last_used(node) < 24h * limit))
}

test "the lines for a goal match a simple model" (world: World, days: Days?, bytes: WorldGoal) {
  protected = protected_by(world, days)
  deleted = world.deleted(protected, bytes).sorted_by(node => (-world.size([node]), node.name))
  kept = world.order(protected).flat_map(cycle => cycle).filter(node => not deleted.has(node))
    + protected.sorted_by(node => (-world.size([node]), node.name))

  expect lines_for_goal(world, days, bytes)
    == deleted.map(node => Listed { mark: :delete, node, needed_by: none }) + kept.map(node => {
      users = kept.filter(user => {
        world.with_needs([user]).has(node) and world.last_used(user) > world.last_used(node)
      })

      needed_by = users.min_by(user => (now - world.last_used(user), user.name))
      Listed { mark: :keep, node, needed_by }
    })
}

// This tries every plan, and knows nothing of how the proposal is made.
test "a proposal meets the goal if any plan can, and nothing in it could be spared" (
  world: World,
  days: Days?,
  bytes: WorldGoal,
) {
  kept =
    lines_for_goal(world, days, bytes).filter(line => line.mark == :keep).map(line => line.node)
  deleted = Node.all.filter(node => not kept.has(node))
  protected = protected_by(world, days)
  expect not world.with_needs(kept + protected).any(node => deleted.has(node))

  for bits in 0..64 {
    others = world.with_needs(protected + Node.all.filter(node => (bits >> Int(node)) % 2 == 1))
    if world.size(Node.all) - world.size(others) >= bytes { expect world.size(deleted) >= bytes }
  }

  for node in deleted {
    spared = world.with_needs([node])
    expect world.size(deleted.filter(other => not spared.has(other))) < bytes
  }
}

test "the count of empty folders has commas" {
  expect propose(Map(), Clock.now(), with_pruning, count_emptied: _ => 13_422).body
    == "# As proposed, it deletes 0 of 0 and frees 0 B.\n# Empty folders to remove: 13,422.\n\n"
}
