import ./fixtures { Node, Sample, artifacts_of, names_of }
import ./goal_model { WorldGoal, World }

// The names in order, with a star on each group that's deleted.
fn chosen(samples: [Sample], bytes: Int) -> Text {
  groups = in_order(artifacts_of(samples), Set.of(samples.map(sample => sample.name)))
  is_deleted = choose(groups, Goal { bytes })
  List
    .filled_by(
      groups.size,
      at => groups[at].names.join("+") + if is_deleted[at] { "*" } else { "" },
    )
    .join(" ")
}

test "an input waits for its users, and then goes by its own last use" {
  samples = [
    Sample { name: "cc", used: :days_ago(90) },
    Sample { name: "new", used: :days_ago(1) },
    Sample { name: "app", used: :days_ago(5), inputs: ["cc", "cc", "app"] },
    Sample { name: "old", used: :days_ago(9) },
  ]
  expect chosen(samples, 3) == "old* app* cc* new"
}

test "what a large artifact makes unnecessary is spared, unless it needs that one" {
  samples = [
    Sample { name: "junk", used: :days_ago(9) },
    Sample { name: "a.o", used: :days_ago(8), inputs: ["cc"] },
    Sample { name: "cc", size: 50 },
  ]
  expect chosen(samples, 40) == "junk a.o* cc*"
}

test "an artifact of no size is spared once the goal is met, and only then" {
  samples = [Sample { name: "empty", size: 0 }, Sample { name: "a", used: :days_ago(1) }]
  expect chosen(samples, 1) == "empty a*"
  expect chosen(samples, 2) == "empty* a*"
  expect chosen([], 1) == ""
}

test "the order and the choice match a simple model" (
  world: World,
  pinned: Node?,
  bytes: WorldGoal,
) {
  protected = world.with_needs(Node.all.filter(node => node == pinned))
  groups = in_order(world.artifacts(), names_of(Node.all.filter(node => not protected.has(node))))
  order = world.order(protected)
  expect groups.map(group => group.names) == order.map(cycle => cycle.map(node => copy node.name))

  deleted = world.deleted(protected, bytes)
  expect choose(groups, Goal { bytes }) == order.map(cycle => deleted.has(cycle[0]))
}
