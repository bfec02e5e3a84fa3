// A slow and obvious model of the proposal for a goal, on generated caches.
import ./cache { Artifacts }
import ./fixtures { Node, linked_artifacts_of, with_all_inputs }

// There are few sizes and times, so that ties are common. One of no size is missing.
type Few = Int where 0 <= it <= 3
pub data Facts { size: Few, days_unused: Few, is_a_moment_later: Bool }
pub type SparseEdges = List<(Node, Node)> where it.size <= 5
pub data World { facts: [Facts; 6], recorded: SparseEdges, linked: SparseEdges }

// This reaches past the total of any World.
pub type WorldGoal = Int where 1 <= it <= 19

pub const now = Moment.from_seconds(1_800_000_000)

pub fn World.size(self, nodes: [Node]) -> Int { nodes.sum(node => @facts[Int(node)].size) }

pub fn World.last_used(self, node: Node) -> Moment {
  facts = @facts[Int(node)]
  now - 24h * facts.days_unused + if facts.is_a_moment_later { 1us } else { 0s }
}

// The manifest's order isn't that of the names.
pub fn World.artifacts(self) -> Artifacts {
  var artifacts = linked_artifacts_of(@recorded, @linked)
  for node in Node.all {
    edit artifact = artifacts[node.name]
    artifact.size = @size([node])
    artifact.last_used = @last_used(node)
    if artifact.size == 0 { artifact.state = :missing }
  }

  Map.of(artifacts.keys().reversed(), name => (name, artifacts[name]))
}

// `nodes`, and all that they need.
pub fn World.with_needs(self, nodes: [Node]) -> List<Node> {
  needed = with_all_inputs(@recorded + @linked, nodes)
  Node.all.filter(node => needed.has(node))
}

fn World.cycle_of(self, node: Node) -> List<Node> {
  @with_needs([node]).filter(other => @with_needs([other]).has(node))
}

// The order in which the unprotected artifacts are given up, with each cycle as one. Next comes the
// least recently used of those that none still to be placed needs.
pub fn World.order(self, protected: [Node]) -> List<List<Node>> {
  var left = Node.all.filter(node => not protected.has(node)), order = List<List<Node>>()
  while not left.is_empty() {
    ready = left.map(node => @cycle_of(node)).filter(cycle => {
      not @with_needs(left.filter(node => not cycle.has(node))).has(cycle[0])
    })

    next = ready.min_by(cycle => {
      latest = cycle.map(node => @last_used(node)).max() else panic("a cycle isn't empty")
      (latest, -@size(cycle), cycle[0].name)
    }) else panic("something is always ready")

    left.retain(node => not next.has(node))
    order.push(next)
  }

  order
}

// They're taken in that order until the goal is met. Then, last first, each is spared if the goal
// is still met without it, and nothing that it needs is still taken.
pub fn World.deleted(self, protected: [Node], goal: Int) -> List<Node> {
  var taken = List<List<Node>>()
  for cycle in @order(protected) {
    if @size(taken.flat_map(nodes => nodes)) < goal { taken.push(cycle) }
  }

  var deleted = taken.flat_map(nodes => nodes)
  for cycle in taken.reversed() {
    others = deleted.filter(node => not cycle.has(node))
    if @size(others) >= goal and not @with_needs(cycle).any(node => others.has(node)) {
      deleted = others
    }
  }

  deleted
}
