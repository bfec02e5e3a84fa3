// Chooses which artifacts to give up for a goal: the least recently used, and no more than it
// takes.
import graph { Graph }
import ./cache { Artifacts }
import ./dependencies
import ./goal { Goal }

// An artifact, or a cycle of them, which can only go together. `names` is sorted, and `needs` has
// the positions in the order of the other groups that it needs directly.
pub data Group { names: List<Text>, size: Size, last_used: Moment, needs: List<Int> = [] }

// Puts `names` in the order in which they're given up. Next comes the first by `goes_before`, among
// the groups that none still to be placed needs.
pub fn in_order(artifacts: Artifacts, names: Set<Text>) -> List<Group> {
  (groups, needs) = find_groups(artifacts, names)
  var users_left = List.filled(groups.size, 0)
  for needed in needs.targets { users_left[needed] += 1 }

  var ready = Heap<Int>()
  for group, count in users_left {
    if count == 0 {
      ready.push(group, (a, b) => goes_before(groups[a], groups[b]))
    }
  }

  var order = List<Int>(), positions = List.filled(groups.size, 0)
  while ready.pop((a, b) => goes_before(groups[a], groups[b])) is some(next) {
    positions[next] = order.size
    order.push(next)
    for needed in needs.successors(next) {
      users_left[needed] -= 1
      if users_left[needed] > 0 { continue }
      ready.push(needed, (a, b) => goes_before(groups[a], groups[b]))
    }
  }

  order.map(group => Group {
    ..groups[group],
    needs: needs.successors(group).map(needed => positions[needed]),
  })
}

fn goes_before(a: Group, b: Group) -> Bool {
  (a.last_used, -a.size, a.names[0][..]) < (b.last_used, -b.size, b.names[0][..])
}

// Returns the groups, with no `needs` yet, and a graph of those, which has no cycle.
fn find_groups(artifacts: Artifacts, names: Set<Text>) -> (List<Group>, Graph) {
  inputs = dependencies.graph_of(artifacts, names)
  components = inputs.strongly_connected_components()
  listed = names.keys()
  groups = List.filled_by(components.count, group => {
    group_of(artifacts, components.members(group).map(member => listed[member]).sorted())
  })

  needs = Graph.filled_by(components.count, (edit edges, group) => {
    for member in components.members(group) {
      for input in inputs.successors(member) {
        if components.labels[input] != group { edges.add(components.labels[input]) }
      }
    }
  })

  (groups, needs)
}

fn group_of(artifacts: Artifacts, take names: List<Text>) -> Group {
  size = names.sum(name => artifacts[name].size)
  last_used = names.map(name => artifacts[name].last_used).max() else panic("a group isn't empty")
  Group { names, size, last_used }
}

// Returns whether each of `groups` is deleted.
pub fn choose(groups: [Group], goal: Goal) -> List<Bool> {
  var is_taken = List.filled(groups.size, false), taken = 0, freed = 0
  while taken < groups.size and freed < goal.bytes {
    is_taken[taken] = true
    freed += groups[taken].size
    taken += 1
  }

  // What a group needs comes after it, and so has been decided by its turn.
  for at in reverse 0..taken {
    group = groups[at]
    if freed - group.size >= goal.bytes and not group.needs.any(needed => is_taken[needed]) {
      is_taken[at] = false
      freed -= group.size
    }
  }

  is_taken
}
