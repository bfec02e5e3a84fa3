// Chooses which artifacts to give up for a goal: the least recently used, and no more than it
// takes.
part proofs/selection

import graph { Graph }
import ./cache { Artifacts }
import ./dependencies
import ./goal { Goal }

// An artifact, or a cycle of them, which can only go together. `names` is sorted, and `needs` has
// the positions in the order of the other groups that it needs directly.
pub data Group { names: List<Text>, size: Size, last_used: Moment, needs: List<Int> = [] }

// Puts `names` in the order in which they're given up. Next comes the first by `goes_before`, among
// the groups that none still to be placed needs.
pub fn in_order(artifacts: Artifacts, names: Set<Text>) -> List<Group> {
  (groups, needs) = find_groups(artifacts, names)
  var users_left = List.filled(groups.size, 0)
  for needed in needs.targets { users_left[needed] += 1 }

  var ready = Heap<Int>()
  for group, count in users_left {
    if count == 0 {
      ready.push(group, (a, b) => goes_before(groups[a], groups[b]))
    }
  }

  var order = List<Int>(), positions = List.filled(groups.size, 0)
  while ready.pop((a, b) => goes_before(groups[a], groups[b])) is some(next) {
    positions[next] = order.size
    order.push(next)
    for needed in needs.successors(next) {
      users_left[needed] -= 1
      if users_left[needed] > 0 { continue }
      ready.push(needed, (a, b) => goes_before(groups[a], groups[b]))
    }
  }

  order.map(group => Group {
    ..groups[group],
    needs: needs.successors(group).map(needed => positions[needed]),
  })
}

fn goes_before(a: Group, b: Group) -> Bool {
  (a.last_used, -a.size, a.names[0][..]) < (b.last_used, -b.size, b.names[0][..])
}

// Returns the groups, with no `needs` yet, and a graph of those, which has no cycle.
fn find_groups(artifacts: Artifacts, names: Set<Text>) -> (List<Group>, Graph) {
  inputs = dependencies.graph_of(artifacts, names)
  components = inputs.strongly_connected_components()
  listed = names.keys()
  groups = List.filled_by(components.count, group => {
    group_of(artifacts, components.members(group).map(member => listed[member]).sorted())
  })

  needs = Graph.filled_by(components.count, (edit edges, group) => {
    for member in components.members(group) {
      for input in inputs.successors(member) {
        if components.labels[input] != group { edges.add(components.labels[input]) }
      }
    }
  })

  (groups, needs)
}

fn group_of(artifacts: Artifacts, take names: List<Text>) -> Group {
  size = names.sum(name => artifacts[name].size)
  last_used = names.map(name => artifacts[name].last_used).max() else panic("a group isn't empty")
  Group { names, size, last_used }
}

// Whether each group is deleted, in some plan.
pub spec data Choice { is_deleted: List<Bool> }

// What's deleted of the first `count` groups comes to this many bytes.
pub spec fn frees(groups: [Group], is_deleted: [Bool], count: Int) -> Int {
  if not (0 < count <= groups.size) { return 0 }
  frees(groups, is_deleted, count - 1)
    + if is_deleted.get(count - 1) == true { groups[count - 1].size } else { 0 }
}

// No group that's kept needs one that's deleted.
pub spec fn is_safe(groups: [Group], is_deleted: [Bool]) -> Bool {
  is_deleted.size == groups.size
    and every at in 0..groups.size { is_deleted[at] or not needs_any(groups[at], is_deleted) }
}

pub spec fn needs_any(group: Group, is_deleted: [Bool]) -> Bool {
  any needed in group.needs { is_deleted.get(needed) == true }
}

// `fewer` spares some of what `more` deletes, and deletes nothing else.
pub spec fn spares_more(fewer: [Bool], more: [Bool]) -> Bool {
  fewer.size == more.size
    and (every at in 0..more.size { more[at] or not fewer[at] })
    and any at in 0..more.size { more[at] and not fewer[at] }
}

pub fn is_in_order(groups: [Group]) -> Bool {
  every at in 0..groups.size { groups[at].needs.all(needed => at < needed < groups.size) }
}

// Returns whether each of `groups` is deleted.
pub fn choose(groups: [Group], goal: Goal) -> List<Bool> {
  require is_in_order(groups)
  claim is_safe(groups, result)

  // It meets the goal if any choice does, and otherwise deletes all that it may.
  claim every other: Choice {
    if frees(groups, other.is_deleted, groups.size) >= goal.bytes {
      frees(groups, result, groups.size) >= goal.bytes
    }
  }

  claim frees(groups, result, groups.size) >= goal.bytes
    or every is_deleted in result { is_deleted }

  // There's no safe way to spare any more, and still meet the goal.
  claim every other: Choice {
    if is_safe(groups, other.is_deleted) and spares_more(other.is_deleted, result) {
      frees(groups, other.is_deleted, groups.size) < goal.bytes
    }
  }

  var is_taken = List.filled(groups.size, false), taken = 0, freed = 0
  while taken < groups.size and freed < goal.bytes {
    invariant freed == frees(groups, is_taken, groups.size)

    is_taken[taken] = true
    freed += groups[taken].size
    taken += 1
  }

  // What a group needs comes after it, and so has been decided by its turn.
  for at in reverse 0..taken {
    invariant is_safe(groups, is_taken) and freed == frees(groups, is_taken, groups.size)
    invariant every later in at..groups.size {
      is_justified(groups, is_taken, later, freed - goal.bytes)
    }

    group = groups[at]
    if freed - group.size >= goal.bytes and not group.needs.any(needed => is_taken[needed]) {
      spec before = is_taken
      is_taken[at] = false
      proof one_more(groups, is_taken, before, at, groups.size)
      freed -= group.size
    }
  }

  proof is_best(groups, is_taken, goal.bytes)
  is_taken
}
