// Why `choose` meets the goal if it can, and deletes nothing that could be spared.
part of selection

// If the group at `at` is deleted, it's larger than the plan's `surplus`, or needs one that's
// deleted.
spec fn is_justified(groups: [Group], is_deleted: [Bool], at: Int, surplus: Int) -> Bool {
  group = groups.get(at) else return true
  is_deleted.get(at) != true or group.size > surplus or needs_any(group, is_deleted)
}

proof fn one_more(groups: [Group], fewer: [Bool], more: [Bool], added: Int, count: Int) {
  require 0 <= added < groups.size, 0 <= count <= groups.size
  require fewer.size == groups.size, more.size == groups.size, more[added], not fewer[added]
  require every at in 0..groups.size { at == added or fewer[at] == more[at] }
  claim frees(groups, more, count)
    == frees(groups, fewer, count) + if added < count { groups[added].size } else { 0 }

  if count > 0 { one_more(groups, fewer, more, added, count - 1) }
}

// To spare a group is to spare what it needs, and that leads on to one that's larger than the
// surplus.
proof fn sparing_falls_short(groups: [Group], fewer: [Bool], more: [Bool], spared: Int, goal: Int) {
  require is_in_order(groups), is_safe(groups, fewer), spares_more(fewer, more)
  require 0 <= spared < groups.size, more[spared], not fewer[spared]
  require every at in 0..groups.size {
    is_justified(groups, more, at, frees(groups, more, groups.size) - goal)
  }

  claim frees(groups, fewer, groups.size) < goal
  decreases groups.size - spared

  if groups[spared].needs.first_where(needed => more.get(needed) == true) is some(needed) {
    sparing_falls_short(groups, fewer, more, needed, goal)
  }
}

proof fn is_best(groups: [Group], chosen: [Bool], goal: Int) {
  spec freed = frees(groups, chosen, groups.size)

  require is_in_order(groups), chosen.size == groups.size
  require freed >= goal or every is_deleted in chosen { is_deleted }
  require every at in 0..groups.size { is_justified(groups, chosen, at, freed - goal) }

  claim every other: Choice {
    freed >= goal or frees(groups, other.is_deleted, groups.size) <= freed
  }

  claim every other: Choice {
    if is_safe(groups, other.is_deleted) and spares_more(other.is_deleted, chosen) {
      frees(groups, other.is_deleted, groups.size) < goal
    }
  } by {
    if range_list(0, groups.size).first_where(at => chosen[at] and not other.is_deleted[at])
        is some(spared) {
      sparing_falls_short(groups, other.is_deleted, chosen, spared, goal)
    }
  }
}
