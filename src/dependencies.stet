// Works out which deletions would take away something that a kept artifact needs.
part proofs/dependencies

import graph { Graph }
import ./cache { Artifact, Artifacts }

// What an artifact's links lead to counts as its input, just as what the manifest records does.
pub spec fn inputs_of(artifact: Artifact) -> [Text] {
  artifact.inputs + artifact.links.artifacts.keys()
}

// No artifact that's kept has an input that's deleted.
pub spec fn is_safe(artifacts: Artifacts, deleted: Set<Text>) -> Bool {
  every name, artifact in artifacts {
    deleted.has(name) or every input in inputs_of(artifact) { not deleted.has(input) }
  }
}

// Each name in `chain` is an input of the one before it.
pub spec fn is_chain(artifacts: Artifacts, chain: [Text]) -> Bool {
  every i in 1..chain.size {
    artifacts.get(chain[i - 1]) is some(user) and inputs_of(user).has(chain[i])
  }
}

// Looking at direct inputs is enough to protect the indirect ones too.
pub proof fn safe_at_any_depth(artifacts: Artifacts, deleted: Set<Text>, chain: [Text]) {
  require is_safe(artifacts, deleted), is_chain(artifacts, chain)
  require chain.size > 0 and not deleted.has(chain[0])
  claim every name in chain { not deleted.has(name) }

  if chain.size > 1 { safe_at_any_depth(artifacts, deleted, chain[1..]) }
}

pub spec data Chain { names: List<Text> }

// `name` is `first` itself, or is one of its inputs, directly or through others.
pub spec fn leads_to(artifacts: Artifacts, first: Text, name: Text) -> Bool {
  any chain: Chain { connects(artifacts, chain, first, name) }
}

// `chain` starts at `first` and ends at `name`.
pub spec fn connects(artifacts: Artifacts, chain: Chain, first: Text, name: Text) -> Bool {
  chain.names.size > 0
    and chain.names[0] == first
    and chain.names[chain.names.size - 1] == name
    and is_chain(artifacts, chain.names)
}

// `name` is to be deleted, and an artifact that's kept leads to it.
pub spec fn is_needed(artifacts: Artifacts, deleted: Set<Text>, name: Text) -> Bool {
  deleted.has(name)
    and any kept, _ in artifacts { not deleted.has(kept) and leads_to(artifacts, kept, name) }
}

// Why an artifact can't go: it's an input of `user`, which is `kept` itself or is needed by it.
pub data Need { kept: Text, user: Text }

// `need` is a true reason why `name` can't go.
pub spec fn is_reason(artifacts: Artifacts, deleted: Set<Text>, name: Text, need: Need) -> Bool {
  artifacts.has(need.kept)
    and not deleted.has(need.kept)
    and leads_to(artifacts, need.kept, need.user)
    and artifacts.get(need.user) is some(user)
    and inputs_of(user).has(name)
}

// Returns each of `deleted` that a kept artifact needs, directly or through others.
pub fn needs(artifacts: Artifacts, deleted: Set<Text>) -> Map<Text, Need> {
  claim result.is_empty() == is_safe(artifacts, deleted)
  claim every name: Text { result.has(name) == is_needed(artifacts, deleted, name) }
  claim every name, need in result { is_reason(artifacts, deleted, name, need) }

  var found = Map<Text, Need>()
  for name, artifact in artifacts {
    invariant found.is_empty() == every user, seen in artifacts {
      _rest.has(user)
        or deleted.has(user)
        or every input in inputs_of(seen) { not deleted.has(input) }
    }

    invariant every user, seen in artifacts {
      _rest.has(user) or deleted.has(user) or has_needs(found, inputs_of(seen), deleted)
    }

    if not deleted.has(name) {
      proof leads_to_itself(artifacts, name)
      add_needs(edit found, artifact.needs(), deleted, Need { kept: name, user: name })
    }
  }

  // `found` keeps its order, so it's also the queue of a breadth-first search.
  var next = 0
  while next < found.size {
    invariant are_reasons(artifacts, deleted, found)
    invariant every user, seen in artifacts {
      deleted.has(user) or has_needs(found, inputs_of(seen), deleted)
    }

    invariant every at in 0..next {
      artifacts.get(found.key_at(at)) is some(seen) and has_needs(found, inputs_of(seen), deleted)
    }

    need = Need { kept: found.value_at(next).kept, user: found.key_at(next) }
    proof reason_leads_to(artifacts, deleted, need.user, found.value_at(next))
    add_needs(edit found, artifacts[need.user].needs(), deleted, need)
    next += 1
  }

  proof search_is_exact(artifacts, deleted, found)
  found
}

fn add_needs(edit found: Map<Text, Need>, inputs: [Text], deleted: Set<Text>, need: Need) {
  claim found.is_empty()
    == ((old found).is_empty() and every input in inputs { not deleted.has(input) })
  claim has_needs(found, inputs, deleted)
  claim (old found).size <= found.size
  claim every at in 0..(old found).size { found.key_at(at) == (old found).key_at(at) }
  claim every name, _ in old found { found.has(name) }
  claim every name, reason in found {
    (old found).get(name) == reason or (reason == need and inputs.has(name) and deleted.has(name))
  }

  for input in inputs {
    if deleted.has(input) and not found.has(input) { found[input] = need }
  }
}

// `name` is dropped, and is linked into by an artifact that's kept or needed.
pub spec fn is_held(artifacts: Artifacts, marked: Set<Text>, name: Text) -> Bool {
  artifacts.get(name)?.state == :dropped and any user, artifact in artifacts {
    artifact.links.artifacts.has(name)
      and (not marked.has(user) or is_needed(artifacts, marked, user))
  }
}

// Returns what would be deleted, which is all that's `marked` and isn't held, and why any of that
// can't be.
pub fn settle(artifacts: Artifacts, marked: Set<Text>) -> (Set<Text>, Map<Text, Need>) {
  claim every name: Text {
    result.0.has(name) == (marked.has(name) and not is_held(artifacts, marked, name))
  }

  claim every name: Text {
    result.1.has(name) == (result.0.has(name) and is_needed(artifacts, marked, name))
  }

  claim if result.1.is_empty() { is_safe(artifacts, result.0) }

  needed = needs(artifacts, marked)
  linked = linked_from(artifacts, marked, needed)
  deleted = marked.filter(name => not (linked.has(name) and artifacts[name].state == :dropped))
  proof holding_is_safe(artifacts, marked, needed, linked, deleted)
  (deleted, needed.filter((name, _) => deleted.has(name)))
}

// What's linked into by the artifacts that are kept or `needed`.
fn linked_from(artifacts: Artifacts, marked: Set<Text>, needed: Map<Text, Need>) -> Set<Text> {
  claim every name: Text {
    result.has(name) == any user, artifact in artifacts {
      artifact.links.artifacts.has(name) and (not marked.has(user) or needed.has(user))
    }
  }

  var linked = Set<Text>()
  for user, artifact in artifacts {
    invariant every name: Text {
      linked.has(name) == any done, seen in artifacts {
        not _rest.has(done)
          and seen.links.artifacts.has(name)
          and (not marked.has(done) or needed.has(done))
      }
    }

    if not marked.has(user) or needed.has(user) { linked.extend(artifact.links.artifacts.keys()) }
  }

  linked
}

// Puts each of `names` ahead of its inputs, except within a cycle. So if deleting them in this
// order stops partway, those that are left still have their inputs.
pub fn users_first(artifacts: Artifacts, names: Set<Text>) -> List<Text> {
  claim is_permutation(result, names.keys())
  claim result.all_distinct(name => name)

  components = graph_of(artifacts, names).strongly_connected_components()
  names.keys().sorted_by(
    name => -Int(components.labels[names.position(name) else panic("it's one of `names`")])
  )
}

// Maps each of `kept` to the latest used of those that need it, at any depth, if that one was used
// later than it was. Ties go to the first by name. `kept` has to include all that it needs.
pub fn later_users(artifacts: Artifacts, kept: [Text]) -> Map<Text, Text> {
  latest_first = kept.map(name => (-artifacts[name].last_used.micros(), name)).sorted()
  inputs = graph_of(artifacts, Set.of(latest_first.map(((_, name)) => name)))

  // Each artifact is reached just once, from the first that leads to it.
  var users = Map<Text, Text>(), is_reached = List.filled(latest_first.size, false)
  for at, (age, user) in latest_first {
    for needed in inputs.mark_reached(edit is_reached, [at], (_, _) => true) {
      (needed_age, name) = latest_first[needed]
      if age < needed_age { users[name] = user }
    }
  }

  users
}

// Has a node for each of `names`, in their order, with an edge to each of those that it needs.
pub fn graph_of(artifacts: Artifacts, names: Set<Text>) -> Graph {
  Graph.of_lists(
    names.map(name => artifacts[name].needs().filter_map(input => names.position(input)))
  )
}
