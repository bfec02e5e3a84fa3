// Why the search in `needs` finds all that a kept artifact leads to, and nothing else.
part of dependencies

// `found` has each of `inputs` that's to be deleted.
spec fn has_needs(found: Map<Text, Need>, inputs: [Text], deleted: Set<Text>) -> Bool {
  every input in inputs { not deleted.has(input) or found.has(input) }
}

spec fn are_reasons(artifacts: Artifacts, deleted: Set<Text>, found: Map<Text, Need>) -> Bool {
  every name, need in found {
    deleted.has(name) and is_reason(artifacts, deleted, name, need)
  }
}

// The search has followed the inputs of all that's kept, and of all that it has found.
spec fn is_finished(artifacts: Artifacts, deleted: Set<Text>, found: Map<Text, Need>) -> Bool {
  every name, artifact in artifacts {
    if not deleted.has(name) or found.has(name) { has_needs(found, inputs_of(artifact), deleted) }
  }
}

pub proof fn leads_to_itself(artifacts: Artifacts, name: Text) {
  claim leads_to(artifacts, name, name)

  prove connects(artifacts, Chain { names: [name] }, name, name)
}

proof fn reason_leads_to(artifacts: Artifacts, deleted: Set<Text>, name: Text, need: Need) {
  require is_reason(artifacts, deleted, name, need)
  claim leads_to(artifacts, need.kept, name)

  prove every chain: Chain {
    if connects(artifacts, chain, need.kept, need.user) { leads_to(artifacts, need.kept, name) }
  } by {
    prove connects(artifacts, Chain { names: chain.names + [name] }, need.kept, name)
  }
}

// What a kept or needed artifact needs directly is kept or needed too.
proof fn needs_are_closed(artifacts: Artifacts, deleted: Set<Text>) {
  claim every user, artifact in artifacts {
    if not deleted.has(user) or is_needed(artifacts, deleted, user) {
      every input in inputs_of(artifact) {
        not deleted.has(input) or is_needed(artifacts, deleted, input)
      }
    }
  } by {
    leads_to_itself(artifacts, user)
    prove every kept, _ in artifacts {
      every input in inputs_of(artifact) {
        if not deleted.has(kept) and leads_to(artifacts, kept, user) {
          leads_to(artifacts, kept, input)
        }
      }
    } by {
      reason_leads_to(artifacts, deleted, input, Need { kept, user })
    }
  }
}

// All that's held is needed, and so is all that it needs. So if nothing else is, the rest can go.
proof fn holding_is_safe(
  artifacts: Artifacts,
  marked: Set<Text>,
  needed: Map<Text, Need>,
  linked: Set<Text>,
  deleted: Set<Text>,
) {
  require every name: Text { needed.has(name) == is_needed(artifacts, marked, name) }
  require every name: Text {
    linked.has(name) == any user, artifact in artifacts {
      artifact.links.artifacts.has(name) and (not marked.has(user) or needed.has(user))
    }
  }

  require every name: Text {
    deleted.has(name)
      == (marked.has(name) and not (linked.has(name) and artifacts.get(name)?.state == :dropped))
  }

  claim every name: Text {
    deleted.has(name) == (marked.has(name) and not is_held(artifacts, marked, name))
  }

  claim if (every name in deleted { not needed.has(name) }) { is_safe(artifacts, deleted) }

  needs_are_closed(artifacts, marked)
  prove every name in marked { deleted.has(name) or needed.has(name) }
}

proof fn search_is_exact(artifacts: Artifacts, deleted: Set<Text>, found: Map<Text, Need>) {
  require are_reasons(artifacts, deleted, found), is_finished(artifacts, deleted, found)
  claim every name: Text { found.has(name) == is_needed(artifacts, deleted, name) }

  prove every name, need in found { leads_to(artifacts, need.kept, name) } by {
    reason_leads_to(artifacts, deleted, name, need)
  }

  prove every chain: Chain {
    if chain.names.size > 0
        and is_chain(artifacts, chain.names)
        and not deleted.has(chain.names[0]) {
      not deleted.has(chain.names[chain.names.size - 1])
        or found.has(chain.names[chain.names.size - 1])
    }
  }
}
