import ./fixtures { Node, artifacts_of, linked_artifacts_of, names_of, project, with_all_inputs }

test "an indirect need names the kept artifact and the direct user" {
  expect needs(artifacts_of(project), Set.of(["cc", "obj/lib", "obj/old", "bundle"]))
    == Map.of_pairs([
      ("obj/lib", Need { kept: "app", user: "app" }),
      ("cc", Need { kept: "app", user: "obj/lib" }),
    ])
}

test "needs match a simple model" (
  recorded: List<(Node, Node)>,
  linked: List<(Node, Node)>,
  kept: List<Node>,
) {
  artifacts = linked_artifacts_of(recorded, linked)
  edges = recorded + linked
  deleted = Node.all.filter(node => not kept.has(node))
  found = needs(artifacts, names_of(deleted))

  needed = with_all_inputs(edges, kept)
  expect Set.of(found.keys()) == names_of(deleted.filter(node => needed.has(node)))
  for name, need in found {
    expect edges.any(((user, input)) => user.name == need.user and input.name == name)
    expect Node.from_name(need.kept) is some(root)
      and kept.has(root)
      and names_of(with_all_inputs(edges, [root]).keys()).has(need.user)
  }
}

test "a user comes before its input, unless they need each other" (
  recorded: List<(Node, Node)>,
  linked: List<(Node, Node)>,
) {
  order = users_first(linked_artifacts_of(recorded, linked), names_of(Node.all))
  edges = recorded + linked
  expect Set.of(order) == names_of(Node.all) and order.size == Node.all.size
  for (user, input) in edges {
    if with_all_inputs(edges, [input]).has(user) { continue }
    expect order.find(user.name) is some(first)
      and order.find(input.name) is some(second)
      and first < second
  }
}
