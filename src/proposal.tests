import ./fixtures { Node, Sample, artifacts_of, project, samples_of, with_all_inputs }

fn decision_lines(artifacts: Artifacts, days: Size = 30) -> List<Text> {
  plan.read(propose(artifacts, Clock.now(), days).text())
    .filter(line => line.meaning != :comment)
    .map(line => line.text.words().list().join(" "))
}

test "each artifact gets a mark and a reason, with the largest deletions first" {
  expect decision_lines(artifacts_of(project)) == [
    "delete bundle # 50 B, unused for 100 days",
    "delete obj/old # 7 B, unused for 100 days",
    "keep cc # 4.0 kB, unused for 100 days, but needed by app",
    "keep obj/lib # 300 B, unused for 100 days, but needed by app",
    "keep app # 20 B, unused for 1 day",
  ]
  expect propose(artifacts_of(project), Clock.now(), 30).body
    .contains("deletes 2 of 5 and frees 57 B.")
}

test "an artifact is stale after exactly that many days" {
  var artifacts = artifacts_of([Sample { name: "a", age: 30 }])
  expect decision_lines(artifacts) == ["delete a # 1 B, unused for 30 days"]
  artifacts["a"].last_used += 1ms
  expect decision_lines(artifacts) == ["keep a # 1 B, unused for 29 days"]
}

test "a last use in the future is never stale" {
  artifacts = artifacts_of([Sample { name: "a", age: each(-1, -2_000_000) }])
  expect decision_lines(artifacts, days: 0) == ["keep a # 1 B, last use is in the future"]
}

test "the reason says when the disk disagrees with the manifest" {
  var artifacts = artifacts_of([Sample { name: "a", age: 0 }, Sample { name: "b" }])
  artifacts["a"].size = 2_500_000
  artifacts["b"] = Artifact { ..artifacts["b"], size: 0, fingerprint: none }
  expect decision_lines(artifacts) == [
    "delete b # missing from the disk, unused for 100 days",
    "keep a # 2.5 MB (the manifest says 1 B), used in the last day",
  ]
}

test "it keeps just what's recent and what that needs" (
  edges: List<(Node, Node)>,
  recent: List<Node>,
) {
  text = propose(artifacts_of(samples_of(edges, recent)), Clock.now(), 30).text()
  decisions = plan.read(text).map(line => line.meaning).filter(meaning => meaning != :comment)

  needed = with_all_inputs(edges, recent)
  expect decisions.size == Node.all.size
  for node in Node.all {
    expect decisions.has(:decision(if needed.has(node) { :keep } else { :delete }, node.name))
  }
}
