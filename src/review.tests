import ./fixtures { Node, artifacts_of, names_of, project, samples_of, verdict_on, with_all_inputs }
import ./plan { Mark }

// Returns the plan as it would be reopened, or else the names that it deletes.
fn outcome(text: Str) -> Text {
  lines = plan.read(text)
  match verdict_on(lines, artifacts_of(project)) {
    :accepted(accepted) => "deletes {accepted.deleted.keys().join(" ")}"
    :refused(annotations, _, _) => plan.annotate(lines, [], annotations)
  }
}

test "a plan deletes what it marks, and keeps what it leaves out" {
  expect outcome("delete bundle\nkeep cc\n# delete obj/old\ndelete app") == "deletes bundle app"
  expect outcome("") == "deletes "
}

test "direct and indirect inputs of a kept artifact are all annotated at once" {
  expect outcome("delete cc\ndelete obj/lib\nkeep app\ndelete obj/old\ndelete bundle") == """
    delete cc
    #! ^ can't be deleted: app is kept, and needs it (as an input of obj/lib)
    delete obj/lib
    #! ^ can't be deleted: app is kept, and needs it
    keep app
    delete obj/old
    delete bundle

    """
}

test "the note names a link, unless the manifest explains the need too" {
  var artifacts = artifacts_of(project)
  artifacts["app"].links.artifacts =
    Map.of_pairs([("obj/lib", "app/lib"), ("bundle", "app/my bundle")])
  artifacts["obj/lib"].links.artifacts["obj/old"] = "obj/lib"
  lines = plan.read("keep app\ndelete obj/lib\ndelete bundle\ndelete obj/old\ndelete cc")
  :refused(annotations, _, _) = verdict_on(lines, artifacts) else panic("app needs them all")

  expect plan.annotate(lines, [], annotations) == """
    keep app
    delete obj/lib
    #! ^ can't be deleted: app is kept, and needs it
    delete bundle
    #! ^ can't be deleted: app is kept, and needs it (through the link "app/my bundle")
    delete obj/old
    #! ^ can't be deleted: app is kept, and needs it (through the link obj/lib)
    delete cc
    #! ^ can't be deleted: app is kept, and needs it (as an input of obj/lib)

    """
}

test "an artifact that has no line still protects its inputs" {
  expect outcome("delete obj/old")
    == "delete obj/old\n#! ^ can't be deleted: bundle has no line, so it's kept, and needs it\n"
}

test "unknown, repeated and malformed lines are refused" {
  expect outcome("keep ghost\ndelete ../app\nkeep app\ndelete app\ndrop bundle") == """
    keep ghost
    #! ^ the manifest has no artifact named ghost
    delete ../app
    #! ^ the manifest has no artifact named ../app
    keep app
    delete app
    #! ^ app already has a line above
    drop bundle
    #! ^ expected "keep NAME" or "delete NAME", and then at most a # comment

    """
}

test "verdicts match a simple model" (edges: List<(Node, Node)>, kept: List<Node>) {
  lines = plan.read(
    Node.all
      .map(node => {
        plan.decision_line(if kept.has(node) { Mark.keep } else { Mark.delete }, node.name, "")
      })
      .join("\n")
  )

  deleted = Node.all.filter(node => not kept.has(node))
  needed = with_all_inputs(edges, kept)
  in_the_way = deleted.filter(node => needed.has(node))
  match verdict_on(lines, artifacts_of(samples_of(edges))) {
    :accepted(accepted) => expect in_the_way.is_empty() and accepted.deleted == names_of(deleted)
    :refused(annotations, _, _) => expect not in_the_way.is_empty()
      and annotations.map(annotation => annotation.at).sorted() == in_the_way.map(node => Int(node))
  }
}

test "the warning about a change says what really spares the artifact" {
  lines = plan.read("delete bundle")
  :refused(annotations, _, _) = review(
    lines,
    artifacts_of(project),
    Set.of(["bundle"]),
    at_least: 0,
    is_cut_short: false,
  ) else panic("bundle has changed")
  reopened = plan.annotate(lines, [], annotations)

  expect outcome("{reopened}# The note is still there.") == "deletes bundle"
  expect outcome(reopened.replace("delete bundle", "keep bundle")) == "deletes "
  expect annotations[0].message.contains("To spare it, mark it keep. Any other save deletes it")
}

test "a refusal says what the delete lines come to, with each artifact counted by its first line" {
  lines = plan.read("delete cc\ndelete cc\ndelete ghost\nkeep app\ndelete app\ndelete bundle")
  expect verdict_on(lines, artifacts_of(project)) is :refused(_, _, 4050)
}

test "a plan that frees too little is refused, with no line annotated" {
  lines = plan.read("delete bundle")
  expect review(lines, artifacts_of(project), Set(), at_least: 50, is_cut_short: false)
    is :accepted(_)
  expect review(lines, artifacts_of(project), Set(), at_least: 51, is_cut_short: false)
    is :refused([], _, 50)
}
