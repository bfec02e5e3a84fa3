// One run of the command: propose a plan, reopen it until it's accepted, and carry it out.
import io
import ./cache { Artifact, Artifacts, Cache, Locked, Scan }
import ./deletion { Report }
import ./editor
import ./goal { Goal }
import ./heading
import ./plan
import ./proposal { Proposal }
import ./pruning
import ./request { Request }
import ./review { Accepted }

pub fn run(cache: Cache, request: Request) -> Report {
  claim if deletion.remove_files called { succeeds and is_report_of_removals(result) }

  // A plan that's refused is reopened, and one that's accepted is carried out.
  claim after review.review returned :refused(_, _, _) { editor.saved_version called }
  claim after review.review returned :accepted(_) { deletion.remove_files called }

  // A plan is asked to free the goal, or what the latest figure said if that's less.
  claim before review.review(_, _, _, at_least) { is_least_to_free(at_least, request.goal) }

  // No plan that falls short is carried out before the user has been shown a shortfall as large.
  claim before deletion.remove_files(_, accepted) {
    freed = review.total_size(accepted.artifacts, accepted.deleted)
    if request.goal is some(wanted) { freed >= wanted.bytes or was_told_at_most(freed, wanted) }
  }

  var (shown, proposed) = first_proposal(cache, request)
  if shown.is_empty() { return Report {} }

  var text = proposed.text()
  var figure = proposed.frees  // what the user was last told that their plan frees
  var unwarned = Set<Text>()   // what has changed during the edit, and the user hasn't been told of
  loop {
    invariant Locked.remove never called
    invariant if request.goal is some(wanted) {
      was_told_at_most(figure, wanted) or tells_at_most(text, figure, wanted)
    }

    invariant if request.goal is some(wanted) {
      is_least_to_free(min(wanted.bytes, figure), request.goal)
    }

    invariant every name, artifact in shown {
      artifact.state is not :present(_) or unwarned.has(name) or was_shown(name, artifact)
    }

    saved = editor.saved_version(text)
    lines = plan.read(saved)
    is_cut_short = plan.is_cut_short(saved)

    // Builds go on while the editor is open, so the plan is checked against a new scan. The lock
    // lasts until the files are removed, and is released before the editor opens again.
    (locked, scan) = scan_again(cache, shown) catch e {
      text = plan.annotate(lines, heading.for_failed_scan("{e}", is_cut_short), [])
      continue
    }

    changed = scan.changed_since(shown, already: unwarned)
    prove every name, artifact in scan.artifacts {
      artifact.state is not :present(_) or changed.has(name) or was_shown(name, artifact)
    }

    // It may only fall short by as much as the user has been shown.
    at_least = if request.goal is some(wanted) { min(wanted.bytes, figure) } else { 0 }
    match review.review(lines, scan.artifacts, changed, at_least, is_cut_short) {
      :accepted(accepted) => return carry_out(locked, accepted, scan.source, request.prune)
      :refused(annotations, warned, frees) => {
        above = heading.for_refusal(annotations.size, request.goal, frees, is_cut_short)
        text = plan.annotate(lines, above, annotations)
        figure = frees
        unwarned = changed.difference(warned)
      }
    }

    shown = scan.artifacts
  }
}

// The proposal that a run would open with, less its instructions.
pub fn preview(cache: Cache, request: Request) -> Text {
  claim never uses files except [files.read, io.Folder.open_to_edit, io.Folder.lock]
  claim never uses editor.Editor

  first_proposal(cache, request).1.body
}

// `report` is that of the removals, and has a failure unless the manifest was then updated.
pub spec fn is_report_of_removals(report: Report) -> Bool {
  last deletion.remove_files returned done
    and report.removed == done.removed
    and report.freed == done.freed
    and (report.failure is none) == (done.failure is none and Locked.forget returned _)
}

// The editor first gets the proposal. After that it gets the lines that were last saved, with the
// review's annotations below them, or with none if the cache couldn't be scanned.
pub spec fn is_next_to_show(text: Str) -> Bool {
  if editor.saved_version called {
    last editor.saved_version returned saved
      and last plan.read(read_text) returned lines
      and read_text == saved
      and if last scan_again returned _ {
        last review.review(reviewed, _, _) returned :refused(annotations, _, _)
          and reviewed == lines
          and plan.is_reopening(text, lines, annotations)
      } else {
        plan.is_reopening(text, lines, [])
      }
  } else {
    last proposal.propose returned proposed and text == proposed.text()
  }
}

pub spec fn is_least_to_free(at_least: Int, goal: Goal?) -> Bool {
  if goal is some(wanted) {
    if review.review called {
      last review.review returned :refused(_, _, frees) and at_least == min(wanted.bytes, frees)
    } else {
      last proposal.propose returned proposed and at_least == min(wanted.bytes, proposed.frees)
    }
  } else {
    at_least == 0
  }
}

// The user has saved a plan that they opened with a figure of `bytes` or less, beside their goal.
pub spec fn was_told_at_most(bytes: Int, goal: Goal) -> Bool {
  any editor.saved_version(text) returned _ { tells_at_most(text, bytes, goal) }
}

pub spec fn tells_at_most(text: Str, bytes: Int, goal: Goal) -> Bool {
  (any proposal.propose(_, _, given) returned proposed {
    given.goal == goal and proposed.frees <= bytes and text == proposed.text()
  })
    or any heading.for_refusal(_, given, frees) returned worded {
      given == goal and frees <= bytes and any plan.annotate(_, above, _) returned reopened {
        above == worded and text == reopened
      }
    }
}

// The user has seen the artifact in this state: in the proposal, or in a warning that it changed.
pub spec fn was_shown(name: Text, artifact: Artifact) -> Bool {
  (any proposal.propose(artifacts, _, _) returned _ {
    cache.is_unchanged(artifacts.get(name), artifact)
  })
    or any review.review(_, artifacts, _) returned :refused(_, warned, _) {
      warned.has(name) and cache.is_unchanged(artifacts.get(name), artifact)
    }
}

// The lock is held until the folders have been counted, so that they're as the scan found them.
fn first_proposal(cache: Cache, request: Request) -> (Artifacts, Proposal) {
  locked = cache.lock()
  artifacts = locked.scan().artifacts
  proposed = proposal.propose(artifacts, Clock.now(), request, deleted => {
    pruning.count_emptied(locked, artifacts, Set.of(deleted))
  })

  (artifacts, proposed)
}

fn scan_again(cache: Cache, shown: Artifacts) -> (Locked, Scan) {
  locked = cache.lock()
  scan = locked.scan(earlier: shown)
  locked.check_manifest()  // Each removal checks too, but by then the plan can't be reopened.
  (locked, scan)
}

// If this stops partway, the manifest is left as it was, and the next run finds what's missing.
fn carry_out(cache: Locked, accepted: Accepted, source: [u8], prune: Bool) -> Report {
  claim is_report_of_removals(result)

  var report = deletion.remove_files(cache, accepted)
  if report.failure is none {
    cache.forget(source, accepted.deleted) catch e { report.failure = e }
  }

  if prune and report.failure is none { report.pruned = pruning.remove_folders(cache, accepted) }

  report
}
