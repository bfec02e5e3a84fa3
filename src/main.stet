// sweep CACHE [--free SIZE] [--days N] [--prune] [--print]
//
// Opens a cleanup plan for a build cache in your editor, and deletes what you accept.
import cli
import file_changes
import file_details
import io
import system
import user
import ./aliases
import ./cache { Cache, Locked }
import ./deletion { Report }
import ./editor { Editor, NotSaved, UserEditor }
import ./goal { Goal }
import ./manifest
import ./paths
import ./permissions
import ./plan
import ./pruning
import ./request { Request }
import ./review
import ./session

// Opens a cleanup plan for a build cache in your editor, and deletes what you accept.
data Options {
  cache: cli.File,  // the folder that holds manifest.json
  free: Goal?,  // propose to free this much, such as 100GB, starting with the least recently used
  // propose to keep what was used in the last N days (30 by default, but none with --free)
  days: Size?,
  prune: Bool,  // also remove the folders that the cleanup leaves empty
  print: Bool,  // print the proposal, and change nothing
}

Options is cli.Cli { cache as "CACHE", free as "--free SIZE" }

// These rules follow a deletion back to the user. What's removed is in the latest plan to be
// reviewed, which was accepted, and was read from the latest text that the user saved.
claim before Locked.remove(_, name, _) {
  last review.review returned :accepted(accepted) and accepted.deleted.has(name)
}

claim before review.review(lines, _, _) {
  last editor.saved_version returned saved
    and last plan.read(text) returned read_lines
    and text == saved
    and lines == read_lines
}

// A plan that stops partway through a line is never carried out. An emptied one has no line, though
// it may have a byte order mark.
claim before deletion.remove_files(_, _) {
  last editor.saved_version returned saved
    and (saved.ends_with("\n") or saved == "" or saved == "\u{feff}")
}

// No other plan is refused as cut short.
claim before review.review(_, _, _, _, is_cut_short) {
  last editor.saved_version returned saved
    and is_cut_short == not (saved.ends_with("\n") or saved == "" or saved == "\u{feff}")
}

// The editor gets the proposal, and after that the user's own lines, annotated.
claim before editor.saved_version(text) { session.is_next_to_show(text) }

// A plan is checked against the latest scan, which began after the latest save.
claim before review.review(_, artifacts, _) {
  (after editor.saved_version returned _ { Locked.scan returned _ })
    and last Locked.scan returned scan
    and identical(artifacts, scan.artifacts)
}

// No folder is kept open across an edit, during which another could take its name.
claim before Locked.scan(_) {
  after editor.saved_version returned _ { io.Folder.open_to_edit returned _ }
}

// Artifacts that overlap on the disk were looked for, among all that the scanned manifest lists.
claim before review.review(_, _, _) {
  last Locked.scan returned scan
    and last manifest.parse(source) returned entries
    and source == scan.source
    and last aliases.Index.refuse_overlaps(index, _) returned _
    and index.names == Set.of(entries.keys())
}

// An artifact is only removed if it's as it was when the plan was proposed, or as it was when a
// review warned that it had changed.
claim before Locked.remove(_, name, artifact) {
  last Locked.scan returned scan
    and scan.artifacts.get(name) == artifact
    and session.was_shown(name, artifact)
}

// The lock has been held since that scan began. A removal takes a `Locked`, so some lock is held,
// and that's the one cache's exclusive lock. Each time that it was taken, a scan and then a review
// followed, so it hasn't been released and taken again.
claim never uses io.Folder.remove except [Locked.remove]
claim never uses io.Folder.remove_tree except [Locked.remove]
claim before Cache.new(_) { Cache.new never called }
claim before io.Folder.lock(_, _, shared) { not shared }

claim before Locked.remove(_, _, _) {
  (after io.Folder.lock returned _ { Locked.scan returned _ })
    and (after Locked.scan returned _ { review.review returned _ })
    and after editor.saved_version returned _ { review.review returned _ }
}

// All the removals are made by one call, so its report covers them all.
claim never uses Locked.remove except [deletion.remove_files]

claim before deletion.remove_files(_, carried_out) {
  deletion.remove_files never called
    and last review.review returned :accepted(accepted)
    and identical(carried_out, accepted)
}

// The entries that leave the manifest are those of the artifacts that were removed, and of those
// that the plan deletes and were already missing. They're dropped from the manifest that the plan
// was checked against, once all the removals have succeeded.
claim before Locked.forget(_, source, names) {
  last Locked.scan returned scan
    and source == scan.source
    and last review.review returned :accepted(accepted)
    and names == accepted.deleted
    and (every Locked.remove(_, name, _) returned _ { names.has(name) })
    and every name in names {
      Locked.remove(_, name, _) returned _
        or accepted.artifacts.get(name) is some(artifact) and artifact.state is not :present(_)
    }
}

// A mode only changes as part of a removal, inside an artifact that the accepted plan deletes.
claim never uses file_details.set_metadata except [permissions.make_writable]
claim never uses permissions.make_writable except [Locked.remove]

claim before permissions.make_writable(_, path) {
  last review.review returned :accepted(accepted)
    and any name in accepted.deleted { paths.is_within(path, name) }
}

// Folders go last, and only those that the accepted plan allows.
claim never uses io.Folder.remove_folder_if_empty except [pruning.remove_folders]

claim before io.Folder.remove_folder_if_empty(_, path, _) {
  Locked.forget returned _
    and last review.review returned :accepted(accepted)
    and pruning.may_go(path, accepted.artifacts, accepted.deleted)
}

// Nothing else changes a file, apart from pruning, saving the manifest and the editor's draft.
claim never uses files except [
  files.read,
  io.Folder.open_to_edit,
  io.Folder.lock,
  io.Folder.remove,
  io.Folder.remove_tree,
  io.Folder.remove_folder_if_empty,
  file_changes.sync_reachable,
  file_details.set_metadata,
  Locked.forget,
  user.any_editor,
  editor.save_draft,
]

fn run(cache: Cache, request: Request) -> Report {
  with Editor = UserEditor {} { session.run(cache, request) }
}

// Prints the message on standard error, with any control characters escaped, and returns the code.
fn report_error(exit_code: u8, message: Str) -> u8 {
  io.report(exit_code, "sweep: {system.unquoted_line(message)}")
}

fn main() -> u8 {
  // Once the removals have begun, their report is printed, and nothing else is.
  claim after deletion.remove_files returned _ { Console.print called }
  claim before Console.print(line) {
    if last deletion.remove_files returned done {
      deletion.reports(line, done.removed.size, done.freed)
    }
  }

  claim deletion.remove_files never called
    or io.printed() is not none and Console.print.calls.size == 1

  // The exit code is then 0 if they all succeeded and the manifest was updated, and otherwise 3.
  claim if deletion.remove_files called {
    last deletion.remove_files returned done
      and result == if done.failure is none and Locked.forget returned _ { 0 } else { 3 }
  }

  // With --print, no editor is opened and no file is changed.
  claim before run(_, _) { last cli.read<Options> returned given and not given.print }
  claim never uses files except [files.read, session.preview, run]
  claim never uses programs except [run]

  // Without --prune, nothing is pruned.
  claim before pruning.remove_folders(_, _) {
    last cli.read<Options> returned given and given.prune
  }

  // A run's goal is the one that the user gave.
  claim before session.run(_, asked) {
    last cli.read<Options> returned given and asked.goal == given.free
  }

  options = cli.read<Options>("sweep") catch e { return cli.report(e) }
  cache = Cache(options.cache.path())
  request = Request { days: options.days, goal: options.free, prune: options.prune }
  report = {
    if options.print {
      Console.print(session.preview(cache, request).trim_suffix("\n"))
      return 0
    }

    run(cache, request)
  } catch failure {
    return match failure {
      NotSaved(e) => report_error(1, "nothing was deleted: {e.reason}")
      io.Error(e) => report_error(2, "{e}")
      manifest.Invalid(e) => report_error(2, "{e}")
    }
  }

  Console.print(report.summary())
  problem = report.problem() else return 0
  report_error(3, "the cleanup is incomplete: {problem}")
}
