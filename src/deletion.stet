// Carries out an accepted plan.
import io
import printf
import ./cache { Locked, PartlyRemoved }
import ./dependencies
import ./plan
import ./review { Accepted }

// What was really done.
pub data Report {
  removed: List<Text> = [],
  freed: Int = 0,
  missing: Int = 0,   // the number marked `delete` that were already gone, and so freed nothing
  dropped: Size = 0,  // the number marked `delete` that the manifest dropped, whose files stay
  pruned: Size = 0,   // the number of empty folders that were removed
  failure: io.Error? = none,
  partly_removed: Text? = none,  // the artifact whose removal had begun when it failed
}

// This stops at the first failure, since the artifact that's left may need those that come after
// it.
pub fn remove_files(cache: Locked, accepted: Accepted) -> Report {
  claim before Locked.remove(_, name, artifact) {
    accepted.deleted.has(name)
      and identical(accepted.artifacts.get(name), some(artifact))
      and artifact.state is :present(_)
  }

  claim result.freed == result.removed.sum(name => artifact_size(accepted, name))
  claim every name in result.removed { Locked.remove(_, name, _) returned _ }
  claim every Locked.remove(_, name, _) returned _ { result.removed.has(name) }
  claim every Locked.remove(_, name, _) returned _ { accepted.deleted.has(name) }
  claim every name in result.removed { accepted.deleted.has(name) }
  claim result.removed.all_distinct(name => name)
  claim (result.failure is none) == Locked.remove never failed
  claim every Locked.remove(_, name, _) failed e {
    (result.partly_removed == name) == (e is PartlyRemoved { .. })
  }

  claim if result.failure is none {
    every name in accepted.deleted {
      result.removed.has(name) or accepted.artifacts[name].state is not :present(_)
    }
  }

  // These are counted from the marks, since one that's held isn't among the deletions.
  dropped = accepted.marked.count(name => accepted.artifacts[name].state == :dropped)
  var report = Report { dropped }
  order = dependencies.users_first(accepted.artifacts, accepted.deleted)
  for name in order {
    invariant report.removed.all_distinct(done => done)

    artifact = accepted.artifacts[name]
    if artifact.state == :missing { report.missing += 1 }
    if artifact.state is not :present(_) { continue }

    cache.remove(name, artifact) catch e {
      match e {
        io.Error(cause) => report.failure = cause
        PartlyRemoved(partial) => {
          report.failure = partial.cause
          report.partly_removed = name
        }
      }

      return report
    }

    report.removed.push(name)
    report.freed += artifact.size
  }

  report
}

spec fn artifact_size(accepted: Accepted, name: Text) -> Int {
  if accepted.artifacts.get(name) is some(artifact) { artifact.size } else { 0 }
}

// `text` begins by saying that `count` artifacts went, and gives `freed` to the byte.
pub spec fn reports(text: [u8], count: Int, freed: Int) -> Bool {
  opaque
  start = "Deleted " + counted(count, "artifact") + " and freed "
  exact = counted(freed, "byte")
  text.starts_with(start + exact + ".")
    or any rounded: Text { text.starts_with(start + rounded + " (" + exact + ").") }
}

spec fn counted(count: Int, noun: [u8]) -> [u8] {
  decimal_with_commas(count) + " " + noun + if count == 1 { "" } else { "s" }
}

pub fn Report.summary(self) -> Text {
  claim reports(result, @removed.size, @freed)

  count = @removed.size.with_noun("artifact", "artifacts")
  exact = @freed.with_noun("byte", "bytes")
  freed = if @freed < 1000 { exact } else { "{printf.format_size(@freed, :decimal)} ({exact})" }
  missing = if @missing == 0 { "" } else { " Already missing: {@missing.with_commas()}." }
  dropped = if @dropped == 0 { "" } else { " No longer listed: {@dropped.with_commas()}." }
  pruned = if @pruned == 0 { "" } else { " Empty folders removed: {@pruned.with_commas()}." }
  "Deleted {count} and freed {freed}.{missing}{dropped}{pruned}"
}

// Why the cleanup is incomplete, if it is.
pub fn Report.problem(self) -> Text? {
  failure = try @failure
  name = @partly_removed else return "{failure}"
  "{failure}, and {plan.label(name)} may be partly removed"
}
