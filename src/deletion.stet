// Carries out an accepted plan.
import io
import printf
import ./cache { Cache }
import ./dependencies
import ./review { Accepted }

// What was really done. `absent` counts the artifacts that were already gone, and so freed nothing.
pub data Report {
  removed: List<Text> = [],
  freed: Int = 0,
  absent: Int = 0,
  failure: io.Error? = none,
}

// This stops at the first failure, since the artifact that's left may need those that come after
// it.
pub fn remove_files(cache: Cache, accepted: Accepted) -> Report {
  var report = Report {}
  for name in dependencies.users_first(accepted.artifacts, accepted.deleted) {
    artifact = accepted.artifacts[name]
    if artifact.is_missing() {
      report.absent += 1
      continue
    }

    // `Cache.forget` syncs all the removals at once.
    cache.folder.remove_tree(name, durable: false) catch e {
      report.failure = e
      return report
    }

    report.removed.push(name)
    report.freed += artifact.size
  }

  report
}

pub fn Report.summary(self) -> Text {
  count = @removed.size.with_noun("artifact", "artifacts")
  exact = @freed.with_noun("byte", "bytes")
  freed = if @freed < 1000 { exact } else { "{printf.format_size(@freed, :decimal)} ({exact})" }
  absent = if @absent == 0 { "" } else { " Already missing: {@absent.with_commas()}." }
  "Deleted {count} and freed {freed}.{absent}"
}
