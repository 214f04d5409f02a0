// Dates a member's names, each of which often lasts for several versions.
import ./interval { Interval }
import ./spaces { without_marks }
import ./version { Version }

// A name as it's written, and a time for which a member had it.
pub data Stretch { name: Text, used: Interval }

pub fn is_same_name(one: Str, other: Str) -> Bool { without_marks(one) == without_marks(other) }

// Returns each stretch of time for which the member had one name, the earliest first. Versions that
// are never valid have no part in those, and are listed by themselves ahead of them.
pub fn name_stretches(history: [read Version]) -> List<Stretch> {
  claim every stretch in result {
    any version in history { version.name == stretch.name }
  }

  claim every version in history {
    any stretch in result { is_same_name(stretch.name, version.name) }
  }

  replaced = history.filter(version => version.valid.is_empty())
  replaced.map(version => Stretch { name: version.name, used: version.valid })
    + join_runs(history.filter(version => not version.valid.is_empty()))
}

// Joins the consecutive versions that have the same name.
fn join_runs(versions: [read Version]) -> List<Stretch> {
  claim every version in versions {
    any stretch in result { is_same_name(stretch.name, version.name) }
  }

  runs = versions.chunks_by(version => without_marks(version.name))

  // Together these make it enough to take the first name of each run.
  prove every run in runs {
    every version in run { is_same_name(run[0].name, version.name) }
  }

  prove every version in versions {
    any run in runs { run.has(version) }
  }

  runs.map(run => Stretch { name: run[0].name, used: span(run) })
}

// Returns the interval from the start of these consecutive versions to their end.
fn span(run: [read Version]) -> Interval {
  Interval { start: run[0].valid.start, end: run[run.size - 1].valid.end }
}
