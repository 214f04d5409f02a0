// One row of a dimension's history, and the rule that a member's rows don't overlap.
import ./instant { Instant }
import ./interval { Interval }
import ./timing { Timing }

pub data Version {
  // Where it is in the file, as a spreadsheet numbers its rows.
  row: Size,
  // The surrogate key. It's text, since it may be a hash or have leading zeros.
  key: Text,
  // The natural key, which all of a member's versions share.
  member: Text,
  name: Text,
  valid: Interval,
}

// Two versions of one member that are both valid at the moment that `later` starts.
pub data Overlap { earlier: Version, later: Version }

pub fn Overlap.text(self, timing: Timing) -> Text {
  claim result.contains("row {@earlier.row} (") and result.contains("row {@later.row} (")

  "member {@later.member} has versions that overlap on {timing.text_of(@later.valid.start)}: "
    + "{describe(@earlier, timing)} and {describe(@later, timing)}"
}

fn describe(version: Version, timing: Timing) -> Text {
  "row {version.row} (key {version.key}, {version.valid.text(timing)})"
}

pub spec fn both_apply(a: Version, b: Version, moment: Instant) -> Bool {
  a.member == b.member and a.valid.contains(moment) and b.valid.contains(moment)
}

pub spec fn has_no_overlap(versions: [Version]) -> Bool {
  every j in 0..versions.size {
    every i in 0..j {
      every moment: Instant { not both_apply(versions[i], versions[j], moment) }
    }
  }
}

pub spec fn is_by_start(versions: [Version]) -> Bool {
  every j in 0..versions.size {
    every i in 0..j { versions[i].valid.start <= versions[j].valid.start }
  }
}

// Returns the overlap that begins first, if there is one.
pub fn first_overlap(versions: [Version]) -> Overlap? {
  proved require is_by_start(versions)
  claim if result is none { has_no_overlap(versions) }
  claim if result is some(found) {
    both_apply(found.earlier, found.later, found.later.valid.start) and any j in 0..versions.size {
      any i in 0..j { versions[i] == found.earlier and versions[j] == found.later }
    }
  }

  // For each member, the position of its latest version so far that's ever valid.
  var latest = Map<Text, Size>()
  for at, version in versions {
    // Nothing overlaps so far, and each earlier version had ended by the time that its member's
    // latest one started. So a new version only has to be compared with that one.
    invariant has_no_overlap(versions[..at])
    invariant every member, position in latest {
      position < at and versions[position].member == member
    }

    invariant every i in 0..at {
      versions[i].valid.is_empty()
        or (latest.get(versions[i].member) is some(position)
          and (i == position or versions[i].valid.has_ended_by(versions[position].valid.start)))
    }

    if version.valid.is_empty() { continue }
    if latest.get(version.member) is some(position)
        and not versions[position].valid.has_ended_by(version.valid.start) {
      return Overlap { earlier: versions[position], later: version }
    }

    latest[version.member] = at
  }

  none
}
