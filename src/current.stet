// Which of its names a member goes by now.
import idmap { Id }
import ./dimension { Dimension, Member }
import ./instant { Instant }
import ./search_meaning { is_current }
import ./version { Version }

// A member that has ended goes by its last name, and one that hasn't begun by its first.
pub fn current_version(dimension: Dimension, member: Id<Member>, now: Instant) -> read Version {
  require dimension.members.has(member)
  claim is_current(result, dimension, member, now)

  // Nobody is listed under a name that was never valid, unless they had no other.
  claim every version in dimension.versions.values {
    if dimension.is_version_of(version, member) and result.valid.is_empty() {
      version.valid.is_empty()
    }
  }

  if dimension.version_at(member, now) is some(version) { return version }

  history = dimension.history(member)
  was_ever_valid = history.any(version => not version.valid.is_empty())
  candidates = history.filter(version => not (was_ever_valid and version.valid.is_empty()))
  started = candidates.filter(version => version.valid.start <= now)
  started.max_by(version => version.valid.start)
    else candidates.min_by(version => version.valid.start)
    else panic("a member has at least one version")
}
