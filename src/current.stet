// Which of its names a member goes by now.
import idmap { Id }
import ./dimension { Dimension, Member }
import ./instant { Instant }
import ./search_meaning { is_current }
import ./version { Version }

// A member that has ended goes by its last name, and one that hasn't begun by its first.
pub fn current_version(dimension: Dimension, member: Id<Member>, now: Instant) -> Id<Version> {
  require dimension.members.has(member)
  claim dimension.versions.has(result)
    and is_current(dimension.versions.at(result), dimension, member, now)

  // Nobody is listed under a name that was never valid, unless they had no other.
  claim every version in dimension.versions.values {
    if dimension.is_version_of(version, member) and dimension.versions.at(result).valid.is_empty() {
      version.valid.is_empty()
    }
  }

  versions = dimension.versions
  ids = dimension.version_ids(member)
  if ids.first_where(id => versions.at(id).valid.contains(now)) is some(id) { return id }

  was_ever_valid = ids.any(id => not versions.at(id).valid.is_empty())
  candidates = ids.filter(id => not (was_ever_valid and versions.at(id).valid.is_empty()))
  started = candidates.filter(id => versions.at(id).valid.start <= now)
  started.max_by(id => versions.at(id).valid.start)
    else candidates.min_by(id => versions.at(id).valid.start)
    else panic("a member has at least one version")
}
