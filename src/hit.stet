// Chooses the names that are shown for a member that was found.
import idmap { Id }
import ./current { current_version }
import ./dimension { Member }
import ./exact { Exactness, FullName }
import ./forms { Name, searchable_form }
import ./history_meaning { trimmed }
import ./index { Index }
import ./matcher { query }
import ./search_meaning { has_had, is_current, is_exact, matches, matches_exactly }
import ./spaces { is_only_padding }
import ./stretches { Stretch, is_same_name, name_stretches }
import ./version { Version }

// What's shown for a member that was found.
pub data Hit {
  current: read Version,
  // The best match among the member's other names, if any of those match.
  other: Stretch?,
}

pub fn Hit.new(index: Index, member: Id<Member>, typed: Str) -> Hit {
  from index
  require index.dimension.members.has(member)
  claim is_current(result.current, index.dimension, member, index.now)

  // The name beneath is another that this member has had, and it matches.
  claim if result.other is some(other) {
    has_had(index.dimension, member, other.name)
      and not is_same_name(other.name, result.current.name)
      and matches(typed, other.name)
  }

  // There's one whenever something was typed and such a name matches it.
  claim if result.other is none and trimmed(typed) != "" {
    every version in index.dimension.versions.values {
      if index.dimension.is_version_of(version, member)
          and not is_same_name(version.name, result.current.name) {
        not matches(typed, version.name)
      }
    }
  }

  // It's exact if any such name is.
  claim if result.other is some(other) and not is_exact(typed, other.name) {
    every version in index.dimension.versions.values {
      if index.dimension.is_version_of(version, member)
          and not is_same_name(version.name, result.current.name) {
        not matches_exactly(typed, version.name)
      }
    }
  }

  current = index.dimension.versions.at(current_version(index.dimension, member, index.now))
  if is_only_padding(typed) { return Hit { current, other: none } }

  var others = name_stretches(index.dimension.history(member))
  others.retain(stretch => not is_same_name(stretch.name, current.name))

  // Each other name has a stretch. That may have other marks, but they make no difference.
  prove every version in index.dimension.versions.values {
    if index.dimension.is_version_of(version, member)
        and not is_same_name(version.name, current.name) {
      any stretch in others { is_same_name(stretch.name, version.name) }
    }
  }

  prove every version in index.dimension.versions.values {
    every stretch in others {
      if is_same_name(stretch.name, version.name) {
        matches(typed, stretch.name) == matches(typed, version.name)
          and is_exact(typed, stretch.name) == is_exact(typed, version.name)
      }
    }
  }

  Hit { current, other: best_match(others, typed) }
}

// A stretch whose name matches, and how well. `size` is that of the name's searchable form.
data Candidate { stretch: read Stretch, exactness: Exactness, score: Int, size: Size }

// As among the hits, the most exact name is best, then the better match, and then the shorter name.
// A tie goes to the one that's listed last, so a name that was valid beats one that never was.
fn best_match(stretches: [Stretch], typed: Str) -> Stretch? {
  claim if result is some(best) { stretches.has(best) and matches(typed, best.name) }
  claim if result is none {
    every stretch in stretches { not matches(typed, stretch.name) }
  }

  claim if result is some(best) and not is_exact(typed, best.name) {
    every stretch in stretches { not matches_exactly(typed, stretch.name) }
  }

  (wanted, full_name) = (query(typed), FullName(typed))
  var candidates = List<Candidate>()
  for at, stretch in reverse stretches {
    invariant every found in candidates {
      stretches.has(found.stretch)
        and matches(typed, found.stretch.name)
        and (found.exactness is not :inexact) == is_exact(typed, found.stretch.name)
    }

    invariant every done in at..stretches.size {
      if matches(typed, stretches[done].name) {
        any found in candidates { found.stretch == stretches[done] }
      }
    }

    searchable = searchable_form(stretch.name)
    score = wanted.score(searchable) else continue
    exactness = full_name.exactness(Name { written: stretch.name, searchable })
    candidates.push(Candidate { stretch, exactness, score, size: searchable.size })
  }

  candidates.min_by(found => (Int(found.exactness), -found.score, found.size))?.stretch
}
