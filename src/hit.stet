// Chooses the names that are shown for a member that was found.
import idmap { Id }
import ./current { current_version }
import ./dimension { Member }
import ./exact { FullName }
import ./forms { searchable_form }
import ./history_meaning { trimmed }
import ./index { Index }
import ./search { query }
import ./search_meaning { has_had, is_current, is_exact, matches, matches_exactly }
import ./spaces { is_only_padding }
import ./stretches { Stretch, is_same_name, name_stretches }
import ./version { Version }

// What's shown for a member that was found.
pub data Hit {
  current: read Version,
  // The best match among the member's other names, if any of those match.
  other: Stretch?,
}

pub fn Hit.new(index: Index, member: Id<Member>, typed: Str) -> Hit {
  from index
  require index.dimension.members.has(member)
  claim is_current(result.current, index.dimension, member, index.now)

  // The name beneath is another that this member has had, and it matches.
  claim if result.other is some(other) {
    has_had(index.dimension, member, other.name)
      and not is_same_name(other.name, result.current.name)
      and matches(typed, other.name)
  }

  // There's one whenever something was typed and such a name matches it.
  claim if result.other is none and trimmed(typed) != "" {
    every version in index.dimension.versions.values {
      if index.dimension.is_version_of(version, member)
          and not is_same_name(version.name, result.current.name) {
        not matches(typed, version.name)
      }
    }
  }

  // It's exact if any such name is.
  claim if result.other is some(other) and not is_exact(typed, searchable_form(other.name)) {
    every version in index.dimension.versions.values {
      if index.dimension.is_version_of(version, member)
          and not is_same_name(version.name, result.current.name) {
        not matches_exactly(typed, version.name)
      }
    }
  }

  current = current_version(index.dimension, member, index.now)
  if is_only_padding(typed) { return Hit { current, other: none } }

  (wanted, full_name) = (query(typed), FullName(typed))
  candidates = name_stretches(index.dimension.history(member))
  var best: (Bool, Int, Int, Int)? = none, other: Stretch? = none
  for at, stretch in candidates {
    invariant (best is none) == (other is none)
    invariant if other is none {
      every done in 0..at {
        is_same_name(candidates[done].name, current.name)
          or not matches(typed, candidates[done].name)
      }
    }

    invariant if best is some(best_rank) and other is some(chosen) {
      best_rank.1 == -Int(full_name.exactness(searchable_form(chosen.name)))
        and (not best_rank.0 or is_exact(typed, searchable_form(chosen.name)))
    }

    invariant if other is some(chosen) and not is_exact(typed, searchable_form(chosen.name)) {
      every done in 0..at {
        is_same_name(candidates[done].name, current.name)
          or not matches_exactly(typed, candidates[done].name)
      }
    }

    if is_same_name(stretch.name, current.name) { continue }

    // As in the ranking, an exact name is best, and a tie goes to the shorter name. After that it
    // goes to the one that's listed last, so a name that was valid comes ahead of one that never
    // was.
    searchable = searchable_form(stretch.name)
    score = wanted.score(searchable) else continue
    exactness = full_name.exactness(searchable)
    has_forms = exactness is not :inexact and full_name.has_forms_of(stretch.name)
    rank = (has_forms, -Int(exactness), score, -searchable.size)
    if best is some(best_rank) and rank < best_rank { continue }
    (best, other) = (rank, stretch)
  }

  Hit { current, other }
}
