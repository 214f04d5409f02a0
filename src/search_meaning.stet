// What a search should find, for the claims about it. The matcher and exact.stet are taken at their
// word on which names match, and which of those are exact.
import idmap { Id }
import extra/fuzzy
import ./dimension { Dimension, Member }
import ./exact { FullName }
import ./forms { Spelling, searchable_form }
import ./history_meaning { trimmed }
import ./index { Listing }
import ./instant { Instant }
import ./matcher { query }
import ./spaces { without_marks }
import ./version { Version }

pub spec fn has_had(dimension: Dimension, member: Id<Member>, written: [u8]) -> Bool {
  any version in dimension.versions.values {
    dimension.is_version_of(version, member) and version.name == written
  }
}

// Whether the listing's version is one of its member's.
pub spec fn is_true_listing(dimension: Dimension, listing: Listing) -> Bool {
  dimension.versions.has(listing.version)
    and dimension.is_version_of(dimension.versions.at(listing.version), listing.member)
}

// Whether each name that a member has had is listed for it.
pub spec fn lists_names_of(dimension: Dimension, member: Id<Member>, listings: [Listing]) -> Bool {
  every version in dimension.versions.values {
    if dimension.is_version_of(version, member) {
      any listing in listings {
        listing.member == member
          and dimension.versions.has(listing.version)
          and dimension.versions.at(listing.version).name == version.name
      }
    }
  }
}

pub spec fn has_score(typed: Str, searchable: Str) -> Bool {
  opaque
  query(typed).score(searchable) is not none
}

// Whether these are the scores of the first names.
pub spec fn are_scores_of(scores: [Int?], wanted: fuzzy.Query, searchable_names: [Text]) -> Bool {
  scores.size <= searchable_names.size
    and every at in 0..scores.size { scores[at] == wanted.score(searchable_names[at]) }
}

// What extra/fuzzy documents but doesn't claim: given room for every name, its ranking has just the
// names that have a score.
pub spec fn is_ranked_in_full(typed: Str, searchable_names: [Text]) -> Bool {
  opaque
  ranking = query(typed).best_match_indexes(searchable_names, searchable_names.size)
  every at in 0..searchable_names.size { ranking.has(at) == has_score(typed, searchable_names[at]) }
}

pub spec fn matches(typed: Str, written: Str) -> Bool {
  opaque
  has_score(typed, searchable_form(written))
}

spec fn has_typed_letters(typed: Str, searchable: Str, unmarked: Str) -> Bool {
  opaque
  not FullName(typed).rules_out(searchable)
    and FullName(typed).has_letters_of(Spelling.of_unmarked(unmarked))
}

// This drops the marks first, so that the prover sees that they make no difference.
pub spec fn is_exact(typed: Str, written: Str) -> Bool {
  opaque
  has_typed_letters(typed, searchable_form(written), without_marks(written))
}

pub spec fn matches_exactly(typed: Str, written: Str) -> Bool {
  matches(typed, written) and is_exact(typed, written)
}

// Whether `hits` has each member that has ever had a matching name.
pub spec fn misses_nobody(dimension: Dimension, typed: Str, hits: [Id<Member>]) -> Bool {
  every member: Id<Member> {
    every version in dimension.versions.values {
      if dimension.is_version_of(version, member) and matches(typed, version.name) {
        hits.has(member)
      }
    }
  }
}

pub spec fn has_had_match(dimension: Dimension, member: Id<Member>, typed: Str) -> Bool {
  any version in dimension.versions.values {
    dimension.is_version_of(version, member) and matches(typed, version.name)
  }
}

// Whether what's typed is this member's natural key, which the analyst knows as its id.
pub spec fn has_id(dimension: Dimension, member: Id<Member>, typed: Str) -> Bool {
  dimension.members.get(member) is some(found) and found.natural_key == trimmed(typed)
}

// Whether each of `hits` has had a matching name, or has the id that's typed.
pub spec fn all_match(dimension: Dimension, typed: Str, hits: [Id<Member>]) -> Bool {
  every member in hits {
    has_had_match(dimension, member, typed) or has_id(dimension, member, typed)
  }
}

pub spec fn has_had_exactly(dimension: Dimension, member: Id<Member>, typed: Str) -> Bool {
  opaque
  any version in dimension.versions.values {
    dimension.is_version_of(version, member) and matches_exactly(typed, version.name)
  }
}

// Whether the members that have had an exact name come before all the other hits.
pub spec fn has_exact_first(dimension: Dimension, typed: Str, hits: [Id<Member>]) -> Bool {
  every j in 0..hits.size {
    every i in 0..j {
      if has_had_exactly(dimension, hits[j], typed) { has_had_exactly(dimension, hits[i], typed) }
    }
  }
}

// Whether `hits` has the member of each row that has what's typed as its id.
pub spec fn finds_id(dimension: Dimension, typed: Str, hits: [Id<Member>]) -> Bool {
  every version in dimension.versions.values {
    if version.member == trimmed(typed) {
      any member in hits { dimension.is_version_of(version, member) }
    }
  }
}

// Whether only members that have had an exact name come before the one whose id is typed.
pub spec fn has_id_next(dimension: Dimension, typed: Str, hits: [Id<Member>]) -> Bool {
  every j in 0..hits.size {
    every i in 0..j {
      if has_id(dimension, hits[j], typed) { has_had_exactly(dimension, hits[i], typed) }
    }
  }
}

// Whether `version` has as good a right as `other` to be current, if neither is valid now. One
// that's ever valid comes ahead of one that isn't, then the latest to have started, and then the
// next to start.
spec fn is_as_current(version: Version, other: Version, now: Instant) -> Bool {
  (start, other_start) = (version.valid.start, other.valid.start)
  if version.valid.is_empty() != other.valid.is_empty() { return other.valid.is_empty() }
  if other_start <= now { other_start <= start <= now } else { start <= other_start }
}

// Whether a member goes by this version's name now.
pub spec fn is_current(
  version: Version,
  dimension: Dimension,
  member: Id<Member>,
  now: Instant,
) -> Bool {
  dimension.is_version_of(version, member)
    and (version.valid.contains(now) or every other in dimension.versions.values {
      if dimension.is_version_of(other, member) {
        not other.valid.contains(now) and is_as_current(version, other, now)
      }
    })
}
