// Finds members by their current and other names, and by their ids, and puts them in order.
import idmap { Id }
import ./dimension { Member }
import ./exact { Exactness, FullName }
import ./history_meaning { trimmed }
import ./index { Index }
import ./matcher { Plan }
import ./search_meaning {
  all_match, finds_id, has_exact_first, has_had_exactly, has_had_match, has_id, has_id_next,
  is_exact, is_ranked_in_full, misses_nobody,
}
import ./spaces { trim_padding }

// Returns the members that have had an exact name, then the one whose id is typed, and then the
// rest of those that have had a matching name.
pub fn find(index: Index, typed: Str, plan: Plan = :at_once) -> List<Id<Member>> {
  proved require plan.is_for(typed, index.searchable_names)
  spec is_matcher_right = is_ranked_in_full(typed, index.searchable_names)
  claim every member in result { index.dimension.members.has(member) }
  claim result.all_distinct(member => index.dimension.members.at(member).natural_key)
  claim if is_matcher_right { misses_nobody(index.dimension, typed, result) }
  claim if is_matcher_right { all_match(index.dimension, typed, result) }
  claim if is_matcher_right { has_exact_first(index.dimension, typed, result) }
  claim finds_id(index.dimension, typed, result)
  claim if is_matcher_right { has_id_next(index.dimension, typed, result) }

  // An id adds or moves its own member, and no other.
  spec by_name = search_names(index, typed, plan).members
  claim if member_with_id(index, typed) is some(owner) {
    result.filter(other => other != owner) == by_name.filter(other => other != owner)
  } else {
    result == by_name
  }

  RankedMembers { members: hits, exact_count } = search_names(index, typed, plan)
  member = member_with_id(index, typed) else return hits
  if hits[..exact_count].has(member) { hits } else { placed_at(hits, exact_count, member) }
}

// Returns the hits with this member at `place`, and not further down.
fn placed_at(hits: [Id<Member>], place: Size, member: Id<Member>) -> List<Id<Member>> {
  proved require place <= hits.size and not hits[..place].has(member)
  claim every other: Id<Member> { result.has(other) == (other == member or hits.has(other)) }
  claim if hits.all_distinct(other => other) { result.all_distinct(other => other) }
  claim result.filter(other => other != member) == hits.filter(other => other != member)
  claim every at, other in result {
    (other == member) == (at == place)
      and if at < place { other == hits[at] } else { at == place or hits[place..].has(other) }
  }

  hits[..place] + [member] + hits[place..].filter(other => other != member)
}

pub fn member_with_id(index: Index, typed: Str) -> Id<Member>? {
  claim every member: Id<Member> { (result == member) == has_id(index.dimension, member, typed) }
  claim if result is none {
    every version in index.dimension.versions.values { version.member != trimmed(typed) }
  }

  index.dimension.find_member(trim_padding(typed))
}

// The members that have had an exact name are the first `exact_count`.
data RankedMembers { members: List<Id<Member>>, exact_count: Size }

// Returns the members that have a matching name, each ranked by its best.
fn search_names(index: Index, typed: Str, plan: Plan) -> RankedMembers {
  proved require plan.is_for(typed, index.searchable_names)
  spec is_matcher_right = is_ranked_in_full(typed, index.searchable_names)
  claim every member in result.members { index.dimension.members.has(member) }
  claim result.members.all_distinct(member => index.dimension.members.at(member).natural_key)
  claim result.exact_count <= result.members.size
  claim if is_matcher_right { misses_nobody(index.dimension, typed, result.members) }
  claim if is_matcher_right {
    every at, member in result.members {
      has_had_match(index.dimension, member, typed)
        and has_had_exactly(index.dimension, member, typed) == (at < result.exact_count)
    }
  }

  matching = plan.finish(typed, index.searchable_names)
  exact = exact_names(index, matching, typed)

  // So it's enough to list the owners of those names first.
  prove if is_matcher_right {
    every member: Id<Member> {
      has_had_exactly(index.dimension, member, typed) == owns_any(index, member, exact)
    }
  }

  owners_of(index, exact, matching)
}

spec fn owns_any(index: Index, member: Id<Member>, positions: [Size]) -> Bool {
  any at in 0..index.listings.size { positions.has(at) and index.listings[at].member == member }
}

// Returns the members that own the names at `exact` and then at `rest`, in that order but only
// once.
fn owners_of(index: Index, exact: [Size], rest: [Size]) -> RankedMembers {
  claim every member in result.members { index.dimension.members.has(member) }
  claim result.members.all_distinct(member => index.dimension.members.at(member).natural_key)
  claim every member: Id<Member> {
    result.members.has(member) == (owns_any(index, member, exact) or owns_any(index, member, rest))
  }

  claim result.exact_count <= result.members.size
  claim every at, member in result.members {
    owns_any(index, member, exact) == (at < result.exact_count)
  }

  var members = List<Id<Member>>(), seen = Set<Id<Member>>(), exact_count: Size = 0
  seen.reserve(min(rest.size, index.dimension.members.by_id.size()))
  ranking = exact + rest
  for rank, position in ranking {
    invariant every member in seen { members.has(member) }
    invariant every member in members {
      owns_any(index, member, exact) or (rank > exact.size and owns_any(index, member, rest))
    }

    member = index.listings[position].member
    if not seen.add(member) { continue }
    members.push(member)
    if rank < exact.size { exact_count = members.size }
  }

  RankedMembers { members, exact_count }
}

data ExactName { position: Size, exactness: Exactness }

// Returns those of the positions that have an exact name. The most exact come first, and then
// current names. Ties keep their order.
fn exact_names(index: Index, positions: [Size], typed: Str) -> List<Size> {
  claim every at in 0..index.listings.size {
    result.has(at) == (positions.has(at) and is_exact(typed, index.name_at(at).written))
  }

  full_name = FullName(typed)

  // Any number of members may share a name, so each is only compared once.
  var known = Map<Text, Exactness>(), found = List<ExactName>()
  for count, position in positions {
    invariant every written, exactness in known {
      (exactness is not :inexact) == is_exact(typed, written)
    }

    invariant every at in 0..index.listings.size {
      found.any(name => name.position == at)
        == (positions[..count].has(at) and is_exact(typed, index.name_at(at).written))
    }

    // This spares most names even being looked up.
    if full_name.rules_out(index.searchable_names[position]) { continue }

    name = index.name_at(position)
    exactness = known.get_or_insert_by(name.written, () => full_name.exactness(name))
    if exactness is not :inexact { found.push(ExactName { position, exactness }) }
  }

  // A sort keeps the order of its ties, so the later one counts for more.
  found.sort_by_int(name => Int(not index.has_current_name_at(name.position)))
  found.sort_by_int(name => Int(name.exactness))
  found.map(name => name.position)
}
