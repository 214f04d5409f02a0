// Finds members by their current and other names, and by their ids.
import idmap { Id }
import text_search
import extra/fuzzy
import ./instant { Instant }
import ./dimension { Dimension, Member }
import ./current { current_version }
import ./exact { Exactness, FullName }
import ./forms { query_form, searchable_form, searchable_origins }
import ./history_meaning { trimmed }
import ./ranking {
  Scores, StepSize, Workload, are_scores_of, rank_by_scores, score_more, usual_step,
}
import ./search_meaning {
  all_match, finds_id, has_exact_first, has_had, has_had_exactly, has_had_match, has_id,
  has_id_next, has_score, is_current, is_exact, matches, matches_exactly, misses_nobody,
}
import ./spaces { is_only_padding, trim_padding }
import ./stretches { Stretch, is_same_name, name_stretches }
import ./version { Version }

pub type Index {
  pub readonly dimension: Dimension,
  // The moment that decides which names are current.
  pub readonly now: Instant,
  // Every member's current name in alphabetical order, and then all their other names. The matcher
  // breaks its last ties by position, so a current name comes ahead of the same name in the past.
  // Each is in its searchable form.
  names: List<Text>,
  // How those are written, by their positions, where that's different.
  written: Map<Size, Text>,
  // The member that each of `names` belongs to.
  owners: List<Id<Member>>,
  workload: Workload,
}
  claim @owners.size == @names.size
  claim every owner in @owners { @dimension.members.has(owner) }
  // Every name that a member has had is listed for that member.
  claim every member: Id<Member> { lists_names_of(member, @dimension, @names, @owners) }
  // No name is listed for a member that never had it.
  claim every at in 0..@names.size { may_list(@dimension, @owners[at], @names[at]) }

// Whether `searched` is the searchable form of a name that the member has had.
spec fn may_list(dimension: Dimension, member: Id<Member>, searchable: [u8]) -> Bool {
  any version in dimension.versions.values {
    dimension.is_version_of(version, member) and searchable_form(version.name) == searchable
  }
}

spec fn is_listed(member: Id<Member>, name: [u8], names: [Text], owners: [Id<Member>]) -> Bool {
  any at in 0..min(names.size, owners.size) { names[at] == name and owners[at] == member }
}

spec fn lists_names_of(
  member: Id<Member>,
  dimension: Dimension,
  names: [Text],
  owners: [Id<Member>],
) -> Bool {
  every version in dimension.versions.values {
    if dimension.is_version_of(version, member) {
      is_listed(member, searchable_form(version.name), names, owners)
    }
  }
}

// What's shown for a member that was found.
pub data Hit {
  current: read Version,
  // The best match among the member's other names, if any of those match.
  other: Stretch?,
}

// A test can pass a smaller `step`, to have a few names treated as a million would be.
pub fn Index.new(take dimension: Dimension, now: Instant, step: StepSize = usual_step) -> Index {
  claim identical(result.dimension, old dimension) and result.now == now

  var owners = dimension.members.by_id.ids()
  owners.sort_by(member => text_search.fold(current_version(dimension, member, now).name))

  var names = owners.map(member => searchable_form(current_version(dimension, member, now).name))
  var written = Map<Size, Text>()

  // The lists only grow, so a name stays listed once its member is done.
  spec members = owners
  spec current_names = names
  for position in 0..dimension.members.by_id.size() {
    invariant owners.size == names.size
      and members.is_prefix_of(owners)
      and current_names.is_prefix_of(names)
    invariant every at in 0..names.size { may_list(dimension, owners[at], names[at]) }
    invariant every done in 0..position { lists_names_of(members[done], dimension, names, owners) }

    member = owners[position]
    current = current_version(dimension, member, now).name
    if current != names[position] { written[position] = current }

    var seen = Set.of([current])
    history = dimension.history(member)
    for count, version in history {
      invariant every at in 0..names.size { may_list(dimension, owners[at], names[at]) }
      invariant every done in 0..position {
        lists_names_of(members[done], dimension, names, owners)
      }

      invariant every name in seen { is_listed(member, searchable_form(name), names, owners) }
      invariant every done in 0..count { seen.has(history[done].name) }

      if seen.has(version.name) { continue }
      seen.add(version.name)
      searchable = searchable_form(version.name)
      if searchable != version.name { written[names.size] = version.name }
      names.push(searchable)
      owners.push(member)
    }
  }

  workload = Workload.of(names, step)
  Index { dimension, now, names, written, owners, workload }
}

pub fn query(typed: Str) -> fuzzy.Query { fuzzy.query(query_form(typed)) }

// Returns where each character that matched starts in the name as it's written.
pub fn match_offsets(typed: Str, written: Str) -> List<Size> {
  searchable = searchable_form(written)
  offsets = query(typed).match_offsets(searchable)
  if searchable == written { return offsets }

  origins = searchable_origins(written)
  offsets.map(offset => origins[offset])
}

// What extra/fuzzy documents but doesn't claim: given room for every name, its ranking has just the
// names that have a score.
pub spec fn Index.is_ranked_in_full(self, typed: Str) -> Bool {
  opaque
  ranking = query(typed).best_match_indexes(@names, @names.size)
  every at in 0..@names.size { ranking.has(at) == has_score(typed, @names[at]) }
}

// Whether a search is over soon enough to be done after every key.
pub fn Index.is_quick(self, typed: Str) -> Bool { @workload.step_count(typed) <= 1 }

pub spec fn Index.has_scores(self, typed: Str, scores: [Int?]) -> Bool {
  scores.is_empty() or are_scores_of(scores, query(typed), @names)
}

// Does a step of a search's work ahead of `search`. Returns false if there's no more of that kind.
pub fn Index.score_ahead(self, typed: Str, edit scores: Scores) -> Bool {
  proved require @has_scores(typed, scores)
  claim @has_scores(typed, scores)

  if not @scores_each_name(typed) or scores.size == @names.size { return false }

  score_more(edit scores, query(typed), @names, @workload.names_per_step(typed, @names.size))
  true
}

// Returns the members that have had an exact name, then the one whose id is typed, and then the
// rest of those that have had a matching name.
pub fn Index.search(self, typed: Str, scores: Scores = []) -> List<Id<Member>> {
  proved require @has_scores(typed, scores)
  claim every member in result { @dimension.members.has(member) }
  claim result.all_distinct(member => @dimension.members.at(member).natural_key)
  claim if @is_ranked_in_full(typed) { misses_nobody(@dimension, typed, result) }
  claim if @is_ranked_in_full(typed) { all_match(@dimension, typed, result) }
  claim if @is_ranked_in_full(typed) { has_exact_first(@dimension, typed, result) }
  claim finds_id(@dimension, typed, result)
  claim if @is_ranked_in_full(typed) { has_id_next(@dimension, typed, result) }

  // An id adds or moves its own member, and no other.
  spec by_name = @search_names(typed, scores).0
  claim if @member_with_id(typed) is some(owner) {
    result.filter(other => other != owner) == by_name.filter(other => other != owner)
  } else {
    result == by_name
  }

  (hits, exact_count) = @search_names(typed, scores)
  member = @member_with_id(typed) else return hits
  if hits[..exact_count].has(member) { hits } else { placed_at(hits, exact_count, member) }
}

// Returns the hits with this member at `place`, and not further down.
fn placed_at(hits: [Id<Member>], place: Size, member: Id<Member>) -> List<Id<Member>> {
  proved require place <= hits.size and not hits[..place].has(member)
  claim every other: Id<Member> { result.has(other) == (other == member or hits.has(other)) }
  claim if hits.all_distinct(other => other) { result.all_distinct(other => other) }
  claim result.filter(other => other != member) == hits.filter(other => other != member)
  claim every at, other in result {
    (other == member) == (at == place)
      and if at < place { other == hits[at] } else { at == place or hits[place..].has(other) }
  }

  hits[..place] + [member] + hits[place..].filter(other => other != member)
}

pub fn Index.member_with_id(self, typed: Str) -> Id<Member>? {
  claim every member: Id<Member> { (result == member) == has_id(@dimension, member, typed) }
  claim if result is none {
    every version in @dimension.versions.values { version.member != trimmed(typed) }
  }

  @dimension.find_member(trim_padding(typed))
}

// Returns the members that have a matching name, each ranked by its best, and how many of them have
// had an exact one.
fn Index.search_names(self, typed: Str, scores: Scores) -> (List<Id<Member>>, Size) {
  proved require @has_scores(typed, scores)
  claim every member in result.0 { @dimension.members.has(member) }
  claim result.0.all_distinct(member => @dimension.members.at(member).natural_key)
  claim result.1 <= result.0.size
  claim if @is_ranked_in_full(typed) { misses_nobody(@dimension, typed, result.0) }
  claim if @is_ranked_in_full(typed) {
    every at, member in result.0 {
      has_had_match(@dimension, member, typed)
        and has_had_exactly(@dimension, member, typed) == (at < result.1)
    }
  }

  matching = if @scores_each_name(typed) {
    rank_by_scores(scores, query(typed), @names)
  } else {
    rank_names(@names, typed)
  }

  exact = @exact_names(matching, typed)

  // So it's enough to list the owners of those names first.
  prove if @is_ranked_in_full(typed) {
    every member: Id<Member> {
      has_had_exactly(@dimension, member, typed) == @owns_any(member, exact)
    }
  }

  @owners_of(exact, matching)
}

// What matches even a blank name is nothing typed, for which the names keep their order.
fn Index.scores_each_name(self, typed: Str) -> Bool {
  @workload.is_worth_sharing(typed) and query(typed).score("") is none
}

spec fn Index.owns_any(self, member: Id<Member>, positions: [Size]) -> Bool {
  any at in 0..@owners.size { positions.has(at) and @owners[at] == member }
}

// Returns the members that own the names at `first` and then at `rest`, in that order but only
// once, and how many of them own one at `first`.
fn Index.owners_of(self, first: [Size], rest: [Size]) -> (List<Id<Member>>, Size) {
  claim every member in result.0 { @dimension.members.has(member) }
  claim result.0.all_distinct(member => @dimension.members.at(member).natural_key)
  claim every member: Id<Member> {
    result.0.has(member) == (@owns_any(member, first) or @owns_any(member, rest))
  }

  claim result.1 <= result.0.size
  claim every at, member in result.0 { @owns_any(member, first) == (at < result.1) }

  var members = List<Id<Member>>(), seen = Set<Id<Member>>(), first_count: Size = 0
  ranking = first + rest
  for rank, position in ranking {
    invariant every member in seen { members.has(member) }
    invariant every member in members {
      @owns_any(member, first) or (rank > first.size and @owns_any(member, rest))
    }

    member = @owners[position]
    if seen.has(member) { continue }
    seen.add(member)
    members.push(member)
    if rank < first.size { first_count = members.size }
  }

  (members, first_count)
}

// Returns the positions of the names that match, the best first.
fn rank_names(names: [Text], typed: Str) -> List<Size> {
  // This is what `is_ranked_in_full` assumes.
  tested claim every at in 0..names.size { result.has(at) == has_score(typed, names[at]) }

  query(typed).best_match_indexes(names, names.size)
}

// Returns those of the positions that have an exact name. The typed forms come first, then the
// typed accents, and then current names. Ties keep their order.
fn Index.exact_names(self, positions: [Size], typed: Str) -> List<Size> {
  claim every at in 0..@names.size {
    result.has(at) == (positions.has(at) and is_exact(typed, @names[at]))
  }

  full_name = FullName(typed)

  // Any number of members may share a name, so each is only compared once.
  var known = Map<Text, Exactness>(), known_forms = Map<Text, Bool>()
  var found = List<(Int, Size)>()
  current_count = @dimension.members.by_id.size()
  for count, position in positions {
    invariant every name, exactness in known { exactness == full_name.exactness(name) }
    invariant every at in 0..@names.size {
      found.any(entry => entry.1 == at)
        == (positions[..count].has(at) and is_exact(typed, @names[at]))
    }

    name = @names[position]
    if full_name.rules_out(name) { continue }
    exactness = known.get_or_insert_by(name, () => full_name.exactness(name))
    if exactness is :inexact { continue }

    has_forms = if @written.get(position) is some(written) {
      known_forms.get_or_insert_by(written, () => full_name.has_forms_of(written))
    } else {
      full_name.has_plain_forms()
    }

    tier = 4 * Int(not has_forms) + 2 * Int(exactness) + Int(position >= current_count)
    found.push((tier, position))
  }

  found.sort_by_int(((tier, _)) => tier)
  found.map(((_, position)) => position)
}

pub fn Index.hit(self, member: Id<Member>, typed: Str) -> Hit {
  from self
  require @dimension.members.has(member)
  claim is_current(result.current, @dimension, member, @now)

  // The name beneath is another that this member has had, and it matches.
  claim if result.other is some(other) {
    has_had(@dimension, member, other.name)
      and not is_same_name(other.name, result.current.name)
      and matches(typed, other.name)
  }

  // There's one whenever something was typed and such a name matches it.
  claim if result.other is none and trimmed(typed) != "" {
    every version in @dimension.versions.values {
      if @dimension.is_version_of(version, member)
          and not is_same_name(version.name, result.current.name) {
        not matches(typed, version.name)
      }
    }
  }

  // It's exact if any such name is.
  claim if result.other is some(other) and not is_exact(typed, searchable_form(other.name)) {
    every version in @dimension.versions.values {
      if @dimension.is_version_of(version, member)
          and not is_same_name(version.name, result.current.name) {
        not matches_exactly(typed, version.name)
      }
    }
  }

  current = current_version(@dimension, member, @now)
  if is_only_padding(typed) { return Hit { current, other: none } }

  (wanted, full_name) = (query(typed), FullName(typed))
  candidates = name_stretches(@dimension.history(member))
  var best: (Bool, Int, Int, Int)? = none, other: Stretch? = none
  for at, stretch in candidates {
    invariant (best is none) == (other is none)
    invariant if other is none {
      every done in 0..at {
        is_same_name(candidates[done].name, current.name)
          or not matches(typed, candidates[done].name)
      }
    }

    invariant if best is some(best_rank) and other is some(chosen) {
      best_rank.1 == -Int(full_name.exactness(searchable_form(chosen.name)))
        and (not best_rank.0 or is_exact(typed, searchable_form(chosen.name)))
    }

    invariant if other is some(chosen) and not is_exact(typed, searchable_form(chosen.name)) {
      every done in 0..at {
        is_same_name(candidates[done].name, current.name)
          or not matches_exactly(typed, candidates[done].name)
      }
    }

    if is_same_name(stretch.name, current.name) { continue }

    // As in the ranking, an exact name is best, and a tie goes to the shorter name. After that it
    // goes to the one that's listed last, so a name that was valid comes ahead of one that never
    // was.
    searchable = searchable_form(stretch.name)
    score = wanted.score(searchable) else continue
    exactness = full_name.exactness(searchable)
    has_forms = exactness is not :inexact and full_name.has_forms_of(stretch.name)
    rank = (has_forms, -Int(exactness), score, -searchable.size)
    if best is some(best_rank) and rank < best_rank { continue }
    (best, other) = (rank, stretch)
  }

  Hit { current, other }
}
