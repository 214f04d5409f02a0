// What the analyst has chosen so far. This module knows nothing about the screen.
import idmap { Id }
import ./index { Index }
import ./instant { Instant }
import ./dimension { Member }
import ./matcher { Plan }
import ./search
import ./search_meaning {
  all_match, finds_id, has_exact_first, has_id_next, is_ranked_in_full, misses_nobody,
}
import ./steps { Direction, Step }
import ./timing { Timing }
import ./version { Version }

// How far the search for what's typed has got. A plan keeps any work that has been done for it.
type Progress = under_way(Plan) | finished

pub type Picker {
  pub readonly index: Index,
  pub readonly timing: Timing,
  pub readonly typed: Text = "",
  progress: Progress = :finished,
  pub readonly hits: List<Id<Member>>,
  // A position in `hits`.
  pub readonly selected: Size = 0,
  pub readonly moment: Instant,
  pub step: Step = :day,
}
  claim every member in @hits { @index.dimension.members.has(member) }
  // No member is listed twice.
  claim @hits.all_distinct(member => @index.dimension.members.at(member).natural_key)
  // Nothing is left over from an earlier search, so nor is its key.
  claim if @progress is :under_way(plan) {
    @hits.is_empty() and plan.is_for(@typed, @index.searchable_names)
  }
  // The hits are the members that have had a name like what's typed now, or have that as their id.
  claim if @progress is :finished and is_ranked_in_full(@typed, @index.searchable_names) {
    misses_nobody(@index.dimension, @typed, @hits) and all_match(@index.dimension, @typed, @hits)
  }
  claim if @progress is :finished { finds_id(@index.dimension, @typed, @hits) }
  // Those that have had just that name come first, and then the one with that id.
  claim if @progress is :finished and is_ranked_in_full(@typed, @index.searchable_names) {
    has_exact_first(@index.dimension, @typed, @hits)
      and has_id_next(@index.dimension, @typed, @hits)
  }
  claim @selected < @hits.size or @hits.is_empty()

pub fn Picker.new(take index: Index, timing: Timing, moment: Instant) -> Picker {
  claim identical(result.index, old index) and result.timing == timing and result.moment == moment

  hits = search.find(index, "")
  Picker { index, timing, hits, moment }
}

// Starts a new search, which selects its best hit. A slow one is left unfinished, so that the next
// key needn't wait for it.
pub fn Picker.search_for(edit self, typed: Str) {
  claim @typed == typed and @selected == 0 and @moment == old @moment

  plan = @index.workload.plan(typed)
  @typed = typed
  @progress = :under_way(plan)
  @hits = []
  @selected = 0
  if plan is :at_once { @finish_search() }
}

pub fn Picker.is_searching(self) -> Bool { @progress is :under_way(_) }

// Scores the next slice of a search, or finishes it if there's none.
pub fn Picker.continue_search(edit self) {
  claim @typed == old @typed and @moment == old @moment

  if edit @progress is :under_way(plan) and plan.score_slice(@typed, @index.searchable_names) {
    return
  }

  @finish_search()
}

// Whether this is `before`, but for any search that it had under way, whose best hit is selected.
pub spec fn Picker.is_finished_from(self, before: Picker) -> Bool {
  if not before.is_searching() { return identical(self, before) }
  @progress is :finished
    and @selected == 0
    and identical(@index, before.index)
    and (@timing, @moment, @step) == (before.timing, before.moment, before.step)
    and @typed == before.typed
}

pub fn Picker.finish_search(edit self) {
  claim @is_finished_from(old self)

  :under_way(plan) = @progress else return
  @hits = search.find(@index, @typed, plan)
  @progress = :finished
  @selected = 0
}

pub fn Picker.select(edit self, position: Size) {
  require position < @hits.size or @hits.is_empty()
  claim identical(self, Picker { ..old self, selected: position })

  @selected = position
}

pub fn Picker.member(self) -> Id<Member>? {
  claim if @hits.is_empty() { result is none } else { result == @hits[@selected] }

  @hits.get(@selected)
}

// Returns the selected member's versions, the earliest first.
pub fn Picker.history(self) -> List<read Version> {
  member = @member() else return []
  @index.dimension.history(member)
}

pub fn Picker.move_moment(edit self, direction: Direction) {
  claim identical(self, Picker { ..old self, moment: @moment })

  intervals = @history().map(version => version.valid)
  if @step.from(@moment, direction, intervals) is some(moment) { @moment = moment }
}

// Whether a version belongs to the selected member, and is valid at the chosen moment.
pub spec fn Picker.asks_for(self, version: Version) -> Bool {
  @selected < @hits.size
    and @index.dimension.members.get(@hits[@selected]) is some(member)
    and version.member == member.natural_key
    and version.valid.contains(@moment)
}

pub spec fn Picker.is_right_key(self, key: [u8]) -> Bool {
  any version in @index.dimension.versions.values { @asks_for(version) and key == version.key }
}

// Returns the version whose key the analyst is asking for.
pub fn Picker.answer(self) -> read Version? {
  spec loaded = @index.dimension.versions.values
  claim if result is some(version) { loaded.has(version) and @asks_for(version) }
  claim if result is none {
    every version in loaded { not @asks_for(version) }
  }

  @index.dimension.version_at(try @member(), @moment)
}

// Whether a version belongs to the selected member, and is valid at some time on the day shown, but
// not at the chosen moment.
pub spec fn Picker.has_as_other(self, version: Version) -> Bool {
  @selected < @hits.size
    and @index.dimension.members.get(@hits[@selected]) is some(member)
    and version.member == member.natural_key
    and not version.valid.contains(@moment)
    and any other: Instant { other.day == @moment.day and version.valid.contains(other) }
}

// Counts the keys that the analyst would get at other times on the day shown.
pub fn Picker.other_key_count(self) -> Size {
  claim (result > 0) == any version in @index.dimension.versions.values { @has_as_other(version) }

  @history().count(version => {
    version.valid.has_time_on(@moment.day) and not version.valid.contains(@moment)
  })
}
