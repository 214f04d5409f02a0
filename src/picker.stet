// What the analyst has chosen so far. This module knows nothing about the screen.
import idmap { Id }
import ./dimension { Member }
import ./search { Index }

// The screen copies its state for every key, so the large parts are shared.
pub type Picker {
  pub readonly index: Frozen<Index>,
  pub readonly typed: Text = "",
  pub readonly hits: Frozen<List<Id<Member>>>,
  // A position in `hits`.
  pub readonly selected: Size = 0,
}
  claim every member in @hits.value { @index.dimension.members.has(member) }
  // No member is listed twice.
  claim @hits.value.all_distinct(member => @index.dimension.members.at(member).natural_key)
  claim @selected < @hits.value.size or @hits.value.is_empty()

pub fn Picker.new(take index: Index) -> Picker {
  hits = Frozen.of(index.search(""))
  Picker { index: Frozen.of(index), hits }
}

// Searches again, and selects the best hit.
pub fn Picker.search_for(edit self, typed: Str) {
  @hits = Frozen.of(@index.value.search(typed))
  @typed = typed
  @selected = 0
}

pub fn Picker.select(edit self, position: Size) {
  require position < @hits.value.size or @hits.value.is_empty()

  @selected = position
}
