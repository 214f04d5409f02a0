// Decides how to do a search, by how much work it is.
import ./matcher { Plan, Slices, is_nothing_typed }

// The matcher's fast code takes only ASCII names of up to about this size, and its other code is
// about this many times slower.
const max_fast_size = 200
const slowdown = 8

// What reading a name costs, counted as typed letters.
const overhead = 2

// How much of a search is done between keys. Work is counted as bytes of names times typed letters,
// in the fast code.
pub type SliceWork = Int where it > 0

// This takes one core up to about 0.2 s.
pub const usual_slice_work = 500_000_000

// `fast` and `slow` are the work for each typed letter, on the names of each kind.
pub type Workload { name_count: Size, fast: Int, slow: Int, slice_work: SliceWork }

pub fn Workload.of(searchable_names: [Text], slice_work: SliceWork) -> Workload {
  var fast = 0, slow = 0
  for name in searchable_names {
    if name.size <= max_fast_size and name.is_ascii() {
      fast += name.size
    } else {
      slow += slowdown * name.size
    }
  }

  Workload { name_count: searchable_names.size, fast, slow, slice_work }
}

pub fn Workload.plan(self, typed: Str) -> Plan {
  claim if result is :in_slices(slices) { slices.scores.is_empty() }

  slice_count = ((@fast + @slow) * (typed.char_count() + overhead)).ceil_div(@slice_work)
  if slice_count <= 1 { return :at_once }

  // Slices never use the fast code, and don't keep the order that names have with nothing typed.
  if @slow < @fast or is_nothing_typed(typed) { return :after_keys }
  :in_slices(Slices { names_per_slice: @name_count.ceil_div(slice_count) })
}
