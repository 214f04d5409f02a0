// Helpers for the tests that search an index.
import ./hit { Hit }
import ./index { Index }
import ./samples { day, dimension_of }
import ./search { find }

pub fn index_of(rows: [(Str, Str, Str, Str, Str)]) -> Index {
  Index.new(dimension_of(rows), day("2024-06-01"))
}

// Describes each hit by its current name, and any other name that matched.
pub fn found(index: Index, typed: Str) -> List<Text> {
  find(index, typed).map(member => {
    hit = Hit(index, member, typed)
    if hit.other is some(other) { "{hit.current.name} < {other.name}" } else { hit.current.name }
  })
}

pub fn members_found(index: Index, typed: Str) -> List<Text> {
  find(index, typed, index.workload.plan(typed))
    .map(member => copy index.dimension.members.at(member).natural_key)
}
