// Lists every name that each member has had, ready to be searched.
import idmap { Id }
import text_search
import ./current { current_version }
import ./dimension { Dimension, Member }
import ./forms { searchable_form }
import ./instant { Instant }
import ./ranking { StepSize, Workload, usual_step }

pub type Index {
  pub readonly dimension: Dimension,
  // The moment that decides which names are current.
  pub readonly now: Instant,
  // Every member's current name in alphabetical order, and then all their other names. The matcher
  // breaks its last ties by position, so a current name comes ahead of the same name in the past.
  // Each is in its searchable form.
  pub readonly names: List<Text>,
  // How those are written, by their positions, where that's different.
  pub readonly written: Map<Size, Text>,
  // The member that each of `names` belongs to.
  pub readonly owners: List<Id<Member>>,
  pub readonly workload: Workload,
}
  claim @owners.size == @names.size
  claim every owner in @owners { @dimension.members.has(owner) }
  // Every name that a member has had is listed for that member.
  claim every member: Id<Member> { lists_names_of(member, @dimension, @names, @owners) }
  // No name is listed for a member that never had it.
  claim every at in 0..@names.size { may_list(@dimension, @owners[at], @names[at]) }

// A test can pass a smaller `step`, to have a few names treated as a million would be.
pub fn Index.new(take dimension: Dimension, now: Instant, step: StepSize = usual_step) -> Index {
  claim identical(result.dimension, old dimension) and result.now == now

  var owners = dimension.members.by_id.ids()
  owners.sort_by(member => text_search.fold(current_version(dimension, member, now).name))

  var names = owners.map(member => searchable_form(current_version(dimension, member, now).name))
  var written = Map<Size, Text>()

  // The lists only grow, so a name stays listed once its member is done.
  spec members = owners
  spec current_names = names
  for position in 0..dimension.members.by_id.size() {
    invariant owners.size == names.size
      and members.is_prefix_of(owners)
      and current_names.is_prefix_of(names)
    invariant every at in 0..names.size { may_list(dimension, owners[at], names[at]) }
    invariant every done in 0..position { lists_names_of(members[done], dimension, names, owners) }

    member = owners[position]
    current = current_version(dimension, member, now).name
    if current != names[position] { written[position] = current }

    var seen = Set.of([current])
    history = dimension.history(member)
    for count, version in history {
      invariant every at in 0..names.size { may_list(dimension, owners[at], names[at]) }
      invariant every done in 0..position {
        lists_names_of(members[done], dimension, names, owners)
      }

      invariant every name in seen { is_listed(member, searchable_form(name), names, owners) }
      invariant every done in 0..count { seen.has(history[done].name) }

      if seen.has(version.name) { continue }
      seen.add(version.name)
      searchable = searchable_form(version.name)
      if searchable != version.name { written[names.size] = version.name }
      names.push(searchable)
      owners.push(member)
    }
  }

  workload = Workload.of(names, step)
  Index { dimension, now, names, written, owners, workload }
}

// Whether `searched` is the searchable form of a name that the member has had.
spec fn may_list(dimension: Dimension, member: Id<Member>, searchable: [u8]) -> Bool {
  any version in dimension.versions.values {
    dimension.is_version_of(version, member) and searchable_form(version.name) == searchable
  }
}

spec fn is_listed(member: Id<Member>, name: [u8], names: [Text], owners: [Id<Member>]) -> Bool {
  any at in 0..min(names.size, owners.size) { names[at] == name and owners[at] == member }
}

spec fn lists_names_of(
  member: Id<Member>,
  dimension: Dimension,
  names: [Text],
  owners: [Id<Member>],
) -> Bool {
  every version in dimension.versions.values {
    if dimension.is_version_of(version, member) {
      is_listed(member, searchable_form(version.name), names, owners)
    }
  }
}
