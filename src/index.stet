// Lists every name that each member has had, ready to be searched.
import idmap { Id }
import text_search
import ./current { current_version }
import ./dimension { Dimension, Member }
import ./forms { Name, searchable_form }
import ./instant { Instant }
import ./search_meaning { is_true_listing, lists_names_of }
import ./version { Version }
import ./workload { SliceWork, Workload, usual_slice_work }

// One of a member's names, given as a version that has it.
pub data Listing { member: Id<Member>, version: Id<Version> }

pub type Index {
  pub readonly dimension: Dimension,
  // The moment that decides which names are current.
  pub readonly now: Instant,
  // Every member's current name in alphabetical order, and then all their other names. The matcher
  // breaks its last ties by position, so a current name comes ahead of the same name in the past.
  pub readonly listings: List<Listing>,
  // The same names, in a list of their own for the matcher.
  pub readonly searchable_names: List<Text>,
  // Whether each of those is written just the same, as most are. It only spares `name_at` a lookup.
  is_unconverted: List<Bool>,
  pub readonly workload: Workload,
}
  // Every name that a member has had is listed for that member.
  claim every member: Id<Member> { lists_names_of(@dimension, member, @listings) }
  // No name is listed for a member that never had it.
  claim every listing in @listings { is_true_listing(@dimension, listing) }
  claim @searchable_names.size == @listings.size and @is_unconverted.size == @listings.size
  claim every at, listing in @listings {
    @searchable_names[at] == searchable_form(@dimension.versions.at(listing.version).name)
      and @is_unconverted[at]
        == (@searchable_names[at] == @dimension.versions.at(listing.version).name)
  }

// A test can pass a smaller `slice_work`, to have a few names treated as a million would be.
pub fn Index.new(
  take dimension: Dimension,
  now: Instant,
  slice_work: SliceWork = usual_slice_work,
) -> Index {
  claim identical(result.dimension, old dimension) and result.now == now

  listings = list_names(dimension, now)
  var searchable_names = List<Text>(), is_unconverted = List<Bool>()
  searchable_names.reserve(listings.size)
  for listing in listings {
    written = dimension.versions.at(listing.version).name
    searchable = searchable_form(written)
    is_unconverted.push(searchable == written)
    searchable_names.push(searchable)
  }

  workload = Workload.of(searchable_names, slice_work)
  Index { dimension, now, listings, searchable_names, is_unconverted, workload }
}

pub fn Index.name_at(self, position: Size) -> Name {
  require position < @listings.size
  claim result.written == @dimension.versions.at(@listings[position].version).name
  claim result.searchable == @searchable_names[position]

  searchable = @searchable_names[position]
  if @is_unconverted[position] { return Name { written: searchable, searchable } }
  Name { written: @dimension.versions.at(@listings[position].version).name, searchable }
}

pub fn Index.has_current_name_at(self, position: Size) -> Bool {
  position < @dimension.members.by_id.size()
}

fn list_names(dimension: Dimension, now: Instant) -> List<Listing> {
  claim every member: Id<Member> { lists_names_of(dimension, member, result) }
  claim every listing in result { is_true_listing(dimension, listing) }

  var listings = current_names(dimension, now)
  spec current = listings
  for position in 0..listings.size {
    invariant every done in 0..position {
      lists_names_of(dimension, current[done].member, listings)
    }

    add_other_names(edit listings, dimension, listings[position])
  }

  listings
}

fn current_names(dimension: Dimension, now: Instant) -> List<Listing> {
  claim every listing in result { is_true_listing(dimension, listing) }
  claim every member: Id<Member> {
    if dimension.members.has(member) {
      any listing in result { listing.member == member }
    }
  }

  members = dimension.members.by_id.ids()
  var listings =
    members.map(member => Listing { member, version: current_version(dimension, member, now) })
  listings.sort_by(listing => text_search.fold(dimension.versions.at(listing.version).name))
  listings
}

// Lists the rest of a member's names, each only once.
fn add_other_names(edit listings: List<Listing>, dimension: Dimension, current: Listing) {
  proved require listings.has(current)
  proved require every listing in listings { is_true_listing(dimension, listing) }
  claim (old listings).is_prefix_of(listings)
  claim lists_names_of(dimension, current.member, listings)
  claim every listing in listings { is_true_listing(dimension, listing) }

  var seen = Set.of([dimension.versions.at(current.version).name])
  for version in dimension.version_ids(current.member) {
    name = dimension.versions.at(version).name
    if seen.has(name) { continue }
    seen.add(name)
    listings.push(Listing { member: current.member, version })
  }
}
