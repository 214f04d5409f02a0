// A dimension's members, each linked to its versions.
import idmap { Groups, Id, IdMap, NamedIdMap }
import ./instant { Instant }
import ./version { Overlap, Version, both_apply, first_overlap, has_no_overlap }

pub data Member { natural_key: Text }

pub type Dimension {
  pub readonly members: NamedIdMap<Text, Member> = NamedIdMap.new(),
  pub readonly versions: IdMap<Version> = IdMap.new(),
  histories: Groups<Member, Version> = Groups.new(),
}
  claim @histories.joins(@members.by_id, @versions)
  // Every version is linked to the member that its row names.
  claim every id: Id<Version> {
    if @versions.has(id) {
      @histories.owner_of(id) is some(owner) and @members.find(@versions.at(id).member) == owner
    }
  }
  // No two members have the same natural key.
  claim every id: Id<Member> {
    if @members.has(id) { @members.find(@members.at(id).natural_key) == id }
  }

// So what's claimed above of each id holds for each version that was loaded.
proof fn each_has_an_id(versions: IdMap<Version>) {
  claim every at in 0..versions.size() { versions.at(versions.id_at(at)) == versions.values[at] }
}

// The rows may be in any order.
pub fn Dimension.of(take rows: List<Version>) -> Dimension fails Overlap {
  claim succeeds == has_no_overlap(old rows)
  claim if succeeds { is_permutation(result.versions.values, old rows) }
  claim if fails Overlap(found) {
    (old rows).has(found.earlier)
      and (old rows).has(found.later)
      and (found.earlier != found.later or (old rows).count_of(found.later) > 1)
      and both_apply(found.earlier, found.later, found.later.valid.start)
  }

  // Adding them in this order also keeps each member's history in order.
  rows.sort_by(row => row.valid.start)
  if first_overlap(rows) is some(overlap) { fail overlap }

  var dimension = Dimension {}
  for at, row in rows {
    invariant dimension.versions.values == rows[..at]

    dimension.add(row)
  }

  dimension
}

fn Dimension.add(edit self, take version: Version) {
  claim @versions.values == old @versions.values + [old version]

  member = @members.find_or_add_by(version.member, _ => Member { natural_key: version.member })
  @histories.put(member, @versions.add(version))
}

// Whether a version was loaded, and its row names this member.
pub spec fn Dimension.is_version_of(self, version: Version, member: Id<Member>) -> Bool {
  @versions.values.has(version)
    and @members.has(member)
    and version.member == @members.at(member).natural_key
}

// Returns the member that has this natural key, if any row names it.
pub fn Dimension.find_member(self, natural_key: Str) -> Id<Member>? {
  claim every member: Id<Member> {
    (result == member) == (@members.has(member) and @members.at(member).natural_key == natural_key)
  }

  claim if result is none {
    every version in @versions.values { version.member != natural_key }
  }

  proof each_has_an_id(@versions)
  @members.find(natural_key)
}

// Returns the ids of the member's versions, the earliest first.
pub fn Dimension.version_ids(self, member: Id<Member>) -> [Id<Version>] {
  require @members.has(member)
  claim every id in result {
    @versions.has(id) and @is_version_of(@versions.at(id), member)
  }

  claim every version in @versions.values {
    if @is_version_of(version, member) {
      any id in result { @versions.at(id) == version }
    }
  }

  proof each_has_an_id(@versions)
  @histories.members_of(member)
}

// Returns those versions themselves.
pub fn Dimension.history(self, member: Id<Member>) -> List<read Version> {
  require @members.has(member)
  claim every version in result { @is_version_of(version, member) }
  claim every version in @versions.values {
    if @is_version_of(version, member) { result.has(version) }
  }

  @version_ids(member).map(id => @versions.at(id))
}

// Returns the member's version that's valid at the moment, and never a neighbor.
pub fn Dimension.version_at(self, member: Id<Member>, moment: Instant) -> read Version? {
  require @members.has(member)
  spec natural_key = @members.at(member).natural_key
  claim if result is some(found) {
    @versions.values.has(found) and found.member == natural_key and found.valid.contains(moment)
  }

  claim if result is none {
    every version in @versions.values {
      not (version.member == natural_key and version.valid.contains(moment))
    }
  }

  for id in @version_ids(member) {
    if @versions.at(id).valid.contains(moment) { return @versions.at(id) }
  }

  none
}
