import ./dimension { Dimension }
import ./samples { Sketch, member_of, nth_day, sketched, without_clashes }
import ./search { find }
import ./searches { found, index_of }

// ## The current name

test "a planned name can be found, but isn't current yet" {
  index = index_of([
    ("1", "A", "Acme", "2010-01-01", "2024-06-02"),
    ("2", "A", "Birch", "2024-06-02", ""),
    ("3", "B", "Cedar", "2030-01-01", "2031-01-01"),
    ("4", "B", "Dogwood", "2031-01-01", ""),
  ])
  expect found(index, "") == ["Acme", "Cedar"] and found(index, "birch") == ["Acme < Birch"]
}

test "a member that has ended goes by the last name that was ever valid" {
  index = index_of([
    ("1", "A", "Acme", "2010-01-01", "2015-01-01"),
    ("2", "A", "Brich", "2015-01-01", "2015-01-01"),
    ("3", "A", "Birch", "2015-01-01", "2020-01-01"),
  ])
  expect found(index, "") == ["Birch"] and found(index, "brich") == ["Birch < Brich"]
}

test "a name that was never valid isn't current, unless the member had no other" {
  index = index_of([
    ("1", "A", "Acme", "2010-01-01", "2020-01-01"),
    ("2", "A", "Acne", "2013-01-01", "2013-01-01"),
    ("3", "B", "Brich", "2020-01-01", "2020-01-01"),
    ("4", "B", "Birch", "2030-01-01", ""),
    ("5", "C", "Cedra", "2015-01-01", "2015-01-01"),
    ("6", "C", "Cedar", "2016-01-01", "2016-01-01"),
  ])
  expect found(index, "") == ["Acme", "Birch", "Cedar"] and found(index, "acne") == ["Acme < Acne"]
}

// ## The name beneath, and its dates

test "an old name that matches is shown even if the current one matches too" {
  index = index_of([
    ("1", "A", "Acme Ltd", "2010-01-01", "2020-01-01"),
    ("2", "A", "Acme", "2020-01-01", ""),
  ])
  expect found(index, "acme") == ["Acme < Acme Ltd"]
}

test "the name beneath a hit is the exact one, if the member has had it" {
  index = index_of([
    ("1", "P1", "Tile 20 x 20", "2010-01-01", "2012-01-01"),
    ("2", "P1", "Tile 2 x 20", "2012-01-01", "2014-01-01"),
    ("3", "P1", "Slate", "2014-01-01", ""),
  ])
  expect found(index, "tile 20 x 20") == ["Slate < Tile 20 x 20"]
  expect Hit(index, member_of(index.dimension, "P1"), "tile 20 x 20").other?.used
    == samples.between("2010-01-01", "2012-01-01")
}

test "an old name is dated by all the versions in a row that had it" {
  index = index_of([
    ("1", "A", "Acme", "2010-01-01", "2012-01-01"),
    ("2", "A", "Acme", "2012-01-01", "2015-01-01"),
    ("3", "A", "Acme", "2013-01-01", "2013-01-01"),
    ("4", "A", "Acme International", "2015-01-01", "2020-01-01"),
    ("5", "A", "Birch", "2020-01-01", ""),
  ])
  expect Hit(index, member_of(index.dimension, "A"), "acme").other
    == Stretch { name: "Acme", used: samples.between("2010-01-01", "2015-01-01") }
}

test "a version with no days doesn't change the dates of an old name" {
  (name, date) = each(("Acme", "2005-01-01"), ("Acne", "2012-01-01"), ("Acme", "2022-01-01"))
  index = index_of([
    ("1", "A", name, date, date),
    ("2", "A", "Birch", "2000-01-01", "2010-01-01"),
    ("3", "A", "Acme", "2010-01-01", "2012-01-01"),
    ("4", "A", "Acme", "2012-01-01", "2020-01-01"),
    ("5", "A", "Cedar", "2020-01-01", ""),
  ])
  expect Hit(index, member_of(index.dimension, "A"), "acme").other
    == Stretch { name: "Acme", used: samples.between("2010-01-01", "2020-01-01") }
}

test "an old name is dated by a whole stretch of days on which the member had it" (
  drawn: List<Sketch>,
  today: samples.Offset,
) {
  sketches = without_clashes(drawn.map(sketch => Sketch { ..sketch, member: 0 }))
  index = Index.new(Dimension.of(sketched(sketches)), nth_day(today))
  typed = each(samples.names)
  member = find(index, typed).first() else return
  other = Hit(index, member, typed).other else return

  // The member's name on each day that a row covers. The last day comes after every end.
  var days = List<(Int, Str)>()
  for offset in 0..16 {
    sketch = sketches.first_where(row => row.covers(offset)) else continue
    days.push((offset, samples.names[sketch.name]))
  }

  stretches = days.chunks_by(named => named.1).filter(stretch => stretch[0].1 == other.name)
  if stretches.is_empty() {
    expect sketched(sketches).any(row => row.name == other.name and row.valid == other.used)
  } else {
    stretch = stretches[stretches.size - 1]
    (first, last) = (stretch[0].0, stretch[stretch.size - 1].0)
    expect other.used.start == nth_day(first)
    expect other.used.end == if last == 15 { none } else { nth_day(last + 1) }
  }
}
