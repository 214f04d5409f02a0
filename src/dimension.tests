import ./timing { Timing }
import ./samples {
  dates, Sketch, customers, day, member_of, nth_day, sketched, versions, without_clashes,
}

fn key_on(dimension: Dimension, natural_key: Str, moment: Instant) -> Text? {
  dimension.version_at(member_of(dimension, natural_key), moment)?.key
}

// Returns the reason that these intervals of one member are refused, if they are.
fn refusal(intervals: [(Str, Str)], timing: Timing = dates) -> Text? {
  rows = versions(intervals.map(((start, end)) => ("k", "C1", "Acme", start, end)))
  _ = Dimension.of(rows) catch overlap { return overlap.text(timing) }
  none
}

test "the key changes on the day that the next version starts" {
  expect key_on(customers(), "C1", day("2015-06-30")) == "101"
  expect key_on(customers(), "C1", day("2015-07-01")) == "102"
  expect key_on(customers(), "C1", day("9999-12-31")) == "103"
}

test "there's no key before the first version, in a gap or after the last" {
  expect key_on(customers(), "C1", day(each("2009-12-31", "2019-01-01", "2019-12-31"))) is none
  expect key_on(customers(), "C3", day("2021-01-01")) is none
}

test "a history is in order of date, whatever order its rows were in" {
  dimension = customers()
  expect dimension.history(member_of(dimension, "C1")).map(version => version.row) == [3, 5, 2]
}

test "an overlap names both rows" {
  expect refusal([("2020-06-30", ""), ("2010-01-01", "2011-01-01"), ("2020-01-01", "2020-07-01")])
    == "member C1 has versions that overlap on 2020-06-30: "
      + "row 4 (key k, 2020-01-01 to 2020-06-30) and row 2 (key k, from 2020-06-30)"
}

test "versions may share a day, but not a moment" {
  timing = Timing { grain: :billionth, has_zones: true }
  morning = ("2020-01-01 08:00", "2020-01-01 12:00:00.000000002")
  expect refusal([morning, ("2020-01-01 12:00:00.000000002", "")], timing) is none
  expect refusal([morning, ("2020-01-01 12:00:00.000000001", "")], timing)
    == "member C1 has versions that overlap on 2020-01-01 12:00:00.000000001 UTC: "
      + "row 2 (key k, 2020-01-01 08:00:00 until 2020-01-01 12:00:00) "
      + "and row 3 (key k, from 2020-01-01 12:00:00)"
}

test "two open ends overlap, and so do equal intervals and nested ones" {
  expect refusal([("2020-01-01", ""), ("2030-01-01", "")]) is not none
  expect refusal([("2020-01-01", "2020-01-02"), ("2020-01-01", "2020-01-02")]) is not none
  expect refusal([("2010-01-01", "2030-01-01"), ("2020-01-01", "2020-01-02")]) is not none
}

test "a version with no days overlaps nothing, and doesn't hide an overlap" {
  expect refusal([("2010-01-01", ""), ("2020-01-01", "2020-01-01")]) is none
  expect refusal([("2010-01-01", ""), ("2020-01-01", "2020-01-01"), ("2021-01-01", "")]) is not none
}

test "rows are refused just when two of them clash" (sketches: List<Sketch>) {
  has_clash = without_clashes(sketches).size < sketches.size
  _ = Dimension.of(sketched(sketches)) catch overlap {
    expect overlap.earlier.row != overlap.later.row
    expect sketches[overlap.earlier.row - 2].clashes_with(sketches[overlap.later.row - 2])
    return
  }

  expect not has_clash
}

test "every day gives the key that a scan of the rows finds" (drawn: List<Sketch>) {
  sketches = without_clashes(drawn)
  dimension = Dimension.of(sketched(sketches))
  for member in Set.of(sketches.map(sketch => sketch.member)) {
    for offset in -1..16 {
      covering = sketches.find_where(sketch => sketch.member == member and sketch.covers(offset))
      expect key_on(dimension, "M{member}", nth_day(offset)) == covering.map(at => "k{at}")
    }
  }
}
