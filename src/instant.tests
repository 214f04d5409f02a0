import ./samples { day }

test "moments are ordered by their day, and then by their time" {
  last = Instant(day("1969-12-31").date(), nanos_per_day - 1)
  expect day("1969-12-31") < last and last < day("1970-01-01")
}

test "adding to a moment carries into the next day, or borrows from the one before" {
  last = Instant(day("2020-02-29").date(), nanos_per_day - 1)
  expect last.plus_nanos(1) == day("2020-03-01") and day("2020-03-01").plus_nanos(-1) == last
}

test "there's no moment off either end of the calendar" {
  expect day("9999-12-31").plus_nanos(nanos_per_day - 1) is not none
  expect day("9999-12-31").plus_nanos(nanos_per_day) is none
  expect day("0000-01-01").plus_nanos(-1) is none
}
