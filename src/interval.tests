import ./samples { at, between, dates, day, times }

test "an interval has its start, but not its end" {
  leap_month = between("2020-02-01", "2020-03-01")
  expect leap_month.contains(day(each("2020-02-01", "2020-02-29")))
  expect not leap_month.contains(day(each("2020-01-31", "2020-03-01", "2019-02-15", "2021-02-15")))
}

test "an interval with no end goes on to the last date there is" {
  expect between("2020-02-01", "").contains(day("9999-12-31"))
  expect not between("2020-02-01", "").contains(day("2020-01-31"))
}

test "an interval that ends where it starts has no days" {
  empty = between("2020-02-01", "2020-02-01")
  expect empty.is_empty() and not empty.contains(day("2020-02-01"))
  expect not between("2020-02-01", "2020-02-02").is_empty()
}

test "an interval is shown with its last valid day" {
  expect between("2020-02-01", "2020-03-01").text(dates) == "2020-02-01 to 2020-02-29"
  expect between("2020-02-01", "").text(dates) == "from 2020-02-01"
  expect between("2020-02-01", "2020-02-01").text(dates) == "replaced at once on 2020-02-01"
}

test "an interval with times has its start but not its end, to the last decimal" {
  shift = between("2020-02-01 09:00", "2020-02-01 14:30:00.25")
  expect shift.contains(at(each("2020-02-01 09:00", "2020-02-01 14:30:00.249999999")))
  expect not shift.contains(at(each("2020-02-01 08:59:59.999999999", "2020-02-01 14:30:00.25")))
}

test "in a timed file it's shown with its first moment that isn't valid, less any fraction or zone" {
  timing = Timing { ..times, has_zones: each(false, true) }
  start = "2020-02-01 09:00:00.999"
  expect between(start, "2020-03-01").text(timing)
    == "2020-02-01 09:00:00 until 2020-03-01 00:00:00"
  expect between(start, "").text(timing) == "from 2020-02-01 09:00:00"
  expect between(start, start).text(timing) == "replaced at once at 2020-02-01 09:00:00"
}
