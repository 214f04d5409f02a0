import ./samples { between, day }

test "an interval has its start, but not its end" {
  leap_month = between("2020-02-01", "2020-03-01")
  expect leap_month.contains(day(each("2020-02-01", "2020-02-29")))
  expect not leap_month.contains(day(each("2020-01-31", "2020-03-01", "2019-02-15", "2021-02-15")))
}

test "an interval with no end goes on to the last date there is" {
  expect between("2020-02-01", "").contains(day("9999-12-31"))
  expect not between("2020-02-01", "").contains(day("2020-01-31"))
}

test "an interval that ends where it starts has no days" {
  empty = between("2020-02-01", "2020-02-01")
  expect empty.is_empty() and not empty.contains(day("2020-02-01"))
  expect not between("2020-02-01", "2020-02-02").is_empty()
}

test "an interval is shown with its last valid day" {
  expect "{between("2020-02-01", "2020-03-01")}" == "2020-02-01 to 2020-02-29"
  expect "{between("2020-02-01", "")}" == "from 2020-02-01"
  expect "{between("2020-02-01", "2020-02-01")}" == "replaced at once on 2020-02-01"
}
