import ./samples { between, day }

test "a step is a day, a month or a year, either way" {
  expect Step.day.from(day("2020-03-01"), :earlier, []) == day("2020-02-29")
  expect Step.month.from(day("2020-12-15"), :later, []) == day("2021-01-15")
  expect Step.year.from(day("2020-12-15"), :earlier, []) == day("2019-12-15")
}

test "a step into a shorter month lands on its last day" {
  expect Step.month.from(day("2020-03-31"), :earlier, []) == day("2020-02-29")
  expect Step.year.from(day("2020-02-29"), :later, []) == day("2021-02-28")
}

test "a step by day, month or year keeps the time" (nanos: instant.Nanos) {
  (step, landed) =
    each((Step.day, "2020-02-01"), (Step.month, "2020-02-29"), (Step.year, "2021-01-31"))
  expect step.from(Instant(day("2020-01-31").date(), nanos), :later, [])
    == Instant(day(landed).date(), nanos)
}

test "there's no step off either end of the calendar" {
  step = each(Step.all)
  expect step.from(day("9999-12-31"), :later, []) is none
  expect step.from(day("0000-01-01"), :earlier, []) is none
}

test "steps by version stop wherever the answer changes" {
  intervals = [
    between("2010-01-01", "2015-01-01"),
    between("2012-01-01", "2012-01-01"),
    between("2015-01-01", "2019-01-01"),
    between("2020-01-01", ""),
  ]
  stops = ["2010-01-01", "2015-01-01", "2019-01-01", "2020-01-01"].map(text => day(text))
  for at, stop in stops {
    expect Step.version.from(stop, :later, intervals) == stops.get(at + 1)
    expect Step.version.from(stop, :earlier, intervals) == stops.get(at - 1)
  }

  expect Step.version.from(day("2016-05-05"), :earlier, intervals) == day("2015-01-01")
}
