// How far Left and Right move the date.
import time { Date }
import ./interval { Interval }

pub table Step | next: Step {
  day          | :month
  month        | :year
  year         | :version
  version      | :day
}

pub table Direction | sign: Int {
  earlier           | -1
  later             | 1
}

// Returns the date that's one step away, or none if there's nowhere to go. A step by version goes
// to the nearest day on which one of `intervals` starts or has ended, so it stops in gaps too.
pub fn Step.from(self, date: Date, direction: Direction, intervals: [Interval]) -> Date? {
  match self {
    :day => date.plus_days(direction.sign)
    :month => date.plus_months(direction.sign)
    :year => date.plus_months(12 * direction.sign)
    :version => nearest_change(date, direction, intervals)
  }
}

fn nearest_change(date: Date, direction: Direction, intervals: [Interval]) -> Date? {
  with_days = intervals.filter(interval => not interval.is_empty())
  changes =
    with_days.map(interval => interval.start) + with_days.filter_map(interval => interval.end)
  match direction {
    :earlier => changes.filter(change => change < date).max()
    :later => changes.filter(change => change > date).min()
  }
}
