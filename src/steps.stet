// How far Left and Right move the moment.
import ./instant { Instant }
import ./interval { Interval }

pub table Step | next: Step {
  day          | :month
  month        | :year
  year         | :version
  version      | :day
}

pub table Direction | sign: Int {
  earlier           | -1
  later             | 1
}

// Returns the moment that's one step away, or none if there's nowhere to go. A step by version goes
// to the nearest at which one of `intervals` starts or ends, so it stops in gaps too. Any other
// keeps the time of day.
pub fn Step.from(self, moment: Instant, direction: Direction, intervals: [Interval]) -> Instant? {
  date = match self {
    :day => moment.date().plus_days(direction.sign)
    :month => moment.date().plus_months(direction.sign)
    :year => moment.date().plus_months(12 * direction.sign)
    :version => return nearest_change(moment, direction, intervals)
  }

  Instant(try date, moment.nanos)
}

fn nearest_change(moment: Instant, direction: Direction, intervals: [Interval]) -> Instant? {
  ever_valid = intervals.filter(interval => not interval.is_empty())
  changes =
    ever_valid.map(interval => interval.start) + ever_valid.filter_map(interval => interval.end)
  match direction {
    :earlier => changes.filter(change => change < moment).max()
    :later => changes.filter(change => change > moment).min()
  }
}
