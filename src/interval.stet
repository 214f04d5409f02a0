// The days on which a version is valid.
import time { Date }

// `end` is the first day that's no longer valid, or none if there's no end. If it equals `start`
// there are no days at all, as when a row was replaced on the day that it was made.
pub data Interval { start: Date, end: Date? } where end is not some(day) or start <= day

pub fn Interval.contains(self, date: Date) -> Bool {
  claim if date < @start { not result }
  claim if @end is some(end) and end <= date { not result }
  claim if @start <= date and (@end is not some(end) or date < end) { result }

  @start <= date and not @has_ended_by(date)
}

pub fn Interval.has_ended_by(self, date: Date) -> Bool { @end is some(end) and end <= date }

pub fn Interval.is_empty(self) -> Bool {
  claim result == not @contains(@start)

  @has_ended_by(@start)
}

spec fn Interval.is_last_day(self, last: Date) -> Bool {
  @contains(last) and every date: Date {
    if date > last { not @contains(date) }
  }
}

// This names the last valid day, and not `end`, so that a reader needn't know the convention.
pub Interval is Shown {
  fn text(self) -> Text {
    claim if @end is not none and not @is_empty() {
      any last: Date { @is_last_day(last) and result == "{@start} to {last}" }
    }

    end = @end else return "from {@start}"
    if @is_empty() { return "replaced at once on {@start}" }
    last_day = end.plus_days(-1) else panic("an end comes after its start")
    "{@start} to {last_day}"
  }
}
