// The moments at which a version is valid.
import time { DayNumber }
import ./instant { Instant }
import ./timing { Timing }

// `end` is the first moment that's no longer valid, or none if there's no end. If it equals `start`
// there are no moments at all, as when a row was replaced as soon as it was made.
pub data Interval { start: Instant, end: Instant? } where end is not some(moment) or start <= moment

pub fn Interval.contains(self, moment: Instant) -> Bool {
  claim if moment < @start { not result }
  claim if @end is some(end) and end <= moment { not result }
  claim if @start <= moment and (@end is not some(end) or moment < end) { result }

  @start <= moment and not @has_ended_by(moment)
}

pub fn Interval.has_ended_by(self, moment: Instant) -> Bool { @end is some(end) and end <= moment }

pub fn Interval.is_empty(self) -> Bool {
  claim result == not @contains(@start)

  @has_ended_by(@start)
}

pub fn Interval.has_time_on(self, day: DayNumber) -> Bool {
  claim result == any moment: Instant { moment.day == day and @contains(moment) }

  first_chance = max(@start, Instant { day, nanos: 0 })
  first_chance.day == day and @contains(first_chance)
}

// Whether the last valid moment is on the same day as `last`.
spec fn Interval.is_last_day(self, last: Instant) -> Bool {
  @contains(last) and every moment: Instant {
    if moment.day > last.day { not @contains(moment) }
  }
}

pub fn Interval.text(self, timing: Timing) -> Text {
  claim result == if timing.grain is :day { @days_text() } else { @times_text() }

  if timing.is_timed() { @times_text() } else { @days_text() }
}

// This names the last valid day, and not `end`, so that a reader needn't know the convention.
fn Interval.days_text(self) -> Text {
  claim if @end is not none and not @is_empty() {
    any last: Instant {
      @is_last_day(last) and result == "{@start.date()} to {last.date()}"
    }
  }

  end = @end else return "from {@start.date()}"
  if @is_empty() { return "replaced at once on {@start.date()}" }
  last = end.plus_nanos(-1) else panic("an end comes after its start")
  "{@start.date()} to {last.date()}"
}

fn Interval.times_text(self) -> Text {
  start = @start.to_seconds_text()
  end = @end else return "from {start}"
  if @is_empty() { "replaced at once at {start}" } else { "{start} until {end.to_seconds_text()}" }
}
