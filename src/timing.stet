// How finely a file tells the time, and how its moments are written.
import ./instant { Instant, nanos_per_day, nanos_per_second }
import ./stamp { Stamp }

// The largest comes first, and each is a whole number of the next.
pub table Grain      | nanos: Int {
  day                | nanos_per_day
  second             | nanos_per_second
  tenth              | 100_000_000
  hundredth          | 10_000_000
  thousandth         | 1_000_000
  ten_thousandth     | 100_000
  hundred_thousandth | 10_000
  millionth          | 1000
  ten_millionth      | 100
  hundred_millionth  | 10
  billionth          | 1
}

// The defaults are those of a file of dates.
pub data Timing { grain: Grain = :day, has_zones: Bool = false }

pub fn Timing.is_timed(self) -> Bool { @grain is not :day }

// Writes a moment in full.
pub fn Timing.text_of(self, moment: Instant) -> Text {
  claim if @grain is :day { result == "{moment.date()}" }

  if not @is_timed() { return "{moment.date()}" }
  "{moment.to_exact_text()}{if @has_zones { " UTC" } else { "" }}"
}

// The whole second at which the program started, in UTC and in the user's time zone.
pub data StartTime { utc: Instant, local: Instant }

// Returns the moment that decides which names are current.
pub fn Timing.now(self, started: StartTime) -> Instant {
  if not @is_timed() { return started.local.start_of_day() }
  if @has_zones { started.utc } else { started.local }
}

// Returns the moment that --date chooses, or none if it has a zone and the file doesn't.
pub fn Timing.moment_for(self, asked: Stamp) -> Instant? {
  claim (result is none) == (asked.form is :with_zone and not @has_zones)
  claim if result is some(moment) {
    moment.day == asked.moment.day
      and moment.nanos == if @grain is :day { 0 } else { asked.moment.nanos }
  }

  if asked.form is :with_zone and not @has_zones { return none }
  if @is_timed() { asked.moment } else { asked.moment.start_of_day() }
}

// What the starts and ends of a file have had in common so far.
pub data Survey { grain: Grain, first_with_zone: Size? = none, first_without_zone: Size? = none }

pub fn Survey.add(edit self, row: Size, stamp: Stamp) {
  claim every unit: Grain {
    (unit.nanos <= @grain.nanos)
      == (unit.nanos <= old @grain.nanos and stamp.moment.nanos % unit.nanos == 0)
  }

  @grain = Grain.all[Int(@grain)..].first_where(unit => stamp.moment.nanos % unit.nanos == 0)
    else panic("every moment falls on a billionth")
  if stamp.form is :with_zone {
    @first_with_zone = @first_with_zone else row
  } else {
    @first_without_zone = @first_without_zone else row
  }
}

pub fn Survey.timing(self) -> Timing {
  Timing { grain: @grain, has_zones: @first_with_zone is not none }
}
