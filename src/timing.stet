// How finely a file tells the time, and how its moments are written.
import ./instant { Instant, nanos_per_day, nanos_per_second }
import ./stamp { Stamp }

// The largest comes first, and each is a whole number of the next.
pub table Grain      | nanos: Int {
  day                | nanos_per_day
  second             | nanos_per_second
  tenth              | 100_000_000
  hundredth          | 10_000_000
  thousandth         | 1_000_000
  ten_thousandth     | 100_000
  hundred_thousandth | 10_000
  millionth          | 1000
  ten_millionth      | 100
  hundred_millionth  | 10
  billionth          | 1
}

// The defaults are those of a file of dates.
pub data Timing { grain: Grain = :day, has_zones: Bool = false }

pub fn Timing.is_timed(self) -> Bool { @grain is not :day }

// Writes a moment in full.
pub fn Timing.text_of(self, moment: Instant) -> Text {
  claim if @grain is :day { result == "{moment.date()}" }

  if not @is_timed() { return "{moment.date()}" }

  decimals = (moment.nanos % nanos_per_second).zero_pad(9)
  fraction = decimals.trim_end_chars("0")
  point = if fraction.is_empty() { "" } else { "." }
  "{moment.to_seconds_text()}{point}{fraction}{if @has_zones { " UTC" } else { "" }}"
}

// What the starts and ends of a file have had in common so far.
pub data Survey { grain: Grain, first_with_zone: Size? = none, first_without_zone: Size? = none }

pub fn Survey.add(edit self, row: Size, stamp: Stamp) {
  claim every unit: Grain {
    (unit.nanos <= @grain.nanos)
      == (unit.nanos <= old @grain.nanos and stamp.moment.nanos % unit.nanos == 0)
  }

  @grain = Grain.all[Int(@grain)..].first_where(unit => stamp.moment.nanos % unit.nanos == 0)
    else panic("every moment falls on a billionth")
  if stamp.form is :with_zone {
    @first_with_zone = @first_with_zone else row
  } else {
    @first_without_zone = @first_without_zone else row
  }
}

pub fn Survey.timing(self) -> Timing {
  Timing { grain: @grain, has_zones: @first_with_zone is not none }
}
