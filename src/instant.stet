// A moment in a history. std's Moment won't do, since it has only six decimals.
import time { Date, DayNumber }

pub const nanos_per_second = 1_000_000_000
pub const nanos_per_day = 86_400 * nanos_per_second

// The nanoseconds since midnight.
pub type Nanos = Int where 0 <= it < nanos_per_day

// It's in UTC if the file has zones, and otherwise by whatever clock the file goes by.
pub data Instant { day: DayNumber, nanos: Nanos }

Instant is Ordered

pub fn Instant.new(date: Date, nanos: Nanos = 0) -> Instant {
  Instant { day: date.day_number(), nanos }
}

pub fn Instant.date(self) -> Date { Date.from_day_number(@day) }

pub fn Instant.start_of_day(self) -> Instant { Instant { day: @day, nanos: 0 } }

// Returns none if that's outside the years 0 to 9999.
pub fn Instant.plus_nanos(self, count: Int) -> Instant? {
  total = @nanos + count
  day = try DayNumber.of(@day + total.floor_div(nanos_per_day))
  Instant { day, nanos: total.floor_mod(nanos_per_day) }
}

// As in 2016-03-01 14:30:00. Any fraction is dropped, and not rounded.
pub fn Instant.to_seconds_text(self) -> Text {
  seconds = @nanos / nanos_per_second
  (hour, minute, second) = (seconds / 3600, seconds / 60 % 60, seconds % 60)
  "{@date()} {hour.zero_pad(2)}:{minute.zero_pad(2)}:{second.zero_pad(2)}"
}

// The same with any fraction, less its trailing zeros.
pub fn Instant.to_exact_text(self) -> Text {
  decimals = (@nanos % nanos_per_second).zero_pad(9)
  fraction = decimals.trim_end_chars("0")
  if fraction.is_empty() { @to_seconds_text() } else { "{@to_seconds_text()}.{fraction}" }
}
