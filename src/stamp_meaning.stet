// What a date or a time says, for the claims about reading one. This follows README.md's "Times of
// day", and shares no code with the reader, so that one slip can't change both.
import time { epoch_day, parsed_date }
import ./instant { Instant }
import ./stamp { Form, Stamp }

const second = 1_000_000_000
const minute = 60 * second
const hour = 60 * minute
pub const whole_day = 24 * hour

// `at` counts the nanoseconds since 1970 began, which is in UTC if there's a zone.
pub spec data Written { at: Int, form: Form }

pub spec fn since_1970(moment: Instant) -> Int { moment.day * whole_day + moment.nanos }

pub spec fn Written.means(self, stamp: Stamp) -> Bool {
  since_1970(stamp.moment) == @at and stamp.form == @form
}

// Whether it's in the years 0 to 9999.
pub spec fn Written.is_in_calendar(self) -> Bool {
  -719_528 * whole_day <= @at < 2_932_897 * whole_day
}

pub spec fn written_in(text: [u8]) -> Written? {
  opaque
  date = try parsed_date(text.first_items(10))
  (nanos, form) = try time_in(text[10..])
  Written { at: epoch_day(date) * whole_day + nanos, form }
}

// What follows a date: nothing, or a space or T, then a clock, and then perhaps a zone.
pub spec fn time_in(text: [u8]) -> (Int, Form)? {
  opaque
  if text == "" { return (0, :bare_date) }
  if text[0] != ' ' and text[0] != 'T' { return none }

  rest = text[1..]
  zone_at = rest.find_where(byte => byte is ' ' | 'Z' | 'U' | '+' | '-')
    else return (try clock_in(rest), :without_zone)
  clock = try clock_in(rest[..zone_at])
  offset = try offset_in(rest[zone_at + Int(rest[zone_at] == ' ')..])
  (clock - offset, :with_zone)
}

// HH:MM or HH:MM:SS, and the seconds may have a point and one to nine decimals.
pub spec fn clock_in(text: [u8]) -> Int? {
  opaque
  to_minutes = (try number_in(text, 0, 23)) * hour + (try number_in(text, 3, 59)) * minute
  if text.size == 5 and text[2] == ':' { return to_minutes }

  to_seconds = to_minutes + (try number_in(text, 6, 59)) * second
  if text[2] != ':' or text[5] != ':' { return none }
  if text.size == 8 { return to_seconds }

  if text[8] != '.' or not 10 <= text.size <= 18 { return none }
  to_seconds + (try text[9..].parse_digits(10)) * 10.power(18 - text.size)
}

// Z, UTC, or an offset of either sign that's written as +02, +0200 or +02:00.
pub spec fn offset_in(text: [u8]) -> Int? {
  opaque
  if text == "Z" or text == "UTC" { return 0 }

  hours = try number_in(text, 1, 23)
  has_minutes = text.size == 5 or (text.size == 6 and text[3] == ':')
  if text.size != 3 and not has_minutes { return none }
  minutes = if has_minutes { try number_in(text, text.size - 2, 59) } else { 0 }
  distance = hours * hour + minutes * minute
  if text[0] == '+' { distance } else if text[0] == '-' { -distance } else { none }
}

// Two digits.
pub spec fn number_in(text: [u8], at: Int, largest: Int) -> Int? {
  if not (0 <= at <= text.size - 2 and '0' <= text[at] <= '9' and '0' <= text[at + 1] <= '9') {
    return none
  }

  number = 10 * (text[at] - 48) + (text[at + 1] - 48)
  if number <= largest { number } else { none }
}
