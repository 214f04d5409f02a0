// Reads a date, with or without a time of day and a zone, from a file or from --date.
import time { Date }
import ./instant { Instant, nanos_per_second }
import ./stamp_meaning { clock_in, number_in, offset_in, time_in, written_in }

pub type Form = bare_date | without_zone | with_zone

// If it was written with a zone, `moment` is in UTC.
pub data Stamp { moment: Instant, form: Form }

pub Stamp is Shown {
  fn text(self) -> Text {
    if @form is :bare_date { return "{@moment.date()}" }
    "{@moment.to_exact_text()}{if @form is :with_zone { " UTC" } else { "" }}"
  }
}

pub Stamp is FromText {
  misfit = "must be a date such as 2020-01-31, or a time such as 2020-01-31T14:30:00"

  fn read(text: Str) -> Stamp? { Stamp.parse(text) }
}

const date_size = 10
const max_decimals = 9
const zone_starts = ascii_set(" ZU+-")

// Returns none for any other form, and for a time that's outside the years 0 to 9999 in UTC.
pub fn Stamp.parse(text: [u8]) -> Stamp? {
  claim (result is not none) == (written_in(text) is some(written) and written.is_in_calendar())
  claim if result is some(stamp) { written_in(text) is some(written) and written.means(stamp) }

  date = try Date.parse(text.first_items(date_size))
  (nanos, form) = try parse_time(text[date_size..])
  Stamp { moment: try Instant(date).plus_nanos(nanos), form }
}

// Whether it's written on 9999-12-31, whatever day its zone makes of that.
pub fn is_on_last_date(text: [u8]) -> Bool {
  claim result == (text.first_items(10) == "9999-12-31" and time_in(text[10..]) is not none)

  text.strip_prefix("9999-12-31") is some(rest) and parse_time(rest) is not none
}

// Reads all that follows the date, as the nanoseconds after its midnight. A zone can move those to
// another day.
fn parse_time(text: [u8]) -> (Int, Form)? {
  claim result == time_in(text)

  if text.is_empty() { return (0, :bare_date) }
  if text[0] is not ' ' | 'T' { return none }

  time = text[1..]
  zone_at = time.find_in(zone_starts) else return (try parse_clock(time), :without_zone)
  zone = if time[zone_at] == ' ' { time[zone_at + 1..] } else { time[zone_at..] }
  (clock, offset) = (try parse_clock(time[..zone_at]), try parse_offset(zone))
  (clock - offset, :with_zone)
}

// Reads HH:MM, or HH:MM:SS with any decimals, as nanoseconds.
fn parse_clock(text: [u8]) -> Int? {
  claim result == clock_in(text)

  if text.get(2) != ':' { return none }
  (hour, minute) = (try parse_number(text, 0, 23), try parse_number(text, 3, 59))
  if text.size == 5 { return nanos_of(hour, minute, 0) }

  if text[5] != ':' { return none }
  whole = nanos_of(hour, minute, try parse_number(text, 6, 59))
  if text.size == 8 { return whole }

  decimals = text[9..]
  if text[8] != '.' or decimals.size > max_decimals { return none }
  fraction = try decimals.parse_digits(10)
  whole + fraction * 10.pow(max_decimals - decimals.size)
}

// Returns how many nanoseconds a zone is ahead of UTC.
fn parse_offset(text: [u8]) -> Int? {
  claim result == offset_in(text)

  if text == "Z" or text == "UTC" { return 0 }

  hours = try parse_number(text, 1, 23)
  minutes = match text.size {
    3 => 0
    5 => try parse_number(text, 3, 59)
    6 if text[3] == ':' => try parse_number(text, 4, 59)
    else => return none
  }

  match text[0] {
    '+' => nanos_of(hours, minutes, 0)
    '-' => -nanos_of(hours, minutes, 0)
    else => none
  }
}

// Reads the two digits at `at`.
fn parse_number(text: [u8], at: Size, largest: Int) -> Int? {
  claim result == number_in(text, at, largest)

  if at + 2 > text.size or not text[at].is_digit() or not text[at + 1].is_digit() { return none }
  number = 10 * Int(text[at] - '0') + Int(text[at + 1] - '0')
  if number <= largest { number } else { none }
}

fn nanos_of(hours: Int, minutes: Int, seconds: Int) -> Int {
  ((hours * 60 + minutes) * 60 + seconds) * nanos_per_second
}
