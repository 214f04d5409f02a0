import ./instant { nanos_per_day }
import ./samples { day }

fn at(date: Str, seconds: Int, nanos: Int = 0) -> Instant {
  Instant(day(date).date(), seconds * nanos_per_second + nanos)
}

test "a bare date is the midnight that begins its day" {
  expect Stamp.parse("2016-03-01") == Stamp { moment: day("2016-03-01"), form: :bare_date }
}

test "a time follows a space or T, and may have seconds and up to nine decimals" {
  (clock, seconds, nanos) = each(
    ("00:00", 0, 0),
    ("14:30", 52_200, 0),
    ("14:30:07", 52_207, 0),
    ("14:30:07.5", 52_207, 500_000_000),
    ("14:30:07.050", 52_207, 50_000_000),
    ("23:59:59.999999999", 86_399, 999_999_999),
  )
  expect Stamp.parse("2016-03-01{each(" ", "T")}{clock}")
    == Stamp { moment: at("2016-03-01", seconds, nanos), form: :without_zone }
}

test "a time with a zone is converted to UTC" {
  (zone, date, minutes) = each(
    ("Z", "2016-03-01", 90),
    ("UTC", "2016-03-01", 90),
    ("-00:00", "2016-03-01", 90),
    ("+02", "2016-02-29", 1410),
    ("+0545", "2016-02-29", 1185),
    ("-03:30", "2016-03-01", 300),
    ("-23:59", "2016-03-02", 89),
  )
  expect Stamp.parse("2016-03-01 01:30{each("", ":00", ":00.0")}{each("", " ")}{zone}")
    == Stamp { moment: at(date, minutes * 60), form: :with_zone }
}

test "any other form is refused" {
  for rest in [" ", "T", "Z", " UTC", "+02", "t10:00", "  10:00", "_10:00", "10:00"] {
    expect Stamp.parse("2016-03-01{rest}") is none
  }

  for clock in [
    "10", "1000", "9:00", "10:0", "10.00", "10:00:", "10:00:0", "10:00.00", "10:00:000", "24:00",
    "10:60", "23:59:60", "+1:00", "10:00:00.", "10:00:00,5", "10:00:00.1234567890", "10:00:00.1e3",
    "10:00:00.1_0", "10:00:00.-1", "１0:00",
  ] {
    expect Stamp.parse("2016-03-01 {clock}") is none and Stamp.parse("2016-03-01 {clock}Z") is none
  }

  for zone in [
    " ", "z", "utc", "GMT", " PM", "  Z", "Z ", "ZZ", "UTC+02", "+", "+2", "+020", "+02:", "+02:0",
    "+02.00", "+02:00:00", "+ 02", "+-2", " 02", "Z02", "+24", "+02:60", "−02",
  ] {
    expect Stamp.parse("2016-03-01 10:00{zone}") is none
  }

  expect Stamp.parse(each("", "2016-03", "2015-02-29 10:00", "2016-3-1 10:00", "10:00")) is none
}

test "a zone can't move a time off either end of the calendar" {
  expect Stamp.parse(each("0000-01-01 01:59+02", "9999-12-31 22:00-02")) is none
  expect Stamp.parse("0000-01-01 02:00+02")?.moment == day("0000-01-01")
  expect Stamp.parse("9999-12-31 21:59-02")?.moment == at("9999-12-31", 86_340)
}

type Places = Int where 0 <= it <= 9
type OffsetMinutes = Int where -1439 <= it <= 1439

test "a time in RFC 3339's form is read as std reads it" (
  date: Date,
  clock: time.TimeOfDay,
  places: Places,
  digits: u32,
  offset: OffsetMinutes,
) {
  whole = [Int(clock.hour), clock.minute, clock.second].map(part => part.zero_pad(2)).join(":")
  fraction = if places == 0 { "" } else { ".{digits.zero_pad(9).last_bytes(places)}" }
  zone = "{(offset.abs() / 60).zero_pad(2)}:{(offset.abs() % 60).zero_pad(2)}"
  text = "{date}T{whole}{fraction}{if offset < 0 { "-" } else { "+" }}{zone}"
  (seconds, nanos) = time.Timestamp.parse(text).to_parts() catch _ {
    expect Stamp.parse(text) is none
    return
  }

  moment = Stamp.parse(text)?.moment else panic("std reads it")
  expect moment.day == seconds.floor_div(86_400)
  expect moment.nanos == seconds.floor_mod(86_400) * nanos_per_second + nanos
}

test "no bytes in or after a time cause a panic" (cut: u8, bytes: List<u8>) {
  _ = Stamp.parse(concat(["2016-03-01 14:30:00.25 +02:00".first_bytes(cut % 30), bytes]))
}
