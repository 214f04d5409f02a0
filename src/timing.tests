import ./samples { at, day }
import ./stamp { Stamp }

test "a moment is written with its seconds, any fraction, and UTC if the file has zones" {
  (written, shown) = each(
    ("2016-03-01", "2016-03-01 00:00:00"),
    ("2016-03-01T14:30", "2016-03-01 14:30:00"),
    ("2016-03-01 14:30:10.000", "2016-03-01 14:30:10"),
    ("2016-03-01 14:30:00.250", "2016-03-01 14:30:00.25"),
    ("0001-01-01 01:02:03.000000001", "0001-01-01 01:02:03.000000001"),
  )
  expect Timing { grain: :second }.text_of(at(written)) == shown
  expect Timing { grain: :second, has_zones: true }.text_of(at(written)) == "{shown} UTC"
}

test "if the grain is a day it's only a date, even if the file has zones" {
  expect Timing { has_zones: each(false, true) }.text_of(day("2016-03-01")) == "2016-03-01"
}

test "a moment that's shown reads back the same" (moment: Instant, has_zones: Bool) {
  expect Stamp.parse(Timing { grain: :second, has_zones }.text_of(moment))
    == Stamp { moment, form: if has_zones { :with_zone } else { :without_zone } }
}
