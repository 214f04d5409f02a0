// Helpers that the other tests share.
import idmap { Id }
import time { Date }
import ./dimension { Dimension, Member }
import ./instant { Instant }
import ./interval { Interval }
import ./stamp { Stamp }
import ./timing { Timing }
import ./version { Version }

// Returns the midnight that begins a day.
pub fn day(text: Str) -> Instant { Instant(Date.parse(text) else panic("{text} isn't a date")) }

pub fn at(text: Str) -> Instant { Stamp.parse(text)?.moment else panic("{text} isn't a time") }

pub const dates = Timing {}
pub const times = Timing { grain: :second }

// An empty `end` means that there's none.
pub fn between(start: Str, end: Str) -> Interval {
  Interval { start: at(start), end: if end.is_empty() { none } else { at(end) } }
}

// Each row has a key, a member, a name, a start and an end. The first is row 2, as in a file.
pub fn versions(rows: [(Str, Str, Str, Str, Str)]) -> List<Version> {
  List.filled_by(rows.size, position => {
    (key, member, name, start, end) = rows[position]
    Version { row: position + 2, key, member, name, valid: between(start, end) }
  })
}

// Returns so many versions, whose keys are k0, k1 and so on. `row_at` gives each its member, its
// name and its interval.
pub fn numbered(count: Size, row_at: fn(Size) -> (Text, Text, Interval)) -> List<Version> {
  List.filled_by(count, position => {
    (member, name, valid) = row_at(position)
    Version { row: position + 2, key: "k{position}", member, name, valid }
  })
}

pub fn dimension_of(rows: [(Str, Str, Str, Str, Str)]) -> Dimension {
  Dimension.of(versions(rows)) catch overlap { panic("{overlap.text(times)}") }
}

// Out of order, and with a gap in C1's history during 2019.
pub fn customers() -> Dimension {
  dimension_of([
    ("103", "C1", "Zenith Group", "2020-01-01", ""),
    ("101", "C1", "Acme Tools", "2010-01-01", "2015-07-01"),
    ("201", "C2", "Blue Harbor", "2012-03-01", "2018-01-01"),
    ("102", "C1", "Acme Industries", "2015-07-01", "2019-01-01"),
    ("202", "C2", "Blue Harbor", "2018-01-01", ""),
    ("301", "C3", "Café Müller", "2016-01-01", "2021-01-01"),
  ])
}

pub fn member_of(dimension: Dimension, natural_key: Str) -> Id<Member> {
  dimension.members.find(natural_key) else panic("there's no member {natural_key}")
}

// A generated row. There are few members, names and days, so that rows often meet.
pub data Sketch { member: Few, name: Few, start: Offset, days: Few? }
pub type Few = Int where 0 <= it <= 3
pub type Offset = Int where 0 <= it <= 11

pub const names = ["Acme", "Acme Corp", "Cameo", "Zenith"]

// Every character that counts as a space, including those with no width.
pub const spaces: List<Char> = List
  .filled_by(0x1_0000, code => code)
  .filter_map(code => Char.of(u32(code)))
  .filter(char => "{char}".is_blank())

// The invisible marks, as README.md lists them.
pub const marks: List<Char> = "\u{ad}\u{61c}\u{200e}\u{200f}\u{202a}\u{202b}\u{202c}\u{202d}\u{202e}\u{2066}\u{2067}\u{2068}\u{2069}".char_list()

// What's ignored around a cell or an id.
pub const padding: List<Char> = spaces + marks

// Each character that counts as a plain one, and that plain one, as README.md lists them.
pub const lookalikes: List<(Char, Char)> = "‘’ʼ".char_list().map(char => (char, '\''))
  + "“”".char_list().map(char => (char, '"'))
  + "\u{2010}\u{2011}\u{2012}\u{2013}\u{2014}\u{2015}\u{2212}".char_list().map(char => (char, '-'))
  + List.filled_by(94, at => (nth_char(0xff01 + at), nth_char(Int('!') + at)))

fn nth_char(code: Int) -> Char { Char.of(u32(code)) else panic("{code} isn't a character") }

pub fn plain_form(text: Str) -> Text {
  text.char_list()
    .map(char => "{lookalikes.first_where(pair => pair.0 == char)?.1 else char}")
    .join("")
}

pub fn nth_day(offset: Int) -> Instant {
  Instant(day("2020-02-24").date().plus_days(offset) else panic("an offset is small"))
}

pub fn sketched(sketches: [Sketch]) -> List<Version> {
  numbered(sketches.size, at => {
    Sketch { member, name, start, days } = sketches[at]
    valid = Interval { start: nth_day(start), end: days.map(count => nth_day(start + count)) }
    ("M{member}", names[name], valid)
  })
}

// Says whether a sketch is valid on a day, without using the program's dates or intervals.
pub fn Sketch.covers(self, offset: Int) -> Bool {
  @start <= offset and (@days is not some(count) or offset < @start + count)
}

pub fn Sketch.clashes_with(self, other: Sketch) -> Bool {
  first_shared = max(@start, other.start)
  @member == other.member and @covers(first_shared) and other.covers(first_shared)
}

// Leaves out each sketch that would overlap an earlier one.
pub fn without_clashes(sketches: [Sketch]) -> List<Sketch> {
  var kept = List<Sketch>()
  for sketch in sketches {
    if not kept.any(other => sketch.clashes_with(other)) { kept.push(sketch) }
  }

  kept
}
