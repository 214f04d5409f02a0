// Compares what's refused, and the answer line, with a model of loading a timed file.
import zone
import ./dimension { Dimension }
import ./history_file { History, Layout }
import ./samples
import ./screens { FakeClipboard, Screen, answer_rows }
import ./stamp { Stamp }
import ./timing { Timing }
import ./view { Clipboard }

with Clipboard = FakeClipboard {}

// A generated start or end. It's a few ticks from a noon or a midnight, so that rows often meet.
data Point { half_days: HalfDays, ticks: Ticks, is_bare: Bool, offset_hours: Ticks }
type HalfDays = Int where 0 <= it <= 5
type Ticks = Int where -2 <= it <= 2
type Periods = List<(Point, Point?)> where it.size <= 6

const one_second = 1_000_000_000
const one_day = 86_400 * one_second

// One member's file, and what README.md says that it means. Its moments are nanoseconds since
// 1970, and it uses none of the program's code.
data TimedFile { periods: List<(Point, Point?)>, tick: Int, has_zones: Bool, is_inclusive: Bool }

// With a tick of a day there are only midnights.
fn TimedFile.nanos(self, point: Point) -> Int {
  if @tick == one_day { return point.half_days * one_day }
  point.half_days * one_day / 2 + point.ticks * @tick
}

fn TimedFile.is_bare(self, point: Point) -> Bool {
  point.is_bare and not @has_zones and @nanos(point) % one_day == 0
}

fn written_as(pattern: Str, nanos: Int) -> Text {
  zone.format(pattern, Moment.from_seconds(nanos.floor_div(one_second)))
}

fn in_full(nanos: Int) -> Text {
  "{written_as("%F %T", nanos)}.{nanos.floor_mod(one_second).zero_pad(9)}"
}

fn TimedFile.cell(self, point: Point) -> Text {
  if @is_bare(point) { return written_as("%F", @nanos(point)) }
  if not @has_zones { return in_full(@nanos(point)) }

  hours = point.offset_hours
  "{in_full(@nanos(point) + hours * 3600 * one_second)}{if hours < 0 { "-" } else { "+" }}0{hours.abs()}"
}

fn TimedFile.text(self) -> Text {
  var text = "surrogate_key,member_id,name,valid_from,valid_to\n"
  for at, (start, end) in @periods {
    text.add("k{at},M,Acme,{@cell(start)},{end.map(point => @cell(point)) else ""}\n")
  }

  text
}

fn TimedFile.grain(self) -> Int {
  points = @periods.map(period => period.0) + @periods.filter_map(period => period.1)
  units = [one_day] + List.filled_by(10, places => 10.pow(9 - places))
  units.first_where(unit => points.all(point => @nanos(point) % unit == 0))
    else panic("1 is a unit")
}

// Returns each row's start, and its first moment that's no longer valid.
fn TimedFile.spans(self) -> List<(Int, Int)> {
  @periods.map(((start, end)) => {
    last = end else return (@nanos(start), Int.max_value())
    extra = if not @is_inclusive { 0 } else if @is_bare(last) { one_day } else { @grain() }
    (@nanos(start), @nanos(last) + extra)
  })
}

fn meet(a: (Int, Int), b: (Int, Int)) -> Bool { max(a.0, b.0) < min(a.1, b.1) }

fn TimedFile.has_fault(self) -> Bool {
  spans = @spans()
  spans.any(span => span.1 < span.0 or spans.count(other => meet(span, other)) > 1)
}

fn TimedFile.answer_rows(self, nanos: Int) -> List<Text> {
  shown = if @grain() == one_day {
    written_as("%F", nanos)
  } else {
    in_full(nanos).without_trailing_zeros() + if @has_zones { " UTC" } else { "" }
  }

  midnight = nanos.floor_div(one_day) * one_day
  covering = @spans().find_where(span => span.0 <= nanos < span.1)
  answer = if covering is some(at) {
    "Key for M on {shown}: k{at}"
  } else {
    "No version of M covers {shown}."
  }

  match @spans().count(span => meet(span, (midnight, midnight + one_day)))
      - Int(covering is not none) {
    0 => [answer]
    1 => [answer, "M has 1 key at another time on this day."]
    others => [answer, "M has {others} keys at other times on this day."]
  }
}

fn TimedFile.load(self) -> (Dimension, Timing)? {
  History { versions: rows, timing } = history_file.parse(@text(), Layout {
    has_inclusive_end: @is_inclusive,
  }) catch _ {
    return none
  }

  (Dimension.of(rows) catch _ { return none }, timing)
}

test "a timed file is refused or answers as its rows say, at each end and a nanosecond before" (
  drawn: Periods,
  tick: samples.Few,
  has_zones: Bool,
  is_inclusive: Bool,
) {
  ticks = [1, 10_000_000, one_second, one_day]
  var file = TimedFile { periods: [], tick: ticks[tick], has_zones, is_inclusive }
  for period in drawn {
    longer = TimedFile { ..file, periods: file.periods + [period] }
    expect (longer.load() is none) == longer.has_fault()
    if not longer.has_fault() { file = longer }
  }

  (dimension, timing) = file.load() else panic("it has no fault")
  for (start, end) in file.spans() {
    for nanos in [start - 1, start, min(end, 9 * one_day) - 1, min(end, 9 * one_day)] {
      asked = Stamp.parse(in_full(nanos)) else panic("it's well formed")
      moment = timing.moment_for(asked) else panic("it has no zone")
      var screen = Screen.new(dimension, (80, 12), timing, moment: moment)
      expect answer_rows(screen.press("")) == file.answer_rows(nanos)
    }
  }
}
