import time { Date }
import zone
import ./dimension { Dimension }
import ./samples {
  Sketch, customers, dates, dimension_of, times, nth_day, sketched, without_clashes,
}
import ./history_file { History, Layout }
import ./interval
import ./workload
import ./screens { FakeClipboard, Screen, answer_rows, picked_out, rows_of }
import ./stamp
import /test/key_codes {
  backspace, click_third_hit_row, ctrl_a, ctrl_j, ctrl_n, ctrl_page_down, ctrl_u, ctrl_y, down,
  end_of_line, enter, escape, left, page_down, page_up, pasted, right, shift_down, tab, up,
  wheel_down_on_hits,
}

with Clipboard = FakeClipboard {}

fn frame_after(keys: Str) -> tui.Frame {
  var screen = Screen.new(customers())
  screen.press(keys)
}

fn selection_after(keys: Str) -> Text { ui.highlighted_text(frame_after(keys)) }

test "it starts with every member listed" {
  expect rows_of(frame_after(""))[..5] == [
    "Name type a current or an old name, or an id 3 of 3 members",
    "Date ← 2024-06-01 → by [day] month year version",
    "Blue Harbor C2",
    "Café Müller C3",
    "Zenith Group C1",
  ]
}

test "a hit has the current name, with the matched old name beneath" {
  expect rows_of(frame_after("tools"))[..4] == [
    "Name tools 1 of 3 members",
    "Date ← 2024-06-01 → by [day] month year version",
    "Zenith Group C1",
    "was Acme Tools, 2010-01-01 to 2015-06-30",
  ]
}

test "the letters that matched are picked out" { expect picked_out(frame_after("mul")) == ["Mül"] }

test "they're picked out in a name with ß too" {
  var screen = Screen.new(dimension_of([("1", "A", "GROẞE Straße 5", "2010-01-01", "")]))
  expect picked_out(screen.press("asse 5")) == ["aße", "5"]
}

test "they're picked out after a character that counts as a plain one, as it's written" {
  name = each("", "ẞ ") + "Ｏ’Ⱥb – 5"
  var screen = Screen.new(dimension_of([("1", "A", name, "2010-01-01", "")]))
  expect picked_out(screen.press("o'ⱥ 5")) == ["Ｏ’Ⱥ", "5"]
}

test "an id that's typed is picked out, whether or not its hit is selected, and no other id is" {
  var screen = Screen.new(dimension_of([
    ("1", "C1", "Zenith", "2010-01-01", ""),
    ("2", "C10", "Depot c1", "2010-01-01", ""),
  ]))
  expect picked_out(screen.press("C")) == ["c"]
  expect picked_out(screen.press("1 ")) == ["C1", "c1"]
  expect picked_out(screen.press(down)) == ["C1", "c1"]
}

test "a hit by its id still shows the names that match" {
  var screen = Screen.new(dimension_of([
    ("1", "12", "Dock 12", "2010-01-01", "2015-01-01"),
    ("2", "12", "Pier 1 Gate 2", "2015-01-01", ""),
  ]))
  frame = screen.press("12")
  expect rows_of(frame)[2..4] == ["Pier 1 Gate 2 12", "was Dock 12, 2010-01-01 to 2014-12-31"]
  expect picked_out(frame) == ["1", "2", "12", "12"]
}

test "a long id is found when it's pasted, and picked out as far as it's shown" {
  id = "0123456789abcdef".repeat(4)
  var screen = Screen.new(dimension_of([("1", id, "Acme", "2010-01-01", "")]))
  expect picked_out(screen.press(pasted("{id}\r\n"))) == ["{id.first_bytes(23)}…"]
}

test "it says so if nothing matches, and recovers" {
  expect rows_of(frame_after("zenq")).has("No member has had a name like that, or has that id.")
  expect selection_after("zenq{down}{backspace}").contains("Zenith Group")
}

test "Up and Down move the selection, and typing puts it back on the best hit" {
  expect selection_after("{down}{down}{down}{up}").contains("Café Müller")
  expect selection_after("{down}{down}r") == selection_after("r")
  expect selection_after("r{down}") != selection_after("r")
}

test "a planned name, a blank name and a name with control characters are all shown safely" {
  var screen = Screen.new(dimension_of([
    ("1", "A", "", "2010-01-01", "2030-01-01"),
    ("2", "A", "Birch\x1b[2J\nLtd", "2030-01-01", ""),
  ]))
  expect rows_of(screen.press("birch"))[2..4]
    == ["(no name) A", "will be Birch?[2J?Ltd, from 2030-01-01"]
}

fn answer_after(keys: Str) -> Text {
  rows = rows_of(frame_after(keys))
  rows[rows.size - 2]
}

test "Left and Right move the date, by the step that Tab chooses" {
  expect answer_after("acme") == "Key for C1 on 2024-06-01: 103"
  expect answer_after("acme{left}") == "Key for C1 on 2024-05-31: 103"
  expect answer_after("acme{tab}{right}") == "Key for C1 on 2024-07-01: 103"
  expect answer_after("acme{tab.repeat(2)}{left.repeat(6)}") == "Key for C1 on 2018-06-01: 102"
  expect answer_after("acme{tab.repeat(3)}{left.repeat(9)}") == "Key for C1 on 2010-01-01: 101"
  expect answer_after("acme{tab.repeat(3)}{left.repeat(3)}{tab}{left}")
    == "Key for C1 on 2015-06-30: 101"
}

test "the date stays as it is for another search or another member" {
  expect answer_after("{tab.repeat(2)}{left.repeat(7)}") == "Key for C2 on 2017-06-01: 201"
  expect answer_after("{tab.repeat(2)}{left.repeat(7)}{down}") == "Key for C3 on 2017-06-01: 301"
  expect answer_after("{tab.repeat(2)}{left.repeat(7)}zen") == "Key for C1 on 2017-06-01: 102"
}

test "it says so if no version covers the date" {
  expect answer_after("acme{tab.repeat(2)}{left.repeat(5)}")
    == "No version of C1 covers 2019-06-01."
  expect answer_after("cafe") == "No version of C3 covers 2024-06-01."
  expect answer_after("qqq{tab.repeat(3)}{left}") == "No member is selected."
}

test "a key that's longer than the screen is wide is shown whole" {
  key = "0123456789abcdef".repeat(4)
  var screen = Screen.new(dimension_of([(key, "A", "Acme", "2010-01-01", "")]), (40, 12))
  expect rows_of(screen.press("")).join("").contains(key)
}

test "Enter does nothing but complain if there's no key" {
  var screen = Screen.new(customers())
  expect rows_of(screen.press("{each("cafe", "qqq")}{enter}")).last() == "There's no key to return."
  expect not screen.session.has_quit() and not screen.app.is_accepted
  expect screen.press(left).text().contains("Esc quit")
}

test "that complaint goes once a click has selected a member with a key" {
  var screen = Screen.new(customers())
  expect rows_of(screen.press("{down}{enter}")).last() == "There's no key to return."
  text = screen.press(click_third_hit_row).text()
  expect text.contains("Key for C1") and not text.contains("no key")
}

test "Ctrl-Y copies the key that's shown, once, and the picker stays open" {
  var screen = Screen.new(customers())
  expect rows_of(screen.press("acme{ctrl_y}")).last() == "Copied 103."
  expect rows_of(screen.press("{tab.repeat(2)}{left.repeat(6)}{ctrl_y}")).last() == "Copied 102."
  expect Clipboard.texts == ["103", "102"] and not screen.session.has_quit()
}

test "it copies the key of a member that was found by its id too" {
  expect rows_of(frame_after("C1{ctrl_y}")).last() == "Copied 103." and Clipboard.texts == ["103"]
}

test "the clipboard is left alone if there's no key" {
  expect rows_of(frame_after("{each("cafe", "qqq")}{ctrl_y}")).last() == "There's no key to copy."
  expect Clipboard.put never called
}

test "a copy that failed isn't reported as done" {
  Clipboard.put.answer_next(each(:unavailable, :timed_out))
  expect frame_after(ctrl_y).text().contains("Couldn't copy")
}

test "the history marks the version that covers the date, and none in a gap" {
  expect rows_of(frame_after("acme{tab.repeat(2)}{left.repeat(6)}"))[4..8] == [
    "Versions",
    "2010-01-01 to 2015-06-30 Acme Tools 101",
    "▶ 2015-07-01 to 2018-12-31 Acme Industries 102",
    "from 2020-01-01 Zenith Group 103",
  ]
  expect not frame_after("acme{tab.repeat(2)}{left.repeat(5)}").text().contains("▶")
}

test "a long history scrolls with the date" {
  sketches = List.filled_by(12, start => Sketch { member: 0, name: 0, start, days: 1 })
  var screen = Screen.new(Dimension.of(sketched(sketches)))
  expect rows_of(screen.press("{tab.repeat(3)}{left}")).has("Versions 8 to 12 of 12")
  for at in reverse 0..12 {
    expect rows_of(screen.press(left))
      .has("▶ {nth_day(at).date()} to {nth_day(at).date()} Acme k{at}")
  }

  expect rows_of(screen.press(left)).has("Versions 1 to 5 of 12")
}

test "a small screen keeps the hit and the key, and a tiny one does no harm" {
  var small = Screen.new(customers(), (40, 8))
  var tiny = Screen.new(customers(), (each(0..3), each(0..3)))
  rows = rows_of(small.press("tools"))
  expect rows.has("Zenith Group C1") and rows.has("Key for C1 on 2024-06-01: 103")
  _ = tiny.press("tools{down}{left}")
}

test "a screen of four rows has no room for the answer line, but Enter still accepts the key" {
  var screen = Screen.new(dimension_of([("1", "C1", "Acme", "2010-01-01", "")]), (80, 4))
  expect not screen.press("").text().contains("Key for")
  _ = screen.press(enter)
  expect screen.app.is_accepted and screen.app.picker.answer()?.key == "1"
}

fn timed_screen(
  rows: [(Str, Str, Str, Str, Str)],
  moment: Str,
  timing: Timing = times,
  size: (Int, Int) = (80, 24),
) -> Screen {
  Screen.new(
    dimension_of(rows),
    size,
    timing,
    now: samples.at("2024-06-01 12:00"),
    moment: samples.at(moment),
  )
}

test "a timed file's screen has its times, and they fit in 80 columns" {
  var screen = timed_screen(
    [
      ("1", "C1", "Acme", "2010-01-01 08:00:00.5", "2016-03-01 09:00"),
      ("2", "C1", "Brich", "2016-03-01 09:00", "2016-03-01 09:00"),
      ("3", "C1", "Birch", "2016-03-01 09:00", ""),
    ],
    "2012-03-01 14:30:00.123456789",
    Timing { grain: :tenth, has_zones: true },
  )
  expect rows_of(screen.press("acme"))[1..9] == [
    "Date ← 2012-03-01 14:30:00.123456789 UTC → by [day] month year version",
    "Birch C1",
    "was Acme, 2010-01-01 08:00:00 until 2016-03-01 09:00:00",
    "Versions",
    "▶ 2010-01-01 08:00:00 until 2016-03-01 09:00:00 Acme 1",
    "replaced at once at 2016-03-01 09:00:00 Brich 2",
    "from 2016-03-01 09:00:00 Birch 3",
    "Key for C1 on 2012-03-01 14:30:00.123456789 UTC: 1",
  ]
}

test "a long name or key doesn't push the times off the screen" {
  name = each("Acme International Holdings ", "山田商店").repeat(9)
  var screen = timed_screen(
    [
      ("0123456789abcdef".repeat(2), "C1", name, "2010-01-01 08:00", "2016-03-01 09:00"),
      ("2", "C1", "Birch", "2016-03-01 09:00", ""),
    ],
    "2012-03-01",
  )
  used = "2010-01-01 08:00:00 until 2016-03-01 09:00:00"
  rows = rows_of(screen.press(name.first_chars(2)))
  expect rows[3].starts_with("was {name.first_chars(9)}") and rows[3].ends_with(", {used}")
  expect rows[5].starts_with("▶ {used} {name.first_chars(4)}")
}

test "a name that starts later today isn't current yet" {
  var screen = timed_screen(
    [
      ("1", "C1", "Acme", "2010-01-01", "2024-06-01 12:00"),
      ("2", "C1", "Birch", "2024-06-01 12:00", "2024-06-01 12:00:00.1"),
      ("3", "C1", "Cedar", "2024-06-01 12:00:00.1", ""),
    ],
    "2012-03-01",
  )
  expect rows_of(screen.press("cedar"))[2..4]
    == ["Birch C1", "will be Cedar, from 2024-06-01 12:00:00"]
}

const busy_day = [
  ("1", "C1", "Acme", "2010-01-01 08:00", "2016-03-01 09:00"),
  ("2", "C1", "Brich", "2016-03-01 09:00", "2016-03-01 09:00"),
  ("3", "C1", "Birch", "2016-03-01 09:00", "2016-03-01 14:30"),
  ("4", "C1", "Birch", "2016-03-01 23:59:59.999999999", "2016-03-03"),
  ("5", "C1", "Birch", "2016-03-03", ""),
  ("6", "C2", "Zenith", "2010-01-01", ""),
]

test "other keys on the day are counted, even if no version covers the moment" {
  (moment, rows) = each(
    (
      "2016-03-01",
      ["Key for C1 on 2016-03-01 00:00:00: 1", "C1 has 2 keys at other times on this day."],
    ),
    (
      "2016-03-01 15:00",
      ["No version of C1 covers 2016-03-01 15:00:00.", "C1 has 3 keys at other times on this day."],
    ),
    (
      "2010-01-01",
      ["No version of C1 covers 2010-01-01 00:00:00.", "C1 has 1 key at another time on this day."],
    ),
  )
  var screen = timed_screen(busy_day, moment)
  expect answer_rows(screen.press("")).join("\n") == rows.join("\n")
}

test "a version that starts or ends at midnight has no time on the day beside it" {
  var screen =
    timed_screen(busy_day, each("2009-12-31 12:00", "2016-03-02 12:00", "2016-03-03 12:00"))
  expect answer_rows(screen.press("")).size == 1
}

test "the line follows the selection, and nothing else moves as it comes and goes" {
  var screen = timed_screen(busy_day, "2016-03-01")
  expect screen.press("").text().lines()[21].contains("Key for C1")

  frame = screen.press(down)
  expect frame.text().lines()[21].contains("Key for C2") and answer_rows(frame).size == 1
  expect not screen.press("qqq").text().contains("this day")
}

test "it's shown whole on a small screen, and doesn't affect Ctrl-Y or Enter" {
  var screen = timed_screen(busy_day, "2016-03-01", size: each((80, 6), (30, 9), (80, 24)))
  expect rows_of(screen.press("")).join(" ").contains("C1 has 2 keys at other times on this day.")
  _ = screen.press("{ctrl_y}{enter}")
  expect Clipboard.texts == ["1"] and screen.app.is_accepted
}

table Press           | keys: Str {
  letter_a            | "a"
  letter_p            | "p"
  letter_z            | "z"
  an_id               | "M1"
  erase               | backspace
  next_hit            | down
  previous_hit        | up
  next_page           | page_down
  click_third_hit_row | click_third_hit_row
  wheel_down          | wheel_down_on_hits
  later               | right
  earlier             | left
  tab                 | tab
  enter               | enter
}

type Presses = List<Press> where it.size <= 24
type Sketches = List<Sketch> where it.size <= 40

// What the analyst should have chosen, worked out from the rows without the program's code.
type Model { sketches: List<Sketch>, typed: Text = "", offset: Int = 3, tabs: Int }

fn Model.step(self) -> Str { ["day", "month", "year", "version"][@tabs % 4] }

fn Model.press(edit self, press: Press, member: Int?) {
  match press {
    :letter_a | :letter_p | :letter_z | :an_id => @typed.add(press.keys)
    :erase => _ = @typed.pop()
    :later => @offset = @offset_after(1, member)
    :earlier => @offset = @offset_after(-1, member)
    :tab => @tabs += 1
    :next_hit | :previous_hit | :next_page | :click_third_hit_row | :wheel_down | :enter => {}
  }
}

fn Model.offset_after(self, sign: Int, member: Int?) -> Int {
  match @step() {
    "day" => @offset + sign
    "month" => offset_after_months(@offset, sign)
    "year" => offset_after_months(@offset, 12 * sign)
    else => {
      changes = List.filled_by(16, offset => offset).filter(offset => {
        (offset - @offset) * sign > 0 and @covering(member, offset) != @covering(member, offset - 1)
      })

      changes.min_by(offset => offset * sign) else @offset
    }
  }
}

fn offset_after_months(offset: Int, months: Int) -> Int {
  date = nth_day(offset).date()
  count = date.year * 12 + date.month - 1 + months
  landed = [0, 1, 2, 3].filter_map(back => Date.of(count / 12, count % 12 + 1, date.day - back))[0]
  landed.day_number() - nth_day(0).day
}

// Returns the position of the member's row that covers a day, which is also the number in its key.
fn Model.covering(self, member: Int?, offset: Int) -> Size? {
  @sketches.find_where(sketch => sketch.member == member and sketch.covers(offset))
}

fn Model.members_found(self) -> Set<Int> {
  matching = @sketches.filter(sketch => {
    has_in_order(samples.names[sketch.name], @typed.lower_ascii()) or @typed == "M{sketch.member}"
  })

  Set.of(matching.map(sketch => Int(sketch.member)))
}

fn has_in_order(name: Str, letters: Str) -> Bool {
  var matched_count = 0
  for byte in name.bytes {
    if letters.get(matched_count) == byte.lower_ascii() { matched_count += 1 }
  }

  matched_count == letters.size
}

// Returns the rows that the table may have for a member.
fn Model.table_rows(self, member: Int?) -> List<Text> {
  var rows = List<Text>()
  for at, version in sketched(@sketches) {
    if @sketches[at].member != member { continue }
    mark = if @covering(member, @offset) == at { "▶ " } else { "" }
    rows.push("{mark}{version.valid.text(dates)} {version.name} k{at}")
  }

  rows
}

fn member_in(text: Str) -> Int? {
  [0, 1, 2, 3].first_where(member => text.contains(" M{member}"))
}

// Checks all of a frame against the model, and returns the member that's highlighted.
fn check_frame(frame: tui.Frame, model: Model, has_table: Bool) -> Int? {
  rows = rows_of(frame)
  date = nth_day(model.offset).date()
  expect rows[1].starts_with("Date ← {date} →") and rows[1].contains("[{model.step()}]")

  listed = rows[2..rows.size - 2].filter_map(row => member_in(row))
  expect Set.of(listed) == model.members_found() and Set.of(listed).size == listed.size

  ids = listed.map(number => "M{number}")
  expect picked_out(frame).filter(text => ids.has(text)) == ids.filter(id => id == model.typed)

  member = member_in(ui.highlighted_text(frame))
  covering = model.covering(member, model.offset)
  expect (member is none) == listed.is_empty()
  expect rows[rows.size - 2] == match (member, covering) {
    (none, _) => "No member is selected."
    (some(number), none) => "No version of M{number} covers {date}."
    (some(number), some(at)) => "Key for M{number} on {date}: k{at}"
  }

  table_at = rows.find_where(row => row.starts_with("Versions"))
  expect (table_at is not none) == has_table
  if table_at is some(at) {
    (shown, possible) = (rows[at + 1..rows.size - 2], model.table_rows(member))
    expect shown.all(row => possible.has(row)) and Set.of(shown).size == min(possible.size, 5)
    expect shown.count(row => row.starts_with("▶")) == Int(covering is not none)
  }

  member
}

// Presses Ctrl-Y after each key too. It stops once Enter has accepted a key.
fn check_presses(sketches: [Sketch], presses: [Press], tabs: Int, has_table: Bool) {
  var model = Model { sketches, tabs }, copied = List<Text>()
  size = (72, if has_table { 24 } else { 16 })
  var screen = Screen.new(
    Dimension.of(sketched(sketches)),
    size,
    now: nth_day(6),
    moment: nth_day(model.offset),
  )

  var member = check_frame(screen.press(tab.repeat(tabs)), model, has_table)
  for press in presses {
    model.press(press, member)
    frame = screen.press(press.keys + ctrl_y)
    member = check_frame(frame, model, has_table)
    key = model.covering(member, model.offset).map(at => "k{at}")

    is_accepted = press is :enter and key is not none
    expect screen.app.is_accepted == is_accepted and screen.session.has_quit() == is_accepted
    if is_accepted {
      expect screen.app.picker.answer()?.key == key
      break
    }

    if key is some(text) { copied.push(text) }
  }

  expect Clipboard.texts == copied
}

test "after any keys, the screen, the clipboard and Enter agree with the rows" (
  drawn: Sketches,
  presses: Presses,
  tabs: samples.Few,
  has_table: Bool,
) {
  check_presses(without_clashes(drawn), presses, tabs, has_table)
}

// Random rows seldom give one member more versions than the table has room for.
test "the same holds for a member with a long history" (
  drawn: Sketches,
  presses: Presses,
  tabs: samples.Few,
) {
  sketches = drawn.map(sketch => Sketch { ..sketch, member: 0 })
  check_presses(without_clashes(sketches), presses, tabs, has_table: true)
}

test "no key or use of the mouse leaves a message about another answer" {
  var screen = Screen.new(customers())
  before = rows_of(screen.press(each("", down, "a") + ctrl_y))
  after = rows_of(screen.press(each(Press.all).keys))
  if after[after.size - 2] != before[before.size - 2] {
    expect after[after.size - 1].ends_with("Esc quit")
  }
}

// The versions with no days start later than the one that covers the date.
test "the mark stays in view past a run of versions with no days" {
  replaced = List.filled_by(8, at => Sketch { member: 0, name: 1, start: at + 1, days: 0 })
  sketches = replaced + [Sketch { member: 0, name: 0, start: 0, days: none }]
  check_presses(sketches, List.filled(8, Press.later), tabs: 0, has_table: true)
}

test "the table needs a screen of 18 rows" {
  rows = each(17, 18)
  var screen = Screen.new(customers(), (80, rows))
  expect screen.press("").text().contains("▶") == (rows == 18)
}

// Up to 30 members, some with an old name. The matcher is slow on "Caméo", and fast on "Cameo".
type Crowd = List<(samples.Few, samples.Few?)> where it.size <= 30

fn crowd_screen(crowd: Crowd, is_ascii: Bool, rows: Int, slice_work: Int) -> Screen {
  names = ["Acme", "Acme Corp", if is_ascii { "Cameo" } else { "Caméo" }, "Zap"]
  var history = List<Version>()
  for member, (name, old_name) in crowd {
    start = nth_day(member % 5)
    version = Version {
      row: 2 * member + 2,
      key: "k{member}",
      member: "M{member}",
      name: names[name],
      valid: interval.Interval { start, end: none },
    }

    history.push(version)
    if old_name is some(earlier) {
      valid = interval.Interval { start: nth_day(-9), end: start }
      history.push(Version { ..version, key: "old{member}", name: names[earlier], valid })
    }
  }

  Screen.new(
    Dimension.of(history),
    (72, rows),
    now: nth_day(6),
    moment: nth_day(3),
    slice_work: slice_work,
  )
}

test "a slow search shows no hit or key until it's done, and Esc doesn't wait for it" {
  var screen = crowd_screen([(0, none), (2, none), (3, none)], each(true, false), 12, slice_work: 1)
  expect rows_of(screen.press("z"))[..4] == [
    "Name z … of 3 members",
    "Date ← 2020-02-27 → by [day] month year version",
    "Searching…",
    "No member is selected.",
  ]
  expect rows_of(screen.wait_for_hits())[2..4] == ["Zap M2", "Key for M2 on 2020-02-27: k2"]

  _ = screen.press("a{tab}{left}{escape}")
  expect screen.session.has_quit() and screen.app.picker.is_searching()
}

const field_keys: List<Text> = [ctrl_u, ctrl_a, pasted("ac"), end_of_line, ctrl_n, ctrl_j]

const list_keys: List<Text> = [up, down, page_down, page_up, shift_down, ctrl_page_down]

const hasty_keys: List<Text> = [
  "a",
  "c",
  "e",
  "M1",
  backspace,
  left,
  right,
  tab,
  tab.repeat(3),
  ctrl_y,
  enter,
]
  + field_keys
  + list_keys

// Sends each key, and gives the search so many slices before the next. Returns what was copied, the
// last screen, and the key that Enter then accepted.
fn outcome(take screen: Screen, presses: [(Str, Int)]) -> (List<Text>, List<Text>, Text?) {
  copied_before = Clipboard.texts.size
  _ = screen.press("")
  for (keys, slices) in presses {
    screen.session.send_keys(keys)
    for _ in 0..slices { _ = screen.wait() }
  }

  // The list guesses its scroll bar's length from all that it has drawn, even for other searches.
  shown = screen.press(enter).text().lines().map(line => copy line.trim_suffix("┃").trim_end())
  accepted = if screen.app.is_accepted { screen.app.picker.answer()?.key } else { none }
  (copy Clipboard.texts[copied_before..], shown, accepted)
}

type Haste = List<(u8, samples.Few)> where it.size <= 12

test "however fast keys come, they do what they would if each search were over at once" (
  crowd: Crowd,
  is_ascii: Bool,
  rows: samples.Offset,
  haste: Haste,
) {
  presses = haste.map(((choice, slices)) => (hasty_keys[choice % hasty_keys.size][..], Int(slices)))
  hasty = crowd_screen(crowd, is_ascii, 2 * rows + 2, slice_work: 400)
  patient = crowd_screen(crowd, is_ascii, 2 * rows + 2, workload.usual_slice_work)
  expect outcome(hasty, presses) == outcome(patient, presses)
}

fn check_burst(keys: Str, member_count: Int, rows: Int) {
  few: Crowd = [(0, 1), (3, none), (1, none)]
  crowd: Crowd = List.filled_by(member_count, at => few[at % 3])
  expect outcome(crowd_screen(crowd, true, rows, slice_work: 1), [(keys, 0)])
    == outcome(crowd_screen(crowd, true, rows, workload.usual_slice_work), [(keys, 0)])
}

test "so does each key that comes straight after a letter, whatever the step" {
  check_burst("{tab.repeat(each(0, 3))}{each("a", "q")}{each(hasty_keys)}", each(1, 30), rows: 24)
}

test "and so does Page Down, on a screen of any height" {
  check_burst("a{page_down.repeat(each(1, 2))}", each(2, 7, 30), rows: each(0..26))
}

// A generated start or end. It's a few ticks from a noon or a midnight, so that rows often meet.
data Point { half_days: HalfDays, ticks: Ticks, is_bare: Bool, offset_hours: Ticks }
type HalfDays = Int where 0 <= it <= 5
type Ticks = Int where -2 <= it <= 2
type Periods = List<(Point, Point?)> where it.size <= 6

const one_second = 1_000_000_000
const one_day = 86_400 * one_second

// One member's file, and what the ticket says that it means. Its moments are nanoseconds since
// 1970, and it uses none of the program's code.
data TimedFile { periods: List<(Point, Point?)>, tick: Int, has_zones: Bool, is_inclusive: Bool }

// With a tick of a day there are only midnights.
fn TimedFile.nanos(self, point: Point) -> Int {
  if @tick == one_day { return point.half_days * one_day }
  point.half_days * one_day / 2 + point.ticks * @tick
}

fn TimedFile.is_bare(self, point: Point) -> Bool {
  point.is_bare and not @has_zones and @nanos(point) % one_day == 0
}

fn written_as(pattern: Str, nanos: Int) -> Text {
  zone.format(pattern, Moment.from_seconds(nanos.floor_div(one_second)))
}

fn in_full(nanos: Int) -> Text {
  "{written_as("%F %T", nanos)}.{nanos.floor_mod(one_second).zero_pad(9)}"
}

fn TimedFile.cell(self, point: Point) -> Text {
  if @is_bare(point) { return written_as("%F", @nanos(point)) }
  if not @has_zones { return in_full(@nanos(point)) }

  hours = point.offset_hours
  "{in_full(@nanos(point) + hours * 3600 * one_second)}{if hours < 0 { "-" } else { "+" }}0{hours.abs()}"
}

fn TimedFile.text(self) -> Text {
  var text = "surrogate_key,member_id,name,valid_from,valid_to\n"
  for at, (start, end) in @periods {
    text.add("k{at},M,Acme,{@cell(start)},{end.map(point => @cell(point)) else ""}\n")
  }

  text
}

fn TimedFile.grain(self) -> Int {
  points = @periods.map(period => period.0) + @periods.filter_map(period => period.1)
  units = [one_day] + List.filled_by(10, places => 10.pow(9 - places))
  units.first_where(unit => points.all(point => @nanos(point) % unit == 0))
    else panic("1 is a unit")
}

// Returns each row's start, and its first moment that's no longer valid.
fn TimedFile.spans(self) -> List<(Int, Int)> {
  @periods.map(((start, end)) => {
    last = end else return (@nanos(start), Int.max_value())
    extra = if not @is_inclusive { 0 } else if @is_bare(last) { one_day } else { @grain() }
    (@nanos(start), @nanos(last) + extra)
  })
}

fn meet(a: (Int, Int), b: (Int, Int)) -> Bool { max(a.0, b.0) < min(a.1, b.1) }

fn TimedFile.has_fault(self) -> Bool {
  spans = @spans()
  spans.any(span => span.1 < span.0 or spans.count(other => meet(span, other)) > 1)
}

fn TimedFile.answer_rows(self, nanos: Int) -> List<Text> {
  shown = if @grain() == one_day {
    written_as("%F", nanos)
  } else {
    in_full(nanos).without_trailing_zeros() + if @has_zones { " UTC" } else { "" }
  }

  midnight = nanos.floor_div(one_day) * one_day
  covering = @spans().find_where(span => span.0 <= nanos < span.1)
  answer = if covering is some(at) {
    "Key for M on {shown}: k{at}"
  } else {
    "No version of M covers {shown}."
  }

  match @spans().count(span => meet(span, (midnight, midnight + one_day)))
      - Int(covering is not none) {
    0 => [answer]
    1 => [answer, "M has 1 key at another time on this day."]
    others => [answer, "M has {others} keys at other times on this day."]
  }
}

fn TimedFile.load(self) -> (Dimension, Timing)? {
  History { versions: rows, timing } = history_file.parse(@text(), Layout {
    has_inclusive_end: @is_inclusive,
  }) catch _ {
    return none
  }

  (Dimension.of(rows) catch _ { return none }, timing)
}

test "a timed file is refused or answers as its rows say, at each end and a nanosecond before" (
  drawn: Periods,
  tick: samples.Few,
  has_zones: Bool,
  is_inclusive: Bool,
) {
  ticks = [1, 10_000_000, one_second, one_day]
  var file = TimedFile { periods: [], tick: ticks[tick], has_zones, is_inclusive }
  for period in drawn {
    longer = TimedFile { ..file, periods: file.periods + [period] }
    expect (longer.load() is none) == longer.has_fault()
    if not longer.has_fault() { file = longer }
  }

  (dimension, timing) = file.load() else panic("it has no fault")
  for (start, end) in file.spans() {
    for nanos in [start - 1, start, min(end, 9 * one_day) - 1, min(end, 9 * one_day)] {
      asked = stamp.Stamp.parse(in_full(nanos)) else panic("it's well formed")
      moment = timing.moment_for(asked) else panic("it has no zone")
      var screen = Screen.new(dimension, (80, 12), timing, moment: moment)
      expect answer_rows(screen.press("")) == file.answer_rows(nanos)
    }
  }
}
