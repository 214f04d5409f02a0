import ./dimension { Dimension }
import ./samples { Sketch, customers, dimension_of, times, nth_day, sketched }
import ./screens { FakeClipboard, Screen, answer_rows, picked_out, rows_of }
import /test/key_codes {
  backspace, click_third_hit_row, ctrl_y, down, enter, left, pasted, right, tab, up,
}

with Clipboard = FakeClipboard {}

fn timed_screen(
  rows: [(Str, Str, Str, Str, Str)],
  moment: Str,
  timing: Timing = times,
  size: (Int, Int) = (80, 24),
) -> Screen {
  Screen.new(
    dimension_of(rows),
    size,
    timing,
    now: samples.at("2024-06-01 12:00"),
    moment: samples.at(moment),
  )
}

fn frame_after(keys: Str) -> tui.Frame {
  var screen = Screen.new(customers())
  screen.press(keys)
}

fn selection_after(keys: Str) -> Text { ui.highlighted_text(frame_after(keys)) }

fn answer_after(keys: Str) -> Text {
  rows = rows_of(frame_after(keys))
  rows[rows.size - 2]
}

// ## The hits

test "it starts with every member listed" {
  expect rows_of(frame_after(""))[..5] == [
    "Name type a current or an old name, or an id 3 of 3 members",
    "Date ← 2024-06-01 → by [day] month year version",
    "Blue Harbor C2",
    "Café Müller C3",
    "Zenith Group C1",
  ]
}

test "a hit has the current name, with the matched old name beneath" {
  expect rows_of(frame_after("tools"))[..4] == [
    "Name tools 1 of 3 members",
    "Date ← 2024-06-01 → by [day] month year version",
    "Zenith Group C1",
    "was Acme Tools, 2010-01-01 to 2015-06-30",
  ]
}

test "a planned name, a blank name and a name with control characters are all shown safely" {
  var screen = Screen.new(dimension_of([
    ("1", "A", "", "2010-01-01", "2030-01-01"),
    ("2", "A", "Birch\x1b[2J\nLtd", "2030-01-01", ""),
  ]))
  expect rows_of(screen.press("birch"))[2..4]
    == ["(no name) A", "will be Birch?[2J?Ltd, from 2030-01-01"]
}

test "it says so if nothing matches, and recovers" {
  expect rows_of(frame_after("zenq")).has("No member has had a name like that, or has that id.")
  expect selection_after("zenq{down}{backspace}").contains("Zenith Group")
}

test "Up and Down move the selection, and typing puts it back on the best hit" {
  expect selection_after("{down}{down}{down}{up}").contains("Café Müller")
  expect selection_after("{down}{down}r") == selection_after("r")
  expect selection_after("r{down}") != selection_after("r")
}

// ## What's picked out

test "the letters that matched are picked out" { expect picked_out(frame_after("mul")) == ["Mül"] }

test "they're picked out in a name with ß too" {
  var screen = Screen.new(dimension_of([("1", "A", "GROẞE Straße 5", "2010-01-01", "")]))
  expect picked_out(screen.press("asse 5")) == ["aße", "5"]
}

test "they're picked out after a character that counts as a plain one, as it's written" {
  name = each("", "ẞ ") + "Ｏ’Ⱥb – 5"
  var screen = Screen.new(dimension_of([("1", "A", name, "2010-01-01", "")]))
  expect picked_out(screen.press("o'ⱥ 5")) == ["Ｏ’Ⱥ", "5"]
}

test "an id that's typed is picked out, whether or not its hit is selected, and no other id is" {
  var screen = Screen.new(dimension_of([
    ("1", "C1", "Zenith", "2010-01-01", ""),
    ("2", "C10", "Depot c1", "2010-01-01", ""),
  ]))
  expect picked_out(screen.press("C")) == ["c"]
  expect picked_out(screen.press("1 ")) == ["C1", "c1"]
  expect picked_out(screen.press(down)) == ["C1", "c1"]
}

test "a hit by its id still shows the names that match" {
  var screen = Screen.new(dimension_of([
    ("1", "12", "Dock 12", "2010-01-01", "2015-01-01"),
    ("2", "12", "Pier 1 Gate 2", "2015-01-01", ""),
  ]))
  frame = screen.press("12")
  expect rows_of(frame)[2..4] == ["Pier 1 Gate 2 12", "was Dock 12, 2010-01-01 to 2014-12-31"]
  expect picked_out(frame) == ["1", "2", "12", "12"]
}

test "a long id is found when it's pasted, and picked out as far as it's shown" {
  id = "0123456789abcdef".repeat(4)
  var screen = Screen.new(dimension_of([("1", id, "Acme", "2010-01-01", "")]))
  expect picked_out(screen.press(pasted("{id}\r\n"))) == ["{id.first_bytes(23)}…"]
}

// ## The date and its key

test "Left and Right move the date, by the step that Tab chooses" {
  expect answer_after("acme") == "Key for C1 on 2024-06-01: 103"
  expect answer_after("acme{left}") == "Key for C1 on 2024-05-31: 103"
  expect answer_after("acme{tab}{right}") == "Key for C1 on 2024-07-01: 103"
  expect answer_after("acme{tab.repeat(2)}{left.repeat(6)}") == "Key for C1 on 2018-06-01: 102"
  expect answer_after("acme{tab.repeat(3)}{left.repeat(9)}") == "Key for C1 on 2010-01-01: 101"
  expect answer_after("acme{tab.repeat(3)}{left.repeat(3)}{tab}{left}")
    == "Key for C1 on 2015-06-30: 101"
}

test "the date stays as it is for another search or another member" {
  expect answer_after("{tab.repeat(2)}{left.repeat(7)}") == "Key for C2 on 2017-06-01: 201"
  expect answer_after("{tab.repeat(2)}{left.repeat(7)}{down}") == "Key for C3 on 2017-06-01: 301"
  expect answer_after("{tab.repeat(2)}{left.repeat(7)}zen") == "Key for C1 on 2017-06-01: 102"
}

test "it says so if no version covers the date" {
  expect answer_after("acme{tab.repeat(2)}{left.repeat(5)}")
    == "No version of C1 covers 2019-06-01."
  expect answer_after("cafe") == "No version of C3 covers 2024-06-01."
  expect answer_after("qqq{tab.repeat(3)}{left}") == "No member is selected."
}

test "Enter does nothing but complain if there's no key" {
  var screen = Screen.new(customers())
  expect rows_of(screen.press("{each("cafe", "qqq")}{enter}")).last() == "There's no key to return."
  expect not screen.session.has_quit() and not screen.app.is_accepted
  expect screen.press(left).text().contains("Esc quit")
}

test "that complaint goes once a click has selected a member with a key" {
  var screen = Screen.new(customers())
  expect rows_of(screen.press("{down}{enter}")).last() == "There's no key to return."
  text = screen.press(click_third_hit_row).text()
  expect text.contains("Key for C1") and not text.contains("no key")
}

// ## The clipboard

test "Ctrl-Y copies the key that's shown, once, and the picker stays open" {
  var screen = Screen.new(customers())
  expect rows_of(screen.press("acme{ctrl_y}")).last() == "Copied 103."
  expect rows_of(screen.press("{tab.repeat(2)}{left.repeat(6)}{ctrl_y}")).last() == "Copied 102."
  expect Clipboard.texts == ["103", "102"] and not screen.session.has_quit()
}

test "it copies the key of a member that was found by its id too" {
  expect rows_of(frame_after("C1{ctrl_y}")).last() == "Copied 103." and Clipboard.texts == ["103"]
}

test "the clipboard is left alone if there's no key" {
  expect rows_of(frame_after("{each("cafe", "qqq")}{ctrl_y}")).last() == "There's no key to copy."
  expect Clipboard.put never called
}

test "a copy that failed isn't reported as done" {
  Clipboard.put.answer_next(each(:unavailable, :timed_out))
  expect frame_after(ctrl_y).text().contains("Couldn't copy")
}

// ## The table of versions

test "the history marks the version that covers the date, and none in a gap" {
  expect rows_of(frame_after("acme{tab.repeat(2)}{left.repeat(6)}"))[4..8] == [
    "Versions",
    "2010-01-01 to 2015-06-30 Acme Tools 101",
    "▶ 2015-07-01 to 2018-12-31 Acme Industries 102",
    "from 2020-01-01 Zenith Group 103",
  ]
  expect not frame_after("acme{tab.repeat(2)}{left.repeat(5)}").text().contains("▶")
}

test "a long history scrolls with the date" {
  sketches = List.filled_by(12, start => Sketch { member: 0, name: 0, start, days: 1 })
  var screen = Screen.new(Dimension.of(sketched(sketches)))
  expect rows_of(screen.press("{tab.repeat(3)}{left}")).has("Versions 8 to 12 of 12")
  for at in reverse 0..12 {
    expect rows_of(screen.press(left))
      .has("▶ {nth_day(at).date()} to {nth_day(at).date()} Acme k{at}")
  }

  expect rows_of(screen.press(left)).has("Versions 1 to 5 of 12")
}

test "the table needs a screen of 18 rows" {
  rows = each(17, 18)
  var screen = Screen.new(customers(), (80, rows))
  expect screen.press("").text().contains("▶") == (rows == 18)
}

// ## Small screens

test "a key that's longer than the screen is wide is shown whole" {
  key = "0123456789abcdef".repeat(4)
  var screen = Screen.new(dimension_of([(key, "A", "Acme", "2010-01-01", "")]), (40, 12))
  expect rows_of(screen.press("")).join("").contains(key)
}

test "a small screen keeps the hit and the key, and a tiny one does no harm" {
  var small = Screen.new(customers(), (40, 8))
  var tiny = Screen.new(customers(), (each(0..3), each(0..3)))
  rows = rows_of(small.press("tools"))
  expect rows.has("Zenith Group C1") and rows.has("Key for C1 on 2024-06-01: 103")
  _ = tiny.press("tools{down}{left}")
}

test "a screen of four rows has no room for the answer line, but Enter still accepts the key" {
  var screen = Screen.new(dimension_of([("1", "C1", "Acme", "2010-01-01", "")]), (80, 4))
  expect not screen.press("").text().contains("Key for")
  _ = screen.press(enter)
  expect screen.app.is_accepted and screen.app.picker.answer()?.key == "1"
}

// ## A timed file

test "a timed file's screen has its times, and they fit in 80 columns" {
  var screen = timed_screen(
    [
      ("1", "C1", "Acme", "2010-01-01 08:00:00.5", "2016-03-01 09:00"),
      ("2", "C1", "Brich", "2016-03-01 09:00", "2016-03-01 09:00"),
      ("3", "C1", "Birch", "2016-03-01 09:00", ""),
    ],
    "2012-03-01 14:30:00.123456789",
    Timing { grain: :tenth, has_zones: true },
  )
  expect rows_of(screen.press("acme"))[1..9] == [
    "Date ← 2012-03-01 14:30:00.123456789 UTC → by [day] month year version",
    "Birch C1",
    "was Acme, 2010-01-01 08:00:00 until 2016-03-01 09:00:00",
    "Versions",
    "▶ 2010-01-01 08:00:00 until 2016-03-01 09:00:00 Acme 1",
    "replaced at once at 2016-03-01 09:00:00 Brich 2",
    "from 2016-03-01 09:00:00 Birch 3",
    "Key for C1 on 2012-03-01 14:30:00.123456789 UTC: 1",
  ]
}

test "a long name or key doesn't push the times off the screen" {
  name = each("Acme International Holdings ", "山田商店").repeat(9)
  var screen = timed_screen(
    [
      ("0123456789abcdef".repeat(2), "C1", name, "2010-01-01 08:00", "2016-03-01 09:00"),
      ("2", "C1", "Birch", "2016-03-01 09:00", ""),
    ],
    "2012-03-01",
  )
  used = "2010-01-01 08:00:00 until 2016-03-01 09:00:00"
  rows = rows_of(screen.press(name.first_chars(2)))
  expect rows[3].starts_with("was {name.first_chars(9)}") and rows[3].ends_with(", {used}")
  expect rows[5].starts_with("▶ {used} {name.first_chars(4)}")
}

test "a name that starts later today isn't current yet" {
  var screen = timed_screen(
    [
      ("1", "C1", "Acme", "2010-01-01", "2024-06-01 12:00"),
      ("2", "C1", "Birch", "2024-06-01 12:00", "2024-06-01 12:00:00.1"),
      ("3", "C1", "Cedar", "2024-06-01 12:00:00.1", ""),
    ],
    "2012-03-01",
  )
  expect rows_of(screen.press("cedar"))[2..4]
    == ["Birch C1", "will be Cedar, from 2024-06-01 12:00:00"]
}

const busy_day = [
  ("1", "C1", "Acme", "2010-01-01 08:00", "2016-03-01 09:00"),
  ("2", "C1", "Brich", "2016-03-01 09:00", "2016-03-01 09:00"),
  ("3", "C1", "Birch", "2016-03-01 09:00", "2016-03-01 14:30"),
  ("4", "C1", "Birch", "2016-03-01 23:59:59.999999999", "2016-03-03"),
  ("5", "C1", "Birch", "2016-03-03", ""),
  ("6", "C2", "Zenith", "2010-01-01", ""),
]

test "other keys on the day are counted, even if no version covers the moment" {
  (moment, rows) = each(
    (
      "2016-03-01",
      ["Key for C1 on 2016-03-01 00:00:00: 1", "C1 has 2 keys at other times on this day."],
    ),
    (
      "2016-03-01 15:00",
      ["No version of C1 covers 2016-03-01 15:00:00.", "C1 has 3 keys at other times on this day."],
    ),
    (
      "2010-01-01",
      ["No version of C1 covers 2010-01-01 00:00:00.", "C1 has 1 key at another time on this day."],
    ),
  )
  var screen = timed_screen(busy_day, moment)
  expect answer_rows(screen.press("")).join("\n") == rows.join("\n")
}

test "a version that starts or ends at midnight has no time on the day beside it" {
  var screen =
    timed_screen(busy_day, each("2009-12-31 12:00", "2016-03-02 12:00", "2016-03-03 12:00"))
  expect answer_rows(screen.press("")).size == 1
}

test "the line follows the selection, and nothing else moves as it comes and goes" {
  var screen = timed_screen(busy_day, "2016-03-01")
  expect screen.press("").text().lines()[21].contains("Key for C1")

  frame = screen.press(down)
  expect frame.text().lines()[21].contains("Key for C2") and answer_rows(frame).size == 1
  expect not screen.press("qqq").text().contains("this day")
}

test "it's shown whole on a small screen, and doesn't affect Ctrl-Y or Enter" {
  var screen = timed_screen(busy_day, "2016-03-01", size: each((80, 6), (30, 9), (80, 24)))
  expect rows_of(screen.press("")).join(" ").contains("C1 has 2 keys at other times on this day.")
  _ = screen.press("{ctrl_y}{enter}")
  expect Clipboard.texts == ["1"] and screen.app.is_accepted
}
