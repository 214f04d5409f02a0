// Compares the screen, the clipboard and Enter with a model, after random keys.
import time { Date }
import extra/term_ui as ui
import extra/tui
import ./dimension { Dimension }
import ./samples { Sketch, customers, dates, nth_day, sketched, without_clashes }
import ./screens { FakeClipboard, Screen, picked_out, rows_of }
import ./view { Clipboard }
import /test/key_codes {
  backspace, click_third_hit_row, ctrl_y, down, enter, left, page_down, right, tab, up,
  wheel_down_on_hits,
}

with Clipboard = FakeClipboard {}

table Press           | keys: Str {
  letter_a            | "a"
  letter_p            | "p"
  letter_z            | "z"
  an_id               | "M1"
  erase               | backspace
  next_hit            | down
  previous_hit        | up
  next_page           | page_down
  click_third_hit_row | click_third_hit_row
  wheel_down          | wheel_down_on_hits
  later               | right
  earlier             | left
  tab                 | tab
  enter               | enter
}

type Presses = List<Press> where it.size <= 24
type Sketches = List<Sketch> where it.size <= 40

// What the analyst should have chosen, worked out from the rows without the program's code.
type Model { sketches: List<Sketch>, typed: Text = "", offset: Int = 3, tabs: Int }

fn Model.step(self) -> Str { ["day", "month", "year", "version"][@tabs % 4] }

fn Model.press(edit self, press: Press, member: Int?) {
  match press {
    :letter_a | :letter_p | :letter_z | :an_id => @typed.add(press.keys)
    :erase => _ = @typed.pop()
    :later => @offset = @offset_after(1, member)
    :earlier => @offset = @offset_after(-1, member)
    :tab => @tabs += 1
    :next_hit | :previous_hit | :next_page | :click_third_hit_row | :wheel_down | :enter => {}
  }
}

fn Model.offset_after(self, sign: Int, member: Int?) -> Int {
  match @step() {
    "day" => @offset + sign
    "month" => offset_after_months(@offset, sign)
    "year" => offset_after_months(@offset, 12 * sign)
    else => {
      changes = List.filled_by(16, offset => offset).filter(offset => {
        (offset - @offset) * sign > 0 and @covering(member, offset) != @covering(member, offset - 1)
      })

      changes.min_by(offset => offset * sign) else @offset
    }
  }
}

fn offset_after_months(offset: Int, months: Int) -> Int {
  date = nth_day(offset).date()
  count = date.year * 12 + date.month - 1 + months
  landed = [0, 1, 2, 3].filter_map(back => Date.of(count / 12, count % 12 + 1, date.day - back))[0]
  landed.day_number() - nth_day(0).day
}

// Returns the position of the member's row that covers a day, which is also the number in its key.
fn Model.covering(self, member: Int?, offset: Int) -> Size? {
  @sketches.find_where(sketch => sketch.member == member and sketch.covers(offset))
}

fn Model.members_found(self) -> Set<Int> {
  matching = @sketches.filter(sketch => {
    has_in_order(samples.names[sketch.name], @typed.lower_ascii()) or @typed == "M{sketch.member}"
  })

  Set.of(matching.map(sketch => Int(sketch.member)))
}

fn has_in_order(name: Str, letters: Str) -> Bool {
  var matched_count = 0
  for byte in name.bytes {
    if letters.get(matched_count) == byte.lower_ascii() { matched_count += 1 }
  }

  matched_count == letters.size
}

// Returns the rows that the table may have for a member.
fn Model.table_rows(self, member: Int?) -> List<Text> {
  var rows = List<Text>()
  for at, version in sketched(@sketches) {
    if @sketches[at].member != member { continue }
    mark = if @covering(member, @offset) == at { "▶ " } else { "" }
    rows.push("{mark}{version.valid.text(dates)} {version.name} k{at}")
  }

  rows
}

fn member_in(text: Str) -> Int? {
  [0, 1, 2, 3].first_where(member => text.contains(" M{member}"))
}

// Checks all of a frame against the model, and returns the member that's highlighted.
fn check_frame(frame: tui.Frame, model: Model, has_table: Bool) -> Int? {
  rows = rows_of(frame)
  date = nth_day(model.offset).date()
  expect rows[1].starts_with("Date ← {date} →") and rows[1].contains("[{model.step()}]")

  listed = rows[2..rows.size - 2].filter_map(row => member_in(row))
  expect Set.of(listed) == model.members_found() and Set.of(listed).size == listed.size

  ids = listed.map(number => "M{number}")
  expect picked_out(frame).filter(text => ids.has(text)) == ids.filter(id => id == model.typed)

  member = member_in(ui.highlighted_text(frame))
  covering = model.covering(member, model.offset)
  expect (member is none) == listed.is_empty()
  expect rows[rows.size - 2] == match (member, covering) {
    (none, _) => "No member is selected."
    (some(number), none) => "No version of M{number} covers {date}."
    (some(number), some(at)) => "Key for M{number} on {date}: k{at}"
  }

  table_at = rows.find_where(row => row.starts_with("Versions"))
  expect (table_at is not none) == has_table
  if table_at is some(at) {
    (shown, possible) = (rows[at + 1..rows.size - 2], model.table_rows(member))
    expect shown.all(row => possible.has(row)) and Set.of(shown).size == min(possible.size, 5)
    expect shown.count(row => row.starts_with("▶")) == Int(covering is not none)
  }

  member
}

// Presses Ctrl-Y after each key too. It stops once Enter has accepted a key.
fn check_presses(sketches: [Sketch], presses: [Press], tabs: Int, has_table: Bool) {
  var model = Model { sketches, tabs }, copied = List<Text>()
  size = (72, if has_table { 24 } else { 16 })
  var screen = Screen.new(
    Dimension.of(sketched(sketches)),
    size,
    now: nth_day(6),
    moment: nth_day(model.offset),
  )

  var member = check_frame(screen.press(tab.repeat(tabs)), model, has_table)
  for press in presses {
    model.press(press, member)
    frame = screen.press(press.keys + ctrl_y)
    member = check_frame(frame, model, has_table)
    key = model.covering(member, model.offset).map(at => "k{at}")

    is_accepted = press is :enter and key is not none
    expect screen.app.is_accepted == is_accepted and screen.session.has_quit() == is_accepted
    if is_accepted {
      expect screen.app.picker.answer()?.key == key
      break
    }

    if key is some(text) { copied.push(text) }
  }

  expect Clipboard.texts == copied
}

test "after any keys, the screen, the clipboard and Enter agree with the rows" (
  drawn: Sketches,
  presses: Presses,
  tabs: samples.Few,
  has_table: Bool,
) {
  check_presses(without_clashes(drawn), presses, tabs, has_table)
}

// Random rows seldom give one member more versions than the table has room for.
test "the same holds for a member with a long history" (
  drawn: Sketches,
  presses: Presses,
  tabs: samples.Few,
) {
  sketches = drawn.map(sketch => Sketch { ..sketch, member: 0 })
  check_presses(without_clashes(sketches), presses, tabs, has_table: true)
}

test "no key or use of the mouse leaves a message about another answer" {
  var screen = Screen.new(customers())
  before = rows_of(screen.press(each("", down, "a") + ctrl_y))
  after = rows_of(screen.press(each(Press.all).keys))
  if after[after.size - 2] != before[before.size - 2] {
    expect after[after.size - 1].ends_with("Esc quit")
  }
}

// The versions with no days start later than the one that covers the date.
test "the mark stays in view past a run of versions with no days" {
  replaced = List.filled_by(8, at => Sketch { member: 0, name: 1, start: at + 1, days: 0 })
  sketches = replaced + [Sketch { member: 0, name: 0, start: 0, days: none }]
  check_presses(sketches, List.filled(8, Press.later), tabs: 0, has_table: true)
}
