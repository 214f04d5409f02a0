// A search that isn't over at once, and the keys that come while it runs. A tiny `slice_work` makes
// a few names as slow as a million.
import ./dimension { Dimension }
import ./interval { Interval }
import ./samples { nth_day }
import ./screens { FakeClipboard, Screen, rows_of }
import ./version { Version }
import ./view { Clipboard }
import ./workload { usual_slice_work }
import /test/key_codes {
  backspace, ctrl_a, ctrl_j, ctrl_n, ctrl_page_down, ctrl_u, ctrl_y, down, end_of_line, enter,
  escape, left, page_down, page_up, pasted, right, shift_down, tab, up,
}

with Clipboard = FakeClipboard {}

// Up to 30 members, some with an old name. The matcher is slow on "Caméo", and fast on "Cameo".
type Crowd = List<(samples.Few, samples.Few?)> where it.size <= 30

fn crowd_screen(crowd: Crowd, is_ascii: Bool, rows: Int, slice_work: Int) -> Screen {
  names = ["Acme", "Acme Corp", if is_ascii { "Cameo" } else { "Caméo" }, "Zap"]
  var history = List<Version>()
  for member, (name, old_name) in crowd {
    start = nth_day(member % 5)
    version = Version {
      row: 2 * member + 2,
      key: "k{member}",
      member: "M{member}",
      name: names[name],
      valid: Interval { start, end: none },
    }

    history.push(version)
    if old_name is some(earlier) {
      valid = Interval { start: nth_day(-9), end: start }
      history.push(Version { ..version, key: "old{member}", name: names[earlier], valid })
    }
  }

  Screen.new(
    Dimension.of(history),
    (72, rows),
    now: nth_day(6),
    moment: nth_day(3),
    slice_work: slice_work,
  )
}

test "a slow search shows no hit or key until it's done, and Esc doesn't wait for it" {
  var screen = crowd_screen([(0, none), (2, none), (3, none)], each(true, false), 12, slice_work: 1)
  expect rows_of(screen.press("z"))[..4] == [
    "Name z … of 3 members",
    "Date ← 2020-02-27 → by [day] month year version",
    "Searching…",
    "No member is selected.",
  ]
  expect rows_of(screen.wait_for_hits())[2..4] == ["Zap M2", "Key for M2 on 2020-02-27: k2"]

  _ = screen.press("a{tab}{left}{escape}")
  expect screen.session.has_quit() and screen.app.picker.is_searching()
}

const field_keys: List<Text> = [ctrl_u, ctrl_a, pasted("ac"), end_of_line, ctrl_n, ctrl_j]

const list_keys: List<Text> = [up, down, page_down, page_up, shift_down, ctrl_page_down]

const hasty_keys: List<Text> = [
  "a",
  "c",
  "e",
  "M1",
  backspace,
  left,
  right,
  tab,
  tab.repeat(3),
  ctrl_y,
  enter,
]
  + field_keys
  + list_keys

// Sends each key, and gives the search so many slices before the next. Returns what was copied, the
// last screen, and the key that Enter then accepted.
fn outcome(take screen: Screen, presses: [(Str, Int)]) -> (List<Text>, List<Text>, Text?) {
  copied_before = Clipboard.texts.size
  _ = screen.press("")
  for (keys, slices) in presses {
    screen.session.send_keys(keys)
    for _ in 0..slices { _ = screen.wait() }
  }

  // The list guesses its scroll bar's length from all that it has drawn, even for other searches.
  shown = screen.press(enter).text().lines().map(line => copy line.trim_suffix("┃").trim_end())
  accepted = if screen.app.is_accepted { screen.app.picker.answer()?.key } else { none }
  (copy Clipboard.texts[copied_before..], shown, accepted)
}

type Haste = List<(u8, samples.Few)> where it.size <= 12

test "however fast keys come, they do what they would if each search were over at once" (
  crowd: Crowd,
  is_ascii: Bool,
  rows: samples.Offset,
  haste: Haste,
) {
  presses = haste.map(((choice, slices)) => (hasty_keys[choice % hasty_keys.size][..], Int(slices)))
  hasty = crowd_screen(crowd, is_ascii, 2 * rows + 2, slice_work: 400)
  patient = crowd_screen(crowd, is_ascii, 2 * rows + 2, usual_slice_work)
  expect outcome(hasty, presses) == outcome(patient, presses)
}

fn check_burst(keys: Str, member_count: Int, rows: Int) {
  few: Crowd = [(0, 1), (3, none), (1, none)]
  crowd: Crowd = List.filled_by(member_count, at => few[at % 3])
  expect outcome(crowd_screen(crowd, true, rows, slice_work: 1), [(keys, 0)])
    == outcome(crowd_screen(crowd, true, rows, usual_slice_work), [(keys, 0)])
}

test "so does each key that comes straight after a letter, whatever the step" {
  set_time_limit(120s)
  check_burst("{tab.repeat(each(0, 3))}{each("a", "q")}{each(hasty_keys)}", each(1, 30), rows: 24)
}

test "and so does Page Down, on a screen of any height" {
  check_burst("a{page_down.repeat(each(1, 2))}", each(2, 7, 30), rows: each(0..26))
}
