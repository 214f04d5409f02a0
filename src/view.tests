// A Session runs the view with no terminal.
import ./dimension { Dimension }
import ./samples { customers, day, versions }
import ./search { Index }

const up = "\x1b[A"
const down = "\x1b[B"
const backspace = "\x7f"

type Screen { picker: Picker, session: ui.Session }

fn Screen.new(take dimension: Dimension, size: (Int, Int) = (72, 16)) -> Screen {
  Screen {
    picker: Picker.new(Index.new(dimension, day("2024-06-01"))),
    session: ui.Session.new(size),
  }
}

fn Screen.press(edit self, keys: Str) -> tui.Frame {
  @session.send_keys(keys)
  @session.render((edit provider) => with ui.View = edit provider { show(edit @picker) })
}

fn frame_after(keys: Str) -> tui.Frame {
  var screen = Screen.new(customers())
  screen.press(keys)
}

// Returns the rows that have any words, with single spaces between those.
fn rows_of(frame: tui.Frame) -> List<Text> {
  frame.text()
    .replace("─", "")
    .lines()
    .map(line => line.words().list().join(" "))
    .filter(row => row != "")
}

fn selection_after(keys: Str) -> Text { ui.highlighted_text(frame_after(keys)) }

test "it starts with every member listed" {
  expect rows_of(frame_after(""))[..4] == [
    "Name type a current or an old name 3 of 3 members",
    "Blue Harbor C2",
    "Café Müller C3",
    "Zenith Group C1",
  ]
}

test "a hit has the current name, with the matched old name beneath" {
  expect rows_of(frame_after("tools"))[..3]
    == ["Name tools 1 of 3 members", "Zenith Group C1", "was Acme Tools, 2010-01-01 to 2015-06-30"]
}

test "the letters that matched are picked out" {
  runs = frame_after("mul").runs().flat_map(row => row)
  expect runs.filter(run => run.style.color == :yellow).map(run => copy run.text) == ["Mül"]
}

test "it says so if nothing matches, and recovers" {
  expect rows_of(frame_after("zenq")).has("No member has had a name like that.")
  expect selection_after("zenq{down}{backspace}").contains("Zenith Group")
}

test "Up and Down move the selection, and typing puts it back on the best hit" {
  expect selection_after("{down}{down}{down}{up}").contains("Café Müller")
  expect selection_after("{down}{down}r") == selection_after("r")
  expect selection_after("r{down}") != selection_after("r")
}

test "a planned name, a blank name and a name with control characters are all shown safely" {
  var screen = Screen.new(Dimension.of(versions([
    ("1", "A", "", "2010-01-01", "2030-01-01"),
    ("2", "A", "Birch\x1b[2J\nLtd", "2030-01-01", ""),
  ])))
  expect rows_of(screen.press("birch"))[1..3]
    == ["(no name) A", "will be Birch?[2J?Ltd, from 2030-01-01"]
}
