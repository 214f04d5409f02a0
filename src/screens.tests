// Helpers for the tests that run the view. A Session runs it with no terminal.
import extra/term_ui as ui
import extra/tui
import ./dimension { Dimension }
import ./index { Index }
import ./instant { Instant }
import ./picker { Picker }
import ./samples { dates, day }
import ./timing { Timing }
import ./view { App, Clipboard, pause_between_slices, show }
import ./workload { SliceWork, usual_slice_work }

pub data FakeClipboard { texts: List<Text> = [] }

pub FakeClipboard is Clipboard {
  fn put(edit self, text: Str) -> Clipboard.put {
    @texts.push(text)
    :copied
  }
}

pub data Screen { app: App, session: ui.Session }

// The chosen moment starts as now, unless it's given.
pub fn Screen.new(
  take dimension: Dimension,
  size: (Int, Int) = (80, 24),
  timing: Timing = dates,
  now: Instant = day("2024-06-01"),
  moment: Instant? = none,
  slice_work: SliceWork = usual_slice_work,
) -> Screen {
  picker = Picker.new(Index.new(dimension, now, slice_work), timing, moment else now)
  Screen { app: App { picker }, session: ui.Session.new(size) }
}

pub fn Screen.press(edit self, keys: Str) -> tui.Frame {
  @session.send_keys(keys)
  @session.render((edit provider) => with ui.View = edit provider { show(edit @app) })
}

pub fn Screen.wait(edit self) -> tui.Frame {
  @session.advance(pause_between_slices)
  @press("")
}

pub fn Screen.wait_for_hits(edit self) -> tui.Frame {
  while @app.picker.is_searching() { _ = @wait() }
  @press("")
}

// Returns the rows that have any words, with single spaces between those.
pub fn rows_of(frame: tui.Frame) -> List<Text> {
  frame.text()
    .replace("─", "")
    .lines()
    .map(line => line.words().list().join(" "))
    .filter(row => row != "")
}

pub fn picked_out(frame: tui.Frame) -> List<Text> {
  runs = frame.runs().flat_map(row => row)
  runs
    .filter(run => run.style.color == :yellow and run.style.bold and not run.style.dim)
    .map(run => copy run.text)
}

// Returns the answer line and any under it, without the help.
pub fn answer_rows(frame: tui.Frame) -> List<Text> {
  rows = rows_of(frame)
  first = rows.find_where(row => row.starts_with("Key for") or row.starts_with("No "))
    else panic("there's always an answer")
  copy rows[first..rows.size - 1]
}
