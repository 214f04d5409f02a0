// What the screen shows, and what each key does.
import extra/term_ui as ui
import extra/tui { Run, Style, StyledRange }
import ./hit { Hit }
import ./matcher
import ./picker { Picker }
import ./search
import ./search_meaning { is_current }
import ./steps { Direction, Step }
import ./stretches { Stretch }
import ./timing { Timing }
import ./version { Version }

const help = "↑↓ member  ←→ date  Tab step  Ctrl-Y copy  Enter return key  Esc quit"

const history_rows = 5

// Any pause at all lets the keys that are waiting go ahead of a search's next slice.
pub const pause_between_slices = 1ms

// The table's first column has room for the mark and the longest interval.
const days_width = 32
const times_width = 47

// On a shorter screen, the hits need the room.
const min_rows_for_history = 18

// On a shorter screen, the line about other keys needs the row above the answer.
const min_rows_for_timed_separator = 10

const muted = Style { dim: true }
const matched = Style { color: :yellow, bold: true }
const found = Style { color: :green, bold: true }
const warning = Style { color: :red, bold: true }
const caution = Style { color: :yellow }
const chosen = Style { color: :cyan, bold: true }

pub port Clipboard {
  put(text: Str) within 15s -> copied | unavailable
}

pub data App {
  picker: Picker,
  // What came of the last key. It takes the place of the help until the next key or selection.
  notice: Run? = none,
  // Whether `stand_in_for_list` has yet to finish a Page Down.
  is_page_due: Bool = false,
  // Whether the analyst left by accepting the key on the screen.
  is_accepted: Bool = false,
}

// This runs again after every key, so it changes the state only in response to one, or to a timer.
pub fn show(edit app: App) {
  claim never uses Clipboard except [copy_key]
  claim identical(app.picker.index, old app.picker.index)
    and app.picker.timing == old app.picker.timing

  stand_in_for_list(edit app.picker, edit app.is_page_due)
  ui.intercept_keys(event => handle_key(edit app, event))
  if app.picker.is_searching() and ui.every("search", pause_between_slices) {
    app.picker.continue_search()
  }

  ui.with_size((_, rows) => layout(edit app, rows))
}

fn layout(edit app: App, rows: Size) {
  // There's always an answer, and it isn't left over from before a search or a selection.
  claim answer_line.calls.size == 1
  claim every answer_line(drawn) returned _ { identical(drawn, app.picker) }
  claim other_keys_line.calls.size == 1
  claim every other_keys_line(drawn) returned _ { identical(drawn, app.picker) }
  claim every history_table(drawn) returned _ { identical(drawn, app.picker) }

  ui.column(height: :fill, padding: (1, 0), () => {
    search_line(edit app.picker)
    date_line(app.picker)
    ui.separator()
    was_selected = app.picker.selected
    hit_list(edit app.picker)

    // The mouse moves the selection too, and doesn't go through `handle_key`.
    if app.picker.selected != was_selected { app.notice = none }
    if rows >= min_rows_for_history { history_table(app.picker) }
    if rows >= min_rows_for_timed_separator or not app.picker.timing.is_timed() { ui.separator() }
    answer_line(app.picker)
    other_keys_line(app.picker)
    ui.styled_text([app.notice else Run { text: help, style: muted }], wraps: false)
  })
}

// Takes the keys that the name field would otherwise use. Returns false for any other.
fn handle_key(edit app: App, event: tui.Event) -> Bool {
  // Ctrl-Y and Enter answer for all that has been typed, however far its search had got.
  claim before copy_key(picker) { picker.is_finished_from(old app.picker) }
  claim if accept called { app.picker.is_finished_from(old app.picker) }

  app.notice = none
  match event {
    :key(:left, :plain) => move_moment(edit app.picker, :earlier)
    :key(:right, :plain) => move_moment(edit app.picker, :later)
    :key(:tab, :plain) => app.picker.step = app.picker.step.next
    :key(:char('y'), :ctrl) => {
      app.picker.finish_search()
      app.notice = copy_key(app.picker)
    }
    :key(:enter, :plain) => {
      app.picker.finish_search()
      accept(edit app)
    }
    :key(:escape, :plain) => ui.quit()
    else => return false
  }

  true
}

// A step by version depends on the selected member, but the others needn't wait for a search.
fn move_moment(edit picker: Picker, direction: Direction) {
  if picker.step is :version { picker.finish_search() }
  picker.move_moment(direction)
}

// Down and Page Down belong to the list, which can't take them until a search has finished and it
// has been drawn. So this does what it would have done. It has to see each key first, since any
// other cancels a page that's due.
fn stand_in_for_list(edit picker: Picker, edit is_page_due: Bool) {
  claim identical(picker.index, old picker.index) and picker.timing == old picker.timing

  ui.intercept_keys(event => {
    is_page_due = false
    if not (picker.is_searching() and event is :key(:down | :page_down, :plain)) { return false }

    // Either key goes at least one hit.
    picker.finish_search()
    if picker.hits.size > 1 { picker.select(1) }
    is_page_due = event is :key(:page_down, _)
    true
  })

  // Page Down goes on to the last hit in view, once there is one.
  if is_page_due {
    (_, end) = ui.visible_items("hits")
    if end == 0 { return }

    picker.select(end - 1)
    is_page_due = false
  }
}

// Returns what to tell the analyst.
fn copy_key(picker: Picker) -> Run {
  claim before Clipboard.put(text) { picker.is_right_key(text) }
  claim Clipboard.put.calls.size == Int(picker.answer() is not none)

  version = picker.answer() else return Run { text: "There's no key to copy.", style: warning }
  if Clipboard.put(version.key) is :copied {
    Run { text: "Copied {version.key}.", style: found }
  } else {
    Run { text: "Couldn't copy to the clipboard. Enter prints the key instead.", style: warning }
  }
}

fn accept(edit app: App) {
  claim if app.picker.answer() is none {
    app.is_accepted == old app.is_accepted and ui.quit never called
  } else {
    app.is_accepted and ui.quit called
  }

  if app.picker.answer() is none {
    app.notice = Run { text: "There's no key to return.", style: warning }
    return
  }

  app.is_accepted = true
  ui.quit()
}

fn search_line(edit picker: Picker) {
  ui.row(gap: 2, () => {
    ui.label("Name", style: muted)
    var typed = copy picker.typed
    _ = ui.text_input("name", edit typed, placeholder: "type a current or an old name, or an id")
    if typed != picker.typed { picker.search_for(typed) }

    members = picker.index.dimension.members.by_id.size()
    count = if picker.is_searching() { "…" } else { picker.hits.size.with_commas() }
    ui.label("{count} of {members.with_noun("member", "members")}", style: muted)
  })
}

fn date_line(picker: Picker) {
  ui.row(gap: 2, () => {
    ui.label("Date", style: muted)
    ui.label("← {picker.timing.text_of(picker.moment)} →", style: chosen)
    ui.label("by", style: muted)
    for step in Step.all {
      if step == picker.step {
        ui.label("[{step.name}]", style: chosen)
      } else {
        ui.label(step.name, style: muted)
      }
    }
  })
}

spec fn text_of(runs: [Run]) -> [u8] { runs.flat_map(run => run.text.bytes) }

// Whether a line has the key for the selected member and the chosen moment, or says truly why not.
spec fn is_right_answer(line: [u8], picker: Picker) -> Bool {
  dimension = picker.index.dimension
  id = picker.hits.get(picker.selected) else return line == "No member is selected."
  member = dimension.members.at(id).natural_key
  moment = picker.timing.text_of(picker.moment)
  if every version in dimension.versions.values { not picker.asks_for(version) } {
    return line == "No version of {member} covers {moment}."
  }

  any version in dimension.versions.values {
    picker.asks_for(version) and line == "Key for {member} on {moment}: {version.key}"
  }
}

// This wraps, so that a long key is never cut short.
fn answer_line(picker: Picker) {
  claim before ui.styled_text(runs, wraps) { wraps and is_right_answer(text_of(runs), picker) }
  claim ui.styled_text.calls.size == 1
  claim never uses ui.View except [ui.styled_text]

  ui.styled_text(answer_runs(picker))
}

fn answer_runs(picker: Picker) -> List<Run> {
  member = picker.member() else return [Run { text: "No member is selected.", style: muted }]
  moment = picker.timing.text_of(picker.moment)
  version = picker.answer() else {
    natural_key = picker.index.dimension.members.at(member).natural_key
    return [Run { text: "No version of {natural_key} covers {moment}.", style: warning }]
  }

  [Run { text: "Key for {version.member} on {moment}: " }, Run { text: version.key, style: found }]
}

// A timed file keeps a row for this, so that the lines above it don't jump as the moment moves.
fn other_keys_line(picker: Picker) {
  spec dimension = picker.index.dimension
  spec has_others = any version in dimension.versions.values { picker.has_as_other(version) }
  claim ui.text.calls.size == Int(has_others)
  claim before ui.text(line) {
    picker.member() is some(member)
      and line
        == other_keys_text(dimension.members.at(member).natural_key, picker.other_key_count())
  }

  count = picker.other_key_count()
  if count > 0 and picker.member() is some(member) {
    ui.text(
      other_keys_text(picker.index.dimension.members.at(member).natural_key, count),
      style: caution,
    )
  } else if picker.timing.is_timed() {
    ui.label("")
  }
}

fn other_keys_text(member: Str, count: Size) -> Text {
  "{member} has {count.with_noun("key at another time", "keys at other times")} on this day."
}

fn hit_list(edit picker: Picker) {
  // The list has every hit, and the key is for the one that the analyst has moved to.
  claim picker.hits.is_empty() or any ui.list(_, count, _) returned moved_to {
    count == picker.hits.size and picker.selected == moved_to
  }

  if picker.is_searching() {
    ui.label("Searching…", style: muted)
    return ui.spacer()
  }

  if picker.hits.is_empty() {
    ui.label("No member has had a name like that, or has that id.")
    return ui.spacer()
  }

  selected = ui.list(
    "hits",
    picker.hits.size,
    picker.selected,
    takes_focus: false,
    position => show_hit(picker, position),
  )
  picker.select(selected)
}

fn show_hit(picker: Picker, position: Size) {
  require position < picker.hits.size
  spec index = picker.index
  claim heading.calls.size == 1
  claim before heading(version, _, _) {
    is_current(version, index.dimension, picker.hits[position], index.now)
  }

  member = picker.hits[position]
  hit = Hit(picker.index, member, picker.typed)
  is_id_typed = search.member_with_id(picker.index, picker.typed) == member
  heading(hit.current, picker.typed, is_id_typed)

  if hit.other is some(other) { other_name_line(other, picker) }
}

fn other_name_line(other: Stretch, picker: Picker) {
  verb = if other.used.start > picker.index.now { "will be" } else { "was" }
  named = [Run { text: "  {verb} ", style: muted }] + name_runs(other.name, picker.typed)
  used = ", {other.used.text(picker.timing)}"
  if not picker.timing.is_timed() {
    return ui.styled_text(named + [Run { text: used, style: muted }], wraps: false)
  }

  // Times take most of the line, so it's the name that's cut short.
  ui.row(() => {
    ui.styled_text(named, wraps: false)
    ui.label(used, style: muted, width: :fixed(used.size))
  })
}

fn heading(current: Version, typed: Str, is_id_typed: Bool) {
  ui.row(gap: 2, () => {
    ui.styled_text(name_runs(current.name, typed), wraps: false, width: :fill)
    ui.label(current.member, style: if is_id_typed { matched } else { muted }, width: :at_most(24))
  })
}

// Shows the selected member's versions around the chosen moment, and marks the one that covers it.
// Its height is fixed, so that the list above doesn't jump as the selection moves.
fn history_table(picker: Picker) {
  claim before history_row(version, _, is_answer) {
    picker.member() is some(member)
      and picker.index.dimension.is_version_of(version, member)
      and is_answer == picker.asks_for(version)
  }

  claim if picker.answer() is not none { history_row(is_answer: true) called }

  history = picker.history()

  // The covering version needn't be the last to have started, since those may never be valid.
  middle = history.find_where(version => version.valid.contains(picker.moment))
    else (history.count(version => version.valid.start <= picker.moment) - 1)
  first = max(0, min(middle - history_rows / 2, history.size - history_rows))
  shown = history[first..].first_items(history_rows)

  ui.separator()
  ui.column(height: :fixed(history_rows + 1), () => {
    if shown.size < history.size {
      ui.label("Versions {first + 1} to {first + shown.size} of {history.size}", style: muted)
    } else {
      ui.label("Versions", style: muted)
    }

    for version in shown {
      history_row(version, picker.timing, is_answer: version.valid.contains(picker.moment))
    }
  })
}

fn history_row(version: Version, timing: Timing, is_answer: Bool) {
  mark = if is_answer { "▶" } else { " " }
  width = if timing.is_timed() { times_width } else { days_width }
  ui.row(gap: 2, style: if is_answer { found } else { Style {} }, () => {
    ui.label("{mark} {version.valid.text(timing)}", width: :fixed(width))
    ui.label(version.name, width: :fill)
    ui.label(version.key, width: :at_most(16))
  })
}

// Returns the name with the letters that matched picked out.
fn name_runs(name: Str, typed: Str) -> List<Run> {
  if name.is_empty() { return [Run { text: "(no name)", style: muted }] }

  offsets = matcher.match_offsets(typed, name)
  tui.styled_runs(name, offsets.map(start => StyledRange { start, end: start + 1, style: matched }))
}
