// Types into the built program, PROGRAM, on a terminal of its own, and checks what it draws. The
// scripts beside this file choose how large a history it's given.
import exec
import io
import net
import settings
import tasks
import extra/tui

// Four rows for each member, the newest first. Each was renamed in 2005 and 2010, and has a gap in
// 2015. `starts_at` follows each start date, and `ends_at` each end date.
fn history(member_count: Int, starts_at: Str = "", ends_at: Str = "") -> Text {
  var text = "surrogate_key,member_id,name,valid_from,valid_to\n"
  for member in 0..member_count {
    text.add("{member}4,C{member},Zenith Group #{member}#,2016-01-01{starts_at},\n")
    for (digit, name, start, end) in [
      (3, "Blue Harbor", "2010-01-01", "2015-01-01"),
      (2, "Acme Industries", "2005-01-01", "2010-01-01"),
      (1, "Acme Tools", "2000-01-01", "2005-01-01"),
    ] {
      text.add("{member}{digit},C{member},{name} #{member}#,{start}{starts_at},{end}{ends_at}\n")
    }
  }

  text
}

// Plays the program's output on `screen`, which is a terminal emulator, until that shows `text`.
fn wait_for(terminal: net.Conn, edit screen: tui.Pane, text: Str) {
  while not screen.frame(0).text().contains(text) {
    output = tasks.limit_waits(60s, () => terminal.next()) catch _ { none }
    _ = screen.push(output else panic("it didn't show {text}, but {screen.frame(0).text()}"))
  }
}

// Finds the member with the number `wanted` by its first name and then by its id, and returns with
// one of its keys.
pub fn find_a_key(member_count: Int, wanted: Int) {
  io.save("history.csv", history(member_count))

  // Two steps back by version reach the start of the gap, and one more by day leaves it.
  play(member_count, wanted, [
    ("tools #{wanted}#", "was Acme Tools #{wanted}#, 2000-01-01 to 2004-12-31"),
    ("\t\t\t\x1b[D\x1b[D", "No version of C{wanted} covers 2015-01-01."),
    ("\t\x1b[D", "Key for C{wanted} on 2014-12-31: {wanted}3"),
    // Ctrl-U empties the field.
    ("\x15", "Key for C0 on 2014-12-31: 03"),
    ("C{wanted}", "Key for C{wanted} on 2014-12-31: {wanted}3"),
  ])
}

// The same for a file whose times have decimals and zones.
pub fn find_a_timed_key(member_count: Int, wanted: Int) {
  io.save("history.csv", history(member_count, " 09:30:00.250000+02:00", "T07:30:00.25Z"))
  play(member_count, wanted, [
    ("tools #{wanted}#", "#, 2000-01-01 07:30:00 until 2005-01-01 07:30:00"),
    ("\t\t\t\x1b[D\x1b[D", "No version of C{wanted} covers 2015-01-01 07:30:00.25 UTC."),
    ("", "C{wanted} has 1 key at another time on this day."),
    ("\t\x1b[D", "Key for C{wanted} on 2014-12-31 07:30:00.25 UTC: {wanted}3"),
  ])
}

// Types each step's keys and waits for its text. Enter then has to print the member's third key.
fn play(member_count: Int, wanted: Int, steps: [(Str, Str)]) {
  program = settings.program("PROGRAM") else panic("PROGRAM isn't set")
  options = exec.Start {
    input: :terminal,
    output: :terminal,
    rows: 24,
    columns: 80,
    input_permit: exec.any_input(),
  }

  :started(child) = exec.start("{program} history.csv", options) else panic("it didn't start")
  terminal = Exec.stream(child, :input) else panic("it has no terminal")
  var screen = tui.Pane.new(80, 24, 0)
  wait_for(
    terminal,
    edit screen,
    "{member_count.with_commas()} of {member_count.with_commas()} members",
  )
  for (keys, text) in steps {
    terminal.add(keys.bytes)
    wait_for(terminal, edit screen, text)
  }

  terminal.add("\r".bytes)

  // Read to the end, since it can't end while the terminal's buffer is full.
  while tasks.limit_waits(60s, () => terminal.next()) is some(output) { _ = screen.push(output) }
  if not exec.wait_for_end(child) is :exited(0) { panic("it didn't end cleanly") }

  printed = screen.frame(0).text()
  if printed.trim() != "{wanted}3" { panic("it left {printed} on the terminal") }
}
