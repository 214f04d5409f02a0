// Types into the built program, PROGRAM, on a terminal of its own, and checks what it draws.
//
// This needs an optimized build, in which it takes a second or two. A development build checks all
// of an IdMap each time that a value is added, and so times out on this many rows.
import exec
import io
import net
import settings
import tasks
import extra/tui

const member_count = 250_000

// A million rows, the newest first. Each member was renamed in 2005 and 2010, and has a gap in
// 2015.
fn large_history() -> Text {
  var text = "surrogate_key,member_id,name,valid_from,valid_to\n"
  for member in 0..member_count {
    text.add("{member}4,C{member},Zenith Group #{member}#,2016-01-01,\n")
    text.add("{member}3,C{member},Blue Harbor #{member}#,2010-01-01,2015-01-01\n")
    text.add("{member}2,C{member},Acme Industries #{member}#,2005-01-01,2010-01-01\n")
    text.add("{member}1,C{member},Acme Tools #{member}#,2000-01-01,2005-01-01\n")
  }

  text
}

// Plays the program's output on `screen`, which is a terminal emulator, until that shows `text`.
fn wait_for(terminal: net.Conn, edit screen: tui.Pane, text: Str) {
  while not screen.frame(0).text().contains(text) {
    output = tasks.limit_waits(60s, () => terminal.next()) catch _ { none }
    _ = screen.push(output else panic("it didn't show {text}, but {screen.frame(0).text()}"))
  }
}

fn main() {
  program = settings.program("PROGRAM") else panic("PROGRAM isn't set")
  options = exec.Start {
    input: :terminal,
    output: :terminal,
    rows: 24,
    columns: 80,
    input_permit: exec.any_input(),
  }

  io.save("history.csv", large_history())
  :started(child) = exec.start("{program} history.csv", options) else panic("it didn't start")
  terminal = Exec.stream(child, :input) else panic("it has no terminal")
  var screen = tui.Pane.new(80, 24, 0)
  wait_for(terminal, edit screen, "250,000 of 250,000 members")
  terminal.add("tools #123456#".bytes)
  wait_for(terminal, edit screen, "was Acme Tools #123456#, 2000-01-01 to 2004-12-31")

  // Two steps back by version reach the start of the gap, and one more by day leaves it.
  terminal.add("\t\t\t\x1b[D\x1b[D".bytes)
  wait_for(terminal, edit screen, "No version of C123456 covers 2015-01-01.")
  terminal.add("\t\x1b[D".bytes)
  wait_for(terminal, edit screen, "Key for C123456 on 2014-12-31: 1234563")
  terminal.add("\r".bytes)

  // Read to the end, since it can't end while the terminal's buffer is full.
  while tasks.limit_waits(60s, () => terminal.next()) is some(output) { _ = screen.push(output) }
  if not exec.wait_for_end(child) is :exited(0) { panic("it didn't end cleanly") }

  printed = screen.frame(0).text()
  if printed.trim() != "1234563" { panic("it left {printed} on the terminal") }
}
