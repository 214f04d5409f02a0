// Types into the built program, PROGRAM, on a terminal of its own, and checks what it draws. The
// scripts beside this file choose its history, and what to type.
import exec
import io
import settings
import tasks
import extra/tui
import ./key_codes { enter }

fn send(child: exec.Child, keys: Str) {
  terminal = Exec.stream(child, :input) else panic("it has no terminal")
  terminal.add(keys.bytes)
}

fn next_output(child: exec.Child) -> List<u8>? {
  terminal = Exec.stream(child, :input) else panic("it has no terminal")
  terminal.next()
}

// Plays the program's output on `screen`, which is a terminal emulator, until that shows `text`.
fn wait_for(child: exec.Child, edit screen: tui.Pane, text: Str) {
  while not screen.frame(0).text().contains(text) {
    output = tasks.limit_waits(60s, () => next_output(child)) catch _ { none }
    _ = screen.push(output else panic("it didn't show {text}, but {screen.frame(0).text()}"))
  }
}

// Starts the program on history.csv, and waits until it has listed the members.
fn open(member_count: Int, edit screen: tui.Pane) -> exec.Child {
  program = settings.program("PROGRAM") else panic("PROGRAM isn't set")
  options = exec.Start {
    input: :terminal,
    output: :terminal,
    rows: 24,
    columns: 80,
    input_permit: exec.any_input(),
  }

  :started(child) = exec.start("{program} history.csv", options) else panic("it didn't start")
  wait_for(
    child,
    edit screen,
    "{member_count.with_commas()} of {member_count.with_commas()} members",
  )
  child
}

// Presses the last key. The program has 10 s to end with this code and this left on the terminal.
fn end_with(key: Str, child: exec.Child, edit screen: tui.Pane, exit_code: Int, printed: Str) {
  send(child, key)

  // Read to the end, since it can't end while the terminal's buffer is full.
  tasks.limit_waits(10s, () => {
    while next_output(child) is some(output) { _ = screen.push(output) }
  }) catch _ {
    panic("after 10 s it still showed {screen.frame(0).text()}")
  }

  if not (exec.wait_for_end(child) is :exited(code) and code == exit_code) {
    panic("it didn't exit with {exit_code}")
  }

  remains = screen.frame(0).text()
  if remains.trim() != printed { panic("it left {remains} on the terminal") }
}

// Types each step's keys and waits for its text. Enter then has to print `printed`.
pub fn play(member_count: Int, steps: [(Text, Text)], printed: Str) {
  var screen = tui.Pane.new(80, 24, 0)
  child = open(member_count, edit screen)
  for (keys, text) in steps {
    send(child, keys)
    wait_for(child, edit screen, text)
  }

  end_with(enter, child, edit screen, exit_code: 0, printed: printed)
}

// Types a search, with `pause` after each letter and no look at the screen.
pub fn type_ahead(
  member_count: Int,
  text: Str,
  pause: Duration,
  last_key: Str,
  exit_code: Int,
  printed: Str = "",
) {
  var screen = tui.Pane.new(80, 24, 0)
  child = open(member_count, edit screen)
  for char in text.chars {
    send(child, "{char}")
    tasks.limit_waits(pause, () => {
      while next_output(child) is some(output) { _ = screen.push(output) }
    }) catch _ {}
  }

  end_with(last_key, child, edit screen, exit_code, printed)
}

// A development build checks all of an IdMap each time that a value is added, so a million rows
// would take it a quarter of an hour. It's the one kind of build with no .needs file beside it.
pub fn skip_unless_optimized() -> Bool {
  program = Env.get("PROGRAM") else panic("PROGRAM isn't set")
  if io.exists("{program}.needs") { return false }

  skip_file = Env.get("SKIP_FILE") else panic("SKIP_FILE isn't set")
  io.save("{skip_file}", "it needs the optimized build that --thorough makes")
  true
}
