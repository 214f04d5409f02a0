// Types into the built program, PROGRAM, on a terminal of its own, and checks what it draws. The
// scripts beside this file choose how large a history it's given.
import exec
import io
import random
import settings
import tasks
import extra/tui
import ./key_codes { ctrl_u, enter, left, tab }

// Four rows for each member, the newest first. Each was renamed in 2005 and 2010, and has a gap in
// 2015. `starts_at` follows each start date, and `ends_at` each end date.
fn history(member_count: Int, starts_at: Str = "", ends_at: Str = "") -> Text {
  var text = "surrogate_key,member_id,name,valid_from,valid_to\n"
  for member in 0..member_count {
    text.add("{member}4,C{member},Zenith Group #{member}#,2016-01-01{starts_at},\n")
    for (digit, name, start, end) in [
      (3, "Blue Harbor", "2010-01-01", "2015-01-01"),
      (2, "Acme Industries", "2005-01-01", "2010-01-01"),
      (1, "Acme Tools", "2000-01-01", "2005-01-01"),
    ] {
      text.add("{member}{digit},C{member},{name} #{member}#,{start}{starts_at},{end}{ends_at}\n")
    }
  }

  text
}

fn send(child: exec.Child, keys: Str) {
  terminal = Exec.stream(child, :input) else panic("it has no terminal")
  terminal.add(keys.bytes)
}

fn next_output(child: exec.Child) -> List<u8>? {
  terminal = Exec.stream(child, :input) else panic("it has no terminal")
  terminal.next()
}

// Plays the program's output on `screen`, which is a terminal emulator, until that shows `text`.
fn wait_for(child: exec.Child, edit screen: tui.Pane, text: Str) {
  while not screen.frame(0).text().contains(text) {
    output = tasks.limit_waits(60s, () => next_output(child)) catch _ { none }
    _ = screen.push(output else panic("it didn't show {text}, but {screen.frame(0).text()}"))
  }
}

// Finds the member with the number `wanted` by its first name and then by its id, and returns with
// one of its keys.
pub fn find_a_key(member_count: Int, wanted: Int) {
  io.save("history.csv", history(member_count))

  // Two steps back by version reach the start of the gap, and one more by day leaves it.
  play(member_count, wanted, [
    ("tools #{wanted}#", "was Acme Tools #{wanted}#, 2000-01-01 to 2004-12-31"),
    ("{tab.repeat(3)}{left}{left}", "No version of C{wanted} covers 2015-01-01."),
    ("{tab}{left}", "Key for C{wanted} on 2014-12-31: {wanted}3"),
    (ctrl_u, "Key for C0 on 2014-12-31: 03"),
    ("C{wanted}", "Key for C{wanted} on 2014-12-31: {wanted}3"),
  ])
}

// The same for a file whose times have decimals and zones.
pub fn find_a_timed_key(member_count: Int, wanted: Int) {
  io.save("history.csv", history(member_count, " 09:30:00.250000+02:00", "T07:30:00.25Z"))
  play(member_count, wanted, [
    ("tools #{wanted}#", "#, 2000-01-01 07:30:00 until 2005-01-01 07:30:00"),
    ("{tab.repeat(3)}{left}{left}", "No version of C{wanted} covers 2015-01-01 07:30:00.25 UTC."),
    ("", "C{wanted} has 1 key at another time on this day."),
    ("{tab}{left}", "Key for C{wanted} on 2014-12-31 07:30:00.25 UTC: {wanted}3"),
  ])
}

// Starts the program on history.csv, and waits until it has listed the members.
fn open(member_count: Int, edit screen: tui.Pane) -> exec.Child {
  program = settings.program("PROGRAM") else panic("PROGRAM isn't set")
  options = exec.Start {
    input: :terminal,
    output: :terminal,
    rows: 24,
    columns: 80,
    input_permit: exec.any_input(),
  }

  :started(child) = exec.start("{program} history.csv", options) else panic("it didn't start")
  wait_for(
    child,
    edit screen,
    "{member_count.with_commas()} of {member_count.with_commas()} members",
  )
  child
}

// Presses the last key. The program has 10 s to end with this code and this left on the terminal.
fn end_with(key: Str, child: exec.Child, edit screen: tui.Pane, exit_code: Int, printed: Str) {
  send(child, key)

  // Read to the end, since it can't end while the terminal's buffer is full.
  tasks.limit_waits(10s, () => {
    while next_output(child) is some(output) { _ = screen.push(output) }
  }) catch _ {
    panic("after 10 s it still showed {screen.frame(0).text()}")
  }

  if not (exec.wait_for_end(child) is :exited(code) and code == exit_code) {
    panic("it didn't exit with {exit_code}")
  }

  remains = screen.frame(0).text()
  if remains.trim() != printed { panic("it left {remains} on the terminal") }
}

// Types each step's keys and waits for its text. Enter then has to print the member's third key.
fn play(member_count: Int, wanted: Int, steps: [(Str, Str)]) {
  var screen = tui.Pane.new(80, 24, 0)
  child = open(member_count, edit screen)
  for (keys, text) in steps {
    send(child, keys)
    wait_for(child, edit screen, text)
  }

  end_with(enter, child, edit screen, exit_code: 0, printed: "{wanted}3")
}

const million = 1_000_000

// Saves a million members. Each has its number as its key, and at the end of its name.
pub fn save_a_million(name_of: fn(Int) -> Text) {
  var text = "surrogate_key,member_id,name,valid_from,valid_to\n"
  for member in 0..million {
    text.add("{member},C{member},{name_of(member)} {member},2010-01-01,\n")
  }

  io.save("history.csv", text, durable: false)
}

const title_words = "Stainless Steel Insulated Water Bottle Straw Lid Double Wall Vacuum Flask Cold Hot Leak Proof Travel School Office Large Black".words()
  .map(word => copy word)

// Returns a product's title. Member 123456 is always a stainless steel water bottle.
pub fn title(member: Int, word_count: Int) -> Text {
  var rng = random.new(u64(member))
  List
    .filled_by(word_count, at => {
      copy title_words[if member == 123_456 and at < 5 { at } else { rng.below(title_words.size) }]
    })
    .join(" ")
}

// Types a search of those million, with `pause` after each letter and no look at the screen.
pub fn type_ahead(text: Str, pause: Duration, last_key: Str, exit_code: Int, printed: Str = "") {
  var screen = tui.Pane.new(80, 24, 0)
  child = open(million, edit screen)
  for char in text.chars {
    send(child, "{char}")
    tasks.limit_waits(pause, () => {
      while next_output(child) is some(output) { _ = screen.push(output) }
    }) catch _ {}
  }

  end_with(last_key, child, edit screen, exit_code, printed)
}

// A development build checks all of an IdMap each time that a value is added, so a million rows
// would take it a quarter of an hour. It's the one kind of build with no .needs file beside it.
pub fn skip_unless_optimized() -> Bool {
  program = Env.get("PROGRAM") else panic("PROGRAM isn't set")
  if io.exists("{program}.needs") { return false }

  skip_file = Env.get("SKIP_FILE") else panic("SKIP_FILE isn't set")
  io.save("{skip_file}", "it needs the optimized build that --thorough makes")
  true
}
