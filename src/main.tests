// These tests run the real main on a simulated machine.
import exec { Script }
import time
import extra/tui
import server/scenarios { HostProcess, becomes_true, run_command, start_command, write_file }

const header = "surrogate_key,member_id,name,valid_from,valid_to\n"

const history = """
  surrogate_key,member_id,name,valid_from,valid_to
  101,C1,Acme Tools,2010-01-01,2015-07-01
  102,C1,Zenith Group,2015-07-01,
  201,C2,Blue Harbor,2012-03-01,2018-01-01
  """

fn on_machine(scene: fn()) {
  scenarios.run(main, autostart: false, files: [("history.csv", history.bytes)], scene)
}

fn screen(app: HostProcess) -> Text {
  var pane = tui.Pane.new(80, 24, 0)
  _ = pane.push(app.terminal_output().bytes)
  pane.frame(0).text()
}

// Types the keys, and waits for the screen to show the text.
fn press(app: HostProcess, keys: Str, expected: Str) {
  app.type_text(keys)
  expect becomes_true(1s, () => screen(app).contains(expected))
}

fn open(arguments: Str) -> HostProcess {
  app = start_command(arguments, has_terminal: true)
  press(app, "", "Esc quit")
  app
}

fn refusal(arguments: Str) -> Text {
  ended = run_command(arguments)
  expect ended.exit_code == 2 and ended.stdout == ""
  ended.stderr
}

// Types the keys, waits for the screen to show the text, and returns what Enter prints.
fn printed_after(arguments: Str, keys: Str, expected: Str) -> Text {
  app = start_command(arguments, has_piped_output: true, has_terminal: true)
  press(app, "", "Esc quit")
  press(app, keys, expected)
  app.type_text("\r")
  expect app.wait_for_exit(1s) == 0
  app.stdout()
}

test "a member is found by its old name, and Esc leaves the screen" with scenarios {
  on_machine(() => {
    app = open("history.csv")
    press(app, "acme", "was Acme Tools")
    app.type_text("\x1b")
    expect app.wait_for_exit(1s) == 1 and not screen(app).contains("Acme")
  })
}

test "Enter prints the key that's shown, and nothing else goes to a pipe" with scenarios {
  on_machine(() => {
    app = start_command("history.csv --date 2015-07-01", has_piped_output: true, has_terminal: true)
    press(app, "", "Esc quit")
    press(app, "acme", "2015-07-01: 102")
    press(app, "\x1b[D", "2015-06-30: 101")

    // A key that's typed after Enter mustn't change the answer.
    app.type_text("\r\x1b[C")
    expect app.wait_for_exit(1s) == 0 and app.stdout() == "101\n"
  })
}

test "a name that's typed in full gets its own key" with scenarios {
  on_machine(() => {
    write_file(
      "tiles.csv",
      header + """
        1,P1,Tile 2 x 20,2010-01-01,
        2,P2,Tile 20 x 20,2010-01-01,
        3,P3,Tile 20 x 40,2010-01-01,
        4,P4,Tile 40 x 20,2010-01-01,
        """,
    )
    expect printed_after("tiles.csv", "Tile 20 x 20", "4 of 4 members") == "2\n"
    expect printed_after("tiles.csv", " TILE  40 x 20 ", "2 of 4 members") == "4\n"
  })
}

test "so does an old name, though another member's current name is like it" with scenarios {
  on_machine(() => {
    write_file(
      "smiths.csv",
      header + """
        1,C1,Smith & Co,2010-01-01,
        2,C2,Smith & Smith,2010-01-01,2015-01-01
        3,C2,Zenith,2015-01-01,
        """,
    )
    beneath = "was Smith & Smith, 2010-01-01 to 2014-12-31"
    expect printed_after("smiths.csv --date 2012-06-01", "smith & smith", beneath) == "2\n"
    expect printed_after("smiths.csv", "smith & smith\x1b[B", "Key for C1") == "1\n"
  })
}

test "no key is printed after Esc or Ctrl-C" with scenarios {
  on_machine(() => {
    app = start_command("history.csv --date 2015-07-01", has_piped_output: true, has_terminal: true)
    press(app, "", "2015-07-01: 201")
    (key, exit_code) = each(("\x1b", 1), ("\x03", 130))
    app.type_text(key)
    expect app.wait_for_exit(1s) == exit_code and app.stdout() == ""
  })
}

test "Ctrl-Y gives the key to the desktop's clipboard, if there is one" with scenarios {
  on_machine(() => {
    Exec.only_scripts = true
    press(open("history.csv --date 2015-07-01"), "\x19", "Couldn't copy")

    Exec.register("xclip", Script { steps: [:read_to_end] })
    press(open("DISPLAY=:0 history.csv --date 2015-07-01"), "\x19", "Copied 201.")
    expect Exec.stdin_of(0) == "201"
  })
}

test "the date starts as today in the user's time zone, or as --date says" with scenarios {
  on_machine(() => {
    for (setting, offset) in [("TZ=EAST-14", 14h), ("TZ=WEST+12", -12h)] {
      press(open("{setting} history.csv"), "", "← {time.date(Clock.now() + offset)} →")
    }

    press(open("history.csv --date 2015-06-30"), "zen", "Key for C1 on 2015-06-30: 101")
    expect refusal("history.csv --date 2015-06-31").contains("--date")
  })
}

test "Ctrl-C isn't a success" with scenarios {
  on_machine(() => {
    app = open("history.csv")
    app.type_text("\x03")
    expect app.wait_for_exit(1s) == 130
  })
}

test "the terminal is put back after SIGTERM" with scenarios {
  on_machine(() => {
    app = open("history.csv")
    app.signal(:term)
    expect app.wait_for_exit(1s) == 143 and not screen(app).contains("Esc quit")
  })
}

test "options say what the columns are" with scenarios {
  on_machine(() => {
    write_file("stores.csv", "a,b,c,d,e\n1,S1,Acme,2010-01-01,2010-12-31\n2,S1,Birch,2011-01-01,\n")
    app = open("stores.csv --key a --member b --name c --from d --to e --inclusive-end")
    press(app, "acme", "was Acme, 2010-01-01 to 2010-12-31")
  })
}

test "an overlap stops the load, and names both rows" with scenarios {
  on_machine(() => {
    expect refusal("history.csv --inclusive-end")
      == "old-names: history.csv: member C1 has versions that overlap on 2015-07-01: "
        + "row 2 (key 101, 2010-01-01 to 2015-07-01) and row 3 (key 102, from 2015-07-01)\n"
  })
}

test "NULL is never returned as a key, but may be a name or part of a member" with scenarios {
  on_machine(() => {
    write_file("key.csv", header + "NULL,C1,Acme,2010-01-01,\n")
    expect refusal("key.csv") == "old-names: key.csv: row 2: surrogate_key is blank\n"

    write_file("name.csv", header + "7,NULL-1,NULL,2010-01-01,\n")
    expect printed_after("name.csv", "null", "Key for NULL-1") == "7\n"
  })
}

test "the unknown member's key keeps its sign" with scenarios {
  on_machine(() => {
    write_file("unknown.csv", header + "-1,-1,Unknown,1900-01-01,\n")
    expect printed_after("unknown.csv", "", "Key for -1") == "-1\n"
  })
}

test "it says why it can't start" with scenarios {
  on_machine(() => {
    write_file("short.csv", history + "\n301,C3\n")
    expect refusal("short.csv").contains("a different number of cells than the header, on line 5")
    expect refusal("lost.csv") == "old-names: lost.csv: no such file or folder\n"
    expect refusal("history.csv --key sk").contains("no column named sk")
    expect refusal("history.csv").contains("can't use the terminal")
    expect refusal("TZ=Nowhere/Land history.csv").contains("can't tell today's date")
  })
}
