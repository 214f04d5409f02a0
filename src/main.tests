// These tests run the real main on a simulated machine.
import exec { Script }
import tasks
import extra/tui
import server/scenarios { HostProcess, becomes_true, run_command, start_command, write_file }
import /test/key_codes { backspace, ctrl_c, ctrl_y, down, enter, escape, left, pasted, right, tab }

const header = "surrogate_key,member_id,name,valid_from,valid_to\n"

const history = header + """
  101,C1,Acme Tools,2010-01-01,2015-07-01
  102,C1,Zenith Group,2015-07-01,
  201,C2,Blue Harbor,2012-03-01,2018-01-01
  """

const with_ids = header + """
  1,C-100,Acme Tools,2009-03-01,2014-07-01
  2,C-100,Zenith Group,2014-07-01,
  3,C-1001,Birch,2010-01-01,
  4,C-200,Depot C-100 North,2010-01-01,
  5,007,Cedar,2010-01-01,
  6,7,Delta,2010-01-01,2012-01-01
  7,c-100,Elm,2010-01-01,
  """

const renamed_twice_in_a_day = header + """
  1,C1,Acme,2010-01-01 08:00:00,2016-03-01 09:00:00
  2,C1,Birch,2016-03-01 09:00,2016-03-01T14:30:00.250
  3,C1,Cedar,2016-03-01 14:30:00.25,9999-12-31 23:59:59.999
  """

const example: Str = embed "../example/customers.csv"

fn on_machine(scene: fn()) {
  files = [
    ("history.csv", history.bytes),
    ("ids.csv", with_ids.bytes),
    ("timed.csv", renamed_twice_in_a_day.bytes),
    ("customers.csv", example.bytes),
  ]
  scenarios.run(main, autostart: false, files: files, scene)
}

// Starts the program, and waits for its screen. If it's piped, its output is only the key.
fn open(arguments: Str, is_piped: Bool = false) -> HostProcess {
  app = start_command(arguments, has_piped_output: is_piped, has_terminal: true)
  press(app, "", "Esc quit")
  app
}

// Types the keys, and waits for the screen to show the text.
fn press(app: HostProcess, keys: Str, expected: Str) {
  app.type_text(keys)
  expect becomes_true(1s, () => screen(app).contains(expected))
}

fn screen(app: HostProcess) -> Text {
  var pane = tui.Pane.new(80, 24, 0)
  _ = pane.push(app.terminal_output().bytes)
  pane.frame(0).text()
}

fn line_under(app: HostProcess, text: Str) -> Text {
  shown = screen(app)
  lines = shown.lines()
  at = lines.find_where(line => line.contains(text)) else panic("{text} isn't shown")
  lines[at + 1].trim()
}

// Returns the lines between the first two rules, with single spaces between their words.
fn hit_lines(app: HostProcess) -> List<Text> {
  shown = screen(app)
  lines = shown.lines()
  between_rules = lines.split_where(line => line.contains("──"))[1]
  between_rules.map(line => line.words().list().join(" ")).filter(line => line != "")
}

fn printed_by_enter(app: HostProcess) -> Text {
  app.type_text(enter)
  expect app.wait_for_exit(1s) == 0
  app.stdout()
}

// Types the keys, waits for the screen to show the text, and returns what Enter prints.
fn printed_after(arguments: Str, keys: Str, expected: Str) -> Text {
  app = open(arguments, is_piped: true)
  press(app, keys, expected)
  printed_by_enter(app)
}

// Types the search in a new run on these rows, and returns the hits and what Enter prints.
fn searched(rows: Str, keys: Str, options: Str = "") -> (List<Text>, Text) {
  write_file("rows.csv", header + rows)
  app = open("rows.csv {options}", is_piped: true)

  // Keys are taken in order, so the search is all there once the screen shows Tab's effect.
  press(app, keys + tab, "[month]")
  (hit_lines(app), printed_by_enter(app))
}

fn refusal(arguments: Str) -> Text {
  ended = run_command(arguments)
  expect ended.exit_code == 2 and ended.stdout == ""
  ended.stderr
}

// ## Starting and leaving

test "the example in README.md runs as it's shown" with scenarios {
  on_machine(() => {
    app = open("customers.csv --date 2016-03-01", is_piped: true)
    press(app, "acme", "Key for C-100 on 2016-03-01: 1005")
    expect hit_lines(app)
      == ["Zenith Group C-100", "was Acme Tools, 2009-03-01 to 2014-06-30", "Acme Bakery C-500"]
    expect printed_by_enter(app) == "1005\n"
  })
}

test "--help says that ids are searched" with scenarios {
  on_machine(() => {
    expect run_command("--help").stdout.contains("any name that it has had, or by its id.")
  })
}

test "it says why it can't start" with scenarios {
  on_machine(() => {
    write_file("short.csv", history + "\n301,C3\n")
    expect refusal("short.csv").contains("a different number of cells than the header, on line 5")
    expect refusal("lost.csv") == "old-names: lost.csv: no such file or folder\n"
    expect refusal("history.csv --key sk").contains("no column named sk")
    expect refusal("history.csv").contains("can't use the terminal")
    expect refusal("TZ=Nowhere/Land history.csv").contains("can't tell today's date")
  })
}

test "a member is found by its old name, and Esc leaves the screen" with scenarios {
  on_machine(() => {
    app = open("history.csv")
    press(app, "acme", "was Acme Tools")
    app.type_text(escape)
    expect app.wait_for_exit(1s) == 1 and not screen(app).contains("Acme")
  })
}

test "Enter prints the key that's shown, and nothing else goes to a pipe" with scenarios {
  on_machine(() => {
    app = open("history.csv --date 2015-07-01", is_piped: true)
    press(app, "acme", "2015-07-01: 102")
    press(app, left, "2015-06-30: 101")

    // A key that's typed after Enter mustn't change the answer.
    app.type_text("{enter}{right}")
    expect app.wait_for_exit(1s) == 0 and app.stdout() == "101\n"
  })
}

test "no key is printed after Esc or Ctrl-C" with scenarios {
  on_machine(() => {
    app = open("history.csv --date 2015-07-01", is_piped: true)
    press(app, "", "2015-07-01: 201")
    (key, exit_code) = each((escape, 1), (ctrl_c, 130))
    app.type_text(key)
    expect app.wait_for_exit(1s) == exit_code and app.stdout() == ""
  })
}

test "Ctrl-C isn't a success" with scenarios {
  on_machine(() => {
    app = open("history.csv")
    app.type_text(ctrl_c)
    expect app.wait_for_exit(1s) == 130
  })
}

test "the terminal is put back after SIGTERM" with scenarios {
  on_machine(() => {
    app = open("history.csv")
    app.signal(:term)
    expect app.wait_for_exit(1s) == 143 and not screen(app).contains("Esc quit")
  })
}

test "Ctrl-Y gives the key to the desktop's clipboard, if there is one" with scenarios {
  on_machine(() => {
    Exec.only_scripts = true
    press(open("history.csv --date 2015-07-01"), ctrl_y, "Couldn't copy")

    Exec.register("xclip", Script { steps: [:read_to_end] })
    press(open("DISPLAY=:0 history.csv --date 2015-07-01"), ctrl_y, "Copied 201.")
    expect Exec.stdin_of(0) == "201"
  })
}

// ## Loading

test "options say what the columns are" with scenarios {
  on_machine(() => {
    write_file("stores.csv", "a,b,c,d,e\n1,S1,Acme,2010-01-01,2010-12-31\n2,S1,Birch,2011-01-01,\n")
    app = open("stores.csv --key a --member b --name c --from d --to e --inclusive-end")
    press(app, "acme", "was Acme, 2010-01-01 to 2010-12-31")
  })
}

test "NULL is never returned as a key, but may be a name or part of a member" with scenarios {
  on_machine(() => {
    write_file("key.csv", header + "NULL,C1,Acme,2010-01-01,\n")
    expect refusal("key.csv") == "old-names: key.csv: row 2: surrogate_key is blank\n"

    write_file("name.csv", header + "7,NULL-1,NULL,2010-01-01,\n")
    expect printed_after("name.csv", "null", "Key for NULL-1") == "7\n"
  })
}

test "Null is blank in a key, a member or an end, but is still a name" with scenarios {
  on_machine(() => {
    write_file("key.csv", header + "Null,C1,Acme,2010-01-01,")
    expect refusal("key.csv") == "old-names: key.csv: row 2: surrogate_key is blank\n"

    write_file("member.csv", header + "1,nULL,Acme,2010-01-01,")
    expect refusal("member.csv") == "old-names: member.csv: row 2: member_id is blank\n"

    expect searched("1,C1,Null,2010-01-01,Null", "") == (["Null C1"], "1\n")
  })
}

test "the unknown member's key keeps its sign" with scenarios {
  on_machine(() => {
    write_file("unknown.csv", header + "-1,-1,Unknown,1900-01-01,\n")
    expect printed_after("unknown.csv", "", "Key for -1") == "-1\n"
  })
}

test "two stray quotes merge rows, even in a file of tabs" with scenarios {
  on_machine(() => {
    rows = "1,C1,\"Big Acme,2010-01-01,\n2,C2,Pipe 12\",2012-01-01,"
    write_file("t.csv", (header + rows).replace(",", "\t"))
    app = open("t.csv", is_piped: true)
    press(app, "", "1 of 1 member")
    expect line_under(app, "Versions").starts_with("▶ from 2012-01-01")
    expect line_under(app, "▶") == "" and screen(app).contains("Key for C1")
    expect printed_by_enter(app) == "1\n"
  })
}

test "a time that's impossible or runs backward is refused, but one that's replaced at once loads"
    with scenarios {
  on_machine(() => {
    write_file("t.csv", header + "1,C1,Acme,2010-01-01 24:00:00,")
    expect refusal("t.csv").contains("row 2: valid_from isn't a time")
    write_file("t.csv", header + "1,C1,Acme,2010-01-01 10:00:01,2010-01-01 10:00:00")
    expect refusal("t.csv").contains("row 2: valid_to 2010-01-01 10:00:00 is before valid_from")

    write_file("t.csv", header + "1,C1,Acme,2010-01-01 10:00,2010-01-01 10:00")
    shown = screen(open(`t.csv --date "2010-01-01 10:00"`))
    expect shown.contains("replaced at once at 2010-01-01 10:00:00")
    expect shown.contains("No version of C1 covers 2010-01-01 10:00:00.")
    expect not shown.contains("this day")
  })
}

test "an overlap stops the load, and names both rows" with scenarios {
  on_machine(() => {
    expect refusal("history.csv --inclusive-end")
      == "old-names: history.csv: member C1 has versions that overlap on 2015-07-01: "
        + "row 2 (key 101, 2010-01-01 to 2015-07-01) and row 3 (key 102, from 2015-07-01)\n"
  })
}

test "of several overlaps, the one that begins earliest is named" with scenarios {
  on_machine(() => {
    write_file(
      "t.csv",
      header + """
        1,C1,Acme,2015-01-01,
        2,C1,Birch,2018-01-01,
        3,C2,Cedar,2010-01-01,
        4,C2,Elm,2012-01-01,
        """,
    )
    expect refusal("t.csv")
      == "old-names: t.csv: member C2 has versions that overlap on 2012-01-01: "
        + "row 4 (key 3, from 2010-01-01) and row 5 (key 4, from 2012-01-01)\n"
  })
}

test "a mark after an id doesn't hide an overlap" with scenarios {
  on_machine(() => {
    write_file("t.csv", header + "1,C1,Acme,2010-01-01,\n2,C1\u{200e},Birch,2012-01-01,")
    expect refusal("t.csv")
      == "old-names: t.csv: member C1 has versions that overlap on 2012-01-01: "
        + "row 2 (key 1, from 2010-01-01) and row 3 (key 2, from 2012-01-01)\n"
  })
}

// ## Searching by name

test "a name that's typed in full gets its own key" with scenarios {
  on_machine(() => {
    write_file(
      "tiles.csv",
      header + """
        1,P1,Tile 2 x 20,2010-01-01,
        2,P2,Tile 20 x 20,2010-01-01,
        3,P3,Tile 20 x 40,2010-01-01,
        4,P4,Tile 40 x 20,2010-01-01,
        """,
    )
    expect printed_after("tiles.csv", "Tile 20 x 20", "4 of 4 members") == "2\n"
    expect printed_after("tiles.csv", " TILE  40 x 20 ", "2 of 4 members") == "4\n"
  })
}

test "so does an old name, though another member's current name is like it" with scenarios {
  on_machine(() => {
    write_file(
      "smiths.csv",
      header + """
        1,C1,Smith & Co,2010-01-01,
        2,C2,Smith & Smith,2010-01-01,2015-01-01
        3,C2,Zenith,2015-01-01,
        """,
    )
    beneath = "was Smith & Smith, 2010-01-01 to 2014-12-31"
    expect printed_after("smiths.csv --date 2012-06-01", "smith & smith", beneath) == "2\n"
    expect printed_after("smiths.csv", "smith & smith{down}", "Key for C1") == "1\n"
  })
}

test "a curly apostrophe and a straight one find each other" with scenarios {
  on_machine(() => {
    rows = "1,C1,O’Brien Ltd,2010-01-01,\n2,C2,Tom O'Brien Ltd,2010-01-01,"
    expect searched(rows, "O'Brien Ltd") == (["O’Brien Ltd C1", "Tom O'Brien Ltd C2"], "1\n")
    expect searched(rows, "Tom O’Brien Ltd") == (["Tom O'Brien Ltd C2"], "2\n")
    press(open("rows.csv"), "zzz", "No member has had a name like that, or has that id.")
  })
}

test "a long dash and full-width letters are found by plain ones, and shown as written"
    with scenarios {
  on_machine(() => {
    rows = """
      1,C1,Acme – North,2010-01-01,2015-01-01
      2,C1,Birch,2015-01-01,
      3,C2,Ａｃｍｅ,2010-01-01,
      """
    beneath = "was Acme – North, 2010-01-01 to 2014-12-31"
    expect searched(rows, "Acme - North", "--date 2012-01-01") == (["Birch C1", beneath], "1\n")
    expect searched(rows, "acme", "--date 2012-01-01")
      == (["Ａｃｍｅ C2", "Birch C1", beneath], "3\n")
  })
}

const two_darcys = """
  1,C1,D’Arcy,2010-01-01,
  2,C2,D'Arcy,2010-01-01,2012-01-01
  3,C2,Elm,2012-01-01,
  """

test "among exact names, the apostrophe that was typed comes first" with scenarios {
  on_machine(() => {
    beneath = "was D'Arcy, 2010-01-01 to 2011-12-31"
    expect searched(two_darcys, "D'Arcy") == (["Elm C2", beneath, "D’Arcy C1"], "3\n")
    expect searched(two_darcys, "D’Arcy") == (["D’Arcy C1", "Elm C2", beneath], "1\n")
  })
}

test "a name, Down and Enter in one burst print the second hit's key" with scenarios {
  on_machine(() => {
    write_file("rows.csv", header + two_darcys)
    app = open("rows.csv", is_piped: true)
    app.type_text("D'Arcy{down}{enter}")
    expect app.wait_for_exit(1s) == 0 and app.stdout() == "1\n"
  })
}

test "the typed apostrophe counts for more than the typed accents, beneath a hit too"
    with scenarios {
  on_machine(() => {
    rows = """
      1,C1,L’Été,2010-01-01,2012-01-01
      2,C1,L'Ete,2012-01-01,2014-01-01
      3,C1,Elm,2014-01-01,
      4,C2,L’Été,2010-01-01,
      """
    expect searched(rows, "l'été")
      == (["Elm C1", "was L'Ete, 2012-01-01 to 2013-12-31", "L’Été C2"], "3\n")
    expect searched(rows, "l’ete")
      == (["L’Été C2", "Elm C1", "was L’Été, 2010-01-01 to 2011-12-31"], "4\n")
  })
}

test "an invisible mark isn't a letter of a name, or of what's pasted" with scenarios {
  on_machine(() => {
    rows = "1,C1,Acme\u{200e},2010-01-01,\n2,C2,Acme A,2010-01-01,"
    expect searched(rows, "Acme") == (["Acme C1", "Acme A C2"], "1\n")
    expect searched(rows, pasted("Ac\u{ad}me")) == (["Acme C1", "Acme A C2"], "1\n")
    expect searched(rows, pasted("\u{202a}C2\u{202c}")) == (["Acme A C2"], "2\n")
  })
}

test "two names that differ only in a mark are dated as one" with scenarios {
  on_machine(() => {
    rows = """
      1,C1,Ac\u{200e}me,2010-01-01,2012-01-01
      2,C1,Acme,2012-01-01,2015-01-01
      3,C1,Birch,2015-01-01,
      """
    expect searched(rows, "acme", "--date 2011-01-01")
      == (["Birch C1", "was Acme, 2010-01-01 to 2014-12-31"], "1\n")
  })
}

test "an old name's dates span a gap, which still has no key" with scenarios {
  on_machine(() => {
    write_file(
      "t.csv",
      header + """
        1,C1,Acme,2010-01-01,2011-01-01
        2,C1,Acme,2014-01-01,2016-01-01
        3,C1,Birch,2016-01-01,
        """,
    )
    app = open("t.csv --date 2012-06-01")
    press(app, "acme", "was Acme, 2010-01-01 to 2015-12-31")
    expect screen(app).contains("No version of C1 covers 2012-06-01.")
    press(app, "{tab.repeat(3)}{right}", "Key for C1 on 2014-01-01: 2")
  })
}

// ## Searching by id

test "an id selects its member, ahead of a name that has it" with scenarios {
  on_machine(() => {
    app = open("ids.csv --date 2012-01-01", is_piped: true)
    expect screen(app).contains("or an id")
    press(app, "C-100", "2 of 6 members")
    expect hit_lines(app) == ["Zenith Group C-100", "Depot C-100 North C-200"]
    expect screen(app).contains("Key for C-100 on 2012-01-01: 1")

    (keys, printed) = each(("", "1\n"), (down, "4\n"))
    app.type_text(keys)
    expect printed_by_enter(app) == printed
  })
}

test "part of an id finds only names" with scenarios {
  on_machine(() => {
    app = open("ids.csv --date 2012-01-01", is_piped: true)
    press(app, "C-1001", "1 of 6 members")
    expect hit_lines(app) == ["Birch C-1001"]
    expect screen(app).contains("Key for C-1001 on 2012-01-01: 3")
    press(app, backspace, "Key for C-100 on 2012-01-01: 1")
    expect hit_lines(app) == ["Zenith Group C-100", "Depot C-100 North C-200"]
    press(app, backspace, "1 of 6 members")
    expect hit_lines(app) == ["Depot C-100 North C-200"] and printed_by_enter(app) == "4\n"
  })
}

test "an id's case counts" with scenarios {
  on_machine(() => {
    app = open("ids.csv --date 2012-01-01", is_piped: true)
    press(app, "c-100", "2 of 6 members")
    expect hit_lines(app) == ["Elm c-100", "Depot C-100 North C-200"]
    expect printed_by_enter(app) == "7\n"
  })
}

test "its leading zeros count too, but not the spaces around it" with scenarios {
  on_machine(() => {
    app = open("ids.csv --date 2012-01-01", is_piped: true)
    press(app, " 007 ", "1 of 6 members")
    expect hit_lines(app) == ["Cedar 007"] and printed_by_enter(app) == "5\n"
  })
}

test "a space inside an id counts, and a timed file answers for it as usual" with scenarios {
  on_machine(() => {
    write_file(
      "t.csv",
      header + """
        1,S 12,Acme,2010-01-01 08:00,2016-03-01 09:00
        2,S 12,Birch,2016-03-01 09:00,
        3,S12,Cedar,2010-01-01 08:00,
        """,
    )
    spaced = open("t.csv --date 2016-03-01")
    press(spaced, "S 12", "1 of 2 members")
    expect hit_lines(spaced) == ["Birch S 12"]
    expect line_under(spaced, "Key for S 12 on 2016-03-01 00:00:00: 1")
      == "S 12 has 1 key at another time on this day."

    joined = open("t.csv --date 2016-03-01", is_piped: true)
    press(joined, "S12", "1 of 2 members")
    expect hit_lines(joined) == ["Cedar S12"] and printed_by_enter(joined) == "3\n"
  })
}

test "a long dash counts as a plain one in a name, but not in an id" with scenarios {
  on_machine(() => {
    rows = "1,A-1,Birch,2010-01-01,\n2,C2,A–1,2010-01-01,\n3,C3,A-1 Depot,2010-01-01,"
    expect searched(rows, "A-1") == (["A–1 C2", "Birch A-1", "A-1 Depot C3"], "2\n")
    expect searched(rows, "A–1") == (["A–1 C2", "A-1 Depot C3"], "2\n")
  })
}

test "a surrogate key finds nobody" with scenarios {
  on_machine(() => {
    app = open("ids.csv --date 2012-01-01", is_piped: true)
    press(app, "5", "0 of 6 members")
    expect hit_lines(app) == ["No member has had a name like that, or has that id."]
  })
}

test "a member that's found by its id has no key on a date that it doesn't cover" with scenarios {
  on_machine(() => {
    app = open("ids.csv --date 2012-01-01", is_piped: true)
    press(app, "7", "No version of 7 covers 2012-01-01.")
    expect hit_lines(app) == ["Delta 7"]
    press(app, enter, "There's no key to return.")
    press(app, left, "Key for 7 on 2011-12-31: 6")
    expect printed_by_enter(app) == "6\n"
  })
}

// ## Now, and --date

test "the date starts as today in the user's time zone, or as --date says" with scenarios {
  on_machine(() => {
    for (setting, offset) in [("TZ=EAST-14", 14h), ("TZ=WEST+12", -12h)] {
      press(open("{setting} history.csv"), "", "← {time.date(Clock.now() + offset)} →")
    }

    press(open("history.csv --date 2015-06-30"), "zen", "Key for C1 on 2015-06-30: 101")
    expect refusal("history.csv --date 2015-06-31").contains("--date")
  })
}

test "now is the whole second, in UTC if a timed file has zones and otherwise in the user's"
    with scenarios {
  on_machine(() => {
    (setting, offset) = each(("TZ=EAST-14", 14h), ("TZ=WEST+12", -12h))
    _ = tasks.sleep(1700ms)
    (start, shown) = each(
      ("10:00", zone.format("%F %T", Clock.now() + offset)),
      ("10:00Z", zone.format("%F %T UTC", Clock.now())),
      ("00:00Z", zone.format("%F", Clock.now() + offset)),
    )
    write_file("t.csv", header + "1,C1,Acme,1900-01-01 {start},")
    press(open("{setting} t.csv"), "", "Key for C1 on {shown}: 1")
  })
}

test "now decides the current name, whatever --date says" with scenarios {
  on_machine(() => {
    [before, after] =
      [-1m, 1m].map(gap => zone.format("%F %T", Clock.now() + gap)) else panic("there are two")
    write_file(
      "t.csv",
      header + "1,C1,Acme,1900-01-01,{before}\n2,C1,Birch,{before},{after}\n3,C1,Cedar,{after},",
    )
    app = open("TZ=UTC0 t.csv --date 1950-01-01")
    press(app, "c", "will be Cedar, from {after}")
    expect screen(app).lines()[3].contains("Birch")
  })
}

test "a bare --date is midnight, and an old name is shown with its times" with scenarios {
  on_machine(() => {
    app = open("timed.csv --date 2016-03-01")
    press(app, "", "Key for C1 on 2016-03-01 00:00:00: 1")
    expect line_under(app, "Key for") == "C1 has 2 keys at other times on this day."

    beneath = "was Birch, 2016-03-01 09:00:00 until 2016-03-01 14:30:00"
    press(app, "birch", beneath)

    // Cedar is there once as the hit, and once in the table.
    expect screen(app).contains("1 of 1 member") and screen(app).count("Cedar") == 2
    expect printed_after("timed.csv --date 2016-03-01", "birch", beneath) == "1\n"
  })
}

test "--date counts to the last decimal" with scenarios {
  on_machine(() => {
    expect printed_after(`timed.csv --date "2016-03-01 14:30:00.249999999"`, "", "Key for") == "2\n"
    expect printed_after("timed.csv --date 2010-01-01T08:00", "", "Key for") == "1\n"

    app = open("timed.csv --date 2010-01-01")
    press(app, "", "No version of C1 covers 2010-01-01 00:00:00.")
    expect line_under(app, "No version") == "C1 has 1 key at another time on this day."
    press(app, enter, "There's no key to return.")
  })
}

test "--date may have a zone only if the file has them" with scenarios {
  on_machine(() => {
    file = each("timed.csv", "history.csv")
    expect refusal("{file} --date 2010-01-01T08:00Z")
      == "old-names: --date has a zone, but {file} has none\n"
    expect refusal("{file} --date 2010-01-01T24:00").contains("--date must be a date such as")
  })
}

// ## Times of day

test "a step by version lands on the exact moment, and a step by day keeps its time"
    with scenarios {
  on_machine(() => {
    app = open("timed.csv --date 2016-03-01")
    press(app, "{tab.repeat(3)}{right}", "Key for C1 on 2016-03-01 09:00:00: 2")
    press(app, right, "Key for C1 on 2016-03-01 14:30:00.25: 3")
    press(app, "{right}{tab}", "← 2016-03-01 14:30:00.25 →  by  [day]")
    press(app, right, "Key for C1 on 2016-03-02 14:30:00.25: 3")
    expect line_under(app, "Key for") == ""
  })
}

const zoned = header + """
  1,C1,Acme,2010-01-01T00:00:00Z,2016-03-02 01:30:00+02
  2,C1,Birch,2016-03-01 15:30:00 -0800,9999-12-31
  """

test "a file with zones goes by UTC, whatever the user's time zone" with scenarios {
  on_machine(() => {
    write_file("z.csv", zoned)
    (date, answer) = each(
      (`"2016-03-01 23:29:59"`, "Key for C1 on 2016-03-01 23:29:59 UTC: 1"),
      ("2016-03-02T05:00+05:30", "Key for C1 on 2016-03-01 23:30:00 UTC: 2"),
    )
    expect line_under(open("TZ=EAST-14 z.csv --date {date}"), answer)
      == "C1 has 1 key at another time on this day."

    write_file("mixed.csv", zoned + "\n3,C2,Cedar,2012-01-01,")
    expect refusal("mixed.csv")
      == "old-names: mixed.csv: row 2 has a time with a zone, but row 4 has a start or an end without one\n"
  })
}

test "an inclusive end closes a gap of one grain, or makes an overlap of it" with scenarios {
  on_machine(() => {
    first = header + "1,C1,Acme,2010-01-01 00:00:00,2016-03-01 10:15:22.12\n"
    write_file("gap.csv", first + "2,C1,Birch,2016-03-01 10:15:22.121,")
    in_gap = `gap.csv --date "2016-03-01 10:15:22.1205"`
    expect printed_after("{in_gap} --inclusive-end", "", "Key for") == "1\n"
    press(open(in_gap), "", "No version of C1 covers 2016-03-01 10:15:22.1205.")

    write_file("t.csv", first + "2,C1,Birch,2016-03-01 10:15:22.12,")
    _ = open("t.csv")
    expect refusal("t.csv --inclusive-end")
      == "old-names: t.csv: member C1 has versions that overlap on 2016-03-01 10:15:22.12: "
        + "row 2 (key 1, 2010-01-01 00:00:00 until 2016-03-01 10:15:22) "
        + "and row 3 (key 2, from 2016-03-01 10:15:22)\n"
  })
}

test "an inclusive end at 23:59:59 lasts until midnight" with scenarios {
  on_machine(() => {
    write_file(
      "t.csv",
      header
        + "1,C1,Acme,2010-01-01,2014-06-30 23:59:59\n2,C1,Birch,2014-07-01,9999-12-31 23:59:59.999",
    )
    (date, key) = each((`"2014-06-30 23:59:59.9"`, "1\n"), ("2014-07-01", "2\n"))
    arguments = "t.csv --inclusive-end --date {date}"
    expect printed_after(arguments, "", "Key for") == key

    shown = screen(open(arguments))
    expect shown.contains("2010-01-01 00:00:00 until 2014-07-01 00:00:00")
    expect shown.contains("from 2014-07-01 00:00:00") and not shown.contains("this day")
  })
}

test "if every time is midnight, only the day counts, after any conversion" with scenarios {
  on_machine(() => {
    write_file(
      "t.csv",
      header
        + "1,C1,Acme,2010-01-01 00:00:00,2014-06-30 00:00:00.000\n2,C1,Birch,2014-07-01T00:00,",
    )
    app = open(`t.csv --inclusive-end --date "2014-06-30 18:00"`)
    press(app, "", "Key for C1 on 2014-06-30: 1")
    expect screen(app).contains("2010-01-01 to 2014-06-30")
    expect line_under(app, "Key for").ends_with("Esc quit")

    // If 18:00 had been kept, this would only go back to the start of the same day.
    press(app, "{right}{tab.repeat(3)}{left}", "Key for C1 on 2010-01-01: 1")

    write_file("z.csv", header + "1,C1,Acme,2014-07-01 00:00Z,")
    press(open("z.csv --date 2014-06-30T18:00-08"), "", "Key for C1 on 2014-07-01: 1")
  })
}
