import ./samples { Sketch, between, sketched, versions }

const headings: List<Text> = ["surrogate_key", "member_id", "name", "valid_from", "valid_to"]
const header: Text = headings.join(",") + "\n"
const inclusive = Layout { has_inclusive_end: true }

fn versions_in(text: Str, layout: Layout) -> List<Version> { parse(text, layout).versions }

fn refusal(rows: Str, layout: Layout = Layout {}) -> Text? {
  _ = parse(header + rows, layout) catch problem { return "{problem}" }
  none
}

fn interval_of(dates: Str, layout: Layout) -> Interval {
  versions_in("{header}1,C1,Acme,{dates}\n", layout)[0].valid
}

test "rows become versions, and keys keep their leading zeros" {
  text = header + "007,C1,\"Acme, Inc.\",2010-01-01,2015-07-01\r\n 8 , C1 ,,2015-07-01,\r\n"
  expect versions_in(text, Layout {}) == versions([
    ("007", "C1", "Acme, Inc.", "2010-01-01", "2015-07-01"),
    ("8", "C1", "", "2015-07-01", ""),
  ])
}

test "columns are found by heading, in any order and case, with any usual separator" {
  text = "\u{feff}TO,Region,Store,FROM,ID, SK \n,West,Acme,2010-01-01,C1,1\n"
  layout = Layout { key: "sk", member: "id", name: "STORE", valid_from: "from", valid_to: "to" }
  expect versions_in(text.replace(",", each(",", ";", "\t", "|")), layout)
    == versions([("1", "C1", "Acme", "2010-01-01", "")])
}

test "a missing column is named, even if there are no rows" {
  expect refusal("", Layout { name: "title" })
    == "there's no column named title (--help shows how to name another)"
  expect parse("", Layout {}) fails Problem.missing_column("surrogate_key")
  expect versions_in(header, Layout {}).is_empty()
}

test "an end is the day after, unless it's said to be the last day" {
  expect interval_of("2020-01-01,2020-02-29", Layout {}) == between("2020-01-01", "2020-02-29")
  expect interval_of("2020-01-01,2020-02-29", inclusive) == between("2020-01-01", "2020-03-01")
}

test "there are several ways to write that there's no end" {
  end = each("", "NULL", "null", `\N`, "9999-12-31")
  expect interval_of("2020-01-01,{end}", each(Layout {}, inclusive)) == between("2020-01-01", "")
}

test "an interval may have no days, but may not run backward" {
  expect interval_of("2020-01-02,2020-01-02", Layout {}).is_empty()
  expect interval_of("2020-01-02,2020-01-01", inclusive).is_empty()
  expect refusal("1,C1,Acme,2020-01-02,2020-01-01")
    == "row 2: valid_to 2020-01-01 is before valid_from 2020-01-02"
  expect refusal("1,C1,Acme,2020-01-03,2020-01-01", inclusive)
    == "row 2: valid_to 2020-01-01 is before valid_from 2020-01-03"
}

test "a date that's missing or impossible is refused" {
  cell = each("", "2021-02-29", "1/2/2020")
  expect refusal("1,C1,Acme,{cell},")
    == "row 2: valid_from isn't a date such as 2020-01-31: \"{cell}\""
  expect refusal("1,C1,Acme,2020-01-01,soon")
    == "row 2: valid_to isn't a date such as 2020-01-31: \"soon\""
}

test "so is a time that's impossible, even on 9999-12-31" {
  cell =
    each("2010-01-01 24:00:00", "2010-01-01 23:59:60", "9999-12-31 24:00", "9999-12-31 10:00 CET")
  reason = "isn't a time such as 2020-01-31 14:30:00: \"{cell}\""
  expect refusal("1,C1,Acme,{cell},") == "row 2: valid_from {reason}"
  expect refusal("1,C1,Acme,2010-01-01,{cell}") == "row 2: valid_to {reason}"
}

// Each period is a row's start and end.
fn rows_with(periods: [Str]) -> Text {
  List.filled_by(periods.size, at => "{at},C{at},Acme,{periods[at]}\n").join("")
}

fn timing_of(periods: [Str]) -> Timing { parse(header + rows_with(periods), Layout {}).timing }

test "an end on 9999-12-31 is no end, and has no say in the grain or the zones" {
  end = "9999-12-31{each("", " 00:00+14", "T23:59:59.999", " 23:59:59.999999999 -23:59")}"
  zone = each("", "Z")
  period = "2020-01-01 00:00{zone},{end}"
  expect interval_of(period, each(Layout {}, inclusive)) == between("2020-01-01", "")
  expect timing_of([period]) == Timing { grain: :day, has_zones: zone == "Z" }
}

test "an end that only reaches 9999-12-31 by its zone is a real one" {
  period = "2020-01-01 00:00Z,9999-12-30 22:00-02"
  expect interval_of(period, Layout {}) == between("2020-01-01", "9999-12-31")
  expect interval_of(period, inclusive).contains(samples.at("9999-12-31 23:59:59.999999999"))
}

test "the grain is the largest unit that every start and end falls on" {
  (clock, grain) = each(
    ("00:00:00.000", Grain.day),
    ("12:00", Grain.second),
    ("00:00:01.000", Grain.second),
    ("00:00:00.50", Grain.tenth),
    ("00:00:00.120", Grain.hundredth),
    ("00:00:00.000001", Grain.millionth),
    ("00:00:00.100000001", Grain.billionth),
  )
  period = each("2020-01-01 {clock},", "2010-01-01,2020-01-01 {clock}")
  expect timing_of(["2010-01-01,", period, "2010-01-01,"]) == Timing { grain }
}

test "the grain is found after times are converted to UTC" {
  expect timing_of(["2020-01-01 02:00+02,"]) == Timing { grain: :day, has_zones: true }
  expect timing_of(["2020-01-01 00:00+02,"]) == Timing { grain: :second, has_zones: true }
}

test "zones can't be mixed with none, and the first row of each kind is named" {
  (zoned, plain) = ("2020-01-01 10:00Z", each("2020-01-01", "2020-01-01 09:00"))
  for (periods, with_zone, without_zone) in [
    (["{zoned},", "{zoned},", "{plain},", "{plain},"], 2, 4),
    (["{plain},", "{plain},{zoned}", "{zoned},", "{plain},"], 3, 2),
    (["{zoned},{plain}", "{zoned},", "{zoned},", "{zoned},"], 2, 2),
  ] {
    expect refusal(rows_with(periods.map(period => period[..])))
      == "row {with_zone} has a time with a zone, but row {without_zone} has a start or an end without one"
  }
}

test "an inclusive end lasts one grain longer, even if a later row sets that, or a day if it's a date" {
  periods = ["2010-01-01,2020-01-01 00:00", "2010-01-01,2020-01-01", "2010-01-01 00:00:00.25,"]
  expect versions_in(header + rows_with(periods), inclusive).map(version => version.valid.end)
    == [samples.at("2020-01-01 00:00:00.01"), samples.at("2020-01-02"), none]
}

test "an inclusive end of 23:59, or of midnight at +02, gains only a second" {
  (period, end) = each(
    ("2010-01-01 00:00,2020-01-01 23:59", "2020-01-01 23:59:01"),
    ("2010-01-01 00:00+02,2020-01-02 00:00+02", "2020-01-01 22:00:01"),
  )
  expect interval_of(period, inclusive).end == samples.at(end)
}

test "whether a time runs backward depends on its zone, and on the grain if the end is inclusive" {
  expect interval_of("2020-01-01 10:00+02,2020-01-01 08:00Z", Layout {}).is_empty()

  period = "2010-01-01 10:00:01,2010-01-01 10:00:00"
  backward = "row 2: valid_to 2010-01-01 10:00:00 is before valid_from 2010-01-01 10:00:01"
  expect refusal(rows_with([period])) == backward
  expect interval_of(period, inclusive).is_empty()
  expect refusal(rows_with([period, "2010-01-01 10:00:00.5,"]), inclusive) == backward
}

test "a row that runs backward is reported ahead of a later problem" {
  period = each("2010-01-03,2010-01-01", "2010-01-01 10:00:02,2010-01-01 10:00:00")
  expect refusal(rows_with([period, "soon,"]), each(Layout {}, inclusive)) is some(reason)
    and reason.starts_with("row 2: ")
}

test "a key has to be there, printable and unique, and a member has to be there" {
  expect refusal(" ,C1,Acme,2020-01-01,") == "row 2: surrogate_key is blank"
  expect refusal("1,,Acme,2020-01-01,") == "row 2: member_id is blank"
  expect refusal("\"1{each("\n", "\r", "\t", "\x1b", "\u{202e}")}2\",C1,Acme,2020-01-01,")
    == "row 2: surrogate_key has a control character"
  expect refusal("1,C1,Acme,2020-01-01,\n1,C2,Zenith,2020-01-01,")
    == "row 2 and row 3 both have the key 1"
}

test "a no-break space doesn't make another member or another key" {
  expect versions_in(header + "1\u{a0},C1\u{a0},Acme,2020-01-01,", Layout {})
    == versions([("1", "C1", "Acme", "2020-01-01", "")])
}

test "a key or a member that's only a no-break space is blank" {
  expect refusal("\u{a0},C1,Acme,2020-01-01,") == "row 2: surrogate_key is blank"
  expect refusal("1,\u{a0},Acme,2020-01-01,") == "row 2: member_id is blank"
}

test "so is one that's only a mark, but a mark inside one still counts" {
  mark = each(samples.marks)
  expect refusal("{mark},C1,Acme,2020-01-01,") == "row 2: surrogate_key is blank"
  expect refusal("1,{mark},Acme,2020-01-01,") == "row 2: member_id is blank"
  expect versions_in("{header}1\u{ad}2,C{mark}1,A{mark}b,2020-01-01,", Layout {})
    == versions([("1\u{ad}2", "C{mark}1", "A{mark}b", "2020-01-01", "")])
}

test "a key or a member that's NULL is blank" {
  expect refusal("NULL,C1,Acme,2010-01-01,") == "row 2: surrogate_key is blank"
  expect refusal("1,C1,Acme,2010-01-01,\n2,\\N,Birch,2010-01-01,") == "row 3: member_id is blank"
}

test "every way to write null counts, even in quotes or with spaces, but not in a name" {
  null = each(each("n", "N") + each("u", "U") + each("l", "L") + each("l", "L"), `\N`)
  cell = each(null, "\"{null}\"", " {null}\u{a0}")
  expect refusal("{cell},C1,Acme,2010-01-01,") == "row 2: surrogate_key is blank"
  expect refusal("1,{cell},Acme,2010-01-01,") == "row 2: member_id is blank"
  expect versions_in("{header}1,C1,{cell},2010-01-01,", Layout {})[0].name == null
  expect interval_of("2010-01-01,{cell}", Layout {}) == between("2010-01-01", "")
}

test "a key or a member that's only like a null is ordinary text" {
  cell = each("Nul", "Ｎull", "NULL-1", `\n`, "N", "0", "9999-12-31")
  expect versions_in("{header}{cell},{cell},Acme,2010-01-01,", Layout {})
    == versions([(cell, cell, "Acme", "2010-01-01", "")])
}

test "rows are numbered as in a spreadsheet" {
  text = header + "1,C1,\"Two\nlines\",2020-01-01,\n\n,,,,\n2,C2,Zenith,2020-01-01,\n"
  expect versions_in(text, Layout {}).map(version => version.row) == [2, 5]
}

test "a blank row is ignored and counted, even above the header or if it's only spaces or marks" {
  blank = each("", "  ", ",,,,", " , ", "\u{a0}", "\u{200e}", ",\u{ad} ,,,")
  text = "{blank}\n{header}{blank}\r\n1,C1,Acme,2020-01-01,\n{blank}"
  expect versions_in(text, Layout {}).map(version => version.row) == [4]
}

test "a line of spaces doesn't hide the bars between the cells" {
  bars = header.replace(",", "|")
  text =
    each(" \n{bars}", "{bars} \n") + "1|C1|Acme, Inc.|2020-01-01|\n2|C2|Birch, Ltd|2020-01-01|\n"
  expect versions_in(text, Layout {}).map(version => copy version.name)
    == ["Acme, Inc.", "Birch, Ltd"]
}

test "the column that's called missing is the one that is, whatever the separator" {
  text = " \nsurrogate_key,member_id,name,valid_from\n".replace(",", each(Separator.all).text)
  expect parse(text, Layout {}) fails Problem.missing_column("valid_to")
}

test "a heading may be blank, but may not be repeated" {
  expect versions_in("\u{feff}\"\",," + header, Layout {}).is_empty()
  expect parse(
    "\n{each("name", " NAME ", "note,Note")}," + header,
    Layout {},
  ) fails csv.ParseError { line: 2, kind: :duplicate_column }
}

test "malformed CSV is reported by its line" {
  text = header + "1,C1,\"Two\nlines\",2020-01-01,\n2,C2,\"Zenith,2020-01-01,\n"
  expect parse(text, Layout {}) fails csv.ParseError { line: 4, kind: :unclosed_quote }
}

test "a row with too few cells or too many is refused" {
  expect parse(header + "1,C1,Acme,2020-01-01{each("", ",,")}\n", Layout {}) fails csv.ParseError {
    line: 2,
    kind: :wrong_cell_count,
  }
}

fn cells_of(version: Version) -> List<Text> {
  end = version.valid.end.map(moment => "{moment.date()}") else ""
  [version.key, version.member, version.name, "{version.valid.start.date()}", end]
}

test "versions that are written out read back the same" (sketches: List<Sketch>) {
  written = sketched(sketches)
  rows = written.map(version => cells_of(version).join(",") + "\n")
  expect versions_in(header + rows.join(""), Layout {}) == written
}

table Separator | text: Str {
  comma         | ","
  semicolon     | ";"
  tab           | "\t"
  bar           | "|"
}

type Separators = List<Separator> where it.size <= 8
type Gaps = List<samples.Few> where it.size <= 6

// `strays` go in every name, and in the heading of a column that's ignored. `gaps` chooses what's
// above each row.
test "a file reads the same with any separator, whatever its cells and blank rows hold" (
  sketches: List<Sketch>,
  separator: Separator,
  strays: Separators,
  gaps: Gaps,
) {
  note = strays.map(stray => "{stray.text}x").join("")
  var rows: List<List<Text>> = [headings + ["note{note}"]]
  written = sketched(sketches).map(version => Version { ..version, name: version.name + note })
  for version in written { rows.push(cells_of(version) + [""]) }

  blank_rows = ["", "\n", " \n", "{separator.text.repeat(5)}\n"]
  var text = ""
  for at, row in rows {
    quoted = row.map(cell => if cell.contains(separator.text) { "\"{cell}\"" } else { copy cell })
    text.add("{blank_rows[gaps.get(at) else 0]}{quoted.join(separator.text)}\n")
  }

  expect versions_in(text, Layout {}).map(version => cells_of(version))
    == written.map(version => cells_of(version))
}

type Padding = List<u8> where it.size <= 3

fn padding_text(padding: Padding) -> Text {
  padding.map(choice => "{samples.padding[choice % samples.padding.size]}").join("")
}

test "no spaces or marks around a heading or a cell change what a file says" (
  sketch: Sketch,
  before: Padding,
  after: Padding,
) {
  [version] = sketched([sketch]) else panic("a sketch is one version")
  rows = [headings, cells_of(version)].map(row => {
    row.map(cell => "\"{padding_text(before)}{cell}{padding_text(after)}\"").join(",")
  })

  expect versions_in(rows.join("\n"), Layout {}) == [version]
}

test "no cells cause a panic" (cells: [Text; 5], has_inclusive_end: Bool) {
  _ = refusal(cells.join(","), Layout { has_inclusive_end })
}
