// Reads a dimension's history from CSV.
import csv
import time { Date }
import ./interval { Interval }
import ./version { Version }

// What a file calls its columns, and what its end dates mean.
pub data Layout {
  key: Text = "surrogate_key",
  member: Text = "member_id",
  name: Text = "name",
  valid_from: Text = "valid_from",
  valid_to: Text = "valid_to",
  has_inclusive_end: Bool = false,
}

pub type Problem =
  | missing_column(heading: Text)
  | bad_row(row: Size, reason: Text)
  | repeated_key(key: Text, first_row: Size, second_row: Size)

pub Problem is Shown {
  fn text(self) -> Text {
    match self {
      :missing_column(heading) =>
        "there's no column named {heading} (--help shows how to name another)"
      :bad_row(row, reason) => "row {row}: {reason}"
      :repeated_key(key, first, second) => "row {first} and row {second} both have the key {key}"
    }
  }
}

// The ways that warehouses write "no end".
const open_ends = ["", "NULL", "null", `\N`, "9999-12-31"]

// Returns a version for each row, in the file's order.
pub fn parse(text: Str, layout: Layout) -> List<Version> fails Problem | csv.ParseError {
  var reader = csv.named_reader(text, csv.guess_separator(text))
  reader.rename_columns(heading => heading.trim().lower_ascii())
  columns = Columns {
    key: find_column(reader.names, layout.key),
    member: find_column(reader.names, layout.member),
    name: find_column(reader.names, layout.name),
    valid_from: find_column(reader.names, layout.valid_from),
    valid_to: find_column(reader.names, layout.valid_to),
  }

  var versions = List<Version>(), row_of_key = Map<Text, Size>()
  while reader.next() {
    // A spreadsheet saves a blank row as a line of separators.
    if reader.row.all(cell => cell.is_blank()) { continue }

    version = parse_row(reader.row_number, reader.row, columns, layout)
    if row_of_key.get(version.key) is some(first_row) {
      fail Problem.repeated_key(version.key, first_row, version.row)
    }

    row_of_key[version.key] = version.row
    versions.push(version)
  }

  versions
}

type Columns { key: Size, member: Size, name: Size, valid_from: Size, valid_to: Size }

fn find_column(headings: [Text], wanted: Str) -> Size {
  headings.find(wanted.trim().lower_ascii()) else fail Problem.missing_column(wanted)
}

fn parse_row(row: Size, cells: [Text], columns: Columns, layout: Layout) -> Version {
  key = cells[columns.key].trim()
  member = cells[columns.member].trim()
  if key.is_empty() { fail Problem.bad_row(row, "{layout.key} is blank") }
  if member.is_empty() { fail Problem.bad_row(row, "{layout.member} is blank") }

  // A key is printed and pasted as it is, so it has to be just what the screen shows.
  if key.chars.any(char => char.is_unsafe_to_print()) {
    fail Problem.bad_row(row, "{layout.key} has a control character")
  }

  start = parse_date(row, layout.valid_from, cells[columns.valid_from].trim())
  end = parse_end(row, start, cells[columns.valid_to].trim(), layout)
  Version { row, key, member, name: cells[columns.name].trim(), valid: Interval { start, end } }
}

// Returns the first day on which the row is no longer valid, if there is one.
fn parse_end(row: Size, start: Date, cell: Str, layout: Layout) -> Date? {
  if open_ends.has(cell) { return none }

  written = parse_date(row, layout.valid_to, cell)
  end = if layout.has_inclusive_end {
    written.plus_days(1) else panic("the last date is an open end")
  } else {
    written
  }

  if end < start {
    fail Problem.bad_row(row, "{layout.valid_to} {written} is before {layout.valid_from} {start}")
  }

  end
}

fn parse_date(row: Size, heading: Str, cell: Str) -> Date {
  Date.parse(cell)
    else fail Problem.bad_row(row, "{heading} isn't a date such as 2020-01-31: \"{cell}\"")
}
