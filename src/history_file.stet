// Reads a dimension's history from CSV.
import csv
import time { Date }
import ./history_meaning {
  are_as_written, column_of, entry_at, entry_in, has_each_row, has_value, header_of, is_entry,
  is_missing, is_real, is_table, means_no_end, repeats_a_heading,
}
import ./instant { Instant }
import ./interval { Interval }
import ./sheet { Cells, Sheet, is_blank, is_csv, rows_in }
import ./spaces { trim_spaces }
import ./version { Version }

// What a file calls its columns, and what its end dates mean.
pub data Layout {
  key: Text = "surrogate_key",
  member: Text = "member_id",
  name: Text = "name",
  valid_from: Text = "valid_from",
  valid_to: Text = "valid_to",
  has_inclusive_end: Bool = false,
}

pub type Problem =
  | missing_column(heading: Text)
  | bad_row(row: Size, reason: Text)
  | repeated_key(key: Text, first_row: Size, second_row: Size)

pub Problem is Shown {
  fn text(self) -> Text {
    match self {
      :missing_column(heading) =>
        "there's no column named {heading} (--help shows how to name another)"
      :bad_row(row, reason) => "row {row}: {reason}"
      :repeated_key(key, first, second) => "row {first} and row {second} both have the key {key}"
    }
  }
}

// The ways that warehouses write "no value".
const nulls = ["", "NULL", "null", `\N`]

// Returns a version for each row, in the file's order.
pub fn parse(text: Str, layout: Layout) -> List<Version> fails Problem | csv.ParseError {
  spec rows = rows_in(text, separator_in(text, layout))
  spec is_well_formed = is_csv(text, separator_in(text, layout))
  claim if succeeds { are_as_written(result, rows, layout) }

  // No row is dropped, and none is read twice.
  claim if succeeds { has_each_row(result, rows, rows.size) }
  claim if succeeds { result.all_distinct(version => version.row) }
  claim if succeeds { result.all_distinct(version => version.key) }

  // Nothing that's blank or null is taken for a key, or joins rows into a member.
  claim if succeeds {
    every version in result { has_value(version.key) and has_value(version.member) }
  }

  // A file is only refused for a fault that it has, so one with none always loads.
  claim if fails Problem(problem) { is_real(problem, rows, layout) }
  claim if fails csv.ParseError(_) { not (is_well_formed and is_table(rows)) }

  var sheet = Sheet.new(text, separator_in(text, layout))
  if not sheet.next() { fail Problem.missing_column(layout.key) }
  if has_repeat(sheet.reader.row) {
    fail csv.ParseError { line: sheet.reader.line, kind: :duplicate_column }
  }

  columns = find_columns(sheet.reader.row, layout)

  // The first row that was read is the one that the claims call the header.
  spec header = sheet.reader.row
  spec header_number = sheet.row_number
  prove rows.find_where(row => not is_blank(row)) == header_number - 1
  prove header == header_of(rows)

  var versions = List<Version>(), row_of_key = Map<Text, Size>()
  while sheet.next() {
    invariant sheet.is_well_formed == is_well_formed
    invariant sheet.rows == rows and header_number <= sheet.row_number
    invariant are_as_written(versions, rows, layout)
    invariant has_each_row(versions, rows, sheet.row_number)
    invariant every earlier in versions {
      earlier.row <= sheet.row_number and row_of_key.has(earlier.key)
    }

    invariant every key, number in row_of_key {
      number <= sheet.row_number
        and is_entry(number, rows)
        and entry_at(number, rows, layout).key == key
    }

    invariant every earlier in versions { has_value(earlier.key) and has_value(earlier.member) }
    invariant versions.all_distinct(earlier => earlier.row)
    invariant versions.all_distinct(earlier => earlier.key)

    if sheet.reader.row.size != columns.count {
      // This row is the one that keeps the file from being a table.
      prove is_entry(sheet.row_number, rows) and rows[sheet.row_number - 1].size != header.size
      fail csv.ParseError { line: sheet.reader.line, kind: :wrong_cell_count }
    }

    version = parse_row(sheet.row_number, sheet.reader.row, columns, layout)
    if row_of_key.get(version.key) is some(first_row) {
      fail Problem.repeated_key(version.key, first_row, version.row)
    }

    row_of_key[version.key] = version.row
    versions.push(version)
  }

  versions
}

// Returns the separator that finds the most of the layout's columns in the header. csv's guess goes
// by the shape of the first rows, which can mislead it, so it only settles a tie.
fn separator_in(text: Str, layout: Layout) -> csv.Separator {
  separators: List<csv.Separator> = [csv.guess_separator(text), ',', ';', '\t', '|']
  separators.max_by(separator => count_columns(text, separator, layout))
    else panic("there are separators")
}

fn count_columns(text: Str, separator: csv.Separator, layout: Layout) -> Size {
  var sheet = Sheet.new(text, separator)
  has_header = sheet.next() catch _ { false }
  if not has_header { return 0 }

  found = sheet.reader.row.map(cell => heading(cell))
  [layout.key, layout.member, layout.name, layout.valid_from, layout.valid_to].count(
    wanted => found.has(heading(wanted))
  )
}

// How many columns there are, and the positions of those that are read.
type Columns { count: Size, key: Size, member: Size, name: Size, valid_from: Size, valid_to: Size }

spec fn Columns.fit(self, header: Cells, layout: Layout) -> Bool {
  column_of(layout.key, header) == @key
    and column_of(layout.member, header) == @member
    and column_of(layout.name, header) == @name
    and column_of(layout.valid_from, header) == @valid_from
    and column_of(layout.valid_to, header) == @valid_to
}

fn find_columns(header: [Text], layout: Layout) -> Columns {
  claim if succeeds { result.fit(header, layout) }
  claim if fails Problem(problem) {
    problem is :missing_column(wanted) and is_missing(wanted, header, layout)
  }

  Columns {
    count: header.size,
    key: find_column(header, layout.key),
    member: find_column(header, layout.member),
    name: find_column(header, layout.name),
    valid_from: find_column(header, layout.valid_from),
    valid_to: find_column(header, layout.valid_to),
  }
}

fn find_column(header: [Text], wanted: Str) -> Size {
  claim if succeeds { column_of(wanted, header) == result }

  header.find_where(cell => heading(cell) == heading(wanted))
    else fail Problem.missing_column(wanted)
}

fn has_repeat(header: [Text]) -> Bool {
  claim result == repeats_a_heading(header)

  var seen = Set<Text>()
  for at, cell in header {
    invariant every done in 0..at { seen.has(heading(header[done])) }
    invariant every text in seen {
      any done in 0..at { heading(header[done]) == text }
    }

    text = heading(cell)
    if not text.is_empty() and seen.has(text) { return true }
    seen.add(text)
  }

  false
}

fn heading(cell: Str) -> Text { trim_spaces(cell).lower_ascii() }

fn parse_row(row: Size, cells: [Text], columns: Columns, layout: Layout) -> Version {
  claim if succeeds {
    result.row == row and has_value(result.key) and has_value(result.member)
  }

  claim if fails Problem(problem) { problem is :bad_row(number, _) and number == row }
  claim every header: List<Text> {
    if columns.fit(header, layout) {
      succeeds == entry_in(cells, header, layout).is_valid(layout.has_inclusive_end)
    }
  }

  claim every header: List<Text> {
    if succeeds and columns.fit(header, layout) {
      entry_in(cells, header, layout).describes(result, layout.has_inclusive_end)
    }
  }

  key = trim_spaces(cells[columns.key])
  member = trim_spaces(cells[columns.member])
  if key.is_blank() or nulls.has(key) { fail Problem.bad_row(row, "{layout.key} is blank") }
  if member.is_blank() or nulls.has(member) {
    fail Problem.bad_row(row, "{layout.member} is blank")
  }

  // A key is printed and pasted as it is, so it has to be just what the screen shows.
  if key.chars.any(char => char.is_unsafe_to_print()) {
    fail Problem.bad_row(row, "{layout.key} has a control character")
  }

  start = parse_date(row, layout.valid_from, trim_spaces(cells[columns.valid_from]))
  end = parse_end(row, start, trim_spaces(cells[columns.valid_to]), layout)
  Version {
    row,
    key,
    member,
    name: trim_spaces(cells[columns.name]),
    valid: Interval { start: Instant(start), end: end.map(date => Instant(date)) },
  }
}

// Returns the first day on which the row is no longer valid, if there is one.
fn parse_end(row: Size, start: Date, cell: Str, layout: Layout) -> Date? {
  claim succeeds
    == (means_no_end(cell)
      or (time.parsed_date(cell) is some(written)
        and time.epoch_day(start) <= time.epoch_day(written) + Int(layout.has_inclusive_end)))
  claim if succeeds { (result is none) == means_no_end(cell) }
  claim if succeeds and result is some(end) {
    time.parsed_date(cell) is some(written) and every date: Date {
      (date < end) == if layout.has_inclusive_end { date <= written } else { date < written }
    }
  }

  if nulls.has(cell) or cell == "9999-12-31" { return none }

  written = parse_date(row, layout.valid_to, cell)
  end = if layout.has_inclusive_end {
    written.plus_days(1) else panic("the last date is an open end")
  } else {
    written
  }

  if end < start {
    fail Problem.bad_row(row, "{layout.valid_to} {written} is before {layout.valid_from} {start}")
  }

  end
}

fn parse_date(row: Size, column: Str, cell: Str) -> Date {
  Date.parse(cell)
    else fail Problem.bad_row(row, "{column} isn't a date such as 2020-01-31: \"{cell}\"")
}
