// Finds a history file's separator and its columns, from its header.
import csv
import ./history_file { Layout, Problem }
import ./history_meaning { column_of, header_of, is_missing, is_real, is_table, repeats_a_heading }
import ./sheet { Cells, Sheet, is_blank }
import ./spaces { trim_padding }

// Returns the separator that finds the most of the layout's columns in the header. csv's guess goes
// by the shape of the first rows, which can mislead it, so it only settles a tie.
pub fn separator_in(text: Str, layout: Layout) -> csv.Separator {
  separators: List<csv.Separator> = [csv.guess_separator(text), ',', ';', '\t', '|']
  separators.max_by(separator => count_columns(text, separator, layout))
    else panic("there are separators")
}

fn count_columns(text: Str, separator: csv.Separator, layout: Layout) -> Size {
  var sheet = Sheet.new(text, separator)
  has_header = sheet.next() catch _ { false }
  if not has_header { return 0 }

  found = sheet.reader.row.map(cell => heading(cell))
  [layout.key, layout.member, layout.name, layout.valid_from, layout.valid_to].count(
    wanted => found.has(heading(wanted))
  )
}

// How many columns there are, and the positions of those that are read.
pub data Columns {
  count: Size,
  key: Size,
  member: Size,
  name: Size,
  valid_from: Size,
  valid_to: Size,
}

pub spec fn Columns.fit(self, header: Cells, layout: Layout) -> Bool {
  column_of(layout.key, header) == @key
    and column_of(layout.member, header) == @member
    and column_of(layout.name, header) == @name
    and column_of(layout.valid_from, header) == @valid_from
    and column_of(layout.valid_to, header) == @valid_to
}

// Whether the sheet has just read a header that has these columns, and repeats no heading.
pub spec fn is_past_header(sheet: Sheet, columns: Columns, layout: Layout) -> Bool {
  header = header_of(sheet.rows)
  sheet.rows.find_where(row => not is_blank(row)) == sheet.row_number - 1
    and not repeats_a_heading(header)
    and columns.fit(header, layout)
    and columns.count == header.size
}

// The header is the first row that isn't blank.
pub fn read_header(edit sheet: Sheet, layout: Layout) -> Columns fails Problem | csv.ParseError {
  proved require sheet.row_number == 0
  claim sheet.rows == old sheet.rows and sheet.is_well_formed == old sheet.is_well_formed
  claim if succeeds { is_past_header(sheet, result, layout) }
  claim if fails Problem(problem) { is_real(problem, sheet.rows, layout) }
  claim if fails csv.ParseError(_) { not (sheet.is_well_formed and is_table(sheet.rows)) }

  if not sheet.next() { fail Problem.missing_column(layout.key) }

  // The row that was read is the one that the claims call the header.
  prove sheet.rows.find_where(row => not is_blank(row)) == sheet.row_number - 1

  if has_repeat(sheet.reader.row) {
    fail csv.ParseError { line: sheet.reader.line, kind: :duplicate_column }
  }

  find_columns(sheet.reader.row, layout)
}

fn find_columns(header: [Text], layout: Layout) -> Columns {
  claim if succeeds { result.fit(header, layout) }
  claim if fails Problem(problem) {
    problem is :missing_column(wanted) and is_missing(wanted, header, layout)
  }

  Columns {
    count: header.size,
    key: find_column(header, layout.key),
    member: find_column(header, layout.member),
    name: find_column(header, layout.name),
    valid_from: find_column(header, layout.valid_from),
    valid_to: find_column(header, layout.valid_to),
  }
}

fn find_column(header: [Text], wanted: Str) -> Size {
  claim if succeeds { column_of(wanted, header) == result }

  header.find_where(cell => heading(cell) == heading(wanted))
    else fail Problem.missing_column(wanted)
}

fn has_repeat(header: [Text]) -> Bool {
  claim result == repeats_a_heading(header)

  var seen = Set<Text>()
  for at, cell in header {
    invariant every done in 0..at { seen.has(heading(header[done])) }
    invariant every text in seen {
      any done in 0..at { heading(header[done]) == text }
    }

    text = heading(cell)
    if not text.is_empty() and seen.has(text) { return true }
    seen.add(text)
  }

  false
}

fn heading(cell: Str) -> Text { trim_padding(cell).lower_ascii() }
