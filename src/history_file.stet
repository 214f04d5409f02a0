// Reads a dimension's history from CSV.
import csv
import ./history_meaning {
  Period, is_survey_with_row, is_mix_of_zones, is_survey_of_rows, all_fall_on, are_as_written,
  column_of, entry_at, entry_in, has_each_row, has_timing, has_value, inclusion, header_of,
  is_entry, is_missing, is_real, is_table, means_no_end, repeats_a_heading,
}
import ./instant { Instant, nanos_per_day }
import ./interval { Interval }
import ./sheet { Cells, Sheet, is_blank, is_csv, rows_in }
import ./spaces { trim_padding }
import ./stamp { Stamp, is_on_last_date }
import ./timing { Grain, Survey, Timing }
import ./version { Version }

// What a file calls its columns, and what its end dates mean.
pub data Layout {
  key: Text = "surrogate_key",
  member: Text = "member_id",
  name: Text = "name",
  valid_from: Text = "valid_from",
  valid_to: Text = "valid_to",
  has_inclusive_end: Bool = false,
}

pub data History { versions: List<Version>, timing: Timing }

pub type Problem =
  | missing_column(heading: Text)
  | bad_row(row: Size, reason: Text)
  | mixed_zones(with_zone: Size, without_zone: Size)
  | repeated_key(key: Text, first_row: Size, second_row: Size)

pub Problem is Shown {
  fn text(self) -> Text {
    match self {
      :missing_column(heading) =>
        "there's no column named {heading} (--help shows how to name another)"
      :bad_row(row, reason) => "row {row}: {reason}"
      :mixed_zones(with_zone, without_zone) => "row {with_zone} has a time with a zone, "
        + "but row {without_zone} has a start or an end without one"
      :repeated_key(key, first, second) => "row {first} and row {second} both have the key {key}"
    }
  }
}

// Whether a trimmed cell is one of the ways that warehouses write "no value".
fn has_no_value(cell: Str) -> Bool {
  cell == "" or cell.equals_no_case_ascii("null") or cell == `\N`
}

// Returns a version for each row, in the file's order.
pub fn parse(text: Str, layout: Layout) -> History fails Problem | csv.ParseError {
  spec rows = rows_in(text, separator_in(text, layout))
  spec is_well_formed = is_csv(text, separator_in(text, layout))
  claim if succeeds {
    are_as_written(result.versions, rows, layout, result.timing.grain)
  }

  claim if succeeds { has_timing(result.timing, rows, layout) }

  // No row is dropped, and none is read twice.
  claim if succeeds { has_each_row(result.versions, rows, rows.size) }
  claim if succeeds { result.versions.all_distinct(version => version.row) }
  claim if succeeds { result.versions.all_distinct(version => version.key) }

  // Nothing that's blank or null is taken for a key, or joins rows into a member.
  claim if succeeds {
    every version in result.versions { has_value(version.key) and has_value(version.member) }
  }

  // A file is only refused for a fault that it has, so one with none always loads.
  claim if fails Problem(problem) { is_real(problem, rows, layout) }
  claim if fails csv.ParseError(_) { not (is_well_formed and is_table(rows)) }

  history = parse_from_grain(text, layout, :day)
  if not (layout.has_inclusive_end and history.timing.is_timed()) { return history }

  // An inclusive end depends on the grain, which wasn't known until the last row.
  parse_from_grain(text, layout, history.timing.grain)
}

// Takes the grain to be `coarsest`, until a row shows that it's finer.
fn parse_from_grain(text: Str, layout: Layout, coarsest: Grain) -> History
    fails Problem | csv.ParseError {
  spec rows = rows_in(text, separator_in(text, layout))
  spec is_well_formed = is_csv(text, separator_in(text, layout))
  proved require every unit: Grain {
    if all_fall_on(unit, rows, layout, rows.size) { unit.nanos <= coarsest.nanos }
  }

  claim if succeeds and inclusion(layout, result.timing.grain) == inclusion(layout, coarsest) {
    are_as_written(result.versions, rows, layout, coarsest)
  }

  // The rest are as for `parse`.
  claim if succeeds { has_timing(result.timing, rows, layout) }
  claim if succeeds { has_each_row(result.versions, rows, rows.size) }
  claim if succeeds { result.versions.all_distinct(version => version.row) }
  claim if succeeds { result.versions.all_distinct(version => version.key) }
  claim if succeeds {
    every version in result.versions { has_value(version.key) and has_value(version.member) }
  }

  claim if fails Problem(problem) { is_real(problem, rows, layout) }
  claim if fails csv.ParseError(_) { not (is_well_formed and is_table(rows)) }

  var sheet = Sheet.new(text, separator_in(text, layout))
  if not sheet.next() { fail Problem.missing_column(layout.key) }
  if has_repeat(sheet.reader.row) {
    fail csv.ParseError { line: sheet.reader.line, kind: :duplicate_column }
  }

  columns = find_columns(sheet.reader.row, layout)

  // The first row that was read is the one that the claims call the header.
  spec header = sheet.reader.row
  spec header_number = sheet.row_number
  prove rows.find_where(row => not is_blank(row)) == header_number - 1
  prove header == header_of(rows)

  var versions = List<Version>(), row_of_key = Map<Text, Size>()
  var survey = Survey { grain: coarsest }
  while sheet.next() {
    invariant sheet.is_well_formed == is_well_formed
    invariant sheet.rows == rows and header_number <= sheet.row_number
    invariant if inclusion(layout, survey.grain) == inclusion(layout, coarsest) {
      are_as_written(versions, rows, layout, coarsest)
    }

    invariant is_survey_of_rows(survey, rows, layout, sheet.row_number, coarsest)
    invariant survey.first_with_zone is none or survey.first_without_zone is none
    invariant has_each_row(versions, rows, sheet.row_number)
    invariant every earlier in versions {
      earlier.row <= sheet.row_number and row_of_key.has(earlier.key)
    }

    invariant every key, number in row_of_key {
      number <= sheet.row_number
        and is_entry(number, rows)
        and entry_at(number, rows, layout).key == key
    }

    invariant every earlier in versions { has_value(earlier.key) and has_value(earlier.member) }
    invariant versions.all_distinct(earlier => earlier.row)
    invariant versions.all_distinct(earlier => earlier.key)

    if sheet.reader.row.size != columns.count {
      // This row is the one that keeps the file from being a table.
      prove is_entry(sheet.row_number, rows) and rows[sheet.row_number - 1].size != header.size
      fail csv.ParseError { line: sheet.reader.line, kind: :wrong_cell_count }
    }

    version = parse_row(sheet.row_number, sheet.reader.row, columns, layout, edit survey)
    if row_of_key.get(version.key) is some(first_row) {
      fail Problem.repeated_key(version.key, first_row, version.row)
    }

    row_of_key[version.key] = version.row
    versions.push(version)
  }

  History { versions, timing: survey.timing() }
}

// Returns the separator that finds the most of the layout's columns in the header. csv's guess goes
// by the shape of the first rows, which can mislead it, so it only settles a tie.
fn separator_in(text: Str, layout: Layout) -> csv.Separator {
  separators: List<csv.Separator> = [csv.guess_separator(text), ',', ';', '\t', '|']
  separators.max_by(separator => count_columns(text, separator, layout))
    else panic("there are separators")
}

fn count_columns(text: Str, separator: csv.Separator, layout: Layout) -> Size {
  var sheet = Sheet.new(text, separator)
  has_header = sheet.next() catch _ { false }
  if not has_header { return 0 }

  found = sheet.reader.row.map(cell => heading(cell))
  [layout.key, layout.member, layout.name, layout.valid_from, layout.valid_to].count(
    wanted => found.has(heading(wanted))
  )
}

// How many columns there are, and the positions of those that are read.
type Columns { count: Size, key: Size, member: Size, name: Size, valid_from: Size, valid_to: Size }

spec fn Columns.fit(self, header: Cells, layout: Layout) -> Bool {
  column_of(layout.key, header) == @key
    and column_of(layout.member, header) == @member
    and column_of(layout.name, header) == @name
    and column_of(layout.valid_from, header) == @valid_from
    and column_of(layout.valid_to, header) == @valid_to
}

fn find_columns(header: [Text], layout: Layout) -> Columns {
  claim if succeeds { result.fit(header, layout) }
  claim if fails Problem(problem) {
    problem is :missing_column(wanted) and is_missing(wanted, header, layout)
  }

  Columns {
    count: header.size,
    key: find_column(header, layout.key),
    member: find_column(header, layout.member),
    name: find_column(header, layout.name),
    valid_from: find_column(header, layout.valid_from),
    valid_to: find_column(header, layout.valid_to),
  }
}

fn find_column(header: [Text], wanted: Str) -> Size {
  claim if succeeds { column_of(wanted, header) == result }

  header.find_where(cell => heading(cell) == heading(wanted))
    else fail Problem.missing_column(wanted)
}

fn has_repeat(header: [Text]) -> Bool {
  claim result == repeats_a_heading(header)

  var seen = Set<Text>()
  for at, cell in header {
    invariant every done in 0..at { seen.has(heading(header[done])) }
    invariant every text in seen {
      any done in 0..at { heading(header[done]) == text }
    }

    text = heading(cell)
    if not text.is_empty() and seen.has(text) { return true }
    seen.add(text)
  }

  false
}

fn heading(cell: Str) -> Text { trim_padding(cell).lower_ascii() }

fn parse_row(
  row: Size,
  cells: [Text],
  columns: Columns,
  layout: Layout,
  edit survey: Survey,
) -> Version {
  claim if succeeds {
    result.row == row and has_value(result.key) and has_value(result.member)
  }

  claim if succeeds {
    survey.first_with_zone is none or survey.first_without_zone is none
  }

  claim if fails Problem(problem) {
    is_mix_of_zones(problem, survey) or (problem is :bad_row(number, _) and number == row)
  }

  claim every header: List<Text> {
    if succeeds and columns.fit(header, layout) {
      entry_in(cells, header, layout).is_valid(inclusion(layout, survey.grain))
        and entry_in(cells, header, layout).describes(result, inclusion(layout, survey.grain))
    }
  }

  claim every header: List<Text> {
    if columns.fit(header, layout) and not (fails Problem(:bad_row(_, _))) {
      is_survey_with_row(survey, old survey, row, entry_in(cells, header, layout).period)
    }
  }

  claim every header: List<Text> {
    if columns.fit(header, layout) and fails Problem(:bad_row(_, _)) {
      every unit: Grain {
        if unit.nanos <= old survey.grain.nanos
            and entry_in(cells, header, layout).period.falls_on(unit) {
          not entry_in(cells, header, layout).is_valid(inclusion(layout, unit))
        }
      }
    }
  }

  key = trim_padding(cells[columns.key])
  member = trim_padding(cells[columns.member])
  if has_no_value(key) { fail Problem.bad_row(row, "{layout.key} is blank") }

  if has_no_value(member) { fail Problem.bad_row(row, "{layout.member} is blank") }

  // A key is printed and pasted as it is, so it has to be just what the screen shows.
  if key.chars.any(char => char.is_unsafe_to_print()) {
    fail Problem.bad_row(row, "{layout.key} has a control character")
  }

  (from, to) = (trim_padding(cells[columns.valid_from]), trim_padding(cells[columns.valid_to]))
  valid = parse_interval(row, from, to, layout, edit survey)
  Version { row, key, member, name: trim_padding(cells[columns.name]), valid }
}

// Adds a start and an end to the survey, and reads them by the grain that it then has.
fn parse_interval(row: Size, from: Str, to: Str, layout: Layout, edit survey: Survey) -> Interval {
  spec period = Period { from, to }
  claim if succeeds { period.describes(result, inclusion(layout, survey.grain)) }

  claim if succeeds {
    survey.first_with_zone is none or survey.first_without_zone is none
  }

  claim if fails Problem(problem) {
    is_mix_of_zones(problem, survey) or (problem is :bad_row(number, _) and number == row)
  }

  claim if not (fails Problem(:bad_row(_, _))) {
    is_survey_with_row(survey, old survey, row, period)
  }

  claim if fails Problem(:bad_row(_, _)) {
    every unit: Grain {
      if unit.nanos <= old survey.grain.nanos and period.falls_on(unit) {
        not period.is_valid(inclusion(layout, unit))
      }
    }
  }

  start = parse_stamp(row, layout.valid_from, from)
  written_end = parse_end(row, to, layout)
  survey.add(row, start)
  if written_end is some(stamp) { survey.add(row, stamp) }
  if survey.first_with_zone is some(with_zone) and survey.first_without_zone is some(without_zone) {
    fail Problem.mixed_zones(with_zone, without_zone)
  }

  end = first_invalid_moment(written_end, layout, survey.grain)
  if end is some(moment) and moment < start.moment {
    fail Problem.bad_row(row, "{layout.valid_to} {to} is before {layout.valid_from} {from}")
  }

  Interval { start: start.moment, end }
}

// Returns none if there's no end, or if the version lasts to the very end of the calendar.
fn first_invalid_moment(written_end: Stamp?, layout: Layout, grain: Grain) -> Instant? {
  end = try written_end
  if not layout.has_inclusive_end { return end.moment }
  end.moment.plus_nanos(if end.form is :bare_date { nanos_per_day } else { grain.nanos })
}

// Returns none if the cell means that there's no end.
fn parse_end(row: Size, cell: Str, layout: Layout) -> Stamp? {
  claim (succeeds and result is none) == means_no_end(cell)

  if has_no_value(cell) or is_on_last_date(cell) { return none }
  parse_stamp(row, layout.valid_to, cell)
}

fn parse_stamp(row: Size, column: Str, cell: Str) -> Stamp {
  if Stamp.parse(cell) is some(stamp) { return stamp }

  wanted = if cell.has(':') {
    "a time such as 2020-01-31 14:30:00"
  } else {
    "a date such as 2020-01-31"
  }

  fail Problem.bad_row(row, "{column} isn't {wanted}: \"{cell}\"")
}
