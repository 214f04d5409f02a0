// Reads a dimension's history from CSV.
import csv
import ./columns { Columns, is_past_header, read_header, separator_in }
import ./history_meaning {
  Period, all_fall_on, are_as_written, entry_at, header_of, has_each_row, has_timing, has_value,
  has_version_per_row, inclusion, is_entry, is_mix_of_zones, is_real, is_survey_of_rows,
  is_survey_with_row, is_table, means_no_end,
}
import ./instant { Instant, nanos_per_day }
import ./interval { Interval }
import ./sheet { Sheet, is_csv, rows_in }
import ./spaces { trim_padding }
import ./stamp { Stamp, is_on_last_date }
import ./timing { Grain, Survey, Timing }
import ./unique_keys { UniqueKeys }
import ./version { Version }

// What a file calls its columns, and what its end dates mean.
pub data Layout {
  key: Text = "surrogate_key",
  member: Text = "member_id",
  name: Text = "name",
  valid_from: Text = "valid_from",
  valid_to: Text = "valid_to",
  has_inclusive_end: Bool = false,
}

pub data History { versions: List<Version>, timing: Timing }

pub type Problem =
  | missing_column(heading: Text)
  | bad_row(row: Size, reason: Text)
  | mixed_zones(with_zone: Size, without_zone: Size)
  | repeated_key(key: Text, first_row: Size, second_row: Size)

pub Problem is Shown {
  fn text(self) -> Text {
    match self {
      :missing_column(heading) =>
        "there's no column named {heading} (--help shows how to name another)"
      :bad_row(row, reason) => "row {row}: {reason}"
      :mixed_zones(with_zone, without_zone) => "row {with_zone} has a time with a zone, "
        + "but row {without_zone} has a start or an end without one"
      :repeated_key(key, first, second) => "row {first} and row {second} both have the key {key}"
    }
  }
}

// Whether a trimmed cell is one of the ways that warehouses write "no value".
fn has_no_value(cell: Str) -> Bool {
  cell == "" or cell.equals_no_case_ascii("null") or cell == `\N`
}

// Returns a version for each row, in the file's order.
pub fn parse(text: Str, layout: Layout) -> History fails Problem | csv.ParseError {
  spec rows = rows_in(text, separator_in(text, layout))
  spec is_well_formed = is_csv(text, separator_in(text, layout))
  claim if succeeds {
    are_as_written(result.versions, rows, layout, result.timing.grain)
  }

  claim if succeeds { has_timing(result.timing, rows, layout) }

  // No row is dropped, and none is read twice.
  claim if succeeds { has_each_row(result.versions, rows, rows.size) }
  claim if succeeds { result.versions.all_distinct(version => version.row) }
  claim if succeeds { result.versions.all_distinct(version => version.key) }

  // Nothing that's blank or null is taken for a key, or joins rows into a member.
  claim if succeeds {
    every version in result.versions { has_value(version.key) and has_value(version.member) }
  }

  // A file is only refused for a fault that it has, so one with none always loads.
  claim if fails Problem(problem) { is_real(problem, rows, layout) }
  claim if fails csv.ParseError(_) { not (is_well_formed and is_table(rows)) }

  var sheet = Sheet.new(text, separator_in(text, layout))
  columns = read_header(edit sheet, layout)
  history = read_rows(copy sheet, columns, layout, :day)
  if not (layout.has_inclusive_end and history.timing.is_timed()) { return history }

  // An inclusive end depends on the grain, which wasn't known until the last row.
  read_rows(sheet, columns, layout, history.timing.grain)
}

// Reads the rows below the header. It takes the grain to be `coarsest`, until a row shows that it's
// finer.
fn read_rows(take sheet: Sheet, columns: Columns, layout: Layout, coarsest: Grain) -> History
    fails Problem | csv.ParseError {
  spec rows = (old sheet).rows
  spec is_well_formed = (old sheet).is_well_formed
  proved require is_past_header(sheet, columns, layout)
  proved require every unit: Grain {
    if all_fall_on(unit, rows, layout, rows.size) { unit.nanos <= coarsest.nanos }
  }

  claim if succeeds and inclusion(layout, result.timing.grain) == inclusion(layout, coarsest) {
    are_as_written(result.versions, rows, layout, coarsest)
  }

  // The rest are as for `parse`.
  claim if succeeds { has_timing(result.timing, rows, layout) }
  claim if succeeds {
    has_version_per_row(result.versions, rows, layout, rows.size)
  }

  claim if succeeds { result.versions.all_distinct(version => version.key) }
  claim if fails Problem(problem) { is_real(problem, rows, layout) }
  claim if fails csv.ParseError(_) { not (is_well_formed and is_table(rows)) }

  spec header_number = sheet.row_number
  var loaded = UniqueKeys.new(), survey = Survey { grain: coarsest }
  while sheet.next() {
    // It's still the same file, below its header.
    invariant sheet.rows == rows
      and sheet.is_well_formed == is_well_formed
      and header_number <= sheet.row_number

    // The survey and the versions are right for the rows so far.
    invariant is_survey_of_rows(survey, rows, layout, sheet.row_number, coarsest)
    invariant survey.first_with_zone is none or survey.first_without_zone is none
    invariant has_version_per_row(loaded.versions, rows, layout, sheet.row_number)
    invariant if inclusion(layout, survey.grain) == inclusion(layout, coarsest) {
      are_as_written(loaded.versions, rows, layout, coarsest)
    }

    if sheet.reader.row.size != columns.count {
      // This row is the one that keeps the file from being a table.
      prove is_entry(sheet.row_number, rows) and rows[sheet.row_number - 1].size != columns.count
      fail csv.ParseError { line: sheet.reader.line, kind: :wrong_cell_count }
    }

    loaded.add(parse_row(sheet, columns, layout, edit survey))
  }

  History { versions: loaded.into_versions(), timing: survey.timing() }
}

// Reads the sheet's latest row, and adds its start and end to the survey.
fn parse_row(sheet: Sheet, columns: Columns, layout: Layout, edit survey: Survey) -> Version {
  proved require is_entry(sheet.row_number, sheet.rows)
    and sheet.reader.row == sheet.rows[sheet.row_number - 1]
  proved require columns.fit(header_of(sheet.rows), layout)
  spec entry = entry_at(sheet.row_number, sheet.rows, layout)
  claim if succeeds {
    result.row == sheet.row_number
      and result.key == entry.key
      and has_value(result.key)
      and has_value(result.member)
  }

  claim if succeeds {
    entry.is_valid(inclusion(layout, survey.grain))
      and entry.describes(result, inclusion(layout, survey.grain))
  }

  claim if succeeds {
    survey.first_with_zone is none or survey.first_without_zone is none
  }

  claim if fails Problem(problem) {
    is_mix_of_zones(problem, survey)
      or (problem is :bad_row(number, _) and number == sheet.row_number)
  }

  claim if not (fails Problem(:bad_row(_, _))) {
    is_survey_with_row(survey, old survey, sheet.row_number, entry.period)
  }

  claim if fails Problem(:bad_row(_, _)) {
    every unit: Grain {
      if unit.nanos <= old survey.grain.nanos and entry.period.falls_on(unit) {
        not entry.is_valid(inclusion(layout, unit))
      }
    }
  }

  row = sheet.row_number
  cells = sheet.reader.row
  key = trim_padding(cells[columns.key])
  member = trim_padding(cells[columns.member])
  if has_no_value(key) { fail Problem.bad_row(row, "{layout.key} is blank") }
  if has_no_value(member) { fail Problem.bad_row(row, "{layout.member} is blank") }

  // A key is printed and pasted as it is, so it has to be just what the screen shows.
  if key.chars.any(char => char.is_unsafe_to_print()) {
    fail Problem.bad_row(row, "{layout.key} has a control character")
  }

  (from, to) = (trim_padding(cells[columns.valid_from]), trim_padding(cells[columns.valid_to]))
  valid = parse_interval(row, from, to, layout, edit survey)
  Version { row, key, member, name: trim_padding(cells[columns.name]), valid }
}

// Adds a start and an end to the survey, and reads them by the grain that it then has.
fn parse_interval(row: Size, from: Str, to: Str, layout: Layout, edit survey: Survey) -> Interval {
  spec period = Period { from, to }
  claim if succeeds { period.describes(result, inclusion(layout, survey.grain)) }

  claim if succeeds {
    survey.first_with_zone is none or survey.first_without_zone is none
  }

  claim if fails Problem(problem) {
    is_mix_of_zones(problem, survey) or (problem is :bad_row(number, _) and number == row)
  }

  claim if not (fails Problem(:bad_row(_, _))) {
    is_survey_with_row(survey, old survey, row, period)
  }

  claim if fails Problem(:bad_row(_, _)) {
    every unit: Grain {
      if unit.nanos <= old survey.grain.nanos and period.falls_on(unit) {
        not period.is_valid(inclusion(layout, unit))
      }
    }
  }

  start = parse_stamp(row, layout.valid_from, from)
  written_end = parse_end(row, to, layout)
  survey.add(row, start)
  if written_end is some(stamp) { survey.add(row, stamp) }
  if survey.first_with_zone is some(with_zone) and survey.first_without_zone is some(without_zone) {
    fail Problem.mixed_zones(with_zone, without_zone)
  }

  end = first_invalid_moment(written_end, layout, survey.grain)
  if end is some(moment) and moment < start.moment {
    fail Problem.bad_row(row, "{layout.valid_to} {to} is before {layout.valid_from} {from}")
  }

  Interval { start: start.moment, end }
}

// Returns none if there's no end, or if the version lasts to the very end of the calendar.
fn first_invalid_moment(written_end: Stamp?, layout: Layout, grain: Grain) -> Instant? {
  end = try written_end
  if not layout.has_inclusive_end { return end.moment }
  end.moment.plus_nanos(if end.form is :bare_date { nanos_per_day } else { grain.nanos })
}

// Returns none if the cell means that there's no end.
fn parse_end(row: Size, cell: Str, layout: Layout) -> Stamp? {
  claim (succeeds and result is none) == means_no_end(cell)

  if has_no_value(cell) or is_on_last_date(cell) { return none }
  parse_stamp(row, layout.valid_to, cell)
}

fn parse_stamp(row: Size, column: Str, cell: Str) -> Stamp {
  if Stamp.parse(cell) is some(stamp) { return stamp }

  wanted = if cell.has(':') {
    "a time such as 2020-01-31 14:30:00"
  } else {
    "a date such as 2020-01-31"
  }

  fail Problem.bad_row(row, "{column} isn't {wanted}: \"{cell}\"")
}
