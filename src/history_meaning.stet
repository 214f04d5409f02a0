// What a history file says, for the claims about loading one. This follows README.md's "The file",
// and shares no code with the loader, so that one slip can't change both.
import ./history_file { Layout, Problem }
import ./instant { Instant }
import ./interval { Interval }
import ./sheet { Cells, is_blank }
import ./stamp_meaning { since_1970, time_in, whole_day, written_in }
import ./timing { Grain, Survey, Timing }
import ./version { Version }

// The five cells that are read from a row, without the padding around them.
pub spec data Entry { key: List<u8>, member: List<u8>, name: List<u8>, period: Period }

pub spec data Period { from: List<u8>, to: List<u8> }

// Whether a code point is a space or an invisible mark, both of which are ignored around a cell.
pub spec fn is_padding_char(code: Int) -> Bool {
  is_blank_char(code)
    or code == 0xad
    or code == 0x61c
    or 0x200e <= code <= 0x200f
    or 0x202a <= code <= 0x202e
    or 0x2066 <= code <= 0x2069
}

// A cell as it's written, less only the spaces and marks around it.
pub spec fn trimmed(cell: [u8]) -> [u8] {
  opaque
  without_last_padding(without_first_padding(cell))
}

pub spec fn without_first_padding(cell: [u8]) -> [u8] {
  decreases cell.size

  if not is_padding_at(cell, 0) { return cell }
  without_first_padding(cell[utf8_width(cell[0])..])
}

pub spec fn without_last_padding(cell: [u8]) -> [u8] {
  decreases cell.size

  // Any other byte continues a character.
  last = cell.find_last_where(byte => byte < 0x80 or byte >= 0xc0) else return cell
  if is_padding_at(cell, last) { without_last_padding(cell[..last]) } else { cell }
}

spec fn is_padding_at(cell: [u8], at: Int) -> Bool {
  0 <= at < cell.size and utf8_whole(cell, at) and is_padding_char(utf8_point(cell, at))
}

pub proof fn trimming_again_changes_nothing(cell: [u8]) {
  claim trimmed(trimmed(cell)) == trimmed(cell)

  no_last_padding_is_left(without_first_padding(cell))
}

proof fn no_last_padding_is_left(cell: [u8]) {
  claim without_last_padding(without_last_padding(cell)) == without_last_padding(cell)
  claim without_last_padding(cell).is_prefix_of(cell)
}

spec fn heading_in(cell: [u8]) -> [u8] { trimmed(cell).lower_ascii() }

pub spec fn column_of(heading: [u8], header: Cells) -> Int? {
  header.find_where(cell => heading_in(cell) == heading_in(heading))
}

pub spec fn is_missing(heading: Text, header: Cells, layout: Layout) -> Bool {
  [layout.key, layout.member, layout.name, layout.valid_from, layout.valid_to].has(heading)
    and column_of(heading, header) is none
}

spec fn cell_under(heading: [u8], header: Cells, row: Cells) -> [u8] {
  column = column_of(heading, header) else return []
  if column < row.size { trimmed(row[column]) } else { [] }
}

spec fn entry_in(row: Cells, header: Cells, layout: Layout) -> Entry {
  opaque
  Entry {
    key: cell_under(layout.key, header, row),
    member: cell_under(layout.member, header, row),
    name: cell_under(layout.name, header, row),
    period: Period {
      from: cell_under(layout.valid_from, header, row),
      to: cell_under(layout.valid_to, header, row),
    },
  }
}

spec fn is_null(cell: [u8]) -> Bool { cell.lower_ascii() == "null" or cell == `\N` }

pub spec fn has_value(cell: [u8]) -> Bool { trimmed(cell) != "" and not is_null(cell) }

pub spec fn means_no_end(cell: [u8]) -> Bool {
  cell == ""
    or is_null(cell)
    or (cell.first_items(10) == "9999-12-31" and time_in(cell[10..]) is not none)
}

spec fn falls_on(cell: [u8], unit: Grain) -> Bool {
  written_in(cell) is not some(written) or written.at.floor_mod(whole_day) % unit.nanos == 0
}

pub spec fn Period.falls_on(self, unit: Grain) -> Bool {
  opaque
  falls_on(@from, unit) and (means_no_end(@to) or falls_on(@to, unit))
}

// Whether a start or an end has a zone.
pub spec type Zoning = zoned | unzoned

spec fn has_zoning(cell: [u8], zoning: Zoning) -> Bool {
  written_in(cell) is some(written) and (written.form is :with_zone) == (zoning is :zoned)
}

pub spec fn Period.has_start_or_end(self, zoning: Zoning) -> Bool {
  opaque
  has_zoning(@from, zoning) or (not means_no_end(@to) and has_zoning(@to, zoning))
}

// How much longer a version lasts than an end with a time says, if at all.
pub spec fn inclusion(layout: Layout, grain: Grain) -> Grain? {
  if layout.has_inclusive_end { grain } else { none }
}

// The first moment that's no longer valid, if the end can be read.
spec fn Period.until(self, included: Grain?) -> Int? {
  end = try written_in(@to)
  grain = included else return end.at
  end.at + if end.form is :bare_date { whole_day } else { grain.nanos }
}

// Whether it's valid, and an interval has its start and just the moments from then until its end.
pub spec fn Period.describes(self, valid: Interval, included: Grain?) -> Bool {
  opaque
  @is_valid(included)
    and written_in(@from) is some(start)
    and start.at == since_1970(valid.start)
    and every moment: Instant {
      valid.contains(moment)
        == (start.at <= since_1970(moment)
          and (means_no_end(@to) or (@until(included) is some(end) and since_1970(moment) < end)))
    }
}

// Whether both cells can be read, and it doesn't run backward.
pub spec fn Period.is_valid(self, included: Grain?) -> Bool {
  opaque
  written_in(@from) is some(start)
    and start.is_in_calendar()
    and (means_no_end(@to)
      or (written_in(@to) is some(end)
        and end.is_in_calendar()
        and @until(included) is some(until)
        and start.at <= until))
}

// Whether a version has this entry's cells, and is valid at just the moments that it covers.
pub spec fn Entry.describes(self, version: Version, included: Grain?) -> Bool {
  opaque
  version.key == @key
    and version.member == @member
    and version.name == @name
    and @period.describes(version.valid, included)
}

spec fn is_text(cell: [u8]) -> Bool { is_utf8(cell) and cell.size <= Size.max_items() }

spec fn is_printable(cell: Str) -> Bool {
  every char in cell.chars { not char.is_unsafe_to_print() }
}

// Whether an entry has to load, as long as no other has its key and zones aren't mixed.
pub spec fn Entry.is_valid(self, included: Grain?) -> Bool {
  opaque
  has_value(@key)
    and has_value(@member)
    and is_text(@key)
    and is_printable(@key)
    and @period.is_valid(included)
}

// The header is the first row that isn't blank.
pub spec fn header_of(rows: [Cells]) -> Cells { rows.first_where(row => not is_blank(row)) else [] }

// Whether the row with this number is below the header, and isn't blank.
pub spec fn is_entry(number: Int, rows: [Cells]) -> Bool {
  rows.find_where(row => not is_blank(row)) is some(header_at)
    and header_at + 1 < number <= rows.size
    and not is_blank(rows[number - 1])
}

pub spec fn entry_at(number: Int, rows: [Cells], layout: Layout) -> Entry {
  entry_in(rows.get(number - 1) else [], header_of(rows), layout)
}

// Whether each version is what the row with its number says.
pub spec fn are_as_written(
  versions: [Version],
  rows: [Cells],
  layout: Layout,
  grain: Grain,
) -> Bool {
  every version in versions {
    is_entry(version.row, rows)
      and entry_at(version.row, rows, layout).describes(version, inclusion(layout, grain))
  }
}

// Whether each row up to the one numbered `last` has a version, if it needs one.
pub spec fn has_each_row(versions: [Version], rows: [Cells], last: Int) -> Bool {
  every number in 1..=last {
    if is_entry(number, rows) {
      any version in versions { version.row == number }
    }
  }
}

// Whether each of those has just one, with its key, and there are no others. No key or member is
// blank.
pub spec fn has_version_per_row(
  versions: [Version],
  rows: [Cells],
  layout: Layout,
  last: Int,
) -> Bool {
  has_each_row(versions, rows, last)
    and versions.all_distinct(version => version.row)
    and every version in versions {
      version.row <= last
        and is_entry(version.row, rows)
        and version.key == entry_at(version.row, rows, layout).key
        and has_value(version.key)
        and has_value(version.member)
    }
}

// Whether the starts and ends in the rows up to the one numbered `last` all fall on a unit.
pub spec fn all_fall_on(unit: Grain, rows: [Cells], layout: Layout, last: Int) -> Bool {
  every number in 1..=last {
    if is_entry(number, rows) { entry_at(number, rows, layout).period.falls_on(unit) }
  }
}

spec fn is_row_with(number: Int, zoning: Zoning, rows: [Cells], layout: Layout) -> Bool {
  is_entry(number, rows) and entry_at(number, rows, layout).period.has_start_or_end(zoning)
}

// Whether `first` is the first row with such a start or end, up to the one numbered `last`. None
// says there's none.
spec fn is_first_row_with(
  first: Size?,
  zoning: Zoning,
  rows: [Cells],
  layout: Layout,
  last: Int,
) -> Bool {
  (first is not some(found) or (found <= last and is_row_with(found, zoning, rows, layout)))
    and every number in 1..=last {
      if is_row_with(number, zoning, rows, layout) { first is some(found) and found <= number }
    }
}

// Whether the grain is the largest unit that all the starts and ends fall on, and either each of
// those has a zone or none has, as `has_zones` says.
pub spec fn has_timing(timing: Timing, rows: [Cells], layout: Layout) -> Bool {
  (every unit: Grain {
    all_fall_on(unit, rows, layout, rows.size) == (unit.nanos <= timing.grain.nanos)
  })
    and is_first_row_with(
      none,
      if timing.has_zones { :unzoned } else { :zoned },
      rows,
      layout,
      rows.size,
    )
    and timing.has_zones == not is_first_row_with(none, :zoned, rows, layout, rows.size)
}

// Whether a survey that began at `coarsest` is right for the rows up to the one numbered `last`.
pub spec fn is_survey_of_rows(
  survey: Survey,
  rows: [Cells],
  layout: Layout,
  last: Int,
  coarsest: Grain,
) -> Bool {
  is_first_row_with(survey.first_with_zone, :zoned, rows, layout, last)
    and is_first_row_with(survey.first_without_zone, :unzoned, rows, layout, last)
    and every unit: Grain {
      (unit.nanos <= survey.grain.nanos)
        == (unit.nanos <= coarsest.nanos and all_fall_on(unit, rows, layout, last))
    }
}

// Whether a survey is the one `before`, with one more row.
pub spec fn is_survey_with_row(survey: Survey, before: Survey, row: Size, period: Period) -> Bool {
  survey.first_with_zone
      == (before.first_with_zone else if period.has_start_or_end(:zoned) { row } else { none })
    and survey.first_without_zone
      == (before.first_without_zone else if period.has_start_or_end(:unzoned) { row } else { none })
    and every unit: Grain {
      (unit.nanos <= survey.grain.nanos)
        == (unit.nanos <= before.grain.nanos and period.falls_on(unit))
    }
}

// Whether the problem is that zones are mixed, in the rows that the survey found.
pub spec fn is_mix_of_zones(problem: Problem, survey: Survey) -> Bool {
  problem is :mixed_zones(with_zone, without_zone)
    and survey.first_with_zone == with_zone
    and survey.first_without_zone == without_zone
}

// Whether the file really has this problem, in the rows that it names.
pub spec fn is_real(problem: Problem, rows: [Cells], layout: Layout) -> Bool {
  match problem {
    :missing_column(heading) => is_missing(heading, header_of(rows), layout)
    :bad_row(number, _) => is_entry(number, rows) and every unit: Grain {
      // The file's grain is one of these.
      if all_fall_on(unit, rows, layout, rows.size) {
        not entry_at(number, rows, layout).is_valid(inclusion(layout, unit))
      }
    }
    :mixed_zones(with_zone, without_zone) => is_first_row_with(
      with_zone, :zoned, rows, layout, with_zone,
    ) and is_first_row_with(without_zone, :unzoned, rows, layout, without_zone)
    :repeated_key(key, first, second) => first < second
      and is_entry(first, rows)
      and entry_at(first, rows, layout).key == key
      and is_entry(second, rows)
      and entry_at(second, rows, layout).key == key
  }
}

pub spec fn repeats_a_heading(header: Cells) -> Bool {
  any j in 0..header.size {
    any i in 0..j {
      heading_in(header[j]) != "" and heading_in(header[i]) == heading_in(header[j])
    }
  }
}

// Whether each entry has one cell under each heading, and no heading is repeated.
pub spec fn is_table(rows: [Cells]) -> Bool {
  not repeats_a_heading(header_of(rows)) and every number in 1..=rows.size {
    if is_entry(number, rows) { rows[number - 1].size == header_of(rows).size }
  }
}
