// What a history file says, for the claims about loading one. This follows README.md's "The file",
// and shares no code with the loader, so that one slip can't change both.
import time { Date, parsed_date }
import ./history_file { Layout }
import ./sheet { Cells, is_blank }
import ./version { Version }

// The five cells that are read from a row, without the spaces around them.
pub spec data Entry {
  key: List<u8>,
  member: List<u8>,
  name: List<u8>,
  from: List<u8>,
  to: List<u8>,
}

pub spec fn column_of(heading: [u8], header: Cells) -> Int? {
  header.find_where(cell => cell.trim().lower_ascii() == heading.trim().lower_ascii())
}

spec fn cell_under(heading: [u8], header: Cells, row: Cells) -> [u8] {
  column = column_of(heading, header) else return []
  if column < row.size { row[column].trim() } else { [] }
}

pub spec fn entry_in(row: Cells, header: Cells, layout: Layout) -> Entry {
  opaque
  Entry {
    key: cell_under(layout.key, header, row),
    member: cell_under(layout.member, header, row),
    name: cell_under(layout.name, header, row),
    from: cell_under(layout.valid_from, header, row),
    to: cell_under(layout.valid_to, header, row),
  }
}

pub spec fn means_no_end(cell: [u8]) -> Bool {
  cell == "" or cell == "NULL" or cell == "null" or cell == `\N` or cell == "9999-12-31"
}

pub spec fn Entry.covers(self, date: Date, has_inclusive_end: Bool) -> Bool {
  start = parsed_date(@from) else return false
  if means_no_end(@to) { return start <= date }
  end = parsed_date(@to) else return false
  if has_inclusive_end { start <= date <= end } else { start <= date < end }
}

// Whether a version has this entry's cells, and is valid on just the days that it covers.
pub spec fn Entry.describes(self, version: Version, has_inclusive_end: Bool) -> Bool {
  opaque
  version.key == @key
    and version.member == @member
    and version.name == @name
    and parsed_date(@from) == version.valid.start
    and every date: Date {
      version.valid.contains(date) == @covers(date, has_inclusive_end)
    }
}

// The header is the first row that isn't blank.
pub spec fn header_of(rows: [Cells]) -> Cells { rows.first_where(row => not is_blank(row)) else [] }

// Whether the row with this number is below the header, and isn't blank.
pub spec fn is_entry(number: Int, rows: [Cells]) -> Bool {
  rows.find_where(row => not is_blank(row)) is some(header_at)
    and header_at + 1 < number <= rows.size
    and not is_blank(rows[number - 1])
}

pub spec fn entry_at(number: Int, rows: [Cells], layout: Layout) -> Entry {
  entry_in(rows.get(number - 1) else [], header_of(rows), layout)
}

// Whether each version is what the row with its number says.
pub spec fn are_as_written(versions: [Version], rows: [Cells], layout: Layout) -> Bool {
  every version in versions {
    is_entry(version.row, rows)
      and entry_at(version.row, rows, layout).describes(version, layout.has_inclusive_end)
  }
}

// Whether each row up to the one numbered `last` has a version, if it needs one.
pub spec fn has_each_row(versions: [Version], rows: [Cells], last: Int) -> Bool {
  every number in 1..=last {
    if is_entry(number, rows) {
      any version in versions { version.row == number }
    }
  }
}
