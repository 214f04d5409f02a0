// What a history file says, for the claims about loading one. This follows README.md's "The file",
// and shares no code with the loader, so that one slip can't change both.
import time { Date, epoch_day, parsed_date }
import ./history_file { Layout, Problem }
import ./instant { Instant }
import ./sheet { Cells, is_blank }
import ./version { Version }

// The five cells that are read from a row, without the spaces around them.
pub spec data Entry {
  key: List<u8>,
  member: List<u8>,
  name: List<u8>,
  from: List<u8>,
  to: List<u8>,
}

// A cell as it's written, less only the spaces around it.
pub spec fn trimmed(cell: [u8]) -> [u8] {
  opaque
  without_last_spaces(without_first_spaces(cell))
}

pub spec fn without_first_spaces(cell: [u8]) -> [u8] {
  decreases cell.size

  if not is_space_at(cell, 0) { return cell }
  without_first_spaces(cell[utf8_width(cell[0])..])
}

pub spec fn without_last_spaces(cell: [u8]) -> [u8] {
  decreases cell.size

  // Any other byte continues a character.
  last = cell.find_last_where(byte => byte < 0x80 or byte >= 0xc0) else return cell
  if is_space_at(cell, last) { without_last_spaces(cell[..last]) } else { cell }
}

spec fn is_space_at(cell: [u8], at: Int) -> Bool {
  0 <= at < cell.size and utf8_whole(cell, at) and is_blank_char(utf8_point(cell, at))
}

spec fn heading_in(cell: [u8]) -> [u8] { trimmed(cell).lower_ascii() }

pub spec fn column_of(heading: [u8], header: Cells) -> Int? {
  header.find_where(cell => heading_in(cell) == heading_in(heading))
}

pub spec fn is_missing(heading: Text, header: Cells, layout: Layout) -> Bool {
  [layout.key, layout.member, layout.name, layout.valid_from, layout.valid_to].has(heading)
    and column_of(heading, header) is none
}

spec fn cell_under(heading: [u8], header: Cells, row: Cells) -> [u8] {
  column = column_of(heading, header) else return []
  if column < row.size { trimmed(row[column]) } else { [] }
}

pub spec fn entry_in(row: Cells, header: Cells, layout: Layout) -> Entry {
  opaque
  Entry {
    key: cell_under(layout.key, header, row),
    member: cell_under(layout.member, header, row),
    name: cell_under(layout.name, header, row),
    from: cell_under(layout.valid_from, header, row),
    to: cell_under(layout.valid_to, header, row),
  }
}

spec fn is_null(cell: [u8]) -> Bool { cell == "NULL" or cell == "null" or cell == `\N` }

pub spec fn has_value(cell: [u8]) -> Bool { not is_blank([cell]) and not is_null(cell) }

pub spec fn means_no_end(cell: [u8]) -> Bool { cell == "" or is_null(cell) or cell == "9999-12-31" }

pub spec fn Entry.covers(self, date: Date, has_inclusive_end: Bool) -> Bool {
  start = parsed_date(@from) else return false
  if means_no_end(@to) { return start <= date }
  end = parsed_date(@to) else return false
  if has_inclusive_end { start <= date <= end } else { start <= date < end }
}

// Whether a version has this entry's cells, and is valid on just the days that it covers.
pub spec fn Entry.describes(self, version: Version, has_inclusive_end: Bool) -> Bool {
  opaque
  version.key == @key
    and version.member == @member
    and version.name == @name
    and parsed_date(@from) == version.valid.start.date()
    and every moment: Instant {
      version.valid.contains(moment) == @covers(moment.date(), has_inclusive_end)
    }
}

spec fn is_text(cell: [u8]) -> Bool { is_utf8(cell) and cell.size <= Size.max_items() }

spec fn is_printable(cell: Str) -> Bool {
  every char in cell.chars { not char.is_unsafe_to_print() }
}

// Whether an entry has to load, as long as no other has its key.
pub spec fn Entry.is_valid(self, has_inclusive_end: Bool) -> Bool {
  opaque
  has_value(@key)
    and has_value(@member)
    and is_text(@key)
    and is_printable(@key)
    and parsed_date(@from) is some(start)
    and (means_no_end(@to)
      or (parsed_date(@to) is some(end)
        and epoch_day(start) <= epoch_day(end) + Int(has_inclusive_end)))
}

// The header is the first row that isn't blank.
pub spec fn header_of(rows: [Cells]) -> Cells { rows.first_where(row => not is_blank(row)) else [] }

// Whether the row with this number is below the header, and isn't blank.
pub spec fn is_entry(number: Int, rows: [Cells]) -> Bool {
  rows.find_where(row => not is_blank(row)) is some(header_at)
    and header_at + 1 < number <= rows.size
    and not is_blank(rows[number - 1])
}

pub spec fn entry_at(number: Int, rows: [Cells], layout: Layout) -> Entry {
  entry_in(rows.get(number - 1) else [], header_of(rows), layout)
}

// Whether each version is what the row with its number says.
pub spec fn are_as_written(versions: [Version], rows: [Cells], layout: Layout) -> Bool {
  every version in versions {
    is_entry(version.row, rows)
      and entry_at(version.row, rows, layout).describes(version, layout.has_inclusive_end)
  }
}

// Whether each row up to the one numbered `last` has a version, if it needs one.
pub spec fn has_each_row(versions: [Version], rows: [Cells], last: Int) -> Bool {
  every number in 1..=last {
    if is_entry(number, rows) {
      any version in versions { version.row == number }
    }
  }
}

// Whether the file really has this problem, in the rows that it names.
pub spec fn is_real(problem: Problem, rows: [Cells], layout: Layout) -> Bool {
  match problem {
    :missing_column(heading) => is_missing(heading, header_of(rows), layout)
    :bad_row(number, _) => is_entry(number, rows)
      and not entry_at(number, rows, layout).is_valid(layout.has_inclusive_end)
    :repeated_key(key, first, second) => first < second
      and is_entry(first, rows)
      and entry_at(first, rows, layout).key == key
      and is_entry(second, rows)
      and entry_at(second, rows, layout).key == key
  }
}

pub spec fn repeats_a_heading(header: Cells) -> Bool {
  any j in 0..header.size {
    any i in 0..j {
      heading_in(header[j]) != "" and heading_in(header[i]) == heading_in(header[j])
    }
  }
}

// Whether each entry has one cell under each heading, and no heading is repeated.
pub spec fn is_table(rows: [Cells]) -> Bool {
  not repeats_a_heading(header_of(rows)) and every number in 1..=rows.size {
    if is_entry(number, rows) { rows[number - 1].size == header_of(rows).size }
  }
}
