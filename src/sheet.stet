// Reads CSV a row at a time, and numbers the rows as a spreadsheet does.
//
// csv.Reader has such a number too, but claims nothing about it. This one is proved.
import csv
import system
import ./history_meaning { trimmed }
import ./spaces { is_only_padding }

pub type Cells = List<List<u8>>

// Every row of a file, with the blank ones. Row 1 is at position 0.
pub spec fn rows_in(text: [u8], separator: u8) -> List<Cells> {
  rows_from(csv.without_bom(text, true), separator)
}

spec fn rows_from(text: [u8], separator: u8) -> List<Cells> {
  decreases text.size

  rest = csv.after_records(text, separator, true, 1)
  if rest.size >= text.size { return [] }
  [csv.cells_of(text, separator)] + rows_from(rest, separator)
}

// Whether every quote and line ending in a file is where CSV allows one.
pub spec fn is_csv(text: [u8], separator: u8) -> Bool {
  is_csv_from(csv.without_bom(text, true), separator)
}

spec fn is_csv_from(text: [u8], separator: u8) -> Bool {
  decreases text.size

  rest = csv.after_records(text, separator, true, 1)
  text == ""
    or (csv.is_record(text, separator, system.no_limit)
      and (rest.size >= text.size or is_csv_from(rest, separator)))
}

pub spec fn is_blank(row: Cells) -> Bool {
  every cell in row { trimmed(cell) == "" }
}

pub type Sheet {
  pub readonly reader: csv.Reader,
  // The number of the row that was read last, or 0 at first.
  pub readonly row_number: Size = 0,
  // What `rows_in` and `is_csv` say of the whole file.
  pub readonly rows: ProofOnly<List<Cells>>,
  pub readonly is_well_formed: ProofOnly<Bool>,
}
  claim @reader.is_exact() and @reader.names.size == 0
  claim @reader.has_failed() or @reader.max_cells == system.no_limit
  // The text that's left has just the rows after `row_number`.
  claim @row_number <= @rows.size
  claim @reader.has_failed()
    or @rows[@row_number..] == rows_from(@reader.remaining(), @reader.separator_byte())
  claim if @is_well_formed {
    not @reader.has_failed() and is_csv_from(@reader.remaining(), @reader.separator_byte())
  }

pub fn Sheet.new(text: Str, separator: csv.Separator) -> Sheet {
  claim result.rows == rows_in(text, separator) and result.row_number == 0
  claim result.is_well_formed == is_csv(text, separator)

  reader = csv.reader_with_blank_lines(text.trim_prefix("\u{feff}"), separator)
  Sheet {
    reader,
    rows: proof_only(rows_in(text, separator)),
    is_well_formed: proof_only(is_csv(text, separator)),
  }
}

// Reads the next row that isn't blank into `reader.row`. Returns false if there's none.
pub fn Sheet.next(edit self) -> Bool fails csv.ParseError {
  claim @rows == old @rows and @is_well_formed == old @is_well_formed
  claim if @is_well_formed { succeeds }
  claim if succeeds and result {
    old @row_number < @row_number
      and @reader.row == @rows[@row_number - 1]
      and not is_blank(@rows[@row_number - 1])
  }

  // Only blank rows are passed over.
  claim if succeeds {
    every at in old @row_number..if result { @row_number - 1 } else { @rows.size } {
      is_blank(@rows[at])
    }
  }

  while @reader.next() {
    @row_number += 1

    // A spreadsheet saves a blank row as a line of separators.
    if not @reader.row.all(cell => is_only_padding(cell)) { return true }
  }

  false
}
