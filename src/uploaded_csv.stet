// What interval files and curtailment logs have in common.
import csv
import zone { LocalResult, Zone }
import ./local_time

pub data Unreadable { line: Int, reason: Text }

const max_columns = 1_000

// A row under the header. It has a cell for each of the header's names.
pub type Row { pub readonly line: Int, names: [Text], cells: [Text] }

// Calls `read_row` for each row that isn't blank. A column's name may be in any case. Columns that
// nobody asks for may share a name, and may hold text that isn't UTF-8.
//
// A row whose cell in `second_header_column` is that column's own name is a second header, as where
// two files were joined. It's refused unless it repeats the first, and is then passed on like any
// other row.
pub fn each_row(
  content: [u8],
  required: [Str],
  optional: [Str] = [],
  second_header_column: Str? = none,
  read_row: fn(Row) fails Unreadable,
) {
  text = content.utf8_lossy()
  {
    var rows = csv.reader(text, ',')
    rows.max_cells = max_columns
    _ = rows.next()
    names = rows.row.map(name => name.trim().lower_ascii())
    check_header(rows.line, names, required, optional)
    second_header_at = names.find_where(name => second_header_column == name[..])

    while rows.next() {
      // A spreadsheet saves a blank row as ",,".
      if rows.row.all(cell => cell.is_blank()) { continue }

      row = Row { line: rows.line, names, cells: rows.row }
      if second_header_at is some(at) and row.repeats_name(at) { check_second_header(row) }
      if row.cells.size != names.size {
        fail bad_row(row, "a row has a different number of cells than the header")
      }

      read_row(row)
    }
  } catch csv.ParseError(e) {
    fail Unreadable { line: e.line, reason: "{e.kind.message()}" }
  }
}

fn check_header(line: Int, names: [Text], required: [Str], optional: [Str]) {
  for column in required + optional {
    count = names.count(name => name == column)
    if count > 1 {
      fail Unreadable { line, reason: "two columns are called {column}" }
    }

    if count == 0 and required.has(column) {
      fail Unreadable { line, reason: "there's no column called {column}" }
    }
  }
}

fn check_second_header(row: Row) {
  if row.cells.size != row.names.size {
    fail bad_row(
      row,
      "a second header has {row.cells.size} columns, and the first has {row.names.size}",
    )
  }

  for at, name in row.names {
    if not row.repeats_name(at) {
      (second, first) = (quoted(row.cells[at].trim()), quoted(name))
      fail bad_row(row, "a second header has {second} where the first has {first}")
    }
  }
}

// A file that was joined to another may still begin with its byte-order mark.
fn Row.repeats_name(self, at: Size) -> Bool {
  cell = @cells.get(at) else return false
  unmarked = if at == 0 { cell.trim_prefix("\u{feff}") } else { cell[..] }
  unmarked.trim().equals_no_case_ascii(@names[at])
}

// Shows a cell in a reason. It may be megabytes long, so that has only its start.
pub fn quoted(cell: Str) -> Text {
  shown = cell.first_bytes(60)
  "\"{shown}{if shown.size < cell.size { "..." } else { "" }}\""
}

pub fn bad_row(row: Row, reason: Str) -> Unreadable { Unreadable { line: row.line, reason } }

// Returns a cell without the spaces around it. `column` has to be one that was passed to
// `each_row`.
pub fn Row.get(self, column: Str) -> Str? {
  @cells[try @names.find_where(name => name == column)].trim()
}

// `column` has to be a required one.
pub fn read_time(row: Row, column: Str, local_zone: Zone) -> LocalResult {
  local_time.read(row.get(column) else panic("the header was checked"), local_zone)
    else fail bad_row(row, "{column} must be a time such as 2027-07-14 15:00")
}
