// What interval files and curtailment logs have in common.
import csv
import zone { LocalResult, Zone }
import ./local_time

pub data Unreadable { line: Int, reason: Text }

const max_columns = 1_000

// Calls `read_row` for each row under the header. A column's name may be in any case, and columns
// that nobody asks for may hold anything, even text that isn't UTF-8.
pub fn each_row(content: [u8], columns: [Str], read_row: fn(csv.Reader) fails Unreadable) {
  text = content.utf8_lossy()
  {
    var rows = csv.named_reader(text, ',', max_columns)
    rows.rename_columns(name => name.trim().lower_ascii())
    if columns.first_where(column => not rows.names.has(column)) is some(absent) {
      fail Unreadable { line: 1, reason: "there's no column called {absent}" }
    }

    while rows.next() {
      // A spreadsheet saves a blank row as ",,".
      if not rows.row.all(cell => cell.is_blank()) { read_row(rows) }
    }
  } catch csv.ParseError(e) {
    fail Unreadable { line: e.line, reason: "{e.kind.message()}" }
  }
}

// Returns the failure for the row that was just read.
pub fn bad_row(row: csv.Reader, reason: Str) -> Unreadable { Unreadable { line: row.line, reason } }

// `column` has to be one that was passed to `each_row`.
pub fn cell(row: csv.Reader, column: Str) -> Str {
  (row.get(column) else panic("the header was checked")).trim()
}

pub fn read_time(row: csv.Reader, column: Str, local_zone: Zone) -> LocalResult {
  local_time.read(cell(row, column), local_zone)
    else fail bad_row(row, "{column} must be a time such as 2027-07-14 15:00")
}
