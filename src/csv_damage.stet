// Refuses text that's valid CSV, but that would lose rows or cells if it were read. Each check also
// fails if the CSV library does.
import csv
import ./names { looks_blank }

pub type Damage = swallowed_rows(line: Size) | unheaded_cell(line: Size, column: Size)

pub Damage is Shown {
  fn text(self) -> Text {
    match self {
      :swallowed_rows(line) =>
        "a pair of quotes takes in what look like other rows, starting on line {line}"
      :unheaded_cell(line, column) =>
        "column {column + 1} has no heading, but isn't blank on line {line}"
    }
  }
}

// Two stray quotes in a column, such as ditto marks, make one cell of all that's between them.
pub fn refuse_swallowed_rows(text: Str) {
  if not text.has('"') { return }

  var reader = csv.reader(text, ',')
  while reader.next() {
    for column, cell in reader.row {
      if looks_like_rows(cell, column, reader.row.size) { fail Damage.swallowed_rows(reader.line) }
    }
  }
}

// The CSV library refuses a lone carriage return outside quotes, but not between them.
const line_breaks = ascii_set("\r\n")

// Returns true if, without the cell's quotes, more than one of its lines would have enough cells to
// be a row.
fn looks_like_rows(cell: Str, column: Size, columns: Size) -> Bool {
  if cell.find_in(line_breaks) is none { return false }

  unquoted = ",".repeat(column) + cell + ",".repeat(columns - column - 1)
  unquoted.split_in(line_breaks).count(line => line.count(",") >= columns - 1) > 1
}

// A cell under a blank heading would be ignored, though whoever filled it in meant it to be read.
pub fn refuse_unheaded_cells(text: Str) {
  var reader = csv.named_reader(text, ',')
  is_unheaded = reader.names.map(heading => looks_blank(heading))
  if not is_unheaded.has(true) { return }

  while reader.next() {
    for column, cell in reader.row {
      if is_unheaded[column] and not looks_blank(cell) {
        fail Damage.unheaded_cell(reader.line, column)
      }
    }
  }
}
