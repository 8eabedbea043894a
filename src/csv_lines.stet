// Reads CSV in which every row is one line, which ends in LF or CR LF.
import csv
import error

const max_columns = 1_000

// A line that ends inside quotes, or at a lone CR. It's as bad whatever the separator is.
pub data BadLineEnd { refusal: error.Error }

// The csv library would let a ditto mark open a cell that runs on to the next line. So this is a
// file just up to its first LF or CR that's inside quotes. The library reads the rows above that as
// usual, and then finds a quote that's never closed.
pub type Lines { text: Str }

pub fn Lines.new(file: Str) -> Lines {
  var is_open = false
  for at, byte in file.bytes {
    if byte == '"' { is_open = not is_open }
    if is_open and byte is '\n' | '\r' { return Lines { text: file[..at + 1] } }
  }

  Lines { text: file }
}

// `reader` has the current row, and its line.
pub type Rows { pub readonly reader: csv.Reader, separator: csv.Separator }

pub fn Lines.rows(self, separator: csv.Separator) -> Rows {
  var reader = csv.reader(@text, separator)
  reader.max_cells = max_columns
  Rows { reader, separator }
}

// Moves on to the next row that isn't blank, or returns false if there's none.
pub fn Rows.next(edit self) -> Bool fails BadLineEnd | error.Error {
  while (@reader.next() catch problem { refuse(problem) }) {
    // Two ditto marks with a tab between them are read as one cell, which holds just that tab.
    if not @reader.row.all(cell => cell.is_blank() and not cell.has(@separator)) { return true }
  }

  false
}

fn refuse(problem: csv.ParseError) -> never {
  match problem.kind {
    :unclosed_quote => fail BadLineEnd { refusal: open_quote_at(problem.line) }
    :bare_cr => fail BadLineEnd { refusal: problem.error() }
    else => fail problem.error()
  }
}

fn open_quote_at(line: Size) -> error.Error {
  error.bad_request(
    "line {line} has a quote that isn't closed, and a cell can't span lines, so a ditto mark or a line break in a note has to go"
  )
}
