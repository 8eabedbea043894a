// Reads an orientation file, which is CSV with a header row.
import csv
import error
import ./kamb { max_readings }
import ./orientation { Kind, Reading }

const max_columns = 1_000

// Returns every reading in the file, or fails with a 400 that says which line is wrong. Columns
// other than the two angles are ignored.
pub fn parse(file: [u8], kind: Kind) -> List<Reading> fails error.Error {
  text = ascii_of(file)
  read_rows(find_sheet(text, kind)) catch csv.ParseError(problem) { fail refusal_of(problem) }
}

fn refusal_of(problem: csv.ParseError) -> error.Error {
  if problem.kind is not :unclosed_quote { return problem.error() }
  error.bad_request(
    "line {problem.line} has a quote that isn't closed, and a cell can't span lines, so a ditto mark or a line break in a note has to go"
  )
}

const byte_order_mark = "\u{feff}"

// Only numbers and two headings are used, so other columns may be in any encoding. Each byte
// outside ASCII is replaced by a single one, where `utf8_lossy` could triple the size of a file.
fn ascii_of(file: [u8]) -> Text {
  bytes = (file.strip_prefix(byte_order_mark) else file).map(byte => if byte < 128 {
    byte
  } else {
    u8('?')
  })

  bytes.into_text() else panic("ASCII is text")
}

// A file whose header has been read.
data Sheet {
  rows: csv.Reader,
  separator: csv.Separator,
  width: Size,
  direction_at: Size,
  dip_at: Size,
}

const separators: List<csv.Separator> = [',', ';', '\t', '|']

// Commas in other columns can mislead the guess, so a separator that gives both headings overrules
// one that doesn't. So does one that finds an open quote, which the others take for a stray one, or
// a lone CR, which the others may not read as far as.
fn find_sheet(text: Str, kind: Kind) -> Sheet {
  (guess, lines) = (csv.guess_separator(text), through_open_quote(text))
  open_sheet(lines, guess, kind) catch refusal {
    for separator in separators.filter(other => other != guess) {
      return open_sheet(lines, separator, kind) catch other {
        if other is csv.ParseError { kind: :unclosed_quote | :bare_cr, .. } { fail other }
        continue
      }
    }

    fail refusal
  }
}

// Every row is one line, but the CSV reader would let a ditto mark open a cell that runs on to the
// next one. So the text ends at the first LF or CR that's inside quotes, and the reader then
// refuses that line, unless an earlier one is bad. Outside quotes, it refuses a lone CR by itself.
fn through_open_quote(text: Str) -> Str {
  var is_open = false
  for at, byte in text.bytes {
    if byte == '"' { is_open = not is_open }
    if is_open and byte is '\n' | '\r' { return text[..at + 1] }
  }

  text
}

fn open_sheet(text: Str, separator: csv.Separator, kind: Kind) -> Sheet {
  var rows = csv.reader(text, separator)
  rows.max_cells = max_columns
  error.check(next_filled(edit rows, separator), "the file is empty")

  headings = rows.row.map(plain_heading)
  Sheet {
    rows,
    separator,
    width: headings.size,
    direction_at: find_column(headings, kind, "dipdirection", "trend"),
    dip_at: find_column(headings, kind, "dip", "plunge"),
  }
}

fn read_rows(take sheet: Sheet) -> List<Reading> {
  Sheet { separator, width, direction_at, dip_at, .. } = sheet
  var rows = sheet.rows
  var readings = List<Reading>()
  while next_filled(edit rows, separator) {
    // An extra cell may be a decimal comma that has shifted the columns.
    error.check(rows.row.size == width, "line {rows.line} doesn't have a cell for each heading")
    error.check(readings.size < max_readings, "the file has over {max_readings} readings")
    reading = reading_of(rows.row[direction_at], rows.row[dip_at]) else fail error.bad_request(
      "line {rows.line} needs a dip direction of 0 to 360 and a dip of 0 to 90"
    )

    readings.push(reading)
  }

  readings
}

// Moves on to the next row that isn't blank, or returns false if there's none.
fn next_filled(edit rows: csv.Reader, separator: csv.Separator) -> Bool {
  while rows.next() {
    // Two ditto marks with a tab between them are read as one cell, which holds just that tab.
    if not rows.row.all(cell => cell.is_blank() and not cell.has(separator)) { return true }
  }

  false
}

// "Dip direction", "dip_direction" and "DipDirection" are all the same heading.
fn plain_heading(heading: Str) -> Text {
  heading.lower_ascii().replace(" ", "").replace("_", "").replace("-", "")
}

// A plane can't be given by trend and plunge, since those could be its pole's or its dip's.
fn find_column(headings: [Text], kind: Kind, name: Str, name_for_lines: Str) -> Size {
  matches =
    headings.map(heading => heading == name or (kind is :fold_axis and heading == name_for_lines))
  error.check(
    matches.count(is_match => is_match) == 1,
    "the first row must have one dip_direction and one dip, or trend and plunge for fold axes",
  )

  matches.find(true) else panic("one heading matches")
}

fn reading_of(dip_direction: Str, dip: Str) -> Reading? {
  Reading.of_degrees(try angle_of(dip_direction), try angle_of(dip))
}

// No angle has a thousands separator, so a comma is a decimal point.
fn angle_of(cell: Str) -> F64? { cell.trim().replace(",", ".").to_float() }
