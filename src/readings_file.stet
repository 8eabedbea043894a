// Reads an orientation file, which is CSV with a header row.
import csv
import error
import ./csv_lines { BadLineEnd, Lines, Rows }
import ./kamb { max_readings }
import ./orientation { Kind, Reading }

// Returns every reading in the file, or fails with a 400 that says which line is wrong. Columns
// other than the two angles are ignored.
pub fn parse(file: [u8], kind: Kind) -> List<Reading> fails error.Error {
  text = ascii_of(file)
  read_rows(find_sheet(text, kind)) catch BadLineEnd(bad) { fail bad.refusal }
}

const byte_order_mark = "\u{feff}"

// Only numbers and two headings are used, so other columns may be in any encoding. Each byte
// outside ASCII is replaced by a single one, where `utf8_lossy` could triple the size of a file.
fn ascii_of(file: [u8]) -> Text {
  bytes = (file.strip_prefix(byte_order_mark) else file).map(byte => if byte < 128 {
    byte
  } else {
    u8('?')
  })

  bytes.into_text() else panic("ASCII is text")
}

// A file whose header has been read.
data Sheet { rows: Rows, width: Size, direction_at: Size, dip_at: Size }

// The separator is the first that gives a header with both headings. If none does, the refusal is
// that of the likeliest. But a `BadLineEnd` wins at once, since no separator could mend it, and a
// wrong one may have failed on a good line above it.
fn find_sheet(text: Str, kind: Kind) -> Sheet fails BadLineEnd | error.Error {
  lines = Lines(text)
  var refusals = List<error.Error>()
  for separator in separators_by_likelihood(text) {
    return read_header(lines.rows(separator), kind) catch error.Error(refusal) {
      refusals.push(refusal)
      continue
    }
  }

  fail refusals[0]
}

const separators: List<csv.Separator> = [',', ';', '\t', '|']

// Commas in other columns can mislead the guess, so the others come after it.
fn separators_by_likelihood(text: Str) -> List<csv.Separator> {
  guess = csv.guess_separator(text)
  [guess] + separators.filter(other => other != guess)
}

fn read_header(take rows: Rows, kind: Kind) -> Sheet {
  error.check(rows.next(), "the file is empty")

  headings = rows.reader.row.map(plain_heading)
  Sheet {
    rows,
    width: headings.size,
    direction_at: find_column(headings, kind, "dipdirection", "trend"),
    dip_at: find_column(headings, kind, "dip", "plunge"),
  }
}

fn read_rows(take sheet: Sheet) -> List<Reading> {
  Sheet { width, direction_at, dip_at, .. } = sheet
  var rows = sheet.rows
  var readings = List<Reading>()
  while rows.next() {
    cells = rows.reader.row
    line = rows.reader.line

    // An extra cell may be a decimal comma that has shifted the columns.
    error.check(cells.size == width, "line {line} doesn't have a cell for each heading")
    error.check(readings.size < max_readings, "the file has over {max_readings} readings")
    reading = reading_of(cells[direction_at], cells[dip_at]) else fail error.bad_request(
      "line {line} needs a dip direction of 0 to 360 and a dip of 0 to 90"
    )

    readings.push(reading)
  }

  readings
}

// "Dip direction", "dip_direction" and "DipDirection" are all the same heading.
fn plain_heading(heading: Str) -> Text {
  heading.lower_ascii().replace(" ", "").replace("_", "").replace("-", "")
}

// A plane can't be given by trend and plunge, since those could be its pole's or its dip's.
fn find_column(headings: [Text], kind: Kind, name: Str, name_for_lines: Str) -> Size {
  matches =
    headings.map(heading => heading == name or (kind is :fold_axis and heading == name_for_lines))
  error.check(
    matches.count(is_match => is_match) == 1,
    "the first row must have one dip_direction and one dip, or trend and plunge for fold axes",
  )

  matches.find(true) else panic("one heading matches")
}

fn reading_of(dip_direction: Str, dip: Str) -> Reading? {
  Reading.of_degrees(try angle_of(dip_direction), try angle_of(dip))
}

// No angle has a thousands separator, so a comma is a decimal point.
fn angle_of(cell: Str) -> F64? { cell.trim().replace(",", ".").to_float() }
