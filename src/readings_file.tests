const two_beds: List<Reading> = [
  Reading { dip_direction: 120, dip: 30.5 },
  Reading { dip_direction: 0, dip: 90 },
]

test "files are read as spreadsheets and field apps write them" {
  file = each(
    "dip_direction,dip\n120,30.5\n360,90",
    "\u{feff}Dip Direction,Dip\r\n 120 , 30.50\r\n\r\n000,90\r\n,\r\n",
    "station;Dip;DipDirection\nA, east;30,5;120\nB;90;0\n",
    "dip-direction\tdip\tnote\tnote\n120\t30.5\t\t\n0\t90\ta\tb\n",
  )

  expect parse(file, :bedding) == two_beds
}

expect parse(concat(["dip_direction,dip,site\n120,30.5,", [0xe9], "\n0,90,"]), :joint) == two_beds
expect parse("trend,plunge\n120,30.5\n0,90\n", :fold_axis) == two_beds

fn refusal(file: Str) -> Text {
  _ = parse(file, :bedding) catch e {
    expect e.status == 400
    return e.public_message()
  }

  "accepted"
}

test "one bad row refuses the file, and its line is named" {
  row = each("361,10", "-1,10", "10,90.1", "10,", "NE,10", "nan,10", "10", "10,30,5", "10,\"30")
  expect refusal("dip_direction,dip\n1,2\n{row}\n").contains("line 3")
}

test "a file has to say which column is which" {
  header = each("120,30", "strike,dip", "trend,plunge", "dip_direction,dip,dip")
  expect refusal("{header}\n").contains("the first row")
}

expect refusal("") == "the file is empty"

fn with_columns(count: Int) -> Text {
  others = ",x".repeat(count - 2)
  "dip_direction,dip{others}\n120,30{others}\n"
}

expect refusal(with_columns(1_000)) == "accepted"
expect refusal(with_columns(1_001)) == "a row has too many cells, on line 1"

expect refusal("dip_direction,dip,note\n120,30,6\" bed\n130,40,8\" bed\n")
  == "an unquoted cell contains a quote, on line 2"

test "what's written is read back" (readings: List<Reading>) {
  rows = readings.map(reading => "{reading.dip},{reading.dip_direction}\n")
  expect parse("dip,dip_direction\n{rows.join("")}", :joint) == readings
}

test "any bytes are read or refused" (rest: List<u8>) {
  _ = parse(concat([each("", "dip_direction,dip\n"), rest]), :joint) catch e {
    expect e.status == 400
    return
  }
}

test "commas in another column don't hide the separator" {
  file =
    "dip_direction;dip;Lithology, color, grain size, age\n120;30,5;shale, gray\n0;90;grit, red\n"
  expect parse(file, :bedding) == two_beds
}

type Mark = comma | semicolon | tab | bar

table Mark.separator(self) -> csv.Separator {
  :comma     => ','
  :semicolon => ';'
  :tab       => '\t'
  :bar       => '|'
}

// Words with one of the separators between them, which needn't be the file's.
type WordCount = Int where 0 <= it <= 6
data Remark { mark: Mark, words: WordCount }

fn Remark.text(self) -> Text {
  List.filled(@words, "grit").join("{Char(@mark.separator())} ")
}

// How a spreadsheet saves its readings. Each remark is a whole column, with its heading.
type Remarks = List<Remark> where it.size <= 3
data Layout { mark: Mark, has_decimal_comma: Bool, before: Remarks, after: Remarks }

fn Layout.row(self, dip_direction: Str, dip: Str) -> Text {
  angles =
    [dip_direction, dip].map(cell => cell.replace(".", if @has_decimal_comma { "," } else { "." }))
  var sheet = csv.Writer.for_programs(@mark.separator())
  sheet.write_row(
    @before.map(remark => remark.text()) + angles + @after.map(remark => remark.text())
  )
  sheet.take_text()
}

fn Layout.rows(self, readings: [Reading]) -> List<Text> {
  [@row("dip_direction", "dip")]
    + readings.map(reading => @row("{reading.dip_direction}", "{reading.dip}"))
}

test "the separator and the other columns make no difference" (
  layout: Layout,
  readings: List<Reading>,
) {
  expect parse(layout.rows(readings).join(""), :joint) == readings
}

// A spreadsheet saves an empty row as its separators.
expect parse(",\ndip_direction,dip\n120,30.5\n0,90\n", :bedding) == two_beds

type Blank = nothing_at_all | spaces | empty_cells | quoted_cells

fn Layout.blank_row(self, blank: Blank) -> Text {
  separator = Char(@mark.separator())
  match blank {
    :nothing_at_all => "\n"
    :spaces => "  \r\n"
    :empty_cells => "{separator}{separator}\r\n"
    :quoted_cells => "\"\"{separator}\" \"\n"
  }
}

test "blank rows make no difference, wherever they are" (
  layout: Layout,
  readings: List<Reading>,
  blanks: List<(u8, Blank)>,
) {
  var rows = layout.rows(readings)
  for (place, blank) in blanks {
    rows.insert(Int(place) % (rows.size + 1), layout.blank_row(blank))
  }

  expect parse(rows.join(""), :joint) == readings
}

fn spanning_refusal(line: Int) -> Text {
  "line {line} has a quote that isn't closed, and a cell can't span lines, so a ditto mark or a "
    + "line break in a note has to go"
}

test "a ditto mark refuses the file, whatever the separator" {
  (separator, last_note) = (each(",", ";", "\t", "|"), each("shale", `"`))
  lines: List<Text> = [
    "dip_direction,dip,notes",
    "120,30,sandstone",
    `121,31,"`,
    `122,32,"`,
    "123,33,{last_note}",
  ]
  expect refusal(lines.join("\n").replace(",", separator)) == spanning_refusal(3)
}

test "a note of two lines is refused where it opens" {
  file = "dip_direction,dip,notes\r\n\r\n120,30,\"two\r\nlines\"\r\n121,31,x\r\n"
  expect refusal(file) == spanning_refusal(3)
}

test "a bad line above a ditto mark is the one that's named" {
  file = "dip_direction,dip,notes\n120,95,x\n121,31,\"\n122,32,\"\n"
  expect refusal(file) == "line 2 needs a dip direction of 0 to 360 and a dip of 0 to 90"
}

test "quoted cells within one line are read" {
  lines: List<Text> = [
    "dip_direction,dip,notes",
    `120,30,"sand, 6"" bed"`,
    `121,31,""""`,
    `"122","32",""`,
  ]
  expect parse(lines.join("\n"), :bedding) == [
    Reading { dip_direction: 120, dip: 30 },
    Reading { dip_direction: 121, dip: 31 },
    Reading { dip_direction: 122, dip: 32 },
  ]
}

// What someone might type in a column of notes. The first three are good CSV by themselves.
type Note = word | quoted | quoted_ditto | ditto | opening | closing

table Note.text(self) -> Str {
  :word         => "grit"
  :quoted       => "\"sand, 6\"\" bed;\t|\""
  :quoted_ditto => `""""`
  :ditto        => `"`
  :opening      => `"two, or three, or four, or five, or six`
  :closing      => `lines"`
}

// An editor starts a new row after any of these.
table Ending | text: Str {
  lf         | "\n"
  cr_lf      | "\r\n"
  cr         | "\r"
}

// A line with three columns of notes, which are before, between and after its angles.
data Notes { cells: [Note; 3], ending: Ending }

fn Notes.line(self, mark: Mark, dip_direction: Str, dip: Str) -> Text {
  [before, between, after] = @cells
  cells: List<Text> = [before.text(), dip_direction, between.text(), dip, after.text()]
  cells.join("{Char(mark.separator())}") + @ending.text
}

fn notebook(mark: Mark, header: Notes, rows: [(Reading, Notes)]) -> Text {
  lines =
    rows.map(((reading, notes)) => { notes.line(mark, "{reading.dip_direction}", "{reading.dip}") })

  header.line(mark, "dip_direction", "dip") + lines.join("")
}

const plain_notes = Notes { cells: [:word; 3], ending: :lf }

test "an accepted file has each line's own reading, whatever its notes and its ending" (
  mark: Mark,
  rows: List<(Reading, Notes)>,
) {
  readings = parse(notebook(mark, plain_notes, rows), :joint) catch e {
    expect e.status == 400
    return
  }

  expect readings == rows.map(row => row.0)
}

type GoodNotes = Notes
  where it.ending is not :cr, it.cells.all(note => note is :word | :quoted | :quoted_ditto)

type NoteColumn = Int where 0 <= it < 3

test "the first line that leaves a quote open is named, whatever comes after it" (
  mark: Mark,
  above: List<(Reading, GoodNotes)>,
  column: NoteColumn,
  below: List<(Reading, Notes)>,
) {
  var open = plain_notes, good = List<(Reading, Notes)>()
  open.cells[column] = each(Note.ditto, Note.opening)
  for (reading, notes) in above { good.push((reading, notes)) }
  expect parse(notebook(mark, plain_notes, good), :joint) == above.map(row => row.0)

  expect refusal(notebook(mark, open, below)) == spanning_refusal(1)
  expect refusal(notebook(mark, plain_notes, good + [(two_beds[0], open)] + below))
    == spanning_refusal(above.size + 2)
}

type FewGoodRows = List<(Reading, GoodNotes)> where it.size <= 3

test "a CR anywhere in a good file, unless it's just before an LF, has its line named" (
  mark: Mark,
  blank: Blank?,
  header: GoodNotes,
  rows: FewGoodRows,
) {
  layout = Layout { mark, has_decimal_comma: false, before: [], after: [] }
  var file = blank.map(kind => layout.blank_row(kind)) else ""
  var good = List<(Reading, Notes)>()
  for (reading, notes) in rows { good.push((reading, notes)) }
  file.add(notebook(mark, header, good))
  expect parse(file, :bedding) == rows.map(row => row.0)

  for at in 0..=file.size {
    (above, below) = (file[..at], file[at..])
    if below.starts_with("\n") and not above.ends_with("\r") { continue }
    message = refusal("{above}\r{below}")
    expect "{message} ".contains("line {above.count("\n") + 1} ")
  }
}

test "a bad line above a lone CR is the one that's named" {
  file = "dip_direction,dip,notes\n120,95,x\n121,31,{each("a\rb", "\"a\rb\"")}\n"
  expect refusal(file) == "line 2 needs a dip direction of 0 to 360 and a dip of 0 to 90"
}

test "a wrong guess at the separator neither hides an open heading nor invents one" {
  (header, rows) = ("dip_direction;dip;e, f, g, h;\"a, b,", "120;30,5;i, j;\n0;90;k, l;\n")
  expect refusal("{header}\n{rows}") == spanning_refusal(1)
  expect parse("{header}\"\n{rows}", :bedding) == two_beds
}

test "a wrong guess at the separator doesn't blame a blank row for a lone CR below it" {
  note = Note.quoted.text()
  file = each(
    "|\ndip_direction\r|dip|a, b, c\n1|2|a, b, c\n",
    "\"\"|\" \"\n\"\"\r\"\"|dip_direction|{note}|dip|\"\"\"\"\r\ngrit|0|grit|0|{note}\r\n",
  )

  expect refusal(file) == "a CR isn't followed by an LF, on line 2"
}

test "a row of ditto marks between tabs isn't taken for a blank one" {
  file = "dip_direction\tdip\n120\t30\n\"\t\"\n300\t10\n"
  expect refusal(file) == "line 3 doesn't have a cell for each heading"
}

type Cell = empty | spaces | ditto
type Cells = List<Cell> where it.size <= 6

table Cell.text(self) -> Str {
  :empty  => ""
  :spaces => "  "
  :ditto  => `"`
}

test "a line with a ditto mark and no angles is never passed over" (
  layout: Layout,
  before: Cells,
  after: Cells,
) {
  cells = (before + [Cell.ditto] + after).map(cell => cell.text())
  line = cells.join("{Char(layout.mark.separator())}")
  expect refusal(layout.rows(two_beds).join("") + line).contains("line 4")
}
