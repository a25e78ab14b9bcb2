// Reads an export's rows, and finds its columns by their headings.
import csv
import unicode
import ./names { key_of }

// What's wrong with an export, in words for the person who made it.
pub data BadExport { line: Int, message: Text }

pub type Row { pub readonly line: Int, cells: List<Text> }
pub type Sheet { header: Row, pub readonly rows: List<Row> }
pub type Column { position: Int, heading: Text }

pub fn Sheet.read(bytes: [u8]) -> Sheet {
  text = bytes.utf8() else fail not_utf8(bytes)
  var rows = read_rows(text) catch e {
    fail BadExport { line: e.line, message: "{e.kind.message()}" }
  }

  if rows.is_empty() {
    fail BadExport { line: 1, message: "the file has no headings" }
  }

  header = rows.remove(0)
  if rows.first_where(row => row.cells.size != header.cells.size) is some(row) {
    fail row.error("expected {header.cells.size} cells, but found {row.cells.size}")
  }

  Sheet { header, rows }
}

// Guessing another encoding could turn one Turkish letter into another.
fn not_utf8(bytes: [u8]) -> BadExport {
  line = bytes.split('\n').list().find_where(line => line.utf8() is none)
    else panic("text is UTF-8 if each of its lines is")
  BadExport { line: line + 1, message: "the text isn't UTF-8, so save the file as CSV UTF-8" }
}

// Leaves out rows of empty cells, which spreadsheets add at the end.
fn read_rows(text: Str) -> List<Row> {
  var rows = List<Row>(), reader = csv.reader(text, csv.guess_separator(text))
  while reader.next() {
    cells: List<Text> = reader.row.map(cell => copy unicode.trim(cell))
    if cells.any(cell => not cell.is_empty()) { rows.push(Row { line: reader.line, cells }) }
  }

  rows
}

// A heading may be English or Turkish, so both SIZE and KATEGORİ have to be found.
pub fn is_heading(written: Str, wanted: Str) -> Bool {
  (a, b) = (spaced(written), spaced(wanted))
  key_of(a) == key_of(b) or unicode.name_key(a) == unicode.name_key(b)
}

fn spaced(heading: Str) -> Text { unicode.words(heading.replace("_", " ")).join(" ") }

// Finds the column that has one of these headings.
pub fn Sheet.optional_column(self, headings: [Str]) -> Column? {
  var found: Column? = none
  for position, heading in @header.cells {
    if not headings.any(wanted => is_heading(heading, wanted)) { continue }
    if found is some(first) {
      fail @header.error("the columns \"{first.heading}\" and \"{heading}\" mean the same")
    }

    found = Column { position, heading }
  }

  found
}

pub fn Sheet.column(self, headings: [Str]) -> Column {
  @optional_column(headings) else fail @header.error("no column is named {headings.join(" or ")}")
}

// Like `column`, for a column in which no value may be repeated.
pub fn Sheet.id_column(self, headings: [Str]) -> Column {
  column = @column(headings)
  var first_lines = Map<Text, Int>()
  for row in @rows {
    id = row.required(column)
    if first_lines.put(id, row.line) is some(first) {
      fail row.error("{column.heading} \"{id}\" is already on line {first}")
    }
  }

  column
}

// Two names can find one column, as Beden and the usual headings for sizes do.
pub fn Sheet.check_distinct(self, a: Column, b: Column, roles: Str) {
  if a.position == b.position {
    fail @header.error("the column \"{a.heading}\" can't be both {roles}")
  }
}

pub fn Row.cell(self, column: Column) -> Str { @cells[column.position] }

// A cell that tells things apart, such as an id or a barcode.
pub fn Row.code(self, column: Column) -> Str {
  text = @cell(column)
  if is_rounded(text) {
    fail @error(
      "a spreadsheet has rounded the {column.heading} to {text}, so export it again as text"
    )
  }

  text
}

// A code that can't be left empty.
pub fn Row.required(self, column: Column) -> Str {
  if @cell(column).is_empty() { fail @error("{column.heading} is empty") }
  @code(column)
}

pub fn Row.error(self, message: Str) -> BadExport { BadExport { line: @line, message } }

pub fn is_digits(text: Str) -> Bool {
  not text.is_empty() and text.bytes.all(byte => byte.is_digit())
}

// Many different codes are rounded to 8,69E+12, so they'd seem to match.
pub fn is_rounded(text: Str) -> Bool {
  lowered = text.lower_ascii()
  (number, some(exponent)) = lowered.cut_text("e+") else return false
  is_digits(number.replace(",", "").replace(".", "")) and is_digits(exponent)
}
