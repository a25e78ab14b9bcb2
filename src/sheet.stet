// Reads an export's rows, and finds its columns by their headings.
import csv
import unicode
import ./names { key_of }

// What's wrong with an export, in words for the person who made it.
pub data BadExport { line: Int, message: Text }

pub type Row { pub readonly line: Int, cells: List<Text> }
pub type Column { position: Int, heading: Text }

// A field is one of the things that a kind of file has a column for, such as a SKU.
pub type Sheet<Field: Key + Copy> {
  header: Row,
  headings: Map<Field, List<Str>>,
  columns: List<Column>,  // Those that have any field's heading.
  pub readonly rows: List<Row>,
}

// A column that has none of the fields' headings has no say in how the rest is read.
pub fn read_sheet<Field: Key + Copy>(
  bytes: [u8],
  fields: [Field],
  headings_of: fn(Field) -> List<Str>,
) -> Sheet<Field> {
  known = fields.flat_map(headings_of)
  text = bytes.utf8() else fail not_utf8(bytes)
  var rows = read_rows(text, separator_of(text, known)) catch e {
    fail BadExport { line: e.line, message: "{e.kind.message()}" }
  }

  if rows.is_empty() {
    fail BadExport { line: 1, message: "the file has no headings" }
  }

  header = rows.remove(0)
  if rows.first_where(row => row.cells.size != header.cells.size) is some(row) {
    fail row.error("expected {header.cells.size} cells, but found {row.cells.size}")
  }

  columns = header.columns_named(known)
  rows.retain(row => columns.any(column => not row.cell(column).is_empty()))
  headings = Map.of(fields, field => (copy field, headings_of(field)))
  Sheet { header, headings, columns, rows }
}

const separators: List<csv.Separator> = [',', ';', '\t', '|']

// This goes by the headings alone, since the cells below them may hold anything.
fn separator_of(text: Str, known: [Str]) -> csv.Separator {
  splits = separators.filter_map(separator => (separator, try split_header(text, separator)))
  best = splits.max_by(((_, header)) => (header.columns_named(known).size, header.cells.size))

  // A file whose headings can't be split is refused, so there the guess only chooses the words.
  best?.0 else csv.guess_separator(text)
}

// The first row, if this separator splits it.
fn split_header(text: Str, separator: csv.Separator) -> Row? {
  var reader = csv.reader(text, separator)
  header = try (next_row(edit reader) catch _ { none })
  if header.cells.size > 1 { header } else { none }
}

// Guessing another encoding could turn one Turkish letter into another.
fn not_utf8(bytes: [u8]) -> BadExport {
  line = bytes.split('\n').list().find_where(line => line.utf8() is none)
    else panic("text is UTF-8 if each of its lines is")
  BadExport { line: line + 1, message: "the text isn't UTF-8, so save the file as CSV UTF-8" }
}

fn read_rows(text: Str, separator: csv.Separator) -> List<Row> {
  var rows = List<Row>(), reader = csv.reader(text, separator)
  while next_row(edit reader) is some(row) { rows.push(row) }
  rows
}

// Leaves out rows of empty cells, which spreadsheets add at the end.
fn next_row(edit reader: csv.Reader) -> Row? {
  while reader.next() {
    cells: List<Text> = reader.row.map(cell => copy unicode.trim(cell))
    if cells.any(cell => not cell.is_empty()) { return Row { line: reader.line, cells } }
  }

  none
}

// A heading may be English or Turkish, so both SIZE and KATEGORİ have to be found.
pub fn is_heading(written: Str, wanted: Str) -> Bool {
  (a, b) = (spaced(written), spaced(wanted))
  key_of(a) == key_of(b) or unicode.name_key(a) == unicode.name_key(b)
}

fn spaced(heading: Str) -> Text { unicode.words(heading.replace("_", " ")).join(" ") }

fn Column.is_named(self, headings: [Str]) -> Bool {
  headings.any(wanted => is_heading(@heading, wanted))
}

fn Row.columns_named(self, headings: [Str]) -> List<Column> {
  columns = List.filled_by(@cells.size, position => Column { position, heading: @cells[position] })
  columns.filter(column => column.is_named(headings))
}

// Finds the column that has one of the field's headings.
pub fn Sheet.optional_column(self, field: Field) -> Column? {
  found = @columns.filter(column => column.is_named(@headings[field]))
  if found is [first, second, ..] {
    fail @header.error("the columns \"{first.heading}\" and \"{second.heading}\" mean the same")
  }

  found.first()
}

pub fn Sheet.column(self, field: Field) -> Column {
  @optional_column(field)
    else fail @header.error("no column is named {@headings[field].join(" or ")}")
}

// Like `column`, for a column in which no value may be repeated.
pub fn Sheet.id_column(self, field: Field) -> Column {
  column = @column(field)
  var first_lines = Map<Text, Int>()
  for row in @rows {
    id = row.required(column)
    if first_lines.put(id, row.line) is some(first) {
      fail row.error("{column.heading} \"{id}\" is already on line {first}")
    }
  }

  column
}

// Two names can find one column, as Beden and the usual headings for sizes do.
pub fn Sheet.check_distinct(self, a: Column, b: Column, roles: Str) {
  if a.position == b.position {
    fail @header.error("the column \"{a.heading}\" can't be both {roles}")
  }
}

pub fn Row.cell(self, column: Column) -> Str { @cells[column.position] }

// A cell that tells things apart, such as an id or a barcode.
pub fn Row.code(self, column: Column) -> Str {
  text = @cell(column)
  if is_rounded(text) {
    fail @error(
      "a spreadsheet has rounded the {column.heading} to {text}, so export it again as text"
    )
  }

  text
}

// A code that can't be left empty.
pub fn Row.required(self, column: Column) -> Str {
  if @cell(column).is_empty() { fail @error("{column.heading} is empty") }
  @code(column)
}

pub fn Row.error(self, message: Str) -> BadExport { BadExport { line: @line, message } }

pub fn is_digits(text: Str) -> Bool {
  not text.is_empty() and text.bytes.all(byte => byte.is_digit())
}

// Many different codes are rounded to 8,69E+12, so they'd seem to match.
pub fn is_rounded(text: Str) -> Bool {
  lowered = text.lower_ascii()
  (number, some(exponent)) = lowered.cut_text("e+") else return false
  is_digits(number.replace(",", "").replace(".", "")) and is_digits(exponent)
}
