// Reads files as a spreadsheet may save them.
import random { Rng }
import ./catalog { Catalog }
import ./drawn { Drawn }
import ./market { Market }
import ./sheet { BadExport }
import ./shop { seller_headings, titled_headings }
import ./translations { read_translations }

// The columns that tell things apart.
const codes: List<Text> = ["sku", "family", "category", "listing", "page", "barcode"]

// One row serves as both exports, since each ignores the other's columns.
fn read_both(heading: Str, cell: Str) {
  cells = codes.map(code => if code == heading { copy cell } else { "1" })
  export = "{codes.join(";")};color;size\n{cells.join(";")};Mavi;M\n"
  _ = Catalog.read(export)
  _ = Market.read(export)
}

type Long = Int where 100_000_000_000 <= it < 1_000_000_000_000_000
type Places = Int where 0 <= it <= 5

test "a long code is read in full, and refused once it's rounded" (number: Long, places: Places) {
  heading = each(codes)
  digits = "{number}"
  read_both(heading, digits)

  fraction = if places == 0 { "" } else { "{each(",", ".")}{digits[1..1 + places]}" }
  expect read_both(heading, "{digits[..1]}{fraction}E+{digits.size - 1}") fails BadExport {
    line: 2,
    ..,
  }
}

const note_pieces: List<Str> = [
  ",", ", ", ";", "\t", "|", "\n", "\n", "\r\n", "\r", "\"\"", "Pamuk", "1,5", "sku", "size",
]

fn draw_note(edit rng: Rng) -> Text {
  pieces = List.filled_by(rng.below(16), _ => note_pieces[rng.below(note_pieces.size)])
  "\"{pieces.join("")}\""
}

// The same file with any separator, and one more column anywhere. That has a quoted note in most
// rows, and a heading that may have any separator in it.
fn with_notes(edit rng: Rng, file: Str) -> Text {
  rows: List<List<Text>> = file.lines().map(line => line.split(',').map(cell => copy cell))
  separator = [",", ";", "\t"][rng.below(3)]
  position = rng.below(rows[0].size + 1)
  var text = ""
  for at, row in rows {
    note: Text = if at > 0 {
      if rng.below(8) == 0 { "" } else { draw_note(edit rng) }
    } else {
      ["Not", "\"Not, uzun;\n\tsku\"", "Not (a,b,c,d,e,f,g,h;i)".replace(separator, " ")][rng.below(
        3
      )]
    }

    text += (row[..position] + [note] + row[position..]).join(separator) + "\n"
  }

  text
}

// A few rows of each file. The row of empty cells that may end one gets a note too.
test "a column of notes changes nothing that's read, however few the rows" (seed: u64) {
  var rng = random.new(seed), shop = Drawn.handed_back(seed)
  row_count = each(0, 1, 2, 5, 25)
  shop.variants.truncate(row_count)
  shop.listings.truncate(row_count)
  shop.rows.truncate(row_count)
  has_empty_row = each(false, true)
  seller = ended(seller_headings + shop.variant_lines(), has_empty_row)
  market = ended(titled_headings + shop.listing_lines(), has_empty_row)
  given = ended(shop.translation_file(), has_empty_row)
  expect Catalog.read(with_notes(edit rng, seller)).variants == Catalog.read(seller).variants
  expect Market.read(with_notes(edit rng, market)) == Market.read(market)
  expect read_translations(with_notes(edit rng, given)) == read_translations(given)
}

fn ended(file: Str, has_empty_row: Bool) -> Text {
  commas = file.cut('\n').0.count(",")
  if has_empty_row { "{file.trim_end()}\n{",".repeat(commas)}" } else { file }
}
