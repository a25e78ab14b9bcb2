// Rounds a long number, as a spreadsheet does, in each column that tells things apart.
import ./catalog { Catalog }
import ./market { Market }
import ./sheet { BadExport }

const codes: List<Text> = ["sku", "family", "category", "listing", "page", "barcode"]

// One row serves as both exports, since each ignores the other's columns.
fn read_both(heading: Str, cell: Str) {
  cells = codes.map(code => if code == heading { copy cell } else { "1" })
  export = "{codes.join(";")};color;size\n{cells.join(";")};Mavi;M\n"
  _ = Catalog.read(export)
  _ = Market.read(export)
}

type Long = Int where 100_000_000_000 <= it < 1_000_000_000_000_000
type Places = Int where 0 <= it <= 5

test "a long code is read in full, and refused once it's rounded" (number: Long, places: Places) {
  heading = each(codes)
  digits = "{number}"
  read_both(heading, digits)

  fraction = if places == 0 { "" } else { "{each(",", ".")}{digits[1..1 + places]}" }
  expect read_both(heading, "{digits[..1]}{fraction}E+{digits.size - 1}") fails BadExport {
    line: 2,
    ..,
  }
}
