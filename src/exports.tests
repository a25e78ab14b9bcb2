// Reads files as a spreadsheet may save them.
import random { Rng }
import server/scenarios { CommandResult, run_command, write_file }
import ./catalog { Catalog }
import ./drawn { Drawn }
import ./main { marketplace, run_on, run_on_files, seller, with_tool }
import ./market { Market }
import ./sheet { BadExport }
import ./shop { seller_headings, titled_headings }
import ./translations { read_translations }

test "exports may have Turkish headings, their own columns for options, and a row of totals"
    with scenarios {
  variants = """
    Stok Kodu;Model;KATEGORİ;Renk;Beden;Barkod
    KIR-S;Oxford;Gömlek;Kır;S;0012
    KIR-M;Oxford;Gömlek;Kır;M;yok
    MAV-M;Oxford;Gömlek;Mavi;M;13
    """

  listings = """
    İlan No|Sayfa|Ton|Kalıp|Barkod|Not
    A|P1|KIR|36|12|
    B|P1|Blue|38|013|
    C|P1|KIR|38|-|yeni
    D|P1|KİR|38||
    |||||Toplam 4
    """

  expect run_on_files("matches --color-column Ton --size-column Kalıp", variants, listings)
    == CommandResult {
      stdout: """
        listing  page  color  size  sku    result
        A        P1    KIR    36    KIR-S  by_barcode
        B        P1    Blue   38    MAV-M  by_barcode
        C        P1    KIR    38    KIR-M  by_options
        D        P1    KİR    38           unmatched

        """,
    }
}

test "one column can't be both the color and the size" with scenarios {
  with_tool(() => {
    expect run_command("check seller market --color-column size") == CommandResult {
      exit_code: 2,
      stderr: "variants: market:1: the column \"size\" can't be both the color and the size\n",
    }
  })
}

test "a failed lookup is no barcode, in either export" with scenarios {
  variants = """
    OX-M,Oxford,Gömlek,Mavi,M,101
    OX-L,Oxford,Gömlek,Mavi,L,#N/A
    KT-M,Keten,Gömlek,Mavi,M,#YOK
    KT-L,Keten,Gömlek,Mavi,L,#YOK
    """

  listings = """
    L1,P1,Oxford,Mavi,M,101
    L2,P1,Oxford,Mavi,L,#yok
    L3,P2,Keten,Mavi,M,#N/A
    L4,P2,Keten,Mavi,L,#n/a
    """

  expect run_on("check", variants, listings) == CommandResult {
    stdout: """
      Matched 4 of 4 listings, and found 0 problems.

      """,
  }
}

test "an export that can't be read ends with 2" with scenarios {
  with_tool(() => {
    expect run_command("matches seller gone")
      == CommandResult { exit_code: 2, stderr: "variants: gone: no such file or folder\n" }
    expect run_command("matches market seller") == CommandResult {
      exit_code: 2,
      stderr: "variants: market:1: no column is named sku or stok kodu\n",
    }

    expect run_command("matches seller").exit_code == 2
  })
}

test "a damaged export is read or refused, and never crashes the tool" (
  position: u16,
  byte: u8?,
  damages_seller: Bool,
) with scenarios {
  var damaged = copy (if damages_seller { seller } else { marketplace }).bytes
  at = Int(position) % damaged.size
  if byte is some(new) { damaged[at] = new } else { damaged.truncate(at) }
  with_tool(() => {
    write_file(if damages_seller { "seller" } else { "market" }, damaged)
    ran = run_command("check seller market")
    if ran.exit_code == 2 {
      expect ran.stdout == "" and ran.stderr.starts_with("variants: ")
    } else {
      expect ran.exit_code <= 1 and ran.stdout.contains("Matched ") and ran.stderr == ""
    }
  })
}

test "a barcode that a spreadsheet has rounded gets the export refused" with scenarios {
  variants = """
    sku,family,category,color,size,barcode
    OX-S,Oxford,Gömlek,Mavi,S,8690000000012
    """

  listings = """
    listing;page;color;size;barcode
    A;P1;Blue;36;8,69E+12
    """

  expect run_on_files("check", variants, listings) == CommandResult {
    exit_code: 2,
    stderr: "variants: market:2: a spreadsheet has rounded the barcode to 8,69E+12, so export it again as text\n",
  }
}

// The columns that tell things apart.
const codes: List<Text> = ["sku", "family", "category", "listing", "page", "barcode"]

// One row serves as both exports, since each ignores the other's columns.
fn read_both(heading: Str, cell: Str) {
  cells = codes.map(code => if code == heading { copy cell } else { "1" })
  export = "{codes.join(";")};color;size\n{cells.join(";")};Mavi;M\n"
  _ = Catalog.read(export)
  _ = Market.read(export)
}

type Long = Int where 100_000_000_000 <= it < 1_000_000_000_000_000
type Places = Int where 0 <= it <= 5

test "a long code is read in full, and refused once it's rounded" (number: Long, places: Places) {
  heading = each(codes)
  digits = "{number}"
  read_both(heading, digits)

  fraction = if places == 0 { "" } else { "{each(",", ".")}{digits[1..1 + places]}" }
  expect read_both(heading, "{digits[..1]}{fraction}E+{digits.size - 1}") fails BadExport {
    line: 2,
    ..,
  }
}

test "a short export is read though a description has commas and line breaks" with scenarios {
  note = "\"Pamuk, keten\nYaz, kış\""
  variants = """
    sku\tfamily\tcategory\tcolor\tsize\tbarcode\tNot
    M1\tOxford\tGömlek\tMavi\tS\t1\t{note}
    M2\tOxford\tGömlek\tMavi\tM\t2\t{note}

    """

  listings = """
    listing;page;color;size;barcode;Açıklama
    A;P1;Blue;36;1;{note}
    B;P1;Blue;38;2;{note}

    """

  expect run_on_files("matches --csv", variants, listings) == CommandResult {
    stdout: """
      \u{feff}listing,page,color,size,sku,result
      A,P1,Blue,36,M1,by_barcode
      B,P1,Blue,38,M2,by_barcode

      """,
  }
}

const note_pieces: List<Str> = [
  ",", ", ", ";", "\t", "|", "\n", "\n", "\r\n", "\r", "\"\"", "Pamuk", "1,5", "sku", "size",
]

fn draw_note(edit rng: Rng) -> Text {
  pieces = List.filled_by(rng.below(16), _ => note_pieces[rng.below(note_pieces.size)])
  "\"{pieces.join("")}\""
}

// The same file with any separator, and one more column anywhere. That has a quoted note in most
// rows, and a heading that may have any separator in it.
fn with_notes(edit rng: Rng, file: Str) -> Text {
  rows: List<List<Text>> = file.lines().map(line => line.split(',').map(cell => copy cell))
  separator = [",", ";", "\t"][rng.below(3)]
  position = rng.below(rows[0].size + 1)
  var text = ""
  for at, row in rows {
    note: Text = if at > 0 {
      if rng.below(8) == 0 { "" } else { draw_note(edit rng) }
    } else {
      ["Not", "\"Not, uzun;\n\tsku\"", "Not (a,b,c,d,e,f,g,h;i)".replace(separator, " ")][rng.below(
        3
      )]
    }

    text += (row[..position] + [note] + row[position..]).join(separator) + "\n"
  }

  text
}

// A few rows of each file. The row of empty cells that may end one gets a note too.
test "a column of notes changes nothing that's read, however few the rows" (seed: u64) {
  var rng = random.new(seed), shop = Drawn.handed_back(seed)
  row_count = each(0, 1, 2, 5, 25)
  shop.variants.truncate(row_count)
  shop.listings.truncate(row_count)
  shop.rows.truncate(row_count)
  has_empty_row = each(false, true)
  seller_file = ended(seller_headings + shop.variant_lines(), has_empty_row)
  market_file = ended(titled_headings + shop.listing_lines(), has_empty_row)
  given_file = ended(shop.translation_file(), has_empty_row)
  expect Catalog.read(with_notes(edit rng, seller_file)).variants
    == Catalog.read(seller_file).variants
  expect Market.read(with_notes(edit rng, market_file)) == Market.read(market_file)
  expect read_translations(with_notes(edit rng, given_file)) == read_translations(given_file)
}

fn ended(file: Str, has_empty_row: Bool) -> Text {
  commas = file.cut('\n').0.count(",")
  if has_empty_row { "{file.trim_end()}\n{",".repeat(commas)}" } else { file }
}
