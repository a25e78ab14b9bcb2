// The marketplace's export: listings, each on a page.
import ./barcodes { Barcode }
import ./names { Name }
import ./options { Option, Options }
import ./sheet { Sheet }

pub type ListingId = index of Market.listings

pub data Listing { code: Text, page: Text, title: Name?, options: Options, barcode: Barcode? }
pub data Market { listings: List<Listing> }

// What the marketplace calls its options, where that isn't one of the usual headings.
pub data OptionHeadings { color: Text? = none, size: Text? = none }

pub fn Market.read(bytes: [u8], headings: OptionHeadings = OptionHeadings {}) -> Market {
  export = Sheet.read(bytes)
  code = export.id_column(["listing", "listing id", "ilan", "ilan no"])
  page = export.column(["page", "page id", "sayfa"])
  title = export.optional_column(["title", "başlık", "ürün adı"])
  color = export.column(named_or(headings.color, Option.color.headings()))
  size = export.column(named_or(headings.size, Option.size.headings()))
  export.check_distinct(color, size, "the color and the size")
  barcode = export.column(["barcode", "barkod"])

  Market {
    listings: export.rows.map(row => Listing {
      code: row.cell(code),
      page: row.required(page),
      title: title.map(column => Name(row.cell(column))),
      options: Options { color: Name(row.cell(color)), size: Name(row.cell(size)) },
      barcode: Barcode.read(row, barcode),
    }),
  }
}

fn named_or(named: Str?, usual: [Str]) -> List<Str> {
  if named is some(heading) { [heading] } else { copy usual }
}
