// The marketplace's export: listings, each on a page.
import ./barcodes { Barcode, barcode_headings }
import ./catalog { Catalog, FamilyId }
import ./names { Name }
import ./options { Option, Options }
import ./sheet { Sheet }

pub type ListingId = index of Market.listings

pub data Listing {
  code: Text,
  page: Text,
  title: Name?,
  // The keys of the families' names in a long title, if it has more than one. They limit what the
  // listing may be, but have no say in what its page is for.
  several_names: List<Text> = [],
  options: Options,
  barcode: Barcode?,
}

// Whether the title is some family's name or has several, and this family's isn't among them.
pub spec fn Listing.names_another(self, catalog: Catalog, id: FamilyId) -> Bool {
  if catalog.names_a_family(@title) { return not catalog.has_name(id, @title) }
  not @several_names.is_empty() and not catalog.is_among(id, @several_names)
}

pub data Market { listings: List<Listing> }

// What the marketplace calls its options, where that isn't one of the usual headings.
pub data OptionHeadings { color: Text? = none, size: Text? = none }

const code_headings: List<Str> = ["listing", "listing id", "ilan", "ilan no"]
const page_headings: List<Str> = ["page", "page id", "sayfa"]
const title_headings: List<Str> = ["title", "başlık", "ürün adı"]

pub fn Market.read(bytes: [u8], headings: OptionHeadings = OptionHeadings {}) -> Market {
  color_headings = named_or(headings.color, Option.color.headings())
  size_headings = named_or(headings.size, Option.size.headings())
  option_headings = color_headings + size_headings
  export = Sheet.read(
    bytes,
    code_headings + page_headings + title_headings + option_headings + barcode_headings,
  )
  code = export.id_column(code_headings)
  page = export.column(page_headings)
  title = export.optional_column(title_headings)
  color = export.column(color_headings)
  size = export.column(size_headings)
  export.check_distinct(color, size, "the color and the size")
  barcode = export.column(barcode_headings)

  Market {
    listings: export.rows.map(row => Listing {
      code: row.cell(code),
      page: row.required(page),
      title: title.map(column => Name(row.cell(column))),
      options: Options { color: Name(row.cell(color)), size: Name(row.cell(size)) },
      barcode: Barcode.read(row, barcode),
    }),
  }
}

fn named_or(named: Str?, usual: [Str]) -> List<Str> {
  if named is some(heading) { [heading] } else { copy usual }
}
