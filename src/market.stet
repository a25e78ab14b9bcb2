// The marketplace's export: listings, each on a page.
import ./barcodes { Barcode }
import ./catalog { Catalog, FamilyId }
import ./names { Name }
import ./options { Option, Options }
import ./sheet { Sheet }

pub type ListingId = index of Market.listings

pub data Listing {
  code: Text,
  page: Text,
  title: Name?,
  // The keys of the families' names in a long title, if it has more than one. They limit what the
  // listing may be, but have no say in what its page is for.
  several_names: List<Text> = [],
  options: Options,
  barcode: Barcode?,
}

// Whether the title is some family's name or has several, and this family's isn't among them.
pub spec fn Listing.names_another(self, catalog: Catalog, id: FamilyId) -> Bool {
  if catalog.names_a_family(@title) { return not catalog.has_name(id, @title) }
  not @several_names.is_empty() and not catalog.is_among(id, @several_names)
}

pub data Market { listings: List<Listing> }

// What the marketplace calls its options, where that isn't one of the usual headings.
pub data OptionHeadings { color: Text? = none, size: Text? = none }

pub fn Market.read(bytes: [u8], headings: OptionHeadings = OptionHeadings {}) -> Market {
  export = Sheet.read(bytes)
  code = export.id_column(["listing", "listing id", "ilan", "ilan no"])
  page = export.column(["page", "page id", "sayfa"])
  title = export.optional_column(["title", "başlık", "ürün adı"])
  color = export.column(named_or(headings.color, Option.color.headings()))
  size = export.column(named_or(headings.size, Option.size.headings()))
  export.check_distinct(color, size, "the color and the size")
  barcode = export.column(["barcode", "barkod"])

  Market {
    listings: export.rows.map(row => Listing {
      code: row.cell(code),
      page: row.required(page),
      title: title.map(column => Name(row.cell(column))),
      options: Options { color: Name(row.cell(color)), size: Name(row.cell(size)) },
      barcode: Barcode.read(row, barcode),
    }),
  }
}

fn named_or(named: Str?, usual: [Str]) -> List<Str> {
  if named is some(heading) { [heading] } else { copy usual }
}
