// The marketplace's export: listings, each on a page.
import ./barcodes { Barcode, barcode_headings }
import ./catalog { Catalog, FamilyId }
import ./names { Name }
import ./options { Option, Options }
import ./sheet { Sheet }

pub type ListingId = index of Market.listings

pub data Listing { code: Text, page: Text, title: Title, options: Options, barcode: Barcode? }

pub data Title {
  text: Text = "",
  // The keys of the names that it counts as. That's the whole title, which may be no family's name,
  // unless --long-titles finds some in it. An empty title has none.
  names: List<Text> = [],
}

pub fn Title.new(text: Str) -> Title {
  whole = Name(text)
  if whole.key.is_empty() { Title {} } else { Title { text: whole.text, names: [whole.key] } }
}

// A title with several names has no say in what its page is for.
pub fn Title.only_name(self) -> Str? {
  claim result == if @names.size == 1 { some(@names[0]) } else { none }

  [name] = @names else return none
  name
}

// The names that the listing's family has to be among. There are none if the title names no family.
pub fn Title.family_names(self, catalog: Catalog) -> [Text] {
  claim result == if @names_a_family(catalog) { @names } else { [] }

  if @names.any(name => catalog.knows_name(name)) { @names } else { [] }
}

pub spec fn Title.names_a_family(self, catalog: Catalog) -> Bool {
  any name in @names { catalog.names_a_family(name) }
}

// Whether the title names some families, and this isn't one of them.
pub spec fn Title.names_another(self, catalog: Catalog, id: FamilyId) -> Bool {
  @names_a_family(catalog) and not catalog.is_among(id, @names)
}

pub data Market { listings: List<Listing> }

// What the marketplace calls its options, where that isn't one of the usual headings.
pub data OptionHeadings { color: Text? = none, size: Text? = none }

const code_headings: List<Str> = ["listing", "listing id", "ilan", "ilan no"]
const page_headings: List<Str> = ["page", "page id", "sayfa"]
const title_headings: List<Str> = ["title", "başlık", "ürün adı"]

pub fn Market.read(bytes: [u8], headings: OptionHeadings = OptionHeadings {}) -> Market {
  color_headings = named_or(headings.color, Option.color.headings())
  size_headings = named_or(headings.size, Option.size.headings())
  option_headings = color_headings + size_headings
  export = Sheet.read(
    bytes,
    code_headings + page_headings + title_headings + option_headings + barcode_headings,
  )
  code = export.id_column(code_headings)
  page = export.column(page_headings)
  title = export.optional_column(title_headings)
  color = export.column(color_headings)
  size = export.column(size_headings)
  export.check_distinct(color, size, "the color and the size")
  barcode = export.column(barcode_headings)

  Market {
    listings: export.rows.map(row => Listing {
      code: row.cell(code),
      page: row.required(page),
      title: if title is some(column) { Title(row.cell(column)) } else { Title {} },
      options: Options { color: Name(row.cell(color)), size: Name(row.cell(size)) },
      barcode: Barcode.read(row, barcode),
    }),
  }
}

fn named_or(named: Str?, usual: [Str]) -> List<Str> {
  if named is some(heading) { [heading] } else { copy usual }
}
