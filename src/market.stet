// The marketplace's export: listings, each on a page.
import ./barcodes { Barcode, barcode_headings }
import ./catalog { Catalog, FamilyId }
import ./names { Name }
import ./options { Option, Options }
import ./sheet { read_sheet }

pub data Listing { code: Text, page: Text, title: Title, options: Options, barcode: Barcode? }

pub data Title {
  text: Text = "",
  // The keys of the names that it counts as. That's the whole title, which may be no family's name,
  // unless --long-titles finds some in it. An empty title has none.
  names: List<Text> = [],
}

pub fn Title.new(text: Str) -> Title {
  whole = Name(text)
  if whole.key.is_empty() { Title {} } else { Title { text: whole.text, names: [whole.key] } }
}

// A title with several names has no say in what its page is for.
pub fn Title.only_name(self) -> Str? {
  claim result == if @names.size == 1 { some(@names[0]) } else { none }

  [name] = @names else return none
  name
}

// The names that the listing's family has to be among. There are none if the title names no family.
pub fn Title.family_names(self, catalog: Catalog) -> [Text] {
  claim result == if @names_a_family(catalog) { @names } else { [] }

  if @names.any(name => catalog.knows_name(name)) { @names } else { [] }
}

pub spec fn Title.names_a_family(self, catalog: Catalog) -> Bool {
  any name in @names { catalog.names_a_family(name) }
}

// Whether the title names some families, and this isn't one of them.
pub spec fn Title.names_another(self, catalog: Catalog, id: FamilyId) -> Bool {
  @names_a_family(catalog) and not catalog.is_among(id, @names)
}

pub data Market { listings: List<Listing> }

// What the marketplace calls its options, where that isn't one of the usual headings.
pub data OptionHeadings { color: Text? = none, size: Text? = none }

type Field = code | page | title | color | size | barcode

fn headings_of(field: Field, named: OptionHeadings) -> List<Str> {
  match field {
    :code => ["listing", "listing id", "ilan", "ilan no"]
    :page => ["page", "page id", "sayfa"]
    :title => ["title", "başlık", "ürün adı"]
    :color => named_or(named.color, Option.color.headings())
    :size => named_or(named.size, Option.size.headings())
    :barcode => barcode_headings
  }
}

pub fn Market.read(bytes: [u8], named: OptionHeadings = OptionHeadings {}) -> Market {
  export = read_sheet(bytes, Field.all, field => headings_of(field, named))
  code = export.id_column(:code)
  page = export.column(:page)
  title = export.optional_column(:title)
  color = export.column(:color)
  size = export.column(:size)
  export.check_distinct(color, size, "the color and the size")
  barcode = export.column(:barcode)

  Market {
    listings: export.rows.map(row => Listing {
      code: row.cell(code),
      page: row.required(page),
      title: if title is some(column) { Title(row.cell(column)) } else { Title {} },
      options: Options { color: Name(row.cell(color)), size: Name(row.cell(size)) },
      barcode: Barcode.read(row, barcode),
    }),
  }
}

fn named_or(named: Str?, usual: [Str]) -> List<Str> {
  if named is some(heading) { [heading] } else { copy usual }
}
