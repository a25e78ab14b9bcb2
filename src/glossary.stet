// Translates between the marketplace's options and the seller's.
import ./catalog { Catalog, Family, FamilyId, Variant }
import ./colors { Colors, colors_ignore_order, credible_among }
import ./evidence { Reading, Sighting, is_attested, lessons, sightings_of }
import ./given { Given }
import ./market { Listing, Market }
import ./names { Name }
import ./options { Option, Options }
import ./page_sizes { PageSizes }
import ./pages { Layout }
import ./sizes { Sizes, sizes_ignore_order }
import ./translations { TranslationRow }

pub data Glossary { colors: Colors, sizes: Sizes, given: Given, page_sizes: PageSizes }

pub spec fn Glossary.rests_on(self, sightings: [Sighting]) -> Bool {
  @colors.rest_on(sightings) and @sizes.follow(sightings)
}

pub spec fn Glossary.is_tally_of(self, catalog: Catalog, sightings: [Sighting]) -> Bool {
  opaque
  @colors.are_tally_of(credible_among(catalog, sightings)) and @sizes.are_tally_of(sightings)
}

// The rows that are the seller's word.
pub spec fn Glossary.sellers_rows(
  self,
  catalog: Catalog,
  rows: [TranslationRow],
) -> [TranslationRow] {
  rows.filter(row => not is_echo(catalog, @colors, @sizes, row))
}

pub spec fn Glossary.has_page_sizes_of(self, catalog: Catalog, sightings: [Sighting]) -> Bool {
  @page_sizes.is_of(catalog, @sizes, @given, sightings)
}

pub fn Glossary.learn(
  catalog: Catalog,
  market: Market,
  layout: Layout,
  rows: [TranslationRow],
) -> Glossary {
  proved require layout.is_of(catalog, market.listings)

  claim result.given.is_of(catalog, result.sellers_rows(catalog, rows))
  claim result.has_page_sizes_of(catalog, lessons(catalog, market.listings))
  claim result.sizes.is_learned_from(lessons(catalog, market.listings))
  claim result.rests_on(lessons(catalog, market.listings))
  claim result.is_tally_of(catalog, lessons(catalog, market.listings))
  claim every category: Text, label: Text, size: Text {
    if result.sizes.knows(category, label, size) {
      is_attested(catalog, market, category, label, size)
    }
  }

  sightings = sightings_of(catalog, market, layout)
  colors = Colors.learn(catalog, sightings)
  sizes = Sizes.learn(sightings)
  given = Given(catalog, rows.filter(row => not is_echo(catalog, colors, sizes, row)))
  Glossary { colors, sizes, given, page_sizes: PageSizes(catalog, sizes, given, sightings) }
}

// Whether `options` printed the row, and the exports still say the same. That isn't the seller's
// word, so it mustn't outrank a barcode, silence a warning or set a correction aside.
fn is_echo(catalog: Catalog, colors: Colors, sizes: Sizes, row: TranslationRow) -> Bool {
  if not row.was_learned { return false }
  name = row.family else return false
  family = catalog.family_in(name, row.category) else return false
  learned = match row.option {
    :color => colors.family_meaning(catalog, family, row.label)
    :size => sizes.read(catalog, family, row.label).value()
  }

  learned?.key == row.value.key
}

// What a listing's labels mean, if it's one of this family's.
pub fn Glossary.translate(
  self,
  catalog: Catalog,
  listing: Listing,
  family: FamilyId,
) -> Translation {
  Translation { color, size } = @learned(catalog, listing, family)
  own = catalog.families[family]
  Translation {
    color: given_or(@given.meaning(own, :color, listing.options.color), color),
    size: given_or(@given.meaning(own, :size, listing.options.size), size),
  }
}

fn given_or(given: Name?, take learned: Reading) -> Reading {
  value = given else return learned
  is_contested = learned is :means(_, :page | :family) and learned.contradicts(value)
  :means(value, if is_contested { :contested } else { :given })
}

fn Glossary.learned(self, catalog: Catalog, listing: Listing, family: FamilyId) -> Translation {
  Translation {
    color: @colors.read(catalog, listing.page, family, listing.options.color),
    size: @sizes.read(catalog, family, listing.options.size),
  }
}

// How the page would show a variant, if both of its labels have been given or learned.
pub fn Glossary.labels_for(self, catalog: Catalog, page: Str, variant: Variant) -> Options? {
  Options { color, size } = variant.options
  id = variant.family
  family = catalog.families[id]
  Options {
    color: try @prefer_given(family, :color, color, @colors.label_for(catalog, page, id, color)),
    size: try @prefer_given(family, :size, size, @sizes.label_for(catalog, id, size)),
  }
}

fn Glossary.prefer_given(
  self,
  family: Family,
  option: Option,
  value: Name,
  learned: Name?,
) -> Name? {
  if @given.only_label(family, option, value) is some(label) { return label }
  label = try learned
  meant = @given.meaning(family, option, label) else return label
  if meant.is_same(value) { label } else { none }
}

pub data Translation { color: Reading, size: Reading }

pub spec fn Translation.is_like(self, other: Translation) -> Bool {
  @color.is_like(other.color) and @size.is_like(other.size)
}

pub fn Translation.options(self) -> Options? {
  Options { color: try @color.value(), size: try @size.value() }
}

pub fn Translation.contradicts(self, real: Options) -> Bool {
  @color.contradicts(real.color) or @size.contradicts(real.size)
}

pub proof fn sellers_rows_ignore_order(
  catalog: Catalog,
  rows: [TranslationRow],
  first: Glossary,
  a: [Sighting],
  second: Glossary,
  b: [Sighting],
) {
  require first.is_tally_of(catalog, a), second.is_tally_of(catalog, b), is_permutation(a, b)

  claim first.sellers_rows(catalog, rows) == second.sellers_rows(catalog, rows)

  prove every row: TranslationRow {
    is_echo(catalog, first.colors, first.sizes, row)
      == is_echo(catalog, second.colors, second.sizes, row)
  } by {
    if row.family is some(name) and catalog.family_in(name, row.category) is some(family) {
      colors_ignore_order(catalog, first.colors, a, second.colors, b, "", family, row.label)
      sizes_ignore_order(catalog, first.sizes, a, second.sizes, b, family, row.label)
    }
  }
}

// Whatever `options` prints for a whole family without translations is skipped when it's handed
// back. A row with no such source, or no family, is always the seller's.
pub proof fn printed_rows_are_not_the_sellers(
  catalog: Catalog,
  glossary: Glossary,
  rows: [TranslationRow],
  row: TranslationRow,
  listing: Listing,
  family: FamilyId,
) {
  require rows.has(row)

  claim if not row.was_learned or row.family is none {
    glossary.sellers_rows(catalog, rows).has(row)
  }

  claim if row.was_learned
      and catalog.has_name(family, row.family?.key)
      and catalog.is_in(family, row.category.key)
      and row.label.key == listing.options.of(row.option).key
      and glossary.learned(catalog, listing, family) returns meant
      and (if row.option == :color { meant.color } else { meant.size }) is :means(value, source)
      and source != :page
      and value.key == row.value.key {
    not glossary.sellers_rows(catalog, rows).has(row)
  }
}
