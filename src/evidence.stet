// What the barcodes show about the marketplace's labels, and what can be concluded from that.
import ./catalog { Catalog, FamilyId, VariantId }
import ./counting { permutation_filter_map }
import ./market { Listing, Market }
import ./names { Name }
import ./options { Options }
import ./pages { Layout, is_page_for, pages_ignore_order }

// A listing whose barcode identifies its variant, with the options that each side gives it.
pub data Sighting {
  page: Text,
  category: Text,  // Its key.
  family: FamilyId,
  variant: VariantId,
  shown: Options,
  real: Options,
}

// Whether one of these listings shows this size under this label. All three are keys.
pub spec fn shows_size(sightings: [Sighting], category: Str, label: Str, size: Str) -> Bool {
  any seen in sightings {
    seen.category == category and seen.shown.size.key == label and seen.real.size.key == size
  }
}

// The same, in terms of the two exports: a listing with this label has the barcode of a variant
// that has this size, and is in this category.
pub spec fn is_attested(
  catalog: Catalog,
  market: Market,
  category: Str,
  label: Str,
  size: Str,
) -> Bool {
  any listing in market.listings {
    listing.options.size.key == label
      and listing.barcode is some(barcode)
      and any variant in catalog.variants {
        variant.has_barcode(barcode.key)
          and variant.options.size.key == size
          and catalog.is_in(variant.family, category)
      }
  }
}

// Whether one of the family's listings shows this color under this label. Both are keys.
pub spec fn family_shows_color(
  sightings: [Sighting],
  family: FamilyId,
  label: Str,
  color: Str,
) -> Bool {
  any seen in sightings {
    seen.family == family and seen.shown.color.key == label and seen.real.color.key == color
  }
}

pub spec fn family_shows_size(
  sightings: [Sighting],
  family: FamilyId,
  label: Str,
  size: Str,
) -> Bool {
  any seen in sightings {
    seen.family == family and seen.shown.size.key == label and seen.real.size.key == size
  }
}

// What the listing teaches, in terms of the two exports.
pub spec fn lesson_of(catalog: Catalog, listings: [Listing], listing: Listing) -> Sighting? {
  id = try catalog.identify(listing.barcode)
  variant = try catalog.variants.get(Int(id))
  family = try catalog.families.get(Int(variant.family))
  if not is_page_for(catalog, listings, listing.page, variant.family) { return none }
  Sighting {
    page: listing.page,
    category: family.category.key,
    family: variant.family,
    variant: id,
    shown: listing.options,
    real: variant.options,
  }
}

pub spec fn lessons(catalog: Catalog, listings: [Listing]) -> [Sighting] {
  listings.filter_map(listing => lesson_of(catalog, listings, listing))
}

// A listing on another product's page uses that product's labels, so it teaches nothing.
pub fn sightings_of(catalog: Catalog, market: Market, layout: Layout) -> List<Sighting> {
  proved require layout.is_of(catalog, market.listings)

  claim result == lessons(catalog, market.listings)
  claim every seen in result {
    is_attested(catalog, market, seen.category, seen.shown.size.key, seen.real.size.key)
  }

  var sightings = List<Sighting>()
  for at, listing in market.listings {
    invariant sightings
      == market.listings[..at].filter_map(done => lesson_of(catalog, market.listings, done))

    id = catalog.identify(listing.barcode) else continue
    variant = catalog.variants[id]
    if not layout.is_home(listing.page, variant.family) { continue }
    sightings.push(Sighting {
      page: listing.page,
      category: catalog.families[variant.family].category.key,
      family: variant.family,
      variant: id,
      shown: listing.options,
      real: variant.options,
    })
  }

  sightings
}

// What a label means in the seller's words.
pub type Reading = means(Name, Source) | disputed | unknown

// Where a meaning comes from. The first three say whose barcodes taught it.
pub type Source =
  | page
  | family
  | category
  | spelling   // The label is the seller's own word.
  | given      // The seller's translations say so.
  | contested  // They say so, but the family's own barcodes settle the label as something else.

pub fn Reading.value(self) -> Name? {
  if self is :means(value, _) { value } else { none }
}

pub fn Reading.is_given(self) -> Bool { self is :means(_, :given | :contested) }

pub fn Reading.is_contested(self) -> Bool { self is :means(_, :contested) }

pub fn Reading.contradicts(self, real: Name) -> Bool {
  self is :means(value, _) and not value.is_same(real)
}

pub fn Reading.agrees_with(self, real: Name) -> Bool {
  self is :means(value, _) and value.is_same(real)
}

// Whether the readings differ only in spelling.
pub spec fn Reading.is_like(self, other: Reading) -> Bool {
  if self is :means(ours, source) {
    other is :means(theirs, same) and ours.key == theirs.key and source == same
  } else {
    self == other
  }
}

pub spec fn of_family(sightings: [Sighting], family: FamilyId) -> [Sighting] {
  sightings.filter(seen => seen.family == family)
}

pub spec fn on_page(sightings: [Sighting], page: Str) -> [Sighting] {
  sightings.filter(seen => seen.page == page)
}

pub proof fn shuffled_alike(a: [Sighting], b: [Sighting], family: FamilyId, page: Str) {
  require is_permutation(a, b)

  claim is_permutation(of_family(a, family), of_family(b, family))
  claim is_permutation(on_page(of_family(a, family), page), on_page(of_family(b, family), page))
}

pub proof fn lessons_ignore_order(catalog: Catalog, a: [Listing], b: [Listing]) {
  require is_permutation(a, b)

  claim is_permutation(lessons(catalog, a), lessons(catalog, b))

  pages_ignore_order(catalog, a, b)

  prove identical(lessons(catalog, a), a.filter_map(listing => lesson_of(catalog, b, listing)))
  permutation_filter_map(a, b, listing => lesson_of(catalog, b, listing))
}
