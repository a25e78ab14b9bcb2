// What the barcodes show about the marketplace's labels, and what can be concluded from that.
import ./catalog { Catalog, FamilyId, VariantId }
import ./market { Market }
import ./names { Name }
import ./options { Options }
import ./pages { Layout }

// A listing whose barcode identifies its variant, with the options that each side gives it.
pub data Sighting {
  page: Text,
  family: FamilyId,
  variant: VariantId,
  shown: Options,
  real: Options,
}

// A listing on another product's page uses that product's labels, so it teaches nothing.
pub fn sightings_of(catalog: Catalog, market: Market, layout: Layout) -> List<Sighting> {
  market.listings.filter_map(listing => {
    variant = try catalog.identify(listing.barcode)
    family = catalog.variants[variant].family
    if not layout.is_home(listing.page, family) { return none }
    real = catalog.variants[variant].options
    Sighting { page: listing.page, family, variant, shown: listing.options, real }
  })
}

// What a label means in the seller's words.
pub type Reading = means(Name, Source) | disputed | unknown

// Whose barcodes taught a meaning. With :spelling, the label is the seller's own word.
pub type Source = page | family | category | spelling

pub fn Reading.value(self) -> Name? {
  if self is :means(value, _) { value } else { none }
}

pub fn Reading.contradicts(self, real: Name) -> Bool {
  self is :means(value, _) and not value.is_same(real)
}

pub fn Reading.agrees_with(self, real: Name) -> Bool {
  self is :means(value, _) and value.is_same(real)
}
