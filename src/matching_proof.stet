// Lemmas for the claims on matching.
part of matching

proof fn undisputed_labels_agree(
  catalog: Catalog,
  glossary: Glossary,
  sightings: [Sighting],
  own: Sighting,
  listing: Listing,
) {
  require glossary.rests_on(sightings), sightings.has(own), is_undisputed(catalog, sightings, own)
  require catalog.is_in(own.family, own.category), listing.options == own.shown

  claim if glossary.translate(catalog, listing, own.family) returns meant {
    not meant.contradicts(own.real)
  }
}
