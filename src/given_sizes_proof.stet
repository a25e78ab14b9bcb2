// Ties the pages that stay odd to the sightings that they were judged by.
part of given_sizes

// Whether the family's barcodes or a given meaning make the listing's label its true size.
spec fn is_explained(catalog: Catalog, sizes: Sizes, given: Given, seen: Sighting) -> Bool {
  sizes.is_own_size(seen)
    or catalog.families.get(Int(seen.family)) is some(family)
      and given.says(family, :size, seen.shown.size.key, seen.real.size.key)
}

spec fn unexplained(
  catalog: Catalog,
  sizes: Sizes,
  given: Given,
  sightings: [Sighting],
) -> [Sighting] {
  sightings.filter(seen => not is_explained(catalog, sizes, given, seen))
}

spec fn stays_odd(
  catalog: Catalog,
  sizes: Sizes,
  given: Given,
  sightings: [Sighting],
  page: Str,
  family: FamilyId,
) -> Bool {
  here = on_page(of_family(sightings, family), page)
  sizes.has_odd_page(catalog, page, family)
    and make_odd(unexplained(catalog, sizes, given, here), here)
}

// With no rows, no label has a given meaning, so the pages are never looked up.
pub spec fn lists_still_odd(
  still_odd: Set<(Text, FamilyId)>,
  catalog: Catalog,
  sizes: Sizes,
  given: Given,
  sightings: [Sighting],
) -> Bool {
  opaque
  given.rows.is_empty() or every page: Text, family: FamilyId {
    still_odd.has((page, family)) == stays_odd(catalog, sizes, given, sightings, page, family)
  }
}

proof fn group_is_of_its_page(
  catalog: Catalog,
  sizes: Sizes,
  sightings: [Sighting],
  page: Text,
  family: FamilyId,
) {
  require sizes.has_odd_page(catalog, page, family)

  claim sightings
      .filter(seen => sizes.has_odd_page(catalog, seen.page, seen.family))
      .filter(seen => (seen.page, seen.family) == (page, family))
    == on_page(of_family(sightings, family), page)

  if sightings.size > 0 {
    group_is_of_its_page(catalog, sizes, sightings[..sightings.size - 1], page, family)
  }
}

pub proof fn still_odd_ignores_order(
  catalog: Catalog,
  rows: [TranslationRow],
  first: Glossary,
  a: [Sighting],
  second: Glossary,
  b: [Sighting],
  page: Str,
  family: FamilyId,
) {
  require first.sizes.are_tally_of(a), second.sizes.are_tally_of(b)
  require first.given.is_of(catalog, rows), second.given.is_of(catalog, rows)
  require first.still_odd_is_of(catalog, a), second.still_odd_is_of(catalog, b)
  require is_permutation(a, b), 0 <= Int(family) < catalog.families.size

  claim first.given.rows.is_empty()
    or second.given.rows.is_empty()
    or first.still_odd.has((page, family)) == second.still_odd.has((page, family))

  ours = on_page(of_family(a, family), page)
  theirs = on_page(of_family(b, family), page)
  shuffled_alike(a, b, family, page)
  prove every seen: Sighting {
    first.sizes.is_own_size(seen) == second.sizes.is_own_size(seen)
  } by {
    own_sizes_ignore_order(first.sizes, a, second.sizes, b, seen.category, seen.family, page)
  }

  own_sizes_ignore_order(
    first.sizes,
    a,
    second.sizes,
    b,
    catalog.families[family].category.key,
    family,
    page,
  )
  prove every seen: Sighting {
    is_explained(catalog, first.sizes, first.given, seen)
      == is_explained(catalog, second.sizes, second.given, seen)
  }

  wrong = unexplained(catalog, second.sizes, second.given, ours)
  filter_same(
    ours,
    seen => not is_explained(catalog, first.sizes, first.given, seen),
    seen => not is_explained(catalog, second.sizes, second.given, seen),
  )
  variants_ignore_order(wrong, unexplained(catalog, second.sizes, second.given, theirs))
  prove stays_odd(catalog, first.sizes, first.given, a, page, family)
    == stays_odd(catalog, second.sizes, second.given, b, page, family)
}
