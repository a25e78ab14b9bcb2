// Judges a page's sizes again, for the listings whose size label has a given meaning.
import ./catalog { Catalog, FamilyId }
import ./evidence { Sighting, of_family, on_page, shuffled_alike }
import ./given { Given }
import ./glossary { Glossary }
import ./sizes { Sizes, are_half, make_odd, own_sizes_ignore_order, variants_ignore_order }
import ./translations { TranslationRow }

part given_sizes_proof

// The pages that are still odd for a family once a barcode that agrees with a given size no longer
// counts against them.
pub fn odd_despite_given(
  catalog: Catalog,
  sizes: Sizes,
  given: Given,
  sightings: [Sighting],
) -> Set<(Text, FamilyId)> {
  claim lists_still_odd(result, catalog, sizes, given, sightings)

  if given.rows.is_empty() { return Set() }
  suspects = sightings.filter(seen => sizes.is_odd_page(catalog, seen.page, seen.family))
  groups = suspects.group_by(seen => (copy seen.page, seen.family))
  prove suspects == sightings.filter(seen => sizes.has_odd_page(catalog, seen.page, seen.family))
  var still_odd = Set<(Text, FamilyId)>()
  for place, group in groups {
    invariant every page: Text, family: FamilyId {
      still_odd.has((page, family))
        == (groups.has((page, family))
          and not _rest.has((page, family))
          and stays_odd(catalog, sizes, given, sightings, page, family))
    }

    prove sizes.has_odd_page(catalog, place.0, place.1)
    proof group_is_of_its_page(catalog, sizes, sightings, place.0, place.1)
    prove group == on_page(of_family(sightings, place.1), place.0)
    prove every seen in group {
      sizes.explains(seen) == sizes.is_own_size(seen)
        and is_as_given(catalog, given, seen) == given.says(
          catalog.families[seen.family],
          :size,
          seen.shown.size.key,
          seen.real.size.key,
        )
    }

    wrong = group.filter(seen => not sizes.explains(seen) and not is_as_given(catalog, given, seen))
    prove wrong == unexplained(catalog, sizes, given, group)
    if are_half(wrong, group) { still_odd.add(place) }
  }

  prove every page: Text, family: FamilyId {
    if stays_odd(catalog, sizes, given, sightings, page, family) { groups.has((page, family)) }
  } by {
    spec here = on_page(of_family(sightings, family), page)
    prove if here.size > 0 {
      sightings.has(here[0]) and here[0].page == page and here[0].family == family
    }
  }

  still_odd
}

fn is_as_given(catalog: Catalog, given: Given, seen: Sighting) -> Bool {
  given.meaning(catalog.families[seen.family], :size, seen.shown.size)?.key == seen.real.size.key
}
