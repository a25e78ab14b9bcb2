// Judges a page's sizes again, for the listings whose size label has a given meaning.
import ./catalog { Catalog, FamilyId }
import ./evidence { Sighting }
import ./given { Given }
import ./sizes { Sizes, are_half }

// The pages that are still odd for a family once a barcode that agrees with a given size no longer
// counts against them.
pub fn odd_despite_given(
  catalog: Catalog,
  sizes: Sizes,
  given: Given,
  sightings: [Sighting],
) -> Set<(Text, FamilyId)> {
  if given.rows.is_empty() { return Set() }
  suspects = sightings.filter(seen => sizes.is_odd_page(catalog, seen.page, seen.family))
  Set.of(suspects.group_by(seen => (copy seen.page, seen.family)).filter_map((place, group) => {
    wrong = group.filter(seen => not sizes.explains(seen) and not is_as_given(catalog, given, seen))
    if are_half(wrong, group) { copy place } else { none }
  }))
}

fn is_as_given(catalog: Catalog, given: Given, seen: Sighting) -> Bool {
  given.meaning(catalog.families[seen.family], :size, seen.shown.size)?.key == seen.real.size.key
}
