// Finds the pages that seem to have other sizes than their family's, as when one shows S as 36 and
// another as 38. A listing there can't be matched by its size.
import ./catalog { Catalog, FamilyId, VariantId }
import ./counting { distinct, is_counted, same_count }
import ./evidence { Sighting, of_family, on_page }
import ./given { Given }
import ./sizes { Sizes, in_category, own_sizes_ignore_order }
import ./translations { TranslationRow }

part page_sizes_proof

// The pages where at least half of a family's barcodes go against its learned sizes, and those
// where at least half go against its given ones too.
pub type PageSizes { unlike_learned: Set<(Text, FamilyId)>, unlike_both: Set<(Text, FamilyId)> }

// Given sizes only vouch for a page if the size that's being read is itself given.
pub fn PageSizes.differ(self, page: Str, family: FamilyId, size_is_given: Bool) -> Bool {
  places = if size_is_given { @unlike_both } else { @unlike_learned }
  places.has((copy page, family))
}

pub fn PageSizes.new(
  catalog: Catalog,
  sizes: Sizes,
  given: Given,
  sightings: [Sighting],
) -> PageSizes {
  claim result.is_of(catalog, sizes, given, sightings)

  tallies = tally(catalog, sizes, given, sightings)
  var unlike_learned = Set<(Text, FamilyId)>(), unlike_both = Set<(Text, FamilyId)>()
  for (page, family), variants in tallies {
    invariant every code: Text, id: FamilyId {
      is_done = tallies.has((code, id)) and not _rest.has((code, id))
      unlike_learned.has((code, id))
          == (is_done and is_half_of(tallies[(code, id)].unlike_learned, tallies[(code, id)].all))
        and unlike_both.has((code, id))
          == (is_done and is_half_of(tallies[(code, id)].unlike_both, tallies[(code, id)].all))
    }

    if is_half_of(variants.unlike_learned, variants.all) { unlike_learned.add((copy page, family)) }
    if is_half_of(variants.unlike_both, variants.all) { unlike_both.add((copy page, family)) }
  }

  prove every page: Text, family: FamilyId {
    unlike_learned.has((page, family))
        == has_other_sizes(catalog, sizes, given, sightings, page, family, false)
      and unlike_both.has((page, family))
        == has_other_sizes(catalog, sizes, given, sightings, page, family, true)
  } by {
    tallies_decide(tallies, catalog, sizes, given, sightings, page, family)
  }

  PageSizes { unlike_learned, unlike_both }
}

// Whether there are some, and they're at least half of them all.
fn is_half_of(some_variants: Set<VariantId>, all: Set<VariantId>) -> Bool {
  not some_variants.is_empty() and 2 * some_variants.size >= all.size
}

// A family's variants that have a barcode on one page. One that's listed twice counts once, and
// goes against the sizes if either listing does.
data Tally {
  all: Set<VariantId> = Set(),
  unlike_learned: Set<VariantId> = Set(),
  unlike_both: Set<VariantId> = Set(),
}

fn tally(
  catalog: Catalog,
  sizes: Sizes,
  given: Given,
  sightings: [Sighting],
) -> Map<(Str, FamilyId), Tally> {
  claim are_tallies(result, catalog, sizes, given, sightings)

  var tallies = Map<(Str, FamilyId), Tally>()
  for at, seen in sightings {
    invariant are_tallies(tallies, catalog, sizes, given, sightings[..at])

    spec before = tallies
    tallies.get_or_insert((seen.page, seen.family), Tally {}).add(catalog, sizes, given, seen)
    proof tallies_grow(before, tallies, catalog, sizes, given, sightings[..at + 1])
  }

  tallies
}

fn Tally.add(edit self, catalog: Catalog, sizes: Sizes, given: Given, seen: Sighting) {
  claim @follows(old self, catalog, sizes, given, seen)

  @all.add(seen.variant)
  if sizes.explains(seen) { return }
  @unlike_learned.add(seen.variant)
  if not is_as_given(catalog, given, seen) { @unlike_both.add(seen.variant) }
}

fn is_as_given(catalog: Catalog, given: Given, seen: Sighting) -> Bool {
  claim result == is_given_size(catalog, given, seen)

  given.meaning(catalog.families[seen.family], :size, seen.shown.size)?.key == seen.real.size.key
}
