// States the rule for a page with other sizes, and ties the tallies to the sightings.
part of page_sizes

spec fn is_given_size(catalog: Catalog, given: Given, seen: Sighting) -> Bool {
  catalog.families.get(Int(seen.family)) is some(family)
    and given.says(family, :size, seen.shown.size.key, seen.real.size.key)
}

// Whether the listing's label isn't its true size by the family's own barcodes, nor by a given
// meaning if those count.
spec fn is_unexplained(
  catalog: Catalog,
  sizes: Sizes,
  given: Given,
  seen: Sighting,
  counts_given: Bool,
) -> Bool {
  not sizes.is_own_size(seen) and not (counts_given and is_given_size(catalog, given, seen))
}

spec fn unexplained(
  catalog: Catalog,
  sizes: Sizes,
  given: Given,
  sightings: [Sighting],
  counts_given: Bool,
) -> [Sighting] {
  sightings.filter(seen => is_unexplained(catalog, sizes, given, seen, counts_given))
}

spec fn variants_of(sightings: [Sighting]) -> [VariantId] { sightings.map(seen => seen.variant) }

pub spec fn has_other_sizes(
  catalog: Catalog,
  sizes: Sizes,
  given: Given,
  sightings: [Sighting],
  page: Str,
  family: FamilyId,
  counts_given: Bool,
) -> Bool {
  opaque
  here = on_page(of_family(sightings, family), page)
  wrong = unexplained(catalog, sizes, given, here, counts_given)
  wrong.size > 0 and 2 * distinct(variants_of(wrong)).size >= distinct(variants_of(here)).size
}

pub spec fn PageSizes.is_of(
  self,
  catalog: Catalog,
  sizes: Sizes,
  given: Given,
  sightings: [Sighting],
) -> Bool {
  opaque
  every page: Text, family: FamilyId, counts_given: Bool {
    @differ(page, family, counts_given)
      == has_other_sizes(catalog, sizes, given, sightings, page, family, counts_given)
  }
}

spec fn lists_variants(variants: Set<VariantId>, sightings: [Sighting]) -> Bool {
  every id: VariantId { variants.has(id) == variants_of(sightings).has(id) }
}

spec fn Tally.is_of(self, catalog: Catalog, sizes: Sizes, given: Given, here: [Sighting]) -> Bool {
  opaque
  lists_variants(@all, here)
    and lists_variants(@unlike_learned, unexplained(catalog, sizes, given, here, false))
    and lists_variants(@unlike_both, unexplained(catalog, sizes, given, here, true))
}

// Whether this is the earlier tally with one more sighting.
spec fn Tally.follows(
  self,
  earlier: Tally,
  catalog: Catalog,
  sizes: Sizes,
  given: Given,
  seen: Sighting,
) -> Bool {
  every id: VariantId {
    is_new = id == seen.variant
    @all.has(id) == (earlier.all.has(id) or is_new)
      and @unlike_learned.has(id)
        == (earlier.unlike_learned.has(id)
          or is_new and is_unexplained(catalog, sizes, given, seen, false))
      and @unlike_both.has(id)
        == (earlier.unlike_both.has(id)
          or is_new and is_unexplained(catalog, sizes, given, seen, true))
  }
}

spec fn are_tallies(
  tallies: Map<(Str, FamilyId), Tally>,
  catalog: Catalog,
  sizes: Sizes,
  given: Given,
  sightings: [Sighting],
) -> Bool {
  every page: Text, family: FamilyId {
    here = on_page(of_family(sightings, family), page)
    if tallies.get((page, family)) is some(variants) {
      variants.is_of(catalog, sizes, given, here)
    } else {
      here.size == 0
    }
  }
}

proof fn tally_grows(
  before: Tally?,
  after: Tally,
  catalog: Catalog,
  sizes: Sizes,
  given: Given,
  here: [Sighting],
  seen: Sighting,
) {
  require if before is some(earlier) {
    earlier.is_of(catalog, sizes, given, here)
  } else {
    here.size == 0
  }

  require after.follows(before else Tally {}, catalog, sizes, given, seen)

  claim after.is_of(catalog, sizes, given, here + [seen])

  unexplained_grow(catalog, sizes, given, here, seen, false)
  unexplained_grow(catalog, sizes, given, here, seen, true)
  prove lists_variants(after.all, here + [seen])
}

proof fn unexplained_grow(
  catalog: Catalog,
  sizes: Sizes,
  given: Given,
  here: [Sighting],
  seen: Sighting,
  counts_given: Bool,
) {
  spec before = unexplained(catalog, sizes, given, here, counts_given)
  spec after = unexplained(catalog, sizes, given, here + [seen], counts_given)
  spec is_added = is_unexplained(catalog, sizes, given, seen, counts_given)

  claim every id: VariantId {
    variants_of(after).has(id) == (variants_of(before).has(id) or is_added and id == seen.variant)
  }

  prove variants_of(before + [seen]) == variants_of(before) + [seen.variant]
}

proof fn tallies_grow(
  before: Map<(Str, FamilyId), Tally>,
  after: Map<(Str, FamilyId), Tally>,
  catalog: Catalog,
  sizes: Sizes,
  given: Given,
  sightings: [Sighting],
) {
  require sightings.size > 0

  spec earlier = sightings[..sightings.size - 1]
  spec last = sightings[sightings.size - 1]

  require are_tallies(before, catalog, sizes, given, earlier)
  require after.get((last.page, last.family)) is some(variants)
    and variants.follows(
      before.get((last.page, last.family)) else Tally {},
      catalog,
      sizes,
      given,
      last,
    )
  require every page: Text, family: FamilyId {
    page == last.page and family == last.family
      or identical(after.get((page, family)), before.get((page, family)))
  }

  claim are_tallies(after, catalog, sizes, given, sightings)

  prove every page: Text, family: FamilyId {
    here = on_page(of_family(earlier, family), page)
    on_page(of_family(sightings, family), page)
      == if page == last.page and family == last.family { here + [last] } else { here }
  }

  tally_grows(
    before.get((last.page, last.family)),
    after[(last.page, last.family)],
    catalog,
    sizes,
    given,
    on_page(of_family(earlier, last.family), last.page),
    last,
  )
}

proof fn set_counts_variants(variants: Set<VariantId>, sightings: [Sighting]) {
  require lists_variants(variants, sightings)

  claim variants.size == distinct(variants_of(sightings)).size
  claim variants.is_empty() == (sightings.size == 0)

  is_counted(variants.keys(), variants_of(sightings))
}

proof fn tallies_decide(
  tallies: Map<(Str, FamilyId), Tally>,
  catalog: Catalog,
  sizes: Sizes,
  given: Given,
  sightings: [Sighting],
  page: Text,
  family: FamilyId,
) {
  require are_tallies(tallies, catalog, sizes, given, sightings)

  claim has_other_sizes(catalog, sizes, given, sightings, page, family, false)
    == (tallies.get((page, family)) is some(variants)
      and is_half_of(variants.unlike_learned, variants.all))
  claim has_other_sizes(catalog, sizes, given, sightings, page, family, true)
    == (tallies.get((page, family)) is some(variants)
      and is_half_of(variants.unlike_both, variants.all))

  here = on_page(of_family(sightings, family), page)
  if tallies.get((page, family)) is some(variants) {
    set_counts_variants(variants.all, here)
    set_counts_variants(variants.unlike_learned, unexplained(catalog, sizes, given, here, false))
    set_counts_variants(variants.unlike_both, unexplained(catalog, sizes, given, here, true))
  }
}

proof fn variants_ignore_order(a: [Sighting], b: [Sighting]) {
  require is_permutation(a, b)

  claim distinct(variants_of(a)).size == distinct(variants_of(b)).size

  same_count(variants_of(a), variants_of(b))
}

pub proof fn other_sizes_ignore_order(
  catalog: Catalog,
  rows: [TranslationRow],
  first_sizes: Sizes,
  first_given: Given,
  a: [Sighting],
  second_sizes: Sizes,
  second_given: Given,
  b: [Sighting],
  page: Str,
  family: FamilyId,
  counts_given: Bool,
) {
  require first_sizes.are_tally_of(a), second_sizes.are_tally_of(b), is_permutation(a, b)
  require first_given.is_of(catalog, rows), second_given.is_of(catalog, rows)

  claim has_other_sizes(catalog, first_sizes, first_given, a, page, family, counts_given)
    == has_other_sizes(catalog, second_sizes, second_given, b, page, family, counts_given)

  ours = on_page(of_family(a, family), page)
  theirs = on_page(of_family(b, family), page)
  prove every seen: Sighting {
    first_sizes.is_own_size(seen) == second_sizes.is_own_size(seen)
  } by {
    own_sizes_ignore_order(first_sizes, a, second_sizes, b, seen.category, seen.family)
  }

  prove every seen: Sighting {
    is_given_size(catalog, first_given, seen) == is_given_size(catalog, second_given, seen)
  }

  filter_same(
    ours,
    seen => is_unexplained(catalog, first_sizes, first_given, seen, counts_given),
    seen => is_unexplained(catalog, second_sizes, second_given, seen, counts_given),
  )

  // Neither all of the page's variants nor the unexplained ones change in number.
  variants_ignore_order(ours, theirs)
  variants_ignore_order(
    unexplained(catalog, second_sizes, second_given, ours, counts_given),
    unexplained(catalog, second_sizes, second_given, theirs, counts_given),
  )
}

proof fn family_is_in_its_category(sightings: [Sighting], category: Str, family: FamilyId) {
  require every seen in sightings {
    if seen.family == family { seen.category == category }
  }

  claim of_family(sightings, family) == of_family(in_category(sightings, category), family)

  if sightings.size > 0 {
    family_is_in_its_category(sightings[..sightings.size - 1], category, family)
  }
}

// Whether a page goes against a family's learned sizes depends on its own category alone.
pub proof fn other_sizes_stay_in_their_category(
  catalog: Catalog,
  first_sizes: Sizes,
  first_given: Given,
  a: [Sighting],
  second_sizes: Sizes,
  second_given: Given,
  b: [Sighting],
  category: Str,
  page: Str,
  family: FamilyId,
) {
  require identical(first_sizes.categories.get(category), second_sizes.categories.get(category))
  require in_category(a, category) == in_category(b, category)
  require every seen in a {
    if seen.family == family { seen.category == category }
  }

  require every seen in b {
    if seen.family == family { seen.category == category }
  }

  claim has_other_sizes(catalog, first_sizes, first_given, a, page, family, false)
    == has_other_sizes(catalog, second_sizes, second_given, b, page, family, false)

  family_is_in_its_category(a, category, family)
  family_is_in_its_category(b, category, family)
  filter_same(
    on_page(of_family(a, family), page),
    seen => is_unexplained(catalog, first_sizes, first_given, seen, false),
    seen => is_unexplained(catalog, second_sizes, second_given, seen, false),
  )
}
