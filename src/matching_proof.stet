// Lemmas for the claims on matching, and the terms that only its proofs need.
part of matching

spec fn fits_among(
  catalog: Catalog,
  glossary: Glossary,
  listing: Listing,
  families: Set<FamilyId>,
  asked: Set<FamilyId>,
  id: VariantId,
) -> Bool {
  family = catalog.variants.get(Int(id))?.family else return false
  families.has(family) and asked.has(family) and fits_labels(catalog, glossary, listing, id)
}

spec fn Fit.is_safe_among(
  self,
  catalog: Catalog,
  glossary: Glossary,
  listing: Listing,
  families: Set<FamilyId>,
) -> Bool {
  :only(id) = self else return true
  is_safe_match(catalog, glossary, listing, id) and families.has(catalog.variants[id].family)
}

// Whether the variant fitted already, or is a candidate that may carry the listing's barcode.
spec fn Fit.fits_with(
  self,
  catalog: Catalog,
  listing: Listing,
  candidates: [VariantId],
  id: VariantId,
) -> Bool {
  self == :only(id) or candidates.has(id) and may_carry_barcode(catalog, id, listing)
}

spec fn makes_color_of(catalog: Catalog, id: FamilyId, variant: Variant) -> Bool {
  catalog.families.get(Int(id)) is some(family) and family.colors.has(variant.options.color.key)
}

spec fn Search.has_unread(self, family: FamilyId) -> Bool {
  any pair in @unread { pair.0 == family }
}

// Whether each unread family is one of these, and has its own reading of the listing's color.
spec fn Search.has_colors_of(
  self,
  catalog: Catalog,
  glossary: Glossary,
  listing: Listing,
  families: Set<FamilyId>,
) -> Bool {
  every pair in @unread {
    families.has(pair.0)
      and 0 <= Int(pair.0) < catalog.families.size
      and pair.1 == glossary.translate(catalog, listing, pair.0).color
  }
}

proof fn rivals_are_unread_or_unasked(
  catalog: Catalog,
  glossary: Glossary,
  listing: Listing,
  families: Set<FamilyId>,
  asked: Set<FamilyId>,
  search: Search,
  variant: Variant,
) {
  require search.has_colors_of(catalog, glossary, listing, families)
  require every family in families {
    search.has_unread(family)
      == (asked.has(family) and meaning_for(catalog, glossary, listing, family) is none)
  }

  require every family in families {
    if not asked.has(family) and 0 <= Int(family) < catalog.families.size {
      glossary.translate(catalog, listing, family).color == :unknown
    }
  }

  claim if search.has_unread_rival(catalog, variant) returns has_rival {
    has_rival == any family in families {
      asked.has(family) and is_unread_rival(catalog, glossary, listing, family, variant)
    }
  }

  claim every family in families {
    if not asked.has(family) {
      is_unread_rival(catalog, glossary, listing, family, variant)
        == makes_color_of(catalog, family, variant)
    }
  }

  prove every pair in search.unread {
    may_also_offer(catalog, pair.0, pair.1, variant)
      == is_unread_rival(catalog, glossary, listing, pair.0, variant)
  }
}

// What the glossary knows of a size comes from a barcode or a row in the variant's own category.
proof fn known_size_is_founded(
  catalog: Catalog,
  market: Market,
  rows: [TranslationRow],
  glossary: Glossary,
  listing: Listing,
  id: VariantId,
) {
  require glossary.given.is_of(catalog, glossary.sellers_rows(catalog, rows))
  require every category: Text, label: Text, size: Text {
    if glossary.sizes.knows(category, label, size) {
      is_attested(catalog, market, category, label, size)
    }
  }

  claim if size_is_known(catalog, glossary, listing, id) {
    size_is_founded(catalog, market, rows, listing, id)
  }

  prove every row in glossary.sellers_rows(catalog, rows) { rows.has(row) }
}

proof fn undisputed_labels_agree(
  catalog: Catalog,
  glossary: Glossary,
  sightings: [Sighting],
  own: Sighting,
  listing: Listing,
) {
  require glossary.rests_on(sightings), sightings.has(own), is_undisputed(catalog, sightings, own)
  require catalog.is_in(own.family, own.category), listing.options == own.shown
  require catalog.variants.get(Int(own.variant)) is some(variant)
    and variant.family == own.family
    and variant.options == own.real

  claim if glossary.translate(catalog, listing, own.family) returns meant
      and not is_said_otherwise(catalog, glossary, listing, own.variant) {
    not meant.contradicts(own.real)
  }
}

proof fn proposed_without_barcode(
  catalog: Catalog,
  layout: Layout,
  glossary: Glossary,
  listing: Listing,
) {
  require catalog.identify(listing.barcode) is none

  claim every id: VariantId {
    is_proposed(catalog, layout, glossary, listing, id)
      == is_only_choice(catalog, layout, glossary, listing, id)
  }
}

proof fn answer_is_shared(
  catalog: Catalog,
  layout: Layout,
  glossary: Glossary,
  question: Question,
  a: Listing,
  b: Listing,
  outcome: Outcome,
) {
  require question.is_of(catalog, a), question.is_of(catalog, b)
  require is_answer(catalog, layout, glossary, a, outcome)

  claim is_answer(catalog, layout, glossary, b, outcome)

  prove every id: VariantId {
    fits(catalog, layout, glossary, a, id) == fits(catalog, layout, glossary, b, id)
  }

  prove every family: FamilyId, variant: Variant {
    is_unread_rival(catalog, glossary, a, family, variant)
      == is_unread_rival(catalog, glossary, b, family, variant)
  }
}

proof fn pages_are_judged_alike(
  catalog: Catalog,
  first: Glossary,
  a: [Listing],
  second: Glossary,
  b: [Listing],
  category: Str,
  family: FamilyId,
) {
  spec ours = lessons(catalog, a)
  spec theirs = lessons(catalog, b)

  require catalog.is_in(family, category),
    in_category(ours, category) == in_category(theirs, category)
  require identical(first.sizes.categories.get(category), second.sizes.categories.get(category))
  require first.has_page_sizes_of(catalog, ours), second.has_page_sizes_of(catalog, theirs)

  claim every page: Text {
    first.page_sizes.differ(page, family, false) == second.page_sizes.differ(page, family, false)
  } by {
    other_sizes_stay_in_their_category(
      catalog, first.sizes, first.given, ours, second.sizes, second.given, theirs, category, page,
      family,
    )
  }
}

spec fn read_alike(
  catalog: Catalog,
  first: Glossary,
  second: Glossary,
  listing: Listing,
  family: FamilyId,
) -> Bool {
  first.translate(catalog, listing, family).is_like(second.translate(catalog, listing, family))
    and every size_is_given: Bool {
      first.page_sizes.differ(listing.page, family, size_is_given)
        == second.page_sizes.differ(listing.page, family, size_is_given)
    }
}

proof fn readings_ignore_order(
  catalog: Catalog,
  rows: [TranslationRow],
  first: Glossary,
  a: [Sighting],
  second: Glossary,
  b: [Sighting],
  listing: Listing,
  family: FamilyId,
) {
  require first.is_tally_of(catalog, a), second.is_tally_of(catalog, b)
  require first.given.is_of(catalog, rows), second.given.is_of(catalog, rows)
  require first.has_page_sizes_of(catalog, a), second.has_page_sizes_of(catalog, b)
  require is_permutation(a, b), 0 <= Int(family) < catalog.families.size

  claim read_alike(catalog, first, second, listing, family)

  colors_ignore_order(
    catalog, first.colors, a, second.colors, b, listing.page, family, listing.options.color,
  )
  sizes_ignore_order(catalog, first.sizes, a, second.sizes, b, family, listing.options.size)
  prove every size_is_given: Bool {
    first.page_sizes.differ(listing.page, family, size_is_given)
      == second.page_sizes.differ(listing.page, family, size_is_given)
  } by {
    other_sizes_ignore_order(
      catalog, rows, first.sizes, first.given, a, second.sizes, second.given, b, listing.page,
      family, size_is_given,
    )
  }
}

proof fn proposed_alike(
  catalog: Catalog,
  first: Reconciliation,
  second: Reconciliation,
  listing: Listing,
  id: VariantId,
) {
  require every family: FamilyId {
    first.layout.places(listing.page, family) == second.layout.places(listing.page, family)
      and if first.layout.places(listing.page, family) {
        0 <= Int(family) < catalog.families.size
          and read_alike(catalog, first.glossary, second.glossary, listing, family)
      }
  }

  claim is_proposed(catalog, first.layout, first.glossary, listing, id)
    == is_proposed(catalog, second.layout, second.glossary, listing, id)

  if catalog.variants.get(Int(id)) is some(variant) {
    prove every other: VariantId {
      fits(catalog, first.layout, first.glossary, listing, other)
        == fits(catalog, second.layout, second.glossary, listing, other)
    }

    prove every family: FamilyId {
      if first.layout.places(listing.page, family) {
        is_unread_rival(catalog, first.glossary, listing, family, variant)
          == is_unread_rival(catalog, second.glossary, listing, family, variant)
      }
    }

    prove is_only_choice(catalog, first.layout, first.glossary, listing, id)
      == is_only_choice(catalog, second.layout, second.glossary, listing, id)
  }
}

proof fn match_has_no_rival(
  catalog: Catalog,
  layout: Layout,
  glossary: Glossary,
  listings: [Listing],
  proposals: [Outcome],
  at: Int,
) {
  require proposals.size == listings.size, 0 <= at < listings.size
  require every other, listing in listings {
    every id: VariantId {
      (proposals[other] == :matched(id)) == is_proposed(catalog, layout, glossary, listing, id)
    }
  }

  claim every id: VariantId {
    is_match(catalog, layout, glossary, listings, listings[at], id)
      == (proposals[at] == :matched(id)
        and not outcomes.has_rival(listings, proposals, outcomes.combination_of(listings[at]), id))
  }

  prove every other, listing in listings {
    if proposals[other] is :matched(id) { is_proposed(catalog, layout, glossary, listing, id) }
  }
}

proof fn matches_ignore_order(
  catalog: Catalog,
  rows: [TranslationRow],
  first: Reconciliation,
  a: [Listing],
  second: Reconciliation,
  b: [Listing],
  own: Listing,
) {
  require is_permutation(a, b), first.layout.is_of(catalog, a), second.layout.is_of(catalog, b)
  require first.glossary.is_tally_of(catalog, lessons(catalog, a))
  require second.glossary.is_tally_of(catalog, lessons(catalog, b))
  require first.glossary.given.is_of(catalog, rows), second.glossary.given.is_of(catalog, rows)
  require first.glossary.has_page_sizes_of(catalog, lessons(catalog, a))
  require second.glossary.has_page_sizes_of(catalog, lessons(catalog, b))

  claim every id: VariantId {
    is_match(catalog, first.layout, first.glossary, a, own, id)
      == is_match(catalog, second.layout, second.glossary, b, own, id)
  }

  lessons_ignore_order(catalog, a, b)
  pages_ignore_order(catalog, a, b)
  prove every listing: Listing, family: FamilyId {
    if 0 <= Int(family) < catalog.families.size {
      read_alike(catalog, first.glossary, second.glossary, listing, family)
    }
  } by {
    readings_ignore_order(
      catalog,
      rows,
      first.glossary,
      lessons(catalog, a),
      second.glossary,
      lessons(catalog, b),
      listing,
      family,
    )
  }

  prove every listing: Listing, id: VariantId {
    is_proposed(catalog, first.layout, first.glossary, listing, id)
      == is_proposed(catalog, second.layout, second.glossary, listing, id)
  } by {
    proposed_alike(catalog, first, second, listing, id)
  }
}
