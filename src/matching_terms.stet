// The terms that the claims on matching are written in. None of the matching code calls them.
part of matching

spec fn looks_different(a: Listing, b: Listing) -> Bool {
  a.page != b.page
    or a.options.color.key != b.options.color.key
    or a.options.size.key != b.options.size.key
}

// Whether the listing's barcode, if it has one, is the variant's own. A variant that has none may
// also carry one that the seller doesn't know.
spec fn may_carry_barcode(catalog: Catalog, id: VariantId, listing: Listing) -> Bool {
  listed = listing.barcode else return true
  if not catalog.has_variant(id) { return false }
  catalog.variants[id].has_barcode(listed.key)
    or catalog.variants[id].barcode is none
      and every other in catalog.variants { not other.has_barcode(listed.key) }
}

// Whether one of the listing's labels has a given meaning in the variant's family, and it isn't the
// variant's own color or size.
spec fn is_given_otherwise(
  catalog: Catalog,
  rows: [TranslationRow],
  listing: Listing,
  id: VariantId,
) -> Bool {
  variant = catalog.variants.get(Int(id)) else return false
  family = catalog.families.get(Int(variant.family)) else return false
  any value: Text {
    gives(rows, family, :color, listing.options.color.key, value)
        and value != variant.options.color.key
      or gives(rows, family, :size, listing.options.size.key, value)
        and value != variant.options.size.key
  }
}

// The same, in terms of the glossary.
spec fn is_said_otherwise(
  catalog: Catalog,
  glossary: Glossary,
  listing: Listing,
  id: VariantId,
) -> Bool {
  variant = catalog.variants.get(Int(id)) else return false
  family = catalog.families.get(Int(variant.family)) else return false
  any value: Text {
    glossary.given.says(family, :color, listing.options.color.key, value)
        and value != variant.options.color.key
      or glossary.given.says(family, :size, listing.options.size.key, value)
        and value != variant.options.size.key
  }
}

// Whether a row about the label names the family, or is for its whole category.
spec fn has_row(rows: [TranslationRow], family: Family, option: Option, label: Str) -> Bool {
  any row in rows {
    is_for(row, family) and row.option == option and row.label.key == label
  }
}

// Whether the listing's size is spelled like the variant's, or a barcode or a row of translations
// in the variant's own category says that the one stands for the other.
spec fn size_is_founded(
  catalog: Catalog,
  market: Market,
  rows: [TranslationRow],
  listing: Listing,
  id: VariantId,
) -> Bool {
  if not catalog.has_variant(id) { return false }
  variant = catalog.variants[id]
  family = catalog.families.get(Int(variant.family)) else return false
  label = listing.options.size.key
  size = variant.options.size.key
  label == size
    or is_attested(catalog, market, family.category.key, label, size)
    or any row in rows {
      is_for(row, family)
        and row.option == :size
        and row.label.key == label
        and row.value.key == size
    }
}

// The same, in terms of what was learned or given.
spec fn size_is_known(
  catalog: Catalog,
  glossary: Glossary,
  listing: Listing,
  id: VariantId,
) -> Bool {
  if not catalog.has_variant(id) { return false }
  variant = catalog.variants[id]
  family = catalog.families.get(Int(variant.family)) else return false
  label = listing.options.size.key
  size = variant.options.size.key
  label == size
    or glossary.sizes.knows(family.category.key, label, size)
    or glossary.given.says(family, :size, label, size)
}

spec fn has_strayed(catalog: Catalog, layout: Layout, listing: Listing, id: VariantId) -> Bool {
  variant = catalog.variants.get(Int(id)) else return false
  catalog.identify(listing.barcode) == id and not layout.places(listing.page, variant.family)
}

// Whether none of the family's barcodes gives this listing's labels another meaning, and its color
// isn't spelled like another of the family's.
spec fn is_undisputed(catalog: Catalog, sightings: [Sighting], own: Sighting) -> Bool {
  family = catalog.families.get(Int(own.family)) else return false
  (own.shown.color.key == own.real.color.key or family.color_named(own.shown.color) is none)
    and every seen in sightings {
      if seen.family == own.family {
        (seen.shown.color.key != own.shown.color.key or seen.real.color.key == own.real.color.key)
          and (seen.shown.size.key != own.shown.size.key or seen.real.size.key == own.real.size.key)
      }
    }
}

// Whether the listing is matched to the variant, or else clashes with one that looks the same.
spec fn is_matched_or_clashes(
  listings: [Listing],
  outcomes: [Outcome],
  at: Int,
  id: VariantId,
) -> Bool {
  listing = listings.get(at) else return false
  outcomes.get(at) == :matched(id)
    or outcomes.get(at) == :clash(id) and any other, rival in listings {
      outcomes.get(other) is some(:clash(offered))
        and offered != id
        and not looks_different(listing, rival)
    }
}

// What the listing's labels mean to the family, if they can be relied on there.
fn meaning_for(
  catalog: Catalog,
  glossary: Glossary,
  listing: Listing,
  family: FamilyId,
) -> Options? {
  meant = glossary.translate(catalog, listing, family)
  if glossary.page_sizes.differ(listing.page, family, meant.size is :means(_, :given)) {
    return none
  }

  if meant.color is :means(_, :contested) or meant.size is :means(_, :contested) { return none }
  meant.options()
}

// Whether the variant fits the listing's labels and barcode.
spec fn fits_labels(catalog: Catalog, glossary: Glossary, listing: Listing, id: VariantId) -> Bool {
  variant = catalog.variants.get(Int(id)) else return false
  meaning_for(catalog, glossary, listing, variant.family) is some(meant)
    and variant.options.is_same(meant)
    and may_carry_barcode(catalog, id, listing)
}

// Whether it fits the listing's page and title too.
spec fn fits(
  catalog: Catalog,
  layout: Layout,
  glossary: Glossary,
  listing: Listing,
  id: VariantId,
) -> Bool {
  variant = catalog.variants.get(Int(id)) else return false
  layout.may_mean(catalog, listing, variant.family) and fits_labels(catalog, glossary, listing, id)
}

spec fn fits_alone(
  catalog: Catalog,
  layout: Layout,
  glossary: Glossary,
  listing: Listing,
  id: VariantId,
) -> Bool {
  every other: VariantId {
    fits(catalog, layout, glossary, listing, other) == (other == id)
  }
}

spec fn all_can_read(
  catalog: Catalog,
  layout: Layout,
  glossary: Glossary,
  listing: Listing,
) -> Bool {
  every family: FamilyId {
    if layout.may_mean(catalog, listing, family) {
      meaning_for(catalog, glossary, listing, family) is not none
    }
  }
}

// Whether the listing has only its options to go by, each family that it may mean can read them,
// and they fit just this variant.
spec fn is_plainly(
  catalog: Catalog,
  layout: Layout,
  glossary: Glossary,
  listing: Listing,
  id: VariantId,
) -> Bool {
  catalog.identify(listing.barcode) is none
    and all_can_read(catalog, layout, glossary, listing)
    and fits_alone(catalog, layout, glossary, listing, id)
}

// Whether a family that can't read the listing's labels could still have it, and not this variant.
spec fn is_unread_rival(
  catalog: Catalog,
  glossary: Glossary,
  listing: Listing,
  family: FamilyId,
  variant: Variant,
) -> Bool {
  rival = catalog.families.get(Int(family)) else return false
  meaning_for(catalog, glossary, listing, family) is none
    and match glossary.translate(catalog, listing, family).color {
      :means(color, source) => source == :contested or rival.color_named(color) is not none
      :unknown => rival.color_named(variant.options.color) is not none
      :disputed => true
    }
}

spec fn is_only_choice(
  catalog: Catalog,
  layout: Layout,
  glossary: Glossary,
  listing: Listing,
  id: VariantId,
) -> Bool {
  variant = catalog.variants.get(Int(id)) else return false
  fits_alone(catalog, layout, glossary, listing, id) and every family: FamilyId {
    if layout.may_mean(catalog, listing, family) {
      not is_unread_rival(catalog, glossary, listing, family, variant)
    }
  }
}

spec fn Question.is_of(self, catalog: Catalog, listing: Listing) -> Bool {
  @combination.page == listing.page
    and @combination.color == listing.options.color.key
    and @combination.size == listing.options.size.key
    and @names == (if listing.title.names_a_family(catalog) { listing.title.names } else { [] })
    and match @barcode {
      :nothing => listing.barcode is none
      :unknown => listing.barcode is some(listed)
        and every variant in catalog.variants { not variant.has_barcode(listed.key) }
      :known(key) => listing.barcode?.key == key
    }
}

// Whether this is what the listing's title, options and barcode come to.
spec fn is_answer(
  catalog: Catalog,
  layout: Layout,
  glossary: Glossary,
  listing: Listing,
  outcome: Outcome,
) -> Bool {
  every id: VariantId {
    (outcome == :matched(id)) == is_only_choice(catalog, layout, glossary, listing, id)
  }
}

// Whether the match goes against no barcode, size or given meaning. Unlike `fits`, this calls no
// code, so what rests on it needn't assume that a call returns.
spec fn is_safe_match(
  catalog: Catalog,
  glossary: Glossary,
  listing: Listing,
  id: VariantId,
) -> Bool {
  may_carry_barcode(catalog, id, listing)
    and size_is_known(catalog, glossary, listing, id)
    and not is_said_otherwise(catalog, glossary, listing, id)
}

// Whether the outcome is a safe match that the page and the title allow, or else a fault that a
// listing can have without a barcode.
spec fn is_safe(
  catalog: Catalog,
  layout: Layout,
  glossary: Glossary,
  listing: Listing,
  outcome: Outcome,
) -> Bool {
  :matched(id) = outcome else return outcome is not :wrong_page(_) | :wrong_option(_)
  is_safe_match(catalog, glossary, listing, id)
    and layout.may_mean(catalog, listing, catalog.variants[id].family)
}

spec fn are_safe(
  catalog: Catalog,
  layout: Layout,
  glossary: Glossary,
  answers: Map<Question, Outcome>,
) -> Bool {
  every question, outcome in answers {
    every listing: Listing {
      if question.is_of(catalog, listing) { is_safe(catalog, layout, glossary, listing, outcome) }
    }
  }
}

// Whether each answer is right for any listing that asks its question.
spec fn are_answers(
  catalog: Catalog,
  layout: Layout,
  glossary: Glossary,
  answers: Map<Question, Outcome>,
) -> Bool {
  every question, outcome in answers {
    every listing: Listing {
      if question.is_of(catalog, listing) { is_answer(catalog, layout, glossary, listing, outcome) }
    }
  }
}

// Whether the listing would be matched to the variant, if no other looked the same.
spec fn is_proposed(
  catalog: Catalog,
  layout: Layout,
  glossary: Glossary,
  listing: Listing,
  id: VariantId,
) -> Bool {
  opaque
  variant = catalog.variants.get(Int(id)) else return false
  if not layout.places(listing.page, variant.family) { return false }
  if catalog.identify(listing.barcode) is some(identified) {
    return identified == id
      and not glossary.translate(catalog, listing, variant.family).contradicts(variant.options)
  }

  is_only_choice(catalog, layout, glossary, listing, id)
}

spec fn is_match(
  catalog: Catalog,
  layout: Layout,
  glossary: Glossary,
  listings: [Listing],
  listing: Listing,
  id: VariantId,
) -> Bool {
  is_proposed(catalog, layout, glossary, listing, id) and every rival in listings {
    every other: VariantId {
      other == id
        or looks_different(listing, rival)
        or not is_proposed(catalog, layout, glossary, rival, other)
    }
  }
}
