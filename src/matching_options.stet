// Matches the listings that no barcode identifies, by their colors and sizes.
part of matching

// All that `by_options` goes by. Of a title, that's only the families' names that it has.
data Question { combination: Combination, names: [Text], barcode: Carried }

// Any barcode that the seller doesn't know fits the same variants. A known one is held by its key.
type Carried = nothing | unknown | known(Text)

fn question_of(catalog: Catalog, listing: Listing) -> Question {
  claim result.is_of(catalog, listing)

  barcode = match listing.barcode {
    none => Carried.nothing
    some(listed) if catalog.with_barcode(listed).is_empty() => :unknown
    some(listed) => :known(listed.key)
  }

  Question {
    combination: combination_of(listing),
    names: listing.title.family_names(catalog),
    barcode,
  }
}

// Each question is answered once, since that can take a look at every family that has its color.
fn answer_all(
  catalog: Catalog,
  layout: Layout,
  glossary: Glossary,
  listings: [Listing],
) -> Map<Question, Outcome> {
  proved require layout.has_names_of(catalog)

  claim are_safe(catalog, layout, glossary, result)
  claim are_answers(catalog, layout, glossary, result)

  index = ColorIndex(catalog, glossary.colors, glossary.given)
  var answers = Map<Question, Outcome>()
  for listing in listings {
    if catalog.identify(listing.barcode) is not none { continue }
    question = question_of(catalog, listing)
    if answers.has(question) { continue }
    outcome = by_options(catalog, layout, glossary, index, listing)
    prove every other: Listing {
      if question.is_of(catalog, other) { is_answer(catalog, layout, glossary, other, outcome) }
    } by {
      if question.is_of(catalog, other) {
        answer_is_shared(catalog, layout, glossary, question, listing, other, outcome)
      }
    }

    answers[question] = outcome
  }

  answers
}

// A listing is matched if just one variant fits it, and no family that can't read its labels could
// have it too.
fn by_options(
  catalog: Catalog,
  layout: Layout,
  glossary: Glossary,
  index: ColorIndex,
  listing: Listing,
) -> Outcome {
  proved require layout.has_names_of(catalog),
    index.covers(catalog, glossary.colors, glossary.given)

  claim is_safe(catalog, layout, glossary, listing, result)
  claim is_answer(catalog, layout, glossary, listing, result)

  families = layout.families_for(catalog, listing) else return :stray_title
  readers = index.readers(listing.options.color, families.size)
  asked = readers else families
  prove every family in families {
    if not asked.has(family) and 0 <= Int(family) < catalog.families.size {
      glossary.translate(catalog, listing, family).color == :unknown
    }
  }

  search = Search(catalog, glossary, listing, families, asked)
  prove every id: VariantId {
    fits(catalog, layout, glossary, listing, id)
      == fits_among(catalog, glossary, listing, families, asked, id)
  }

  match search.fit {
    :only(id) => {
      variant = catalog.variants[id]
      has_rival = search.has_unread_rival(catalog, variant)
        or has_unasked_rival(catalog, index, families, asked, variant)
      proof rivals_are_unread_or_unasked(
        catalog, glossary, listing, families, asked, search, variant,
      )
      if has_rival { :ambiguous } else { :matched(id) }
    }
    :several => :ambiguous
    :but_for_barcode(id) => :wrong_barcode(id)
    :nothing => if search.reader_count == families.size { :not_made } else { :unknown_options }
  }
}

// What some families make of a listing's labels.
data Search {
  fit: Fit = :nothing,
  reader_count: Int = 0,
  // The families that can't read both labels, each with its reading of the color.
  unread: List<(FamilyId, Reading)> = [],
}

// Tries the families that are in both sets. It stops once two variants fit, since there may be
// thousands more.
fn Search.new(
  catalog: Catalog,
  glossary: Glossary,
  listing: Listing,
  families: Set<FamilyId>,
  asked: Set<FamilyId>,
) -> Search {
  claim result.fit.is_safe_among(catalog, glossary, listing, families)
  claim every id: VariantId {
    (result.fit == :only(id)) == every other: VariantId {
      fits_among(catalog, glossary, listing, families, asked, other) == (other == id)
    }
  }

  claim result.has_colors_of(catalog, glossary, listing, families)
  claim result.fit == :several or every family in families {
    result.has_unread(family)
      == (asked.has(family) and meaning_for(catalog, glossary, listing, family) is none)
  }

  var search = Search {}
  for family in asked {
    invariant search.fit != :several
      and search.fit.is_safe_among(catalog, glossary, listing, families)
    invariant every id: VariantId {
      (search.fit == :only(id))
        == (fits_among(catalog, glossary, listing, families, asked, id)
          and not _rest.has(catalog.variants[id].family))
    }

    invariant search.has_colors_of(catalog, glossary, listing, families)
    invariant every other in families {
      search.has_unread(other)
        == (asked.has(other)
          and not _rest.has(other)
          and meaning_for(catalog, glossary, listing, other) is none)
    }

    if not families.has(family) { continue }
    translation = glossary.translate(catalog, listing, family)
    reliable = reliable_options(translation, glossary, listing.page, family)
    prove reliable == meaning_for(catalog, glossary, listing, family)
    options = reliable else {
      search.unread.push((family, translation.color))
      continue
    }

    candidates = catalog.with_options(family, options)
    prove every id: VariantId {
      (fits_among(catalog, glossary, listing, families, asked, id)
          and catalog.variants[id].family == family)
        == (candidates.has(id) and may_carry_barcode(catalog, id, listing))
    }

    search.reader_count += 1
    search.fit = search.fit.after_trying(catalog, listing, candidates)
    if search.fit == :several { break }
  }

  search
}

// With no barcode to bear it out, a label isn't relied on where the family's barcodes contest it,
// nor a size on a page that seems to have others.
fn reliable_options(
  meant: Translation,
  glossary: Glossary,
  page: Str,
  family: FamilyId,
) -> Options? {
  if meant.color.is_contested() or meant.size.is_contested() { return none }
  options = try meant.options()
  if glossary.page_sizes.differ(page, family, meant.size.is_given()) { none } else { options }
}

// Which of the variants that a listing's labels mean also agree with its barcode.
type Fit = nothing | but_for_barcode(VariantId) | only(VariantId) | several

fn Fit.after_trying(self, catalog: Catalog, listing: Listing, candidates: [VariantId]) -> Fit {
  proved require self != :several, is_rising(candidates)
  proved require if self is :only(id) { not candidates.has(id) }

  claim if result == :several {
    any a: VariantId, b: VariantId {
      a != b
        and @fits_with(catalog, listing, candidates, a)
        and @fits_with(catalog, listing, candidates, b)
    }
  } else {
    every id: VariantId {
      (result == :only(id)) == @fits_with(catalog, listing, candidates, id)
    }
  }

  var fit = self
  for at, id in candidates {
    invariant fit != :several and every found: VariantId {
      (fit == :only(found)) == @fits_with(catalog, listing, candidates[..at], found)
    }

    variant = catalog.variants[id]
    if barcodes_agree(catalog, listing, variant) {
      prove if fit is :only(first) {
        first != id
          and @fits_with(catalog, listing, candidates, first)
          and @fits_with(catalog, listing, candidates, id)
      }

      if fit is :only(_) { return :several }
      fit = :only(id)
    } else if edit fit is :but_for_barcode(other) {
      other = first_by_sku(catalog, other, id)
    } else if fit is :nothing {
      fit = :but_for_barcode(id)
    }
  }

  fit
}

// Chooses one to name in the report, in a way that the order of the rows can't change.
fn first_by_sku(catalog: Catalog, a: VariantId, b: VariantId) -> VariantId {
  if catalog.variants[a].sku <= catalog.variants[b].sku { a } else { b }
}

// A marketplace may give a barcode of its own to a variant that has none.
fn barcodes_agree(catalog: Catalog, listing: Listing, variant: Variant) -> Bool {
  listed = listing.barcode else return true
  own = variant.barcode else return catalog.with_barcode(listed).is_empty()
  own.key == listed.key
}

fn Search.has_unread_rival(self, catalog: Catalog, variant: Variant) -> Bool {
  @unread.any(((family, color)) => may_also_offer(catalog, family, color, variant))
}

// A family that wasn't asked knows nothing of the color's label.
fn has_unasked_rival(
  catalog: Catalog,
  index: ColorIndex,
  families: Set<FamilyId>,
  asked: Set<FamilyId>,
  variant: Variant,
) -> Bool {
  proved require every family: FamilyId {
    if makes_color_of(catalog, family, variant) { index.lists(variant.options.color.key, family) }
  }

  claim result == any family in families {
    not asked.has(family) and makes_color_of(catalog, family, variant)
  }

  index.shortlist(families, variant.options.color).any(family => {
    families.has(family)
      and not asked.has(family)
      and may_also_offer(catalog, family, :unknown, variant)
  })
}

// On a merged page, a family that hasn't learned a label isn't ruled out by that. The listing could
// be its own, if it comes in the color that the label means to the other family.
fn may_also_offer(catalog: Catalog, family: FamilyId, reading: Reading, variant: Variant) -> Bool {
  color = match reading {
    :disputed | :means(_, :contested) => return true
    :means(known, _) => known
    :unknown => variant.options.color
  }

  catalog.families[family].color_named(color) is not none
}
