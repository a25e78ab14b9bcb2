// Ties what a survey holds to the listings that it was made from.
part of pages

// Whether the titles' key is the name of this family.
spec fn is_name_of(catalog: Catalog, key: Str, family: FamilyId) -> Bool {
  catalog.families.get(Int(family))?.name.key == key
}

spec fn is_filed(
  by_name: Map<(Str, Str), List<FamilyId>>,
  page: Str,
  name: Str,
  family: FamilyId,
) -> Bool {
  by_name.get((page, name)) is some(families) and families.has(family)
}

// Whether each list of names has just its page's residents that have one of them.
spec fn lists_named(
  named: Map<(Text, List<Text>), Set<FamilyId>>,
  catalog: Catalog,
  residents: Map<Text, Set<FamilyId>>,
) -> Bool {
  every key, families in named {
    every id: FamilyId {
      families.has(id) == (holds(residents, key.0, id) and catalog.is_among(id, key.1))
    }
  }
}

pub spec fn Layout.has_names_of(self, catalog: Catalog) -> Bool {
  lists_named(@named, catalog, @residents)
}

spec fn Page.titles_for(self, catalog: Catalog, family: FamilyId) -> Int {
  named = catalog.families.get(Int(family)) else return 0
  @titles.get(named.name.key) else 0
}

spec fn Page.variants_for(self, family: FamilyId) -> Int { @families.get(family)?.size else 0 }

// Whether each title is some family's name, and was seen.
spec fn Page.has_known_titles(self, catalog: Catalog) -> Bool {
  every key, count in @titles {
    count > 0 and any family: FamilyId { is_name_of(catalog, key, family) }
  }
}

spec fn Page.counts(self, catalog: Catalog, listings: [Listing], code: Str) -> Bool {
  @has_known_titles(catalog)
    and @goes_by_titles == goes_by_titles(catalog, listings, code)
    and every family: FamilyId {
      @titles_for(catalog, family) == title_count(catalog, listings, code, family)
        and @variants_for(family) == variant_count(catalog, listings, code, family)
        and @families.has(family) == is_there(catalog, listings, code, family)
    }
}

spec fn is_survey(pages: Map<Text, Page>, catalog: Catalog, listings: [Listing]) -> Bool {
  (every code, page in pages { page.counts(catalog, listings, code) })
    and every code: Text, family: FamilyId {
      pages.has(code)
        or title_count(catalog, listings, code, family) == 0
          and not goes_by_titles(catalog, listings, code)
          and not is_there(catalog, listings, code, family)
    }
}

spec fn Page.has_variant(self, family: FamilyId, id: VariantId) -> Bool {
  @families.get(family) is some(seen) and seen.has(id)
}

spec fn has_listed_variants(pages: Map<Text, Page>, catalog: Catalog, listings: [Listing]) -> Bool {
  every code: Text, id: VariantId {
    if catalog.has_variant(id) {
      is_listed(catalog, listings, code, id)
        == (pages.get(code) is some(page) and page.has_variant(catalog.variants[id].family, id))
    }
  }
}

// Whether this is the earlier page with one more listing.
spec fn Page.follows(self, earlier: Page, catalog: Catalog, listing: Listing) -> Bool {
  identified = catalog.identify(listing.barcode)
  (if earlier.has_known_titles(catalog) { @has_known_titles(catalog) })
    and @goes_by_titles
      == (earlier.goes_by_titles or catalog.names_a_family(listing.title.only_name()))
    and every family: FamilyId {
      own = if identified is some(id) and catalog.variants.get(Int(id))?.family == family {
        identified
      } else {
        none
      }

      is_named = catalog.family_named(listing.title.only_name()) == family
      is_new = own is some(id) and not earlier.has_variant(family, id)
      @titles_for(catalog, family)
          == earlier.titles_for(catalog, family) + Int(counts_for(catalog, listing, family))
        and @families.has(family) == (earlier.families.has(family) or is_named or is_new)
        and @variants_for(family) == earlier.variants_for(family) + Int(is_new)
        and every id: VariantId {
          @has_variant(family, id) == (earlier.has_variant(family, id) or own == id)
        }
    }
}

proof fn survey_grows(
  before: Map<Text, Page>,
  after: Map<Text, Page>,
  catalog: Catalog,
  listings: [Listing],
) {
  require listings.size > 0

  spec earlier = listings[..listings.size - 1]
  spec last = listings[listings.size - 1]

  require is_survey(before, catalog, earlier), has_listed_variants(before, catalog, earlier)
  require after.get(last.page) is some(page)
    and page.follows(before.get(last.page) else Page {}, catalog, last)
  require every code: Text {
    code == last.page or identical(after.get(code), before.get(code))
  }

  claim is_survey(after, catalog, listings)
  claim has_listed_variants(after, catalog, listings)

  prove every code: Text, family: FamilyId {
    title_count(catalog, listings, code, family)
      == title_count(catalog, earlier, code, family)
        + Int(code == last.page and counts_for(catalog, last, family))
  }

  prove every code: Text, family: FamilyId {
    code == last.page
      or variant_count(catalog, listings, code, family)
        == variant_count(catalog, earlier, code, family)
  }

  prove every code: Text {
    goes_by_titles(catalog, listings, code)
      == (goes_by_titles(catalog, earlier, code)
        or code == last.page and catalog.names_a_family(last.title.only_name()))
  }

  prove every code: Text, family: FamilyId {
    code == last.page
      or is_there(catalog, listings, code, family) == is_there(catalog, earlier, code, family)
  }

  prove (before.get(last.page) else Page {}).counts(catalog, earlier, last.page)
  prove after[last.page].counts(catalog, listings, last.page)
}

spec fn Page.is_led_by(self, catalog: Catalog, family: FamilyId) -> Bool {
  @families.has(family)
    and (not @goes_by_titles or every _, count in @titles { count <= @titles_for(catalog, family) })
    and every other, variants in @families {
      if not @goes_by_titles or are_namesakes(catalog, other, family) {
        variants.size <= @variants_for(family)
      }
    }
}

spec fn Page.has_leader(self, catalog: Catalog) -> Bool {
  any leader: FamilyId { @is_led_by(catalog, leader) }
}

proof fn leads_is_surveyed(
  pages: Map<Text, Page>,
  catalog: Catalog,
  listings: [Listing],
  code: Str,
  family: FamilyId,
) {
  require is_survey(pages, catalog, listings)

  claim leads(catalog, listings, code, family)
    == (pages.get(code) is some(page) and page.is_led_by(catalog, family))

  if pages.get(code) is some(page) {
    prove page.counts(catalog, listings, code)
    prove every key, count in page.titles {
      any other: FamilyId { count == title_count(catalog, listings, code, other) }
    }

    prove every other, seen in page.families {
      seen.size == variant_count(catalog, listings, code, other)
    }
  }
}

spec fn Standing.covers(self, catalog: Catalog, page: Page, family: FamilyId) -> Bool {
  (@leads_a_page or not page.is_led_by(catalog, family))
    and page.variants_for(family) <= @most_variants
}

// Whether some page gave the family this standing.
spec fn Standing.is_earned(
  self,
  catalog: Catalog,
  pages: Map<Text, Page>,
  family: FamilyId,
) -> Bool {
  (not @leads_a_page or any _, page in pages { page.is_led_by(catalog, family) })
    and (@most_variants == 0
      or any _, page in pages { page.families.get(family)?.size == @most_variants })
}

spec fn Page.has_leader_in(self, catalog: Catalog, category: Str) -> Bool {
  any leader: FamilyId {
    @is_led_by(catalog, leader) and catalog.is_in(leader, category)
  }
}

spec fn Page.admits(
  self,
  catalog: Catalog,
  standings: SideTable<FamilyId, Standing>,
  family: FamilyId,
) -> Bool {
  if @is_led_by(catalog, family) { return true }
  category = catalog.families.get(Int(family))?.category.key else return false
  standing = standings.get(family) else return false
  @families.has(family)
    and (not @has_leader(catalog) or @has_leader_in(catalog, category))
    and not standing.leads_a_page
    and standing.most_variants <= @variants_for(family)
}

proof fn admits_is_page_for(
  pages: Map<Text, Page>,
  standings: SideTable<FamilyId, Standing>,
  catalog: Catalog,
  listings: [Listing],
  code: Str,
  family: FamilyId,
) {
  require is_survey(pages, catalog, listings), pages.has(code)
  require standings.items.size == catalog.families.size
  require if standings.get(family) is some(standing) {
    standing.is_earned(catalog, pages, family)
      and every _, page in pages { standing.covers(catalog, page, family) }
  }

  claim pages[code].admits(catalog, standings, family)
    == is_page_for(catalog, listings, code, family)

  prove every other: Text, id: FamilyId {
    leads(catalog, listings, other, id)
      == (pages.get(other) is some(page) and page.is_led_by(catalog, id))
  } by {
    leads_is_surveyed(pages, catalog, listings, other, id)
  }

  prove every other: Text {
    variant_count(catalog, listings, other, family)
      == (pages.get(other)?.families.get(family)?.size else 0)
  }

  spec variants = variant_count(catalog, listings, code, family)
  if standings.get(family) is some(standing) {
    prove standing.leads_a_page == any other: Text { leads(catalog, listings, other, family) }
    prove (standing.most_variants <= variants)
      == every other: Text { variant_count(catalog, listings, other, family) <= variants }
  }
}

// The family's variants that the page's barcodes identify, once for each listing.
spec fn listed_variants(
  catalog: Catalog,
  listings: [Listing],
  page: Str,
  family: FamilyId,
) -> [VariantId] {
  claim every id: VariantId {
    result.has(id)
      == (catalog.variants.get(Int(id))?.family == family
        and is_listed(catalog, listings, page, id))
  }

  last = listings.last() else return []
  before = listed_variants(catalog, listings[..listings.size - 1], page, family)
  id = catalog.identify(last.barcode) else return before
  if last.page == page and catalog.variants.get(Int(id))?.family == family {
    before + [id]
  } else {
    before
  }
}

proof fn variants_count_once(catalog: Catalog, listings: [Listing], page: Str, family: FamilyId) {
  claim variant_count(catalog, listings, page, family)
    == distinct(listed_variants(catalog, listings, page, family)).size

  if listings.size > 0 {
    variants_count_once(catalog, listings[..listings.size - 1], page, family)
  }
}

proof fn counts_ignore_order(
  catalog: Catalog,
  a: [Listing],
  b: [Listing],
  page: Str,
  family: FamilyId,
) {
  require is_permutation(a, b)

  claim title_count(catalog, a, page, family) == title_count(catalog, b, page, family)
  claim variant_count(catalog, a, page, family) == variant_count(catalog, b, page, family)

  ours = listed_variants(catalog, a, page, family)
  theirs = listed_variants(catalog, b, page, family)
  prove every id in ours { theirs.has(id) }
  prove every id in theirs { ours.has(id) }
  same_count(ours, theirs)

  // Both counts are of the same set of variants.
  variants_count_once(catalog, a, page, family)
  variants_count_once(catalog, b, page, family)
}

pub proof fn pages_ignore_order(catalog: Catalog, a: [Listing], b: [Listing]) {
  require is_permutation(a, b)

  claim every page: Text, family: FamilyId {
    is_page_for(catalog, a, page, family) == is_page_for(catalog, b, page, family)
  }

  prove every page: Text, family: FamilyId {
    title_count(catalog, a, page, family) == title_count(catalog, b, page, family)
      and variant_count(catalog, a, page, family) == variant_count(catalog, b, page, family)
  } by {
    counts_ignore_order(catalog, a, b, page, family)
  }

  prove every page: Text {
    goes_by_titles(catalog, a, page) == goes_by_titles(catalog, b, page)
  }

  prove every page: Text, family: FamilyId {
    is_there(catalog, a, page, family) == is_there(catalog, b, page, family)
  }

  prove every page: Text, family: FamilyId {
    leads(catalog, a, page, family) == leads(catalog, b, page, family)
  }
}
