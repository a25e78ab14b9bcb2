// Ties what a survey holds to the listings that it was made from.
part of pages

spec fn Page.counts(self, catalog: Catalog, listings: [Listing], code: Str) -> Bool {
  (every _, count in @titles { count > 0 })
    and (every _, variants in @variants { variants.size > 0 })
    and every family: FamilyId {
      (@titles.get(family) else 0) == title_count(catalog, listings, code, family)
        and (@variants.get(family)?.size else 0) == variant_count(catalog, listings, code, family)
    }
}

spec fn is_survey(pages: Map<Text, Page>, catalog: Catalog, listings: [Listing]) -> Bool {
  (every code, page in pages { page.counts(catalog, listings, code) })
    and every code: Text, family: FamilyId {
      pages.has(code)
        or title_count(catalog, listings, code, family) == 0
          and variant_count(catalog, listings, code, family) == 0
    }
}

spec fn Page.is_led_by(self, family: FamilyId) -> Bool {
  if @titles.is_empty() {
    @variants.get(family) is some(own) and every _, other in @variants { other.size <= own.size }
  } else {
    @titles.get(family) is some(own) and every _, other in @titles { other <= own }
  }
}

proof fn leads_is_surveyed(
  pages: Map<Text, Page>,
  catalog: Catalog,
  listings: [Listing],
  code: Str,
  family: FamilyId,
) {
  require is_survey(pages, catalog, listings)

  claim leads(catalog, listings, code, family)
    == (pages.get(code) is some(page) and page.is_led_by(family))
}

spec fn Standing.covers(self, page: Page, family: FamilyId) -> Bool {
  (@leads_a_page or not page.is_led_by(family))
    and (page.variants.get(family)?.size else 0) <= @most_variants
}
