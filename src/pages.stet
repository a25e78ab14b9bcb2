// Works out from barcodes and titles which families each page is for.
import ./catalog { Catalog, FamilyId, VariantId }
import ./market { Market }

pub type Layout {
  // The families that each page is for. Several mean a merge, and none that the page is unknown.
  pub readonly residents: Map<Text, Set<FamilyId>>,
  // The pages that are for each family. Several mean a split.
  pub readonly homes: SideTable<FamilyId, List<Text>>,
}

pub fn Layout.new(catalog: Catalog, market: Market) -> Layout {
  pages = survey(catalog, market)
  standings = standings_of(catalog, pages)
  var residents = Map<Text, Set<FamilyId>>()
  var homes = SideTable<FamilyId, List<Text>>.filled(catalog.families, [])
  for code, page in pages {
    edit families = residents.get_or_insert(code, Set())
    leaders = page.leaders()
    categories = Set.of(leaders.map(leader => copy catalog.families[leader].category.key))
    for family in leaders { families.add(family) }
    for family, variants in page.variants {
      fits = categories.has(catalog.families[family].category.key)
      if fits and not standings[family].has_better_page(variants.size) { families.add(family) }
    }

    for family in families { homes[family].push(code) }
  }

  Layout { residents, homes }
}

pub fn Layout.is_home(self, page: Str, family: FamilyId) -> Bool { @residents[page].has(family) }

data Page {
  // The variants that the page's barcodes identify. One that's listed twice counts once.
  variants: Map<FamilyId, Set<VariantId>> = Map(),
  titled: Set<FamilyId> = Set(),
}

fn survey(catalog: Catalog, market: Market) -> Map<Text, Page> {
  var pages = Map<Text, Page>()
  for listing in market.listings {
    edit page = pages.get_or_insert(listing.page, Page {})
    if catalog.family_named(listing.title) is some(family) { page.titled.add(family) }
    variant = catalog.identify(listing.barcode) else continue
    page.variants.get_or_insert(catalog.variants[variant].family, Set()).add(variant)
  }

  pages
}

// A shopper goes by the title. If that names no family, those with the most variants lead.
fn Page.leaders(self) -> Set<FamilyId> {
  if not @titled.is_empty() { return @titled }
  most = @variants.map((_, variants) => variants.size).max() else return Set()
  Set.of(@variants.filter_map((family, variants) => if variants.size == most {
    family
  } else {
    none
  }))
}

// How a family does across all the pages.
data Standing { leads_a_page: Bool = false, most_variants: Int = 0 }

// Asked about a page that the family doesn't lead.
fn Standing.has_better_page(self, variants_here: Int) -> Bool {
  @leads_a_page or @most_variants > variants_here
}

fn standings_of(catalog: Catalog, pages: Map<Text, Page>) -> SideTable<FamilyId, Standing> {
  var standings = SideTable<FamilyId, Standing>.filled(catalog.families, Standing {})
  for _, page in pages {
    for family in page.leaders() { standings[family].leads_a_page = true }
    for family, variants in page.variants {
      standings[family].most_variants = max(standings[family].most_variants, variants.size)
    }
  }

  standings
}
