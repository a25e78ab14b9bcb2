// Works out from barcodes and titles which families each page is for.
import ./catalog { Catalog, FamilyId, VariantId }
import ./counting { distinct, same_count }
import ./market { Listing, Market }

part pages_proof

pub type Layout {
  // The families that each page is for. Several mean a merge, and none that the page is unknown.
  pub readonly residents: Map<Text, Set<FamilyId>>,
  // The pages that are for each family. Several mean a split.
  pub readonly homes: SideTable<FamilyId, List<Text>>,
  // The residents that have one of a title's names, by the page and those names. It covers each
  // listing that no barcode identifies.
  named: Map<(Text, List<Text>), Set<FamilyId>>,
}
  claim lists_homes(@homes, @residents)

spec fn holds(residents: Map<Text, Set<FamilyId>>, page: Str, family: FamilyId) -> Bool {
  residents.get(page) is some(families) and families.has(family)
}

spec fn has_no_repeats(pages: [Text]) -> Bool {
  every i in 0..pages.size {
    every j in 0..i { pages[i] != pages[j] }
  }
}

// Whether each family's homes are just the pages that are for it, with none there twice.
spec fn lists_homes(
  homes: SideTable<FamilyId, List<Text>>,
  residents: Map<Text, Set<FamilyId>>,
) -> Bool {
  every family: FamilyId {
    if homes.get(family) is some(pages) {
      has_no_repeats(pages)
        and every page: Text { pages.has(page) == holds(residents, page, family) }
    }
  }
}

// Whether the title is the family's name, even if another family has it too. One that's no family's
// name, and isn't empty, stands for that of the family that the listing's barcode identifies.
spec fn counts_for(catalog: Catalog, listing: Listing, family: FamilyId) -> Bool {
  name = listing.title.only_name()
  if catalog.names_a_family(name) { return catalog.has_name(family, name) }
  id = catalog.identify(listing.barcode) else return false
  variant = catalog.variants.get(Int(id)) else return false
  listing.title.text != "" and are_namesakes(catalog, family, variant.family)
}

spec fn title_count(catalog: Catalog, listings: [Listing], page: Str, family: FamilyId) -> Int {
  listings.count(listing => listing.page == page and counts_for(catalog, listing, family))
}

// A page's titles are only compared if one of them names a family.
spec fn goes_by_titles(catalog: Catalog, listings: [Listing], page: Str) -> Bool {
  any listing in listings {
    listing.page == page and catalog.names_a_family(listing.title.only_name())
  }
}

spec fn is_listed(catalog: Catalog, listings: [Listing], page: Str, id: VariantId) -> Bool {
  any listing in listings {
    listing.page == page and catalog.identify(listing.barcode) == id
  }
}

// How many of the family's variants the page's barcodes identify.
spec fn variant_count(catalog: Catalog, listings: [Listing], page: Str, family: FamilyId) -> Int {
  claim result >= 0

  last = listings.last() else return 0
  before = listings[..listings.size - 1]
  is_new = last.page == page
    and catalog.identify(last.barcode) is some(id)
    and catalog.variants.get(Int(id))?.family == family
    and not is_listed(catalog, before, page, id)
  variant_count(catalog, before, page, family) + if is_new { 1 } else { 0 }
}

spec fn are_namesakes(catalog: Catalog, a: FamilyId, b: FamilyId) -> Bool {
  catalog.has_name(a, catalog.families.get(Int(b))?.name.key)
}

// Whether a barcode on the page is the family's, or a title there names it and no other.
spec fn is_there(catalog: Catalog, listings: [Listing], page: Str, family: FamilyId) -> Bool {
  variant_count(catalog, listings, page, family) > 0 or any listing in listings {
    listing.page == page and catalog.family_named(listing.title.only_name()) == family
  }
}

spec fn leads(catalog: Catalog, listings: [Listing], page: Str, family: FamilyId) -> Bool {
  by_titles = goes_by_titles(catalog, listings, page)
  titles = title_count(catalog, listings, page, family)
  variants = variant_count(catalog, listings, page, family)
  is_there(catalog, listings, page, family) and every other: FamilyId {
    (if by_titles { title_count(catalog, listings, page, other) <= titles })
      and if not by_titles or are_namesakes(catalog, other, family) {
        variant_count(catalog, listings, page, other) <= variants
      }
  }
}

// Whether the family leads the page, or has no better one and shares a category with a leader, if
// the page has any.
pub spec fn may_be_on(catalog: Catalog, listings: [Listing], page: Str, family: FamilyId) -> Bool {
  if leads(catalog, listings, page, family) { return true }
  category = catalog.families.get(Int(family))?.category.key else return false
  variants = variant_count(catalog, listings, page, family)
  has_leader = any leader: FamilyId { leads(catalog, listings, page, leader) }
  (not has_leader or any leader: FamilyId {
    leads(catalog, listings, page, leader) and catalog.is_in(leader, category)
  })
    and every other: Text {
      not leads(catalog, listings, other, family)
        and variant_count(catalog, listings, other, family) <= variants
    }
}

pub spec fn is_page_for(
  catalog: Catalog,
  listings: [Listing],
  page: Str,
  family: FamilyId,
) -> Bool {
  is_there(catalog, listings, page, family) and may_be_on(catalog, listings, page, family)
}

pub fn Layout.new(catalog: Catalog, market: Market) -> Layout {
  // No page is taken to be for a family that's on the wrong page there.
  claim every code, families in result.residents {
    every family in families { may_be_on(catalog, market.listings, code, family) }
  }

  // Nor is any other family turned away.
  claim result.is_of(catalog, market.listings)
  claim result.has_names_of(catalog)

  // A family that's outnumbered in a page's titles, and leads another, is never accepted there.
  claim every code: Text, family: FamilyId, rival: FamilyId {
    if result.places(code, family)
        and goes_by_titles(catalog, market.listings, code)
        and title_count(catalog, market.listings, code, rival)
          > title_count(catalog, market.listings, code, family) {
      every other: Text { not leads(catalog, market.listings, other, family) }
    }
  }

  pages = survey(catalog, market)
  standings = standings_of(catalog, pages)
  var residents = Map<Text, Set<FamilyId>>()
  for code, page in pages {
    invariant every done, families in residents {
      every family: FamilyId {
        families.has(family) == is_page_for(catalog, market.listings, done, family)
      }
    }

    invariant every done, _ in pages { _rest.has(done) or residents.has(done) }

    families = page.residents(catalog, standings)
    prove every family: FamilyId {
      families.has(family) == is_page_for(catalog, market.listings, code, family)
    } by {
      admits_is_page_for(pages, standings, catalog, market.listings, code, family)
    }

    residents[code] = families
  }

  homes = homes_of(catalog, residents)
  named = named_by_titles(catalog, market, residents)
  Layout { residents, homes, named }
}

fn Page.residents(
  self,
  catalog: Catalog,
  standings: SideTable<FamilyId, Standing>,
) -> Set<FamilyId> {
  claim every family: FamilyId { result.has(family) == @admits(catalog, standings, family) }

  var families = @leaders(catalog)
  categories = Set.of(families.map(leader => copy catalog.families[leader].category.key))
  prove every category: Text {
    categories.has(category) == @has_leader_in(catalog, category)
  }

  prove categories.is_empty() == not @has_leader(catalog)
  for family, variants in @families {
    invariant every id: FamilyId {
      families.has(id)
        == (@is_led_by(catalog, id) or not _rest.has(id) and @admits(catalog, standings, id))
    }

    fits = categories.has(catalog.families[family].category.key) or categories.is_empty()
    if fits and not standings[family].has_better_page(variants.size) { families.add(family) }
  }

  families
}

fn homes_of(
  catalog: Catalog,
  residents: Map<Text, Set<FamilyId>>,
) -> SideTable<FamilyId, List<Text>> {
  claim lists_homes(result, residents)
  claim every _, families in residents {
    every family in families { 0 <= Int(family) < catalog.families.size }
  }

  var homes = SideTable<FamilyId, List<Text>>.filled(catalog.families, [])
  for code, families in residents {
    invariant every id: FamilyId {
      if homes.get(id) is some(pages) {
        has_no_repeats(pages) and every page: Text {
          pages.has(page) == (holds(residents, page, id) and not _rest.has(page))
        }
      }
    }

    spec before = homes
    for family in families {
      invariant every id: FamilyId {
        if homes.get(id) is some(pages) {
          pages
            == if families.has(id) and not _rest.has(id) { before[id] + [code] } else { before[id] }
        }
      }

      homes[family].push(code)
    }
  }

  homes
}

fn named_by_titles(
  catalog: Catalog,
  market: Market,
  residents: Map<Text, Set<FamilyId>>,
) -> Map<(Text, List<Text>), Set<FamilyId>> {
  claim lists_named(result, catalog, residents)

  by_name = residents_by_name(catalog, residents)
  var named = Map<(Text, List<Text>), Set<FamilyId>>()
  for listing in market.listings {
    names = listing.title.family_names(catalog)
    if names.is_empty() or catalog.identify(listing.barcode) is not none { continue }
    key = (copy listing.page, copy names)
    if named.has(key) { continue }
    var families = Set<FamilyId>()
    for at, name in names {
      invariant every id: FamilyId {
        families.has(id) == any done in names[..at] { is_filed(by_name, listing.page, done, id) }
      }

      if by_name.get((listing.page, name)) is some(found) { families.extend(found) }
    }

    named[key] = families
  }

  named
}

// The key is a page and a name.
fn residents_by_name(
  catalog: Catalog,
  residents: Map<Text, Set<FamilyId>>,
) -> Map<(Str, Str), List<FamilyId>> {
  claim every page: Text, name: Text, id: FamilyId {
    is_filed(result, page, name, id)
      == (holds(residents, page, id) and is_name_of(catalog, name, id))
  }

  var by_name = Map<(Str, Str), List<FamilyId>>()
  for code, families in residents {
    invariant every page: Text, name: Text, id: FamilyId {
      is_filed(by_name, page, name, id)
        == (holds(residents, page, id) and is_name_of(catalog, name, id) and not _rest.has(page))
    }

    spec before = by_name
    for family in families {
      invariant every page: Text, name: Text, id: FamilyId {
        is_filed(by_name, page, name, id)
          == (is_filed(before, page, name, id)
            or page == code
              and families.has(id)
              and not _rest.has(id)
              and is_name_of(catalog, name, id))
      }

      by_name.get_or_insert((code, catalog.families[family].name.key), []).push(family)
    }
  }

  by_name
}

pub spec fn Layout.places(self, page: Str, family: FamilyId) -> Bool {
  holds(@residents, page, family)
}

// Whether each page is for just the families that the exports say.
pub spec fn Layout.is_of(self, catalog: Catalog, listings: [Listing]) -> Bool {
  every page: Text, family: FamilyId {
    @places(page, family) == is_page_for(catalog, listings, page, family)
      and if @places(page, family) { 0 <= Int(family) < catalog.families.size }
  }
}

pub fn Layout.is_home(self, page: Str, family: FamilyId) -> Bool { @residents[page].has(family) }

// Whether the listing's page is for the family, and its title doesn't name another.
pub spec fn Layout.may_mean(self, catalog: Catalog, listing: Listing, family: FamilyId) -> Bool {
  @places(listing.page, family) and not listing.title.names_another(catalog, family)
}

// The families that a listing may be of, if no barcode identifies it. A title that names
// families leaves just those, and the answer is none if the page is for none of them.
pub fn Layout.families_for(self, catalog: Catalog, listing: Listing) -> read Set<FamilyId>? {
  claim if @has_names_of(catalog) {
    every family: FamilyId {
      (result is some(families) and families.has(family)) == @may_mean(catalog, listing, family)
    }
  }

  names = listing.title.family_names(catalog)
  if names.is_empty() { return @residents[listing.page] }
  families = @named[(copy listing.page, copy names)]
  if families.is_empty() { none } else { families }
}

data Page {
  // The families that a barcode or a title identifies, each with the variants that the barcodes do.
  // One that's listed twice counts once.
  families: Map<FamilyId, Set<VariantId>> = Map(),
  // How many titles count as each name, by its key. Families may share a name.
  titles: Map<Text, Int> = Map(),
  // Whether any title is itself a family's name.
  goes_by_titles: Bool = false,
}

fn survey(catalog: Catalog, market: Market) -> Map<Text, Page> {
  claim is_survey(result, catalog, market.listings)

  var pages = Map<Text, Page>()
  for at, listing in market.listings {
    // The pages are a survey of the listings so far.
    invariant is_survey(pages, catalog, market.listings[..at])

    // This is what tells a variant's first listing on a page from its second.
    invariant has_listed_variants(pages, catalog, market.listings[..at])

    spec before = pages
    edit page = pages.get_or_insert(listing.page, Page {})
    page.add(catalog, listing)
    proof survey_grows(before, pages, catalog, market.listings[..at + 1])
  }

  pages
}

fn Page.add(edit self, catalog: Catalog, listing: Listing) {
  claim @follows(old self, catalog, listing)

  if catalog.knows_name(listing.title.only_name()) { @goes_by_titles = true }
  if counted_name(catalog, listing) is some(name) { @titles.get_or_insert(name, 0) += 1 }
  if catalog.family_named(listing.title.only_name()) is some(family) {
    _ = @families.get_or_insert(family, Set())
  }

  variant = catalog.identify(listing.barcode) else return
  @families.get_or_insert(catalog.variants[variant].family, Set()).add(variant)
}

// A title such as "Oxford Erkek Gömlek" names no family, so its barcode says whose it is.
fn counted_name(catalog: Catalog, listing: Listing) -> Str? {
  claim every family: FamilyId {
    counts_for(catalog, listing, family)
      == (result is some(key) and is_name_of(catalog, key, family))
  }

  claim if result is some(key) {
    any family: FamilyId { is_name_of(catalog, key, family) }
  }

  if listing.title.only_name() is some(name) and catalog.knows_name(name) { return name }
  if listing.title.text.is_empty() { return none }
  variant = catalog.variants[try catalog.identify(listing.barcode)]
  catalog.families[variant.family].name.key
}

// A shopper goes by the titles. Where those name no family, or several with one name, those with
// the most variants lead.
fn Page.leaders(self, catalog: Catalog) -> Set<FamilyId> {
  claim every family: FamilyId { result.has(family) == @is_led_by(catalog, family) }

  if not @goes_by_titles { return Set.of(@with_most_variants(@families.keys())) }
  most_titles = @titles.values().max() else panic("the title that names a family was counted")
  var leaders = Set<FamilyId>()
  by_name = @families.keys().group_by(id => copy catalog.families[id].name.key)
  prove every id, _ in @families { 0 <= Int(id) < catalog.families.size }
  for name, namesakes in by_name {
    invariant every id: FamilyId {
      leaders.has(id) == (@is_led_by(catalog, id) and not _rest.has(catalog.families[id].name.key))
    }

    prove every id: FamilyId {
      namesakes.has(id) == (@families.has(id) and is_name_of(catalog, name, id))
    }

    titles = @titles.get(name) else 0
    prove (titles >= most_titles) == every _, count in @titles { count <= titles }
    prove every id in namesakes {
      @is_led_by(catalog, id)
        == (titles >= most_titles
          and every other in namesakes { @variants_for(other) <= @variants_for(id) })
    }

    if titles >= most_titles { leaders.extend(@with_most_variants(namesakes)) }
  }

  leaders
}

fn Page.with_most_variants(self, families: [FamilyId]) -> List<FamilyId> {
  claim every id: FamilyId {
    result.has(id)
      == (families.has(id)
        and every other in families { @variants_for(other) <= @variants_for(id) })
  }

  most = families.map(family => @families[family].size).max()
  families.filter(family => most == @families[family].size)
}

// How a family does across all the pages.
data Standing { leads_a_page: Bool = false, most_variants: Int = 0 }

// Asked about a page that the family doesn't lead.
fn Standing.has_better_page(self, variants_here: Int) -> Bool {
  @leads_a_page or @most_variants > variants_here
}

fn standings_of(catalog: Catalog, pages: Map<Text, Page>) -> SideTable<FamilyId, Standing> {
  claim every family: FamilyId {
    if result.get(family) is some(standing) {
      standing.most_variants >= 0
        and every _, page in pages { standing.covers(catalog, page, family) }
    }
  }

  claim every family: FamilyId {
    if result.get(family) is some(standing) { standing.is_earned(catalog, pages, family) }
  }

  claim result.items.size == catalog.families.size

  var standings = SideTable<FamilyId, Standing>.filled(catalog.families, Standing {})
  for _, page in pages {
    invariant every id: FamilyId {
      if standings.get(id) is some(standing) {
        standing.most_variants >= 0
          and every code, done in pages { _rest.has(code) or standing.covers(catalog, done, id) }
      }
    }

    invariant every id: FamilyId {
      if standings.get(id) is some(standing) { standing.is_earned(catalog, pages, id) }
    }

    leaders = page.leaders(catalog)
    spec before = standings
    for family in leaders {
      invariant standings.items.size == before.items.size
      invariant every id: FamilyId {
        if standings.get(id) is some(standing) {
          standing.most_variants == before[id].most_variants
            and standing.leads_a_page
              == (before[id].leads_a_page or page.is_led_by(catalog, id) and not _rest.has(id))
        }
      }

      standings[family].leads_a_page = true
    }

    spec led = standings
    for family, variants in page.families {
      invariant standings.items.size == led.items.size
      invariant every id: FamilyId {
        if standings.get(id) is some(standing) {
          standing.leads_a_page == led[id].leads_a_page
            and standing.most_variants == max(
              led[id].most_variants,
              if _rest.has(id) { 0 } else { page.families.get(id)?.size else 0 },
            )
        }
      }

      standings[family].most_variants = max(standings[family].most_variants, variants.size)
    }
  }

  standings
}
