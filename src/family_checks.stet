// Finds what's wrong with whole families and pages, and with the seller's variants.
import ./catalog { Catalog, FamilyId, VariantId }
import ./findings { Finding, Findings }
import ./given { Given }
import ./market { Market }
import ./matching { Reconciliation }
import ./outcomes { Outcome }
import ./pages { Layout }

// Whether the page is one of several that are for this family.
pub spec fn is_split(layout: Layout, family: FamilyId, page: Str) -> Bool {
  layout.places(page, family) and any other: Text { other != page and layout.places(other, family) }
}

pub fn check_splits(edit found: Findings, catalog: Catalog, layout: Layout) {
  claim found.extends(old found, [:split])
  claim every page: Text {
    found.names(:split, :page(page))
      == ((old found).names(:split, :page(page)) or any id: FamilyId {
        0 <= Int(id) < catalog.families.size and is_split(layout, id, page)
      })
  }

  for id: FamilyId, family in catalog.families {
    pages = layout.homes[id]
    prove if pages.size >= 2 {
      pages[0] != pages[1] and layout.places(pages[0], id) and layout.places(pages[1], id)
    }

    prove every page: Text {
      is_split(layout, id, page) == (pages.size >= 2 and pages.has(page))
    }

    if pages.size < 2 { continue }
    detail = "{family.text()} is spread over {pages.size} pages."
    found.add(:split, ["{Int(id)}"], Finding { detail, pages: Set.of(pages) })
  }
}

pub spec fn is_merged(layout: Layout, page: Str) -> Bool {
  layout.residents.get(page) is some(families) and families.size >= 2
}

pub fn check_merges(edit found: Findings, catalog: Catalog, layout: Layout) {
  claim found.extends(old found, [:merged])
  claim every page: Text {
    found.names(:merged, :page(page))
      == ((old found).names(:merged, :page(page)) or is_merged(layout, page))
  }

  for page, residents in layout.residents {
    if residents.size < 2 { continue }
    families = residents.map(id => catalog.families[id].text()).join(", ")
    detail = "One page holds {families}."
    found.add(:merged, [page], Finding { detail, pages: Set.of([copy page]) })
  }
}

// Whether another listing is matched to the same variant as this one.
pub spec fn is_duplicate(outcomes: [Outcome], at: Int) -> Bool {
  outcomes.get(at) is some(:matched(id))
    and any other, outcome in outcomes { other != at and outcome == :matched(id) }
}

pub fn check_duplicates(
  edit found: Findings,
  catalog: Catalog,
  market: Market,
  reconciled: Reconciliation,
) {
  claim found.extends(old found, [:duplicate])

  claim every code: Text {
    found.names(:duplicate, :listing(code))
      == ((old found).names(:duplicate, :listing(code)) or any at, listing in market.listings {
        listing.code == code and is_duplicate(reconciled.outcomes, at)
      })
  }

  offers = offers_of(reconciled.outcomes)
  for id, positions in offers {
    invariant found.extends(old found, [:duplicate])
    invariant every code: Text {
      found.names(:duplicate, :listing(code))
        == ((old found).names(:duplicate, :listing(code)) or any at, listing in market.listings {
          listing.code == code
            and is_duplicate(reconciled.outcomes, at)
            and reconciled.outcomes[at] is :matched(done)
            and not _rest.has(done)
        })
    }

    prove every at in positions {
      is_duplicate(reconciled.outcomes, at) == (positions.size >= 2)
    }

    if positions.size < 2 { continue }
    sku = catalog.variants[id].sku
    found.add(:duplicate, [sku], Finding {
      detail: "{catalog.describe(id)} is offered {positions.size} times.",
      pages: Set.of(positions.map(at => copy market.listings[at].page)),
      listings: Set.of(positions.map(at => copy market.listings[at].code)),
      skus: Set.of([copy sku]),
    })
  }
}

// The positions of the listings that are matched to each variant.
fn offers_of(outcomes: [Outcome]) -> Map<VariantId, List<Int>> {
  claim lists_offers(result, outcomes)

  var offers = Map<VariantId, List<Int>>()
  for at, outcome in outcomes {
    invariant lists_offers(offers, outcomes[..at])

    if outcome is :matched(id) { offers.get_or_insert(id, []).push(at) }
  }

  offers
}

spec fn lists_offers(offers: Map<VariantId, List<Int>>, outcomes: [Outcome]) -> Bool {
  (every at, outcome in outcomes {
    if outcome is :matched(id) { offers.get(id) is some(positions) and positions.has(at) }
  })
    and every id, positions in offers {
      (every at in positions { 0 <= at < outcomes.size and outcomes[at] == :matched(id) })
        and every later in 1..positions.size { positions[0] < positions[later] }
    }
}

pub fn check_shared_barcodes(edit found: Findings, catalog: Catalog) {
  claim found.extends(old found, [:shared_barcode])

  for variant in catalog.variants {
    barcode = variant.barcode else continue
    owners = catalog.with_barcode(barcode).size
    if owners < 2 { continue }
    detail = "{barcode.text} is on {owners} variants, so it identifies none of them."
    found.add(:shared_barcode, [barcode.key], Finding { detail, skus: Set.of([copy variant.sku]) })
  }
}

pub fn check_unused_translations(edit found: Findings, given: Given) {
  claim found.extends(old found, [:unused_translation])

  for row in given.unused {
    owner = if row.family is some(family) {
      "{family.text} ({row.category.text})"
    } else {
      row.category.text
    }

    meaning = "the {row.option.name} {row.value.text}"
    detail = "{row.label.shown()} is given as {meaning}, which no variant of {owner} has."
    topic: List<Text> = [
      row.family?.key else "",
      row.category.key,
      row.option.name,
      row.label.key,
      row.value.key,
    ]
    found.add(:unused_translation, topic, Finding { detail })
  }
}

// A variant whose listing is faulty isn't missing too, since mending that listing mends both.
spec fn offered_by(outcome: Outcome) -> VariantId? {
  if outcome is :matched(id) | :clash(id) | :wrong_page(id) | :wrong_option(id) { id } else { none }
}

pub spec fn is_offered(outcomes: [Outcome], at: Int) -> Bool {
  any outcome in outcomes { offered_by(outcome) is some(id) and Int(id) == at }
}

pub spec fn is_missing(catalog: Catalog, outcomes: [Outcome], at: Int, sku: Str) -> Bool {
  catalog.variants.get(at)?.sku == sku and not is_offered(outcomes, at)
}

pub fn check_missing(
  edit found: Findings,
  catalog: Catalog,
  market: Market,
  reconciled: Reconciliation,
) {
  claim found.extends(old found, [:missing])
  claim every sku: Text {
    found.names(:missing, :sku(sku))
      == ((old found).names(:missing, :sku(sku))
        or any at in 0..catalog.variants.size { is_missing(catalog, reconciled.outcomes, at, sku) })
  }

  var listed = Set<VariantId>(), unsure_pages = Set<Text>()
  var color_pages = Map<(FamilyId, Text), Text>()
  for at, outcome in reconciled.outcomes {
    invariant every id: VariantId {
      listed.has(id) == is_offered(reconciled.outcomes[..at], Int(id))
    }

    page = market.listings[at].page
    match outcome {
      :matched(id) => {
        listed.add(id)
        variant = catalog.variants[id]
        edit first =
          color_pages.get_or_insert((variant.family, copy variant.options.color.key), page)
        if page < first { first = page }
      }
      :clash(id) | :wrong_page(id) | :wrong_option(id) => listed.add(id)
      :ambiguous | :unknown_options => unsure_pages.add(page)
      :stray_title | :wrong_barcode(_) | :not_made | :unknown_page => {}
    }
  }

  // Of several pages, the one whose id sorts first is named, so that the rows' order can't matter.
  first_homes = reconciled.layout.homes.items.map(pages => pages.min())
  for id: VariantId, variant in catalog.variants {
    if listed.has(id) { continue }
    skus = Set.of([copy variant.sku])
    first_home = first_homes[Int(variant.family)] else {
      detail = "No page is known for {catalog.families[variant.family].text()}."
      found.add(:missing, ["family", "{Int(variant.family)}"], Finding { detail, skus })
      continue
    }

    // A split family usually has a page for each color.
    page = color_pages.get((variant.family, copy variant.options.color.key)) else first_home
    var detail = "{catalog.describe(id)} has no listing."
    if reconciled.glossary.labels_for(catalog, page, variant) is some(labels) {
      detail += " It would be {labels.text()}."
    }

    if unsure_pages.has(page) { detail += " It may be one of the page's unmatched listings." }
    found.add(:missing, ["variant", variant.sku], Finding {
      detail,
      pages: Set.of([copy page]),
      skus,
    })
  }
}
