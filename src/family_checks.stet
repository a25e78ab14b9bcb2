// Finds what's wrong with whole families and pages, and with the seller's variants.
import ./catalog { Catalog, FamilyId, VariantId }
import ./findings { Finding, Findings }
import ./market { ListingId, Market }
import ./matching { Reconciliation }
import ./outcomes { Outcome }
import ./pages { Layout }

pub fn check_layout(edit found: Findings, catalog: Catalog, layout: Layout) {
  claim found.extends(old found, [:split, :merged])

  for id: FamilyId, family in catalog.families {
    invariant found.extends(old found, [:split, :merged])

    pages = layout.homes[id]
    if pages.size < 2 { continue }
    detail = "{family.text()} is spread over {pages.size} pages."
    found.add(:split, ["{Int(id)}"], Finding { detail, pages: Set.of(pages) })
  }

  for page, residents in layout.residents {
    invariant found.extends(old found, [:split, :merged])

    if residents.size < 2 { continue }
    families = residents.map(id => catalog.families[id].text()).join(", ")
    detail = "One page holds {families}."
    found.add(:merged, [page], Finding { detail, pages: Set.of([copy page]) })
  }
}

pub fn check_duplicates(
  edit found: Findings,
  catalog: Catalog,
  market: Market,
  reconciled: Reconciliation,
) {
  claim found.extends(old found, [:duplicate])

  var offers = Map<VariantId, List<Int>>()
  for at, outcome in reconciled.outcomes {
    if outcome is :matched(id) { offers.get_or_insert(id, []).push(at) }
  }

  for id, positions in offers {
    invariant found.extends(old found, [:duplicate])

    if positions.size < 2 { continue }
    sku = catalog.variants[id].sku
    found.add(:duplicate, [sku], Finding {
      detail: "{catalog.describe(id)} is offered {positions.size} times.",
      pages: Set.of(positions.map(at => copy market.listings[at].page)),
      listings: Set.of(positions.map(at => copy market.listings[at].code)),
      skus: Set.of([copy sku]),
    })
  }
}

pub fn check_shared_barcodes(edit found: Findings, catalog: Catalog) {
  claim found.extends(old found, [:shared_barcode])

  for variant in catalog.variants {
    invariant found.extends(old found, [:shared_barcode])

    barcode = variant.barcode else continue
    owners = catalog.with_barcode(barcode).size
    if owners < 2 { continue }
    detail = "{barcode.text} is on {owners} variants, so it identifies none of them."
    found.add(:shared_barcode, [barcode.key], Finding { detail, skus: Set.of([copy variant.sku]) })
  }
}

// A variant whose listing is faulty isn't missing too, since mending that listing mends both.
spec fn offered_by(outcome: Outcome) -> VariantId? {
  if outcome is :matched(id) | :clash(id) | :wrong_page(id) | :wrong_option(id) { id } else { none }
}

pub spec fn is_offered(outcomes: [Outcome], at: Int) -> Bool {
  any outcome in outcomes { offered_by(outcome) is some(id) and Int(id) == at }
}

pub spec fn is_missing(catalog: Catalog, outcomes: [Outcome], at: Int, sku: Str) -> Bool {
  catalog.variants.get(at)?.sku == sku and not is_offered(outcomes, at)
}

pub fn check_missing(
  edit found: Findings,
  catalog: Catalog,
  market: Market,
  reconciled: Reconciliation,
) {
  claim found.extends(old found, [:missing])
  claim every sku: Text {
    found.names(:missing, :sku(sku))
      == ((old found).names(:missing, :sku(sku))
        or any at in 0..catalog.variants.size { is_missing(catalog, reconciled.outcomes, at, sku) })
  }

  var listed = Set<VariantId>(), unsure_pages = Set<Text>()
  var color_pages = Map<(FamilyId, Text), Text>()
  for at, outcome in reconciled.outcomes {
    invariant every id: VariantId {
      listed.has(id) == is_offered(reconciled.outcomes[..at], Int(id))
    }

    page = market.listings[at].page
    match outcome {
      :matched(id) => {
        listed.add(id)
        variant = catalog.variants[id]
        edit first =
          color_pages.get_or_insert((variant.family, copy variant.options.color.key), page)
        if page < first { first = page }
      }
      :clash(id) | :wrong_page(id) | :wrong_option(id) => listed.add(id)
      :ambiguous | :unknown_options => unsure_pages.add(page)
      :stray_title(_) | :wrong_barcode(_) | :not_made | :unknown_page => {}
    }
  }

  // Of several pages, the one whose id sorts first is named, so that the rows' order can't matter.
  first_homes = reconciled.layout.homes.items.map(pages => pages.min())
  for id: VariantId, variant in catalog.variants {
    invariant found.extends(old found, [:missing])
    invariant every sku: Text {
      found.names(:missing, :sku(sku))
        == ((old found).names(:missing, :sku(sku))
          or any done in 0..Int(id) { is_missing(catalog, reconciled.outcomes, done, sku) })
    }

    prove listed.has(id) == is_offered(reconciled.outcomes, Int(id))
    if listed.has(id) { continue }
    skus = Set.of([copy variant.sku])
    first_home = first_homes[Int(variant.family)] else {
      detail = "No page is known for {catalog.families[variant.family].text()}."
      found.add(:missing, ["family", "{Int(variant.family)}"], Finding { detail, skus })
      continue
    }

    // A split family usually has a page for each color.
    page = color_pages.get((variant.family, copy variant.options.color.key)) else first_home
    var detail = "{catalog.describe(id)} has no listing."
    if reconciled.glossary.labels_for(catalog, page, variant) is some(labels) {
      detail += " It would be {labels.text()}."
    }

    if unsure_pages.has(page) { detail += " It may be one of the page's unmatched listings." }
    found.add(:missing, ["variant", variant.sku], Finding {
      detail,
      pages: Set.of([copy page]),
      skus,
    })
  }
}
