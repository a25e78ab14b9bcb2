// Finds what's wrong with whole families and pages, and with the seller's variants.
import ./catalog { Catalog, FamilyId, VariantId }
import ./findings { Findings }
import ./market { ListingId, Market }
import ./matching { Reconciliation }
import ./pages { Layout }

pub fn check_layout(edit found: Findings, catalog: Catalog, layout: Layout) {
  for id: FamilyId, family in catalog.families {
    pages = layout.homes[id]
    if pages.size < 2 { continue }
    detail = "{family.text()} is spread over {pages.size} pages."
    found.about(:split, ["{Int(id)}"], detail).pages.extend(pages)
  }

  for page, residents in layout.residents {
    if residents.size < 2 { continue }
    families = residents.map(id => catalog.families[id].text()).join(", ")
    found.about(:merged, [page], "One page holds {families}.").pages.add(page)
  }
}

pub fn check_duplicates(
  edit found: Findings,
  catalog: Catalog,
  market: Market,
  reconciled: Reconciliation,
) {
  var offers = Map<VariantId, List<Int>>()
  for at, outcome in reconciled.outcomes {
    if outcome is :matched(id) { offers.get_or_insert(id, []).push(at) }
  }

  for id, positions in offers {
    if positions.size < 2 { continue }
    sku = catalog.variants[id].sku
    edit finding =
      found.about(:duplicate, [sku], "{catalog.describe(id)} is offered {positions.size} times.")
    finding.skus.add(sku)
    for at in positions {
      finding.pages.add(market.listings[at].page)
      finding.listings.add(market.listings[at].code)
    }
  }
}

pub fn check_shared_barcodes(edit found: Findings, catalog: Catalog) {
  for variant in catalog.variants {
    barcode = variant.barcode else continue
    owners = catalog.with_barcode(barcode).size
    if owners < 2 { continue }
    detail = "{barcode.text} is on {owners} variants, so it identifies none of them."
    found.about(:shared_barcode, [barcode.key], detail).skus.add(variant.sku)
  }
}

// A variant whose listing is faulty isn't missing too, since mending that listing mends both.
pub fn check_missing(
  edit found: Findings,
  catalog: Catalog,
  market: Market,
  reconciled: Reconciliation,
) {
  var listed = Set<VariantId>(), unsure_pages = Set<Text>()
  var color_pages = Map<(FamilyId, Text), Text>()
  for at, outcome in reconciled.outcomes {
    page = market.listings[at].page
    match outcome {
      :matched(id) => {
        listed.add(id)
        variant = catalog.variants[id]
        edit first =
          color_pages.get_or_insert((variant.family, copy variant.options.color.key), page)
        if page < first { first = page }
      }
      :clash(id) | :wrong_page(id) | :wrong_option(id) => listed.add(id)
      :ambiguous | :unknown_options => unsure_pages.add(page)
      :stray_title(_) | :wrong_barcode(_) | :not_made | :unknown_page => {}
    }
  }

  // Of several pages, the one whose id sorts first is named, so that the rows' order can't matter.
  first_homes = reconciled.layout.homes.items.map(pages => pages.min())
  for id: VariantId, variant in catalog.variants {
    if listed.has(id) { continue }
    first_home = first_homes[Int(variant.family)] else {
      detail = "No page is known for {catalog.families[variant.family].text()}."
      found.about(:missing, ["family", "{Int(variant.family)}"], detail).skus.add(variant.sku)
      continue
    }

    // A split family usually has a page for each color.
    page = color_pages.get((variant.family, copy variant.options.color.key)) else first_home
    var detail = "{catalog.describe(id)} has no listing."
    if reconciled.glossary.labels_for(catalog, page, variant) is some(labels) {
      detail += " It would be {labels.text()}."
    }

    if unsure_pages.has(page) { detail += " It may be one of the page's unmatched listings." }
    edit finding = found.about(:missing, ["variant", variant.sku], detail)
    finding.pages.add(page)
    finding.skus.add(variant.sku)
  }
}
