// Turns a reconciliation into findings.
import ./catalog { Catalog, FamilyId }
import ./family_checks {
  check_duplicates, check_merges, check_missing, check_shared_barcodes, check_splits,
  check_unused_translations, is_duplicate, is_merged, is_missing, is_split,
}
import ./findings { Findings, Kind }
import ./listing_checks {
  check_listings, check_titles, check_unusual_options, fault_of, has_wrong_title,
}
import ./market { Market }
import ./matching { Reconciliation, reconcile }
import ./translations { TranslationRow }

pub fn audit(catalog: Catalog, market: Market, reconciled: Reconciliation) -> Findings {
  proved require reconciled.outcomes.size == market.listings.size

  // Each listing is matched, or is reported under the heading for its fault.
  claim every at, listing in market.listings {
    reconciled.outcomes[at] is :matched(_)
      or fault_of(reconciled.outcomes[at]) is some(kind)
        and result.names(kind, :listing(listing.code))
  }

  // Each variant is matched or reported.
  claim every at, variant in catalog.variants {
    (any outcome in reconciled.outcomes { outcome is :matched(id) and Int(id) == at })
      or any kind: Kind { result.names(kind, :sku(variant.sku)) }
  }

  // Just the variants that no listing offers are reported as missing.
  claim every sku: Text {
    result.names(:missing, :sku(sku))
      == any at in 0..catalog.variants.size { is_missing(catalog, reconciled.outcomes, at, sku) }
  }

  // The same goes for the pages that are reported as split or merged, and the duplicate listings.
  claim every page: Text {
    result.names(:split, :page(page)) == any id: FamilyId {
      0 <= Int(id) < catalog.families.size and is_split(reconciled.layout, id, page)
    }
  }

  claim every page: Text {
    result.names(:merged, :page(page)) == is_merged(reconciled.layout, page)
  }

  claim every code: Text {
    result.names(:duplicate, :listing(code)) == any at, listing in market.listings {
      listing.code == code and is_duplicate(reconciled.outcomes, at)
    }
  }

  // A title is reported just when its listing is matched to another product than the one it names.
  claim every code: Text {
    result.names(:wrong_title, :listing(code)) == any at, listing in market.listings {
      listing.code == code and has_wrong_title(catalog, listing, reconciled.outcomes[at])
    }
  }

  var found = Findings()
  check_listings(edit found, catalog, market, reconciled)
  check_titles(edit found, catalog, market, reconciled)
  check_unusual_options(edit found, catalog, market, reconciled)
  check_splits(edit found, catalog, reconciled.layout)
  check_merges(edit found, catalog, reconciled.layout)
  check_missing(edit found, catalog, market, reconciled)
  check_duplicates(edit found, catalog, market, reconciled)
  check_shared_barcodes(edit found, catalog)
  check_unused_translations(edit found, reconciled.glossary.given)
  found
}

// A listing whose title names a family is never matched to a family of another name, unless its
// barcode identifies that variant and the title is reported.
pub proof fn no_title_is_passed_over(catalog: Catalog, market: Market, rows: [TranslationRow]) {
  claim if reconcile(catalog, market, rows) returns reconciled
      and audit(catalog, market, reconciled) returns found {
    every at, listing in market.listings {
      if reconciled.outcomes[at] is :matched(id)
          and listing.title.names_another(catalog, catalog.variants[id].family) {
        catalog.identify(listing.barcode) == id
          and found.names(:wrong_title, :listing(listing.code))
      }
    }
  }
}

pub fn summary(reconciled: Reconciliation, found: Findings) -> Text {
  matched = reconciled.outcomes.count(outcome => outcome is :matched(_))
  listings = reconciled.outcomes.size.with_noun("listing", "listings")
  problems = found.size().with_noun("problem", "problems")
  "Matched {matched.with_commas()} of {listings}, and found {problems}.\n"
}
