// Turns a reconciliation into findings.
import ./catalog { Catalog }
import ./family_checks { check_duplicates, check_layout, check_missing, check_shared_barcodes }
import ./findings { Findings }
import ./listing_checks { check_listings, check_unusual_options }
import ./market { Market }
import ./matching { Reconciliation }

pub fn audit(catalog: Catalog, market: Market, reconciled: Reconciliation) -> Findings {
  var found = Findings()
  check_listings(edit found, catalog, market, reconciled)
  check_unusual_options(edit found, catalog, market, reconciled)
  check_layout(edit found, catalog, reconciled.layout)
  check_missing(edit found, catalog, market, reconciled)
  check_duplicates(edit found, catalog, market, reconciled)
  check_shared_barcodes(edit found, catalog)
  found
}

pub fn summary(reconciled: Reconciliation, found: Findings) -> Text {
  matched = reconciled.outcomes.count(outcome => outcome is :matched(_))
  listings = reconciled.outcomes.size.with_noun("listing", "listings")
  "Matched {matched} of {listings}, and found {found.size().with_noun("problem", "problems")}.\n"
}
