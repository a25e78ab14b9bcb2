// Decides which variant each listing offers.
import ./catalog { Catalog }
import ./market { Listing, Market }
import ./outcomes { Outcome, settle }

// There's an outcome for each listing, in the same order.
pub data Reconciliation { outcomes: List<Outcome> }

pub fn reconcile(catalog: Catalog, market: Market) -> Reconciliation {
  proposals = market.listings.map(listing => propose(catalog, listing))
  Reconciliation { outcomes: settle(market.listings, proposals) }
}

fn propose(catalog: Catalog, listing: Listing) -> Outcome {
  if catalog.identify(listing.barcode) is some(variant) {
    :matched(variant)
  } else {
    :unknown_options
  }
}
