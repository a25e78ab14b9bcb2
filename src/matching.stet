// Decides which variant each listing offers.
import ./catalog { Catalog }
import ./market { Listing, Market }
import ./outcomes { Outcome, settle }
import ./pages { Layout }

// There's an outcome for each listing, in the same order.
pub data Reconciliation { layout: Layout, outcomes: List<Outcome> }

pub fn reconcile(catalog: Catalog, market: Market) -> Reconciliation {
  layout = Layout(catalog, market)
  proposals = market.listings.map(listing => propose(catalog, layout, listing))
  Reconciliation { layout, outcomes: settle(market.listings, proposals) }
}

fn propose(catalog: Catalog, layout: Layout, listing: Listing) -> Outcome {
  if layout.residents[listing.page].is_empty() { return :unknown_page }
  variant = catalog.identify(listing.barcode) else return :unknown_options
  if not layout.is_home(listing.page, catalog.variants[variant].family) {
    return :wrong_page(variant)
  }

  :matched(variant)
}
