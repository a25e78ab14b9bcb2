// What's decided about each listing, and the rule that keeps two variants off one combination.
import ./catalog { VariantId }
import ./market { Listing }

pub type Outcome =
  | matched(VariantId)
  | clash(VariantId)  // It would match, but another variant is offered as the same combination.
  | wrong_page(VariantId)
  // No barcode identifies it, and the page is for no family that its title could mean.
  | stray_title
  | wrong_option(VariantId)   // The barcode is this variant's, but the labels mean something else.
  | wrong_barcode(VariantId)  // The labels mean this variant, but the barcode isn't its own.
  | not_made                  // The labels mean a combination that the seller doesn't have.
  | ambiguous                 // More than one variant could be meant.
  | unknown_options
  | unknown_page

// All that a shopper chooses. The names are keys.
pub data Combination { page: Text, color: Text, size: Text }

pub fn combination_of(listing: Listing) -> Combination {
  claim result.page == listing.page
  claim result.color == listing.options.color.key and result.size == listing.options.size.key

  Combination {
    page: listing.page,
    color: listing.options.color.key,
    size: listing.options.size.key,
  }
}

pub fn Outcome.matched_variant(self) -> VariantId? {
  if self is :matched(variant) { variant } else { none }
}

// The variant that the listing has to do with, whether or not it's matched.
pub fn Outcome.variant(self) -> VariantId? {
  match self {
    :matched(id) | :clash(id) | :wrong_page(id) | :wrong_option(id) | :wrong_barcode(id) => id
    :stray_title | :not_made | :ambiguous | :unknown_options | :unknown_page => none
  }
}

// Whether another variant than this one is matched to the combination.
pub spec fn has_rival(
  listings: [Listing],
  outcomes: [Outcome],
  combination: Combination,
  variant: VariantId,
) -> Bool {
  any at in 0..min(listings.size, outcomes.size) {
    outcomes[at] is :matched(other)
      and other != variant
      and combination_of(listings[at]) == combination
  }
}

// Where different variants are proposed for one combination, none of them is matched. Letting the
// first one win would hide that the shopper may get either.
pub fn settle(listings: [Listing], proposals: [Outcome]) -> List<Outcome> {
  require proposals.size == listings.size

  claim result.size == listings.size
  claim every at in 0..listings.size {
    if proposals[at] is :matched(variant)
        and has_rival(listings, proposals, combination_of(listings[at]), variant) {
      result[at] == :clash(variant)
    } else {
      result[at] == proposals[at]
    }
  }

  var offers = Map<Combination, Offer>()
  for at, proposal in proposals {
    invariant every done in 0..at {
      if proposals[done] is :matched(other) {
        offers.get(combination_of(listings[done])) is some(seen)
          and (seen.first == other or seen.is_contested)
      }
    }

    invariant every combination, seen in offers {
      (any done in 0..at {
        proposals[done] == :matched(seen.first) and combination_of(listings[done]) == combination
      }) and if seen.is_contested { has_rival(listings, proposals, combination, seen.first) }
    }

    :matched(variant) = proposal else continue
    edit offer = offers.get_or_insert(combination_of(listings[at]), Offer { first: variant })
    if offer.first != variant { offer.is_contested = true }
  }

  List.filled_by(listings.size, at => {
    if proposals[at] is :matched(variant) and offers[combination_of(listings[at])].is_contested {
      Outcome.clash(variant)
    } else {
      proposals[at]
    }
  })
}

data Offer { first: VariantId, is_contested: Bool = false }
