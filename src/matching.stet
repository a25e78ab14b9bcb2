// Decides which variant each listing offers.
import ./catalog { Catalog, Family, FamilyId, Variant, VariantId, is_rising }
import ./color_index { ColorIndex }
import ./colors { colors_ignore_order }
import ./evidence { Reading, Sighting, is_attested, lesson_of, lessons, lessons_ignore_order }
import ./given { gives, is_for }
import ./glossary { Glossary, Translation, sellers_rows_ignore_order }
import ./market { Listing, Market }
import ./options { Option, Options }
import ./outcomes { Combination, Outcome, combination_of, settle }
import ./page_sizes { other_sizes_ignore_order, other_sizes_stay_in_their_category }
import ./pages { Layout, may_be_on, pages_ignore_order }
import ./sizes { in_category, only_own_category_is_read, sizes_ignore_order }
import ./translations { TranslationRow }

part matching_options, matching_terms, matching_proof

// There's an outcome for each listing, in the same order.
pub data Reconciliation { layout: Layout, glossary: Glossary, outcomes: List<Outcome> }

pub fn reconcile(catalog: Catalog, market: Market, rows: [TranslationRow] = []) -> Reconciliation {
  claim result.outcomes.size == market.listings.size
  claim result.layout.is_of(catalog, market.listings)
  claim result.glossary.sizes.is_learned_from(lessons(catalog, market.listings))
  claim result.glossary.is_tally_of(catalog, lessons(catalog, market.listings))
  claim result.glossary.given.is_of(catalog, result.glossary.sellers_rows(catalog, rows))
  claim result.glossary.has_page_sizes_of(catalog, lessons(catalog, market.listings))

  // Two different variants are never matched to the same color and size on a page.
  claim every i in 0..market.listings.size {
    every j in 0..market.listings.size {
      if result.outcomes[i] is :matched(a) and result.outcomes[j] is :matched(b) and a != b {
        looks_different(market.listings[i], market.listings[j])
      }
    }
  }

  // What a size is called in one category is never used to match a listing in another.
  claim every at in 0..market.listings.size {
    if result.outcomes[at] is :matched(id) {
      size_is_founded(catalog, market, rows, market.listings[at], id)
    }
  }

  // A match never goes against a barcode.
  claim every at in 0..market.listings.size {
    if result.outcomes[at] is :matched(id) { may_carry_barcode(catalog, id, market.listings[at]) }
  }

  // No listing is matched to a variant that a given meaning says it isn't, even by its barcode.
  claim every at, listing in market.listings {
    if result.outcomes[at] is :matched(id) {
      not is_given_otherwise(catalog, result.glossary.sellers_rows(catalog, rows), listing, id)
    }
  }

  // If the barcode is that variant's, on one of its family's pages, the option is called wrong.
  claim every at, listing in market.listings {
    if lesson_of(catalog, market.listings, listing) is some(own)
        and is_given_otherwise(
          catalog,
          result.glossary.sellers_rows(catalog, rows),
          listing,
          own.variant,
        ) {
      result.outcomes[at] == :wrong_option(own.variant)
    }
  }

  // A shopper who orders a barcode that the seller knows is sent a variant that has it.
  claim every at, listing in market.listings {
    if result.outcomes[at] is :matched(id) and listing.barcode is some(listed) {
      if any variant in catalog.variants { variant.has_barcode(listed.key) } {
        catalog.variants[id].has_barcode(listed.key)
      }
    }
  }

  // A listing is never matched to a variant of a family that's on the wrong page there.
  claim every at, listing in market.listings {
    if result.outcomes[at] is :matched(id) {
      may_be_on(catalog, market.listings, listing.page, catalog.variants[id].family)
    }
  }

  // Only a barcode can match a listing to another product than the one that its title names.
  claim every at, listing in market.listings {
    if result.outcomes[at] is :matched(id)
        and listing.title.names_another(catalog, catalog.variants[id].family) {
      catalog.identify(listing.barcode) == id
    }
  }

  // A barcode's variant is said to be on the wrong page just when the page isn't for its family.
  claim every at, listing in market.listings {
    every id: VariantId {
      (result.outcomes[at] == :wrong_page(id)) == has_strayed(catalog, result.layout, listing, id)
    }
  }

  // Wrong options keep a variant from being missing, so they're only laid to the barcode's own.
  claim every at, listing in market.listings {
    if result.outcomes[at] is :wrong_option(id) { catalog.identify(listing.barcode) == id }
  }

  // A listing that a barcode identifies, on one of its family's pages, is matched unless something
  // disputes its labels.
  claim every at, listing in market.listings {
    if lesson_of(catalog, market.listings, listing) is some(own)
        and is_undisputed(catalog, lessons(catalog, market.listings), own)
        and not is_given_otherwise(
          catalog,
          result.glossary.sellers_rows(catalog, rows),
          listing,
          own.variant,
        ) {
      is_matched_or_clashes(market.listings, result.outcomes, at, own.variant)
    }
  }

  // Any other listing is matched only if just one variant fits it, among the families that its page
  // and its title leave.
  claim every at, listing in market.listings {
    if result.outcomes[at] is :matched(id) and catalog.identify(listing.barcode) is none {
      fits_alone(catalog, result.layout, result.glossary, listing, id)
    }
  }

  // And then it is matched, if each of those families can read its labels.
  claim every at, listing in market.listings {
    every id: VariantId {
      if is_plainly(catalog, result.layout, result.glossary, listing, id) {
        is_matched_or_clashes(market.listings, result.outcomes, at, id)
      }
    }
  }

  // In full, a match depends on the layout, the glossary and which other listings there are.
  claim every at, listing in market.listings {
    every id: VariantId {
      (result.outcomes[at] == :matched(id))
        == is_match(catalog, result.layout, result.glossary, market.listings, listing, id)
    }
  }

  layout = Layout(catalog, market)
  glossary = Glossary.learn(catalog, market, layout, rows)
  spec taught = lessons(catalog, market.listings)
  answers = answer_all(catalog, layout, glossary, market.listings)
  proposals = market.listings.map(listing => propose(catalog, layout, glossary, answers, listing))
  outcomes = settle(market.listings, proposals)
  prove every at, listing in market.listings {
    if proposals[at] is :matched(id) { size_is_founded(catalog, market, rows, listing, id) }
  } by {
    if proposals[at] is :matched(id) {
      known_size_is_founded(catalog, market, rows, glossary, listing, id)
    }
  }

  prove every at in 0..market.listings.size {
    if proposals[at] is :matched(id) { is_matched_or_clashes(market.listings, outcomes, at, id) }
  }

  prove every at, listing in market.listings {
    if lesson_of(catalog, market.listings, listing) is some(own)
        and is_undisputed(catalog, taught, own)
        and not is_given_otherwise(
          catalog,
          glossary.sellers_rows(catalog, rows),
          listing,
          own.variant,
        ) {
      proposals[at] == :matched(own.variant)
    }
  } by {
    if lesson_of(catalog, market.listings, listing) is some(own) {
      undisputed_labels_agree(catalog, glossary, taught, own, listing)
    }
  }

  prove every at, listing in market.listings {
    every id: VariantId {
      (outcomes[at] == :matched(id))
        == is_match(catalog, layout, glossary, market.listings, listing, id)
    }
  } by {
    match_has_no_rival(catalog, layout, glossary, market.listings, proposals, at)
  }

  Reconciliation { layout, glossary, outcomes }
}

// If two marketplaces' barcodes teach the same in a category, its sizes are read in the same way,
// whatever they teach in any other.
pub proof fn sizes_stay_in_their_category(
  catalog: Catalog,
  a: Market,
  b: Market,
  rows: [TranslationRow],
  category: Str,
  family: FamilyId,
) {
  require catalog.is_in(family, category)
  require in_category(lessons(catalog, a.listings), category)
    == in_category(lessons(catalog, b.listings), category)

  claim if reconcile(catalog, a, rows) returns first
      and reconcile(catalog, b, rows) returns second {
    first.glossary.sizes.agrees_with(second.glossary.sizes, catalog, family) and every page: Text {
      first.glossary.page_sizes.differ(page, family, size_is_given: false)
        == second.glossary.page_sizes.differ(page, family, size_is_given: false)
    }
  }

  if reconcile(catalog, a, rows) returns first and reconcile(catalog, b, rows) returns second {
    only_own_category_is_read(
      catalog, first.glossary.sizes, second.glossary.sizes, category, family,
    )
    pages_are_judged_alike(
      catalog, first.glossary, a.listings, second.glossary, b.listings, category, family,
    )
  }
}

// A listing is matched to the same variant, or to none, in whatever order the export has it.
pub proof fn order_of_listings_is_ignored(
  catalog: Catalog,
  a: Market,
  b: Market,
  rows: [TranslationRow],
  i: Int,
  j: Int,
) {
  require is_permutation(a.listings, b.listings)
  require 0 <= i < a.listings.size, 0 <= j < b.listings.size, a.listings[i] == b.listings[j]

  claim if reconcile(catalog, a, rows) returns first
      and reconcile(catalog, b, rows) returns second {
    first.outcomes[i].matched_variant() == second.outcomes[j].matched_variant()
  }

  if reconcile(catalog, a, rows) returns first and reconcile(catalog, b, rows) returns second {
    lessons_ignore_order(catalog, a.listings, b.listings)
    sellers_rows_ignore_order(
      catalog,
      rows,
      first.glossary,
      lessons(catalog, a.listings),
      second.glossary,
      lessons(catalog, b.listings),
    )
    matches_ignore_order(
      catalog,
      first.glossary.sellers_rows(catalog, rows),
      first,
      a.listings,
      second,
      b.listings,
      a.listings[i],
    )
    prove every id: VariantId {
      (first.outcomes[i] == :matched(id)) == (second.outcomes[j] == :matched(id))
    }
  }
}

// A row never gives a label a meaning outside its own family or category. A label that has no row
// there is read from the exports alone, as each one is when there are no rows.
pub proof fn rows_stay_where_they_are_given(
  catalog: Catalog,
  market: Market,
  rows: [TranslationRow],
  listing: Listing,
  family: FamilyId,
) {
  require 0 <= Int(family) < catalog.families.size

  claim if reconcile(catalog, market, rows) returns done
      and done.glossary.translate(catalog, listing, family) returns meant {
    Options { color, size } = listing.options
    (has_row(rows, catalog.families[family], :color, color.key)
        or meant.color == done.glossary.colors.read(catalog, listing.page, family, color)
          and not meant.color.is_given())
      and (has_row(rows, catalog.families[family], :size, size.key)
        or meant.size == done.glossary.sizes.read(catalog, family, size)
          and not meant.size.is_given())
  }

  if reconcile(catalog, market, rows) returns done {
    own = catalog.families[family]
    prove every row in done.glossary.sellers_rows(catalog, rows) { rows.has(row) }
    prove every option: Option, label: Text, value: Text {
      if done.glossary.given.says(own, option, label, value) { has_row(rows, own, option, label) }
    }
  }
}

fn propose(
  catalog: Catalog,
  layout: Layout,
  glossary: Glossary,
  answers: Map<Question, Outcome>,
  listing: Listing,
) -> Outcome {
  proved require are_safe(catalog, layout, glossary, answers)

  claim if result is :matched(id) { may_carry_barcode(catalog, id, listing) }
  claim if result is :matched(id) {
    size_is_known(catalog, glossary, listing, id)
      or listing.barcode is some(barcode)
        and catalog.has_variant(id)
        and catalog.variants[id].has_barcode(barcode.key)
        and 0 <= Int(catalog.variants[id].family) < catalog.families.size
  }

  claim if result is :matched(id) { not is_said_otherwise(catalog, glossary, listing, id) }
  claim if result is :matched(id) { layout.is_home(listing.page, catalog.variants[id].family) }
  claim if result is :matched(id) and catalog.identify(listing.barcode) is none {
    layout.may_mean(catalog, listing, catalog.variants[id].family)
  }

  claim every id: VariantId {
    (result == :wrong_page(id)) == has_strayed(catalog, layout, listing, id)
  }

  claim if result is :wrong_option(id) { catalog.identify(listing.barcode) == id }
  claim if catalog.identify(listing.barcode) is some(id)
      and layout.places(listing.page, catalog.variants[id].family) {
    result == :matched(id)
      or result == :wrong_option(id)
        and glossary.translate(catalog, listing, catalog.variants[id].family)
          .contradicts(catalog.variants[id].options)
  }

  claim if are_answers(catalog, layout, glossary, answers) {
    every id: VariantId {
      (result == :matched(id)) == is_proposed(catalog, layout, glossary, listing, id)
        and (if is_plainly(catalog, layout, glossary, listing, id) { result == :matched(id) })
        and if result == :matched(id) and catalog.identify(listing.barcode) is none {
          fits_alone(catalog, layout, glossary, listing, id)
        }
    }
  }

  families = layout.residents[listing.page]
  id = catalog.identify(listing.barcode) else {
    if families.is_empty() and catalog.family_named(listing.title.only_name()) is none {
      return :unknown_page
    }

    answer = answers[question_of(catalog, listing)]
    prove if are_answers(catalog, layout, glossary, answers) {
      is_answer(catalog, layout, glossary, listing, answer)
    }

    proof proposed_without_barcode(catalog, layout, glossary, listing)
    return answer
  }

  variant = catalog.variants[id]
  if not families.has(variant.family) { return :wrong_page(id) }
  if glossary.translate(catalog, listing, variant.family).contradicts(variant.options) {
    return :wrong_option(id)
  }

  :matched(id)
}
