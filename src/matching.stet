// Decides which variant each listing offers.
import ./catalog { Catalog, Family, FamilyId, Variant, VariantId }
import ./color_index { ColorIndex }
import ./colors { colors_ignore_order }
import ./evidence { Reading, Sighting, is_attested, lesson_of, lessons, lessons_ignore_order }
import ./given { gives, is_for }
import ./given_sizes { still_odd_ignores_order }
import ./glossary { Glossary, sellers_rows_ignore_order }
import ./market { Listing, Market }
import ./options { Option, Options }
import ./outcomes { Combination, Outcome, combination_of, settle }
import ./pages { Layout, may_be_on, pages_ignore_order }
import ./sizes { in_category, only_own_category_is_read, sizes_ignore_order }
import ./translations { TranslationRow }

part matching_terms, matching_proof

// There's an outcome for each listing, in the same order.
pub data Reconciliation { layout: Layout, glossary: Glossary, outcomes: List<Outcome> }

pub fn reconcile(catalog: Catalog, market: Market, rows: [TranslationRow] = []) -> Reconciliation {
  claim result.outcomes.size == market.listings.size
  claim result.layout.is_of(catalog, market.listings)
  claim result.glossary.sizes.is_learned_from(lessons(catalog, market.listings))
  claim result.glossary.is_tally_of(catalog, lessons(catalog, market.listings))
  claim result.glossary.given.is_of(catalog, result.glossary.sellers_rows(catalog, rows))
  claim result.glossary.still_odd_is_of(catalog, lessons(catalog, market.listings))

  // Two different variants are never matched to the same color and size on a page.
  claim every i in 0..market.listings.size {
    every j in 0..market.listings.size {
      if result.outcomes[i] is :matched(a) and result.outcomes[j] is :matched(b) and a != b {
        looks_different(market.listings[i], market.listings[j])
      }
    }
  }

  // What a size is called in one category is never used to match a listing in another.
  claim every at in 0..market.listings.size {
    if result.outcomes[at] is :matched(id) {
      size_is_founded(catalog, market, rows, market.listings[at], id)
    }
  }

  // A match never goes against a barcode.
  claim every at in 0..market.listings.size {
    if result.outcomes[at] is :matched(id) { may_carry_barcode(catalog, id, market.listings[at]) }
  }

  // No listing is matched to a variant that a given meaning says it isn't, even by its barcode.
  claim every at, listing in market.listings {
    if result.outcomes[at] is :matched(id) {
      not goes_against(catalog, result.glossary.sellers_rows(catalog, rows), listing, id)
    }
  }

  // If the barcode is that variant's, on one of its family's pages, the option is called wrong.
  claim every at, listing in market.listings {
    if lesson_of(catalog, market.listings, listing) is some(own)
        and goes_against(
          catalog,
          result.glossary.sellers_rows(catalog, rows),
          listing,
          own.variant,
        ) {
      result.outcomes[at] == :wrong_option(own.variant)
    }
  }

  // A shopper who orders a barcode that the seller knows is sent a variant that has it.
  claim every at, listing in market.listings {
    if result.outcomes[at] is :matched(id) and listing.barcode is some(listed) {
      if any variant in catalog.variants { variant.has_barcode(listed.key) } {
        catalog.variants[id].has_barcode(listed.key)
      }
    }
  }

  // A listing is never matched to a variant of a family that's on the wrong page there.
  claim every at, listing in market.listings {
    if result.outcomes[at] is :matched(id) {
      may_be_on(catalog, market.listings, listing.page, catalog.variants[id].family)
    }
  }

  // Nor is it matched at all if its title is only of such families, unless a barcode identifies it.
  claim every at, listing in market.listings {
    if result.outcomes[at] is :matched(_) and catalog.identify(listing.barcode) is none {
      every named: FamilyId {
        if catalog.has_name(named, listing.title.only_name()) {
          any family: FamilyId {
            catalog.has_name(family, listing.title.only_name())
              and may_be_on(catalog, market.listings, listing.page, family)
          }
        }
      }
    }
  }

  // Only a barcode can match a listing to another product than the one that its title names.
  claim every at, listing in market.listings {
    if result.outcomes[at] is :matched(id)
        and listing.title.names_another(catalog, catalog.variants[id].family) {
      catalog.identify(listing.barcode) == id
    }
  }

  // A barcode's variant is said to be on the wrong page just when the page isn't for its family.
  claim every at, listing in market.listings {
    every id: VariantId {
      (result.outcomes[at] == :wrong_page(id)) == has_strayed(catalog, result.layout, listing, id)
    }
  }

  // Wrong options keep a variant from being missing, so they're only laid to the barcode's own.
  claim every at, listing in market.listings {
    if result.outcomes[at] is :wrong_option(id) { catalog.identify(listing.barcode) == id }
  }

  // A listing that a barcode identifies, on one of its family's pages, is matched unless something
  // disputes its labels.
  claim every at, listing in market.listings {
    if lesson_of(catalog, market.listings, listing) is some(own)
        and is_undisputed(catalog, lessons(catalog, market.listings), own)
        and not goes_against(
          catalog,
          result.glossary.sellers_rows(catalog, rows),
          listing,
          own.variant,
        ) {
      is_matched_or_clashes(market.listings, result.outcomes, at, own.variant)
    }
  }

  // Any other listing is matched only if just one variant fits it, among the families that its page
  // and its title leave.
  claim every at, listing in market.listings {
    if result.outcomes[at] is :matched(id) and catalog.identify(listing.barcode) is none {
      fits_alone(catalog, result.layout, result.glossary, listing, id)
    }
  }

  // And then it is matched, if each of those families can read its labels.
  claim every at, listing in market.listings {
    every id: VariantId {
      if is_plainly(catalog, result.layout, result.glossary, listing, id) {
        is_matched_or_clashes(market.listings, result.outcomes, at, id)
      }
    }
  }

  // In full, a match depends on the layout, the glossary and which other listings there are.
  claim every at, listing in market.listings {
    every id: VariantId {
      (result.outcomes[at] == :matched(id))
        == is_match(catalog, result.layout, result.glossary, market.listings, listing, id)
    }
  }

  layout = Layout(catalog, market)
  glossary = Glossary.learn(catalog, market, layout, rows)
  spec taught = lessons(catalog, market.listings)
  answers = answer_all(catalog, layout, glossary, market.listings)
  proposals = market.listings.map(listing => propose(catalog, layout, glossary, answers, listing))
  outcomes = settle(market.listings, proposals)
  prove every at in 0..market.listings.size {
    if proposals[at] is :matched(id) { is_matched_or_clashes(market.listings, outcomes, at, id) }
  }

  prove every at, listing in market.listings {
    if lesson_of(catalog, market.listings, listing) is some(own)
        and is_undisputed(catalog, taught, own)
        and not goes_against(catalog, glossary.sellers_rows(catalog, rows), listing, own.variant) {
      proposals[at] == :matched(own.variant)
    }
  } by {
    if lesson_of(catalog, market.listings, listing) is some(own) {
      undisputed_labels_agree(catalog, glossary, taught, own, listing)
    }
  }

  prove every at, listing in market.listings {
    every id: VariantId {
      (outcomes[at] == :matched(id))
        == is_match(catalog, layout, glossary, market.listings, listing, id)
    }
  } by {
    match_has_no_rival(catalog, layout, glossary, market.listings, proposals, at)
  }

  Reconciliation { layout, glossary, outcomes }
}

// If two marketplaces' barcodes teach the same in a category, its sizes are read in the same way,
// whatever they teach in any other.
pub proof fn sizes_stay_in_their_category(
  catalog: Catalog,
  a: Market,
  b: Market,
  rows: [TranslationRow],
  category: Str,
  family: FamilyId,
) {
  require catalog.is_in(family, category)
  require in_category(lessons(catalog, a.listings), category)
    == in_category(lessons(catalog, b.listings), category)

  claim if reconcile(catalog, a, rows) returns first
      and reconcile(catalog, b, rows) returns second {
    first.glossary.sizes.agrees_with(second.glossary.sizes, catalog, family)
  }

  if reconcile(catalog, a, rows) returns first and reconcile(catalog, b, rows) returns second {
    only_own_category_is_read(
      catalog, first.glossary.sizes, second.glossary.sizes, category, family,
    )
  }
}

// A listing is matched to the same variant, or to none, in whatever order the export has it.
pub proof fn order_of_listings_is_ignored(
  catalog: Catalog,
  a: Market,
  b: Market,
  rows: [TranslationRow],
  i: Int,
  j: Int,
) {
  require is_permutation(a.listings, b.listings)
  require 0 <= i < a.listings.size, 0 <= j < b.listings.size, a.listings[i] == b.listings[j]

  claim if reconcile(catalog, a, rows) returns first
      and reconcile(catalog, b, rows) returns second {
    first.outcomes[i].matched_variant() == second.outcomes[j].matched_variant()
  }

  if reconcile(catalog, a, rows) returns first and reconcile(catalog, b, rows) returns second {
    lessons_ignore_order(catalog, a.listings, b.listings)
    sellers_rows_ignore_order(
      catalog,
      rows,
      first.glossary,
      lessons(catalog, a.listings),
      second.glossary,
      lessons(catalog, b.listings),
    )
    matches_ignore_order(
      catalog,
      first.glossary.sellers_rows(catalog, rows),
      first,
      a.listings,
      second,
      b.listings,
      a.listings[i],
    )
    prove every id: VariantId {
      (first.outcomes[i] == :matched(id)) == (second.outcomes[j] == :matched(id))
    }
  }
}

// A row never gives a label a meaning outside its own family or category. A label that has no row
// there is read from the exports alone, as each one is when there are no rows.
pub proof fn rows_stay_where_they_are_given(
  catalog: Catalog,
  market: Market,
  rows: [TranslationRow],
  listing: Listing,
  family: FamilyId,
) {
  require 0 <= Int(family) < catalog.families.size

  claim if reconcile(catalog, market, rows) returns done
      and done.glossary.translate(catalog, listing, family) returns meant
      and done.glossary.infer(catalog, listing, family) returns inferred {
    Options { color, size } = listing.options
    (has_row(rows, catalog.families[family], :color, color.key)
        or meant.color == done.glossary.colors.read(catalog, listing.page, family, color)
          and inferred.color == meant.color)
      and (has_row(rows, catalog.families[family], :size, size.key)
        or meant.size == done.glossary.sizes.read(catalog, family, size)
          and inferred.size == meant.size)
  }

  if reconcile(catalog, market, rows) returns done {
    own = catalog.families[family]
    prove every row in done.glossary.sellers_rows(catalog, rows) { rows.has(row) }
    prove every option: Option, label: Text, value: Text {
      if done.glossary.given.says(own, option, label, value) { has_row(rows, own, option, label) }
    }
  }
}

fn propose(
  catalog: Catalog,
  layout: Layout,
  glossary: Glossary,
  answers: Map<Question, Outcome>,
  listing: Listing,
) -> Outcome {
  proved require are_safe(catalog, layout, glossary, answers)

  claim if result is :matched(id) { may_carry_barcode(catalog, id, listing) }
  claim if result is :matched(id) {
    size_is_known(catalog, glossary, listing, id)
      or listing.barcode is some(barcode)
        and catalog.has_variant(id)
        and catalog.variants[id].has_barcode(barcode.key)
        and 0 <= Int(catalog.variants[id].family) < catalog.families.size
  }

  claim if result is :matched(id) { not is_said_otherwise(catalog, glossary, listing, id) }
  claim if result is :matched(id) { layout.is_home(listing.page, catalog.variants[id].family) }
  claim if result is :matched(id) and catalog.identify(listing.barcode) is none {
    layout.may_mean(catalog, listing, catalog.variants[id].family)
  }

  claim every id: VariantId {
    (result == :wrong_page(id)) == has_strayed(catalog, layout, listing, id)
  }

  claim if result is :wrong_option(id) { catalog.identify(listing.barcode) == id }
  claim if catalog.identify(listing.barcode) is some(id)
      and layout.places(listing.page, catalog.variants[id].family) {
    result == :matched(id)
      or result == :wrong_option(id)
        and glossary.translate(catalog, listing, catalog.variants[id].family)
          .contradicts(catalog.variants[id].options)
  }

  claim if are_answers(catalog, layout, glossary, answers) {
    every id: VariantId {
      (result == :matched(id)) == is_proposed(catalog, layout, glossary, listing, id)
        and (if is_plainly(catalog, layout, glossary, listing, id) { result == :matched(id) })
        and if result == :matched(id) and catalog.identify(listing.barcode) is none {
          fits_alone(catalog, layout, glossary, listing, id)
        }
    }
  }

  families = layout.residents[listing.page]
  id = catalog.identify(listing.barcode) else {
    if families.is_empty() and catalog.family_named(listing.title.only_name()) is none {
      return :unknown_page
    }

    answer = answers[question_of(catalog, listing)]
    prove if are_answers(catalog, layout, glossary, answers) {
      is_answer(catalog, layout, glossary, listing, answer)
    }

    proof proposed_without_barcode(catalog, layout, glossary, listing)
    return answer
  }

  variant = catalog.variants[id]
  if not families.has(variant.family) { return :wrong_page(id) }
  if glossary.translate(catalog, listing, variant.family).contradicts(variant.options) {
    return :wrong_option(id)
  }

  :matched(id)
}

// All that `by_options` goes by. Of a title, that's only the families' names that it has.
data Question { combination: Combination, names: List<Text>, barcode: Carried }

// Any barcode that the seller doesn't know fits the same variants. A known one is held by its key.
type Carried = nothing | unknown | known(Text)

fn question_of(catalog: Catalog, listing: Listing) -> Question {
  claim result.is_of(catalog, listing)

  barcode = match listing.barcode {
    none => Carried.nothing
    some(listed) if catalog.with_barcode(listed).is_empty() => :unknown
    some(listed) => :known(listed.key)
  }

  Question {
    combination: combination_of(listing),
    names: listing.title.family_names(catalog),
    barcode,
  }
}

// Each question is answered once, since that can take a look at every family that has its color.
fn answer_all(
  catalog: Catalog,
  layout: Layout,
  glossary: Glossary,
  listings: [Listing],
) -> Map<Question, Outcome> {
  proved require layout.has_names_of(catalog)

  claim are_safe(catalog, layout, glossary, result)
  claim are_answers(catalog, layout, glossary, result)

  index = ColorIndex(catalog, glossary.colors, glossary.given)
  var answers = Map<Question, Outcome>()
  for listing in listings {
    invariant are_safe(catalog, layout, glossary, answers)

    if catalog.identify(listing.barcode) is not none { continue }
    question = question_of(catalog, listing)
    if answers.has(question) { continue }
    outcome = by_options(catalog, layout, glossary, index, listing)
    prove every other: Listing {
      if question.is_of(catalog, other) { is_answer(catalog, layout, glossary, other, outcome) }
    } by {
      if question.is_of(catalog, other) {
        answer_is_shared(catalog, layout, glossary, question, listing, other, outcome)
      }
    }

    answers[question] = outcome
  }

  answers
}

// Matches a listing that no barcode identifies, if just one variant on its page could be meant.
fn by_options(
  catalog: Catalog,
  layout: Layout,
  glossary: Glossary,
  index: ColorIndex,
  listing: Listing,
) -> Outcome {
  proved require layout.has_names_of(catalog),
    index.covers(catalog, glossary.colors, glossary.given)

  claim result is not :wrong_page(_) | :wrong_option(_)
  claim if result is :matched(id) { may_carry_barcode(catalog, id, listing) }
  claim if result is :matched(id) { size_is_known(catalog, glossary, listing, id) }
  claim if result is :matched(id) { not is_said_otherwise(catalog, glossary, listing, id) }
  claim if result is :matched(id) {
    layout.may_mean(catalog, listing, catalog.variants[id].family)
  }

  claim if result is :matched(id) { fits_alone(catalog, layout, glossary, listing, id) }
  claim every id: VariantId {
    if all_can_read(catalog, layout, glossary, listing)
        and fits_alone(catalog, layout, glossary, listing, id) {
      result == :matched(id)
    }
  }

  claim every id: VariantId {
    (result == :matched(id)) == is_only_choice(catalog, layout, glossary, listing, id)
  }

  families = layout.families_for(catalog, listing) else return :stray_title
  var possible: VariantId? = none, ruled_out: VariantId? = none
  var unread = List<(FamilyId, Reading)>(), reader_count = 0
  readers = index.readers(listing.options.color, families.size)
  asked = readers else families
  prove every family in families {
    if not asked.has(family) and 0 <= Int(family) < catalog.families.size {
      glossary.infer(catalog, listing, family).color == :unknown
    }
  }

  for family in asked {
    invariant if possible is some(id) {
      may_carry_barcode(catalog, id, listing)
        and size_is_known(catalog, glossary, listing, id)
        and not is_said_otherwise(catalog, glossary, listing, id)
        and families.has(catalog.variants[id].family)
    }

    invariant every id: VariantId {
      (possible == id)
        == (fits(catalog, layout, glossary, listing, id)
          and not _rest.has(catalog.variants[id].family))
    }

    invariant every other in families {
      (asked.has(other)
          and not _rest.has(other)
          and meaning_for(catalog, glossary, listing, other) is none)
        == any pair in unread { pair.0 == other }
    }

    invariant every pair in unread {
      families.has(pair.0)
        and 0 <= Int(pair.0) < catalog.families.size
        and pair.1 == glossary.infer(catalog, listing, pair.0).color
    }

    if not families.has(family) { continue }
    var translation = glossary.infer(catalog, listing, family)
    if glossary.is_odd_page(catalog, listing, family) { translation.size = :disputed }
    prove translation.options() == meaning_for(catalog, glossary, listing, family)
    options = translation.options() else {
      unread.push((family, translation.color))
      continue
    }

    reader_count += 1
    candidates = catalog.with_options(family, options)
    spec before = possible
    prove if before is some(id) {
      fits(catalog, layout, glossary, listing, id) and catalog.variants[id].family != family
    }

    prove every id: VariantId {
      (fits(catalog, layout, glossary, listing, id) and catalog.variants[id].family == family)
        == (candidates.has(id) and may_carry_barcode(catalog, id, listing))
    }

    for at, id in candidates {
      invariant every found: VariantId {
        (possible == found)
          == (before == found
            or candidates[..at].has(found) and may_carry_barcode(catalog, found, listing))
      }

      invariant if possible is some(found) {
        may_carry_barcode(catalog, found, listing)
          and size_is_known(catalog, glossary, listing, found)
          and not is_said_otherwise(catalog, glossary, listing, found)
          and families.has(catalog.variants[found].family)
      }

      prove barcodes_agree(catalog, listing, catalog.variants[id])
        == may_carry_barcode(catalog, id, listing)
      if not barcodes_agree(catalog, listing, catalog.variants[id]) {
        ruled_out = first_by_sku(catalog, ruled_out else id, id)
      } else if possible is none {
        possible = id
      } else {
        prove possible is some(first)
          and first != id
          and fits(catalog, layout, glossary, listing, first)
        return :ambiguous
      }
    }
  }

  if possible is some(id) {
    variant = catalog.variants[id]
    has_rival = unread.any(((family, color)) => may_also_offer(catalog, family, color, variant))
      or index.shortlist(families, variant.options.color).any(family => {
        // A family that wasn't asked knows nothing of the color's label.
        families.has(family)
          and not asked.has(family)
          and may_also_offer(catalog, family, :unknown, variant)
      })

    prove every pair in unread {
      may_also_offer(catalog, pair.0, pair.1, variant)
        == is_unread_rival(catalog, glossary, listing, pair.0, variant)
    }

    prove has_rival
      == any family in families { is_unread_rival(catalog, glossary, listing, family, variant) }
    return if has_rival { :ambiguous } else { :matched(id) }
  }

  if ruled_out is some(id) { return :wrong_barcode(id) }
  if reader_count == families.size { :not_made } else { :unknown_options }
}

// Chooses one to name in the report, in a way that the order of the rows can't change.
fn first_by_sku(catalog: Catalog, a: VariantId, b: VariantId) -> VariantId {
  if catalog.variants[a].sku <= catalog.variants[b].sku { a } else { b }
}

// A marketplace may give a barcode of its own to a variant that has none.
fn barcodes_agree(catalog: Catalog, listing: Listing, variant: Variant) -> Bool {
  listed = listing.barcode else return true
  own = variant.barcode else return catalog.with_barcode(listed).is_empty()
  own.key == listed.key
}

// On a merged page, a family that hasn't learned a label isn't ruled out by that. The listing could
// be its own, if it comes in the color that the label means to the other family.
fn may_also_offer(catalog: Catalog, family: FamilyId, reading: Reading, variant: Variant) -> Bool {
  color = match reading {
    :means(known, _) => known
    :unknown => variant.options.color
    :disputed => return true
  }

  catalog.families[family].color_named(color) is not none
}
