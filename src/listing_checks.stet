// Explains each listing that isn't safely matched.
import ./catalog { Catalog, FamilyId, Variant }
import ./evidence { Reading }
import ./findings { Finding, Findings, Kind }
import ./glossary { Glossary }
import ./market { Listing, Market }
import ./matching { Reconciliation }
import ./names { Name }
import ./options { Options }
import ./outcomes { Outcome, combination_of }
import ./pages { Layout }

pub spec fn fault_of(outcome: Outcome) -> Kind? {
  match outcome {
    :matched(_) => none
    :clash(_) => :clash
    :wrong_page(_) | :stray_title => :wrong_page
    :wrong_option(_) => :wrong_option
    :wrong_barcode(_) => :wrong_barcode
    :not_made => :not_made
    :ambiguous | :unknown_options => :unmatched
    :unknown_page => :unknown_page
  }
}

// Whether the listing's fault, if it has one, is reported with it and with its variant.
pub spec fn reports(found: Findings, catalog: Catalog, listing: Listing, outcome: Outcome) -> Bool {
  kind = fault_of(outcome) else return true
  found.names(kind, :listing(listing.code))
    and if outcome.variant() is some(id) {
      catalog.has_variant(id) and found.names(kind, :sku(catalog.variants[id].sku))
    }
}

const listing_kinds: List<Kind> = [
  :wrong_page,
  :wrong_option,
  :clash,
  :wrong_barcode,
  :not_made,
  :doubtful_option,
  :unmatched,
  :unknown_page,
]

pub fn check_listings(
  edit found: Findings,
  catalog: Catalog,
  market: Market,
  reconciled: Reconciliation,
) {
  claim found.extends(old found, listing_kinds)
  claim every at, listing in market.listings {
    reports(found, catalog, listing, reconciled.outcomes[at])
  }

  for at, listing in market.listings {
    invariant found.extends(old found, listing_kinds)
    invariant at <= reconciled.outcomes.size
    invariant every done in 0..at {
      reports(found, catalog, market.listings[done], reconciled.outcomes[done])
    }

    outcome = reconciled.outcomes[at]
    (kind, detail) = explain(catalog, reconciled, listing, outcome) else continue
    var finding = finding_on(listing, detail)
    if outcome.variant() is some(id) { finding.skus.add(catalog.variants[id].sku) }
    found.add(kind, topic_of(kind, listing), finding)
  }
}

fn finding_on(listing: Listing, detail: Str) -> Finding {
  Finding { detail, pages: Set.of([copy listing.page]), listings: Set.of([copy listing.code]) }
}

fn topic_of(kind: Kind, listing: Listing) -> List<Text> {
  combination = combination_of(listing)
  match kind {
    :unknown_page => [listing.page]
    :clash => [combination.page, combination.color, combination.size]
    else => [listing.code]
  }
}

fn explain(
  catalog: Catalog,
  reconciled: Reconciliation,
  listing: Listing,
  outcome: Outcome,
) -> (Kind, Text)? {
  claim if fault_of(outcome) is some(kind) {
    result?.0 == kind
  } else {
    result is none or result?.0 == :doubtful_option
  }

  shown = listing.options.text()
  match outcome {
    :matched(id) => {
      label = try unsettled_label(catalog, reconciled, listing, catalog.variants[id].family)
      (
        :doubtful_option,
        "{shown} sends {catalog.describe(id)}, but other barcodes leave {label.shown()} in doubt.",
      )
    }
    :clash(_) => (:clash, "{shown} stands for more than one variant.")
    :wrong_page(id) => {
      place = misplacement(catalog, reconciled.layout, listing, catalog.variants[id].family)
      (:wrong_page, "{shown} sends {catalog.describe(id)}, {place}")
    }
    :stray_title => {
      title = listing.title
      family = catalog.family_named(title.only_name()) else {
        page_owner = owner(catalog, reconciled.layout.residents[listing.page])
        return (:wrong_page, "{shown} has the title {title.text}, on a page for {page_owner}.")
      }

      place = misplacement(catalog, reconciled.layout, listing, family)
      (:wrong_page, "{shown} has the title of {catalog.families[family].text()}, {place}")
    }
    :wrong_option(id) => {
      variant = catalog.variants[id]
      meant = reconciled.glossary.translate(catalog, listing, variant.family)
      errors = [
        mistake(listing.options.color, meant.color, variant.options.color),
        mistake(listing.options.size, meant.size, variant.options.size),
      ].filter_map(error => error)
      (:wrong_option, "{shown} sends {catalog.describe(id)}, but {errors.join(" and ")}.")
    }
    :wrong_barcode(id) => {
      barcode = listing.barcode else panic("only a barcode can disagree")
      (:wrong_barcode, "{shown} means {catalog.describe(id)}, whose barcode isn't {barcode.text}.")
    }
    :not_made => {
      families = tried_families(catalog, reconciled.layout, listing)
      (:not_made, "{shown} isn't a variant of {owner(catalog, families)}.")
    }
    :ambiguous => (:unmatched, "{shown} could be more than one variant.")
    :unknown_options =>
      (:unmatched, "{shown} can't be translated{unread_part(catalog, reconciled, listing)}.")
    :unknown_page => (:unknown_page, "Nothing ties {listing.page} to a family.")
  }
}

fn tried_families(catalog: Catalog, layout: Layout, listing: Listing) -> read Set<FamilyId> {
  layout.families_for(catalog, listing) else panic("a stray's options aren't tried")
}

fn misplacement(catalog: Catalog, layout: Layout, listing: Listing, family: FamilyId) -> Text {
  home = match layout.homes[family] {
    [page] => " It belongs on {page}."
    else => ""
  }

  "on a page for {owner(catalog, layout.residents[listing.page])}.{home}"
}

fn owner(catalog: Catalog, residents: Set<FamilyId>) -> Text {
  match residents.size {
    0 => "another family"
    1 => catalog.families[residents.key_at(0)].text()
    else => "{residents.size} merged families"
  }
}

fn mistake(label: Name, reading: Reading, real: Name) -> Text? {
  if not reading.contradicts(real) { return none }
  meant = try reading.value()
  if meant.is_same(label) {
    "it's shown as {label.shown()}"
  } else {
    "{label.shown()} means {meant.shown()}"
  }
}

fn unsettled_label(
  catalog: Catalog,
  reconciled: Reconciliation,
  listing: Listing,
  family: FamilyId,
) -> Name? {
  meant = reconciled.glossary.translate(catalog, listing, family)
  if meant.color.value() is none { return listing.options.color }
  if meant.size.value() is none { listing.options.size } else { none }
}

// A label that has a given meaning, which the family's own barcodes keep from being used.
fn contested_label(
  catalog: Catalog,
  glossary: Glossary,
  listing: Listing,
  family: FamilyId,
) -> Name? {
  meant = glossary.translate(catalog, listing, family)
  if meant.color.is_contested() { return listing.options.color }
  if meant.size.is_contested() { listing.options.size } else { none }
}

fn unread_part(catalog: Catalog, reconciled: Reconciliation, listing: Listing) -> Text {
  families = tried_families(catalog, reconciled.layout, listing)
  if families.size > 1 { return " for each family on the page" }
  family = families.key_at(0)
  if contested_label(catalog, reconciled.glossary, listing, family) is some(label) {
    return ", since the barcodes go against what's given for {label.shown()}"
  }

  label = unsettled_label(catalog, reconciled, listing, family)
    else return ", since the page's sizes don't follow the family's"
  ", since no barcode settles {label.shown()}"
}

pub spec fn has_wrong_title(catalog: Catalog, listing: Listing, outcome: Outcome) -> Bool {
  :matched(id) = outcome else return false
  variant = catalog.variants.get(Int(id)) else return false
  listing.title.names_another(catalog, variant.family)
}

// A barcode outranks a title in matching, but the title is what a shopper reads.
pub fn check_titles(
  edit found: Findings,
  catalog: Catalog,
  market: Market,
  reconciled: Reconciliation,
) {
  claim found.extends(old found, [:wrong_title])
  claim every code: Text {
    found.names(:wrong_title, :listing(code))
      == ((old found).names(:wrong_title, :listing(code)) or any at, listing in market.listings {
        listing.code == code and has_wrong_title(catalog, listing, reconciled.outcomes[at])
      })
  }

  for at, listing in market.listings {
    invariant every code: Text {
      found.names(:wrong_title, :listing(code))
        == ((old found).names(:wrong_title, :listing(code)) or any done in 0..at {
          market.listings[done].code == code
            and has_wrong_title(catalog, market.listings[done], reconciled.outcomes[done])
        })
    }

    :matched(id) = reconciled.outcomes[at] else continue
    variant = catalog.variants[id]
    names = listing.title.family_names(catalog)
    if names.is_empty() or names.has(catalog.families[variant.family].name.key) { continue }
    sends = "{listing.options.text()} sends {catalog.describe(id)}"
    var finding = finding_on(listing, "{sends}, but its title is {listing.title.text}.")
    finding.skus.add(variant.sku)
    found.add(:wrong_title, [listing.code], finding)
  }
}

// Points out matches that may be right, but rest on a label that has another meaning nearby.
pub fn check_unusual_options(
  edit found: Findings,
  catalog: Catalog,
  market: Market,
  reconciled: Reconciliation,
) {
  claim found.extends(old found, [:unusual_option])

  for at, listing in market.listings {
    invariant found.extends(old found, [:unusual_option])

    :matched(id) = reconciled.outcomes[at] else continue
    variant = catalog.variants[id]
    for label in unusual_labels(catalog, reconciled.glossary, listing, variant) {
      topic: List<Text> = [listing.page, "{Int(variant.family)}"]
      var finding = finding_on(listing, label.detail)
      finding.skus.add(variant.sku)
      found.add(:unusual_option, topic + label.cause, finding)
    }
  }
}

// The cause is made of keys, so that it's the same however the exports spell the names.
data UnusualLabel { cause: List<Text>, detail: Text }

fn unusual_labels(
  catalog: Catalog,
  glossary: Glossary,
  listing: Listing,
  variant: Variant,
) -> List<UnusualLabel> {
  Options { color, size } = listing.options
  family = catalog.families[variant.family]
  var found = List<UnusualLabel>()
  meant = glossary.translate(catalog, listing, variant.family)
  if meant.color is :means(here, :page) {
    found.push(UnusualLabel {
      cause: ["color", color.key],
      detail: "{color.shown()} is {here.shown()} here, but not on every page of {family.text()}.",
    })
  }

  real = variant.options.size
  if not meant.size.is_given()
      and glossary.sizes.usual_meaning(catalog, variant.family, size) is some(usual)
      and not usual.is_same(real) {
    found.push(UnusualLabel {
      cause: ["size", size.key, real.key],
      detail: "{size.shown()} is {real.shown()} in {family.text()}, but is usually {usual.shown()}.",
    })
  }

  found
}
