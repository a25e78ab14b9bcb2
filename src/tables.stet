// Lays out the results as tables, for a terminal or a spreadsheet.
import csv
import unicode
import ./catalog { Catalog, FamilyId }
import ./glossary { Glossary }
import ./market { Listing, Market }
import ./matching { Reconciliation }
import ./options { Option, Options }
import ./outcomes { Outcome }
import ./pages { Layout }
import ./translations { printed_headings, printed_row, printed_source }

// The first row has the headings.
pub data Table { rows: List<List<Text>> }

pub fn Table.aligned(self) -> Text { unicode.format_table(@rows, []) }

// The cells come from other people's exports, so a spreadsheet mustn't run one as a formula.
pub fn Table.csv(self) -> Text {
  var writer = csv.Writer.for_people(',', line_ending: :lf)
  for row in @rows { writer.write_row(row) }
  "\u{feff}{writer.take_text()}"  // Without this mark, Excel garbles Turkish letters.
}

pub fn of_matches(catalog: Catalog, market: Market, reconciled: Reconciliation) -> Table {
  var rows: List<List<Text>> = [["listing", "page", "color", "size", "sku", "result"]]
  for at, listing in market.listings {
    outcome = reconciled.outcomes[at]
    sku = if outcome.matched_variant() is some(id) { catalog.variants[id].sku[..] } else { "" }
    Options { color, size } = listing.options
    verdict = result_of(catalog, reconciled.glossary, listing, outcome)
    rows.push([listing.code, listing.page, color.text, size.text, sku, verdict])
  }

  Table { rows }
}

fn result_of(catalog: Catalog, glossary: Glossary, listing: Listing, outcome: Outcome) -> Text {
  match outcome {
    :matched(id) => {
      if catalog.identify(listing.barcode) is not none { return "by_barcode" }
      meant = glossary.translate(catalog, listing, catalog.variants[id].family)
      if meant.size is :means(_, :category) { return "by_category_size" }
      if meant.color.is_given() or meant.size.is_given() { "by_translation" } else { "by_options" }
    }
    :clash(_) => "clash"
    :wrong_page(_) | :stray_title => "wrong_page"
    :wrong_option(_) => "wrong_option"
    :wrong_barcode(_) => "wrong_barcode"
    :not_made => "not_made"
    :ambiguous | :unknown_options => "unmatched"
    :unknown_page => "unknown_page"
  }
}

fn known_family(catalog: Catalog, layout: Layout, listing: Listing, outcome: Outcome) -> FamilyId? {
  match outcome {
    :matched(id) | :clash(id) | :wrong_option(id) => catalog.variants[id].family
    :ambiguous | :unknown_options => {
      families = try layout.families_for(catalog, listing)
      if families.size == 1 { families.key_at(0) } else { none }
    }
    :wrong_page(_) | :stray_title | :wrong_barcode(_) | :not_made | :unknown_page => none
  }
}

// What each label was taken to mean, wherever a listing's family is known. An unmatched listing
// only adds the labels that the seller has to fill in.
pub fn of_options(catalog: Catalog, market: Market, reconciled: Reconciliation) -> Table {
  var by_topic = Map<(FamilyId, List<Text>), List<Text>>()
  for at, listing in market.listings {
    outcome = reconciled.outcomes[at]
    family_id = known_family(catalog, reconciled.layout, listing, outcome) else continue
    family = catalog.families[family_id]
    meant = reconciled.glossary.translate(catalog, listing, family_id)
    for (option, reading) in [(Option.color, meant.color), (Option.size, meant.size)] {
      if outcome.variant() is none and reading is :means(..) { continue }
      label = listing.options.of(option)
      topic: List<Text> = [option.name, label.key, printed_source(reading, listing.page)]
      _ = by_topic.get_or_insert_by(
        (family_id, topic),
        () => printed_row(family, option, label, reading, listing.page),
      )
    }
  }

  var rows: List<List<Text>> = [printed_headings()]
  for topic in by_topic.keys().sorted() { rows.push(by_topic[topic]) }
  Table { rows }
}
