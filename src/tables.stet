// Lays out the results as tables, for a terminal or a spreadsheet.
import csv
import unicode
import ./catalog { Catalog }
import ./market { Market }
import ./outcomes { Outcome }

// The first row has the headings.
pub data Table { rows: List<List<Text>> }

pub fn Table.aligned(self) -> Text { unicode.format_table(@rows, []) }

// The cells come from other people's exports, so a spreadsheet mustn't run one as a formula.
pub fn Table.csv(self) -> Text {
  var writer = csv.Writer.for_people(',', line_ending: :lf)
  for row in @rows { writer.write_row(row) }
  writer.take_text()
}

pub fn of_matches(catalog: Catalog, market: Market, outcomes: [Outcome]) -> Table {
  var rows: List<List<Text>> = [["listing", "page", "color", "size", "sku", "result"]]
  for at, listing in market.listings {
    sku = if outcomes[at].matched_variant() is some(id) { catalog.variants[id].sku[..] } else { "" }
    shown = listing.options
    rows.push([
      listing.code,
      listing.page,
      shown.color.text,
      shown.size.text,
      sku,
      result_of(outcomes[at]),
    ])
  }

  Table { rows }
}

fn result_of(outcome: Outcome) -> Text {
  match outcome {
    :matched(_) => "by_barcode"
    :clash(_) => "clash"
    :wrong_page(_) => "wrong_page"
    :unknown_options => "unmatched"
    :unknown_page => "unknown_page"
  }
}
