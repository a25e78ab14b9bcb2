// The problems that a check has found, and how they're printed.
import printf
import ./tables { Table }

// In the order of the report, which begins with what can send a shopper the wrong item.
pub table Kind    | heading: Str                              | risks_wrong_item: Bool {
  wrong_page      | "Variants on the wrong page"              | true
  wrong_option    | "Options that name another variant"       | true
  clash           | "Different variants as one combination"   | true
  wrong_barcode   | "Barcodes that don't fit their options"   | true
  not_made        | "Combinations that the seller lacks"      | true
  doubtful_option | "Options that the barcodes don't settle"  | true
  split           | "Split families"                          | false
  merged          | "Merged families"                         | false
  missing         | "Missing combinations"                    | false
  duplicate       | "Duplicate offers"                        | false
  shared_barcode  | "Barcodes that the seller repeats"        | false
  unusual_option  | "Options that mean something else nearby" | false
  unmatched       | "Unmatched listings"                      | false
  unknown_page    | "Unknown pages"                           | false
}

pub data Finding {
  detail: Text,
  pages: Set<Text> = Set(),
  listings: Set<Text> = Set(),
  skus: Set<Text> = Set(),
}

pub type Findings { by_topic: Map<(Kind, List<Text>), Finding> }

pub fn Findings.new() -> Findings { Findings { by_topic: Map() } }

// Returns the finding of this kind on this topic, so that one cause is reported once, however many
// listings show it. The first detail is kept.
pub fn Findings.about(edit self, kind: Kind, take topic: List<Text>, detail: Str) -> edit Finding {
  @by_topic.get_or_insert((kind, topic), Finding { detail })
}

pub fn Findings.size(self) -> Int { @by_topic.size }

pub fn Findings.of_kind(self, kind: Kind) -> List<Finding> {
  @by_topic.filter_map((key, finding) => if key.0 == kind { finding } else { none })
}

pub fn Findings.table(self) -> Table {
  var rows: List<List<Text>> = [["kind", "wrong_item_risk", "pages", "listings", "skus", "detail"]]
  for kind in Kind.all {
    risk = if kind.risks_wrong_item { "yes" } else { "no" }
    for found in @of_kind(kind) {
      rows.push([
        kind.name,
        risk,
        joined(found.pages),
        joined(found.listings),
        joined(found.skus),
        found.detail,
      ])
    }
  }

  Table { rows }
}

pub fn Findings.text(self) -> Text {
  var text = ""
  for kind in Kind.all {
    found = @of_kind(kind)
    if found.is_empty() { continue }
    warning = if kind.risks_wrong_item { ": may send the wrong item" } else { "" }
    text += "{kind.heading} ({found.size}){warning}\n"
    for finding in found {
      for line in ["  {finding.detail}", "    {finding.references()}"] {
        text += "{printf.replace_control_chars(line)}\n"
      }
    }

    text += "\n"
  }

  text
}

fn Finding.references(self) -> Text {
  [labeled("page", @pages), labeled("listing", @listings), labeled("SKU", @skus)]
    .filter_map(part => part)
    .join("; ")
}

fn labeled(noun: Str, codes: Set<Text>) -> Text? {
  match codes.size {
    0 => none
    1 => "{noun} {joined(codes)}"
    else => "{noun}s {joined(codes)}"
  }
}

fn joined(codes: Set<Text>) -> Text { codes.keys().join(", ") }
