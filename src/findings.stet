// The problems that a check has found, and how they're printed.
import printf
import ./tables { Table }

// In the order of the report, which begins with what can send a shopper the wrong item.
pub table Kind       | heading: Str                              | risks_wrong_item: Bool {
  wrong_page         | "Variants on the wrong page"              | true
  wrong_option       | "Options that name another variant"       | true
  clash              | "Different variants as one combination"   | true
  wrong_barcode      | "Barcodes that don't fit their options"   | true
  not_made           | "Combinations that the seller lacks"      | true
  doubtful_option    | "Options that the barcodes don't settle"  | true
  wrong_title        | "Titles that name another product"        | true
  split              | "Split families"                          | false
  merged             | "Merged families"                         | false
  missing            | "Missing combinations"                    | false
  duplicate          | "Duplicate offers"                        | false
  shared_barcode     | "Barcodes that the seller repeats"        | false
  unusual_option     | "Options that mean something else nearby" | false
  unmatched          | "Unmatched listings"                      | false
  unknown_page       | "Unknown pages"                           | false
  unused_translation | "Translations that fit no variant"        | false
}

pub data Finding {
  detail: Text,
  pages: Set<Text> = Set(),
  listings: Set<Text> = Set(),
  skus: Set<Text> = Set(),
}

pub type Findings { by_topic: Map<(Kind, List<Text>), Finding> }

// What a finding can point a reader to.
pub type Reference = page(Text) | listing(Text) | sku(Text)

pub spec fn Finding.names(self, reference: Reference) -> Bool {
  match reference {
    :page(code) => @pages.has(code)
    :listing(code) => @listings.has(code)
    :sku(code) => @skus.has(code)
  }
}

pub spec fn Findings.names(self, kind: Kind, reference: Reference) -> Bool {
  opaque
  any key, finding in @by_topic { key.0 == kind and finding.names(reference) }
}

// Whether this names all that the earlier one did, and more only under these kinds.
pub spec fn Findings.extends(self, earlier: Findings, kinds: [Kind]) -> Bool {
  every kind: Kind, reference: Reference {
    if earlier.names(kind, reference) {
      @names(kind, reference)
    } else {
      kinds.has(kind) or not @names(kind, reference)
    }
  }
}

pub fn Findings.new() -> Findings {
  claim every kind: Kind, reference: Reference { not result.names(kind, reference) }

  Findings { by_topic: Map() }
}

// Findings of one kind on one topic are joined, so that one cause is reported once, however many
// listings show it. The first detail is kept.
pub fn Findings.add(edit self, kind: Kind, take topic: List<Text>, take finding: Finding) {
  claim every other: Kind, reference: Reference {
    @names(other, reference)
      == ((old self).names(other, reference) or other == kind and (old finding).names(reference))
  }

  key = (kind, topic)
  if edit @by_topic.get(key) is some(known) {
    known.pages.add_all(finding.pages)
    known.listings.add_all(finding.listings)
    known.skus.add_all(finding.skus)
  } else {
    @by_topic[key] = finding
  }
}

pub fn Findings.size(self) -> Int {
  claim every kind: Kind, reference: Reference {
    if @names(kind, reference) { result > 0 }
  }

  @by_topic.size
}

pub fn Findings.of_kind(self, kind: Kind) -> List<Finding> {
  @by_topic.filter_map((key, finding) => if key.0 == kind { finding } else { none })
}

pub fn Findings.table(self) -> Table {
  var rows: List<List<Text>> = [["kind", "wrong_item_risk", "pages", "listings", "skus", "detail"]]
  for kind in Kind.all {
    risk = if kind.risks_wrong_item { "yes" } else { "no" }
    for found in @of_kind(kind) {
      rows.push([
        kind.name,
        risk,
        joined(found.pages),
        joined(found.listings),
        joined(found.skus),
        found.detail,
      ])
    }
  }

  Table { rows }
}

pub fn Findings.text(self) -> Text {
  var text = ""
  for kind in Kind.all {
    found = @of_kind(kind)
    if found.is_empty() { continue }
    warning = if kind.risks_wrong_item { ": may send the wrong item" } else { "" }
    text += "{kind.heading} ({found.size}){warning}\n"
    for finding in found {
      text += "  {printf.replace_control_chars(finding.detail)}\n"
      references = finding.references()
      if not references.is_empty() { text += "    {printf.replace_control_chars(references)}\n" }
    }

    text += "\n"
  }

  text
}

fn Finding.references(self) -> Text {
  [labeled("page", @pages), labeled("listing", @listings), labeled("SKU", @skus)]
    .filter_map(part => part)
    .join("; ")
}

fn labeled(noun: Str, codes: Set<Text>) -> Text? {
  match codes.size {
    0 => none
    1 => "{noun} {joined(codes)}"
    else => "{noun}s {joined(codes)}"
  }
}

fn joined(codes: Set<Text>) -> Text { codes.keys().join(", ") }
