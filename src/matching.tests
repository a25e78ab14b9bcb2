import ./shop { Shop }
import ./tables

// Each listing's SKU, if it's matched, and its result.
fn results(variants: Str, listings: Str) -> List<Text> {
  example = Shop(variants, listings)
  outcomes = reconcile(example.catalog, example.market).outcomes
  rows = tables.of_matches(example.catalog, example.market, outcomes).rows
  rows[1..].map(row => copy "{row[4]} {row[5]}".trim())
}

const two_blues = """
  MS,Oxford,Gömlek,Mavi,S,1
  LS,Oxford,Gömlek,Lacivert,S,2
  """

test "a barcode matches a listing to its variant" {
  expect results(two_blues, "a,P,Navy,36,2\nb,P,Blue,36,01\nc,P,Pink,50,")
    == ["LS by_barcode", "MS by_barcode", "unmatched"]
}

test "two variants offered as one combination are both left unmatched" {
  expect results(two_blues, "a,P,Blue,36,1\nb,P,BLUE,36,2\nc,P,blue,36,1")
    == ["clash", "clash", "clash"]
}

test "the same options on another page are another combination" {
  expect results(two_blues, "a,P,Blue,36,1\nb,Q,Blue,36,2") == ["MS by_barcode", "LS by_barcode"]
}

test "a variant on another product's page isn't matched, and doesn't clash" {
  variants = "{two_blues}\nCS,Chino,Pantolon,Mavi,S,3"
  expect results(variants, "a,P,Blue,36,1\nb,P,Navy,36,2\nc,P,Blue,36,3\nd,Q,Blue,36,")
    == ["MS by_barcode", "LS by_barcode", "wrong_page", "unknown_page"]
}
