import ./shop { Shop }

// Families 1 to 3 are shirts and 4 is trousers. A barcode is a family's digit and a size's.
// Returns the families that each page is for.
fn residents_of(pages: [Str]) -> List<Text> {
  var variants = "", listings = ""
  for family in 1..=4 {
    category = if family == 4 { "Pantolon" } else { "Gömlek" }
    for size in 1..=5 {
      variants += "{family}{size},{family},{category},,{size},{family}{size}\n"
    }
  }

  for page, barcodes in pages {
    for at, barcode in barcodes.words().list() { listings += "{page}-{at},{page},,,{barcode}\n" }
  }

  example = Shop(variants, listings)
  Layout(example.catalog, example.market).residents.map((_, families) => {
    families.map(family => copy example.catalog.families[family].name.text).sorted().join("+")
  })
}

test "a family may be split" { expect residents_of(["11 12", "13"]) == ["1", "1"] }

test "families with no better page are merged" {
  expect residents_of(["11 12 13 21"]) == ["1+2"]
  expect residents_of(["11 21", "22 23"]) == ["1+2", "2"]
}

test "a family that has a better page has strayed" {
  expect residents_of(["11 12 13 21 22", "23"]) == ["1", "2"]
  expect residents_of(["11 12 21", "31 32 33 22 23"]) == ["1", "2+3"]
}

test "trousers have strayed on a page of shirts" { expect residents_of(["11 12 41"]) == ["1"] }

test "repeating a listing doesn't win a page" {
  expect residents_of(["11 12 21 21 21", "22"]) == ["1", "2"]
}

test "a page with no known barcode is for nobody" { expect residents_of(["99 -"]) == [""] }
