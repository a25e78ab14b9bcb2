import ./shop { Shop }

// Families 1 to 3 are shirts and 4 is trousers. A barcode is a family's digit and a size's.
// A title may follow it, as in 11=Shirt. Returns the families that each page is for.
fn residents_of(pages: [Str]) -> List<Text> {
  var variants = "", listings = ""
  for family in 1..=4 {
    category = if family == 4 { "Pantolon" } else { "Gömlek" }
    for size in 1..=5 {
      variants += "{family}{size},{family},{category},,{size},{family}{size}\n"
    }
  }

  for page, barcodes in pages {
    for at, word in barcodes.words().list() {
      (barcode, title) = word.cut('=')
      listings += "{page}-{at},{page},{title else ""},,,{barcode}\n"
    }
  }

  example = Shop.titled(variants, listings)
  Layout(example.catalog, example.market).residents.map((_, families) => {
    families.map(family => copy example.catalog.families[family].name.text).sorted().join("+")
  })
}

test "a family may be split" { expect residents_of(["11 12", "13"]) == ["1", "1"] }

test "families with no better page are merged" {
  expect residents_of(["11 12 13 21"]) == ["1+2"]
  expect residents_of(["11 21", "22 23"]) == ["1+2", "2"]
}

test "a family that has a better page has strayed" {
  expect residents_of(["11 12 13 21 22", "23"]) == ["1", "2"]
  expect residents_of(["11 12 21", "31 32 33 22 23"]) == ["1", "2+3"]
}

test "trousers have strayed on a page of shirts" { expect residents_of(["11 12 41"]) == ["1"] }

test "repeating a listing doesn't win a page" {
  expect residents_of(["11 12 21 21 21", "22"]) == ["1", "2"]
}

test "a page with no known barcode is for nobody" { expect residents_of(["99 -"]) == [""] }

test "a title that names no family counts for its barcode's, once for each listing" {
  expect residents_of(["11=Shirt 12=Shirt 41=4"]) == ["1"]
  expect residents_of(["11=Shirt 11=Shirt 41=4"]) == ["1"]
  expect residents_of(["11=Shirt -=1 41=4"]) == ["1"]
  expect residents_of(["11=Shirt 41=4"]) == ["1+4"]
}

test "an empty title, or one with no known barcode, counts for nothing" {
  expect residents_of([each("11 12 41=4", "11 -=Shirt 99=Shirt 41=4")]) == ["4"]
}

test "where no title names a family, the most variants lead" {
  expect residents_of(["11=Shirt 11=Shirt 11=Shirt 41 42=Trousers"]) == ["4"]
}
