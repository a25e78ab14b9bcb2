import server/scenarios { CommandResult }
import ./main { run_on }
import ./shop { Shop, chinos, ketens, oxfords }

// Families 1 to 3 are shirts and 4 is trousers. A barcode is a family's digit and a size's.
// A title may follow it, as in 11=Shirt. Returns the families that each page is for.
fn residents_of(pages: [Str]) -> List<Text> {
  var variants = "", listings = ""
  for family in 1..=4 {
    category = if family == 4 { "Pantolon" } else { "Gömlek" }
    for size in 1..=5 {
      variants += "{family}{size},{family},{category},,{size},{family}{size}\n"
    }
  }

  for page, barcodes in pages {
    for at, word in barcodes.words().list() {
      (barcode, title) = word.cut('=')
      listings += "{page}-{at},{page},{title else ""},,,{barcode}\n"
    }
  }

  example = Shop.titled(variants, listings)
  Layout(example.catalog, example.market).residents.map((_, families) => {
    families.map(family => copy example.catalog.families[family].name.text).sorted().join("+")
  })
}

test "a family may be split" { expect residents_of(["11 12", "13"]) == ["1", "1"] }

test "families with no better page are merged" {
  expect residents_of(["11 12 13 21"]) == ["1+2"]
  expect residents_of(["11 21", "22 23"]) == ["1+2", "2"]
}

test "a family that has a better page has strayed" {
  expect residents_of(["11 12 13 21 22", "23"]) == ["1", "2"]
  expect residents_of(["11 12 21", "31 32 33 22 23"]) == ["1", "2+3"]
}

test "trousers have strayed on a page of shirts" { expect residents_of(["11 12 41"]) == ["1"] }

test "repeating a listing doesn't win a page" {
  expect residents_of(["11 12 21 21 21", "22"]) == ["1", "2"]
}

test "a page with no known barcode is for nobody" { expect residents_of(["99 -"]) == [""] }

test "a title that names no family counts for its barcode's, once for each listing" {
  expect residents_of(["11=Shirt 12=Shirt 41=4"]) == ["1"]
  expect residents_of(["11=Shirt 11=Shirt 41=4"]) == ["1"]
  expect residents_of(["11=Shirt -=1 41=4"]) == ["1"]
  expect residents_of(["11=Shirt 41=4"]) == ["1+4"]
}

test "an empty title, or one with no known barcode, counts for nothing" {
  expect residents_of([each("11 12 41=4", "11 -=Shirt 99=Shirt 41=4")]) == ["4"]
}

test "where no title names a family, the most variants lead" {
  expect residents_of(["11=Shirt 11=Shirt 11=Shirt 41 42=Trousers"]) == ["4"]
}

test "a title outranks the page's barcodes" with scenarios {
  listings = """
    L1,P1,Oxford,Blue,S,101
    L2,P2,Chino,Khaki,30,201
    L3,P2,Chino,Blue,M,102
    L4,P2,Chino,Blue,L,103
    """

  expect run_on("check", oxfords + "CH-30,Chino,Pantolon,Haki,30,201\n", listings)
    == CommandResult {
      exit_code: 1,
      stdout: """
        Variants on the wrong page (2): may send the wrong item
          Blue / M sends Oxford (Gömlek) in Mavi / M, on a page for Chino (Pantolon). It belongs on P1.
            page P2; listing L3; SKU OX-M
          Blue / L sends Oxford (Gömlek) in Mavi / L, on a page for Chino (Pantolon). It belongs on P1.
            page P2; listing L4; SKU OX-L

        Matched 2 of 4 listings, and found 2 problems.

        """,
    }
}

test "a stray listing that keeps its own title is on the wrong page" with scenarios {
  listings = """
    L1,P1,Oxford,Blue,S,101
    L2,P1,Oxford,Blue,M,102
    L3,P2,Oxford,Blue,L,103
    L4,P2,Chino,Khaki,30,201
    L5,P2,Chino,Khaki,32,202
    """

  expect run_on("check", oxfords + chinos, listings) == CommandResult {
    exit_code: 1,
    stdout: """
      Variants on the wrong page (1): may send the wrong item
        Blue / L sends Oxford (Gömlek) in Mavi / L, on a page for Chino (Pantolon). It belongs on P1.
          page P2; listing L3; SKU OX-L

      Matched 4 of 5 listings, and found 1 problem.

      """,
  }
}

test "a titled stray is on the wrong page in its own category too" with scenarios {
  listings = """
    L1,P1,Oxford,Blue,S,101
    L2,P1,Oxford,Blue,M,102
    L3,P2,OXFORD,Navy,L,103
    L4,P2,Keten,Blue,S,301
    L5,P2,Keten,Blue,M,302
    L6,P2,Keten,Blue,L,303
    L7,P2,Keten,Blue,XL,
    """

  expect run_on("check", oxfords + ketens, listings) == CommandResult {
    exit_code: 1,
    stdout: """
      Variants on the wrong page (1): may send the wrong item
        Navy / L sends Oxford (Gömlek) in Mavi / L, on a page for Keten (Gömlek). It belongs on P1.
          page P2; listing L3; SKU OX-L

      Matched 6 of 7 listings, and found 1 problem.

      """,
  }
}

test "a titled stray with no barcode isn't matched to the page's own variant" with scenarios {
  listings = """
    L1,P1,Oxford,Blue,S,101
    L2,P1,Oxford,Blue,M,102
    L3,P2,Oxford,Blue,L,
    L4,P2,Keten,Blue,S,301
    L5,P2,Keten,Blue,M,302
    L6,P2,Keten,Blue,XL,
    """

  expect run_on("matches --csv", oxfords + ketens, listings) == CommandResult {
    stdout: """
      \u{feff}listing,page,color,size,sku,result
      L1,P1,Blue,S,OX-S,by_barcode
      L2,P1,Blue,M,OX-M,by_barcode
      L3,P2,Blue,L,,wrong_page
      L4,P2,Blue,S,KT-S,by_barcode
      L5,P2,Blue,M,KT-M,by_barcode
      L6,P2,Blue,XL,KT-XL,by_options

      """,
  }
}

test "one stray with an exact title doesn't take over a page of longer titles" with scenarios {
  variants = """
    OX-S,Oxford,Gömlek,Mavi,S,101
    OX-M,Oxford,Gömlek,Mavi,M,102
    OX-L,Oxford,Gömlek,Mavi,L,103
    CH-30,Chino,Pantolon,Bej,30,201
    CH-32,Chino,Pantolon,Bej,32,202
    """

  listings = """
    L1,P1,Oxford Erkek Gömlek,Blue,36,101
    L2,P1,Oxford Erkek Gömlek,Blue,38,102
    L3,P1,Oxford Erkek Gömlek,Blue,40,103
    L4,P1,Chino,Beige,32,202
    L5,P2,Chino,Beige,30,201
    """

  expect run_on("check", variants, listings) == CommandResult {
    exit_code: 1,
    stdout: """
      Variants on the wrong page (1): may send the wrong item
        Beige / 32 sends Chino (Pantolon) in Bej / 32, on a page for Oxford (Gömlek). It belongs on P2.
          page P1; listing L4; SKU CH-32

      Matched 4 of 5 listings, and found 1 problem.

      """,
  }
}

test "a family that's outnumbered in the titles is merged, even with no barcodes" with scenarios {
  listings = """
    L1,P1,Oxford,Blue,S,101
    L2,P1,Oxford,Blue,M,102
    L3,P1,Oxford,Blue,L,103
    L4,P1,Keten,Bej,S,
    L5,P1,Keten,Bej,M,
    """

  expect run_on("check", oxfords + "KT-S,Keten,Gömlek,Bej,S,\nKT-M,Keten,Gömlek,Bej,M,\n", listings)
    == CommandResult {
      exit_code: 1,
      stdout: """
        Merged families (1)
          One page holds Oxford (Gömlek), Keten (Gömlek).
            page P1

        Matched 5 of 5 listings, and found 1 problem.

        """,
    }
}

test "families that are named equally often lead together" with scenarios {
  listings = """
    L1,P1,Oxford,Blue,S,101
    L2,P1,Oxford,Blue,M,102
    L3,P1,Chino,Khaki,30,201
    L4,P1,Chino,Khaki,32,202
    """

  expect run_on(
    "check",
    "OX-S,Oxford,Gömlek,Mavi,S,101\nOX-M,Oxford,Gömlek,Mavi,M,102\n" + chinos,
    listings,
  )
    == CommandResult {
      exit_code: 1,
      stdout: """
        Merged families (1)
          One page holds Oxford (Gömlek), Chino (Pantolon).
            page P1

        Matched 4 of 4 listings, and found 1 problem.

        """,
    }
}
