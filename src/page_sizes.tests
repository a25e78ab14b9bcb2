// Pages whose sizes differ from their family's, and the given sizes that can vouch for them.
import server/scenarios { CommandResult }
import ./drawn { Drawn }
import ./main { run_on, run_on_files }
import ./shop { market_headings, seller_headings, translation_headings }

test "a page's own sizes stay unread while its barcode's size isn't given" with scenarios {
  variants = """
    MAV-S,Oxford,Gömlek,Mavi,S,1
    MAV-M,Oxford,Gömlek,Mavi,M,2
    MAV-L,Oxford,Gömlek,Mavi,L,3
    BEJ-S,Oxford,Gömlek,Bej,S,4
    BEJ-M,Oxford,Gömlek,Bej,M,
    BEJ-L,Oxford,Gömlek,Bej,L,
    """

  listings = """
    A,P1,Blue,S,1
    B,P1,Blue,M,2
    C,P1,Blue,L,3
    D,P2,Beige,36,4
    E,P2,Beige,38,
    F,P2,Beige,L,
    """

  expect run_on_files(
    "check",
    seller_headings + variants,
    market_headings + listings,
    "{translation_headings}Oxford,Gömlek,size,38,M",
  )
    == CommandResult {
      exit_code: 1,
      stdout: """
        Options that the barcodes don't settle (1): may send the wrong item
          Beige / 36 sends Oxford (Gömlek) in Bej / S, but other barcodes leave 36 in doubt.
            page P2; listing D; SKU BEJ-S

        Split families (1)
          Oxford (Gömlek) is spread over 2 pages.
            pages P1, P2

        Missing combinations (2)
          Oxford (Gömlek) in Bej / M has no listing. It would be Beige / 38. It may be one of the page's unmatched listings.
            page P2; SKU BEJ-M
          Oxford (Gömlek) in Bej / L has no listing. It would be Beige / L. It may be one of the page's unmatched listings.
            page P2; SKU BEJ-L

        Unmatched listings (2)
          Beige / 38 can't be translated, since the page's sizes don't follow the family's.
            page P2; listing E
          Beige / L can't be translated, since the page's sizes don't follow the family's.
            page P2; listing F

        Matched 4 of 6 listings, and found 6 problems.

        """,
    }
}

test "a barcode that agrees with a given size doesn't keep given sizes from being read"
    with scenarios {
  variants = """
    M1,Oxford,Gömlek,Mavi,S,1
    M2,Oxford,Gömlek,Mavi,M,2
    M3,Oxford,Gömlek,Mavi,L,4
    B1,Oxford,Gömlek,Bej,S,3
    B2,Oxford,Gömlek,Bej,M,
    B3,Oxford,Gömlek,Bej,L,
    """

  listings = """
    A,P1,Oxford,Blue,S,1
    B,P1,Oxford,Blue,M,2
    C,P1,Oxford,Blue,L,4
    D,P2,Oxford,Beige,36,3
    E,P2,Oxford,Beige,38,
    F,P2,Oxford,Beige,L,
    """

  given = """
    family,category,option,marketplace,seller
    Oxford,Gömlek,size,36,S
    Oxford,Gömlek,size,38,M
    """

  expect run_on("matches --csv", variants, listings, given) == CommandResult {
    stdout: """
      \u{feff}listing,page,color,size,sku,result
      A,P1,Blue,S,M1,by_barcode
      B,P1,Blue,M,M2,by_barcode
      C,P1,Blue,L,M3,by_barcode
      D,P2,Beige,36,B1,by_barcode
      E,P2,Beige,38,B2,by_translation
      F,P2,Beige,L,,unmatched

      """,
  }
}

// Here the true answer is known, and no model has a part in it.
test "a faithful marketplace is fully matched once all its sizes are given" (seed: u64) {
  shop = Drawn.resized(seed)
  expect shop.printed().matches.map(row => copy row[4]) == shop.variants.map(own => copy own.sku)
}
