// Saves what `options --csv` prints, and hands it back as a file of translations.
import random
import server/scenarios { CommandResult, run_command, write_file }
import ./drawn { Drawn }
import ./main { run_on, with_tool, write_titled }

const unsettled_variants = """
  OX-MAV-M,Oxford,Gömlek,Mavi,M,101
  OX-SIY-M,Oxford,Gömlek,Siyah,M,
  OX-SIY-L,Oxford,Gömlek,Siyah,L,
  CH-HAK-32,Chino,Pantolon,Haki,32,
  """

const unsettled_listings = """
  L1,P1,Oxford,Blue,38,101
  L2,P1,Oxford,Black,38,
  L3,P1,Oxford,Black,40,
  L4,P2,Chino,Khaki,32,
  L5,P3,,Green,38,
  """

test "options lists the labels that the seller has to fill in" with scenarios {
  expect run_on("options --csv", unsettled_variants, unsettled_listings) == CommandResult {
    stdout: """
      \u{feff}family,category,option,marketplace,seller,source
      Oxford,Gömlek,color,Black,,unsettled
      Oxford,Gömlek,color,Blue,Mavi,family
      Oxford,Gömlek,size,38,M,family
      Oxford,Gömlek,size,40,,unsettled
      Chino,Pantolon,color,Khaki,,unsettled

      """,
  }
}

test "what options printed can be filled in and handed back" with scenarios {
  rows = """
    \u{feff}family,category,option,marketplace,seller,source
    Oxford,Gömlek,color,Black,siyah,unsettled
    Oxford,Gömlek,color,Blue,Mavi,family
    Oxford,Gömlek,size,38,M,family
    Oxford,Gömlek,size,40,L,unsettled
    Chino,Pantolon,color,Khaki,,unsettled
    """

  expect run_on("options --csv", unsettled_variants, unsettled_listings, rows) == CommandResult {
    stdout: """
      \u{feff}family,category,option,marketplace,seller,source
      Oxford,Gömlek,color,Black,Siyah,given
      Oxford,Gömlek,color,Blue,Mavi,family
      Oxford,Gömlek,size,38,M,family
      Oxford,Gömlek,size,40,L,given
      Chino,Pantolon,color,Khaki,,unsettled

      """,
  }
}

test "a color that options printed for one page isn't handed back for the others" with scenarios {
  variants = """
    M1,Oxford,Gömlek,Mavi,S,1
    M2,Oxford,Gömlek,Mavi,M,2
    L1,Oxford,Gömlek,Lacivert,S,3
    L2,Oxford,Gömlek,Lacivert,M,
    T1,Oxford,Gömlek,Turkuaz,S,5
    """

  listings = """
    A,P1,Oxford,Blue,S,1
    B,P1,Oxford,Blue,M,2
    C,P2,Oxford,Blue,S,3
    D,P2,Oxford,Blue,M,
    E,P3,Oxford,Blue,S,5
    """

  saved = """
    \u{feff}family,category,option,marketplace,seller,source
    Oxford,Gömlek,color,Blue,Mavi,page P1
    Oxford,Gömlek,color,Blue,,unsettled
    Oxford,Gömlek,size,M,M,family
    Oxford,Gömlek,size,S,S,family
    """

  expect run_on("matches --csv", variants, listings, saved) == CommandResult {
    stdout: """
      \u{feff}listing,page,color,size,sku,result
      A,P1,Blue,S,M1,by_barcode
      B,P1,Blue,M,M2,by_barcode
      C,P2,Blue,S,L1,by_barcode
      D,P2,Blue,M,,unmatched
      E,P3,Blue,S,T1,by_barcode

      """,
  }
}

test "handing back what options printed doesn't silence swapped sizes" with scenarios {
  variants = """
    OX-S,Oxford,Gömlek,Mavi,S,1
    OX-M,Oxford,Gömlek,Mavi,M,2
    """

  listings = """
    A,P1,Oxford,Blue,M,1
    B,P1,Oxford,Blue,S,2
    """

  saved = """
    \u{feff}family,category,option,marketplace,seller,source
    Oxford,Gömlek,color,Blue,Mavi,family
    Oxford,Gömlek,size,M,S,family
    Oxford,Gömlek,size,S,M,family
    """

  expect run_on("check", variants, listings, saved) == CommandResult {
    exit_code: 1,
    stdout: """
      Options that mean something else nearby (2)
        M is S in Oxford (Gömlek), but is usually M.
          page P1; listing A; SKU OX-S
        S is M in Oxford (Gömlek), but is usually S.
          page P1; listing B; SKU OX-M

      Matched 2 of 2 listings, and found 2 problems.

      """,
  }
}

test "a printed row is the seller's once it's edited, and otherwise sets no correction aside"
    with scenarios {
  variants = """
    M1,Oxford,Gömlek,Mavi,S,1
    M2,Oxford,Gömlek,Mavi,M,2
    S1,Oxford,Gömlek,Siyah,S,3
    S2,Oxford,Gömlek,Siyah,M,4
    """

  listings = """
    A,P1,Oxford,Black,S,1
    B,P1,Oxford,Black,M,2
    C,P1,Oxford,Blue,S,3
    D,P1,Oxford,Blue,M,4
    """

  saved = """
    \u{feff}family,category,option,marketplace,seller,source
    Oxford,Gömlek,color,Black,Siyah,family
    Oxford,Gömlek,color,Blue,Siyah,family
    Oxford,Gömlek,size,M,M,family
    Oxford,Gömlek,size,S,S,
    ,Gömlek,color,Blue,Mavi,
    """

  expect run_on("options --csv", variants, listings, saved) == CommandResult {
    stdout: """
      \u{feff}family,category,option,marketplace,seller,source
      Oxford,Gömlek,color,Black,Siyah,given
      Oxford,Gömlek,color,Blue,Mavi,given
      Oxford,Gömlek,size,M,M,family
      Oxford,Gömlek,size,S,S,given

      """,
  }
}

test "handing back what options printed changes no answer" (seed: u64) with scenarios {
  var rng = random.new(seed)
  shop = each(Drawn(seed), Drawn(seed).crowded(), Drawn.lengthened(seed)).respelled(edit rng)
  inputs = if shop.long_titles { "seller market --long-titles" } else { "seller market" }
  with_tool(() => {
    write_titled(shop.variant_lines(), shop.listing_lines())
    write_file("saved", run_command("options {inputs} --csv").stdout)
    for command in ["check", "matches", "options"] {
      expect run_command("{command} {inputs} --translations saved")
        == run_command("{command} {inputs}")
    }
  })
}
