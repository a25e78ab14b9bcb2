// These tests run the real main on a simulated machine.
import csv
import random
import server/scenarios { CommandResult, run_command, write_file }
import ./drawn { Drawn, all_ways }
import ./shop { market_headings, seller_headings, titled_headings, translation_headings }

const seller = seller_headings + "KS,Oxford,Gömlek,Kırmızı,S,1\nKM,Oxford,Gömlek,Kırmızı,M,2\n"
const marketplace = market_headings + "L1,P1,Red,36,1\nL2,P1,Red,38,2\n"

fn with_tool(scene: fn()) {
  scenarios.run(main, autostart: false, files: [("seller", seller), ("market", marketplace)], scene)
}

fn write_titled(variants: Str, listings: Str) {
  write_file("seller", seller_headings + variants)
  write_file("market", titled_headings + listings)
}

// Runs a command, such as "check --csv", on these files.
pub fn run_on_files(
  command: Str,
  seller_file: Str,
  market_file: Str,
  translations: Str? = none,
) -> CommandResult {
  var ran = CommandResult {}
  with_tool(() => {
    write_file("seller", seller_file)
    write_file("market", market_file)
    if translations is some(file) { write_file("given", file) }
    option = if translations is none { "" } else { " --translations given" }
    ran = run_command("{command} seller market{option}")
  })

  ran
}

// The same, on the rows of both exports. The listings have titles.
pub fn run_on(
  command: Str,
  variants: Str,
  listings: Str,
  translations: Str? = none,
) -> CommandResult {
  run_on_files(command, seller_headings + variants, titled_headings + listings, translations)
}

test "matches prints a table" with scenarios {
  with_tool(() => {
    expect run_command("matches seller market") == CommandResult {
      stdout: """
        listing  page  color  size  sku  result
        L1       P1    Red    36    KS   by_barcode
        L2       P1    Red    38    KM   by_barcode

        """,
    }
  })
}

test "options shows each label once" with scenarios {
  with_tool(() => {
    write_file("market", "{marketplace}L3,P1,KIRMIZI,38,\n")
    expect run_command("options seller market") == CommandResult {
      stdout: """
        family  category  option  marketplace  seller   source
        Oxford  Gömlek    color   KIRMIZI      Kırmızı  spelling
        Oxford  Gömlek    color   Red          Kırmızı  family
        Oxford  Gömlek    size    36           S        family
        Oxford  Gömlek    size    38           M        family

        """,
    }
  })
}

test "check ends with 1 if it finds a problem" with scenarios {
  with_tool(() => {
    expect run_command("check seller market")
      == CommandResult { stdout: "Matched 2 of 2 listings, and found 0 problems.\n" }

    write_file("market", "{marketplace}L3,P1,Red,36,9\u{1b}\n")
    expect run_command("check seller market") == CommandResult {
      exit_code: 1,
      stdout: """
        Barcodes that don't fit their options (1): may send the wrong item
          Red / 36 means Oxford (Gömlek) in Kırmızı / S, whose barcode isn't 9\u{fffd}.
            page P1; listing L3; SKU KS

        Matched 2 of 3 listings, and found 1 problem.

        """,
    }

    as_csv = run_command("check seller market --csv")
    expect as_csv.exit_code == 1
    expect as_csv.stdout
      == "\u{feff}kind,wrong_item_risk,pages,listings,skus,detail\n"
        + `"wrong_barcode","yes","P1","L3","KS",`
        + "\"Red / 36 means Oxford (Gömlek) in Kırmızı / S, whose barcode isn't 9\u{1b}.\"\n"
  })
}

test "an export can't run a formula or steer the terminal" with scenarios {
  with_tool(() => {
    write_file("market", "listing,page,Shade,Fit,barcode\n=A1(),P1,Red\u{1b}[2J,36,1\n")
    command = "matches seller market --color-column Shade --size-column Fit"
    expect run_command("{command} --csv").stdout.contains("'=A1()")
    expect run_command(command).stdout.contains("Red\u{fffd}[2J")
  })
}

test "an export that can't be read ends with 2" with scenarios {
  with_tool(() => {
    expect run_command("matches seller gone")
      == CommandResult { exit_code: 2, stderr: "variants: gone: no such file or folder\n" }
    expect run_command("matches market seller") == CommandResult {
      exit_code: 2,
      stderr: "variants: market:1: no column is named sku or stok kodu\n",
    }

    expect run_command("matches seller").exit_code == 2
  })
}

test "one column can't be both the color and the size" with scenarios {
  with_tool(() => {
    expect run_command("check seller market --color-column size") == CommandResult {
      exit_code: 2,
      stderr: "variants: market:1: the column \"size\" can't be both the color and the size\n",
    }
  })
}

test "a damaged export is read or refused, and never crashes the tool" (
  position: u16,
  byte: u8?,
  damages_seller: Bool,
) with scenarios {
  var damaged = copy (if damages_seller { seller } else { marketplace }).bytes
  at = Int(position) % damaged.size
  if byte is some(new) { damaged[at] = new } else { damaged.truncate(at) }
  with_tool(() => {
    write_file(if damages_seller { "seller" } else { "market" }, damaged)
    ran = run_command("check seller market")
    if ran.exit_code == 2 {
      expect ran.stdout == "" and ran.stderr.starts_with("variants: ")
    } else {
      expect ran.exit_code <= 1 and ran.stdout.contains("Matched ") and ran.stderr == ""
    }
  })
}

const oxfords = """
  OX-S,Oxford,Gömlek,Mavi,S,101
  OX-M,Oxford,Gömlek,Mavi,M,102
  OX-L,Oxford,Gömlek,Mavi,L,103

  """

const ketens = """
  KT-S,Keten,Gömlek,Mavi,S,301
  KT-M,Keten,Gömlek,Mavi,M,302
  KT-L,Keten,Gömlek,Mavi,L,303
  KT-XL,Keten,Gömlek,Mavi,XL,

  """

const chinos = "CH-30,Chino,Pantolon,Haki,30,201\nCH-32,Chino,Pantolon,Haki,32,202\n"

test "a stray listing that keeps its own title is on the wrong page" with scenarios {
  listings = """
    L1,P1,Oxford,Blue,S,101
    L2,P1,Oxford,Blue,M,102
    L3,P2,Oxford,Blue,L,103
    L4,P2,Chino,Khaki,30,201
    L5,P2,Chino,Khaki,32,202
    """

  expect run_on("check", oxfords + chinos, listings) == CommandResult {
    exit_code: 1,
    stdout: """
      Variants on the wrong page (1): may send the wrong item
        Blue / L sends Oxford (Gömlek) in Mavi / L, on a page for Chino (Pantolon). It belongs on P1.
          page P2; listing L3; SKU OX-L

      Matched 4 of 5 listings, and found 1 problem.

      """,
  }
}

test "a titled stray is on the wrong page in its own category too" with scenarios {
  listings = """
    L1,P1,Oxford,Blue,S,101
    L2,P1,Oxford,Blue,M,102
    L3,P2,OXFORD,Navy,L,103
    L4,P2,Keten,Blue,S,301
    L5,P2,Keten,Blue,M,302
    L6,P2,Keten,Blue,L,303
    L7,P2,Keten,Blue,XL,
    """

  expect run_on("check", oxfords + ketens, listings) == CommandResult {
    exit_code: 1,
    stdout: """
      Variants on the wrong page (1): may send the wrong item
        Navy / L sends Oxford (Gömlek) in Mavi / L, on a page for Keten (Gömlek). It belongs on P1.
          page P2; listing L3; SKU OX-L

      Matched 6 of 7 listings, and found 1 problem.

      """,
  }
}

test "a titled stray with no barcode isn't matched to the page's own variant" with scenarios {
  listings = """
    L1,P1,Oxford,Blue,S,101
    L2,P1,Oxford,Blue,M,102
    L3,P2,Oxford,Blue,L,
    L4,P2,Keten,Blue,S,301
    L5,P2,Keten,Blue,M,302
    L6,P2,Keten,Blue,XL,
    """

  expect run_on("matches --csv", oxfords + ketens, listings) == CommandResult {
    stdout: """
      \u{feff}listing,page,color,size,sku,result
      L1,P1,Blue,S,OX-S,by_barcode
      L2,P1,Blue,M,OX-M,by_barcode
      L3,P2,Blue,L,,wrong_page
      L4,P2,Blue,S,KT-S,by_barcode
      L5,P2,Blue,M,KT-M,by_barcode
      L6,P2,Blue,XL,KT-XL,by_options

      """,
  }
}

test "a family that's outnumbered in the titles is merged, even with no barcodes" with scenarios {
  listings = """
    L1,P1,Oxford,Blue,S,101
    L2,P1,Oxford,Blue,M,102
    L3,P1,Oxford,Blue,L,103
    L4,P1,Keten,Bej,S,
    L5,P1,Keten,Bej,M,
    """

  expect run_on("check", oxfords + "KT-S,Keten,Gömlek,Bej,S,\nKT-M,Keten,Gömlek,Bej,M,\n", listings)
    == CommandResult {
      exit_code: 1,
      stdout: """
        Merged families (1)
          One page holds Oxford (Gömlek), Keten (Gömlek).
            page P1

        Matched 5 of 5 listings, and found 1 problem.

        """,
    }
}

test "families that are named equally often lead together" with scenarios {
  listings = """
    L1,P1,Oxford,Blue,S,101
    L2,P1,Oxford,Blue,M,102
    L3,P1,Chino,Khaki,30,201
    L4,P1,Chino,Khaki,32,202
    """

  expect run_on(
    "check",
    "OX-S,Oxford,Gömlek,Mavi,S,101\nOX-M,Oxford,Gömlek,Mavi,M,102\n" + chinos,
    listings,
  )
    == CommandResult {
      exit_code: 1,
      stdout: """
        Merged families (1)
          One page holds Oxford (Gömlek), Chino (Pantolon).
            page P1

        Matched 4 of 4 listings, and found 1 problem.

        """,
    }
}

test "a title outranks the page's barcodes" with scenarios {
  listings = """
    L1,P1,Oxford,Blue,S,101
    L2,P2,Chino,Khaki,30,201
    L3,P2,Chino,Blue,M,102
    L4,P2,Chino,Blue,L,103
    """

  expect run_on("check", oxfords + "CH-30,Chino,Pantolon,Haki,30,201\n", listings)
    == CommandResult {
      exit_code: 1,
      stdout: """
        Variants on the wrong page (2): may send the wrong item
          Blue / M sends Oxford (Gömlek) in Mavi / M, on a page for Chino (Pantolon). It belongs on P1.
            page P2; listing L3; SKU OX-M
          Blue / L sends Oxford (Gömlek) in Mavi / L, on a page for Chino (Pantolon). It belongs on P1.
            page P2; listing L4; SKU OX-L

        Matched 2 of 4 listings, and found 2 problems.

        """,
    }
}

test "on a merged page, a listing isn't matched to a family that its title doesn't name"
    with scenarios {
  variants = """
    OX-S,Oxford,Gömlek,Mavi,S,101
    OX-M,Oxford,Gömlek,Mavi,M,102
    OX-L,Oxford,Gömlek,Mavi,L,
    KT-M,Keten,Gömlek,Bej,M,301
    KT-L,Keten,Gömlek,Bej,L,302
    """

  listings = """
    L1,P1,Oxford,Blue,36,101
    L2,P1,Oxford,Blue,38,102
    L3,P1,Keten,Beige,38,301
    L4,P1,Keten,Beige,40,302
    L5,P1,Keten,Blue,40,
    """

  expect run_on("matches --csv", variants, listings) == CommandResult {
    stdout: """
      \u{feff}listing,page,color,size,sku,result
      L1,P1,Blue,36,OX-S,by_barcode
      L2,P1,Blue,38,OX-M,by_barcode
      L3,P1,Beige,38,KT-M,by_barcode
      L4,P1,Beige,40,KT-L,by_barcode
      L5,P1,Blue,40,,unmatched

      """,
  }
}

test "a title chooses among a merged page's families, and two that look alike still clash"
    with scenarios {
  variants = """
    OX-S,Oxford,Gömlek,Mavi,S,101
    OX-M,Oxford,Gömlek,Mavi,M,
    OX-L,Oxford,Gömlek,Mavi,L,
    OX-XL,Oxford,Gömlek,Mavi,XL,
    KT-XS,Keten,Gömlek,Mavi,XS,301
    KT-M,Keten,Gömlek,Mavi,M,
    KT-L,Keten,Gömlek,Mavi,L,
    KT-XL,Keten,Gömlek,Mavi,XL,
    """

  listings = """
    L1,P1,Oxford,Blue,S,101
    L2,P1,Keten,Blue,XS,301
    L3,P1,KETEN,Blue,M,
    L4,P1,Oxford,Blue,L,
    L5,P1,Keten,Blue,L,
    L6,P1,,Blue,XL,
    """

  expect run_on("matches --csv", variants, listings) == CommandResult {
    stdout: """
      \u{feff}listing,page,color,size,sku,result
      L1,P1,Blue,S,OX-S,by_barcode
      L2,P1,Blue,XS,KT-XS,by_barcode
      L3,P1,Blue,M,KT-M,by_options
      L4,P1,Blue,L,,clash
      L5,P1,Blue,L,,clash
      L6,P1,Blue,XL,,unmatched

      """,
  }
}

test "a title that goes against its barcode is reported as the listing spells it" with scenarios {
  variants = """
    OX-M,Oxford,Gömlek,Mavi,M,101
    CH-30,Chino,Pantolon,Bej,30,201
    CH-32,Chino,Pantolon,Bej,32,202
    CH-34,Chino,Pantolon,Bej,34,203
    CH-36,Chino,Pantolon,Bej,36,204
    """

  listings = """
    L1,P1,Oxford,Blue,38,101
    L2,P2,Chino,Beige,30,201
    L3,P2,Chino,Beige,32,202
    L4,P2,OXFORD,Beige,34,203
    L5,P2,Erkek Pantolon,Beige,36,204
    """

  expect run_on("check", variants, listings) == CommandResult {
    exit_code: 1,
    stdout: """
      Titles that name another product (1): may send the wrong item
        Beige / 34 sends Chino (Pantolon) in Bej / 34, but its title is OXFORD.
          page P2; listing L4; SKU CH-34

      Matched 5 of 5 listings, and found 1 problem.

      """,
  }
}

test "a title that two families share is reported on a third one's listings" with scenarios {
  variants = """
    OX-S,Oxford,Gömlek,Mavi,S,101
    OX-M,Oxford,Gömlek,Mavi,M,102
    KT-S,Keten,Gömlek,Bej,S,301
    KT-M,Keten,Gömlek,Bej,M,302
    AY-42,Oxford,Ayakkabı,Siyah,42,401
    """

  listings = """
    L1,P1,Oxford,Blue,S,101
    L2,P1,Oxford,Blue,M,102
    L3,P1,Oxford,Beige,S,301
    L4,P1,Oxford,Beige,M,302
    L5,P2,Oxford,Black,42,401
    """

  expect run_on("check --csv", variants, listings) == CommandResult {
    exit_code: 1,
    stdout: """
      \u{feff}kind,wrong_item_risk,pages,listings,skus,detail
      wrong_title,yes,P1,L3,KT-S,"Beige / S sends Keten (Gömlek) in Bej / S, but its title is Oxford."
      wrong_title,yes,P1,L4,KT-M,"Beige / M sends Keten (Gömlek) in Bej / M, but its title is Oxford."
      merged,no,P1,,,"One page holds Oxford (Gömlek), Keten (Gömlek)."

      """,
  }
}

test "one stray with an exact title doesn't take over a page of longer titles" with scenarios {
  variants = """
    OX-S,Oxford,Gömlek,Mavi,S,101
    OX-M,Oxford,Gömlek,Mavi,M,102
    OX-L,Oxford,Gömlek,Mavi,L,103
    CH-30,Chino,Pantolon,Bej,30,201
    CH-32,Chino,Pantolon,Bej,32,202
    """

  listings = """
    L1,P1,Oxford Erkek Gömlek,Blue,36,101
    L2,P1,Oxford Erkek Gömlek,Blue,38,102
    L3,P1,Oxford Erkek Gömlek,Blue,40,103
    L4,P1,Chino,Beige,32,202
    L5,P2,Chino,Beige,30,201
    """

  expect run_on("check", variants, listings) == CommandResult {
    exit_code: 1,
    stdout: """
      Variants on the wrong page (1): may send the wrong item
        Beige / 32 sends Chino (Pantolon) in Bej / 32, on a page for Oxford (Gömlek). It belongs on P2.
          page P1; listing L4; SKU CH-32

      Matched 4 of 5 listings, and found 1 problem.

      """,
  }
}

test "a failed lookup is no barcode, in either export" with scenarios {
  variants = """
    OX-M,Oxford,Gömlek,Mavi,M,101
    OX-L,Oxford,Gömlek,Mavi,L,#N/A
    KT-M,Keten,Gömlek,Mavi,M,#YOK
    KT-L,Keten,Gömlek,Mavi,L,#YOK
    """

  listings = """
    L1,P1,Oxford,Mavi,M,101
    L2,P1,Oxford,Mavi,L,#yok
    L3,P2,Keten,Mavi,M,#N/A
    L4,P2,Keten,Mavi,L,#n/a
    """

  expect run_on("check", variants, listings) == CommandResult {
    stdout: """
      Matched 4 of 4 listings, and found 0 problems.

      """,
  }
}

test "a size that's spelled like the family's own isn't borrowed as one that it lacks"
    with scenarios {
  variants = """
    OX-M,Oxford,Gömlek,Mavi,M,101
    OX-L,Oxford,Gömlek,Mavi,L,102
    SL-38,Slim,Gömlek,Mavi,38,
    KT-M,Keten,Gömlek,Mavi,M,
    """

  listings = """
    L1,P1,Oxford,Mavi,38,101
    L2,P1,Oxford,Mavi,40,102
    L3,P2,Slim,Mavi,38,
    L4,P3,Keten,Mavi,38,
    L5,P3,Keten,Mavi,40,
    """

  expect run_on("matches --csv", variants, listings) == CommandResult {
    stdout: """
      \u{feff}listing,page,color,size,sku,result
      L1,P1,Mavi,38,OX-M,by_barcode
      L2,P1,Mavi,40,OX-L,by_barcode
      L3,P2,Mavi,38,,unmatched
      L4,P3,Mavi,38,KT-M,by_category_size
      L5,P3,Mavi,40,,not_made

      """,
  }
}

const unsettled_variants = """
  OX-MAV-M,Oxford,Gömlek,Mavi,M,101
  OX-SIY-M,Oxford,Gömlek,Siyah,M,
  OX-SIY-L,Oxford,Gömlek,Siyah,L,
  CH-HAK-32,Chino,Pantolon,Haki,32,
  """

const unsettled_listings = """
  L1,P1,Oxford,Blue,38,101
  L2,P1,Oxford,Black,38,
  L3,P1,Oxford,Black,40,
  L4,P2,Chino,Khaki,32,
  L5,P3,,Green,38,
  """

test "options lists the labels that the seller has to fill in" with scenarios {
  expect run_on("options --csv", unsettled_variants, unsettled_listings) == CommandResult {
    stdout: """
      \u{feff}family,category,option,marketplace,seller,source
      Oxford,Gömlek,color,Black,,unsettled
      Oxford,Gömlek,color,Blue,Mavi,family
      Oxford,Gömlek,size,38,M,family
      Oxford,Gömlek,size,40,,unsettled
      Chino,Pantolon,color,Khaki,,unsettled

      """,
  }
}

test "a given color is matched in its family or category, and in no other" with scenarios {
  variants = """
    OX-MAV-M,Oxford,Gömlek,Mavi,M,101
    OX-SIY-M,Oxford,Gömlek,Siyah,M,
    KT-SIY-M,Keten,Gömlek,Siyah,M,
    KT-ANT-M,Keten,Gömlek,Antrasit,M,
    CH-SIY-32,Chino,Pantolon,Siyah,32,
    """

  listings = """
    L1,P1,Oxford,Blue,38,101
    L2,P1,Oxford,Black,38,
    L3,P2,Keten,Black,38,
    L4,P3,Chino,Black,32,
    """

  rows = """
    ,GÖMLEK,color,black,SİYAH
    Keten,Gömlek,renk,Black,Antrasit
    """

  expect run_on("matches --csv", variants, listings, translation_headings + rows) == CommandResult {
    stdout: """
      \u{feff}listing,page,color,size,sku,result
      L1,P1,Blue,38,OX-MAV-M,by_barcode
      L2,P1,Black,38,OX-SIY-M,by_translation
      L3,P2,Black,38,KT-ANT-M,by_category_size
      L4,P3,Black,32,,unmatched

      """,
  }
}

test "two colors that are swapped in every size are found by their given meanings" with scenarios {
  variants = """
    OX-KIR-M,Oxford,Gömlek,Kırmızı,M,101
    OX-KIR-L,Oxford,Gömlek,Kırmızı,L,
    OX-MAV-M,Oxford,Gömlek,Mavi,M,103
    OX-MAV-L,Oxford,Gömlek,Mavi,L,104
    """

  listings = """
    L1,P1,Oxford,Blue,38,101
    L2,P1,Oxford,Blue,40,
    L3,P1,Oxford,Red,38,103
    L4,P1,Oxford,Red,40,104
    """

  rows = """
    ,Gömlek,color,Red,Kırmızı
    ,Gömlek,color,Blue,Mavi
    """

  expect run_on("check", variants, listings, translation_headings + rows) == CommandResult {
    exit_code: 1,
    stdout: """
      Options that name another variant (3): may send the wrong item
        Blue / 38 sends Oxford (Gömlek) in Kırmızı / M, but Blue means Mavi.
          page P1; listing L1; SKU OX-KIR-M
        Red / 38 sends Oxford (Gömlek) in Mavi / M, but Red means Kırmızı.
          page P1; listing L3; SKU OX-MAV-M
        Red / 40 sends Oxford (Gömlek) in Mavi / L, but Red means Kırmızı.
          page P1; listing L4; SKU OX-MAV-L

      Missing combinations (1)
        Oxford (Gömlek) in Kırmızı / L has no listing. It would be Red / 40. It may be one of the page's unmatched listings.
          page P1; SKU OX-KIR-L

      Unmatched listings (1)
        Blue / 40 can't be translated, since the barcodes go against what's given for Blue.
          page P1; listing L2

      Matched 0 of 4 listings, and found 5 problems.

      """,
  }
}

test "what options printed can be filled in and handed back" with scenarios {
  rows = """
    \u{feff}family,category,option,marketplace,seller,source
    Oxford,Gömlek,color,Black,siyah,unsettled
    Oxford,Gömlek,color,Blue,Mavi,family
    Oxford,Gömlek,size,38,M,family
    Oxford,Gömlek,size,40,L,unsettled
    Chino,Pantolon,color,Khaki,,unsettled
    """

  expect run_on("options --csv", unsettled_variants, unsettled_listings, rows) == CommandResult {
    stdout: """
      \u{feff}family,category,option,marketplace,seller,source
      Oxford,Gömlek,color,Black,Siyah,given
      Oxford,Gömlek,color,Blue,Mavi,family
      Oxford,Gömlek,size,38,M,family
      Oxford,Gömlek,size,40,L,given
      Chino,Pantolon,color,Khaki,,unsettled

      """,
  }
}

test "a label that's given as two colors is left to the barcodes where both are made"
    with scenarios {
  variants = """
    OX-LAC-M,Oxford,Gömlek,Lacivert,M,
    OX-LAC-L,Oxford,Gömlek,Lacivert,L,
    KT-MAV-M,Keten,Gömlek,Mavi,M,301
    KT-MAV-L,Keten,Gömlek,Mavi,L,
    KT-LAC-L,Keten,Gömlek,Lacivert,L,
    SL-MAV-M,Slim,Gömlek,Mavi,M,
    SL-MAV-L,Slim,Gömlek,Mavi,L,
    SL-LAC-L,Slim,Gömlek,Lacivert,L,
    """

  listings = """
    L1,P1,Oxford,Blue,L,
    L2,P2,Keten,Blue,M,301
    L3,P2,Keten,Blue,L,
    L4,P3,Slim,Blue,L,
    L5,P3,Slim,Mavi,L,
    """

  rows = """
    ,Gömlek,color,Blue,Mavi
    ,Gömlek,color,Blue,Lacivert
    ,Gömlek,color,Mavi,Lacivert
    """

  expect run_on("matches --csv", variants, listings, translation_headings + rows) == CommandResult {
    stdout: """
      \u{feff}listing,page,color,size,sku,result
      L1,P1,Blue,L,OX-LAC-L,by_translation
      L2,P2,Blue,M,KT-MAV-M,by_barcode
      L3,P2,Blue,L,KT-MAV-L,by_options
      L4,P3,Blue,L,,unmatched
      L5,P3,Mavi,L,SL-MAV-L,by_options

      """,
  }
}

test "a given size outranks a borrowed or spelled one, and teaches no other family" with scenarios {
  variants = """
    OX-M,Oxford,Gömlek,Mavi,M,101
    SL-38,Slim,Gömlek,Mavi,38,
    KT-M,Keten,Gömlek,Mavi,M,
    KT-L,Keten,Gömlek,Mavi,L,
    PP-M,Poplin,Gömlek,Mavi,M,
    PP-L,Poplin,Gömlek,Mavi,L,
    BS-S,Basic,Tişört,Mavi,S,
    BS-M,Basic,Tişört,Mavi,M,
    BS-XL,Basic,Tişört,Mavi,XL,
    """

  listings = """
    L1,P1,Oxford,Mavi,38,101
    L2,P2,Slim,Mavi,38,
    L3,P3,Keten,Mavi,38,
    L4,P4,Poplin,Mavi,38,
    L5,P5,Basic,Mavi,S,
    L6,P5,Basic,Mavi,XL,
    """

  rows = """
    model;kategori;option;marketplace;seller
    Slim;Gömlek;size;38;38
    Keten;Gömlek;beden;38;L
    ;Tişört;SIZE;S;M
    """

  expect run_on("matches --csv", variants, listings, rows) == CommandResult {
    stdout: """
      \u{feff}listing,page,color,size,sku,result
      L1,P1,Mavi,38,OX-M,by_barcode
      L2,P2,Mavi,38,SL-38,by_translation
      L3,P3,Mavi,38,KT-L,by_translation
      L4,P4,Mavi,38,PP-M,by_category_size
      L5,P5,Mavi,S,BS-M,by_translation
      L6,P5,Mavi,XL,BS-XL,by_options

      """,
  }
}

test "a row that counts for no family is reported once" with scenarios {
  variants = """
    OX-M,Oxford,Gömlek,Mavi,M,101
    OX-L,Oxford,Gömlek,Mavi,L,102
    """

  listings = """
    L1,P1,Oxford,Blue,S,101
    L2,P1,Oxford,Blue,M,102
    """

  rows = """
    Oxford,Gömlek,size,M,L
    ,Gömlek,color,Black,Siyha
    Oxfrod,Gömlek,size,S,M
    ,gömlek,renk,BLACK,siyha
    Oxford,Gömlek,color,Green,
    """

  expect run_on("check", variants, listings, translation_headings + rows) == CommandResult {
    exit_code: 1,
    stdout: """
      Translations that fit no variant (2)
        Black is given as the color Siyha, which no variant of Gömlek has.
        S is given as the size M, which no variant of Oxfrod (Gömlek) has.

      Matched 2 of 2 listings, and found 2 problems.

      """,
  }
}

test "each command refuses a bad file of translations, and names the line" with scenarios {
  with_tool(() => {
    write_file(
      "given",
      "{translation_headings},Gömlek,color,Blue,Mavi\n,Gömlek,fabric,Linen,Keten\n",
    )
    expect run_command("{each("check", "matches", "options")} seller market --translations given")
      == CommandResult {
        exit_code: 2,
        stderr: "variants: given:3: the option \"fabric\" isn't color or size\n",
      }
  })
}

test "a long title places a page that has no barcodes, but only with --long-titles" with scenarios {
  variants = """
    OX-MAV-S,Oxford,Gömlek,Mavi,S,101
    OX-MAV-M,Oxford,Gömlek,Mavi,M,102
    KT-SIY-S,Keten,Gömlek,Siyah,S,
    KT-SIY-M,Keten,Gömlek,Siyah,M,
    """

  listings = """
    L1,P1,Erkek Oxford Gömlek,Blue,36,101
    L2,P1,Erkek Oxford Gömlek,Blue,38,102
    L3,P2,Yazlık Keten Gömlek,Black,36,
    L4,P2,Yazlık Keten Gömlek,Black,38,
    """

  given = "{translation_headings},Gömlek,color,Black,Siyah"
  expect run_on("matches --csv --long-titles", variants, listings, given) == CommandResult {
    stdout: """
      \u{feff}listing,page,color,size,sku,result
      L1,P1,Blue,36,OX-MAV-S,by_barcode
      L2,P1,Blue,38,OX-MAV-M,by_barcode
      L3,P2,Black,36,KT-SIY-S,by_category_size
      L4,P2,Black,38,KT-SIY-M,by_category_size

      """,
  }

  expect run_on("matches --csv", variants, listings, given) == CommandResult {
    stdout: """
      \u{feff}listing,page,color,size,sku,result
      L1,P1,Blue,36,OX-MAV-S,by_barcode
      L2,P1,Blue,38,OX-MAV-M,by_barcode
      L3,P2,Black,36,,unknown_page
      L4,P2,Black,38,,unknown_page

      """,
  }

  expect run_on("options --csv --long-titles", variants, listings) == CommandResult {
    stdout: """
      \u{feff}family,category,option,marketplace,seller,source
      Oxford,Gömlek,color,Blue,Mavi,family
      Oxford,Gömlek,size,36,S,family
      Oxford,Gömlek,size,38,M,family
      Keten,Gömlek,color,Black,,unsettled

      """,
  }
}

test "one stray barcode doesn't take over a page of long titles" with scenarios {
  variants = """
    OX-S,Oxford,Gömlek,Mavi,S,101
    OX-M,Oxford,Gömlek,Mavi,M,102
    KT-S,Keten,Gömlek,Mavi,S,
    KT-M,Keten,Gömlek,Mavi,M,
    """

  listings = """
    L1,P1,Erkek Oxford Gömlek,Mavi,S,101
    L2,P2,Yazlık Keten Gömlek,Mavi,S,
    L3,P2,Yazlık Keten Gömlek,Mavi,M,
    L4,P2,Yazlık Keten Gömlek,Mavi,M,102
    """

  expect run_on("check --long-titles", variants, listings) == CommandResult {
    exit_code: 1,
    stdout: """
      Variants on the wrong page (1): may send the wrong item
        Mavi / M sends Oxford (Gömlek) in Mavi / M, on a page for Keten (Gömlek). It belongs on P1.
          page P2; listing L4; SKU OX-M

      Matched 3 of 4 listings, and found 1 problem.

      """,
  }
}

test "a long title names a family only where the name stands on its own" with scenarios {
  variants = """
    A,M1,Gömlek,Mavi,S,
    B,M12,Gömlek,Mavi,S,
    C,OX-7,Gömlek,Mavi,S,
    D,Dar Kalıp,Gömlek,Mavi,S,
    E,Keten,Gömlek,Mavi,S,
    """

  listings = """
    L1,P1,Gömlek M12,Mavi,S,
    L2,P2,"m1, Erkek Gömlek",Mavi,S,
    L3,P3,Gömlek (OX-7),Mavi,S,
    L4,P4,ERKEK DAR   kalıp GÖMLEK,Mavi,S,
    L5,P5,Gömlek/KETEN'den,Mavi,S,
    L6,P6,Gömlek M123,Mavi,S,
    L7,P7,Ketenli Gömlek,Mavi,S,
    L8,P8,Gömlek ÖM1,Mavi,S,
    L9,P9,Gömlek OX 7,Mavi,S,
    L10,P10,Ketenli değil saf Keten,Mavi,S,
    """

  expect run_on("matches --csv --long-titles", variants, listings) == CommandResult {
    stdout: """
      \u{feff}listing,page,color,size,sku,result
      L1,P1,Mavi,S,B,by_options
      L2,P2,Mavi,S,A,by_options
      L3,P3,Mavi,S,C,by_options
      L4,P4,Mavi,S,D,by_options
      L5,P5,Mavi,S,E,by_options
      L6,P6,Mavi,S,,unknown_page
      L7,P7,Mavi,S,,unknown_page
      L8,P8,Mavi,S,,unknown_page
      L9,P9,Mavi,S,,unknown_page
      L10,P10,Mavi,S,E,by_options

      """,
  }
}

test "a long title is reported as its name would be, and is quoted in full" with scenarios {
  variants = """
    OX-S,Oxford,Gömlek,Mavi,S,101
    OX-M,Oxford,Gömlek,Mavi,M,102
    OX-L,Oxford,Gömlek,Mavi,L,103
    KT-S,Keten,Gömlek,Bej,S,201
    KT-M,Keten,Gömlek,Bej,M,
    """

  listings = """
    L1,P1,Erkek Oxford Gömlek,Blue,36,101
    L2,P1,Oxford Gömlek Mavi,Blue,38,102
    L3,P1,Yazlık Keten Gömlek,Blue,40,103
    L4,P1,Oxford,Blue,36,
    L5,P1,Keten Gömlek Bej,Beige,38,
    L6,P2,Yazlık Keten Gömlek,Beige,36,201
    """

  expect run_on("check --long-titles", variants, listings) == CommandResult {
    exit_code: 1,
    stdout: """
      Variants on the wrong page (1): may send the wrong item
        Beige / 38 has the title of Keten (Gömlek), on a page for Oxford (Gömlek). It belongs on P2.
          page P1; listing L5

      Titles that name another product (1): may send the wrong item
        Blue / 40 sends Oxford (Gömlek) in Mavi / L, but its title is Yazlık Keten Gömlek.
          page P1; listing L3; SKU OX-L

      Missing combinations (1)
        Keten (Gömlek) in Bej / M has no listing. It would be Beige / 38.
          page P2; SKU KT-M

      Duplicate offers (1)
        Oxford (Gömlek) in Mavi / S is offered 2 times.
          page P1; listings L1, L4; SKU OX-S

      Matched 5 of 6 listings, and found 4 problems.

      """,
  }
}

test "a long title chooses among a merged page's families" with scenarios {
  variants = """
    OX-S,Oxford,Gömlek,Mavi,S,101
    OX-M,Oxford,Gömlek,Mavi,M,
    OX-L,Oxford,Gömlek,Mavi,L,
    KT-M,Keten,Gömlek,Mavi,M,
    KT-L,Keten,Gömlek,Mavi,L,
    KT-XL,Keten,Gömlek,Mavi,XL,201
    """

  listings = """
    L1,P1,Erkek Oxford Gömlek,Mavi,S,101
    L2,P1,Erkek Oxford Gömlek,Mavi,M,
    L3,P1,Yazlık Keten Gömlek,Mavi,L,
    L4,P1,Yazlık Keten Gömlek,Mavi,XL,201
    """

  expect run_on("matches --csv --long-titles", variants, listings) == CommandResult {
    stdout: """
      \u{feff}listing,page,color,size,sku,result
      L1,P1,Mavi,S,OX-S,by_barcode
      L2,P1,Mavi,M,OX-M,by_options
      L3,P1,Mavi,L,KT-L,by_options
      L4,P1,Mavi,XL,KT-XL,by_barcode

      """,
  }
}

test "a stray's long title is quoted in full if several families have its name" with scenarios {
  variants = "{ketens}A,Oxford,Gömlek,Mavi,S,\nB,Oxford,Ayakkabı,Mavi,40,"
  listings = "L1,P1,Saf Keten,Mavi,S,301\nL2,P1,Saf Keten,Mavi,M,302\nL3,P1,Erkek  OXFORD,Mavi,L,"
  expect run_on("check --long-titles", variants, listings).stdout
    .contains("Mavi / L has the title Erkek  OXFORD, on a page for Keten (Gömlek).")
}

test "a title with two names, one of them its page's, is read as it is without --long-titles"
    with scenarios {
  listings = """
    L1,P1,Keten Oxford,Mavi,S,101
    L2,P1,Keten Oxford,Mavi,M,
    L3,P2,Oxford Keten,Mavi,L,
    """

  command = each("check", "matches", "options")
  expect run_on("{command} --long-titles", oxfords + ketens, listings)
    == run_on(command, oxfords + ketens, listings)
}

test "a color that options printed for one page isn't handed back for the others" with scenarios {
  variants = """
    M1,Oxford,Gömlek,Mavi,S,1
    M2,Oxford,Gömlek,Mavi,M,2
    L1,Oxford,Gömlek,Lacivert,S,3
    L2,Oxford,Gömlek,Lacivert,M,
    T1,Oxford,Gömlek,Turkuaz,S,5
    """

  listings = """
    A,P1,Oxford,Blue,S,1
    B,P1,Oxford,Blue,M,2
    C,P2,Oxford,Blue,S,3
    D,P2,Oxford,Blue,M,
    E,P3,Oxford,Blue,S,5
    """

  saved = """
    \u{feff}family,category,option,marketplace,seller,source
    Oxford,Gömlek,color,Blue,Mavi,page P1
    Oxford,Gömlek,color,Blue,,unsettled
    Oxford,Gömlek,size,M,M,family
    Oxford,Gömlek,size,S,S,family
    """

  expect run_on("matches --csv", variants, listings, saved) == CommandResult {
    stdout: """
      \u{feff}listing,page,color,size,sku,result
      A,P1,Blue,S,M1,by_barcode
      B,P1,Blue,M,M2,by_barcode
      C,P2,Blue,S,L1,by_barcode
      D,P2,Blue,M,,unmatched
      E,P3,Blue,S,T1,by_barcode

      """,
  }
}

test "handing back what options printed doesn't silence swapped sizes" with scenarios {
  variants = """
    OX-S,Oxford,Gömlek,Mavi,S,1
    OX-M,Oxford,Gömlek,Mavi,M,2
    """

  listings = """
    A,P1,Oxford,Blue,M,1
    B,P1,Oxford,Blue,S,2
    """

  saved = """
    \u{feff}family,category,option,marketplace,seller,source
    Oxford,Gömlek,color,Blue,Mavi,family
    Oxford,Gömlek,size,M,S,family
    Oxford,Gömlek,size,S,M,family
    """

  expect run_on("check", variants, listings, saved) == CommandResult {
    exit_code: 1,
    stdout: """
      Options that mean something else nearby (2)
        M is S in Oxford (Gömlek), but is usually M.
          page P1; listing A; SKU OX-S
        S is M in Oxford (Gömlek), but is usually S.
          page P1; listing B; SKU OX-M

      Matched 2 of 2 listings, and found 2 problems.

      """,
  }
}

test "a printed row is the seller's once it's edited, and otherwise sets no correction aside"
    with scenarios {
  variants = """
    M1,Oxford,Gömlek,Mavi,S,1
    M2,Oxford,Gömlek,Mavi,M,2
    S1,Oxford,Gömlek,Siyah,S,3
    S2,Oxford,Gömlek,Siyah,M,4
    """

  listings = """
    A,P1,Oxford,Black,S,1
    B,P1,Oxford,Black,M,2
    C,P1,Oxford,Blue,S,3
    D,P1,Oxford,Blue,M,4
    """

  saved = """
    \u{feff}family,category,option,marketplace,seller,source
    Oxford,Gömlek,color,Black,Siyah,family
    Oxford,Gömlek,color,Blue,Siyah,family
    Oxford,Gömlek,size,M,M,family
    Oxford,Gömlek,size,S,S,
    ,Gömlek,color,Blue,Mavi,
    """

  expect run_on("options --csv", variants, listings, saved) == CommandResult {
    stdout: """
      \u{feff}family,category,option,marketplace,seller,source
      Oxford,Gömlek,color,Black,Siyah,given
      Oxford,Gömlek,color,Blue,Mavi,given
      Oxford,Gömlek,size,M,M,family
      Oxford,Gömlek,size,S,S,given

      """,
  }
}

test "a title with two names is reported on a third family's page" with scenarios {
  variants = """
    OX-S,Oxford,Gömlek,Mavi,S,1
    OX-M,Oxford,Gömlek,Mavi,M,2
    OX-L,Oxford,Gömlek,Mavi,L,
    OX-XL,Oxford,Gömlek,Mavi,XL,
    KT-S,Keten,Gömlek,Bej,S,3
    PO-S,Polo,Gömlek,Siyah,S,4
    """

  listings = """
    A,P1,Erkek Oxford Gömlek,Mavi,S,1
    B,P1,Polo Yaka Keten Gömlek,Mavi,M,2
    C,P1,Polo Yaka Keten Gömlek,Mavi,L,
    D,P1,Polo Yaka Oxford Gömlek,Mavi,XL,
    E,P2,Keten Gömlek,Bej,S,3
    F,P3,Polo Gömlek,Siyah,S,4
    """

  expect run_on("check --long-titles", variants, listings) == CommandResult {
    exit_code: 1,
    stdout: """
      Variants on the wrong page (1): may send the wrong item
        Mavi / L has the title Polo Yaka Keten Gömlek, on a page for Oxford (Gömlek).
          page P1; listing C

      Titles that name another product (1): may send the wrong item
        Mavi / M sends Oxford (Gömlek) in Mavi / M, but its title is Polo Yaka Keten Gömlek.
          page P1; listing B; SKU OX-M

      Missing combinations (1)
        Oxford (Gömlek) in Mavi / L has no listing.
          page P1; SKU OX-L

      Matched 5 of 6 listings, and found 3 problems.

      """,
  }
}

test "a title with two names chooses among a merged page's families, and places no page"
    with scenarios {
  variants = """
    OX-S,Oxford,Gömlek,Mavi,S,1
    OX-M,Oxford,Gömlek,Mavi,M,
    KT-M,Keten,Gömlek,Mavi,M,
    KT-L,Keten,Gömlek,Mavi,L,2
    PO-S,Polo,Gömlek,Mavi,S,
    """

  listings = """
    A,P1,Erkek Oxford Gömlek,Mavi,S,1
    B,P1,Yazlık Keten Gömlek,Mavi,L,2
    C,P1,Polo Yaka Keten Gömlek,Mavi,M,
    D,P2,Polo Yaka Keten Gömlek,Mavi,S,
    """

  expect run_on("matches --csv --long-titles", variants, listings) == CommandResult {
    stdout: """
      \u{feff}listing,page,color,size,sku,result
      A,P1,Mavi,S,OX-S,by_barcode
      B,P1,Mavi,L,KT-L,by_barcode
      C,P1,Mavi,M,KT-M,by_options
      D,P2,Mavi,S,,unknown_page

      """,
  }
}

test "a second file of translations doesn't drop the first" with scenarios {
  variants = """
    M1,Oxford,Gömlek,Mavi,S,1
    M2,Oxford,Gömlek,Mavi,M,2
    S1,Oxford,Gömlek,Siyah,S,3
    S2,Oxford,Gömlek,Siyah,M,4
    B1,Oxford,Gömlek,Bej,L,
    """

  listings = """
    A,P1,Oxford,Black,S,1
    B,P1,Oxford,Black,M,2
    C,P1,Oxford,Blue,S,3
    D,P1,Oxford,Blue,M,4
    E,P1,Oxford,Beige,40,
    """

  colors = """
    family,category,option,marketplace,seller
    ,Gömlek,color,Black,Siyah
    ,Gömlek,color,Blue,Mavi
    ,Gömlek,color,Beige,Bej
    """

  sizes = """
    model;kategori;option;marketplace;seller
    ;Gömlek;size;40;L
    """

  with_tool(() => {
    write_titled(variants, listings)
    write_file("colors", colors)
    write_file("sizes", sizes)
    expect run_command("matches seller market --csv --translations colors --translations sizes")
      == CommandResult {
        stdout: """
          \u{feff}listing,page,color,size,sku,result
          A,P1,Black,S,,wrong_option
          B,P1,Black,M,,wrong_option
          C,P1,Blue,S,,wrong_option
          D,P1,Blue,M,,wrong_option
          E,P1,Beige,40,B1,by_translation

          """,
      }
  })
}

test "a barcode that agrees with a given size doesn't keep given sizes from being read"
    with scenarios {
  variants = """
    M1,Oxford,Gömlek,Mavi,S,1
    M2,Oxford,Gömlek,Mavi,M,2
    M3,Oxford,Gömlek,Mavi,L,4
    B1,Oxford,Gömlek,Bej,S,3
    B2,Oxford,Gömlek,Bej,M,
    B3,Oxford,Gömlek,Bej,L,
    """

  listings = """
    A,P1,Oxford,Blue,S,1
    B,P1,Oxford,Blue,M,2
    C,P1,Oxford,Blue,L,4
    D,P2,Oxford,Beige,36,3
    E,P2,Oxford,Beige,38,
    F,P2,Oxford,Beige,L,
    """

  given = """
    family,category,option,marketplace,seller
    Oxford,Gömlek,size,36,S
    Oxford,Gömlek,size,38,M
    """

  expect run_on("matches --csv", variants, listings, given) == CommandResult {
    stdout: """
      \u{feff}listing,page,color,size,sku,result
      A,P1,Blue,S,M1,by_barcode
      B,P1,Blue,M,M2,by_barcode
      C,P1,Blue,L,M3,by_barcode
      D,P2,Beige,36,B1,by_barcode
      E,P2,Beige,38,B2,by_translation
      F,P2,Beige,L,,unmatched

      """,
  }
}

test "a short export is read though a description has commas and line breaks" with scenarios {
  note = "\"Pamuk, keten\nYaz, kış\""
  variants = """
    sku\tfamily\tcategory\tcolor\tsize\tbarcode\tNot
    M1\tOxford\tGömlek\tMavi\tS\t1\t{note}
    M2\tOxford\tGömlek\tMavi\tM\t2\t{note}

    """

  listings = """
    listing;page;color;size;barcode;Açıklama
    A;P1;Blue;36;1;{note}
    B;P1;Blue;38;2;{note}

    """

  expect run_on_files("matches --csv", variants, listings) == CommandResult {
    stdout: """
      \u{feff}listing,page,color,size,sku,result
      A,P1,Blue,36,M1,by_barcode
      B,P1,Blue,38,M2,by_barcode

      """,
  }
}

test "check reports each kind under its own heading, with the risks first" with scenarios {
  variants = """
    OX-MAV-S,Oxford,Gömlek,Mavi,S,1
    OX-MAV-M,Oxford,Gömlek,Mavi,M,2
    OX-BEJ-S,Oxford,Gömlek,Bej,S,3
    KT-S,Keten,Gömlek,Bej,S,4
    KT-M,Keten,Gömlek,Bej,M,4
    """

  listings = """
    A,P1,Blue,36,1
    B,P1,Blue,38,2
    C,P2,Beige,36,3
    D,P2,Beige,38,
    E,P1,Blue,36,99
    F,P3,Beige,36,4
    """

  expect run_on_files("check", seller_headings + variants, market_headings + listings)
    == CommandResult {
      exit_code: 1,
      stdout: """
        Barcodes that don't fit their options (1): may send the wrong item
          Blue / 36 means Oxford (Gömlek) in Mavi / S, whose barcode isn't 99.
            page P1; listing E; SKU OX-MAV-S

        Combinations that the seller lacks (1): may send the wrong item
          Beige / 38 isn't a variant of Oxford (Gömlek).
            page P2; listing D

        Split families (1)
          Oxford (Gömlek) is spread over 2 pages.
            pages P1, P2

        Missing combinations (1)
          No page is known for Keten (Gömlek).
            SKUs KT-S, KT-M

        Barcodes that the seller repeats (1)
          4 is on 2 variants, so it identifies none of them.
            SKUs KT-S, KT-M

        Unknown pages (1)
          Nothing ties P3 to a family.
            page P3; listing F

        Matched 3 of 6 listings, and found 6 problems.

        """,
    }
}

test "check --csv has a row for each finding, and joins a clash's codes" with scenarios {
  variants = """
    MAV-S,Oxford,Gömlek,Mavi,S,1
    MAV-M,Oxford,Gömlek,Mavi,M,2
    MAV-L,Oxford,Gömlek,Mavi,L,3
    LAC-S,Oxford,Gömlek,Lacivert,S,4
    """

  listings = """
    A,P1,Blue,S,1
    B,P1,Sky,M,2
    C,P1,Azure,L,3
    D,P1,Blue,S,4
    """

  expect run_on_files("check --csv", seller_headings + variants, market_headings + listings)
    == CommandResult {
      exit_code: 1,
      stdout: """
        \u{feff}kind,wrong_item_risk,pages,listings,skus,detail
        clash,yes,P1,"A, D","MAV-S, LAC-S",Blue / S stands for more than one variant.
        doubtful_option,yes,P1,B,MAV-M,"Sky / M sends Oxford (Gömlek) in Mavi / M, but other barcodes leave Sky in doubt."
        doubtful_option,yes,P1,C,MAV-L,"Azure / L sends Oxford (Gömlek) in Mavi / L, but other barcodes leave Azure in doubt."

        """,
    }
}

test "options says whether a page, a family, a category or the spelling decided a label"
    with scenarios {
  variants = """
    MAV-S,Oxford,Gömlek,Mavi,S,1
    MAV-M,Oxford,Gömlek,Mavi,M,2
    LAC-S,Oxford,Gömlek,Lacivert,S,3
    LAC-M,Oxford,Gömlek,Lacivert,M,4
    KT-S,Keten,Gömlek,Bej,S,5
    KT-M,Keten,Gömlek,Bej,M,
    """

  listings = """
    A,P1,Blue,36,1
    B,P1,Blue,38,2
    C,P2,Blue,36,3
    D,P2,Blue,38,4
    E,P3,Bej,36,5
    F,P3,Bej,38,
    """

  expect run_on_files("options", seller_headings + variants, market_headings + listings)
    == CommandResult {
      stdout: """
        family  category  option  marketplace  seller    source
        Oxford  Gömlek    color   Blue         Mavi      page P1
        Oxford  Gömlek    color   Blue         Lacivert  page P2
        Oxford  Gömlek    size    36           S         family
        Oxford  Gömlek    size    38           M         family
        Keten   Gömlek    color   Bej          Bej       spelling
        Keten   Gömlek    size    36           S         family
        Keten   Gömlek    size    38           M         category

        """,
    }
}

test "exports may have Turkish headings, their own columns for options, and a row of totals"
    with scenarios {
  variants = """
    Stok Kodu;Model;KATEGORİ;Renk;Beden;Barkod
    KIR-S;Oxford;Gömlek;Kır;S;0012
    KIR-M;Oxford;Gömlek;Kır;M;yok
    MAV-M;Oxford;Gömlek;Mavi;M;13
    """

  listings = """
    İlan No|Sayfa|Ton|Kalıp|Barkod|Not
    A|P1|KIR|36|12|
    B|P1|Blue|38|013|
    C|P1|KIR|38|-|yeni
    D|P1|KİR|38||
    |||||Toplam 4
    """

  expect run_on_files("matches --color-column Ton --size-column Kalıp", variants, listings)
    == CommandResult {
      stdout: """
        listing  page  color  size  sku    result
        A        P1    KIR    36    KIR-S  by_barcode
        B        P1    Blue   38    MAV-M  by_barcode
        C        P1    KIR    38    KIR-M  by_options
        D        P1    KİR    38           unmatched

        """,
    }
}

test "--csv puts a ' before a code that could run as a formula, and leaves the others"
    with scenarios {
  variants = """
    OX-S,Oxford,Gömlek,Mavi,S,1
    OX-M,Oxford,Gömlek,Mavi,M,2
    """

  listings = """
    =A1,@p,Blue,36,1
    007,@p,Blue,38,2
    """

  expect run_on_files("matches --csv", seller_headings + variants, market_headings + listings)
    == CommandResult {
      stdout: """
        \u{feff}listing,page,color,size,sku,result
        "'=A1","'@p","Blue","36","OX-S","by_barcode"
        "007","'@p","Blue","38","OX-M","by_barcode"

        """,
    }
}

test "a page's own sizes stay unread while its barcode's size isn't given" with scenarios {
  variants = """
    MAV-S,Oxford,Gömlek,Mavi,S,1
    MAV-M,Oxford,Gömlek,Mavi,M,2
    MAV-L,Oxford,Gömlek,Mavi,L,3
    BEJ-S,Oxford,Gömlek,Bej,S,4
    BEJ-M,Oxford,Gömlek,Bej,M,
    BEJ-L,Oxford,Gömlek,Bej,L,
    """

  listings = """
    A,P1,Blue,S,1
    B,P1,Blue,M,2
    C,P1,Blue,L,3
    D,P2,Beige,36,4
    E,P2,Beige,38,
    F,P2,Beige,L,
    """

  expect run_on_files(
    "check",
    seller_headings + variants,
    market_headings + listings,
    "{translation_headings}Oxford,Gömlek,size,38,M",
  )
    == CommandResult {
      exit_code: 1,
      stdout: """
        Options that the barcodes don't settle (1): may send the wrong item
          Beige / 36 sends Oxford (Gömlek) in Bej / S, but other barcodes leave 36 in doubt.
            page P2; listing D; SKU BEJ-S

        Split families (1)
          Oxford (Gömlek) is spread over 2 pages.
            pages P1, P2

        Missing combinations (2)
          Oxford (Gömlek) in Bej / M has no listing. It would be Beige / 38. It may be one of the page's unmatched listings.
            page P2; SKU BEJ-M
          Oxford (Gömlek) in Bej / L has no listing. It would be Beige / L. It may be one of the page's unmatched listings.
            page P2; SKU BEJ-L

        Unmatched listings (2)
          Beige / 38 can't be translated, since the page's sizes don't follow the family's.
            page P2; listing E
          Beige / L can't be translated, since the page's sizes don't follow the family's.
            page P2; listing F

        Matched 4 of 6 listings, and found 6 problems.

        """,
    }
}

test "a barcode that a spreadsheet has rounded gets the export refused" with scenarios {
  variants = """
    sku,family,category,color,size,barcode
    OX-S,Oxford,Gömlek,Mavi,S,8690000000012
    """

  listings = """
    listing;page;color;size;barcode
    A;P1;Blue;36;8,69E+12
    """

  expect run_on_files("check", variants, listings) == CommandResult {
    exit_code: 2,
    stderr: "variants: market:2: a spreadsheet has rounded the barcode to 8,69E+12, so export it again as text\n",
  }
}

fn csv_rows(command: Str, inputs: Str) -> List<List<Text>> {
  text = run_command("{command} {inputs} --csv").stdout
  var rows = List<List<Text>>(), reader = csv.reader(text.trim_prefix("\u{feff}"), ',')
  while reader.next() { rows.push(reader.row.map(cell => copy cell)) }
  copy rows[1..]
}

// The proofs end at the findings, and the model's tests at the tables.
test "each command prints all that was found, and check ends with 1 if there's any" (seed: u64)
    with scenarios {
  shop = each(all_ways(seed))
  expected = shop.printed()
  with_tool(() => {
    write_titled(shop.variant_lines(), shop.listing_lines())
    write_file("given", shop.translation_file())
    var inputs = "seller market"
    if not shop.rows.is_empty() { inputs += " --translations given" }
    if shop.long_titles { inputs += " --long-titles" }
    expect csv_rows("matches", inputs) == expected.matches
    expect csv_rows("options", inputs) == expected.options
    expect csv_rows("check", inputs) == expected.check

    ran = run_command("check {inputs}")
    expect ran.exit_code == if expected.check.is_empty() { 0 } else { 1 }
    entries =
      ran.stdout.lines().filter(line => line.starts_with("  ")).map(line => copy line.trim())
    expect entries == expected.check.flat_map(row => {
      if row[0] == "unused_translation" { [copy row[5]] } else { [copy row[5], references_in(row)] }
    })

    matched = expected.matches.count(row => row[4] != "")
    expect ran.stdout.contains("Matched {matched} of {shop.listings.size} listing")
    expect ran.stdout.contains("and found {expected.check.size} problem")
  })
}

test "a file with no rows, or none that's filled in, changes nothing" (seed: u64) with scenarios {
  shop = Drawn(seed)
  unfilled = shop.printed().options.map(row => "{row[..4].join(",")},\n").join("")
  with_tool(() => {
    write_titled(shop.variant_lines(), shop.listing_lines())
    write_file("given", translation_headings + if seed % 2 == 0 { "" } else { unfilled[..] })
    for command in ["check", "matches", "options"] {
      expect run_command("{command} seller market --translations given")
        == run_command("{command} seller market")
    }
  })
}

test "handing back what options printed changes no answer" (seed: u64) with scenarios {
  var rng = random.new(seed)
  shop = each(Drawn(seed), Drawn(seed).crowded(), Drawn.lengthened(seed)).respelled(edit rng)
  inputs = if shop.long_titles { "seller market --long-titles" } else { "seller market" }
  with_tool(() => {
    write_titled(shop.variant_lines(), shop.listing_lines())
    write_file("saved", run_command("options {inputs} --csv").stdout)
    for command in ["check", "matches", "options"] {
      expect run_command("{command} {inputs} --translations saved")
        == run_command("{command} {inputs}")
    }
  })
}

// The same table, with its columns in any order and any separator.
fn rearranged(edit rng: random.Rng, file: Str) -> Text {
  rows = csv.rows(file, ',')
  var order = List.filled_by(rows[0].size, at => at)
  rng.shuffle(edit order)
  separator = [",", ";", "\t"][rng.below(3)]
  rows.map(row => order.map(at => copy row[at]).join(separator)).join("\n")
}

test "rows that are spread over several files are read as if they were in one" (seed: u64)
    with scenarios {
  shop = each(Drawn.translated(seed), Drawn.handed_back(seed))
  with_tool(() => {
    write_titled(shop.variant_lines(), shop.listing_lines())
    write_file("whole", shop.translation_file())
    var rng = random.new(seed), inputs = "seller market", start = 0
    for part in 1..=3 {
      end = if part == 3 { shop.rows.size } else { start + rng.below(shop.rows.size - start + 1) }
      file = Drawn { rows: shop.rows[start..end] }.translation_file()
      write_file("part{part}", rearranged(edit rng, file))
      inputs += " --translations part{part}"
      start = end
    }

    for command in ["check", "matches", "options"] {
      expect run_command("{command} {inputs}")
        == run_command("{command} seller market --translations whole")
    }
  })
}

test "a refusal names the file of translations that's at fault, wherever it comes" with scenarios {
  (name, message) = each(
    ("bad", "bad:2: the option \"fabric\" isn't color or size"),
    ("gone", "gone: no such file or folder"),
  )
  files = each(["good", name], [name, "good"])
  with_tool(() => {
    write_file("good", "{translation_headings},Gömlek,color,Red,Kırmızı\n")
    write_file("bad", "{translation_headings},Gömlek,fabric,Linen,Keten\n")
    expect run_command("check seller market --translations {files[0]} --translations {files[1]}")
      == CommandResult { exit_code: 2, stderr: "variants: {message}\n" }
  })
}

fn references_in(row: [Text]) -> Text {
  [("page", 2), ("listing", 3), ("SKU", 4)]
    .filter(((_, at)) => row[at] != "")
    .map(((noun, at)) => "{noun}{if row[at].contains(", ") { "s" } else { "" }} {row[at]}")
    .join("; ")
}
