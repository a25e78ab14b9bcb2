// Runs the real main on a simulated machine, and tests how each command prints what it found. Other
// subjects' tests run it by the helpers here.
import csv
import server/scenarios { CommandResult, run_command, write_file }
import ./drawn { all_ways }
import ./shop { market_headings, seller_headings, titled_headings }

pub const seller = seller_headings + "KS,Oxford,Gömlek,Kırmızı,S,1\nKM,Oxford,Gömlek,Kırmızı,M,2\n"
pub const marketplace = market_headings + "L1,P1,Red,36,1\nL2,P1,Red,38,2\n"

// The scene starts with those two files.
pub fn with_tool(scene: fn()) {
  scenarios.run(main, autostart: false, files: [("seller", seller), ("market", marketplace)], scene)
}

pub fn write_titled(variants: Str, listings: Str) {
  write_file("seller", seller_headings + variants)
  write_file("market", titled_headings + listings)
}

// Runs a command, such as "check --csv", on these files.
pub fn run_on_files(
  command: Str,
  seller_file: Str,
  market_file: Str,
  translations: Str? = none,
) -> CommandResult {
  var ran = CommandResult {}
  with_tool(() => {
    write_file("seller", seller_file)
    write_file("market", market_file)
    if translations is some(file) { write_file("given", file) }
    option = if translations is none { "" } else { " --translations given" }
    ran = run_command("{command} seller market{option}")
  })

  ran
}

// The same, on the rows of both exports. The listings have titles.
pub fn run_on(
  command: Str,
  variants: Str,
  listings: Str,
  translations: Str? = none,
) -> CommandResult {
  run_on_files(command, seller_headings + variants, titled_headings + listings, translations)
}

test "matches prints a table" with scenarios {
  with_tool(() => {
    expect run_command("matches seller market") == CommandResult {
      stdout: """
        listing  page  color  size  sku  result
        L1       P1    Red    36    KS   by_barcode
        L2       P1    Red    38    KM   by_barcode

        """,
    }
  })
}

test "options shows each label once" with scenarios {
  with_tool(() => {
    write_file("market", "{marketplace}L3,P1,KIRMIZI,38,\n")
    expect run_command("options seller market") == CommandResult {
      stdout: """
        family  category  option  marketplace  seller   source
        Oxford  Gömlek    color   KIRMIZI      Kırmızı  spelling
        Oxford  Gömlek    color   Red          Kırmızı  family
        Oxford  Gömlek    size    36           S        family
        Oxford  Gömlek    size    38           M        family

        """,
    }
  })
}

test "options says whether a page, a family, a category or the spelling decided a label"
    with scenarios {
  variants = """
    MAV-S,Oxford,Gömlek,Mavi,S,1
    MAV-M,Oxford,Gömlek,Mavi,M,2
    LAC-S,Oxford,Gömlek,Lacivert,S,3
    LAC-M,Oxford,Gömlek,Lacivert,M,4
    KT-S,Keten,Gömlek,Bej,S,5
    KT-M,Keten,Gömlek,Bej,M,
    """

  listings = """
    A,P1,Blue,36,1
    B,P1,Blue,38,2
    C,P2,Blue,36,3
    D,P2,Blue,38,4
    E,P3,Bej,36,5
    F,P3,Bej,38,
    """

  expect run_on_files("options", seller_headings + variants, market_headings + listings)
    == CommandResult {
      stdout: """
        family  category  option  marketplace  seller    source
        Oxford  Gömlek    color   Blue         Mavi      page P1
        Oxford  Gömlek    color   Blue         Lacivert  page P2
        Oxford  Gömlek    size    36           S         family
        Oxford  Gömlek    size    38           M         family
        Keten   Gömlek    color   Bej          Bej       spelling
        Keten   Gömlek    size    36           S         family
        Keten   Gömlek    size    38           M         category

        """,
    }
}

test "check ends with 1 if it finds a problem" with scenarios {
  with_tool(() => {
    expect run_command("check seller market")
      == CommandResult { stdout: "Matched 2 of 2 listings, and found 0 problems.\n" }

    write_file("market", "{marketplace}L3,P1,Red,36,9\u{1b}\n")
    expect run_command("check seller market") == CommandResult {
      exit_code: 1,
      stdout: """
        Barcodes that don't fit their options (1): may send the wrong item
          Red / 36 means Oxford (Gömlek) in Kırmızı / S, whose barcode isn't 9\u{fffd}.
            page P1; listing L3; SKU KS

        Matched 2 of 3 listings, and found 1 problem.

        """,
    }

    as_csv = run_command("check seller market --csv")
    expect as_csv.exit_code == 1
    expect as_csv.stdout
      == "\u{feff}kind,wrong_item_risk,pages,listings,skus,detail\n"
        + `"wrong_barcode","yes","P1","L3","KS",`
        + "\"Red / 36 means Oxford (Gömlek) in Kırmızı / S, whose barcode isn't 9\u{1b}.\"\n"
  })
}

test "check reports each kind under its own heading, with the risks first" with scenarios {
  variants = """
    OX-MAV-S,Oxford,Gömlek,Mavi,S,1
    OX-MAV-M,Oxford,Gömlek,Mavi,M,2
    OX-BEJ-S,Oxford,Gömlek,Bej,S,3
    KT-S,Keten,Gömlek,Bej,S,4
    KT-M,Keten,Gömlek,Bej,M,4
    """

  listings = """
    A,P1,Blue,36,1
    B,P1,Blue,38,2
    C,P2,Beige,36,3
    D,P2,Beige,38,
    E,P1,Blue,36,99
    F,P3,Beige,36,4
    """

  expect run_on_files("check", seller_headings + variants, market_headings + listings)
    == CommandResult {
      exit_code: 1,
      stdout: """
        Barcodes that don't fit their options (1): may send the wrong item
          Blue / 36 means Oxford (Gömlek) in Mavi / S, whose barcode isn't 99.
            page P1; listing E; SKU OX-MAV-S

        Combinations that the seller lacks (1): may send the wrong item
          Beige / 38 isn't a variant of Oxford (Gömlek).
            page P2; listing D

        Split families (1)
          Oxford (Gömlek) is spread over 2 pages.
            pages P1, P2

        Missing combinations (1)
          No page is known for Keten (Gömlek).
            SKUs KT-S, KT-M

        Barcodes that the seller repeats (1)
          4 is on 2 variants, so it identifies none of them.
            SKUs KT-S, KT-M

        Unknown pages (1)
          Nothing ties P3 to a family.
            page P3; listing F

        Matched 3 of 6 listings, and found 6 problems.

        """,
    }
}

test "check --csv has a row for each finding, and joins a clash's codes" with scenarios {
  variants = """
    MAV-S,Oxford,Gömlek,Mavi,S,1
    MAV-M,Oxford,Gömlek,Mavi,M,2
    MAV-L,Oxford,Gömlek,Mavi,L,3
    LAC-S,Oxford,Gömlek,Lacivert,S,4
    """

  listings = """
    A,P1,Blue,S,1
    B,P1,Sky,M,2
    C,P1,Azure,L,3
    D,P1,Blue,S,4
    """

  expect run_on_files("check --csv", seller_headings + variants, market_headings + listings)
    == CommandResult {
      exit_code: 1,
      stdout: """
        \u{feff}kind,wrong_item_risk,pages,listings,skus,detail
        clash,yes,P1,"A, D","MAV-S, LAC-S",Blue / S stands for more than one variant.
        doubtful_option,yes,P1,B,MAV-M,"Sky / M sends Oxford (Gömlek) in Mavi / M, but other barcodes leave Sky in doubt."
        doubtful_option,yes,P1,C,MAV-L,"Azure / L sends Oxford (Gömlek) in Mavi / L, but other barcodes leave Azure in doubt."

        """,
    }
}

test "an export can't run a formula or steer the terminal" with scenarios {
  with_tool(() => {
    write_file("market", "listing,page,Shade,Fit,barcode\n=A1(),P1,Red\u{1b}[2J,36,1\n")
    command = "matches seller market --color-column Shade --size-column Fit"
    expect run_command("{command} --csv").stdout.contains("'=A1()")
    expect run_command(command).stdout.contains("Red\u{fffd}[2J")
  })
}

test "--csv puts a ' before a code that could run as a formula, and leaves the others"
    with scenarios {
  variants = """
    OX-S,Oxford,Gömlek,Mavi,S,1
    OX-M,Oxford,Gömlek,Mavi,M,2
    """

  listings = """
    =A1,@p,Blue,36,1
    007,@p,Blue,38,2
    """

  expect run_on_files("matches --csv", seller_headings + variants, market_headings + listings)
    == CommandResult {
      stdout: """
        \u{feff}listing,page,color,size,sku,result
        "'=A1","'@p","Blue","36","OX-S","by_barcode"
        "007","'@p","Blue","38","OX-M","by_barcode"

        """,
    }
}

fn csv_rows(command: Str, inputs: Str) -> List<List<Text>> {
  text = run_command("{command} {inputs} --csv").stdout
  var rows = List<List<Text>>(), reader = csv.reader(text.trim_prefix("\u{feff}"), ',')
  while reader.next() { rows.push(reader.row.map(cell => copy cell)) }
  copy rows[1..]
}

fn references_in(row: [Text]) -> Text {
  [("page", 2), ("listing", 3), ("SKU", 4)]
    .filter(((_, at)) => row[at] != "")
    .map(((noun, at)) => "{noun}{if row[at].contains(", ") { "s" } else { "" }} {row[at]}")
    .join("; ")
}

// The proofs end at the findings, and the model's tests at the tables.
test "each command prints all that was found, and check ends with 1 if there's any" (seed: u64)
    with scenarios {
  shop = each(all_ways(seed))
  expected = shop.printed()
  with_tool(() => {
    write_titled(shop.variant_lines(), shop.listing_lines())
    write_file("given", shop.translation_file())
    var inputs = "seller market"
    if not shop.rows.is_empty() { inputs += " --translations given" }
    if shop.long_titles { inputs += " --long-titles" }
    expect csv_rows("matches", inputs) == expected.matches
    expect csv_rows("options", inputs) == expected.options
    expect csv_rows("check", inputs) == expected.check

    ran = run_command("check {inputs}")
    expect ran.exit_code == if expected.check.is_empty() { 0 } else { 1 }
    entries =
      ran.stdout.lines().filter(line => line.starts_with("  ")).map(line => copy line.trim())
    expect entries == expected.check.flat_map(row => {
      if row[0] == "unused_translation" { [copy row[5]] } else { [copy row[5], references_in(row)] }
    })

    matched = expected.matches.count(row => row[4] != "")
    expect ran.stdout.contains("Matched {matched} of {shop.listings.size} listing")
    expect ran.stdout.contains("and found {expected.check.size} problem")
  })
}
