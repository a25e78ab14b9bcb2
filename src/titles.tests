import random { Rng }
import server/scenarios { CommandResult }
import ./main { run_on }
import ./model { names_in }
import ./names { key_of }
import ./shop { Shop, ketens, oxfords, seller_headings, translation_headings }

fn catalog_of(families: [Str]) -> Catalog {
  var export: Text = seller_headings
  for at, name in families { export += "{at},{name},Gömlek,,,\n" }
  Catalog.read(export)
}

fn found_in(title: Str, families: [Str]) -> List<Text> {
  catalog = catalog_of(families)
  found = FamilyNames(catalog).find(key_of(title).char_list())
  found.map(id => copy catalog.families[id].name.text)
}

test "a name is found wherever it stands on its own" {
  title = each("Keten", "Keten Gömlek", "Saf keten", "Gömlek/KETEN'den", "Ketenli değil saf Keten")
  expect found_in(title, ["Oxford", "Keten"]) == ["Keten"]
}

test "a name isn't found inside a longer word or number" {
  title = each("Ketenli", "Safketen", "M12", "ÖM1", "M1ş", "2M1", "M1²", "M1٢", "ЖM1", "15010")
  expect found_in("Erkek {title} Gömlek", ["Keten", "M1", "501"]).is_empty()
  expect found_in(title, ["Keten", "M1", "501"]).is_empty()
}

test "an accent or a soft hyphen is part of the word that it follows" {
  title = each("Keten\u{308}", "q\u{308}\u{301}Keten", "O\u{308}Keten", "Keten\u{ad}li")
  expect found_in(title, ["Keten"]).is_empty()
  expect found_in("\u{2764}\u{fe0f}Keten\u{2764}\u{fe0f}", ["Keten"]) == ["Keten"]
}

test "case and extra spaces don't matter, but dots do" {
  expect found_in("ERKEK DAR \u{a0} kalıp GÖMLEK", ["Dar  Kalıp"]) == ["Dar  Kalıp"]
  expect found_in("KIR Gömlek", ["Kir", "Kır"]) == ["Kır"]
  expect found_in("SLIM Gömlek", ["Slim"]).is_empty()
}

test "a name's own punctuation matters" {
  expect found_in(each("Gömlek (OX-7)", "OX-7-B"), ["OX-7"]) == ["OX-7"]
  expect found_in(each("OX 7", "OX7", "OX - 7", "OX-70"), ["OX-7"]).is_empty()
}

test "a name with punctuation at its ends has to stand on its own too" {
  expect found_in("Gömlek,(A+).", ["(A+)"]) == ["(A+)"]
  expect found_in(each("Gömlek(A+)", "(A+)1", "Gömlek A"), ["(A+)"]).is_empty()
}

const nested: List<Str> = ["Oxford", "Oxford Slim Fit", "Slim", "Fit", "Fit Polo"]

test "a name doesn't count within a longer one that's found" {
  expect found_in(each("Oxford Slim Fit", "Erkek Oxford Slim Fit Gömlek"), nested) == [nested[1]]
  expect found_in("Oxford Slimmer Fitted", nested) == ["Oxford"]
}

test "a name may be repeated, or shared by several families" {
  expect found_in("Oxford Gömlek (OXFORD)", nested) == ["Oxford"]
  var example = Shop.titled("A,Oxford,Gömlek,,,\nB,OXFORD,Ayakkabı,,,", "L,P,Erkek Oxford,,,")
  read_long_titles(edit example.market, example.catalog)
  expect example.market.listings[0].title.names == ["oxford"]
}

test "each of a title's names is found once" {
  expect found_in("Slim Oxford", nested) == ["Slim", "Oxford"]
  expect found_in("Oxford Slim Oxford", nested) == ["Oxford", "Slim"]
  expect found_in("Oxford Slim Fit Polo", nested) == ["Oxford Slim Fit", "Fit Polo"]
  expect found_in("Fit Polo ve Fit", nested) == ["Fit Polo", "Fit"]
}

test "nothing is found with no title or no families" {
  expect found_in("", nested).is_empty()
  expect found_in("Oxford", []).is_empty()
}

// There are so few of these that names often repeat, overlap and lie within one another.
const pieces: List<Str> = ["a", "ö", "1", " ", " ", "-"]

fn draw_key(edit rng: Rng, most_pieces: Int) -> Text {
  var text = ""
  for _ in 0..=rng.below(most_pieces) { text += pieces[rng.below(pieces.size)] }
  text.words().list().join(" ")
}

test "the names that are found are the slow model's" (seed: u64) {
  var rng = random.new(seed), names = List<Text>()
  for _ in 0..rng.below(12) { names.push(draw_key(edit rng, 4)) }
  names.retain(name => name != "")
  for _ in 0..50 {
    title = draw_key(edit rng, 12)
    expect found_in(title, names.map(name => name[..])).sorted() == names_in(title, names).sorted()
  }
}

test "a long title places a page that has no barcodes, but only with --long-titles" with scenarios {
  variants = """
    OX-MAV-S,Oxford,Gömlek,Mavi,S,101
    OX-MAV-M,Oxford,Gömlek,Mavi,M,102
    KT-SIY-S,Keten,Gömlek,Siyah,S,
    KT-SIY-M,Keten,Gömlek,Siyah,M,
    """

  listings = """
    L1,P1,Erkek Oxford Gömlek,Blue,36,101
    L2,P1,Erkek Oxford Gömlek,Blue,38,102
    L3,P2,Yazlık Keten Gömlek,Black,36,
    L4,P2,Yazlık Keten Gömlek,Black,38,
    """

  given = "{translation_headings},Gömlek,color,Black,Siyah"
  expect run_on("matches --csv --long-titles", variants, listings, given) == CommandResult {
    stdout: """
      \u{feff}listing,page,color,size,sku,result
      L1,P1,Blue,36,OX-MAV-S,by_barcode
      L2,P1,Blue,38,OX-MAV-M,by_barcode
      L3,P2,Black,36,KT-SIY-S,by_category_size
      L4,P2,Black,38,KT-SIY-M,by_category_size

      """,
  }

  expect run_on("matches --csv", variants, listings, given) == CommandResult {
    stdout: """
      \u{feff}listing,page,color,size,sku,result
      L1,P1,Blue,36,OX-MAV-S,by_barcode
      L2,P1,Blue,38,OX-MAV-M,by_barcode
      L3,P2,Black,36,,unknown_page
      L4,P2,Black,38,,unknown_page

      """,
  }

  expect run_on("options --csv --long-titles", variants, listings) == CommandResult {
    stdout: """
      \u{feff}family,category,option,marketplace,seller,source
      Oxford,Gömlek,color,Blue,Mavi,family
      Oxford,Gömlek,size,36,S,family
      Oxford,Gömlek,size,38,M,family
      Keten,Gömlek,color,Black,,unsettled

      """,
  }
}

test "one stray barcode doesn't take over a page of long titles" with scenarios {
  variants = """
    OX-S,Oxford,Gömlek,Mavi,S,101
    OX-M,Oxford,Gömlek,Mavi,M,102
    KT-S,Keten,Gömlek,Mavi,S,
    KT-M,Keten,Gömlek,Mavi,M,
    """

  listings = """
    L1,P1,Erkek Oxford Gömlek,Mavi,S,101
    L2,P2,Yazlık Keten Gömlek,Mavi,S,
    L3,P2,Yazlık Keten Gömlek,Mavi,M,
    L4,P2,Yazlık Keten Gömlek,Mavi,M,102
    """

  expect run_on("check --long-titles", variants, listings) == CommandResult {
    exit_code: 1,
    stdout: """
      Variants on the wrong page (1): may send the wrong item
        Mavi / M sends Oxford (Gömlek) in Mavi / M, on a page for Keten (Gömlek). It belongs on P1.
          page P2; listing L4; SKU OX-M

      Matched 3 of 4 listings, and found 1 problem.

      """,
  }
}

test "a long title names a family only where the name stands on its own" with scenarios {
  variants = """
    A,M1,Gömlek,Mavi,S,
    B,M12,Gömlek,Mavi,S,
    C,OX-7,Gömlek,Mavi,S,
    D,Dar Kalıp,Gömlek,Mavi,S,
    E,Keten,Gömlek,Mavi,S,
    """

  listings = """
    L1,P1,Gömlek M12,Mavi,S,
    L2,P2,"m1, Erkek Gömlek",Mavi,S,
    L3,P3,Gömlek (OX-7),Mavi,S,
    L4,P4,ERKEK DAR   kalıp GÖMLEK,Mavi,S,
    L5,P5,Gömlek/KETEN'den,Mavi,S,
    L6,P6,Gömlek M123,Mavi,S,
    L7,P7,Ketenli Gömlek,Mavi,S,
    L8,P8,Gömlek ÖM1,Mavi,S,
    L9,P9,Gömlek OX 7,Mavi,S,
    L10,P10,Ketenli değil saf Keten,Mavi,S,
    """

  expect run_on("matches --csv --long-titles", variants, listings) == CommandResult {
    stdout: """
      \u{feff}listing,page,color,size,sku,result
      L1,P1,Mavi,S,B,by_options
      L2,P2,Mavi,S,A,by_options
      L3,P3,Mavi,S,C,by_options
      L4,P4,Mavi,S,D,by_options
      L5,P5,Mavi,S,E,by_options
      L6,P6,Mavi,S,,unknown_page
      L7,P7,Mavi,S,,unknown_page
      L8,P8,Mavi,S,,unknown_page
      L9,P9,Mavi,S,,unknown_page
      L10,P10,Mavi,S,E,by_options

      """,
  }
}

test "a long title chooses among a merged page's families" with scenarios {
  variants = """
    OX-S,Oxford,Gömlek,Mavi,S,101
    OX-M,Oxford,Gömlek,Mavi,M,
    OX-L,Oxford,Gömlek,Mavi,L,
    KT-M,Keten,Gömlek,Mavi,M,
    KT-L,Keten,Gömlek,Mavi,L,
    KT-XL,Keten,Gömlek,Mavi,XL,201
    """

  listings = """
    L1,P1,Erkek Oxford Gömlek,Mavi,S,101
    L2,P1,Erkek Oxford Gömlek,Mavi,M,
    L3,P1,Yazlık Keten Gömlek,Mavi,L,
    L4,P1,Yazlık Keten Gömlek,Mavi,XL,201
    """

  expect run_on("matches --csv --long-titles", variants, listings) == CommandResult {
    stdout: """
      \u{feff}listing,page,color,size,sku,result
      L1,P1,Mavi,S,OX-S,by_barcode
      L2,P1,Mavi,M,OX-M,by_options
      L3,P1,Mavi,L,KT-L,by_options
      L4,P1,Mavi,XL,KT-XL,by_barcode

      """,
  }
}

test "a long title is reported as its name would be, and is quoted in full" with scenarios {
  variants = """
    OX-S,Oxford,Gömlek,Mavi,S,101
    OX-M,Oxford,Gömlek,Mavi,M,102
    OX-L,Oxford,Gömlek,Mavi,L,103
    KT-S,Keten,Gömlek,Bej,S,201
    KT-M,Keten,Gömlek,Bej,M,
    """

  listings = """
    L1,P1,Erkek Oxford Gömlek,Blue,36,101
    L2,P1,Oxford Gömlek Mavi,Blue,38,102
    L3,P1,Yazlık Keten Gömlek,Blue,40,103
    L4,P1,Oxford,Blue,36,
    L5,P1,Keten Gömlek Bej,Beige,38,
    L6,P2,Yazlık Keten Gömlek,Beige,36,201
    """

  expect run_on("check --long-titles", variants, listings) == CommandResult {
    exit_code: 1,
    stdout: """
      Variants on the wrong page (1): may send the wrong item
        Beige / 38 has the title of Keten (Gömlek), on a page for Oxford (Gömlek). It belongs on P2.
          page P1; listing L5

      Titles that name another product (1): may send the wrong item
        Blue / 40 sends Oxford (Gömlek) in Mavi / L, but its title is Yazlık Keten Gömlek.
          page P1; listing L3; SKU OX-L

      Missing combinations (1)
        Keten (Gömlek) in Bej / M has no listing. It would be Beige / 38.
          page P2; SKU KT-M

      Duplicate offers (1)
        Oxford (Gömlek) in Mavi / S is offered 2 times.
          page P1; listings L1, L4; SKU OX-S

      Matched 5 of 6 listings, and found 4 problems.

      """,
  }
}

test "a stray's long title is quoted in full if several families have its name" with scenarios {
  variants = "{ketens}A,Oxford,Gömlek,Mavi,S,\nB,Oxford,Ayakkabı,Mavi,40,"
  listings = "L1,P1,Saf Keten,Mavi,S,301\nL2,P1,Saf Keten,Mavi,M,302\nL3,P1,Erkek  OXFORD,Mavi,L,"
  expect run_on("check --long-titles", variants, listings).stdout
    .contains("Mavi / L has the title Erkek  OXFORD, on a page for Keten (Gömlek).")
}

test "a title with two names, one of them its page's, is read as it is without --long-titles"
    with scenarios {
  listings = """
    L1,P1,Keten Oxford,Mavi,S,101
    L2,P1,Keten Oxford,Mavi,M,
    L3,P2,Oxford Keten,Mavi,L,
    """

  command = each("check", "matches", "options")
  expect run_on("{command} --long-titles", oxfords + ketens, listings)
    == run_on(command, oxfords + ketens, listings)
}

test "a title with two names is reported on a third family's page" with scenarios {
  variants = """
    OX-S,Oxford,Gömlek,Mavi,S,1
    OX-M,Oxford,Gömlek,Mavi,M,2
    OX-L,Oxford,Gömlek,Mavi,L,
    OX-XL,Oxford,Gömlek,Mavi,XL,
    KT-S,Keten,Gömlek,Bej,S,3
    PO-S,Polo,Gömlek,Siyah,S,4
    """

  listings = """
    A,P1,Erkek Oxford Gömlek,Mavi,S,1
    B,P1,Polo Yaka Keten Gömlek,Mavi,M,2
    C,P1,Polo Yaka Keten Gömlek,Mavi,L,
    D,P1,Polo Yaka Oxford Gömlek,Mavi,XL,
    E,P2,Keten Gömlek,Bej,S,3
    F,P3,Polo Gömlek,Siyah,S,4
    """

  expect run_on("check --long-titles", variants, listings) == CommandResult {
    exit_code: 1,
    stdout: """
      Variants on the wrong page (1): may send the wrong item
        Mavi / L has the title Polo Yaka Keten Gömlek, on a page for Oxford (Gömlek).
          page P1; listing C

      Titles that name another product (1): may send the wrong item
        Mavi / M sends Oxford (Gömlek) in Mavi / M, but its title is Polo Yaka Keten Gömlek.
          page P1; listing B; SKU OX-M

      Missing combinations (1)
        Oxford (Gömlek) in Mavi / L has no listing.
          page P1; SKU OX-L

      Matched 5 of 6 listings, and found 3 problems.

      """,
  }
}

test "a title with two names chooses among a merged page's families, and places no page"
    with scenarios {
  variants = """
    OX-S,Oxford,Gömlek,Mavi,S,1
    OX-M,Oxford,Gömlek,Mavi,M,
    KT-M,Keten,Gömlek,Mavi,M,
    KT-L,Keten,Gömlek,Mavi,L,2
    PO-S,Polo,Gömlek,Mavi,S,
    """

  listings = """
    A,P1,Erkek Oxford Gömlek,Mavi,S,1
    B,P1,Yazlık Keten Gömlek,Mavi,L,2
    C,P1,Polo Yaka Keten Gömlek,Mavi,M,
    D,P2,Polo Yaka Keten Gömlek,Mavi,S,
    """

  expect run_on("matches --csv --long-titles", variants, listings) == CommandResult {
    stdout: """
      \u{feff}listing,page,color,size,sku,result
      A,P1,Mavi,S,OX-S,by_barcode
      B,P1,Mavi,L,KT-L,by_barcode
      C,P1,Mavi,M,KT-M,by_options
      D,P2,Mavi,S,,unknown_page

      """,
  }
}
