import server/scenarios { CommandResult }
import ./main { run_on }
import ./shop { Shop, translation_headings }

const three_families = """
  1,Oxford,Gömlek,Mavi,M,
  2,Oxford,Gömlek,Siyah,38,
  3,Keten,Gömlek,Mavi,M,
  4,Keten,Gömlek,Lacivert,L,
  5,Oxford,Ayakkabı,Mavi,38,
  """

// The label's given meaning in the Oxford shirt, the Keten shirt and the Oxford shoe.
fn meanings(rows: Str, option: Option, label: Str) -> List<Text> {
  example = Shop(three_families, "", rows)
  given = Given(example.catalog, example.rows)
  example.catalog.families.map(family => given.meaning(family, option, Name(label))?.text else "")
}

test "a row is for its family, or for each one in its category that makes its color or size" {
  expect meanings("OXFORD,gömlek,color,blue,MAVİ", :color, "Blue") == ["Mavi", "", ""]
  expect meanings(",Gömlek,color,Blue,Mavi", :color, "Blue") == ["Mavi", "Mavi", ""]
  expect meanings(",Gömlek,size,40,L", :size, "40") == ["", "L", ""]
  expect meanings(",Gömlek,size,40,L", :color, "40") == ["", "", ""]
  expect meanings(",Gömlek,color,Blue,MAVI", :color, "Blue") == ["", "", ""]
}

test "a family's own rows set its category's aside, but only if they count" {
  blue = ",Gömlek,color,Blue,Mavi\n"
  expect meanings("{blue}Keten,Gömlek,color,Blue,Lacivert", :color, "Blue")
    == ["Mavi", "Lacivert", ""]
  expect meanings("{blue}Keten,Gömlek,color,Blue,Siyah", :color, "Blue") == ["Mavi", "Mavi", ""]
}

test "rows that disagree give no meaning to a family that makes both" {
  blue = ",Gömlek,color,Blue,Mavi\n"
  expect meanings("{blue}{blue},Gömlek,color,Blue,Lacivert", :color, "Blue") == ["Mavi", "", ""]

  both = "Keten,Gömlek,color,Blue,Mavi\nKeten,Gömlek,color,Blue,Lacivert"
  expect meanings(blue + both, :color, "Blue") == ["Mavi", "", ""]
}

test "a label that's spelled like a color gets no given meaning, but one like a size does" {
  expect meanings(",Gömlek,color,Siyah,Mavi", :color, "Siyah") == ["", "Mavi", ""]
  expect meanings(",Gömlek,color,Mavi,Mavi", :color, "Mavi") == ["", "", ""]
  expect meanings(",Gömlek,size,38,M", :size, "38") == ["M", "M", ""]
}

test "a given color is matched in its family or category, and in no other" with scenarios {
  variants = """
    OX-MAV-M,Oxford,Gömlek,Mavi,M,101
    OX-SIY-M,Oxford,Gömlek,Siyah,M,
    KT-SIY-M,Keten,Gömlek,Siyah,M,
    KT-ANT-M,Keten,Gömlek,Antrasit,M,
    CH-SIY-32,Chino,Pantolon,Siyah,32,
    """

  listings = """
    L1,P1,Oxford,Blue,38,101
    L2,P1,Oxford,Black,38,
    L3,P2,Keten,Black,38,
    L4,P3,Chino,Black,32,
    """

  rows = """
    ,GÖMLEK,color,black,SİYAH
    Keten,Gömlek,renk,Black,Antrasit
    """

  expect run_on("matches --csv", variants, listings, translation_headings + rows) == CommandResult {
    stdout: """
      \u{feff}listing,page,color,size,sku,result
      L1,P1,Blue,38,OX-MAV-M,by_barcode
      L2,P1,Black,38,OX-SIY-M,by_translation
      L3,P2,Black,38,KT-ANT-M,by_category_size
      L4,P3,Black,32,,unmatched

      """,
  }
}

test "a label that's given as two colors is left to the barcodes where both are made"
    with scenarios {
  variants = """
    OX-LAC-M,Oxford,Gömlek,Lacivert,M,
    OX-LAC-L,Oxford,Gömlek,Lacivert,L,
    KT-MAV-M,Keten,Gömlek,Mavi,M,301
    KT-MAV-L,Keten,Gömlek,Mavi,L,
    KT-LAC-L,Keten,Gömlek,Lacivert,L,
    SL-MAV-M,Slim,Gömlek,Mavi,M,
    SL-MAV-L,Slim,Gömlek,Mavi,L,
    SL-LAC-L,Slim,Gömlek,Lacivert,L,
    """

  listings = """
    L1,P1,Oxford,Blue,L,
    L2,P2,Keten,Blue,M,301
    L3,P2,Keten,Blue,L,
    L4,P3,Slim,Blue,L,
    L5,P3,Slim,Mavi,L,
    """

  rows = """
    ,Gömlek,color,Blue,Mavi
    ,Gömlek,color,Blue,Lacivert
    ,Gömlek,color,Mavi,Lacivert
    """

  expect run_on("matches --csv", variants, listings, translation_headings + rows) == CommandResult {
    stdout: """
      \u{feff}listing,page,color,size,sku,result
      L1,P1,Blue,L,OX-LAC-L,by_translation
      L2,P2,Blue,M,KT-MAV-M,by_barcode
      L3,P2,Blue,L,KT-MAV-L,by_options
      L4,P3,Blue,L,,unmatched
      L5,P3,Mavi,L,SL-MAV-L,by_options

      """,
  }
}

test "a given size outranks a borrowed or spelled one, and teaches no other family" with scenarios {
  variants = """
    OX-M,Oxford,Gömlek,Mavi,M,101
    SL-38,Slim,Gömlek,Mavi,38,
    KT-M,Keten,Gömlek,Mavi,M,
    KT-L,Keten,Gömlek,Mavi,L,
    PP-M,Poplin,Gömlek,Mavi,M,
    PP-L,Poplin,Gömlek,Mavi,L,
    BS-S,Basic,Tişört,Mavi,S,
    BS-M,Basic,Tişört,Mavi,M,
    BS-XL,Basic,Tişört,Mavi,XL,
    """

  listings = """
    L1,P1,Oxford,Mavi,38,101
    L2,P2,Slim,Mavi,38,
    L3,P3,Keten,Mavi,38,
    L4,P4,Poplin,Mavi,38,
    L5,P5,Basic,Mavi,S,
    L6,P5,Basic,Mavi,XL,
    """

  rows = """
    model;kategori;option;marketplace;seller
    Slim;Gömlek;size;38;38
    Keten;Gömlek;beden;38;L
    ;Tişört;SIZE;S;M
    """

  expect run_on("matches --csv", variants, listings, rows) == CommandResult {
    stdout: """
      \u{feff}listing,page,color,size,sku,result
      L1,P1,Mavi,38,OX-M,by_barcode
      L2,P2,Mavi,38,SL-38,by_translation
      L3,P3,Mavi,38,KT-L,by_translation
      L4,P4,Mavi,38,PP-M,by_category_size
      L5,P5,Mavi,S,BS-M,by_translation
      L6,P5,Mavi,XL,BS-XL,by_options

      """,
  }
}

test "two colors that are swapped in every size are found by their given meanings" with scenarios {
  variants = """
    OX-KIR-M,Oxford,Gömlek,Kırmızı,M,101
    OX-KIR-L,Oxford,Gömlek,Kırmızı,L,
    OX-MAV-M,Oxford,Gömlek,Mavi,M,103
    OX-MAV-L,Oxford,Gömlek,Mavi,L,104
    """

  listings = """
    L1,P1,Oxford,Blue,38,101
    L2,P1,Oxford,Blue,40,
    L3,P1,Oxford,Red,38,103
    L4,P1,Oxford,Red,40,104
    """

  rows = """
    ,Gömlek,color,Red,Kırmızı
    ,Gömlek,color,Blue,Mavi
    """

  expect run_on("check", variants, listings, translation_headings + rows) == CommandResult {
    exit_code: 1,
    stdout: """
      Options that name another variant (3): may send the wrong item
        Blue / 38 sends Oxford (Gömlek) in Kırmızı / M, but Blue means Mavi.
          page P1; listing L1; SKU OX-KIR-M
        Red / 38 sends Oxford (Gömlek) in Mavi / M, but Red means Kırmızı.
          page P1; listing L3; SKU OX-MAV-M
        Red / 40 sends Oxford (Gömlek) in Mavi / L, but Red means Kırmızı.
          page P1; listing L4; SKU OX-MAV-L

      Missing combinations (1)
        Oxford (Gömlek) in Kırmızı / L has no listing. It would be Red / 40. It may be one of the page's unmatched listings.
          page P1; SKU OX-KIR-L

      Unmatched listings (1)
        Blue / 40 can't be translated, since the barcodes go against what's given for Blue.
          page P1; listing L2

      Matched 0 of 4 listings, and found 5 problems.

      """,
  }
}
