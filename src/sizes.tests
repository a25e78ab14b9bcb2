import server/scenarios { CommandResult }
import ./evidence { sightings_of }
import ./main { run_on }
import ./pages { Layout }
import ./shop { Shop }

// A, B and C are shirts and T is trousers, each in S, M and L and on a page of its own. A word such
// as AM=38 is a listing with a barcode.
fn reading(listed: Str, family: Str, label: Str) -> Reading {
  var variants = "", listings = ""
  for name in ["A", "B", "C", "T"] {
    category = if name == "T" { "Pantolon" } else { "Gömlek" }
    for size in ["S", "M", "L"] {
      variants += "{name}{size},{name},{category},,{size},{name}{size}\n"
    }
  }

  for word in listed.words() { listings += "{word},{word[..1]},,{word[3..]},{word[..2]}\n" }

  Shop { catalog, market, .. } = Shop(variants, listings)
  sizes = Sizes.learn(sightings_of(catalog, market, Layout(catalog, market)))
  asked = catalog.variants.first_where(variant => variant.sku.starts_with(family))
    else panic("the family is one of the four")
  sizes.read(catalog, asked.family, Name(label))
}

test "a family's own barcodes outrank its category's" {
  expect reading("AM=38 BL=38 CL=38", "A", "38") == :means(Name("M"), :family)
}

test "a family borrows a size from its category" {
  expect reading("AS=36 BS=36 BM=38", each("A", "C"), "38") == :means(Name("M"), :category)
}

test "a size never spreads to another category" {
  expect reading("AS=36 AM=38 TS=36", "T", "38") == :unknown
  expect reading("AM=38", "T", "38") == :unknown
  expect reading("AM=38 BM=38 TL=38", "C", "38") == :means(Name("M"), :category)
}

test "a family that's sized differently borrows nothing" {
  expect reading("AS=38 BM=38 BL=40 CM=38 CL=40", "A", "40") == :unknown
}

test "a size that the family has a label for isn't borrowed" {
  expect reading("AM=M BM=38 CM=38", "A", "38") == :unknown
}

test "a size that the category's families disagree on isn't borrowed" {
  expect reading("BM=38 CL=38", "A", "38") == :disputed
}

test "a size's spelling counts only where sizes aren't translated" {
  expect reading("AS=S", each("A", "B", "T"), "l") == :means(Name("L"), :spelling)
  expect reading("AM=S", each("A", "B"), "L") == :unknown
  expect reading("AS=S", "A", "XL") == :unknown
}

test "another category's votes neither settle a size nor unsettle one" {
  expect reading("BM=38 CL=38 {each("TM=38", "TL=38")}", "A", "38") == :disputed
  expect reading("BM=38 TL=38", "A", "38") == :means(Name("M"), :category)
  expect reading("AS=S TM=S", "B", "L") == :means(Name("L"), :spelling)
}

test "a size that's spelled like the family's own isn't borrowed as one that it lacks"
    with scenarios {
  variants = """
    OX-M,Oxford,Gömlek,Mavi,M,101
    OX-L,Oxford,Gömlek,Mavi,L,102
    SL-38,Slim,Gömlek,Mavi,38,
    KT-M,Keten,Gömlek,Mavi,M,
    """

  listings = """
    L1,P1,Oxford,Mavi,38,101
    L2,P1,Oxford,Mavi,40,102
    L3,P2,Slim,Mavi,38,
    L4,P3,Keten,Mavi,38,
    L5,P3,Keten,Mavi,40,
    """

  expect run_on("matches --csv", variants, listings) == CommandResult {
    stdout: """
      \u{feff}listing,page,color,size,sku,result
      L1,P1,Mavi,38,OX-M,by_barcode
      L2,P1,Mavi,40,OX-L,by_barcode
      L3,P2,Mavi,38,,unmatched
      L4,P3,Mavi,38,KT-M,by_category_size
      L5,P3,Mavi,40,,not_made

      """,
  }
}
