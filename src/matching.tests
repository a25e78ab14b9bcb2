import server/scenarios { CommandResult }
import ./main { run_on }
import ./shop { Shop }

// Each listing's SKU, if it's matched, and its result.
fn results_of(example: Shop) -> List<Text> {
  example.printed().matches.map(row => copy "{row[4]} {row[5]}".trim())
}

fn results(variants: Str, listings: Str, given: Str = "") -> List<Text> {
  results_of(Shop(variants, listings, given))
}

const two_blues = """
  MS,Oxford,Gömlek,Mavi,S,1
  LS,Oxford,Gömlek,Lacivert,S,2
  """

test "a barcode matches a listing to its variant" {
  expect results(two_blues, "a,P,Navy,36,2\nb,P,Blue,36,01\nc,P,Pink,50,")
    == ["LS by_barcode", "MS by_barcode", "unmatched"]
}

test "two variants offered as one combination are both left unmatched" {
  expect results(two_blues, "a,P,Blue,36,1\nb,P,BLUE,36,2\nc,P,blue,36,1")
    == ["clash", "clash", "clash"]
}

test "the same options on another page are another combination" {
  expect results(two_blues, "a,P,Blue,36,1\nb,Q,Blue,36,2") == ["MS by_barcode", "LS by_barcode"]
}

test "a variant on another product's page isn't matched, and doesn't clash" {
  variants = "{two_blues}\nCS,Chino,Pantolon,Mavi,S,3"
  expect results(variants, "a,P,Blue,36,1\nb,P,Navy,36,2\nc,P,Blue,36,3\nd,Q,Blue,36,")
    == ["MS by_barcode", "LS by_barcode", "wrong_page", "unknown_page"]
}

const oxford = """
  KS,Oxford,Gömlek,Kırmızı,S,1
  KM,Oxford,Gömlek,Kırmızı,M,2
  MS,Oxford,Gömlek,Mavi,S,3
  MM,Oxford,Gömlek,Mavi,M,
  YS,Oxford,Gömlek,Yeşil,S,4
  KL,Oxford,Gömlek,Kırmızı,L,5

  """

// The result for one more listing, after some that teach Red, Blue, Green, 36 and 38.
fn result_for(listing: Str, more_variants: Str = "", more_listings: Str = "") -> Text {
  taught = "a,P,Red,36,1\nb,P,Red,38,2\nc,P,Blue,36,3\nd,P,Green,36,4\n"
  results(oxford + more_variants, "{taught}{more_listings}\nx,{listing}").last()
    else panic("x is there")
}

test "a listing with no barcode is matched by what the others taught" {
  expect result_for("P,BLUE,38,") == "MM by_options"
  expect result_for("P,MAVİ,38,") == "MM by_options"
  expect result_for(each("P,Pink,38,", "P,MAVI,38,", "P,Red,40,")) == "unmatched"
  expect result_for("P,Green,38,") == "not_made"
}

test "a size is borrowed from the category, and from no other" {
  expect result_for("P,Red,40,", "T,Keten,Gömlek,Bej,L,9", "t,Q,Beige,40,9")
    == "KL by_category_size"
  expect result_for("P,Red,40,", "T,Keten,Pantolon,Bej,L,9", "t,Q,Beige,40,9") == "unmatched"
}

test "a family with barcodes doesn't borrow a size that it lacks for one that it makes" {
  variants = "T,Slim,Gömlek,Bej,S,8\nU,Slim,Gömlek,Bej,38,"
  expect result_for("Q,Beige,38,", variants, "t,Q,Beige,36,8") == "unmatched"
  expect result_for("Q,Beige,38,", "{variants}\nV,Slim,Gömlek,Bej,M,", "t,Q,Beige,36,8")
    == "V by_category_size"
}

test "a listing whose labels mean another variant isn't matched" {
  expect result_for("P,Red,36,3") == "wrong_option"
  expect result_for("P,Red,36,5") == "wrong_option"
}

test "a barcode that the seller doesn't know only fits a variant that has none" {
  expect result_for("P,Blue,38,77") == "MM by_options"
  expect result_for("P,Blue,36,77") == "wrong_barcode"
}

test "a barcode on several variants fits only those" {
  twins = "YM,Oxford,Gömlek,Yeşil,M,8\nYL,Oxford,Gömlek,Yeşil,L,8"
  expect result_for("P,Green,38,8", twins) == "YM by_options"
  expect result_for("P,Blue,38,8", twins) == "wrong_barcode"
}

test "two SKUs with the same options can't be told apart" {
  expect result_for("P,Blue,38,", "MM2,Oxford,Gömlek,Mavi,M,") == "unmatched"
}

test "on a merged page, a listing is matched only if the other family can't have it" {
  keten = "T,Keten,Gömlek,Bej,S,9\n"
  merged = "t,P,Beige,36,9"
  expect result_for("P,Blue,38,", keten, merged) == "MM by_options"
  expect result_for("P,Blue,38,", keten + "U,Keten,Gömlek,Mavi,M,", merged) == "unmatched"
}

test "nothing is inferred on a page that seems to have another size chart" {
  expect result_for("Q,Blue,38,", more_listings: "e,Q,Red,40,5") == "MM by_options"
  expect result_for("Q,Blue,38,", more_listings: "e,Q,Red,36,5") == "unmatched"
}

test "repeating a listing neither hides another size chart nor suggests one" {
  odd = "e,Q,Red,36,5\n"
  expect result_for("Q,Blue,38,", more_listings: "{odd}f,Q,Red,38,2\ng,Q,Red,38,2") == "unmatched"
  expect result_for("Q,Blue,38,", more_listings: "{odd}f,Q,Red,36,5\ng,Q,Red,38,2\nh,Q,Blue,36,3")
    == "MM by_options"
}

fn titled_results(variants: Str, listings: Str) -> List<Text> {
  results_of(Shop.titled(variants, listings))
}

test "a title places a page that has no barcodes" {
  variants = "{oxford}T,İpek,Gömlek,Sarı,M,"
  expect titled_results(variants, "a,P,,Red,38,2\nx,Q,İPEK,SARI,38,")
    == ["KM by_barcode", "T by_category_size"]
  expect titled_results(variants, "x,Q,IPEK,SARI,M,") == ["unknown_page"]
  expect titled_results("{variants}\nU,İpek,Elbise,Sarı,M,", "x,Q,İpek,SARI,M,") == ["unknown_page"]
}

test "a title outranks a stray barcode" {
  listings = "a,P,,Red,36,1\nx,Q,İpek,Red,38,2\ny,Q,İpek,Sarı,36,"
  expect titled_results("{oxford}T,İpek,Gömlek,Sarı,S,", listings)
    == ["KS by_barcode", "wrong_page", "T by_category_size"]
}

test "a barcode outranks its own listing's title" {
  listings = "a,P,Oxford,Red,36,1\nb,P,Oxford,Red,38,2\nx,P,İpek,Blue,36,3\ny,Q,İpek,Sarı,36,"
  expect titled_results("{oxford}T,İpek,Gömlek,Sarı,S,", listings)
    == ["KS by_barcode", "KM by_barcode", "MS by_barcode", "T by_category_size"]
}

test "on a merged page, a listing isn't matched to a family that its title doesn't name"
    with scenarios {
  variants = """
    OX-S,Oxford,Gömlek,Mavi,S,101
    OX-M,Oxford,Gömlek,Mavi,M,102
    OX-L,Oxford,Gömlek,Mavi,L,
    KT-M,Keten,Gömlek,Bej,M,301
    KT-L,Keten,Gömlek,Bej,L,302
    """

  listings = """
    L1,P1,Oxford,Blue,36,101
    L2,P1,Oxford,Blue,38,102
    L3,P1,Keten,Beige,38,301
    L4,P1,Keten,Beige,40,302
    L5,P1,Keten,Blue,40,
    """

  expect run_on("matches --csv", variants, listings) == CommandResult {
    stdout: """
      \u{feff}listing,page,color,size,sku,result
      L1,P1,Blue,36,OX-S,by_barcode
      L2,P1,Blue,38,OX-M,by_barcode
      L3,P1,Beige,38,KT-M,by_barcode
      L4,P1,Beige,40,KT-L,by_barcode
      L5,P1,Blue,40,,unmatched

      """,
  }
}

test "a title chooses among a merged page's families, and two that look alike still clash"
    with scenarios {
  variants = """
    OX-S,Oxford,Gömlek,Mavi,S,101
    OX-M,Oxford,Gömlek,Mavi,M,
    OX-L,Oxford,Gömlek,Mavi,L,
    OX-XL,Oxford,Gömlek,Mavi,XL,
    KT-XS,Keten,Gömlek,Mavi,XS,301
    KT-M,Keten,Gömlek,Mavi,M,
    KT-L,Keten,Gömlek,Mavi,L,
    KT-XL,Keten,Gömlek,Mavi,XL,
    """

  listings = """
    L1,P1,Oxford,Blue,S,101
    L2,P1,Keten,Blue,XS,301
    L3,P1,KETEN,Blue,M,
    L4,P1,Oxford,Blue,L,
    L5,P1,Keten,Blue,L,
    L6,P1,,Blue,XL,
    """

  expect run_on("matches --csv", variants, listings) == CommandResult {
    stdout: """
      \u{feff}listing,page,color,size,sku,result
      L1,P1,Blue,S,OX-S,by_barcode
      L2,P1,Blue,XS,KT-XS,by_barcode
      L3,P1,Blue,M,KT-M,by_options
      L4,P1,Blue,L,,clash
      L5,P1,Blue,L,,clash
      L6,P1,Blue,XL,,unmatched

      """,
  }
}

const swapped = "a,P,Blue,36,1\nb,P,Blue,38,2\n"

test "a given meaning outranks the barcodes of a listing that one identifies" {
  expect results(oxford, "{swapped}c,P,Blue,40,5\nd,P,Blue,36,3", ",Gömlek,color,Blue,Mavi")
    == ["wrong_option", "wrong_option", "wrong_option", "MS by_barcode"]
}

test "a given meaning isn't used without a barcode where the family's own settle another" {
  expect results(oxford, "{swapped}x,P,Blue,38,", ",Gömlek,color,Blue,Mavi")[2] == "unmatched"
  expect results(oxford, "{swapped}x,P,Mavi,38,", ",Gömlek,size,38,S")[2] == "unmatched"
}

test "a given meaning settles a label that the barcodes leave in doubt" {
  listings = "a,P,Blue,38,2\nb,P,Blue,36,3\nx,P,Blue,38,"
  expect results(oxford, listings, ",Gömlek,color,Blue,Mavi")
    == ["wrong_option", "MS by_barcode", "MM by_translation"]
}

test "on a crowded page, each family that a label is given for is asked" {
  variants = List.filled_by(9, n => "S{n},F{n},C,R{n},S,{n + 1}\nM{n},F{n},C,R{n},M,").join("\n")
  listings = List.filled_by(9, n => "{n},P,R{n},S,{n + 1}\n").join("") + "x,P,Red,M,"
  red = each(",C,color,Red,R1", "F1,C,color,Red,R1")
  expect results(variants, listings, red)[9] == "M1 by_translation"
  expect results(variants, listings, "{red}\n,C,color,Red,R2")[9] == "unmatched"
}
