import server/scenarios { CommandResult }
import ./findings { Kind }
import ./main { run_on }
import ./shop { Shop, translation_headings }

const oxford = """
  KS,Oxford,Gömlek,Kırmızı,S,1
  KM,Oxford,Gömlek,Kırmızı,M,2
  MS,Oxford,Gömlek,Mavi,S,3
  MM,Oxford,Gömlek,Mavi,M,4

  """

const oxford_page = "a,P,Red,36,1\nb,P,Red,38,2\nc,P,Blue,36,3\nd,P,Blue,38,4\n"

// Each finding of one kind, as its pages, listings, SKUs and detail.
fn found_in(kind: Kind, example: Shop) -> List<Text> {
  example.printed().check.filter(row => row[0] == kind.name).map(row => row[2..].join("|"))
}

fn found(kind: Kind, variants: Str, listings: Str, given: Str = "") -> List<Text> {
  found_in(kind, Shop(variants, listings, given))
}

test "a sound page has no findings" { expect found(each(Kind.all), oxford, oxford_page) == [] }

test "a variant on the wrong page" {
  expect found(
    :wrong_page,
    "{oxford}T,Keten,Gömlek,Bej,S,5",
    "{oxford_page}x,P,Red,36,5\ny,Q,Beige,36,5",
  )
    == [
      "P|x|T|Red / 36 sends Keten (Gömlek) in Bej / S, on a page for Oxford (Gömlek). It belongs on Q.",
    ]
}

test "a stray that only its title identifies keeps no variant from being missing" {
  // It has no barcode, an unknown one, or one that the seller repeats.
  barcode = each("", "99", "6")
  example = Shop.titled(
    "{oxford}T,Keten,Gömlek,Mavi,S,5\nU,Keten,Gömlek,Mavi,M,6\nV,Keten,Gömlek,Mavi,L,6",
    """
      a,P,Oxford,Red,36,1
      b,P,Oxford,Red,38,2
      c,P,Oxford,Blue,36,3
      x,P,KETEN,Blue,38,{barcode}
      y,Q,Keten,Blue,36,5
      """,
  )

  expect found_in(:wrong_page, example) == [
    "P|x||Blue / 38 has the title of Keten (Gömlek), on a page for Oxford (Gömlek). It belongs on Q.",
  ]
  expect found_in(:missing, example) == [
    "P||MM|Oxford (Gömlek) in Mavi / M has no listing. It would be Blue / 38.",
    "Q||U|Keten (Gömlek) in Mavi / M has no listing. It would be Blue / 38.",
    "Q||V|Keten (Gömlek) in Mavi / L has no listing.",
  ]
}

test "options that name another variant" {
  expect found(:wrong_option, "{oxford}T,Oxford,Gömlek,Bej,L,5", "{oxford_page}x,P,Mavi,38,5")
    == ["P|x|T|Mavi / 38 sends Oxford (Gömlek) in Bej / L, but it's shown as Mavi and 38 means M."]
}

test "a clash is one finding" {
  expect found(:clash, oxford, "a,P,Red,36,1\nb,P,RED,36,3")
    == ["P|a, b|KS, MS|Red / 36 stands for more than one variant."]
}

test "each combination that clashes is a finding of its own" {
  listings = "a,P,Red,36,1\nb,P,Red,36,3\nc,P,Red,38,2\nd,P,Red,38,4"
  expect found(:clash, oxford, listings).map(clash => copy clash[..6]) == ["P|a, b", "P|c, d"]
}

test "a barcode that doesn't fit" {
  expect found(:wrong_barcode, oxford, "{oxford_page}x,P,Red,36,099")
    == ["P|x|KS|Red / 36 means Oxford (Gömlek) in Kırmızı / S, whose barcode isn't 099."]
}

test "a combination that the seller lacks" {
  expect found(
    :not_made,
    "{oxford}T,Oxford,Gömlek,Mavi,L,5",
    "{oxford_page}x,P,Blue,40,5\ny,P,Red,40,",
  ) == ["P|y||Red / 40 isn't a variant of Oxford (Gömlek)."]
}

test "a lone listing that gives a color a second label" {
  expect found(:doubtful_option, "{oxford}T,Oxford,Gömlek,Mavi,L,5", "{oxford_page}x,P,Green,40,5")
    == [
      "P|x|T|Green / 40 sends Oxford (Gömlek) in Mavi / L, but other barcodes leave Green in doubt.",
    ]
}

test "listings and pages that can't be placed" {
  listings = "{oxford_page}x,P,Red,40,\ny,Q,Red,36,\nz,Q,Red,38,"
  expect found(:unmatched, oxford, listings)
    == ["P|x||Red / 40 can't be translated, since no barcode settles 40."]
  expect found(:unknown_page, oxford, listings) == ["Q|y, z||Nothing ties Q to a family."]
}

test "split and merged families" {
  variants = "{oxford}T,Keten,Gömlek,Bej,S,5"
  listings = "a,P,Red,36,1\nb,P,Red,38,2\nc,Q,Blue,36,3\nd,Q,Blue,38,4\nx,Q,Beige,36,5"
  expect found(:split, variants, listings) == ["P, Q|||Oxford (Gömlek) is spread over 2 pages."]
  expect found(:merged, variants, listings)
    == ["Q|||One page holds Oxford (Gömlek), Keten (Gömlek)."]
}

test "a missing combination is named in the marketplace's words, on its color's page" {
  expect found(:missing, oxford, "a,P,Red,36,1\nb,P,Red,38,2\nc,Q,Blue,36,3")
    == ["Q||MM|Oxford (Gömlek) in Mavi / M has no listing. It would be Blue / 38."]
}

test "a missing combination may be a listing that couldn't be matched" {
  expect found(:missing, "{oxford}T,Oxford,Gömlek,Mavi,L,", "{oxford_page}x,P,Blue,40,") == [
    "P||T|Oxford (Gömlek) in Mavi / L has no listing. It may be one of the page's unmatched listings.",
  ]
}

test "a family with no page is one finding" {
  expect found(:missing, oxford, "") == ["||KS, KM, MS, MM|No page is known for Oxford (Gömlek)."]
}

test "a variant with a faulty listing isn't also missing" {
  expect found(:missing, "{oxford}T,Oxford,Gömlek,Mavi,L,5", "{oxford_page}x,P,Blue,38,5") == []
}

test "duplicates are found across pages, with or without a barcode" {
  expect found(:duplicate, oxford, "{oxford_page}x,P,RED,36,\ny,Q,Red,36,1")
    == ["P, Q|a, x, y|KS|Oxford (Gömlek) in Kırmızı / S is offered 3 times."]
}

test "a barcode that the seller repeats" {
  expect found(:shared_barcode, "{oxford}T,Keten,Gömlek,Bej,S,04", oxford_page)
    == ["||MM, T|4 is on 2 variants, so it identifies none of them."]
}

test "one label for two colors, each on its own page" {
  expect found(
    :unusual_option,
    oxford,
    "a,P,Dark,36,1\nb,P,Dark,38,2\nc,Q,Dark,36,3\nd,Q,Dark,38,4",
  )
    == [
      "P|a, b|KS, KM|Dark is Kırmızı here, but not on every page of Oxford (Gömlek).",
      "Q|c, d|MS, MM|Dark is Mavi here, but not on every page of Oxford (Gömlek).",
    ]
}

test "a size that goes against its category" {
  variants = "{oxford}T,Keten,Gömlek,Bej,M,5\nU,İpek,Gömlek,Bej,S,6"
  listings = "{oxford_page}x,Q,Beige,38,5\ny,R,Beige,38,6"
  expect found(:unusual_option, variants, listings)
    == ["R|y|U|38 is S in İpek (Gömlek), but is usually M."]
  expect found(:unusual_option, variants.replace("İpek,Gömlek", "İpek,Elbise"), listings) == []
}

test "two sizes that are swapped in every color" {
  expect found(:unusual_option, oxford, "a,P,Red,M,1\nb,P,Red,S,2\nc,P,Blue,M,3\nd,P,Blue,S,4") == [
    "P|a, c|KS, MS|M is S in Oxford (Gömlek), but is usually M.",
    "P|b, d|KM, MM|S is M in Oxford (Gömlek), but is usually S.",
  ]
}

test "a missing combination is put on the page that sorts first, whichever is listed first" {
  (first, second) = each(("P", "Q"), ("Q", "P"))
  gaps = found(:missing, oxford, "a,{first},Red,36,1\nb,{second},Red,36,1")
  expect gaps.map(gap => copy gap[..5]) == ["P||KM", "P||MS", "P||MM"]
}

test "a barcode that fits neither of two twins names the SKU that sorts first" {
  twin = "T,Oxford,Gömlek,Kırmızı,S,5\n"
  expect found(:wrong_barcode, each(twin + oxford, oxford + twin), "{oxford_page}x,P,Red,36,99")
    == ["P|x|KS|Red / 36 means Oxford (Gömlek) in Kırmızı / S, whose barcode isn't 99."]
}

test "an unusual option is one finding, however it's spelled" {
  variants = oxford.replace("Mavi,S", "Mavi,s")
  expect found(:unusual_option, variants, "a,P,Red,M,1\nc,P,Blue,m,3")
    == ["P|a, c|KS, MS|M is S in Oxford (Gömlek), but is usually M."]
}

// Oxford is the name of a shirt and of a shoe.
const namesakes = """
  {oxford}A,Oxford,Ayakkabı,Siyah,42,5
  TS,Keten,Gömlek,Mavi,S,6
  TM,Keten,Gömlek,Mavi,M,7
  TL,Keten,Gömlek,Bej,M,8
  """

const keten_page = "t,Q,Keten,Blue,36,6\nu,Q,Keten,Beige,38,8\n"

test "a stray doesn't take over a page whose title two families share" {
  listings = "{keten_page}a,P,Oxford,Red,36,1\nb,P,Oxford,Red,38,2\nx,P,Keten,Blue,38,7"
  expect found_in(:wrong_page, Shop.titled(namesakes, listings)) == [
    "P|x|TM|Blue / 38 sends Keten (Gömlek) in Mavi / M, on a page for Oxford (Gömlek). It belongs on Q.",
  ]
}

test "nor does it if no barcode says which of the two the page is for" {
  listings = "{keten_page}a,P,Oxford,Red,36,\nb,P,Oxford,Red,38,\nx,P,Keten,Blue,38,7"
  example = Shop.titled(namesakes, listings)
  expect found_in(:wrong_page, example) == [
    "P|x|TM|Blue / 38 sends Keten (Gömlek) in Mavi / M, on a page for another family. It belongs on Q.",
  ]
  expect found_in(:unknown_page, example) == ["P|a, b||Nothing ties P to a family."]
}

test "a listing with no barcode is a stray if no family with its title is on the page" {
  expect found_in(:wrong_page, Shop.titled(namesakes, "{keten_page}x,Q,Oxford,Blue,38,"))
    == ["Q|x||Blue / 38 has the title Oxford, on a page for Keten (Gömlek)."]
}

test "barcodes say which of two families with one name a page is for" {
  listings = "a,P,Oxford,Red,36,1\nb,P,Oxford,Red,38,2\nc,P,Oxford,Blue,36,3\nx,P,Oxford,Black,42,5"
  expect found_in(:wrong_page, Shop.titled(namesakes, listings))
    == ["P|x|A|Black / 42 sends Oxford (Ayakkabı) in Siyah / 42, on a page for Oxford (Gömlek)."]
}

test "a titled listing on a merged page is explained by its own family alone" {
  example = Shop.titled(namesakes, """
    a,P,Oxford,Red,36,1
    b,P,Oxford,Red,38,2
    t,P,Keten,Blue,36,6
    u,P,Keten,Beige,38,8
    x,P,Keten,Beige,36,
    y,P,Keten,Red,38,
    """)

  expect found_in(:not_made, example) == ["P|x||Beige / 36 isn't a variant of Keten (Gömlek)."]
  expect found_in(:unmatched, example)
    == ["P|y||Red / 38 can't be translated, since no barcode settles Red."]
}

test "a title that goes against its barcode is reported as the listing spells it" with scenarios {
  variants = """
    OX-M,Oxford,Gömlek,Mavi,M,101
    CH-30,Chino,Pantolon,Bej,30,201
    CH-32,Chino,Pantolon,Bej,32,202
    CH-34,Chino,Pantolon,Bej,34,203
    CH-36,Chino,Pantolon,Bej,36,204
    """

  listings = """
    L1,P1,Oxford,Blue,38,101
    L2,P2,Chino,Beige,30,201
    L3,P2,Chino,Beige,32,202
    L4,P2,OXFORD,Beige,34,203
    L5,P2,Erkek Pantolon,Beige,36,204
    """

  expect run_on("check", variants, listings) == CommandResult {
    exit_code: 1,
    stdout: """
      Titles that name another product (1): may send the wrong item
        Beige / 34 sends Chino (Pantolon) in Bej / 34, but its title is OXFORD.
          page P2; listing L4; SKU CH-34

      Matched 5 of 5 listings, and found 1 problem.

      """,
  }
}

test "a title that two families share is reported on a third one's listings" with scenarios {
  variants = """
    OX-S,Oxford,Gömlek,Mavi,S,101
    OX-M,Oxford,Gömlek,Mavi,M,102
    KT-S,Keten,Gömlek,Bej,S,301
    KT-M,Keten,Gömlek,Bej,M,302
    AY-42,Oxford,Ayakkabı,Siyah,42,401
    """

  listings = """
    L1,P1,Oxford,Blue,S,101
    L2,P1,Oxford,Blue,M,102
    L3,P1,Oxford,Beige,S,301
    L4,P1,Oxford,Beige,M,302
    L5,P2,Oxford,Black,42,401
    """

  expect run_on("check --csv", variants, listings) == CommandResult {
    exit_code: 1,
    stdout: """
      \u{feff}kind,wrong_item_risk,pages,listings,skus,detail
      wrong_title,yes,P1,L3,KT-S,"Beige / S sends Keten (Gömlek) in Bej / S, but its title is Oxford."
      wrong_title,yes,P1,L4,KT-M,"Beige / M sends Keten (Gömlek) in Bej / M, but its title is Oxford."
      merged,no,P1,,,"One page holds Oxford (Gömlek), Keten (Gömlek)."

      """,
  }
}

test "a wrong title is reported besides the listing's other findings" {
  example = Shop.titled(
    "{namesakes}\nML,Oxford,Gömlek,Mavi,L,9",
    """
      {keten_page}
      a,P,Oxford,Red,36,1
      b,P,Oxford,Blue,36,3
      c,P,Oxford,Blue,38,4
      x,P,keten,Green,40,9
      y,P,KETEN,Green,40,9
      """,
  )

  expect found_in(:wrong_title, example) == [
    "P|x|ML|Green / 40 sends Oxford (Gömlek) in Mavi / L, but its title is keten.",
    "P|y|ML|Green / 40 sends Oxford (Gömlek) in Mavi / L, but its title is KETEN.",
  ]
  expect found_in(:doubtful_option, example).size == 2 and found_in(:duplicate, example).size == 1
}

test "the summary writes its numbers alike" {
  example = Shop(
    List.filled_by(1000, at => "{at},F,C,,{at},{at + 1}").join("\n"),
    List.filled_by(1000, at => "{at},P,,{at},{at + 1}").join("\n"),
  )

  expect summary(example.reconciled(), example.findings())
    == "Matched 1,000 of 1,000 listings, and found 0 problems.\n"
}

test "a listing that a given meaning contradicts has a wrong option, unless it's on the wrong page" {
  variants = "{oxford}T,Keten,Gömlek,Bej,S,5\nU,Keten,Gömlek,Bej,M,"
  listings = "a,P,Red,36,1\nb,P,Red,38,2\nx,P,Beige,36,5\ny,Q,Beige,36,5"
  given = "Keten,Gömlek,size,36,M"
  expect found(:wrong_option, variants, listings, given)
    == ["Q|y|T|Beige / 36 sends Keten (Gömlek) in Bej / S, but 36 means M."]
  expect found(:wrong_page, variants, listings, given).size == 1
}

test "a given label that the barcodes go against is named before an unknown one" {
  expect found(
    :unmatched,
    oxford,
    "{oxford_page}x,P,{each("Red", "Pink")},38,",
    ",Gömlek,size,38,S",
  )[0].ends_with(" / 38 can't be translated, since the barcodes go against what's given for 38.")
}

test "a label with a given meaning is neither doubtful nor unusual" {
  (kind, listings, given) = each(
    (Kind.doubtful_option, "a,P,Red,36,1\nb,P,Red,38,4", ",Gömlek,color,Red,Kırmızı"),
    (
      :unusual_option,
      "a,P,Red,36,1\nb,P,Red,38,2\nc,Q,Red,36,3\nd,Q,Red,38,4",
      ",Gömlek,color,Red,Mavi",
    ),
    (:unusual_option, "a,P,Red,M,1", ",Gömlek,size,M,S"),
  )
  expect not found(kind, oxford, listings).is_empty()
  expect found(kind, oxford, listings, given).is_empty()
}

// The labels that are offered for the one missing variant, which is Mavi / M.
fn advice(given: Str) -> Text {
  [gap] = found(:missing, oxford, "a,P,Red,36,1\nb,P,Red,38,2\nc,P,Blue,36,3", given)
    else panic("one variant is missing")
  gap.cut_text("It would be ").1 else ""
}

test "a missing variant would be the label that's given, if there's just one" {
  navy = ",Gömlek,color,Navy,Mavi\n"
  expect advice("{navy}Oxford,Gömlek,size,Medium,M") == "Navy / Medium."
  expect advice("{navy},Gömlek,color,NAVY,Mavi\nOxford,Gömlek,color,Navy,Mavi") == "Navy / 38."
  expect advice("{navy},Gömlek,color,Azure,Mavi") == "Blue / 38."
  expect advice("{navy},Gömlek,color,Blue,Mavi") == "Blue / 38."
  expect advice("{navy},Gömlek,color,Azure,Mavi\nOxford,Gömlek,color,Azure,Kırmızı") == "Navy / 38."
}

test "a missing variant isn't offered a label that means something else" {
  expect advice(each(",Gömlek,color,Blue,Kırmızı", ",Gömlek,size,38,S")) == ""
  expect advice(",Gömlek,color,Kırmızı,Mavi") == "Blue / 38."
}

test "a row is unused only if it counts for no family" {
  rows = """
    ,Gömlek,color,Red,Mavi
    Oxford,Gömlek,color,Red,Kırmızı
    ,Gömlek,color,Mavi,Kırmızı
    ,Gömlek,color,Nowhere,Mavi
    ,Gömlek,Beden,,Mavi
    Oxford,Pantolon,color,Blue,Mavi
    """

  expect found(:unused_translation, oxford, oxford_page, rows) == [
    "|||(blank) is given as the size Mavi, which no variant of Gömlek has.",
    "|||Blue is given as the color Mavi, which no variant of Oxford (Pantolon) has.",
  ]
}

test "a row that counts for no family is reported once" with scenarios {
  variants = """
    OX-M,Oxford,Gömlek,Mavi,M,101
    OX-L,Oxford,Gömlek,Mavi,L,102
    """

  listings = """
    L1,P1,Oxford,Blue,S,101
    L2,P1,Oxford,Blue,M,102
    """

  rows = """
    Oxford,Gömlek,size,M,L
    ,Gömlek,color,Black,Siyha
    Oxfrod,Gömlek,size,S,M
    ,gömlek,renk,BLACK,siyha
    Oxford,Gömlek,color,Green,
    """

  expect run_on("check", variants, listings, translation_headings + rows) == CommandResult {
    exit_code: 1,
    stdout: """
      Translations that fit no variant (2)
        Black is given as the color Siyha, which no variant of Gömlek has.
        S is given as the size M, which no variant of Oxfrod (Gömlek) has.

      Matched 2 of 2 listings, and found 2 problems.

      """,
  }
}
