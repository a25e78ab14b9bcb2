import ./evidence { sightings_of }
import ./pages { Layout }
import ./shop { Shop }

const variants = """
  MS,Oxford,Gömlek,Mavi,S,1
  MM,Oxford,Gömlek,Mavi,M,2
  LS,Oxford,Gömlek,Lacivert,S,3
  LM,Oxford,Gömlek,Lacivert,M,4
  K,Keten,Gömlek,Mavi,S,5
  """

// Reads a color for the Oxford family.
fn reading(listings: Str, page: Str, label: Str) -> Reading {
  Shop { catalog, market, .. } = Shop(variants, listings)
  colors = Colors.learn(catalog, sightings_of(catalog, market, Layout(catalog, market)))
  colors.read(catalog, page, catalog.variants[0].family, Name(label))
}

test "a color is learned for all of a family's pages" {
  expect reading("a,P,Blue,S,1\nb,Q,Navy,S,3", each("P", "Q"), "BLUE")
    == :means(Name("Mavi"), :family)
}

test "a color isn't learned from another family" {
  expect reading("a,P,Navy,S,3\nb,P,Blue,S,5", "P", "Blue") == :unknown
}

test "a listing on another product's page teaches nothing" {
  Shop { catalog, market, .. } =
    Shop(variants, "a,P,Navy,S,3\nb,P,Navy,M,4\nc,P,Navy,L,5\nd,Q,Blue,S,5")
  seen = sightings_of(catalog, market, Layout(catalog, market))
  expect seen.map(one => "{one.page} {one.shown.color.text}") == ["P Navy", "P Navy", "Q Blue"]
}

test "a label that's one of the family's own colors means that color" {
  expect reading("a,P,Mavi,S,3\nb,P,Mavi,M,4", "P", "MAVİ") == :means(Name("Mavi"), :spelling)
  expect reading("a,P,Navy,S,3", "P", "MAVI") == :unknown
}

test "two barcodes give a page a meaning of its own" {
  listings = "a,P,Blue,S,1\nb,P,Blue,M,2\nc,Q,Blue,S,3\nd,Q,Blue,M,4"
  expect reading(listings, "P", "Blue") == :means(Name("Mavi"), :page)
  expect reading(listings, "Q", "Blue") == :means(Name("Lacivert"), :page)
  expect reading(listings, "R", "Blue") == :disputed
}

test "one barcode is enough to stop a page from taking the family's meaning" {
  expect reading("a,P,Blue,S,1\nb,P,Blue,M,2\nc,Q,Blue,S,3", "Q", "Blue") == :disputed
}
