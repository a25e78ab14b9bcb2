import ./sheet { BadExport }
import ./shop { seller_headings }

test "a family is a name within a category" {
  catalog = Catalog.read(
    seller_headings + """
      A,İpek,Gömlek,Mavi,S,
      B,İPEK,GÖMLEK,Mavi,M,
      C,IPEK,Gömlek,Mavi,M,
      D,İpek,Pantolon,Mavi,M,
      """
  )
  expect catalog.variants.map(variant => Int(variant.family)) == [0, 0, 1, 2]
}

test "only a barcode of its own identifies a variant" {
  catalog =
    Catalog.read("{seller_headings}A,F,C,Mavi,S,1\nB,F,C,Mavi,M,2\nC,F,C,Mavi,L,02\nD,F,C,,,")
  found = catalog.variants.map(variant => catalog.identify(variant.barcode).map(id => Int(id)))
  expect found == [some(0), none, none, none]
}

test "a variant needs a family and a category" {
  expect Catalog.read("{seller_headings}A,,C,Mavi,S,1") fails BadExport {
    line: 2,
    message: "family is empty",
  }

  expect Catalog.read("Stok Kodu;Model;Kategori;Renk;Beden;Barkod\nA;F;;Mavi;S;1") fails BadExport {
    line: 2,
    message: "Kategori is empty",
  }
}
