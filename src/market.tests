import ./sheet { BadExport }

test "the option columns may have the marketplace's own headings" {
  export = "listing,page,color,Shade,Fit,barcode\nL1,P1,x,Navy,,"
  expect Market.read(export) fails BadExport {
    line: 1,
    message: "no column is named size or beden",
  }

  read_in = Market.read(export, OptionHeadings { color: "shade", size: "FIT" })
  expect read_in.listings.map(listing => listing.options.text()) == ["Navy / (blank)"]
}

test "a listing needs a page" {
  expect Market.read("İlan;Sayfa;Renk;Beden;Barkod\nL1;;Mavi;M;") fails BadExport {
    line: 2,
    message: "Sayfa is empty",
  }
}
