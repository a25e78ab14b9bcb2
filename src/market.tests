import ./sheet { BadExport }

test "the option columns may have the marketplace's own headings" {
  export = "listing,page,color,Shade,Fit,barcode\nL1,P1,x,Navy,,"
  expect Market.read(export) fails BadExport {
    line: 1,
    message: "no column is named size or beden",
  }

  read_in = Market.read(export, OptionHeadings { color: "shade", size: "FIT" })
  expect read_in.listings.map(listing => listing.options.text()) == ["Navy / (blank)"]
}

test "an export is refused just when both options come to one column, however they're named" {
  headings = ["Renk", "BEDEN", "Fit_Type"]
  export = "listing,page,barcode,{headings.join(",")}\nL1,P1,,0,1,2"

  // Each name that an option may be given, and the position of the column that it finds.
  named: List<(Text?, Int)> = [("RENK", 0), ("Beden", 1), ("fit type", 2), ("FIT_TYPE", 2)]
  (color, color_at) = each(named + [(none, 0)])
  (size, size_at) = each(named + [(none, 1)])
  if color_at == size_at {
    expect Market.read(export, OptionHeadings { color, size }) fails BadExport(refusal)
      and refusal.message.contains(headings[color_at])
  } else {
    read_in = Market.read(export, OptionHeadings { color, size })
    expect read_in.listings[0].options.text() == "{color_at} / {size_at}"
  }
}

test "a listing needs a page" {
  expect Market.read("İlan;Sayfa;Renk;Beden;Barkod\nL1;;Mavi;M;") fails BadExport {
    line: 2,
    message: "Sayfa is empty",
  }
}

// These were the pages 869000000001 and 869000000002.
test "page ids that a spreadsheet rounded are refused" {
  export = "listing;page;color;size;barcode\nL1;8,69E+11;Blue;S;1\nL2;8,69E+11;Blue;M;2"
  expect Market.read(export) fails BadExport {
    line: 2,
    message: "a spreadsheet has rounded the page to 8,69E+11, so export it again as text",
  }
}
