// Each field has one heading, which is its own name.
fn sheet_of(bytes: [u8], fields: [Str]) -> Sheet<Str> {
  read_sheet(bytes, fields, field => [field])
}

// The cells of the only field, which has these headings.
fn cells_under(text: Str, headings: [Str]) -> List<Text> {
  sheet = read_sheet(text, ["only"], _ => copy headings)
  column = sheet.column("only")
  sheet.rows.map(row => copy row.cell(column))
}

test "any common separator will do" {
  text = "sku|size\r\nA| M \r\n|\r\nB|\"42,5\"\r\n".replace("|", each(",", ";", "\t", "|"))
  expect cells_under("\u{feff}{text}", ["size"]) == ["M", "42,5"]
  expect cells_under("\u{feff}{text}", ["sku"]) == ["A", "B"]
}

test "a heading is found in English or Turkish capitals" {
  heading = each("SIZE", "KATEGORİ", "Stok_Kodu")
  expect cells_under("x,{heading}\n1,2", ["size", "kategori", "stok kodu"]) == ["2"]
}

test "a heading in English capitals may have any spacing, and Turkish letters" {
  heading = each("Page  ID", "PAGE\u{a0}ID", "\"Page\nId\"", "ÇEŞIT")
  expect cells_under("x,{heading}\n1,2", ["page id", "çeşit"]) == ["2"]
}

test "a column has to be there, and only once" {
  expect cells_under("a,b\n", ["size", "beden"]) fails BadExport {
    line: 1,
    message: "no column is named size or beden",
  }

  expect cells_under("size,Beden\n", ["size", "beden"]) fails BadExport {
    line: 1,
    message: "the columns \"size\" and \"Beden\" mean the same",
  }
}

test "a damaged file is refused at its line" {
  expect sheet_of("", ["a", "b"]) fails BadExport { line: 1, message: "the file has no headings" }
  expect sheet_of("a,b\n1,2\n\n3\n", ["a", "b"]) fails BadExport {
    line: 4,
    message: "expected 2 cells, but found 1",
  }

  expect sheet_of("a,b\n1,\"2\n", ["a", "b"]) fails BadExport {
    line: 2,
    message: "a quote isn't closed",
  }

  expect sheet_of(concat(["a,b\n1,K", [0xfd], "r\n"]), ["a", "b"]) fails BadExport { line: 2, .. }
}

test "an id is neither empty nor repeated" {
  expect sheet_of("id,x\n,1\n", ["id", "x"]).id_column("id") fails BadExport {
    line: 2,
    message: "id is empty",
  }

  expect sheet_of("id,x\nA,1\nA,2\n", ["id", "x"]).id_column("id") fails BadExport {
    line: 3,
    message: "id \"A\" is already on line 2",
  }
}

test "a damaged file is refused for its own fault, whatever its notes hold" {
  (text, line, message) = each(
    ("a;b\n1;\"x, y\nz, w\"\n2;\"x, y\nz, w\"\n3\n", 6, "expected 2 cells, but found 1"),
    ("a;b\n1;\"x, y\nz, w\"\n2;\"x, y\n", 4, "a quote isn't closed"),
    ("Ürünler\na;b\n1;\"x\"\n2;y\n", 2, "expected 1 cells, but found 2"),
  )
  expect sheet_of(text, each(["a"], ["c"])) fails BadExport(refusal)
    and refusal == BadExport { line, message }
}

test "the headings may come after empty rows, which don't choose the separator" {
  expect cells_under("\n;;\n \t\nid;x;y\nA;1,2,3,4;\n", ["id"]) == ["A"]
}
