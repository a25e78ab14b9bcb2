import ./sheet { BadExport, read_sheet }

fn key_in(cell: Str) -> Text? {
  export = read_sheet("sku;barcode\nA;{cell}\n", ["sku", "barcode"], field => [field])
  barcode = try Barcode.read(export.rows[0], export.column("barcode"))
  barcode.key
}

test "zeros in front of a number don't count" {
  expect key_in(each("36000291452", "036000291452", "00036000291452")) == "36000291452"
  expect key_in("0A-100") == "0A-100"
}

test "a placeholder isn't a barcode" {
  expect key_in(each("", " ", "-", "YOK", "N/A", "000")) is none
}

test "a barcode that a spreadsheet rounded is refused" {
  expect key_in(each("8,69E+12", "8.68123e+12", "9E+12")) fails BadExport { line: 2, .. }
  expect key_in("TEE+12") == "TEE+12"
}
