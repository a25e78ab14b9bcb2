// Reads barcodes, which spreadsheets and marketplaces each write in their own way.
import ./sheet { Column, Row, is_digits, is_rounded }

pub const barcode_headings: List<Str> = ["barcode", "barkod"]

// A barcode as it was written, and the key that it's compared by.
pub type Barcode { pub readonly text: Text, pub readonly key: Text }

// What people type where a barcode is required and they have none, and what a spreadsheet writes
// where a lookup has failed.
const placeholders: List<Text> = ["", "-", "yok", "n/a", "none", "null", "#n/a", "#yok"]

// Whether the key is the text itself, or for a number, its digits from the first that isn't 0.
spec fn is_key_of(key: [u8], text: [u8]) -> Bool {
  if not every byte in text { '0' <= byte <= '9' } { return key == text }
  zeros = text.size - key.size
  zeros >= 0
    and key == text[zeros..]
    and key.first() != '0'
    and every at in 0..zeros { text[at] == '0' }
}

spec fn is_placeholder(text: Str) -> Bool {
  (every byte in text.bytes { byte == '0' })
    or text.lower_ascii() is "-" | "yok" | "n/a" | "none" | "null" | "#n/a" | "#yok"
}

pub fn Barcode.read(row: Row, column: Column) -> Barcode? {
  claim fails == is_rounded(row.cell(column))
  claim if succeeds { (result is none) == is_placeholder(row.cell(column)) }
  claim if succeeds and result is some(barcode) { is_key_of(barcode.key, row.cell(column)) }

  text = row.code(column)

  // A UPC is the same as the EAN that has a zero in front, and spreadsheets drop such zeros.
  key = if is_digits(text) { text[text.skip(0, "0")..] } else { text }
  if placeholders.has(key.lower_ascii()) { return none }
  Barcode { text, key }
}
