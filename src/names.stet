// Compares the names that people give to families, categories, colors and sizes.
import unicode

// A name as it was written, and the key that it's compared by.
pub type Name { pub readonly text: Text, pub readonly key: Text }

pub fn Name.new(text: Str) -> Name { Name { text: unicode.trim(text), key: key_of(text) } }

pub fn Name.is_same(self, other: Name) -> Bool { @key == other.key }

pub fn Name.shown(self) -> Str {
  if @text.is_empty() { "(blank)" } else { @text }
}

const dot_above = '\u{307}'

// Unicode's default rules pair I with i, which would turn KIR (gray) into kir (dirt).
table turkish_lower(letter: Char) -> Char {
  'I' or 'ı' => 'ı'
  'İ' or 'i' => 'i'
  else       => unicode.fold_char(letter)
}

// Ignores case, spacing, and whether an accent was typed as a character of its own.
pub fn key_of(text: Str) -> Text {
  var key = ""
  for letter in unicode.nfc(unicode.words(text).join(" ")).chars {
    // A program that doesn't know Turkish lowers İ to an i with a second dot.
    if letter == dot_above and key.ends_with("i") { continue }
    key.push_char(turkish_lower(letter))
  }

  key
}
