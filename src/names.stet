// Compares the names that people give to families, categories, colors and sizes.
import unicode

// A name as it was written, and the key that it's compared by.
pub type Name { pub readonly text: Text, pub readonly key: Text }

pub fn Name.new(text: Str) -> Name { Name { text: unicode.trim(text), key: key_of(text) } }

pub fn Name.is_same(self, other: Name) -> Bool { @key == other.key }

// Whether each of the text's letters i, ı, İ and I has a dot, in order.
spec fn dots_of(text: [u8]) -> [Bool] {
  utf8_chars(text).filter(code => is_dotted(code) or is_dotless(code)).map(code => is_dotted(code))
}

spec fn is_dotted(code: Int) -> Bool { code == Int('i') or code == Int('İ') }
spec fn is_dotless(code: Int) -> Bool { code == Int('ı') or code == Int('I') }

// The letters that a person sees. Only claims call this, so a slip in `tidied` can't change them.
fn as_read(text: Str) -> Text { unicode.nfc(unicode.words(text).join(" ")) }

// The prover can't search Unicode's table of cases, so a test tries this on every character.
spec fn only_i_folds_to_i() -> Bool {
  every letter: Char {
    folded = Int(unicode.fold_char(letter))
    if is_dotted(folded) or is_dotless(folded) { is_dotted(Int(letter)) or is_dotless(Int(letter)) }
  }
}

// Names that count as the same have their dotted and dotless letters in the same order.
pub proof fn dots_are_never_mixed_up(a: Str, b: Str) {
  claim if only_i_folds_to_i() and Name(a).is_same(Name(b)) {
    dots_of(as_read(a)) == dots_of(as_read(b))
  }
}

pub fn Name.shown(self) -> Str {
  if @text.is_empty() { "(blank)" } else { @text }
}

const dot_above = '\u{307}'

// Unicode's default rules pair I with i, which would turn KIR (gray) into kir (dirt).
table turkish_lower(letter: Char) -> Char {
  'I' or 'ı' => 'ı'
  'İ' or 'i' => 'i'
  else       => unicode.fold_char(letter)
}

// Ignores case, spacing, and whether an accent was typed as a character of its own.
pub fn key_of(text: Str) -> Text {
  claim if only_i_folds_to_i() { dots_of(result) == dots_of(as_read(text)) }

  var key = ""
  tidy = tidied(text)
  for letter in tidy.chars {
    invariant if only_i_folds_to_i() { dots_of(key) + dots_of(_rest) == dots_of(tidy) }

    // A program that doesn't know Turkish lowers İ to an i with a second dot.
    if letter == dot_above and key.ends_with("i") { continue }
    proof utf8_push(key, Int(turkish_lower(letter)))
    key.push_char(turkish_lower(letter))
  }

  key
}

// Evens out the spacing, and joins each accent to its letter.
fn tidied(text: Str) -> Text { unicode.nfc(unicode.words(text).join(" ")) }
