test "case is ignored as it is in Turkish" {
  expect key_of("KIRMIZI") == "kırmızı"
  expect key_of("İPEK GÖMLEK") == "ipek gömlek"
  expect key_of("YEŞİL ÇAĞLA ÜZÜM") == "yeşil çağla üzüm"
}

test "dotted and dotless letters stay apart" {
  expect not Name(each("KIR", "kır", "Kır")).is_same(Name(each("KİR", "kir", "Kir")))
}

test "accents count" { expect not Name("Gül").is_same(Name("Gul")) }

test "a dot or an accent may be a character of its own" {
  expect key_of(each("I\u{307}NCI\u{307}", "i\u{307}nci\u{307}")) == "inci"
  expect key_of("Yes\u{327}il") == "yeşil"
}

test "spacing is ignored" {
  name = Name("\u{a0}Açık \t Mavi ")
  expect name.key == "açık mavi"
  expect name.text == "Açık \t Mavi"
}

test "no other character becomes a dotted or a dotless i" {
  for code in 0..=0x10ffff {
    letter = Char.of(u32(code)) else continue
    expect (turkish_lower(letter) == 'i') == (letter is 'i' | 'İ')
    expect (turkish_lower(letter) == 'ı') == (letter is 'ı' | 'I')
    if unicode.fold_char(letter) is 'i' | 'İ' | 'ı' | 'I' { expect letter is 'i' | 'İ' | 'ı' | 'I' }
  }
}

// The Turkish alphabet, with the circumflexes that some words keep.
const lower = "abcçdefgğhıijklmnoöprsştuüvyzâîû"
const upper = "ABCÇDEFGĞHIİJKLMNOÖPRSŞTUÜVYZÂÎÛ"

type Place = Int where 0 <= it < 32
data Typed { place: Place, is_capital: Bool, is_decomposed: Bool }

test "a name's key is its words in small letters, however they were typed" (
  words: List<List<Typed>>,
) {
  gap = each(" ", "\t\u{a0} ")
  var written = "", expected = List<Text>()
  for word in words.filter(word => not word.is_empty()) {
    written += gap
    for typed in word {
      letter = "{(if typed.is_capital { upper } else { lower }).char_list()[typed.place]}"
      written += if typed.is_decomposed { unicode.nfd(letter) } else { letter }
    }

    expected.push(word.map(typed => "{lower.char_list()[typed.place]}").join(""))
  }

  expect key_of(written) == expected.join(" ")
}
