test "case is ignored as it is in Turkish" {
  expect key_of("KIRMIZI") == "kırmızı"
  expect key_of("İPEK GÖMLEK") == "ipek gömlek"
  expect key_of("YEŞİL ÇAĞLA ÜZÜM") == "yeşil çağla üzüm"
}

test "dotted and dotless letters stay apart" {
  expect not Name(each("KIR", "kır", "Kır")).is_same(Name(each("KİR", "kir", "Kir")))
}

test "accents count" { expect not Name("Gül").is_same(Name("Gul")) }

test "a dot or an accent may be a character of its own" {
  expect key_of(each("I\u{307}NCI\u{307}", "i\u{307}nci\u{307}")) == "inci"
  expect key_of("Yes\u{327}il") == "yeşil"
}

test "spacing is ignored" {
  name = Name("\u{a0}Açık \t Mavi ")
  expect name.key == "açık mavi"
  expect name.text == "Açık \t Mavi"
}

test "no other character becomes a dotted or a dotless i" {
  for code in 0..=0x10ffff {
    letter = Char.of(u32(code)) else continue
    expect (turkish_lower(letter) == 'i') == (letter is 'i' | 'İ')
    expect (turkish_lower(letter) == 'ı') == (letter is 'ı' | 'I')
  }
}
