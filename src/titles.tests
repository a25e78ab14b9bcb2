import random { Rng }
import ./model { names_in }
import ./names { key_of }
import ./shop { Shop, seller_headings }

fn catalog_of(families: [Str]) -> Catalog {
  var export: Text = seller_headings
  for at, name in families { export += "{at},{name},Gömlek,,,\n" }
  Catalog.read(export)
}

fn found_in(title: Str, families: [Str]) -> List<Text> {
  catalog = catalog_of(families)
  found = FamilyNames(catalog).find(key_of(title).char_list())
  found.map(id => copy catalog.families[id].name.text)
}

test "a name is found wherever it stands on its own" {
  title = each("Keten", "Keten Gömlek", "Saf keten", "Gömlek/KETEN'den", "Ketenli değil saf Keten")
  expect found_in(title, ["Oxford", "Keten"]) == ["Keten"]
}

test "a name isn't found inside a longer word or number" {
  title = each("Ketenli", "Safketen", "M12", "ÖM1", "M1ş", "2M1", "M1²", "M1٢", "ЖM1", "15010")
  expect found_in("Erkek {title} Gömlek", ["Keten", "M1", "501"]).is_empty()
  expect found_in(title, ["Keten", "M1", "501"]).is_empty()
}

test "an accent or a soft hyphen is part of the word that it follows" {
  title = each("Keten\u{308}", "q\u{308}\u{301}Keten", "O\u{308}Keten", "Keten\u{ad}li")
  expect found_in(title, ["Keten"]).is_empty()
  expect found_in("\u{2764}\u{fe0f}Keten\u{2764}\u{fe0f}", ["Keten"]) == ["Keten"]
}

test "case and extra spaces don't matter, but dots do" {
  expect found_in("ERKEK DAR \u{a0} kalıp GÖMLEK", ["Dar  Kalıp"]) == ["Dar  Kalıp"]
  expect found_in("KIR Gömlek", ["Kir", "Kır"]) == ["Kır"]
  expect found_in("SLIM Gömlek", ["Slim"]).is_empty()
}

test "a name's own punctuation matters" {
  expect found_in(each("Gömlek (OX-7)", "OX-7-B"), ["OX-7"]) == ["OX-7"]
  expect found_in(each("OX 7", "OX7", "OX - 7", "OX-70"), ["OX-7"]).is_empty()
}

test "a name with punctuation at its ends has to stand on its own too" {
  expect found_in("Gömlek,(A+).", ["(A+)"]) == ["(A+)"]
  expect found_in(each("Gömlek(A+)", "(A+)1", "Gömlek A"), ["(A+)"]).is_empty()
}

const nested: List<Str> = ["Oxford", "Oxford Slim Fit", "Slim", "Fit", "Fit Polo"]

test "a name doesn't count within a longer one that's found" {
  expect found_in(each("Oxford Slim Fit", "Erkek Oxford Slim Fit Gömlek"), nested) == [nested[1]]
  expect found_in("Oxford Slimmer Fitted", nested) == ["Oxford"]
}

test "a name may be repeated, or shared by several families" {
  expect found_in("Oxford Gömlek (OXFORD)", nested) == ["Oxford"]
  var example = Shop.titled("A,Oxford,Gömlek,,,\nB,OXFORD,Ayakkabı,,,", "L,P,Erkek Oxford,,,")
  read_long_titles(edit example.market, example.catalog)
  expect example.market.listings[0].title.names == ["oxford"]
}

test "each of a title's names is found once" {
  expect found_in("Slim Oxford", nested) == ["Slim", "Oxford"]
  expect found_in("Oxford Slim Oxford", nested) == ["Oxford", "Slim"]
  expect found_in("Oxford Slim Fit Polo", nested) == ["Oxford Slim Fit", "Fit Polo"]
  expect found_in("Fit Polo ve Fit", nested) == ["Fit Polo", "Fit"]
}

test "nothing is found with no title or no families" {
  expect found_in("", nested).is_empty()
  expect found_in("Oxford", []).is_empty()
}

// There are so few of these that names often repeat, overlap and lie within one another.
const pieces: List<Str> = ["a", "ö", "1", " ", " ", "-"]

fn draw_key(edit rng: Rng, most_pieces: Int) -> Text {
  var text = ""
  for _ in 0..=rng.below(most_pieces) { text += pieces[rng.below(pieces.size)] }
  text.words().list().join(" ")
}

test "the names that are found are the slow model's" (seed: u64) {
  var rng = random.new(seed), names = List<Text>()
  for _ in 0..rng.below(12) { names.push(draw_key(edit rng, 4)) }
  names.retain(name => name != "")
  for _ in 0..50 {
    title = draw_key(edit rng, 12)
    expect found_in(title, names.map(name => name[..])).sorted() == names_in(title, names).sorted()
  }
}
