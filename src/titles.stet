// Finds a family's name in a longer title, such as "Erkek Oxford Gömlek".
import unicode
import ./catalog { Catalog }
import ./market { Market }
import ./names { Name }

// Has each title that holds a family's name count as just that name. It keeps its text, for the
// findings that quote it.
pub fn read_long_titles(edit market: Market, catalog: Catalog) {
  names = FamilyNames(catalog)
  for edit listing in market.listings {
    title = listing.title else continue
    name = names.find(title.key.char_list()) else continue
    listing.title = title.counted_as(name)
  }
}

// A title is only looked up in pieces as long as some name, so more families don't slow that down.
type FamilyNames {
  by_letters: Map<List<Char>, Name>,
  sizes: List<Size>,  // Each one once, smallest first.
}

fn FamilyNames.new(catalog: Catalog) -> FamilyNames {
  var by_letters = Map<List<Char>, Name>(), sizes = Set<Size>()
  for family in catalog.families {
    letters = family.name.key.char_list()
    sizes.add(letters.size)
    by_letters[letters] = family.name
  }

  FamilyNames { by_letters, sizes: sizes.keys().sorted() }
}

// The title's only name, not counting any that lies within a longer one.
fn FamilyNames.find(self, title: [Char]) -> read Name? {
  in_word = word_places(title)
  var found: read Name? = none, reached = 0
  for start in 0..title.size {
    end = @longest_from(title, in_word, start) else continue
    if end <= reached { continue }
    reached = end
    name = @by_letters[title[start..end]]
    if found is some(earlier) and not earlier.is_same(name) { return none }
    found = name
  }

  found
}

// The end of the longest name that starts here and stands on its own.
fn FamilyNames.longest_from(self, title: [Char], in_word: [Bool], start: Size) -> Size? {
  if in_word.get(start - 1) == true { return none }
  var longest: Size? = none
  for size in @sizes {
    if size > title.size - start { break }
    end = start + size
    if in_word.get(end) != true and @by_letters.has(title[start..end]) { longest = end }
  }

  longest
}

// Whether each character is part of a word or a number.
fn word_places(title: [Char]) -> List<Bool> {
  var in_word = List<Bool>()
  for letter in title {
    in_word.push(is_letter_or_digit(letter) or is_attached(letter) and in_word.last() == true)
  }

  in_word
}

fn is_letter_or_digit(letter: Char) -> Bool {
  unicode.is_letter(letter)
    or unicode.category(letter) is :decimal_number | :letter_number | :other_number
}

const soft_hyphen = '\u{ad}'

// These go with whatever they follow, which may be a letter or an emoji.
fn is_attached(letter: Char) -> Bool {
  letter == soft_hyphen
    or unicode.category(letter) is :nonspacing_mark | :spacing_mark | :enclosing_mark
}
