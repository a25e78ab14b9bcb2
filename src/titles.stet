// Finds a family's name in a longer title, such as "Erkek Oxford Gömlek".
import unicode
import ./catalog { Catalog, FamilyId }
import ./market { Listing, Market, Title }

part titles_proof

// Has each title that holds any families' names count as just those. A title keeps its text, for
// the findings that quote it.
pub fn read_long_titles(edit market: Market, catalog: Catalog) {
  claim market.listings.size == (old market).listings.size
  claim every at, listing in (old market).listings {
    title = market.listings[at].title
    market.listings[at] == Listing { ..listing, title }
      and is_read_as(catalog, listing.title, title)
  }

  // A name is never found inside a longer word or number.
  claim every at, listing in (old market).listings {
    stand_on_their_own(market.listings[at].title.names, listing.title)
  }

  // A title that's just a family's name keeps it, whatever other names are in that one.
  claim every at, listing in (old market).listings {
    if catalog.names_a_family(listing.title.only_name()) {
      market.listings[at].title == listing.title
    }
  }

  names = FamilyNames(catalog)
  for edit listing in market.listings { names.read(edit listing.title) }
}

// A title is only looked up in pieces as long as some name, so more families don't slow that down.
type FamilyNames { catalog: read Catalog, by_letters: Map<List<Char>, FamilyId>, sizes: List<Size> }
  claim @sizes.is_sorted()
  claim every family in @catalog.families { @by_letters.has(letters_of(family.name.key)) }
  claim every letters, id in @by_letters {
    @catalog.families.get(Int(id)) is some(family)
      and letters_of(family.name.key) == letters
      and @sizes.has(letters.size)
  }

fn FamilyNames.new(catalog: Catalog) -> FamilyNames {
  claim identical(result.catalog, catalog)

  var by_letters = Map<List<Char>, FamilyId>(), sizes = Set<Size>()
  for at, family in catalog.families {
    letters = family.name.key.char_list()
    sizes.add(letters.size)
    by_letters[letters] = FamilyId.at(catalog.families, at)
  }

  FamilyNames { catalog, by_letters, sizes: sizes.keys().sorted() }
}

fn FamilyNames.read(self, edit title: Title) {
  claim is_read_as(@catalog, old title, title)
  claim stand_on_their_own(title.names, old title)
  claim if @catalog.names_a_family((old title).only_name()) { title == old title }

  whole = title.only_name() else return
  letters = whole.char_list()
  found = @find(letters)
  prove every id in found {
    @by_letters.get(letters_of(@catalog.families[id].name.key)) == id
  }

  prove every family in @catalog.families {
    counts_in(@catalog, letters, letters_of(family.name.key))
      == found.has(@by_letters[letters_of(family.name.key)])
  }

  if found.is_empty() { return }
  names = found.map(id => copy @catalog.families[id].name.key)
  prove every family in @catalog.families {
    names.has(family.name.key) == found.has(@by_letters[letters_of(family.name.key)])
  } by {
    same_letters_same_key(
      family.name.key,
      @catalog.families[@by_letters[letters_of(family.name.key)]].name.key,
    )
  }

  prove found.has(found.key_at(0))
  prove names.all_distinct(name => name)
  prove every name in names { @catalog.names_a_family(name) }
  prove every name in names { counts_in(@catalog, letters, letters_of(name)) }
  prove every name in names { has_on_its_own(letters, letters_of(name)) } by {
    counted_name_is_on_its_own(@catalog, letters, letters_of(name))
  }

  proof whole_name_is_the_only_one(@catalog, whole, names)
  title.names = names
}

// A family for each of the title's names, not counting any that lies within a longer one.
fn FamilyNames.find(self, title: [Char]) -> Set<FamilyId> {
  claim every id: FamilyId {
    result.has(id) == any from: Int, to: Int {
      counts_at(@catalog, title, from, to) and @by_letters.get(title[from..to]) == id
    }
  }

  in_word = word_places(title)
  var found = Set<FamilyId>(), reached = 0
  for start in 0..title.size {
    invariant every from: Int, to: Int {
      if from < start and has_name_at(@catalog, title, from, to) { to <= reached }
    }

    invariant reached == 0 or any from in 0..start { has_name_at(@catalog, title, from, reached) }
    invariant every id: FamilyId {
      found.has(id) == any from: Int, to: Int {
        from < start
          and counts_at(@catalog, title, from, to)
          and @by_letters.get(title[from..to]) == id
      }
    }

    end = @longest_from(title, in_word, start) else continue
    if end <= reached { continue }

    // No longer name starts here, and none that started earlier reaches this far.
    prove counts_at(@catalog, title, start, end)
    reached = end
    found.add(@by_letters[title[start..end]])
  }

  found
}

// The end of the longest name that starts here and stands on its own.
fn FamilyNames.longest_from(self, title: [Char], in_word: [Bool], start: Size) -> Size? {
  proved require marks_words(in_word, title)

  claim if result is some(end) { has_name_at(@catalog, title, start, end) }
  claim every to: Int {
    if has_name_at(@catalog, title, start, to) { result is some(end) and to <= end }
  }

  if in_word.get(start - 1) == true { return none }
  var longest: Size? = none
  for at, size in @sizes {
    invariant if longest is some(end) {
      has_name_at(@catalog, title, start, end) and @sizes[..at].has(end - start)
    }

    invariant every to: Int {
      if has_name_at(@catalog, title, start, to) and @sizes[..at].has(to - start) {
        longest is some(end) and to <= end
      }
    }

    if size > title.size - start { break }
    end = start + size
    if size > 0 and in_word.get(end) != true and @by_letters.has(title[start..end]) {
      longest = end
    }
  }

  longest
}

// Whether each character is part of a word or a number.
fn word_places(title: [Char]) -> List<Bool> {
  claim marks_words(result, title)

  var in_word = List<Bool>()
  for at, letter in title {
    invariant in_word.size == at
      and every done in 0..at { in_word[done] == is_in_word(title, done) }

    in_word.push(is_letter_or_digit(letter) or is_attached(letter) and in_word.last() == true)
  }

  in_word
}

fn is_letter_or_digit(letter: Char) -> Bool {
  unicode.is_letter(letter)
    or unicode.is_digit(letter)
    or unicode.category(letter) is :letter_number | :other_number
}

const soft_hyphen = '\u{ad}'

// These go with whatever they follow, which may be a letter or an emoji.
fn is_attached(letter: Char) -> Bool {
  letter == soft_hyphen
    or unicode.category(letter) is :nonspacing_mark | :spacing_mark | :enclosing_mark
}
