// The terms that the claims on long titles are written in. None of the code calls them.
part of titles

spec fn letters_of(name: Name) -> [Char] { name.key.chars.remaining() }

proof fn same_letters_same_key(a: Name, b: Name) {
  claim (letters_of(a) == letters_of(b)) == (a.key == b.key)

  utf8_back(a.key, b.key)
}

// Whether the character is a letter or a number, or is an accent or a soft hyphen that follows one.
spec fn is_in_word(title: [Char], at: Int) -> Bool {
  letter = title.get(at) else return false
  kind = unicode.category(letter)
  is_mark = kind is :nonspacing_mark | :spacing_mark | :enclosing_mark or letter == '\u{ad}'
  unicode.is_letter(letter)
    or unicode.is_digit(letter)
    or kind is :letter_number | :other_number
    or is_mark and is_in_word(title, at - 1)
}

spec fn is_a_name(catalog: Catalog, letters: [Char]) -> Bool {
  any family in catalog.families { letters_of(family.name) == letters }
}

// Whether this part of the title is a family's name, and stands on its own.
spec fn has_name_at(catalog: Catalog, title: [Char], start: Int, end: Int) -> Bool {
  0 <= start < end <= title.size
    and is_a_name(catalog, title[start..end])
    and not is_in_word(title, start - 1)
    and not is_in_word(title, end)
}

// The same, if it doesn't lie within a longer one.
spec fn counts_at(catalog: Catalog, title: [Char], start: Int, end: Int) -> Bool {
  has_name_at(catalog, title, start, end) and every from: Int, to: Int {
    if has_name_at(catalog, title, from, to) and from <= start and end <= to {
      from == start and to == end
    }
  }
}

// Whether the name counts somewhere in the title, and no other does.
spec fn is_only_name(catalog: Catalog, title: [Char], name: [Char]) -> Bool {
  (any start: Int, end: Int { counts_at(catalog, title, start, end) })
    and every start: Int, end: Int {
      if counts_at(catalog, title, start, end) { title[start..end] == name }
    }
}

spec fn counts_in(catalog: Catalog, title: [Char], name: [Char]) -> Bool {
  any start: Int, end: Int {
    counts_at(catalog, title, start, end) and title[start..end] == name
  }
}

// Whether the later listing's title counts as the earlier one's only name. For want of one, it's
// left alone, and just the names that count in it are noted. Nothing else is changed.
spec fn is_read_as(catalog: Catalog, earlier: Listing, later: Listing) -> Bool {
  written = earlier.title else return later == earlier
  title = later.title else return false
  letters = letters_of(written)
  later == Listing { ..earlier, title }
      and title.text == written.text
      and catalog.names_a_family(title)
      and is_only_name(catalog, letters, letters_of(title))
    or later == Listing { ..earlier, several_names: later.several_names }
      and (every key in later.several_names {
        any family in catalog.families { family.name.key == key }
      })
      and every family in catalog.families {
        not is_only_name(catalog, letters, letters_of(family.name))
          and later.several_names.has(family.name.key)
            == counts_in(catalog, letters, letters_of(family.name))
      }
}

spec fn is_plain_letter(letter: Char?) -> Bool {
  letter is some(own) and (unicode.is_letter(own) or unicode.is_digit(own))
}

// Whether the text has the part somewhere, with no letter or digit just before or after it.
spec fn has_on_its_own(text: [Char], part: [Char]) -> Bool {
  any start: Int, end: Int {
    0 <= start < end <= text.size
      and text[start..end] == part
      and not is_plain_letter(text.get(start - 1))
      and not is_plain_letter(text.get(end))
  }
}

spec fn marks_words(in_word: [Bool], title: [Char]) -> Bool {
  in_word.size == title.size
    and every at, is_marked in in_word { is_marked == is_in_word(title, at) }
}

// A title that has any names rules out just the families of other names, however many it has.
pub proof fn names_limit_the_families(
  catalog: Catalog,
  earlier: Listing,
  later: Listing,
  id: FamilyId,
) {
  require is_read_as(catalog, earlier, later), earlier.several_names.is_empty()
  require 0 <= Int(id) < catalog.families.size

  claim if earlier.title is some(written) and any family in catalog.families {
    counts_in(catalog, letters_of(written), letters_of(family.name))
  } {
    later.names_another(catalog, id)
      == not counts_in(catalog, letters_of(written), letters_of(catalog.families[id].name))
  }

  prove every a: Name, b: Name { (letters_of(a) == letters_of(b)) == (a.key == b.key) } by {
    same_letters_same_key(a, b)
  }

  if earlier.title is some(written)
      and catalog.names_a_family(written)
      and letters_of(written).size > 0 {
    prove counts_at(catalog, letters_of(written), 0, letters_of(written).size)
  }
}
