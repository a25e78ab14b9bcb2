// The terms that the claims on long titles are written in. None of the code calls them.
part of titles

spec fn letters_of(key: Str) -> [Char] { key.chars.remaining() }

proof fn same_letters_same_key(a: Str, b: Str) {
  claim (letters_of(a) == letters_of(b)) == (a == b)

  utf8_back(a, b)
}

// Whether the character is a letter or a number, or is an accent or a soft hyphen that follows one.
spec fn is_in_word(title: [Char], at: Int) -> Bool {
  letter = title.get(at) else return false
  kind = unicode.category(letter)
  is_mark = kind is :nonspacing_mark | :spacing_mark | :enclosing_mark or letter == '\u{ad}'
  unicode.is_letter(letter)
    or unicode.is_digit(letter)
    or kind is :letter_number | :other_number
    or is_mark and is_in_word(title, at - 1)
}

spec fn is_a_name(catalog: Catalog, letters: [Char]) -> Bool {
  any family in catalog.families { letters_of(family.name.key) == letters }
}

// Whether this part of the title is a family's name, and stands on its own.
spec fn has_name_at(catalog: Catalog, title: [Char], start: Int, end: Int) -> Bool {
  0 <= start < end <= title.size
    and is_a_name(catalog, title[start..end])
    and not is_in_word(title, start - 1)
    and not is_in_word(title, end)
}

// The same, if it doesn't lie within a longer one.
spec fn counts_at(catalog: Catalog, title: [Char], start: Int, end: Int) -> Bool {
  has_name_at(catalog, title, start, end) and every from: Int, to: Int {
    if has_name_at(catalog, title, from, to) and from <= start and end <= to {
      from == start and to == end
    }
  }
}

spec fn counts_in(catalog: Catalog, title: [Char], name: [Char]) -> Bool {
  any start: Int, end: Int {
    counts_at(catalog, title, start, end) and title[start..end] == name
  }
}

// Whether the later title has the earlier one's text, and counts as just the names that count in
// it, each once. For want of any, it's left alone.
spec fn is_read_as(catalog: Catalog, earlier: Title, later: Title) -> Bool {
  [whole] = earlier.names else return later == earlier
  letters = letters_of(whole)
  if not any start: Int, end: Int { counts_at(catalog, letters, start, end) } {
    return later == earlier
  }

  later.text == earlier.text
    and later.names.all_distinct(name => name)
    and (every name in later.names { catalog.names_a_family(name) })
    and every family in catalog.families {
      later.names.has(family.name.key) == counts_in(catalog, letters, letters_of(family.name.key))
    }
}

spec fn is_plain_letter(letter: Char?) -> Bool {
  letter is some(own) and (unicode.is_letter(own) or unicode.is_digit(own))
}

// Whether the text has the part somewhere, with no letter or digit just before or after it.
spec fn has_on_its_own(text: [Char], part: [Char]) -> Bool {
  any start: Int, end: Int {
    0 <= start < end <= text.size
      and text[start..end] == part
      and not is_plain_letter(text.get(start - 1))
      and not is_plain_letter(text.get(end))
  }
}

// Whether each name is all of the title, or is on its own in it.
spec fn stand_on_their_own(names: [Text], title: Title) -> Bool {
  every name in names {
    title.names.has(name)
      or title.names is [whole] and has_on_its_own(letters_of(whole), letters_of(name))
  }
}

proof fn counted_name_is_on_its_own(catalog: Catalog, title: [Char], name: [Char]) {
  require counts_in(catalog, title, name)

  claim has_on_its_own(title, name)
}

proof fn whole_name_is_the_only_one(catalog: Catalog, whole: Str, names: [Text]) {
  require names.size > 0, names.all_distinct(name => name)
  require every name in names { counts_in(catalog, letters_of(whole), letters_of(name)) }

  claim if catalog.names_a_family(whole) { names.size == 1 and names[0] == whole }

  if catalog.names_a_family(whole) {
    prove counts_in(catalog, letters_of(whole), letters_of(names[0]))
    prove counts_at(catalog, letters_of(whole), 0, letters_of(whole).size)
    prove every name in names { name == whole } by { same_letters_same_key(name, whole) }
    prove if names.size > 1 { names[0] != names[1] }
  }
}

spec fn marks_words(in_word: [Bool], title: [Char]) -> Bool {
  in_word.size == title.size
    and every at, is_marked in in_word { is_marked == is_in_word(title, at) }
}

// A title that has any names rules out just the families of other names, however many it has.
pub proof fn names_limit_the_families(
  catalog: Catalog,
  earlier: Title,
  later: Title,
  id: FamilyId,
) {
  require is_read_as(catalog, earlier, later), 0 <= Int(id) < catalog.families.size

  claim if earlier.names is [whole] and any family in catalog.families {
    counts_in(catalog, letters_of(whole), letters_of(family.name.key))
  } {
    later.names_another(catalog, id)
      == not counts_in(catalog, letters_of(whole), letters_of(catalog.families[id].name.key))
  }
}
