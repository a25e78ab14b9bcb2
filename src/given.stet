// Works out which rows of translations count, and what meaning they give a label in each family.
import ./catalog { Catalog, Family }
import ./names { Name }
import ./options { Option }
import ./translations { TranslationRow }

part given_proof

// The colors or the sizes of a family, or with none, of its whole category. The names are keys.
data Scope { family: Text?, category: Text, option: Option }

fn scope_of(row: TranslationRow) -> Scope {
  Scope { family: row.family?.key, category: row.category.key, option: row.option }
}

fn own_scope(family: Family, option: Option) -> Scope {
  Scope { family: family.name.key, category: family.category.key, option }
}

fn category_scope(family: Family, option: Option) -> Scope {
  Scope { family: none, category: family.category.key, option }
}

// A category's rows aren't copied to each of its families, since there may be thousands of both.
pub type Given {
  // The rows that count for some family, and the others.
  pub readonly rows: List<TranslationRow> = [],
  pub readonly unused: List<TranslationRow> = [],
  // The values that the rows that count give each label, and the other way round. All are by keys.
  values: Map<(Scope, Text), Map<Text, Name>> = Map(),
  labels: Map<(Scope, Text), Map<Text, Name>> = Map(),
}
  claim indexes(@values, @rows)

pub fn Given.new(catalog: Catalog, take rows: List<TranslationRow>) -> Given {
  claim result.is_of(catalog, old rows)
  claim result.unused == (old rows).filter(row => not is_used(catalog, row))

  var given = Given {}
  if rows.is_empty() { return given }
  made = values_made(catalog)
  for at, row in take rows {
    invariant given.rows == (old rows)[..at].filter(done => is_used(catalog, done))
    invariant given.unused == (old rows)[..at].filter(done => not is_used(catalog, done))

    if made.has((scope_of(row), copy row.value.key)) {
      given.add(row)
    } else {
      given.unused.push(row)
    }
  }

  prove every family in catalog.families {
    every option: Option, label: Text, value: Text {
      given.says(family, option, label, value) == gives(old rows, family, option, label, value)
    }
  } by {
    index_says_what_is_given(given, catalog, old rows, family, option, label, value)
  }

  given
}

fn values_made(catalog: Catalog) -> Set<(Scope, Text)> {
  claim every row: TranslationRow {
    result.has((scope_of(row), row.value.key)) == is_used(catalog, row)
  }

  var made = Set<(Scope, Text)>()
  for at, family in catalog.families {
    invariant every row: TranslationRow {
      made.has((scope_of(row), row.value.key))
        == any done in 0..at { counts_for(row, catalog.families[done]) }
    }

    add_values(edit made, family, :color)
    add_values(edit made, family, :size)
  }

  made
}

fn add_values(edit made: Set<(Scope, Text)>, family: Family, option: Option) {
  claim every row: TranslationRow {
    made.has((scope_of(row), row.value.key))
      == ((old made).has((scope_of(row), row.value.key))
        or row.option == option and counts_for(row, family))
  }

  for key, _ in family.values(option) {
    made.add((own_scope(family, option), copy key))
    made.add((category_scope(family, option), copy key))
  }
}

fn Given.add(edit self, take row: TranslationRow) {
  @values.get_or_insert((scope_of(row), copy row.label.key), Map())[row.value.key] = row.value
  edit labels = @labels.get_or_insert((scope_of(row), copy row.value.key), Map())
  _ = labels.get_or_insert(row.label.key, row.label)
  @rows.push(row)
}

// The label's given meaning in the family, as the seller's export spells it.
pub fn Given.meaning(self, family: Family, option: Option, label: Name) -> Name? {
  claim if result is some(value) { @says(family, option, label.key, value.key) }
  claim every value: Text {
    (result?.key == value) == @says(family, option, label.key, value)
  }

  if @rows.is_empty() or option == :color and family.colors.has(label.key) { return none }
  made = family.values(option)
  own = own_scope(family, option)
  scope = if @values.has((own, copy label.key)) { own } else { category_scope(family, option) }
  values = try @values.get((scope, copy label.key))
  made[try only_shared_key(made, values)]
}

// The label whose given meaning in the family is this value, if there's just one.
pub fn Given.only_label(self, family: Family, option: Option, value: Name) -> Name? {
  if @rows.is_empty() { return none }
  var found: Name? = none
  for scope in [own_scope(family, option), category_scope(family, option)] {
    labels = @labels.get((scope, copy value.key)) else continue
    for key, label in labels {
      if found?.key == key or @meaning(family, option, label)?.key != value.key { continue }
      if found is not none { return none }
      found = label
    }
  }

  found
}

// Goes through the smaller one, since a label may be given for the colors of thousands of families.
fn only_shared_key(a: Map<Text, Name>, b: Map<Text, Name>) -> Text? {
  claim every key: Text { (result == key) == is_only_shared(a, b, key) }

  fewer = if a.size <= b.size { a } else { b }
  var found: Text? = none
  for key, _ in fewer {
    invariant every done: Text {
      (found == done) == (a.has(done) and b.has(done) and not _rest.has(done))
    }

    if not a.has(key) or not b.has(key) { continue }
    prove if found is some(first) { first != key and a.has(first) and b.has(first) }
    if found is not none { return none }
    found = key
  }

  found
}
