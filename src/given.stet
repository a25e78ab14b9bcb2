// Works out which rows of translations count, and what meaning they give a label in each family.
import ./catalog { Catalog, Family }
import ./names { Name }
import ./options { Option }
import ./translations { TranslationRow }

// The colors or the sizes of a family, or with none, of its whole category. The names are keys.
data Scope { family: Text?, category: Text, option: Option }

fn scope_of(row: TranslationRow) -> Scope {
  Scope { family: row.family?.key, category: row.category.key, option: row.option }
}

fn own_scope(family: Family, option: Option) -> Scope {
  Scope { family: family.name.key, category: family.category.key, option }
}

fn category_scope(family: Family, option: Option) -> Scope {
  Scope { family: none, category: family.category.key, option }
}

// A category's rows aren't copied to each of its families, since there may be thousands of both.
pub type Given {
  // The rows that count for some family, and the others.
  pub readonly rows: List<TranslationRow> = [],
  pub readonly unused: List<TranslationRow> = [],
  // The values that the rows that count give each label, and the other way round. All are by keys.
  values: Map<(Scope, Text), Map<Text, Name>> = Map(),
  labels: Map<(Scope, Text), Map<Text, Name>> = Map(),
}

pub fn Given.new(catalog: Catalog, rows: [TranslationRow]) -> Given {
  var given = Given {}
  if rows.is_empty() { return given }
  made = values_made(catalog)
  for row in rows {
    if made.has((scope_of(row), copy row.value.key)) {
      given.add(row)
    } else {
      given.unused.push(row)
    }
  }

  given
}

fn values_made(catalog: Catalog) -> Set<(Scope, Text)> {
  var made = Set<(Scope, Text)>()
  for variant in catalog.variants {
    family = catalog.families[variant.family]
    for option in Option.all {
      value = variant.options.of(option)
      made.add((own_scope(family, option), copy value.key))
      made.add((category_scope(family, option), copy value.key))
    }
  }

  made
}

fn Given.add(edit self, row: TranslationRow) {
  @rows.push(row)
  @values.get_or_insert((scope_of(row), copy row.label.key), Map())[row.value.key] = row.value
  edit labels = @labels.get_or_insert((scope_of(row), copy row.value.key), Map())
  _ = labels.get_or_insert(row.label.key, row.label)
}

// The label's given meaning in the family, as the seller's export spells it.
pub fn Given.meaning(self, family: Family, option: Option, label: Name) -> Name? {
  if @rows.is_empty() or option == :color and family.colors.has(label.key) { return none }
  made = family.values(option)
  own = own_scope(family, option)
  scope = if @values.has((own, copy label.key)) { own } else { category_scope(family, option) }
  values = try @values.get((scope, copy label.key))
  made[try only_shared_key(made, values)]
}

// The label whose given meaning in the family is this value, if there's just one.
pub fn Given.only_label(self, family: Family, option: Option, value: Name) -> Name? {
  if @rows.is_empty() { return none }
  var found: Name? = none
  for scope in [own_scope(family, option), category_scope(family, option)] {
    labels = @labels.get((scope, copy value.key)) else continue
    for key, label in labels {
      if found?.key == key or @meaning(family, option, label)?.key != value.key { continue }
      if found is not none { return none }
      found = label
    }
  }

  found
}

// Goes through the smaller one, since a label may be given for the colors of thousands of families.
fn only_shared_key(a: Map<Text, Name>, b: Map<Text, Name>) -> Text? {
  fewer = if a.size <= b.size { a } else { b }
  var found: Text? = none
  for key, _ in fewer {
    if not a.has(key) or not b.has(key) { continue }
    if found is not none { return none }
    found = key
  }

  found
}
