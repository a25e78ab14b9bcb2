// The rules for given meanings in terms of the file's rows, and how the index is tied to them.
part of given

// Whether the row names the family, or names none and is for its category.
pub spec fn is_for(row: TranslationRow, family: Family) -> Bool {
  row.category.key == family.category.key
    and if row.family is some(name) { name.key == family.name.key }
}

spec fn counts_for(row: TranslationRow, family: Family) -> Bool {
  is_for(row, family) and family.values(row.option).has(row.value.key)
}

spec fn is_used(catalog: Catalog, row: TranslationRow) -> Bool {
  any family in catalog.families { counts_for(row, family) }
}

// Whether the row counts for this label in the family. The label is a key.
spec fn speaks(row: TranslationRow, family: Family, option: Option, label: Str) -> Bool {
  row.option == option and row.label.key == label and counts_for(row, family)
}

// Whether the file gives the label this meaning in the family. Both are keys.
pub spec fn gives(
  rows: [TranslationRow],
  family: Family,
  option: Option,
  label: Str,
  value: Str,
) -> Bool {
  has_own = any row in rows {
    speaks(row, family, option, label) and row.family is not none
  }

  not (option == :color and family.colors.has(label))
    and (any row in rows { speaks(row, family, option, label) })
    and every row in rows {
      if speaks(row, family, option, label) and (row.family is not none or not has_own) {
        row.value.key == value
      }
    }
}

spec fn is_only_shared(a: Map<Text, Name>, b: Map<Text, Name>, key: Str) -> Bool {
  a.has(key) and b.has(key) and every other, _ in a {
    if b.has(other) { other == key }
  }
}

// The same as `gives`, in terms of the index.
pub spec fn Given.says(self, family: Family, option: Option, label: Str, value: Str) -> Bool {
  opaque
  own = own_scope(family, option)
  scope = if @values.has((own, label)) { own } else { category_scope(family, option) }
  not (option == :color and family.colors.has(label))
    and @values.get((scope, label)) is some(values)
    and is_only_shared(family.values(option), values, value)
}

pub spec fn Given.is_of(self, catalog: Catalog, rows: [TranslationRow]) -> Bool {
  every family in catalog.families {
    every option: Option, label: Text, value: Text {
      @says(family, option, label, value) == gives(rows, family, option, label, value)
    }
  }
}

// Whether the index has just what the rows say.
spec fn indexes(values: Map<(Scope, Text), Map<Text, Name>>, rows: [TranslationRow]) -> Bool {
  (every row in rows {
    values.get((scope_of(row), row.label.key)) is some(found) and found.has(row.value.key)
  })
    and every key, found in values {
      (any row in rows { (scope_of(row), row.label.key) == key }) and every value, _ in found {
        any row in rows {
          (scope_of(row), row.label.key) == key and row.value.key == value
        }
      }
    }
}

proof fn index_says_what_is_given(
  given: Given,
  catalog: Catalog,
  rows: [TranslationRow],
  family: Family,
  option: Option,
  label: Str,
  value: Str,
) {
  require any own in catalog.families { identical(own, family) }
  require every row: TranslationRow {
    given.rows.has(row) == (rows.has(row) and is_used(catalog, row))
  }

  claim given.says(family, option, label, value) == gives(rows, family, option, label, value)

  spec own = own_scope(family, option)
  spec wide = category_scope(family, option)
  prove every row in rows {
    if scope_of(row) == own { is_used(catalog, row) == counts_for(row, family) }
  }

  prove every row in rows {
    if counts_for(row, family) { given.rows.has(row) }
  }

  prove given.values.has((own, label)) == any row in rows {
    speaks(row, family, option, label) and row.family is not none
  }

  prove every row in given.rows {
    rows.has(row) and is_for(row, family) and row.option == option
      or scope_of(row) != own and scope_of(row) != wide
  }

  prove every scope: Scope, key: Text {
    if scope == own or scope == wide {
      (given.values.get((scope, label)) is some(found)
          and found.has(key)
          and family.values(option).has(key))
        == any row in rows {
          speaks(row, family, option, label) and scope_of(row) == scope and row.value.key == key
        }
    }
  }
}

// A meaning always comes from a row for that family, or for its whole category.
pub proof fn said_by_a_row(given: Given, family: Family, option: Option, label: Str, value: Str) {
  claim if given.says(family, option, label, value) {
    family.values(option).has(value) and any row in given.rows {
      is_for(row, family)
        and row.option == option
        and row.label.key == label
        and row.value.key == value
    }
  }
}
