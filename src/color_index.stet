// Finds the families that might read a color's label, without asking each one on a crowded page.
import ./catalog { Catalog, FamilyId }
import ./colors { Colors }
import ./given { Given, is_for, said_by_a_row }
import ./names { Name }
import ./translations { TranslationRow }

// Labels and colors are by their keys.
pub type ColorIndex {
  by_label: Map<Text, Set<FamilyId>> = Map(),
  // The colors that a label is given as for whole categories. Their families aren't added to
  // `by_label`, since thousands of labels may be given for a color that thousands of families make.
  given_colors: Map<Text, Set<Text>> = Map(),
}

// Whether the label is one of the family's colors, or its barcodes have shown it.
pub spec fn knows_label(catalog: Catalog, colors: Colors, family: FamilyId, label: Str) -> Bool {
  own = catalog.families.get(Int(family)) else return false
  own.colors.has(label) or colors.families.get(family) is some(chart) and chart.entries.has(label)
}

pub spec fn ColorIndex.lists(self, label: Str, family: FamilyId) -> Bool {
  @by_label.get(label) is some(families) and families.has(family)
}

// Whether the family is listed under the label, or under a color that the label is given as.
pub spec fn ColorIndex.reaches(self, label: Str, family: FamilyId) -> Bool {
  @lists(label, family)
    or @given_colors.get(label) is some(colors) and any color in colors { @lists(color, family) }
}

spec fn ColorIndex.has_known(self, catalog: Catalog, colors: Colors) -> Bool {
  every family: FamilyId, label: Text {
    if knows_label(catalog, colors, family, label) { @lists(label, family) }
  }
}

spec fn ColorIndex.has_row(self, catalog: Catalog, row: TranslationRow) -> Bool {
  if row.family is none {
    return @given_colors.get(row.label.key) is some(colors) and colors.has(row.value.key)
  }

  every id: FamilyId {
    if catalog.families.get(Int(id)) is some(family) and is_for(row, family) {
      @lists(row.label.key, id)
    }
  }
}

pub spec fn ColorIndex.covers(self, catalog: Catalog, colors: Colors, given: Given) -> Bool {
  @has_known(catalog, colors) and every id: FamilyId, label: Text, color: Text {
    if catalog.families.get(Int(id)) is some(family) and given.says(family, :color, label, color) {
      @reaches(label, id)
    }
  }
}

pub fn ColorIndex.new(catalog: Catalog, colors: Colors, given: Given) -> ColorIndex {
  claim result.covers(catalog, colors, given)

  var index = ColorIndex {}
  for id: FamilyId, family in catalog.families {
    invariant every done: FamilyId, label: Text {
      if Int(done) < Int(id) and knows_label(catalog, colors, done, label) {
        index.lists(label, done)
      }
    }

    index.add(id, family.colors.keys())
    if colors.families.get(id) is some(chart) { index.add(id, chart.entries.keys()) }
  }

  for at, row in given.rows {
    invariant index.has_known(catalog, colors)
    invariant every done in given.rows[..at] {
      if done.option == :color { index.has_row(catalog, done) }
    }

    if row.option != :color { continue }
    if row.family is some(name) {
      id = catalog.family_in(name, row.category) else panic("a row that counts has a family")
      index.add(id, [row.label.key])
    } else {
      index.given_colors.get_or_insert(row.label.key, Set()).add(row.value.key)
    }
  }

  prove every id: FamilyId, label: Text, color: Text {
    if catalog.families.get(Int(id)) is some(family) and given.says(family, :color, label, color) {
      index.reaches(label, id)
    }
  } by {
    said_by_a_row(given, catalog.families[id], :color, label, color)
    prove knows_label(catalog, colors, id, color)
  }

  index
}

fn ColorIndex.add(edit self, id: FamilyId, labels: [Text]) {
  claim every family: FamilyId, label: Text {
    @lists(label, family) == ((old self).lists(label, family) or family == id and labels.has(label))
  }

  for label in labels { @by_label.get_or_insert(label, Set()).add(id) }
}

const nobody: Set<FamilyId> = Set()

// Has each of these families that knows the label, and perhaps others. It's the smaller of two
// sets, since thousands of families may share a page, or a color.
pub fn ColorIndex.shortlist(self, families: Set<FamilyId>, label: Name) -> read Set<FamilyId> {
  claim every family in families {
    if @lists(label.key, family) { result.has(family) }
  }

  knowing = @by_label.get(label.key) else return nobody
  if knowing.size < families.size { knowing } else { families }
}

const no_colors: Set<Text> = Set()

// Has each family that knows the label, or may be given its meaning. It's none if gathering them
// would be no quicker than asking this many families.
pub fn ColorIndex.readers(self, label: Name, to_beat: Int) -> Set<FamilyId>? {
  claim every family: FamilyId {
    if result is some(readers) and @reaches(label.key, family) { readers.has(family) }
  }

  colors = @given_colors.get(label.key) else no_colors
  if 1 + colors.size >= to_beat { return none }
  keys = colors.keys() + [label.key]
  if keys.sum(key => @by_label.get(key)?.size else 0) >= to_beat { return none }
  var readers = Set<FamilyId>()
  for at, key in keys {
    invariant every done in keys[..at] {
      every family: FamilyId {
        if @lists(done, family) { readers.has(family) }
      }
    }

    if @by_label.get(key) is some(knowing) { readers.add_all(knowing) }
  }

  readers
}
