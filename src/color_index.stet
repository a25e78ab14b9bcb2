// Finds the families that might read a color's label, without asking each one on a crowded page.
import ./catalog { Catalog, FamilyId }
import ./colors { Colors }
import ./given { Given }
import ./names { Name }

// Labels and colors are by their keys.
pub type ColorIndex {
  by_label: Map<Text, Set<FamilyId>> = Map(),
  // The colors that a label is given as for whole categories. Their families aren't added to
  // `by_label`, since thousands of labels may be given for a color that thousands of families make.
  given_colors: Map<Text, Set<Text>> = Map(),
}

// Whether the label is one of the family's colors, or its barcodes have shown it.
pub spec fn knows_label(catalog: Catalog, colors: Colors, family: FamilyId, label: Str) -> Bool {
  own = catalog.families.get(Int(family)) else return false
  own.colors.has(label) or colors.families.get(family) is some(chart) and chart.entries.has(label)
}

pub spec fn ColorIndex.lists(self, label: Str, family: FamilyId) -> Bool {
  @by_label.get(label) is some(families) and families.has(family)
}

pub spec fn ColorIndex.covers(self, catalog: Catalog, colors: Colors) -> Bool {
  every family: FamilyId, label: Text {
    if knows_label(catalog, colors, family, label) { @lists(label, family) }
  }
}

pub fn ColorIndex.new(catalog: Catalog, colors: Colors, given: Given) -> ColorIndex {
  claim result.covers(catalog, colors)

  var index = ColorIndex {}
  for id: FamilyId, family in catalog.families {
    invariant every done: FamilyId, label: Text {
      if Int(done) < Int(id) and knows_label(catalog, colors, done, label) {
        index.lists(label, done)
      }
    }

    index.add(id, family.colors.keys())
    if colors.families.get(id) is some(chart) { index.add(id, chart.entries.keys()) }
  }

  for row in given.rows {
    if row.option != :color { continue }
    if row.family is some(name) {
      id = catalog.family_in(name, row.category) else panic("a row that counts has a family")
      index.add(id, [row.label.key])
    } else {
      index.given_colors.get_or_insert(row.label.key, Set()).add(row.value.key)
    }
  }

  index
}

fn ColorIndex.add(edit self, id: FamilyId, labels: [Text]) {
  claim every family: FamilyId, label: Text {
    @lists(label, family) == ((old self).lists(label, family) or family == id and labels.has(label))
  }

  for label in labels { @by_label.get_or_insert(label, Set()).add(id) }
}

const nobody: Set<FamilyId> = Set()

// Has each of these families that knows the label, and perhaps others. It's the smaller of two
// sets, since thousands of families may share a page, or a color.
pub fn ColorIndex.shortlist(self, families: Set<FamilyId>, label: Name) -> read Set<FamilyId> {
  claim every family in families {
    if @lists(label.key, family) { result.has(family) }
  }

  knowing = @by_label.get(label.key) else return nobody
  if knowing.size < families.size { knowing } else { families }
}

const no_colors: Set<Text> = Set()

// Has each family that knows the label, or may be given its meaning. It's none if gathering them
// would be no quicker than asking this many families.
pub fn ColorIndex.readers(self, label: Name, to_beat: Int) -> Set<FamilyId>? {
  colors = @given_colors.get(label.key) else no_colors
  if 1 + colors.size >= to_beat { return none }
  keys = colors.keys() + [label.key]
  if keys.sum(key => @by_label.get(key)?.size else 0) >= to_beat { return none }
  var readers = Set<FamilyId>()
  for key in keys {
    if @by_label.get(key) is some(knowing) { readers.add_all(knowing) }
  }

  readers
}
