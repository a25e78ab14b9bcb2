// Finds the families that might read a color's label, without asking each one on a crowded page.
import ./catalog { Catalog, FamilyId }
import ./colors { Colors }
import ./names { Name }

// By the label's key.
pub type ColorIndex { by_label: Map<Text, Set<FamilyId>> }

// Whether the label is one of the family's colors, or its barcodes have shown it.
pub spec fn knows_label(catalog: Catalog, colors: Colors, family: FamilyId, label: Str) -> Bool {
  own = catalog.families.get(Int(family)) else return false
  own.colors.has(label) or colors.families.get(family) is some(chart) and chart.entries.has(label)
}

pub spec fn ColorIndex.lists(self, label: Str, family: FamilyId) -> Bool {
  @by_label.get(label) is some(families) and families.has(family)
}

pub spec fn ColorIndex.covers(self, catalog: Catalog, colors: Colors) -> Bool {
  every family: FamilyId, label: Text {
    if knows_label(catalog, colors, family, label) { @lists(label, family) }
  }
}

pub fn ColorIndex.new(catalog: Catalog, colors: Colors) -> ColorIndex {
  claim result.covers(catalog, colors)

  var index = ColorIndex { by_label: Map() }
  for id: FamilyId, family in catalog.families {
    invariant every done: FamilyId, label: Text {
      if Int(done) < Int(id) and knows_label(catalog, colors, done, label) {
        index.lists(label, done)
      }
    }

    index.add(id, family.colors.keys())
    if colors.families.get(id) is some(chart) { index.add(id, chart.entries.keys()) }
  }

  index
}

fn ColorIndex.add(edit self, id: FamilyId, labels: [Text]) {
  claim every family: FamilyId, label: Text {
    @lists(label, family) == ((old self).lists(label, family) or family == id and labels.has(label))
  }

  for label in labels { @by_label.get_or_insert(label, Set()).add(id) }
}

const nobody: Set<FamilyId> = Set()

// Has each of these families that knows the label, and perhaps others. It's the smaller of two
// sets, since thousands of families may share a page, or a color.
pub fn ColorIndex.shortlist(self, families: Set<FamilyId>, label: Name) -> read Set<FamilyId> {
  claim every family in families {
    if @lists(label.key, family) { result.has(family) }
  }

  knowing = @by_label.get(label.key) else return nobody
  if knowing.size < families.size { knowing } else { families }
}
