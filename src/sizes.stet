// Learns sizes. Each category is learned apart, since 38 is a shirt's M and a pair of trousers' XL.
import ./catalog { Catalog, Family, FamilyId }
import ./charts { Chart, Entry, Vote, charts_are_alike, has_ballot, have_same_ballots }
import ./evidence { Reading, Sighting, family_shows_size, of_family, shows_size }
import ./names { Name }

part sizes_proof

// By the category's key.
pub type Sizes { pub readonly categories: Map<Text, CategorySizes> }

pub data CategorySizes {
  chart: Chart,  // Each family has one vote here, however many variants it has.
  keeps_spelling: Bool,
  families: Map<FamilyId, FamilySizes>,
}

pub data FamilySizes { chart: Chart, follows_category: Bool, keeps_spelling: Bool }

pub fn Sizes.learn(sightings: [Sighting]) -> Sizes {
  claim every category: Text, label: Text, size: Text {
    if result.knows(category, label, size) { shows_size(sightings, category, label, size) }
  }

  claim result.is_learned_from(sightings)
  claim result.follow(sightings)
  claim result.are_tally_of(sightings)

  var categories = Map<Text, CategorySizes>()
  groups = sightings.group_by(seen => copy seen.category)
  for category, group in groups {
    invariant every key, learned in categories { learned.rests_on(sightings, key) }
    invariant every key, learned in categories { learned.has_own_charts(groups[key]) }
    invariant every key, learned in categories { learned.is_tally_of(in_category(sightings, key)) }
    invariant every key: Text {
      categories.has(key) == (groups.has(key) and not _rest.has(key))
    }

    invariant every key, learned in categories {
      identical(learned, learn_category(key, in_category(sightings, key)))
    }

    categories[category] = learn_category(category, group)
  }

  prove every seen in sightings {
    categories.get(seen.category) is some(learned) and learned.follows(sightings, seen)
  } by {
    prove groups[seen.category].has(seen)
    follows_own_chart(categories[seen.category], groups[seen.category], sightings, seen)
  }

  Sizes { categories }
}

fn learn_category(category: Str, sightings: [Sighting]) -> CategorySizes {
  proved require every seen in sightings { seen.category == category }

  claim result.rests_on(sightings, category)
  claim result.has_own_charts(sightings)
  claim result.is_tally_of(sightings)

  groups = sightings.group_by(seen => seen.family)
  var charts = Map<FamilyId, Chart>(), votes = List<Vote>()
  for family, group in groups {
    invariant every _, learned in charts { rests_on(learned, sightings, category) }
    invariant every id, learned in charts { is_own_chart(learned, sightings, id) }
    invariant every id: FamilyId { charts.has(id) == (groups.has(id) and not _rest.has(id)) }
    invariant every id, learned in charts {
      learned.is_tally_of(of_family(sightings, id).map(vote_of))
    }

    invariant every label: Text, size: Text, voter: Int {
      has_ballot(votes, label, size, voter)
        == any id, learned in charts { Int(id) == voter and learned.says(label, size) }
    }

    invariant every vote in votes {
      shows_size(sightings, category, vote.label.key, vote.value.key)
    }

    chart = Chart.learn(group.map(vote_of))
    prove rests_on(chart, sightings, category)
    prove is_own_chart(chart, sightings, family)
    prove group == of_family(sightings, family)
    votes.append(chart.conclusions(Int(family)))
    charts[family] = chart
  }

  shared_chart = Chart.learn(votes)
  var families = Map<FamilyId, FamilySizes>()
  for family, chart in charts {
    invariant every id: FamilyId { families.has(id) == (charts.has(id) and not _rest.has(id)) }
    invariant every id, own in families { identical(own.chart, charts[id]) }
    invariant every id, own in families { own.is_tally_of(of_family(sightings, id), shared_chart) }

    families[family] = FamilySizes {
      chart,
      follows_category: chart.is_part_of(shared_chart),
      keeps_spelling: chart.keeps_spelling(),
    }
  }

  proof votes_are_the_families(votes, charts, families)
  CategorySizes { chart: shared_chart, keeps_spelling: shared_chart.keeps_spelling(), families }
}

fn vote_of(seen: Sighting) -> Vote {
  Vote { label: seen.shown.size, value: seen.real.size, voter: Int(seen.variant) }
}

// A family's own barcodes come first, then its category's, and then the label's spelling.
pub fn Sizes.read(self, catalog: Catalog, family: FamilyId, label: Name) -> Reading {
  claim if result is :means(size, _) {
    size.key == label.key or @knows(catalog.families[family].category.key, label.key, size.key)
  }

  // A label that's spelled like a size that the family makes is never borrowed as one that it
  // lacks.
  claim if result is :means(size, :category)
      and catalog.families[family].size_named(label) is not none {
    catalog.families[family].size_named(size) is not none
  }

  by_spelling = if catalog.families[family].size_named(label) is some(size) {
    Reading.means(size, :spelling)
  } else {
    :unknown
  }

  category = @categories.get(catalog.families[family].category.key) else return by_spelling
  own = category.families.get(family) else {
    if category.chart.entries.get(label.key) is some(entry) {
      return borrowed(catalog.families[family], entry)
    }

    return if category.keeps_spelling { by_spelling } else { :unknown }
  }

  if own.chart.entries.get(label.key) is some(entry) { return own_reading(entry) }
  if own.follows_category and category.chart.entries.get(label.key) is some(entry) {
    size = entry.meaning else return :disputed
    if own.chart.label_for(size) is none { return borrowed(catalog.families[family], entry) }
  }

  // Where the seller's M is shown as S, an L is unlikely to be an L.
  if own.keeps_spelling { by_spelling } else { :unknown }
}

fn own_reading(entry: Entry) -> Reading {
  if entry.meaning is some(size) { :means(size, :family) } else { :disputed }
}

// If other shirts show M as 38, and this one comes in 38 but not in M, either could be meant.
fn borrowed(family: Family, entry: Entry) -> Reading {
  size = entry.meaning else return :disputed
  is_in_doubt = family.size_named(size) is none and family.size_named(entry.label) is not none
  if is_in_doubt { :unknown } else { :means(size, :category) }
}

// Whether the family's own barcodes settle the listing's label as its true size.
pub fn Sizes.explains(self, seen: Sighting) -> Bool {
  claim result == @is_own_size(seen)

  own = @categories.get(seen.category)?.families.get(seen.family) else return false
  own.chart.means(seen.shown.size, seen.real.size)
}

// The label that `read` would take for this size, if one has been learned.
pub fn Sizes.label_for(self, catalog: Catalog, family: FamilyId, size: Name) -> Name? {
  category = try @categories.get(catalog.families[family].category.key)
  label =
    try (category.families.get(family)?.chart.label_for(size) else category.chart.label_for(size))
  if @read(catalog, family, label).agrees_with(size) { label } else { none }
}

// What a label would mean if the family's own barcodes were left aside. When two sizes are swapped
// in every color, those barcodes agree with each other, and only this can show it.
pub fn Sizes.usual_meaning(self, catalog: Catalog, family: FamilyId, label: Name) -> Name? {
  if @categories.get(catalog.families[family].category.key) is some(category)
      and category.chart.entries.get(label.key) is some(entry)
      and entry.backers >= 2
      and entry.meaning is some(size) {
    return size
  }

  catalog.families[family].size_named(label)
}
