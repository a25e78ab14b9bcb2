// Ties the charts of sizes to the sightings that they were learned from.
part of sizes

// Whether each size in the chart was seen under its label, in this category.
spec fn rests_on(chart: Chart, sightings: [Sighting], category: Str) -> Bool {
  every label, entry in chart.entries {
    entry.label.key == label
      and if entry.meaning is some(size) { shows_size(sightings, category, label, size.key) }
  }
}

spec fn CategorySizes.rests_on(self, sightings: [Sighting], category: Str) -> Bool {
  rests_on(@chart, sightings, category)
    and every _, own in @families { rests_on(own.chart, sightings, category) }
}

// Whether the chart has each label that the family was seen with, and no meaning from elsewhere.
spec fn is_own_chart(chart: Chart, sightings: [Sighting], family: FamilyId) -> Bool {
  (every seen in sightings {
    if seen.family == family { chart.entries.has(seen.shown.size.key) }
  })
    and every label, entry in chart.entries {
      if entry.meaning is some(size) { family_shows_size(sightings, family, label, size.key) }
    }
}

spec fn CategorySizes.has_own_charts(self, sightings: [Sighting]) -> Bool {
  (every seen in sightings { @families.has(seen.family) })
    and every family, own in @families { is_own_chart(own.chart, sightings, family) }
}

spec fn CategorySizes.follows(self, sightings: [Sighting], seen: Sighting) -> Bool {
  label = seen.shown.size.key
  entry = @families.get(seen.family)?.chart.entries.get(label) else return false
  if entry.meaning is some(size) {
    family_shows_size(sightings, seen.family, label, size.key)
  } else {
    true
  }
}

proof fn follows_own_chart(
  learned: CategorySizes,
  group: [Sighting],
  sightings: [Sighting],
  seen: Sighting,
) {
  require learned.has_own_charts(group), group.has(seen)
  require every member in group { sightings.has(member) }

  claim learned.follows(sightings, seen)
}

// Whether each label that a family was seen with is read by that family's own sightings.
pub spec fn Sizes.follow(self, sightings: [Sighting]) -> Bool {
  every seen in sightings {
    @categories.get(seen.category) is some(learned) and learned.follows(sightings, seen)
  }
}

// Whether any of the category's charts gives the label this meaning. All three are keys.
pub spec fn Sizes.knows(self, category: Str, label: Str, size: Str) -> Bool {
  @categories.get(category) is some(learned)
    and (learned.chart.says(label, size)
      or any _, own in learned.families { own.chart.says(label, size) })
}

pub spec fn in_category(sightings: [Sighting], category: Str) -> [Sighting] {
  sightings.filter(seen => seen.category == category)
}

// Whether each category's sizes were learned from its own sightings, and from nothing else.
pub spec fn Sizes.is_learned_from(self, sightings: [Sighting]) -> Bool {
  (every category: Text {
    @categories.has(category) == (in_category(sightings, category).size > 0)
  })
    and every category, learned in @categories {
      identical(learned, learn_category(category, in_category(sightings, category)))
    }
}

// Whether both say the same about the family's sizes, wherever they both answer.
pub spec fn Sizes.agrees_with(self, other: Sizes, catalog: Catalog, family: FamilyId) -> Bool {
  every name: Name {
    (if @read(catalog, family, name) returns ours
        and other.read(catalog, family, name) returns theirs {
      ours == theirs
    })
      and (if @label_for(catalog, family, name) returns ours
          and other.label_for(catalog, family, name) returns theirs {
            ours == theirs
          })
      and (if @usual_meaning(catalog, family, name) returns ours
          and other.usual_meaning(catalog, family, name) returns theirs {
            ours == theirs
          })
  }
}

pub proof fn only_own_category_is_read(
  catalog: Catalog,
  a: Sizes,
  b: Sizes,
  category: Str,
  family: FamilyId,
) {
  require catalog.is_in(family, category)
  require identical(a.categories.get(category), b.categories.get(category))

  claim a.agrees_with(b, catalog, family)
}

// Whether the family's own chart gives the listing's label its true size.
pub spec fn Sizes.is_own_size(self, seen: Sighting) -> Bool {
  @categories.get(seen.category)?.families.get(seen.family) is some(own)
    and own.chart.says(seen.shown.size.key, seen.real.size.key)
}

spec fn FamilySizes.is_tally_of(self, own: [Sighting], category: Chart) -> Bool {
  @chart.is_tally_of(own.map(vote_of))
    and @follows_category == @chart.is_within(category)
    and @keeps_spelling == @chart.translates_nothing()
}

// Whether these are the families' votes in their category.
spec fn are_votes_of(votes: [Vote], families: Map<FamilyId, FamilySizes>) -> Bool {
  every label: Text, size: Text, voter: Int {
    has_ballot(votes, label, size, voter)
      == any id, own in families { Int(id) == voter and own.chart.says(label, size) }
  }
}

proof fn votes_are_the_families(
  votes: [Vote],
  charts: Map<FamilyId, Chart>,
  families: Map<FamilyId, FamilySizes>,
) {
  require every id: FamilyId { identical(families.get(id)?.chart, charts.get(id)) }
  require every label: Text, size: Text, voter: Int {
    has_ballot(votes, label, size, voter)
      == any id, chart in charts { Int(id) == voter and chart.says(label, size) }
  }

  claim are_votes_of(votes, families)

  prove every id, chart in charts {
    families.get(id) is some(own) and identical(own.chart, chart)
  }

  prove every id, own in families { identical(charts.get(id), some(own.chart)) }
}

spec fn CategorySizes.is_tally_of(self, sightings: [Sighting]) -> Bool {
  opaque
  (every id: FamilyId { @families.has(id) == (of_family(sightings, id).size > 0) })
    and (every id, own in @families { own.is_tally_of(of_family(sightings, id), @chart) })
    and @keeps_spelling == @chart.translates_nothing()
    and any votes: List<Vote> { @chart.is_tally_of(votes) and are_votes_of(votes, @families) }
}

pub spec fn Sizes.are_tally_of(self, sightings: [Sighting]) -> Bool {
  (every key: Text {
    @categories.has(key) == (in_category(sightings, key).size > 0)
  }) and every key, learned in @categories { learned.is_tally_of(in_category(sightings, key)) }
}

spec fn have_like_charts(first: CategorySizes, second: CategorySizes, id: FamilyId) -> Bool {
  ours = first.families.get(id) else return not second.families.has(id)
  second.families.get(id) is some(theirs) and ours.chart.is_like(theirs.chart)
}

proof fn family_charts_ignore_order(
  first: CategorySizes,
  a: [Sighting],
  second: CategorySizes,
  b: [Sighting],
  id: FamilyId,
) {
  require first.is_tally_of(a), second.is_tally_of(b), is_permutation(a, b)

  claim have_like_charts(first, second, id)

  permutation_map(of_family(a, id), of_family(b, id), vote_of)
  if first.families.get(id) is some(ours) and second.families.get(id) is some(theirs) {
    charts_are_alike(
      ours.chart,
      of_family(a, id).map(vote_of),
      theirs.chart,
      of_family(b, id).map(vote_of),
    )
  }
}

proof fn like_families_vote_alike(
  first: CategorySizes,
  a: [Vote],
  second: CategorySizes,
  b: [Vote],
) {
  require are_votes_of(a, first.families), are_votes_of(b, second.families)
  require every id: FamilyId { have_like_charts(first, second, id) }

  claim have_same_ballots(a, b)

  prove every id, own in first.families {
    second.families.get(id) is some(theirs) and own.chart.is_like(theirs.chart)
  }

  prove every id, own in second.families {
    first.families.get(id) is some(ours) and ours.chart.is_like(own.chart)
  }
}

proof fn category_charts_ignore_order(
  first: CategorySizes,
  a: [Sighting],
  second: CategorySizes,
  b: [Sighting],
) {
  require first.is_tally_of(a), second.is_tally_of(b), is_permutation(a, b)

  claim first.chart.is_like(second.chart)

  prove every id: FamilyId { have_like_charts(first, second, id) } by {
    family_charts_ignore_order(first, a, second, b, id)
  }

  prove every ours: List<Vote>, theirs: List<Vote> {
    if first.chart.is_tally_of(ours)
        and are_votes_of(ours, first.families)
        and second.chart.is_tally_of(theirs)
        and are_votes_of(theirs, second.families) {
      first.chart.is_like(second.chart)
    }
  } by {
    like_families_vote_alike(first, ours, second, theirs)
    charts_are_alike(first.chart, ours, second.chart, theirs)
  }
}

// Whether all that's used for this family is the same, but for order and spelling.
spec fn CategorySizes.is_like(self, other: CategorySizes, id: FamilyId) -> Bool {
  @chart.is_like(other.chart)
    and @keeps_spelling == other.keeps_spelling
    and have_like_charts(self, other, id)
    and if @families.get(id) is some(ours) and other.families.get(id) is some(theirs) {
      ours.follows_category == theirs.follows_category
        and ours.keeps_spelling == theirs.keeps_spelling
    }
}

proof fn category_ignores_order(
  first: CategorySizes,
  a: [Sighting],
  second: CategorySizes,
  b: [Sighting],
  id: FamilyId,
) {
  require first.is_tally_of(a), second.is_tally_of(b), is_permutation(a, b)

  claim first.is_like(second, id)

  category_charts_ignore_order(first, a, second, b)
  family_charts_ignore_order(first, a, second, b, id)
  prove first.chart.translates_nothing() == second.chart.translates_nothing()
}

pub proof fn sizes_ignore_order(
  catalog: Catalog,
  first: Sizes,
  a: [Sighting],
  second: Sizes,
  b: [Sighting],
  family: FamilyId,
  label: Name,
) {
  require first.are_tally_of(a), second.are_tally_of(b)
  require is_permutation(a, b), 0 <= Int(family) < catalog.families.size

  claim first.read(catalog, family, label).is_like(second.read(catalog, family, label))

  own_sizes_ignore_order(first, a, second, b, catalog.families[family].category.key, family)
}

pub proof fn own_sizes_ignore_order(
  first: Sizes,
  a: [Sighting],
  second: Sizes,
  b: [Sighting],
  key: Str,
  family: FamilyId,
) {
  require first.are_tally_of(a), second.are_tally_of(b), is_permutation(a, b)

  claim if first.categories.get(key) is some(ours) {
    second.categories.get(key) is some(theirs) and ours.is_like(theirs, family)
  } else {
    not second.categories.has(key)
  }

  if first.categories.get(key) is some(ours) and second.categories.get(key) is some(theirs) {
    category_ignores_order(ours, in_category(a, key), theirs, in_category(b, key), family)
  }
}
