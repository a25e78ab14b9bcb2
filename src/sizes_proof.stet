// Ties the charts of sizes to the sightings that they were learned from.
part of sizes

// Whether each size in the chart was seen under its label, in this category.
spec fn rests_on(chart: Chart, sightings: [Sighting], category: Str) -> Bool {
  every label, entry in chart.entries {
    entry.label.key == label
      and if entry.meaning is some(size) { shows_size(sightings, category, label, size.key) }
  }
}

spec fn CategorySizes.rests_on(self, sightings: [Sighting], category: Str) -> Bool {
  rests_on(@chart, sightings, category)
    and every _, own in @families { rests_on(own.chart, sightings, category) }
}

// Whether the chart has each label that the family was seen with, and no meaning from elsewhere.
spec fn is_own_chart(chart: Chart, sightings: [Sighting], family: FamilyId) -> Bool {
  (every seen in sightings {
    if seen.family == family { chart.entries.has(seen.shown.size.key) }
  })
    and every label, entry in chart.entries {
      if entry.meaning is some(size) { family_shows_size(sightings, family, label, size.key) }
    }
}

spec fn CategorySizes.has_own_charts(self, sightings: [Sighting]) -> Bool {
  (every seen in sightings { @families.has(seen.family) })
    and every family, own in @families { is_own_chart(own.chart, sightings, family) }
}

spec fn CategorySizes.follows(self, sightings: [Sighting], seen: Sighting) -> Bool {
  label = seen.shown.size.key
  entry = @families.get(seen.family)?.chart.entries.get(label) else return false
  if entry.meaning is some(size) {
    family_shows_size(sightings, seen.family, label, size.key)
  } else {
    true
  }
}

proof fn follows_own_chart(
  learned: CategorySizes,
  group: [Sighting],
  sightings: [Sighting],
  seen: Sighting,
) {
  require learned.has_own_charts(group), group.has(seen)
  require every member in group { sightings.has(member) }

  claim learned.follows(sightings, seen)
}

// Whether each label that a family was seen with is read by that family's own sightings.
pub spec fn Sizes.follow(self, sightings: [Sighting]) -> Bool {
  every seen in sightings {
    @categories.get(seen.category) is some(learned) and learned.follows(sightings, seen)
  }
}

// Whether any of the category's charts gives the label this meaning. All three are keys.
pub spec fn Sizes.knows(self, category: Str, label: Str, size: Str) -> Bool {
  @categories.get(category) is some(learned)
    and (learned.chart.says(label, size)
      or any _, own in learned.families { own.chart.says(label, size) })
}

pub spec fn in_category(sightings: [Sighting], category: Str) -> [Sighting] {
  sightings.filter(seen => seen.category == category)
}

// Whether each category's sizes were learned from its own sightings, and from nothing else.
pub spec fn Sizes.is_learned_from(self, sightings: [Sighting]) -> Bool {
  (every category: Text {
    @categories.has(category) == (in_category(sightings, category).size > 0)
  })
    and every category, learned in @categories {
      identical(learned, learn_category(category, in_category(sightings, category)))
    }
}

// Whether both say the same about the family's sizes, wherever they both answer.
pub spec fn Sizes.agrees_with(self, other: Sizes, catalog: Catalog, family: FamilyId) -> Bool {
  (every name: Name {
    (if @read(catalog, family, name) returns ours
        and other.read(catalog, family, name) returns theirs {
      ours == theirs
    })
      and (if @label_for(catalog, family, name) returns ours
          and other.label_for(catalog, family, name) returns theirs {
            ours == theirs
          })
      and (if @usual_meaning(catalog, family, name) returns ours
          and other.usual_meaning(catalog, family, name) returns theirs {
            ours == theirs
          })
  })
    and every page: Text {
      if @is_odd_page(catalog, page, family) returns ours
          and other.is_odd_page(catalog, page, family) returns theirs {
        ours == theirs
      }
    }
}

pub proof fn only_own_category_is_read(
  catalog: Catalog,
  a: Sizes,
  b: Sizes,
  category: Str,
  family: FamilyId,
) {
  require catalog.is_in(family, category)
  require identical(a.categories.get(category), b.categories.get(category))

  claim a.agrees_with(b, catalog, family)
}
