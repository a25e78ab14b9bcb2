// Ties the charts of colors to the sightings that they were learned from.
part of colors

spec fn rests_on(chart: Chart, sightings: [Sighting], family: FamilyId) -> Bool {
  every label, entry in chart.entries {
    if entry.meaning is some(color) { family_shows_color(sightings, family, label, color.key) }
  }
}

// Whether each color in a family's charts was seen under its label, in that family.
pub spec fn Colors.rest_on(self, sightings: [Sighting]) -> Bool {
  (every family, chart in @families { rests_on(chart, sightings, family) })
    and every key, chart in @pages { rests_on(chart, sightings, key.1) }
}

spec fn is_credible(catalog: Catalog, seen: Sighting) -> Bool {
  named = catalog.families.get(Int(seen.family))?.color_named(seen.shown.color) else return true
  named.key == seen.real.color.key
}

pub spec fn credible_among(catalog: Catalog, sightings: [Sighting]) -> [Sighting] {
  sightings.filter(seen => is_credible(catalog, seen))
}

spec fn is_chart_of(chart: Chart?, sightings: [Sighting]) -> Bool {
  if chart is some(learned) {
    sightings.size > 0 and learned.is_tally_of(sightings.map(vote_of))
  } else {
    sightings.size == 0
  }
}

pub spec fn Colors.are_tally_of(self, credible: [Sighting]) -> Bool {
  (every family: FamilyId {
    is_chart_of(@families.get(family), of_family(credible, family))
  })
    and every family: FamilyId, page: Text {
      is_chart_of(@pages.get((page, family)), on_page(of_family(credible, family), page))
    }
}

spec fn are_alike(first: Chart?, second: Chart?) -> Bool {
  if first is some(ours) { second is some(theirs) and ours.is_like(theirs) } else { second is none }
}

proof fn shuffled_charts_are_alike(first: Chart?, a: [Sighting], second: Chart?, b: [Sighting]) {
  require is_chart_of(first, a), is_chart_of(second, b), is_permutation(a, b)

  claim are_alike(first, second)

  if first is some(ours) and second is some(theirs) {
    charts_are_alike(ours, a.map(vote_of), theirs, b.map(vote_of))
  }
}

pub proof fn colors_ignore_order(
  catalog: Catalog,
  first: Colors,
  a: [Sighting],
  second: Colors,
  b: [Sighting],
  page: Str,
  family: FamilyId,
  label: Name,
) {
  require first.are_tally_of(credible_among(catalog, a)),
    second.are_tally_of(credible_among(catalog, b))
  require is_permutation(a, b), 0 <= Int(family) < catalog.families.size

  claim first.read(catalog, page, family, label).is_like(second.read(catalog, page, family, label))
  claim first.family_meaning(catalog, family, label)?.key
    == second.family_meaning(catalog, family, label)?.key

  ours = credible_among(catalog, a)
  theirs = credible_among(catalog, b)
  permutation_filter(a, b, seen => is_credible(catalog, seen))
  shuffled_alike(ours, theirs, family, page)
  shuffled_charts_are_alike(
    first.families.get(family),
    of_family(ours, family),
    second.families.get(family),
    of_family(theirs, family),
  )
  shuffled_charts_are_alike(
    first.pages.get((page, family)),
    on_page(of_family(ours, family), page),
    second.pages.get((page, family)),
    on_page(of_family(theirs, family), page),
  )
}
