// Learns each family's colors. One family's "Blue" says nothing about another's.
import ./catalog { Catalog, FamilyId }
import ./charts { Chart, Vote }
import ./evidence { Reading, Sighting, family_shows_color }
import ./names { Name }

pub type Colors { pub readonly families: Map<FamilyId, Chart>, pages: Map<(Text, FamilyId), Chart> }

spec fn rests_on(chart: Chart, sightings: [Sighting], family: FamilyId) -> Bool {
  every label, entry in chart.entries {
    if entry.meaning is some(color) { family_shows_color(sightings, family, label, color.key) }
  }
}

// Whether each color in a family's charts was seen under its label, in that family.
pub spec fn Colors.rest_on(self, sightings: [Sighting]) -> Bool {
  (every family, chart in @families { rests_on(chart, sightings, family) })
    and every key, chart in @pages { rests_on(chart, sightings, key.1) }
}

pub fn Colors.learn(catalog: Catalog, sightings: [Sighting]) -> Colors {
  claim result.rest_on(sightings)

  credible = sightings.filter(seen => {
    named = catalog.families[seen.family].color_named(seen.shown.color) else return true
    named.is_same(seen.real.color)
  })

  var colors = Colors { families: Map(), pages: Map() }
  for family, group in credible.group_by(seen => seen.family) {
    invariant colors.rest_on(sightings)

    prove every seen in group { seen.family == family and sightings.has(seen) }
    colors.families[family] = Chart.learn(group.map(vote_of))
    for page, on_page in group.group_by(seen => copy seen.page) {
      invariant colors.rest_on(sightings)

      colors.pages[(copy page, family)] = Chart.learn(on_page.map(vote_of))
    }
  }

  colors
}

fn vote_of(seen: Sighting) -> Vote {
  Vote { label: seen.shown.color, value: seen.real.color, voter: Int(seen.variant) }
}

pub fn Colors.read(self, catalog: Catalog, page: Str, family: FamilyId, label: Name) -> Reading {
  // A shopper who picks Mavi expects the family's Mavi, whatever the barcodes say.
  if catalog.families[family].color_named(label) is some(color) { return :means(color, :spelling) }

  entry = @families.get(family)?.entries.get(label.key) else return :unknown
  usual = if entry.meaning is some(color) { Reading.means(color, :family) } else { :disputed }
  here = @pages.get((copy page, family))?.entries.get(label.key) else return usual

  // A marketplace with few colors may show both Mavi and Lacivert as Blue, each on its own page.
  if here.backers >= 2 and here.meaning is some(color) and not usual.agrees_with(color) {
    return :means(color, :page)
  }

  if entry.meaning is some(color) and here.values.has(color.key) { usual } else { :disputed }
}

// The label that `read` would take for this color on the page, if one has been learned.
pub fn Colors.label_for(self, catalog: Catalog, page: Str, family: FamilyId, color: Name) -> Name? {
  label = try (@pages.get((copy page, family))?.label_for(color)
    else @families.get(family)?.label_for(color))
  if @read(catalog, page, family, label).agrees_with(color) { label } else { none }
}
