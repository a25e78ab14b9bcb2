// Learns each family's colors. One family's "Blue" says nothing about another's.
import ./catalog { Catalog, FamilyId }
import ./charts { Chart, Vote, charts_are_alike }
import ./evidence { Reading, Sighting, family_shows_color, of_family, on_page, shuffled_alike }
import ./names { Name }

part colors_proof

pub type Colors { pub readonly families: Map<FamilyId, Chart>, pages: Map<(Text, FamilyId), Chart> }

pub fn Colors.learn(catalog: Catalog, sightings: [Sighting]) -> Colors {
  claim result.rest_on(sightings)
  claim result.are_tally_of(credible_among(catalog, sightings))

  credible = sightings.filter(seen => {
    named = catalog.families[seen.family].color_named(seen.shown.color) else return true
    named.is_same(seen.real.color)
  })

  prove credible == credible_among(catalog, sightings)
  var colors = Colors { families: Map(), pages: Map() }
  groups = credible.group_by(seen => seen.family)
  for family, group in groups {
    invariant colors.rest_on(sightings)
    invariant every id: FamilyId {
      if _rest.has(id) {
        not colors.families.has(id)
      } else {
        is_chart_of(colors.families.get(id), of_family(credible, id))
      }
    }

    invariant every id: FamilyId, page: Text {
      if _rest.has(id) {
        not colors.pages.has((page, id))
      } else {
        is_chart_of(colors.pages.get((page, id)), on_page(of_family(credible, id), page))
      }
    }

    prove every seen in group { seen.family == family and sightings.has(seen) }
    prove group == of_family(credible, family)
    colors.families[family] = Chart.learn(group.map(vote_of))
    spec before = colors
    by_page = group.group_by(seen => copy seen.page)
    for page, here in by_page {
      invariant colors.rest_on(sightings)
      invariant identical(colors.families, before.families)
      invariant every id: FamilyId, code: Text {
        if id != family or _rest.has(code) {
          identical(colors.pages.get((code, id)), before.pages.get((code, id)))
        } else {
          is_chart_of(colors.pages.get((code, id)), on_page(group, code))
        }
      }

      prove here == on_page(group, page)
      colors.pages[(copy page, family)] = Chart.learn(here.map(vote_of))
    }
  }

  colors
}

fn vote_of(seen: Sighting) -> Vote {
  Vote { label: seen.shown.color, value: seen.real.color, voter: Int(seen.variant) }
}

// What the label means in the family as a whole, though a page may have another meaning for it.
pub fn Colors.family_meaning(self, catalog: Catalog, family: FamilyId, label: Name) -> Name? {
  catalog.families[family].color_named(label) else @families.get(family)?.meaning(label)
}

pub fn Colors.read(self, catalog: Catalog, page: Str, family: FamilyId, label: Name) -> Reading {
  // A shopper who picks Mavi expects the family's Mavi, whatever the barcodes say.
  if catalog.families[family].color_named(label) is some(color) { return :means(color, :spelling) }

  entry = @families.get(family)?.entries.get(label.key) else return :unknown
  usual = if entry.meaning is some(color) { Reading.means(color, :family) } else { :disputed }
  here = @pages.get((copy page, family))?.entries.get(label.key) else return usual

  // A marketplace with few colors may show both Mavi and Lacivert as Blue, each on its own page.
  if here.backers >= 2 and here.meaning is some(color) and not usual.agrees_with(color) {
    return :means(color, :page)
  }

  if entry.meaning is some(color) and here.values.has(color.key) { usual } else { :disputed }
}

// The label that `read` would take for this color on the page, if one has been learned.
pub fn Colors.label_for(self, catalog: Catalog, page: Str, family: FamilyId, color: Name) -> Name? {
  label = try (@pages.get((copy page, family))?.label_for(color)
    else @families.get(family)?.label_for(color))
  if @read(catalog, page, family, label).agrees_with(color) { label } else { none }
}
