// Expects exactly the findings that the slow model's verdicts call for.
import ./drawn { Drawn, Family, Listing, Row, all_ways }
import ./findings { Kind }
import ./model { Model, Verdict, backers, meaning, names_another }
import ./shop { Printed }

// A finding's kind, pages, listings and SKUs.
fn line(kind: Str, pages: [Text], listings: [Text], skus: [Text]) -> Text {
  "{kind}|{[pages, listings, skus].map(codes => Set.of(codes).keys().sorted().join(" ")).join("|")}"
}

fn printed_lines(shop: Drawn) -> List<Text> {
  shop.printed().check
    .map(row => line(row[0], codes_in(row[2]), codes_in(row[3]), codes_in(row[4])))
}

fn codes_in(cell: Str) -> List<Text> { cell.split_text(", ").map(code => copy code) }

data Judged { listing: Listing, verdict: Verdict }

fn line_for(kind: Str, group: [Judged]) -> Text {
  line(
    kind,
    group.map(one => copy one.listing.page),
    group.map(one => copy one.listing.code),
    group.filter_map(one => one.verdict.variants.map(variant => copy variant.sku).min()),
  )
}

fn expected_lines(shop: Drawn) -> List<Text> {
  model = Model(shop)
  verdicts = model.verdicts()
  judged = List.filled_by(verdicts.size, at => Judged {
    listing: model.shop.listings[at],
    verdict: verdicts[at],
  })

  faulty_listings(model, judged)
    + wrong_titles(shop, judged)
    + unusual_options(model, judged)
    + splits_and_merges(model)
    + gaps(model, judged)
    + duplicates(judged)
    + shared_barcodes(shop)
    + unused_rows(model).map(_ => line("unused_translation", [], [], []))
}

fn faulty_listings(model: Model, judged: [Judged]) -> List<Text> {
  var groups = Map<(Text, Text), List<Judged>>()
  for one in judged {
    Listing { code, page, color, size, .. } = one.listing
    var kind = copy one.verdict.result
    if one.verdict.matched() is some(variant) {
      is_settled = model.color(one.listing, variant.family).value() is not none
        and model.size(one.listing, variant.family).value() is not none
      if is_settled { continue }
      kind = "doubtful_option"
    }

    cause: Text = match kind {
      "unknown_page" => page
      "clash" => "{page} {color} {size}"
      else => code
    }

    groups.get_or_insert((kind, cause), []).push(one)
  }

  groups.map((key, group) => line_for(key.0, group))
}

fn wrong_titles(shop: Drawn, judged: [Judged]) -> List<Text> {
  judged.filter_map(one => {
    own = try one.verdict.matched()
    if names_another(shop, one.listing.title, own.family) {
      line_for("wrong_title", [one])
    } else {
      none
    }
  })
}

fn unusual_options(model: Model, judged: [Judged]) -> List<Text> {
  var groups = Map<Text, List<Judged>>()
  for one in judged {
    variant = one.verdict.matched() else continue
    Listing { page, color, size, .. } = one.listing
    if model.color(one.listing, variant.family) is :means(_, source) and source == "page {page}" {
      groups.get_or_insert("{page} {variant.family} {color}", []).push(one)
    }

    votes = model.category_votes(variant.family.category)
    is_unusual = if meaning(votes, size) is some(usual) and backers(votes, size, usual) >= 2 {
      usual != variant.size
    } else {
      model.has_size(variant.family, size) and size != variant.size
    }

    if is_unusual and model.given(variant.family, "size", size) is none {
      groups.get_or_insert("{page} {variant.family} {size} {variant.size}", []).push(one)
    }
  }

  groups.map((_, group) => line_for("unusual_option", group))
}

fn splits_and_merges(model: Model) -> List<Text> {
  families = Set.of(model.shop.variants.map(variant => copy variant.family))
  splits = families.map(family => model.homes(family)).filter(pages => pages.size > 1)
  merges = model.residents.keys().filter(page => model.residents[page].size > 1)
  splits.map(pages => line("split", pages, [], []))
    + merges.map(page => line("merged", [page], [], []))
}

fn gaps(model: Model, judged: [Judged]) -> List<Text> {
  missing = model.shop.variants.filter(variant => {
    not judged.any(one => {
      one.verdict.variants == [variant] and one.verdict.result != "wrong_barcode"
    })
  })

  var lines = List<Text>()
  for family, group in missing.group_by(variant => copy variant.family) {
    home = model.homes(family).min() else {
      lines.push(line("missing", [], [], group.map(variant => copy variant.sku)))
      continue
    }

    for variant in group {
      alike = judged.filter(one => {
        one.verdict.matched() is some(other)
          and other.family == family
          and other.color == variant.color
      })

      page = alike.map(one => copy one.listing.page).min() else home
      lines.push(line("missing", [page], [], [variant.sku]))
    }
  }

  lines
}

fn duplicates(judged: [Judged]) -> List<Text> {
  judged
    .filter(one => one.verdict.matched() is not none)
    .group_by(one => copy one.verdict.variants[0].sku)
    .filter_map((_, group) => if group.size > 1 { line_for("duplicate", group) } else { none })
}

fn shared_barcodes(shop: Drawn) -> List<Text> {
  shop.variants.group_by(variant => copy variant.barcode).filter_map((barcode, owners) => {
    if barcode == "" or owners.size == 1 { return none }
    line("shared_barcode", [], [], owners.map(variant => copy variant.sku))
  })
}

fn unused_rows(model: Model) -> List<Row> {
  Set.of(model.shop.rows).keys().filter(row => {
    not model.shop.variants.any(variant => model.counts_for(row, variant.family))
  })
}

test "check ends with just the rows that count for no family, in the file's order" (seed: u64) {
  shop = Drawn.translated(seed)
  expected = unused_rows(Model(shop)).map(row => {
    Family { name, category } = row.family
    owner = if name == "" { category } else { "{name} ({category})" }
    "{row.label} is given as the {row.option} {row.value}, which no variant of {owner} has."
  })

  expect shop.printed().check.last_items(expected.size).map(row => copy row[5]) == expected
}

test "check reports exactly what the model finds" (seed: u64) {
  drawn = each(all_ways(seed))
  for shop in [drawn, drawn.crowded()] {
    expect printed_lines(shop).sorted() == expected_lines(shop).sorted()
  }
}

test "just the faults that may send the wrong item are marked so" (seed: u64) {
  for row in each(all_ways(seed)).printed().check {
    is_risk = row[0] is "wrong_page" | "wrong_option" | "clash" | "wrong_barcode" | "not_made"
      | "doubtful_option" | "wrong_title"
    expect row[1] == if is_risk { "yes" } else { "no" }
  }
}

test "a merge names just the families that the page is for" (seed: u64) {
  shop = Drawn(seed)
  model = Model(shop)
  for row in shop.printed().check.filter(row => row[0] == "merged") {
    names = codes_in(row[5].trim_prefix("One page holds ").trim_suffix("."))
    expected = model.residents[row[2]].map(family => "{family.name} ({family.category})")
    expect names.sorted() == expected.sorted()
  }
}

test "the labels that are offered for a missing variant mean that variant" (seed: u64) {
  shop = each(all_ways(seed))
  model = Model(shop)
  for row in shop.printed().check {
    (_, some(advice)) = row[5].cut_text("It would be ") else continue
    (color, some(size)) = advice.cut('.').0.cut_text(" / ") else panic("advice has two labels")
    listing = Listing { code: "new", page: row[2], title: "", color, size, barcode: "" }
    variant = shop.variants.first_where(variant => variant.sku == row[4]) else panic("it's a SKU")
    expect model.color(listing, variant.family).value() == variant.color
    expect model.size(listing, variant.family).value() == variant.size
  }
}

fn only_label(model: Model, family: Family, option: Str, value: Str) -> Text? {
  labels = Set.of(model.shop.rows.map(row => copy row.label)).keys()
  [only] = labels.filter(label => model.given(family, option, label) == value) else return none
  only
}

test "a missing variant is offered the only label that's given for its color or size" (seed: u64) {
  shop = Drawn.translated(seed)
  model = Model(shop)
  for row in shop.printed().check.filter(row => row[0] == "missing" and row[2] != "") {
    variant = shop.variants.first_where(variant => variant.sku == row[4]) else panic("it's a SKU")
    color = only_label(model, variant.family, "color", variant.color)
    size = only_label(model, variant.family, "size", variant.size)
    if row[5].cut_text("It would be ").1 is some(advice) {
      if color is some(label) { expect advice.starts_with("{label} / ") }
      if size is some(label) { expect advice.contains(" / {label}.") }
    } else {
      expect color is none or size is none
    }
  }
}

test "a missing variant may be an unmatched listing just when its page has one" (seed: u64) {
  Printed { matches, check, .. } = each(all_ways(seed)).printed()
  for row in check.filter(row => row[0] == "missing") {
    has_unmatched = matches.any(listing => listing[1] == row[2] and listing[5] == "unmatched")
    expect row[5].contains("It may be one of the page's unmatched listings.") == has_unmatched
  }
}

test "the generated shops have every kind of finding, and often lack it too" {
  has_file = each(false, true)
  var shops_with = Map<Text, Int>()
  for seed in 0..300 {
    shop = if has_file { Drawn.translated(u64(seed)) } else { Drawn(u64(seed)) }
    kinds = Set.of(shop.printed().check.map(row => copy row[0]))
    for kind in kinds { shops_with.increment(kind) }
  }

  for kind in Kind.all.filter(kind => has_file or kind != :unused_translation) {
    expect 5 <= (shops_with.get(kind.name) else 0) <= 295
  }
}
