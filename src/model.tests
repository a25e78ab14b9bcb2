// A slow model of the rules in README.md and NOTES.md for pages, learning and matching. It calls
// none of the program's code, so that a slip there can't change it too.
import random
import ./drawn { Drawn, Family, Listing, Row, Variant, all_ways }

pub data Model { shop: Drawn, residents: Map<Text, List<Family>>, teachers: List<Teacher> }

// A listing whose barcode identifies a variant that belongs on its page.
pub data Teacher { listing: Listing, variant: Variant }

pub fn Model.new(drawn: Drawn) -> Model {
  shop = with_short_titles(drawn)
  pages = Set.of(shop.listings.map(listing => copy listing.page)).keys()
  families = Set.of(shop.variants.map(variant => copy variant.family)).keys()
  leaders = Map.of(pages, page => (copy page, leaders_of(shop, families, page)))
  residents = Map.of(
    pages,
    page => (
      copy page,
      families.filter(family => {
        here = variant_count(shop, page, family)
        fits = leaders[page].is_empty()
          or leaders[page].any(leader => leader.category == family.category)
        has_better_page = pages.any(
          other => leaders[other].has(family) or variant_count(shop, other, family) > here
        )
        leaders[page].has(family) or is_there(shop, page, family) and fits and not has_better_page
      }),
    ),
  )

  teachers = shop.listings
    .filter_map(listing => Teacher { listing, variant: try identified(shop, listing) })
    .filter(teacher => residents[teacher.listing.page].has(teacher.variant.family))
  var model = Model { shop, residents, teachers }
  own_rows = shop.rows.filter(row => not model.is_skipped(row))
  model.shop.rows = own_rows.map(row => Row { ..row, source: "" })
  model
}

// Whether the row is the program's word, and not the seller's.
fn Model.is_skipped(self, row: Row) -> Bool {
  if row.source.starts_with("page ") { return true }
  if row.source is not "family" | "category" | "spelling" { return false }
  if not @shop.variants.any(variant => variant.family == row.family) { return false }

  // This page has no barcodes, so a label there means what it does in the whole family.
  listing = Listing {
    code: "",
    page: "new",
    title: "",
    color: row.label,
    size: row.label,
    barcode: "",
  }

  learned = if row.option == "color" {
    @learned_color(listing, row.family)
  } else {
    @learned_size(listing, row.family)
  }

  learned.value() == row.value
}

fn with_short_titles(take shop: Drawn) -> Drawn {
  if not shop.long_titles { return shop }
  names = Set.of(shop.variants.map(variant => copy variant.family.name)).keys()
  for edit listing in shop.listings {
    if names_in(listing.title, names) is [name] { listing.title = name }
  }

  shop
}

// This only knows the letters that the tests draw.
fn is_letter_or_digit(letter: Char?) -> Bool { letter is some('a'..='z' | 'ı' | 'ö' | '0'..='9') }

data Place { name: Text, start: Int, end: Int }

pub fn names_in(title: Str, names: [Text]) -> List<Text> {
  letters = title.char_list()
  var places = List<Place>()
  for name in names {
    for start in 0..=letters.size - name.char_count() {
      end = start + name.char_count()
      is_alone =
        not is_letter_or_digit(letters.get(start - 1)) and not is_letter_or_digit(letters.get(end))
      if is_alone and letters[start..end] == name.char_list() {
        places.push(Place { name, start, end })
      }
    }
  }

  outermost = places.filter(place => {
    not places.any(
      other => other != place and other.start <= place.start and place.end <= other.end
    )
  })

  Set.of(outermost.map(place => copy place.name)).keys()
}

// The families' names that the title has. There can only be several with --long-titles.
pub fn title_names(shop: Drawn, title: Str) -> List<Text> {
  names = Set.of(shop.variants.map(variant => copy variant.family.name)).keys()
  if shop.long_titles { names_in(title, names) } else { names.filter(name => name == title) }
}

// Whether the title has some family's name, but not this one's.
pub fn names_another(shop: Drawn, title: Str, family: Family) -> Bool {
  names = title_names(shop, title)
  not names.is_empty() and not names.has(family.name)
}

pub fn Model.homes(self, family: Family) -> List<Text> {
  @residents.keys().filter(page => @residents[page].has(family))
}

fn identified(shop: Drawn, listing: Listing) -> Variant? {
  if listing.barcode == "" { return none }
  [only] = shop.variants.filter(variant => variant.barcode == listing.barcode) else return none
  only
}

fn named(shop: Drawn, title: Str) -> List<Family> {
  own = shop.variants.filter(variant => variant.family.name == title)
  Set.of(own.map(variant => copy variant.family)).keys()
}

fn title_count(shop: Drawn, page: Str, family: Family) -> Int {
  here = shop.listings.filter(listing => listing.page == page and listing.title != "")
  if here.all(listing => named(shop, listing.title).is_empty()) { return 0 }
  here.count(listing => {
    listing.title == family.name
      or named(shop, listing.title).is_empty()
        and identified(shop, listing)?.family.name == family.name
  })
}

fn variant_count(shop: Drawn, page: Str, family: Family) -> Int {
  shop.variants.count(variant => {
    variant.family == family
      and shop.listings.any(
        listing => listing.page == page and identified(shop, listing) == variant
      )
  })
}

fn is_there(shop: Drawn, page: Str, family: Family) -> Bool {
  is_named = shop.listings.any(listing => listing.page == page and listing.title == family.name)
  variant_count(shop, page, family) > 0 or is_named and named(shop, family.name).size == 1
}

fn leaders_of(shop: Drawn, families: [Family], page: Str) -> List<Family> {
  most_titles = families.map(family => title_count(shop, page, family)).max()
  families.filter(family => {
    rivals = if most_titles == 0 { copy families } else { named(shop, family.name) }
    most_variants = rivals.map(rival => variant_count(shop, page, rival)).max()
    is_there(shop, page, family)
      and most_titles == title_count(shop, page, family)
      and most_variants == variant_count(shop, page, family)
  })
}

pub data Vote { label: Text, value: Text, voter: Text }

pub fn backers(votes: Set<Vote>, label: Str, value: Str) -> Int {
  votes.count(vote => vote.label == label and vote.value == value)
}

fn has_majority(votes: Set<Vote>, vote: Vote) -> Bool {
  3 * backers(votes, vote.label, vote.value) >= 2 * votes.count(other => other.label == vote.label)
}

fn is_settled(votes: Set<Vote>, vote: Vote) -> Bool {
  has_second_label = votes.any(other => {
    other.value == vote.value and other.label != vote.label and has_majority(votes, other)
  })

  is_in_doubt =
    has_second_label and backers(votes, vote.label, vote.value) == 1 and vote.label != vote.value
  has_majority(votes, vote) and not is_in_doubt
}

fn settled(votes: Set<Vote>) -> List<Vote> { votes.keys().filter(vote => is_settled(votes, vote)) }

pub fn meaning(votes: Set<Vote>, label: Str) -> Text? {
  settled(votes).first_where(vote => vote.label == label)?.value
}

fn has_label(votes: Set<Vote>, label: Str) -> Bool { votes.any(vote => vote.label == label) }

// The value, and its source as the options command names it.
pub type Reading = means(Text, Text) | disputed | unknown

pub fn Reading.value(self) -> Text? {
  if self is :means(value, _) { value } else { none }
}

fn Model.has_color(self, family: Family, color: Str) -> Bool {
  @shop.variants.any(variant => variant.family == family and variant.color == color)
}

pub fn Model.has_size(self, family: Family, size: Str) -> Bool {
  @shop.variants.any(variant => variant.family == family and variant.size == size)
}

fn Model.color_votes(self, family: Family, page: Str?) -> Set<Vote> {
  Set.of(@teachers.filter_map(teacher => {
    Teacher { listing, variant } = teacher
    is_credible = listing.color == variant.color or not @has_color(family, listing.color)
    if variant.family != family or not is_credible { return none }
    if page is not none and page != listing.page { return none }
    Vote { label: listing.color, value: variant.color, voter: variant.sku }
  }))
}

pub fn Model.counts_for(self, row: Row, family: Family) -> Bool {
  is_made = if row.option == "color" {
    @has_color(family, row.value)
  } else {
    @has_size(family, row.value)
  }

  is_made
    and row.family.category == family.category
    and (row.family.name == "" or row.family.name == family.name)
}

pub fn Model.given(self, family: Family, option: Str, label: Str) -> Text? {
  if option == "color" and @has_color(family, label) { return none }
  rows = @shop.rows.filter(
    row => row.option == option and row.label == label and @counts_for(row, family)
  )
  own = rows.filter(row => row.family.name != "")
  [value] = Set.of((if own.is_empty() { rows } else { own }).map(row => copy row.value)).keys()
    else return none
  value
}

pub fn Model.color(self, listing: Listing, family: Family) -> Reading {
  :means(
    @given(family, "color", listing.color) else return @learned_color(listing, family),
    "given",
  )
}

pub fn Model.size(self, listing: Listing, family: Family) -> Reading {
  :means(@given(family, "size", listing.size) else return @learned_size(listing, family), "given")
}

// Whether the family's own barcodes settle one of the labels as something else than is given.
pub fn Model.is_contested(self, listing: Listing, family: Family, option: Str) -> Bool {
  (label, learned) = if option == "color" {
    (listing.color, @learned_color(listing, family))
  } else {
    (listing.size, @learned_size(listing, family))
  }

  :means(value, source) = learned else return false
  source is not "category" | "spelling"
    and @given(family, option, label) is some(given)
    and given != value
}

fn Model.learned_color(self, listing: Listing, family: Family) -> Reading {
  label = listing.color
  if @has_color(family, label) { return :means(label, "spelling") }
  everywhere = @color_votes(family, none)
  here = @color_votes(family, listing.page)
  if not has_label(everywhere, label) { return :unknown }
  usual = meaning(everywhere, label)
  if meaning(here, label) is some(own) and own != usual and backers(here, label, own) >= 2 {
    return :means(own, "page {listing.page}")
  }

  color = usual else return :disputed
  if has_label(here, label) and backers(here, label, color) == 0 { return :disputed }
  :means(color, "family")
}

fn Model.size_votes(self, family: Family) -> Set<Vote> {
  own = @teachers.filter(teacher => teacher.variant.family == family)
  Set.of(own.map(seen => Vote {
    label: seen.listing.size,
    value: seen.variant.size,
    voter: seen.variant.sku,
  }))
}

pub fn Model.category_votes(self, category: Str) -> Set<Vote> {
  var votes = Set<Vote>()
  for family in Set.of(@teachers.map(teacher => copy teacher.variant.family)) {
    if family.category != category { continue }
    for vote in settled(@size_votes(family)) { votes.add(Vote { ..vote, voter: family.name }) }
  }

  votes
}

fn Model.learned_size(self, listing: Listing, family: Family) -> Reading {
  label = listing.size
  own = @size_votes(family)
  if has_label(own, label) {
    return :means(meaning(own, label) else return :disputed, "family")
  }

  wider = @category_votes(family.category)
  if has_label(wider, label)
      and settled(own).all(vote => meaning(wider, vote.label) == vote.value) {
    size = meaning(wider, label) else return :disputed
    if not settled(own).any(vote => vote.value == size) {
      if @has_size(family, label) and not @has_size(family, size) { return :unknown }
      return :means(size, "category")
    }
  }

  known = settled(if own.is_empty() { wider } else { own })
  is_spelled = @has_size(family, label) and known.all(vote => vote.label == vote.value)
  if is_spelled { :means(label, "spelling") } else { :unknown }
}

fn Model.is_odd_page(self, listing: Listing, family: Family) -> Bool {
  votes = @size_votes(family)
  is_given = @given(family, "size", listing.size) is not none
  here =
    @teachers.filter(seen => seen.variant.family == family and seen.listing.page == listing.page)
  against = here.filter(seen => {
    is_excused = is_given and @given(family, "size", seen.listing.size) == seen.variant.size
    meaning(votes, seen.listing.size) != seen.variant.size and not is_excused
  })

  wrong = Set.of(against.map(seen => copy seen.listing.barcode)).size
  wrong > 0 and 2 * wrong >= Set.of(here.map(seen => copy seen.listing.barcode)).size
}

// A result as the matches command names it, and the variants that it may be about.
pub data Verdict { result: Text, variants: List<Variant> = [] }

pub fn Verdict.matched(self) -> Variant? {
  if @result.starts_with("by_") { @variants[0] } else { none }
}

// One for each listing.
pub fn Model.verdicts(self) -> List<Verdict> {
  alone = @shop.listings.map(listing => @verdict_alone(listing))
  List.filled_by(alone.size, at => {
    variant = alone[at].matched() else return alone[at]
    own = @shop.listings[at]
    for other, listing in @shop.listings {
      looks_alike = (listing.page, listing.color, listing.size) == (own.page, own.color, own.size)
      if looks_alike and alone[other].matched() is some(rival) and rival != variant {
        return Verdict { result: "clash", variants: [variant] }
      }
    }

    alone[at]
  })
}

fn Model.verdict_alone(self, listing: Listing) -> Verdict {
  families = @residents[listing.page]
  if identified(@shop, listing) is some(variant) {
    color = @color(listing, variant.family).value() else variant.color
    size = @size(listing, variant.family).value() else variant.size
    if not families.has(variant.family) {
      return Verdict { result: "wrong_page", variants: [variant] }
    }

    is_right = color == variant.color and size == variant.size
    return Verdict {
      result: if is_right { "by_barcode" } else { "wrong_option" },
      variants: [variant],
    }
  }

  titled = named(@shop, listing.title)
  if families.is_empty() and titled.size != 1 { return Verdict { result: "unknown_page" } }
  own = families.filter(family => not names_another(@shop, listing.title, family))
  if own.is_empty() { Verdict { result: "wrong_page" } } else { @verdict_by_options(listing, own) }
}

fn Model.verdict_by_options(self, listing: Listing, families: [Family]) -> Verdict {
  unread = families.filter(family => {
    @color(listing, family).value() is none
      or @size(listing, family).value() is none
      or @is_odd_page(listing, family)
      or ["color", "size"].any(option => @is_contested(listing, family, option))
  })

  meant = @shop.variants.filter(variant => {
    families.has(variant.family)
      and not unread.has(variant.family)
      and @color(listing, variant.family).value() == variant.color
      and @size(listing, variant.family).value() == variant.size
  })

  is_known = @shop.variants.any(variant => variant.barcode == listing.barcode)
  fitting = meant.filter(variant => {
    listing.barcode == "" or variant.barcode == if is_known { listing.barcode[..] } else { "" }
  })

  match fitting {
    [] if not meant.is_empty() => Verdict { result: "wrong_barcode", variants: meant }
    [] if unread.is_empty() => Verdict { result: "not_made" }
    [only] if not unread.any(family => @could_mean(listing, family, only)) => {
      is_borrowed = @size(listing, only.family) is :means(_, "category")
      is_given = @given(only.family, "color", listing.color) is not none
        or @given(only.family, "size", listing.size) is not none
      Verdict {
        result: if is_borrowed {
          "by_category_size"
        } else if is_given {
          "by_translation"
        } else {
          "by_options"
        },
        variants: [only],
      }
    }
    else => Verdict { result: "unmatched" }
  }
}

fn Model.could_mean(self, listing: Listing, family: Family, rival: Variant) -> Bool {
  @color(listing, family) is not :unknown or @has_color(family, rival.color)
}

fn expect_same_matches(shop: Drawn) {
  expected =
    Model(shop).verdicts().map(verdict => (verdict.matched()?.sku else "", copy verdict.result))
  expect shop.printed().matches.map(row => (copy row[4], copy row[5])) == expected
}

test "each listing's result and variant are the model's" (seed: u64) {
  drawn = each(all_ways(seed))
  for shop in [drawn, drawn.crowded()] { expect_same_matches(shop) }
}

test "only a barcode matches a listing to a family that its title doesn't name, and check says so" (
  seed: u64,
) {
  drawn = each(all_ways(seed))
  for shop in [drawn, drawn.crowded()] {
    printed = shop.printed()
    for at, listing in shop.listings {
      variant = shop.variants.first_where(own => own.sku == printed.matches[at][4]) else continue
      if not names_another(shop, listing.title, variant.family) { continue }
      expect identified(shop, listing) == variant
      expect printed.check.any(row => row[0] == "wrong_title" and row[3] == listing.code)
    }
  }
}

test "the options command shows just the model's readings" (seed: u64) {
  shop = each(all_ways(seed))
  model = Model(shop)
  var expected = Set<List<Text>>()
  for at, verdict in model.verdicts() {
    listing = model.shop.listings[at]
    is_unmatched = verdict.result == "unmatched"
    families = if verdict.matched() is not none or verdict.result is "clash" | "wrong_option" {
      verdict.variants.map(variant => copy variant.family)
    } else {
      model.residents[listing.page].filter(family => {
        is_unmatched and not names_another(shop, listing.title, family)
      })
    }

    [family] = families else continue
    for (option, label, reading) in [
      ("color", listing.color, model.color(listing, family)),
      ("size", listing.size, model.size(listing, family)),
    ] {
      if is_unmatched and reading.value() is not none { continue }
      source = if reading is :means(_, source) { source[..] } else { "unsettled" }
      expected.add([family.name, family.category, option, label, reading.value() else "", source])
    }
  }

  expect shop.printed().options.sorted() == expected.keys().sorted()
}

test "the generated shops reach every result, and every source of a meaning" {
  var results = Set<Text>(), sources = Set<Text>()
  for seed in 0..300 {
    printed = Drawn(u64(seed)).printed()
    for row in printed.matches { results.add(row[5]) }
    for row in printed.options { sources.add("{row[2]} {row[5].cut(' ').0}") }
  }

  expect results.size == 10
  expect sources.keys().sorted() == [
    "color family", "color page", "color spelling", "color unsettled", "size category",
    "size family", "size spelling", "size unsettled",
  ]
}

test "the generated translations match listings, go against barcodes and are contested" {
  var seen = Map<Text, Int>()
  for seed in 0..300 {
    shop = Drawn.translated(u64(seed))
    model = Model(shop)
    for at, verdict in model.verdicts() {
      listing = shop.listings[at]
      for family in model.residents[listing.page] {
        for (option, label) in [("color", listing.color), ("size", listing.size)] {
          if model.given(family, option, label) is none { continue }
          seen.increment("{option} {verdict.result} {model.is_contested(listing, family, option)}")
        }
      }
    }
  }

  for option in ["color", "size"] {
    for case in ["by_translation false", "wrong_option true", "by_barcode true", "unmatched true"] {
      expect (seen.get("{option} {case}") else 0) >= 3
    }
  }
}

test "the generated rows that name a source are both skipped and kept" {
  var seen = Map<Text, Int>()
  for seed in 0..100 {
    shop = Drawn.handed_back(u64(seed))
    model = Model(shop)
    for row in shop.rows {
      seen.increment("{row.option} {row.source} {model.is_skipped(row)}")
    }
  }

  for option in ["color", "size"] {
    for source in ["family", "category", "spelling"] {
      expect [true, false].all(skips => (seen.get("{option} {source} {skips}") else 0) >= 3)
    }
  }
}

test "the generated long titles name families and fail to, and the option often changes a match" {
  var seen = Map<Text, Int>()
  for seed in 0..100 {
    shop = Drawn.lengthened(u64(seed))
    for listing in Model(shop).shop.listings.filter(listing => listing.title != "") {
      seen.increment(if named(shop, listing.title).is_empty() { "unnamed" } else { "named" })
    }

    without = Drawn { ..shop, long_titles: false }
    if shop.printed().matches != without.printed().matches { seen.increment("changed") }
  }

  for case in ["named", "unnamed", "changed"] { expect (seen.get(case) else 0) >= 10 }
}

test "the generated titles with several names are matched, turned away and reported" {
  var seen = Map<Text, Int>()
  for seed in 0..100 {
    shop = Drawn.lengthened(u64(seed))
    for at, verdict in Model(shop).verdicts() {
      Listing { title, barcode, .. } = shop.listings[at]
      if title_names(shop, title).size < 2 { continue }
      if barcode == "" { seen.increment(verdict.result) }
      if verdict.matched() is some(own) and names_another(shop, title, own.family) {
        seen.increment("wrong_title")
      }
    }
  }

  for case in ["by_options", "unmatched", "wrong_page", "unknown_page", "wrong_title"] {
    expect (seen.get(case) else 0) >= 3
  }
}

test "where pages have sizes of their own, and some rows are wrong or left out, the model agrees" (
  seed: u64,
) {
  var rng = random.new(seed), shop = Drawn.resized(seed)
  shop.rows.retain(_ => rng.below(4) > 0)
  for edit row in shop.rows {
    if rng.below(4) == 0 {
      row.value = shop.variants[rng.below(shop.variants.size)].size
    }
  }

  expect_same_matches(shop)
}
