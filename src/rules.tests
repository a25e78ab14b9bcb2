// Tries the rules that must always hold on generated shops, whose rows may be wrong in any way.
//
// This file has its own generator and model of pages, as a second opinion. The model in model.tests
// follows every rule on the shops of drawn.tests, so it's long, and could share a misreading with
// the code. The shops here are three families in small numbers, with no shared names, translations
// or long titles, so that a rule can be judged in a few lines from the rows alone.
import random
import ./findings { Kind }
import ./shop { Shop }

// The key is written out here, so that these tests don't rely on the code that compares names.
table Color  | text: Str | key: Str {
  gray       | "Kır"     | "kır"
  loud_gray  | "KIR"     | "kır"
  dirt       | "KİR"     | "kir"
  blue       | "Mavi"    | "mavi"
  translated | "Blue"    | "blue"
}

type Digit = Int where 0 <= it <= 2

// Families 0 and 1 are shirts, and 2 is trousers. The barcode 0 is none.
data VariantRow { family: Digit, color: Color, size: Digit, barcode: Int }
data ListingRow { page: Digit, title: Digit?, color: Color, size: Digit, barcode: Int }
data Rows { variants: List<VariantRow>, listings: List<ListingRow> }

// Most listings follow a variant, so that there's something to learn, and the rest are noise. The
// seller's sizes are S0 to S2, and the marketplace's are 0 to 2. Half of the shops have titles.
fn draw(seed: u64) -> Rows {
  var rng = random.new(seed), rows = Rows { variants: [], listings: [] }
  has_titles = rng.below(2) == 0
  for number in 1..=1 + rng.below(14) {
    barcode = match rng.below(10) {
      0..=2 => 0
      3 => 1
      else => number
    }

    color = Color.all[rng.below(4)]
    rows.variants.push(VariantRow { family: rng.below(3), color, size: rng.below(3), barcode })
  }

  for _ in 0..rng.below(24) {
    variant = rows.variants[rng.below(rows.variants.size)]
    color = if variant.color == :blue { Color.translated } else { variant.color }
    rows.listings.push(ListingRow {
      page: if rng.below(6) == 0 { rng.below(3) } else { variant.family },
      title: if has_titles { draw_title(edit rng, variant.family) } else { none },
      color: if rng.below(6) == 0 { Color.all[rng.below(5)] } else { color },
      size: if rng.below(6) == 0 { rng.below(3) } else { variant.size },
      barcode: match rng.below(10) {
        0..=3 => 0
        4 => rng.below(20)
        else => variant.barcode
      },
    })
  }

  rows
}

fn draw_title(edit rng: random.Rng, family: Digit) -> Digit? {
  match rng.below(8) {
    0 | 1 => none
    2 => rng.below(3)
    else => family
  }
}

fn Rows.variant_lines(self) -> List<Text> {
  List.filled_by(@variants.size, at => {
    row = @variants[at]
    category = if row.family == 2 { "Pantolon" } else { "Gömlek" }
    "{at},F{row.family},{category},{row.color.text},S{row.size},{row.barcode}"
  })
}

fn Rows.listing_lines(self) -> List<Text> {
  List.filled_by(@listings.size, at => {
    row = @listings[at]
    title = if row.title is some(family) { "F{family}" } else { "" }
    "{at},P{row.page},{title},{row.color.text},{row.size},{row.barcode}"
  })
}

fn Rows.shop(self) -> Shop {
  Shop.titled(@variant_lines().join("\n"), @listing_lines().join("\n"))
}

// Each matched listing, with its variant's position.
fn Rows.matches(self) -> List<(ListingRow, Int)> {
  @shop().printed().matches.filter_map(row => (@listings[try row[0].to_int()], try row[4].to_int()))
}

test "two variants are never matched to one combination" (seed: u64) {
  matches = draw(seed).matches()
  for (a, first) in matches {
    for (b, second) in matches {
      if a.page == b.page and a.color.key == b.color.key and a.size == b.size {
        expect first == second
      }
    }
  }
}

test "a matched size was seen with a barcode in the same category" (seed: u64) {
  rows = draw(seed)
  for (listing, at) in rows.matches() {
    variant = rows.variants[at]
    expect rows.variants.any(teacher => {
      (teacher.family == 2) == (variant.family == 2)
        and teacher.size == variant.size
        and teacher.barcode != 0
        and rows.listings.any(seen => seen.barcode == teacher.barcode and seen.size == listing.size)
    })
  }
}

test "a match never goes against a barcode" (seed: u64) {
  rows = draw(seed)
  for (listing, at) in rows.matches() {
    own = rows.variants[at].barcode
    is_known = rows.variants.any(variant => variant.barcode == listing.barcode)
    expect listing.barcode == 0 or listing.barcode == own or own == 0 and not is_known
  }
}

test "every variant and listing is matched or reported" (seed: u64) {
  example = draw(seed).shop()
  found = example.findings()
  all_found = Kind.all.flat_map(kind => found.of_kind(kind))
  rows = example.printed().matches
  for row in rows {
    expect row[4] != "" or all_found.any(finding => finding.listings.has(row[0]))
  }

  for variant in example.catalog.variants {
    is_matched = rows.any(row => row[4] == variant.sku)
    expect is_matched or all_found.any(finding => finding.skus.has(variant.sku))
    if is_matched {
      expect not found.of_kind(:missing).any(gap => gap.skus.has(variant.sku))
    }
  }
}

test "the order of the rows changes no result" (seed: u64, order: u64) {
  rows = draw(seed)
  var rng = random.new(order), variants = rows.variant_lines(), listings = rows.listing_lines()
  rng.shuffle(edit variants)
  rng.shuffle(edit listings)
  shuffled = Shop.titled(variants.join("\n"), listings.join("\n"))
  expect shuffled.printed().matches.sorted() == rows.shop().printed().matches.sorted()
}

// A slow model of the rules for pages, which shares nothing with pages.stet.
const digits: List<Digit> = [0, 1, 2]

fn Rows.family_by_title(self, listing: ListingRow) -> Digit? {
  family = try listing.title
  if @variants.any(variant => variant.family == family) { family } else { none }
}

fn Rows.family_by_barcode(self, listing: ListingRow) -> Digit? {
  if listing.barcode == 0 { return none }
  [only] = @variants.filter(variant => variant.barcode == listing.barcode) else return none
  only.family
}

fn Rows.title_count(self, page: Digit, family: Digit) -> Int {
  here = @listings.filter(listing => listing.page == page and listing.title is not none)
  if here.all(listing => @family_by_title(listing) is none) { return 0 }
  here.count(listing => (@family_by_title(listing) else @family_by_barcode(listing)) == family)
}

fn Rows.variant_count(self, page: Digit, family: Digit) -> Int {
  own = @listings.filter(listing => listing.page == page and @family_by_barcode(listing) == family)
  Set.of(own.map(listing => listing.barcode)).size
}

fn Rows.leads(self, page: Digit, family: Digit) -> Bool {
  by_title = digits.map(other => @title_count(page, other))
  counts = if by_title.sum() > 0 {
    by_title
  } else {
    digits.map(other => @variant_count(page, other))
  }

  counts[family] > 0 and counts.all(count => count <= counts[family])
}

type Place = absent | leading | merged | wrong_page

fn Rows.place(self, page: Digit, family: Digit) -> Place {
  if @title_count(page, family) + @variant_count(page, family) == 0 { return :absent }
  if @leads(page, family) { return :leading }
  has_better_page = digits.any(other => {
    @leads(other, family) or @variant_count(other, family) > @variant_count(page, family)
  })

  fits = digits.any(leader => @leads(page, leader) and (leader == 2) == (family == 2))
  if fits and not has_better_page { :merged } else { :wrong_page }
}

test "a page is for its leaders, and for the families that fit and have no better page" (
  seed: u64,
) {
  rows = draw(seed)
  example = rows.shop()
  residents = example.reconciled().layout.residents
  for listing in rows.listings {
    names = residents["P{listing.page}"].map(id => copy example.catalog.families[id].name.text)
    expected = digits.filter(family => rows.place(listing.page, family) is :leading | :merged)
    expect names.sorted() == expected.map(family => "F{family}")
  }
}

test "just the strays are reported as on the wrong page, by barcode or else by title" (seed: u64) {
  rows = draw(seed)
  example = rows.shop()
  found = example.findings()
  for at, row in example.printed().matches {
    listing = rows.listings[at]
    family = rows.family_by_barcode(listing) else rows.family_by_title(listing)
    reports = found.of_kind(:wrong_page).filter(finding => finding.listings.has(row[0]))
    if family is some(own) and rows.place(listing.page, own) == :wrong_page {
      expect row[4] == "" and row[5] == "wrong_page"
      expect reports.size == 1 and reports[0].detail.contains("F{own}")
      expect reports[0].skus.is_empty() == (rows.family_by_barcode(listing) is none)
    } else {
      expect row[5] != "wrong_page" and reports.is_empty()
    }
  }
}

test "no listing is matched to a family that's on the wrong page there" (seed: u64) {
  rows = draw(seed)
  for (listing, at) in rows.matches() {
    expect rows.place(listing.page, rows.variants[at].family) is :leading | :merged
  }
}

test "the generated titles name families in every place, with barcodes and without" {
  var seen = Set<(Place, Bool)>()
  for seed in 0..500 {
    rows = draw(u64(seed))
    for listing in rows.listings {
      family = rows.family_by_title(listing) else continue
      seen.add((rows.place(listing.page, family), rows.variant_count(listing.page, family) > 0))
    }
  }

  expect seen.size == 6
}

test "the generated shops reach every result" {
  var seen = Set<Text>()
  for seed in 0..500 {
    for row in draw(u64(seed)).shop().printed().matches { seen.add(row[5]) }
  }

  expect seen.keys().sorted() == [
    "by_barcode", "by_category_size", "by_options", "clash", "not_made", "unknown_page",
    "unmatched", "wrong_barcode", "wrong_option", "wrong_page",
  ]
}

// The test knows the true answer here. Each family translates the colors in its own way, each
// category the sizes, and the marketplace makes no mistakes, though it may split a family by color.
test "a faithful marketplace is matched exactly, and fully once each label has a barcode" (
  seed: u64,
) {
  var rng = random.new(seed), variants = "", listings = ""
  var expected = List<(Text, Bool)>()
  for family in 0..4 {
    category = family % 2
    is_split = rng.below(2) == 0
    has_barcode = List.filled_by(9, _ => rng.below(3) > 0)
    for at in 0..9 {
      (color, size) = (at / 3, at % 3)
      sku = "{family}-{at}"
      barcode = if has_barcode[at] { sku[..] } else { "" }
      page = if is_split { "{family}-{color}" } else { "{family}" }
      variants += "{sku},F{family},C{category},renk{color},beden{size},{barcode}\n"
      listings += "{sku},{page},color{(color + family) % 3},size{(size + category) % 3},{barcode}\n"
      color_is_taught = [0, 1, 2].any(other => has_barcode[color * 3 + other])
      size_is_taught = [0, 1, 2].any(other => has_barcode[other * 3 + size])
      expected.push((sku, color_is_taught and size_is_taught))
    }
  }

  for at, row in Shop(variants, listings).printed().matches {
    (sku, is_taught) = expected[at]
    expect row[4] == sku or not is_taught and row[5] is "unmatched" | "unknown_page"
  }
}
