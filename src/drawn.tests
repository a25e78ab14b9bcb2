// Generates shops with several families in a category, whose marketplace translates, splits and
// merges them, and makes mistakes. Each name here is a key, which an export may spell in any way.
import random { Rng }
import ./shop { Printed, Shop, saved_headings, translation_headings }
import ./titles { read_long_titles }
import ./translations { read_translations }

pub data Family { name: Text, category: Text }

// An empty barcode or title is none.
pub data Variant { sku: Text, family: Family, color: Text, size: Text, barcode: Text }
pub data Listing { code: Text, page: Text, title: Text, color: Text, size: Text, barcode: Text }

// A row of translations. If its family has no name, it's for the whole category.
pub data Row { family: Family, option: Text, label: Text, value: Text, source: Text = "" }

pub data Drawn {
  variants: List<Variant> = [],
  listings: List<Listing> = [],
  rows: List<Row> = [],
  long_titles: Bool = false,  // Whether the commands get --long-titles.
}

const names: List<Text> = ["ilgi", "ılgı", "ipek", "keten", "oxford"]

// The seller uses the first three of each, or sizes some families in numbers. The marketplace uses
// any.
const colors: List<Text> = ["kır", "kir", "mavi", "gray", "brown", "blue"]
const sizes: List<Text> = ["s", "m", "l", "36", "38", "40", "42"]

// Shops that have different tags share no category, family, page, code or barcode.
pub fn Drawn.new(seed: u64, tag: Str = "") -> Drawn {
  var rng = random.new(seed), drawn = Drawn {}
  has_titles = rng.below(2) == 0
  is_complete = rng.below(8) == 0  // Each variant has a barcode, and a listing that carries it.
  usual_shifts = [[3, 3, 0, 1][rng.below(4)], 3 + rng.below(2)]
  for number in 0..1 + rng.below(names.size) {
    category = if rng.below(4) == 0 { 1 } else { 0 }
    family = Family {
      name: tag + names[if rng.below(10) == 0 { 0 } else { number }],
      category: tag + ["gömlek", "pantolon"][category],
    }

    page = "{tag}P{if rng.below(4) == 0 { rng.below(number + 1) } else { number }}"
    size_shift = if rng.below(4) == 0 { rng.below(5) } else { usual_shifts[category] }
    drawn.add_family(edit rng, tag, family, page, size_shift, is_complete)
  }

  for edit listing in drawn.listings {
    if not has_titles or rng.below(4) == 0 { listing.title = "" }
  }

  drawn.add_mistakes(edit rng, tag)
  drawn
}

fn Drawn.add_family(
  edit self,
  edit rng: Rng,
  tag: Str,
  family: Family,
  page: Str,
  size_shift: Int,
  is_complete: Bool,
) {
  is_split = rng.below(3) == 0
  first_size = if rng.below(5) == 0 { 3 } else { 0 }
  barcode_odds = if is_complete { 4 } else { rng.below(5) }
  name = if rng.below(6) == 0 { tag + names[rng.below(names.size)] } else { family.name }
  long_title_odds = [0, 0, 1, 4][rng.below(4)]
  labels = [[0, 1, 2], [3, 4, 5], [4, 5, 3], [3, 5, 5]][rng.below(4)]
  for color in 0..3 {
    for size in 0..3 {
      for _ in 0..[0, 0, 0, 0, 1, 1, 1, 1, 1, 1, 1, 2][rng.below(12)] {
        barcode = if rng.below(4) < barcode_odds { "{tag}{100 + @variants.size}" } else { "" }
        sku = "{tag}V{@variants.size}"
        @variants.push(Variant {
          sku,
          family,
          color: colors[color],
          size: sizes[first_size + size],
          barcode,
        })

        for _ in 0..[Int(is_complete), 1, 1, 1, 1, 1, 1, 2][rng.below(8)] {
          @listings.push(Listing {
            code: "{tag}L{@listings.size}",
            page: if is_split { "{page}-{color}" } else { page },
            title: if rng.below(4) < long_title_odds { "{name} erkek" } else { name },
            color: colors[labels[color]],
            size: sizes[size + size_shift],
            barcode: if not is_complete and rng.below(5) == 0 { "" } else { barcode },
          })
        }
      }
    }
  }
}

fn Drawn.add_mistakes(edit self, edit rng: Rng, tag: Str) {
  if @listings.is_empty() { return }
  for _ in 0..rng.below(2 + @listings.size / 2) {
    other = copy @listings[rng.below(@listings.size)]
    at = rng.below(@listings.size)
    match rng.below(8) {
      0 => @listings[at].page = other.page
      1 => @listings[at].page = "{tag}Q"
      2 => @listings[at].title = other.title
      3 => @listings[at].color = colors[rng.below(colors.size)]
      4 => @listings[at].size = sizes[rng.below(sizes.size)]
      5 => @listings[at].barcode = other.barcode
      6 => @listings[at].barcode = "{tag}99"
      else => @variants[rng.below(@variants.size)].barcode = other.barcode
    }
  }
}

// A shop with a file of translations. A row pairs a listing with its own variant or one that's
// near it, so many are right, and others go against the barcodes or each other, or fit nothing.
pub fn Drawn.translated(seed: u64, tag: Str = "") -> Drawn {
  var rng = random.new(seed), drawn = Drawn(seed, tag)
  if drawn.listings.is_empty() { return drawn }
  for _ in 0..rng.below(2 + drawn.listings.size) {
    at = rng.below(drawn.listings.size)
    listing = drawn.listings[at]
    variant = drawn.variants.first_where(
      own => own.barcode != "" and own.barcode == listing.barcode
    ) else drawn.variants[at * drawn.variants.size / drawn.listings.size]
    (option, label, value, words) = if rng.below(2) == 0 {
      ("color", listing.color, variant.color, colors)
    } else {
      ("size", listing.size, variant.size, sizes)
    }

    var row = Row { family: variant.family, option, label, value }
    match rng.below(10) {
      0 => row.label = words[rng.below(words.size)]
      1 => row.value = words[rng.below(words.size)]
      2 => row.family.name = tag + names[rng.below(names.size)]
      else => {}
    }

    if rng.below(2) == 0 { row.family.name = "" }
    drawn.rows.push(row)
  }

  drawn
}

// A shop with no mistakes, whose listings are in the order of their variants. Each color has a
// page, which shows the sizes in any of three ways, and a row gives each label that's used.
pub fn Drawn.resized(seed: u64) -> Drawn {
  var rng = random.new(seed), drawn = Drawn {}
  for name in names[..2] {
    family = Family { name, category: "gömlek" }
    for color in colors[..3] {
      labels = [["s", "m", "l"], ["36", "38", "40"], ["1", "2", "3"]][rng.below(3)]
      for at, label in labels {
        sku = "V{drawn.variants.size}"
        barcode = if rng.below(2) == 0 { sku[..] } else { "" }
        drawn.variants.push(Variant { sku, family, color, size: sizes[at], barcode })
        drawn.listings.push(Listing {
          code: sku,
          page: "{name}-{color}",
          title: name,
          color,
          size: label,
          barcode,
        })

        owner = Family { ..family, name: if rng.below(2) == 0 { name[..] } else { "" } }
        drawn.rows.push(Row { family: owner, option: "size", label, value: sizes[at] })
      }
    }
  }

  drawn
}

const sources: List<Text> = ["family", "category", "spelling", "page P0", "given", "unsettled", ""]

// A translated shop whose file began as what `options` printed. A row's source needn't be where its
// meaning came from, since the row may have been edited, or the exports may have changed.
pub fn Drawn.handed_back(seed: u64) -> Drawn {
  var rng = random.new(seed), drawn = Drawn.translated(seed)
  for edit row in drawn.rows { row.source = sources[rng.below(sources.size)] }
  drawn
}

const before_name: List<Text> = ["", "", "", "erkek ", "gömlek/", "(", "ö", "7", "keten-", "ilgi "]
const after_name: List<Text> = ["", "", "", " gömlek", "'den", ")", "li", "2", " 7", " keten"]

// A shop for --long-titles. One name has another in it, and overlaps a third. What's put around a
// title may run into its name, or make a longer name or a second one. Some titles have any two
// names.
pub fn Drawn.lengthened(seed: u64) -> Drawn {
  var rng = random.new(seed), drawn = Drawn.translated(seed)
  drawn.long_titles = true
  for edit row in drawn.variants { row.family.name = renamed(row.family.name) }
  for edit row in drawn.rows { row.family.name = renamed(row.family.name) }
  for edit row in drawn.listings {
    if row.title == "" { continue }
    row.title = before_name[rng.below(before_name.size)]
      + renamed(row.title)
      + after_name[rng.below(after_name.size)]
  }

  for edit row in drawn.listings {
    if rng.below(6) > 0 { continue }
    row.title = List.filled_by(2, _ => renamed(names[rng.below(names.size)])).join(" yaka ")
  }

  drawn
}

fn renamed(name: Str) -> Text { name.replace("ipek", "keten-ipek").replace("ılgı", "ipek 7") }

// A shop without a file of translations, with one, with one that has sources, and with long titles.
pub fn all_ways(seed: u64) -> List<Drawn> {
  [Drawn(seed), Drawn.translated(seed), Drawn.handed_back(seed), Drawn.lengthened(seed)]
}

pub fn Drawn.joined(self, other: Drawn) -> Drawn {
  Drawn {
    variants: @variants + other.variants,
    listings: @listings + other.listings,
    rows: @rows + other.rows,
    long_titles: @long_titles or other.long_titles,
  }
}

// The same shop, with all of its listings on one page.
pub fn Drawn.crowded(self) -> Drawn {
  Drawn { ..self, listings: @listings.map(row => Listing { ..row, page: "P" }) }
}

// The same shop, as exports might write it.
pub fn Drawn.respelled(self, edit rng: Rng) -> Drawn {
  var shop = self
  for edit row in shop.variants {
    row.family.name = respelled(edit rng, row.family.name)
    row.family.category = respelled(edit rng, row.family.category)
    row.color = respelled(edit rng, row.color)
    row.size = respelled(edit rng, row.size)
    row.barcode = rewritten(edit rng, row.barcode)
  }

  for edit row in shop.listings {
    row.title = respelled(edit rng, row.title)
    row.color = respelled(edit rng, row.color)
    row.size = respelled(edit rng, row.size)
    row.barcode = rewritten(edit rng, row.barcode)
  }

  for edit row in shop.rows {
    row.family.name = respelled(edit rng, row.family.name)
    row.family.category = respelled(edit rng, row.family.category)
    row.option = respelled(edit rng, row.option)
    row.label = respelled(edit rng, row.label)
    row.value = respelled(edit rng, row.value)
  }

  shop
}

fn respelled(edit rng: Rng, key: Str) -> Text {
  match rng.below(4) {
    0 => key.replace("i", "İ").replace("ı", "I").replace("ö", "Ö").upper_ascii()
    1 => key.replace("i", "I\u{307}").replace("ö", "o\u{308}")
    2 => " {key}\u{a0}"
    else => key
  }
}

fn rewritten(edit rng: Rng, barcode: Str) -> Text {
  if barcode == "" {
    ["", "-", "YOK", "0", "#N/A", "#n/a", "#YOK", "#Yok"][rng.below(8)]
  } else {
    "0".repeat(rng.below(3)) + barcode
  }
}

pub fn Drawn.variant_lines(self) -> Text {
  @variants
    .map(row => {
      "{row.sku},{row.family.name},{row.family.category},{row.color},{row.size},{row.barcode}"
    })
    .join("\n")
}

pub fn Drawn.listing_lines(self) -> Text {
  @listings
    .map(row => "{row.code},{row.page},{row.title},{row.color},{row.size},{row.barcode}")
    .join("\n")
}

pub fn Drawn.translation_file(self) -> Text {
  has_sources = @rows.any(row => row.source != "")
  lines = @rows.map(row => {
    line = "{row.family.name},{row.family.category},{row.option},{row.label},{row.value}"
    if has_sources { "{line},{row.source}" } else { line }
  })

  (if has_sources { saved_headings } else { translation_headings }) + lines.join("\n")
}

pub fn Drawn.printed(self) -> Printed {
  var shop = Shop.titled(@variant_lines(), @listing_lines())
  if @long_titles { read_long_titles(edit shop.market, shop.catalog) }
  shop.rows = read_translations(@translation_file())
  shop.printed()
}
