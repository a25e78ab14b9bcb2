// Changes what mustn't matter in a generated shop, and expects the commands to say the same.
import random
import ./drawn { Drawn, all_ways }
import ./shop { Printed }

// The other categories have the same sizes and labels, but pair them in their own ways.
test "no change to other categories changes what's said about this one" (
  seed: u64,
  other_seed: u64,
) {
  own = each(all_ways(seed))
  others = each(Drawn(other_seed, tag: "x"), Drawn.translated(other_seed, tag: "x"))
  alone = own.printed()
  for both in [own.joined(others).printed(), others.joined(own).printed()] {
    expect both.matches.filter(row => not row[0].starts_with("x")) == alone.matches
    expect both.options.filter(row => not row[1].starts_with("x")) == alone.options
    expect both.check.filter(row => not is_about_others(row)) == alone.check
  }
}

fn is_about_others(finding: [Text]) -> Bool {
  finding[2..5].join("").starts_with("x") or finding[5].contains("which no variant of x")
}

fn sorted_parts(cell: Str) -> Text { cell.split_text(", ").list().sorted().join(", ") }

// Sorts the rows, and the lists within a finding.
fn Printed.sorted(self) -> Printed {
  var check = @check
  for edit row in check {
    for at in 2..5 { row[at] = sorted_parts(row[at]) }
    if row[0] == "merged" {
      row[5] = sorted_parts(row[5].trim_prefix("One page holds ").trim_suffix("."))
    }
  }

  Printed { matches: @matches.sorted(), options: @options.sorted(), check: check.sorted() }
}

test "the order of the rows changes only the order of what's printed" (seed: u64, order: u64) {
  var rng = random.new(order), shop = each(all_ways(seed))
  expected = shop.printed().sorted()
  rng.shuffle(edit shop.variants)
  rng.shuffle(edit shop.listings)
  rng.shuffle(edit shop.rows)
  expect shop.printed().sorted() == expected
}

// Leaves out the cells that repeat an export's spelling.
fn Printed.without_names(self) -> Printed {
  Printed {
    matches: @matches.map(row => row[..2] + row[4..]),
    options: @options.map(row => [row[2], row[5]]),
    check: @check.map(row => copy row[..5]),
  }
}

// The shops have names that differ only by a dot, such as kır and kir.
test "case, spacing and the way that a barcode is written change nothing" (
  seed: u64,
  spelling: u64,
) {
  var rng = random.new(spelling)
  shop = each(all_ways(seed))
  expect shop.respelled(edit rng).printed().without_names() == shop.printed().without_names()
}

test "translations change no page, and no meaning but those that they give" (seed: u64) {
  (before, after) = (Drawn(seed).printed(), Drawn.translated(seed).printed())
  expect after.check.filter(is_about_pages) == before.check.filter(is_about_pages)
  for row in after.options.filter(row => row[5] is "family" | "category" | "spelling") {
    for old_row in before.options.filter(other => other[..4] == row[..4] and other[4] != "") {
      expect old_row == row or old_row[5].starts_with("page ")
    }
  }
}

fn is_about_pages(row: List<Text>) -> Bool {
  row[0] is "wrong_page" | "split" | "merged" | "unknown_page"
}
