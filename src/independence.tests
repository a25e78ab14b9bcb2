// Changes what mustn't matter in a generated shop, and expects the commands to say the same.
import ./drawn { Drawn }

// The other categories have the same sizes and labels, but pair them in their own ways.
test "no change to other categories changes what's said about this one" (
  seed: u64,
  other_seed: u64,
) {
  own = Drawn(seed)
  others = Drawn(other_seed, tag: "x")
  alone = own.printed()
  for both in [own.joined(others).printed(), others.joined(own).printed()] {
    expect both.matches.filter(row => not row[0].starts_with("x")) == alone.matches
    expect both.options.filter(row => not row[1].starts_with("x")) == alone.options
    expect both.check.filter(row => not row[2..5].join("").starts_with("x")) == alone.check
  }
}
