# Notes

## Open questions
SPEC.md is a brief, so these were decided without the owner.

- **What do the exports look like?** They're taken to be CSV, with one row for each variant or
  listing. The marketplace's "own option names" are taken to be its names for colors and sizes, each
  in a column of its own.
- **How far does a correspondence reach?** The brief learns "within each family", and also keeps
  sizes inside a category. So a color never leaves its family, and a family can borrow a size from
  its category, but only where its own barcodes say nothing.
- **When is a family on another's page a merge, and when a mistake?** It's a mistake if the family
  has a better home, or is of another category. Otherwise it's a merge.

## Rules that must always hold
1. Two different variants are never matched to the same color and size on a page.
2. What a size is called in one category is never used to match a listing in another.
3. Changing case never mixes up dotted and dotless letters: KIR is kır, and never kir.
4. A listing is never matched to a variant that its barcode says it isn't.
5. Nothing drops out silently: each variant and each listing is matched, or is in the report.
6. The order of the rows in an export never changes what's matched.
