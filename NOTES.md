# Notes

## Open questions
None.

## Rules that must always hold
1. Two different variants are never matched to the same color and size on a page, whatever their
   titles.
2. What a size is called in one category is never used to match a listing in another.
3. Changing case never mixes up dotted and dotless letters: KIR is kır, and never kir.
4. A listing is never matched to a variant that its barcode says it isn't. Nor is it matched to one
   that a given meaning says it isn't, even by its barcode.
5. Nothing drops out silently: each variant and each listing is matched, or is in the report.
6. The order of the rows in a file never changes what's matched, what's reported or what a label
   is taken to mean. It only decides the order of what's printed, and which spelling is shown.
7. A listing is never matched to a family that's on the wrong page there, as one always is if it's
   outnumbered in the page's titles and leads another page.
8. A listing whose title names families is never matched to a family of another name, unless its
   barcode identifies that variant and `check` reports the title.
9. A title names a family only by being just its name, or with `--long-titles`, by having the name
   with no letter or digit just before or after it.
10. A row of translations never gives a label a meaning outside its own family or category. A label
    with no row is read from the exports alone.
11. Handing back, unedited, what `options --csv` printed without translations changes no answer.
12. What's in a correctly quoted cell of an ignored column never changes an answer.

## Other rules
These add to README.md, and use its terms.

### Reading and writing
- A file's separator is the one that gives it the most known headings.
- A row that has nothing outside its ignored columns is skipped, as an empty one is.
- A heading is the one exception to rule 3. It may be in Turkish or English case, so SIZE is size.
- SKUs, listing ids and page ids are compared exactly, apart from spaces around them.
- Zeros in front of a numeric barcode don't count. `-`, `yok`, `n/a`, `none`, `null`, `0`, `#N/A` and
  `#YOK` are no barcode, in capitals or small letters. Check digits aren't tested, since sellers make
  up codes of their own.
- A barcode, an id, a family or a category that a spreadsheet has rounded, such as 8,69E+12, gets the
  export refused.
- `--csv` puts a `'` before a cell that could run as a formula, such as the listing `=A1`. It writes
  any other code as it is, so Excel may show the SKU 007 as 7. In translations, such a `'` is taken
  off again, and any other is part of the name.

### Long titles
- Punctuation ends a word, so "OX-7-B" names OX-7. A run of spaces counts as one, and not as none, so
  "OX - 7" doesn't.
- Letters and digits may be of any script, and signs such as ² and ½ are digits. An accent or a soft
  hyphen is part of the word that it follows.
- Names are looked for among all of the seller's families, whatever the page or the category. One
  that's repeated in a title is still one name.

### Pages
- Families that are equal in titles, or with no titles in variants, lead a page together.
- Where some title on a page names a family, each one there that names none counts as the name of the
  family that its barcode identifies. An empty title, or one with no such barcode, counts for nothing.
  This count only chooses the leader, and says who is outnumbered in rule 7.
- A title that several families share is counted too, but puts none of them on the page. If it leads,
  the one with the most variants by barcode there does. If none has any, the page has no leader, and
  any category will do there.
- A title that's one family's name puts it on the page, so it can be merged with no barcodes.
- A listing that no barcode identifies is on the wrong page if its title's family is, or if its title
  could mean several and the page is only for others. It keeps no variant from being missing.

### Learning
- A variant that's listed twice has one vote for a label.
- Two variants can give a color label a meaning of its own on their page. Sizes are family-wide.
- A category's sizes are learned with a vote for each family. A family borrows one only if its own
  barcodes say nothing of the label, all its own sizes agree with the category's, and it has no label
  for that size.
- A label that would borrow a size that the family doesn't make, and is spelled like one that it does
  make, is left untranslated.
- A size is matched by its spelling only if none of the family's sizes is known to be translated.
  A family with no barcodes goes by its category in this.

### Translations
- A row with an empty `seller`, or a page for its `source`, is skipped before its other cells are
  looked at. An empty `marketplace` is the blank label. `option` takes the usual headings, and not
  those that `--color-column` or `--size-column` name.
- A `source` may be in English capitals. It's a page if it's `page`, a space and anything more,
  whether or not the marketplace has that page.
- A `family`, `category` or `spelling` row is compared with what its label means in the whole family,
  and not on one page, whichever of the three taught that.
- A skipped row sets no other aside, disagrees with none, and is never `unused_translation`. Nor is a
  row that counts for some family, even if it's set aside, is disagreed with or has a label that no
  listing has. Of a repeated row, the first spelling is shown.
- A given meaning outranks a borrowed size and a size's spelling too. It teaches nothing, so other
  labels and borrowed sizes are worked out without it. A listing that it contradicts still teaches.
- The barcodes that keep a given meaning from being used are the page's for a color, and any of the
  family's for a size. That's as with an unsettled label, and it's the reason that `check` gives, even
  if the other label is unknown too.
- A label with a given meaning never causes `doubtful_option` or `unusual_option`, and gets no
  `unsettled` row from `options`, even where the barcodes go against it.

### Matching
- On a merged page, a family that can't translate a listing's labels could still be meant, if it has
  that color. The listing then isn't matched by its labels.
- If no barcode identifies a listing, and its title names any of its page's families, it's matched
  and explained as if the page were only for those.
- In judging a page's sizes, a barcode that's listed twice counts once, and goes against them if either
  listing does. One that agrees with a given size is still one of the page's barcodes.
- A barcode that the seller repeats teaches nothing.
- A match is `by_category_size` if its size is borrowed, even where its color is given.

### The report
- Every split is reported, and `check` ends with 1, even where each color has its own page.
- An unknown barcode isn't reported for being on two variants' listings.
- A listing whose title goes against its barcode still teaches. The title is reported once for each
  such listing, besides any other finding, even if several families share it.
- A stray's title that could mean several families is quoted, in place of a family's name.
- A missing variant is reported on a page where its color is matched, or else on one of its family's.
  Of several pages, or several variants that a wrong barcode's labels mean, the id that sorts first
  is named.
- A missing variant "would be" the one label that's given for its color or size, even if no listing
  has it or the barcodes go against it. With none or several, it's the best learned label, unless
  that's given as something else. It's said to be perhaps one of its page's unmatched listings
  whenever the page has any.
- `options` lists an unmatched listing's labels that have no meaning, if its page and title leave
  just one family.
