# Notes

## Open questions
None.

## Rules that must always hold
1. Two different variants are never matched to the same color and size on a page, whatever their
   titles.
2. What a size is called in one category is never used to match a listing in another.
3. Changing case never mixes up dotted and dotless letters: KIR is kır, and never kir.
4. A listing is never matched to a variant that its barcode says it isn't.
5. Nothing drops out silently: each variant and each listing is matched, or is in the report.
6. The order of the rows in a file never changes what's matched, what's reported or what a label
   is taken to mean. It only decides the order of what's printed, and which spelling is shown.
7. A family that's outnumbered in a page's titles, and leads another page, is never accepted as
   merged there.
8. A listing is never matched to a variant of a family that's on the wrong page there.
9. A listing whose title names families is never matched to a family of another name, unless its
   barcode identifies that variant and `check` reports the title.
10. No listing is matched to a variant that a given meaning says it isn't, even by its barcode.
11. A row of translations never gives a label a meaning outside its own family or category.
12. With no file of translations, or no rows in it, `check` and `matches` go by the exports alone.
13. Without `--long-titles`, a title names a family only if it's just that name.
14. A name is never found inside a longer word or number.
15. Handing back, unedited, what `options --csv` printed without translations changes no answer.
16. What's in a correctly quoted cell of an ignored column never changes an answer.

## Other rules
A *label* is the marketplace's name for a color or a size.

### Reading
- The exports are CSV, with one row for each variant or listing. The marketplace's "own option names"
  are its names for colors and sizes, each in a column of its own.
- A file's separator is the one that gives it the most known headings. A bar, `|`, will do too.
- A row that has nothing outside its ignored columns is skipped, as an empty one is.
- Names ignore case and extra spaces, but not accents. Case is always Turkish, so WHITE isn't White.
- A heading is the one exception to rule 3. It may be in Turkish or English case, so SIZE is size.
- SKUs, listing ids and page ids are compared exactly, apart from spaces around them.
- The same family name in two categories is two families.
- Zeros in front of a numeric barcode don't count. `-`, `yok`, `n/a`, `none`, `null`, `0`, `#N/A` and
  `#YOK` are no barcode, in capitals or small letters. Check digits aren't tested, since sellers make
  up codes of their own.
- A barcode, an id, a family or a category that a spreadsheet has rounded, such as 8,69E+12, gets the
  export refused.
- `--csv` puts a `'` before a cell that could run as a formula, such as the listing `=A1`. It writes
  any other code as it is, so Excel may show the SKU 007 as 7.

### Long titles
These apply with `--long-titles`. The other rules then take a title to be the name that's found in it.
- A name is found where no letter or digit is just before or after it. Punctuation ends a word or a
  number, so "OX-7-B" names OX-7, and "M1.5" names M1.
- Letters and digits may be of any script, and signs such as ² and ½ are digits. An accent or a soft
  hyphen is part of the word that it follows.
- A run of spaces counts as one, and not as none, so "OX - 7" isn't OX-7.
- A name doesn't count where it lies within a longer name that's found. If those that are left are
  all one name, however often, the title names it.
- A title with several names left names no family in choosing a page. For a listing that no barcode
  identifies, it's like a title that those families share, and is worded so if it's `wrong_page`.
- Names are looked for among all of the seller's families, whatever the page or the category.

### Pages
- A page is led by the family that the most of its listings name in their titles. If they name none,
  it's led by the one with the most variants by barcode. Equals lead together.
- Where some title on a page names a family, each one there that names none counts as the name of the
  family that its barcode identifies. An empty title, or one with no such barcode, counts for nothing.
  This count only chooses the leader, and says who is outnumbered in rule 7.
- A title that several families share is counted too, but puts none of them on the page. If it leads,
  the one with the most variants by barcode there does. If none has any, the page has no leader, and
  any category will do there.
- Another family there, by title or by barcode, is on the wrong page if it leads some other page, has
  more variants by barcode on another, or shares no leader's category. Its barcodes there teach
  nothing. Otherwise it's merged, even if it has no barcodes.
- A listing that no barcode identifies is on the wrong page if its title's family is, or if its
  title is shared and the page is only for other families. It's matched to nothing, and keeps no
  variant from being missing.
- Every split is reported, and `check` ends with 1, even where each color has its own page.

### Learning
- A color never leaves its family. A family can borrow a size from its category, but only where its
  own barcodes say nothing.
- A label means what two thirds of its variants say. A variant that's listed twice counts once.
- If a color or size has several labels, any that rests on one variant is in doubt, unless it's the
  seller's own word.
- A label that's spelled like one of the family's colors always means that color.
- Two variants can give a color label a meaning of its own on their page. Sizes are family-wide.
- A category's sizes are learned in the same way, with a vote for each family. A family borrows one
  only if all its own sizes agree with the category's, and it has no label for that size.
- A label that would borrow a size that the family doesn't make, and is spelled like one that it does
  make, is left untranslated.
- A size is matched by its spelling only if none of the family's sizes is known to be translated.
  A family with no barcodes goes by its category in this.

### Given meanings
- A row of translations with an empty `seller`, or a page for its `source`, is skipped before its
  other cells are looked at. An empty `marketplace` is the blank label. `option` takes the usual
  headings, and not those that `--color-column` or `--size-column` name.
- A `source` may be in English capitals. It's a page if it's `page`, a space and anything more,
  whether or not the marketplace has that page.
- A `family`, `category` or `spelling` row is compared with what its label means in the whole family,
  and not on one page, whichever of the three taught that. One with no family is never skipped.
- A skipped row sets no other aside, disagrees with none, and is never `unused_translation`.
- The `'` that `--csv` puts before a name such as `-`, so that it can't run as a formula, is taken
  off again in the translations. Any other `'` is part of the name.
- A row is for its family, or with no family for each one in its category. It counts only for a
  family that makes its color or size. A family's own rows that count for a label set its category's
  aside. If those that are left agree, that's the label's *given* meaning in the family.
- A color label that's spelled like one of the family's colors gets no given meaning.
- A given meaning outranks what's learned or borrowed, and a size's spelling. It teaches nothing, so
  pages, other labels and borrowed sizes are worked out without it. A listing that it contradicts
  still teaches.
- If no barcode identifies a listing, a family can't read it where its own barcodes settle a given
  label as something else: a color on that page, or a size on any. That's as with a label in doubt,
  and it's the reason that `check` gives, even if the other label is unknown too.
- A label with a given meaning never causes `doubtful_option` or `unusual_option`.
- A match is `by_category_size` if its size is borrowed, even where its color is given.
- `options` lists an unmatched listing's labels that have no meaning, if its page and title leave
  just one family. A label that has a given meaning gets no `unsettled` row, even where the barcodes
  go against it.
- A missing variant "would be" the one label that's given for its color or size, even if no listing
  has it or the barcodes go against it. With none or several, it's the best learned label, unless
  that's given as something else.
- A row that counts for some family isn't `unused_translation`, even if it's set aside, is disagreed
  with or has a label that no listing has. Of a repeated row, the first spelling is shown.

### Matching
- A listing that no barcode identifies is matched only if just one variant on its page could be
  meant. On a merged page, a family that can't read the labels still could be, if it has that color.
- If such a listing's title names any of its page's families, it's matched and explained as if the
  page were only for those. It still clashes with another family's listing that has the same color
  and size.
- Nothing is matched by options on a page where half of the family's barcodes go against its sizes.
  A barcode that's listed twice there counts once, and goes against them if either listing does.
  For a listing whose size label has a given meaning, a barcode that agrees with a given size doesn't
  go against them, though it's still one of the page's barcodes.
- A barcode that the seller doesn't know fits only a variant that has none. One that the seller
  repeats teaches nothing, and fits only the variants that have it.
- An unknown barcode isn't reported for being on two variants' listings.
- A listing whose title goes against its barcode keeps its match, and still teaches. The title is
  reported once for each such listing, besides any other finding, even if several families share it.
- A variant whose barcode identifies a faulty listing is reported with that listing, and not as missing.
- A missing variant is reported on a page where its color is matched, or else on one of its family's.
  Of several pages, or several variants that a wrong barcode's options mean, the id that sorts first
  is named.
- A missing variant is said to be perhaps one of its page's unmatched listings whenever the page has
  any, whatever their titles.
