# variants

This command checks a seller's products against a marketplace's listings of them. The seller groups
its variants into families, such as the Oxford shirt in each color and size. The marketplace regroups
them into pages, and renames the colors and sizes, so that Mavi / M may become Blue / 38.

The program learns those names from the barcodes that both sides share, and uses them to match the
listings that have no barcode. Then it reports what's split, merged, missing, duplicated or likely to
send a shopper the wrong item.

## A first run
In this folder, build the program and check the example shop:

    stet build
    tmp/main check example/seller.csv example/marketplace.csv

The second command prints:

    Variants on the wrong page (1): may send the wrong item
      Blue / 40 sends Oxford (Gömlek) in Mavi / L, on a page for Chino (Pantolon). It belongs on P1.
        page P3; listing L11; SKU OX-MAV-L

    Missing combinations (1)
      Keten (Gömlek) in Bej / L has no listing. It would be Beige / 40.
        page P2; SKU KT-BEJ-L

    Duplicate offers (1)
      Oxford (Gömlek) in Kırmızı / M is offered 2 times.
        page P1; listings L2, L6; SKU OX-KIR-M

    Matched 10 of 11 listings, and found 3 problems.

There are three commands, and each takes the seller's export and then the marketplace's:
- `check` reports the problems.
- `matches` shows which variant each listing offers.
- `options` shows what each *label* was taken to mean. A label is the marketplace's name for a color
  or a size.

Add `--csv` to get a file for a spreadsheet. The exit code is 1 if `check` finds a problem, 2 if a file
or the command line is refused, and 3 if the output can't be written. A closed pipe, as with `| head`,
ends the program quietly with 141.

## The exports
Each export is a UTF-8 CSV file, with a row of headings and then a row for each variant or listing. Its
cells may be separated by commas, semicolons, tabs or bars. Other columns than these are ignored, so
long as they're correctly quoted.

| Export | Column | Other headings | May be empty |
|-|-|-|-|
| seller | sku | stok kodu | no, nor repeated |
| seller | family | style, model, model kodu | no |
| seller | category | kategori | no |
| marketplace | listing | listing id, ilan, ilan no | no, nor repeated |
| marketplace | page | page id, sayfa | no |
| marketplace | title | başlık, ürün adı | yes, or left out |
| both | color | colour, renk | yes |
| both | size | beden | yes |
| both | barcode | barkod | yes |

If the marketplace has other headings for its colors and sizes, name them, as in
`--color-column Shade --size-column Fit`. One column can't be both.

Names are compared without regard to case or extra spaces, but accents count. Case is Turkish, so KIR
is kır and never kir. The same family name in two categories is two families.

## How a listing is matched
1. The program works out which families each page is for. A page is *led* by the family whose name is
   the title of the most of its listings, or with no such titles, by the one with the most variants
   by barcode. Another family there is either merged with it or on the wrong page.
2. It learns what the labels mean. A barcode *identifies* a variant if no other variant has it. Each
   such variant on one of its family's pages casts a *vote*, such as that Blue means Mavi, and two
   thirds of the votes settle a label. A color is learned for one family alone. A family may *borrow*
   a size from the others in its category, but never from another category.
3. It matches each listing by its barcode, if that identifies a variant and the labels don't mean
   another. A listing without such a barcode is matched if its labels fit just one variant.

NOTES.md has the finer rules. `matches` gives each listing one of these results, or else the kind of
its problem from the next table.

| Result | Meaning |
|-|-|
| by_barcode | The barcode identifies the variant. |
| by_options | The family's own barcodes, or the labels' spelling, say what the labels mean. |
| by_category_size | The size was borrowed from the category. |
| by_translation | Your translations give the meaning of a label. |

## What `check` reports
The first seven kinds may send a shopper the wrong item.

| Kind | Meaning |
|-|-|
| wrong_page | The barcode, or else the title, is of another product than the page's. |
| wrong_option | The barcode is one variant's, but the color or size means something else. |
| clash | Different variants are offered as one combination, so none of them is matched. |
| wrong_barcode | The options mean a variant, but the barcode isn't that variant's. |
| not_made | The options mean a combination that the seller doesn't have. |
| doubtful_option | The listing is matched by its barcode, but other barcodes put a label in doubt. |
| wrong_title | The listing is matched by its barcode, but its title names only other families. |
| split, merged | A family has several pages, or a page has several families. |
| missing | A variant has no listing. |
| duplicate | A variant is matched to several listings. |
| shared_barcode | The seller has one barcode on several variants. |
| unusual_option | A label means something else on another page, in the category or by its spelling. |
| unmatched | A listing's options can't be translated, or fit several variants. |
| unknown_page | No barcode or title ties the page to a family that may be there. |
| unused_translation | A row of translations fits no variant, so it may be a typo. |

## Your own translations
Barcodes can't teach a color that has none. You can say what labels mean in a file, and name it with
`--translations FILE` on any command:

    family,category,option,marketplace,seller
    ,Gömlek,color,Black,Siyah
    Keten,Gömlek,color,Black,Antrasit

Here Black is Siyah in each shirt that comes in Siyah, but Antrasit in Keten. The file is read like
the exports, and `option` is color or size, written as any of their headings may be. Repeat
`--translations` for more files. Each has its own headings and separator, and they're read as if all
their rows were in one.

A row *counts* for a family if it names that family, or just its category, and the family makes the
row's color or size. If any of a family's own rows count for a label, the category's rows for that
label are *set aside* there. If the rows that are left agree, they are the label's *given* meaning. A
color label that's spelled like one of the family's colors always means that color.

A given meaning outranks what's learned, so a listing whose barcode goes against it is `wrong_option`.
A listing that no barcode identifies is read by it, unless the family's own barcodes settle the label
as something else.

Nothing is matched by its labels on a page where half of the family's barcodes go against its sizes.
If a page has sizes of its own, give each of them. For a listing whose size you've given, a barcode
that agrees with a given size doesn't count against the page.

### Filling in what `options` printed
The easiest way to make the file is to save what `options --csv` prints, fill in the `seller` of its
`unsettled` rows, and hand it back. A row with an empty `seller` is skipped. So are the rows that the
program filled in, since they aren't your word. It tells them by their `source`:
- A `family`, `category` or `spelling` row is skipped while the exports alone give its label that
  meaning in its family. Edit its `seller`, and it's yours. So is a row that later exports no longer
  teach, even if you never touched it.
- A page's row, such as `page P1`, is always skipped, so it can't be edited.
- Any other row is yours, and `options` shows its meaning as `given`. Empty a row's `source` to make it
  yours, which for a page's row gives that meaning on all of the family's pages.

## Long titles
A title normally names a family only if it's just that name. With `--long-titles`, on any command, a
title that has a family's name in it counts as that name. So "Erkek Oxford Gömlek" says whose page it
is even with no barcodes, and your translations work there. A finding still quotes the whole title.

- The name has to stand on its own, with no letter or digit just before or after it. "Gömlek (OX-7)"
  names OX-7 and "Gömlek/KETEN'den" names Keten, but "Ketenli" doesn't, and "M12" doesn't name M1.
- A name may have several words. Case and extra spaces don't matter, but its punctuation does, so
  "OX 7" isn't OX-7.
- A name doesn't count within a longer one. If Oxford and Oxford Slim are both families, "Oxford Slim
  Gömlek" names Oxford Slim.
- A title with no name is read as it is without the option.
- A title with several names, such as "Polo Yaka Keten Gömlek", may be of any of those families. If no
  barcode identifies its listing, only those of them that its page is for are tried, and on a page
  for other families it's `wrong_page`. If its barcode matches it to another, it's `wrong_title`.
- In choosing a page's families, a title with several names counts as one with none. So a page with
  only such titles and no barcodes stays unknown.

It's an option because some sellers have a family named by an ordinary word, such as Slim, that turns
up in other products' titles. "Slim Erkek Gömlek" would then name Slim even on an Oxford shirt.

## Limits
### Reading the files
- A barcode that's written with `.0` after it, or `'` before it, isn't recognized as the same barcode.
- Of a spreadsheet's errors, only `#N/A` and `#YOK` count as no barcode. One `#REF!` in each export
  makes a match, which teaches its labels. Any error is an ordinary page id, so the listings that
  have it share a page.
- A second row of headings, as in two exports joined end to end, is read as data.
- A repeated `--color-column` or `--size-column` keeps only the last.
- No option names the title column. Under another heading, such as "Ürün Başlığı", the titles are
  ignored without a word, even with `--long-titles`.
- A label can't be given as no size, as Standart might be for a scarf, since a row with an empty
  `seller` is skipped.

### Pages and titles
- Without `--long-titles`, one stray listing with an exact title takes over a page of longer titles
  that have no barcodes, and they're matched to its family.
- One stray with a title also takes over a page whose other titles are empty, whatever their
  barcodes. If just one of those has its title, a stray of the same category passes as merged.
- If two categories share a family name, one stray barcode can take the page for the wrong one, even
  with `--long-titles`.
- English capitals can name the wrong family. "OXFORD SLIM" names Oxford and not Oxford Slim, since
  SLIM is slım in Turkish.
- `--long-titles` finds a name in part of a written number, such as 100 in "1.100". An invisible
  joiner ends a word too.

### Colors and sizes
- Two colors that are swapped in every size pass as correct, unless you give their translations.
- Two numbered sizes that are swapped pass as correct if the category has just two families.
- If two colors have one label, and one of them has a page with no barcodes, that page is matched to
  the other color. Its listings are then reported as duplicates, so look before you delete one.
- A label that's spelled like one of the family's colors means that color, even if all of its page's
  barcodes go against it. A listing there with no barcode is matched to that color, and a row that
  says otherwise is ignored.
- A size that's left empty by mistake is learned as a label, and lent to the category. Another
  family's listing with no size or barcode is then matched to that size.
- Labels that look alike may not clash. WHITE isn't White, and nor is a label the same with a
  zero-width space in it.
- On a merged page, a missing variant's "It would be" can name a combination that another family has.

### Time and memory
A million variants and as many listings take about 10 seconds and 2 GB. Translations add about 2.5
seconds for 450,000 rows, and `--long-titles` adds about 4 seconds for ten-word titles and 50,000
families. In most shops the time grows in step with the rows. In these, twice as many take at least
four times as long:

| Shop | How many | Time |
|-|-|-|
| One family has thousands of variants with the same color and size, each on a page of its own, under a barcode that the seller doesn't know. | 25,000 | 7 seconds |
| One page has thousands of families with the same color and sizes, and each repeats a barcode on two of its sizes. | 4,000 | 7 seconds |
| One page has thousands of families that share a color, and each has its own sizes. | 4,000 | 3 seconds |
| One page has thousands of families that make a color, which is given thousands of labels. Thousands of its listings have no title or barcode, and fit none of them. | 4,000 | 3 seconds |
| Thousands of labels are each given as the same two colors or sizes, and families that make both have thousands of missing variants. | 4,000 | 3 seconds |
| One label is given as thousands of other families' colors or sizes, and is on thousands of listings of a family that has thousands of its own. | 4,000 | 3 seconds |
| One page is for thousands of families of one name, and with `--long-titles`, thousands of titles each pair that name with a different one. | 4,000 | 1 second, and 0.5 GB |

A very long cell is costly too. A name of 100,000 words takes 10 seconds to find in a title twice as
long. In a table, one long cell widens every row, which `--csv` avoids.

## What's proved and what's tested
The compiler proves the rules in the first list below. They hold for any two exports and any
translations once those have been read, in any run that doesn't crash. They end at the matches and the
findings, so reading the files and printing the results are only tested.

**It isn't proved that a listing with no barcode gets the right color and size.** How a label's votes
are counted is proved, but two steps around that are only tested: that each variant casts one vote,
and whether the page, the family, the category or the spelling has the last word.

### Proved
Matching:
- Two different variants are never matched to the same color and size on a page.
- A listing with a barcode that the seller knows is only matched to a variant that has it. One with
  any other barcode is only matched to a variant that has none.
- A listing that a barcode identifies, on a page for its family, is matched unless the family's other
  barcodes dispute its labels, its color is spelled like another of the family's, a given meaning
  goes against it, or it clashes.
- Any other listing is matched only if just one variant fits what its labels mean and any barcode that
  it has. The page's families are tried, or just those that its title names, if it names any. If one
  variant fits, and each of those families can translate the labels, it is matched, unless it clashes.
- The order of the marketplace's rows changes no match.

What `check` finds:
- Each listing is matched, or is named in a finding of the kind for its fault. Each variant is
  matched, or is named in a finding.
- A listing is named for a wrong title just when it's matched, and its title names some families, but
  not its variant's. Only a barcode that identifies the variant makes such a match.
- A page is named as split just when one of its families has another page, and as merged just when
  it's for several. A listing is named as a duplicate just when another is matched to its variant.
- A SKU is named as missing just when no listing is matched to it, clashes over it or has its barcode
  on the wrong page or with the wrong labels.

Pages:
- A page is for the families that lead it, which are those with the most titles there. If no title
  names a family, or several families share the leading name, the most variants by barcode decide.
  Where some title on the page names a family, one that names none is counted by its barcode.
- Any other family there is merged just when it leads no other page, has no more variants by barcode
  on another, and shares a category with a leader, if there is one. So a family that leads another
  page is never accepted where a name has more titles than its own.
- A listing that a barcode identifies is taken to be on the wrong page just when its page isn't for
  that variant's family, and `check` then reports it so.
- No listing is matched to a family that its page isn't for. If its title names only such families,
  and no barcode identifies it, it isn't matched at all.

Learning:
- In a family, on a page or in a category, a label is learned as just what two thirds of its votes
  say. If a color or size gets several labels that way, any with just one vote is left unsettled,
  unless it's the seller's own word.
- A listing is matched only if its size is spelled like the variant's, a barcode in that variant's
  own category shows the same label on the same size, or a row for its family or category says so.
- A label that's spelled like a size that a family makes is never borrowed as one that it lacks.
- For one seller's export, two marketplaces whose barcodes teach the same in a category learn the same
  sizes there, whatever they teach in any other. Another category's listings can still take over a
  page, so that the barcodes there stop teaching, or keep a listing on a merged page from matching.
- A page is taken to have other sizes than a family's just when it has some of the family's barcodes,
  and at least half of them go against its learned sizes. For a size that's given, they have to go
  against the given ones too.

Your translations, apart from the rows that are skipped:
- A label has a given meaning in a family just when some rows count for it there, and those that
  aren't set aside agree, unless it's a color label that's spelled like one of the family's colors.
- No listing is matched to a variant that a given meaning says it isn't. If its barcode identifies
  that variant, on a page for its family, it's reported as `wrong_option`.
- A label that has no row for a family or its whole category is read there from the exports alone.
  Pages, and what the barcodes teach, never depend on the rows.
- A row is taken to be unused just when it counts for no family. Reporting it is only tested.
- A `family`, `category` or `spelling` row is skipped if it says what the exports alone make of a
  listing's label in its family, and that isn't a page's own meaning. No row is skipped for that
  reason if it has another source, or no family. That an edited row is kept, that a page's row is
  skipped, and that what `options` prints is read back as it was meant, are only tested.

Long titles:
- A title counts as just the families' names that stand on their own in it, leaving out any that's
  within a longer one. If it has none, it's left as it is, and so is a title that's just a name.
- A title in which any names are found rules out just the families that have none of them.
- A name is never found with a letter or a digit just before or after it.
- The title's text and the listing's other cells are never changed. That case and extra spaces are
  ignored is only tested, and so is that `--long-titles`, and nothing else, turns this on.

Names and barcodes:
- Two names that count as the same have the same dotted and dotless letters, once each accent is
  joined to its letter. This takes as given that Unicode folds no other character to an i, which a
  test tries on every character.
- A barcode loses nothing but the zeros in front of a number, and only a placeholder such as `-` counts
  as none.
- A barcode identifies a variant just when no other has it. A name identifies a family just when no
  other has it. A family's colors and sizes are just those of its variants.

### Only tested
The tests generate small shops that are translated, split, merged and given mistakes. They try each
with and without translations and `--long-titles`, and check that:
- All three commands agree with a slow, separate model of the rules. That covers what the proofs
  leave out: what has the last word on a label, when barcodes keep a given meaning from being used,
  which fault an unmatched listing has, the other kinds of finding, and which codes go together in
  each finding.
- A marketplace with no mistakes is matched correctly. One whose pages have sizes of their own is
  matched in full once those are given.
- A missing variant is only offered labels that mean it, and a given one if there's just one.
- A file of translations with no rows, or none that's filled in, changes nothing that's printed. Nor
  does handing back what `options --csv` printed, or spreading the rows over several files.
- A column of quoted notes changes nothing that's read from any of the three files.
- Shuffling the files changes only the order of what each command prints.
- Changing the case or spacing of names, or the zeros and placeholders of barcodes, changes no result.
- Adding other categories, on pages of their own, changes nothing that's said about the first ones.
- The program prints each match, translation and finding, and `check` ends with 1 just when it has
  a finding.

Reading the files and the wording of the report are tested by examples. The scripts in test/ run the
built program within a time limit on shops of 100,000 rows or more, in many shapes.

## Working on the program
`stet test` runs the tests, and `stet prove` proves the claims. A change has to pass all of .ci/run.

In src/, main.stet reads the files with catalog.stet, market.stet and translations.stet. Then
`reconcile`, in matching.stet, takes the three steps above by way of pages.stet, glossary.stet and
matching_options.stet, and audit.stet turns the result into findings. Each subject's tests are in the
.tests file of its name. The generated shops are in drawn.tests, and the slow model is in model.tests
and report.tests.
