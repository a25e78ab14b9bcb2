# variants

Reconciles a seller's product families with a marketplace's listing pages. It learns from matching
barcodes how colors and sizes were translated, uses that to match listings that have no barcode, and
reports what's split, merged, missing, duplicated or likely to send a shopper the wrong item.

## Running it
Build it with `stet build`, which writes tmp/main. Then:

    tmp/main check example/seller.csv example/marketplace.csv      # the problems
    tmp/main matches example/seller.csv example/marketplace.csv    # each listing's variant
    tmp/main options example/seller.csv example/marketplace.csv    # the translations

The first prints:

    Variants on the wrong page (1): may send the wrong item
      Blue / 40 sends Oxford (Gömlek) in Mavi / L, on a page for Chino (Pantolon). It belongs on P1.
        page P3; listing L11; SKU OX-MAV-L

    Missing combinations (1)
      Keten (Gömlek) in Bej / L has no listing. It would be Beige / 40.
        page P2; SKU KT-BEJ-L

    Duplicate offers (1)
      Oxford (Gömlek) in Kırmızı / M is offered 2 times.
        page P1; listings L2, L6; SKU OX-KIR-M

    Matched 10 of 11 listings, and found 3 problems.

Add `--csv` for a spreadsheet. The exit code is 1 if `check` finds a problem, 2 if a file or the
command line is refused, and 3 if the output can't be written. A closed pipe, as with `| head`, ends
it quietly with 141.

A million variants and as many listings take about 10 seconds and 2 GB. The time grows in step with
the rows, even on a page that merges thousands of families with colors and labels of their own. The
exception is a page where thousands of families share a color and each has its own sizes: 4,000 of
them take 3 seconds, and twice as many take four times as long. In a table, one very long cell widens
every row, which `--csv` avoids.

Translations grow in step too, and 450,000 rows add about 2.5 seconds to that shop. Three extreme
files don't, and each takes up to 3 seconds at 4,000 and four times as long at twice that:
- thousands of labels for one color, on a page that merges thousands of families that make it, where
  thousands of listings have no title or barcode and fit none of them
- thousands of labels that are each given as the same two colors or sizes, with thousands of missing
  variants in families that make both
- one label that's given as thousands of other families' colors or sizes, on thousands of listings of
  a family that has thousands of its own.

## The exports
Both are UTF-8 CSV with headings, separated by commas, semicolons or tabs. Other columns are ignored,
whatever their cells hold, so long as it's correctly quoted.

| Export | Column | Other headings | May be empty |
|-|-|-|-|
| seller | sku | stok kodu | no, nor repeated |
| seller | family | style, model, model kodu | no |
| seller | category | kategori | no |
| marketplace | listing | listing id, ilan, ilan no | no, nor repeated |
| marketplace | page | page id, sayfa | no |
| marketplace | title | başlık, ürün adı | yes, or left out |
| both | color | colour, renk | yes |
| both | size | beden | yes |
| both | barcode | barkod | yes |

If the marketplace has other headings for its options, name them, as in
`--color-column Shade --size-column Fit`. One column can't be both.

Of a spreadsheet's errors, only `#N/A` and `#YOK` count as no barcode. Any other, such as `#REF!`, is
an ordinary barcode. Each error is an ordinary page id, so the listings that have it share a page.

A page is for the family whose name is the title of the most of its listings, even with no barcodes.
Where some title names a family, a longer one such as "Oxford Erkek Gömlek" counts for the family that
its barcode identifies. Without barcodes, only exact titles count, so one stray that has an exact title
can still take over such a page, unless you add `--long-titles`. NOTES.md has the rules for pages,
learning and matching.

## Long titles
With `--long-titles`, on any command, a title that has a family's name in it counts as just that name.
So "Erkek Oxford Gömlek" places a page that has no barcodes, and your translations work there. A
finding that quotes the title still quotes all of it.

- The name has to stand on its own, with no letter or digit just before or after it. "Gömlek (OX-7)"
  names OX-7 and "Gömlek/KETEN'den" names Keten, but "Ketenli" doesn't, and "M12" doesn't name M1.
- A name may have several words. Case and extra spaces don't matter, but its punctuation does, so
  "OX 7" isn't OX-7.
- A name doesn't count within a longer one. If Oxford and Oxford Slim are both families, "Oxford Slim
  Gömlek" names Oxford Slim.
- A title with no name is read as it is without the option.
- A title with several names, such as "Polo Yaka Keten Gömlek", may be of any of those families. If no
  barcode identifies its listing, only those of them that its page is for are tried, and on a page
  for other families it's `wrong_page`. If its barcode matches it to another, it's `wrong_title`.
- Titles with several names can't place a page. In choosing a page's families they count as titles
  with no name, so a page with only such titles and no barcodes stays unknown.

It's an option because some sellers have a family named by an ordinary word, such as Slim, that turns
up in other products' titles. "Slim Erkek Gömlek" would then name Slim even on an Oxford shirt, and
"Slim Oxford Gömlek" couldn't place its page.

The option adds about 4 seconds to a million ten-word titles with 50,000 families. That grows in step
with the rows, though not with the length of a cell: a name of 100,000 words takes 10 seconds to find
in a title twice as long. Nor does it on a page that's for thousands of families of one name, where
thousands of titles each pair that name with a different one. There 4,000 of each take a second and
half a gigabyte, and twice as many take four times as much.

## Your own translations
Barcodes can't teach a color that has none, or show that two colors are swapped in every size. Say
what the labels mean with `--translations FILE`, on any command:

    family,category,option,marketplace,seller
    ,Gömlek,color,Black,Siyah
    Keten,Gömlek,color,Black,Antrasit

Here Black is Siyah in each shirt that comes in Siyah, but Antrasit in Keten. The file is read like
the exports, and `option` is color or size, written as any of their headings may be. A row with an
empty `seller` is skipped. So you can save what `options --csv` prints, fill in its `unsettled` rows
and hand it back. Repeat `--translations` for more files. Each has its own headings and separator,
and they're read as if all their rows were in one.

The rows that the program filled in aren't your word, so handing them back unedited changes nothing.
It tells them by their `source`:
- A `family`, `category` or `spelling` row is skipped while the exports alone give its label that
  meaning in its family. Edit its `seller`, and it's yours. So is a row that later exports no longer
  teach, even if you never touched it.
- A page's row, such as `page P1`, is always skipped, so it can't be edited.
- Any other row is yours. Empty a row's `source` to make it yours, which for a page's row gives that
  meaning on all of the family's pages.

A given meaning outranks what's learned. A listing whose barcode goes against it is `wrong_option`.
One that no barcode identifies is read by it, unless the family's own barcodes settle the label as
something else. `matches` then says `by_translation` in place of `by_options`, and `options` shows the
meaning as `given`. NOTES.md says which rows count.

Nothing is matched by its options on a page where half of the family's barcodes go against its sizes.
If a page has sizes of its own, give each of them. For a listing whose size you've given, a barcode
that agrees with a given size doesn't count against the page.

## What `check` reports
The first seven may send the wrong item.

| Kind | Meaning |
|-|-|
| wrong_page | The barcode, or else the title, is of another product than the page's. |
| wrong_option | The barcode is one variant's, but the color or size means something else. |
| clash | Different variants are offered as one combination, so none of them is matched. |
| wrong_barcode | The options mean a variant, but the barcode isn't that variant's. |
| not_made | The options mean a combination that the seller doesn't have. |
| doubtful_option | The listing is matched by its barcode, but other barcodes put a label in doubt. |
| wrong_title | The listing is matched by its barcode, but its title names only other families. |
| split, merged | A family has several pages, or a page has several families. |
| missing | A variant has no listing. |
| duplicate | A variant is matched to several listings. |
| shared_barcode | The seller has one barcode on several variants. |
| unusual_option | A label means something else on another page, in the category or by its spelling. |
| unmatched | A listing's options can't be translated, or fit several variants. |
| unknown_page | No barcode or title ties the page to a family that may be there. |
| unused_translation | A row of translations fits no variant, so it may be a typo. |

## What's proved and what's tested
The proofs cover any two exports and any translations once they've been read, in any run that doesn't
crash. They end at the matches and the findings, before those are printed.

Several rules below depend on what a label is taken to mean. How its votes are counted is proved, but
two steps around that are only tested: that each variant casts one vote, and whether the page, the
family, the category or the spelling has the last word. So it isn't proved that a listing with no
barcode gets the right color and size.

### Proved
Names and barcodes:
- Two names that count as the same have the same dotted and dotless letters, once each accent is
  joined to its letter. This takes as given that Unicode folds no other character to an i, which a
  test tries on every character.
- A barcode loses nothing but the zeros in front of a number, and only a placeholder counts as none.
- A barcode identifies a variant just when no other has it. A title identifies a family just when no
  other has that name. A family's colors and sizes are just those of its variants.

Long titles:
- A title counts as a family's name just when that's the only name that stands on its own in it. A
  name within a longer name is left out.
- A title in which any names are found rules out just the families that have none of them.
- A name is never found with a letter or a digit just before or after it. A point or a comma is
  neither, so "1.100" can still name the family 100.
- A title that's just a family's name keeps that name, whatever other names are in it.
- The title's text and the listing's other cells are never changed.

That case and extra spaces are ignored is only tested, and so is that `--long-titles`, and nothing
else, turns this on. With the option, a title below means the name that it counts as. One with
several names counts as none in the rules for pages, and names each of them in the others.

Pages:
- A page is for the families that *lead* it, which are those with the most titles there. If no title
  names a family, or several families share the leading name, the most variants by barcode decide.
- Any other family there is accepted just when it leads no other page, has no more variants by barcode
  on another, and shares a category with a leader, if there is one.
- A listing that a barcode identifies is taken to be on the wrong page just when its page isn't for
  that variant's family, and `check` then reports it so.
- A family that's outnumbered in a page's titles, and leads another page, is never accepted there,
  even if several families share the name that outnumbers it. Where some title on the page names a
  family, one that names none is counted by its barcode, both for this and for who leads.
- No listing is matched to a family that its page isn't for. If its title names only such families,
  and no barcode identifies it, it isn't matched at all.

Learning:
- In a family, on a page or in a category, a label is learned as just what two thirds of its votes
  say. If a color or size gets several labels that way, any with just one vote is left in doubt,
  unless it's the seller's own word.
- A listing is matched only if its size is spelled like the variant's, a barcode in that variant's
  own category shows the same label on the same size, or a row for its family or category says so.
- A label that's spelled like a size that a family makes is never borrowed as one that it lacks.
- For one seller's export, two marketplaces whose barcodes teach the same in a category learn the same
  sizes there, whatever they teach in any other. Another category's listings can still take over a
  page, so that the barcodes there stop teaching, or keep a listing on a merged page from matching.

Given meanings, where the rows are those that aren't skipped:
- A label has a given meaning in a family just when some rows count for it there, and those that
  aren't set aside agree, unless it's a color label that's spelled like one of the family's colors.
- No listing is matched to a variant that a given meaning says it isn't. If its barcode identifies
  that variant, on a page for its family, it's reported as `wrong_option`.
- A label that has no row for a family or its whole category is read there from the exports alone, as
  every label is with no rows. Pages, and what the barcodes teach, never depend on the rows.
- A row is taken to be unused just when it counts for no family. Reporting it is only tested.
- A `family`, `category` or `spelling` row is skipped if it says what the exports alone make of a
  listing's label in its family, and that isn't a page's own meaning. No row is skipped for that
  reason if it has another source, or no family. That an edited row is kept, that a page's row is
  skipped, and that what `options` prints is read back as it was meant, are only tested.
- A page is taken to go against a family's given sizes just when it goes against its learned ones, and
  half of the family's barcodes there agree with neither. Which listings that stops is only tested.

Matching:
- Two different variants are never matched to the same color and size on a page.
- A listing with a barcode that the seller knows is only matched to a variant that has it. One with
  any other barcode is only matched to a variant that has none.
- A listing that a barcode identifies, on a page for its family, is matched unless the family's other
  barcodes dispute its labels, its color is spelled like another of the family's, a given meaning
  goes against it, or it clashes.
- A listing that no barcode identifies is matched only if just one variant fits its translated options
  and any barcode that it has. The page's families are tried, or just those that its title names, if
  it names any. If one variant fits, and each of those families can translate the options, it is
  matched, unless it clashes.
- The order of the marketplace's rows changes no match.

What `check` finds:
- Each listing is matched, or is named in a finding of the kind for its fault. Each variant is
  matched, or is named in a finding.
- A listing is named for a wrong title just when it's matched, and its title names some families, but
  not its variant's. Only a barcode that identifies the variant makes such a match.
- A page is named as split just when one of its families has another page, and as merged just when
  it's for several. A listing is named as a duplicate just when another is matched to its variant.
- A SKU is named as missing just when no listing is matched to it, clashes over it or has its barcode
  on the wrong page or with the wrong options.

### Only tested
Generated shops are translated, split, merged and given mistakes, and are tried with a drawn file of
translations and without, with sources in that file, and with `--long-titles` and drawn words or
other names around each name. On those:
- All three commands agree with a slow model of the rules in NOTES.md. That covers what the proofs
  leave out: whether a given meaning, a page, a family, a category or the spelling decides a label,
  when barcodes keep a given meaning from being used, which other fault an unmatched listing has, the
  other kinds of finding, and which codes go together in each finding.
- A missing variant is only offered labels that mean it, and a given one if there's just one.
- A file of translations with no rows, or none that's filled in, changes nothing that's printed. Nor
  does handing back what `options --csv` printed, or spreading the rows over several files.
- A column of quoted notes changes nothing that's read from any of the three files.
- Shuffling the files changes only the order of what each command prints.
- Changing the case or spacing of names, or the way that barcodes are written, changes no result.
- Adding other categories, on pages of their own, changes nothing that's said about the first ones.
- A faithful marketplace is matched correctly. One whose pages have sizes of their own is matched in
  full once those are given.
- The program prints each match, translation and finding, and `check` ends with 1 just when it has
  a finding.

Reading the files and the wording of the report have examples. Rounded codes are tried on drawn
numbers, and the color and size columns under each pair of several names. Finding a name in a title is
also tried against the slow model, on drawn names that overlap and lie within one another.

Scripts run the program, within a time limit, on 200,000 variants with titles and without,
and on shops that pile everything on one page, combination, color, family, name or barcode. Others
hand back what `options` printed, and give 100,000 rows of translations or more in several shapes. Another
has 100,000 families that only their long titles can place, and titles with several names.
