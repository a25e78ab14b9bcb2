# Reviews

## 2027-01-09, of f78da25
One bug was found, and none in `--long-titles` itself.

Tried:
- The 29 given cases, and 10,000 random small shops through all three commands. On those,
  `--long-titles` gave the same answers as titles cut down by a separately written finder, shuffling
  the rows changed no result, and nothing crashed.
- Odd titles: overlapping names, capitals, accents typed apart, invisible characters and line breaks.
- Odd files: each separator with others in the cells, stray quotes, bare CRs, only headings, cut
  short, joined end to end, linked, piped, and a full disk for the output.
- Handing back what `options --csv` printed, for those shops and for 11,110 labels that look like
  formulas.
- A million listings with 50,000 families: 11 seconds, and 17 with `--long-titles`.

### Bug: a color that `options` printed for one page is handed back for every page
seller.csv:

    sku,family,category,color,size,barcode
    M1,Oxford,Gömlek,Mavi,S,1
    M2,Oxford,Gömlek,Mavi,M,2
    L1,Oxford,Gömlek,Lacivert,S,3
    L2,Oxford,Gömlek,Lacivert,M,
    T1,Oxford,Gömlek,Turkuaz,S,5

marketplace.csv, which has a page for each color and calls all three Blue:

    listing,page,title,color,size,barcode
    A,P1,Oxford,Blue,S,1
    B,P1,Oxford,Blue,M,2
    C,P2,Oxford,Blue,S,3
    D,P2,Oxford,Blue,M,
    E,P3,Oxford,Blue,S,5

Hand the program's own output back, as README.md suggests, with nothing filled in:

    tmp/main options seller.csv marketplace.csv --csv > saved.csv
    tmp/main matches seller.csv marketplace.csv --translations saved.csv

**Right answer:** the same as with no file. C is L1 and E is T1 by their barcodes, and D is unmatched.
The seller has added nothing, and the file's rows for Blue say `Mavi,page P1` and `unsettled`.

**What it did:** D, on the Lacivert page, is matched to the Mavi shirt M2, `by_translation`. C and E
lose their matches as `wrong_option`. `check` says that "Blue means Mavi" on P2 and P3, and calls D a
duplicate of B, which invites the seller to delete the one listing for Lacivert / M.

The same happens to C and D without T1 and E, where the rows for Blue are `Mavi,family` and
`unsettled`. In all, an unedited file took a match away from 51 listings in the random shops.

### For the owner to decide
Each of these was seen, and follows the rules as they're written, but could hurt a seller. The worst
are first.

1. **Handing back `options --csv` silences the warning about swapped sizes.** Oxford's S is listed as
   M, and its M as S. `check` reports two `unusual_option`s. With the unedited file, it finds 0
   problems and ends with 0, though a shopper who picks M is still sent S. Should a row that the
   program wrote count as the seller's word?
2. **A title with two names can be matched to a third family.** With `--long-titles`, "Slim Oxford
   Gömlek", with no barcode on Keten's page, is matched to a Keten shirt, and `check` finds 0
   problems. This is NOTES.md's first open question.
3. **One stray barcode still takes over a page if two categories share the name.** Oxford is both a
   Gömlek and a Pantolon. Each title on P2 is "Oxford Pantolon", and one has a shirt's barcode. Even
   with `--long-titles`, the page's other listing is matched to a shirt. `check` reports a split and
   the missing trousers, but nothing that may send the wrong item.
4. **English capitals can name the wrong family.** If Oxford and Oxford Slim are both families,
   "ERKEK OXFORD SLIM GÖMLEK" is matched to Oxford, since SLIM is slım in Turkish.
5. **A name is found in part of a written number.** With `--long-titles`, "Gömlek 1.100" is matched
   to the family 100, and "Gömlek 2.5 cm yaka" to the family 5. That meets the ticket's "no letter or
   digit just before or after", but hardly its "never found inside a longer word or number". An
   invisible joiner (U+200C, U+200D or U+2060) ends a word too, so "Ketenli" with one after Keten
   names Keten.
6. **`--long-titles` does nothing, without a word, if no title column is found.** Under the heading
   "Ürün Başlığı", the titles are ignored. A page of "Keten Gömlek" with one Oxford barcode is then
   matched to Oxford. No option names the title column.
7. **Without `--long-titles`, one stray with an exact title takes over a page** of longer ones that
   have no barcodes, and they're matched to its family. README.md says so.
8. **A spreadsheet's errors are taken at their word,** as README.md says. One `#REF!` in each export
   makes a match `by_barcode`, which teaches its labels. Listings whose page is `#N/A` are reported as
   merged, and can clash.
9. **Two colors that are swapped in every size pass as correct,** with Black for Mavi and Blue for
   Siyah, unless the seller gives translations. README.md says so.
10. **A second row of headings is read as data.** If both files are exports joined end to end, a
    listing called "listing" is matched to the SKU "sku", and counted in the summary.

## 2027-01-09, again, of f02948b
The code is as it was for the review above, so its bug and its ten cases still stand. Three more bugs
were found. None of them makes a wrong match.

Tried:
- 3,000 random shops that are listed faithfully, with few barcodes, judged by their known answers. No
  match was wrong, no finding claimed a risk, and each "It would be" was right. Once the `unsettled`
  rows were filled in, all 38,672 listings were matched correctly. Three shops were refused, as in bug 2.
- 12,000 valid exports with notes in other columns: line breaks, quotes and the other separators.
- Shops that pile up in two ways at once, where test/lopsided.sh piles them up in one.
- Pages with sizes of their own, blank labels, titles on only some rows, and following the report's advice.
- Repeated and odd options, UTF-16 and Windows-1254, a folder for a file, a closed output, control
  characters in errors, and each command's output as another's input.

### Bug 1: a barcode that agrees with the given sizes keeps its page from being matched
seller.csv:

    sku,family,category,color,size,barcode
    M1,Oxford,Gömlek,Mavi,S,1
    M2,Oxford,Gömlek,Mavi,M,2
    B1,Oxford,Gömlek,Bej,S,3
    B2,Oxford,Gömlek,Bej,M,

marketplace.csv, whose second page has sizes in numbers:

    listing,page,title,color,size,barcode
    A,P1,Oxford,Blue,S,1
    B,P1,Oxford,Blue,M,2
    C,P2,Oxford,Beige,36,3
    D,P2,Oxford,Beige,38,

`options` lists 36 and 38 as `unsettled`, so the seller fills in both, in given.csv:

    family,category,option,marketplace,seller
    Oxford,Gömlek,size,36,S
    Oxford,Gömlek,size,38,M

Then run `tmp/main check seller.csv marketplace.csv --translations given.csv`.

**Right answer:** D is B2, `by_translation`, and only the split is reported. README.md says that a
listing with no barcode is read by a given meaning "unless the family's own barcodes settle the label
as something else". No barcode says anything about 38. NOTES.md stops matching on a page where half of
the barcodes go against the family's sizes, but P2's one barcode agrees with what's given.

**What it did:** D is unmatched, "since the page's sizes don't follow the family's". B2 "has no
listing. It would be Beige / 38", which is just what D shows. `options` has nothing left to fill in.
With C's correct barcode deleted, and Beige given as Bej, all four listings are matched.

The slow model has the same rule, so the tests won't show this.

### Bug 2: a small, valid export is refused if a description has line breaks and commas
marketplace.csv, with semicolons, as Excel saves it in Turkey:

    listing;page;color;size;barcode;Açıklama
    A;P1;Red;36;8690000000012;"Pamuk, keten
    Yaz, kış"
    B;P1;Red;38;8690000000029;"Pamuk, keten
    Yaz, kış"

Run `tmp/main matches example/seller.csv marketplace.csv`.

**Right answer:** A is OX-KIR-S and B is OX-KIR-M, as they are if the commas are deleted. The quoting
is correct, and README.md allows semicolons and says that other columns are ignored.

**What it did:** it ended with 2, and "marketplace.csv:2: an unquoted cell contains a quote". No cell
does, so the seller has nothing to mend. Tabs fail in the same way. Seventeen such rows are refused,
and eighteen are read.

### Bug 3: two shapes of shop take minutes, where a second would do
**Right answer:** the same report in about a second. README.md says that the time grows in step with
the rows, and neither shop is among its exceptions.

The first is a family with no colors or sizes and a page for each item, on a marketplace that has put
its own barcodes on them:

    awk 'BEGIN { print "sku,family,category,color,size,barcode" > "s.csv"
      print "listing,page,title,color,size,barcode" > "m.csv"
      for (n = 1; n <= 100000; n++) {
        print "S" n ",Poster,Dekor,,," n > "s.csv"
        print "L" n ",P" n ",Poster,,,TY" n > "m.csv" } }'

**What it did:** `check s.csv m.csv` took 8 seconds for 25,000 listings, 34 for 50,000 and 222 for
100,000. With the seller's barcodes, or all on one page, 100,000 take under a second.

The second is one untitled page of families that have the same color and the same three sizes, where
each family has one barcode on two of its sizes:

    awk 'BEGIN { print "sku,family,category,color,size,barcode" > "s.csv"
      print "listing,page,color,size,barcode" > "m.csv"
      for (n = 1; n <= 16000; n++) {
        print "S" n ",F" n ",Gömlek,Mavi,S," n > "s.csv"
        print "M" n ",F" n ",Gömlek,Mavi,M,X" n "\nL" n ",F" n ",Gömlek,Mavi,L,X" n > "s.csv"
        print "A" n ",P,Mavi,S," n "\nB" n ",P,Mavi,M,X" n > "m.csv" } }'

**What it did:** it took 9 seconds for 4,000 families, 43 for 8,000 and over two minutes for 16,000.
Without the repeated barcodes on the listings, 16,000 take half a second.

### More for the owner to decide
Each of these was seen, and could be what an owner wants, but could hurt a seller. The worst are first.

11. **A second `--translations` drops the first, without a word.** colors.csv shows that Black and
    Blue are swapped, and `check` reports both. With `--translations sizes.csv` after it, `check` finds
    0 problems and ends with 0. Should both be read, or the command be refused?
12. **A correction that's added to a saved file is ignored, without a word.** With those colors swapped,
    `options --csv` prints Black as Mavi. The seller adds a row that Black is Siyah, and one for Blue.
    Rows for the category are set aside, and rows for the family disagree with the printed ones. Either
    way, `check` finds 0 problems.
13. **A color's page with no barcodes is called a duplicate of another color's.** Mavi is Blue on P1,
    by its barcodes. Lacivert is Blue on P2, titled Oxford, with none. P2's listings are matched to
    Mavi and reported as duplicates, which invites the seller to delete them.
14. **A color's spelling wins even where its page's barcodes all go against it.** A page shows Lacivert
    as Mavi. Its two listings with barcodes are `wrong_option`, but the third, with none, is matched
    to the Mavi shirt and isn't reported. A row that gives Mavi as Lacivert is ignored without a word.
15. **A stray wins where the page's other titles are empty.** P1 has three Oxford barcodes with no
    titles, and one stray titled Chino. The three shirts are `wrong_page`, and the stray is matched.
    If just P1's first row is titled Oxford, the stray is merged, and nothing warns of a wrong item.
16. **Sizes that are swapped pass if the category has just two families.** Oxford shows S and M as 36
    and 38, and Keten shows them as 38 and 36. `check` finds 0 problems.
17. **A size that was left out is learned, and lent to the category.** One Oxford in M has an empty size
    on its listing. A Keten listing with no size or barcode is then matched to M, and isn't reported.
18. **"It would be" can name a combination that's taken.** On a page that merges Oxford and Keten, the
    missing Keten "would be Blue / M", which is already an Oxford there. Listing it so makes a clash.
19. **Two variants can be offered as what a shopper takes for one color.** WHITE / S and White / S
    don't clash, since case is Turkish. Nor do two Blues, if one ends in a zero-width space. `check`
    finds 0 problems.
20. **A label can't be given as no size.** A scarf has an empty size and no barcode, and is listed as
    Standart. `options` asks for Standart to be filled in, but a row with an empty `seller` is skipped.
21. **`--csv` does change some codes,** though NOTES.md says that it doesn't. The listing `-Nx1` is
    written as `'-Nx1`, and the page `@p` as `'@p`. That keeps them from running as formulas, but
    looking them up in the export then fails.
