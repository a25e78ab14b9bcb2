# Reviews

## 2027-01-09, of f78da25
One bug was found, and none in `--long-titles` itself.

Tried:
- The 29 given cases, and 10,000 random small shops through all three commands. On those,
  `--long-titles` gave the same answers as titles cut down by a separately written finder, shuffling
  the rows changed no result, and nothing crashed.
- Odd titles: overlapping names, capitals, accents typed apart, invisible characters and line breaks.
- Odd files: each separator with others in the cells, stray quotes, bare CRs, only headings, cut
  short, joined end to end, linked, piped, and a full disk for the output.
- Handing back what `options --csv` printed, for those shops and for 11,110 labels that look like
  formulas.
- A million listings with 50,000 families: 11 seconds, and 17 with `--long-titles`.

### Bug: a color that `options` printed for one page is handed back for every page
seller.csv:

    sku,family,category,color,size,barcode
    M1,Oxford,Gömlek,Mavi,S,1
    M2,Oxford,Gömlek,Mavi,M,2
    L1,Oxford,Gömlek,Lacivert,S,3
    L2,Oxford,Gömlek,Lacivert,M,
    T1,Oxford,Gömlek,Turkuaz,S,5

marketplace.csv, which has a page for each color and calls all three Blue:

    listing,page,title,color,size,barcode
    A,P1,Oxford,Blue,S,1
    B,P1,Oxford,Blue,M,2
    C,P2,Oxford,Blue,S,3
    D,P2,Oxford,Blue,M,
    E,P3,Oxford,Blue,S,5

Hand the program's own output back, as README.md suggests, with nothing filled in:

    tmp/main options seller.csv marketplace.csv --csv > saved.csv
    tmp/main matches seller.csv marketplace.csv --translations saved.csv

**Right answer:** the same as with no file. C is L1 and E is T1 by their barcodes, and D is unmatched.
The seller has added nothing, and the file's rows for Blue say `Mavi,page P1` and `unsettled`.

**What it did:** D, on the Lacivert page, is matched to the Mavi shirt M2, `by_translation`. C and E
lose their matches as `wrong_option`. `check` says that "Blue means Mavi" on P2 and P3, and calls D a
duplicate of B, which invites the seller to delete the one listing for Lacivert / M.

The same happens to C and D without T1 and E, where the rows for Blue are `Mavi,family` and
`unsettled`. In all, an unedited file took a match away from 51 listings in the random shops.

### For the owner to decide
Each of these was seen, and follows the rules as they're written, but could hurt a seller. The worst
are first.

1. **Handing back `options --csv` silences the warning about swapped sizes.** Oxford's S is listed as
   M, and its M as S. `check` reports two `unusual_option`s. With the unedited file, it finds 0
   problems and ends with 0, though a shopper who picks M is still sent S. Should a row that the
   program wrote count as the seller's word?
2. **A title with two names can be matched to a third family.** With `--long-titles`, "Slim Oxford
   Gömlek", with no barcode on Keten's page, is matched to a Keten shirt, and `check` finds 0
   problems. This is NOTES.md's first open question.
3. **One stray barcode still takes over a page if two categories share the name.** Oxford is both a
   Gömlek and a Pantolon. Each title on P2 is "Oxford Pantolon", and one has a shirt's barcode. Even
   with `--long-titles`, the page's other listing is matched to a shirt. `check` reports a split and
   the missing trousers, but nothing that may send the wrong item.
4. **English capitals can name the wrong family.** If Oxford and Oxford Slim are both families,
   "ERKEK OXFORD SLIM GÖMLEK" is matched to Oxford, since SLIM is slım in Turkish.
5. **A name is found in part of a written number.** With `--long-titles`, "Gömlek 1.100" is matched
   to the family 100, and "Gömlek 2.5 cm yaka" to the family 5. That meets the ticket's "no letter or
   digit just before or after", but hardly its "never found inside a longer word or number". An
   invisible joiner (U+200C, U+200D or U+2060) ends a word too, so "Ketenli" with one after Keten
   names Keten.
6. **`--long-titles` does nothing, without a word, if no title column is found.** Under the heading
   "Ürün Başlığı", the titles are ignored. A page of "Keten Gömlek" with one Oxford barcode is then
   matched to Oxford. No option names the title column.
7. **Without `--long-titles`, one stray with an exact title takes over a page** of longer ones that
   have no barcodes, and they're matched to its family. README.md says so.
8. **A spreadsheet's errors are taken at their word,** as README.md says. One `#REF!` in each export
   makes a match `by_barcode`, which teaches its labels. Listings whose page is `#N/A` are reported as
   merged, and can clash.
9. **Two colors that are swapped in every size pass as correct,** with Black for Mavi and Blue for
   Siyah, unless the seller gives translations. README.md says so.
10. **A second row of headings is read as data.** If both files are exports joined end to end, a
    listing called "listing" is matched to the SKU "sku", and counted in the summary.
