# variants

Reconciles a seller's product families with a marketplace's listing pages. It learns from matching
barcodes how colors and sizes were translated, uses that to match listings that have no barcode, and
reports what's split, merged, missing, duplicated or likely to send a shopper the wrong item.

## Running it
Build it with `stet build`, which writes tmp/main. Then:

    tmp/main check example/seller.csv example/marketplace.csv      # the problems
    tmp/main matches example/seller.csv example/marketplace.csv    # each listing's variant
    tmp/main options example/seller.csv example/marketplace.csv    # the translations

The first prints:

    Variants on the wrong page (1): may send the wrong item
      Blue / 40 sends Oxford (Gömlek) in Mavi / L, on a page for Chino (Pantolon). It belongs on P1.
        page P3; listing L11; SKU OX-MAV-L

    Missing combinations (1)
      Keten (Gömlek) in Bej / L has no listing. It would be Beige / 40.
        page P2; SKU KT-BEJ-L

    Duplicate offers (1)
      Oxford (Gömlek) in Kırmızı / M is offered 2 times.
        page P1; listings L2, L6; SKU OX-KIR-M

    Matched 10 of 11 listings, and found 3 problems.

Add `--csv` for a spreadsheet. The exit code is 1 if `check` finds a problem, 2 if an export or the
command line is refused, and 3 if the output can't be written. A million variants and as many
listings take about 7 seconds and 2 GB.

## The exports
Both are UTF-8 CSV with headings, separated by commas, semicolons or tabs. Other columns are ignored.

| Export | Column | Other headings | May be empty |
|-|-|-|-|
| seller | sku | stok kodu | no, nor repeated |
| seller | family | style, model, model kodu | no |
| seller | category | kategori | no |
| marketplace | listing | listing id, ilan, ilan no | no, nor repeated |
| marketplace | page | page id, sayfa | no |
| marketplace | title | başlık, ürün adı | yes, or left out |
| both | color | colour, renk | yes |
| both | size | beden | yes |
| both | barcode | barkod | yes |

If the marketplace has other headings for its options, name them, as in
`--color-column Shade --size-column Fit`. A page is for the family whose name is the title of the most
of its listings, even with no barcodes. NOTES.md has the rules for pages, learning and matching.

## What `check` reports
The first six may send the wrong item.

| Kind | Meaning |
|-|-|
| wrong_page | The barcode, or else the title, is of another product than the page's. |
| wrong_option | The barcode is one variant's, but the color or size means something else. |
| clash | Different variants are offered as one combination, so none of them is matched. |
| wrong_barcode | The options mean a variant, but the barcode isn't that variant's. |
| not_made | The options mean a combination that the seller doesn't have. |
| doubtful_option | The listing is matched by its barcode, but other barcodes put a label in doubt. |
| split, merged | A family has several pages, or a page has several families. |
| missing | A variant has no listing. |
| duplicate | A variant is matched to several listings. |
| shared_barcode | The seller has one barcode on several variants. |
| unusual_option | A label means something else on another page, in the category or by its spelling. |
| unmatched | A listing's options can't be translated, or fit several variants. |
| unknown_page | No barcode or title ties the page to a family. |

## What's proved and what's tested
Proved of the matching, for any two exports once they've been read:
- Two different variants are never matched to the same color and size on a page.
- A listing is matched only if its size is spelled like the variant's, or a barcode in that
  variant's own category shows the same label on the same size.
- A listing that has a barcode is never matched to a variant that has a different one.
- A family that doesn't lead a page is never accepted as merged there if it leads another page, has
  more variants by barcode on another, or shares no leader's category.
- No listing there is matched to such a family. If a listing's title names one, and no barcode
  identifies the listing, it isn't matched at all.

Those proofs take as given which names and barcodes count as the same, which family a title names
and which variant a barcode identifies. They don't say that anything is matched, merged or reported
at all. The rest is only tested:
- Dotted and dotless letters stay apart, which is tried for every Unicode character.
- On generated shops, a faithful marketplace is matched correctly, every variant and listing is
  matched or reported, and the order of the rows changes no match.
- On those shops, each page's families and the listings that are reported as on the wrong page are
  the same as a slow model's.
- Reading the exports, finding splits and merges, and the reports have examples, and a script runs
  the program on 200,000 variants, with titles and without.
