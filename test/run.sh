#!/bin/sh
# Runs the built program on a large shop, with one mistake of a known kind in every tenth family.
set -e

# Each run takes a few seconds at most, even in a development build.
variants() { timeout 60 "$PROGRAM" "$@"; }

families=${FAMILIES:-10000}
awk -v families="$families" 'BEGIN {
  split("Kırmızı Mavi Yeşil Sarı", colors); split("Red Blue Green Yellow", labels)
  split("XS S M L XL", sizes)
  print "sku;family;category;color;size;barcode" > "seller.csv"
  print "listing,page,color,size,barcode" > "market.csv"
  for (f = 0; f < families; f++) for (c = 1; c <= 4; c++) for (s = 1; s <= 5; s++) {
    sku = f "-" c "-" s
    barcode = (c == s) ? "" : sprintf("869%08d%d%d", f, c, s)
    print sku ";Model " f ";Kategori " f % 7 ";" colors[c] ";" sizes[s] ";" barcode > "seller.csv"

    page = f; size = 30 + 2 * (s + f % 7); is_first = (c == 1 && s == 2)
    if (f % 50 == 0 && is_first) page = f + 1
    if (f % 50 == 10 && is_first) size += 2
    if (f % 50 == 20 && is_first) continue
    if (f % 50 == 30 && c == 4) page = f "b"
    rest = ",P" page "," labels[c] "," size ","
    print "L" sku rest barcode > "market.csv"
    if (f % 50 == 40 && is_first) print "again" sku rest > "market.csv"
  }
}'

code=0
variants check seller.csv market.csv --csv > findings.csv || code=$?
test "$code" = 1
tail -n +2 findings.csv | cut -d, -f1 | tr -d '"' | sort | uniq -c | awk '{ print $2, $1 }' > counts
for kind in duplicate missing split wrong_option wrong_page; do
  echo "$kind $((families / 50))"
done | diff - counts

# The findings are the same when each listing has its own family's name as its title.
awk -F, '{
  family = $1; sub(/^[A-Za-z]+/, "", family); sub(/-.*/, "", family)
  print $0 "," (NR == 1 ? "title" : "Model " family)
}' market.csv > titled.csv
code=0
variants check seller.csv titled.csv --csv > titled_findings.csv || code=$?
test "$code" = 1
cmp findings.csv titled_findings.csv

# And with --long-titles, when each title has other words around that name.
sed 's/,\(Model [0-9]*\)$/,Erkek \1 Gömlek/' titled.csv > long.csv
code=0
variants check seller.csv long.csv --csv --long-titles > long_findings.csv || code=$?
test "$code" = 1
cmp findings.csv long_findings.csv

# Each listing is named after its true SKU.
variants matches seller.csv market.csv > matches
right=$(awk '$1 == "L" $5 || $1 == "again" $5' matches | wc -l)
test "$right" -eq $((families * 20 - families / 25))

variants options seller.csv market.csv > options
test "$(wc -l < options)" -eq $((families * 9 + 1))

# Handed back, what options printed changes nothing.
variants options seller.csv market.csv --csv > saved.csv
variants options seller.csv market.csv --translations saved.csv | cmp options -
code=0
variants check seller.csv market.csv --csv --translations saved.csv > saved_findings.csv || code=$?
test "$code" = 1
cmp findings.csv saved_findings.csv

# Without its sources, it gives the meanings that were learned, and so the same findings.
cut -d, -f1-5 saved.csv > given.csv
code=0
variants check seller.csv market.csv --csv --translations given.csv > given_findings.csv || code=$?
test "$code" = 1
cmp findings.csv given_findings.csv
variants options seller.csv market.csv --translations given.csv > options
test "$(grep -c 'given$' options)" -eq $((families * 9))

# The report stays small when thousands of SKUs share one combination.
awk 'BEGIN {
  print "sku,family,category,color,size,barcode" > "seller.csv"
  print "listing,page,color,size,barcode" > "market.csv"
  for (n = 1; n <= 5000; n++) {
    print n ",F,C,,," n > "seller.csv"
    print n ",P,,," (n % 2 ? n : "") > "market.csv"
  }
}'
code=0
variants check seller.csv market.csv > report || code=$?
test "$code" = 1
test "$(wc -c < report)" -lt 1000000
