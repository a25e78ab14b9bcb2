#!/bin/sh
# Runs the built program on shops that pile everything on one page, combination or color. Each takes
# about a second, and would take minutes if each row were compared with the whole pile.
set -e

# Takes awk statements that add the rows for each n, and the summary that check has to end with.
try() {
  awk 'function variant(row) { print row > "seller.csv" }
    function listing(row) { print row > "market.csv" }
    BEGIN {
      variant("sku,family,category,color,size,barcode"); listing("listing,page,color,size,barcode")
      for (n = 1; n <= 150000; n++) { '"$1"' }
    }'
  code=0
  timeout 30 "$PROGRAM" check seller.csv market.csv > report || code=$?
  if [ "$code" != 1 ] || [ "$(tail -n 1 report)" != "$2" ]; then
    echo "expected \"$2\", but check ended with $code: $(tail -n 1 report)"
    exit 1
  fi
}

# Every family is on one page, and has a listing whose size can't be translated.
try 'variant("S" n ",F" n ",C,Mavi,S," n); listing("S" n ",P,Blue" n ",36," n)
  variant("M" n ",F" n ",C,Mavi,M,"); listing("M" n ",P,Mavi,38,")' \
  'Matched 150,000 of 300,000 listings, and found 300,001 problems.'
