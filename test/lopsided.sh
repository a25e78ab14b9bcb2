#!/bin/sh
# Runs the built program on shops that pile everything on one page, combination or color. Each takes
# a few seconds, and would take minutes if each row were compared with the whole pile.
set -e
. "$(dirname "$0")/try.sh"

count=150000
options=
prelude='
  function variant(row) { print row > "seller.csv" }
  function listing(row, title) { print row "," title > "market.csv" }
  BEGIN {
    variant("sku,family,category,color,size,barcode")
    listing("listing,page,color,size,barcode", "title")
  }'

# Every family is on one page, and has a listing whose size can't be translated.
try 'variant("S" n ",F" n ",C,Mavi,S," n); listing("S" n ",P,Blue" n ",36," n)
  variant("M" n ",F" n ",C,Mavi,M,"); listing("M" n ",P,Mavi,38,")' \
  1 'Matched 150,000 of 300,000 listings, and found 300,001 problems.'

# Every variant has the same options, and its listing has a barcode that the seller doesn't know.
try 'variant(n ",F,C,,," n); listing(n ",P,,," (n == 1 ? n : "X" n))' \
  1 'Matched 1 of 150,000 listings, and found 299,998 problems.'

# One color has a label for every two listings, and half of its variants are missing.
try 'variant("A" n ",F,C,Mavi,A" n "," n); listing(n ",P,Blue" int((n + 1) / 2) ",A" n "," n)
  variant("B" n ",F,C,Mavi,B" n ",")' \
  1 'Matched 150,000 of 150,000 listings, and found 150,000 problems.'

# One family has a page for each color, and half of its variants are missing.
try 'variant("S" n ",F,C,R" n ",S," n); listing(n ",P" n ",R" n ",S," n)
  variant("M" n ",F,C,R" n ",M,")' \
  1 'Matched 150,000 of 150,000 listings, and found 150,001 problems.'

# Every variant has the same barcode, and a family of its own.
try 'variant(n ",F" n ",C,,,1"); listing(n ",P,,,1")' \
  1 'Matched 0 of 150,000 listings, and found 150,002 problems.'

# Every family is on one page, with a color and a label of its own, and one size with no barcode.
try 'variant("S" n ",F" n ",C,R" n ",S," n); listing("S" n ",P,Red" n ",S," n)
  variant("M" n ",F" n ",C,R" n ",M,"); listing("M" n ",P,Red" n ",M,")' \
  1 'Matched 300,000 of 300,000 listings, and found 1 problem.'

# The same, but the families share one color, so any of them could be meant.
try 'variant("S" n ",F" n ",C,Mavi,S," n); listing("S" n ",P,Blue" n ",S," n)
  variant("M" n ",F" n ",C,Mavi,M,"); listing("M" n ",P,Blue" n ",M,")' \
  1 'Matched 150,000 of 300,000 listings, and found 300,001 problems.'

# Every family is on one page with its own color, and has a listing that fits none of them. Each
# title is different, and names no family.
try 'variant(n ",F" n ",C,R" n ",S," n); listing("S" n ",P,R" n ",S," n, "Shirt " n)
  listing("M" n ",P," (n % 2 ? "R" n ",M," : "Pink" n ",S,"), "Blouse " n)' \
  1 'Matched 150,000 of 300,000 listings, and found 150,001 problems.'

# Every family is on one page with the same color, and only the titles tell them apart.
try 'variant(n ",F" n ",C,Mavi,S" n ","); listing(n ",P,Mavi,S" n ",", "F" n)' \
  1 'Matched 150,000 of 150,000 listings, and found 1 problem.'

# Every family has the same name and color, and a category and a page of its own.
try 'variant("S" n ",F,C" n ",Mavi,S," n); listing("S" n ",P" n ",Mavi,S," n, "F")
  variant("M" n ",F,C" n ",Mavi,M,"); listing("M" n ",P" n ",Mavi,S,", "F")' \
  1 'Matched 300,000 of 300,000 listings, and found 300,000 problems.'
