#!/bin/sh
# Runs the built program on large shops with large files of translations. Each takes a few seconds,
# and would take minutes if each row were tried on each family, or on each listing.
set -e
. "$(dirname "$0")/try.sh"

count=100000
options='--translations given.csv'
prelude='
  function variant(row) { print row > "seller.csv" }
  function listing(row) { print row > "market.csv" }
  function given(row) { print row > "given.csv" }
  BEGIN {
    variant("sku,family,category,color,size,barcode")
    listing("listing,page,color,size,barcode")
    given("family,category,option,marketplace,seller")
  }'

# Every family has a page and a missing variant, and makes the color that every label is given as.
try 'variant("S" n ",F" n ",C,Mavi,S," n); listing("S" n ",P" n ",Mavi,S," n)
  variant("M" n ",F" n ",C,Mavi,M,"); listing("M" n ",P" n ",Blue" n ",M,")
  variant("L" n ",F" n ",C,Mavi,L,"); given(",C,color,Blue" n ",Mavi")' \
  1 'Matched 200,000 of 200,000 listings, and found 100,000 problems.'

# The same on one page, where any of the families could be meant.
try 'variant("S" n ",F" n ",C,Mavi,S," n); listing("S" n ",P,Blue" n ",S," n)
  variant("M" n ",F" n ",C,Mavi,M,"); listing("M" n ",P,Blue" n ",M,")
  given(",C,color,Blue" n ",Mavi")' \
  1 'Matched 100,000 of 200,000 listings, and found 200,001 problems.'

# The same, but each label is given for just one family.
try 'variant("S" n ",F" n ",C,Mavi,S," n); listing("S" n ",P,Blue" n ",S," n)
  variant("M" n ",F" n ",C,Mavi,M,"); listing("M" n ",P,Navy" n ",M,")
  given("F" n ",C,color,Navy" n ",Mavi")' \
  1 'Matched 100,000 of 200,000 listings, and found 200,001 problems.'

# Every family is on one page with a color of its own, whose label is given for the category.
try 'variant("S" n ",F" n ",C,R" n ",S," n); listing("S" n ",P,R" n ",S," n)
  variant("M" n ",F" n ",C,R" n ",M,"); listing("M" n ",P,Red" n ",M,")
  given(",C,color,Red" n ",R" n)' \
  1 'Matched 200,000 of 200,000 listings, and found 1 problem.'

# Every family has a page, a color and a size of its own, and two labels are given as all of them.
try 'variant(n ",F" n ",C,R" n ",S" n "," n); listing("A" n ",P" n ",Red,Std," n)
  listing("B" n ",P" n ",Red,Std,"); given(",C,color,Red,R" n); given(",C,size,Std,S" n)' \
  1 'Matched 200,000 of 200,000 listings, and found 100,000 problems.'

# One family has a page for each color. Their label is given as each of them, and their size's label
# as sizes that it doesn't make.
try 'variant(n ",F,C,R" n ",S" n "," n); listing(n ",P" n ",Red,Std," n)
  given(",C,color,Red,R" n); given(",C,size,Std,X" n)' \
  1 'Matched 100,000 of 100,000 listings, and found 200,001 problems.'

# Every family has the same name, a category of its own, and a row that fits none of its variants.
try 'variant(n ",F,C" n ",Mavi,S," n); listing(n ",P" n ",Blue,S," n)
  given("F,C" n ",color,Blue,Mavi"); given("F,C" n ",color,Black,Siyah")' \
  1 'Matched 100,000 of 100,000 listings, and found 100,000 problems.'

# One family has two pages. The second has sizes of its own, which are all given.
try 'variant("A" n ",F,C,Mavi,S" n ",A" n); listing("A" n ",P1,Mavi,S" n ",A" n)
  variant("B" n ",F,C,Bej,S" n ",B" n); listing("B" n ",P2,Bej,N" n ",B" n)
  variant("C" n ",F,C,Haki,S" n ","); listing("C" n ",P2,Haki,N" n ",")
  given(",C,size,N" n ",S" n)' \
  1 'Matched 300,000 of 300,000 listings, and found 1 problem.'
