#!/bin/sh
# Runs the built program on large shops that only their long titles can place. Each takes a few
# seconds, and would take minutes if each title were searched for each family's name.
set -e
. "$(dirname "$0")/try.sh"

count=100000
options=--long-titles
prelude='
  function variant(family, size) { print ++skus "," family ",C,Mavi," size "," > "seller.csv" }
  function listing(page, title, size) { print ++ids "," page "," title ",Mavi," size "," > "market.csv" }
  function repeat(text, count) { return count ? text repeat(text, count - 1) : "" }
  BEGIN {
    print "sku,family,category,color,size,barcode" > "seller.csv"
    print "listing,page,title,color,size,barcode" > "market.csv"
  }'

# Every name has the same first word, and many are the start of another, as Model 1 is of Model 12.
try 'variant("Model " n, "S"); listing(n, "Erkek Model " n " Uzun Kollu Gömlek (S)", "S")
  variant("Model " n, "M"); listing(n, "Gömlek/MODEL  " n "-M", "M")' \
  0 'Matched 200,000 of 200,000 listings, and found 0 problems.'

# Every family is on one page with the same options, and its name has another family's in it.
try 'variant("Slim " n, "S" n); listing("P", "Erkek Slim " n " Gömlek", "S" n)
  if (n == 1) { variant("Slim", "S"); listing("P", "Erkek Slim Gömlek", "S") }' \
  1 'Matched 100,001 of 100,001 listings, and found 1 problem.'

# The names have dozens of lengths.
try 'name = repeat("ab ", n % 20) n; variant(name, "S"); listing(n, "Yeni ab " name " Gömlek", "S")' \
  0 'Matched 100,000 of 100,000 listings, and found 0 problems.'

# One name has 10,000 words, and one title has twice as many.
try 'variant("F" n, "S"); listing(n, "Erkek F" n " Gömlek", "S")
  if (n == 1) {
    words = repeat(repeat(repeat("a ", 25), 20), 20)
    variant(words "z", "S"); listing("P", words words "z Gömlek", "S")
  }' 0 'Matched 100,001 of 100,001 listings, and found 0 problems.'

# Every family is on one page with the same color, and a title with two names leaves two of them.
# One can't read the size, so it could still be meant.
try 'variant("F" n, "S" n); listing("P", "F" n, "S" n)
  variant("F" n, "M" n); listing("P", "F" (n % 100000 + 1) " Yaka F" n " Gömlek", "M" n)' \
  1 'Matched 100,000 of 200,000 listings, and found 200,001 problems.'

# The same, but the title's other name is that of a family with no page.
try 'variant("F" n, "S" n); listing("P", "F" n, "S" n); variant("G" n, "S")
  variant("F" n, "M" n); listing("P", "G" n " Yaka F" n " Gömlek", "M" n)' \
  1 'Matched 200,000 of 200,000 listings, and found 100,001 problems.'

# One title has every family's name, and any of them could be meant.
try 'variant("F" n, "S" n); listing("P", "F" n, "S" n)
  if (n == 100000) {
    variant("F1", "M"); printf "all,P," > "market.csv"
    for (m = 1; m <= n; m++) printf "F%d ", m > "market.csv"
    print ",Mavi,M," > "market.csv"
  }' 1 'Matched 100,000 of 100,001 listings, and found 3 problems.'
