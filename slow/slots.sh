#!/bin/sh
# Expands the campaign that README.md times: 200,000 French ads with 50 wordings and 30 phrases, ten
# of which have a slot. Run it in an empty folder, with the built program's path in PROGRAM.
set -eu

printf 'placement,headline,description,small print,wide\nsearch,40,90,60,2\n' > limits.csv

# Every 50th product quotes its own row's price, and the next one quotes another.
awk 'BEGIN {
  print "town,product,price"
  for (i = 0; i < 200000; i++) {
    product = i % 50 < 2 ? "Dès " (i - i % 50) % 900 " € offre 3" : "Canapé " i % 50
    print "Évry " int(i / 50) "," product "," i % 900 " €"
  }
}' > data.csv

awk 'BEGIN {
  for (i = 0; i < 30; i++) {
    print "small print: s" i "\ntext: Conditions " i
    print "when: dès " (i < 10 ? "{price}" : "99 €") " offre " i
  }
  print "ad: a\nheadline: {product} à {town}"
  for (i = 0; i < 49; i++) print "or: {product} dès {price}"
}' > copy.txt

"$PROGRAM" copy.txt --data data.csv --limits limits.csv --out ads > summary 2> warnings
echo '200,000 ads exported, 0 with fallbacks. 0 ads withheld.' | diff - summary
test "$(grep -c '"Conditions 3"' ads/upload.csv)" -eq 4000
test "$(wc -l < warnings)" -eq 29
