#!/bin/sh
# Expands a national campaign: 2,000 towns and 50 products, in two placements.
set -eu

cat > copy.txt <<'END'
small print: price
when: {price}
text: In {town} only.

ad: national
headline: {product} in {town}
or: {product}
headline: From {price}
or: Visit us
description: Come and see our {product}.
END

printf 'placement,headline,description,small print,wide\nsearch,30,90,60,2\nbanner,15,45,0,1\n' \
  > limits.csv

awk 'BEGIN {
  print "town,product,price"
  for (t = 1; t <= 2000; t++) for (p = 1; p <= 50; p++) print "Town " t ",Product " p ",$" p
}' > data.csv

"$PROGRAM" copy.txt --data data.csv --limits limits.csv --out ads > summary
echo '200,000 ads exported, 100,000 with fallbacks. 0 ads withheld.' | diff - summary

test "$(wc -l < ads/upload.csv)" -eq 200001
test "$(grep -c '"From \$.*only\."' ads/upload.csv)" -eq 100000
test "$(grep -c '^national / banner / ' ads/proof.txt)" -eq 100000

cat > layout.csv <<'END'
heading,value
Campaign,{ad} - {town}
H1,{headline 1}
H2,{headline 2}
Body,{description 1}
END

"$PROGRAM" copy.txt --data data.csv --limits limits.csv --out ads --only search --layout layout.csv \
  > summary
echo '100,000 ads exported, 0 with fallbacks. 0 ads withheld.' | diff - summary
test "$(grep -c '"From \$[0-9]*","Come and see .*\. In Town [0-9]* only\."' ads/upload.csv)" -eq 100000

# In the banner, only "Product 1" to "Product 9" have room for the brand.
"$PROGRAM" copy.txt --data data.csv --limits limits.csv --out ads --brand Ash > summary
printf '%s\n' '200,000 ads exported, 100,000 with fallbacks. 0 ads withheld.' \
  'Brand added to 118,000 ads.' | diff - summary
test "$(grep -c ' | Ash",' ads/upload.csv)" -eq 118000
test "$(grep -c '^  Headline 1: Product . | Ash$' ads/proof.txt)" -eq 18000
