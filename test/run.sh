#!/bin/sh
# Tests the output and exit codes of the built program, $PROGRAM. It runs in an empty folder.
set -eu

# Runs a command, saves what it prints in the files out and err, and checks its exit code.
expect_exit() {
  expected_code=$1
  shift
  code=0
  "$@" > out 2> err || code=$?
  if [ "$code" != "$expected_code" ]; then
    echo "$*: expected exit code $expected_code, but got $code: $(cat err)"
    exit 1
  fi
}

expect_text() {
  grep -qF -- "$2" "$1" || { echo "expected '$2' in $1, but got: $(cat "$1")"; exit 1; }
}

printf 'ad: spring\nheadline: {town}の{product}\nor: {product}\n' > copy.txt
printf 'town,product\n東京,ソファ\n名古屋,ソファ\n' > data.csv
printf 'placement,headline,description,small print,wide\nsearch,12,0,0,2\n' > limits.csv
printf '%s\r\n' \
  '"Ad","Placement","Town","Product","Headline 1","Small print"' \
  '"spring","search","東京","ソファ","東京のソファ",""' \
  '"spring","search","名古屋","ソファ","ソファ",""' > expected

expect_exit 0 "$PROGRAM" copy.txt --data data.csv --limits limits.csv --out new/ads
cmp expected new/ads/upload.csv
expect_text new/ads/proof.txt 'not "名古屋のソファ": its length is 14, and the limit is 12'

printf 'small print: terms\ntext: Terms apply.\nwhen: 半額\n' | cat copy.txt - > unused.txt
expect_exit 0 "$PROGRAM" unused.txt --data data.csv --limits limits.csv --out warned
echo 'adcopy: unused.txt:6: warning: nothing matches when: 半額' | diff - err
cmp new/ads/upload.csv warned/upload.csv
cmp new/ads/proof.txt warned/proof.txt

# A warning that can't be printed changes nothing either.
"$PROGRAM" unused.txt --data data.csv --limits limits.csv --out warned > summary 2>&-
cmp out summary

expect_exit 2 "$PROGRAM" missing --data data.csv --limits limits.csv --out ads
expect_text err 'no such file or folder'

expect_exit 2 "$PROGRAM" copy.txt --data data.csv --limits limits.csv --out ads \
  --brand "$(printf 'Caf\351')"
expect_text err "--brand: the name isn't UTF-8 text"

expect_exit 3 "$PROGRAM" copy.txt --data data.csv --limits limits.csv --out expected
expect_text err 'adcopy: expected'

ln -s ads/upload.csv ads/proof.txt new/
printf 'ad: changed\nheadline: {product}\n' > changed.txt
expect_exit 3 "$PROGRAM" changed.txt --data data.csv --limits limits.csv --out new
expect_text err 'adcopy: new/upload.csv is a link'
cmp expected new/ads/upload.csv
cmp warned/proof.txt new/ads/proof.txt

expect_exit 0 "$PROGRAM" --help
expect_text out usage
