#!/bin/sh
# Tests the output and exit codes of the built program, $PROGRAM. It runs in an empty folder.
set -eu

# Runs a command, saves what it prints in the files out and err, and checks its exit code.
expect_exit() {
  expected_code=$1
  shift
  code=0
  "$@" > out 2> err || code=$?
  if [ "$code" != "$expected_code" ]; then
    echo "$*: expected exit code $expected_code, but got $code: $(cat err)"
    exit 1
  fi
}

expect_text() {
  grep -qF -- "$2" "$1" || { echo "expected '$2' in $1, but got: $(cat "$1")"; exit 1; }
}

echo 'mercury, venus, earth, mars, jupiter, saturn, uranus, neptune, moon, sun, comet, star' > planets
expect_exit 0 "$PROGRAM" planets --out week/one --title Planets --seed 1
expect_text week/one/puzzle.svg '>Planets<'

# A key that the class can't read stays that way when it's replaced.
chmod 600 week/one/key.svg
expect_exit 0 "$PROGRAM" planets --out week/one --seed 2
ls -l week/one/key.svg > listing
expect_text listing '-rw-------'

expect_exit 1 "$PROGRAM" planets --out week/two --size large
expect_text err "can't fill 120 squares"

expect_exit 2 "$PROGRAM" missing --out week/two
expect_text err 'no such file or folder'

expect_exit 0 "$PROGRAM" --help
expect_text out usage
expect_text out 'fit to use every word'
expect_text out 'Put a * before a word'
expect_text out 'leave the accents off'

# A poster of 900 squares, from a list of 100,000 made-up words.
awk 'BEGIN { for (row = 0; row < 30; row++) print "##############################" }' > poster
awk 'BEGIN {
  state = 1
  for (count = 0; count < 100000; count++) {
    word = ""
    while (length(word) < 4 + count % 7) {
      state = state * 48271 % 2147483647
      word = word substr("eeettaaooiinnsshrdlcumwfgypb", state % 28 + 1, 1)
    }
    print word
  }
}' > many
expect_exit 0 "$PROGRAM" many --out big --drawing poster --level hard --seed 1
expect_text out 'in 900 squares'

# With accents on two vowels, the same list has plain squares and keeps them in its words.
sed 's/e/é/g; s/o/ô/g' many > accented
expect_exit 0 "$PROGRAM" accented --out big --drawing poster --level hard --no-accents --seed 1
for sheet in big/puzzle.svg big/key.svg; do
  expect_text "$sheet" '>E<'
  expect_text "$sheet" 'É'
  if grep -qF -e '>É<' -e '>Ô<' "$sheet"; then echo "a square of $sheet has an accent"; exit 1; fi
done

# Sixty starred words go in a poster of three pieces.
awk 'BEGIN { for (row = 0; row < 30; row++) print "##############.########.########" }' > panels
awk 'NR <= 60 { printf "*" } { print }' many > starred
expect_exit 0 "$PROGRAM" starred --out big --drawing panels --seed 1
head -n 60 many | tr a-z A-Z | while read -r word; do expect_text big/puzzle.svg ">$word<"; done

# The largest fitted shape.
awk 'length($0) == 6 && ++count <= 50' many > fifty
expect_exit 0 "$PROGRAM" fifty --out big --size fit --shape butterfly --level hard --seed 1
expect_text out '50 words in 300 squares'

# Short words leave hundreds of false trails on an easy poster, which all have to be rerouted.
awk 'NR <= 1000 { print substr($0, 1, 3 + NR % 3) }' many > short
expect_exit 0 "$PROGRAM" short --out big --drawing poster --seed 1
expect_text out 'in 900 squares'

# Words that can be read almost anywhere are given up on.
awk 'BEGIN { for (count = 0; count < 45; count++) { word = word "a"; print word } }' > hopeless
expect_exit 1 "$PROGRAM" hopeless --out none --drawing poster --level medium --seed 1
expect_text err 'no fair layout was found'
