#!/bin/sh
# Plays the built program, $PROGRAM.
set -eu

expect_text() {
  grep -qF -- "$1" out || { echo "expected '$1', but got: $(cat out)"; exit 1; }
}

# The opening that the welcome suggests.
printf 'buy 6 pencils\nprice pencil 2.40\nnext\n' | "$PROGRAM" --seed 1 > out
expect_text 'Bought 6 pencils for $3.00. You have $17.00.'
expect_text 'pencil: You sold'

# The largest price, on every good for a whole season.
{
  for good in pencil eraser notebook ruler stapler; do echo "price $good 92233720368547758.07"; done
  yes next | head -n 30
} | "$PROGRAM" --seed 1 > out
expect_text 'You close with $20.00'

# A line of ten megabytes that isn't UTF-8.
{ head -c 10000000 /dev/zero | tr '\0' '\377'; printf '\nbuy 1 ruler\n'; } | "$PROGRAM" --seed 1 > out
expect_text "I don't know that command."
expect_text 'Bought 1 ruler'
