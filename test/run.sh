#!/bin/sh
# Plays the built program, $PROGRAM.
set -eu

expect_text() {
  grep -qF -- "$1" out || { echo "expected '$1', but got: $(cat out)"; exit 1; }
}

# The opening that the welcome suggests.
printf 'buy 6 pencils\nprice pencil 2.40\nnext\n' | "$PROGRAM" --seed 1 > out
expect_text 'Bought 6 pencils for $3.00. You have $17.00.'
expect_text 'pencil: You sold'

# The largest price, on every good for a whole season.
{
  for good in pencil eraser notebook ruler stapler; do echo "price $good 92233720368547758.07"; done
  yes next | head -n 30
} | "$PROGRAM" --seed 1 > out
expect_text 'You close with $20.00'

# The largest rate, standing order and run of days, on every good.
{
  for good in pencil eraser notebook ruler stapler; do
    echo "price $good 100 x dearest min 92233720368547758.07"
    echo "keep 9223372036854775807 $good"
  done
  echo 'next 9223372036854775807'
} | "$PROGRAM" --seed 1 > out
expect_text "pencil: You couldn't afford 9,223,372,036,854,775,767 more."
expect_text 'Evening of day 30 of 30.'
expect_text 'You close with $0.00'

# The largest of everything, with all.
printf '%s\n' 'buy 9223372036854775807 all' 'price all 92233720368547758.07' 'next 29' 'study all' \
  'price all 100 x dearest min 92233720368547758.07' 'keep 9223372036854775807 all' 'next' |
  "$PROGRAM" --seed 1 > out
expect_text 'At $5.20 for one of each good, you can afford 3 of each.'
expect_text 'That cost $2.00. You have $10.00.'
expect_text 'Your staplers will be listed at $92,233,720,368,547,758.07 tomorrow, by your rule.'
expect_text "stapler: You couldn't afford 9,223,372,036,854,775,807 more."
expect_text 'You close with $0.00'

# Two loops that run for as long as a season allows.
printf 'next 18\nprice all 1 x dearest\nnext 12\n' | "$PROGRAM" --seed 1 > out
expect_text 'Loop: Legible copied Octavo, who copied Legible, x2.246 every 2 days.'
expect_text 'Loop: Legible copied you, who copied Legible, x2.250 every 2 days.'

# A price with ten million decimals, all zeros.
{ printf 'price all 500.'; head -c 10000000 /dev/zero | tr '\0' '0'; echo; } | "$PROGRAM" --seed 1 > out
expect_text 'A price is in dollars and whole cents'

# A line of ten megabytes that isn't UTF-8.
{ head -c 10000000 /dev/zero | tr '\0' '\377'; printf '\nbuy 1 ruler\n'; } | "$PROGRAM" --seed 1 > out
expect_text "I don't know that command."
expect_text 'Bought 1 ruler'

# A win in season 1. Foolscap marks up the dearest ruler, and Legible the dearest pencil.
squeeze_rulers() {
  printf 'price ruler 345\nnext\nunlist ruler\nnext\n'
  printf 'buy 12 from Ream\nbuy 3 from Jotter\nprice ruler 427\nnext\n'
}

{
  printf 'buy 16 notebooks\nprice notebook 6\nnext\nnext\nunlist notebook\n'
  printf 'price notebook 327\nnext\nnext\nunlist notebook\n'
  squeeze_rulers
  squeeze_rulers
  printf 'price pencil 500,000\nnext\nprice pencil 9,000,000\nnext\n'
  printf 'buy 400 from Tally\nprice pencil 1,000,000\nnext\nquit\n'
} | "$PROGRAM" --seed 1 > out
expect_text 'SQUEEZE! Legible sold 1 pencil at $3.06, had none, and paid you $1,000,000.00 for it!'
expect_text 'Play on for a bigger fortune'
expect_text 'YOU SOLD THE MILLION DOLLAR PENCIL, to Legible on day 13.'
