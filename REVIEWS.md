# Reviews

## 2027-01-07, at 89c61ba
**No bug found.**

### What I tried
- 2,000 seasons of random commands through the built program, with prices from $0.01 to the greatest
  and a cent either side of a robot's. A separate checker worked out every price from the revealed
  formulas and my rules, my cash and stock from the news, and each bubble's peak, start and end and
  whether it had a loop. All agreed.
- 500 seasons with `all` and `next N`, against the same commands typed out. All agreed, and every
  run of days stopped where it should.
- The project's scripted player, in seasons 400 to 99,999. It won every one, by day 27.
- Odd numbers and names (`.5`, `1.000,00`, `1.005`, 2^63, `you`, and `all` where a robot belongs),
  tabs, CRLF, NUL, lines of megabytes, the least and greatest seeds, input that's closed or has no
  last newline, and the game piped into itself.
- Paying for a study twice, `all` without the cash for it, and squeezing a robot until it's broke.

### For the owner to decide
The notes allow each of these, but a player could be misled or lose a game. All are in season 1.

1. **A loop that shrank a bubble is shown as its loop.** Type `price ruler 300`, `next`,
   `price ruler 0.1 x Foolscap`, `next` four times, `quit`. My typed $300 alone made the peak of
   $372.00, and the report says `Loop: Foolscap copied you, who copied Foolscap, x0.124 every 2
   days.` That loop really happened, but it only let the air out. In the random seasons, 24 of
   16,782 bubbles showed a loop of x1.000 or less.
2. **A robot that's broke reads like one that finds my price too high.** Play the win in
   test/run.sh, but do `squeeze_rulers` four times. Foolscap pays $427.00 three times. On day 16 the
   same moves get `Foolscap canceled orders rather than pay you $427.00.` The price is within its
   limit, and it has run out of cash, which is hidden. I've bought up the rulers for nothing, and
   the line suggests that a slightly lower price would work.
3. **A point between thousands is read as a decimal point.** `price pencil 500.000` lists at
   $500.00, since zeros at the end don't count, though `2,50` and `1.005` are refused. The reply
   does show the price.
4. **One stray Ctrl-D ends the season for good.** Nothing asks first or is saved, and the report
   then gives that season's formulas away.

## 2027-01-07, second review, at 8ad9939
**No bug found.** I looked where the review above didn't.

### What I tried
- 3,000 seasons (-1500 to 1499) through the built program, against a separate model that took the
  formulas, the robots' starting cash and the shoppers as dealt, and wrote every line from the first
  board to the last. That covers both kinds of study (44,000 of them), the news about robots, the
  shoppers who left, the reasons for my canceled orders, and the board's order, changes and robots'
  stock. I also compared the report's squeezes, rank and prize. The player cornered crashes at a
  robot's limit and a cent either side, and made 25,000 squeezes and won 673 prizes. All agreed.
  No order of mine was canceled because nobody had stock, so that line wasn't compared.
- About 4,000 seasons of that model, left alone or with one price or rule throughout, for bubbles
  that the notes' rules would describe badly. None joined two separate booms or showed a shrinking
  loop, and every bubble that the robots made alone had a loop. Some had two, as in point 1.
- A real terminal: resizing, stopping and continuing in mid-line, an arrow key, Ctrl-C, and Ctrl-D
  after half a command. Also non-blocking pipes with a slow reader, a full disk, a folder as input,
  and 20,000 `study all` on day 29, which took 3 seconds.
- Odd ways to write `--seed`, a byte order mark, near misses such as `0.95x` and `max 3 max 4`, and
  the ticket's six cases.

### For the owner to decide
The notes or the tickets allow each of these. All are in season 1.

1. **The loop that built a bubble is left out if a later loop joins it.** Type `next 18`,
   `price pencil 1 x Legible`, `next 5`, `quit`. Legible and Octavo took the pencil from $3.06 to
   $254,141.03 before I listed at all, and without me it peaks at $1,282,218.28. With me it peaks at
   $1,286,588.97, and the only loop shown is `Legible copied you, who copied Legible`. SPEC.md says
   that the report exposes "the loops behind each bubble", and NOTES.md settles for one. Unlike the
   first review's point 1, the loop that's shown does inflate. Should each different loop be listed?
2. **`next 5` doesn't stop for selling below cost.** Type `keep 7 staplers`,
   `price stapler 0.95 x cheapest`, `next 2`. I buy 11 staplers at $2.00, sell them at $1.00, and go
   from $20.00 to $9.00 with no stop or warning. Help and README.md say that a run stops when I "take
   a loss". The ticket meant only a loss on an item bought to fill an order, but a player who leaves
   the stall to run itself could take those words to cover this.
3. **Ctrl-C ends the season at once, with no report and no score.** `quit` and Ctrl-D print both,
   and nothing is saved, so they can only be had by playing the season again.
