# Reviews

## 2027-01-07, at 89c61ba
**No bug found.**

### What I tried
- 2,000 seasons of random commands through the built program, with prices from $0.01 to the greatest
  and a cent either side of a robot's. A separate checker worked out every price from the revealed
  formulas and my rules, my cash and stock from the news, and each bubble's peak, start and end and
  whether it had a loop. All agreed.
- 500 seasons with `all` and `next N`, against the same commands typed out. All agreed, and every
  run of days stopped where it should.
- The project's scripted player, in seasons 400 to 99,999. It won every one, by day 27.
- Odd numbers and names (`.5`, `1.000,00`, `1.005`, 2^63, `you`, and `all` where a robot belongs),
  tabs, CRLF, NUL, lines of megabytes, the least and greatest seeds, input that's closed or has no
  last newline, and the game piped into itself.
- Paying for a study twice, `all` without the cash for it, and squeezing a robot until it's broke.

### For the owner to decide
The notes allow each of these, but a player could be misled or lose a game. All are in season 1.

1. **A loop that shrank a bubble is shown as its loop.** Type `price ruler 300`, `next`,
   `price ruler 0.1 x Foolscap`, `next` four times, `quit`. My typed $300 alone made the peak of
   $372.00, and the report says `Loop: Foolscap copied you, who copied Foolscap, x0.124 every 2
   days.` That loop really happened, but it only let the air out. In the random seasons, 24 of
   16,782 bubbles showed a loop of x1.000 or less.
2. **A robot that's broke reads like one that finds my price too high.** Play the win in
   test/run.sh, but do `squeeze_rulers` four times. Foolscap pays $427.00 three times. On day 16 the
   same moves get `Foolscap canceled orders rather than pay you $427.00.` The price is within its
   limit, and it has run out of cash, which is hidden. I've bought up the rulers for nothing, and
   the line suggests that a slightly lower price would work.
3. **A point between thousands is read as a decimal point.** `price pencil 500.000` lists at
   $500.00, since zeros at the end don't count, though `2,50` and `1.005` are refused. The reply
   does show the price.
4. **One stray Ctrl-D ends the season for good.** Nothing asks first or is saved, and the report
   then gives that season's formulas away.
