# Notes

## Open questions about the spec
- The spec doesn't say how a game ends or is won. Here a season lasts 30 days, the score is cash,
  and the prize is to sell one pencil for $1,000,000 or more.
- It doesn't say what a seller without stock does when every real item costs more than it charged.
  Here it takes the loss, if it has the cash and the item costs no more than it asked yesterday.
  Otherwise the order is canceled, and the shopper pays it nothing. The player is bound by this too.

## Rules that must always hold
1. A robot's price comes from yesterday's listings and its own fixed formula, and nothing else.
2. No shopper pays more than their budget, however high prices climb.
3. Nothing is delivered that doesn't exist: a seller without stock buys a real item first.
4. Money is counted in whole cents. No cent appears or vanishes, and nobody spends what they lack.
5. A command that's refused costs me nothing, and I don't pay twice in a day for the same study.
6. The formulas stay hidden until the closing report, and the loops that it shows really happened.
7. The million dollar pencil can be sold in every season.
