# Notes

## Open questions about the spec
None.

## Rules that must always hold
1. After its first day, a robot's price comes from yesterday's listings and its own fixed formula,
   and nothing else.
2. No shopper pays more than their budget, however high prices climb.
3. Nothing is delivered that doesn't exist: a seller without stock buys a real item first.
4. Money is counted in whole cents. No cent appears or vanishes, and nobody spends what they lack.
5. A command that's refused costs me nothing, and I don't pay twice in a day for the same study.
6. The formulas stay hidden until the closing report, and the loops that it shows really happened.
   It shows one for every bubble that had one.
7. The million dollar pencil can be sold in every season.
8. Each order of mine that's canceled is counted in the news once, under a reason that was true at
   that moment.
9. I'm told that I didn't have the cash only when more cash would have filled the order.

## Other rules
- A season is 30 days, the score is cash, and the prize is one pencil sold for $1,000,000 or more.
- The welcome gives the season's number, though a second copy with that `--seed` gives the formulas
  away. A player who looks them up spoils only their own game.
- Robots reprice for ten days before day 0 with no trading, so histories begin at day -10. On that
  day they open in turn, each pricing from those before it, and the report counts those as starts.
- A day goes: everyone posts, shoppers buy, robots restock from the wholesaler as far as their cash
  goes. So stock that you buy from a robot is missing for the whole of the next day.
- Each good has 4 to 7 shoppers a day, with budgets of 2 to 16 times its wholesale cost. They depend
  on the seed alone. The first always has at least 10 times, and wants the best rated stall.
- You have four stars, robots with stock three, and robots without five. Shoppers break a tie in
  price by stars, and in stars by price. A seller that needs a real item prefers a robot's to yours
  at the same price.
- A seller without stock takes one loss a day on each good, up to its price of yesterday and its
  cash. Otherwise the order is canceled, and the shopper pays it nothing. That binds you too.
- A seller that has sold out stays listed, and is then a seller without stock. The shopper's money
  counts toward what it can pay.
- A shopper whose order is canceled tries the next stall within budget.
- Each of your canceled orders gets the first of these reasons that was true: nobody had stock, the
  item cost more than you asked today or yesterday, you had already taken that good's loss for the
  day, or you lacked the cash. The last three name the seller and price of the item.
- A good's orders with the same reason, seller and price share a line, and the lines are in the order
  in which each first happened. Each order is judged alone, so several can be short of cash on one
  day, though the rule on losses would have let you fill just one.
- The only limit on your price is what can be counted, $92,233,720,368,547,758.07.
- A price or a count may have commas, but only between thousands.
- The board says CRASH when a price is a quarter of yesterday's or less.
- A bubble is all the robots' prices above 20 times wholesale that trace back to the same start.
  Starts on consecutive days count as one, but yours are kept apart from the robots'. The report gives
  the earliest, and the one that led to the peak if that's later. It shows the loop behind the
  highest price that has one.
- The season goes on after the prize is won. Nothing is saved.
