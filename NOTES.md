# Notes

## Open questions about the spec
- Is a robot's order judged alone when the news says that it didn't have the cash to pay me? I took
  it that it is, as mine are: more cash at that moment would have made it buy from me. If it had
  already been short for a rival's cheaper item that day, more cash from the morning would have gone
  on that one, and used up its loss for the day.

## Rules that must always hold
1. After its first day, a robot's price comes from yesterday's listings and its own fixed formula,
   and nothing else.
2. No shopper pays more than their budget, however high prices climb.
3. Nothing is delivered that doesn't exist: a seller without stock buys a real item first.
4. Money is counted in whole cents. No cent appears or vanishes, and nobody spends what they lack.
5. A command that's refused costs me nothing, and I don't pay twice in a day for the same study.
6. The formulas stay hidden until the closing report, and the loops that it shows really happened.
   Each loop that raised a bubble's price is shown just once, and each `Loop:` line really rose.
7. The million dollar pencil can be sold in every season.
8. Each order of mine that's canceled is counted in the news once, under a reason that was true at
   that moment.
9. I'm told that I didn't have the cash only when more cash would have filled the order, and
   that a robot didn't only when more cash would have made it buy from me.
10. My rule's price comes from yesterday's listings alone, and is always within its min and max.
11. Every price, sale and cent comes out as if I had typed each purchase, price and `next` by hand.
12. A loop that the report shows through me really happened, even if I've changed or dropped the
    rule since.
13. A command with `all` is refused whole if any good would be. Otherwise it prints just what the
    five commands would have, and leaves my stall and my cash as they would have.

## Other rules
- A season is 30 days, the score is cash, and the prize is one pencil sold for $1,000,000 or more.
- The welcome gives the season's number, though a second copy with that `--seed` gives the formulas
  away. A player who looks them up spoils only their own game.
- Robots reprice for ten days before day 0 with no trading, so histories begin at day -10. On that
  day they open in turn, each pricing from those before it, and the report counts those as starts.
- A day goes: your standing orders are filled, everyone posts, shoppers buy, robots restock from the
  wholesaler as far as their cash goes. So stock that you buy from a robot is missing for the whole
  of the next day.
- Each good has 4 to 7 shoppers a day, with budgets of 2 to 16 times its wholesale cost. They depend
  on the seed alone. The first always has at least 10 times, and wants the best rated stall.
- You have four stars, robots with stock three, and robots without five. Shoppers break a tie in
  price by stars, and in stars by price. A seller that needs a real item prefers a robot's to yours
  at the same price.
- A seller without stock takes one loss a day on each good, up to its price of yesterday and its
  cash. Otherwise the order is canceled, and the shopper pays it nothing. That binds you too.
- A seller that has sold out stays listed, and is then a seller without stock. The shopper's money
  counts toward what it can pay.
- A shopper whose order is canceled tries the next stall within budget.
- Each of your canceled orders gets the first of these reasons that was true: nobody had stock, the
  item cost more than you asked today or yesterday, you had already taken that good's loss for the
  day, or you lacked the cash. The last three name the seller and price of the item.
- A good's orders with the same reason, seller and price share a line, and the lines are in the
  order in which each first happened. Each order is judged alone, so several can be short of cash on
  one day, though the rule on losses would have let you fill just one.
- A robot that cancels orders when the cheapest real item is yours gets one line, unless it took
  that good's loss that day. The line says that it didn't have the cash if only that stopped it, and
  never how much it has. A price above its limit gets "rather than pay you", even if it's broke too.
- The only limit on your price is what can be counted, $92,233,720,368,547,758.07.
- A price or a count may have commas, but only between thousands. A count has to fit in 64 bits.
  Zeros at the end of a rate don't count as decimals, so 0.95000 is read as 0.95. Those of a price,
  a min or a max do.
- Your rule follows the robots alone. Of robots that tie, it follows the one that opened first, as a
  robot does. Its result is rounded to the nearest cent, half a cent up, and then compared with its
  bounds. With no min it's held at $0.01, and with no max at the greatest price.
- Standing orders are filled in the board's order, each as far as your cash goes, before any shopper
  comes for any good. `unlist` leaves a standing order as it is.
- A good's news begins with what you restocked, and then with how many more you couldn't afford.
- `price` warns that you have none of a good, with a rule too, unless you keep that good.
- The advice for a refused `all` is about the whole command, with the cash that you have now: how
  many of each good you can afford, or what the studies that you haven't paid for today would cost.
- `price all` with a rule that names a robot is always refused, since a robot sells just one good.
- `next 5` prints each day's news and the last day's board. It says `Stopped after 2 of 5 days.`
  only if days were left of both the count and the season. A robot's loss or canceled order doesn't
  stop it, and nor does falling short on a standing order.
- The board gives tomorrow's price for a good with a rule, and a line for each good with a rule or a
  standing order, with just the parts that you set.
- The board says CRASH when a price is a quarter of yesterday's or less.
- A bubble is all the robots' prices above 20 times wholesale that trace back to the same start.
  Starts on consecutive days count as one, but yours are kept apart from the robots'. The report
  gives the earliest, and the one that led to the peak if that's later.
- A lap is a stretch of copies behind one of a bubble's prices, from a seller back to that seller,
  with nobody in between twice, nor that seller. It rose if its newest price is above its oldest,
  even by so little that it's shown as x1.000. Laps through the same sellers in the same circular
  order are one loop, wherever they begin and whatever the rates were.
- A loop's line gives its newest rising lap behind the highest price that has one. Equal prices go
  as they do for the peak: the one with the earliest start, and then the earliest day. The lines are
  in the order in which each loop first finished a rising lap, and a tie may go either way.
- A bubble with no `Loop:` line gives the copies behind its peak, after `No rising loop:` if it has
  laps and `No full loop:` if it has none.
- A price that your rule worked out was copied, even one exactly on a bound, so trails and loops run
  through you, and a loop may begin with you. One that you typed, or that was held, is a start.
- The season goes on after the prize is won. Nothing is saved.
