# Notes

## Rules that must always hold
1. After its first day, a robot's price comes from yesterday's listings and its own fixed formula,
   and nothing else. Your rule's price comes from yesterday's listings alone too, and is always
   within its min and max.
2. No shopper pays more than their budget, however high prices climb.
3. Nothing is delivered that doesn't exist: a seller without stock buys a real item first.
4. Money is counted in whole cents. No cent appears or vanishes, and nobody spends what they lack.
5. A command that's refused costs you nothing, and one with `all` is refused whole if any good would
   be. You don't pay twice in a day for the same study.
6. The formulas stay hidden until the closing report. Each loop that it shows really happened, even
   one through a rule that you've changed or dropped since, and each `Loop:` line really rose. Each
   loop that raised a bubble's price is shown just once.
7. The million dollar pencil can be sold in every season.
8. Each order of yours that's canceled is counted in the news once, under a reason that was true.
   Every order, yours or a robot's, is judged alone, at that moment. So the news only says that you
   or a robot didn't have the cash when more cash just then would have filled that order.
9. With rules, standing orders, runs of days and `all`, every price, sale and cent comes out as if
   you had typed each purchase, price and `next` by hand. A command with `all` also prints just what
   the five commands would have, and leaves your stall as they would have.

## Other rules
**The season**
- The score is cash, and the prize is one pencil sold for $1,000,000 or more. The season goes on
  after it's won. Nothing is saved.
- The welcome gives the season's number, though a second copy with that `--seed` gives the formulas
  away.
- Robots reprice for ten days before day 0 with no trading, so histories begin at day -10. On that
  day they open in turn, each pricing from those before it, and the report counts those as starts.

**A day**
- A day goes: your standing orders are filled in the board's order, everyone posts, shoppers buy,
  and robots restock from the wholesaler as far as their cash goes. So stock that you buy from a
  robot is missing for the whole of the next day.
- Each good has 4 to 7 shoppers a day, with budgets of 2 to 16 times its wholesale cost. They depend
  on the seed alone. The first always has at least 10 times, and wants the best rated stall.
- You have four stars, robots with stock three, and robots without five. Shoppers break a tie in
  price by stars, and in stars by price.
- A seller that has sold out stays listed, and is then a seller without stock. When it needs a real
  item, the shopper's money counts toward what it can pay, and it prefers a robot's item to yours at
  the same price.
- A shopper whose order is canceled pays nothing for it, and tries the next stall within budget.

**Commands**
- The only limit on your price is what can be counted, $92,233,720,368,547,758.07. A count has to
  fit in 64 bits. Either may have commas, but only between thousands.
- Zeros at the end of a rate don't count as decimals, so 0.95000 is read as 0.95.
- Of robots that tie, your rule follows the one that opened first, as a robot does. Its result is
  rounded, half a cent up, and then compared with its bounds. With no min it's held at $0.01, and
  with no max at the greatest price.
- `price` warns that you have none of a good, with a rule too, unless you keep that good.
- The advice for a refused `all` is about the whole command, with the cash that you have now: how
  many of each good you can afford, or what the studies that you haven't paid for today would cost.
  A rule for all that names a robot is always refused, since a robot sells just one good.
- `next 5` prints each day's news and the last day's board. It says `Stopped after 2 of 5 days.`
  only if days were left of both the count and the season.

**The board and the news**
- The board gives tomorrow's price for a good with a rule, and a line for each good with a rule or a
  standing order, with just the parts that you set.
- The board says CRASH when a price is a quarter of yesterday's or less.
- A good's news begins with what you restocked, and then with how many more you couldn't afford.
- A good's canceled orders with the same reason, seller and price share a line, and the lines, yours
  and the robots' together, are in the order in which each first happened.
  - Yours get the first of these reasons that was true: nobody had stock, the item cost more than
    you asked today or yesterday, you had already taken that good's loss for the day, or you lacked
    the cash. The last three name the seller and price of the item. Several can be short of cash on
    one day, though you could have filled just one at a loss.
  - A robot's get one line if the cheapest real item was yours, unless it took that good's loss that
    day. A price above its limit gets "rather than pay you", even if it's broke too. The line never
    says how much cash it has.

**The closing report**
- A bubble is all the robots' prices above 20 times wholesale that trace back to the same start.
  Starts on consecutive days count as one, but yours are kept apart from the robots'. The report
  gives the earliest, and the one that led to the peak if that's later.
- A price that your rule worked out was copied even if it's exactly on a bound, and a loop may begin
  with you.
- A lap is a stretch of copies behind one of a bubble's prices, from a seller back to that seller,
  with nobody in between twice, nor that seller. It rose if its newest price is above its oldest,
  even by so little that it's shown as x1.000. Laps through the same sellers in the same circular
  order are one loop, wherever they begin and whatever the rates were.
- A loop's line gives its newest rising lap behind the highest price that has one. Of equal prices,
  both that and the peak take the one with the earliest start, and then the earliest day. The lines
  are in the order in which each loop first finished a rising lap, and a tie may go either way.
- A bubble with no `Loop:` line gives the copies behind its peak, after `No rising loop:` if it has
  laps and `No full loop:` if it has none.
