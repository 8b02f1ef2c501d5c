# The Million Dollar Pencil

You run an online stationery stall for 30 days, starting with $20. Your rivals are 15 pricing
robots, each with a hidden formula, and their prices chase one another into spirals and crashes. No
shopper will ever pay $1,000,000 for a pencil. Sell one for that anyway.

    stet build
    tmp/main             # a new season
    tmp/main --seed 1    # the same season each time

## How to play
Each evening you see the day's listings, and type commands, one to a line.

| Command | What it does |
|-|-|
| `buy 10 pencils` | Buys from the wholesaler |
| `buy 2 from Tally` | Buys a robot's stock, at its price on the board. Names change with the season |
| `price pencil 2.40` | Lists at this price from tomorrow, until you change it |
| `price pencil 0.95 x cheapest` | Lists each day by a rule, until another `price` or an `unlist` |
| `unlist pencil` | Takes your listing down |
| `keep 7 pencils` | Tops your stock up to 7 from the wholesaler as each day begins, as far as your cash goes, listed or not. `keep 0 pencils` ends it |
| `study pencil` | Shows every price that the good has had, for $2 |
| `study Tally` | Sets a robot's last ten prices against its rivals' of the day before, for $3 |
| `next` | Opens for a day |
| `next 5` | Opens for five days. Stops after one on which you pay more for an item to fill an order than the shopper paid you, have an order canceled or first win the prize |
| `look`, `help` | Show the board, and the rules |
| `quit` | Closes early, as the end of the input does |

A price, a min or a max has two decimals at most, and zeros count. So `500.000` is refused, and half
a million is `500,000`.

`all` may stand for a good in `buy`, `price`, `unlist`, `keep` and `study`, so `keep 7 all` and
`price all 0.95 x cheapest` set up the whole stall. It carries the command out for each of the five
goods in the board's order, so `buy 2 all` buys ten items. If any good would be refused, nothing is
done. A later command for one good changes that good alone.

Each shopper wants one item within budget, either the cheapest or the best rated. Anyone may list
without stock, and then has to buy the cheapest real item on the board to deliver. Once a day for
each good, such a seller will do that at a loss, paying up to what it asked *yesterday*. So think
about where you want to be on the day that it crashes. An order that can't be filled is canceled,
and the news counts yours and says why. It also says when a robot wouldn't pay your price, and when
it would have but didn't have the cash.

A rule lists you at its rate times a robot's price of the day before, to the nearest cent. It
follows `cheapest`, `dearest` or a robot of that good, as in `price ruler 2 x Foolscap`, and never
your own listing. The rate is from 0.01 to 100, with four decimals at most. Add `min 1.00`,
`max 3.00` or both, and a price outside them is held at the bound. Everyone treats it like a price
that you typed, so a rule that follows a crash can make you take a loss. Rules and standing orders
cost nothing to set, and the board lists them.

Selling your own stock below wholesale doesn't stop a run of days. A rule's min guards against that.

The closing report reveals every formula, traces each bubble to its start, and shows each loop that
raised its prices. A price that your rule worked out counts as copied, so you can build a loop of
your own. One that you typed, or that was held at a bound, is a start.

## What's proved
Two things are only tested throughout: that a line is taken as the command that you meant, and the
words and figures that are printed. Below, your *rule* is a price such as `0.95 x cheapest`, and a
*standing order* is a `keep`.

**Prices**
- A robot's price on every day after its first is its formula applied to the listings of the day
  before, to the nearest cent. If that's too high or low for the robot, it resets to a fixed price.
- Your rule's price is its rate times a robot's price of the day before, to the nearest cent, and is
  held at your min or max if it would pass one. Which of two tied robots it follows is only tested.
- A rule is only set if it has a robot of that good to follow, and then it lists you every day.
- No day's play or evening's command changes a formula, a past price or the rule behind one. Each
  day lists every robot once, and you at the price that you typed or that your rule gives. No
  purchase, study or day's play changes your typed prices, rules or standing orders.

**Shopping**
- Every sale is at that day's listed price, and within its shopper's budget. One who pays gets one
  item, and nobody leaves without one if a stall has it in stock at a price that they can afford.
- Of the stalls that are within budget and can deliver, a shopper buys at the cheapest or at the one
  with most stars, whichever they want. A tie in price goes by stars, and a tie in stars by price.
- A seller without stock buys the cheapest real item, at its listed price, and a robot's before
  yours if they tie. It takes one loss a day on a good at most, and never pays more than the higher
  of its prices for today and yesterday.
- An order is only canceled at a stall that can't deliver. Each stall within budget that a shopper
  would rather have bought from counts as one canceled order. That no other stall does is only
  tested.
- A canceled order gets the first reason that was true at that moment, of those in NOTES.md, and
  names the real item that the stall would have had to buy, if there was one. Cash is only blamed if
  more would have filled the order, whether it's yours or a robot's. That the news words each reason
  rightly is only tested.
- These rules are proved for the stalls and shoppers that they're given. It's only tested that the
  right shoppers come, and that each is offered every stall on the board, with its right stars,
  price of yesterday and losses so far.

**Money and stock**
- Every item delivered came from the wholesaler, and is never in two places. No seller hands over
  an item that it doesn't have or spends cash that it lacks.
- Money is whole cents, and the sellers' cash always equals what they were dealt at the start, plus
  what shoppers paid, less what went on wholesale stock and studies. Nothing is added in mid-season.
- A shopper's money goes to the stall that made the sale, less what that pays for a real item, and
  no other seller's cash or stock moves. By day, your cash changes by just your share of the sales,
  less what your standing orders paid.
- Each standing order in turn buys what's missing at the wholesale cost, as far as last night's cash
  goes, and never with that day's takings. That the stock is there for the first shopper is only
  tested.
- When a robot restocks, it pays the wholesale cost, and fills its shelf unless its cash runs out.
  That robots restock every night, and that nothing else moves their cash or anyone's stock between
  a day's steps, is only tested.

**Commands**
- A line that's refused changes nothing, even a mistyped one.
- A purchase is refused just when the robot, the stock or the cash isn't there. Otherwise you get
  the items at the listed or wholesale price.
- A study costs its fee, and is then free for the rest of that evening alone. The fee pays for no
  other study, and you can't see one until it's paid for.
- Setting a rule or a standing order moves no cash or stock.
- A command with `all` is refused just when the five goods together cost more than you have, or one
  has no robot for the rule to follow. Otherwise each good's stock, price, standing order and study
  end as its own command would leave them, and you pay the total of the five. That it prints their
  five replies, in the board's order, is only tested.
- `next` plays the days that you asked for, and fewer only if the season ends, or after a day on
  which you paid more for an item to fill an order than the shopper paid you, had an order canceled
  or first won the prize. It never plays on past one. That it looks at the right day's orders, and
  spots the prize, is only tested.

**What you're shown**
- The board, the news and the studies tell you nothing of a robot's formula or cash beyond what
  prices, stars, stock and the day's trading show, which includes that it lacked the cash for an
  order. Other replies, such as help and receipts, are only tested for that.
- The formulas are only looked up for the reply that ends the season. Nothing is played after it.
- Each row of the board is made from that seller's own stock, and its prices of today and yesterday.
- Canceled orders with the same reason, seller and price are counted together, each just once.
  Gathering the day's orders for that count is only tested.
- Every robot's price above 20 times wholesale is put in a bubble, and no other price is.
- Each such price is traced back a day at a time, to one that wasn't copied, such as one that you
  typed or that was held. Every price on that trail was really listed, and each copy was really
  made, by a robot's formula or by the rule that you had on that day.
- Each loop that's found for a bubble is a lap of one of those trails, from a seller back to that
  seller with nobody else in it twice, and its newest price is above its oldest. Every lap that rose
  has its loop found, and no loop is found twice. That each gets one `Loop:` line is only tested.
- A bubble has a lap, rising or not, just when one of its trails passes through a seller twice.
- A bubble's start is the earliest of its trails' starts. That a trail's oldest price is the one
  taken as its start is only tested.

## What's only tested
- Whole seasons of random play, against a plain model of the rules that's compared on everyone's
  cash and stock, each printed board, and the news of your canceled orders, your top-ups and the
  robots that didn't pay your price. That covers the order of a day, the stars, that robots don't
  overstock, and which sales count as squeezes.
- That rules, standing orders and runs of days give every price, sale and cent that typing by hand
  would. Random seasons are played both ways, and compared.
- That a command with `all` prints what the five commands would, and leaves the whole game as they
  would. Each one in a random season is also typed out, and compared.
- How inflated prices are divided into bubbles, each one's peak and end, and that the report prints
  them all.
- Which of a loop's rising laps is shown, the order of the loops, and the line for a bubble with
  none. The printed lines of random seasons and made-up trails are compared with a plain model.
- Reading commands, and the wording and figures of all that's printed.
- That the prize can be won, and that it takes a pencil and $1,000,000. A scripted player that uses
  only what the board and the news show wins the first 400 seasons, and others picked at random.

## What's checked at run time
- That no two robots of a good share a name, or have yours, when a season is dealt.
- That no day is played after day 30.
- Indexes and overflow, where they aren't proved. The proofs above are about calls that don't panic.
