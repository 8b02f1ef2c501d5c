# The Million Dollar Pencil

You run an online stationery stall for 30 days, starting with $20. Your rivals are 15 pricing
robots, each with a hidden formula, and their prices chase one another into spirals and crashes. No
shopper will ever pay $1,000,000 for a pencil. Sell one for that anyway.

    stet build
    tmp/main             # a new season
    tmp/main --seed 1    # the same season each time

## How to play
Each evening you see the day's listings, and type commands, one to a line.

| Command | What it does |
|-|-|
| `buy 10 pencils` | Buys from the wholesaler |
| `buy 2 from Tally` | Buys a robot's stock, at its price on the board. Names change with the season |
| `price pencil 2.40` | Lists at this price from tomorrow, until you change it |
| `price pencil 0.95 x cheapest` | Lists each day by a rule, until another `price` or an `unlist` |
| `unlist pencil` | Takes your listing down |
| `keep 7 pencils` | Tops your stock up to 7 from the wholesaler as each day begins, as far as your cash goes, listed or not. `keep 0 pencils` ends it |
| `study pencil` | Shows every price that the good has had, for $2 |
| `study Tally` | Sets a robot's last ten prices against its rivals' of the day before, for $3 |
| `next` | Opens for a day |
| `next 5` | Opens for five days. Stops after one on which you take a loss, have an order canceled or first win the prize |
| `look`, `help` | Show the board, and the rules |
| `quit` | Closes early, as the end of the input does |

`all` may stand for a good in `buy`, `price`, `unlist`, `keep` and `study`, so `keep 7 all` and
`price all 0.95 x cheapest` set up the whole stall. It carries the command out for each of the five
goods in the board's order, so `buy 2 all` buys ten items. If any good would be refused, nothing is
done. A later command for one good changes that good alone.

Each shopper wants one item within budget, either the cheapest or the best rated. Anyone may list
without stock, and then has to buy the cheapest real item on the board to deliver. Once a day for
each good, such a seller will do that at a loss, paying up to what it asked *yesterday*. So think
about where you want to be on the day that it crashes. An order that can't be filled is canceled,
and the news counts yours and says why.

A rule lists you at its rate times a robot's price of the day before, to the nearest cent. It
follows `cheapest`, `dearest` or a robot of that good, as in `price ruler 2 x Foolscap`, and never
your own listing. The rate is from 0.01 to 100, with four decimals at most. Add `min 1.00`,
`max 3.00` or both, and a price outside them is held at the bound. Everyone treats it like a price
that you typed, so a rule that follows a crash can make you take a loss. Rules and standing orders
cost nothing to set, and the board lists them.

The closing report reveals every formula, and traces each bubble through its loop to its start. A
price that your rule worked out counts as copied, so you can build a loop of your own. One that you
typed, or that was held at a bound, is a start.

## What's proved
**Prices**
- A robot's price on every day after its first is its formula applied to the listings of the day
  before, rounded to the nearest cent, or its reset price if that's out of its bounds.
- Your rule's price is its rate times the price of the day before that it follows, which is never
  your own, rounded as a robot's is. If that's outside its bounds, it's the bound that was passed.
  Which of two tied robots it follows is only tested.
- A rule is only set if it has a robot of that good to follow, and then it lists you every day.
- No day's play or evening's command changes a formula, a past price or the rule behind one. Each
  day lists every robot once, and you at the price that you typed or that your rule gives. No
  purchase, study or day's play changes your typed prices, rules or standing orders.

**Shopping**
- Every sale is at that day's listed price, and within its shopper's budget. One who pays gets one
  item, and nobody leaves without one if a stall has it in stock at a price that they can afford.
- A shopper buys at the best stall that's within budget and can deliver. A tie in price goes to the
  most stars, and a tie in stars to the lowest price.
- A seller without stock buys the cheapest real item, at its listed price, and a robot's before
  yours if they tie. It takes one loss a day on a good at most, and never pays more than the higher
  of its prices for today and yesterday.
- An order is only canceled at a stall that can't deliver. Each stall within budget that a shopper
  would rather have bought from is recorded as one canceled order, with the first reason that was
  true at that moment and the real item that it would have had to buy. Cash is only blamed if more
  would have filled the order. That none is recorded at a stall the shopper never tried is only
  tested.
- These rules are proved for the stars, shoppers and prices of yesterday that they're given. That
  the game gives them the right ones is only tested. So is that each shopper in turn is offered the
  stalls as they should then stand, since the choice is proved for one shopper at a time.

**Money and stock**
- Every item delivered came from the wholesaler, and is never in two places. No seller hands over
  an item that it doesn't have or spends cash that it lacks.
- Money is whole cents, and the sellers' cash always equals what they were dealt at the start, plus
  what shoppers paid, less what went on wholesale stock and studies. Nothing is added in mid-season.
- A shopper's money goes to the stall that made the sale, less what that pays for a real item, and
  no other seller's cash or stock moves. By day, your cash changes by just your share of the sales,
  less what your standing orders paid.
- Each standing order in turn buys what's missing at the wholesale cost, as far as last night's cash
  goes, and never with that day's takings. That the stock is there for the first shopper is only
  tested.
- Restocking only turns a robot's cash into stock at the wholesale cost, and fills its shelf unless
  the cash runs out.

**Commands**
- A line that's refused changes nothing. A purchase is refused just when the robot, the stock or the
  cash isn't there, and otherwise you get the items at the listed or wholesale price.
- A study costs its fee, and is then free for the rest of that evening alone. The fee pays for no
  other study, and no command works one out until it's paid for.
- Setting a rule or a standing order moves no cash or stock.
- A command with `all` is refused just when the five goods together cost more than you have, or one
  has no robot for the rule to follow. Otherwise each good's stock, price, standing order and study
  end as its own command would leave them, and you pay the total of the five. That it prints their
  five replies, in the board's order, is only tested.
- `next` plays the days that you asked for, and fewer only if the season ends, or after a day on
  which you took a loss, had an order canceled or first won the prize. It never plays on past one.
  That it looks at the right day's orders, and spots the prize, is only tested.

**What you're shown**
- The board, the news and the studies read the same whatever the formulas and the robots' cash are,
  given the same prices, stars, stock, sales and canceled orders, and the same rules, standing
  orders and top-ups of yours. Other replies, such as help and receipts, are only tested for that.
- The two calls that reveal formulas are only made for the last reply, and nothing is played after.
- Each row that's gathered for the board has a seller's price of today and of yesterday, and its own
  stock. Laying the rows out as text is only tested.
- Canceled orders with the same reason, seller and price are counted together, each just once.
  Gathering the day's orders, and wording and ordering their lines, is only tested.
- Every robot's price above 20 times wholesale is put in a bubble, and no other price is.
- In each such price's trail, every price was really listed, and was really copied from the next
  one, a day earlier, by a robot's formula or by the rule that you had on that day. It goes back to
  a price that wasn't copied from the day before, such as one that you typed or that was held.
- A bubble's start is the earliest that its trails go back to. Its loop is a stretch of one of them
  that begins and ends with the same seller, and it has a loop if any of them does. Putting all that
  into words is only tested.

## What's only tested
- Whole seasons of random play, against a plain model of the rules that's compared on everyone's
  cash and stock, each printed board and the news of your canceled orders and top-ups. That covers
  the order of a day, the stars, that robots don't overstock, and which sales count as squeezes.
- That rules, standing orders and runs of days give every price, sale and cent that typing by hand
  would. Random seasons are played both ways, and compared.
- That a command with `all` prints what the five commands would, and leaves the whole game as they
  would. Each one in a random season is also typed out, and compared.
- How inflated prices are divided into bubbles, each one's peak and end, and that the report prints
  them all.
- Reading commands, and the wording and figures of all that's printed.
- That the prize can be won, and that it takes a pencil and $1,000,000. A scripted player that uses
  only what the board and the news show wins the first 400 seasons, and others picked at random.

## What's checked at run time
- That no two robots of a good share a name, or have yours, when a season is dealt.
- That no day is played after day 30.
- Indexes and overflow, where they aren't proved. The proofs above are about calls that don't panic.
