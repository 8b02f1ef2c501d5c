# The Million Dollar Pencil

This is a game for the terminal, for people who like poking at a system to see how it works. You run
an online stationery stall for 30 days, starting with $20. Your rivals are 15 robots, and each sets
its price from yesterday's listings by a hidden formula, so their prices chase one another into
absurd spirals and sudden crashes. The fun is in working out the formulas and turning them to your
profit. No shopper will ever pay $1,000,000 for a pencil. The prize is for selling one at that price
anyway.

## A first game
Build the game with Stet, and start season 1. A season's number always deals the same robots and
shoppers, and without `--seed` you get a random one.

    stet build
    tmp/main --seed 1

After a welcome you see the board, which has each seller's rating, price and stock.

```
GOOD (wholesale)  SELLER    STARS    PRICE  CHANGE  STOCK
pencil ($0.50)    Tally     ***      $2.50            400
                  Octavo    ***    $174.32      up      8
                  Legible   *****  $174.62              0
eraser ($0.60)    Gumdrop   ***     $12.44              3
                  Margin    ***     $21.32      up      8
                  Blotter   *****   $22.21              0
notebook ($1.20)  Doodle    *****  $122.78              0
                  Acme      ***    $146.11              8
                  Kraft     *****  $233.78      up      0
ruler ($0.90)     Jotter    ***      $3.66              3
                  Ream      ***      $3.98             12
                  Foolscap  *****    $4.94              0
stapler ($2.00)   Cursive   ***      $1.05    down     15
                  Vellum    ***      $1.31             15
                  Serif     *****    $2.03    down      0
Your stall: empty.
Evening of day 0 of 30. You have $20.00.
```

Look at the erasers. Blotter asks $22.21 and has none, so for each order it has to buy a real one
from another seller. Its price is also far above the wholesale cost, and is about to crash. Type the
three lines that are marked with `>`, leaving the mark out.

```
> buy 1 eraser
Bought 1 eraser for $0.60. You have $19.40.
> price eraser 19
Your erasers will be listed at $19.00.
> next

=== Day 1 ===
pencil: 4 shoppers left with $1.10 to $1.89 unspent.
eraser: SQUEEZE! Blotter sold 1 eraser at $2.17, had none, and paid you $19.00 for it!
eraser: 5 shoppers left with $1.42 to $4.65 unspent.
notebook: 7 shoppers left with $4.01 to $12.20 unspent.
ruler: 2 shoppers left with $2.23 to $2.28 unspent.

GOOD (wholesale)  SELLER    STARS    PRICE  CHANGE  STOCK
pencil ($0.50)    Tally     ***      $2.50            400
                  Octavo    ***    $174.32              8
                  Legible   *****  $392.22      up      0
eraser ($0.60)    Blotter   *****    $2.17   CRASH      0
                  You       ****    $19.00     new      0
                  Gumdrop   ***     $19.83      up      3
                  Margin    ***     $21.32              8
notebook ($1.20)  Acme      ***    $146.11              8
                  Kraft     *****  $233.78              0
                  Doodle    *****  $327.29      up      0
ruler ($0.90)     Jotter    ***      $3.66              3
                  Ream      ***      $3.98             12
                  Foolscap  *****    $4.94              0
stapler ($2.00)   Cursive   ***      $1.05             15
                  Serif     *****    $1.60    down      0
                  Vellum    ***     $12.99      up     15
Your stall: 0 erasers at $19.00.
Evening of day 1 of 30. You have $38.40.
```

That was a *squeeze*: a robot with no stock took an order, and had to buy your item for more than
the shopper paid it. Blotter crashed to $2.17, a shopper ordered at that price, and the cheapest
real eraser was yours. The way from here to the prize is for you to find.

## How to play
Each evening you type commands, one to a line, and `next` opens the stall for a day.

| Command | What it does |
|-|-|
| `buy 10 pencils` | Buys from the wholesaler. |
| `buy 2 from Tally` | Buys a robot's stock, at its price on the board. Names change with the season. |
| `price pencil 2.40` | Lists at this price from tomorrow, until you change it. |
| `price pencil 0.95 x cheapest` | Sets a *rule*, which lists you each day until another `price` or an `unlist`. |
| `unlist pencil` | Takes your listing down. |
| `keep 7 pencils` | Sets a *standing order*, which tops your stock up to 7 from the wholesaler as each day begins, as far as your cash goes, listed or not. `keep 0 pencils` ends it. |
| `study pencil` | Shows every price that the good has had, for $2. |
| `study Tally` | Sets a robot's last ten prices against its rivals' of the day before, for $3. |
| `next` | Opens for a day. |
| `next 5` | Opens for five days. It stops early only after a day on which you pay more for an item to fill an order than the shopper paid you, have an order canceled or first win the prize. |
| `look`, `help` | Show the board, and the rules. |
| `quit` | Closes early, as the end of the input does. |

Each shopper wants one item within budget, either the cheapest or the best rated. Anyone may list
without stock, and then has to buy the cheapest real item on the board to deliver. Once a day for
each good, such a seller will do that at a loss, paying up to what it asked *yesterday* if it has
the cash. That goes for you too. An order that can't be filled is canceled, and the news counts
yours and says why. It also says when a robot wouldn't pay your price, and when it would have but
didn't have the cash.

A price, a min or a max has two decimals at most, and zeros count. So `500.000` is refused, and half
a million is `500,000`.

A rule lists you at its rate times a robot's price of the day before, to the nearest cent. It
follows `cheapest`, `dearest` or a robot of that good, as in `price ruler 2 x Foolscap`, and never
your own listing. The rate is from 0.01 to 100, with four decimals at most. Add `min 1.00`,
`max 3.00` or both, and a price outside them is held at the bound. Everyone treats it like a price
that you typed, so a rule that follows a crash can make you take a loss. Selling your own stock
below wholesale doesn't stop a run of days, and a rule's min guards against that. Rules and standing
orders cost nothing to set, and the board lists them.

You may write `all` for the good in `buy`, `price`, `unlist`, `keep` and `study`. That carries the
command out for each of the five goods in the board's order, so `buy 2 all` buys ten items. If any
good would be refused, nothing is done. A later command for one good changes that good alone.

The closing report reveals every formula, traces each bubble to its start, and shows each loop of
sellers who raised its prices by copying one another. A price that your rule worked out counts as
copied, so you can build a loop of your own. One that you typed, or that was held at a bound, is a
start.

## What's proved
`stet prove` proves these for every season and every command.

- **Prices.** After its first day, a robot's price is its fixed formula applied to the listings of
  the day before, and resets if that's too high or low for it. You're listed at the price that you
  typed or that your rule gives, and a rule keeps within its min and max. No past price changes.
- **Shoppers.** Every sale is at the listed price, and within its shopper's budget. Of the stalls
  that they're offered, a shopper buys at the one they like best that's within budget and can
  deliver, and only leaves with nothing if there's none.
- **Sellers without stock.** Given the day's stalls, such a seller buys the cheapest real item, pays
  no more than it asked today or yesterday, and takes one loss on the good at most. An order is only
  canceled if it can't be filled, and gets the first of the reasons in NOTES.md that was true.
- **Money and stock.** No cent appears or vanishes, nobody spends cash that they lack, and every
  item delivered came from the wholesaler. By day your cash changes by just your share of the sales
  and what your standing orders paid. Those buy what's missing, as far as last night's cash goes.
- **Commands.** A line that's refused changes nothing. A purchase is refused just when the robot,
  the stock or the cash isn't there. A study is paid for before it's worked out, and is then free
  for that evening alone. A command with `all` is done for every good or for none. A run of days
  stops early just when the season ends, or when its check of a day finds a loss, a canceled order
  or the prize.
- **Secrets.** The board, the news and the studies depend on nothing of a robot's formula or cash
  but what prices, stars, stock and the day's trading show. The formulas are only looked up for the
  reply that ends the season, and nothing is played after it.
- **Bubbles.** The bubbles that are found hold just the robots' prices above 20 times wholesale, and
  each is traced back through copies that were really made. Each loop that's found really happened
  and rose, none that rose is missed, and none is found twice.

The proofs are about calls that don't panic. As it runs, the game checks that a good's sellers have
different names, that no day is played after day 30, and any index or sum that isn't proved safe.

## What's only tested
`stet test --scripts` tries these on examples, and on whole seasons of random play.

- That a line is read as the command that you meant, and the words and figures of all that's
  printed. That includes that help and receipts give no formula away.
- How a day is put together: the order of its steps, which shoppers come, which stalls they're
  offered with what stars and prices of yesterday, that robots restock each night, and which sales
  are squeezes. Random seasons are compared with a plain model on everyone's cash and stock, each
  board, and the news of top-ups and canceled orders.
- That a run of days checks the right day's orders and spots the prize, and which of two tied robots
  a rule follows.
- That rules, standing orders, runs of days and `all` come out as typing it all by hand would.
  Random seasons are played both ways, and compared.
- How prices are divided into bubbles, each one's peak, start and end, which lap is shown for a
  loop, the order of the loops, and that the report prints them all. Those have a plain model too.
- That the prize can be won, and that it takes a pencil and $1,000,000. A scripted player that uses
  only what the board and the news show wins the first 400 seasons, and others picked at random.
