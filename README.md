# The Million Dollar Pencil

You run an online stationery stall for 30 days, starting with $20. Your rivals are 15 pricing
robots, each with a hidden formula, and their prices chase one another into spirals and crashes. No
shopper will ever pay $1,000,000 for a pencil. Sell one for that anyway.

    stet build
    tmp/main             # a new season
    tmp/main --seed 1    # the same season each time

## How to play
Each evening you see the day's listings, and type commands, one to a line.

| Command | What it does |
|-|-|
| `buy 10 pencils` | Buys from the wholesaler |
| `buy 2 from Tally` | Buys a robot's stock, at its price on the board. Names change with the season |
| `price pencil 2.40` | Lists at this price from tomorrow, until you change it |
| `unlist pencil` | Takes your listing down |
| `study pencil` | Shows every price that the good has had, for $2 |
| `study Tally` | Sets a robot's last ten prices against its rivals' of the day before, for $3 |
| `next` | Opens for a day |
| `look`, `help` | Show the board, and the rules |
| `quit` | Closes early, as the end of the input does |

Each shopper wants one item within budget, either the cheapest or the best rated. Anyone may list
without stock, and then has to buy the cheapest real item on the board to deliver. Once a day for
each good, such a seller will do that at a loss, paying up to what it asked *yesterday*. So think
about where you want to be on the day that it crashes.

The closing report reveals every formula, and traces each bubble through its loop to its start.

## What's proved
- A robot's price on every day after its first is its fixed formula applied to the listings of the
  day before, rounded to the nearest cent, or its reset price if that's out of its bounds.
- No shopper pays more than their budget. One who pays gets one item, and nobody leaves without one
  if a stall has it in stock at a price that they can afford.
- Every item delivered came from the wholesaler, and is never in two places. No seller hands over
  an item that it doesn't have or spends cash that it lacks.
- Money is whole cents, and the sellers' cash always equals what they started with, plus what
  shoppers paid, less what went on wholesale stock and studies.
- A purchase or a study that's refused changes nothing. A study that's recorded as paid for this
  evening is free, and paying records it.

## What's only tested
- That shoppers are charged the price on the board, which stall they choose, and when a seller
  without stock takes a loss.
- Reading commands, and all that's printed: the board, the news, the studies and the closing report
  with its loops.
- That the formulas stay hidden until the report. The build also keeps other modules from asking a
  market for them.
- That the prize can be won. A scripted player that reads only the board wins the first 400 seasons,
  and others picked at random.

Indexes and overflow are checked at run time where they aren't proved.
