// The board: the latest listings, and under them the player's own stall and cash.
import unicode
import ./game { Game, Level, season_days, stars_of }
import ./goods { Good }
import ./ledger { Ledger }
import ./market { Market, price_of }
import ./money { Cash, Price, dollars }
import ./pricing { Asking, Listing }
import ./sellers { Seller }

// All that the board says of one listing. `stock` is what its seller has now.
data Row { good: Good, listing: Listing, stars: Int, yesterday: Price?, stock: Size }

// The latest listings, cheapest first, with the stock that each seller has now.
pub fn board(game: Game) -> Text {
  draw(board_rows(game)) + stall_and_cash_lines(game.day, game.cash(), holdings_of(game))
}

// This is apart from `board` for the sake of board_ignores_formulas. Its claim shows that two games
// which look alike have the same rows, and `draw` sees nothing else of them.
fn board_rows(game: Game) -> List<List<Row>> {
  claim never panics
  claim result.size == game.markets.size
    and every at, rows in result { rows == rows_of(game.markets[at], game.ledger) }

  game.markets.map(market => rows_of(market, game.ledger))
}

fn rows_of(market: Market, ledger: Ledger) -> List<Row> {
  require market.history.size > 1
  claim never panics

  // Each row has today's listing, and the stars, price of yesterday and stock of that seller.
  claim result.size == market.latest().size and every at, row in result {
    row.good == market.good
      and row.listing == market.latest()[at]
      and row.stars == stars_of(market, row.listing.seller)
      and row.yesterday == price_of(market.history[market.history.size - 2], row.listing.seller)
      and row.stock == ledger.stock(row.listing.seller, market.good)
  }

  market.latest().map(listing => Row {
    good: market.good,
    listing,
    stars: stars_of(market, listing.seller),
    yesterday: price_of(market.previous(), listing.seller),
    stock: ledger.stock(listing.seller, market.good),
  })
}

fn draw(markets: [List<Row>]) -> Text {
  var cells: List<List<Text>> = [
    ["GOOD (wholesale)", "SELLER", "STARS", "PRICE", "CHANGE", "STOCK"],
  ]
  for rows in markets {
    for at, row in rows.sorted_by(row => row.listing.price) {
      cells.push([
        if at == 0 { "{row.good.name} ({dollars(row.good.cost)})" } else { "" },
        row.listing.seller.title,
        "*".repeat(row.stars),
        dollars(row.listing.price),
        change(row.yesterday, row.listing.price),
        row.stock.with_commas(),
      ])
    }
  }

  unicode.format_table(cells, [:left, :left, :left, :right, :right, :right])
}

fn change(before: Price?, now: Price) -> Text {
  was = before else return "new"
  if now == was {
    ""
  } else if now > was {
    "up"
  } else if is_crash(was, now) {
    "CRASH"
  } else {
    "down"
  }
}

fn is_crash(before: Price, now: Price) -> Bool { now.units <= before.units / 4 }

// What the player has of one good, asks for it and keeps of it. `price` is tomorrow's.
data Holding { good: Good, stock: Size, asking: Asking?, price: Price?, level: Level }

fn holdings_of(game: Game) -> List<Holding> {
  claim never panics

  Good.all.map(good => Holding {
    good,
    stock: game.ledger.stock(:you, good),
    asking: game.asking(good),
    price: game.price(good),
    level: game.level(good),
  })
}

// The "Your stall:" line, one for each good with a rule or a standing order, and the day and cash.
fn stall_and_cash_lines(day: Int, cash: Cash, holdings: [Holding]) -> Text {
  items = holdings.filter_map(holding => {
    (good, stock) = (holding.good, holding.stock)
    match holding.price {
      some(price) => "{good.counted(stock)} at {dollars(price)}"
      none if stock > 0 => "{good.counted(stock)} unlisted"
      none => none
    }
  })

  stall = if items.is_empty() { "empty" } else { items.join(", ") }
  "Your stall: {stall}.\n"
    + holdings.filter_map(rule_and_keep_line).join("")
    + "Evening of day {day} of {season_days}. You have {dollars(cash)}.\n"
}

// As in "Your pencils: 0.95 x cheapest, keep 7." It's none if the good has neither.
fn rule_and_keep_line(holding: Holding) -> Text? {
  var parts = List<Text>()
  if holding.asking is some(:rule(rule)) {
    parts.push("{rule.rate.text().without_trailing_zeros()} x {rule.watch.title()}")
    if rule.min is some(low) { parts.push("min {dollars(low)}") }
    if rule.max is some(high) { parts.push("max {dollars(high)}") }
  }

  if holding.level > 0 { parts.push("keep {holding.level.with_commas()}") }
  if parts.is_empty() { none } else { "Your {holding.good.plural}: {parts.join(", ")}.\n" }
}

// The games agree on all that's public. Their formulas and their robots' cash may differ, and so
// may the seed, which deals those.
spec fn look_alike(one: Game, other: Game) -> Bool {
  one.day == other.day
    and one.cash() == other.cash()
    and (every good: Good { one.asking(good) == other.asking(good) })
    and (every good: Good { one.level(good) == other.level(good) })
    and (every good: Good {
      every seller: Seller {
        one.ledger.stock(seller, good) == other.ledger.stock(seller, good)
      }
    })
    and every at, market in one.markets {
      market.history == other.markets[at].history and every seller: Seller {
        stars_of(market, seller) == stars_of(other.markets[at], seller)
      }
    }
}

// The board gives away nothing of a formula beyond the prices that it has posted.
pub proof fn board_ignores_formulas(one: Game, other: Game) {
  require look_alike(one, other)

  claim board(one) == board(other)

  prove holdings_of(one) == holdings_of(other)
  prove board_rows(one) == board_rows(other)
}
