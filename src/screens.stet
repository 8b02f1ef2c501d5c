// What the player sees during the season: the board, and the news of each day.
import unicode
import ./game { Game, Level, TopUp, Trading, season_days, stars_of }
import ./goods { Good }
import ./ledger { Ledger }
import ./market { Market, price_of }
import ./money { Cash, Price, dollars }
import ./pricing { Asking, Listing }
import ./sellers { Seller }
import ./trading { Canceled, Obstacle, Reason, Sale, Visit }

// All that the board says of one listing. `stock` is what its seller has now.
data Row { good: Good, listing: Listing, stars: Int, yesterday: Price?, stock: Size }

// The latest listings, cheapest first, with the stock that each seller has now.
pub fn board(game: Game) -> Text {
  draw(board_rows(game)) + status(game.day, game.cash(), holdings_of(game))
}

fn board_rows(game: Game) -> List<List<Row>> {
  claim never panics
  claim result.size == game.markets.size
    and every at, rows in result { rows == rows_of(game.markets[at], game.ledger) }

  game.markets.map(market => rows_of(market, game.ledger))
}

fn rows_of(market: Market, ledger: Ledger) -> List<Row> {
  require market.history.size > 1
  claim never panics

  // Each row has today's listing, and the stars, price of yesterday and stock of that seller.
  claim result.size == market.latest().size and every at, row in result {
    row.good == market.good
      and row.listing == market.latest()[at]
      and row.stars == stars_of(market, row.listing.seller)
      and row.yesterday == price_of(market.history[market.history.size - 2], row.listing.seller)
      and row.stock == ledger.stock(row.listing.seller, market.good)
  }

  market.latest().map(listing => Row {
    good: market.good,
    listing,
    stars: stars_of(market, listing.seller),
    yesterday: previous_price(market, listing.seller),
    stock: ledger.stock(listing.seller, market.good),
  })
}

fn draw(markets: [List<Row>]) -> Text {
  var cells: List<List<Text>> = [
    ["GOOD (wholesale)", "SELLER", "STARS", "PRICE", "CHANGE", "STOCK"],
  ]
  for rows in markets {
    for at, row in rows.sorted_by(row => row.listing.price) {
      cells.push([
        if at == 0 { "{row.good.name} ({dollars(row.good.cost)})" } else { "" },
        row.listing.seller.title,
        "*".repeat(row.stars),
        dollars(row.listing.price),
        change(row.yesterday, row.listing.price),
        row.stock.with_commas(),
      ])
    }
  }

  unicode.format_table(cells, [:left, :left, :left, :right, :right, :right])
}

fn previous_price(market: Market, seller: Seller) -> Price? {
  price_of(market.history[market.history.size - 2], seller)
}

fn change(before: Price?, now: Price) -> Text {
  was = before else return "new"
  if now == was {
    ""
  } else if now > was {
    "up"
  } else if is_crash(was, now) {
    "CRASH"
  } else {
    "down"
  }
}

fn is_crash(before: Price, now: Price) -> Bool { now.units <= before.units / 4 }

// What the player has of one good, asks for it and keeps of it. `price` is tomorrow's.
data Holding { good: Good, stock: Size, asking: Asking?, price: Price?, level: Level }

fn holdings_of(game: Game) -> List<Holding> {
  claim never panics

  Good.all.map(good => Holding {
    good,
    stock: game.ledger.stock(:you, good),
    asking: game.asking(good),
    price: game.price(good),
    level: game.level(good),
  })
}

fn status(day: Int, cash: Cash, holdings: [Holding]) -> Text {
  items = holdings.filter_map(holding => {
    (good, stock) = (holding.good, holding.stock)
    match holding.price {
      some(price) => "{good.counted(stock)} at {dollars(price)}"
      none if stock > 0 => "{good.counted(stock)} unlisted"
      none => none
    }
  })

  stall = if items.is_empty() { "empty" } else { items.join(", ") }
  "Your stall: {stall}.\n"
    + holdings.filter_map(instructions).join("")
    + "Evening of day {day} of {season_days}. You have {dollars(cash)}.\n"
}

// The board's line about what the stall does by itself with one good.
fn instructions(holding: Holding) -> Text? {
  var parts = List<Text>()
  if holding.asking is some(:rule(rule)) {
    parts.push("{rule.rate.text().without_trailing_zeros()} x {rule.watch.title()}")
    if rule.min is some(low) { parts.push("min {dollars(low)}") }
    if rule.max is some(high) { parts.push("max {dollars(high)}") }
  }

  if holding.level > 0 { parts.push("keep {holding.level.with_commas()}") }
  if parts.is_empty() { none } else { "Your {holding.good.plural}: {parts.join(", ")}.\n" }
}

pub fn news(game: Game, tradings: [Trading]) -> Text {
  var text = "\n=== Day {game.day} ===\n"
  for trading in tradings {
    good = trading.good
    for line in top_up_stories(trading.top_up) + stories(good, trading.visits) {
      text.add("{good.name}: {line}\n")
    }
  }

  if game.won_today() {
    text.add("\n{prize_pencil}\n")
    if not game.is_over() {
      text.add("Play on for a bigger fortune, or quit to read the report.\n")
    }
  }

  text
}

const prize_pencil = """
     .--.------------------------------------------.
     |  |    YOU SOLD THE MILLION DOLLAR PENCIL     >>
     '--'------------------------------------------'
  """

fn top_up_stories(top_up: TopUp) -> List<Text> {
  TopUp { bought, paid, short } = top_up
  var lines = List<Text>()
  if bought > 0 {
    lines.push("You restocked {bought.with_commas()} for {dollars(paid)}.")
  }

  if short > 0 {
    lines.push("You couldn't afford {short.with_commas()} more.")
  }

  lines
}

fn stories(good: Good, visits: [Visit]) -> List<Text> {
  // Shoppers who were served alike share a line.
  var sales = Map<Sale, Int>()
  for visit in visits {
    if visit.sale is some(sale) { sales.increment(sale) }
  }

  sales.filter_map((sale, count) => sale_story(good, sale, count))
    + cancellation_stories(visits)
    + walkout_story(visits)
}

// A robot's everyday sales aren't news.
fn sale_story(good: Good, sale: Sale, count: Int) -> Text? {
  sold = "{sale.seller.title} sold {good.counted(count)} at {dollars(sale.price)}"
  real = sale.sourced else return if sale.seller == :you { "{sold}." } else { none }
  paid = "paid {name_of(real.seller)} {dollars(real.price)}"
  if sale.is_at_a_loss() {
    "{if real.seller == :you { "SQUEEZE! " } else { "" }}{sold}, had none, and {paid} for it!"
  } else if sale.seller == :you or real.seller == :you {
    "{sold}, had none, and {paid} apiece."
  } else {
    none
  }
}

// Tells the player of each seller that canceled an order for want of the player's stock, and of
// the player's own canceled orders.
fn cancellation_stories(visits: [Visit]) -> List<Text> {
  var lines = List<Text>()
  for order, count in count_alike(visits.flat_map(visit => visit.canceled)) {
    took_a_loss = visits.any(
      each => each.sale is some(sale) and sale.seller == order.seller and sale.is_at_a_loss()
    )
    if order.seller == :you {
      lines.push("You canceled {count.with_noun("order", "orders")}: {explain(order.reason)}.")
    } else if order.reason is :declined(real, obstacle)
        and real.seller == :you
        and not took_a_loss {
      lines.push_unique(robot_cancellation(order.seller, real.price, obstacle))
    }
  }

  lines
}

fn robot_cancellation(robot: Seller, price: Price, obstacle: Obstacle) -> Text {
  match obstacle {
    :short_of_cash =>
      "{robot.title} canceled orders: it didn't have the cash to pay you {dollars(price)}."
    :over_limit | :second_loss =>
      "{robot.title} canceled orders rather than pay you {dollars(price)}."
  }
}

// The keys are in the order in which each first happened.
fn count_alike(orders: [Canceled]) -> Map<Canceled, Int> {
  claim every order in orders { result.has(order) }
  claim every order, count in result { count == orders.count(each => each == order) and count > 0 }

  var counts = Map<Canceled, Int>()
  for order in orders { counts.increment(order) }
  counts
}

fn explain(reason: Reason) -> Text {
  :declined(real, obstacle) = reason else return "nobody had a real one"
  why = match obstacle {
    :over_limit => "more than you asked today or yesterday"
    :second_loss => "and you had already taken today's loss"
    :short_of_cash => "and you didn't have the cash"
  }

  "{real.seller.title} wanted {dollars(real.price)}, {why}"
}

fn walkout_story(visits: [Visit]) -> List<Text> {
  budgets = visits.filter(visit => visit.sale is none).map(visit => visit.shopper.budget).sorted()
  (some(lowest), some(highest)) = (budgets.first(), budgets.last()) else return []
  range = if lowest == highest {
    dollars(lowest)
  } else {
    "{dollars(lowest)} to {dollars(highest)}"
  }

  ["{budgets.size.with_noun("shopper", "shoppers")} left with {range} unspent."]
}

// A seller's name in the middle of a sentence.
pub fn name_of(seller: Seller) -> Str {
  if seller == :you { "you" } else { seller.title }
}

// The games agree on all that's public. Their formulas and their robots' cash may differ, and so
// may the seed, which deals those.
spec fn look_alike(one: Game, other: Game) -> Bool {
  one.day == other.day
    and one.squeezes == other.squeezes
    and one.cash() == other.cash()
    and (every good: Good { one.asking(good) == other.asking(good) })
    and (every good: Good { one.level(good) == other.level(good) })
    and (every good: Good {
      every seller: Seller {
        one.ledger.stock(seller, good) == other.ledger.stock(seller, good)
      }
    })
    and every at, market in one.markets {
      market.history == other.markets[at].history and every seller: Seller {
        stars_of(market, seller) == stars_of(other.markets[at], seller)
      }
    }
}

// The board and the news give away nothing of a formula beyond the prices that it has posted.
pub proof fn screens_ignore_formulas(one: Game, other: Game, tradings: [Trading]) {
  require look_alike(one, other)

  claim news(one, tradings) == news(other, tradings)
  claim board(one) == board(other)

  prove holdings_of(one) == holdings_of(other)
  prove board_rows(one) == board_rows(other)
}
