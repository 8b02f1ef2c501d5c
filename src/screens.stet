// What the player sees during the season: the board, and the news of each day.
import unicode
import ./game { Game, Trading, season_days, stars_of }
import ./goods { Good }
import ./market { Market, price_of }
import ./money { Price, dollars }
import ./sellers { Seller }
import ./trading { Sale, Visit }

// The latest listings, cheapest first, with the stock that each seller has now.
pub fn board(game: Game) -> Text {
  var rows: List<List<Text>> = [["GOOD (wholesale)", "SELLER", "STARS", "PRICE", "CHANGE", "STOCK"]]
  for market in game.markets {
    good = market.good
    for at, listing in market.latest().sorted_by(listing => listing.price) {
      rows.push([
        if at == 0 { "{good.name} ({dollars(good.cost)})" } else { "" },
        listing.seller.title,
        "*".repeat(stars_of(market, listing.seller)),
        dollars(listing.price),
        change(previous_price(market, listing.seller), listing.price),
        game.ledger.stock(listing.seller, good).with_commas(),
      ])
    }
  }

  unicode.format_table(rows, [:left, :left, :left, :right, :right, :right]) + status(game)
}

fn previous_price(market: Market, seller: Seller) -> Price? {
  price_of(market.history[market.history.size - 2], seller)
}

fn change(before: Price?, now: Price) -> Text {
  was = before else return "new"
  if now == was {
    ""
  } else if now > was {
    "up"
  } else if is_crash(was, now) {
    "CRASH"
  } else {
    "down"
  }
}

fn is_crash(before: Price, now: Price) -> Bool { now.units <= before.units / 4 }

fn status(game: Game) -> Text {
  holdings = Good.all.filter_map(good => {
    stock = game.ledger.stock(:you, good)
    match game.price(good) {
      some(price) => "{good.counted(stock)} at {dollars(price)}"
      none if stock > 0 => "{good.counted(stock)} unlisted"
      none => none
    }
  })

  stall = if holdings.is_empty() { "empty" } else { holdings.join(", ") }
  "Your stall: {stall}.\nEvening of day {game.day} of {season_days}. You have {dollars(game.cash())}.\n"
}

pub fn news(game: Game, tradings: [Trading]) -> Text {
  var text = "\n=== Day {game.day} ===\n"
  for trading in tradings {
    for line in stories(trading.good, trading.visits) { text.add("{trading.good.name}: {line}\n") }
  }

  if game.prize_sale() is some(sale) and sale.day == game.day { text.add("\n{prize_pencil}\n") }

  text
}

const prize_pencil = """
     .--.------------------------------------------.
     |  |    YOU SOLD THE MILLION DOLLAR PENCIL     >>
     '--'------------------------------------------'
  Play on for a bigger fortune, or quit to read the report.
  """

fn stories(good: Good, visits: [Visit]) -> List<Text> {
  // Shoppers who were served alike share a line.
  var sales = Map<Sale, Int>()
  for visit in visits {
    if visit.sale is some(sale) { sales.increment(sale) }
  }

  sales.filter_map((sale, count) => sale_story(good, sale, count))
    + cancellation_stories(visits)
    + walkout_story(visits)
}

// A robot's everyday sales aren't news.
fn sale_story(good: Good, sale: Sale, count: Int) -> Text? {
  sold = "{sale.seller.title} sold {good.counted(count)} at {dollars(sale.price)}"
  real = sale.sourced else return if sale.seller == :you { "{sold}." } else { none }
  paid = "paid {name_of(real.seller)} {dollars(real.price)}"
  if sale.is_at_a_loss() {
    "{if real.seller == :you { "SQUEEZE! " } else { "" }}{sold}, had none, and {paid} for it!"
  } else if sale.seller == :you or real.seller == :you {
    "{sold}, had none, and {paid} apiece."
  } else {
    none
  }
}

// Tells the player of each seller that canceled an order for want of the player's stock, and of
// the player's own canceled orders.
fn cancellation_stories(visits: [Visit]) -> List<Text> {
  var lines = List<Text>()
  for visit in visits {
    for order in visit.canceled {
      took_a_loss = visits.any(
        each => each.sale is some(sale) and sale.seller == order.seller and sale.is_at_a_loss()
      )
      if order.seller == :you {
        lines.push_unique("You had to cancel orders, with no real item at a price you could pay.")
      } else if order.cheapest_real is some(real) and real.seller == :you and not took_a_loss {
        lines.push_unique(
          "{order.seller.title} canceled orders rather than pay you {dollars(real.price)}."
        )
      }
    }
  }

  lines
}

fn walkout_story(visits: [Visit]) -> List<Text> {
  budgets = visits.filter(visit => visit.sale is none).map(visit => visit.shopper.budget).sorted()
  (some(lowest), some(highest)) = (budgets.first(), budgets.last()) else return []
  range = if lowest == highest {
    dollars(lowest)
  } else {
    "{dollars(lowest)} to {dollars(highest)}"
  }

  ["{budgets.size.with_noun("shopper", "shoppers")} left with {range} unspent."]
}

// A seller's name in the middle of a sentence.
pub fn name_of(seller: Seller) -> Str {
  if seller == :you { "you" } else { seller.title }
}
