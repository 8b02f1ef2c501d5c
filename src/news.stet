// The news of a day's trading.
import ./game { Game, TopUp, Trading }
import ./goods { Good }
import ./money { dollars }
import ./sellers { Seller, name_of }
import ./trading { Canceled, Reason, Sale, Visit }

pub fn news(game: Game, tradings: [Trading]) -> Text {
  var text = "\n=== Day {game.day} ===\n"
  for trading in tradings {
    good = trading.good
    for line in top_up_stories(trading.top_up) + stories(good, trading.visits) {
      text.add("{good.name}: {line}\n")
    }
  }

  if game.won_today() {
    text.add("\n{prize_pencil}\n")
    if not game.is_over() {
      text.add("Play on for a bigger fortune, or quit to read the report.\n")
    }
  }

  text
}

const prize_pencil = """
     .--.------------------------------------------.
     |  |    YOU SOLD THE MILLION DOLLAR PENCIL     >>
     '--'------------------------------------------'
  """

fn top_up_stories(top_up: TopUp) -> List<Text> {
  TopUp { bought, paid, short } = top_up
  var lines = List<Text>()
  if bought > 0 {
    lines.push("You restocked {bought.with_commas()} for {dollars(paid)}.")
  }

  if short > 0 {
    lines.push("You couldn't afford {short.with_commas()} more.")
  }

  lines
}

fn stories(good: Good, visits: [Visit]) -> List<Text> {
  // Shoppers who were served alike share a line.
  var sales = Map<Sale, Int>()
  for visit in visits {
    if visit.sale is some(sale) { sales.increment(sale) }
  }

  sales.filter_map((sale, count) => sale_story(good, sale, count))
    + cancellation_stories(visits)
    + walkout_story(visits)
}

// A robot's everyday sales aren't news.
fn sale_story(good: Good, sale: Sale, count: Int) -> Text? {
  sold = "{sale.seller.title} sold {good.counted(count)} at {dollars(sale.price)}"
  real = sale.sourced else return if sale.seller == :you { "{sold}." } else { none }
  paid = "paid {name_of(real.seller)} {dollars(real.price)}"
  if sale.is_at_a_loss() {
    "{if real.seller == :you { "SQUEEZE! " } else { "" }}{sold}, had none, and {paid} for it!"
  } else if sale.seller == :you or real.seller == :you {
    "{sold}, had none, and {paid} apiece."
  } else {
    none
  }
}

// The player's lines and the robots' are mixed, in the order in which each first happened.
fn cancellation_stories(visits: [Visit]) -> List<Text> {
  count_alike(visits.flat_map(visit => visit.canceled)).filter_map((order, count) => {
    if order.seller == :you { return player_cancellation(order.reason, count) }
    robot_cancellation(order, visits)
  })
}

fn player_cancellation(reason: Reason, count: Int) -> Text {
  canceled = "You canceled {count.with_noun("order", "orders")}"
  :declined(real, obstacle) = reason else return "{canceled}: nobody had a real one."
  why = match obstacle {
    :over_limit => "more than you asked today or yesterday"
    :second_loss => "and you had already taken today's loss"
    :short_of_cash => "and you didn't have the cash"
  }

  "{canceled}: {real.seller.title} wanted {dollars(real.price)}, {why}."
}

// It's only news if the robot needed the player's item, and took no loss all day. Then just its
// limit or its cash can have stopped it. The player's price is either over that limit all day or
// never, so those orders are all alike, and the robot gets one line.
fn robot_cancellation(order: Canceled, visits: [Visit]) -> Text? {
  :declined(real, obstacle) = order.reason else return none
  if real.seller != :you or took_a_loss(order.seller, visits) { return none }

  (robot, price) = (order.seller.title, dollars(real.price))
  if obstacle is :short_of_cash {
    "{robot} canceled orders: it didn't have the cash to pay you {price}."
  } else {
    "{robot} canceled orders rather than pay you {price}."
  }
}

fn took_a_loss(seller: Seller, visits: [Visit]) -> Bool {
  visits.any(visit => visit.sale is some(sale) and sale.seller == seller and sale.is_at_a_loss())
}

// The keys are in the order in which each first happened.
fn count_alike(orders: [Canceled]) -> Map<Canceled, Int> {
  claim every order in orders { result.has(order) }
  claim every order, count in result { count == orders.count(each => each == order) and count > 0 }

  var counts = Map<Canceled, Int>()
  for order in orders { counts.increment(order) }
  counts
}

fn walkout_story(visits: [Visit]) -> List<Text> {
  budgets = visits.filter(visit => visit.sale is none).map(visit => visit.shopper.budget).sorted()
  (some(lowest), some(highest)) = (budgets.first(), budgets.last()) else return []
  range = if lowest == highest {
    dollars(lowest)
  } else {
    "{dollars(lowest)} to {dollars(highest)}"
  }

  ["{budgets.size.with_noun("shopper", "shoppers")} left with {range} unspent."]
}

// The news gives away nothing of a formula or a robot's cash, beyond what the day's trading shows.
pub proof fn news_ignores_formulas(one: Game, other: Game, tradings: [Trading]) {
  require one.day == other.day and one.squeezes == other.squeezes

  claim news(one, tradings) == news(other, tradings)
}
