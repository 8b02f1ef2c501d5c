// The news of a day's trading.
import ./game { Game, TopUp, Trading }
import ./goods { Good }
import ./money { Price, dollars }
import ./sellers { Seller, name_of }
import ./trading { Canceled, Obstacle, Reason, Sale, Visit }

pub fn news(game: Game, tradings: [Trading]) -> Text {
  var text = "\n=== Day {game.day} ===\n"
  for trading in tradings {
    good = trading.good
    for line in top_up_stories(trading.top_up) + stories(good, trading.visits) {
      text.add("{good.name}: {line}\n")
    }
  }

  if game.won_today() {
    text.add("\n{prize_pencil}\n")
    if not game.is_over() {
      text.add("Play on for a bigger fortune, or quit to read the report.\n")
    }
  }

  text
}

const prize_pencil = """
     .--.------------------------------------------.
     |  |    YOU SOLD THE MILLION DOLLAR PENCIL     >>
     '--'------------------------------------------'
  """

fn top_up_stories(top_up: TopUp) -> List<Text> {
  TopUp { bought, paid, short } = top_up
  var lines = List<Text>()
  if bought > 0 {
    lines.push("You restocked {bought.with_commas()} for {dollars(paid)}.")
  }

  if short > 0 {
    lines.push("You couldn't afford {short.with_commas()} more.")
  }

  lines
}

fn stories(good: Good, visits: [Visit]) -> List<Text> {
  // Shoppers who were served alike share a line.
  var sales = Map<Sale, Int>()
  for visit in visits {
    if visit.sale is some(sale) { sales.increment(sale) }
  }

  sales.filter_map((sale, count) => sale_story(good, sale, count))
    + cancellation_stories(visits)
    + walkout_story(visits)
}

// A robot's everyday sales aren't news.
fn sale_story(good: Good, sale: Sale, count: Int) -> Text? {
  sold = "{sale.seller.title} sold {good.counted(count)} at {dollars(sale.price)}"
  real = sale.sourced else return if sale.seller == :you { "{sold}." } else { none }
  paid = "paid {name_of(real.seller)} {dollars(real.price)}"
  if sale.is_at_a_loss() {
    "{if real.seller == :you { "SQUEEZE! " } else { "" }}{sold}, had none, and {paid} for it!"
  } else if sale.seller == :you or real.seller == :you {
    "{sold}, had none, and {paid} apiece."
  } else {
    none
  }
}

// Tells the player of each seller that canceled an order for want of the player's stock, and of
// the player's own canceled orders.
fn cancellation_stories(visits: [Visit]) -> List<Text> {
  var lines = List<Text>()
  for order, count in count_alike(visits.flat_map(visit => visit.canceled)) {
    took_a_loss = visits.any(
      each => each.sale is some(sale) and sale.seller == order.seller and sale.is_at_a_loss()
    )
    if order.seller == :you {
      lines.push("You canceled {count.with_noun("order", "orders")}: {explain(order.reason)}.")
    } else if order.reason is :declined(real, obstacle)
        and real.seller == :you
        and not took_a_loss {
      lines.push_unique(robot_cancellation(order.seller, real.price, obstacle))
    }
  }

  lines
}

fn robot_cancellation(robot: Seller, price: Price, obstacle: Obstacle) -> Text {
  match obstacle {
    :short_of_cash =>
      "{robot.title} canceled orders: it didn't have the cash to pay you {dollars(price)}."
    :over_limit | :second_loss =>
      "{robot.title} canceled orders rather than pay you {dollars(price)}."
  }
}

// The keys are in the order in which each first happened.
fn count_alike(orders: [Canceled]) -> Map<Canceled, Int> {
  claim every order in orders { result.has(order) }
  claim every order, count in result { count == orders.count(each => each == order) and count > 0 }

  var counts = Map<Canceled, Int>()
  for order in orders { counts.increment(order) }
  counts
}

fn explain(reason: Reason) -> Text {
  :declined(real, obstacle) = reason else return "nobody had a real one"
  why = match obstacle {
    :over_limit => "more than you asked today or yesterday"
    :second_loss => "and you had already taken today's loss"
    :short_of_cash => "and you didn't have the cash"
  }

  "{real.seller.title} wanted {dollars(real.price)}, {why}"
}

fn walkout_story(visits: [Visit]) -> List<Text> {
  budgets = visits.filter(visit => visit.sale is none).map(visit => visit.shopper.budget).sorted()
  (some(lowest), some(highest)) = (budgets.first(), budgets.last()) else return []
  range = if lowest == highest {
    dollars(lowest)
  } else {
    "{dollars(lowest)} to {dollars(highest)}"
  }

  ["{budgets.size.with_noun("shopper", "shoppers")} left with {range} unspent."]
}

// The news gives away nothing of a formula or a robot's cash, beyond what the day's trading shows.
pub proof fn news_ignores_formulas(one: Game, other: Game, tradings: [Trading]) {
  require one.day == other.day and one.squeezes == other.squeezes

  claim news(one, tradings) == news(other, tradings)
}
