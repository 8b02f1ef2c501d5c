// Plays whole seasons against a plain model of SPEC.md and NOTES.md. The model takes the robots and
// the shoppers that were dealt, and shares no other code with the game. Keep it that way.
import random { Rng }
import ./cast
import ./commands { Command }
import ./game { Action, Game, Squeeze, Topic }
import ./goods { Good }
import ./guide
import ./market { Robot }
import ./money { Price, Usd, dollars }
import ./playing { lines_with, my_cancellations }
import ./pricing { Formula, Rule, Watch }
import ./restless
import ./sellers { Seller }
import ./session

// One line of the board. All of the model's money is in cents.
data Offer { seller: Seller, stars: Int, price: Int, yesterday: Int?, took_a_loss: Bool = false }

data Aisle {
  good: Good,
  robots: List<Robot>,
  offers: List<Offer> = [],
  asking: Int? = none,
  rule: Rule? = none,
  kept: Int = 0,
}

// One of the player's canceled orders, and its reason as the news should word it.
data Excuse { day: Int, good: Good, reason: Text }

// An order that a robot canceled when the item that it needed was the player's.
data Snub { day: Int, good: Good, robot: Seller, price: Int, cash_would_do: Bool }

type Model {
  seed: Int,
  day: Int = 0,
  aisles: List<Aisle> = [],
  cash: List<Int> = List.filled(Seller.all.size, 0),
  stock: List<List<Int>> = List.filled(Seller.all.size, List.filled(Good.all.size, 0)),
  studied: List<Topic> = [],
  squeezes: List<Squeeze> = [],
  excuses: List<Excuse> = [],
  snubs: List<Snub> = [],
  restocking_news: List<(Int, Text)> = [],  // Each line, with its day.
  alarms: List<Int> = [],                   // The days after which a run of days has to stop.
}

fn Model.new(seed: Int) -> Model {
  var model = Model { seed }
  model.cash[Int(Seller.you)] = 2000
  for market in cast.deal_markets(seed) {
    var aisle = Aisle { good: market.good, robots: copy market.revealed_robots() }
    for robot in aisle.robots {
      aisle.offers.push(robot_offer(robot, aisle.offers))
      model.cash[Int(robot.shop.seller)] = robot.shop.starting_cash.units
    }

    for _ in 0..10 { aisle.post() }
    model.restock(aisle)
    model.aisles.push(aisle)
  }

  model
}

fn asked_by(offers: [Offer], seller: Seller) -> Int? {
  offers.first_where(offer => offer.seller == seller)?.price
}

fn robot_offer(robot: Robot, before: [Offer]) -> Offer {
  seller = robot.shop.seller
  Offer {
    seller,
    stars: if robot.shop.shelf > 0 { 3 } else { 5 },
    price: follow(robot.formula, before.filter(offer => offer.seller != seller)),
    yesterday: asked_by(before, seller),
  }
}

fn watched_price(watch: Watch, rivals: [Offer]) -> Int? {
  match watch {
    :nobody => none
    :cheapest => rivals.map(offer => offer.price).min()
    :dearest => rivals.map(offer => offer.price).max()
    :rival(rival) => asked_by(rivals, rival)
  }
}

fn follow(formula: Formula, rivals: [Offer]) -> Int {
  base = watched_price(formula.watch, rivals) else return formula.home.units
  price = (i128(base) * formula.rate.units + 5000) / 10_000
  ceiling = formula.ceiling?.units else Int.max_value()
  if formula.floor.units <= price <= ceiling { Int(price) } else { formula.home.units }
}

fn Aisle.robot_offers(self) -> List<Offer> { @offers.filter(offer => offer.seller != :you) }

fn Aisle.tomorrows_price(self) -> Int? {
  rule = @rule else return @asking
  base = watched_price(rule.watch, @robot_offers()) else panic("a robot lists every day")
  price = (i128(base) * rule.rate.units + 5000) / 10_000
  Int(price.clamp(rule.min?.units else 1, rule.max?.units else Int.max_value()))
}

fn Aisle.post(edit self) {
  var today = @robots.map(robot => robot_offer(robot, @offers))
  if @tomorrows_price() is some(price) {
    today.push(Offer { seller: :you, stars: 4, price, yesterday: asked_by(@offers, :you) })
  }

  @offers = today
}

fn Aisle.ask(edit self, cents: Int?) {
  @asking = cents
  @rule = none
}

fn Model.has(self, seller: Seller, good: Good) -> Int { @stock[Int(seller)][Int(good)] }

fn Model.add(edit self, seller: Seller, cents: Int, good: Good, items: Int) {
  @cash[Int(seller)] += cents
  @stock[Int(seller)][Int(good)] += items
}

fn Model.restock(edit self, aisle: Aisle) {
  (good, cost) = (aisle.good, aisle.good.cost.units)
  for robot in aisle.robots {
    seller = robot.shop.seller
    while @has(seller, good) < robot.shop.shelf and @cash[Int(seller)] >= cost {
      @add(seller, -cost, good, 1)
    }
  }
}

fn Model.obey(edit self, command: Command) {
  cash = @cash[Int(Seller.you)]
  match command {
    :act(good, action) => _ = @act(good, action)
    :act_on_all(action) => {
      var trial = copy self
      for good in Good.all {
        if not trial.act(good, action) { return }
      }

      self = trial
    }
    :buy_from(robot, count) => if @aisle_of(robot) is some(aisle) {
      good = aisle.good
      total = (asked_by(aisle.offers, robot) else panic("a robot lists every day")) * count
      if count <= @has(robot, good) and total <= cash {
        @add(:you, -total, good, count)
        @add(robot, total, good, -count)
      }
    }
    :study_robot(robot) => if @aisle_of(robot) is not none { _ = @study(:robot(robot), 300) }
    :next(days) => for _ in 0..days {
      @play_day()
      if @day == 30 or @alarms.has(@day) { break }
    }
    :look | :help | :quit => {}
  }
}

// Returns false if it's refused.
fn Model.act(edit self, good: Good, action: Action) -> Bool {
  match action {
    :buy(count) => {
      if good.cost.units * count > @cash[Int(Seller.you)] { return false }
      @add(:you, -good.cost.units * count, good, count)
    }
    :price(price) => @aisles[Int(good)].ask(price.units)
    :rule(rule) => {
      edit aisle = @aisles[Int(good)]
      if watched_price(rule.watch, aisle.robot_offers()) is none { return false }
      aisle.rule = rule
    }
    :unlist => @aisles[Int(good)].ask(none)
    :keep(level) => @aisles[Int(good)].kept = level
    :study => return @study(:good(good), 200)
  }

  true
}

fn Model.study(edit self, topic: Topic, fee: Int) -> Bool {
  if @studied.has(topic) { return true }
  if fee > @cash[Int(Seller.you)] { return false }
  @cash[Int(Seller.you)] -= fee
  @studied.push(topic)
  true
}

fn Model.aisle_of(self, seller: Seller) -> Aisle? {
  @aisles.first_where(aisle => aisle.robots.any(robot => robot.shop.seller == seller))
}

fn Model.fill_standing_order(edit self, good: Good) {
  (kept, cost) = (@aisles[Int(good)].kept, good.cost.units)
  var bought = 0
  while @has(:you, good) < kept and @cash[Int(Seller.you)] >= cost {
    @add(:you, -cost, good, 1)
    bought += 1
  }

  (paid, missing) = (dollars(Usd.units(bought * cost)), kept - @has(:you, good))
  if bought > 0 {
    @restocking_news.push((@day, "{good.name}: You restocked {bought.with_commas()} for {paid}."))
  }

  if missing > 0 {
    @restocking_news.push((@day, "{good.name}: You couldn't afford {missing.with_commas()} more."))
  }
}

fn Model.play_day(edit self) {
  @day += 1
  @studied = []
  for good in Good.all { @fill_standing_order(good) }
  for good in Good.all {
    var aisle = copy @aisles[Int(good)]
    aisle.post()
    for shopper in cast.deal_shoppers(@seed, @day, good) {
      // Sorts are stable, so the earlier sort breaks the later one's ties.
      choices = if shopper.is_picky {
        aisle.offers.sorted_by(offer => offer.price).sorted_by(offer => -offer.stars)
      } else {
        aisle.offers.sorted_by(offer => -offer.stars).sorted_by(offer => offer.price)
      }

      for offer in choices {
        if offer.price > shopper.budget.units { continue }
        if @deliver(edit aisle, offer) { break }
        if offer.seller == :you {
          @excuses.push(Excuse { day: @day, good, reason: @true_reason(aisle, offer) })
          @alarms.push(@day)
        } else if @real_item(aisle) is some(real)
            and real.seller == :you
            and not offer.took_a_loss {
          cash_would_do = @would_deliver_with(real.price, aisle, offer)
          @snubs.push(Snub {
            day: @day,
            good,
            robot: offer.seller,
            price: real.price,
            cash_would_do,
          })
        }
      }
    }

    @restock(aisle)
    @aisles[Int(good)] = aisle
  }
}

// The player is last among the offers, so loses a tie.
fn Model.real_item(self, aisle: Aisle) -> Offer? {
  stocked = aisle.offers.filter(offer => @has(offer.seller, aisle.good) > 0)
  stocked.sorted_by(offer => offer.price).first()
}

// Returns false if the order is canceled.
fn Model.deliver(edit self, edit aisle: Aisle, offer: Offer) -> Bool {
  (good, seller) = (aisle.good, offer.seller)
  if @has(seller, good) == 0 {
    real = @real_item(aisle) else return false
    if real.price > offer.price {
      if offer.took_a_loss or real.price > (offer.yesterday else 0) { return false }
      if real.price - offer.price > @cash[Int(seller)] { return false }

      for edit other in aisle.offers {
        if other.seller == seller { other.took_a_loss = true }
      }

      if seller == :you { @alarms.push(@day) }
      if real.seller == :you {
        wins = good == :pencil and real.price >= 100_000_000
        had_won = @squeezes.any(won => won.good == :pencil and won.price >= 1_000_000)
        if wins and not had_won { @alarms.push(@day) }
        @squeezes.push(Squeeze { day: @day, good, robot: seller, price: Price.units(real.price) })
      }
    }

    @add(real.seller, real.price, good, -1)
    @add(seller, -real.price, good, 1)
  }

  @add(seller, offer.price, good, -1)
  true
}

// The first reason that's true of the player's order, which has just been canceled.
fn Model.true_reason(self, aisle: Aisle, offer: Offer) -> Text {
  real = @real_item(aisle) else return "nobody had a real one"
  wanted = "{real.seller.title} wanted {dollars(Usd.units(real.price))}"
  if real.price > offer.price and real.price > (offer.yesterday else 0) {
    return "{wanted}, more than you asked today or yesterday"
  }

  if offer.took_a_loss { return "{wanted}, and you had already taken today's loss" }

  // Cash may only be blamed if the same order goes through with more of it.
  expect @would_deliver_with(real.price, aisle, offer)
  "{wanted}, and you didn't have the cash"
}

// Tries the same order again, on a copy in which its seller has this much cash.
fn Model.would_deliver_with(self, cash: Int, aisle: Aisle, offer: Offer) -> Bool {
  var richer = copy self, same_aisle = copy aisle
  richer.cash[Int(offer.seller)] = cash
  richer.deliver(edit same_aisle, offer)
}

// What a day's news should say of the player's canceled orders.
fn Model.cancellations(self, day: Int) -> List<Text> {
  today = @excuses.filter(excuse => excuse.day == day)
  var lines = List<Text>()
  for excuse in today {
    count = today.count(other => other == excuse)
    orders = if count == 1 { "1 order" } else { "{count} orders" }
    lines.push_unique("{excuse.good.name}: You canceled {orders}: {excuse.reason}.")
  }

  lines
}

// What a day's news should say of the robots that didn't buy from the player.
fn Model.robot_cancellations(self, day: Int) -> List<Text> {
  var lines = List<Text>()
  for snub in @snubs.filter(snub => snub.day == day) {
    why = if snub.cash_would_do { ": it didn't have the cash to" } else { " rather than" }
    price = dollars(Usd.units(snub.price))
    lines.push_unique("{snub.good.name}: {snub.robot.title} canceled orders{why} pay you {price}.")
  }

  lines
}

// The board's rows, with one space between words.
fn Model.board(self) -> List<Text> {
  var rows = List<Text>()
  for aisle in @aisles {
    for at, offer in aisle.offers.sorted_by(offer => offer.price) {
      heading = if at == 0 { "{aisle.good.name} (${aisle.good.cost})" } else { "" }
      change = match offer.yesterday {
        none => "new"
        some(was) if i128(offer.price) * 4 <= was => "CRASH"
        some(was) if offer.price < was => "down"
        some(was) if offer.price > was => "up"
        some(_) => ""
      }

      listing = "{offer.seller.title} {"*".repeat(offer.stars)} {dollars(Usd.units(offer.price))}"
      stock = @has(offer.seller, aisle.good).with_commas()
      rows.push(single_spaced("{heading} {listing} {change} {stock}"))
    }
  }

  rows
}

fn single_spaced(line: Str) -> Text { line.words().list().join(" ") }

fn printed_board(reply: Str) -> List<Text> {
  (_, some(rest)) = reply.cut_text("STOCK\n") else panic("the reply has no board")
  rest.cut_text("Your stall:").0.lines().map(single_spaced)
}

fn printed_restocking(reply: Str) -> List<Text> {
  reply.lines()
    .filter(line => line.contains("restocked") or line.contains("afford"))
    .map(line => copy line)
}

// Checks the reply to `next`, which asked for this many days from `first_day` on.
fn Model.check_days(self, reply: session.Reply, first_day: Int, days: Int) {
  played = @day - first_day + 1
  news = reply.text.split_text("\n=== Day ").list()[1..]
  expect news.size == played
  for at, text in news {
    expect text.starts_with("{first_day + at} ===\n")
    expect my_cancellations(text) == @cancellations(first_day + at)
    expect lines_with(text, "pay you") == @robot_cancellations(first_day + at)
    expect printed_restocking(text)
      == @restocking_news.filter(told => told.0 == first_day + at).map(told => told.1)
  }

  is_cut_short = played < days and @day < 30
  expect reply.text.count("Stopped") == Int(is_cut_short)
  expect reply.text.contains("\nStopped after {played} of {days} days.\nGOOD") == is_cut_short

  cash = dollars(Usd.units(@cash[Int(Seller.you)]))
  expect printed_board(reply.text) == @board() and reply.text.count("Your stall:") == 1
  expect reply.text.contains("Evening of day {@day} of 30. You have {cash}.\n")
  expect reply.is_last == (@day == 30)
}

// Returns the model as it ended.
fn play_both(seed: Int, evening: fn(edit Rng, Game) -> List<Command>) -> Model {
  var game = Game(seed), model = Model(seed), rng = random.new(seed)
  expect printed_board(guide.welcome(game)) == model.board()
  while not game.is_over() {
    for command in evening(edit rng, game) {
      tomorrow = model.day + 1
      reply = session.respond(edit game, restless.typed(command))
      model.obey(command)
      expect Seller.all.map(seller => game.ledger.cash(seller).units) == model.cash
      expect Seller.all.map(seller => Good.all.map(good => Int(game.ledger.stock(seller, good))))
        == model.stock
      expect Good.all.map(good => game.price(good)?.units)
        == model.aisles.map(aisle => aisle.tomorrows_price())
      if command is :next(days) { model.check_days(reply, tomorrow, days) }
    }
  }

  expect game.squeezes == model.squeezes
  model
}

test "the first 40 seasons go as the model says, and have squeezes and canceled orders in them" {
  models = List.filled_by(40, seed => play_both(seed, restless.evening))
  expect models.sum(model => model.squeezes.size) >= 20

  // Robots restock more than a day's shoppers can buy, so game.tests empties a market by hand.
  excuses = models.flat_map(model => model.excuses)
  for ending in ["or yesterday", "today's loss", "the cash"] {
    expect excuses.count(excuse => excuse.reason.ends_with(ending)) >= 20
  }
}

test "any other season goes as the model says" (seed: Int) { _ = play_both(seed, restless.evening) }

test "a season in which the stall runs itself goes as the model says" (seed: Int) {
  _ = play_both(seed, restless.automated_evening)
}

test "a season in which I say all goes as the model says" (seed: Int) {
  _ = play_both(seed, restless.evening_with_all)
}

test "a season in which I squeeze a robot dry goes as the model says" (seed: Int) {
  _ = play_both(seed, restless.greedy_evening)
}

test "in the first 20 such seasons, robots cancel both for want of cash and over my price" {
  snubs = List.filled_by(20, seed => play_both(seed, restless.greedy_evening).snubs).join([])
  cash_would_do = each(true, false)
  expect snubs.count(snub => snub.cash_would_do == cash_would_do) >= 20
}
