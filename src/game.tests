import ./guide
import ./market { Robot, Shop }
import ./playing { lines_with, play }
import ./pricing { Formula }
import ./session

fn Game.warehouse(self) -> Seller { @market(:pencil).shops()[2].seller }

test "stock is bought from the wholesaler, up to the last cent" {
  var game = Game(1)
  expect game.buy_wholesale(:pencil, 41) fails :too_dear(0.50, 40)
  expect game.buy_wholesale(:pencil, Int.max_value()) fails :too_dear(0.50, 40)
  game.buy_wholesale(:pencil, 40)
  expect game.cash() == 0 and game.ledger.stock(:you, :pencil) == 40
}

test "stock is bought from a robot, which restocks only after the next day's trading" {
  var game = Game(1)
  warehouse = game.warehouse()
  expect game.buy_from(warehouse, 401) fails :short_of_stock(_, 400)
  expect game.buy_from(warehouse, 9) fails :too_dear(2.50, 8)
  expect game.buy_from(:you, 1) fails :not_trading(:you)
  expect game.buy_from(warehouse, 8) == 2.50
  expect game.ledger.stock(:you, :pencil) == 8 and game.ledger.stock(warehouse, :pencil) == 392
  _ = game.play_day()
  expect game.ledger.stock(warehouse, :pencil) == 400
}

test "a study is paid for once each evening" {
  var game = Game(1)
  expect game.pay_to_study(:good(:pencil)) == 2.00
  expect game.pay_to_study(:robot(game.warehouse())) == 3.00
  expect game.pay_to_study(:good(:pencil)) == 0
  _ = game.play_day()
  expect game.pay_to_study(:good(:pencil)) == 2.00 and game.cash() == 13.00

  game.buy_wholesale(:pencil, 22)
  expect game.pay_to_study(:robot(game.warehouse())) fails :fee_too_dear(3.00)
  expect game.pay_to_study(:good(:ruler)) == 2.00 and game.cash() == 0
}

test "the cheapest and best rated stall serves every shopper" {
  var game = Game(1)
  game.buy_wholesale(:pencil, 10)
  game.set_price(:pencil, 1.00)
  shoppers = game.play_day()[0].visits.size
  expect game.cash() == 15.00 + Price(shoppers)
    and game.ledger.stock(:you, :pencil) == 10 - shoppers
}

test "robots don't see the player's price on the day that it's posted" (seed: Int, price: Price) {
  var quiet = Game(seed), loud = Game(seed)
  for good in Good.all { loud.set_price(good, price) }
  _ = quiet.play_day()
  _ = loud.play_day()
  for good in Good.all {
    expect loud.market(good).latest()[..3] == quiet.market(good).latest()
  }
}

type Move =
  | wholesale(Good, u8)
  | buy(Seller, u8)
  | price(Good, Price?)
  | modest_price(Good, u16)
  | next

// Recounts from the day's reports, which are what the player is told.
test "whatever the player does, budgets hold and the reports account for every cent and item" (
  seed: Int,
  moves: List<Move>,
) {
  var game = Game(seed)
  for move in moves + List.filled(season_days, Move.next) {
    if game.is_over() { break }
    match move {
      :wholesale(good, count) => game.buy_wholesale(good, Int(count) + 1) catch _ {}
      :buy(robot, count) => _ = game.buy_from(robot, Int(count) + 1) catch _ {}
      :price(good, price) => game.set_price(good, price)
      :modest_price(good, cents) => game.set_price(good, Price.units(Int(cents) + 1))
      :next => play_and_recount(edit game)
    }
  }

  expect game.day == season_days
}

fn play_and_recount(edit game: Game) {
  before = copy game.ledger
  var cash = game.cash().units
  for trading in game.play_day() {
    var stock = before.stock(:you, trading.good)
    for visit in trading.visits {
      sale = visit.sale else continue
      expect sale.price <= visit.shopper.budget
      expect sale.price == price_of(game.market(trading.good).latest(), sale.seller)
      if sale.seller == :you { cash += sale.price.units }
      if sale.sourced is some(real) {
        expect real.price == price_of(game.market(trading.good).latest(), real.seller)
        if sale.seller == :you { cash -= real.price.units }
        if real.seller == :you { cash += real.price.units }
      }

      if (sale.sourced?.seller else sale.seller) == :you { stock -= 1 }
    }

    expect game.ledger.stock(:you, trading.good) == stock
  }

  expect game.cash().units == cash
}

// Two casts with no formula in common, which both ask $20, $30 and $15 every day, so long as the
// player lists between $20 and $30. Only the second has a loop.
fn twin_robots(names: [Seller], is_second: Bool) -> List<Robot> {
  formulas = if is_second {
    [
      Formula { watch: :rival(names[1]), rate: 0.6667, home: 20.00, ceiling: 70.00 },
      Formula { watch: :rival(names[2]), rate: 2, home: 30.00, floor: 3.00 },
      Formula { watch: :dearest, rate: 0.5, home: 4.00, ceiling: 15.00 },
    ]
  } else {
    [
      Formula { watch: :nobody, home: 20.00 },
      Formula { watch: :rival(names[0]), rate: 1.5, home: 1.00, ceiling: 500.00 },
      Formula { watch: :cheapest, rate: 0.75, home: 2.00, floor: 1.00 },
    ]
  }

  // A robot's cash is hidden too, since a middleman's is a multiple of its ceiling.
  starting_cash: Cash = if is_second { 900.00 } else { 700.00 }
  List.filled_by(3, at => Robot {
    shop: Shop { seller: names[at], stars: 3 + at, shelf: 2 - at, starting_cash },
    formula: formulas[at],
  })
}

fn twin_game(is_second: Bool) -> Game {
  var ledger = Ledger(), markets = List<Market>()
  ledger.invest(:you, starting_cash)
  for good in Good.all {
    var market = Market(good, twin_robots(Seller.all[1 + 3 * Int(good)..], is_second))
    for shop in market.shops() { ledger.invest(shop.seller, shop.starting_cash) }
    restock(edit ledger, market)
    for _ in 0..lead_in_days { market.post(none) }
    markets.push(market)
  }

  Game { seed: 1, ledger, markets }
}

test "until the report, nothing tells apart two seasons that differ only in their formulas" {
  var one = twin_game(false), other = twin_game(true)
  expect guide.welcome(one) == guide.welcome(other)

  daily: List<Text> = ["help", "look", "what", "buy 9 from acme", "buy 1 from vellum"]
  errand: Text =
    each("study pencil", "study acme", "study blotter", "study cursive", "buy 1 from acme")
  listing = each(
    "price stapler 20",
    "price pencil 30",
    "unlist pencil",
    "price ruler 1.5 x cheapest",
    "keep 2 rulers",
    "price all 1.5 x cheapest",
  )
  for _ in 1..season_days {
    for line in [errand, "buy 1 stapler", listing] + daily + ["next"] {
      expect session.respond(edit one, line) == session.respond(edit other, line)
    }
  }

  last = each("quit", "next")
  (first, second) = (session.respond(edit one, last).text, session.respond(edit other, last).text)
  expect first.cut_text("Closing report").0 == second.cut_text("Closing report").0
  expect first != second
}

test "only a pencil wins the prize" {
  good = each(Good.all)
  game = Game { ..Game(1), squeezes: [Squeeze { day: 1, good, robot: :nib, price: prize_price }] }
  expect (game.prize_sale() is not none) == (good == :pencil)
}

test "the prize is announced on any day, and more play is offered just when there is some" {
  day = each(1..=season_days)
  var game = Game(1)
  while game.day < day - 1 { _ = game.play_day() }
  game.squeezes.push(Squeeze { day, good: :pencil, robot: :nib, price: prize_price })
  reply = session.respond(edit game, "next")
  expect reply.text.cut_text("Closing report").0.contains("YOU SOLD THE MILLION DOLLAR PENCIL")
  expect reply.text.contains("Play on") == not reply.is_last
}

test "once the last real item is gone, that's the reason for each canceled order" {
  // Tally doesn't list rulers, so this leaves just one on the board.
  var game = Game(1)
  game.ledger.trade(:tally, :ream, :ruler, 12, 0.01)
  game.ledger.trade(:tally, :jotter, :ruler, 2, 0.01)
  game.set_price(:ruler, 1.00)

  // The first of the seven shoppers gets it, and the rest all try the player's stall.
  expect lines_with(play(edit game, ["next"]), "ruler: You")
    == ["ruler: You canceled 6 orders: nobody had a real one."]
}
