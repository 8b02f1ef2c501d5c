fn Game.warehouse(self) -> Seller { @market(:pencil).shops()[2].seller }

test "stock is bought from the wholesaler, up to the last cent" {
  var game = Game(1)
  expect game.buy_wholesale(:pencil, 41) fails :too_dear(0.50, 40)
  expect game.buy_wholesale(:pencil, Int.max_value()) fails :too_dear(0.50, 40)
  game.buy_wholesale(:pencil, 40)
  expect game.cash() == 0 and game.ledger.stock(:you, :pencil) == 40
}

test "stock is bought from a robot, which restocks only after the next day's trading" {
  var game = Game(1)
  warehouse = game.warehouse()
  expect game.buy_from(warehouse, 401) fails :short_of_stock(_, 400)
  expect game.buy_from(warehouse, 9) fails :too_dear(2.50, 8)
  expect game.buy_from(:you, 1) fails :not_trading(:you)
  expect game.buy_from(warehouse, 8) == 2.50
  expect game.ledger.stock(:you, :pencil) == 8 and game.ledger.stock(warehouse, :pencil) == 392
  _ = game.play_day()
  expect game.ledger.stock(warehouse, :pencil) == 400
}

test "a study is paid for once each evening" {
  var game = Game(1)
  expect game.pay_to_study(:good(:pencil)) == 2.00
  expect game.pay_to_study(:robot(game.warehouse())) == 3.00
  expect game.pay_to_study(:good(:pencil)) == 0
  _ = game.play_day()
  expect game.pay_to_study(:good(:pencil)) == 2.00 and game.cash() == 13.00

  game.buy_wholesale(:pencil, 22)
  expect game.pay_to_study(:robot(game.warehouse())) fails :fee_too_dear(3.00)
  expect game.pay_to_study(:good(:ruler)) == 2.00 and game.cash() == 0
}

test "the cheapest and best rated stall serves every shopper" {
  var game = Game(1)
  game.buy_wholesale(:pencil, 10)
  game.set_price(:pencil, 1.00)
  shoppers = game.play_day()[0].visits.size
  expect game.cash() == 15.00 + Price(shoppers)
    and game.ledger.stock(:you, :pencil) == 10 - shoppers
}

test "robots don't see the player's price on the day that it's posted" (seed: Int, price: Price) {
  var quiet = Game(seed), loud = Game(seed)
  for good in Good.all { loud.set_price(good, price) }
  _ = quiet.play_day()
  _ = loud.play_day()
  for good in Good.all {
    expect loud.market(good).latest()[..3] == quiet.market(good).latest()
  }
}

type Move =
  | wholesale(Good, u8)
  | buy(Seller, u8)
  | price(Good, Price?)
  | modest_price(Good, u16)
  | next

// Recounts from the day's reports, which are what the player is told.
test "whatever the player does, budgets hold and the reports account for every cent and item" (
  seed: Int,
  moves: List<Move>,
) {
  var game = Game(seed)
  for move in moves + List.filled(season_days, Move.next) {
    if game.is_over() { break }
    match move {
      :wholesale(good, count) => game.buy_wholesale(good, Int(count) + 1) catch _ {}
      :buy(robot, count) => _ = game.buy_from(robot, Int(count) + 1) catch _ {}
      :price(good, price) => game.set_price(good, price)
      :modest_price(good, cents) => game.set_price(good, Price.units(Int(cents) + 1))
      :next => play_and_recount(edit game)
    }
  }

  expect game.day == season_days
}

fn play_and_recount(edit game: Game) {
  before = copy game.ledger
  var cash = game.cash().units
  for trading in game.play_day() {
    var stock = before.stock(:you, trading.good)
    for visit in trading.visits {
      sale = visit.sale else continue
      expect sale.price <= visit.shopper.budget
      expect sale.price == price_of(game.market(trading.good).latest(), sale.seller)
      if sale.seller == :you { cash += sale.price.units }
      if sale.sourced is some(real) {
        expect real.price == price_of(game.market(trading.good).latest(), real.seller)
        if sale.seller == :you { cash -= real.price.units }
        if real.seller == :you { cash += real.price.units }
      }

      if (sale.sourced?.seller else sale.seller) == :you { stock -= 1 }
    }

    expect game.ledger.stock(:you, trading.good) == stock
  }

  expect game.cash().units == cash
}
