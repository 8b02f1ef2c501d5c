// Shows that the prize can be won, by a player who knows the tricks but uses only what the
// board and the news show.
import ./game { Game, prize_price }
import ./goods { Good }
import ./market { price_of }
import ./money { Price }
import ./playing { after_ruler_squeezes, play }
import ./session

// Undercuts the board, or asks what most shoppers can pay if the board is higher than that.
fn trade_honestly(edit game: Game, good: Good) {
  wanted = 5 - game.ledger.stock(:you, good)
  count = min(wanted, game.ledger.affordable(:you, good.cost))
  if count > 0 { _ = play(edit game, ["buy {count} {good.plural}"]) }

  var price = good.cost * 6
  for listing in game.market(good).latest() {
    if listing.seller != :you and listing.price > good.cost * 2 {
      price = min(price, listing.price - 0.01)
    }
  }

  // A day unlisted after a high price keeps this stall from being squeezed itself.
  is_exposed = game.price(good) is some(asked) and asked > good.cost * 6
  _ = play(edit game, [if is_exposed { "unlist {good.name}" } else { "price {good.name} {price}" }])
}

// Buys all the stock that would undercut `price`, and lists at that.
fn corner(edit game: Game, good: Good, price: Price) {
  for listing in copy game.market(good).latest() {
    stock = game.ledger.stock(listing.seller, good)
    if listing.seller != :you and listing.price < price and stock > 0 {
      _ = play(edit game, ["buy {stock} from {listing.seller.name}"])
    }
  }

  _ = play(edit game, ["price {good.name} {price}"])
}

// The price of the first robot with five stars, which never has stock.
fn middleman_price(game: Game, good: Good) -> Price {
  market = game.market(good)
  shop = market.shops().first_where(shop => shop.stars == 5) else panic("each good has a middleman")
  price_of(market.latest(), shop.seller) else panic("a robot lists every day")
}

// Lures the middleman up, lets it fall, and sells to it as it does.
fn milk_the_sleeper(edit game: Game, good: Good) {
  bait = good.cost * 280
  asked_by_robot = middleman_price(game, good)
  if game.price(good) is none and asked_by_robot > bait {
    corner(edit game, good, asked_by_robot)
  } else if asked_by_robot > bait {
    _ = play(edit game, ["unlist {good.name}"])
  } else {
    _ = play(edit game, ["price {good.name} {bait}"])
  }
}

// Lures the pencil past a million, pushes it through its ceiling, and corners the crash.
fn chase_the_prize(edit game: Game) {
  match game.price(:pencil) {
    some(9_000_000) if middleman_price(game, :pencil) > 1_010_000 =>
      corner(edit game, :pencil, prize_price)
    some(500_000) => _ = play(edit game, ["price pencil 9,000,000"])
    else => _ = play(edit game, ["price pencil 500,000"])
  }
}

fn day_of_victory(seed: Int) -> Int? {
  var game = Game(seed)

  // The first board shows no change for this good.
  calm = game.markets.first_where(market => market.previous() == market.latest())
  sleeper = calm?.good else panic("one market is calm until it's poked")

  while not game.is_over() {
    is_rich = game.cash() >= 1100 or game.price(:pencil) is some(price) and price >= 500_000
    big_squeezes = game.squeezes.count(squeeze => squeeze.price > sleeper.cost * 200)
    for good in Good.all {
      if good == :pencil and is_rich {
        chase_the_prize(edit game)
      } else if good == sleeper
          and not is_rich
          and game.cash() >= good.cost * 100
          and big_squeezes < 3 {
        milk_the_sleeper(edit game, good)
      } else {
        trade_honestly(edit game, good)
      }
    }

    _ = play(edit game, ["next"])
    if game.prize_sale() is some(sale) { return sale.day }
  }

  none
}

test "the million dollar pencil can be sold in each of the first 400 seasons" {
  expect day_of_victory(each(0..400)) is not none
}

test "it can be sold in any other season too" (seed: Int) {
  expect day_of_victory(seed) is not none
}

test "left alone, the pencil passes a million and crashes within the season" (seed: Int) {
  var game = Game(seed)
  while middleman_price(game, :pencil) < prize_price { _ = game.play_day() }
  while middleman_price(game, :pencil) >= prize_price { _ = game.play_day() }
  expect game.day >= 20
}

// The first season, set up to sell the pencil's middleman one at this price, on day 13 or later.
fn before_squeeze_at(price: Price, day: Int) -> Game {
  var game = after_ruler_squeezes(["427", "427"]).game
  while game.day < day - 3 { _ = play(edit game, ["n"]) }
  _ = play(edit game, ["price pencil 500,000", "n", "price pencil 9,000,000", "n"])
  corner(edit game, :pencil, price)
  game
}

fn after_squeeze_at(price: Price) -> Game {
  var game = before_squeeze_at(price, 13)
  _ = play(edit game, ["n"])
  expect game.squeezes.any(squeeze => squeeze.good == :pencil and squeeze.price == price)
  game
}

test "the prize takes a million dollars, and not a cent less" {
  expect after_squeeze_at(999_999.99).prize_sale() is none
  expect after_squeeze_at(1_000_000).prize_sale()?.day == 13
}

test "the prize is announced once, and the season goes on to a report that has it" {
  var game = after_squeeze_at(1_000_000)
  reply = session.respond(edit game, "next")
  expect not reply.is_last and not reply.text.contains("MILLION DOLLAR")
  expect session.close(game).text.ends_with("MILLION DOLLAR PENCIL, to Legible on day 13.\n")
}

test "a player who wins on the last day isn't told to play on" {
  var game = before_squeeze_at(1_000_000, 30)
  reply = session.respond(edit game, "next")
  expect reply.is_last and reply.text.ends_with("to Legible on day 30.\n")
  expect not reply.text.contains("Play on")
}

test "winning the prize stops a run of days, and having won it doesn't" {
  var game = before_squeeze_at(1_000_000, 13)
  expect session.respond(edit game, "next 5").text.contains("Stopped after 1 of 5 days.")
  _ = play(edit game, ["unlist pencil", "unlist ruler"])
  expect not session.respond(edit game, "next 5").text.contains("Stopped") and game.day == 18
}
