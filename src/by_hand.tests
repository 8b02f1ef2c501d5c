// Plays each season twice: once with rules, standing orders and runs of days, and once typing by
// hand what those would have done.
import random
import ./game { Game }
import ./goods { Good }
import ./restless
import ./session

// Returns the news, without the board or the report.
fn news_of(edit game: Game, line: Str) -> Text {
  reply = session.respond(edit game, line).text
  reply.cut_text("\nGOOD").0.cut_text("\nStopped").0
}

// `stall` is the automated game on the same evening. season.tests checks its rules' prices.
fn type_a_day(edit game: Game, stall: Game) -> Text {
  for good in Good.all {
    missing = stall.level(good) - game.ledger.stock(:you, good)
    count = min(missing, game.cash().units / good.cost.units)
    if count > 0 {
      expect news_of(edit game, "buy {count} {good.plural}").starts_with("Bought")
    }

    price = stall.price(good).map(amount => "price {good.name} {amount}")
    _ = news_of(edit game, price else "unlist {good.name}")
  }

  news_of(edit game, "next")
}

fn without_restocking(news: Str) -> Text {
  kept =
    news.split('\n').filter(line => not line.contains("restocked") and not line.contains("afford"))
  kept.join("\n")
}

test "every price, sale and cent comes out as if I had typed it all by hand" (seed: Int) {
  var automated = Game(seed), by_hand = Game(seed), rng = random.new(seed)
  while not automated.is_over() {
    for command in restless.automated_evening(edit rng, automated) {
      var day_by_day = copy automated
      news = news_of(edit automated, restless.typed(command))
      match command {
        :next(_) => {
          var news_by_hand = ""
          while by_hand.day < automated.day {
            news_by_hand.add(type_a_day(edit by_hand, day_by_day))
            _ = news_of(edit day_by_day, "next")
          }

          expect day_by_day == automated and without_restocking(news) == news_by_hand
        }
        :act(_, :rule(_) | :keep(_)) => {}
        else => _ = news_of(edit by_hand, restless.typed(command))
      }

      expect automated.ledger == by_hand.ledger and automated.squeezes == by_hand.squeezes
    }
  }

  expect automated.markets.map(market => market.history)
    == by_hand.markets.map(market => market.history)
}
