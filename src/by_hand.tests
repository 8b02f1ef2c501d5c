// Plays each season twice: once with rules, standing orders and runs of days, and once typing by
// hand what those would have done. Commands with `all` are typed out by hand too.
import random
import ./actions
import ./game { Action, Game }
import ./goods { Good }
import ./restless
import ./session

// Returns the news, without the board or the report.
fn news_of(edit game: Game, line: Str) -> Text {
  reply = session.respond(edit game, line).text
  reply.cut_text("\nGOOD").0.cut_text("\nStopped").0
}

// `stall` is the automated game on the same evening. season.tests checks its rules' prices.
fn type_a_day(edit game: Game, stall: Game) -> Text {
  for good in Good.all {
    missing = stall.level(good) - game.ledger.stock(:you, good)
    count = min(missing, game.cash().units / good.cost.units)
    if count > 0 {
      expect news_of(edit game, "buy {count} {good.plural}").starts_with("Bought")
    }

    price = stall.price(good).map(amount => "price {good.name} {amount}")
    _ = news_of(edit game, price else "unlist {good.name}")
  }

  news_of(edit game, "next")
}

fn without_restocking(news: Str) -> Text {
  kept =
    news.split('\n').filter(line => not line.contains("restocked") and not line.contains("afford"))
  kept.join("\n")
}

test "every price, sale and cent comes out as if I had typed it all by hand" (seed: Int) {
  var automated = Game(seed), by_hand = Game(seed), rng = random.new(seed)
  while not automated.is_over() {
    for command in restless.automated_evening(edit rng, automated) {
      var day_by_day = copy automated
      news = news_of(edit automated, restless.typed(command))
      match command {
        :next(_) => {
          var news_by_hand = ""
          while by_hand.day < automated.day {
            news_by_hand.add(type_a_day(edit by_hand, day_by_day))
            _ = news_of(edit day_by_day, "next")
          }

          expect day_by_day == automated and without_restocking(news) == news_by_hand
        }
        :act(_, :rule(_) | :keep(_)) => {}
        else => _ = news_of(edit by_hand, restless.typed(command))
      }

      expect automated.ledger == by_hand.ledger and automated.squeezes == by_hand.squeezes
    }
  }

  expect automated.markets.map(market => market.history)
    == by_hand.markets.map(market => market.history)
}

fn is_refused(take game: Game, good: Good, action: Action) -> Bool {
  _ = actions.act(edit game, good, action) catch _ { return true }
  false
}

// Types the five commands, and returns their replies, or none if one of them is refused.
fn type_for_each_good(edit game: Game, action: Action) -> Text? {
  var replies = ""
  for good in Good.all {
    if is_refused(game, good, action) { return none }
    replies.add(session.respond(edit game, restless.typed(:act(good, action))).text)
  }

  replies
}

// Plays a season. Returns each action that was tried on all, and whether it went through.
fn checked_alls(seed: Int) -> List<(Action, Bool)> {
  var game = Game(seed), rng = random.new(seed), outcomes = List<(Action, Bool)>()
  while not game.is_over() {
    for command in restless.evening_with_all(edit rng, game) {
      before = copy game
      reply = session.respond(edit game, restless.typed(command))
      :act_on_all(action) = command else continue
      var by_hand = copy before
      replies = type_for_each_good(edit by_hand, action)
      match replies {
        some(text) => expect reply == session.Reply { text } and game == by_hand
        none => expect reply.text.lines().size == 1 and not reply.is_last and game == before
      }

      outcomes.push((action, replies is not none))
    }
  }

  outcomes
}

test "all does what the five commands would, or nothing if one would be refused" (seed: Int) {
  _ = checked_alls(seed)
}

test "the first 100 such seasons have purchases, rules and studies that go both ways" {
  went_through = each(true, false)
  outcomes = List.filled_by(100, checked_alls).join([]).filter(outcome => outcome.1 == went_through)
  expect outcomes.any(outcome => outcome.0 is :buy(_))
  expect outcomes.any(outcome => outcome.0 is :rule(_))
  expect outcomes.any(outcome => outcome.0 is :study)
}
