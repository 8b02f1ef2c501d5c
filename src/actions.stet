// Carries out an action on one good, or on all five.
import ./game { Action, Game, Topic, action_cents, is_too_much, total_cents }
import ./goods { Good }
import ./money { Cash }

// What an action on one good cost, and the cash that it left before the next good's turn.
pub data Receipt { good: Good, paid: Cash, cash_left: Cash }

pub fn act(edit game: Game, good: Good, action: Action) -> Receipt {
  claim fails == is_too_much(old game, [good], action)
  claim if fails { identical(game, old game) }
  claim if succeeds {
    is_done(old game, game, good, action)
      and game.cash().units == (old game).cash().units - action_cents(old game, good, action)
  }

  claim every other: Good { other == good or is_left_alone(old game, game, other) }
  claim game.markets == old game.markets

  cash = game.cash()
  match action {
    :buy(count) => game.buy_wholesale(good, count)
    :price(price) => game.set_price(good, price)
    :rule(rule) => game.set_rule(good, rule)
    :unlist => game.set_price(good, none)
    :keep(level) => game.keep(good, level)
    :study => _ = game.pay_to_study(:good(good))
  }

  Receipt { good, paid: cash - game.cash(), cash_left: game.cash() }
}

// Returns the receipts in the board's order.
pub fn act_on_all(edit game: Game, action: Action) -> List<Receipt> {
  // It's refused just when some good would be in its turn, and then nothing is done for any.
  claim fails == is_too_much(old game, Good.all, action)
  claim if fails { identical(game, old game) }

  // Each good gets the whole of it, and the player pays for just that.
  claim if succeeds {
    every good: Good { is_done(old game, game, good, action) }
  }

  claim if succeeds {
    game.cash().units == (old game).cash().units - total_cents(old game, Good.all, action)
  }

  // So no receipt is for a study that wasn't paid for.
  claim if succeeds and action is :study {
    every good: Good { Game.pay_to_study(topic: Topic.good(good)) returned _ }
  }

  game.check_all(action)

  var receipts = List<Receipt>()
  for at, good in Good.all {
    invariant game.cash().units
      == (old game).cash().units - total_cents(old game, Good.all[..at], action)
    invariant every each: Good {
      if Int(each) < at {
        is_done(old game, game, each, action)
      } else {
        is_left_alone(old game, game, each)
      }
    }

    receipts.push(act(edit game, good, action))
  }

  receipts
}

// The good's stock, price, standing order and study are as the action should leave them.
spec fn is_done(before: Game, after: Game, good: Good, action: Action) -> Bool {
  bought = if action is :buy(count) { count } else { 0 }
  after.ledger.stock(:you, good) == before.ledger.stock(:you, good) + bought
    and after.level(good) == (if action is :keep(level) { level } else { before.level(good) })
    and after.fee_due(:good(good))
      == (if action is :study { 0 } else { before.fee_due(:good(good)) })
    and match action {
      :price(price) => after.asking(good) is some(:fixed(asked)) and asked == price
      :rule(rule) => after.asking(good) is some(:rule(asked)) and asked == rule
      :unlist => after.asking(good) is none
      else => after.asking(good) == before.asking(good)
    }
}

spec fn is_left_alone(before: Game, after: Game, good: Good) -> Bool {
  after.ledger.stock(:you, good) == before.ledger.stock(:you, good)
    and after.level(good) == before.level(good)
    and after.fee_due(:good(good)) == before.fee_due(:good(good))
    and after.asking(good) == before.asking(good)
}
