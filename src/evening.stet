// What the player can do each evening, and every reason for which the game refuses it.
part of game

// What the player can do about a good.
pub type Action = buy(Count) | price(Price) | rule(Rule) | unlist | keep(Level) | study

// What the player can pay to study: a good's price history, or how one robot has moved.
pub type Topic = good(Good) | robot(Seller)

pub table fee(topic: Topic) -> Price {
  :good(_)  => 2.00
  :robot(_) => 3.00
}

pub type Refusal =
  | fee_too_dear(Price)
  | too_dear(each: Price, affordable: Int)
  | short_of_stock(robot: Seller, stock: Size)
  | not_trading(Seller)
  | nothing_to_follow(Good)
  | all_too_dear(one_of_each: Price, affordable: Int)
  | all_fees_too_dear(Cash)
  | nothing_for_all_to_follow

// The one good that a robot sells.
pub fn Game.good_of(self, robot: Seller) -> Good {
  claim fails == every market in @markets { not has_shop(market, robot) }
  claim if succeeds { has_shop(@market(result), robot) }

  market = @markets.first_where(market => market.shops().any(shop => shop.seller == robot))
    else fail Refusal.not_trading(robot)
  market.good
}

// The price stands until it's changed. None takes the listing down.
pub fn Game.set_price(edit self, good: Good, price: Price?) {
  claim every each: Good {
    @price(each) == if each == good { price } else { (old self).price(each) }
  }

  claim not (@asking(good) is some(:rule(_)))
  claim every each: Good { each == good or @asking(each) == (old self).asking(each) }

  claim identical(@ledger, old @ledger)

  @askings[Int(good)] = price.map(amount => Asking.fixed(amount))
}

fn Game.accepts_rule(self, good: Good, rule: Rule) -> Bool {
  claim result == can_follow(@market(good), rule)

  rule.quote(@market(good).latest()) is not none
}

// The rule stands until the good's price is changed.
pub fn Game.set_rule(edit self, good: Good, rule: Rule) {
  claim succeeds == can_follow(@market(good), rule)
  claim if fails { identical(self, old self) }
  claim if succeeds { @asking(good) == Asking.rule(rule) }
  claim every each: Good { each == good or @asking(each) == (old self).asking(each) }
  claim identical(@ledger, old @ledger)

  if not @accepts_rule(good, rule) { fail Refusal.nothing_to_follow(good) }
  @askings[Int(good)] = :rule(rule)
}

// Replaces the good's standing order, which buys nothing until the next day begins.
pub fn Game.keep(edit self, good: Good, level: Level) {
  claim every each: Good {
    @level(each) == if each == good { level } else { (old self).level(each) }
  }

  claim identical(@ledger, old @ledger)

  @levels[Int(good)] = level
}

pub fn Game.buy_wholesale(edit self, good: Good, count: Count) {
  claim fails == (good.cost.units * count > (old self).cash().units)
  claim if fails { identical(self, old self) }
  claim if succeeds {
    gained(old @ledger, @ledger, :you, -good.cost.units * count, good, count)
  }

  affordable = @ledger.affordable(:you, good.cost)
  if count > affordable { fail Refusal.too_dear(good.cost, affordable) }
  @ledger.buy_wholesale(:you, good, count)
}

// Buys at the robot's latest listing, and returns what each item cost.
pub fn Game.buy_from(edit self, robot: Seller, count: Count) -> Price {
  claim if fails { identical(self, old self) }

  // It goes through just when the robot has the stock and the player has the cash.
  claim if (old self).good_of(robot) fails _ { fails }
  claim if (old self).good_of(robot) returns good {
    price_of(@market(good).latest(), robot) is some(price)
      and succeeds
        == (count <= (old @ledger).stock(robot, good)
          and price.units * count <= (old self).cash().units)
      and if succeeds {
        result == price
          and gained(old @ledger, @ledger, :you, -price.units * count, good, count)
          and gained(old @ledger, @ledger, robot, price.units * count, good, -count)
      }
  }

  if robot == :you { fail Refusal.not_trading(robot) }
  good = @good_of(robot)
  price = price_of(@market(good).latest(), robot) else panic("a robot lists every day")
  stock = @ledger.stock(robot, good)
  if count > stock { fail Refusal.short_of_stock(robot, stock) }
  affordable = @ledger.affordable(:you, price)
  if count > affordable { fail Refusal.too_dear(price, affordable) }

  @ledger.trade(:you, robot, good, count, price)
  price
}

// What a study would be charged now. Reading one again on the same evening is free.
pub fn Game.fee_due(self, topic: Topic) -> Cash {
  if @studied_today.has(topic) { 0 } else { fee(topic) }
}

// Returns what was charged.
pub fn Game.pay_to_study(edit self, topic: Topic) -> Cash {
  claim if fails { identical(self, old self) }
  claim if succeeds {
    @studied_today.has(topic) and @cash() == (old self).cash() - result
  }

  claim if succeeds {
    result == if (old @studied_today).has(topic) { 0 } else { fee(topic) }
  }

  // A fee pays for no other study.
  claim every paid in @studied_today { paid == topic or (old @studied_today).has(paid) }

  // It's only refused if it isn't paid for, and is too dear or is about a robot that isn't there.
  claim fails
    == (not (old @studied_today).has(topic)
      and (fee(topic) > (old self).cash()
        or (topic is :robot(robot) and every market in @markets { not has_shop(market, robot) })))

  due = @fee_due(topic)
  if due == 0 { return 0 }
  if topic is :robot(robot) { _ = @good_of(robot) }  // This fails if the robot isn't trading.
  if due > @cash() { fail Refusal.fee_too_dear(due) }

  @ledger.pay_fee(:you, due)
  @studied_today.push(topic)
  due
}

// Fails if any good would be refused in its turn. One good's own advice wouldn't do, since it would
// go by the cash that's left after purchases that are never made.
pub fn Game.check_all(self, action: Action) {
  claim fails == is_too_much(self, Good.all, action)

  match action {
    :buy(count) => {
      one_of_each = Price(Good.all.sum(good => good.cost))
      affordable = @ledger.affordable(:you, one_of_each)
      if count > affordable { fail Refusal.all_too_dear(one_of_each, affordable) }
    }
    :rule(rule) => if Good.all.any(good => not @accepts_rule(good, rule)) {
      fail Refusal.nothing_for_all_to_follow
    }
    :study => {
      fees = Good.all.sum(good => @fee_due(:good(good)))
      if fees > @cash() { fail Refusal.all_fees_too_dear(fees) }
    }
    :price(_) | :unlist | :keep(_) => {}
  }
}

// The goods together cost more than the player has, or one has no robot for the rule to follow.
pub spec fn is_too_much(game: Game, goods: [Good], action: Action) -> Bool {
  total_cents(game, goods, action) > game.cash().units
    or (action is :rule(rule) and any good in goods { not can_follow(game.market(good), rule) })
}

pub spec fn total_cents(game: Game, goods: [Good], action: Action) -> Int {
  goods.sum(good => action_cents(game, good, action))
}

pub spec fn action_cents(game: Game, good: Good, action: Action) -> Int {
  match action {
    :buy(count) => good.cost.units * count
    :study => game.fee_due(:good(good)).units
    else => 0
  }
}
