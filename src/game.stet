// A season at the stall: its state, and how a day is played out.
part evening

import ./cast
import ./goods { Good }
import ./ledger { Ledger, gained, is_untouched }
import ./market { Market, price_of }
import ./money { Cash, Price }
import ./pricing { Asking, Listing, Rule, price_after }
import ./sellers { Seller }
import ./trading { Stall, Visit, is_loss_for, paid_cents, takings }

pub const season_days = 30
pub const starting_cash: Cash = 20.00
pub const prize_price: Price = 1_000_000

// The robots have been repricing for this long before day 0, so there's a history to study at once.
const lead_in_days = 10

pub type Count = Int where it >= 1

// The stock that a standing order tops up to. At 0 there's no order.
pub type Level = Int where it >= 0

// An item that the player sold to a robot, which needed it for an order and took a loss on it.
pub data Squeeze { day: Int, good: Good, robot: Seller, price: Price }

// What a standing order bought and paid, and how many more items it lacked the cash for.
pub data TopUp { bought: Int, paid: Cash, short: Int }

pub data Trading { good: Good, top_up: TopUp, visits: List<Visit> }

pub type Game {
  pub readonly seed: Int,
  pub readonly day: Int = 0,  // The last day that has been played.
  pub readonly ledger: Ledger,
  pub readonly markets: List<Market>,
  pub readonly squeezes: List<Squeeze> = [],
  askings: [Asking?; Good.all.size] = [none; Good.all.size],
  levels: [Level; Good.all.size] = [0; Good.all.size],
  studied_today: List<Topic> = [],
}
  claim @markets.size == Good.all.size and every at, market in @markets { Int(market.good) == at }
  // Each market has posted once for every day, so there's always a yesterday.
  claim @day >= 0 and every market in @markets { market.history.size == lead_in_days + @day + 1 }
  // Beyond what the sellers start with, the only money that comes in is what shoppers pay by day.
  claim @ledger.invested.units == starting_cash.units + @markets.sum(starting_cents)
  claim every method { @ledger.invested == old @ledger.invested }
  claim every method except [play_day] { @ledger.paid_by_shoppers == old @ledger.paid_by_shoppers }
  // Nothing that the player does in the evening touches a robot's formula, a listing or the prize.
  claim every method except [play_day] {
    @day == old @day and @markets == old @markets and @squeezes == old @squeezes
  }

  claim every topic in @studied_today {
    if topic is :robot(robot) {
      any market in @markets { has_shop(market, robot) }
    }
  }

  // The player's prices and standing orders stand until the player changes them.
  claim every method except [keep] { @levels == old @levels }
  claim every method except [set_price, set_rule] { @askings == old @askings }

  // A rule always has a robot to follow, so it never leaves the player unlisted.
  claim every at, market in @markets {
    if @askings[at] is some(:rule(rule)) { can_follow(market, rule) }
  }

  // A study stays paid for until the next day.
  claim every method except [play_day] {
    every paid in old @studied_today { @studied_today.has(paid) }
  }

spec fn starting_cents(market: Market) -> Int {
  market.shops().sum(shop => shop.starting_cash.units)
}

spec fn can_follow(market: Market, rule: Rule) -> Bool {
  match rule.watch {
    :nobody => false
    :cheapest | :dearest => market.shops().size > 0
    :rival(robot) => has_shop(market, robot)
  }
}

spec fn has_shop(market: Market, robot: Seller) -> Bool {
  any shop in market.shops() { shop.seller == robot }
}

pub fn Game.new(seed: Int) -> Game {
  var ledger = Ledger(), markets = cast.deal_markets(seed)
  ledger.invest(:you, starting_cash)
  for at, edit market in markets {
    invariant every each in 0..markets.size {
      markets[each].history.size == if each < at { lead_in_days + 1 } else { 1 }
    }

    for shop in market.shops() { ledger.invest(shop.seller, shop.starting_cash) }
    restock(edit ledger, market)
    for days in 0..lead_in_days {
      invariant market.history.size == days + 1

      market.post(none)
    }
  }

  Game { seed, ledger, markets }
}

// The day that a position in a market's history stands for.
pub fn day_at(position: Int) -> Int { position - lead_in_days }

pub fn Game.market(self, good: Good) -> read Market { @markets[Int(good)] }

pub fn Game.cash(self) -> Cash { @ledger.cash(:you) }

pub fn Game.asking(self, good: Good) -> Asking? { @askings[Int(good)] }

// What the player will be listed at tomorrow.
pub fn Game.price(self, good: Good) -> Price? {
  claim (result is none) == (@asking(good) is none)

  price_after(@asking(good), @market(good).latest())
}

pub fn Game.level(self, good: Good) -> Level { @levels[Int(good)] }

pub fn Game.is_over(self) -> Bool { @day >= season_days }

pub fn Game.prize_sale(self) -> Squeeze? {
  @squeezes.first_where(squeeze => squeeze.good == :pencil and squeeze.price >= prize_price)
}

pub fn Game.won_today(self) -> Bool { @prize_sale()?.day == @day }

// Whether a run of days stops after the one that has just been played.
pub fn Game.needs_attention(self, tradings: [Trading]) -> Bool {
  claim result
    == (@won_today() or any trading in tradings {
      any visit in trading.visits {
        is_loss_for(visit, :you) or any order in visit.canceled { order.seller == :you }
      }
    })

  @won_today() or tradings.any(trading => trading.visits.any(is_setback))
}

// The player took a loss to fill the order, or had it canceled.
fn is_setback(visit: Visit) -> Bool {
  (visit.sale is some(sale) and sale.seller == :you and sale.is_at_a_loss())
    or visit.canceled.any(order => order.seller == :you)
}

// The player tops up, everyone posts a price, the shoppers come, and then the robots restock.
pub fn Game.play_day(edit self) -> List<Trading> {
  require not @is_over()
  claim @day == old @day + 1 and @markets.size == old @markets.size and result.size == @markets.size

  // Each market posts once, by the formulas that it has always had, and lists the player's price.
  claim every at, market in @markets {
    market.is_day_after((old @markets)[at], (old self).asking(market.good))
      and price_of(market.latest(), :you) == (old self).price(market.good)
  }

  // Every sale is at the price on the board, and within its shopper's budget.
  claim every at, trading in result { is_fair(trading, @markets[at]) }

  // Those sales are all the money that comes in. Only they and the top-ups move the player's cash.
  claim @ledger.paid_by_shoppers.units == old @ledger.paid_by_shoppers.units + result.sum(receipts)
  claim @cash().units
    == (old self).cash().units + result.sum(player_takings) - result.sum(top_up_cents)

  // Each standing order in turn is filled from last night's cash, and none of today's takings.
  claim every at, trading in result {
    trading.top_up.fills(
      (old self).level(trading.good) - (old @ledger).stock(:you, trading.good),
      trading.good,
      (old self).cash().units - result[..at].sum(top_up_cents),
    )
  }

  claim @studied_today.is_empty()

  @day += 1
  @studied_today.clear()

  // Every good is topped up first, so that none of today's takings can pay for that.
  top_ups = top_up_all(edit @ledger, @levels)

  var tradings = List<Trading>()
  for at, edit market in @markets {
    invariant tradings.size == at and tradings.sum(top_up_cents) == top_ups[..at].sum(spent_cents)
    invariant @ledger.cash(:you).units
      == (old self).cash().units - top_ups.sum(spent_cents) + tradings.sum(player_takings)
    invariant every earlier, done in tradings {
      Int(done.good) == earlier
        and done.top_up == top_ups[earlier]
        and tradings[..earlier].sum(top_up_cents) == top_ups[..earlier].sum(spent_cents)
    }

    good = market.good
    market.post(@askings[Int(good)])
    shoppers = cast.deal_shoppers(@seed, @day, good)
    visits = trading.open_for_the_day(edit @ledger, good, stalls(market), shoppers)
    @squeezes.append(squeezes_in(visits, @day, good))
    restock(edit @ledger, market)
    tradings.push(Trading { good, top_up: top_ups[Int(good)], visits })
  }

  tradings
}

spec fn is_fair(trading: Trading, market: Market) -> Bool {
  board = market.history[market.history.size - 1]
  trading.good == market.good and every visit in trading.visits {
    if visit.sale is some(sale) {
      sale.price <= visit.shopper.budget
        and board.has(Listing { seller: sale.seller, price: sale.price })
        and if sale.sourced is some(real) { board.has(real) }
    }
  }
}

spec fn receipts(trading: Trading) -> Int { trading.visits.sum(paid_cents) }

spec fn player_takings(trading: Trading) -> Int {
  trading.visits.sum(visit => takings(visit, :you))
}

spec fn top_up_cents(trading: Trading) -> Int { trading.top_up.paid.units }

// It bought no more than was missing or than the cash would pay for, and is only short of cash.
spec fn TopUp.fills(self, missing: Int, good: Good, cash: Int) -> Bool {
  left = cash - @paid.units
  @paid.units == @bought * good.cost.units
    and @short >= 0
    and @bought + @short == max(missing, 0)
    and left >= 0
    and (@short == 0 or left < good.cost.units)
}

spec fn spent_cents(top_up: TopUp) -> Int { top_up.paid.units }

// Fills the player's standing orders, in the board's order.
fn top_up_all(edit ledger: Ledger, levels: [Level; Good.all.size]) -> List<TopUp> {
  claim result.size == Good.all.size
  claim ledger.invested == old ledger.invested
  claim ledger.paid_by_shoppers == old ledger.paid_by_shoppers
  claim ledger.cash(:you).units == (old ledger).cash(:you).units - result.sum(spent_cents)
  claim every good: Good {
    had = (old ledger).stock(:you, good)
    cash = (old ledger).cash(:you).units - result[..Int(good)].sum(spent_cents)
    result[Int(good)].fills(levels[Int(good)] - had, good, cash)
      and ledger.stock(:you, good) == had + result[Int(good)].bought
  }

  var top_ups = List<TopUp>()
  for at, good in Good.all {
    invariant top_ups.size == at
    invariant ledger.cash(:you).units == (old ledger).cash(:you).units - top_ups.sum(spent_cents)
    invariant every each: Good {
      had = (old ledger).stock(:you, each)
      if Int(each) < at {
        cash = (old ledger).cash(:you).units - top_ups[..Int(each)].sum(spent_cents)
        top_ups[Int(each)].fills(levels[Int(each)] - had, each, cash)
          and ledger.stock(:you, each) == had + top_ups[Int(each)].bought
      } else {
        ledger.stock(:you, each) == had
      }
    }

    top_ups.push(top_up(edit ledger, good, levels[Int(good)]))
  }

  top_ups
}

fn top_up(edit ledger: Ledger, good: Good, level: Level) -> TopUp {
  claim result.fills(level - (old ledger).stock(:you, good), good, (old ledger).cash(:you).units)
  claim gained(old ledger, ledger, :you, -result.paid.units, good, result.bought)
  claim every other: Seller { other == :you or is_untouched(old ledger, ledger, other) }

  wanted = max(level - ledger.stock(:you, good), 0)
  bought = min(wanted, ledger.affordable(:you, good.cost))
  ledger.buy_wholesale(:you, good, bought)
  TopUp { bought, paid: good.cost * bought, short: wanted - bought }
}

pub fn stars_of(market: Market, seller: Seller) -> Int {
  market.shops().first_where(shop => shop.seller == seller)?.stars else cast.player_stars
}

fn stalls(market: Market) -> List<Stall> {
  yesterday = market.previous()
  market.latest().map(listing => {
    Stall(listing, stars_of(market, listing.seller), price_of(yesterday, listing.seller))
  })
}

fn squeezes_in(visits: [Visit], day: Int, good: Good) -> List<Squeeze> {
  visits.filter_map(visit => {
    sale = try visit.sale
    real = try sale.sourced
    if real.seller != :you or not sale.is_at_a_loss() { return none }
    Squeeze { day, good, robot: sale.seller, price: real.price }
  })
}

fn restock(edit ledger: Ledger, market: Market) {
  claim ledger.invested == old ledger.invested
  claim ledger.paid_by_shoppers == old ledger.paid_by_shoppers
  claim is_untouched(old ledger, ledger, :you)

  // Restocking only turns cash into stock, at the wholesale cost.
  claim every seller: Seller {
    worth(ledger, seller, market.good) == worth(old ledger, seller, market.good)
  }

  // A shelf is only left short if its robot can't pay for one more item.
  claim every shop in market.shops() {
    ledger.stock(shop.seller, market.good) >= shop.shelf
      or ledger.cash(shop.seller) < market.good.cost
  }

  for shop in market.shops() {
    wanted = shop.shelf - ledger.stock(shop.seller, market.good)
    count = min(wanted, ledger.affordable(shop.seller, market.good.cost))
    if count > 0 { ledger.buy_wholesale(shop.seller, market.good, count) }
  }
}

// A seller's cash plus what its stock of one good costs wholesale, in cents.
spec fn worth(ledger: Ledger, seller: Seller, good: Good) -> Int {
  ledger.cash(seller).units + ledger.stock(seller, good) * good.cost.units
}
