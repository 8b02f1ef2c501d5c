// A day's shopping for one good: who buys from whom, and how sellers without stock deliver.
import ./goods { Good }
import ./ledger { Ledger, gained }
import ./money { Cash, Price }
import ./pricing { Listing }
import ./sellers { Seller }

// `limit` is the most that the seller will pay for a real item when it has none. Once it has taken
// the day's loss, it won't pay more than `price` either.
pub data Stall { seller: Seller, stars: Int, price: Price, limit: Price, took_a_loss: Bool = false }

// A picky shopper wants the most stars, and any other the lowest price. Each wants one item.
pub data Shopper { budget: Price, is_picky: Bool = false }

// `sourced` is the real listing that a seller without stock bought from.
pub data Sale { seller: Seller, price: Price, sourced: Listing? = none }

// What stops a seller from buying a real item. If several do, the first of these is given.
pub type Obstacle = over_limit | second_loss | short_of_cash

// `real` is the cheapest real item at the time.
pub type Reason = nobody_had_one | declined(real: Listing, Obstacle)

// An order that a seller without stock couldn't fill.
pub data Canceled { seller: Seller, reason: Reason }

pub data Visit { shopper: Shopper, canceled: List<Canceled>, sale: Sale? }

// Sellers believe their own prices, so on the day of a crash one that has no stock will still pay
// what it was asking yesterday. That loss is where the player's fortunes come from.
pub fn Stall.new(listing: Listing, stars: Int, yesterday: Price?) -> Stall {
  claim result.seller == listing.seller and result.price == listing.price and result.stars == stars
  claim result.limit
    == if yesterday is some(was) and was > listing.price { was } else { listing.price }
  claim not result.took_a_loss

  limit = max(listing.price, yesterday else listing.price)
  Stall { seller: listing.seller, stars, price: listing.price, limit }
}

// Serves the shoppers in turn, and returns what happened to each.
pub fn open_for_the_day(
  edit ledger: Ledger,
  good: Good,
  take stalls: List<Stall>,
  shoppers: [Shopper],
) -> List<Visit> {
  proved require every stall in stalls { not stall.took_a_loss }
  claim result.size == shoppers.size
  claim every at, visit in result { paid_cents(visit) <= shoppers[at].budget.units }
  claim ledger.paid_by_shoppers.units == old ledger.paid_by_shoppers.units + result.sum(paid_cents)
  claim result.map(visit => visit.shopper) == shoppers

  // Cash and stock move as the visits say, and in no other way.
  claim every seller: Seller { is_recorded_in(result, old ledger, ledger, seller, good) }

  // Shoppers, and sellers that need a real item, are charged the listed price.
  claim every visit in result {
    if visit.sale is some(sale) {
      is_listed(old stalls, sale.seller, sale.price)
        and if sale.sourced is some(real) { is_listed(old stalls, real.seller, real.price) }
    }
  }

  // Nobody leaves empty-handed if a stall within budget still has stock at the close.
  claim every visit in result {
    if visit.sale is none {
      every stall in old stalls {
        stall.price > visit.shopper.budget or ledger.stock(stall.seller, good) == 0
      }
    }
  }

  // No seller takes two losses, or pays more than its limit.
  claim every seller: Seller { losses(result, seller) <= 1 }
  claim every visit in result {
    if visit.sale is some(sale) and sale.sourced is some(real) {
      any stall in old stalls {
        stall.seller == sale.seller and real.price <= max(stall.limit, stall.price)
      }
    }
  }

  // A canceled order's reason is true of the losses and the cash that the earlier visits left.
  claim every at, visit in result {
    every order in visit.canceled { fits_the_day(order, old ledger, old stalls, result[..at]) }
  }

  var visits = List<Visit>()
  for shopper in shoppers {
    invariant stalls.size == (old stalls).size and every at, stall in stalls {
      stall == (old stalls)[at] or stall == Stall { ..(old stalls)[at], took_a_loss: true }
    }

    invariant every seller: Seller {
      losses(visits, seller) == 0
        or (losses(visits, seller) == 1
          and every stall in stalls { stall.seller != seller or stall.took_a_loss })
    }

    invariant every stall in stalls {
      if stall.took_a_loss { losses(visits, stall.seller) == 1 }
    }

    visit = serve(edit ledger, good, stalls, shopper)

    // A seller takes at most one loss on a good each day.
    if visit.sale is some(sale) and sale.is_at_a_loss() {
      for edit stall in stalls {
        if stall.seller == sale.seller { stall.took_a_loss = true }
      }
    }

    visits.push(visit)
  }

  visits
}

pub fn Sale.is_at_a_loss(self) -> Bool { @sourced is some(real) and real.price > @price }

spec fn losses(visits: [Visit], seller: Seller) -> Int {
  visits.count(visit => is_loss_for(visit, seller))
}

pub spec fn is_loss_for(visit: Visit, seller: Seller) -> Bool {
  sale = visit.sale else return false
  sale.seller == seller and sale.sourced is some(real) and real.price > sale.price
}

spec fn fits_the_day(order: Canceled, opening: Ledger, stalls: [Stall], earlier: [Visit]) -> Bool {
  :declined(real, obstacle) = order.reason else return true
  cash = opening.cash(order.seller).units + earlier.sum(visit => takings(visit, order.seller))
  any stall in stalls {
    stall.seller == order.seller
      and is_first_obstacle(obstacle, stall, real.price, losses(earlier, order.seller) > 0, cash)
  }
}

spec fn is_first_obstacle(
  obstacle: Obstacle,
  stall: Stall,
  cost: Price,
  took_a_loss: Bool,
  cash: Int,
) -> Bool {
  match obstacle {
    :over_limit => cost > stall.limit
    :second_loss => stall.price < cost <= stall.limit and took_a_loss
    :short_of_cash =>
      cost <= stall.limit and not took_a_loss and cost.units > cash + stall.price.units
  }
}

spec fn is_listed(stalls: [Stall], seller: Seller, price: Price) -> Bool {
  any stall in stalls { stall.seller == seller and stall.price == price }
}

spec fn is_recorded_in(
  visits: [Visit],
  before: Ledger,
  after: Ledger,
  seller: Seller,
  good: Good,
) -> Bool {
  cents = visits.sum(visit => takings(visit, seller))
  gained(before, after, seller, cents, good, -visits.sum(visit => items_taken(visit, seller)))
}

pub spec fn paid_cents(visit: Visit) -> Int {
  if visit.sale is some(sale) { sale.price.units } else { 0 }
}

// What a visit brings one seller, in cents, whether as the shopper's stall or as its source.
pub spec fn takings(visit: Visit, seller: Seller) -> Int {
  sale = visit.sale else return 0
  passed_on = if sale.sourced is some(real) { real.price.units } else { 0 }
  (if sale.seller == seller { sale.price.units - passed_on } else { 0 })
    + (if sale.sourced?.seller == seller { passed_on } else { 0 })
}

// How many items a visit takes off one seller's shelf.
pub spec fn items_taken(visit: Visit, seller: Seller) -> Int {
  Int(visit.sale is some(sale) and (sale.sourced?.seller else sale.seller) == seller)
}

// A tie in price is broken by the most stars, and a tie in stars by the lowest price.
spec fn Shopper.prefers(self, one: Stall, other: Stall) -> Bool {
  if @is_picky {
    one.stars > other.stars or (one.stars == other.stars and one.price < other.price)
  } else {
    one.price < other.price or (one.price == other.price and one.stars > other.stars)
  }
}

spec fn can_pay(ledger: Ledger, stall: Stall, cost: Price) -> Bool {
  cost <= stall.limit
    and (cost <= stall.price or not stall.took_a_loss)
    and cost.units <= ledger.cash(stall.seller).units + stall.price.units
}

spec fn can_deliver(ledger: Ledger, good: Good, stalls: [Stall], stall: Stall) -> Bool {
  ledger.stock(stall.seller, good) > 0 or any real in stalls {
    ledger.stock(real.seller, good) > 0 and can_pay(ledger, stall, real.price)
  }
}

// It's in stock, nothing in stock is cheaper, and it's only the player's if no robot's is as cheap.
spec fn is_best_source(ledger: Ledger, good: Good, stalls: [Stall], real: Listing) -> Bool {
  ledger.stock(real.seller, good) > 0
    and is_listed(stalls, real.seller, real.price)
    and every other in stalls {
      if ledger.stock(other.seller, good) > 0 {
        real.price <= other.price
          and if real.seller == :you and other.seller != :you { real.price < other.price }
      }
    }
}

spec fn has_order(canceled: [Canceled], stall: Stall) -> Bool {
  any order in canceled { order.seller == stall.seller }
}

spec fn is_true_reason(
  reason: Reason,
  ledger: Ledger,
  good: Good,
  stalls: [Stall],
  stall: Stall,
) -> Bool {
  match reason {
    :nobody_had_one => every other in stalls { ledger.stock(other.seller, good) == 0 }
    :declined(real, obstacle) => is_best_source(ledger, good, stalls, real)
      and is_first_obstacle(
        obstacle,
        stall,
        real.price,
        stall.took_a_loss,
        ledger.cash(stall.seller).units,
      )
  }
}

// The stall can deliver if its seller has this much cash, and the real item is still there.
spec fn cash_would_do(good: Good, stalls: [Stall], stall: Stall, real: Listing) -> Bool {
  every richer: Ledger {
    if richer.cash(stall.seller) >= real.price and richer.stock(real.seller, good) > 0 {
      can_deliver(richer, good, stalls, stall)
    }
  }
}

// The shopper tries each stall within budget, best first, until one delivers.
fn serve(edit ledger: Ledger, good: Good, stalls: [Stall], shopper: Shopper) -> Visit {
  claim paid_cents(result) <= shopper.budget.units
  claim ledger.paid_by_shoppers.units == old ledger.paid_by_shoppers.units + paid_cents(result)

  // Whoever pays gets an item.
  claim ledger.delivered_count(good)
    == old ledger.delivered_count(good) + Int(result.sale is not none)

  // The shopper buys at the best stall that's within budget and can deliver, if there's any.
  // Each better one has its canceled order recorded.
  claim result.shopper == shopper
  claim match result.sale {
    none => every stall in stalls {
      stall.price > shopper.budget
        or (not can_deliver(old ledger, good, stalls, stall) and has_order(result.canceled, stall))
    }
    some(sale) => any chosen in stalls {
      chosen.seller == sale.seller
        and chosen.price == sale.price
        and (if sale.sourced is some(real) { can_pay(old ledger, chosen, real.price) })
        and every other in stalls {
          if other.price <= shopper.budget and shopper.prefers(other, chosen) {
            not can_deliver(old ledger, good, stalls, other) and has_order(result.canceled, other)
          }
        }
    }
  }

  // A seller buys a real item just when it has none.
  claim if result.sale is some(sale) {
    (sale.sourced is none) == ((old ledger).stock(sale.seller, good) > 0)
      and if sale.sourced is some(real) { is_best_source(old ledger, good, stalls, real) }
  }

  // Cash and stock move as the visit says, and in no other way.
  claim every seller: Seller {
    gained(old ledger, ledger, seller, takings(result, seller), good, -items_taken(result, seller))
  }

  // An order is only canceled at a stall that can't deliver, and has the first reason that's true.
  // Cash is only blamed if more of it would have filled the order.
  claim every order in result.canceled {
    any stall in stalls {
      stall.seller == order.seller
        and stall.price <= shopper.budget
        and not can_deliver(old ledger, good, stalls, stall)
        and is_true_reason(order.reason, old ledger, good, stalls, stall)
        and if order.reason is :declined(real, :short_of_cash) {
          cash_would_do(good, stalls, stall, real)
        }
    }
  }

  // No stall's order is recorded twice.
  claim every seller: Seller {
    result.canceled.count(order => order.seller == seller)
      <= stalls.count(stall => stall.seller == seller)
  }

  var canceled = List<Canceled>()
  ranked = stalls.sorted_by(stall => shopper.rank(stall))
  for at, stall in ranked {
    invariant every seller: Seller {
      canceled.count(order => order.seller == seller)
        <= ranked[..at].count(each => each.seller == seller)
    }

    if stall.price > shopper.budget { continue }

    var sourced: Listing? = none
    if ledger.stock(stall.seller, good) == 0 {
      sourced = cheapest_real(ledger, good, stalls)
      if stall.reason_to_cancel(sourced, ledger.cash(stall.seller)) is some(reason) {
        canceled.push(Canceled { seller: stall.seller, reason })
        continue
      }
    }

    ledger.sell(stall.seller, good, stall.price, sourced)
    return Visit {
      shopper,
      canceled,
      sale: Sale { seller: stall.seller, price: stall.price, sourced },
    }
  }

  Visit { shopper, canceled, sale: none }
}

// Lower is better. Stalls that tie stay in the order that they're listed in.
fn Shopper.rank(self, stall: Stall) -> (Int, Int) {
  if @is_picky { (-stall.stars, stall.price.units) } else { (stall.price.units, -stall.stars) }
}

fn cheapest_real(ledger: Ledger, good: Good, stalls: [Stall]) -> Listing? {
  claim match result {
    some(real) => is_best_source(ledger, good, stalls, real)
    none => every stall in stalls { ledger.stock(stall.seller, good) == 0 }
  }

  stocked = stalls.filter(stall => ledger.stock(stall.seller, good) > 0)
  cheapest = try stocked.min_by(stall => (stall.price.units, stall.seller == :you))
  Listing { seller: cheapest.seller, price: cheapest.price }
}

// Returns none if the seller will buy the cheapest real item, and so fill the order.
fn Stall.reason_to_cancel(self, cheapest: Listing?, cash: Cash) -> Reason? {
  real = cheapest else return :nobody_had_one
  if real.price > @limit { return :declined(real, :over_limit) }
  if real.price > @price and @took_a_loss { return :declined(real, :second_loss) }
  if real.price - @price > cash { return :declined(real, :short_of_cash) }

  none
}
