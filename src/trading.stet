// A day's shopping for one good: who buys from whom, and how sellers without stock deliver.
import ./goods { Good }
import ./ledger { Ledger }
import ./money { Price }
import ./pricing { Listing }
import ./sellers { Seller }

// `limit` is the most that the seller will pay for a real item when it has none.
pub data Stall { seller: Seller, stars: Int, price: Price, limit: Price }

// A picky shopper wants the most stars, and any other the lowest price. Each wants one item.
pub data Shopper { budget: Price, is_picky: Bool = false }

// `sourced` is the real listing that a seller without stock bought from.
pub data Sale { seller: Seller, price: Price, sourced: Listing? = none }

// An order that a seller without stock couldn't fill, and the cheapest real item at the time.
pub data Canceled { seller: Seller, cheapest_real: Listing? }

pub data Visit { shopper: Shopper, canceled: List<Canceled>, sale: Sale? }

// Sellers believe their own prices, so on the day of a crash one that has no stock will still pay
// what it was asking yesterday. That loss is where the player's fortunes come from.
pub fn Stall.new(listing: Listing, stars: Int, yesterday: Price?) -> Stall {
  limit = max(listing.price, yesterday else listing.price)
  Stall { seller: listing.seller, stars, price: listing.price, limit }
}

// Serves the shoppers in turn, and returns what happened to each.
pub fn open_for_the_day(
  edit ledger: Ledger,
  good: Good,
  take stalls: List<Stall>,
  shoppers: [Shopper],
) -> List<Visit> {
  claim result.size == shoppers.size
  claim every at, visit in result { paid_cents(visit) <= shoppers[at].budget.units }
  claim ledger.paid_by_shoppers.units == old ledger.paid_by_shoppers.units + result.sum(paid_cents)

  var visits = List<Visit>()
  for shopper in shoppers {
    visit = serve(edit ledger, good, stalls, shopper)

    // A seller takes at most one loss on a good each day.
    if visit.sale is some(sale) and sale.is_at_a_loss() {
      for edit stall in stalls {
        if stall.seller == sale.seller { stall.limit = stall.price }
      }
    }

    visits.push(visit)
  }

  visits
}

pub fn Sale.is_at_a_loss(self) -> Bool { @sourced is some(real) and real.price > @price }

spec fn paid_cents(visit: Visit) -> Int {
  if visit.sale is some(sale) { sale.price.units } else { 0 }
}

// The shopper tries each stall within budget, best first, until one delivers.
fn serve(edit ledger: Ledger, good: Good, stalls: [Stall], shopper: Shopper) -> Visit {
  claim paid_cents(result) <= shopper.budget.units
  claim ledger.paid_by_shoppers.units == old ledger.paid_by_shoppers.units + paid_cents(result)

  // Whoever pays gets an item, and nobody leaves without one that's in stock and within budget.
  claim ledger.delivered_count(good)
    == old ledger.delivered_count(good) + Int(result.sale is not none)
  claim if result.sale is none {
    every stall in stalls {
      stall.price > shopper.budget or (old ledger).stock(stall.seller, good) == 0
    }
  }

  var canceled = List<Canceled>()
  for stall in stalls.sorted_by(stall => shopper.rank(stall)) {
    if stall.price > shopper.budget { continue }

    var sourced: Listing? = none
    if ledger.stock(stall.seller, good) == 0 {
      sourced = cheapest_real(ledger, good, stalls)
      if not (sourced is some(real) and stall.will_pay(real.price, ledger)) {
        canceled.push(Canceled { seller: stall.seller, cheapest_real: sourced })
        continue
      }
    }

    ledger.sell(stall.seller, good, stall.price, sourced)
    return Visit {
      shopper,
      canceled,
      sale: Sale { seller: stall.seller, price: stall.price, sourced },
    }
  }

  Visit { shopper, canceled, sale: none }
}

// Lower is better. Stalls that tie stay in the order that they're listed in.
fn Shopper.rank(self, stall: Stall) -> (Int, Int) {
  if @is_picky { (-stall.stars, stall.price.units) } else { (stall.price.units, -stall.stars) }
}

fn cheapest_real(ledger: Ledger, good: Good, stalls: [Stall]) -> Listing? {
  stocked = stalls.filter(stall => ledger.stock(stall.seller, good) > 0)
  cheapest = try stocked.min_by(stall => stall.price)
  Listing { seller: cheapest.seller, price: cheapest.price }
}

fn Stall.will_pay(self, cost: Price, ledger: Ledger) -> Bool {
  cost <= @limit and cost - @price <= ledger.cash(@seller)
}
