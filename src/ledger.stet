// Who has what. Money and stock only move through this module, so its claims cover the whole game.
import ./goods { Good }
import ./money { Cash, Price }
import ./pricing { Listing }
import ./sellers { Seller }

type Tally = [Size; Good.all.size]  // A count for each good.

const nothing: Tally = [0; Good.all.size]

data Account { cash: Cash = 0, stock: Tally = nothing }

pub type Ledger {
  accounts: [Account; Seller.all.size],
  pub readonly invested: Cash = 0,
  pub readonly paid_by_shoppers: Cash = 0,
  pub readonly paid_to_suppliers: Cash = 0,
  supplied: Tally = nothing,
  delivered: Tally = nothing,
}
  // No cent appears or vanishes.
  claim @accounts.sum(account => account.cash) + @paid_to_suppliers == @invested + @paid_by_shoppers
  // Every item came from the wholesaler, and is either on one shelf or with one shopper.
  claim every good in 0..Good.all.size {
    @accounts.sum(account => account.stock[good]) + @delivered[good] == @supplied[good]
  }

  // Money comes in only as starting cash or from a shopper, and leaves only for stock or a study.
  claim every method except [invest] { @invested == old @invested }
  claim every method except [sell] { @paid_by_shoppers == old @paid_by_shoppers }
  claim every method except [pay_fee, buy_wholesale] {
    @paid_to_suppliers == old @paid_to_suppliers
  }

// The seller has gained this many cents and items of one good, and nothing else of its has changed.
pub spec fn gained(
  before: Ledger,
  after: Ledger,
  seller: Seller,
  cents: Int,
  good: Good,
  items: Int,
) -> Bool {
  after.cash(seller).units == before.cash(seller).units + cents and every each: Good {
    after.stock(seller, each) == before.stock(seller, each) + if each == good { items } else { 0 }
  }
}

pub spec fn is_untouched(before: Ledger, after: Ledger, seller: Seller) -> Bool {
  after.cash(seller) == before.cash(seller)
    and every good: Good { after.stock(seller, good) == before.stock(seller, good) }
}

pub fn Ledger.new() -> Ledger { Ledger { accounts: [Account {}; Seller.all.size] } }

pub fn Ledger.cash(self, seller: Seller) -> Cash { @accounts[Int(seller)].cash }

pub fn Ledger.stock(self, seller: Seller, good: Good) -> Size {
  @accounts[Int(seller)].stock[Int(good)]
}

pub fn Ledger.delivered_count(self, good: Good) -> Size { @delivered[Int(good)] }

// How many items the seller has the cash for. Dividing can't overflow, whatever count is asked for.
pub fn Ledger.affordable(self, seller: Seller, price: Price) -> Int {
  claim result * price.units <= @cash(seller).units < (result + 1) * price.units

  @cash(seller).units / price.units
}

// Gives a seller its starting cash.
pub fn Ledger.invest(edit self, seller: Seller, amount: Cash) {
  claim @invested == old @invested + amount

  @accounts[Int(seller)].cash += amount
  @invested += amount
}

pub fn Ledger.pay_fee(edit self, seller: Seller, fee: Price) {
  proved require fee <= @cash(seller)
  claim @cash(seller) == old @cash(seller) - fee
  claim every other: Seller { other == seller or @cash(other) == (old self).cash(other) }
  claim every anyone: Seller {
    every good: Good { @stock(anyone, good) == (old self).stock(anyone, good) }
  }

  @accounts[Int(seller)].cash -= fee
  @paid_to_suppliers += fee
}

pub fn Ledger.buy_wholesale(edit self, buyer: Seller, good: Good, count: Size) {
  proved require count <= @affordable(buyer, good.cost)
  claim gained(old self, self, buyer, -good.cost.units * count, good, count)
  claim every other: Seller { other == buyer or is_untouched(old self, self, other) }

  total = good.cost * count
  @accounts[Int(buyer)].cash -= total
  @paid_to_suppliers += total
  @accounts[Int(buyer)].stock[Int(good)] += count
  @supplied[Int(good)] += count
}

pub fn Ledger.trade(
  edit self,
  buyer: Seller,
  seller: Seller,
  good: Good,
  count: Size,
  price: Price,
) {
  proved require buyer != seller
  proved require count <= @stock(seller, good) and count <= @affordable(buyer, price)
  claim gained(old self, self, buyer, -price.units * count, good, count)
  claim gained(old self, self, seller, price.units * count, good, -count)
  claim every other: Seller {
    other == buyer or other == seller or is_untouched(old self, self, other)
  }

  total = price * count
  @accounts[Int(buyer)].cash -= total
  @accounts[Int(seller)].cash += total
  @accounts[Int(seller)].stock[Int(good)] -= count
  @accounts[Int(buyer)].stock[Int(good)] += count
}

// Takes a shopper's money and hands over one item. A seller without stock names a `source`, and
// buys the item from it in between, so the shopper's money can go toward that.
pub fn Ledger.sell(edit self, seller: Seller, good: Good, price: Price, source: Listing?) {
  proved require match source {
    none => @stock(seller, good) > 0
    some(real) => real.seller != seller
      and @stock(real.seller, good) > 0
      and real.price <= @cash(seller) + price
  }

  claim @paid_by_shoppers == old @paid_by_shoppers + price
  claim @delivered_count(good) == old @delivered_count(good) + 1

  // The seller gets the shopper's money, and pays its source, whose shelf the item comes from.
  claim match source {
    none => gained(old self, self, seller, price.units, good, -1)
    some(real) => gained(old self, self, seller, price.units - real.price.units, good, 0)
      and gained(old self, self, real.seller, real.price.units, good, -1)
  }

  claim every other: Seller {
    other == seller or other == source?.seller or is_untouched(old self, self, other)
  }

  @accounts[Int(seller)].cash += price
  @paid_by_shoppers += price
  if source is some(real) { @trade(seller, real.seller, good, 1, real.price) }
  @accounts[Int(seller)].stock[Int(good)] -= 1
  @delivered[Int(good)] += 1
}
