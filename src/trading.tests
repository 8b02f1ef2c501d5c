// You and Acme each have two pencils. Nib has none, and $100.
fn shelves() -> Ledger {
  var ledger = Ledger()
  for seller in [Seller.you, Seller.acme] {
    ledger.invest(seller, 1.00)
    ledger.buy_wholesale(seller, :pencil, 2)
  }

  ledger.invest(:nib, 100.00)
  ledger
}

fn stall(seller: Seller, stars: Int, price: Price, yesterday: Price? = none) -> Stall {
  Stall(Listing { seller, price }, stars, yesterday)
}

fn sales(edit ledger: Ledger, take stalls: List<Stall>, shoppers: [Shopper]) -> List<Sale?> {
  open_for_the_day(edit ledger, :pencil, stalls, shoppers).map(visit => visit.sale)
}

const plain = Shopper { budget: 5.00 }
const picky = Shopper { budget: 5.00, is_picky: true }

test "a plain shopper takes the lowest price, and a picky one the most stars" {
  var ledger = shelves()
  expect sales(edit ledger, [stall(:you, 4, 3.00), stall(:acme, 3, 2.00)], [plain, picky])
    == [Sale { seller: :acme, price: 2.00 }, Sale { seller: :you, price: 3.00 }]
}

test "a tie in price goes to the most stars, and a tie in stars to the lowest price" {
  var ledger = shelves()
  (mine, same_price, same_stars) =
    (stall(:you, 4, 2.00), stall(:acme, 3, 2.00), stall(:acme, 4, 2.01))
  (shopper, rival) = each((plain, same_price), (picky, same_stars))
  var stalls: List<Stall> = [mine, rival]
  if each(false, true) { stalls.reverse() }
  expect sales(edit ledger, stalls, [shopper]) == [Sale { seller: :you, price: 2.00 }]
}

test "a seller without stock prefers a robot's item to the player's at the same price" {
  var ledger = shelves()
  var stalls: List<Stall> = [stall(:you, 4, 2.00), stall(:acme, 3, 2.00), stall(:nib, 5, 3.00)]
  if each(false, true) { stalls.reverse() }
  expect sales(edit ledger, stalls, [picky])
    == [Sale { seller: :nib, price: 3.00, sourced: Listing { seller: :acme, price: 2.00 } }]
}

test "a shopper spends the whole budget, but not a cent more" {
  var ledger = shelves()
  expect sales(edit ledger, [stall(:you, 4, 5.00)], [plain, Shopper { budget: 4.99 }])
    == [Sale { seller: :you, price: 5.00 }, none]
}

test "a seller without stock buys the cheapest real item, and keeps the difference" {
  var ledger = shelves()
  expect sales(
    edit ledger,
    [stall(:you, 4, 3.00), stall(:acme, 3, 2.00), stall(:nib, 5, 4.50)],
    [picky],
  ) == [Sale { seller: :nib, price: 4.50, sourced: Listing { seller: :acme, price: 2.00 } }]
  expect ledger.cash(:nib) == 102.50 and ledger.stock(:acme, :pencil) == 1
}

test "two sellers without stock can't supply each other" {
  var ledger = shelves()
  visits =
    open_for_the_day(edit ledger, :pencil, [stall(:nib, 5, 2.00), stall(:ream, 5, 1.00)], [plain])
  expect visits[0].sale is none
    and visits[0].canceled.map(order => order.seller) == [Seller.ream, :nib]
  expect ledger.paid_by_shoppers == 0
}

test "after a crash, a seller pays up to yesterday's price, once" {
  var ledger = shelves()
  expect sales(edit ledger, [stall(:you, 4, 40.00), stall(:nib, 5, 2.00, 40.00)], [plain, plain])
    == [Sale { seller: :nib, price: 2.00, sourced: Listing { seller: :you, price: 40.00 } }, none]
  expect ledger.cash(:you) == 40.00 and ledger.cash(:nib) == 62.00
}

test "an order that costs more than the seller's limit or its cash is canceled" {
  var ledger = shelves()
  expect sales(edit ledger, [stall(:you, 4, 40.01), stall(:nib, 5, 2.00, 40.00)], [plain]) == [none]
  expect sales(edit ledger, [stall(:you, 4, 102.01), stall(:nib, 5, 2.00, 500.00)], [plain])
    == [none]
  expect sales(edit ledger, [stall(:you, 4, 102.00), stall(:nib, 5, 2.00, 500.00)], [plain])
    != [none]
  expect ledger.cash(:nib) == 0
}

test "a shopper whose order is canceled tries the next stall" {
  var ledger = shelves()
  expect sales(edit ledger, [stall(:you, 4, 3.00), stall(:nib, 5, 2.00)], [plain])
    == [Sale { seller: :you, price: 3.00 }]
}
