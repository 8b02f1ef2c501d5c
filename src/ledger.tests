fn with_pencils() -> Ledger {
  var ledger = Ledger()
  ledger.invest(:you, 10.00)
  ledger.buy_wholesale(:you, :pencil, 4)
  ledger
}

test "wholesale stock and fees are paid to suppliers" {
  var ledger = with_pencils()
  ledger.pay_fee(:you, 1.25)
  expect ledger.cash(:you) == 6.75 and ledger.paid_to_suppliers == 3.25
  expect ledger.stock(:you, :pencil) == 4 and ledger.stock(:you, :eraser) == 0
}

test "a seller can afford whole items only" {
  expect with_pencils().affordable(:you, 4.00) == 2
  expect with_pencils().affordable(:you, 4.01) == 1
}

test "a sale from stock takes one item off the shelf" {
  var ledger = with_pencils()
  ledger.sell(:you, :pencil, 3.00, none)
  expect ledger.cash(:you) == 11.00 and ledger.stock(:you, :pencil) == 3
}

test "a penniless seller without stock pays its source out of the shopper's money" {
  var ledger = with_pencils()
  ledger.sell(:acme, :pencil, 3.00, Listing { seller: :you, price: 2.75 })
  expect ledger.cash(:acme) == 0.25 and ledger.stock(:acme, :pencil) == 0
  expect ledger.cash(:you) == 10.75 and ledger.stock(:you, :pencil) == 3
}
