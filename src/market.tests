import ./playing { prices_of }

fn robot(seller: Seller, formula: Formula) -> Robot {
  Robot { shop: Shop { seller, stars: 3, shelf: 0, starting_cash: 0 }, formula }
}

test "two robots that follow each other spiral up, and crash" {
  var market = Market(:notebook, [
    robot(:acme, Formula { watch: :rival(:nib), rate: 2, home: 1.00, ceiling: 5.00 }),
    robot(:nib, Formula { watch: :rival(:acme), rate: 0.99, home: 1.00 }),
  ])
  for _ in 0..7 { market.post(none) }
  expect prices_of(market, :acme) == [1.00, 1.98, 1.98, 3.92, 3.92, 1.00, 1.00, 1.98]
  expect prices_of(market, :nib) == [0.99, 0.99, 1.96, 1.96, 3.88, 3.88, 0.99, 0.99]
}

test "a robot answers the player's price a day late" {
  var market =
    Market(:notebook, [robot(:acme, Formula { watch: :cheapest, rate: 0.9, home: 5.00 })])
  market.post(:fixed(2.00))
  market.post(none)
  market.post(none)
  expect prices_of(market, :acme) == [5.00, 5.00, 1.80, 5.00]
  expect prices_of(market, :you) == [2.00]
}

test "the player's rule answers a robot's price a day late" {
  var market = Market(:notebook, [robot(:acme, Formula { watch: :dearest, rate: 3, home: 1.00 })])
  for _ in 0..4 {
    market.post(:rule(pricing.Rule { watch: :rival(:acme), rate: 2, max: 10.00 }))
  }

  expect prices_of(market, :acme) == [1.00, 1.00, 6.00, 6.00, 30.00]
  expect prices_of(market, :you) == [2.00, 2.00, 10.00, 10.00]
}
