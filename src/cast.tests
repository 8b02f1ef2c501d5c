test "every good has three robots, and no name is used twice" (seed: Int) {
  markets = deal_markets(seed)
  expect markets.map(market => market.good) == Good.all
  names = Set.of(markets.flat_map(market => market.shops().map(shop => shop.seller)))
  expect names.size == 3 * Good.all.size and not names.has(:you)
}

test "a seed always deals the same season, and another seed a different one" {
  expect deal_markets(7) == deal_markets(7)
  expect deal_markets(7) != deal_markets(8)
  expect deal_shoppers(7, 1, :pencil) == deal_shoppers(7, 1, :pencil)
  expect deal_shoppers(7, 1, :pencil) != deal_shoppers(7, 2, :pencil)
}

test "budgets stay within sight of what a good is worth" (seed: Int, day: u8, good: Good) {
  shoppers = deal_shoppers(seed, day, good)
  expect 4 <= shoppers.size <= 7
  expect shoppers.all(shopper => good.cost * 2 <= shopper.budget <= good.cost * 16)
}

// These are what a squeeze at the prize's price rests on, whatever the player's strategy.
test "the pencil's middleman can pay a million, and crashes to where a shopper can buy" (
  seed: Int,
) {
  leader = deal_markets(seed)[Int(Good.pencil)].revealed_robots()[0]
  ceiling = leader.formula.ceiling else panic("it has to crash")
  expect leader.shop.shelf == 0 and leader.shop.starting_cash >= ceiling
  expect ceiling.mul_div(10_000, leader.formula.rate.units, :down) is some(lowest_peak)
    and lowest_peak > 1_000_000
  expect leader.formula.home <= Good.pencil.cost * 10
}
