// Deals a season from its seed: each good's robots, and each day's shoppers.
import random { Rng }
import ./goods { Good }
import ./market { Market, Robot, Shop }
import ./money { Cash, Price }
import ./pricing { Formula, Rate }
import ./sellers { Seller }
import ./trading { Shopper }

// The player ranks above the robots that hold stock, and below those that hold none.
const stockist_stars = 3
pub const player_stars = 4
const middleman_stars = 5

// The pencil's story is always the same, and these are shared out among the other goods.
type Plot = pair | ring | price_war | sleeper

pub fn deal_markets(seed: Int) -> List<Market> {
  claim result.size == Good.all.size and every at, market in result { Int(market.good) == at }
  claim every market in result { market.history.size == 1 }

  var dealer = Dealer { rng: random.new(seed), names: Seller.all.filter(seller => seller != :you) }
  var plots: List<Plot> = Plot.all
  dealer.rng.shuffle(edit dealer.names)
  dealer.rng.shuffle(edit plots)

  Good.all.map(good => {
    if good == :pencil { return Market(good, dealer.million_dollar_pencil()) }
    Market(good, match plots.pop() else panic("there's a plot for each good but the pencil") {
      :pair => dealer.pair(good.cost)
      :ring => dealer.ring(good.cost)
      :price_war => dealer.price_war(good.cost)
      :sleeper => dealer.sleeper(good.cost)
    })
  })
}

// The shoppers don't depend on what the player does. The first can always afford a robot that has
// just crashed, so a well-timed squeeze never fails by bad luck.
pub fn deal_shoppers(seed: Int, day: Int, good: Good) -> List<Shopper> {
  claim 4 <= result.size <= 7
  claim every shopper in result { good.cost * 2 <= shopper.budget <= good.cost * 16 }
  claim result[0].is_picky and result[0].budget >= good.cost * 10

  var rng = random.stream(seed, day * Good.all.size + Int(good))
  var shoppers: List<Shopper> = [
    Shopper { budget: costs(edit rng, good.cost, 10, 16), is_picky: true },
  ]
  for _ in 0..rng.between(3, 6) {
    shoppers.push(Shopper { budget: costs(edit rng, good.cost, 2, 9), is_picky: rng.below(3) == 0 })
  }

  shoppers
}

// A price from `low` to `high` times the wholesale cost.
fn costs(edit rng: Rng, cost: Price, low: Int, high: Int) -> Price {
  Price.units(rng.between(cost.units * low, cost.units * high))
}

fn stockist(seller: Seller, cost: Price, shelf: Size, formula: Formula) -> Robot {
  Robot {
    shop: Shop { seller, stars: stockist_stars, shelf, starting_cash: cost * (shelf + 100) },
    formula,
  }
}

fn middleman(seller: Seller, starting_cash: Cash, formula: Formula) -> Robot {
  Robot { shop: Shop { seller, stars: middleman_stars, shelf: 0, starting_cash }, formula }
}

type Dealer { rng: Rng, names: List<Seller> }

fn Dealer.three_names(edit self) -> (Seller, Seller, Seller) {
  [a, b, c] = @names.split_off(@names.size - 3) else panic("there are three names for each good")
  (a, b, c)
}

fn Dealer.rate(edit self, low: Rate, high: Rate) -> Rate {
  Rate.units(@rng.between(low.units / 100, high.units / 100) * 100)  // A whole percent.
}

fn Dealer.costs(edit self, cost: Price, low: Int, high: Int) -> Price {
  costs(edit @rng, cost, low, high)
}

// A middleman marks up a stockist, which keeps just under the middleman. Small, quick bubbles.
fn Dealer.pair(edit self, cost: Price) -> List<Robot> {
  (leader, shadow, undercutter) = @three_names()
  home = @costs(cost, 3, 4)
  ceiling = @costs(cost, 40, 70)
  [
    middleman(leader, ceiling * 5, Formula {
      watch: :rival(shadow),
      rate: @rate(1.5, 1.9),
      home,
      ceiling,
    }),
    stockist(shadow, cost, 8, Formula { watch: :rival(leader), rate: @rate(0.96, 0.99), home }),
    stockist(undercutter, cost, 3, Formula {
      watch: :cheapest,
      rate: @rate(0.9, 0.97),
      home,
      floor: cost,
    }),
  ]
}

// Three robots each mark up the next. The crash takes three days to go round.
fn Dealer.ring(edit self, cost: Price) -> List<Robot> {
  (first, second, third) = @three_names()
  home = @costs(cost, 3, 4)
  ceiling = @costs(cost, 200, 300)
  [
    middleman(first, ceiling * 3, Formula {
      watch: :rival(third),
      rate: @rate(1.4, 1.6),
      home,
      ceiling,
    }),
    middleman(second, ceiling * 4, Formula { watch: :rival(first), rate: @rate(1.4, 1.6), home }),
    stockist(third, cost, 8, Formula { watch: :rival(second), rate: @rate(1.05, 1.2), home }),
  ]
}

// Two stockists undercut each other until they sell below the wholesale cost.
fn Dealer.price_war(edit self, cost: Price) -> List<Robot> {
  (first, second, bystander) = @three_names()
  home = @costs(cost, 6, 8)
  floor = Price.units(cost.units / 2)
  ceiling = @costs(cost, 30, 50)
  [
    stockist(first, cost, 15, Formula { watch: :cheapest, rate: @rate(0.75, 0.85), home, floor }),
    stockist(second, cost, 15, Formula { watch: :rival(first), rate: @rate(0.75, 0.85), home }),
    middleman(bystander, ceiling * 3, Formula {
      watch: :dearest,
      rate: @rate(1.2, 1.5),
      home,
      ceiling,
    }),
  ]
}

// Nothing moves until the player lists high. It's a rehearsal for the pencil, at lower stakes.
fn Dealer.sleeper(edit self, cost: Price) -> List<Robot> {
  (anchor, undercutter, sleeper) = @three_names()
  home = @costs(cost, 4, 5)
  ceiling = @costs(cost, 400, 600)
  [
    stockist(anchor, cost, 12, Formula { watch: :nobody, home }),
    stockist(undercutter, cost, 3, Formula {
      watch: :rival(anchor),
      rate: @rate(0.85, 0.95),
      home,
    }),
    middleman(sleeper, ceiling * 3, Formula {
      watch: :dearest,
      rate: @rate(1.2, 1.4),
      home,
      ceiling,
    }),
  ]
}

// Left alone, this pair passes $1,000,000 and crashes late in the season. The lowest ceiling over
// the highest rate is above that, so the peak always is. But the middleman gets its pencils from
// the warehouse, unless the player has earned enough to buy all 400 on the night before the crash.
fn Dealer.million_dollar_pencil(edit self) -> List<Robot> {
  (warehouse, leader, shadow) = @three_names()
  cost = Good.pencil.cost
  home = @costs(cost, 6, 8)
  ceiling = Price(@rng.between(26, 30) * 100_000)
  [
    middleman(leader, 5_000_000, Formula { watch: :dearest, rate: @rate(2.1, 2.4), home, ceiling }),
    stockist(shadow, cost, 8, Formula { watch: :rival(leader), rate: 0.9983, home }),
    stockist(warehouse, cost, 400, Formula { watch: :nobody, home: 2.50 }),
  ]
}
