import ./cast
import ./goods { Good }
import ./loops { best_laps, has_lap }
import ./market { Robot, Shop }
import ./pricing { Asking, Formula }

// Acme triples the dearest listing up to $100, and Nib matches Acme. A pencil is inflated above
// $10.
fn pair_after(player_prices: [Price?]) -> Market {
  shop = Shop { seller: :acme, stars: 5, shelf: 0, starting_cash: 0 }
  var market = Market(:pencil, [
    Robot { shop, formula: Formula { watch: :dearest, rate: 3, home: 2.00, ceiling: 100.00 } },
    Robot {
      shop: Shop { ..shop, seller: :nib },
      formula: Formula { watch: :rival(:acme), home: 2.00 },
    },
  ])
  for price in player_prices { market.post(price.map(amount => Asking.fixed(amount))) }
  market
}

test "a calm market has no bubbles" { expect find_bubbles(pair_after([none, none])).is_empty() }

test "each spiral is one bubble, traced through its loop to its start" {
  [first, second] = find_bubbles(pair_after(List.filled(12, none))) else panic("expected two")
  expect first.peak() == Link { position: 5, seller: :acme, price: 54.00 }
  expect first.start() == Link { position: 0, seller: :nib, price: 2.00 }
  expect first.last_position() == 7
  expect best_laps(first).map(lap => lap.map(link => link.seller)) == [[Seller.acme, :nib, :acme]]
  expect second.start() == Link { position: 7, seller: :acme, price: 2.00 }
}

test "a bubble that the player starts during another is told apart" {
  prices: List<Price?> = [none, 30.00, none, none, none, none]
  [pumped, natural] = find_bubbles(pair_after(prices)) else panic("expected two")
  expect best_laps(natural).size == 1
  expect pumped.peak() == Link { position: 3, seller: :acme, price: 90.00 }
  expect pumped.start() == Link { position: 2, seller: :you, price: 30.00 }
  expect best_laps(pumped).is_empty() and not has_lap(pumped)
}

test "a reset that the player causes starts a new trail, however high the player listed" {
  var prices = List.filled<Price?>(9, none)
  prices[3] = each(Price(34), 100, 9_000_000)
  [_, second] = find_bubbles(pair_after(prices)) else panic("expected two")
  expect second.peak() == Link { position: 9, seller: :acme, price: 18.00 }
  expect second.start() == Link { position: 5, seller: :acme, price: 2.00 }
}

// Acme and Nib take turns, from $20 on the first day to $90 on the last.
fn turns(first: Int, last: Int) -> Trail {
  List.filled_by(last - first + 1, age => Link {
    position: last - age,
    seller: if age % 2 == 0 { :acme } else { :nib },
    price: if age == 0 { 90.00 } else { 20.00 },
  })
}

test "of equal prices, the peak and a loop's lap take the earliest start, then the earliest day" {
  // They come in the order of their days, as find_bubbles gives them.
  [bubble] = gather([turns(2, 4), turns(1, 5), turns(1, 7)]) else panic("expected one")
  expect bubble.peak_trail() == turns(1, 5)
  expect best_laps(bubble).map(lap => lap[0].position) == [5]
}

test "every link is a real listing, and every inflated day is in a bubble" (
  seed: Int,
  good: Good,
  player_cents: [u16?; 30],
) {
  var market = cast.deal_markets(seed).remove(Int(good))
  for cents in player_cents {
    market.post(cents.map(amount => Asking.fixed(Price.units(Int(amount) + 1))))
  }

  bubbles = find_bubbles(market)

  for trail in bubbles.flat_map(bubble => bubble.trails) {
    for age, link in trail {
      expect link.position == trail[0].position - age
      expect price_of(market.history[link.position], link.seller) == link.price
    }
  }

  for position, listings in market.history {
    for listing in listings.filter(
      listing => listing.seller != :you and listing.price > good.cost * 20
    ) {
      expect bubbles.any(
        bubble => position <= bubble.last_position() and listing.price <= bubble.peak().price
      )
    }
  }
}
