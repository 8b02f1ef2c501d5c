const yesterday: List<Listing> = [
  Listing { seller: :you, price: 5.00 },
  Listing { seller: :acme, price: 2.00 },
  Listing { seller: :nib, price: 9.00 },
  Listing { seller: :quill, price: 1.00 },
]

test "an undercutter goes below the cheapest seller, not counting itself" {
  formula = Formula { watch: :cheapest, rate: 0.95, home: 4.00 }
  expect formula.quote(:quill, yesterday) == Quote { price: 1.90, cause: :copied(:acme) }
  expect formula.quote(:acme, yesterday) == Quote { price: 0.95, cause: :copied(:quill) }
}

test "a robot that watches the dearest listing can be led by the player" {
  formula = Formula { watch: :dearest, rate: 2, home: 4.00 }
  expect formula.quote(:nib, yesterday) == Quote { price: 10.00, cause: :copied(:you) }
}

test "a markup is rounded to the nearest cent, and half a cent up" {
  expect Formula { watch: :rival(:nib), rate: 1.2706, home: 4.00 }.quote(:acme, yesterday).price
    == 11.44
  expect Formula { watch: :rival(:quill), rate: 1.005, home: 4.00 }.quote(:acme, yesterday).price
    == 1.01
  expect Formula { watch: :rival(:quill), rate: 1.0049, home: 4.00 }.quote(:acme, yesterday).price
    == 1.00
}

test "a price may touch the floor or the ceiling, and is reset a cent beyond" {
  formula = Formula { watch: :rival(:nib), home: 4.00, floor: 9.00, ceiling: 9.00 }
  reset = Quote { price: 4.00, cause: :reset }
  expect formula.quote(:acme, yesterday).price == 9.00
  expect Formula { ..formula, ceiling: 8.99 }.quote(:acme, yesterday) == reset
  expect Formula { ..formula, floor: 9.01 }.quote(:acme, yesterday) == reset
}

test "a price too large to count is a crash, even with no ceiling" {
  listings = [Listing { seller: :you, price: 92233720368547758.07 }]
  expect Formula { watch: :dearest, rate: 1.5, home: 4.00 }.quote(:acme, listings).cause == :reset
}

test "with nothing to watch, a robot asks its home price" {
  formula = Formula { watch: each(Watch.nobody, :rival(:ream), :rival(:acme)), rate: 2, home: 4.00 }
  expect formula.quote(:acme, yesterday) == Quote { price: 4.00, cause: :chosen }
}

test "the player's rule follows a robot, and never the player's own listing" {
  own = each(Price(0.01), 5.00, 99.00)
  listings = yesterday[1..] + [Listing { seller: :you, price: own }]
  expect Rule { watch: :cheapest, rate: 0.955 }.quote(listings)
    == Quote { price: 0.96, cause: :copied(:quill) }
  expect Rule { watch: :dearest, rate: 1.0005 }.quote(listings)
    == Quote { price: 9.00, cause: :copied(:nib) }
  expect Rule { watch: :rival(:acme), rate: 100 }.quote(listings)
    == Quote { price: 200.00, cause: :copied(:acme) }
  expect Rule { watch: :rival(each(Seller.you, :ream)), rate: 1 }.quote(listings) is none
}

test "of robots that tie, a rule follows the one that a robot would" {
  tied = [Listing { seller: :nib, price: 2.00 }, Listing { seller: :acme, price: 2.00 }]
  watch = each(Watch.cheapest, :dearest)
  expect Rule { watch, rate: 1 }.quote(tied) == Quote { price: 2.00, cause: :copied(:nib) }
  expect Formula { watch, home: 1.00 }.quote(:ream, tied).cause == :copied(:nib)
}

test "a rule's rounded price may touch a bound, and is held a cent beyond" {
  rule = Rule { watch: :rival(:nib), rate: each(RuleRate(0.9995), 1, 1.0005) }
  expect Rule { ..rule, min: 9.00, max: 9.00 }.quote(yesterday)
    == Quote { price: 9.00, cause: :copied(:nib) }
  expect Rule { ..rule, min: 9.01 }.quote(yesterday) == Quote { price: 9.01, cause: :held }
  expect Rule { ..rule, max: 8.99 }.quote(yesterday) == Quote { price: 8.99, cause: :held }
}

fn unbounded(price: Price, rate: RuleRate) -> Quote? {
  Rule { watch: :cheapest, rate }.quote([Listing { seller: :nib, price }])
}

test "a rule with no bounds is held at the least and greatest prices" {
  (least, greatest) = (Price(0.01), Price(92233720368547758.07))
  expect unbounded(0.49, 0.01) == Quote { price: least, cause: :held }
  expect unbounded(0.50, 0.01) == Quote { price: least, cause: :copied(:nib) }
  expect unbounded(greatest, 1) == Quote { price: greatest, cause: :copied(:nib) }
  expect unbounded(greatest, 1.0001) == Quote { price: greatest, cause: :held }
}
