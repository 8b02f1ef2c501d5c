test "a formula is told in words" {
  expect describe(Formula { watch: :nobody, home: 2.50 }) == "always asks $2.50"
  expect describe(Formula { watch: :rival(:nib), rate: 0.9983, home: 3.00 }) == "asks 0.9983 x Nib"
  expect describe(Formula { watch: :cheapest, rate: 0.9, home: 3.00, floor: 1.00, ceiling: 50.00 })
    == "asks 0.9 x the cheapest rival, and below $1.00 or above $50.00 resets to $3.00"
}

test "a bubble is told with its peak, its start and its loop" {
  trail: List<Link> = [
    Link { position: 13, seller: :acme, price: 90.00 },
    Link { position: 12, seller: :nib, price: 45.00 },
    Link { position: 11, seller: :acme, price: 50.00 },
    Link { position: 10, seller: :you, price: 25.00 },
  ]
  expect bubble_lines(Bubble { trail, last_position: 14 }, 20) == [
    "  Bubble: Acme reached $90.00 on day 3. It was gone by day 5.",
    "    Start: you asked $25.00 on day 0.",
    "    Loop: Acme copied Nib, who copied Acme, x1.800 every 2 days.",
  ]
  expect bubble_lines(Bubble { trail: trail[2..], last_position: 11 }, 12) == [
    "  Bubble: Acme reached $50.00 on day 1. It lasted to the close.",
    "    Start: you asked $25.00 on day 0.",
    "    No full loop: Acme copied you.",
  ]
}

expect [rank(20), rank(20.01), rank(200)] == ["Blunt Pencil", "Honest Stationer", "Sharp Pencil"]
