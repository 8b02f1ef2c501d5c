import ./pricing { Listing }
import ./trading { Canceled, Shopper }

fn visit(sale: Sale?, budget: Price = 5.00, take canceled: List<Canceled> = []) -> Visit {
  Visit { shopper: Shopper { budget }, canceled, sale }
}

test "the player's sales and the shoppers who left are news, and a robot's sales aren't" {
  mine = visit(Sale { seller: :you, price: 2.00 })
  expect stories(:pencil, [
    mine,
    visit(Sale { seller: :nib, price: 3.00 }),
    mine,
    visit(none, 1.50),
    visit(none, 1.25),
  ]) == ["You sold 2 pencils at $2.00.", "2 shoppers left with $1.25 to $1.50 unspent."]
}

test "a squeeze is announced, and so is one that asked too much" {
  real = Listing { seller: :you, price: 90.00 }
  squeeze = visit(Sale { seller: :nib, price: 3.00, sourced: real })
  refused = visit(none, canceled: [Canceled { seller: :nib, cheapest_real: real }])
  expect stories(:ruler, [squeeze, refused]) == [
    "SQUEEZE! Nib sold 1 ruler at $3.00, had none, and paid you $90.00 for it!",
    "1 shopper left with $5.00 unspent.",
  ]
  expect stories(:ruler, [refused])[0] == "Nib canceled orders rather than pay you $90.00."
}

test "losing three quarters of a price is a crash" {
  expect [change(none, 1), change(4, 4), change(4, 4.01), change(4, 1.01), change(4, 1)]
    == ["new", "", "up", "down", "CRASH"]
}
