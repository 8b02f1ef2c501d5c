import ./money { Price }
import ./pricing { Listing }
import ./trading { Obstacle, Shopper }

fn visit(sale: Sale?, budget: Price = 5.00, take canceled: List<Canceled> = []) -> Visit {
  Visit { shopper: Shopper { budget }, canceled, sale }
}

test "the player's sales and the shoppers who left are news, and a robot's sales aren't" {
  mine = visit(Sale { seller: :you, price: 2.00 })
  expect stories(:pencil, [
    mine,
    visit(Sale { seller: :nib, price: 3.00 }),
    mine,
    visit(none, 1.50),
    visit(none, 1.25),
  ]) == ["You sold 2 pencils at $2.00.", "2 shoppers left with $1.25 to $1.50 unspent."]
}

test "a squeeze is announced, and so is one that asked too much" {
  real = Listing { seller: :you, price: 90.00 }
  squeeze = visit(Sale { seller: :nib, price: 3.00, sourced: real })
  refused = visit(none, canceled: [Canceled { seller: :nib, reason: :declined(real, :over_limit) }])
  expect stories(:ruler, [squeeze, refused]) == [
    "SQUEEZE! Nib sold 1 ruler at $3.00, had none, and paid you $90.00 for it!",
    "1 shopper left with $5.00 unspent.",
  ]
  expect stories(:ruler, [refused])[0] == "Nib canceled orders rather than pay you $90.00."
}

test "the player hears of each real item that it bought or supplied, and of its canceled orders" {
  (mine, nibs) = (Listing { seller: :you, price: 2.00 }, Listing { seller: :nib, price: 2.00 })
  (sale, story) = each(
    (
      Sale { seller: :nib, price: 2.00, sourced: mine },
      "Nib sold 1 ruler at $2.00, had none, and paid you $2.00 apiece.",
    ),
    (
      Sale { seller: :you, price: 3.00, sourced: nibs },
      "You sold 1 ruler at $3.00, had none, and paid Nib $2.00 apiece.",
    ),
    (
      Sale { seller: :you, price: 1.99, sourced: nibs },
      "You sold 1 ruler at $1.99, had none, and paid Nib $2.00 for it!",
    ),
    (
      Sale { seller: :ream, price: 1.99, sourced: nibs },
      "Ream sold 1 ruler at $1.99, had none, and paid Nib $2.00 for it!",
    ),
  )
  expect stories(:ruler, [visit(sale)]) == [story]

  // A robot's everyday resale isn't news, and nor is an order that it cancels over a robot's price.
  resale = Sale { seller: :ream, price: 3.00, sourced: nibs }
  orders = [
    Canceled { seller: :you, reason: :nobody_had_one },
    Canceled { seller: :acme, reason: :declined(nibs, :over_limit) },
  ]
  expect stories(:ruler, [visit(resale, canceled: orders), visit(resale, canceled: orders)])
    == ["You canceled 2 orders: nobody had a real one."]
}

test "the player's canceled orders are counted in order, between the sales and the walkouts" {
  (nibs, reams) = (Listing { seller: :nib, price: 2.00 }, Listing { seller: :ream, price: 2.00 })
  reasons: List<Reason> = [
    :declined(reams, :short_of_cash),
    :declined(nibs, :short_of_cash),
    :declined(reams, :short_of_cash),
    :declined(reams, :second_loss),
    :nobody_had_one,
  ]
  canceled = reasons.map(reason => visit(none, canceled: [Canceled { seller: :you, reason }]))
  expect stories(:ruler, canceled + [visit(Sale { seller: :you, price: 1.00 })]) == [
    "You sold 1 ruler at $1.00.",
    "You canceled 2 orders: Ream wanted $2.00, and you didn't have the cash.",
    "You canceled 1 order: Nib wanted $2.00, and you didn't have the cash.",
    "You canceled 1 order: Ream wanted $2.00, and you had already taken today's loss.",
    "You canceled 1 order: nobody had a real one.",
    "5 shoppers left with $5.00 unspent.",
  ]
}

test "a robot's canceled orders get one line, which blames its cash just when that stopped it" {
  (obstacle, line) = each(
    (Obstacle.over_limit, "Nib canceled orders rather than pay you $90.00."),
    (Obstacle.second_loss, "Nib canceled orders rather than pay you $90.00."),
    (Obstacle.short_of_cash, "Nib canceled orders: it didn't have the cash to pay you $90.00."),
  )
  reason = Reason.declined(Listing { seller: :you, price: 90.00 }, obstacle)
  refused = visit(none, canceled: [Canceled { seller: :nib, reason }])
  expect cancellation_stories([refused, refused]) == [line]
}

test "the news has each good's stories under the day" {
  var game = Game(1)
  game.buy_wholesale(:pencil, 6)
  game.set_price(:pencil, 2.40)
  tradings = game.play_day()
  expect news(game, tradings) == """

    === Day 1 ===
    pencil: You sold 1 pencil at $2.40.
    pencil: 4 shoppers left with $1.10 to $1.89 unspent.
    eraser: Blotter sold 1 eraser at $2.17, had none, and paid Gumdrop $19.83 for it!
    eraser: 5 shoppers left with $1.42 to $4.65 unspent.
    notebook: 7 shoppers left with $4.01 to $12.20 unspent.
    ruler: 2 shoppers left with $2.23 to $2.28 unspent.

    """
}
