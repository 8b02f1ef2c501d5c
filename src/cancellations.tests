// What the news says of canceled orders in real seasons: first mine, and then the robots'.
import ./game { Game }
import ./playing { Played, after, after_ruler_squeezes, lines_with, my_cancellations, play }

test "an item that costs more than I asked is blamed on my prices, whether or not I have cash" {
  is_broke = each(false, true)
  var game = if is_broke { after(["buy 10 staplers"]).game } else { Game(1) }
  reply = play(edit game, ["price pencil 1.00", "next"])
  expect game.cash() == (if is_broke { 0 } else { 20.00 })
    and my_cancellations(reply) == [
      "pencil: You canceled 5 orders: Tally wanted $2.50, more than you asked today or yesterday.",
    ]
}

test "yesterday's price allows one loss, and the orders after it are blamed on that" {
  var game = Game(1)
  expect my_cancellations(play(edit game, ["price pencil 2.50", "next"])).is_empty()
  expect game.cash() == 20.00
  reply = play(edit game, ["price pencil 1.00", "next"])
  expect game.cash() == 18.50
    and my_cancellations(reply) == [
      "pencil: You canceled 6 orders: Tally wanted $2.50, and you had already taken today's loss.",
    ]
}

test "my prices are blamed when yesterday's was a cent too low" {
  Played { game, reply } = after(["price pencil 2.49", "next", "price pencil 1.00", "next"])
  expect game.cash() == 20.00
    and my_cancellations(reply) == [
      "pencil: You canceled 7 orders: Tally wanted $2.50, more than you asked today or yesterday.",
    ]
}

test "cash is blamed when I'm a cent short" {
  Played { game, reply } =
    after(["buy 37 pencils", "price ruler 100", "next", "price ruler 2.15", "next"])
  expect game.cash() == 1.50
    and my_cancellations(reply) == [
      "ruler: You canceled 3 orders: Jotter wanted $3.66, and you didn't have the cash.",
      "ruler: You canceled 1 order: Ream wanted $3.98, and you didn't have the cash.",
    ]
}

test "cash isn't blamed when today's loss took the last of it" {
  Played { game, reply } =
    after(["buy 37 pencils", "price ruler 100", "next", "price ruler 2.16", "next"])
  expect game.cash() == 0
    and my_cancellations(reply) == [
      "ruler: You canceled 2 orders: Jotter wanted $3.66, and you had already taken today's loss.",
      "ruler: You canceled 1 order: Ream wanted $3.98, and you had already taken today's loss.",
    ]
}

test "an item that costs more than I asked is blamed on my prices even after today's loss" {
  Played { game, reply } =
    after(["price notebook 4.80", "next", "price notebook 1.00", "next"], seed: 2)
  expect game.cash() == 16.44
    and my_cancellations(reply) == [
      "notebook: You canceled 3 orders: Tally wanted $4.68, and you had already taken today's loss.",
      "notebook: You canceled 2 orders: Gumdrop wanted $5.03, more than you asked today or yesterday.",
    ]
}

test "a robot that's broke isn't said to be haggling" {
  Played { game, reply } = after_ruler_squeezes(["427", "427", "427", "427"])
  expect game.day == 16 and game.cash() == 1433.84
  expect lines_with(reply, "ruler: ") == [
    "ruler: Foolscap canceled orders: it didn't have the cash to pay you $427.00.",
    "ruler: Jotter canceled orders rather than pay you $427.00.",
    "ruler: Ream canceled orders rather than pay you $427.00.",
    "ruler: 7 shoppers left with $1.90 to $10.08 unspent.",
  ]
}

test "a robot's cash is blamed from a cent more than it has, up to its limit" {
  (price, line) = each(
    ("427.81", "Foolscap canceled orders rather than pay you $427.81."),
    ("427.80", "Foolscap canceled orders: it didn't have the cash to pay you $427.80."),
    ("45.16", "Foolscap canceled orders: it didn't have the cash to pay you $45.16."),
    ("45.15", "SQUEEZE! Foolscap sold 1 ruler at $4.94, had none, and paid you $45.15 for it!"),
  )
  news = lines_with(after_ruler_squeezes(["427", "427", "427", price]).reply, "ruler: ")
  expect news[0] == "ruler: {line}" and news.count(each => each.contains("Foolscap")) == 1
}
