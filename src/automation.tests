// A stall that runs itself: first standing orders, then rules, and then both.
import ./game { Game }
import ./playing { Played, after, lines_with, prices_of }
import ./session { respond }

test "a standing order buys nothing when it's typed, and is replaced or ended by another" {
  var game = Game(1)
  expect respond(edit game, "keep 1000 pencils").text
    == "Your pencils will be topped up to 1,000 as each day begins.\n"
  expect respond(edit game, "look").text.ends_with(
    "Your stall: empty.\nYour pencils: keep 1,000.\nEvening of day 0 of 30. You have $20.00.\n"
  )
  expect respond(edit game, "keep 0 pencils").text == "Your pencils won't be topped up.\n"
  expect game == Game(1)
  expect lines_with(
    after(["keep 9 pencils", "keep 2 pencils", "unlist pencil", "next"]).reply,
    ": You ",
  ) == ["pencil: You restocked 2 for $1.00."]
}

test "every good is topped up in the board's order, before any shopper comes" {
  reply = after([
    "keep 7 staplers", "keep 7 notebooks", "keep 7 pencils", "price pencil 2.40", "next",
  ]).reply
  expect lines_with(reply, ": You ") == [
    "pencil: You restocked 7 for $3.50.",
    "pencil: You sold 1 pencil at $2.40.",
    "notebook: You restocked 7 for $8.40.",
    "stapler: You restocked 4 for $8.00.",
    "stapler: You couldn't afford 3 more.",
  ]
  expect reply.ends_with("""
    Your stall: 6 pencils at $2.40, 7 notebooks unlisted, 4 staplers unlisted.
    Your pencils: keep 7.
    Your notebooks: keep 7.
    Your staplers: keep 7.
    Evening of day 1 of 30. You have $2.50.

    """)
}

test "a surplus is left alone, and a shortfall doesn't stop a run of days" {
  reply = after(["buy 40 pencils", "keep 7 pencils", "keep 1 ruler", "next 2"]).reply
  expect lines_with(reply, ": You ") == List.filled<Text>(2, "ruler: You couldn't afford 1 more.")
  expect reply.contains("Your stall: 40 pencils unlisted.")
}

test "a good's news has my top-up, my sales, my canceled orders and the walkouts, in that order" {
  reply = after(["buy 9 staplers", "keep 9 pencils", "price pencil 1", "next 3"]).reply
  expect reply.contains("\nStopped after 1 of 3 days.\n") and reply.ends_with("You have $4.00.\n")
  expect lines_with(reply, "pencil: ") == [
    "pencil: You restocked 4 for $2.00.",
    "pencil: You couldn't afford 5 more.",
    "pencil: You sold 4 pencils at $1.00.",
    "pencil: You canceled 1 order: Tally wanted $2.50, more than you asked today or yesterday.",
    "pencil: 1 shopper left with $1.10 unspent.",
  ]
}

test "there's no warning that I have none of a good that I keep" {
  expect after(["keep 1 ruler", "price ruler 3"]).reply == "Your rulers will be listed at $3.00.\n"
  expect after(["keep 1 ruler", "price eraser 3"]).reply.contains("You have none")
  expect after(["keep 1 ruler", "keep 0 rulers", "price ruler 3"]).reply.contains("You have none")
}

test "a rule is held at its bounds" {
  Played { game, reply } =
    after(["price stapler 0.95 x cheapest max 9 min 3", "keep 7 staplers", "next 4"])
  expect prices_of(game.market(:stapler), :you) == [3.00, 3.00, 9.00, 3.00]
  expect game.ledger.stock(:you, :stapler) == 4 and game.cash() == 36.00
  expect reply.contains("\nYour staplers: 0.95 x cheapest, min $3.00, max $9.00, keep 7.\n")
}

test "the rule on losses treats my rule's price like one that I typed" {
  last = each("next 5", "next 1")
  reply = after(["price pencil 2.50", "next", "price pencil 0.4 x Tally", last]).reply
  expect lines_with(reply, ": You ") == [
    "pencil: You sold 1 pencil at $1.00, had none, and paid Tally $2.50 for it!",
    "pencil: You canceled 6 orders: Tally wanted $2.50, and you had already taken today's loss.",
  ]
  expect reply.contains("\nStopped after 1 of 5 days.\nGOOD") == (last == "next 5")
  expect reply.contains("Stopped") == (last == "next 5")
  expect reply.ends_with("Evening of day 2 of 30. You have $18.50.\n")
}

test "the board gives a rule's price for tomorrow, and just the parts that I set" {
  expect after([
    "price ruler 2 x Foolscap min 1",
    "keep 2 erasers",
    "price pencil 100 x dearest max 5,000",
    "next 2",
    "look",
  ]).reply
    .contains("""
      Your stall: 0 pencils at $5,000.00, 2 erasers unlisted, 0 rulers at $24.50.
      Your pencils: 100 x dearest, max $5,000.00.
      Your erasers: keep 2.
      Your rulers: 2 x Foolscap, min $1.00.
      Evening of day 2
      """)
}

test "a rule ends with another price or an unlist, and leaves the standing order" {
  (line, stall) = each(("price pencil 3", "0 pencils at $3.00"), ("unlist pencil", "empty"))
  expect after(["keep 7 pencils", "price pencil 2 x Tally"]).reply
    == "Your pencils will be listed at $5.00 tomorrow, by your rule.\n"
  expect after(["keep 7 pencils", "price pencil 2 x Tally", line, "look"]).reply
    .contains("Your stall: {stall}.\nYour pencils: keep 7.\n")
}

test "a rule and a standing order run the stall for five days" {
  var game = Game(1)
  expect respond(edit game, "price pencil 0.95 x cheapest").text
    == "Your pencils will be listed at $2.38 tomorrow, by your rule."
      + " You have none, so you'll buy one for each order.\n"
  _ = respond(edit game, "keep 7 pencils")
  expect game.cash() == 20.00

  reply = respond(edit game, "next 5").text
  expect reply.count("=== Day") == 5 and reply.count("GOOD") == 1
  for at, count in [7, 1, 4, 2, 5] {
    expect reply.contains("=== Day {at + 1} ===\npencil: You restocked {count} for ")
  }

  expect reply.ends_with("""
    Your stall: 4 pencils at $2.38.
    Your pencils: 0.95 x cheapest, keep 7.
    Evening of day 5 of 30. You have $46.20.

    """)
}
