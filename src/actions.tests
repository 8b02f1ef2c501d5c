// Commands with `all`. by_hand.tests compares them with the five commands, in random seasons.
import ./playing { after }
import ./session { respond }
import ./studies

test "a count with all is for each good" {
  expect after(["buy 2 all"]).reply == """
    Bought 2 pencils for $1.00. You have $19.00.
    Bought 2 erasers for $1.20. You have $17.80.
    Bought 2 notebooks for $2.40. You have $15.40.
    Bought 2 rulers for $1.80. You have $13.60.
    Bought 2 staplers for $4.00. You have $9.60.

    """
}

test "all may spend my last cent" {
  expect after(["buy 9 pencils", "buy 1 eraser", "buy 5 rulers", "buy 2 all"]).reply
    .ends_with("Bought 2 staplers for $4.00. You have $0.00.\n")
  expect after(["buy 5 staplers", "study all"]).reply
    .ends_with("That cost $2.00. You have $0.00.\n")
}

test "a price for all warns of just the goods that I neither have nor keep" {
  expect after(["keep 2 erasers", "buy 1 ruler", "price all 3"]).reply == """
    Your pencils will be listed at $3.00. You have none, so you'll buy one for each order.
    Your erasers will be listed at $3.00.
    Your notebooks will be listed at $3.00. You have none, so you'll buy one for each order.
    Your rulers will be listed at $3.00.
    Your staplers will be listed at $3.00. You have none, so you'll buy one for each order.

    """
}

test "a rule for all has its bounds and its warning for each good" {
  ending = "tomorrow, by your rule. You have none, so you'll buy one for each order."
  expect after(["PRICE ALL 1 x dearest min 5 max 200"]).reply == """
    Your pencils will be listed at $174.62 {ending}
    Your erasers will be listed at $22.21 {ending}
    Your notebooks will be listed at $200.00 {ending}
    Your rulers will be listed at $5.00 {ending}
    Your staplers will be listed at $5.00 {ending}

    """
}

test "two commands with all set the whole stall running" {
  expect after(["keep 3 all", "price all 0.95 x cheapest"]).reply == """
    Your pencils will be listed at $2.38 tomorrow, by your rule.
    Your erasers will be listed at $11.82 tomorrow, by your rule.
    Your notebooks will be listed at $116.64 tomorrow, by your rule.
    Your rulers will be listed at $3.48 tomorrow, by your rule.
    Your staplers will be listed at $1.00 tomorrow, by your rule.

    """
  expect after(["keep 3 all", "price all 0.95 x cheapest", "next"]).reply.ends_with("""
    Your stall: 2 pencils at $2.38, 2 erasers at $2.06, 3 notebooks at $138.80, 0 rulers at $3.48, 0 staplers at $1.00.
    Your pencils: 0.95 x cheapest, keep 3.
    Your erasers: 0.95 x cheapest, keep 3.
    Your notebooks: 0.95 x cheapest, keep 3.
    Your rulers: 0.95 x cheapest, keep 3.
    Your staplers: 0.95 x cheapest, keep 3.
    Evening of day 1 of 30. You have $32.04.

    """)
}

test "all isn't remembered as a group" {
  var game = after(["keep 3 all", "price all 5", "price pencil 0.95 x Tally"]).game
  expect respond(edit game, "look").text.contains(
    "Your stall: 0 pencils at $2.38, 0 erasers at $5.00, 0 notebooks at $5.00, 0 rulers at $5.00,"
      + " 0 staplers at $5.00.\nYour pencils: 0.95 x Tally, keep 3.\nYour erasers: keep 3.\n"
  )

  _ = respond(edit game, "unlist all")
  kept = Good.all.map(good => "Your {good.plural}: keep 3.\n").join("")
  expect respond(edit game, "look").text.contains("Your stall: empty.\n{kept}Evening")

  _ = respond(edit game, "keep 0 all")
  expect respond(edit game, "look").text.contains("Your stall: empty.\nEvening")
}

test "studying all is the five price histories, each with its receipt" {
  var game = Game(1), expected = ""
  for at, cash in ["$18.00", "$16.00", "$14.00", "$12.00", "$10.00"] {
    expected.add("{studies.price_history(game.markets[at])}That cost $2.00. You have {cash}.\n")
  }

  expect expected.starts_with("Every listing of pencils")
  expect respond(edit game, "study all").text == expected
}

test "studying all only needs the cash for what I haven't paid for today" {
  reply = after(["study ruler", "buy 5 staplers", "study all"]).reply
  expect reply.count("That cost $2.00.") == 4 and reply.ends_with("You have $0.00.\n")
  expect reply.contains("You've already paid for this today. You have $2.00.\n")
  expect after(["study ruler", "buy 21 pencils", "study all"]).reply
    == "Studying all the goods would cost $8.00, which is more than you have.\n"
}

test "with no cash left, I can read today's studies again, and no others" {
  var game = after(["buy 5 staplers", "study all"]).game
  receipt = "You've already paid for this today. You have $0.00.\n"
  histories = game.markets.map(market => studies.price_history(market) + receipt)
  expect respond(edit game, "study all").text == histories.join("")
  expect respond(edit game, "study Quill").text == "There's no robot called Quill this season.\n"
  expect respond(edit game, "study Tally").text
    == "That study costs $3.00, which is more than you have.\n"
}
