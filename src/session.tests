import ./goods

test "a line that's refused is explained, and changes nothing" {
  (line, answer) = each(
    ("buy 41 pencils", "At $0.50 each, you can afford 40.\n"),
    ("buy 1 from you", "There's no robot called You this season.\n"),
    ("price pencil", "Try: price pencil 2.40, or unlist pencil.\n"),
    ("study you", "There's no robot called You this season.\n"),
    ("study quill", "There's no robot called Quill this season.\n"),
    ("buy 401 from tally", "Tally has 400 in stock.\n"),
    ("buy 1 from legible", "Legible has 0 in stock.\n"),
    ("buy 9 from tally", "At $2.50 each, you can afford 8.\n"),
    (" ", ""),
  )
  var game = Game(1)
  expect respond(edit game, line) == Reply { text: answer }
  expect game == Game(1)
}

test "each evening command says what it did, and what it cost" {
  var game = Game(1)
  for (line, ending) in [
    ("buy 1 ruler", "Bought 1 ruler for $0.90. You have $19.10."),
    ("buy 5 from tally", "Bought 5 pencils from Tally for $12.50. You have $6.60."),
    ("price ruler 3", "Your rulers will be listed at $3.00."),
    ("price eraser 3", "at $3.00. You have none, so you'll buy one for each order."),
    ("unlist eraser", "Your erasers won't be listed."),
    ("study pencil", "That cost $2.00. You have $4.60."),
    ("study tally", "That cost $3.00. You have $1.60."),
    ("study pencil", "You've already paid for this today. You have $1.60."),
    ("study tally", "You've already paid for this today. You have $1.60."),
    ("study ruler", "That study costs $2.00, which is more than you have."),
  ] {
    expect respond(edit game, line).text.ends_with("{ending}\n")
  }

  expect game.price(:ruler) == 3.00 and game.price(:eraser) is none
}

test "a study is of the good or the robot that was paid for" {
  var game = Game(1)
  rulers = copy game.market(:ruler)
  expect respond(edit game, "study ruler").text.starts_with(studies.price_history(rulers))
  expect respond(edit game, "study ream").text.starts_with(studies.robot_ratios(rulers, :ream))
}

test "any line gets an answer in whole lines" (line: Text) {
  var game = Game(1)
  expect respond(edit game, line).text.ends_with("\n") or line.is_blank()
}

test "the formulas are told only in the last reply" (seed: Int, quits_early: Bool) {
  var game = Game(seed), shown = welcome(game)
  robots = game.markets.flat_map(market => market.shops().map(shop => "study {shop.seller.name}"))
  for line in ["help", "look", "study pencil"] + robots.first_items(6) + List.filled(29, "next") {
    reply = respond(edit game, line)
    expect not reply.is_last
    shown.add(reply.text)
  }

  expect not shown.contains("resets to") and not shown.contains("Loop")
  last = respond(edit game, if quits_early { "quit" } else { "next" })
  expect last.is_last and last.text.contains("resets to") and last.text.contains("Loop")
}

test "a good that's typed in place of a robot isn't said not to be a good" {
  var game = Game(1)
  good = each(goods.Good.all)
  expect respond(edit game, "buy 1 from {each(good.name, good.plural)}").text
    == "That isn't a robot. Type look to see their names.\n"
}
