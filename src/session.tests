import ./playing { after }

test "each evening command says what it did, and what it cost" {
  var game = Game(1)
  for (line, ending) in [
    ("buy 1 ruler", "Bought 1 ruler for $0.90. You have $19.10."),
    ("buy 5 from tally", "Bought 5 pencils from Tally for $12.50. You have $6.60."),
    ("price ruler 3", "Your rulers will be listed at $3.00."),
    ("price eraser 3", "at $3.00. You have none, so you'll buy one for each order."),
    ("unlist eraser", "Your erasers won't be listed."),
    ("study pencil", "That cost $2.00. You have $4.60."),
    ("study tally", "That cost $3.00. You have $1.60."),
    ("study pencil", "You've already paid for this today. You have $1.60."),
    ("study tally", "You've already paid for this today. You have $1.60."),
    ("study ruler", "That study costs $2.00, which is more than you have."),
  ] {
    expect respond(edit game, line).text.ends_with("{ending}\n")
  }

  expect game.price(:ruler) == 3.00 and game.price(:eraser) is none
}

test "a price may have commas and up to two decimals, and a rate may end in zeros" {
  (typed, listed) = each(
    ("500,000", "$500,000.00"),
    ("500.00", "$500.00"),
    ("500.0", "$500.00"),
    ("1.000 x Tally", "$2.50"),
    ("0.95000 x Tally", "$2.38"),
  )
  expect after(["price pencil 2.40", "price pencil {typed}", "look"]).reply
    .contains("0 pencils at {listed}.")
}

test "a study is of the good or the robot that was paid for" {
  var game = Game(1)
  rulers = copy game.market(:ruler)
  expect respond(edit game, "study ruler").text.starts_with(studies.price_history(rulers))
  expect respond(edit game, "study ream").text.starts_with(studies.robot_ratios(rulers, :ream))
}

test "a robot's study has a column for me, and shows the reset that my price caused" {
  lines =
    after(["price ruler 1000", "next 2", "study Foolscap"]).reply.lines().map(line => copy line)
  expect lines[1] == "DAY  PRICE     You  Jotter    Ream  cheapest  dearest"
  expect lines[10..12] == [
    "  1  $4.94       -  x1.350  x1.241    x1.350   x1.241",
    "  2  $3.98  x0.004  x1.087  x1.000    x1.087   x0.004",
  ]
}

test "any line gets an answer in whole lines" (line: Text) {
  var game = Game(1)
  expect respond(edit game, line).text.ends_with("\n") or line.is_blank()
}

test "the formulas are told only in the last reply" (seed: Int, quits_early: Bool) {
  var game = Game(seed), shown = guide.welcome(game)
  robots = game.markets.flat_map(market => market.shops().map(shop => "study {shop.seller.name}"))
  for line in ["help", "look", "study pencil"] + robots.first_items(6) + List.filled(29, "next") {
    reply = respond(edit game, line)
    expect not reply.is_last
    shown.add(reply.text)
  }

  expect not shown.contains("resets to") and not shown.contains("Loop")
  last = respond(edit game, if quits_early { "quit" } else { "next" })
  expect last.is_last and last.text.contains("resets to") and last.text.contains("Loop")
}
