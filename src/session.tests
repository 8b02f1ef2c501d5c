test "a line that's refused is explained, and changes nothing" {
  (line, answer) = each(
    ("buy 41 pencils", "At $0.50 each, you can afford 40.\n"),
    ("buy 1 from you", "There's no robot called You this season.\n"),
    ("price pencil", "Try: price pencil 2.40, or unlist pencil.\n"),
    ("study you", "There's no robot called You this season.\n"),
    (" ", ""),
  )
  var game = Game(1)
  expect respond(edit game, line) == Reply { text: answer }
  expect game == Game(1)
}

test "any line gets an answer in whole lines" (line: Text) {
  var game = Game(1)
  expect respond(edit game, line).text.ends_with("\n") or line.is_blank()
}

test "the formulas are told only in the last reply" (seed: Int, quits_early: Bool) {
  var game = Game(seed), shown = welcome(game)
  robots = game.markets.flat_map(market => market.shops().map(shop => "study {shop.seller.name}"))
  for line in ["help", "look", "study pencil"] + robots.first_items(6) + List.filled(29, "next") {
    reply = respond(edit game, line)
    expect not reply.is_last
    shown.add(reply.text)
  }

  expect not shown.contains("resets to") and not shown.contains("Loop")
  last = respond(edit game, if quits_early { "quit" } else { "next" })
  expect last.is_last and last.text.contains("resets to") and last.text.contains("Loop")
}
