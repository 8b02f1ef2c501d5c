// Lines that are refused, whether they're mistyped or can't be carried out.
import ./commands { Mistake }
import ./game { Game }
import ./goods { Good }
import ./playing { after }
import ./session { Reply, respond }

test "a line that's refused is explained, and changes nothing" {
  (line, answer) = each(
    ("buy 41 pencils", "At $0.50 each, you can afford 40.\n"),
    ("buy 1 from you", "There's no robot called You this season.\n"),
    ("price pencil", "Try: price pencil 2.40, or unlist pencil.\n"),
    ("study you", "There's no robot called You this season.\n"),
    ("study quill", "There's no robot called Quill this season.\n"),
    ("buy 401 from tally", "Tally has 400 in stock.\n"),
    ("buy 1 from legible", "Legible has 0 in stock.\n"),
    ("buy 9 from tally", "At $2.50 each, you can afford 8.\n"),
    (" ", ""),
  )
  var game = Game(1)
  expect respond(edit game, line) == Reply { text: answer }
  expect game == Game(1)
}

test "a line with several mistakes, or a word for a number, gets one piece of advice" {
  (line, advice) = each(
    ("buy 0 from bob", "That isn't a robot. Type look to see their names."),
    (
      "price pencil 0 x bob min 0",
      "A price is in dollars and whole cents, from 0.01 to 92,233,720,368,547,758.07.",
    ),
    ("price pencil 0 x bob min 3 max 2", "The min can't be above the max."),
    ("price pencil 0 x bob", "A rate is from 0.01 to 100, with four decimals at most."),
    ("price pony 1 x", "The goods are pencil, eraser, notebook, ruler and stapler."),
    ("buy ten pencils", "Try: buy 10 pencils, or buy 10 from ROBOT."),
    ("buy 1x pencils", "The number to buy has to be a whole number, 1 or more."),
    ("buy ten from Tally", "The number to buy has to be a whole number, 1 or more."),
    ("study all now", "Try: study pencil, or study ROBOT."),
  )
  expect after([line]).reply == "{advice}\n"
}

test "a good that's typed in place of a robot isn't said not to be a good" {
  var game = Game(1)
  good = each(Good.all)
  expect respond(edit game, "buy 1 from {each(good.name, good.plural)}").text
    == "That isn't a robot. Type look to see their names.\n"
}

test "a price with more than two decimals is refused, even if they're zeros" {
  var game = Game(1)
  _ = respond(edit game, "price pencil 2.40")
  before = copy game
  line = each(
    "price pencil 500.000",
    "price pencil $2.500",
    "price all 1.000",
    "price pencil 1 x Tally max 500.000",
    "price pencil 1 x Tally min 1.000",
  )
  expect respond(edit game, line) == Reply { text: "{Mistake.bad_price.advice}\n" }
  expect game == before and respond(edit game, "look").text.contains("0 pencils at $2.40.")
}

test "a bad rule, standing order or run of days is refused with advice, and changes nothing" {
  no_robot = "Your rule has to follow a robot that sells pencils. Type look to see their names."
  (line, advice) = each(
    ("price pencil 1 x Foolscap", no_robot),
    ("price pencil 1 x you", no_robot),
    ("price pencil 1 x Quill", no_robot),
    ("price pencil 0 x Tally", Mistake.bad_rate.advice),
    ("price pencil 100.0001 x Tally", Mistake.bad_rate.advice),
    ("price pencil 0.99999 x Tally", Mistake.bad_rate.advice),
    ("price pencil 1 x Tally min 3 max 2.99", Mistake.crossed_bounds.advice),
    ("price pencil 1 x Tally min 1 min 2", Mistake.rule_usage.advice),
    ("keep -1 pencils", Mistake.keep_usage.advice),
    ("keep pencils", Mistake.keep_usage.advice),
    ("next 0", Mistake.bad_days.advice),
  )
  var game = Game(1)
  _ = respond(edit game, "price pencil 0.95 x cheapest")
  if each(false, true) { _ = respond(edit game, "next") }  // Then I'm on the board too.
  (before, board) = (copy game, respond(edit game, "look"))
  expect respond(edit game, line) == Reply { text: "{advice}\n" }
  expect game == before and respond(edit game, "look") == board
}

test "a command with all is refused whole, with one line of advice" {
  too_dear = "At $5.20 for one of each good, you can afford 3 of each."
  no_robot = "No robot sells every good, so a rule for all has to follow cheapest or dearest."
  (line, advice) = each(
    ("buy 0 all", Mistake.bad_count.advice),
    ("price all 0 x cheapest", Mistake.bad_rate.advice),
    ("keep all", Mistake.keep_usage.advice),
    ("buy 2 from all", Mistake.unknown_robot.advice),
    ("price pencil 1 x all", Mistake.unknown_watch.advice),
    ("price all 1 x all", Mistake.unknown_watch.advice),
    ("buy all pencils", Mistake.buy_usage.advice),
    ("buy 4 all", too_dear),  // Only the staplers would be refused.
    ("buy 9,223,372,036,854,775,807 all", too_dear),
    ("price all 1 x Tally", no_robot),  // The pencils would go through.
    ("price all 1 x you", no_robot),
  )
  var game = Game(1)
  expect respond(edit game, line) == Reply { text: "{advice}\n" }
  expect game == Game(1)
}
