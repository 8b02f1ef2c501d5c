import ./playing { after }
import ./session { respond }

test "a run of days has each day's news, and just the last board" {
  var game = Game(1), days = ""
  for _ in 0..3 {
    days.add(respond(edit game, "next").text.cut_text("\nGOOD").0)
  }

  expect after([each("next 3", "n 3")]).reply == "{days}\n{board(game)}"
}

test "a run of days ends with the season" {
  reply = after([each("next 99", "next 30", "next 9,223,372,036,854,775,807")]).reply
  expect reply.count("=== Day") == 30 and reply.count("Your stall:") == 1
  expect reply.contains("You close with $20.00.") and not reply.contains("Stopped")
}

test "a canceled order stops a run of days" {
  reply = after(["price pencil 1.00", "next 1000"]).reply
  expect reply.contains("\n\nStopped after 1 of 1,000 days.\nGOOD")
  expect reply.contains("Evening of day 1 ")
}

test "a loss stops a run of days, though every order was filled" {
  reply = after(["price pencil 2.50", "next", "buy 6 pencils", "price pencil 1", "next 2"]).reply
  expect reply.contains("pencil: You sold 1 pencil at $1.00, had none, and paid Tally $2.50")
  expect reply.contains("Stopped after 1 of 2 days.") and not reply.contains("You canceled")
}

test "a setback on the last day of a run, or of the season, doesn't cut it short" {
  reply = after(
    each(["next", "price pencil 1.00", "next 1"], ["next 29", "price pencil 1.00", "next 5"])
  ).reply
  expect reply.contains("You canceled") and not reply.contains("Stopped")
}

test "selling my own stock below wholesale doesn't stop a run of days" {
  reply = after(["keep 7 staplers", "price stapler 0.95 x cheapest", "next 3"]).reply
  expect reply.contains("stapler: You sold 6 staplers at $1.00.")
  expect reply.count("=== Day") == 3 and not reply.contains("Stopped")
  expect reply.ends_with("Evening of day 3 of 30. You have $30.61.\n")
}
