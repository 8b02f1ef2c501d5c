test "a line that's refused is explained, and changes nothing" {
  (line, answer) = each(
    ("buy 41 pencils", "At $0.50 each, you can afford 40.\n"),
    ("buy 1 from you", "There's no robot called You this season.\n"),
    ("price pencil", "Try: price pencil 2.40, or unlist pencil.\n"),
    ("study you", "There's no robot called You this season.\n"),
    (" ", ""),
  )
  var game = Game(1)
  expect respond(edit game, line) == Reply { text: answer }
  expect game == Game(1)
}

test "any line gets an answer in whole lines" (line: Text) {
  var game = Game(1)
  expect respond(edit game, line).text.ends_with("\n") or line.is_blank()
}
