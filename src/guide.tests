import ./playing { after, play }

const readme: [u8] = embed "../README.md"

test "the help has the commands that run the stall" {
  expect help().contains(each("0.95 x cheapest", "min 1.00", "max 3.00", "keep 7", "next 5"))
}

test "the help says that all may stand for a good" {
  expect help().contains("In place of a good you may write all") and help().contains("keep 7 all")
}

test "the help says just which loss stops a run of days" {
  said = after(["help"]).reply.words().list().join(" ")
  expect said.contains("you pay more for an item to fill an order than the shopper paid you")
  expect said.contains("Selling your own stock below wholesale doesn't stop a run")
  expect said.contains("A rule's min guards against that") and not said.contains("take a loss")
}

test "the first game in README.md runs as it's shown" {
  [_, opening, _, example, _] = readme.utf8_lossy()
      .split_text("```\n")
      .list()
      .map(part => copy part)
    else panic("expected two blocks")
  var game = Game(1), shown = ""
  expect welcome(game).ends_with("\n\n{opening}")
  for line in example.lines() {
    if line.strip_prefix("> ") is some(typed) { shown.add("{line}\n{play(edit game, [typed])}") }
  }

  expect shown == example and game.squeezes.size == 1
}
