// What the tests share for playing typed lines, and for reading what came of them.
import ./game { Game }
import ./market { Market, price_of }
import ./money { Price }
import ./sellers { Seller }
import ./session

pub data Played { game: Game, reply: Text }

// Types the lines, and returns the reply to the last.
pub fn play(edit game: Game, lines: [Str]) -> Text {
  var reply = ""
  for line in lines { reply = session.respond(edit game, line).text }
  reply
}

// The same in a new game.
pub fn after(lines: [Str], seed: Int = 1) -> Played {
  var game = Game(seed)
  reply = play(edit game, lines)
  Played { game, reply }
}

pub fn lines_with(text: Str, part: Str) -> List<Text> {
  text.lines().filter(line => line.contains(part)).map(line => copy line)
}

pub fn my_cancellations(reply: Str) -> List<Text> {
  lines_with(reply, ": You ").filter(line => line.contains("cancel"))
}

// Every price that the seller has listed, oldest first.
pub fn prices_of(market: Market, seller: Seller) -> List<Price> {
  market.history.filter_map(listings => price_of(listings, seller))
}

// Season 1, after earning some cash from notebooks, and then cornering a crash in rulers once at
// each of these prices. Foolscap pays $427.00 three times, which leaves it $40.21.
pub fn after_ruler_squeezes(prices: [Str]) -> Played {
  var game = Game(1)
  var reply = play(edit game, [
    "buy 16 notebooks", "price notebook 6", "next", "next",
    "price notebook 327", "next", "next", "unlist notebook",
  ])
  for price in prices {
    reply = play(edit game, [
      "price ruler 345",
      "next",
      "unlist ruler",
      "next",
      "buy 12 from Ream",
      "buy 3 from Jotter",
      "price ruler {price}",
      "next",
    ])
  }

  Played { game, reply }
}
