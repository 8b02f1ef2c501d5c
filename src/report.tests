import random
import ./goods { Good }
import ./money { Price }
import ./restless
import ./session

test "a formula is told in words" {
  expect describe(Formula { watch: :nobody, home: 2.50 }) == "always asks $2.50"
  expect describe(Formula { watch: :rival(:nib), rate: 0.9983, home: 3.00 }) == "asks 0.9983 x Nib"
  expect describe(Formula { watch: :cheapest, rate: 0.9, home: 3.00, floor: 1.00, ceiling: 50.00 })
    == "asks 0.9 x the cheapest rival, and below $1.00 or above $50.00 resets to $3.00"
}

test "a bubble is told with its peak, its start and its loop" {
  trail: List<Link> = [
    Link { position: 13, seller: :acme, price: 90.00 },
    Link { position: 12, seller: :nib, price: 45.00 },
    Link { position: 11, seller: :acme, price: 50.00 },
    Link { position: 10, seller: :you, price: 25.00 },
  ]
  after_peak = [Link { position: 14, seller: :nib, price: 81.00 }] + trail
  expect bubble_lines(Bubble { trails: [trail, after_peak] }, 20) == [
    "  Bubble: Acme reached $90.00 on day 3. It was gone by day 5.",
    "    Start: you asked $25.00 on day 0.",
    "    Loop: Acme copied Nib, who copied Acme, x1.800 every 2 days.",
  ]
  expect bubble_lines(Bubble { trails: [trail[2..]] }, 12) == [
    "  Bubble: Acme reached $50.00 on day 1. It lasted to the close.",
    "    Start: you asked $25.00 on day 0.",
    "    No full loop: Acme copied you.",
  ]
}

expect [rank(20), rank(20.01), rank(200)] == ["Blunt Pencil", "Honest Stationer", "Sharp Pencil"]

expect [rank(199.99), rank(999.99), rank(1000), rank(9999.99), rank(10_000)]
  == ["Honest Stationer", "Sharp Pencil", "Robot Whisperer", "Robot Whisperer", "Bubble Baron"]

fn game_after(lines: [Str]) -> Game {
  var game = Game(1)
  for line in lines { _ = session.respond(edit game, line) }
  game
}

fn result_after(lines: [Str]) -> List<Text> { result_lines(game_after(lines)) }

test "the result tells of the best squeeze, and of the cash" {
  expect result_after(["buy 1 ruler"])[3..] == [
    "  You opened with $20.00. You close with $19.10.",
    "  Rank: Blunt Pencil. To try this market again, run with --seed 1.",
  ]

  // Blotter crashes from $22.21 on day 1, and Kraft from $233.78 on day 3.
  expect result_after([
    "buy 1 eraser",
    "price eraser 19",
    "buy 1 notebook",
    "price notebook 140",
    "next",
    "unlist eraser",
    "next",
    "next",
  ])[1..3]
    == [
      "  You made 2 squeezes. In the best, Kraft paid you $140.00 on day 3.",
      "  You opened with $20.00. You close with $177.20.",
    ]
}

// The lines about each bubble, in a report or a part of one.
fn told_bubbles(report: Str) -> List<List<Text>> {
  var told = List<List<Text>>()
  for line in report.lines() {
    if line.starts_with("  Bubble: ") { told.push([line.trim()]) }
    if line.starts_with("    ") { told[told.size - 1].push(line.trim()) }
  }

  told
}

test "a bubble's loop is told even if its peak was copied straight from the player" {
  // The first price goes round the loop until day 19. The second makes the peak, and crashes.
  var game = game_after(["price pencil 1000", "n", "price pencil 1,200,000", "n", "unlist pencil"])
  for _ in 0..20 { _ = game.play_day() }
  told = told_bubbles(closing_report(game))[1]
  expect told[0] == "Bubble: Legible reached $2,700,000.00 on day 3. It was gone by day 20."
  expect told.last() == "Loop: Legible copied Octavo, who copied Legible, x2.246 every 2 days."
}

test "a bubble starts with the first price that fed it, even if a later one made its peak" {
  var game = game_after(["price ruler 100"])
  for _ in 0..25 { _ = game.play_day() }
  game.set_price(:ruler, 101.00)
  for _ in 0..5 { _ = game.play_day() }
  told = told_bubbles(market_lines(game.market(:ruler)).join("\n"))[0]
  expect told[0] == "Bubble: Foolscap reached $125.24 on day 27. It lasted to the close."
  expect told[1] == "Start: you asked $100.00 on day 1."
  expect told[2..]
    == ["Push to the peak: you asked $101.00 on day 26.", "No full loop: Foolscap copied you."]
}

// What follows works the bubbles out again from NOTES.md, with none of the game's code for that.

// The listing that a robot copied, found by trying its formula on the day before.
fn copied_by(market: Market, link: Link) -> Link? {
  robot = try market.revealed_robots().first_where(robot => robot.shop.seller == link.seller)
  formula = robot.formula
  rivals = (try market.history.get(link.position - 1)).filter(rival => rival.seller != link.seller)
  model = try match formula.watch {
    :nobody => none
    :cheapest => rivals.sorted_by(rival => rival.price.units).first()
    :dearest => rivals.sorted_by(rival => -rival.price.units).first()
    :rival(name) => rivals.first_where(rival => rival.seller == name)
  }

  cents = (i128(model.price.units) * formula.rate.units + 5000) / 10_000
  if not (formula.floor.units <= cents <= (formula.ceiling?.units else Int.max_value())) {
    return none
  }

  expect cents == link.price.units
  Link { position: link.position - 1, seller: model.seller, price: model.price }
}

data Traced { links: List<Link>, start: Link }

fn inflated_trails(market: Market) -> List<Traced> {
  var trails = List<Traced>()
  for position, listings in market.history {
    for listing in listings {
      if listing.seller == :you or listing.price <= market.good.cost * 20 { continue }

      var start = Link { position, seller: listing.seller, price: listing.price }
      var links: List<Link> = [start]
      while copied_by(market, start) is some(model) {
        links.push(model)
        start = model
      }

      trails.push(Traced { links, start })
    }
  }

  trails
}

// Names a trail's bubble, by who started it and the first of its run of consecutive starts.
fn bubble_key(trail: Traced, trails: [Traced]) -> (Bool, Int) {
  is_yours = trail.start.seller == :you
  alike = trails.filter(other => (other.start.seller == :you) == is_yours)
  var first = trail.start.position
  while alike.any(other => other.start.position == first - 1) { first -= 1 }
  (is_yours, first)
}

test "the report has each formula, and just the bubbles that happened" (seed: Int) {
  var game = Game(seed), rng = random.new(seed), report = ""
  while not game.is_over() {
    for command in restless.evening(edit rng, game) {
      report = session.respond(edit game, restless.typed(command)).text
    }
  }

  for market in game.markets {
    (_, some(rest)) = report.cut_text("\n{market.good.plural.upper_ascii()}\n")
      else panic("the report leaves out a good")
    section = "{rest.cut_text("\n\n").0}\n"
    for robot in market.revealed_robots() {
      expect section.contains("  {robot.shop.seller.title} {describe(robot.formula)}.\n")
    }

    trails = inflated_trails(market)
    groups = trails.group_by(trail => bubble_key(trail, trails))
    expect section.count("  Bubble: ") == groups.size
    expect section.contains("No bubbles.") == groups.is_empty()
    for _, group in groups {
      // If several listings tie for the peak, any of them may be the one that's told.
      expect group.any(first => {
        bubble = Bubble { trails: [first.links] + group.map(trail => trail.links) }
        section.contains(bubble_lines(bubble, market.history.size).join("\n"))
      })
    }
  }
}

fn has_loop(trail: Traced) -> Bool {
  Set.of(trail.links.map(link => link.seller)).size < trail.links.size
}

// Reads the printed lines, so it shares nothing with the code that chooses what to tell.
fn is_told_by(lines: [Text], trails: [Traced], history_size: Int) -> Bool {
  prices = trails.map(trail => trail.links[0])
  burst = (prices.map(link => link.position).max() else panic("it's not empty")) + 1
  ending = if burst == history_size {
    "lasted to the close"
  } else {
    "was gone by day {burst - 10}"
  }

  tells_peak = prices.any(peak => {
    reached = "{peak.seller.title} reached {dollars(peak.price)} on day {peak.position - 10}"
    lines[0] == "Bubble: {reached}. It {ending}." and prices.all(link => link.price <= peak.price)
  })

  starts = trails.map(trail => trail.start)
  tells_start = starts.any(start => {
    asked = "{name_of(start.seller)} asked {dollars(start.price)} on day {start.position - 10}"
    lines[1] == "Start: {asked}." and starts.all(link => link.position >= start.position)
  })

  tells_peak
    and tells_start
    and lines.any(line => line.starts_with("Loop: ")) == trails.any(has_loop)
}

test "each bubble is told in full, whatever the player lists" (seed: Int, good: Good) {
  var game = Game(seed), rng = random.new(seed)
  while not game.is_over() {
    cents = rng.between(1, 10.pow(rng.between(3, 8)))
    game.set_price(good, if rng.below(2) == 0 { Price.units(cents) } else { none })
    _ = game.play_day()
  }

  market = game.market(good)
  told = told_bubbles(market_lines(market).join("\n"))
  trails = inflated_trails(market)
  for _, group in trails.group_by(trail => bubble_key(trail, trails)) {
    expect told.any(lines => is_told_by(lines, group, market.history.size))
  }
}
