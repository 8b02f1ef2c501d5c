import random { Rng }
import ./bubble_model { Traced, bubble_key, inflated_trails, is_told_by }
import ./commands { Command }
import ./goods { Good }
import ./money { Price }
import ./playing { after, prices_of }
import ./pricing { Rule }
import ./restless
import ./sellers { Seller }
import ./session

test "a formula is told in words" {
  expect describe(Formula { watch: :nobody, home: 2.50 }) == "always asks $2.50"
  expect describe(Formula { watch: :rival(:nib), rate: 0.9983, home: 3.00 }) == "asks 0.9983 x Nib"
  expect describe(Formula { watch: :cheapest, rate: 0.9, home: 3.00, floor: 1.00, ceiling: 50.00 })
    == "asks 0.9 x the cheapest rival, and below $1.00 or above $50.00 resets to $3.00"
}

test "a bubble is told with its peak, its start and its loop" {
  trail: List<Link> = [
    Link { position: 13, seller: :acme, price: 90.00 },
    Link { position: 12, seller: :nib, price: 45.00 },
    Link { position: 11, seller: :acme, price: 50.00 },
    Link { position: 10, seller: :you, price: 25.00 },
  ]
  after_peak = [Link { position: 14, seller: :nib, price: 81.00 }] + trail
  expect bubble_lines(Bubble { trails: [trail, after_peak] }, 20) == [
    "  Bubble: Acme reached $90.00 on day 3. It was gone by day 5.",
    "    Start: you asked $25.00 on day 0.",
    "    Loop: Acme copied Nib, who copied Acme, x1.800 every 2 days.",
  ]
  expect bubble_lines(Bubble { trails: [trail[2..]] }, 12) == [
    "  Bubble: Acme reached $50.00 on day 1. It lasted to the close.",
    "    Start: you asked $25.00 on day 0.",
    "    No full loop: Acme copied you.",
  ]
}

test "a loop may begin with me" {
  trail: List<Link> = [
    Link { position: 13, seller: :acme, price: 90.00 },
    Link { position: 12, seller: :you, price: 45.00 },
    Link { position: 11, seller: :nib, price: 5.00 },
    Link { position: 10, seller: :you, price: 9.00 },
  ]
  expect bubble_lines(Bubble { trails: [trail] }, 20).last()
    == "    Loop: you copied Nib, who copied you, x5.000 every 2 days."
}

expect [rank(20), rank(20.01), rank(200)] == ["Blunt Pencil", "Honest Stationer", "Sharp Pencil"]

expect [rank(199.99), rank(999.99), rank(1000), rank(9999.99), rank(10_000)]
  == ["Honest Stationer", "Sharp Pencil", "Robot Whisperer", "Robot Whisperer", "Bubble Baron"]

test "the result tells of the best squeeze, and of the cash" {
  expect result_lines(after(["buy 1 ruler"]).game)[3..] == [
    "  You opened with $20.00. You close with $19.10.",
    "  Rank: Blunt Pencil. To try this market again, run with --seed 1.",
  ]

  // Blotter crashes from $22.21 on day 1, and Kraft from $233.78 on day 3.
  lines = [
    "buy 1 eraser", "price eraser 19", "buy 1 notebook", "price notebook 140", "next",
    "unlist eraser", "next", "next",
  ]
  expect result_lines(after(lines).game)[1..3] == [
    "  You made 2 squeezes. In the best, Kraft paid you $140.00 on day 3.",
    "  You opened with $20.00. You close with $177.20.",
  ]
}

// The lines about each bubble, in a report or a part of one.
fn told_bubbles(report: Str) -> List<List<Text>> {
  var told = List<List<Text>>()
  for line in report.lines() {
    if line.starts_with("  Bubble: ") { told.push([line.trim()]) }
    if line.starts_with("    ") { told[told.size - 1].push(line.trim()) }
  }

  told
}

fn bubbles_of(good: Good, game: Game) -> List<List<Text>> {
  told_bubbles(market_lines(game.market(good)).join("\n"))
}

test "a bubble's loop is told even if its peak was copied straight from the player" {
  // The first price goes round the loop until day 19. The second makes the peak, and crashes.
  var game = after(["price pencil 1000", "n", "price pencil 1,200,000", "n", "unlist pencil"]).game
  for _ in 0..20 { _ = game.play_day() }
  told = told_bubbles(closing_report(game))[1]
  expect told[0] == "Bubble: Legible reached $2,700,000.00 on day 3. It was gone by day 20."
  expect told.last() == "Loop: Legible copied Octavo, who copied Legible, x2.246 every 2 days."
}

test "a bubble starts with the first price that fed it, even if a later one made its peak" {
  var game = after(["price ruler 100"]).game
  for _ in 0..25 { _ = game.play_day() }
  game.set_price(:ruler, 101.00)
  for _ in 0..5 { _ = game.play_day() }
  told = bubbles_of(:ruler, game)[0]
  expect told[0] == "Bubble: Foolscap reached $125.24 on day 27. It lasted to the close."
  expect told[1] == "Start: you asked $100.00 on day 1."
  expect told[2..]
    == ["Push to the peak: you asked $101.00 on day 26.", "No full loop: Foolscap copied you."]
}

test "a loop through my rule is told, whatever has become of the rule since" {
  game = after(["price ruler 2 x Foolscap", "next 6", "price ruler 50", "next"]).game
  expect prices_of(game.market(:ruler), :you) == [9.88, 9.88, 24.50, 24.50, 60.76, 60.76, 50.00]
  expect closing_report(game).contains("You close with $26.22.")

  since = each("price ruler 50", "unlist ruler", "price ruler 3 x Ream")
  expect bubbles_of(:ruler, after(["price ruler 2 x Foolscap", "next 6", since, "next"]).game) == [
    [
      "Bubble: Foolscap reached $75.34 on day 6. It lasted to the close.",
      "Start: Ream asked $3.98 on day -1.",
      "Loop: Foolscap copied you, who copied Foolscap, x2.480 every 2 days.",
    ],
  ]
}

test "a price that's held at a bound is a start" {
  bound = each("100 x Foolscap max 100", "0.01 x Foolscap min 100")
  game = after(["price ruler {bound}", "next 3"]).game
  expect prices_of(game.market(:ruler), :you) == [100.00, 100.00, 100.00]
  expect bubbles_of(:ruler, game) == [
    [
      "Bubble: Foolscap reached $124.00 on day 2. It lasted to the close.",
      "Start: you asked $100.00 on day 1.",
      "No full loop: Foolscap copied you.",
    ],
  ]
}

test "a price that's exactly on a bound was copied" {
  told =
    bubbles_of(:ruler, after(["price ruler 10 x Ream {each("min", "max")} 39.80", "next 2"]).game)
  expect told[0][1..]
    == ["Start: Ream asked $3.98 on day 0.", "No full loop: Foolscap copied you, who copied Ream."]
}

test "a typed price isn't traced through a rule that I set later, though that gives the same" {
  told =
    bubbles_of(:ruler, after(["price ruler 39.80", "next", "price ruler 10 x Ream", "next"]).game)
  expect told[0][1..] == ["Start: you asked $39.80 on day 1.", "No full loop: Foolscap copied you."]
}

test "my rule's own prices don't make a bubble" {
  expect bubbles_of(:ruler, after(["price ruler 10 x Ream", "next"]).game).is_empty()
}

test "the robots' loop that built a bubble is told, though my own made its peak" {
  expect bubbles_of(:pencil, after(["next 18", "price pencil 1 x Legible", "next 5"]).game) == [
    [
      "Bubble: Legible reached $1,286,588.97 on day 22. It lasted to the close.",
      "Start: Octavo asked $3.05 on day -10.",
      "Loop: Legible copied Octavo, who copied Legible, x2.246 every 2 days.",
      "Loop: Legible copied you, who copied Legible, x2.250 every 2 days.",
    ],
  ]
}

test "a loop that goes round many times, from either robot, is told once" {
  expect bubbles_of(:pencil, after(["next 23"]).game) == [
    [
      "Bubble: Legible reached $1,282,218.28 on day 21. It lasted to the close.",
      "Start: Octavo asked $3.05 on day -10.",
      "Loop: Legible copied Octavo, who copied Legible, x2.246 every 2 days.",
    ],
  ]
}

test "loops are told in the order in which each first rose" {
  lines = ["price pencil 2 x Octavo", "next 4", "price pencil 3 x Legible", "next 4"]
  expect bubbles_of(:pencil, after(lines).game) == [
    [
      "Bubble: Legible reached $80,281.13 on day 8. It lasted to the close.",
      "Start: Octavo asked $3.05 on day -10.",
      "Loop: Legible copied Octavo, who copied Legible, x2.246 every 2 days.",
      "Loop: Octavo copied Legible, who copied you, who copied Octavo, x4.492 every 3 days.",
      "Loop: Legible copied you, who copied Legible, x6.750 every 2 days.",
    ],
  ]
}

test "a loop that only let the air out isn't told as the cause" {
  lines = ["price ruler 300", "next", "price ruler 0.1 x Foolscap", "next", "next", "next", "next"]
  expect bubbles_of(:ruler, after(lines).game) == [
    [
      "Bubble: Foolscap reached $372.00 on day 2. It was gone by day 5.",
      "Start: you asked $300.00 on day 1.",
      "No rising loop: Foolscap copied you.",
    ],
  ]
  expect bubbles_of(:ruler, after(["price ruler 300", "next 2"]).game)[0].last()
    == "No full loop: Foolscap copied you."
}

test "a loop that rose and then fell is told once, as it rose" {
  lines = ["price ruler 2 x Foolscap", "next 6", "price ruler 0.5 x Foolscap", "next 4"]
  [told] = bubbles_of(:ruler, after(lines).game) else panic("expected one")
  expect told.filter(line => line.starts_with("Loop: "))
    == ["Loop: Foolscap copied you, who copied Foolscap, x2.480 every 2 days."]
}

test "a lap that rose by one cent is told as a loop, and one that fell by a cent isn't" {
  (rate, peak, loop_line) = each(
    (
      "0.8065",
      "$124.01 on day 4",
      "Loop: Foolscap copied you, who copied Foolscap, x1.000 every 2 days.",
    ),
    ("0.8064", "$124.00 on day 2", "No rising loop: Foolscap copied you."),
  )
  game = after(["price ruler 100", "next", "price ruler {rate} x Foolscap", "next 4"]).game
  expect bubbles_of(:ruler, game) == [
    [
      "Bubble: Foolscap reached {peak}. It was gone by day 5.",
      "Start: you asked $100.00 on day 1.",
      loop_line,
    ],
  ]
}

// The rest compare the report with the model in bubble_model.tests.

// Plays a season, checks its report, and returns that.
fn checked_report(seed: Int, evening: fn(edit Rng, Game) -> List<Command>) -> Text {
  var game = Game(seed), rng = random.new(seed), report = ""
  var diaries = List.filled(Good.all.size, Map<Int, Rule>())
  while not game.is_over() {
    first = game.markets[0].history.size
    for command in evening(edit rng, game) {
      report = session.respond(edit game, restless.typed(command)).text
    }

    for good in Good.all {
      some(:rule(rule)) = game.asking(good) else continue
      for position in first..game.markets[0].history.size { diaries[Int(good)][position] = rule }
    }
  }

  for market in game.markets {
    (_, some(rest)) = report.cut_text("\n{market.good.plural.upper_ascii()}\n")
      else panic("the report leaves out a good")
    section = "{rest.cut_text("\n\n").0}\n"
    for robot in market.revealed_robots() {
      expect section.contains("  {robot.shop.seller.title} {describe(robot.formula)}.\n")
    }

    trails = inflated_trails(market, diaries[Int(market.good)])
    groups = trails.group_by(trail => bubble_key(trail, trails))
    expect section.count("  Bubble: ") == groups.size
    expect section.contains("No bubbles.") == groups.is_empty()
    for _, group in groups {
      expect told_bubbles(section).any(lines => is_told_by(lines, group, market.history.size))

      // If several listings tie for the peak, any of them may be the one that's told.
      expect group.any(first => {
        bubble = Bubble { trails: [first.links] + group.map(trail => trail.links) }
        section.contains(bubble_lines(bubble, market.history.size).join("\n"))
      })
    }
  }

  closing_report(game)
}

test "the report has each formula, and just the bubbles that happened" (seed: Int) {
  _ = checked_report(seed, restless.evening)
}

test "it has just the bubbles that happened when my rules come and go" (seed: Int) {
  _ = checked_report(seed, restless.automated_evening)
}

test "the first 40 such seasons have loops through me" {
  reports = List.filled_by(40, seed => checked_report(seed, restless.automated_evening))
  lines = reports.flat_map(report => told_bubbles(report).join([]))
  expect lines.count(line => line.starts_with("Loop: ") and line.contains("you")) >= 26
}

test "each loop that raised a price is told once, however often my rule changes" (seed: Int) {
  _ = checked_report(seed, restless.fickle_evening)
}

test "the first 20 such seasons have bubbles with three loops, and with none that rose" {
  told =
    List.filled_by(20, seed => told_bubbles(checked_report(seed, restless.fickle_evening))).join([])
  expect told.any(lines => lines.count(line => line.starts_with("Loop: ")) >= 3)
  expect told.any(lines => lines.any(line => line.starts_with("No rising loop: ")))
}

test "each bubble is told in full, whatever the player lists" (seed: Int, good: Good) {
  var game = Game(seed), rng = random.new(seed)
  while not game.is_over() {
    cents = rng.between(1, 10.pow(rng.between(3, 8)))
    game.set_price(good, if rng.below(2) == 0 { Price.units(cents) } else { none })
    _ = game.play_day()
  }

  market = game.market(good)
  told = bubbles_of(good, game)
  trails = inflated_trails(market, Map())
  for _, group in trails.group_by(trail => bubble_key(trail, trails)) {
    expect told.any(lines => is_told_by(lines, group, market.history.size))
  }
}

// Made-up trails have what a season seldom does: equal prices, level laps, and the same sellers
// going round both ways.
test "the loops are told rightly of any trails" (seed: Int) {
  var rng = random.new(seed), trails = List<Traced>()
  for _ in 0..rng.between(1, 4) {
    var links = List<Link>()
    for position in reverse 0..rng.between(1, 12) {
      others = Seller.all[..4].filter(seller => seller != links.last()?.seller)
      seller = others[rng.below(others.size)]
      links.push(Link { position, seller, price: Price(rng.between(1, 4)) })
    }

    trails.push(Traced { links, start: links[links.size - 1] })
  }

  lines = bubble_lines(Bubble { trails: trails.map(trail => trail.links) }, 20)
  expect is_told_by(told_bubbles(lines.join("\n"))[0], trails, 20)
}
