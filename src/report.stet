// The closing report: every formula, the loops behind each bubble, and how the player did.
import ./bubbles { Bubble, Link, find_bubbles, start_of }
import ./game { Game, day_at, starting_cash }
import ./loops { best_laps, has_lap }
import ./market { Market }
import ./money { Cash, dollars, ratio }
import ./pricing { Formula }
import ./sellers { name_of }

pub fn closing_report(game: Game) -> Text {
  var lines: List<Text> = ["", "=== Closing report: season {game.seed}, after day {game.day} ==="]
  for market in game.markets { lines += [""] + market_lines(market) }
  lines += [""] + result_lines(game)
  lines.join("\n") + "\n"
}

fn market_lines(market: Market) -> List<Text> {
  var lines: List<Text> = [market.good.plural.upper_ascii()]
  for robot in market.revealed_robots() {
    lines.push("  {robot.shop.seller.title} {describe(robot.formula)}.")
  }

  bubbles = find_bubbles(market)
  if bubbles.is_empty() { lines.push("  No bubbles.") }
  for bubble in bubbles { lines += bubble_lines(bubble, market.history.size) }
  lines
}

fn describe(formula: Formula) -> Text {
  watched: Text = match formula.watch {
    :nobody => return "always asks {dollars(formula.home)}"
    :cheapest => "the cheapest rival"
    :dearest => "the dearest rival"
    :rival(rival) => rival.title
  }

  var bounds = List<Text>()
  if formula.floor > 0.01 { bounds.push("below {dollars(formula.floor)}") }
  if formula.ceiling is some(ceiling) { bounds.push("above {dollars(ceiling)}") }
  rule = "asks {formula.rate.text().without_trailing_zeros()} x {watched}"
  if bounds.is_empty() { return rule }
  "{rule}, and {bounds.join(" or ")} resets to {dollars(formula.home)}"
}

fn bubble_lines(bubble: Bubble, history_size: Int) -> List<Text> {
  peak = bubble.peak()
  start = bubble.start()
  burst = bubble.last_position() + 1
  ending = if burst == history_size {
    "lasted to the close"
  } else {
    "was gone by day {day_at(burst)}"
  }

  var lines: List<Text> = [
    "  Bubble: {peak.seller.title} reached {price_and_day(peak)}. It {ending}.",
    "    Start: {asked(start)}.",
  ]
  push = start_of(bubble.peak_trail())
  if push.position != start.position { lines.push("    Push to the peak: {asked(push)}.") }
  lines + loop_lines(bubble)
}

fn loop_lines(bubble: Bubble) -> List<Text> {
  laps = best_laps(bubble)
  if laps.is_empty() {
    kind = if has_lap(bubble) { "rising" } else { "full" }
    return ["    No {kind} loop: {chain(bubble.peak_trail())}."]
  }

  laps.map(lap => "    Loop: {chain(lap)}, {lap_gain(lap)} every {lap.size - 1} days.")
}

fn asked(link: Link) -> Text { "{name_of(link.seller)} asked {price_and_day(link)}" }

fn price_and_day(link: Link) -> Text { "{dollars(link.price)} on day {day_at(link.position)}" }

// As in "Nib copied Acme, who copied Nib".
fn chain(links: [Link]) -> Text {
  names = links.map(link => name_of(link.seller))
  if names.size == 1 { return "{names[0]} copied nobody" }
  "{names[0]} copied {names[1..].join(", who copied ")}"
}

fn lap_gain(lap: [Link]) -> Text { ratio(lap[0].price, lap[lap.size - 1].price) }

fn result_lines(game: Game) -> List<Text> {
  var lines: List<Text> = ["YOUR STALL"]
  if game.squeezes.max_by(squeeze => squeeze.price) is some(best) {
    tally = game.squeezes.size.with_noun("squeeze", "squeezes")
    payment = "{best.robot.title} paid you {dollars(best.price)} on day {best.day}"
    lines.push("  You made {tally}. In the best, {payment}.")
  } else {
    lines.push("  You never squeezed a robot. When one with no stock crashes, it still has to")
    lines.push("  deliver. Be the cheapest seller with a real item that day, and ask a lot.")
  }

  lines.push("  You opened with {dollars(starting_cash)}. You close with {dollars(game.cash())}.")
  lines.push(
    if game.prize_sale() is some(sale) {
      "  YOU SOLD THE MILLION DOLLAR PENCIL, to {sale.robot.title} on day {sale.day}."
    } else {
      "  Rank: {rank(game.cash())}. To try this market again, run with --seed {game.seed}."
    }
  )
  lines
}

fn rank(cash: Cash) -> Str {
  if cash >= 10_000 { return "Bubble Baron" }
  if cash >= 1000 { return "Robot Whisperer" }
  if cash >= 200 { return "Sharp Pencil" }
  if cash > starting_cash { "Honest Stationer" } else { "Blunt Pencil" }
}
