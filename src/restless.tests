// Players who act at random, for tests that need whole, busy seasons. Each gives one evening's
// commands, ending with `next`. Some of them will be refused.
import random { Rng }
import ./commands { Command }
import ./game { Action, Game }
import ./goods { Good }
import ./money { Price }
import ./pricing { Listing, Rule, RuleRate, Watch }
import ./sellers { Seller }

// A player who often matches a robot's price, which makes ties, and lists very high, which makes
// bubbles and squeezes.
pub fn evening(edit rng: Rng, game: Game) -> List<Command> {
  var commands = List<Command>()
  for _ in 0..rng.below(6) { commands.push(any_command(edit rng, game)) }
  commands + [Command.next(1)]
}

// The same for a player who also lets the stall run itself.
pub fn automated_evening(edit rng: Rng, game: Game) -> List<Command> {
  var commands = List<Command>()
  for _ in 0..rng.below(5) {
    good = Good.all[rng.below(Good.all.size)]
    commands.push(match rng.below(3) {
      0 => :act(good, :keep(any_level(edit rng)))
      1 => :act(good, :rule(any_rule(edit rng, game, good)))
      else => any_command(edit rng, game)
    })
  }

  commands + [Command.next(rng.between(1, 6))]
}

// The same for a player who says `all` half of the time.
pub fn evening_with_all(edit rng: Rng, game: Game) -> List<Command> {
  var commands = automated_evening(edit rng, game)
  for edit command in commands {
    if command is :act(_, action) and rng.below(2) == 0 { command = :act_on_all(action) }
  }

  commands
}

// A player who follows a different robot every few days, and sometimes types a high price.
pub fn fickle_evening(edit rng: Rng, game: Game) -> List<Command> {
  var commands = List<Command>()
  for market in game.markets {
    watch = Watch.rival(market.latest()[rng.below(3)].seller)
    commands.push(:act(market.good, match rng.below(5) {
      0 => :price(market.good.cost * rng.between(20, 400))
      else => :rule(Rule { watch, rate: RuleRate.units(rng.between(1, 20) * 1000) })
    }))
  }

  commands + [Command.next(rng.between(1, 6))]
}

// A player who earns a little, and then squeezes the market that was calm at first, until its
// middleman is broke and long after.
pub fn greedy_evening(edit rng: Rng, game: Game) -> List<Command> {
  calm = game.markets.first_where(market => market.history[1] == market.history[5])
    else panic("one market is calm until it's poked")
  var commands: List<Command> = [:act_on_all(:keep(3))]
  for good in Good.all { commands.push(:act(good, :price(good.cost * 3))) }
  if game.day < 6 { return commands + [Command.next(1)] }

  good = calm.good
  match game.day % 3 {
    0 => commands.push(:act(good, :price(good.cost * 280)))
    1 => commands.push(:act(good, :unlist))
    else => {
      for listing in calm.latest()[..2] {
        commands.push(:buy_from(listing.seller, max(game.ledger.stock(listing.seller, good), 1)))
      }

      limit = calm.latest()[2].price.units
      cents = [limit, limit, limit + 1, rng.between(1, limit)][rng.below(4)]
      commands.push(:act(good, :price(Price.units(cents))))
    }
  }

  commands + [Command.next(1)]
}

fn any_command(edit rng: Rng, game: Game) -> Command {
  good = Good.all[rng.below(Good.all.size)]
  rival = game.market(good).latest()[rng.below(3)]
  robot = if rng.below(10) == 0 { Seller.all[rng.below(Seller.all.size)] } else { rival.seller }
  match rng.below(20) {
    0..=3 => :act(good, :buy(rng.between(1, 5)))
    4..=5 => :buy_from(robot, rng.between(1, 4))
    6 => if rng.below(2) == 0 { :act(good, :study) } else { :study_robot(robot) }
    7..=8 => :act(good, :unlist)
    else => :act(good, :price(any_price(edit rng, good, rival)))
  }
}

fn any_price(edit rng: Rng, good: Good, rival: Listing) -> Price {
  match rng.below(10) {
    0..=3 => good.cost * rng.between(1, 8)
    4..=6 => rival.price
    7..=8 => Price.units(rng.between(1, 10.pow(rng.between(1, 9))))
    else => Price.units(if rng.below(2) == 0 { 1 } else { Int.max_value() })
  }
}

fn any_rule(edit rng: Rng, game: Game, good: Good) -> Rule {
  rival = game.market(good).latest()[rng.below(3)]
  watch: Watch = match rng.below(10) {
    0..=2 => :cheapest
    3..=5 => :dearest
    6..=8 => :rival(rival.seller)
    else => :rival(Seller.all[rng.below(Seller.all.size)])
  }

  rate = RuleRate.units(match rng.below(10) {
    0..=1 => 10_000
    2..=7 => rng.between(5000, 20_000)
    else => rng.between(100, 10.pow(rng.between(2, 6)))
  })

  bounds = [any_price(edit rng, good, rival), any_price(edit rng, good, rival)].sorted()
  Rule {
    watch,
    rate,
    min: if rng.below(3) == 0 { bounds[0] } else { none },
    max: if rng.below(3) == 0 { bounds[1] } else { none },
  }
}

fn any_level(edit rng: Rng) -> Int {
  match rng.below(20) {
    0..=3 => 0
    4 => Int.max_value()
    else => rng.between(1, 9)
  }
}

pub fn typed(command: Command) -> Text {
  match command {
    :act(good, action) =>
      typed_action(if action is :buy(_) | :keep(_) { good.plural } else { good.name }, action)
    :act_on_all(action) => typed_action("all", action)
    :buy_from(robot, count) => "buy {count} from {robot.title}"
    :study_robot(robot) => "study {robot.title}"
    :next(1) => "next"
    :next(days) => "next {days}"
    :look => "look"
    :help => "help"
    :quit => "quit"
  }
}

fn typed_action(goods: Str, action: Action) -> Text {
  match action {
    :buy(count) => "buy {count} {goods}"
    :price(price) => "price {goods} {price}"
    :rule(rule) => "price {goods} {rule.rate} x {rule.watch.title()}"
      + (rule.max.map(high => " max {high}") else "")
      + (rule.min.map(low => " min {low}") else "")
    :unlist => "unlist {goods}"
    :keep(level) => "keep {level} {goods}"
    :study => "study {goods}"
  }
}
