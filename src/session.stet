// Answers each line that the player types. It uses no ports, so a test can play a whole season.
import ./commands { Command, Mistake }
import ./game {
  Action, Count, Game, Refusal, Topic, action_cents, fee, is_too_much, prize_price, season_days,
  total_cents,
}
import ./goods { Good }
import ./market { Market }
import ./money { dollars }
import ./report
import ./screens
import ./studies

pub data Reply { text: Text, is_last: Bool = false }

pub fn welcome(game: Game) -> Text {
  claim Market.revealed_robots never called and Market.cause never called

  introduction = """
    THE MILLION DOLLAR PENCIL (season {game.seed})

    You run a stationery stall for {season_days} days. Your rivals are robots, and each sets
    its price from yesterday's listings by a formula that it keeps to itself.
    No shopper will ever pay {dollars(prize_price)} for a pencil. Sell one for that anyway.

    To begin, try: buy 6 pencils, then price pencil 2.40, then next.
    Type help for the commands and the rules.
    """
  "{introduction}\n\n{screens.board(game)}"
}

fn help() -> Text {
  """
    buy 10 pencils      buy from the wholesaler
    buy 10 from ROBOT   buy a robot's stock, at its price on the board
    price pencil 2.40   list at this price from tomorrow, until you change it
    price pencil 0.95 x cheapest
                        list each day at 0.95 times a robot's price of the day before:
                        the cheapest, the dearest, or one that you name. The rate is from
                        0.01 to 100. Add min 1.00, max 3.00 or both to hold it in bounds
    unlist pencil       take your listing down, and end its rule
    keep 7 pencils      top up to 7 from the wholesaler as each day begins; 0 ends it
    study pencil        pay {dollars(fee(:good(:pencil)))} for a good's whole price history
    study ROBOT         pay {dollars(fee(:robot(:acme)))} to set a robot's prices against its rivals'
    next (or n)         open for a day
    next 5 (or n 5)     open for five days, or until a day on which you pay more for an
                        item to fill an order than the shopper paid you, have an order
                        canceled or win the prize
    look (or l)         show the board again
    quit                close early, and read the closing report

    In place of a good you may write all, which does the same for each of the five:
    keep 7 all, or price all 0.95 x cheapest.

    Selling your own stock below wholesale doesn't stop a run of days.
    A rule's min guards against that.

    Robots see only yesterday's listings, yours included, and so do you.
    Each shopper wants one item within budget: the cheapest, or the best rated.
    Anyone may list without stock. To deliver, they buy the cheapest real item on
    the board, since the wholesaler is shut by day. Once a day for each good, they
    will do that at a loss, paying up to the price that they asked YESTERDAY, if
    they have the cash. That goes for you too.
    Your score is your cash. Leftover stock is worthless.
    """
}

pub fn respond(edit game: Game, line: Str) -> Reply {
  // A line that's refused changes nothing, whether it was mistyped or can't be carried out.
  claim if commands.parse failed _ or obey failed _ { identical(game, old game) }

  // A formula is only looked up for the reply that ends the season.
  claim if Market.revealed_robots called or Market.cause called { result.is_last }

  // A study is only worked out once it's paid for.
  claim before studies.price_history(market) {
    Game.pay_to_study(topic: Topic.good(market.good)) returned _
  }

  claim before studies.robot_ratios(_, robot) {
    Game.pay_to_study(topic: Topic.robot(robot)) returned _
  }

  if line.is_blank() { return Reply { text: "" } }

  obey(edit game, commands.parse(line)) catch e {
    say(match e {
      Mistake(mistake) => mistake.advice
      Refusal(refusal) => explain(refusal)
    })
  }
}

fn say(line: Str) -> Reply { Reply { text: "{line}\n" } }

fn obey(edit game: Game, command: Command) -> Reply {
  claim if fails { identical(game, old game) }

  match command {
    :act(good, action) => act(edit game, good, action)
    :act_on_all(action) => act_on_all(edit game, action)
    :buy_from(robot, count) => {
      price = game.buy_from(robot, count)
      bought = game.good_of(robot).counted(count)
      say("Bought {bought} from {robot.title} for {dollars(price * count)}. {cash_left(game)}")
    }
    :study_robot(robot) => study(edit game, :robot(robot))
    :next(days) => play_days(edit game, days)
    :look => Reply { text: screens.board(game) }
    :help => say(help())
    :quit => close(game)
  }
}

fn act(edit game: Game, good: Good, action: Action) -> Reply {
  claim fails == is_too_much(old game, [good], action)
  claim if fails { identical(game, old game) }
  claim if succeeds {
    is_done(old game, game, good, action)
      and game.cash().units == (old game).cash().units - action_cents(old game, good, action)
  }

  claim every other: Good { other == good or is_left_alone(old game, game, other) }
  claim game.markets == old game.markets

  match action {
    :buy(count) => {
      game.buy_wholesale(good, count)
      say("Bought {good.counted(count)} for {dollars(good.cost * count)}. {cash_left(game)}")
    }
    :price(price) => {
      game.set_price(good, price)
      say("Your {good.plural} will be listed at {dollars(price)}.{stock_warning(game, good)}")
    }
    :rule(rule) => {
      game.set_rule(good, rule)
      price = game.price(good) else panic("a rule that's set has a robot to follow")
      listed = "Your {good.plural} will be listed at {dollars(price)} tomorrow, by your rule."
      say(listed + stock_warning(game, good))
    }
    :unlist => {
      game.set_price(good, none)
      say("Your {good.plural} won't be listed.")
    }
    :keep(level) => {
      game.keep(good, level)
      if level == 0 { return say("Your {good.plural} won't be topped up.") }
      say("Your {good.plural} will be topped up to {level.with_commas()} as each day begins.")
    }
    :study => study(edit game, :good(good))
  }
}

fn act_on_all(edit game: Game, action: Action) -> Reply {
  // It's refused just when some good would be in its turn, and then nothing is done for any.
  claim fails == is_too_much(old game, Good.all, action)
  claim if fails { identical(game, old game) }

  // Each good gets the whole of it, and the player pays for just that.
  claim if succeeds {
    every good: Good { is_done(old game, game, good, action) }
  }

  claim if succeeds {
    game.cash().units == (old game).cash().units - total_cents(old game, Good.all, action)
  }

  game.check_all(action)

  var text = ""
  for at, good in Good.all {
    invariant game.cash().units
      == (old game).cash().units - total_cents(old game, Good.all[..at], action)
    invariant every each: Good {
      if Int(each) < at {
        is_done(old game, game, each, action)
      } else {
        is_left_alone(old game, game, each)
      }
    }

    text.add(act(edit game, good, action).text)
  }

  Reply { text }
}

spec fn is_left_alone(before: Game, after: Game, good: Good) -> Bool {
  after.ledger.stock(:you, good) == before.ledger.stock(:you, good)
    and after.level(good) == before.level(good)
    and after.fee_due(:good(good)) == before.fee_due(:good(good))
    and after.asking(good) == before.asking(good)
}

// The good's stock, price, standing order and study are as the action should leave them.
spec fn is_done(before: Game, after: Game, good: Good, action: Action) -> Bool {
  bought = if action is :buy(count) { count } else { 0 }
  after.ledger.stock(:you, good) == before.ledger.stock(:you, good) + bought
    and after.level(good) == (if action is :keep(level) { level } else { before.level(good) })
    and after.fee_due(:good(good))
      == (if action is :study { 0 } else { before.fee_due(:good(good)) })
    and match action {
      :price(price) => after.asking(good) is some(:fixed(asked)) and asked == price
      :rule(rule) => after.asking(good) is some(:rule(asked)) and asked == rule
      :unlist => after.asking(good) is none
      else => after.asking(good) == before.asking(good)
    }
}

fn stock_warning(game: Game, good: Good) -> Str {
  if game.ledger.stock(:you, good) > 0 or game.level(good) > 0 { return "" }
  " You have none, so you'll buy one for each order."
}

fn cash_left(game: Game) -> Text { "You have {dollars(game.cash())}." }

fn study(edit game: Game, topic: Topic) -> Reply {
  charged = game.pay_to_study(topic)
  findings = match topic {
    :good(good) => studies.price_history(game.market(good))
    :robot(robot) => studies.robot_ratios(game.market(game.good_of(robot)), robot)
  }

  receipt = if charged == 0 {
    "You've already paid for this today."
  } else {
    "That cost {dollars(charged)}."
  }

  say("{findings}{receipt} {cash_left(game)}")
}

fn play_days(edit game: Game, days: Count) -> Reply {
  // It never plays more days than were asked for, or goes on past one that needs the player.
  claim old game.day < game.day <= old game.day + days
  claim before Game.play_day(_) {
    not Game.needs_attention returned true
      and Game.needs_attention.calls.size == Game.play_day.calls.size
  }

  // Nothing else cuts it short, but the end of the season.
  claim game.day == old game.day + days or game.is_over() or Game.needs_attention returned true

  var news = "", notice = ""
  for played in 1..=days {
    tradings = game.play_day()
    news.add(screens.news(game, tradings))
    if game.is_over() { break }
    if played < days and game.needs_attention(tradings) {
      notice = "Stopped after {played} of {days.with_commas()} days.\n"
      break
    }
  }

  text = "{news}\n{notice}{screens.board(game)}"
  if game.is_over() {
    Reply { text: text + close(game).text, is_last: true }
  } else {
    Reply { text }
  }
}

// The report gives the formulas away, so nothing can be played after it.
pub fn close(game: Game) -> Reply { Reply { text: report.closing_report(game), is_last: true } }

fn explain(refusal: Refusal) -> Text {
  match refusal {
    :too_dear(each, affordable) =>
      "At {dollars(each)} each, you can afford {affordable.with_commas()}."
    :fee_too_dear(price) => "That study costs {dollars(price)}, which is more than you have."
    :short_of_stock(robot, stock) => "{robot.title} has {stock.with_commas()} in stock."
    :not_trading(seller) => "There's no robot called {seller.title} this season."
    :nothing_to_follow(good) =>
      "Your rule has to follow a robot that sells {good.plural}. Type look to see their names."
    :all_too_dear(one_of_each, affordable) => "At {dollars(one_of_each)} for one of each good, you can afford {affordable.with_commas()} of each."
    :all_fees_too_dear(fees) =>
      "Studying all the goods would cost {dollars(fees)}, which is more than you have."
    :nothing_for_all_to_follow =>
      "No robot sells every good, so a rule for all has to follow cheapest or dearest."
  }
}
