// Answers each line that the player types. It uses no ports, so a test can play a whole season.
import ./actions
import ./commands { Command, Mistake }
import ./game { Count, Game, Refusal, Topic, fee, prize_price, season_days }
import ./market { Market }
import ./money { dollars }
import ./replies
import ./report
import ./screens
import ./studies

pub data Reply { text: Text, is_last: Bool = false }

pub fn welcome(game: Game) -> Text {
  claim Market.revealed_robots never called and Market.cause never called

  introduction = """
    THE MILLION DOLLAR PENCIL (season {game.seed})

    You run a stationery stall for {season_days} days. Your rivals are robots, and each sets
    its price from yesterday's listings by a formula that it keeps to itself.
    No shopper will ever pay {dollars(prize_price)} for a pencil. Sell one for that anyway.

    To begin, try: buy 6 pencils, then price pencil 2.40, then next.
    Type help for the commands and the rules.
    """
  "{introduction}\n\n{screens.board(game)}"
}

fn help() -> Text {
  """
    buy 10 pencils      buy from the wholesaler
    buy 10 from ROBOT   buy a robot's stock, at its price on the board
    price pencil 2.40   list at this price from tomorrow, until you change it
    price pencil 0.95 x cheapest
                        list each day at 0.95 times a robot's price of the day before:
                        the cheapest, the dearest, or one that you name. The rate is from
                        0.01 to 100. Add min 1.00, max 3.00 or both to hold it in bounds
    unlist pencil       take your listing down, and end its rule
    keep 7 pencils      top up to 7 from the wholesaler as each day begins; 0 ends it
    study pencil        pay {dollars(fee(:good(:pencil)))} for a good's whole price history
    study ROBOT         pay {dollars(fee(:robot(:acme)))} to set a robot's prices against its rivals'
    next (or n)         open for a day
    next 5 (or n 5)     open for five days, or until a day on which you pay more for an
                        item to fill an order than the shopper paid you, have an order
                        canceled or win the prize
    look (or l)         show the board again
    quit                close early, and read the closing report

    In place of a good you may write all, which does the same for each of the five:
    keep 7 all, or price all 0.95 x cheapest.

    Selling your own stock below wholesale doesn't stop a run of days.
    A rule's min guards against that.

    Robots see only yesterday's listings, yours included, and so do you.
    Each shopper wants one item within budget: the cheapest, or the best rated.
    Anyone may list without stock. To deliver, they buy the cheapest real item on
    the board, since the wholesaler is shut by day. Once a day for each good, they
    will do that at a loss, paying up to the price that they asked YESTERDAY, if
    they have the cash. That goes for you too.
    Your score is your cash. Leftover stock is worthless.
    """
}

pub fn respond(edit game: Game, line: Str) -> Reply {
  // A line that's refused changes nothing, whether it was mistyped or can't be carried out.
  claim if commands.parse failed _ or obey failed _ { identical(game, old game) }

  // A formula is only looked up for the reply that ends the season.
  claim if Market.revealed_robots called or Market.cause called { result.is_last }

  // A study is only worked out once it's paid for.
  claim before studies.price_history(market) {
    Game.pay_to_study(topic: Topic.good(market.good)) returned _
  }

  claim before studies.robot_ratios(_, robot) {
    Game.pay_to_study(topic: Topic.robot(robot)) returned _
  }

  if line.is_blank() { return Reply { text: "" } }

  obey(edit game, commands.parse(line)) catch e {
    say(match e {
      Mistake(mistake) => mistake.advice
      Refusal(refusal) => replies.advice(refusal)
    })
  }
}

fn say(line: Str) -> Reply { Reply { text: "{line}\n" } }

fn obey(edit game: Game, command: Command) -> Reply {
  claim if fails { identical(game, old game) }

  match command {
    :act(good, action) => {
      receipt = actions.act(edit game, good, action)
      say(replies.acted(game, action, receipt))
    }
    :act_on_all(action) => {
      receipts = actions.act_on_all(edit game, action)
      say(receipts.map(receipt => replies.acted(game, action, receipt)).join("\n"))
    }
    :buy_from(robot, count) => {
      price = game.buy_from(robot, count)
      say(replies.bought_from(game, robot, count, price))
    }
    :study_robot(robot) => {
      paid = game.pay_to_study(:robot(robot))
      say(replies.studied_robot(game, robot, paid))
    }
    :next(days) => play_days(edit game, days)
    :look => Reply { text: screens.board(game) }
    :help => say(help())
    :quit => close(game)
  }
}

fn play_days(edit game: Game, days: Count) -> Reply {
  // It never plays more days than were asked for, or goes on past one that needs the player.
  claim old game.day < game.day <= old game.day + days
  claim before Game.play_day(_) {
    not Game.needs_attention returned true
      and Game.needs_attention.calls.size == Game.play_day.calls.size
  }

  // Nothing else cuts it short, but the end of the season.
  claim game.day == old game.day + days or game.is_over() or Game.needs_attention returned true

  var news = "", notice = ""
  for played in 1..=days {
    tradings = game.play_day()
    news.add(screens.news(game, tradings))
    if game.is_over() { break }
    if played < days and game.needs_attention(tradings) {
      notice = "Stopped after {played} of {days.with_commas()} days.\n"
      break
    }
  }

  text = "{news}\n{notice}{screens.board(game)}"
  if game.is_over() {
    Reply { text: text + close(game).text, is_last: true }
  } else {
    Reply { text }
  }
}

// The report gives the formulas away, so nothing can be played after it.
pub fn close(game: Game) -> Reply { Reply { text: report.closing_report(game), is_last: true } }
