// Answers each line that the player types. It uses no ports, so a test can play a whole season.
import ./actions
import ./board { board }
import ./commands { Command, Mistake }
import ./game { Game, Refusal, Topic }
import ./guide
import ./market { Market }
import ./replies
import ./report
import ./runs
import ./studies

pub data Reply { text: Text, is_last: Bool = false }

pub fn respond(edit game: Game, line: Str) -> Reply {
  // A line that's refused changes nothing, whether it was mistyped or can't be carried out.
  claim if commands.parse failed _ or obey failed _ { identical(game, old game) }

  // A formula is only looked up for the reply that ends the season.
  claim if Market.revealed_robots called or Market.cause called { result.is_last }

  // A study is only worked out once it's paid for.
  claim before studies.price_history(market) {
    Game.pay_to_study(topic: Topic.good(market.good)) returned _
  }

  claim before studies.robot_ratios(_, robot) {
    Game.pay_to_study(topic: Topic.robot(robot)) returned _
  }

  if line.is_blank() { return Reply { text: "" } }

  obey(edit game, commands.parse(line)) catch e {
    say(match e {
      Mistake(mistake) => mistake.advice
      Refusal(refusal) => replies.advice(refusal)
    })
  }
}

fn say(line: Str) -> Reply { Reply { text: "{line}\n" } }

fn obey(edit game: Game, command: Command) -> Reply {
  claim if fails { identical(game, old game) }

  match command {
    :act(good, action) => {
      receipt = actions.act(edit game, good, action)
      say(replies.acted(game, action, receipt))
    }
    :act_on_all(action) => {
      receipts = actions.act_on_all(edit game, action)
      say(receipts.map(receipt => replies.acted(game, action, receipt)).join("\n"))
    }
    :buy_from(robot, count) => {
      price = game.buy_from(robot, count)
      say(replies.bought_from(game, robot, count, price))
    }
    :study_robot(robot) => {
      paid = game.pay_to_study(:robot(robot))
      say(replies.studied_robot(game, robot, paid))
    }
    :next(days) => {
      text = runs.play_days(edit game, days)
      if game.is_over() {
        Reply { text: text + close(game).text, is_last: true }
      } else {
        Reply { text }
      }
    }
    :look => Reply { text: board(game) }
    :help => say(guide.help())
    :quit => close(game)
  }
}

// The report gives the formulas away, so nothing can be played after it.
pub fn close(game: Game) -> Reply { Reply { text: report.closing_report(game), is_last: true } }
