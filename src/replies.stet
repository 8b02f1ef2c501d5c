// Words the reply to an evening's command, once it has been carried out or refused.
import ./actions { Receipt }
import ./game { Action, Count, Game, Refusal }
import ./goods { Good }
import ./money { Cash, Price, dollars }
import ./sellers { Seller }
import ./studies

pub fn acted(game: Game, action: Action, receipt: Receipt) -> Text {
  Receipt { good, paid, cash_left } = receipt
  match action {
    :buy(count) => "Bought {good.counted(count)} for {dollars(paid)}. {you_have(cash_left)}"
    :price(price) =>
      "Your {good.plural} will be listed at {dollars(price)}.{stock_warning(game, good)}"
    :rule(_) => {
      price = game.price(good) else panic("a rule that's set has a robot to follow")
      "Your {good.plural} will be listed at {dollars(price)} tomorrow, by your rule."
        + stock_warning(game, good)
    }
    :unlist => "Your {good.plural} won't be listed."
    :keep(0) => "Your {good.plural} won't be topped up."
    :keep(level) =>
      "Your {good.plural} will be topped up to {level.with_commas()} as each day begins."
    :study => with_study_receipt(studies.price_history(game.market(good)), paid, cash_left)
  }
}

pub fn bought_from(game: Game, robot: Seller, count: Count, each: Price) -> Text {
  bought = game.good_of(robot).counted(count)
  "Bought {bought} from {robot.title} for {dollars(each * count)}. {you_have(game.cash())}"
}

pub fn studied_robot(game: Game, robot: Seller, paid: Cash) -> Text {
  findings = studies.robot_ratios(game.market(game.good_of(robot)), robot)
  with_study_receipt(findings, paid, game.cash())
}

fn stock_warning(game: Game, good: Good) -> Str {
  if game.ledger.stock(:you, good) > 0 or game.level(good) > 0 { return "" }
  " You have none, so you'll buy one for each order."
}

fn with_study_receipt(findings: Str, paid: Cash, cash_left: Cash) -> Text {
  cost = if paid == 0 {
    "You've already paid for this today."
  } else {
    "That cost {dollars(paid)}."
  }

  "{findings}{cost} {you_have(cash_left)}"
}

fn you_have(cash: Cash) -> Text { "You have {dollars(cash)}." }

pub fn advice(refusal: Refusal) -> Text {
  match refusal {
    :too_dear(each, affordable) =>
      "At {dollars(each)} each, you can afford {affordable.with_commas()}."
    :fee_too_dear(price) => "That study costs {dollars(price)}, which is more than you have."
    :short_of_stock(robot, stock) => "{robot.title} has {stock.with_commas()} in stock."
    :not_trading(seller) => "There's no robot called {seller.title} this season."
    :nothing_to_follow(good) =>
      "Your rule has to follow a robot that sells {good.plural}. Type look to see their names."
    :all_too_dear(one_of_each, affordable) => "At {dollars(one_of_each)} for one of each good, you can afford {affordable.with_commas()} of each."
    :all_fees_too_dear(fees) =>
      "Studying all the goods would cost {dollars(fees)}, which is more than you have."
    :nothing_for_all_to_follow =>
      "No robot sells every good, so a rule for all has to follow cheapest or dearest."
  }
}
