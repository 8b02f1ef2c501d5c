// What the game tells a new player: the welcome, and the help.
import ./board { board }
import ./game { Game, fee, prize_price, season_days }
import ./market { Market }
import ./money { dollars }

pub fn welcome(game: Game) -> Text {
  claim Market.revealed_robots never called and Market.cause never called

  introduction = """
    THE MILLION DOLLAR PENCIL (season {game.seed})

    You run a stationery stall for {season_days} days. Your rivals are robots, and each sets
    its price from yesterday's listings by a formula that it keeps to itself.
    No shopper will ever pay {dollars(prize_price)} for a pencil. Sell one for that anyway.

    To begin, try: buy 6 pencils, then price pencil 2.40, then next.
    Type help for the commands and the rules.
    """
  "{introduction}\n\n{board(game)}"
}

pub fn help() -> Text {
  """
    buy 10 pencils      buy from the wholesaler
    buy 10 from ROBOT   buy a robot's stock, at its price on the board
    price pencil 2.40   list at this price from tomorrow, until you change it
    price pencil 0.95 x cheapest
                        list each day at 0.95 times a robot's price of the day before:
                        the cheapest, the dearest, or one that you name. The rate is from
                        0.01 to 100. Add min 1.00, max 3.00 or both to hold it in bounds
    unlist pencil       take your listing down, and end its rule
    keep 7 pencils      top up to 7 from the wholesaler as each day begins; 0 ends it
    study pencil        pay {dollars(fee(:good(:pencil)))} for a good's whole price history
    study ROBOT         pay {dollars(fee(:robot(:acme)))} to set a robot's prices against its rivals'
    next (or n)         open for a day
    next 5 (or n 5)     open for five days, or until a day on which you pay more for an
                        item to fill an order than the shopper paid you, have an order
                        canceled or win the prize
    look (or l)         show the board again
    quit                close early, and read the closing report

    In place of a good you may write all, which does the same for each of the five:
    keep 7 all, or price all 0.95 x cheapest.

    Selling your own stock below wholesale doesn't stop a run of days.
    A rule's min guards against that.

    Robots see only yesterday's listings, yours included, and so do you.
    Each shopper wants one item within budget: the cheapest, or the best rated.
    Anyone may list without stock. To deliver, they buy the cheapest real item on
    the board, since the wholesaler is shut by day. Once a day for each good, they
    will do that at a loss, paying up to the price that they asked YESTERDAY, if
    they have the cash. That goes for you too.
    Your score is your cash. Leftover stock is worthless.
    """
}
