// The studies that the player pays for. They're worked out from past listings alone, so they give
// the evidence for a formula, and leave the player to find it.
import unicode
import ./game { day_at }
import ./market { Market, price_of }
import ./money { dollars, ratio }
import ./pricing { Listing, Watch, watched }
import ./sellers { Seller }

const ratio_days = 10

pub fn price_history(market: Market) -> Text {
  sellers = sellers_in(market.history)
  var rows: List<List<Text>> = [["DAY"] + sellers.map(seller => Text(seller.title))]
  for position, listings in market.history {
    prices = sellers.map(seller => price_of(listings, seller).map(dollars) else "-")
    rows.push(["{day_at(position)}"] + prices)
  }

  "Every listing of {market.good.plural} so far:\n{right_aligned(rows)}"
}

// Divides the robot's recent prices by each price that it could have been watching.
pub fn robot_ratios(market: Market, robot: Seller) -> Text {
  first = max(market.history.size - ratio_days, 1)
  rivals =
    sellers_in(market.history[first - 1..market.history.size - 1]).filter(seller => seller != robot)
  suspects = rivals.map(rival => Watch.rival(rival)) + [Watch.cheapest, Watch.dearest]

  var rows: List<List<Text>> = [["DAY", "PRICE"] + suspects.map(suspect => suspect.title())]
  for position in first..market.history.size {
    price = price_of(market.history[position], robot) else panic("a robot lists every day")
    ratios = suspects.map(suspect => {
      model = watched(suspect, robot, market.history[position - 1]) else return "-"
      ratio(price, model.price)
    })

    rows.push(["{day_at(position)}", dollars(price)] + ratios)
  }

  "{robot.title}'s price, as a multiple of others' from the day before. Look for a steady column.\n"
    + right_aligned(rows)
}

// In the order of their names, which says nothing about their formulas.
fn sellers_in(days: [List<Listing>]) -> List<Seller> {
  Seller.all.filter(seller => days.any(listings => price_of(listings, seller) is not none))
}

fn right_aligned(rows: [List<Text>]) -> Text {
  unicode.format_table(rows, List.filled(rows[0].size, unicode.Align.right))
}

// A study gives away nothing of a formula beyond the prices that it has posted.
pub proof fn studies_ignore_formulas(one: Market, other: Market, robot: Seller) {
  require one.good == other.good and one.history == other.history

  claim price_history(one) == price_history(other)
  claim if robot_ratios(one, robot) returns first and robot_ratios(other, robot) returns second {
    first == second
  }
}
