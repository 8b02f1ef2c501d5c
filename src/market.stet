// The robots that sell one good, and every price that has been listed for it.
import ./goods { Good }
import ./money { Cash, Price }
import ./pricing { Asking, Cause, Formula, Listing, price_after }
import ./sellers { Seller }

// What anyone can see of a robot. Each night it restocks to `shelf` items, which may be none.
pub data Shop { seller: Seller, stars: Int, shelf: Size, starting_cash: Cash }

pub data Robot { shop: Shop, formula: Formula }

// Each day of `history` has the robots' listings in order, and then the player's if there was one.
// `askings` has how the player priced on each of those days, since a rule may be changed later.
pub type Market {
  pub readonly good: Good,
  robots: List<Robot>,
  pub readonly history: List<List<Listing>>,
  askings: List<Asking?>,
}
  claim @history.size > 0 and @askings.size == @history.size
  // Every price that a robot has asked since it opened is its formula's answer to the day before.
  claim every day in 1..@history.size { obeys_formulas(@robots, @history[day - 1], @history[day]) }
  // The player's price is the one that was typed, or the answer of that day's rule to the day
  // before.
  claim every day in 1..@history.size {
    price_of(@history[day], :you) == price_after(@askings[day], @history[day - 1])
  }

  // Nobody is listed twice, so a name picks out one price.
  claim are_told_apart(@robots)
  claim every listings in @history { lists_robots_then_player(@robots, listings) }
  // A formula is fixed for good, and so is a price once it's posted, and the rule behind it.
  claim every method { @good == old @good and @robots == old @robots }
  claim every method { (old @history).is_prefix_of(@history) }
  claim every method { (old @askings).is_prefix_of(@askings) }

fn are_told_apart(robots: [Robot]) -> Bool {
  every at, robot in robots {
    robot.shop.seller != :you
      and every earlier in 0..at { robots[earlier].shop.seller != robot.shop.seller }
  }
}

spec fn lists_robots_then_player(robots: [Robot], listings: [Listing]) -> Bool {
  robots.size <= listings.size <= robots.size + 1 and every at, listing in listings {
    listing.seller == if at < robots.size { robots[at].shop.seller } else { Seller.you }
  }
}

spec fn obeys_formulas(robots: [Robot], yesterday: [Listing], today: [Listing]) -> Bool {
  today.size >= robots.size and every at, robot in robots {
    today[at].seller == robot.shop.seller
      and today[at].price == robot.formula.quote(robot.shop.seller, yesterday).price
  }
}

// The robots open one after another, each looking at those before it. That starts a loop in step,
// so that it crashes all at once, and doesn't flicker between high and low ever after.
pub fn Market.new(good: Good, take robots: List<Robot>) -> Market {
  require are_told_apart(robots)
  claim result.good == good and result.history.size == 1

  var opening = List<Listing>()
  for robot in robots { opening.push(robot.listing_after(opening)) }
  Market { good, robots, history: [opening], askings: [none] }
}

fn Robot.listing_after(self, yesterday: [Listing]) -> Listing {
  Listing { seller: @shop.seller, price: @formula.quote(@shop.seller, yesterday).price }
}

pub fn Market.latest(self) -> [Listing] { @history[@history.size - 1] }

// The listings of the day before the latest.
pub fn Market.previous(self) -> [Listing] {
  require @history.size > 1

  @history[@history.size - 2]
}

pub fn Market.shops(self) -> List<Shop> { @robots.map(robot => robot.shop) }

// Posts a new day's listings. The robots don't see the player's price until tomorrow.
pub fn Market.post(edit self, asking: Asking?) {
  claim @history.size == old @history.size + 1
  claim price_of(@latest(), :you) == price_after(asking, (old self).latest())
  claim @askings == old @askings + [asking]

  var today = @robots.map(robot => robot.listing_after(@latest()))
  if price_after(asking, @latest()) is some(price) { today.push(Listing { seller: :you, price }) }
  @history.push(today)
  @askings.push(asking)
}

// It's the same market with the same formulas, and has one more day, on which the player priced so.
pub spec fn Market.is_day_after(self, before: Market, asking: Asking?) -> Bool {
  @good == before.good
    and @robots == before.robots
    and @history.size == before.history.size + 1
    and before.history.is_prefix_of(@history)
    and @askings == before.askings + [asking]
}

// For the closing report alone.
pub fn Market.revealed_robots(self) -> [Robot] { @robots }

// The listing at this position was worked out from `model` of the day before, by its robot's
// formula or by the rule that the player had on that day.
pub spec fn Market.is_copy(self, position: Int, listing: Listing, model: Listing) -> Bool {
  0 < position < @history.size
    and if listing.seller == :you {
      @askings[position] is some(:rule(rule))
        and rule.copies(@history[position - 1], model, listing.price)
    } else {
      any robot in @robots {
        robot.shop.seller == listing.seller
          and robot.formula.copies(listing.seller, @history[position - 1], model, listing.price)
      }
    }
}

// Why the seller asked what it did. This gives formulas away, so it's for the closing report alone.
pub fn Market.cause(self, position: Int, seller: Seller) -> Cause {
  proved require 0 <= position < @history.size

  // It names a seller just when the price was copied, and names the one that it was copied from.
  claim every listing in @history[position] {
    if listing.seller == seller {
      match result {
        :copied(copied) => price_of(@history[position - 1], copied) is some(price)
          and @is_copy(position, listing, Listing { seller: copied, price })
        :chosen | :reset | :held => every model: Listing { not @is_copy(position, listing, model) }
      }
    }
  }

  if position == 0 { return :chosen }
  if seller == :you and @askings[position] is some(:rule(rule)) {
    return rule.quote(@history[position - 1])?.cause else :chosen
  }

  robot = @robots.first_where(robot => robot.shop.seller == seller) else return :chosen
  robot.formula.quote(seller, @history[position - 1]).cause
}

pub fn price_of(listings: [Listing], seller: Seller) -> Price? {
  claim match result {
    some(price) => listings.has(Listing { seller, price })
    none => every listing in listings { listing.seller != seller }
  }

  listings.first_where(listing => listing.seller == seller)?.price
}
