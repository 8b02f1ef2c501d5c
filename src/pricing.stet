// How a robot's formula, or the player's rule, turns yesterday's listings into today's price.
import ./money { Price, Usd }
import ./sellers { Seller }

pub type Rate = Decimal(4)

pub data Listing { seller: Seller, price: Price }

// Whose price a robot copies. It never copies its own.
pub type Watch = nobody | cheapest | dearest | rival(Seller)

pub fn Watch.title(self) -> Text {
  match self {
    :rival(rival) => rival.title
    :cheapest => "cheapest"
    :dearest => "dearest"
    :nobody => "nobody"
  }
}

// A robot multiplies the price that it watches by `rate`. If that falls outside its floor and
// ceiling, its owner steps in and puts the price back to `home`, which is what makes a crash.
pub data Formula {
  watch: Watch,
  rate: Rate = 1,
  home: Price,
  floor: Price = 0.01,
  ceiling: Price? = none,
}

pub type RuleRate = Rate where 0.01 <= it <= 100

// The player's own formula. It never resets: a result outside its bounds is held at the bound.
pub data Rule { watch: Watch, rate: RuleRate, min: Price? = none, max: Price? = none }
  where are_in_order(min, max)

pub fn are_in_order(min: Price?, max: Price?) -> Bool {
  not (min is some(low) and max is some(high) and low > high)
}

// How the player prices a good.
pub type Asking = fixed(Price) | rule(Rule)

// Why a price is what it is. The closing report follows these back to find the loops.
pub type Cause = chosen | copied(Seller) | reset | held

pub data Quote { price: Price, cause: Cause }

// Of equal prices, the first listed is the one that's watched.
pub fn watched(watch: Watch, watcher: Seller, listings: [Listing]) -> Listing? {
  claim if result is some(found) { listings.has(found) and found.seller != watcher }
  claim (result is not none) == any listing in listings { could_watch(watch, watcher, listing) }
  claim if result is some(found) {
    could_watch(watch, watcher, found) and every other in listings {
      if other.seller != watcher {
        (if watch is :cheapest { found.price <= other.price })
          and (if watch is :dearest { found.price >= other.price })
      }
    }
  }

  others = listings.filter(listing => listing.seller != watcher)
  match watch {
    :nobody => none
    :cheapest => others.min_by(listing => listing.price)
    :dearest => others.max_by(listing => listing.price)
    :rival(rival) => others.first_where(listing => listing.seller == rival)
  }
}

spec fn could_watch(watch: Watch, watcher: Seller, listing: Listing) -> Bool {
  listing.seller != watcher and match watch {
    :nobody => false
    :cheapest | :dearest => true
    :rival(rival) => listing.seller == rival
  }
}

// The price times the rate, in cents, to the nearest one. Half a cent rounds up.
spec fn scaled_cents(price: Price, rate: Rate) -> Int {
  (price.units * rate.units + 5000).floor_div(10_000)
}

spec fn is_in_band(formula: Formula, cents: Int) -> Bool {
  formula.floor.units <= cents <= Int.max_value()
    and if formula.ceiling is some(ceiling) { cents <= ceiling.units }
}

// The robot was watching `model`, and `price` is that one times its rate, with no reset.
pub spec fn Formula.copies(
  self,
  robot: Seller,
  yesterday: [Listing],
  model: Listing,
  price: Price,
) -> Bool {
  watched(@watch, robot, yesterday) == model
    and price.units == scaled_cents(model.price, @rate)
    and is_in_band(self, price.units)
}

pub fn Formula.quote(self, robot: Seller, yesterday: [Listing]) -> Quote {
  claim match watched(@watch, robot, yesterday) {
    none => result == Quote { price: @home, cause: :chosen }
    some(model) => if is_in_band(self, scaled_cents(model.price, @rate)) {
      result.price.units == scaled_cents(model.price, @rate)
        and result.cause == :copied(model.seller)
    } else {
      result == Quote { price: @home, cause: :reset }
    }
  }

  model = watched(@watch, robot, yesterday) else return Quote { price: @home, cause: :chosen }

  // A product too large to count is above any ceiling.
  if Usd(model.price).mul(@rate, :half_up) is some(price) and @allows(price) {
    Quote { price, cause: :copied(model.seller) }
  } else {
    Quote { price: @home, cause: :reset }
  }
}

fn Formula.allows(self, price: Usd) -> Bool {
  price >= @floor and not (@ceiling is some(ceiling) and price > ceiling)
}

// With no bounds of its own, a rule has the least and greatest prices that can be typed.
spec fn Rule.least_cents(self) -> Int { @min?.units else 1 }

spec fn Rule.most_cents(self) -> Int { @max?.units else Int.max_value() }

// The rule was following `model`, and `price` is that one times its rate, and wasn't held.
pub spec fn Rule.copies(self, yesterday: [Listing], model: Listing, price: Price) -> Bool {
  watched(@watch, :you, yesterday) == model
    and price.units == scaled_cents(model.price, @rate)
    and @least_cents() <= price.units <= @most_cents()
}

// Returns none if the rule has no listing to follow.
pub fn Rule.quote(self, yesterday: [Listing]) -> Quote? {
  // The next claim covers this one, but restates the code, and so could share its mistakes.
  claim if result is some(quote) { @least_cents() <= quote.price.units <= @most_cents() }

  claim match watched(@watch, :you, yesterday) {
    none => result is none
    some(model) => result is some(quote) and {
      cents = scaled_cents(model.price, @rate)
      if cents < @least_cents() {
        quote.price.units == @least_cents() and quote.cause == :held
      } else if cents > @most_cents() {
        quote.price.units == @most_cents() and quote.cause == :held
      } else {
        quote.price.units == cents and quote.cause == :copied(model.seller)
      }
    }
  }

  model = try watched(@watch, :you, yesterday)
  lowest: Price = @min else 0.01
  highest: Price = @max else Price.units(Int.max_value())

  // A product too large to count is above any max.
  match Usd(model.price).mul(@rate, :half_up) {
    some(price) if price < lowest => Quote { price: lowest, cause: :held }
    some(price) if price <= highest => Quote { price, cause: :copied(model.seller) }
    else => Quote { price: highest, cause: :held }
  }
}

// The price that's listed on the day after these listings.
pub fn price_after(asking: Asking?, yesterday: [Listing]) -> Price? {
  claim match asking {
    none => result is none
    some(:fixed(price)) => result == price
    some(:rule(rule)) => result == rule.quote(yesterday)?.price
  }

  match try asking {
    :fixed(price) => price
    :rule(rule) => rule.quote(yesterday)?.price
  }
}
