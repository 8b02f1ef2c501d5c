// Finds the bubbles in a market's history, and traces each back to its start.
import ./market { Market, price_of }
import ./money { Price }
import ./pricing { Listing }
import ./sellers { Seller }

// A robot's price is inflated above this many times the wholesale cost. No shopper has that much.
const inflated_multiple = 20

// One listing, at a position in the market's history.
pub data Link { position: Int, seller: Seller, price: Price }

// A listing, and those that it was copied from, newest first and a day apart.
pub type Trail = List<Link> where it.size > 0

// A stretch of a trail from a seller back to that seller, with nobody else in it twice.
pub type Lap = List<Link> where it.size > 1

// The trail of each of a bubble's inflated prices.
pub data Bubble { trails: List<Trail> } where trails.size > 0

// Each link was really listed, and really copied from the next. The last wasn't copied from anyone.
spec fn really_happened(market: Market, trail: [Link]) -> Bool {
  trail.size > 0 and is_chain_of_copies(market, trail) and every model: Listing {
    not market.is_copy(trail[trail.size - 1].position, listing_of(trail[trail.size - 1]), model)
  }
}

spec fn is_chain_of_copies(market: Market, links: [Link]) -> Bool {
  (every link in links { was_listed(market, link) }) and every at in 1..links.size {
    links[at].position == links[at - 1].position - 1
      and market.is_copy(links[at - 1].position, listing_of(links[at - 1]), listing_of(links[at]))
  }
}

spec fn was_listed(market: Market, link: Link) -> Bool {
  0 <= link.position < market.history.size and market.history[link.position].has(listing_of(link))
}

spec fn listing_of(link: Link) -> Listing { Listing { seller: link.seller, price: link.price } }

pub fn Bubble.peak_trail(self) -> read Trail {
  @trails.max_by(trail => trail[0].price) else panic("a bubble has a trail")
}

pub fn Bubble.peak(self) -> Link { @peak_trail()[0] }

// The first price that fed it. The peak may go back to a later one.
pub fn Bubble.start(self) -> Link {
  claim any trail in @trails { start_of(trail) == result }
  claim every trail in @trails { result.position <= start_of(trail).position }

  start_of(@trails.min_by(trail => start_of(trail).position) else panic("a bubble has a trail"))
}

// Its last inflated day.
pub fn Bubble.last_position(self) -> Int {
  @trails.map(trail => trail[0].position).max() else panic("a bubble has a trail")
}

// A lap that rose, and the inflated price that it's behind.
data Rise { lap: Lap, behind: Price }

// One lap for each loop that raised a price, in the order in which each first did.
pub fn Bubble.loops(self) -> List<Lap> {
  // Each really happened, and really rose.
  claim every lap in result {
    any trail in @trails { is_rising_lap_of(lap, trail) }
  }

  // No loop that raised a price is left out, and none is given twice.
  claim every trail in @trails {
    every lap: Lap {
      if is_rising_lap_of(lap, trail) {
        any shown in result { is_same_loop(shown, lap) }
      }
    }
  }

  claim every at, lap in result {
    every earlier in 0..at { not is_same_loop(result[earlier], lap) }
  }

  rises = @trails.flat_map(rises_in)
  prove every rise in rises {
    any trail in @trails { is_rising_lap_of(rise.lap, trail) }
  }

  one_for_each_loop(rises)
}

fn one_for_each_loop(rises: [Rise]) -> List<Lap> {
  proved require every rise in rises { is_free_of_repeats(rise.lap, 0, rise.lap.size - 1) }
  claim every lap in result {
    any rise in rises { rise.lap == lap }
  }

  claim every rise in rises {
    any lap in result { is_same_loop(lap, rise.lap) }
  }

  claim every at, lap in result {
    every earlier in 0..at { not is_same_loop(result[earlier], lap) }
  }

  groups = rises.group_by(rise => circle_of(rise.lap))
  prove every circle, group in groups {
    every rise in group { rises.has(rise) and circle_of(rise.lap) == circle }
  }

  circles = groups.keys().sorted_by(circle => first_finish(groups[circle]))
  prove every rise in rises { circles.has(circle_of(rise.lap)) }
  prove every at, circle in circles {
    every earlier in 0..at { circles[earlier] != circle }
  }

  laps = circles.map(circle => best_lap(groups[circle]))
  prove every at, lap in laps {
    circle_of(lap) == circles[at] and any rise in rises { rise.lap == lap }
  }

  prove every at, lap in laps {
    every earlier in 0..at { not is_same_loop(laps[earlier], lap) }
  } by {
    circle_names_loop(laps[earlier], lap)
  }

  prove every rise in rises {
    any lap in laps { circle_of(lap) == circle_of(rise.lap) }
  }

  prove every rise in rises {
    every lap in laps {
      if circle_of(lap) == circle_of(rise.lap) { is_same_loop(lap, rise.lap) }
    }
  }

  laps
}

proof fn circle_names_loop(one: Lap, other: Lap) {
  require is_free_of_repeats(one, 0, one.size - 1) and is_free_of_repeats(other, 0, other.size - 1)
  claim (circle_of(one) == circle_of(other)) == is_same_loop(one, other)

  prove if is_same_loop(one, other) {
    every copier: Seller { circle_of(one)[Int(copier)] == circle_of(other)[Int(copier)] }
  }
}

fn first_finish(rises: [Rise]) -> Int {
  rises.map(rise => rise.lap[0].position).min() else panic("a loop has a lap")
}

// The newest lap behind the highest price, since each trail's laps come newest first.
fn best_lap(rises: [Rise]) -> Lap {
  claim any rise in rises { rise.lap == result }

  (rises.max_by(rise => rise.behind) else panic("a loop has a lap")).lap
}

pub fn Bubble.has_lap(self) -> Bool {
  claim result == not every trail in @trails { has_no_loop(trail) }

  @trails.any(trail => not laps_of(trail).is_empty())
}

fn rises_in(trail: Trail) -> List<Rise> {
  claim every rise in result { is_rising_lap_of(rise.lap, trail) }
  claim every lap: Lap {
    if is_rising_lap_of(lap, trail) {
      any rise in result { rise.lap == lap }
    }
  }

  rising = laps_of(trail).filter(lap => lap[0].price > lap[lap.size - 1].price)
  rising.map(lap => Rise { lap, behind: trail[0].price })
}

// All of the trail's laps, newest first.
fn laps_of(trail: [Link]) -> List<Lap> {
  claim every lap in result { is_lap_of(lap, trail) }
  claim every lap: Lap {
    if is_lap_of(lap, trail) { result.has(lap) }
  }

  claim result.is_empty() == has_no_loop(trail)

  var laps = List<Lap>(), begin = 0
  for end, link in trail {
    // trail[begin..end] is the longest stretch up to here that has nobody in it twice.
    invariant 0 <= begin <= end and is_free_of_repeats(trail, begin, end)
    invariant begin == 0 or not is_free_of_repeats(trail, begin - 1, end)

    if trail[begin..end].find_where(later => later.seller == link.seller) is some(offset) {
      laps.push(copy trail[begin + offset..end + 1])
      begin += offset + 1
    }
  }

  laps
}

// Whom each seller copied in the lap. That names its loop, wherever the lap begins.
fn circle_of(lap: Lap) -> List<Seller?> {
  claim result.size == Seller.all.size
  claim if is_free_of_repeats(lap, 0, lap.size - 1) {
    every copier: Seller {
      every model: Seller {
        (result[Int(copier)] == model) == has_copy(lap, copier, model)
      }
    }
  }

  Seller.all.map(seller => {
    at = try lap[..lap.size - 1].find_where(link => link.seller == seller)
    lap[at + 1].seller
  })
}

spec fn is_rising_lap_of(lap: [Link], trail: [Link]) -> Bool {
  is_lap_of(lap, trail) and lap[0].price > lap[lap.size - 1].price
}

spec fn is_lap_of(lap: [Link], trail: [Link]) -> Bool {
  lap.size > 1 and any first in 0..=trail.size - lap.size {
    is_lap(trail, first, first + lap.size - 1) and lap == trail[first..first + lap.size]
  }
}

spec fn is_lap(trail: [Link], first: Int, last: Int) -> Bool {
  0 <= first < last < trail.size
    and trail[first].seller == trail[last].seller
    and is_free_of_repeats(trail, first, last)
}

spec fn has_no_loop(trail: [Link]) -> Bool { is_free_of_repeats(trail, 0, trail.size) }

spec fn is_free_of_repeats(trail: [Link], begin: Int, end: Int) -> Bool {
  0 <= begin and end <= trail.size and every at in begin..end {
    every later in begin..at { trail[later].seller != trail[at].seller }
  }
}

// The same sellers in the same circular order: each copied the same seller in both.
spec fn is_same_loop(one: [Link], other: [Link]) -> Bool {
  every copier: Seller {
    every model: Seller {
      has_copy(one, copier, model) == has_copy(other, copier, model)
    }
  }
}

spec fn has_copy(lap: [Link], copier: Seller, model: Seller) -> Bool {
  any at in 0..lap.size - 1 { lap[at].seller == copier and lap[at + 1].seller == model }
}

// A bubble is all the inflated prices that go back to the same start. Going by dates wouldn't do,
// since the player can start one while another is still growing.
pub fn find_bubbles(market: Market) -> List<Bubble> {
  claim every bubble in result {
    every trail in bubble.trails { really_happened(market, trail) }
  }

  // No inflated price is left out, and nothing else counts as one.
  claim every link: Link {
    if is_inflated(market, link) {
      any bubble in result { includes(bubble.trails, link) }
    }
  }

  claim every bubble in result {
    every trail in bubble.trails { is_inflated(market, trail[0]) }
  }

  trails = inflated_links(market).map(link => trace_back(market, link))
  by_robots = trails.filter(trail => start_of(trail).seller != :you)
  by_player = trails.filter(trail => start_of(trail).seller == :you)
  prove every trail in trails { really_happened(market, trail) }
  bubbles = gather(by_robots) + gather(by_player)
  prove every bubble in bubbles {
    every trail in bubble.trails { trails.has(trail) }
  }

  prove every trail in trails {
    any bubble in bubbles { bubble.trails.has(trail) }
  }

  prove every trail in trails { is_inflated(market, trail[0]) }
  prove every link: Link {
    if is_inflated(market, link) { includes(trails, link) }
  }

  bubbles.sorted_by(bubble => bubble.peak().position)
}

spec fn is_inflated(market: Market, link: Link) -> Bool {
  was_listed(market, link)
    and link.seller != :you
    and link.price.units > market.good.cost.units * 20
}

spec fn includes(trails: [Trail], link: Link) -> Bool {
  any trail in trails { trail[0] == link }
}

// A loop of n robots carries n trails, which start on consecutive days, so those count as one.
fn gather(trails: [Trail]) -> List<Bubble> {
  claim every bubble in result {
    every trail in bubble.trails { trails.has(trail) }
  }

  claim every trail in trails {
    any bubble in result { bubble.trails.has(trail) }
  }

  var bubbles = List<Bubble>(), previous_start: Int? = none
  for trail in trails.sorted_by(trail => start_of(trail).position) {
    start = start_of(trail).position
    if previous_start is some(previous) and start <= previous + 1 {
      bubbles[bubbles.size - 1].trails.push(trail)
    } else {
      bubbles.push(Bubble { trails: [trail] })
    }

    previous_start = start
  }

  bubbles
}

pub fn start_of(trail: Trail) -> Link { trail[trail.size - 1] }

fn inflated_links(market: Market) -> List<Link> {
  claim every link in result { is_inflated(market, link) }
  claim every link: Link {
    if is_inflated(market, link) { result.has(link) }
  }

  var links = List<Link>()
  for position, listings in market.history {
    invariant every link: Link {
      if is_inflated(market, link) and link.position < position { links.has(link) }
    }

    for at, listing in listings {
      invariant every link: Link {
        if is_inflated(market, link)
            and (link.position < position
              or (link.position == position and listings[..at].has(listing_of(link)))) {
          links.has(link)
        }
      }

      if listing.seller != :you and listing.price > market.good.cost * inflated_multiple {
        links.push(Link { position, seller: listing.seller, price: listing.price })
      }
    }
  }

  links
}

fn trace_back(market: Market, from: Link) -> Trail {
  proved require was_listed(market, from)
  claim result[0] == from and really_happened(market, result)

  var trail: List<Link> = [from], link = from
  while market.cause(link.position, link.seller) is :copied(seller) {
    invariant trail.size > 0 and trail[0] == from and trail[trail.size - 1] == link
    invariant is_chain_of_copies(market, trail)

    position = link.position - 1
    price = price_of(market.history[position], seller) else panic("a robot copies a real listing")
    link = Link { position, seller, price }
    trail.push(link)
  }

  trail
}
