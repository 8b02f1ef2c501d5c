// Finds the bubbles in a market's history, and traces each back to its start.
import ./market { Market, price_of }
import ./money { Price }
import ./pricing { Listing }
import ./sellers { Seller }

// A robot's price is inflated above this many times the wholesale cost. No shopper has that much.
const inflated_multiple = 20

// One listing, at a position in the market's history.
pub data Link { position: Int, seller: Seller, price: Price }

// A listing, and those that it was copied from, newest first and a day apart.
pub type Trail = List<Link> where it.size > 0

pub fn start_of(trail: Trail) -> Link { trail[trail.size - 1] }

// The trail of each of a bubble's inflated prices. Their order breaks ties: of equal prices,
// peak_trail and loops.best_lap take the first. `gather` leaves the earliest start first, and then
// the earliest day.
pub data Bubble { trails: List<Trail> } where trails.size > 0

// Of equal prices, max_by takes the first, so this rests on the order of the trails.
pub fn Bubble.peak_trail(self) -> read Trail {
  @trails.max_by(trail => trail[0].price) else panic("a bubble has a trail")
}

pub fn Bubble.peak(self) -> Link { @peak_trail()[0] }

// The first price that fed it. The peak may go back to a later one.
pub fn Bubble.start(self) -> Link {
  claim any trail in @trails { start_of(trail) == result }
  claim every trail in @trails { result.position <= start_of(trail).position }

  start_of(@trails.min_by(trail => start_of(trail).position) else panic("a bubble has a trail"))
}

// Its last inflated day.
pub fn Bubble.last_position(self) -> Int {
  @trails.map(trail => trail[0].position).max() else panic("a bubble has a trail")
}

// A bubble is all the inflated prices that go back to the same start. Going by dates wouldn't do,
// since the player can start one while another is still growing.
pub fn find_bubbles(market: Market) -> List<Bubble> {
  claim every bubble in result {
    every trail in bubble.trails { really_happened(market, trail) }
  }

  // No inflated price is left out, and nothing else counts as one.
  claim every link: Link {
    if is_inflated(market, link) {
      any bubble in result { includes(bubble.trails, link) }
    }
  }

  claim every bubble in result {
    every trail in bubble.trails { is_inflated(market, trail[0]) }
  }

  trails = inflated_links(market).map(link => trace_back(market, link))
  by_robots = trails.filter(trail => start_of(trail).seller != :you)
  by_player = trails.filter(trail => start_of(trail).seller == :you)
  prove every trail in trails { really_happened(market, trail) }
  bubbles = gather(by_robots) + gather(by_player)
  prove every bubble in bubbles {
    every trail in bubble.trails { trails.has(trail) }
  }

  prove every trail in trails {
    any bubble in bubbles { bubble.trails.has(trail) }
  }

  prove every trail in trails { is_inflated(market, trail[0]) }
  prove every link: Link {
    if is_inflated(market, link) { includes(trails, link) }
  }

  bubbles.sorted_by(bubble => bubble.peak().position)
}

spec fn is_inflated(market: Market, link: Link) -> Bool {
  was_listed(market, link)
    and link.seller != :you
    and link.price.units > market.good.cost.units * 20
}

spec fn includes(trails: [Trail], link: Link) -> Bool {
  any trail in trails { trail[0] == link }
}

// A loop of n robots carries n trails, which start on consecutive days, so those count as one.
// The sort also sets the order that breaks a Bubble's ties. It's stable, so trails with the same
// start keep the order of their days.
fn gather(trails: [Trail]) -> List<Bubble> {
  claim every bubble in result {
    every trail in bubble.trails { trails.has(trail) }
  }

  claim every trail in trails {
    any bubble in result { bubble.trails.has(trail) }
  }

  var bubbles = List<Bubble>(), previous_start: Int? = none
  for trail in trails.sorted_by(trail => start_of(trail).position) {
    start = start_of(trail).position
    if previous_start is some(previous) and start <= previous + 1 {
      bubbles[bubbles.size - 1].trails.push(trail)
    } else {
      bubbles.push(Bubble { trails: [trail] })
    }

    previous_start = start
  }

  bubbles
}

fn inflated_links(market: Market) -> List<Link> {
  claim every link in result { is_inflated(market, link) }
  claim every link: Link {
    if is_inflated(market, link) { result.has(link) }
  }

  var links = List<Link>()
  for position, listings in market.history {
    invariant every link: Link {
      if is_inflated(market, link) and link.position < position { links.has(link) }
    }

    for at, listing in listings {
      invariant every link: Link {
        if is_inflated(market, link)
            and (link.position < position
              or (link.position == position and listings[..at].has(listing_of(link)))) {
          links.has(link)
        }
      }

      if listing.seller != :you and listing.price > market.good.cost * inflated_multiple {
        links.push(Link { position, seller: listing.seller, price: listing.price })
      }
    }
  }

  links
}

fn trace_back(market: Market, from: Link) -> Trail {
  proved require was_listed(market, from)
  claim result[0] == from and really_happened(market, result)

  var trail: List<Link> = [from], link = from
  while market.cause(link.position, link.seller) is :copied(seller) {
    invariant trail.size > 0 and trail[0] == from and trail[trail.size - 1] == link
    invariant is_chain_of_copies(market, trail)

    position = link.position - 1
    price = price_of(market.history[position], seller) else panic("a robot copies a real listing")
    link = Link { position, seller, price }
    trail.push(link)
  }

  trail
}

// Each link was really listed, and really copied from the next. The last wasn't copied from anyone.
spec fn really_happened(market: Market, trail: [Link]) -> Bool {
  trail.size > 0 and is_chain_of_copies(market, trail) and every model: Listing {
    not market.is_copy(trail[trail.size - 1].position, listing_of(trail[trail.size - 1]), model)
  }
}

spec fn is_chain_of_copies(market: Market, links: [Link]) -> Bool {
  (every link in links { was_listed(market, link) }) and every at in 1..links.size {
    links[at].position == links[at - 1].position - 1
      and market.is_copy(links[at - 1].position, listing_of(links[at - 1]), listing_of(links[at]))
  }
}

spec fn was_listed(market: Market, link: Link) -> Bool {
  0 <= link.position < market.history.size and market.history[link.position].has(listing_of(link))
}

spec fn listing_of(link: Link) -> Listing { Listing { seller: link.seller, price: link.price } }
