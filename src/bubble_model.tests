// Works the bubbles out again from NOTES.md, with none of the game's code for that. Keep it that
// way. report.tests compares the report with it.
import ./bubbles { Link }
import ./market { Market }
import ./money { dollars, ratio }
import ./pricing { Formula, Rule }
import ./sellers { Seller, name_of }

// The player's rule for each position that had one, as noted by the test at the time.
pub type Diary = Map<Int, Rule>

// Within its bounds, a rule works as a formula does.
fn formula_behind(market: Market, diary: Diary, link: Link) -> Formula? {
  if link.seller != :you {
    return market.revealed_robots().first_where(robot => robot.shop.seller == link.seller)?.formula
  }

  Rule { watch, rate, min, max } = try diary.get(link.position)
  Formula { watch, rate, home: link.price, floor: min else 0.01, ceiling: max }
}

// The listing that a seller copied, found by trying its formula on the day before.
fn copied_by(market: Market, diary: Diary, link: Link) -> Link? {
  formula = try formula_behind(market, diary, link)
  rivals = (try market.history.get(link.position - 1)).filter(rival => rival.seller != link.seller)
  model = try match formula.watch {
    :nobody => none
    :cheapest => rivals.sorted_by(rival => rival.price.units).first()
    :dearest => rivals.sorted_by(rival => -rival.price.units).first()
    :rival(name) => rivals.first_where(rival => rival.seller == name)
  }

  cents = (i128(model.price.units) * formula.rate.units + 5000) / 10_000
  if not (formula.floor.units <= cents <= (formula.ceiling?.units else Int.max_value())) {
    return none
  }

  expect cents == link.price.units
  Link { position: link.position - 1, seller: model.seller, price: model.price }
}

pub data Traced { links: List<Link>, start: Link }

pub fn inflated_trails(market: Market, diary: Diary) -> List<Traced> {
  var trails = List<Traced>()
  for position, listings in market.history {
    for listing in listings {
      if listing.seller == :you or listing.price <= market.good.cost * 20 { continue }

      var start = Link { position, seller: listing.seller, price: listing.price }
      var links: List<Link> = [start]
      while copied_by(market, diary, start) is some(model) {
        links.push(model)
        start = model
      }

      trails.push(Traced { links, start })
    }
  }

  trails
}

// Names a trail's bubble, by who started it and the first of its run of consecutive starts.
pub fn bubble_key(trail: Traced, trails: [Traced]) -> (Bool, Int) {
  is_yours = trail.start.seller == :you
  alike = trails.filter(other => (other.start.seller == :you) == is_yours)
  var first = trail.start.position
  while alike.any(other => other.start.position == first - 1) { first -= 1 }
  (is_yours, first)
}

// A lap, and the whole trail that it's part of.
data Stretch { links: List<Link>, trail: List<Link> }

fn laps_behind(trail: Traced) -> List<Stretch> {
  var laps = List<Stretch>()
  for newest, link in trail.links {
    oldest =
      trail.links[newest + 1..].find_where(older => older.seller == link.seller) else continue
    links = trail.links[newest..newest + oldest + 2]
    if Set.of(links.map(each => each.seller)).size == links.size - 1 {
      laps.push(Stretch { links, trail: trail.links })
    }
  }

  laps
}

// A lap's sellers in circular order, from the first of them in the alphabet.
fn loop_behind(lap: Stretch) -> List<Seller> {
  sellers = lap.links[1..].map(link => link.seller)
  first = sellers.find_min_by(seller => seller.name) else panic("a lap has sellers")
  sellers[first..] + sellers[..first]
}

fn who_copied_whom(links: [Link]) -> Text {
  names = links.map(link => name_of(link.seller))
  "{names[0]} copied {if names.size == 1 { "nobody" } else { names[1..].join(", who copied ") }}"
}

// Whether it gives the newest of one loop's rising laps behind the highest price that has one. If
// several listings tie for that, any of them will do.
fn is_line_for(line: Str, laps: [Stretch]) -> Bool {
  highest = laps.map(lap => lap.trail[0].price).max()
  laps.filter(lap => lap.trail[0].price == highest).any(lap => {
    Stretch { links, trail } = lap
    days = links.size - 1
    gain = ratio(links[0].price, links[days].price)
    line == "Loop: {who_copied_whom(links)}, {gain} every {days} days."
      and laps.all(other => other.trail != trail or other.links[0].position <= links[0].position)
  })
}

fn tells_loops(lines: [Text], trails: [Traced]) -> Bool {
  told = lines.filter(line => line.starts_with("Loop: ") or line.starts_with("No "))
  laps = trails.flat_map(laps_behind)
  rising = laps.filter(lap => lap.links[0].price > lap.links[lap.links.size - 1].price)
  if rising.is_empty() {
    peak = trails.map(trail => trail.links[0].price).max()
    missing = if laps.is_empty() { "full" } else { "rising" }
    return trails.any(trail => {
      trail.links[0].price == peak
        and told == ["No {missing} loop: {who_copied_whom(trail.links)}."]
    })
  }

  loops = rising.group_by(loop_behind).values()
  first_days = told.filter_map(line => {
    (try loops.first_where(each => is_line_for(line, each))).map(lap => lap.links[0].position).min()
  })

  told.size == loops.size
    and loops.all(each => told.count(line => is_line_for(line, each)) == 1)
    and first_days.is_sorted()
}

// Reads the printed lines, so it shares nothing with the code that chooses what to tell.
pub fn is_told_by(lines: [Text], trails: [Traced], history_size: Int) -> Bool {
  prices = trails.map(trail => trail.links[0])
  burst = (prices.map(link => link.position).max() else panic("it's not empty")) + 1
  ending = if burst == history_size {
    "lasted to the close"
  } else {
    "was gone by day {burst - 10}"
  }

  tells_peak = prices.any(peak => {
    reached = "{peak.seller.title} reached {dollars(peak.price)} on day {peak.position - 10}"
    lines[0] == "Bubble: {reached}. It {ending}." and prices.all(link => link.price <= peak.price)
  })

  starts = trails.map(trail => trail.start)
  tells_start = starts.any(start => {
    asked = "{name_of(start.seller)} asked {dollars(start.price)} on day {start.position - 10}"
    lines[1] == "Start: {asked}." and starts.all(link => link.position >= start.position)
  })

  tells_peak and tells_start and tells_loops(lines, trails)
}
