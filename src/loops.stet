// Finds the loops behind a bubble's prices. A loop is some sellers who copy one another in a
// circular order, and a lap is one time round it.
import ./bubbles { Bubble, Link, Trail }
import ./money { Price }
import ./sellers { Seller }

// A stretch of a trail from a seller back to that seller, with nobody else in it twice.
pub type Lap = List<Link> where it.size > 1

// Whom each seller copies, in the order of Seller.all. That's the same wherever a lap begins.
type Loop = List<Seller?>

// A lap that rose, and the inflated price that it's behind.
data Rise { lap: Lap, behind: Price }

// One lap for each loop that raised a price, in the order in which each first did.
pub fn best_laps(bubble: Bubble) -> List<Lap> {
  // Each really happened, and really rose.
  claim every lap in result {
    any trail in bubble.trails { is_rising_lap_of(lap, trail) }
  }

  // No loop that raised a price is left out, and none is given twice.
  claim every trail in bubble.trails {
    every lap: Lap {
      if is_rising_lap_of(lap, trail) {
        any shown in result { is_same_loop(shown, lap) }
      }
    }
  }

  claim every at, lap in result {
    every earlier in 0..at { not is_same_loop(result[earlier], lap) }
  }

  rises = bubble.trails.flat_map(rises_in)
  prove every rise in rises {
    any trail in bubble.trails { is_rising_lap_of(rise.lap, trail) }
  }

  one_for_each_loop(rises)
}

fn one_for_each_loop(rises: [Rise]) -> List<Lap> {
  proved require every rise in rises { is_free_of_repeats(rise.lap, 0, rise.lap.size - 1) }
  claim every lap in result {
    any rise in rises { rise.lap == lap }
  }

  claim every rise in rises {
    any lap in result { is_same_loop(lap, rise.lap) }
  }

  claim every at, lap in result {
    every earlier in 0..at { not is_same_loop(result[earlier], lap) }
  }

  groups = rises.group_by(rise => loop_of(rise.lap))
  prove every key, group in groups {
    every rise in group { rises.has(rise) and loop_of(rise.lap) == key }
  }

  loops = groups.keys().sorted_by(each => first_finish(groups[each]))
  prove every rise in rises { loops.has(loop_of(rise.lap)) }
  prove every at, each in loops {
    every earlier in 0..at { loops[earlier] != each }
  }

  laps = loops.map(each => best_lap(groups[each]))
  prove every at, lap in laps {
    loop_of(lap) == loops[at] and any rise in rises { rise.lap == lap }
  }

  prove every at, lap in laps {
    every earlier in 0..at { not is_same_loop(laps[earlier], lap) }
  } by {
    loop_of_tells_loops_apart(laps[earlier], lap)
  }

  prove every rise in rises {
    any lap in laps { loop_of(lap) == loop_of(rise.lap) }
  }

  prove every rise in rises {
    every lap in laps {
      if loop_of(lap) == loop_of(rise.lap) { is_same_loop(lap, rise.lap) }
    }
  }

  laps
}

proof fn loop_of_tells_loops_apart(one: Lap, other: Lap) {
  require is_free_of_repeats(one, 0, one.size - 1) and is_free_of_repeats(other, 0, other.size - 1)
  claim (loop_of(one) == loop_of(other)) == is_same_loop(one, other)

  prove if is_same_loop(one, other) {
    every copier: Seller { loop_of(one)[Int(copier)] == loop_of(other)[Int(copier)] }
  }
}

fn first_finish(rises: [Rise]) -> Int {
  rises.map(rise => rise.lap[0].position).min() else panic("a loop has a lap")
}

// The newest lap behind the highest price. Both rest on max_by taking the first of equals: each
// trail's laps come newest first, and the trails are in the order that Bubble gives for ties.
fn best_lap(rises: [Rise]) -> Lap {
  claim any rise in rises { rise.lap == result }

  (rises.max_by(rise => rise.behind) else panic("a loop has a lap")).lap
}

pub fn has_lap(bubble: Bubble) -> Bool {
  claim result == not every trail in bubble.trails { has_no_lap(trail) }

  bubble.trails.any(trail => not laps_of(trail).is_empty())
}

fn rises_in(trail: Trail) -> List<Rise> {
  claim every rise in result { is_rising_lap_of(rise.lap, trail) }
  claim every lap: Lap {
    if is_rising_lap_of(lap, trail) {
      any rise in result { rise.lap == lap }
    }
  }

  rising = laps_of(trail).filter(lap => lap[0].price > lap[lap.size - 1].price)
  rising.map(lap => Rise { lap, behind: trail[0].price })
}

// All of the trail's laps, newest first.
fn laps_of(trail: [Link]) -> List<Lap> {
  claim every lap in result { is_lap_of(lap, trail) }
  claim every lap: Lap {
    if is_lap_of(lap, trail) { result.has(lap) }
  }

  claim result.is_empty() == has_no_lap(trail)

  var laps = List<Lap>(), begin = 0
  for end, link in trail {
    // trail[begin..end] is the longest stretch up to here that has nobody in it twice.
    invariant 0 <= begin <= end and is_free_of_repeats(trail, begin, end)
    invariant begin == 0 or not is_free_of_repeats(trail, begin - 1, end)

    if trail[begin..end].find_where(later => later.seller == link.seller) is some(offset) {
      laps.push(copy trail[begin + offset..end + 1])
      begin += offset + 1
    }
  }

  laps
}

fn loop_of(lap: Lap) -> Loop {
  claim result.size == Seller.all.size
  claim if is_free_of_repeats(lap, 0, lap.size - 1) {
    every copier: Seller {
      every model: Seller {
        (result[Int(copier)] == model) == has_copy(lap, copier, model)
      }
    }
  }

  Seller.all.map(seller => {
    at = try lap[..lap.size - 1].find_where(link => link.seller == seller)
    lap[at + 1].seller
  })
}

spec fn is_rising_lap_of(lap: [Link], trail: [Link]) -> Bool {
  is_lap_of(lap, trail) and lap[0].price > lap[lap.size - 1].price
}

spec fn is_lap_of(lap: [Link], trail: [Link]) -> Bool {
  lap.size > 1 and any first in 0..=trail.size - lap.size {
    is_lap(trail, first, first + lap.size - 1) and lap == trail[first..first + lap.size]
  }
}

spec fn is_lap(trail: [Link], first: Int, last: Int) -> Bool {
  0 <= first < last < trail.size
    and trail[first].seller == trail[last].seller
    and is_free_of_repeats(trail, first, last)
}

spec fn has_no_lap(trail: [Link]) -> Bool { is_free_of_repeats(trail, 0, trail.size) }

spec fn is_free_of_repeats(trail: [Link], begin: Int, end: Int) -> Bool {
  0 <= begin and end <= trail.size and every at in begin..end {
    every later in begin..at { trail[later].seller != trail[at].seller }
  }
}

// The same sellers in the same circular order: each copied the same seller in both.
spec fn is_same_loop(one: [Link], other: [Link]) -> Bool {
  every copier: Seller {
    every model: Seller {
      has_copy(one, copier, model) == has_copy(other, copier, model)
    }
  }
}

spec fn has_copy(lap: [Link], copier: Seller, model: Seller) -> Bool {
  any at in 0..lap.size - 1 { lap[at].seller == copier and lap[at + 1].seller == model }
}
