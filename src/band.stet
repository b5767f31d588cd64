// The range of levels that each call of a workable day can end with. The top is the fullest that
// the ferry can get by then, and the bottom is found by working back from the day's end.
import ./day { Day }
import ./feasibility { can_reach, fullest_after, fullest_levels, is_workable, max_calls }
import ./units { Joules }

// The levels that a call can end with in a workable plan. With less than `low` the rest of the day
// can't be sailed, and more than `high` can't be reached.
pub data Band { low: Joules, high: Joules } where low <= high

// From the bottom of one band the ferry can get into the next, and from the top it can't overshoot.
pub spec fn leads_into(day: Day, leg: Int, from: Band, to: Band) -> Bool {
  can_reach(day, leg, from.low, to.low) and not can_reach(day, leg, from.high, to.high + 1)
}

// The bands lead from the day's start to its end.
pub spec fn are_workable(day: Day, found: [Band]) -> Bool {
  first = day.calls[0]
  found.size == day.calls.size <= max_calls
    and day.start_level >= day.least_arrival(0)
    and day.start + first.loading <= first.ends
    and found[0].high == first.fullest(day.battery, day.start_level, first.ends - day.start)
    and found[day.legs.size].low >= day.end_level
    and every band in found { band.high <= day.battery.capacity }
    and every leg in 0..day.legs.size { leads_into(day, leg, found[leg], found[leg + 1]) }
}

// The bottom of each band is just enough to get into the next.
pub spec fn are_least(day: Day, found: [Band]) -> Bool {
  found.size == day.calls.size
    and found[day.legs.size].low == max(day.end_level, day.reserve)
    and every band in found { band.low <= day.battery.capacity }
    and every leg in 0..day.legs.size { is_least(day, leg, found[leg].low, found[leg + 1].low) }
}

spec fn is_least(day: Day, leg: Int, level: Int, goal: Int) -> Bool {
  can_reach(day, leg, level, goal) and not can_reach(day, leg, level - 1, goal)
}

// Returns a band for each call, or fails with the first obstacle.
pub fn bands_of(day: Day) -> List<Band> {
  claim succeeds == is_workable(day)
  claim if succeeds { are_workable(day, result) and are_least(day, result) }
  claim never panics

  highs = fullest_levels(day)
  var found = highs.map(high => Band { low: high, high })
  found[day.legs.size].low = max(day.end_level, day.reserve)
  for leg in reverse 0..day.legs.size {
    invariant found[day.legs.size].low == max(day.end_level, day.reserve)
    invariant every i in leg..day.legs.size { is_least(day, i, found[i].low, found[i + 1].low) }

    found[leg].low = least_to_reach(day, leg, found[leg + 1].low, highs[leg])
  }

  found
}

// The least level to set out on the leg with, if the next call is to end with `goal` or more.
// `plenty` is known to be enough.
fn least_to_reach(day: Day, leg: Size, goal: Joules, plenty: Joules) -> Joules {
  require leg < day.legs.size, plenty <= day.battery.capacity
  proved require can_reach(day, leg, plenty, goal)
  claim result <= plenty and is_least(day, leg, result, goal)
  claim never panics

  var low: Joules = 0, high = plenty
  while low < high {
    middle = (low + high) / 2
    if fullest_after(day, leg, middle) is some(reached) and reached >= goal {
      high = middle
    } else {
      low = middle + 1
    }
  }

  high
}
