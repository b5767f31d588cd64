// How fast the battery charges.
import ./units { Joules, Seconds, Watts }

// Once the battery holds `level`, it takes at most `limit`.
pub data Taper { level: Joules, limit: Watts }

pub data Battery { capacity: Joules, tapers: List<Taper> }
  where capacity > 0
    and every taper in tapers { taper.level < capacity }
    and every i in 1..tapers.size { tapers[i - 1].level < tapers[i].level }

// Returns the level after charging for the whole of `time`. The power drops at the moment that the
// battery reaches a taper, and the charge that's still to come is then rounded down to a joule.
pub fn Battery.charged(self, from: Joules, charger: Watts, time: Seconds) -> Joules {
  require from <= @capacity
  claim from <= result <= @capacity
  claim result - from <= charger * time
  claim result == level_after(@capacity, @tapers, from, charger, charger * time)

  // Above a taper, the battery never takes more than that taper's power. The time that the charger
  // needs to get it up to the taper doesn't count. Both sides are multiplied by the charger's
  // power.
  claim every i, taper in @tapers {
    if result > taper.level {
      (result - max(from, taper.level)) * charger
        <= taper.limit * (charger * time - max(taper.level - from, 0))
    }
  } by {
    keeps_to_taper(@capacity, @tapers, i, from, charger, charger * time)
  }

  // `supply` is the joules that `power` would give in the time that's left.
  var level: Joules = from, power: Watts = charger, supply = charger * time
  for at, taper in @tapers {
    invariant from <= level <= @capacity and 0 <= supply <= charger * time - (level - from)
    invariant level_after(@capacity, @tapers[at..], level, power, supply)
      == level_after(@capacity, @tapers, from, charger, charger * time)

    if level < taper.level {
      if level + supply < taper.level { break }
      supply -= taper.level - level
      level = taper.level
    }

    if taper.limit < power {
      supply = supply.mul_div(taper.limit, power, :floor) else never
      power = taper.limit
    }
  }

  min(level + supply, @capacity)
}

// Returns the fewest seconds that charge the battery to `target`, or none if `limit` is too few.
pub fn Battery.time_to_charge(
  self,
  from: Joules,
  charger: Watts,
  target: Joules,
  limit: Seconds,
) -> Seconds? {
  require from <= @capacity
  claim (result is none) == (@charged(from, charger, limit) < target)
  claim if result is some(time) { time <= limit and @charged(from, charger, time) >= target }
  claim if result is some(time) {
    every shorter in 0..time { @charged(from, charger, shorter) < target }
  }

  if @charged(from, charger, limit) < target { return none }
  for time in 0..limit {
    if @charged(from, charger, time) >= target { return time }
  }

  limit
}

// Charging as a recursion over the tapers, for proofs by induction.
pub spec fn level_after(
  capacity: Int,
  tapers: [Taper],
  level: Int,
  power: Watts,
  supply: Int,
) -> Int {
  taper = tapers.first() else return min(level + supply, capacity)
  if level + supply < taper.level { return min(level + supply, capacity) }
  level_after(
    capacity,
    tapers[1..],
    max(level, taper.level),
    min(power, taper.limit),
    supply_above(taper, level, power, supply),
  )
}

// What's left of the supply once the battery has reached the taper, at the power that it then
// takes.
spec fn supply_above(taper: Taper, level: Int, power: Watts, supply: Int) -> Int {
  left = supply - max(taper.level - level, 0)
  (left * min(power, taper.limit)).floor_div(power)
}

proof fn keeps_to_supply(capacity: Int, tapers: [Taper], level: Int, power: Watts, supply: Int) {
  require supply >= 0
  claim min(level, capacity)
    <= level_after(capacity, tapers, level, power, supply)
    <= min(level + supply, capacity)

  if tapers.first() is some(taper) and level + supply >= taper.level {
    left = supply_above(taper, level, power, supply)
    keeps_to_supply(capacity, tapers[1..], max(level, taper.level), min(power, taper.limit), left)
  }
}

proof fn keeps_to_taper(
  capacity: Int,
  tapers: [Taper],
  index: Int,
  level: Int,
  power: Watts,
  supply: Int,
) {
  require 0 <= index < tapers.size, supply >= 0
  require every i in 0..index { tapers[i].level <= tapers[index].level }

  spec taper = tapers[index]
  spec reached = level_after(capacity, tapers, level, power, supply)
  claim if reached > taper.level {
    (reached - max(level, taper.level)) * power
      <= taper.limit * (supply - max(taper.level - level, 0))
  }

  first = tapers[0]
  left = supply_above(first, level, power, supply)
  next = max(level, first.level)
  slower = min(power, first.limit)
  above = reached - max(level, taper.level)
  if level + supply < first.level {
    // The time runs out before the first taper.
    prove reached <= first.level <= taper.level
  } else if index == 0 {
    keeps_to_supply(capacity, tapers[1..], next, slower, left)
    prove above * power <= left * power
  } else if reached > taper.level {
    keeps_to_taper(capacity, tapers[1..], index - 1, next, slower, left)
    takes_no_less_time(
      above,
      taper.limit,
      power,
      slower,
      supply - (next - level),
      left,
      max(taper.level - next, 0),
    )
  }
}

// `left` at `slower` lasts no longer than `supply` at `power`, and `gap` takes longer to fill.
proof fn takes_no_less_time(
  above: Int,
  limit: Watts,
  power: Watts,
  slower: Watts,
  supply: Int,
  left: Int,
  gap: Int,
) {
  require slower <= power, gap >= 0, left * power <= supply * slower
  require above * slower <= limit * (left - gap)
  claim above * power <= limit * (supply - gap)
}

// A second of charging from `level` to `next` filled the battery, or else gave it no less than the
// power of the charger, or of a taper that it had reached by then.
spec fn is_full_second(capacity: Int, tapers: [Taper], power: Int, level: Int, next: Int) -> Bool {
  next == capacity
    or next >= level + power
    or any taper in tapers { next >= taper.level and next >= level + taper.limit }
}

// Charging never pauses, not even for part of a second, however many tapers there are.
pub proof fn wastes_no_second(
  battery: Battery,
  from: Joules,
  charger: Watts,
  time: Seconds,
  later: Seconds,
) {
  require from <= battery.capacity, later == time + 1
  claim is_full_second(
    battery.capacity,
    battery.tapers,
    charger,
    battery.charged(from, charger, time),
    battery.charged(from, charger, later),
  )

  adds_full_second(battery.capacity, battery.tapers, from, charger, charger * time, charger * later)
}

proof fn adds_full_second(
  capacity: Int,
  tapers: [Taper],
  level: Int,
  power: Watts,
  less: Int,
  more: Int,
) {
  require less >= 0, more >= less + power
  claim is_full_second(
    capacity,
    tapers,
    power,
    level_after(capacity, tapers, level, power, less),
    level_after(capacity, tapers, level, power, more),
  )

  if tapers.first() is some(taper) and level + less >= taper.level {
    (next, slower) = (max(level, taper.level), min(power, taper.limit))
    less_left = supply_above(taper, level, power, less)
    more_left = supply_above(taper, level, power, more)
    prove more_left >= less_left + slower
    adds_full_second(capacity, tapers[1..], next, slower, less_left, more_left)
    keeps_to_supply(capacity, tapers[1..], next, slower, more_left)
  } else {
    completes_second(capacity, tapers, level + less, level, power, more)
  }
}

// A second that began at `start` is a full one, whichever tapers it goes on to pass.
proof fn completes_second(
  capacity: Int,
  tapers: [Taper],
  start: Int,
  level: Int,
  power: Watts,
  supply: Int,
) {
  require supply >= 0, level + supply >= start + power
  require start <= level or tapers.size == 0 or start <= tapers[0].level
  claim is_full_second(
    capacity,
    tapers,
    power,
    start,
    level_after(capacity, tapers, level, power, supply),
  )

  if tapers.first() is some(taper) and level + supply >= taper.level {
    (next, slower) = (max(level, taper.level), min(power, taper.limit))
    left = supply_above(taper, level, power, supply)
    completes_second(capacity, tapers[1..], start, next, slower, left)
    keeps_to_supply(capacity, tapers[1..], next, slower, left)
  }
}

// A battery that starts with no less, and has no less of a supply, ends with no less.
pub proof fn fuller_stays_ahead(
  capacity: Int,
  tapers: [Taper],
  power: Watts,
  low: Int,
  less: Int,
  high: Int,
  more: Int,
) {
  require low <= high, 0 <= less <= more
  claim level_after(capacity, tapers, low, power, less)
    <= level_after(capacity, tapers, high, power, more)

  if tapers.first() is some(taper) and high + more >= taper.level {
    slower = min(power, taper.limit)
    less_left = supply_above(taper, low, power, less)
    more_left = supply_above(taper, high, power, more)
    keeps_to_supply(capacity, tapers[1..], max(high, taper.level), slower, more_left)

    // The fuller one reaches the taper with at least as much left.
    prove less_left <= more_left
    if low + less >= taper.level {
      fuller_stays_ahead(
        capacity,
        tapers[1..],
        slower,
        max(low, taper.level),
        less_left,
        max(high, taper.level),
        more_left,
      )
    }
  }
}
