// How fast the battery charges.
import ./units { Joules, Seconds, Watts }

// Once the battery holds `level`, it takes at most `limit`.
pub data Taper { level: Joules, limit: Watts }

pub data Battery { capacity: Joules, tapers: List<Taper> }
  where capacity > 0
    and every taper in tapers { taper.level < capacity }
    and every i in 1..tapers.size { tapers[i - 1].level < tapers[i].level }

// Returns the level after charging for the whole of `time`. The second in which the battery reaches
// a taper counts only up to that taper. That errs on the safe side, and it means that an emptier
// battery never overtakes a fuller one, which the planner relies on.
pub fn Battery.charged(self, from: Joules, charger: Watts, time: Seconds) -> Joules {
  require from <= @capacity
  claim from <= result <= @capacity
  claim result - from <= charger * time
  claim result == level_after(@capacity, @tapers, from, charger, time)

  // Above a taper, the battery never takes more than that taper's power. The time that the charger
  // needs to get it up to the taper doesn't count.
  claim every i, taper in @tapers {
    if result > taper.level {
      result - max(from, taper.level)
        <= taper.limit * (time - max(taper.level - from, 0).ceil_div(charger))
    }
  } by {
    keeps_to_taper(@capacity, @tapers, i, from, charger, time, charger)
  }

  var level: Joules = from, left: Seconds = time, power: Watts = charger
  for at, taper in @tapers {
    invariant from <= level <= @capacity and power <= charger
    invariant level_after(@capacity, @tapers[at..], level, power, left)
      == level_after(@capacity, @tapers, from, charger, time)

    if level < taper.level {
      if level + power * left <= taper.level { break }
      left -= (taper.level - level).ceil_div(power)
      level = taper.level
    }

    power = min(power, taper.limit)
  }

  min(level + power * left, @capacity)
}

// Returns the fewest seconds that charge the battery to `target`, or none if `limit` is too few.
pub fn Battery.time_to_charge(
  self,
  from: Joules,
  charger: Watts,
  target: Joules,
  limit: Seconds,
) -> Seconds? {
  require from <= @capacity
  claim (result is none) == (@charged(from, charger, limit) < target)
  claim if result is some(time) { time <= limit and @charged(from, charger, time) >= target }
  claim if result is some(time) {
    every shorter in 0..time { @charged(from, charger, shorter) < target }
  }

  if @charged(from, charger, limit) < target { return none }
  for time in 0..limit {
    if @charged(from, charger, time) >= target { return time }
  }

  limit
}

// Charging as a recursion over the tapers, for proofs by induction.
pub spec fn level_after(
  capacity: Int,
  tapers: [Taper],
  level: Int,
  power: Watts,
  time: Int,
) -> Int {
  taper = tapers.first() else return min(level + power * time, capacity)
  slower = min(power, taper.limit)
  if level >= taper.level {
    return level_after(capacity, tapers[1..], level, slower, time)
  }

  if level + power * time <= taper.level { return min(level + power * time, capacity) }
  level_after(
    capacity,
    tapers[1..],
    taper.level,
    slower,
    time - (taper.level - level).ceil_div(power),
  )
}

proof fn never_drains(capacity: Int, tapers: [Taper], level: Int, power: Watts, time: Int) {
  require time >= 0
  claim min(level, capacity) <= level_after(capacity, tapers, level, power, time) <= capacity
}

proof fn keeps_to_power(capacity: Int, tapers: [Taper], level: Int, power: Watts, time: Int) {
  require time >= 0
  claim level_after(capacity, tapers, level, power, time) <= level + power * time

  if tapers.first() is some(taper) {
    left = time - max(taper.level - level, 0).ceil_div(power)
    if left >= 0 {
      keeps_to_power(capacity, tapers[1..], max(level, taper.level), min(power, taper.limit), left)
    }
  }
}

proof fn keeps_to_taper(
  capacity: Int,
  tapers: [Taper],
  index: Int,
  level: Int,
  power: Watts,
  time: Int,
  charger: Watts,
) {
  require 0 <= index < tapers.size, time >= 0, power <= charger
  require every i in 0..index { tapers[i].level <= tapers[index].level }

  spec taper = tapers[index]
  spec reached = level_after(capacity, tapers, level, power, time)
  claim if reached > taper.level {
    reached - max(level, taper.level)
      <= taper.limit * (time - max(taper.level - level, 0).ceil_div(charger))
  }

  first = tapers[0]
  left = time - max(first.level - level, 0).ceil_div(power)
  next = max(level, first.level)
  slower = min(power, first.limit)
  if left < 0 {
    // The time runs out before the first taper.
    prove reached <= first.level <= taper.level
  } else if index == 0 {
    keeps_to_power(capacity, tapers[1..], next, slower, left)
    prove left <= time - max(taper.level - level, 0).ceil_div(charger)
  } else {
    keeps_to_taper(capacity, tapers[1..], index - 1, next, slower, left, charger)
    prove (time - left) * charger >= next - level
  }
}

// A second of charging from `level` to `next` filled the battery, or else gave it no less than the
// power of the charger, or of a taper that it had reached by then.
spec fn is_full_second(capacity: Int, tapers: [Taper], power: Int, level: Int, next: Int) -> Bool {
  next == capacity
    or next >= level + power
    or any taper in tapers { next >= taper.level and next >= level + taper.limit }
}

// Charging never pauses, not even for part of a second, however many tapers there are.
pub proof fn wastes_no_second(capacity: Int, tapers: [Taper], level: Int, power: Watts, time: Int) {
  require time >= 0
  claim is_full_second(
    capacity,
    tapers,
    power,
    level_after(capacity, tapers, level, power, time),
    level_after(capacity, tapers, level, power, time + 1),
  )

  if tapers.first() is some(taper) {
    left = time - max(taper.level - level, 0).ceil_div(power)
    next = max(level, taper.level)
    slower = min(power, taper.limit)
    if left >= 0 {
      wastes_no_second(capacity, tapers[1..], next, slower, left)
      never_drains(capacity, tapers[1..], next, slower, left)
      keeps_to_power(capacity, tapers[1..], next, slower, left)
    }
  }
}

// A battery that starts with no less, and charges for no shorter, ends with no less.
pub proof fn fuller_stays_ahead(
  capacity: Int,
  tapers: [Taper],
  power: Watts,
  low: Int,
  short: Int,
  high: Int,
  long: Int,
) {
  require low <= high, 0 <= short <= long
  claim level_after(capacity, tapers, low, power, short)
    <= level_after(capacity, tapers, high, power, long)

  if tapers.first() is some(taper) {
    slower = min(power, taper.limit)
    short_left = short - max(taper.level - low, 0).ceil_div(power)
    long_left = long - max(taper.level - high, 0).ceil_div(power)

    // The fuller one reaches the taper with at least as much time left.
    prove short_left <= long_left
    if long_left >= 0 {
      never_drains(capacity, tapers[1..], max(high, taper.level), slower, long_left)
    }

    if short_left >= 0 {
      fuller_stays_ahead(
        capacity,
        tapers[1..],
        slower,
        max(low, taper.level),
        short_left,
        max(high, taper.level),
        long_left,
      )
    }
  }
}
