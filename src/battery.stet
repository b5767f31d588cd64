// How fast the battery charges.
import ./units { Joules, Seconds, Watts }

// Once the battery holds `level`, it takes at most `limit`.
pub data Taper { level: Joules, limit: Watts }

pub data Battery { capacity: Joules, tapers: List<Taper> }
  where capacity > 0
    and every taper in tapers { taper.level < capacity }
    and every i in 1..tapers.size { tapers[i - 1].level < tapers[i].level }

// Returns the level after charging for the whole of `time`. The second in which the battery reaches
// a taper counts only up to that taper. That errs on the safe side, and it means that an emptier
// battery never overtakes a fuller one, which the planner relies on.
pub fn Battery.charged(self, from: Joules, charger: Watts, time: Seconds) -> Joules {
  require from <= @capacity
  claim from <= result <= @capacity
  claim result - from <= charger * time

  var level: Joules = from, left: Seconds = time, power: Watts = charger
  for taper in @tapers {
    invariant from <= level <= @capacity and power <= charger
    invariant level - from <= charger * (time - left)

    if level < taper.level {
      if level + power * left <= taper.level { break }
      left -= (taper.level - level).ceil_div(power)
      level = taper.level
    }

    power = min(power, taper.limit)
  }

  min(level + power * left, @capacity)
}

// Returns the fewest seconds that charge the battery to `target`, or none if `limit` is too few.
pub fn Battery.time_to_charge(
  self,
  from: Joules,
  charger: Watts,
  target: Joules,
  limit: Seconds,
) -> Seconds? {
  require from <= @capacity
  claim (result is none) == (@charged(from, charger, limit) < target)
  claim if result is some(time) { time <= limit and @charged(from, charger, time) >= target }

  if @charged(from, charger, limit) < target { return none }
  for time in 0..limit {
    if @charged(from, charger, time) >= target { return time }
  }

  limit
}
