// How much energy it takes to sail a stretch of water in a given time.
import ./units { Current, Distance, Seconds, Speed, Watts, max_crossing, seconds_per_hour }

// The power that the ferry draws from its battery at one speed through the water.
pub data Point { speed: Speed, power: Watts }

// The power between two points lies on the straight line between them. The ferry can't sail slower
// than the first point or faster than the last.
pub data PowerCurve { points: List<Point> }
  where points.size >= 2 and every i in 1..points.size { points[i - 1].speed < points[i].speed }

pub data Passage { distance: Distance, current: Current }

// These two give a speed times the sailing time. Unlike the speed, that's a whole number.
pub fn Passage.over_ground(self) -> Int { @distance * seconds_per_hour }

pub fn Passage.through_water(self, sailing: Seconds) -> Int { @over_ground() - @current * sailing }

pub fn PowerCurve.top_speed(self) -> Speed { @points[@points.size - 1].speed }

// In this time, the slower point's speed wouldn't overshoot the quay, and the faster one's would
// reach it.
spec fn sails_between(slower: Point, faster: Point, passage: Passage, sailing: Int) -> Bool {
  (slower.speed + passage.current) * sailing
    <= passage.distance * 3600
    <= (faster.speed + passage.current) * sailing
}

// The joules cover the power on the straight line between the two points, for the whole crossing.
// That's the slower point's power, and the line's slope for the way that its speed leaves to go.
spec fn is_enough(
  joules: Int,
  slower: Point,
  faster: Point,
  passage: Passage,
  sailing: Int,
) -> Bool {
  left_to_go = passage.distance * 3600 - (slower.speed + passage.current) * sailing
  (joules - slower.power * sailing) * (faster.speed - slower.speed)
    >= (faster.power - slower.power) * left_to_go
}

// The joules are the power on that line times the time, rounded up.
spec fn is_energy_between(
  joules: Int,
  slower: Point,
  faster: Point,
  passage: Passage,
  sailing: Int,
) -> Bool {
  sails_between(slower, faster, passage, sailing)
    and is_enough(joules, slower, faster, passage, sailing)
    and not is_enough(joules - 1, slower, faster, passage, sailing)
}

// Returns the joules that the passage takes, or none if its speed isn't between these two points.
fn energy_between(slower: Point, faster: Point, passage: Passage, sailing: Seconds) -> Int? {
  require slower.speed < faster.speed
  claim (result is not none) == sails_between(slower, faster, passage, sailing)
  claim if result is some(joules) { is_energy_between(joules, slower, faster, passage, sailing) }
  claim if result is some(joules) {
    0
      < min(slower.power, faster.power) * sailing
      <= joules
      <= max(slower.power, faster.power) * sailing
  }

  run = passage.through_water(sailing)
  above_slower = run - slower.speed * sailing
  below_faster = faster.speed * sailing - run
  if above_slower < 0 or below_faster < 0 { return none }
  weighted = slower.power * below_faster + faster.power * above_slower
  weighted.ceil_div(faster.speed - slower.speed)
}

// Returns the joules that the passage takes, rounded up, or none if sailing it in that time needs a
// speed outside the curve.
pub fn PowerCurve.energy(self, passage: Passage, sailing: Seconds) -> Int? {
  claim never panics
  claim if result is some(joules) { joules <= max_crossing }

  // Every speed from the curve's slowest to its fastest can be sailed, and no other.
  claim (result is not none)
    == sails_between(@points[0], @points[@points.size - 1], passage, sailing)

  // The amount is the curve's power at that speed, times the time.
  claim if result is some(joules) {
    any i in 1..@points.size {
      is_energy_between(joules, @points[i - 1], @points[i], passage, sailing)
    }
  }

  // Whatever the formula, no crossing is free, and the ferry is never expected to draw less than
  // the crew entered for the speeds on both sides.
  claim if result is some(joules) {
    joules > 0 and any i in 1..@points.size {
      sails_between(@points[i - 1], @points[i], passage, sailing)
        and joules >= min(@points[i - 1].power, @points[i].power) * sailing
    }
  }

  for i in 1..@points.size {
    if energy_between(@points[i - 1], @points[i], passage, sailing) is some(joules) {
      prove @points[0].speed <= @points[i - 1].speed
      prove @points[i].speed <= @points[@points.size - 1].speed
      return joules
    }
  }

  none
}

// Returns the seconds that the passage takes at top speed, rounded up, or none if the ferry makes
// no headway against the current.
pub fn PowerCurve.shortest_sailing(self, passage: Passage) -> Int? {
  headway = @top_speed() + passage.current
  if headway <= 0 { return none }
  passage.over_ground().ceil_div(headway)
}
