// How much energy it takes to sail a stretch of water in a given time.
import ./units { Current, Distance, Seconds, Speed, Watts, seconds_per_hour }

// The power that the ferry draws from its battery at one speed through the water.
pub data Point { speed: Speed, power: Watts }

// The power between two points lies on the straight line between them. The ferry can't sail slower
// than the first point or faster than the last.
pub data PowerCurve { points: List<Point> }
  where points.size >= 2 and every i in 1..points.size { points[i - 1].speed < points[i].speed }

pub data Passage { distance: Distance, current: Current }

// These two give a speed times the sailing time. Unlike the speed, that's a whole number.
pub fn Passage.over_ground(self) -> Int { @distance * seconds_per_hour }

pub fn Passage.through_water(self, sailing: Seconds) -> Int { @over_ground() - @current * sailing }

pub fn PowerCurve.top_speed(self) -> Speed { @points[@points.size - 1].speed }

// Returns the joules that the passage takes, rounded up, or none if sailing it in that time needs a
// speed outside the curve.
pub fn PowerCurve.energy(self, passage: Passage, sailing: Seconds) -> Int? {
  // No crossing is free, and none needs a speed that the curve doesn't cover.
  claim if result is some(joules) {
    joules > 0
      and any point in @points { point.speed * sailing <= passage.through_water(sailing) }
      and any point in @points { point.speed * sailing >= passage.through_water(sailing) }
  }

  if sailing == 0 { return none }
  run = passage.through_water(sailing)
  for i in 1..@points.size {
    slower = @points[i - 1]
    faster = @points[i]
    above_slower = run - slower.speed * sailing
    below_faster = faster.speed * sailing - run
    if above_slower >= 0 and below_faster >= 0 {
      weighted = slower.power * below_faster + faster.power * above_slower
      return weighted.ceil_div(faster.speed - slower.speed)
    }
  }

  none
}

// Returns the seconds that the passage takes at top speed, rounded up, or none if the ferry makes
// no headway against the current.
pub fn PowerCurve.shortest_sailing(self, passage: Passage) -> Int? {
  headway = @top_speed() + passage.current
  if headway <= 0 { return none }
  passage.over_ground().ceil_div(headway)
}
