// An estimate of a cost, for each level that a call can end with.
import ./band { Band }
import ./units { Joules }

// A sum or a difference of two costs can't overflow.
pub const max_cost: i128 = 20_000_000_000_000_000_000_000_000_000_000_000_000
pub type Cost = i128 where -max_cost <= it <= max_cost

pub data Sample { level: Joules, cost: Cost }

pub spec fn are_rising(samples: [Sample]) -> Bool {
  every j in 0..samples.size {
    every i in 0..j { samples[i].level < samples[j].level }
  }
}

fn slope(from: Sample, to: Sample) -> i128 {
  require from.level < to.level

  (to.cost - from.cost) / (to.level - from.level)
}

// The cost is sampled at a grid of levels, and lies on a straight line between them. `dips` has the
// samples where it stops falling. They're few, and only they can beat both ends of a range.
pub type Outlook {
  pub readonly samples: List<Sample>,
  slopes: List<i128>,
  dips: List<Sample>,
  pub readonly least: Cost,
}
  claim @samples.size == @slopes.size >= 1 and are_rising(@samples) and are_rising(@dips)
  claim every i in 0..@samples.size - 1 { @slopes[i] == slope(@samples[i], @samples[i + 1]) }
  claim every dip in @dips { @samples.has(dip) }

pub spec fn Outlook.covers(self, level: Int) -> Bool {
  @samples[0].level <= level <= @samples[@samples.size - 1].level
}

pub spec fn Outlook.is_within(self, limit: i128) -> Bool {
  every sample in @samples { -limit <= sample.cost <= limit }
}

// Both ends of the band, and those levels of `grid` that are inside it, in order.
pub fn levels_to_sample(band: Band, grid: [Int]) -> List<Joules> {
  claim result.size >= 1 and result[0] == band.low and result[result.size - 1] == band.high
  claim every j in 0..result.size {
    every i in 0..j { result[i] < result[j] }
  }

  claim never panics

  var levels: List<Joules> = [band.low]
  for level in grid.sorted() {
    if levels[levels.size - 1] < level < band.high { levels.push(level) }
  }

  if levels[levels.size - 1] < band.high { levels.push(band.high) }
  levels
}

pub fn Outlook.new(take samples: List<Sample>) -> Outlook {
  proved require samples.size >= 1 and are_rising(samples)
  claim result.samples == old samples
  claim never panics

  var slopes = List.filled(samples.size, i128(0)), dips = List<Sample>()
  for i in 0..samples.size - 1 {
    slopes[i] = slope(samples[i], samples[i + 1])
    if i > 0 and slopes[i - 1] < 0 <= slopes[i] { dips.push(samples[i]) }
  }

  least = samples.map(sample => sample.cost).min() else never
  Outlook { samples, slopes, dips, least }
}

proof fn stays_between(from: Sample, to: Sample, level: Joules) {
  require from.level <= level < to.level
  claim min(from.cost, to.cost)
    <= from.cost + slope(from, to) * (level - from.level)
    <= max(from.cost, to.cost)
}

fn Outlook.estimate(self, level: Joules) -> Sample {
  proved require @covers(level)
  claim result.level == level
  claim every limit: i128 {
    if @is_within(limit) { -limit <= result.cost <= limit }
  }

  claim never panics

  index = @samples.partition_point(sample => sample.level <= level) - 1
  below = @samples[index]
  proof if index + 1 < @samples.size { stays_between(below, @samples[index + 1], level) }
  Sample { level, cost: below.cost + @slopes[index] * (level - below.level) }
}

// Finds the cheapest level from `low` to `high`.
pub fn Outlook.cheapest(self, low: Joules, high: Joules) -> Sample {
  proved require low <= high and @covers(low) and @covers(high)
  claim low <= result.level <= high
  claim every limit: i128 {
    if @is_within(limit) { -limit <= result.cost <= limit }
  }

  claim never panics

  var best = @estimate(low)
  for dip in @dips[@dips.partition_point(each => each.level <= low)..] {
    if dip.level >= high { break }
    if dip.cost < best.cost { best = dip }
  }

  at_high = @estimate(high)
  if at_high.cost < best.cost { at_high } else { best }
}

test "the cheapest level is at a dip or at an end" {
  levels = levels_to_sample(Band { low: 0, high: 100 }, [40, -7, 100])
  valley = Outlook(levels.map(level => Sample { level, cost: i128((level - 40).abs()) }))
  expect valley.cheapest(0, 100) == Sample { level: 40, cost: 0 }
  expect valley.cheapest(10, 30) == Sample { level: 30, cost: 10 }
  expect valley.cheapest(55, 100) == Sample { level: 55, cost: 15 }
}
