// An estimate of a cost, for each level that a call can end with.
import ./feasibility { Band }
import ./units { Joules }

pub data Sample { level: Joules, cost: i128 }

// The cost is sampled at a grid of levels, and lies on a straight line between them. `dips` has the
// samples where it stops falling. They're few, and only they can beat both ends of a range.
pub type Outlook {
  samples: List<Sample>,
  slopes: List<i128>,
  dips: List<Sample>,
  pub readonly least: i128,
}

// Samples the cost at both ends of the band, and at those levels of `grid` that are inside it.
pub fn Outlook.new(band: Band, grid: [Int], cost_at: fn(Joules) -> i128) -> Outlook {
  var levels = grid.filter(level => band.low < level < band.high) + [band.low, band.high]
  levels.sort()
  levels.dedup()

  samples = levels.map(level => Sample { level, cost: cost_at(level) })
  var slopes = List.filled(samples.size, i128(0)), dips = List<Sample>()
  for i in 0..samples.size - 1 {
    slopes[i] = (samples[i + 1].cost - samples[i].cost) / (samples[i + 1].level - samples[i].level)
    if i > 0 and slopes[i - 1] < 0 <= slopes[i] { dips.push(samples[i]) }
  }

  least = samples.map(sample => sample.cost).min() else panic("a band is never empty")
  Outlook { samples, slopes, dips, least }
}

fn Outlook.estimate(self, level: Joules) -> Sample {
  require @samples[0].level <= level <= @samples[@samples.size - 1].level

  index = @samples.partition_point(sample => sample.level <= level) - 1
  below = @samples[index]
  Sample { level, cost: below.cost + @slopes[index] * (level - below.level) }
}

// Finds the cheapest level from `low` to `high`.
pub fn Outlook.cheapest(self, low: Joules, high: Joules) -> Sample {
  var best = @estimate(low)
  for dip in @dips[@dips.partition_point(each => each.level <= low)..] {
    if dip.level >= high { break }
    if dip.cost < best.cost { best = dip }
  }

  at_high = @estimate(high)
  if at_high.cost < best.cost { at_high } else { best }
}

test "the cheapest level is at a dip or at an end" {
  valley = Outlook(Band { low: 0, high: 100 }, [40, -7, 100], level => i128((level - 40).abs()))
  expect valley.cheapest(0, 100) == Sample { level: 40, cost: 0 }
  expect valley.cheapest(10, 30) == Sample { level: 30, cost: 10 }
  expect valley.cheapest(55, 100) == Sample { level: 55, cost: 15 }
}
