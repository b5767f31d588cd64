// The weather margin that a day can have, and the levels that it asks for.
import ./day { Day }
import ./feasibility { Band, Obstacle }
import ./units { Permille }

// What a plan has to keep to. The bottom of each band is the call's least level, for heavy
// crossings, and the top is the most that usual ones can leave with. If the margin is less than was
// asked for, `cut_at` is the first leg that fails with all of it.
pub data Limits { margin: Permille, cut_at: Size?, bands: List<Band> }

// The first leg that fails if every crossing is this heavy.
fn failing_leg(day: Day, margin: Permille) -> Size? {
  _ = feasibility.fullest_levels(day.heavy(margin)) catch obstacle { return obstacle.leg }
  none
}

// The largest margin that works, for a day that works with none, but not with `too_large`.
fn largest_below(day: Day, too_large: Permille) -> Permille {
  var low: Permille = 0, high = too_large
  while low + 1 < high {
    middle = (low + high) / 2
    if failing_leg(day, middle) is none { low = middle } else { high = middle }
  }

  low
}

// Fails with the first obstacle if the day doesn't work even with no margin.
pub fn limits_of(day: Day) -> Limits {
  highs = feasibility.fullest_levels(day)
  asked = day.margin else 0
  cut_at = failing_leg(day, asked)
  margin = if cut_at is none { asked } else { largest_below(day, asked) }
  heavy_bands = feasibility.bands(day.heavy(margin))
  bands = List.filled_by(highs.size, call => Band { low: heavy_bands[call].low, high: highs[call] })
  Limits { margin, cut_at, bands }
}
