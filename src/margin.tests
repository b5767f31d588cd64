import ./model
import ./samples { kwh, round_trip, tiny_day_with_margin }

test "a heavy crossing is rounded up to a joule" {
  expect round_trip().energy(0, 1799) == 180_350_000
  expect round_trip().heavy(1).energy(0, 1799) == 180_530_350
  var day = round_trip()
  day.curve.points[0].power = 1
  expect day.energy(0, 1800) == 1800 and day.heavy(4).energy(0, 1800) == 1808
}

test "the least levels allow for the margin" {
  limits = limits_of(Day { ..round_trip(), asked_margin: 100 })
  expect (limits.kept_margin, limits.cut_at) == (100, none)
  expect limits.bands.map(band => band.low) == [kwh(155), kwh(155), kwh(100)]
}

test "a margin can be cut to nothing" {
  limits = limits_of(Day { ..round_trip(), asked_margin: 1000, end_level: kwh(404) })
  expect (limits.kept_margin, limits.cut_at) == (0, 1)
}

test "the margin, its failing leg and the least levels are those that trying every plan finds" {
  var kept = 0, cut = 0
  for seed in 0..1000 {
    day = tiny_day_with_margin(u64(seed))
    if model.solve(day) is :fails_on(failing) {
      expect limits_of(day) fails Obstacle { leg, .. } and leg == failing
      continue
    }

    limits = limits_of(day)
    if model.solve(Day { ..day, margin_in_force: day.asked_margin else 0 }) is :fails_on(leg) {
      expect limits.cut_at == leg
      expect model.solve(Day { ..day, margin_in_force: limits.kept_margin }) is :cheapest(_)
      expect model.solve(Day { ..day, margin_in_force: limits.kept_margin + 1 }) is :fails_on(_)
      cut += 1
    } else {
      expect limits.cut_at is none and day.asked_margin == limits.kept_margin
      kept += 1
    }

    expect limits.bands.map(band => Int(band.low)) == model.least_levels(day, limits.kept_margin)
  }

  expect kept > 100 and cut > 100
}
