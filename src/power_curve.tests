const curve = PowerCurve {
  points: [
    Point { speed: 6_000, power: 100_000 },
    Point { speed: 10_000, power: 400_000 },
    Point { speed: 12_000, power: 800_000 },
  ],
}

fn three_miles(current: Current) -> Passage { Passage { distance: 3_000, current } }

test "a speed on the curve draws that point's power" {
  expect curve.energy(three_miles(0), 1800) == 100_000 * 1800
  expect curve.energy(three_miles(0), 1080) == 400_000 * 1080
  expect curve.energy(three_miles(0), 900) == 800_000 * 900
}

test "the current changes the speed through the water" {
  expect curve.energy(three_miles(2_000), 1080) == 250_000 * 1080
  expect curve.energy(three_miles(-2_000), 1080) == 800_000 * 1080
}

test "there's no sailing outside the curve" {
  expect curve.energy(three_miles(0), each(0, 899, 1801)) is none
}

test "the shortest sailing is at top speed" {
  expect curve.shortest_sailing(three_miles(0)) == 900
  expect curve.shortest_sailing(three_miles(1_000)) == 831
  expect curve.shortest_sailing(three_miles(-12_000)) is none
}

test "the energy is power times time, as worked out in knots" {
  current = each(-1_700, 0, 450)
  for sailing in 1..3000 {
    knots = 3.0 * 3600.0 / F64(sailing) - F64(current) / 1000.0
    energy = curve.energy(three_miles(current), sailing)
    expect (energy is not none) == (6.0 <= knots <= 12.0)
    if energy is some(joules) {
      kw = if knots < 10.0 { 100.0 + 75.0 * (knots - 6.0) } else { 400.0 + 200.0 * (knots - 10.0) }
      expect -0.001 < F64(joules) - kw * 1000.0 * F64(sailing) < 1.0
    }
  }
}
