const small = Battery {
  capacity: 1000,
  tapers: [Taper { level: 800, limit: 20 }, Taper { level: 900, limit: 7 }],
}

test "charging slows at each taper, and stops when the battery is full" {
  expect small.charged(300, 50, 10) == 800
  expect small.charged(300, 50, 15) == 900
  expect small.charged(300, 50, 25) == 970
  expect small.charged(300, 50, 99) == 1000
}

test "a taper doesn't speed up a weak charger" { expect small.charged(850, 5, 4) == 870 }

test "the time to charge is rounded up" {
  expect small.time_to_charge(300, 50, 300, 99) == 0
  expect small.time_to_charge(300, 50, 801, 99) == 11
  expect small.time_to_charge(300, 50, 801, 11) == 11
  expect small.time_to_charge(300, 50, 801, 10) is none
}

type SmallLevel = Int where 0 <= it <= 1000
type SmallPower = Int where 1 <= it <= 200

test "charging agrees with a count of each second" (from: SmallLevel, charger: SmallPower) {
  var level: Int = from
  for time in 0..200 {
    expect small.charged(from, charger, time) == level
    level = match level {
      0..=799 => min(level + charger, 800)
      800..=899 => min(level + min(charger, 20), 900)
      else => min(level + min(charger, 7), 1000)
    }
  }
}
