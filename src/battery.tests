import random

const small = Battery {
  capacity: 1000,
  tapers: [Taper { level: 800, limit: 20 }, Taper { level: 900, limit: 7 }],
}

test "charging slows at each taper, and stops when the battery is full" {
  expect small.charged(300, 50, 10) == 800
  expect small.charged(300, 50, 15) == 900
  expect small.charged(300, 50, 25) == 970
  expect small.charged(300, 50, 99) == 1000
}

test "a taper doesn't speed up a weak charger" { expect small.charged(850, 5, 4) == 870 }

test "the time to charge is rounded up" {
  expect small.time_to_charge(300, 50, 300, 99) == 0
  expect small.time_to_charge(300, 50, 801, 99) == 11
  expect small.time_to_charge(300, 50, 801, 11) == 11
  expect small.time_to_charge(300, 50, 801, 10) is none
}

type SmallLevel = Int where 0 <= it <= 1000
type SmallPower = Int where 1 <= it <= 200

test "charging agrees with a count of each second" (from: SmallLevel, charger: SmallPower) {
  var level: Int = from
  for time in 0..200 {
    expect small.charged(from, charger, time) == level

    // What a second would add above a taper shrinks with the power.
    (middle, last) = (min(charger, 20), min(charger, 7))
    var next = level + if level < 800 { charger } else if level < 900 { middle } else { last }
    if level < 800 < next { next = 800 + (next - 800) * middle / charger }
    if level < 900 < next { next = 900 + (next - 900) * last / middle }
    level = min(next, 1000)
  }
}

// A joule takes a whole number of these at any power up to 20 W.
const ticks_per_second = 232_792_560

// The exact time that charging takes, counted a joule at a time. It goes on past full.
fn ticks_to_charge(battery: Battery, charger: Watts, from: Int, to: Int) -> Int {
  var ticks = 0
  for level in from..to {
    var power = charger
    for taper in battery.tapers {
      if taper.level <= level { power = min(power, taper.limit) }
    }

    ticks += ticks_per_second / power
  }

  ticks
}

// It has from no tapers to dozens, which may be less than a second apart, and needn't fall.
fn drawn_battery(edit rng: random.Rng) -> Battery {
  var tapers = List<Taper>()
  density = rng.float().powi(3)
  for level in 0..100 {
    if rng.chance(density) {
      tapers.push(Taper { level, limit: rng.between(max(14 - level / 5, 1), 20) })
    }
  }

  Battery { capacity: 100, tapers }
}

test "charging is exact, to within a joule for each taper that slows it" (seed: u64) {
  var rng = random.new(seed)
  battery = drawn_battery(edit rng)
  (from, charger) = (rng.below(100), rng.between(1, 20))
  for time in 0..30 {
    reached = battery.charged(from, charger, time)
    var power = charger, slowdowns = 0
    for taper in battery.tapers {
      if taper.limit < power and from < taper.level <= reached { slowdowns += 1 }
      power = min(power, taper.limit)
    }

    ticks = time * ticks_per_second
    expect ticks_to_charge(battery, charger, from, reached) <= ticks
    expect reached == battery.capacity
      or ticks_to_charge(battery, charger, from, reached + max(slowdowns, 1)) > ticks
  }
}
