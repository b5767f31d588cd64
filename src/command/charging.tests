// How much a stop charges.
import server/scenarios
import ../main { with_tool }
import ./helpers/days { DayFile, fast_ferry, run }

// Twelve minutes at the quay, which give just the 100 kWh that the crossing takes.
const one_charge = DayFile {
  speeds: fast_ferry,
  chargers: ["A 500 kW 1 kr/kWh"],
  start: "05:48 75.1%",
  legs: ["A 06:00 B 06:30 3 nm loading 5 min"],
  end: "06:30 75.1%",
}

test "a taper that's above the charger's power changes nothing" with scenarios {
  many_tapers = DayFile {
    ..one_charge,
    tapers: List.filled_by(80, i => "{20 + i}% {3900 - 5 * i} kW"),
    chargers: ["A 3500 kW 1 kr/kWh"],
    start: "05:48 20%",
    end: "06:30 80%",
  }

  with_tool(() => {
    expect run(one_charge).stdout.ends_with("Charging 100.0 kWh for 100.00 kr\n")
    expect run(many_tapers).stdout.ends_with("Charging 700.0 kWh for 700.00 kr\n")
  })
}

test "charging goes on when it reaches a taper partway through a second" with scenarios {
  // That's 48 kWh in 345.6 seconds, and 26 kWh in the other 374.4.
  day = DayFile { ..one_charge, tapers: ["80% 250 kW"], start: "05:48 75.2%", end: "06:30 72.6%" }
  with_tool(() => {
    expect run(day).stdout.ends_with("Charging 74.0 kWh for 74.00 kr\n")
  })
}
