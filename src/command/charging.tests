// How much a stop charges.
import server/scenarios
import ../main { with_tool }
import ./helpers/answers { Card, printed }
import ./helpers/days { DayFile, fast_ferry, run }

// Twelve minutes at the quay, which give just the 100 kWh that the crossing takes.
const one_charge = DayFile {
  speeds: fast_ferry,
  chargers: ["A 500 kW 1 kr/kWh"],
  start: "05:48 75.1%",
  legs: ["A 06:00 B 06:30 3 nm loading 5 min"],
  end: "06:30 75.1%",
}

test "a taper that's above the charger's power changes nothing" with scenarios {
  many_tapers = DayFile {
    ..one_charge,
    tapers: List.filled_by(80, i => "{20 + i}% {3900 - 5 * i} kW"),
    chargers: ["A 3500 kW 1 kr/kWh"],
    start: "05:48 20%",
    end: "06:30 80%",
  }

  with_tool(() => {
    expect run(one_charge).stdout.ends_with("Charging 100.0 kWh for 100.00 kr\n")
    expect run(many_tapers).stdout.ends_with("Charging 700.0 kWh for 700.00 kr\n")
  })
}

test "charging goes on when it reaches a taper partway through a second" with scenarios {
  // That's 48 kWh in 345.6 seconds, and 26 kWh in the other 374.4.
  day = DayFile { ..one_charge, tapers: ["80% 250 kW"], start: "05:48 75.2%", end: "06:30 72.6%" }
  with_tool(() => {
    expect run(day).stdout.ends_with("Charging 74.0 kWh for 74.00 kr\n")
  })
}

test "the ferry takes all the free power that it can, though it needs none" with scenarios {
  day = DayFile {
    chargers: ["Lavik 1200 kW 0 kr/kWh"],
    start: "05:40 70%",
    legs: ["Lavik 06:00 Oppedal 06:30 4 nm loading 5 min"],
    end: "06:40",
  }

  card = Card {
    crossings: """
      Leg  From   To        Departs  Battery  Least   STW   SOG  Sailing   Arrives  Battery
        1  Lavik  Oppedal  06:00:00    95.0%  35.0%  8.00  8.00    30:00  06:30:00    80.0%
      """,
    stops: """
      Leg  Quay       Begins  Loading  Waiting  Charging  Up to    kWh    kr
        1  Lavik    05:40:00     5:00    15:00     20:00  95.0%  250.0  0.00
      end  Oppedal  06:30:00     0:00    10:00         -
      """,
    no_charger_at: "Oppedal",
    tightest: "leg 1, Lavik 06:00:00 to Oppedal",
    arrives_with: "80.0%, 600.0 kWh above the reserve, and 0:00 to spare",
    day: "05:40:00 to 06:40:00",
    times: "Sailing 30:00 + loading 5:00 + waiting 25:00 = 60:00",
    charging: "250.0 kWh for 0.00 kr",
  }

  with_tool(() => { expect run(day) == printed(card) })
}

test "a short charge that the day needs is shown as 0:10" with scenarios {
  // All of the time at Lavik would leave 1 kWh to buy at Oppedal, which takes 3 seconds.
  day = DayFile {
    chargers: ["Lavik 1200 kW 1 kr/kWh", "Oppedal 1200 kW 1.01 kr/kWh"],
    start: "05:50 25%",
    legs: ["Lavik 06:00 Oppedal 06:30 4 nm loading 5 min"],
    end: "06:40 30.1%",
  }

  card = Card {
    crossings: """
      Leg  From   To        Departs  Battery  Least   STW   SOG  Sailing   Arrives  Battery
        1  Lavik  Oppedal  06:00:00    44.7%  35.0%  8.00  8.00    30:00  06:30:00    29.7%
      """,
    stops: """
      Leg  Quay       Begins  Loading  Waiting  Charging  Up to    kWh      kr
        1  Lavik    05:50:00     5:00     5:00      9:54  44.8%  198.0  198.00
      end  Oppedal  06:30:00     0:00    10:00      0:10  30.1%    3.0    3.03
      """,
    tightest: "leg 1, Lavik 06:00:00 to Oppedal",
    arrives_with: "29.7%, 97.9 kWh above the reserve, and 0:00 to spare",
    day: "05:50:00 to 06:40:00",
    times: "Sailing 30:00 + loading 5:00 + waiting 15:00 = 50:00",
    charging: "201.0 kWh for 201.03 kr",
  }

  with_tool(() => { expect run(day) == printed(card) })
}
