// The levels that a crew goes by, on a card in tenths.
import server/scenarios { run_command, write_file }
import ../main { with_tool }
import ./helpers/answers { Card, printed }
import ./helpers/days { DayFile, fast_ferry, morning, morning_card, run }

test "a crew that unplugs at the Up to level has enough for the crossing" with scenarios {
  with_tool(() => {
    write_file("day.txt", morning.text())
    expect run_command("day.txt") == printed(morning_card)
  })
}

test "an Up to level that's exactly on a tenth stays as it is" with scenarios {
  // The crossing takes exactly 15%, and the day ends full.
  day = DayFile {
    chargers: ["Lavik 1200 kW 2 kr/kWh", "Oppedal 1200 kW 1 kr/kWh"],
    start: "05:40 25%",
    legs: ["Lavik 06:00 Oppedal 06:30 4 nm loading 5 min"],
    end: "08:00 100%",
  }

  card = Card {
    crossings: """
      Leg  From   To        Departs  Battery  Least   STW   SOG  Sailing   Arrives  Battery
        1  Lavik  Oppedal  06:00:00    35.0%  35.0%  8.00  8.00    30:00  06:30:00    20.0%
      """,
    stops: """
      Leg  Quay       Begins  Loading  Waiting  Charging   Up to    kWh      kr
        1  Lavik    05:40:00     5:00    15:00      5:00   35.0%  100.0  200.00
      end  Oppedal  06:30:00     0:00    90:00     50:00  100.0%  800.0  800.00
      """,
    tightest: "leg 1, Lavik 06:00:00 to Oppedal",
    arrives_with: "20.0%, 0.0 kWh above the reserve, and 0:00 to spare",
    day: "05:40:00 to 08:00:00",
    times: "Sailing 30:00 + loading 5:00 + waiting 105:00 = 140:00",
    charging: "900.0 kWh for 1000.00 kr",
  }

  with_tool(() => { expect run(day) == printed(card) })
}

test "a stop that charges for all of its time may end short of its Up to level" with scenarios {
  // Lavik is so cheap that the plan takes all it can get there, which comes to 40.42%.
  day = DayFile {
    ..morning,
    chargers: ["Lavik 1000 kW 0.5 kr/kWh plugging 45 s", "Oppedal 1000 kW 2 kr/kWh plugging 45 s"],
    start: "05:50 25%",
    end: "07:00 50%",
  }

  card = Card {
    crossings: """
      Leg  From   To        Departs  Battery  Least   STW   SOG  Sailing   Arrives  Battery
        1  Lavik  Oppedal  06:00:00    40.4%  31.0%  7.44  7.44    25:00  06:25:00    29.4%
      """,
    stops: """
      Leg  Quay       Begins  Loading  Waiting  Charging  Up to    kWh      kr
        1  Lavik    05:50:00     5:00     5:00      9:15  40.5%  154.2   77.08
      end  Oppedal  06:25:00     0:00    35:00     12:21  50.0%  205.7  411.33
      """,
    tightest: "leg 1, Lavik 06:00:00 to Oppedal",
    arrives_with: "29.4%, 94.3 kWh above the reserve, and 0:00 to spare",
    day: "05:50:00 to 07:00:00",
    times: "Sailing 25:00 + loading 5:00 + waiting 40:00 = 70:00",
    charging: "359.8 kWh for 488.41 kr",
  }

  with_tool(() => { expect run(day) == printed(card) })
}

test "an Up to level that's just under full is shown as 100.0%" with scenarios {
  // The battery is only just large enough for the crossing and the reserve.
  day = DayFile {
    ..morning,
    battery: "137.4 kWh",
    chargers: ["Lavik 300 kW 1 kr/kWh"],
    start: "05:40 50%",
  }

  card = Card {
    battery: "137.4 kWh",
    crossings: """
      Leg  From   To        Departs  Battery   Least   STW   SOG  Sailing   Arrives  Battery
        1  Lavik  Oppedal  06:00:00    99.9%  100.0%  7.44  7.44    25:00  06:25:00    20.0%
      """,
    stops: """
      Leg  Quay       Begins  Loading  Waiting  Charging   Up to   kWh     kr
        1  Lavik    05:40:00     5:00    15:00     13:44  100.0%  68.6  68.61
      end  Oppedal  06:25:00     0:00     5:00         -
      """,
    no_charger_at: "Oppedal",
    tightest: "leg 1, Lavik 06:00:00 to Oppedal",
    arrives_with: "20.0%, 0.0 kWh above the reserve, and 0:00 to spare",
    day: "05:40:00 to 06:30:00",
    times: "Sailing 25:00 + loading 5:00 + waiting 20:00 = 50:00",
    charging: "68.6 kWh for 68.61 kr",
  }

  with_tool(() => { expect run(day) == printed(card) })
}

test "the card warns that Least may not be enough at the speed beside it" with scenarios {
  // Leg 1 hurries to the cheap charger, and takes 24%. So from its "Least" it would arrive with 6%.
  day = DayFile {
    tapers: ["90% 600 kW"],
    speeds: fast_ferry,
    chargers: ["B 1500 kW 0.5 kr/kWh", "C 1500 kW 2 kr/kWh"],
    start: "06:00 45%",
    legs: ["A 06:00 B 06:30 3 nm loading 0 min", "B 06:35 C 07:05 3 nm loading 5 min"],
    end: "08:00 80%",
  }

  card = Card {
    crossings: """
      Leg  From  To   Departs  Battery  Least    STW    SOG  Sailing   Arrives  Battery
        1  A     B   06:00:00    45.0%  30.0%  12.00  12.00    15:00  06:15:00    21.0%
        2  B     C   06:35:00    71.0%  30.0%   6.00   6.00    30:00  07:05:00    61.0%
      """,
    stops: """
      Leg  Quay    Begins  Loading  Waiting  Charging  Up to    kWh      kr
        1  A     06:00:00     0:00     0:00         -
        2  B     06:15:00     5:00    15:00     20:00  71.0%  500.0  250.00
      end  C     07:05:00     0:00    55:00      7:36  80.0%  190.0  380.00
      """,
    no_charger_at: "A",
    tightest: "leg 1, A 06:00:00 to B",
    arrives_with: "21.0%, 10.0 kWh above the reserve, and 15:00 to spare",
    day: "06:00:00 to 08:00:00",
    times: "Sailing 45:00 + loading 5:00 + waiting 70:00 = 120:00",
    charging: "690.0 kWh for 630.00 kr",
  }

  with_tool(() => { expect run(day) == printed(card) })
}
