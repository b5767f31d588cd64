// The margin for heavy weather, and how it's cut.
import server/scenarios { run_command }
import ../main { with_tool }
import ./helpers/answers { Card, no_plan, printed }
import ./helpers/days { DayFile, morning, morning_card, run, shuttle }

test "a margin has the ferry carry enough for heavy crossings" with scenarios {
  card = Card {
    margin: "10.0%",
    crossings: """
      Leg  From     To        Departs  Battery  Least   STW   SOG  Sailing   Arrives  Battery
        1  Lavik    Oppedal  06:00:00    53.0%  53.0%  8.00  8.00    30:00  06:30:00    38.0%
        2  Oppedal  Lavik    06:40:00    38.0%  36.5%  8.00  8.00    30:00  07:10:00    23.0%
        3  Lavik    Oppedal  07:20:00    36.5%  36.5%  8.00  8.00    30:00  07:50:00    21.5%
      """,
    stops: """
      Leg  Quay       Begins  Loading  Waiting  Charging  Up to    kWh      kr
        1  Lavik    05:30:00     5:00    25:00     11:30  53.0%  230.0  460.00
        2  Oppedal  06:30:00     5:00     5:00         -
        3  Lavik    07:10:00     5:00     5:00      6:45  36.5%  135.0  135.00
      end  Oppedal  07:50:00     0:00    10:00         -
      """,
    no_charger_at: "Oppedal",
    tightest: "leg 3, Lavik 07:20:00 to Oppedal",
    arrives_with: "21.5%, 15.0 kWh above the reserve, and 0:00 to spare",
    day: "05:30:00 to 08:00:00",
    times: "Sailing 90:00 + loading 15:00 + waiting 45:00 = 150:00",
    charging: "365.0 kWh for 595.00 kr",
  }

  with_tool(() => { expect run(shuttle) == printed(card) })
}

test "a margin of 0% changes only the heading" with scenarios {
  with_tool(() => {
    expect run_command("-", input: morning.text() + "margin 0%")
      == printed(Card { ..morning_card, margin: "0.0%" })
  })
}

// Only Oppedal has a charger, so a heavy crossing has to be made up for after it.
const one_way = DayFile {
  margin: "10%",
  chargers: ["Oppedal 1200 kW 1 kr/kWh"],
  start: "05:50 50%",
  legs: ["Lavik 06:00 Oppedal 06:30 4 nm loading 5 min"],
  end: "06:40 54.2%",
}

test "a margin that the day's end level doesn't allow is cut" with scenarios {
  card = Card {
    margin: "5.3%",
    margin_cut_from: "10.0%, which fails on leg 1, Lavik 06:00:00 to Oppedal",
    crossings: """
      Leg  From   To        Departs  Battery  Least   STW   SOG  Sailing   Arrives  Battery
        1  Lavik  Oppedal  06:00:00    50.0%  50.0%  8.00  8.00    30:00  06:30:00    35.0%
      """,
    stops: """
      Leg  Quay       Begins  Loading  Waiting  Charging  Up to    kWh      kr
        1  Lavik    05:50:00     5:00     5:00         -
      end  Oppedal  06:30:00     0:00    10:00      9:36  54.2%  192.0  192.00
      """,
    no_charger_at: "Lavik",
    tightest: "leg 1, Lavik 06:00:00 to Oppedal",
    arrives_with: "35.0%, 150.0 kWh above the reserve, and 0:00 to spare",
    day: "05:50:00 to 06:40:00",
    times: "Sailing 30:00 + loading 5:00 + waiting 15:00 = 50:00",
    charging: "192.0 kWh for 192.00 kr",
  }

  with_tool(() => { expect run(one_way) == printed(card) })
}

test "a margin that the first leg has no room for is cut to 0.0%" with scenarios {
  // Even at its slowest, leg 1 takes all of the 8.5% that the ferry has above the reserve.
  day = DayFile {
    ..one_way,
    start: "05:50 28.5%",
    legs: [
      "Lavik 06:00 Oppedal 06:35 3 nm loading 5 min",
      "Oppedal 06:45 Vadheim 07:15 4 nm loading 5 min",
    ],
    end: "07:20",
  }

  card = Card {
    margin: "0.0%",
    margin_cut_from: "10.0%, which fails on leg 1, Lavik 06:00:00 to Oppedal",
    crossings: """
      Leg  From     To        Departs  Battery  Least   STW   SOG  Sailing   Arrives  Battery
        1  Lavik    Oppedal  06:00:00    28.5%  28.5%  6.00  6.00    30:00  06:30:00    20.0%
        2  Oppedal  Vadheim  06:45:00    35.0%  35.0%  8.00  8.00    30:00  07:15:00    20.0%
      """,
    stops: """
      Leg  Quay       Begins  Loading  Waiting  Charging  Up to    kWh      kr
        1  Lavik    05:50:00     5:00     5:00         -
        2  Oppedal  06:30:00     5:00    10:00      7:30  35.0%  150.0  150.00
      end  Vadheim  07:15:00     0:00     5:00         -
      """,
    no_charger_at: "Lavik, Vadheim",
    tightest: "leg 2, Oppedal 06:45:00 to Vadheim",
    arrives_with: "20.0%, 0.0 kWh above the reserve, and 0:00 to spare",
    day: "05:50:00 to 07:20:00",
    times: "Sailing 60:00 + loading 10:00 + waiting 20:00 = 90:00",
    charging: "150.0 kWh for 150.00 kr",
  }

  with_tool(() => { expect run(day) == printed(card) })
}

test "the ferry hurries, so that a heavy crossing would leave time to charge" with scenarios {
  // The ferry has speed in hand, and the charger gives more in a second than hurrying takes.
  day = DayFile {
    ..one_way,
    speeds: ["6 kn 170 kW", "8 kn 300 kW", "10 kn 540 kW"],
    chargers: ["Oppedal 3000 kW 1 kr/kWh"],
    end: "06:35 60%",
  }

  card = Card {
    margin: "10.0%",
    crossings: """
      Leg  From   To        Departs  Battery  Least   STW   SOG  Sailing   Arrives  Battery
        1  Lavik  Oppedal  06:00:00    50.0%  40.2%  8.11  8.11    29:36  06:29:36    34.5%
      """,
    stops: """
      Leg  Quay       Begins  Loading  Waiting  Charging  Up to    kWh      kr
        1  Lavik    05:50:00     5:00     5:00         -
      end  Oppedal  06:29:36     0:00     5:24      5:06  60.0%  254.4  254.40
      """,
    no_charger_at: "Lavik",
    tightest: "leg 1, Lavik 06:00:00 to Oppedal",
    arrives_with: "34.5%, 145.6 kWh above the reserve, and 0:24 to spare",
    day: "05:50:00 to 06:35:00",
    times: "Sailing 29:36 + loading 5:00 + waiting 10:24 = 45:00",
    charging: "254.4 kWh for 254.40 kr",
  }

  with_tool(() => { expect run(day) == printed(card) })
}

test "a day that fails with no margin is refused for its usual crossings" with scenarios {
  // Sailed this heavy, it would fail on its first leg.
  day = DayFile { ..shuttle, margin: "100%", start: "05:55 30%" }
  with_tool(() => {
    expect run(day) == no_plan(
      "leg 2, Oppedal 06:40:00 to Lavik",
      "It takes at least 150.0 kWh to arrive by 07:10:00.\n"
        + "The ferry can set out with at most 50.0 kWh above the reserve.",
      no_charger_at: "Oppedal",
    )
  })
}
