// Cards in whole percents, with --whole.
import server/scenarios { run_command, write_file }
import ../main { with_tool }
import ./helpers/answers { Card, no_plan, printed }
import ./helpers/days { DayFile, fast_ferry, morning, run, shuttle }

// At 8 knots, the crossings take 13.125%, 12.375% and 14.625%.
const three_legs = DayFile {
  chargers: ["Lavik 1200 kW 1 kr/kWh"],
  start: "05:30 30%",
  legs: [
    "Lavik 06:00 Oppedal 06:26:15 3.5 nm loading 5 min price 2 kr/kWh",
    "Oppedal 06:40 Lavik 07:04:45 3.3 nm loading 5 min",
    "Lavik 07:20 Oppedal 07:49:15 3.9 nm loading 5 min",
  ],
  end: "08:00",
}

const three_legs_card = Card {
  crossings: """
    Leg  From     To        Departs  Battery  Least   STW   SOG  Sailing   Arrives  Battery
      1  Lavik    Oppedal  06:00:00      46%    46%  8.00  8.00    26:15  06:26:15      32%
      2  Oppedal  Lavik    06:40:00      32%    33%  8.00  8.00    24:45  07:04:45      20%
      3  Lavik    Oppedal  07:20:00      35%    35%  8.00  8.00    29:15  07:49:15      20%
    """,
  stops: """
    Leg  Quay       Begins  Loading  Waiting  Charging  Up to    kWh      kr
      1  Lavik    05:30:00     5:00    25:00      7:45    46%  155.0  310.00
      2  Oppedal  06:26:15     5:00     8:45         -
      3  Lavik    07:04:45     5:00    10:15      7:19    35%  146.3  146.25
    end  Oppedal  07:49:15     0:00    10:45         -
    """,
  no_charger_at: "Oppedal",
  tightest: "leg 2, Oppedal 06:40:00 to Lavik",
  arrives_with: "20%, 0.0 kWh above the reserve, and 0:00 to spare",
  day: "05:30:00 to 08:00:00",
  times: "Sailing 80:15 + loading 15:00 + waiting 54:45 = 150:00",
  charging: "301.3 kWh for 456.25 kr",
}

test "--whole shows levels to the nearest percent, and Least rounded up" with scenarios {
  with_tool(() => {
    write_file("day.txt", three_legs.text())
    expect run_command("day.txt --whole") == printed(three_legs_card)
  })
}

test "without --whole, the same day keeps its tenths" with scenarios {
  card = Card {
    ..three_legs_card,
    crossings: """
      Leg  From     To        Departs  Battery  Least   STW   SOG  Sailing   Arrives  Battery
        1  Lavik    Oppedal  06:00:00    45.5%  45.5%  8.00  8.00    26:15  06:26:15    32.3%
        2  Oppedal  Lavik    06:40:00    32.3%  32.4%  8.00  8.00    24:45  07:04:45    20.0%
        3  Lavik    Oppedal  07:20:00    34.6%  34.7%  8.00  8.00    29:15  07:49:15    20.0%
      """,
    stops: """
      Leg  Quay       Begins  Loading  Waiting  Charging  Up to    kWh      kr
        1  Lavik    05:30:00     5:00    25:00      7:45  45.5%  155.0  310.00
        2  Oppedal  06:26:15     5:00     8:45         -
        3  Lavik    07:04:45     5:00    10:15      7:19  34.7%  146.3  146.25
      end  Oppedal  07:49:15     0:00    10:45         -
      """,
    arrives_with: "20.0%, 0.0 kWh above the reserve, and 0:00 to spare",
  }

  with_tool(() => { expect run(three_legs) == printed(card) })
}

test "--whole may come first, and rounds 42.475% only once" with scenarios {
  card = Card {
    ..three_legs_card,
    crossings: """
      Leg  From     To        Departs  Battery  Least   STW   SOG  Sailing   Arrives  Battery
        1  Lavik    Oppedal  06:00:00      83%    46%  8.00  8.00    26:15  06:26:15      69%
        2  Oppedal  Lavik    06:40:00      69%    33%  8.00  8.00    24:45  07:04:45      57%
        3  Lavik    Oppedal  07:20:00      57%    35%  8.00  8.00    29:15  07:49:15      42%
      """,
    stops: """
      Leg  Quay       Begins  Loading  Waiting  Charging  Up to  kWh  kr
        1  Lavik    05:30:00     5:00    25:00         -
        2  Oppedal  06:26:15     5:00     8:45         -
        3  Lavik    07:04:45     5:00    10:15         -
      end  Oppedal  07:49:15     0:00    10:45         -
      """,
    tightest: "leg 3, Lavik 07:20:00 to Oppedal",
    arrives_with: "42%, 224.7 kWh above the reserve, and 0:00 to spare",
    charging: "0.0 kWh for 0.00 kr",
  }

  with_tool(() => {
    write_file("day.txt", DayFile { ..three_legs, start: "05:30 82.6%" }.text())
    expect run_command("--whole day.txt") == printed(card)
  })
}

test "--whole leaves the margin its tenths" with scenarios {
  card = Card {
    ..three_legs_card,
    margin: "13.5%",
    crossings: """
      Leg  From     To        Departs  Battery  Least   STW   SOG  Sailing   Arrives  Battery
        1  Lavik    Oppedal  06:00:00      49%    49%  8.00  8.00    26:15  06:26:15      36%
        2  Oppedal  Lavik    06:40:00      36%    35%  8.00  8.00    24:45  07:04:45      23%
        3  Lavik    Oppedal  07:20:00      37%    37%  8.00  8.00    29:15  07:49:15      22%
      """,
    stops: """
      Leg  Quay       Begins  Loading  Waiting  Charging  Up to    kWh      kr
        1  Lavik    05:30:00     5:00    25:00      9:29    49%  189.4  378.85
        2  Oppedal  06:26:15     5:00     8:45         -
        3  Lavik    07:04:45     5:00    10:15      6:35    37%  131.6  131.57
      end  Oppedal  07:49:15     0:00    10:45         -
      """,
    tightest: "leg 3, Lavik 07:20:00 to Oppedal",
    arrives_with: "22%, 19.7 kWh above the reserve, and 0:00 to spare",
    charging: "321.0 kWh for 510.42 kr",
  }

  with_tool(() => {
    expect run(DayFile { ..three_legs, margin: "13.5%" }, "--whole") == printed(card)
  })
}

test "--whole works with planning again, and leaves a cut margin its tenths" with scenarios {
  day = DayFile { ..three_legs, margin: "13.5%" }
  card = Card {
    margin: "8.2%",
    margin_cut_from: "13.5%, which fails on leg 2, Oppedal 06:40:00 to Lavik",
    crossings: """
      Leg  From     To        Departs  Battery  Least   STW   SOG  Sailing   Arrives  Battery
        2  Oppedal  Lavik    06:40:00      33%    34%  8.00  8.00    24:45  07:04:45      21%
        3  Lavik    Oppedal  07:20:00      36%    36%  8.00  8.00    29:15  07:49:15      21%
      """,
    stops: """
      Leg  Quay       Begins  Loading  Waiting  Charging  Up to    kWh      kr
        2  Oppedal  06:31:00     5:00     4:00         -
        3  Lavik    07:04:45     5:00    10:15      7:24    36%  148.0  147.99
      end  Oppedal  07:49:15     0:00    10:45         -
      """,
    no_charger_at: "Oppedal",
    tightest: "leg 2, Oppedal 06:40:00 to Lavik",
    arrives_with: "21%, 10.2 kWh above the reserve, and 0:00 to spare",
    day: "06:31:00 to 08:00:00",
    times: "Sailing 54:00 + loading 10:00 + waiting 25:00 = 89:00",
    charging: "148.0 kWh for 147.99 kr",
  }

  with_tool(() => {
    expect run(day, "--leg 2 --whole --at 06:31 --level 33.4%") == printed(card)
  })
}

test "--whole leaves the reserve its tenths, and shows 99.6% as 100%" with scenarios {
  day = DayFile {
    reserve: "20.5%",
    chargers: ["Oppedal 1200 kW 1 kr/kWh"],
    start: "05:50 100%",
    legs: ["Lavik 06:00 Oppedal 06:24:45 3.3 nm loading 5 min"],
    end: "08:00 99.6%",
  }

  card = Card {
    reserve: "20.5%",
    crossings: """
      Leg  From   To        Departs  Battery  Least   STW   SOG  Sailing   Arrives  Battery
        1  Lavik  Oppedal  06:00:00     100%    33%  8.00  8.00    24:45  06:24:45      88%
      """,
    stops: """
      Leg  Quay       Begins  Loading  Waiting  Charging  Up to    kWh      kr
        1  Lavik    05:50:00     5:00     5:00         -
      end  Oppedal  06:24:45     0:00    95:15     11:59   100%  119.8  119.75
      """,
    no_charger_at: "Lavik",
    tightest: "leg 1, Lavik 06:00:00 to Oppedal",
    arrives_with: "88%, 671.2 kWh above the reserve, and 0:00 to spare",
    day: "05:50:00 to 08:00:00",
    times: "Sailing 24:45 + loading 5:00 + waiting 100:15 = 130:00",
    charging: "119.8 kWh for 119.75 kr",
  }

  with_tool(() => { expect run(day, "--whole") == printed(card) })
}

test "a whole Up to doesn't have the crew unplug with too little" with scenarios {
  // The crossing takes 10.98%, so from 31% it would arrive below the reserve.
  with_tool(() => {
    card = run(DayFile { ..morning, reserve: "20.4%" }, "--whole").stdout
    expect card.contains("06:00:00      31%    32%  7.44")
    expect card.contains("3:12    32%  63.8")
  })
}

test "a whole Up to is rounded up from just over a percent" with scenarios {
  // A is the cheap quay, and all of the time there gets the battery to just over 75%.
  day = DayFile {
    battery: "200 kWh",
    reserve: "21.9%",
    tapers: ["72% 60 kW"],
    chargers: ["A 570 kW 0.5 kr/kWh", "B 1154 kW 2 kr/kWh plugging 30 s"],
    start: "05:50 53.1%",
    legs: ["A 06:00 B 06:10 1.103 nm loading 2 min"],
    end: "06:30 73.8%",
  }

  with_tool(() => {
    expect run(day).stdout.contains("10:00  75.1%  43.8")
    expect run(day, "--whole").stdout.contains("10:00    76%  43.8")
  })
}

test "a whole Up to is rounded up, so that heavy crossings keep the reserve" with scenarios {
  // The plan needs 32.4% at B. From 32%, a heavy leg 2 would arrive with 19.91%.
  day = DayFile {
    margin: "3%",
    speeds: fast_ferry,
    chargers: ["B 12 kW 0 kr/kWh"],
    start: "06:00 42.2%",
    legs: ["A 06:00 B 06:30 3 nm loading 0 min", "B 06:40 A 07:20 3.52 nm loading 5 min"],
    end: "07:30",
  }

  card = Card {
    margin: "3.0%",
    crossings: """
      Leg  From  To   Departs  Battery  Least   STW   SOG  Sailing   Arrives  Battery
        1  A     B   06:00:00      42%    43%  6.00  6.00    30:00  06:30:00      32%
        2  B     A   06:40:00      32%    33%  6.00  6.00    35:12  07:15:12      21%
      """,
    stops: """
      Leg  Quay    Begins  Loading  Waiting  Charging  Up to  kWh    kr
        1  A     06:00:00     0:00     0:00         -
        2  B     06:30:00     5:00     5:00     10:00    33%  2.0  0.00
      end  A     07:15:12     0:00    14:48         -
      """,
    no_charger_at: "A",
    tightest: "leg 2, B 06:40:00 to A",
    arrives_with: "21%, 6.6 kWh above the reserve, and 4:48 to spare",
    day: "06:00:00 to 07:30:00",
    times: "Sailing 65:12 + loading 5:00 + waiting 19:48 = 90:00",
    charging: "2.0 kWh for 0.00 kr",
  }

  with_tool(() => { expect run(day, "--whole") == printed(card) })
}

test "--whole leaves refusals and mistakes as they are" with scenarios {
  with_tool(() => {
    expect run(DayFile { ..three_legs, start: "05:30 19.6%" }, "--whole") == no_plan(
      "leg 1, Lavik 06:00:00 to Oppedal",
      "The day starts with 19.6%, which is below the reserve of 20.0%.",
      no_charger_at: "Oppedal",
    )
    for options in ["--leg 3 --at 07:15 --level 9.9%", "--leg 2 --at 06:31 --level 100.1%"] {
      expect run(shuttle, "--whole {options}") == run(shuttle, options)
    }
  })
}

test "--whole takes no value, and --help lists it" with scenarios {
  with_tool(() => {
    expect run(shuttle, "--whole=1").exit_code == 2
    expect run(shuttle, "--whole --whole") == run(shuttle, "--whole")
    expect run_command("--help").stdout.contains("\n  --whole  ")
  })
}
