// Planning again from a quay, with --leg, --at and --level.
import server/scenarios { run_command }
import ../main { with_tool }
import ../samples { at }
import ../show
import ./helpers/answers { Card, bad_input, no_plan, printed }
import ./helpers/days {
  DayFile, homeward, morning, morning_card, outward, run, shuttle, ytre_oppedal,
}

test "planning again finds the margin for the rest of the day" with scenarios {
  card = Card {
    margin: "6.6%",
    margin_cut_from: "10.0%, which fails on leg 2, Oppedal 06:40:00 to Lavik",
    crossings: """
      Leg  From     To        Departs  Battery  Least   STW   SOG  Sailing   Arrives  Battery
        2  Oppedal  Lavik    06:40:00    36.0%  36.0%  8.00  8.00    30:00  07:10:00    21.0%
        3  Lavik    Oppedal  07:20:00    35.9%  36.0%  8.00  8.00    30:00  07:50:00    20.9%
      """,
    stops: """
      Leg  Quay       Begins  Loading  Waiting  Charging  Up to    kWh      kr
        2  Oppedal  06:31:00     5:00     4:00         -
        3  Lavik    07:10:00     5:00     5:00      7:30  36.0%  149.9  149.90
      end  Oppedal  07:50:00     0:00    10:00         -
      """,
    no_charger_at: "Oppedal",
    tightest: "leg 3, Lavik 07:20:00 to Oppedal",
    arrives_with: "20.9%, 9.9 kWh above the reserve, and 0:00 to spare",
    day: "06:31:00 to 08:00:00",
    times: "Sailing 60:00 + loading 10:00 + waiting 19:00 = 89:00",
    charging: "149.9 kWh for 149.90 kr",
  }

  with_tool(() => {
    expect run(shuttle, "--leg 2 --at 06:31 --level 36%") == printed(card)
  })
}

test "planning again from below the reserve charges before it leaves" with scenarios {
  card = Card {
    margin: "10.0%",
    crossings: """
      Leg  From   To        Departs  Battery  Least   STW   SOG  Sailing   Arrives  Battery
        3  Lavik  Oppedal  07:20:00    36.5%  36.5%  8.00  8.00    30:00  07:50:00    21.5%
      """,
    stops: """
      Leg  Quay       Begins  Loading  Waiting  Charging  Up to    kWh      kr
        3  Lavik    07:10:00     5:00     5:00      9:15  36.5%  185.0  185.00
      end  Oppedal  07:50:00     0:00    10:00         -
      """,
    no_charger_at: "Oppedal",
    tightest: "leg 3, Lavik 07:20:00 to Oppedal",
    arrives_with: "21.5%, 15.0 kWh above the reserve, and 0:00 to spare",
    day: "07:10:00 to 08:00:00",
    times: "Sailing 30:00 + loading 5:00 + waiting 15:00 = 50:00",
    charging: "185.0 kWh for 185.00 kr",
  }

  with_tool(() => {
    expect run(shuttle, "--leg 3 --at 07:10 --level 18%") == printed(card)
  })
}

test "planning again needs neither the earlier legs nor their charger" with scenarios {
  // Leg 1 can't be sailed in time, and the ferry never comes back to Lavik.
  day = DayFile {
    chargers: ["Lavik 1200 kW 1 kr/kWh"],
    start: "05:30 30%",
    legs: [
      "Lavik 06:00 Oppedal 06:20 4 nm loading 5 min",
      "Oppedal 06:40 Vadheim 07:05 3.1 nm loading 5 min",
    ],
    end: "07:10",
  }

  card = Card {
    crossings: """
      Leg  From     To        Departs  Battery  Least   STW   SOG  Sailing   Arrives  Battery
        2  Oppedal  Vadheim  06:40:00    41.5%  31.0%  7.44  7.44    25:00  07:05:00    30.5%
      """,
    stops: """
      Leg  Quay       Begins  Loading  Waiting  Charging  Up to  kWh  kr
        2  Oppedal  06:30:20     5:00     4:40         -
      end  Vadheim  07:05:00     0:00     5:00         -
      """,
    no_charger_at: "Oppedal, Vadheim",
    tightest: "leg 2, Oppedal 06:40:00 to Vadheim",
    arrives_with: "30.5%, 105.1 kWh above the reserve, and 0:00 to spare",
    day: "06:30:20 to 07:10:00",
    times: "Sailing 25:00 + loading 5:00 + waiting 9:40 = 39:40",
    charging: "0.0 kWh for 0.00 kr",
  }

  with_tool(() => {
    expect run(day, "--level 41,5% --leg 2 --at 06:30:20") == printed(card)
  })
}

test "planning again from leg 1 takes the place of the file's start" with scenarios {
  day = DayFile { ..morning, start: "05:59 5%" }
  with_tool(() => {
    expect run(day, "--leg 1 --at 05:40 --level 25%") == printed(morning_card)
  })
}

test "a refusal to plan again has the file's leg number" with scenarios {
  with_tool(() => {
    expect run(shuttle, "--leg 2 --at 06:31 --level 34.9%") == no_plan(
      "leg 2, Oppedal 06:40:00 to Lavik",
      "It takes at least 150.0 kWh to arrive by 07:10:00.\n"
        + "The ferry can set out with at most 149.0 kWh above the reserve.",
      no_charger_at: "Oppedal",
    )
    expect run(shuttle, "--leg 2 --at 06:40 --level 50%") == no_plan(
      "leg 2, Oppedal 06:40:00 to Lavik",
      "Loading takes 5:00, but the ferry arrives only 0:00 before the departure.",
      no_charger_at: "Oppedal",
    )
    expect run(shuttle, "--leg 3 --at 07:15 --level 9.9%") == no_plan(
      "leg 3, Lavik 07:20:00 to Oppedal",
      "The ferry can set out with at most 19.9%, which is below the reserve of 20.0%.",
      no_charger_at: "Oppedal",
    )
  })
}

test "planning again with too little time to load says when the ferry arrives" with scenarios {
  with_tool(() => {
    expect run(ytre_oppedal, "--leg 2 --at 06:35:01 --level 78%") == no_plan(
      "leg 2, Lavik 06:40:00 to Ytre Oppedal",
      "Loading takes 5:00, but the ferry arrives only 4:59 before the departure.",
      no_charger_at: "Lavik",
    )
  })
}

type TooShort = Int where 0 <= it < 300

test "from any leg, it's the ferry that arrives too late to load" (stay: TooShort) with scenarios {
  with_tool(() => {
    for (leg, name, departs) in [(1, outward, at(6, 0)), (2, homeward, at(6, 40))] {
      expect run_command("trip.day --leg {leg} --at {show.clock(departs - stay)} --level 50%")
        == no_plan(
          name,
          "Loading takes 5:00, but the ferry arrives only {show.minutes(stay)} before the departure.",
        )
    }
  })
}

test "a missing or malformed option is named" with scenarios {
  with_tool(() => {
    missing = "it's missing (--leg, --at and --level come together)"
    level = "expected a battery level from 0 to 100% with at most 1 decimal"
    mistakes: List<(Text, Text)> = [
      ("--at 06:31 --level 36%", "--leg: {missing}"),
      ("--leg 2 --level 36%", "--at: {missing}"),
      ("--leg 2 --at 06:31", "--level: {missing}"),
      ("--leg 2.0 --at 06:31 --level 36%", `--leg: expected a leg's number, but found "2.0"`),
      ("--leg 2#3 --at 06:31 --level 36%", `--leg: expected nothing more, but found "#3"`),
      (
        "--leg 2 --at 6.31 --level 36%",
        `--at: expected a time from 00:00 to 47:59:59, but found "6.31"`,
      ),
      ("--leg 2 --at 6:31pm --level 36%", `--at: expected nothing more, but found "pm"`),
      ("--leg 2 --at 06:31 --level 36", `--level: expected "%", but the line ends`),
      ("--leg 2 --at 06:31 --level -1%", "--level: {level}, but found \"-1\""),
      ("--leg 2 --at 06:31 --level 100.1%", "--level: {level}, but found \"100.1\""),
    ]
    for (options, message) in mistakes { expect run(shuttle, options) == bad_input(message) }
  })
}

test "the leg and the time have to fit the file" with scenarios {
  with_tool(() => {
    for leg in [0, 4] {
      expect run(shuttle, "--leg {leg} --at 07:50 --level 50%")
        == bad_input("--leg: the file has no leg {leg}, and its last is leg 3")
    }

    for time in ["06:40:01", "06:41"] {
      expect run(shuttle, "--leg 2 --at {time} --level 50%")
        == bad_input("--at: it can't be after leg 2's departure, at 06:40:00")
    }

    expect run(shuttle, "--leg 2 --at 06:00 --level 50%")
      == bad_input("--at: it has to be after leg 1's departure, at 06:00:00")
    expect run(shuttle, "--leg 2 --at 06:00:01 --level 50%").exit_code == 0
  })
}

test "planning again still checks the whole file" with scenarios {
  with_tool(() => {
    expect run(DayFile { ..shuttle, start: "06:01 30%" }, "--leg 3 --at 07:10 --level 50%")
      == bad_input("line 8: the day starts after its first departure, at 06:00:00")
  })
}
