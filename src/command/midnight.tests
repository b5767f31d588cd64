// Days that pass midnight, where a time that's written as on the clock is 24 hours early.
import server/scenarios { run_command }
import ../main { with_tool }
import ../samples { round_trip_file }
import ./helpers/answers { Card, bad_input, printed }
import ./helpers/days { DayFile, run, ytre_oppedal }

// The day starts before midnight, and its first leg leaves after it.
const night = DayFile {
  ..ytre_oppedal,
  start: "23:50 25%",
  legs: [
    "Ytre Oppedal 24:10 Lavik 24:40 3 nm loading 5 min",
    "Lavik 24:50 Ytre Oppedal 25:20 3 nm loading 5 min",
  ],
  end: "26:10 80%",
}

const after_midnight = "at 24:10:00 (after midnight, write 00:10 as 24:10)"

test "an --at that's 24 hours or more before leg 1 is a mistake" with scenarios {
  with_tool(() => {
    expect run(night, "--leg 1 --at 24:05 --level 25%").exit_code == 1
    for time in ["00:05", "00:10"] {
      expect run(night, "--leg 1 --at {time} --level 25%") == bad_input(
        "--at: it can't be 24 hours or more before leg 1's departure, {after_midnight}"
      )
    }
  })
}

test "a start that's 24 hours or more before leg 1 is a mistake" with scenarios {
  with_tool(() => {
    for options in ["", "--leg 2 --at 24:40 --level 50%"] {
      expect run(DayFile { ..night, start: "00:10 25%" }, options) == bad_input(
        "line 7: the day starts 24 hours or more before its first departure, {after_midnight}"
      )
    }
  })
}

test "the first stop may last a second under 24 hours" with scenarios {
  card = Card {
    crossings: """
      Leg  From          To             Departs  Battery  Least   STW   SOG  Sailing   Arrives  Battery
        1  Ytre Oppedal  Lavik         24:10:00   100.0%  40.0%  6.00  6.00    30:00  24:40:00    90.0%
        2  Lavik         Ytre Oppedal  24:50:00    90.0%  30.0%  6.00  6.00    30:00  25:20:00    80.0%
      """,
    stops: """
      Leg  Quay            Begins  Loading  Waiting  Charging   Up to    kWh      kr
        1  Ytre Oppedal  00:10:01     5:00  1434:59     42:00  100.0%  750.0  750.00
        2  Lavik         24:40:00     5:00     5:00         -
      end  Ytre Oppedal  25:20:00     0:00    50:00         -
      """,
    no_charger_at: "Lavik",
    tightest: "leg 2, Lavik 24:50:00 to Ytre Oppedal",
    arrives_with: "80.0%, 600.0 kWh above the reserve, and 0:00 to spare",
    day: "00:10:01 to 26:10:00",
    times: "Sailing 60:00 + loading 10:00 + waiting 1489:59 = 1559:59",
    charging: "750.0 kWh for 750.00 kr",
  }

  with_tool(() => {
    expect run(DayFile { ..night, start: "00:10:01 25%" }) == printed(card)
    expect run(night, "--leg 1 --at 00:10:01 --level 25%") == printed(card)
  })
}

test "a slip that's under 24 hours before leg 1 isn't caught" with scenarios {
  // README.md gives this as a limit.
  with_tool(() => {
    expect run(night, "--leg 1 --at 24:11 --level 25%")
      == bad_input("--at: it can't be after leg 1's departure, at 24:10:00")
    expect run(night, "--leg 1 --at 00:11 --level 25%").stdout
      .contains("00:11:00     5:00  1434:00")
  })
}

test "a later stop may last 24 hours, even if the day is planned again from it" with scenarios {
  with_tool(() => {
    day = round_trip_file.replace("06:40", "30:40").replace(" 07:", " 31:")
    for options in ["", "--leg 2 --at 06:30 --level 50%"] {
      expect run_command("- {options}", input: day).stdout.contains("06:30:00     5:00  1445:00")
    }
  })
}
