import random
import ./day { Charger }
import ./margin { limits_of }
import ./optimizer
import ./plan { Proposal, follow }
import ./refusal
import ./samples { at, kwh, round_trip, tiny_day }

fn card(day: Day, proposal: Proposal, precision: Precision = :tenths) -> Text {
  plan = follow(day, proposal) else panic("the proposal keeps the rules")
  render(day, limits_of(day), plan, precision)
}

test "the card shows each crossing and each stop" {
  var day = Day { ..round_trip(), ferry: "MF Vik" }
  day.legs[1].passage.current = 2_000
  proposal = Proposal { sailings: [1800, 1080], levels: [kwh(200), kwh(180), kwh(105)] }
  expect card(day, proposal) == """
    BRIDGE CARD: MF Vik
    Battery 500.0 kWh, reserve 20.0%

    CROSSINGS (knots through the water, STW, and over the ground, SOG)
    Leg  From  To    Departs  Battery  Least   STW    SOG  Sailing   Arrives  Battery
      1  Vik   Øy   06:00:00    40.0%  30.0%  6.00   6.00    30:00  06:30:00    30.0%
      2  Øy    Vik  06:40:00    36.0%  27.5%  8.00  10.00    18:00  06:58:00    21.0%
    "Least" is the lowest level, rounded up, to leave with and still finish the day.
    Before leaving with less than "Battery", plan again, even if you have "Least".

    STOPS (before each leg; charging overlaps loading and waiting)
    Leg  Quay    Begins  Loading  Waiting  Charging  Up to   kWh     kr
      1  Vik   05:50:00     5:00     5:00      8:00  40.0%  80.0  80.00
      2  Øy    06:30:00     5:00     5:00      3:00  36.0%  30.0  60.00
    end  Vik   06:58:00     0:00    22:00         -
    Unplug at the "Up to" level, or sooner if the ferry has to leave.

    TIGHTEST CROSSING: leg 2, Øy 06:40:00 to Vik
    Arrives with 21.0%, 5.0 kWh above the reserve, and 12:00 to spare.

    THE DAY: 05:50:00 to 07:20:00
    Sailing 48:00 + loading 10:00 + waiting 32:00 = 90:00 (min:s)
    Charging 110.0 kWh for 140.00 kr

    """
}

test "of crossings with equal charge, the tightest has the least time, or else comes first" {
  var day = round_trip()
  proposal = Proposal { sailings: [1800, 1800], levels: [kwh(150), kwh(150), kwh(100)] }
  expect card(day, proposal).contains("TIGHTEST CROSSING: leg 1,")
  day.legs[0].due += 1
  expect card(day, proposal).contains("TIGHTEST CROSSING: leg 2,")
}

test "the tightest crossing is chosen by the exact levels, though both show as 20%" {
  proposal = Proposal { sailings: [1800, 1800], levels: [kwh(152), kwh(151), kwh(101)] }
  expect card(round_trip(), proposal, :whole)
    .contains("TIGHTEST CROSSING: leg 2, Øy 06:40:00 to Vik\nArrives with 20%, 1.0 kWh above")
}

test "a name can't send commands to the terminal" {
  var day = Day { ..round_trip(), ferry: "\u{1b}[2J" }
  day.calls[1].quay = "\u{1b}[2J"
  proposal = Proposal { sailings: [1800, 1800], levels: [kwh(150), kwh(150), kwh(100)] }
  expect not card(day, proposal).contains("\u{1b}")
  day.calls[1].charger = none
  expect no_charger_line(day) == "No charger at \u{fffd}[2J."
}

test "the rest of a day keeps the file's leg numbers" {
  day = round_trip().rest_from(1, at(6, 30), kwh(90))
  printed = card(day, Proposal { sailings: [1800], levels: [kwh(150), kwh(100)] })
  expect printed.contains("\n  2  Øy    Vik  06:40:00")
    and printed.contains("\n  2  Øy    06:30:00")
  expect printed.contains("TIGHTEST CROSSING: leg 2,")
}

// Each quay has three spellings.
const quays: List<List<Text>> = [
  ["Vik", "VIK", "vik"],
  ["Måren", "MÅREN", "Ma\u{30a}ren"],
  ["Ytre Øy", "ytre øy", "YTRE ØY"],
  ["Vikk", "VIKK", "vikk"],
]

test "a card or a refusal names each quay ahead that has no charger, once" (seed: u64) {
  var rng = random.new(~seed), day = tiny_day(seed)
  first = rng.below(day.legs.size)
  has_charger = quays.map(_ => rng.chance(0.5))
  var named = Map<Int, Text>()
  for i, edit call in day.calls {
    quay = rng.below(quays.size)
    call.quay = quays[quay][rng.below(3)]
    call.charger = if has_charger[quay] { Charger { power: 20, price: 1_0000 } } else { none }
    if i >= first and not has_charger[quay] and not named.has(quay) { named[quay] = call.quay }
  }

  if first > 0 {
    day = day.rest_from(first, day.legs[first - 1].due, day.start_level)
  }

  line = if named.is_empty() { "" } else { "\nNo charger at {named.values().join(", ")}." }
  limits = limits_of(day) catch obstacle {
    refused = refusal.explain(day, obstacle)
    expect refused.strip_suffix(".{line}") is some(reason) and not reason.contains("No charger")
    return
  }

  printed = render(day, limits, optimizer.cheapest_plan(day, limits), each(Precision.all))
  expect printed.contains("if the ferry has to leave.{line}\n\nTIGHTEST")
}
