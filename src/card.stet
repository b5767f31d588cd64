// Lays a plan out as a bridge card.
import printf
import unicode
import ./band { Band }
import ./day { Call, Day }
import ./gauge { Precision, reading_text }
import ./margin { Limits, are_limits, keeps_margin }
import ./phrases { leg_name, no_charger_line }
import ./plan { Plan, Stop, is_sound, takes_time }
import ./show
import ./units { joules_per_kwh }

type Kroner = Decimal(2)

fn cost(call: Call, stop: Stop) -> Kroner {
  require stop.start.level <= stop.end.level

  // It's the kWh times the price, to the nearest øre. An øre is 360,000,000 in joules times price.
  claim -180_000_000
    < result.units * 360_000_000 - (stop.end.level - stop.start.level) * call.price()
    <= 180_000_000
  claim never panics

  hundredths = stop.bought().mul_div(call.price(), joules_per_kwh * 100, :half_up)
  Kroner.units(hundredths else never)
}

fn time_to_spare(day: Day, plan: Plan, leg: Size) -> Int {
  day.deadline(leg) - plan.crossings[leg].end.time
}

// The crossing that arrives with the least charge. Of equals, it's the one with the least time to
// spare, and then the earliest.
fn tightest(day: Day, plan: Plan) -> Size {
  require plan.crossings.size == day.legs.size
  claim never panics
  claim result < plan.crossings.size
  claim every crossing in plan.crossings { plan.crossings[result].end.level <= crossing.end.level }
  claim every leg, crossing in plan.crossings {
    if crossing.end.level == plan.crossings[result].end.level {
      time_to_spare(day, plan, result) < time_to_spare(day, plan, leg)
        or (time_to_spare(day, plan, result) == time_to_spare(day, plan, leg) and result <= leg)
    }
  }

  var best: Size = 0
  for leg, crossing in plan.crossings {
    least = (plan.crossings[best].end.level, time_to_spare(day, plan, best))
    if (crossing.end.level, time_to_spare(day, plan, leg)) < least { best = leg }
  }

  best
}

fn heading(day: Day, limits: Limits) -> Text {
  ferry = if day.ferry is some(name) { ": {printf.replace_control_chars(name)}" } else { "" }
  reserve = reading_text(day, day.reserve)
  kept = if day.asked_margin is none { "" } else { ", margin {show.percent(limits.kept_margin)}" }
  var text = """
    BRIDGE CARD{ferry}
    Battery {show.kwh(day.battery.capacity)} kWh, reserve {reserve}{kept}

    """
  if margin_cut_line(day, limits) is some(line) { text.add("{line}\n") }
  text
}

// Returns none if the plan keeps all of the margin that was asked for.
fn margin_cut_line(day: Day, limits: Limits) -> Text? {
  asked = try day.asked_margin
  leg = try limits.cut_at
  "MARGIN CUT from {show.percent(asked)}, which fails on {leg_name(day, leg)}."
}

fn crossings_table(day: Day, bands: [Band], plan: Plan, precision: Precision) -> Text {
  var rows: List<List<Text>> = [
    [
      "Leg", "From", "To", "Departs", "Battery", "Least", "STW", "SOG", "Sailing", "Arrives",
      "Battery",
    ],
  ]
  for i, crossing in plan.crossings {
    passage = day.legs[i].passage
    rows.push([
      "{day.leg_number(i)}",
      day.calls[i].quay,
      day.calls[i + 1].quay,
      show.clock(crossing.start.time),
      reading_text(day, crossing.start.level, precision),
      precision.format(gauge.least(day, bands[i], precision)),
      show.knots(passage.through_water(crossing.sailing), crossing.sailing),
      show.knots(passage.over_ground(), crossing.sailing),
      show.minutes(crossing.sailing),
      show.clock(crossing.end.time),
      reading_text(day, crossing.end.level, precision),
    ])
  }

  "CROSSINGS (knots through the water, STW, and over the ground, SOG)\n"
    + aligned(rows, names: 2)
    + "\"Least\" is the lowest level, rounded up, to leave with and still finish the day.\n"
    + "Before leaving with less than \"Battery\", plan again, even if you have \"Least\".\n"
}

fn stops_table(day: Day, plan: Plan, precision: Precision) -> Text {
  var rows: List<List<Text>> = [
    ["Leg", "Quay", "Begins", "Loading", "Waiting", "Charging", "Up to", "kWh", "kr"],
  ]
  for i, stop in plan.stops {
    call = day.calls[i]
    var row: List<Text> = [
      if i < day.legs.size { "{day.leg_number(i)}" } else { "end" },
      call.quay,
      show.clock(stop.start.time),
      show.minutes(stop.loading),
      show.minutes(stop.waiting),
      if stop.charging > 0 { show.minutes(stop.charging) } else { "-" },
    ]
    if stop.charging > 0 {
      up_to = precision.format(gauge.up_to(day, stop, precision))
      row.append([up_to, show.kwh(stop.bought()), "{cost(call, stop)}"])
    }

    rows.push(row)
  }

  var text = "STOPS (before each leg; charging overlaps loading and waiting)\n"
    + aligned(rows, names: 1)
    + "Unplug at the \"Up to\" level, or sooner if the ferry has to leave.\n"
  if no_charger_line(day) is some(line) { text.add("{line}\n") }
  text
}

// Lines up a table whose first column is followed by `names` columns of text. The rest are numbers.
fn aligned(rows: [List<Text>], names: Size) -> Text {
  sides: List<unicode.Align> =
    List.filled_by(rows[0].size, i => if 1 <= i <= names { :left } else { :right })
  unicode.format_table(rows, sides)
}

fn tightest_lines(day: Day, plan: Plan, precision: Precision) -> Text {
  leg = tightest(day, plan)
  level = plan.crossings[leg].end.level
  arrival = reading_text(day, level, precision)
  above_reserve = show.kwh(level - day.reserve, :down)
  spare = show.minutes(time_to_spare(day, plan, leg))
  """
    TIGHTEST CROSSING: {leg_name(day, leg)}
    Arrives with {arrival}, {above_reserve} kWh above the reserve, and {spare} to spare.

    """
}

fn totals(day: Day, plan: Plan) -> Text {
  proved require is_sound(day, plan)
  claim never panics

  proof takes_time(day, plan, day.legs.size)
  sailing = show.minutes(plan.crossings.sum(crossing => crossing.sailing))
  loading = show.minutes(plan.stops.sum(stop => stop.loading))
  waiting = show.minutes(plan.stops.sum(stop => stop.waiting))
  end = day.calls[day.legs.size].ends
  var paid: Kroner = 0
  for i, stop in plan.stops {
    invariant 0 <= paid.units <= i * 100_000_000_000

    paid += cost(day.calls[i], stop)
  }

  """
    THE DAY: {show.clock(day.start)} to {show.clock(end)}
    Sailing {sailing} + loading {loading} + waiting {waiting} = {show.minutes(end - day.start)} (min:s)
    Charging {show.kwh(plan.stops.sum(stop => stop.bought()))} kWh for {paid} kr

    """
}

pub fn render(day: Day, limits: Limits, plan: Plan, precision: Precision) -> Text {
  // No card can be made for a plan that breaks a rule.
  proved require is_sound(day, plan), are_limits(day, limits), keeps_margin(day, limits, plan)
  claim never panics

  [
    heading(day, limits),
    crossings_table(day, limits.bands, plan, precision),
    stops_table(day, plan, precision),
    tightest_lines(day, plan, precision),
    totals(day, plan),
  ].join("\n")
}
