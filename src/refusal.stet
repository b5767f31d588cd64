// Tells the crew why a day has no plan.
import ./day { Day }
import ./feasibility { Obstacle }
import ./gauge { reading_text }
import ./phrases { leg_name, no_charger_line }
import ./show

fn deadline_phrase(day: Day, leg: Size) -> Text {
  due = day.legs[leg].due
  if day.deadline(leg) == due { return "by {show.clock(due)}" }
  next = day.calls[leg + 1]
  "with {show.minutes(next.loading)} left to load for the {show.clock(next.ends)} departure"
}

fn reason_text(day: Day, obstacle: Obstacle) -> Text {
  leg = obstacle.leg
  call = day.calls[leg]
  match obstacle.reason {
    :starts_below_reserve => {
      "The day starts with {reading_text(day, day.start_level)}, "
        + "which is below the reserve of {reading_text(day, day.reserve)}."
    }
    :no_time_to_load => {
      event = if day.is_planned_again { "the ferry arrives" } else { "the day starts" }
      "Loading takes {show.minutes(call.loading)}, "
        + "but {event} only {show.minutes(call.ends - day.start)} before the departure."
    }
    :leaves_below_reserve(fullest) => {
      "The ferry can set out with at most {reading_text(day, fullest)}, "
        + "which is below the reserve of {reading_text(day, day.reserve)}."
    }
    :no_headway => "Even at top speed, the ferry makes no headway against the current."
    :too_slow(shortest) => {
      "It has to arrive {deadline_phrase(day, leg)}.\n"
        + "At top speed it would be {show.minutes(shortest - day.longest_sailing(leg))} late."
    }
    :no_whole_second => "No speed on the power curve sails it in a whole number of seconds."
    :short_of_charge(fullest, least_used) => {
      "It takes at least {show.kwh(least_used, :up)} kWh to arrive {deadline_phrase(day, leg)}.\n"
        + "The ferry can set out with at most {show.kwh(fullest - day.reserve, :down)} kWh "
        + "above the reserve."
    }
    :short_at_end(fullest) => {
      "The day has to end with {reading_text(day, day.end_level)}, "
        + "but after this leg the battery can reach only {reading_text(day, fullest)}."
    }
  }
}

pub fn explain(day: Day, obstacle: Obstacle) -> Text {
  var lines: List<Text> = [
    "No workable plan. The first failing leg is {leg_name(day, obstacle.leg)}.",
    reason_text(day, obstacle),
  ]
  if no_charger_line(day) is some(line) { lines.push(line) }
  lines.join("\n")
}
