// The wording that a card and a refusal share.
import printf
import unicode
import ./day { Day }
import ./show

pub fn leg_name(day: Day, leg: Size) -> Text {
  (from, to) = (day.calls[leg], day.calls[leg + 1])
  printf.replace_control_chars(
    "leg {day.leg_number(leg)}, {from.quay} {show.clock(from.ends)} to {to.quay}"
  )
}

// Names each quay that has no charger, so that the crew can spot a misspelled one. Returns none if
// they all have one.
pub fn no_charger_line(day: Day) -> Text? {
  var seen = Set<Text>(), quays = List<Text>()
  for call in day.calls {
    if call.charger is none and seen.add(unicode.name_key(call.quay)) { quays.push(call.quay) }
  }

  if quays.is_empty() { return none }
  "No charger at {printf.replace_control_chars(quays.join(", "))}."
}
