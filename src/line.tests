fn quantity(text: Str, kind: Quantity) -> Int {
  var line = Line(1, text)
  line.quantity(kind)
}

fn duration(text: Str) -> Int {
  var line = Line(1, text)
  line.duration()
}

test "a quantity may be written in the usual ways" {
  expect quantity(each("3.1 nm", "3,1 nm", "3.100NM", "+3.1 nm # outer route"), :distance) == 3100
  expect quantity("-0.5 kn", :current) == -500
  expect quantity(each("20%", "20 %"), :level) == 200
}

test "a doubtful number is refused" {
  text =
    each("1,200 kW", "1 200 kW", "0 kW", "100000.1 kW", "1.-1 kW", "1e3 kW", ". kW", "5 kWh", "")
  expect quantity(text, :power) fails Mistake { line: 1, .. }
}

test "a time may have seconds, and may be past midnight" {
  expect parse_time("6:05") == 21_900
  expect parse_time("47:59:59") == 172_799
  expect parse_time(each("48:00", "06:60", "06:5", "0600", "-1:00", "06:00:", "1:00:00:00")) is none
}

test "a length of time is in minutes or seconds" {
  expect duration(each("4 min", "240s")) == 240
  expect duration(
    each("4", "-4 min", "4.5 min", "2880 min", "9223372036854775807 min")
  ) fails Mistake { .. }
}

test "a quay's name may have several words" {
  var line = Line(1, "Ytre  Oppedal 06:00")
  expect line.quay() == "Ytre Oppedal"
  expect line.time() == 21_600
  expect line.is_finished()
}
