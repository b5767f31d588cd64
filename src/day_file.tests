import ./samples { kwh, round_trip, round_trip_file }

fn changed(from: Str, to: Str) -> Day { parse(round_trip_file.replace(from, to)) }

fn complaint(from: Str, to: Str) -> Text {
  _ = changed(from, to) catch mistake { return "{mistake.line else 0}: {mistake.message}" }
  "accepted"
}

test "a file is read into a day" {
  expect parse(round_trip_file) == round_trip()
  expect parse("\u{feff}" + round_trip_file.replace("\n", " # note\r\n\r\n")) == round_trip()
  expect changed("charger Øy", "CHARGER øy") == round_trip()
}

test "the optional parts are read" {
  expect changed("battery", "ferry MF Vik 2B # spare\nbattery").ferry == "MF Vik 2B"
  expect changed("end 07:20", "end 07:20 50%").end_level == kwh(250)
  expect changed("3 nm", "3 nm current -0.5 kn").legs[0].passage.current == -500
  expect changed("2 kr/kWh", "2 kr/kWh plugging 1 min").calls[1].charger?.plugging == 60
}

test "a leg's price applies only to the stop before it" {
  day = changed("06:30 3 nm loading 5 min", "06:30 3 nm loading 5 min price 3 kr/kWh")
  expect day.calls.map(call => call.price()) == [3_0000, 2_0000, 1_0000]
}

test "a mistake is reported with its line" {
  expect complaint("reserve", "reserv").starts_with("2: expected ferry, battery, reserve,")
  expect complaint("20%", "20% or so") == `2: expected the end of the line, but found "or"`
  expect complaint("20%", "20%\nreserve 5%") == `3: "reserve" is given twice`
  expect complaint("80%", "100%") == "3: a taper has to begin below 100%"
  expect complaint("120 kW", "120 kW\ntaper above 80% 5 kW") == "4: this level already has a taper"
  expect complaint("12 kn", "6.0 kn") == "5: this speed already has a power"
  expect complaint("charger Øy", "charger VIK") == "8: VIK already has a charger"
  expect complaint("charger Øy", "charger Øya") == "8: no leg calls at Øya"
  expect complaint(" loading 5 min", "") == `10: expected "loading", but the line ends`
}

test "a timetable has to hang together" {
  expect complaint("05:50", "06:01") == "9: the day starts after its first departure, at 06:00:00"
  expect complaint("06:30", "06:00").starts_with("10: the leg has to arrive after it departs")
  expect complaint("leg Øy", "leg Nes") == "11: the leg departs from Nes, but the ferry is at Øy"
  expect complaint("06:40", "06:29").starts_with("11: the leg departs before the one above it")
  expect complaint("07:20", "07:09").starts_with("12: the day ends before its last arrival")
}

test "a price needs a charger" {
  text = round_trip_file.replace("charger Øy", "#").replace("5 min", "5 min price 1 kr/kWh")
  expect parse(text) fails Mistake { line: 11, message: "there's a price, but Øy has no charger" }
}

test "a negative price is refused" {
  expect complaint("2 kr/kWh", "-0.0001 kr/kWh").starts_with("8: expected a price from 0 ")
  expect complaint("5 min", "5 min price -1 kr/kWh").starts_with("10: expected a price from 0 ")
}

test "a quay's name may hold a number, but no word of it may begin with one" {
  expect changed("Øy", "Kai-2").calls[1].quay == "Kai-2"
  expect complaint("Øy", "Kai 2") == `8: expected "kW", but found "600"`
}

test "nothing that matters has a default" {
  keyword = each("battery", "reserve", "taper", "speed", "start", "leg", "end")
  expect complaint(keyword, "#").starts_with("0: the day needs")
  expect complaint(keyword, "#").contains("\"{keyword} ")
}

test "a damaged file is refused, or else its times are in order" {
  for at in 0..round_trip_file.size {
    for byte in "09-+.,:% #\nx".bytes {
      var damaged = copy round_trip_file.bytes
      damaged[at] = byte
      day = parse(damaged.utf8_lossy()) catch _ { continue }
      for i, leg in day.legs {
        expect day.start <= day.calls[i].ends < leg.due <= day.calls[i + 1].ends
      }
    }
  }
}
