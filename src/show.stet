// How times and amounts are written for the crew.
import ./units { seconds_per_hour }

// A time of day, such as 06:05:00. Past midnight it goes on from 24:00:00, as in a day file.
pub fn clock(time: Int) -> Text {
  require time >= 0

  "{(time / seconds_per_hour).zero_pad(2)}:{(time / 60 % 60).zero_pad(2)}:{(time % 60).zero_pad(2)}"
}

expect clock(21_907) == "06:05:07" and clock(90_000) == "25:00:00"
