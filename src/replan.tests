import random
import ./samples { at, round_trip_file }

// The round trip's ferry, with these times from its start to its end.
fn day_with(times: [Seconds]) -> Day {
  clocks = times.map(time => show.clock(time))
  day_file.parse(
    round_trip_file.cut_text("start").0 + """
      start {clocks[0]} 24%
      leg Vik {clocks[1]} Øy {clocks[2]} 3 nm loading 5 min
      leg Øy {clocks[3]} Vik {clocks[4]} 3 nm loading 5 min
      end {clocks[5]}
      """
  )
}

test "any one time after midnight that's written as on the clock is a mistake" (seed: u64) {
  midnight = at(24, 0)
  var rng = random.new(seed), times: List<Seconds> = [rng.between(at(23, 0), at(25, 0))]
  for i in 0..5 {
    is_stop = i % 2 == 0
    times.push(times[i] + if is_stop and rng.chance(0.3) { 0 } else { rng.between(1, 3600) })
  }

  day = day_with(times)
  for i, time in times {
    if time < midnight { continue }
    var slipped = copy times
    slipped[i] -= midnight
    expect day_with(slipped) fails Mistake { .. }
  }

  for leg in 1..=2 {
    position = Position { leg, time: times[2 * leg - 2], level: 500 }
    expect rest_of(day, position).start == position.time
    if position.time < midnight { continue }
    slipped = Position { ..position, time: position.time - midnight }
    expect rest_of(day, slipped) fails Mistake { .. }
  }
}
