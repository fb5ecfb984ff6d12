import ./district { District }
import ./round { Round }

const tick: F32 = 1.0 / 60

// The seconds that the autopilot takes to cross, or none if it's still on its way after ten
// minutes.
fn crossing_time(district: District, seed: Int) -> Int? {
  var round = Round(district, seed)
  var pilot = Autopilot(round.crowd.field)
  for step in 0..600 * 60 {
    round.step(pilot.steer(round.crowd.field, tick), tick)
    if round.crowd.field.has_arrived() { return step / 60 }
  }

  none
}

test "every district can be crossed in four minutes, and none in half a minute" {
  set_time_limit(2m)
  seconds = crossing_time(each(District.all), each(1, 2)) else panic("it never arrived")
  expect 30 < seconds < 240
}
