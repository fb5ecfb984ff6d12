import ./district { District }
import ./field { lifted_to }
import ./round { Round, round_on, tick }

// The seconds that the autopilot takes to cross, or none if it's still on its way after ten
// minutes.
fn crossing_time(take round: Round) -> Int? {
  var pilot = Autopilot(round.crowd.field)
  for step in 0..600 * 60 {
    decision = pilot.steer(round.crowd.field, tick)
    round.steer(decision.heading)
    round.step(decision.touch, tick)
    if round.crowd.field.has_arrived() { return step / 60 }
  }

  none
}

test "every district can be crossed in four minutes, and none in half a minute" {
  set_time_limit(2m)
  seconds = crossing_time(Round(each(District.all), each(1..=4))) else panic("it never arrived")
  expect 30 < seconds < 240
}

test "it gets out of every corner, and round from behind the hospital" {
  set_time_limit(2m)
  district = each(District.all)
  (x, y) = each((0, 0), (0, 68), (119, 0), (119, 68), (119, 22), (110, 34))
  field = lifted_to(Spot { x, y }, Round(district, 1).crowd.field)
  expect crossing_time(round_on(field, district)) is not none
}

test "it crosses by the roomy bridge if that's nearer, and backs out from between two bridges" {
  set_time_limit(2m)
  (x, y) = each((30, 52), (47, 28), (72, 28), (45, 34))
  field = lifted_to(Spot { x, y }, Round(:bridges, 1).crowd.field)
  expect (crossing_time(round_on(field, district: :bridges)) else 600) < 240
}
