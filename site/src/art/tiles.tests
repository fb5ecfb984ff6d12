import ../district { District }
import ../field { solid_but_for }
import ../round { tick }

// This urge cancels the crowd's own restlessness, so that time passes without a hop.
const hush = Urge { vigor: -100 }

test "each tile is drawn once, in its cell, and with the time since it last moved" {
  var crowd = Crowd(each(District.all).lay_out(1), 1)
  before = copy crowd.field
  crowd.jostle(1, _ => Urge {})
  crowd.jostle(2, _ => hush)

  drawn = of(crowd)
  spots = drawn.map(tile => Spot.under(tile.cell))
  expect spots.all(spot => crowd.field.at(spot) == :tile)
  expect drawn.size == crowd.field.count(:tile) and Set.of(spots).size == drawn.size

  arrivals = drawn.filter(tile => before.at(Spot.under(tile.cell)) == :gap)
  expect arrivals.size > 10 and arrivals.all(tile => tile.age == 2)
  expect drawn.all(tile => tile.age == 2 or heat.of_age(tile.age) == 0)
}

test "tiles still cool in a round that has been left open for a week" {
  var crowd = Crowd(District.market.lay_out(1), 1)
  crowd.jostle(7 * 86_400, _ => hush)
  crowd.jostle(1, _ => Urge {})
  for _ in 0..46 * 60 { crowd.jostle(tick, _ => hush) }
  expect of(crowd).all(tile => heat.of_age(tile.age) == 0)
}

test "a tile's age is right, however long the round has gone on" (minutes: u32) {
  var crowd = Crowd(solid_but_for([Spot { x: 60, y: 10 }, Spot { x: 60, y: 11 }]), 1)
  crowd.jostle(F32(minutes) * 60, _ => hush)
  crowd.jostle(5, _ => Urge {})
  for _ in 0..6 { crowd.jostle(tick, _ => hush) }
  expect of(crowd).any(tile => (tile.age - 0.1).abs() < 0.001)
}
