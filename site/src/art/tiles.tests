import ../district { District }

test "each tile is drawn once, in its cell, and with the time since it last moved" {
  var crowd = Crowd(each(District.all).lay_out(1), 1)
  before = copy crowd.field
  crowd.jostle(1, _ => Urge {})

  // This urge cancels the crowd's own restlessness, so that two seconds pass without a hop.
  crowd.jostle(2, _ => Urge { vigor: -100 })

  drawn = of(crowd)
  spots = drawn.map(tile => Spot.under(tile.cell))
  expect spots.all(spot => crowd.field.at(spot) == :tile)
  expect drawn.size == crowd.field.count(:tile) and Set.of(spots).size == drawn.size

  arrivals = drawn.filter(tile => before.at(Spot.under(tile.cell)) == :gap)
  expect arrivals.size > 10 and arrivals.all(tile => tile.age == 2)
  expect drawn.all(tile => tile.age == 2 or heat.of_age(tile.age) == 0)
}
