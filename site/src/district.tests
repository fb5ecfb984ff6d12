import ./field { lifted_to }
import ./grid { every_spot }

test "in the market and the glass, nothing stands in the lane, or within four cells of it" {
  district = each(District.market, District.glass)
  for x in 0..118 {
    for y in 30..42 {
      expect not district.fixtures().any(it => it.block.has(Spot { x, y }))
    }
  }
}

test "a district's shortest way is 101 moves ahead, and at most 24 sidesteps" {
  (district, sidesteps) = each(
    (District.market, 0),
    (District.park, 12),
    (District.bridges, 22),
    (District.colonnade, 12),
    (District.glass, 0),
  )
  laid = district.lay_out(1)
  way = laid.way_to_bay()
  expect laid.moves_to_go() == 101 + sidesteps
  expect List.filled_by(way.size - 1, k => way[k + 1].y != way[k].y).count(it => it) == sidesteps
}

test "at the park's pond, there are 68 to go, and the shorter way round is to the right" {
  at_pond = lifted_to(Spot { x: 49, y: 34 }, District.park.lay_out(1))
  expect at_pond.leading_side().all(spot => at_pond.at(spot) == :wall)
  expect at_pond.moves_to_go() == 68 and at_pond.routes.heading_from(at_pond.place) == :south
  expect at_pond.routes.moves_from(Spot { x: 49, y: 33 }) == 69
  expect at_pond.routes.moves_from(Spot { x: 49, y: 35 }) == 67
}

test "the middle bridge is shut, the nearer one is narrow, and the farther one is roomy" {
  laid = District.bridges.lay_out(1)

  // The rows from which the ambulance could drive straight over the river.
  lanes = List.filled_by(69, y => y).filter(y => {
    List.filled_by(40, k => Spot { x: 40 + k, y }).all(place => laid.routes.course.fits(place))
  })

  expect lanes == [20, 21, 22, 23, 50, 51, 52, 53, 54, 55, 56, 57, 58, 59, 60]
}

test "no straight lane gets past the columns, even along the edges" {
  columns = District.colonnade.fixtures().filter(it => it.kind == :column)
  for top in 0..=68 {
    expect columns.any(it => it.block.top < top + 4 and top < it.block.bottom)
  }
}

// Tiles can be wedged between the ambulance and a wall, so a way that drove right up to one might
// be of no use to a person or the autopilot.
test "a way leads to the bay from every place, and never drives up against a wall" {
  routes = each(District.all).lay_out(1).routes
  for place in every_spot() {
    if place == bay or not routes.course.fits(place) { continue }
    heading = routes.heading_from(place) else panic("no way leads from {place.x}, {place.y}")
    expect routes.course.fits(place.toward(heading).toward(heading))
  }
}

// A round's first field may be any field at all, as far as the claims about moves go. Of the
// market's walls, the hospital takes 180 cells, and the stalls 192.
test "each district has its own limit and share of gaps, whatever the seed" {
  (district, limit, walls, gaps, tiles) = each(
    (District.market, 6, 372, 334, 8474),
    (District.park, 5, 676, 935, 7569),
    (District.bridges, 6, 1044, 268, 7868),
    (District.colonnade, 5, 596, 841, 7743),
    (District.glass, 6, 180, 207, 8793),
  )
  laid = district.lay_out(each(1..4))
  expect laid.limit == limit and laid.count(:wall) == walls and laid.count(:ambulance) == 36
  expect laid.count(:gap) == gaps and laid.count(:tile) == tiles
}

test "the walls stand just where the scenery is drawn" (district: District) {
  (laid, fixtures) = (district.lay_out(1), district.fixtures())
  for spot in every_spot() {
    expect (laid.at(spot) == :wall) == fixtures.any(it => it.block.has(spot))
  }
}

test "the districts come round again after the last" {
  expect District.market.next() == :park and District.glass.next() == :market
}
