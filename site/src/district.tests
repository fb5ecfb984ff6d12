test "nothing stands in the lane, or within four cells of it" (district: District) {
  for x in 0..118 {
    for y in 30..42 {
      expect not district.fixtures().any(it => it.block.has(Spot { x, y }))
    }
  }
}

test "the market has its share of gaps, whatever the seed" {
  laid = District.market.lay_out(each(1..4))

  // The hospital takes 180 cells, the stalls 192, and the ambulance 36.
  expect laid.count(:wall) == 372 and laid.count(:ambulance) == 36
  expect laid.count(:gap) == 334 and laid.count(:tile) == 8474
}

// A round's first field may be any field at all, as far as the claims about moves go.
test "each district has its own limit and share of gaps" {
  (district, limit, walls, gaps) = each(
    (District.market, 6, 372, 334),
    (District.park, 5, 676, 935),
    (District.bridges, 6, 1060, 267),
    (District.colonnade, 5, 404, 860),
    (District.glass, 6, 180, 207),
  )
  laid = district.lay_out(each(1, 2))
  expect laid.limit == limit and laid.count(:wall) == walls and laid.count(:gap) == gaps
}

test "the walls stand just where the scenery is drawn" (district: District) {
  (laid, fixtures) = (district.lay_out(1), district.fixtures())
  for index in 0..cell_count {
    spot = Spot.at_index(index)
    expect (laid.at(spot) == :wall) == fixtures.any(it => it.block.has(spot))
  }
}

test "the districts come round again after the last" {
  expect District.market.next() == :park and District.glass.next() == :market
}
