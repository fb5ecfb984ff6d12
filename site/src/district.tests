test "nothing stands in the lane, or within four cells of it" (district: District) {
  for x in 0..finish + 4 {
    for y in lane_top - 4..field.lane_bottom + 4 {
      expect not district.fixtures().any(it => it.block.has(Spot { x, y }))
    }
  }
}

test "the market has its share of gaps, whatever the seed" {
  laid = District.market.lay_out(each(1..4))

  // The hospital takes 180 cells, the stalls 192, and the ambulance 36.
  expect laid.count(:wall) == 372 and laid.count(:ambulance) == 36
  expect laid.count(:gap) == 334 and laid.count(:tile) == 8474
}

test "the districts come round again after the last" {
  expect District.market.next() == :park and District.glass.next() == :market
}
