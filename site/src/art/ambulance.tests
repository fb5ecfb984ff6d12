import ../field { ambulance_at, deserted, drive, solid_but_for, start }
import ../grid { Spot }

test "heading left, there's a lamp in each of nine cells, whatever is at the nose" {
  left = List.filled_by(9, k => Spot { x: 4 + k, y: 33 })
  var field = solid_but_for(left[..8] + ambulance_at(start).side(:east))
  field.steer(:north)
  expect not field.advance()
  expect lamps(field).map(lamp => Spot.under(lamp.center)) == left
  expect lamps(field).map(lamp => lamp.cell) == List.filled(8, Cell.gap) + [Cell.tile][..]
}

test "a lamp shows a wall just where there's one, or the edge" {
  var walled = deserted(walls: [Spot { x: 60, y: 35 }])
  _ = drive(edit walled, :east)
  expect lamps(walled).map(lamp => lamp.cell) == [:gap, :wall, :gap, :gap]
  _ = drive(edit walled, :south)
  expect lamps(walled).map(lamp => lamp.cell) == List.filled(9, Cell.wall)
}
