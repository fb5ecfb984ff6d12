import ../field { deserted, drive }
import ../grid { Spot }

test "the line runs unbroken from wherever the ambulance is to the bay, round a wall" {
  var field = deserted(walls: List.filled_by(6, k => Spot { x: 60, y: 33 + k }))
  _ = drive(edit field, :east)
  stretches = line(field)
  expect stretches.size == 64 and field.moves_to_go() == 64
  expect stretches[0].from == vec2(55.5, 36) and stretches[63].to == vec2(109.5, 36)
  for k in 1..64 { expect stretches[k].from == stretches[k - 1].to }
  expect stretches.any(it => it.from == vec2(60.5, 41))
}

test "in the bay, there's no line" {
  var field = deserted()
  _ = drive(edit field, :east)
  expect line(field).is_empty()
}
