import ./field { Field, deserted, drive }
import ./game { game_on }
import ./grid { Spot }
import ./round { round_on }

fn status_on(take field: Field, district: District = :market) -> Status {
  Status.of(game_on(round_on(field, district)))
}

test "at the edge, or at a wall that blocks a single lamp, the advice is to steer" {
  var driven = deserted(walls: [Spot { x: 60, y: 35 }])
  (heading, to_go) = each((grid.Heading.west, 109), (grid.Heading.east, 58))
  _ = drive(edit driven, heading)
  status = status_on(driven)
  expect status.cells_to_go == to_go and status.advice == :blocked

  driven.steer(:north)
  expect status_on(driven).advice != :blocked
}

test "the advice is to steer if the limit leaves a tile no way out from beside a wall" {
  wall = Set.of(List.filled_by(10, k => Spot { x: 14, y: 30 + k }))
  expect status_on(Field(5, wall, Set()), district: :park).advice == :wedged
  expect status_on(Field(6, wall, Set())).advice == :begin

  // The tiles at the two ends have one side open.
  middle = Set.of([Spot { x: 13, y: 35 }, Spot { x: 13, y: 36 }])
  expect status_on(Field(5, wall, middle), district: :park).advice == :begin
}
