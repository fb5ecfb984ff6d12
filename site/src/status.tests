import shading { vec2 }
import ./field { Field, deserted, drive }
import ./game { game_on }
import ./grid { Spot }
import ./hand { Touch }
import ./round { Round, round_on, tick }

fn status_on(take field: Field, district: District = :market) -> Status {
  Status.of(game_on(round_on(field, district)))
}

test "at the edge, or at a wall that blocks a single lamp, the advice is to steer" {
  var driven = deserted(walls: [Spot { x: 60, y: 35 }])
  (heading, to_go) = each((grid.Heading.west, 109), (grid.Heading.east, 58))
  _ = drive(edit driven, heading)
  status = status_on(driven)
  expect status.moves_to_go == to_go and status.advice == :blocked

  driven.steer(:north)
  expect status_on(driven).advice != :blocked
}

test "the advice is to steer if the limit leaves a tile no way out from beside a wall" {
  wall = Set.of(List.filled_by(10, k => Spot { x: 14, y: 30 + k }))
  expect status_on(Field(5, wall, Set()), district: :park).advice == :wedged
  expect status_on(Field(6, wall, Set())).advice == :begin

  // The tiles at the two ends have one side open.
  middle = Set.of([Spot { x: 13, y: 35 }, Spot { x: 13, y: 36 }])
  expect status_on(Field(5, wall, middle), district: :park).advice == :begin
}

// Sounds the siren, and hauls the gaps from behind the ambulance round to its nose.
fn haul_round(edit round: Round) {
  nose = F32(round.crowd.field.place.x + 9)
  round.sound_siren()
  for (ahead, y) in [(-11, 36), (-9, 40), (0, 40), (2, 36), (5, 36)] {
    touch = Touch { at: vec2(nose + F32(ahead), F32(y)), is_pressed: true }
    for _ in 0..42 { round.step(touch, tick) }
  }

  round.step(none, tick)
}

// In the fifth layout, a tile is still in the last column when the ambulance comes up to it.
test "driven straight through the park, the ambulance stops at the pond, and is told to steer" {
  (seed, x, to_go, advice) = each((1, 49, 68, Advice.blocked), (5, 48, 69, Advice.wedged))
  var round = Round(:park, seed)
  expect Status.of(game_on(round)).moves_to_go == 113
  for _ in 0..30 { haul_round(edit round) }

  status = Status.of(game_on(round))
  expect round.crowd.field.place == Spot { x, y: 34 }
  expect status.moves_to_go == to_go and status.advice == advice
}
