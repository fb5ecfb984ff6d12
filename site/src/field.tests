const corner = Spot { x: 60, y: 10 }

// A solid field, but for a picture whose top left cell is at `at`. A dot is a gap, and # is a wall.
fn pictured(limit: Limit, rows: [Str], at: Spot = corner) -> Field {
  var walls = Set<Spot>(), gaps = Set<Spot>()
  for y, row in rows {
    for x, letter in row.bytes {
      if letter == '#' { walls.add(at.shifted(x, y)) }
      if letter == '.' { gaps.add(at.shifted(x, y)) }
    }
  }

  Field(limit, walls, gaps)
}

test "a lone gap is frozen" (heading: Heading) {
  var field = pictured(6, ["."])
  expect not field.hop(corner.shifted(-heading.dx, -heading.dy), heading)
}

test "a pair of gaps travels under a limit of six, and is frozen under five" {
  var loose = pictured(6, [".o", ".o"]), tight = pictured(5, [".o", ".o"])
  expect loose.hop(corner.shifted(1, 0), :west) and loose.hop(corner.shifted(1, 1), :west)
  expect loose.at(corner) == :tile and loose.at(corner.shifted(1, 1)) == :gap
  expect not tight.hop(corner.shifted(1, 0), :west)
}

test "a tile with room where it stands can't hop into a crowded gap" {
  var field = pictured(6, [".o."])
  expect field.neighbors(corner.shifted(1, 0)) == 6
  expect not field.hop(corner.shifted(1, 0), :east)
}

test "a crowded tile can't hop into a roomy gap" {
  var field = pictured(6, ["oo.", "o..", "oo."])
  expect not field.hop(corner.shifted(0, 1), :east)
}

test "walls never hop, and no tile hops off the edge" {
  var walled = pictured(7, ["...", ".#.", "..."])
  expect not walled.hop(corner.shifted(1, 1), :east)

  var edge = pictured(7, ["o.", ".."], at: Spot { x: 0, y: 0 })
  expect edge.neighbors(Spot { x: 0, y: 0 }) == 5
  expect not edge.hop(Spot { x: 0, y: 0 }, :north) and not edge.hop(Spot { x: 0, y: 0 }, :west)
}

test "one tile ahead stops the ambulance" {
  row = each(0..4)
  rows: List<Str> = List.filled_by(4, y => if y == row { "o" } else { "." })
  var field = pictured(6, rows, at: Spot { x: start, y: lane_top })
  expect field.clear_ahead() == 3
  expect not field.advance()
}

test "the ambulance leaves behind it the gaps that it drove into" {
  var field = pictured(6, [".", ".", ".", "."], at: Spot { x: start, y: lane_top })
  expect field.advance() and field.nose == 14
  expect field.at(Spot { x: 13, y: 37 }) == :ambulance and field.at(Spot { x: 4, y: 37 }) == :gap
  expect field.count(:gap) == 4 and not field.advance()
}

test "the ambulance stops at the finish, though the road is open" {
  road = ".".repeat(110)
  var field = pictured(6, [road, road, road, road], at: Spot { x: start, y: lane_top })
  var moves = 0
  while field.advance() { moves += 1 }
  expect moves == 101 and field.has_arrived()
}
