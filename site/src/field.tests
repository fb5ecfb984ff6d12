import ./grid { every_spot }

const corner = Spot { x: 60, y: 10 }

// A solid field, but for a picture whose top left cell is at `at`. A dot is a gap, and # is a wall.
fn pictured(limit: Limit, rows: [Str], at: Spot = corner) -> Field {
  var walls = Set<Spot>(), gaps = Set<Spot>()
  for y, row in rows {
    for x, letter in row.bytes {
      if letter == '#' { walls.add(at.shifted(x, y)) }
      if letter == '.' { gaps.add(at.shifted(x, y)) }
    }
  }

  Field(limit, walls, gaps)
}

test "a lone gap is frozen" (heading: Heading) {
  var field = pictured(6, ["."])
  expect not field.hop(corner.shifted(-heading.dx, -heading.dy), heading)
}

test "a pair of gaps travels under a limit of six, and is frozen under five" {
  var loose = pictured(6, [".o", ".o"]), tight = pictured(5, [".o", ".o"])
  expect loose.hop(corner.shifted(1, 0), :west) and loose.hop(corner.shifted(1, 1), :west)
  expect loose.at(corner) == :tile and loose.at(corner.shifted(1, 1)) == :gap
  expect not tight.hop(corner.shifted(1, 0), :west)
}

test "a tile with room where it stands can't hop into a crowded gap" {
  var field = pictured(6, [".o."])
  expect field.neighbors(corner.shifted(1, 0)) == 6
  expect not field.hop(corner.shifted(1, 0), :east)
}

test "a crowded tile can't hop into a roomy gap" {
  var field = pictured(6, ["oo.", "o..", "oo."])
  expect not field.hop(corner.shifted(0, 1), :east)
}

test "walls never hop, and no tile hops off the edge" {
  var walled = pictured(7, ["...", ".#.", "..."])
  expect not walled.hop(corner.shifted(1, 1), :east)

  var edge = pictured(7, ["o.", ".."], at: Spot { x: 0, y: 0 })
  expect edge.neighbors(Spot { x: 0, y: 0 }) == 5
  expect not edge.hop(Spot { x: 0, y: 0 }, :north) and not edge.hop(Spot { x: 0, y: 0 }, :west)
}

const nose = Spot { x: 13, y: 34 }

// The top left cell of each side at the start, and how many columns and rows the side has.
fn side_at_start(heading: Heading) -> (Spot, Int, Int) {
  match heading {
    :east => (nose, 1, 4)
    :south => (Spot { x: 4, y: 38 }, 9, 1)
    :west => (Spot { x: 3, y: 34 }, 1, 4)
    :north => (Spot { x: 4, y: 33 }, 9, 1)
  }
}

fn cells_along(heading: Heading) -> List<Spot> {
  (first, columns, rows) = side_at_start(heading)
  List.filled_by(columns * rows, k => first.shifted(k % columns, k / columns))
}

test "one tile or wall on the leading side stops the ambulance, though the other sides are clear" {
  heading = each(Heading.all)
  obstacle = each(cells_along(heading))
  gaps = Set.of(Heading.all.flat_map(cells_along).filter(spot => spot != obstacle))
  var field = Field(6, if each(true, false) { Set.of([obstacle]) } else { Set() }, gaps)
  field.steer(heading)
  expect not field.advance() and field.place == start
}

test "the gaps that the ambulance drives into come out on the opposite side" (heading: Heading) {
  var field = solid_but_for(cells_along(heading))
  field.steer(heading)
  expect field.advance() and field.place == start.toward(heading) and field.heading == heading
  expect cells_along(heading).all(spot => field.at(spot) == :ambulance)
  expect field.gaps() == cells_along(heading.opposite()).map(spot => spot.toward(heading))
  expect field.count(:ambulance) == 36 and not field.advance()
}

// A field with no tiles at all.
pub fn deserted(walls: [Spot] = []) -> Field { Field(6, Set.of(walls), Set.of(every_spot())) }

// A field that's all tiles, but for the ambulance and these gaps.
pub fn solid_but_for(gaps: [Spot], limit: Limit = 6) -> Field { Field(limit, Set(), Set.of(gaps)) }

// Returns how many moves it made before it had to stop.
pub fn drive(edit field: Field, heading: Heading, most: Int = 200) -> Int {
  field.steer(heading)
  var moves = 0
  while moves < most and field.advance() { moves += 1 }
  moves
}

// The same field, but for the ambulance, which has traded cells with whatever was at this place.
pub fn lifted_to(place: Place, take field: Field) -> Field {
  spots = every_spot()
  (was, now) = (ambulance_at(field.place), ambulance_at(place))
  vacated = spots.filter(it => was.has(it) and not now.has(it))
  var cells = copy field.cells
  for k, spot in spots.filter(it => now.has(it) and not was.has(it)) {
    cells.swap(spot.index(), vacated[k].index())
  }

  Field { ..field, cells, place }
}

test "the ambulance stops in its bay, though the road is open" {
  var field = deserted()
  expect drive(edit field, :east) == 101 and field.has_arrived()
}

test "the ambulance can go to each corner, and waits at the edge" {
  var field = deserted()
  legs = [
    (Heading.west, 4, 105),
    (:north, 34, 139),
    (:east, 119, 48),
    (:south, 68, 48),
    (:west, 119, 139),
  ]
  for (heading, moves, to_go) in legs {
    expect drive(edit field, heading) == moves and field.moves_to_go() == to_go
  }
}

test "the ambulance passes beside its bay, and arrives from any side" (heading: Heading) {
  var field = deserted()
  expect drive(edit field, :north, most: 1) == 1 and drive(edit field, :east, most: 101) == 101
  expect field.moves_to_go() == 1 and not field.has_arrived()
  expect drive(edit field, :east, most: 1) == 1 and field.moves_to_go() == 2

  way_round: List<(Heading, Int)> = match heading {
    :east => [(:west, 2), (:south, 1)]
    :south => [(:west, 1)]
    :west => [(:south, 1)]
    :north => [(:south, 2), (:west, 1)]
  }

  for (leg, most) in way_round { expect drive(edit field, leg, most) == most }
  expect drive(edit field, heading) == 1 and field.has_arrived() and field.moves_to_go() == 0
  expect drive(edit field, heading.opposite()) == 0 and field.heading == heading
}

test "the moves to go lead round walls" {
  var field = deserted(walls: [Spot { x: 60, y: 35 }])
  expect field.moves_to_go() == 105
  expect drive(edit field, :east) == 47 and field.moves_to_go() == 58
}
