import random
import ./grid { Block, every_spot }

fn course_with(blocks: [Block], length: Int = 3, breadth: Int = 2) -> Course {
  walls = every_spot().map(spot => blocks.any(it => it.has(spot)))
  Course { walls, length, breadth }
}

// A wall down the whole of column 20, but for a door that begins at row 30.
fn wall_with_door(rows: Int) -> List<Block> {
  [
    Block { left: 20, top: 0, right: 21, bottom: 30 },
    Block { left: 20, top: 30 + rows, right: 21, bottom: grid.height },
  ]
}

const goal = Spot { x: 40, y: 10 }

test "in the open, the moves are the columns and rows between, and the edge stops the block" {
  routes = Routes(course_with([]), goal)
  expect routes.moves_from(goal) == 0 and routes.way_from(goal) == [goal]
  expect routes.moves_from(Spot { x: 0, y: 0 }) == 50
  expect routes.moves_from(Spot { x: 125, y: 70 }) == 145
  expect routes.moves_from(each(Spot { x: 126, y: 70 }, Spot { x: 125, y: 71 })) is none
  expect routes.moves_from(Spot { x: -1, y: 5 }) is none
}

test "a block goes round by a door that it just fits, and not by a narrower one" {
  from = Spot { x: 10, y: 10 }
  expect Routes(course_with(wall_with_door(2)), goal).moves_from(from) == 70
  expect Routes(course_with(wall_with_door(1)), goal).moves_from(from) is none
}

test "a way turns aside before it reaches a wall" {
  way = Routes(course_with(wall_with_door(2)), goal).way_from(Spot { x: 10, y: 10 })
  expect way[4] == Spot { x: 14, y: 10 } and way[5] == Spot { x: 14, y: 11 }
}

test "no way leads to a goal that's in a wall" {
  routes = Routes(course_with(wall_with_door(2)), Spot { x: 19, y: 10 })
  expect routes.moves.all(moves => moves is none)
}

// Shortens each place's way by way of its neighbors, until none can be.
fn plain_moves(blocks: [Block]) -> Map<Spot, Int> {
  places = every_spot().filter(it => {
    it.x + 3 <= grid.width and it.y + 2 <= grid.height and blocks.all(wall => {
      it.x + 3 <= wall.left or wall.right <= it.x or it.y + 2 <= wall.top or wall.bottom <= it.y
    })
  })

  var moves = Map.of(places.filter(it => it == goal), it => (it, 0)), has_changed = true
  while has_changed {
    has_changed = false
    for place in places + places.reversed() {
      for (dx, dy) in [(1, 0), (-1, 0), (0, 1), (0, -1)] {
        onward = moves.get(place.shifted(dx, dy)) else continue
        if onward + 1 < (moves.get(place) else cell_count) {
          (moves[place], has_changed) = (onward + 1, true)
        }
      }
    }
  }

  moves
}

test "among random walls, the moves agree with a plain search, and a way takes that many" {
  var rng = random.new(each(1..9))
  blocks = List.filled_by(40, _ => {
    (left, top) = (rng.below(grid.width), rng.below(grid.height))
    Block { left, top, right: left + 1 + rng.below(12), bottom: top + 1 + rng.below(12) }
  })

  (routes, expected) = (Routes(course_with(blocks), goal), plain_moves(blocks))
  for index, place in every_spot() {
    expect routes.moves_from(place) == expected.get(place)
    if index % 50 == 0 and expected.get(place) is some(moves) {
      way = routes.way_from(place)
      expect way.size == moves + 1 and way.last() == goal and way.all(it => expected.has(it))
    }
  }
}
