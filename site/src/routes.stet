// The fewest moves that take a block to its goal, going round walls and ignoring tiles. A block's
// place is its top left cell, and a move takes it one cell in any of the four headings.
import ./grid { Heading, Spot, cell_count, height, width }

// A route turns aside this many cells short of a wall if that costs nothing, since the tiles in
// between need room to get out of the way.
const braking_distance = 4

// Where there's a choice, sidesteps come last, since they're the slowest work.
const preferred: List<Heading> = [:east, :west, :south, :north]

// The walls, and the size of the block that has to get round them.
pub data Course { walls: List<Bool>, length: Int, breadth: Int }
  where walls.size == cell_count and length > 0 and breadth > 0

// Whether the block can stand here, with all of its cells on the grid and none in a wall.
pub spec fn Course.has_room(self, x: Int, y: Int) -> Bool {
  opaque

  0 <= x <= width - @length and 0 <= y <= height - @breadth and every row in y..y + @breadth {
    every column in x..x + @length { not @walls[row * width + column] }
  }
}

// Whether the block has room at each of these places, and each is one move from the last.
pub spec fn Course.allows(self, way: [Spot]) -> Bool {
  every place in way { @has_room(place.x, place.y) }
    and every k in 1..way.size { are_adjacent(way[k - 1], way[k]) }
}

spec fn are_adjacent(a: Spot, b: Spot) -> Bool { (a.x - b.x).abs() + (a.y - b.y).abs() == 1 }

pub fn Course.fits(self, place: Spot) -> Bool {
  claim result == @has_room(place.x, place.y)

  if not (0 <= place.x <= width - @length and 0 <= place.y <= height - @breadth) { return false }
  for y in place.y..place.y + @breadth {
    for x in place.x..place.x + @length {
      if @walls[Spot { x, y }.index()] { return false }
    }
  }

  true
}

// `moves` has an entry for each place, which is none if no way leads from there to the goal.
pub type Routes { pub readonly course: Course, pub readonly goal: Spot, moves: List<Int?> }
  where moves.size == cell_count
  // An entry is never too small, since a way that long leads from there to the goal.
  claim every place: Spot { is_earned(@course, @goal, @moves, place) }
  // It's never too large, since no move could beat it.
  claim if @course.has_room(@goal.x, @goal.y) { entry(@moves, @goal.x, @goal.y) == 0 }
  claim every place: Spot {
    every next: Spot { is_within_one(@course, @moves, place, next) }
  }

spec fn entry(moves: [Int?], x: Int, y: Int) -> Int? {
  if moves.size == cell_count and 0 <= x < width and 0 <= y < height {
    moves[y * width + x]
  } else {
    none
  }
}

spec fn is_beside(moves: [Int?], place: Spot, count: Int) -> Bool {
  entry(moves, place.x + 1, place.y) == count
    or entry(moves, place.x - 1, place.y) == count
    or entry(moves, place.x, place.y + 1) == count
    or entry(moves, place.x, place.y - 1) == count
}

spec fn is_earned(course: Course, goal: Spot, moves: [Int?], place: Spot) -> Bool {
  count = entry(moves, place.x, place.y) else return true
  course.has_room(place.x, place.y)
    and if place == goal { count == 0 } else { count > 0 and is_beside(moves, place, count - 1) }
}

spec fn is_within_one(course: Course, moves: [Int?], place: Spot, next: Spot) -> Bool {
  count = entry(moves, place.x, place.y) else return true
  if are_adjacent(place, next) and course.has_room(next.x, next.y) {
    entry(moves, next.x, next.y) is some(onward) and onward <= count + 1
  } else {
    true
  }
}

// Spreads out from the goal, by one move at a time.
pub fn Routes.new(take course: Course, goal: Spot) -> Routes {
  claim result.course == course and result.goal == goal

  var moves: List<Int?> = List.filled(cell_count, none)
  var frontier: List<Spot> = [goal], distance = 0
  while not frontier.is_empty() {
    invariant is_spreading(course, goal, moves, distance, frontier, [])

    var beyond = List<Spot>()
    for at, place in frontier {
      invariant is_spreading(course, goal, moves, distance, frontier[at..], beyond)

      if not place.is_on_grid() or moves[place.index()] is not none { continue }
      if not course.fits(place) { continue }
      moves[place.index()] = distance
      for heading in Heading.all { beyond.push(place.toward(heading)) }
    }

    frontier = beyond
    distance += 1
  }

  Routes { course, goal, moves }
}

// The state of the search, which has still to try the `near` places at this distance, and the `far`
// ones at the next.
spec fn is_spreading(
  course: Course,
  goal: Spot,
  moves: [Int?],
  distance: Int,
  near: [Spot],
  far: [Spot],
) -> Bool {
  moves.size == cell_count
    and distance >= 0
    and every place: Spot { is_earned(course, goal, moves, place) }
    and every count in moves { (count else 0) <= distance }
    and every place in near {
      if distance == 0 { place == goal } else { is_beside(moves, place, distance - 1) }
    }
    and every place in far { is_beside(moves, place, distance) }
    and (entry(moves, goal.x, goal.y) == 0
      or not course.has_room(goal.x, goal.y)
      or (distance == 0 and near.has(goal)))
    and every place: Spot {
      every next: Spot {
        is_within_one(course, moves, place, next)
          or (entry(moves, place.x, place.y) == distance - 1 and near.has(next))
          or (entry(moves, place.x, place.y) == distance and far.has(next))
      }
    }
}

pub fn Routes.moves_from(self, place: Spot) -> Int? {
  if place.is_on_grid() { @moves[place.index()] } else { none }
}

// The first move of a shortest way. There's none at the goal, or if no way leads there.
pub fn Routes.heading_from(self, place: Spot) -> Heading? {
  claim match result {
    some(heading) =>
      @moves_from(place) is some(count) and @moves_from(place.toward(heading)) == count - 1
    none => (@moves_from(place) else 0) == 0
  }

  moves = try @moves_from(place)
  nearer = preferred.filter(heading => @moves_from(place.toward(heading)) == moves - 1)
  roomy = nearer.first_where(heading => {
    @course.fits(place.shifted(heading.dx * braking_distance, heading.dy * braking_distance))
  })

  if roomy is none { nearer.first() } else { roomy }
}

// Each place on one shortest way, from this one to the goal.
pub fn Routes.way_from(self, place: Spot) -> List<Spot> {
  claim result.first() == place
  claim if @moves_from(place) is some(count) {
    result.size == count + 1 and result.last() == @goal and @course.allows(result)
  }

  var way: List<Spot> = [place], at = place
  while @heading_from(at) is some(heading) {
    invariant way.first() == place and way.last() == at
    invariant if @moves_from(place) is some(count) {
      @moves_from(at) == count + 1 - way.size and @course.allows(way)
    }

    at = at.toward(heading)
    way.push(at)
  }

  way
}

// No way to the goal has fewer moves than `moves_from` gives.
pub proof fn no_way_is_shorter(routes: Routes, way: [Spot]) {
  require way.size > 0 and way.last() == routes.goal and routes.course.allows(way)

  claim routes.moves_from(way[0]) is some(count) and count <= way.size - 1

  if way.size > 1 { no_way_is_shorter(routes, way[1..]) }
}
