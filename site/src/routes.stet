// The fewest moves that take a block to its goal, going round walls and ignoring tiles. A block's
// place is its top left cell, and a move takes it one cell in any of the four headings.
import ./grid { Heading, Spot, cell_count }

// A route turns aside this many cells short of a wall if that costs nothing, since the tiles in
// between need room to get out of the way.
const braking_distance = 4

// The walls, and the size of the block that has to get round them.
pub data Course { walls: List<Bool>, length: Int, breadth: Int }
  where walls.size == cell_count and length > 0 and breadth > 0

// Whether the block can stand here, with all of its cells on the grid and none in a wall.
pub fn Course.fits(self, place: Spot) -> Bool {
  if not place.is_on_grid() { return false }
  for y in place.y..place.y + @breadth {
    for x in place.x..place.x + @length {
      spot = Spot { x, y }
      if not spot.is_on_grid() or @walls[spot.index()] { return false }
    }
  }

  true
}

// `moves` has an entry for each place, which is none if no way leads from there to the goal.
pub type Routes { pub readonly course: Course, pub readonly goal: Spot, moves: List<Int?> }
  where moves.size == cell_count

// Spreads out from the goal, by one move at a time.
pub fn Routes.new(take course: Course, goal: Spot) -> Routes {
  var moves: List<Int?> = List.filled(cell_count, none)
  var frontier: List<Spot> = [goal], distance = 0
  while not frontier.is_empty() {
    var beyond = List<Spot>()
    for place in frontier {
      if not place.is_on_grid() or moves[place.index()] is not none { continue }
      if not course.fits(place) { continue }
      moves[place.index()] = distance
      for heading in Heading.all { beyond.push(place.toward(heading)) }
    }

    frontier = beyond
    distance += 1
  }

  Routes { course, goal, moves }
}

pub fn Routes.moves_from(self, place: Spot) -> Int? {
  if place.is_on_grid() { @moves[place.index()] } else { none }
}

// The first move of a shortest way. There's none at the goal, or if no way leads there.
pub fn Routes.heading_from(self, place: Spot) -> Heading? {
  moves = try @moves_from(place)
  nearer = Heading.all.filter(heading => @moves_from(place.toward(heading)) == moves - 1)
  roomy = nearer.first_where(heading => {
    @course.fits(place.shifted(heading.dx * braking_distance, heading.dy * braking_distance))
  })

  if roomy is none { nearer.first() } else { roomy }
}

// Each place on one shortest way, from this one to the goal.
pub fn Routes.way_from(self, place: Spot) -> List<Spot> {
  var way: List<Spot> = [place], at = place
  while @heading_from(at) is some(heading) {
    at = at.toward(heading)
    way.push(at)
  }

  way
}
