// The rules of the crowd. Any code that changes a Field has to prove that it made one of the moves
// in moves.stet, so these rules hold whatever the pointer or anything else asks for.
import ./grid { Block, Heading, Spot, cell_count, height, width }
import ./moves { Snapshot }
import ./routes { Course, Routes }

pub type Cell = gap | tile | wall | ambulance

// The most neighbors, of the eight around it, that a tile may have before a hop and after it.
pub type Limit = Int where 0 <= it <= 7

pub const ambulance_length = 9
pub const ambulance_breadth = 4

// Where the ambulance stands, which is given by its top left cell.
pub type Place = Spot
  where 0 <= it.x <= width - ambulance_length and 0 <= it.y <= height - ambulance_breadth

pub const start: Place = Spot { x: 4, y: 34 }
pub const bay: Place = Spot { x: 105, y: 34 }

// `history` is every arrangement that the cells have had. It's only for proofs, and is never
// stored.
pub type Field {
  cells: List<Cell>,
  pub readonly limit: Limit,
  pub readonly place: Place,
  pub readonly heading: Heading,
  pub readonly routes: Routes,
  history: ProofOnly<List<Snapshot>>,
} where cells.size == cell_count
  // The cells came to be as they are by lawful hops and advances, and in no other way.
  claim @history.last() == Snapshot { cells: @cells, heading: @heading }
  claim moves.is_lawful(@history, @limit)
  // The ambulance is one whole block, and nothing else shares its cells.
  claim every index in 0..cell_count {
    (@cells[index] == :ambulance) == ambulance_at(@place).has(Spot.at_index(index))
  }
  // The routes are this ambulance's, round these walls, to the bay.
  claim @routes.course.length == ambulance_length and @routes.course.breadth == ambulance_breadth
  claim @routes.goal == bay
  claim every index in 0..cell_count { @routes.course.walls[index] == (@cells[index] == :wall) }
  // The numbers of tiles and gaps never change, and nor does the limit.
  claim every method { same_census(self, old self) and @limit == old @limit }

pub fn ambulance_at(place: Spot) -> Block {
  (right, bottom) = (place.x + ambulance_length, place.y + ambulance_breadth)
  Block { left: place.x, top: place.y, right, bottom }
}

// The ambulance stands at the start, heading ahead, and tiles fill every cell that's left.
pub fn Field.new(limit: Limit, walls: Set<Spot>, gaps: Set<Spot>) -> Field {
  claim result.limit == limit and result.place == start and result.heading == :east

  cells = List.filled_by(cell_count, index => first_cell(Spot.at_index(index), walls, gaps))
  course = Course {
    walls: cells.map(cell => cell == :wall),
    length: ambulance_length,
    breadth: ambulance_breadth,
  }

  routes = Routes(course, bay)
  spec first = Snapshot { cells, heading: :east }
  Field { cells, limit, place: start, heading: :east, routes, history: proof_only([first]) }
}

fn first_cell(spot: Spot, walls: Set<Spot>, gaps: Set<Spot>) -> Cell {
  if ambulance_at(start).has(spot) { return :ambulance }
  if walls.has(spot) { return :wall }
  if gaps.has(spot) { :gap } else { :tile }
}

// Everything beyond the edge is wall.
pub fn Field.at(self, spot: Spot) -> Cell {
  if spot.is_on_grid() { @cells[spot.index()] } else { :wall }
}

pub fn Field.count(self, kind: Cell) -> Int { @cells.count(cell => cell == kind) }

// Whether two fields have the same numbers of tiles and gaps.
pub spec fn same_census(a: Field, b: Field) -> Bool {
  a.count(:tile) == b.count(:tile) and a.count(:gap) == b.count(:gap)
}

// Whether nothing but lawful moves, under the same limit, led from an earlier field to this one.
pub spec fn Field.follows(self, earlier: Field) -> Bool {
  @limit == earlier.limit
    and @history.size >= earlier.history.size
    and every k, snapshot in earlier.history { @history[k] == snapshot }
}

// Whether a tile has stood on this spot at every moment since an earlier field.
pub spec fn Field.has_kept_tile(self, spot: Spot, earlier: Field) -> Bool {
  earlier.at(spot) == :tile
    and every k in earlier.history.size..@history.size { @history[k].at(spot.x, spot.y) == :tile }
}

pub fn Field.gaps(self) -> List<Spot> {
  var gaps = List<Spot>()
  for index, cell in @cells {
    if cell == :gap { gaps.push(Spot.at_index(index)) }
  }

  gaps
}

// ## Hopping

// Walls and the ambulance crowd a tile just as other tiles do.
pub fn Field.neighbors(self, spot: Spot) -> Int {
  @filled(spot, -1, -1)
    + @filled(spot, 0, -1)
    + @filled(spot, 1, -1)
    + @filled(spot, -1, 0)
    + @filled(spot, 1, 0)
    + @filled(spot, -1, 1)
    + @filled(spot, 0, 1)
    + @filled(spot, 1, 1)
}

fn Field.filled(self, spot: Spot, dx: Int, dy: Int) -> Int {
  if @at(spot.shifted(dx, dy)) == :gap { 0 } else { 1 }
}

pub fn Field.can_hop(self, from: Spot, heading: Heading) -> Bool {
  to = from.toward(heading)
  if @at(from) != :tile or @at(to) != :gap { return false }

  // The tile is one of the gap's neighbors now, but it won't be its own once it has hopped.
  @neighbors(from) <= @limit and @neighbors(to) - 1 <= @limit
}

// How many of the eight cells around a spot aren't gaps. The claims count them by this, so that
// they don't depend on `neighbors` being right.
spec fn crowding(field: Field, spot: Spot) -> Int {
  around = [(-1, -1), (0, -1), (1, -1), (-1, 0), (1, 0), (-1, 1), (0, 1), (1, 1)]
  around.count(((dx, dy)) => field.at(Spot { x: spot.x + dx, y: spot.y + dy }) != :gap)
}

// Moves a tile one cell, and returns false if the rules don't let it.
pub fn Field.hop(edit self, from: Spot, heading: Heading) -> Bool {
  spec target = from.toward(heading)

  // The tile has few enough neighbors where it was, and again where it lands.
  claim if result {
    crowding(old self, from) <= @limit and crowding(self, target) <= @limit
  }

  // It trades places with the gap next to it, and nothing else moves.
  claim if result { old @at(from) == :tile and old @at(target) == :gap }
  claim if result { @at(from) == :gap and @at(target) == :tile }
  claim every spot: Spot {
    spot == from or spot == target or @at(spot) == (old self).at(spot)
  }

  claim @place == old @place and @heading == old @heading

  // A hop never traps the tile that makes it, which is free to hop straight back.
  claim every back: Heading {
    if result and target.toward(back) == from { @can_hop(target, back) }
  }

  // It's refused only if the rules say so, and then nothing changes.
  claim result or identical(self, old self)
  claim result
    or old @at(from) != :tile
    or old @at(target) != :gap
    or crowding(old self, from) > @limit
    or crowding(old self, target) - 1 > @limit

  if not @can_hop(from, heading) { return false }
  @cells.swap(from.index(), from.toward(heading).index())
  spec was = Snapshot { cells: old @cells, heading: @heading }
  spec now = Snapshot { cells: @cells, heading: @heading }
  proof moves.hop_is_move(was, now, @limit, from, target)
  @history = proof_only(@history + [now])
  true
}

// ## The ambulance

pub fn Field.has_arrived(self) -> Bool { @place == bay }

// The fewest moves to the bay, going round walls and ignoring tiles. It's none if they shut it off.
pub fn Field.moves_to_go(self) -> Int? {
  claim (result == 0) == (@place == bay)

  @routes.moves_from(@place)
}

// Whether the ambulance would be clear of every wall and edge at this place.
spec fn Field.has_room(self, place: Spot) -> Bool {
  every y in place.y..place.y + ambulance_breadth {
    every x in place.x..place.x + ambulance_length {
      Snapshot { cells: @cells, heading: @heading }.at(x, y) != :wall
    }
  }
}

// Whether the ambulance could go through these places to the bay, if no tile were in its way.
pub spec fn Field.is_way_to_bay(self, way: [Spot]) -> Bool {
  way.first() == @place
    and way.last() == bay
    and every place in way { @has_room(place) }
    and every k in 1..way.size {
      (way[k].x - way[k - 1].x).abs() + (way[k].y - way[k - 1].y).abs() == 1
    }
}

// There's a way that takes just the moves to go, and this is one.
pub fn Field.way_to_bay(self) -> List<Spot> {
  claim if @moves_to_go() is some(count) { @is_way_to_bay(result) and result.size == count + 1 }

  @routes.way_from(@place)
}

// No way takes fewer.
pub proof fn to_go_is_fewest(field: Field, way: [Spot]) {
  require field.is_way_to_bay(way)

  claim field.moves_to_go() is some(count) and count <= way.size - 1

  prove every place in way { field.routes.course.has_room(place.x, place.y) } by {
    routes_see_walls(field, place)
  }

  routes.no_way_is_shorter(field.routes, way)
}

proof fn routes_see_walls(field: Field, place: Spot) {
  claim field.routes.course.has_room(place.x, place.y) == field.has_room(place)
}

// Whether the ambulance would cover this spot after its next move, and doesn't now.
pub spec fn Field.is_lamp(self, spot: Spot) -> Bool {
  ambulance_at(@place.toward(@heading)).has(spot) and not ambulance_at(@place).has(spot)
}

// The cells that have to be empty for the ambulance to move.
pub fn Field.leading_side(self) -> List<Spot> {
  claim every spot: Spot { result.has(spot) == @is_lamp(spot) }

  ambulance_at(@place).side(@heading)
}

// Whether a wall or the edge is in the way, which no gap can change.
pub fn Field.is_at_wall(self) -> Bool { @leading_side().any(spot => @at(spot) == :wall) }

// Whether a tile on the leading side can't hop until the ambulance moves off, since that and the
// walls alone put it over the limit. Under a limit of 5, a wall just behind the tile does so.
pub fn Field.is_wedged(self) -> Bool {
  @leading_side().any(spot => @at(spot) == :tile and @fixed_around(spot) > @limit)
}

fn Field.fixed_around(self, spot: Spot) -> Int {
  spot.surroundings(1).count(it => @at(it) is :wall | :ambulance)
}

pub fn Field.steer(edit self, heading: Heading) {
  claim @place == old @place and @cells == old @cells
  claim @heading == if @has_arrived() { old @heading } else { heading }

  if @has_arrived() or heading == @heading { return }
  @heading = heading
  @history = proof_only(@history + [Snapshot { cells: @cells, heading }])
}

// Moves the ambulance one cell by its heading if the way is clear, and those gaps come out on the
// opposite side.
pub fn Field.advance(edit self) -> Bool {
  spec target = (old @place).toward(old @heading)
  spec is_clear = every spot: Spot {
    if ambulance_at(target).has(spot) { (old self).at(spot) is :gap | :ambulance }
  }

  claim result == (is_clear and old @place != bay)
  claim if result {
    @place == target and @heading == old @heading
  } else {
    identical(self, old self)
  }

  // Nobody is run over or pushed aside, and no wall is knocked down.
  claim every spot: Spot { (@at(spot) == :tile) == ((old self).at(spot) == :tile) }
  claim every spot: Spot { (@at(spot) == :wall) == ((old self).at(spot) == :wall) }

  side = @leading_side()
  if @has_arrived() or side.any(spot => @at(spot) != :gap) { return false }
  prove is_clear
  prove 0 <= target.x <= width - ambulance_length and 0 <= target.y <= height - ambulance_breadth
  for done, spot in side {
    invariant @cells.size == cell_count
    invariant every index in 0..cell_count {
      @cells[index] == part_way(old self, Spot.at_index(index), (old @cells)[index], done)
    }

    opposite = spot.shifted(-@heading.dx * ambulance_length, -@heading.dy * ambulance_breadth)
    @cells.swap(spot.index(), opposite.index())
  }

  @place = @place.toward(@heading)
  spec was = Snapshot { cells: old @cells, heading: @heading }
  spec now = Snapshot { cells: @cells, heading: @heading }
  prove moves.is_advance(was, now)
  @history = proof_only(@history + [now])
  true
}

// What a cell holds once this many of the ambulance's rows, or columns for a sidestep, have moved.
spec fn part_way(field: Field, spot: Spot, held: Cell, done: Int) -> Cell {
  rank = if field.heading is :east | :west {
    spot.y - field.place.y
  } else {
    spot.x - field.place.x
  }

  if rank >= done { return held }
  behind = Spot { x: spot.x - field.heading.dx, y: spot.y - field.heading.dy }
  if ambulance_at(field.place).has(behind) { return :ambulance }
  if held == :ambulance { :gap } else { held }
}
