// Plays the game with a pointer of its own, and has no more power than a person does. It steers
// along the dashed line. It finds the best pocket, hauls it round the walls to the leading side,
// and holds it there until it's spent.
import shading { Vec2 }
import ./field { Field, ambulance_at }
import ./grid { Heading, Spot, cell_count }
import ./hand { Touch, approach }
import ./routes { Course, Routes }

// In cells a second. It hauls a little slower than a closed hand can trail after it.
const reaching_speed: F32 = 45
const hauling_speed: F32 = 10

// Seconds to wait for a pocket to gather, and for the ambulance to move again.
const gathering_time: F32 = 0.4
const patience: F32 = 0.4

// A haul is planned as the route of a square of this many cells, since a pocket would be scraped
// off in a narrower passage.
const pocket_width = 3

// All that a player can do at one moment, but for the siren.
pub data Decision { heading: Heading, touch: Touch }

type Errand = reaching(Vec2) | gathering | hauling | delivering(place: Spot)

// `corners` are those that the haul has still to turn, and `waited` is the seconds since the errand
// began.
pub type Autopilot { at: Vec2, errand: Errand, corners: List<Vec2> = [], waited: F32 = 0 }

pub fn Autopilot.new(field: Field) -> Autopilot {
  var pilot = Autopilot { at: drop_point(field), errand: :gathering }
  pilot.fetch(field)
  pilot
}

pub fn Autopilot.steer(edit self, field: Field, seconds: F32) -> Decision {
  @waited += seconds
  goal = drop_point(field)
  match @errand {
    :reaching(pocket) => {
      @at = approach(@at, pocket, reaching_speed * seconds)
      if @at == pocket { @begin(:gathering) }
    }
    :gathering => if @waited > gathering_time { @begin(:hauling) }
    :hauling => {
      @at = approach(@at, @corners.first() else goal, hauling_speed * seconds)
      if @corners.first() == @at { _ = @corners.remove(0) }
      if @at == goal { @begin(:delivering(field.place)) }
    }
    :delivering(place) => {
      @at = approach(@at, goal, hauling_speed * seconds)
      if field.place != place { @begin(:delivering(field.place)) }
      if @waited > patience { @fetch(field) }
    }
  }

  touch = Touch { at: @at, is_pressed: @errand is not :reaching(_) }
  Decision { heading: best_heading(field), touch }
}

fn Autopilot.begin(edit self, errand: Errand) { (@errand, @waited) = (errand, 0) }

fn best_heading(field: Field) -> Heading {
  field.routes.heading_from(field.place) else field.heading
}

// For a sidestep it's just inside the ambulance, which spreads the pocket along all nine cells.
fn drop_point(field: Field) -> Vec2 {
  heading = best_heading(field)
  ambulance_at(field.place).beyond(heading, if heading is :east | :west { 1 } else { -1 })
}

// ## Choosing a pocket

// `square` is the place on the hauling routes that the pocket sets out from.
data Haul { pocket: Spot, square: Spot, length: Int }

// Sets out for the pocket that's best for the length of its haul. Size counts for much more, since
// a small one sheds its gaps on the way.
fn Autopilot.fetch(edit self, field: Field) {
  (routes, goal) = (hauling_routes(field), drop_point(field))
  best = field.gaps()
    .filter(gap => is_lively(field, gap) and (gap.center() - goal).length() > 6)
    .filter_map(gap => shortest_haul(routes, gap))
    .max_by(haul => F32(gaps_around(field, haul.pocket)).powi(3) / (F32(haul.length) + 12))

  @corners = if best is some(haul) { corners_from(routes, haul.square) } else { [] }
  @begin(:reaching(best?.pocket.center() else goal))
}

// Whether a gap has enough others beside it for a tile to land in it.
fn is_lively(field: Field, gap: Spot) -> Bool { field.neighbors(gap) <= field.limit + 1 }

fn gaps_around(field: Field, spot: Spot) -> Int {
  spot.surroundings(3).count(it => field.at(it) == :gap)
}

// They end as near to the drop point as a pocket fits. Gaps can't pass through the ambulance, so
// it counts as a wall.
fn hauling_routes(field: Field) -> Routes {
  walls = List.filled_by(cell_count, index => field.at(Spot.at_index(index)) is :wall | :ambulance)
  (course, goal) =
    (Course { walls, length: pocket_width, breadth: pocket_width }, drop_point(field))
  squares = Spot.under(goal).surroundings(8).filter(square => course.fits(square))
  Routes(course, squares.min_by(square => (center_of(square) - goal).length()) else field.place)
}

fn center_of(square: Spot) -> Vec2 { square.center() + F32(pocket_width - 1) / 2 }

// A pocket may set out from any square that covers it.
fn shortest_haul(routes: Routes, pocket: Spot) -> Haul? {
  reach = pocket_width / 2
  pocket.shifted(-reach, -reach)
    .surroundings(reach)
    .filter_map(square => routes.moves_from(square).map(length => Haul { pocket, square, length }))
    .min_by(haul => haul.length)
}

// The hand cuts straight across wherever it can, so it needs only these points of the way.
fn corners_from(routes: Routes, square: Spot) -> List<Vec2> {
  way = routes.way_from(square)
  var corners = List<Vec2>(), last = square
  for k in 1..way.size {
    if is_in_sight(routes.course, last, way[k]) { continue }
    last = way[k - 1]
    corners.push(center_of(last))
  }

  corners
}

fn is_in_sight(course: Course, from: Spot, to: Spot) -> Bool {
  var at = from.center()
  while at != to.center() {
    at = approach(at, to.center(), 1)
    if not course.fits(Spot.under(at)) { return false }
  }

  true
}
