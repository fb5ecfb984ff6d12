// Plays the game with a pointer of its own, and has no more power than a person does. It finds the
// best pocket, hauls it to the ambulance's nose, and holds it there until it's spent.
import shading { Vec2, vec2 }
import ./field { Field, ambulance_at }
import ./grid { Spot }
import ./hand { Touch, approach }

// In cells a second.
const reaching_speed: F32 = 45
const hauling_speed: F32 = 11

// Seconds to wait for a pocket to gather, and for the ambulance to move again.
const gathering_time: F32 = 0.4
const patience: F32 = 0.6

type Errand = reaching(Vec2) | gathering | hauling | delivering(nose: Int)

// `waited` is the seconds since the errand began.
pub type Autopilot { at: Vec2, errand: Errand, waited: F32 = 0 }

pub fn Autopilot.new(field: Field) -> Autopilot {
  Autopilot { at: drop_point(field), errand: :reaching(best_pocket(field)) }
}

pub fn Autopilot.steer(edit self, field: Field, seconds: F32) -> Touch {
  @waited += seconds
  match @errand {
    :reaching(pocket) => {
      @at = approach(@at, pocket, reaching_speed * seconds)
      if @at == pocket { @begin(:gathering) }
    }
    :gathering => if @waited > gathering_time { @begin(:hauling) }
    :hauling => {
      @at = approach(@at, waypoint(field, @at), hauling_speed * seconds)
      if @at == drop_point(field) { @begin(:delivering(nose_of(field))) }
    }
    :delivering(nose) => {
      @at = approach(@at, drop_point(field), hauling_speed * seconds)
      if nose_of(field) > nose { @begin(:delivering(nose_of(field))) }
      if @waited > patience { @begin(:reaching(best_pocket(field))) }
    }
  }

  Touch { at: @at, is_pressed: @errand is not :reaching(_) }
}

fn Autopilot.begin(edit self, errand: Errand) { (@errand, @waited) = (errand, 0) }

const lane_middle: F32 = 36

fn nose_of(field: Field) -> Int { ambulance_at(field.place).right }

fn drop_point(field: Field) -> Vec2 { vec2(F32(nose_of(field)) + 1, lane_middle) }

// Gaps can't pass through the ambulance, so from behind it the way leads along one side.
fn waypoint(field: Field, from: Vec2) -> Vec2 {
  (nose, side) = (F32(nose_of(field)), from.y - lane_middle)
  if from.x >= nose { return drop_point(field) }
  beside = lane_middle + (if side < 0 { -4 } else { 4 })
  if side.abs() < 3.5 { vec2(from.x + 2, beside) } else { vec2(nose + 0.5, beside) }
}

// The pocket that brings the most gaps for the length of the trip.
fn best_pocket(field: Field) -> Vec2 {
  (gaps, goal) = (field.gaps(), drop_point(field))
  pockets = gaps
    .filter(gap => is_lively(field, gap))
    .map(gap => gap.center())
    .filter(at => (at - goal).length() > 6 and is_in_sight(field, at, waypoint(field, at)))
  pockets.max_by(at => F32(gaps_around(field, at)) / ((at - goal).length() + 12)) else goal
}

// Whether a gap has enough others beside it for a tile to land in it.
fn is_lively(field: Field, gap: Spot) -> Bool { field.neighbors(gap) <= field.limit + 1 }

fn gaps_around(field: Field, at: Vec2) -> Int {
  var count = 0
  for dy in -3..=3 {
    for dx in -3..=3 {
      if field.at(Spot.under(at).shifted(dx, dy)) == :gap { count += 1 }
    }
  }

  count
}

fn is_in_sight(field: Field, from: Vec2, to: Vec2) -> Bool {
  var at = from
  while at != to {
    at = approach(at, to, 1)
    if field.at(Spot.under(at)) == :wall { return false }
  }

  true
}
