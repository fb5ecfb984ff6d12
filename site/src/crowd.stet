// The crowd's restlessness. This only chooses which hops to try, and the field decides which
// happen.
import random { Rng }
import shading { Vec2, exp }
import ./field { Field, same_census }
import ./grid { Heading, Spot, cell_count }

// How many times a second some neighbor tries to hop into a gap that's left in peace.
const resting_rate: F32 = 14

// When a tile that has never moved is said to have moved.
const long_ago: F64 = -10_000

// How a gap is being stirred. `vigor` is extra tries in each second. `pull` is the way that the gap
// is urged to go, and at a length of 1 it never goes the other way.
pub data Urge { vigor: F32 = 0, pull: Vec2 = Vec2.zero() }

// Two urges at once, where the more vigorous has more say in the pull.
pub fn Urge.plus(self, other: Urge) -> Urge {
  vigor = @vigor + other.vigor
  Urge { vigor, pull: @pull.mix(other.pull, other.vigor / max(vigor, 1)) }
}

// What a tile carries with it. A hop takes no time, but the picture of the tile slides after it,
// and `lag` is how far behind that was at `moved_at`. `grain`, from 0 to 1, tells tiles apart.
pub data Mark { moved_at: F64 = long_ago, lag: Vec2 = Vec2.zero(), grain: F32 }

pub fn lag_after(lag: Vec2, seconds: F32) -> Vec2 { lag * exp(-min(seconds, 1) * 18) }

// `marks` has an entry for each cell, which means something only where there's a tile. A round
// may be left open for days, by when an F32 would be too coarse to add a step to `time`.
pub type Crowd {
  pub readonly field: Field,
  pub readonly marks: List<Mark>,
  pub readonly time: F64 = 0,
  rng: Rng,
} where marks.size == cell_count
  claim every method { same_census(@field, old @field) }
  claim every method { @field.follows(old @field) }
  // A tile that has just come to a cell is marked with the time, which gives it its color.
  claim every method { are_arrivals_marked(self, old @field) }
  // A tile that hasn't moved keeps its mark, so ice never glows.
  claim every method { are_marks_kept(self, old self) }

spec fn are_marks_kept(crowd: Crowd, earlier: Crowd) -> Bool {
  every spot: Spot {
    if crowd.field.has_kept_tile(spot, earlier.field) {
      identical(crowd.marks[spot.index()], earlier.marks[spot.index()])
    }
  }
}

spec fn are_arrivals_marked(crowd: Crowd, earlier: Field) -> Bool {
  every spot: Spot {
    if crowd.field.at(spot) == :tile and earlier.at(spot) != :tile {
      identical(crowd.marks[spot.index()].moved_at, crowd.time)
    }
  }
}

pub fn Crowd.new(take field: Field, seed: Int) -> Crowd {
  marks = List.filled_by(cell_count, index => Mark { grain: shading.random(index) })
  Crowd { field, marks, rng: random.new(seed) }
}

// How many seconds ago a tile last moved.
pub fn Crowd.age_of(self, mark: Mark) -> F32 { F32(@time - mark.moved_at) }

pub fn Crowd.jostle(edit self, seconds: F32, urge_at: fn(Spot) -> Urge) {
  claim @field.place == old @field.place and @field.heading == old @field.heading

  @time += F64(seconds)
  for gap in @field.gaps() {
    invariant are_marks_kept(self, old self)

    urge = urge_at(gap)

    // Adding a random fraction rounds the number of tries up or down fairly.
    tries = ((resting_rate + urge.vigor) * seconds + F32(@rng.float())).to_int_clamped(0, 100)
    var at = gap
    for _ in 0..tries {
      invariant are_marks_kept(self, old self)

      at = @nudge(at, urge.pull)
    }
  }
}

// Asks one neighbor to hop into the gap, and returns where the gap is afterward.
fn Crowd.nudge(edit self, gap: Spot, pull: Vec2) -> Spot {
  claim @field.place == old @field.place and @field.heading == old @field.heading

  // A tile that stays where it is keeps its mark.
  claim every spot: Spot {
    if (old @field).at(spot) == :tile {
      identical(@marks[spot.index()], (old @marks)[spot.index()])
    }
  }

  heading = choose_heading(F32(@rng.float()), pull)
  from = gap.toward(heading)
  if @hop(from, heading.opposite()) { from } else { gap }
}

// Moves a tile along with its mark, and returns false if the field doesn't let it.
fn Crowd.hop(edit self, from: Spot, heading: Heading) -> Bool {
  if not @field.hop(from, heading) { return false }

  mark = @marks[from.index()]
  lag = lag_after(mark.lag, @age_of(mark)) - heading.vector()
  @marks[from.toward(heading).index()] = Mark { moved_at: @time, lag, grain: mark.grain }
  true
}

// Half of all rolls go east or west, and half south or north. The pull decides how each is split.
fn choose_heading(roll: F32, pull: Vec2) -> Heading {
  if roll < 0.5 {
    if roll * 4 < 1 + pull.x { :east } else { :west }
  } else {
    if roll * 4 < 3 + pull.y { :south } else { :north }
  }
}

// Asks each tile on a lamp to step off, from the lowest row or column. The order matters, since
// one that has gone sideways leaves the next more room.
pub fn Crowd.shoo(edit self) {
  // Every hop is from a lamp to a cell that isn't one, so no tile can go twice.
  claim before Field.hop(_, from, heading) {
    (old @field).is_lamp(from) and not (old @field).is_lamp(from.toward(heading))
  }

  // Every lamp's tile is asked to hop straight out, which the field refuses only by its rules.
  claim every spot: Spot {
    if (old @field).is_lamp(spot) { was_asked_to_hop(spot, old @field.heading) }
  }

  // It never puts anything in the ambulance's way, or disturbs a tile that wasn't.
  claim every spot: Spot {
    if (old @field).is_lamp(spot) {
      @field.at(spot) == (old @field).at(spot) or @field.at(spot) == :gap
    } else {
      @field.at(spot) == :tile or (old @field).at(spot) != :tile
    }
  }

  claim @field.place == old @field.place and @field.heading == old @field.heading

  (lamps, out) = (@field.leading_side(), @field.heading)
  (lower, higher) = out.sideways()
  for k, lamp in lamps {
    invariant every j in 0..k { was_asked_to_hop(lamps[j], out) }

    if @hop(lamp, out) { continue }
    if k == 0 { _ = @hop(lamp, lower) } else if k == lamps.size - 1 { _ = @hop(lamp, higher) }
  }
}

spec fn was_asked_to_hop(spot: Spot, way: Heading) -> Bool {
  any Field.hop(_, from, heading) returned _ { from == spot and heading == way }
}

pub fn Crowd.steer(edit self, heading: Heading) { @field.steer(heading) }

pub fn Crowd.advance(edit self) -> Bool { @field.advance() }

// Whether any tile in this circle has moved in the last second.
pub fn Crowd.is_alive_near(self, center: Vec2, radius: F32) -> Bool {
  for index, mark in @marks {
    is_recent = @age_of(mark) < 1
    if is_recent and (Spot.at_index(index).center() - center).length() < radius { return true }
  }

  false
}
