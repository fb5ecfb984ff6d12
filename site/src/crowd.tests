import shading { vec2 }
import ./district { District }
import ./field { Limit, Place, lifted_to, solid_but_for, start }
import ./grid { Block, every_spot }

fn market(seed: Int) -> Crowd { Crowd(District.market.lay_out(seed), seed) }

fn Crowd.mean_gap_x(self) -> Int { @field.gaps().sum(gap => gap.x) / @field.count(:gap) }

test "left alone, some of the crowd comes alive and much of it stays frozen" {
  var crowd = market(each(1..4))
  for _ in 0..200 { crowd.jostle(0.1, _ => Urge {}) }
  moved = crowd.marks.count(mark => mark.moved_at > 0)
  expect cell_count / 10 < moved < cell_count * 6 / 10
}

test "a pull carries gaps along with it" {
  var crowd = market(1)
  before = crowd.mean_gap_x()
  for _ in 0..100 {
    crowd.jostle(0.1, _ => Urge { vigor: 60, pull: vec2(0.8, 0) })
  }

  expect crowd.mean_gap_x() > before + 10
}

test "a tile's mark goes with it, and its picture starts from where it stood" {
  (upper, lower) = (Spot { x: 60, y: 10 }, Spot { x: 60, y: 11 })
  var crowd = Crowd(solid_but_for([upper, lower]), 1)
  crowd.time = 3
  grain = crowd.marks[upper.toward(:east).index()].grain
  while crowd.nudge(upper, vec2(1, 1)) == upper {}

  expect crowd.marks[upper.index()] == Mark { moved_at: 3, lag: vec2(1, 0), grain }
  expect lag_after(vec2(1, 0), 0.5).length() < 0.01
}

test "with no pull, every heading is as likely as the others" (heading: Heading) {
  chosen = List.filled_by(100, k => choose_heading((F32(k) + 0.5) / 100, Vec2.zero()))
  expect chosen.count(it => it == heading) == 25
}

// The tile between these two gaps has room where it stands, but would have none where it lands.
test "no pull, however hard, makes a tile hop into a crowded gap" {
  (heading, strength) = (each(Heading.all), each(0, 0.97, 1, 5))
  gaps = [Spot { x: 60, y: 10 }, Spot { x: 62, y: 10 }]
  var crowd = Crowd(solid_but_for(gaps), 1)
  pull = vec2(F32(heading.dx), F32(heading.dy)) * F32(strength)
  crowd.jostle(1, _ => Urge { vigor: 600, pull })
  expect crowd.field.gaps() == gaps and crowd.marks.all(mark => mark.moved_at == long_ago)
}

// ## The horn

const ahead = Block { left: 13, top: 32, right: 16, bottom: 40 }
const to_the_right = Block { left: 2, top: 38, right: 15, bottom: 41 }

fn spots(cells: [(Int, Int)]) -> List<Spot> { cells.map(((x, y)) => Spot { x, y }) }

// A district in which these blocks are all gaps, but for these tiles.
fn cleared(district: District, blocks: [Block], tiles: [(Int, Int)]) -> Crowd {
  (laid_out, everywhere) = (district.lay_out(1), every_spot())
  walls = everywhere.filter(spot => laid_out.at(spot) == :wall)
  gaps = everywhere.filter(spot => if blocks.any(block => block.has(spot)) {
    not spots(tiles).has(spot)
  } else {
    laid_out.at(spot) == :gap
  })

  Crowd(Field(district.limit, Set.of(walls), Set.of(gaps)), 1)
}

// Night Market, with only these tiles in the three columns ahead of the ambulance.
pub fn stragglers(tiles: [(Int, Int)]) -> Field { cleared(:market, [ahead], tiles).field }

// Shoos the crowd, and expects just these tiles to move, to these cells.
fn Crowd.expect_shoo(edit self, from: [(Int, Int)], to: [(Int, Int)]) {
  before = copy @field
  @shoo()
  expect Set.of(@field.gaps().filter(spot => before.at(spot) != :gap)) == Set.of(spots(from))
  expect Set.of(before.gaps().filter(spot => @field.at(spot) != :gap)) == Set.of(spots(to))
}

fn Crowd.red_lamps(self) -> Int {
  @field.leading_side().count(lamp => @field.at(lamp) == :tile)
}

test "the horn sends tiles straight out, sliding and glowing, and frees the ambulance" {
  var crowd = Crowd(stragglers([(13, 35), (13, 36)]), 1)
  crowd.time = 3
  before = copy crowd.marks
  crowd.expect_shoo([(13, 35), (13, 36)], [(14, 35), (14, 36)])
  for y in [35, 36] {
    grain = before[Spot { x: 13, y }.index()].grain
    expect crowd.marks[Spot { x: 14, y }.index()] == Mark { moved_at: 3, lag: vec2(-1, 0), grain }
  }

  expect crowd.red_lamps() == 0 and crowd.advance()
}

test "a tile on an end lamp goes sideways, but only if it can't go straight out" {
  var crowd = Crowd(stragglers([(13, 34), (14, 34), (13, 37)]), 1)
  crowd.expect_shoo([(13, 34), (13, 37)], [(13, 33), (14, 37)])
}

test "a tile on a middle lamp stays if it can't go straight out" {
  var crowd = Crowd(stragglers([(13, 35), (14, 35)]), 1)
  crowd.expect_shoo([], [])
  expect crowd.red_lamps() == 1
}

test "heading right, the horn clears those nine lamps, and leaves the nose alone" {
  var crowd = cleared(:park, [ahead, to_the_right], [(8, 38), (12, 38), (12, 39), (13, 35)])
  crowd.steer(:south)
  crowd.expect_shoo([(8, 38), (12, 38)], [(8, 39), (13, 38)])
  expect crowd.red_lamps() == 0
}

test "not even the horn puts a tile in a lone gap, or moves one that's over the limit" {
  gaps = spots(each([(14, 35)], [(13, 33)], [(14, 35), (15, 35), (15, 36)]))
  var crowd = Crowd(solid_but_for(gaps), 1)
  crowd.expect_shoo([], [])
}

test "a tile on an end lamp goes sideways if the gap straight out is too crowded" {
  var crowd = Crowd(solid_but_for(spots([(14, 37), (13, 38), (12, 38)]), limit: 5), 1)
  crowd.expect_shoo([(13, 37)], [(13, 38)])
}

// These are mirror images. In each, the end tile's step gives the one beside it room to go.
test "tiles take one turn each, from the lowest row" {
  var upper = Crowd(solid_but_for(spots([(12, 33), (13, 33), (14, 35)])), 1)
  upper.expect_shoo([(13, 34), (13, 35)], [(13, 33), (14, 35)])

  var lower = Crowd(solid_but_for(spots([(12, 38), (13, 38), (14, 36)])), 1)
  lower.expect_shoo([(13, 37)], [(13, 38)])
  lower.expect_shoo([(13, 36)], [(14, 36)])
}

// The gaps after the horn, worked out slowly from the rules in README.md.
fn gaps_after_horn(field: Field) -> Set<Spot> {
  var gaps = Set.of(field.gaps())
  (left, top, dx, dy) = (field.place.x, field.place.y, field.heading.dx, field.heading.dy)
  (first, along, count) = match field.heading {
    :east => (Spot { x: left + 9, y: top }, (0, 1), 4)
    :west => (Spot { x: left - 1, y: top }, (0, 1), 4)
    :south => (Spot { x: left, y: top + 4 }, (1, 0), 9)
    :north => (Spot { x: left, y: top - 1 }, (1, 0), 9)
  }

  for k in 0..count {
    lamp = first.shifted(along.0 * k, along.1 * k)
    var targets: List<Spot> = [lamp.shifted(dx, dy)]
    if k == 0 { targets.push(lamp.shifted(-along.0, -along.1)) }
    if k == count - 1 { targets.push(lamp.shifted(along.0, along.1)) }
    for target in targets {
      if field.at(lamp) != :tile or gaps.has(lamp) or not gaps.has(target) { continue }
      var after = copy gaps
      _ = after.swap_remove(target)
      after.add(lamp)
      if max(filled_around(lamp, gaps), filled_around(target, after)) <= field.limit {
        gaps = after
      }
    }
  }

  gaps
}

fn filled_around(spot: Spot, gaps: Set<Spot>) -> Int {
  spot.surroundings(1).count(it => it != spot and not gaps.has(it))
}

test "the horn agrees with a slow model, in every heading, among walls and at the edges" (
  seed: u32,
) {
  var rng = random.new(Int(seed))
  places: List<Place> = [start, Spot { x: 0, y: 1 }, Spot { x: 118, y: 68 }, Spot { x: 60, y: 20 }]
  (place, limit) = (places[rng.below(4)], Limit.of(5 + rng.below(2)) else panic("it's 5 or 6"))
  near = place.shifted(4, 2).surroundings(7).filter(it => not field.ambulance_at(place).has(it))
  gaps_in_ten = 1 + rng.below(7)
  (walls, gaps) =
    (near.filter(_ => rng.below(20) == 0), near.filter(_ => rng.below(10) < gaps_in_ten))
  var crowd = Crowd(lifted_to(place, Field(limit, Set.of(walls), Set.of(gaps))), 1)
  for heading in Heading.all {
    crowd.steer(heading)
    expected = gaps_after_horn(crowd.field)
    crowd.shoo()
    expect Set.of(crowd.field.gaps()) == expected
  }
}
