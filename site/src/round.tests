import shading { vec2 }
import ./crowd { stragglers }
import ./field { Field, deserted, drive, solid_but_for, start }
import ./grid { Spot }

// One of the game's steps, in seconds.
pub const tick: F32 = 1.0 / 60

fn Round.hold(edit self, touch: Touch?, seconds: Int) {
  for _ in 0..seconds * 60 { @step(touch, tick) }
}

fn Round.gaps_near(self, at: Vec2, radius: F32) -> Int {
  @crowd.field.gaps().count(gap => (gap.center() - at).length() < radius)
}

fn Round.drag(edit self, from: Vec2, to: Vec2, seconds: Int) {
  for k in 0..seconds * 60 {
    @step(Touch { at: from.mix(to, F32(k) / F32(seconds * 60)), is_pressed: true }, tick)
  }
}

// A lone gap can't move however hard it's pulled, so a drag has to begin at a pocket.
fn Round.pocket_nearest(self, at: Vec2) -> Vec2 {
  crowded = @crowd.field.gaps().filter(gap => @crowd.field.neighbors(gap) < 8)
  (crowded.min_by(gap => (gap.center() - at).length()) else panic("there's no pocket")).center()
}

// One drag's haul is luck, since a small pocket may shed gaps as fast as it finds them. So this
// takes the mean of six. Undisturbed, the same circle would hold about four gaps.
test "a dragged hand gathers the gaps on its way, and carries them along" {
  hauls = List.filled_by(6, seed => {
    var round = Round(:market, seed + 1)
    round.drag(round.pocket_nearest(vec2(30, 33)), vec2(100, 33), 8)
    round.gaps_near(vec2(100, 33), 6)
  })

  expect hauls.sum() / 6 >= 20
}

test "an open hand livens the crowd under it, without drawing gaps in" {
  var round = Round(:market, 1)
  round.drag(round.pocket_nearest(vec2(30, 15)), vec2(70, 15), 5)
  gathered = round.gaps_near(vec2(70, 15), 4)
  round.hold(Touch { at: vec2(70, 15), is_pressed: false }, 3)
  expect round.gaps_near(vec2(70, 15), 4) < gathered / 2
  expect round.hand.urge_at(vec2(72, 15)).vigor > 50
}

test "the hand does nothing beyond its reach, or once it has gone" {
  var round = Round(:market, 1)
  round.hold(Touch { at: vec2(70, 15), is_pressed: true }, 1)
  expect round.hand.urge_at(vec2(78.1, 15)) == Urge {}
  round.hold(none, 1)
  expect round.hand.urge_at(vec2(72, 15)).vigor < 0.01
}

test "gaps that are brought to its nose move the ambulance" {
  var round = Round(:market, 1)
  round.drag(vec2(70, 36), vec2(14, 36), 7)
  round.hold(Touch { at: vec2(15, 36), is_pressed: true }, 2)
  expect round.crowd.field.place.x >= start.x + 2
}

test "left alone, the ambulance is stuck" {
  var round = Round(:market, 1)
  round.hold(none, 20)
  expect round.crowd.field.place == start
}

test "a closed hand trails after a pointer that darts away, and an open one keeps up" {
  var round = Round(:market, 1)
  round.step(Touch { at: vec2(20, 15), is_pressed: true }, tick)
  round.hold(Touch { at: vec2(100, 15), is_pressed: true }, 1)
  expect (round.hand.at.x - 32).abs() < 0.01
  round.step(Touch { at: vec2(100, 15), is_pressed: false }, tick)
  expect round.hand.at == vec2(100, 15)
}

test "the clock starts at the first press, and then runs whatever the hand does" {
  var round = Round(:market, 1)
  round.hold(Touch { at: vec2(70, 15), is_pressed: false }, 1)
  expect round.clock == 0
  round.hold(Touch { at: vec2(70, 15), is_pressed: true }, 1)
  round.hold(none, 2)
  expect (round.clock - 3).abs() < 0.01
}

test "the clock starts when the ambulance moves, even if nobody has pressed" {
  var round = Round(:park, 28)
  round.hold(Touch { at: vec2(22, 36), is_pressed: false }, 3)
  expect round.crowd.field.place.x > start.x
  expect round.clock > 1
}

test "the clock keeps time, however long the round has gone on" {
  var round = Round(:glass, 1)
  round.press(vec2(70, 15))
  round.step(none, each(60, 3600, 86_400, 7 * 86_400, 365 * 86_400))
  before = round.clock
  round.hold(none, 1)
  expect (round.clock - before - 1).abs() < 0.001
}

test "the siren sweeps gaps to the nose from far away, and starts the clock" {
  var round = Round(:market, each(1..4))
  before = round.gaps_near(vec2(15, 36), 14)
  round.sound_siren()
  round.hold(none, 5)
  expect round.gaps_near(vec2(15, 36), 14) > before + 10
  expect round.clock > 4.9
}

test "the siren takes twenty seconds to recharge" {
  var round = Round(:market, 1)
  round.sound_siren()
  round.hold(none, 19)
  round.sound_siren()
  expect not round.can_sound_siren() and round.siren.urge_at(vec2(15, 36)) == Urge {}
  round.hold(none, 2)
  expect round.can_sound_siren()
}

// A round that has come to this field, whose limit has to be the district's.
pub fn round_on(take field: Field, district: District = :market) -> Round {
  (shown_center, has_begun) = (ambulance_at(field.place).center(), field.place != start)
  Round { district, crowd: Crowd(field, 1), shown_center, has_begun }
}

// Under the park's limit, a line of gaps is frozen.
test "heading left, eight gaps of nine aren't enough, and the ninth moves the ambulance" {
  left = List.filled_by(9, k => Spot { x: 4 + k, y: 33 })
  var short = round_on(solid_but_for(left[..8], limit: 5), district: :park)
  short.steer(:north)
  short.step(none, tick)
  expect short.crowd.field.place == start and short.crowd.field.moves_to_go() == 101

  var round = round_on(solid_but_for(left, limit: 5), district: :park)
  tiles = round.crowd.field.count(:tile)
  round.steer(:north)
  round.step(none, tick)
  expect round.crowd.field.place == Spot { x: 4, y: 33 } and round.crowd.field.moves_to_go() == 102
  expect round.crowd.field.gaps() == List.filled_by(9, k => Spot { x: 4 + k, y: 37 })
  expect round.crowd.field.count(:tile) == tiles
}

fn Round.step_until(edit self, to_go: Int) {
  while @crowd.field.moves_to_go() != to_go { @step(none, tick) }
}

test "steering leaves the clock stopped, backing up starts it, and returning doesn't stop it" {
  var stuck = Round(:market, 1)
  stuck.steer(:west)
  stuck.hold(none, 2)
  expect stuck.clock == 0

  var round = round_on(deserted())
  round.steer(:west)
  round.step_until(102)
  expect round.clock > 0
  round.steer(:east)
  round.step_until(101)
  before = round.clock
  round.step(none, tick)
  expect round.crowd.field.place == start and round.clock > before

  round.steer(:west)
  round.hold(none, 3)
  expect round.crowd.field.place == Spot { x: 0, y: 34 } and round.crowd.field.moves_to_go() == 105
}

test "a sidestep into the bay ends the round, and then steering does nothing and the clock stands" {
  var beside = deserted()
  _ = drive(edit beside, :north, most: 1)
  _ = drive(edit beside, :east, most: 101)
  var round = round_on(beside)
  round.steer(:south)
  expect not round.has_arrived()
  round.step(none, tick)
  expect round.has_arrived()

  clock = round.clock
  round.steer(:east)
  round.hold(none, 2)
  expect round.has_arrived() and round.crowd.field.heading == :south and round.clock == clock
}

test "the siren closes on the middle of the side that led when it was sounded" {
  (heading, center) = each(
    (Heading.east, vec2(15, 36)),
    (Heading.south, vec2(8.5, 40)),
    (Heading.west, vec2(2, 36)),
    (Heading.north, vec2(8.5, 32)),
  )
  var round = Round(:market, 1)
  round.steer(heading)
  round.sound_siren()
  round.steer(heading.opposite())
  round.hold(none, 1)
  expect round.siren.center == center
}

test "the horn clears the lamps and starts the clock, and the ambulance moves at the next step" {
  var round = round_on(stragglers([(13, 34), (13, 35), (13, 36), (13, 37)]))
  round.sound_horn()
  expect round.crowd.field.leading_side().all(lamp => round.crowd.field.at(lamp) == :gap)
  round.step(none, tick)
  expect round.crowd.field.place == start.toward(:east) and round.clock == F64(tick)
}

test "the horn takes two seconds to recharge, though nothing moved, however old the round is" {
  var round = round_on(solid_but_for([]))
  round.step(none, each(0, 30, 3600, 365 * 86_400))
  round.sound_horn()
  for _ in 0..120 {
    expect not round.can_sound_horn()
    round.sound_horn()
    round.step(none, tick)
  }

  expect round.can_sound_horn() and (round.clock - 2).abs() < 0.001
}

test "a horn that's recharging moves nothing" {
  var round = round_on(stragglers([(13, 35)]))
  round.steer(:west)
  round.sound_horn()
  round.steer(:east)
  round.sound_horn()
  expect round.crowd.field.at(Spot { x: 13, y: 35 }) == :tile
}

test "the horn comes ready on its 120th step, and the siren on its 1,201st" {
  var round = round_on(solid_but_for([]))
  round.sound_horn()
  round.sound_siren()
  for step in 1..=1201 {
    round.step(none, tick)
    expect round.can_sound_horn() == (step >= 120) and round.can_sound_siren() == (step == 1201)
  }
}

test "the horn and the siren recharge separately" {
  var round = Round(:market, 1)
  round.sound_horn()
  expect round.can_sound_siren()
  round.hold(none, 2)
  round.sound_siren()
  expect round.can_sound_horn()
}

test "after arrival, the horn does nothing" {
  var parked = deserted()
  _ = drive(edit parked, :east)
  var round = round_on(parked)
  round.sound_horn()
  expect not round.can_sound_horn() and round.horn == Horn {}
}
