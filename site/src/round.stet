// One trip across one district.
import shading { Vec2 }
import ./crowd { Crowd, Urge }
import ./district { District }
import ./field { ambulance_at }
import ./grid { Heading }
import ./hand { Hand, Touch }
import ./horn { Horn }
import ./recharge { Recharge }
import ./siren { Siren }

// The crowd jostles for this long before a round begins, so that it already has its channels.
const warm_up_seconds = 30

// The ambulance moves a whole cell at a time, and its picture glides after it, to `shown_center`.
// `clock` is the seconds from the first press, siren, horn or advance until the ambulance arrives,
// and `parked` is the seconds since.
pub type Round {
  pub readonly district: District,
  pub readonly crowd: Crowd,
  pub readonly hand: Hand = Hand {},
  pub readonly siren: Siren = Siren {},
  pub readonly horn: Horn = Horn {},
  pub readonly clock: F64 = 0,
  pub readonly parked: F32 = 0,
  pub readonly shown_center: Vec2 = ambulance_at(field.start).center(),
  has_begun: Bool = false,
}
  // The page shows the district's limit, so that has to be the one that the tiles obey.
  claim @crowd.field.limit == @district.limit
  // Only an ambulance that has arrived is ever parked.
  claim @has_arrived() or @parked == 0
  // The ambulance never leaves its start off the clock, and going back there doesn't stop the
  // clock.
  claim @has_begun or @crowd.field.place == field.start
  claim every method { @has_begun or not old @has_begun }
  // Whatever the player does, the numbers of tiles and gaps never change during a round.
  claim every method { field.same_census(@crowd.field, old @crowd.field) }
  // Every hop obeys the limit at both ends, even under the pointer, and the ambulance advances only
  // by its heading, into empty cells. Nothing else moves anything.
  claim every method { @crowd.field.follows(old @crowd.field) }
  // The horn sounds only on the clock, and two seconds or more after it last did. Nothing but a
  // step recharges it.
  claim every pub method {
    if Crowd.shoo called {
      Crowd.shoo.calls.size == 1
        and old @horn.recharge.age >= 2
        and @horn.recharge.age == 0
        and @has_begun
        and not old @has_arrived()
    } else {
      identical(@horn, old @horn) or Crowd.jostle called
    }
  }

pub fn Round.new(district: District, seed: Int) -> Round {
  claim result.district == district and result.is_fresh()

  var crowd = Crowd(district.lay_out(seed), seed)
  for _ in 0..warm_up_seconds * 8 { crowd.jostle(0.125, _ => Urge {}) }
  Round { district, crowd }
}

// Whether this is the same round as an earlier one, and has kept to the rules since.
pub spec fn Round.follows(self, earlier: Round) -> Bool {
  @district == earlier.district
    and field.same_census(@crowd.field, earlier.crowd.field)
    and @crowd.field.follows(earlier.crowd.field)
}

// Whether the whole crossing still lies ahead, with nothing on the clock.
pub spec fn Round.is_fresh(self) -> Bool {
  @crowd.field.place == field.start
    and @crowd.field.heading == :east
    and @clock == 0
    and not @has_begun
    and @horn.recharge.age >= 2
}

pub fn Round.has_arrived(self) -> Bool { @crowd.field.has_arrived() }

fn Round.center(self) -> Vec2 { ambulance_at(@crowd.field.place).center() }

pub fn Round.can_sound_siren(self) -> Bool { @siren.recharge.is_ready() and not @has_arrived() }

pub fn Round.sound_siren(edit self) {
  if @can_sound_siren() {
    center = ambulance_at(@crowd.field.place).beyond(@crowd.field.heading, 2)
    @siren = Siren { center, recharge: Recharge { age: 0 } }
    @has_begun = true
  }
}

pub fn Round.can_sound_horn(self) -> Bool { @horn.recharge.is_ready() and not @has_arrived() }

pub fn Round.sound_horn(edit self) {
  // It sounds whenever it may, and otherwise leaves nothing to happen later.
  claim (Crowd.shoo called) == (old @horn.recharge.age >= 2 and not old @has_arrived())
  claim Crowd.shoo called or identical(self, old self)

  // It doesn't steer, drop a haul or use up the siren.
  claim @crowd.field.place == old @crowd.field.place
  claim @crowd.field.heading == old @crowd.field.heading
  claim identical(self, Round { ..old self, crowd: @crowd, horn: @horn, has_begun: @has_begun })

  if @can_sound_horn() {
    @crowd.shoo()
    @horn = Horn { heading: @crowd.field.heading, recharge: Recharge { age: 0 } }
    @has_begun = true
  }
}

pub fn Round.steer(edit self, heading: Heading) {
  claim @crowd.field.heading == if @has_arrived() { old @crowd.field.heading } else { heading }

  // It doesn't move the ambulance, start the clock, drop a haul or redirect the siren's wave.
  claim @crowd.field.place == old @crowd.field.place
  claim identical(self, Round { ..old self, crowd: @crowd })

  @crowd.steer(heading)
}

pub fn Round.press(edit self, landing: Vec2) {
  @hand = Hand { ..@hand, at: landing, goal: landing, is_closed: true }
  @has_begun = true
}

// The hand drops whatever it held, so that it closes again wherever the next touch presses.
pub fn Round.let_go(edit self) { @hand.is_closed = false }

pub fn Round.step(edit self, touch: Touch?, seconds: F32) {
  // The whole drive is on the clock, and none of the stay at the hospital is.
  claim if old @has_arrived() {
    identical(@clock, old @clock)
  } else if old @has_begun or @crowd.field.place != old @crowd.field.place {
    identical(@clock, old @clock + F64(seconds))
  }

  // The horn recharges by the same seconds.
  claim identical(@horn.recharge.age, old @horn.recharge.age + F64(seconds))

  // The heading stays, and the ambulance goes at most one cell that way.
  spec place = old @crowd.field.place
  spec heading = old @crowd.field.heading
  claim @crowd.field.heading == heading
  claim @crowd.field.place == place or @crowd.field.place == place.toward(heading)

  was_parked = @has_arrived()
  @hand.follow(touch, seconds)
  @siren.recharge.age += seconds
  @horn.recharge.age += F64(seconds)
  @crowd.jostle(seconds, gap => @hand.urge_at(gap.center()).plus(@siren.urge_at(gap.center())))

  // It waits for its picture, so that it doesn't dart across a hollow.
  if (@center() - @shown_center).length() < 0.3 { _ = @crowd.advance() }
  if @hand.is_closed or @crowd.field.place != field.start { @has_begun = true }
  @shown_center += (@center() - @shown_center) * min(seconds * 7, 1)

  if was_parked { @parked += seconds } else if @has_begun { @clock += F64(seconds) }
}
