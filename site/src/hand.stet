// The player's hand on the crowd. It can make tiles try harder, and try one way more than another,
// but every hop is still up to the field.
import shading { Vec2, mix, smoothstep }
import ./crowd { Urge }

pub const reach: F32 = 8

// A closed hand trails after the pointer at this many cells a second, since its gaps couldn't keep
// up with any more.
pub const trailing_speed: F32 = 12

// Where a person or the autopilot is pointing, in cells.
pub data Touch { at: Vec2, is_pressed: Bool }

// `goal` is where the touch was last seen. `presence` eases to 1 while there's a touch, and `grip`
// while the hand is closed.
pub data Hand {
  at: Vec2 = Vec2.zero(),
  goal: Vec2 = Vec2.zero(),
  is_closed: Bool = false,
  presence: F32 = 0,
  grip: F32 = 0,
}

pub fn Hand.follow(edit self, touch: Touch?, seconds: F32) {
  is_pressed = touch?.is_pressed == true
  @goal = touch?.at else @goal
  @at = if @is_closed and is_pressed {
    approach(@at, @goal, trailing_speed * seconds)
  } else {
    @goal
  }

  @is_closed = is_pressed

  ease = min(seconds * 12, 1)
  @presence = mix(@presence, if touch is none { 0 } else { 1 }, ease)
  @grip = mix(@grip, if is_pressed { 1 } else { 0 }, ease)
}

pub fn approach(from: Vec2, to: Vec2, most: F32) -> Vec2 {
  if (to - from).length() <= most { to } else { from + (to - from).normalize_or_zero() * most }
}

// An open hand only jiggles. A closed one also draws gaps in toward its middle.
pub fn Hand.urge_at(self, point: Vec2) -> Urge {
  inward = @at - point
  nearness = smoothstep(reach, reach * 0.7, inward.length()) * @presence

  // The gaps at the back are hurried most, since one that's left alone will freeze.
  hauling_vigor = mix(120, 600, smoothstep(0, 5, inward.length()))
  Urge {
    vigor: nearness * mix(90, hauling_vigor, @grip),
    pull: inward.normalize_or_zero() * (nearness * @grip * 0.97),
  }
}
