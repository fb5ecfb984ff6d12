// One trip across one district.
import ./crowd { Crowd, Urge }
import ./district { District }

// The crowd jostles for this long before a round begins, so that it already has its channels.
const warm_up_seconds = 30

pub type Round { pub readonly district: District, pub readonly crowd: Crowd }

pub fn Round.new(district: District, seed: Int) -> Round {
  var crowd = Crowd(district.lay_out(seed), seed)
  for _ in 0..warm_up_seconds * 8 { crowd.jostle(0.125, _ => Urge {}) }
  Round { district, crowd }
}

pub fn Round.step(edit self, seconds: F32) {
  @crowd.jostle(seconds, _ => Urge {})
  _ = @crowd.advance()
}
