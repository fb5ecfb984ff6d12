// The siren makes a wide ring of the crowd step back from the ambulance. The ring closes in on the
// leading side, and sweeps along whatever gaps have room to move.
import shading { Vec2, saturate, smoothstep }
import ./crowd { Urge }
import ./recharge { Recharge }

const recharge_seconds = 20

// In cells. The wave begins `range` from its center, and reaches `depth` to each side of its crest.
pub const depth: F32 = 7
pub const range: F32 = 44
const speed: F32 = 11

// Its age also places the wave, which the GPU draws, so it's counted in an F32.
pub data Siren {
  center: Vec2 = Vec2.zero(),
  recharge: Recharge<F32, recharge_seconds> = Recharge { age: F32(recharge_seconds) },
}

// This goes on below 0, where the wave is gone.
pub fn Siren.radius(self) -> F32 { range - @recharge.age * speed }

// How strong the wave is at a point, from 0 to 1.
pub fn Siren.strength_at(self, point: Vec2) -> F32 {
  off_crest = ((point - @center).length() - @radius()).abs()
  smoothstep(depth, depth * 0.5, off_crest) * saturate(@recharge.age * 4)
}

pub fn Siren.urge_at(self, point: Vec2) -> Urge {
  strength = @strength_at(point)
  Urge { vigor: strength * 260, pull: (@center - point).normalize_or_zero() * (strength * 0.9) }
}
