// The siren makes a wide ring of the crowd step back from the ambulance. The ring closes in on the
// leading side, and sweeps along whatever gaps have room to move.
import shading { Vec2, saturate, smoothstep }
import ./crowd { Urge }

pub const recharge_seconds: F32 = 20

// In cells. The wave begins `range` from its center, and reaches `depth` to each side of its crest.
pub const depth: F32 = 7
pub const range: F32 = 44
const speed: F32 = 11

// `age` is the seconds since it last sounded.
pub data Siren { center: Vec2 = Vec2.zero(), age: F32 = recharge_seconds }

// How far it has recharged, from 0 to 1.
pub fn Siren.charge(self) -> F32 { saturate(@age / recharge_seconds) }

pub fn Siren.is_ready(self) -> Bool { @age >= recharge_seconds }

// This goes on below 0, where the wave is gone.
pub fn Siren.radius(self) -> F32 { range - @age * speed }

// How strong the wave is at a point, from 0 to 1.
pub fn Siren.strength_at(self, point: Vec2) -> F32 {
  off_crest = ((point - @center).length() - @radius()).abs()
  smoothstep(depth, depth * 0.5, off_crest) * saturate(@age * 4)
}

pub fn Siren.urge_at(self, point: Vec2) -> Urge {
  strength = @strength_at(point)
  Urge { vigor: strength * 260, pull: (@center - point).normalize_or_zero() * (strength * 0.9) }
}
