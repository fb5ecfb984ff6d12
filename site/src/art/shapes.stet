// Distances to shapes, from which the shaders cut them. A distance is negative inside the shape.
import shading { Vec2, abs, vec2 }

pub fn box(at: Vec2, half_size: Vec2, corner: F32) -> F32 {
  beyond = at.abs() - half_size + corner
  beyond.max(Vec2.zero()).length() + min(max(beyond.x, beyond.y), 0) - corner
}

// A plus sign, whose arms reach this far from its center.
pub fn cross(at: Vec2, reach: F32) -> F32 {
  min(box(at, vec2(reach, reach / 3), 0.04), box(at, vec2(reach / 3, reach), 0.04))
}

// A line of this width along the edge of another shape.
pub fn outline(distance: F32, width: F32) -> F32 { abs(distance) - width / 2 }

pub fn segment(at: Vec2, from: Vec2, to: Vec2) -> F32 {
  along = shading.saturate((at - from).dot(to - from) / max((to - from).length_squared(), 0.0001))
  (at - from.mix(to, along)).length()
}
