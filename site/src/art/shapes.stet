// Distances to shapes, from which the shaders cut them. A distance is negative inside the shape.
import shading { Vec2, abs, vec2 }

pub fn box(at: Vec2, half_size: Vec2, corner: F32) -> F32 {
  beyond = at.abs() - half_size + corner
  beyond.max(Vec2.zero()).length() + min(max(beyond.x, beyond.y), 0) - corner
}
