// The things that never move. Each fills its block, so that what looks solid is solid.
import shading { Quad, Rgb, Rgba, Vec2, fract, gray, noise, rgb, sin, smoothstep, vec2 }
import ../district { Fixture, Kind }
import ../lens { Lens }
import ./shapes { box, outline }

pub data Prop { kind: Kind, center: Vec2, half_size: Vec2 }

pub fn Prop.of(fixture: Fixture) -> Prop {
  block = fixture.block
  (near, far) = (vec2(F32(block.left), F32(block.top)), vec2(F32(block.right), F32(block.bottom)))
  Prop { kind: fixture.kind, center: (near + far) / 2, half_size: (far - near) / 2 }
}

pub fn Prop.quad(self) -> Quad { Quad.rectangle(@center, @half_size * 2, 0) }

pub fn Prop.color_at(self, point: Vec2, time: F32, lens: Lens) -> Rgba {
  at = point - @center
  edge = box(at, @half_size - 0.08, 0.3)
  color = match @kind {
    :hospital => hospital(at, edge, time, lens)
  }

  color.with_alpha(lens.cover(edge))
}

// A flat roof with a lit cross in the middle, and a skylight at each end.
fn hospital(at: Vec2, edge: F32, time: F32, lens: Lens) -> Rgb {
  cross = shapes.cross(at, 2.6)
  glass = box(vec2(at.x, at.y.abs() - 6.6), vec2(2.7, 1.6), 0.1)
  panes =
    box(vec2(fract(at.x / 1.8 + 0.5), fract((at.y.abs() - 5) / 1.6)) - 0.5, vec2(0.42, 0.42), 0)
  green = rgb(0.1, 2, 0.7) * (1 + sin(time * 2) * 0.25)
  roof = rgb(0.035, 0.05, 0.06) + green * (smoothstep(3.5, -1, cross).powi(3) * 0.12)
  roof
    .mix(rgb(0.3, 0.55, 0.5), lens.cover(max(glass, panes)))
    .mix(rgb(0.35, 0.42, 0.45), lens.cover(-edge - 0.4))
    .mix(green, lens.cover(cross))
}
