// The things that never move. Each fills its block, so that what looks solid is solid.
import shading {
  Quad, Rgb, Rgba, Vec2, abs, fract, gray, noise, rgb, saturate, sin, smoothstep, vec2,
}
import ../district { Fixture, Kind }
import ../grid
import ../lens { Lens }
import ./shapes { box, outline }

const stone = rgb(0.3, 0.34, 0.38)
const sandstone = rgb(0.62, 0.48, 0.3)

pub data Prop { kind: Kind, center: Vec2, half_size: Vec2 }

pub fn Prop.of(fixture: Fixture) -> Prop {
  block = fixture.block
  (near, far) = (vec2(F32(block.left), F32(block.top)), vec2(F32(block.right), F32(block.bottom)))
  Prop { kind: fixture.kind, center: (near + far) / 2, half_size: (far - near) / 2 }
}

pub fn Prop.quad(self) -> Quad { Quad.rectangle(@center, @half_size * 2, 0) }

pub fn Prop.color_at(self, point: Vec2, time: F32, lens: Lens) -> Rgba {
  at = point - @center

  // A stretch of river runs right up to its bridges.
  edge = if @kind is :river | :shut_road {
    box(at, @half_size, 0)
  } else {
    box(at, @half_size - 0.08, 0.3)
  }

  color = match @kind {
    :hospital => hospital(at, edge, time, lens)
    :stall => awning(at, @half_size, lens)
    :tree => tree(at, @half_size.x, @center, edge, lens)
    :pond => water(point, edge, time, lens)
    :river => river(point, at, @half_size, time, lens)
    :parapet => parapet(at, @half_size.x, lens)
    :shut_road => shut_road(at, @half_size.x, time, lens)
    :column => column(at, edge, lens)
  }

  color.with_alpha(lens.cover(edge))
}

// A flat roof with a lit cross in the middle, and a skylight at each end.
fn hospital(at: Vec2, edge: F32, time: F32, lens: Lens) -> Rgb {
  cross = shapes.cross(at, 2.6)
  glass = box(vec2(at.x, at.y.abs() - 6.6), vec2(2.7, 1.6), 0.1)
  panes =
    box(vec2(fract(at.x / 1.8 + 0.5), fract((at.y.abs() - 5) / 1.6)) - 0.5, vec2(0.42, 0.42), 0)
  green = rgb(0.1, 2, 0.7) * (1 + sin(time * 2) * 0.25)
  roof = rgb(0.012, 0.025, 0.035) + green * (smoothstep(3.5, -1, cross).powi(3) * 0.12)
  roof
    .mix(rgb(0.08, 0.4, 0.32), lens.cover(max(glass, panes)))
    .mix(stone, lens.cover(-edge - 0.4))
    .mix(green, lens.cover(cross))
}

// Striped canvas, which slopes down on both sides of a ridge.
fn awning(at: Vec2, half_size: Vec2, lens: Lens) -> Rgb {
  stripe = lens.cover((abs(fract(at.x / 1.6) - 0.5) - 0.25) * 1.6)
  slope = (if at.y < 0 { 1 } else { 0.55 }) * (1 - abs(at.y) / half_size.y * 0.45)
  rgb(0.5, 0.5, 0.42).mix(rgb(0.01, 0.17, 0.12), stripe) * slope
}

// A crown of leaves in a square stone planter. Its place gives each tree its own shape.
fn tree(at: Vec2, radius: F32, place: Vec2, edge: F32, lens: Lens) -> Rgb {
  leaves = foliage(at + place)
  crown = at.length() - radius * (0.72 + leaves * 0.3)
  moonlit =
    saturate(0.4 + (leaves - foliage(at + place - 0.25)) * 2.2 - (at.x + at.y) / radius * 0.3)
  planter = rgb(0.008, 0.014, 0.014).mix(stone * 0.4, lens.cover(-edge - 0.3))
  planter.mix(
    rgb(0.003, 0.025, 0.016).mix(rgb(0.07, 0.3, 0.09), moonlit * moonlit),
    lens.cover(crown),
  )
}

fn foliage(at: Vec2) -> F32 { noise(at * 0.8) * 0.65 + noise(at * 2.1) * 0.35 }

// Dark water inside a stone wall, with moonlight on its ripples.
fn water(point: Vec2, edge: F32, time: F32, lens: Lens) -> Rgb {
  swell = noise(point * vec2(0.25, 0.7) - vec2(0, time * 0.5))
  chop = noise(point * vec2(0.6, 1.9) + vec2(time * 0.2, -time))
  shine = smoothstep(0.4, 0.8, swell * chop) * 0.9 + swell * 0.04
  surface = rgb(0.001, 0.006, 0.018) + rgb(0.08, 0.25, 0.4) * (shine * smoothstep(0, -2.5, edge))
  surface.mix(stone * 0.6, lens.cover(-edge - 0.4))
}

// It has banks only at its sides. At each end it runs into the shadow of a bridge, between the
// piers, unless that end is the field's edge.
fn river(point: Vec2, at: Vec2, half_size: Vec2, time: F32, lens: Lens) -> Rgb {
  bank = abs(at.x) - half_size.x
  end = point.y - at.y + (if at.y < 0 { -half_size.y } else { half_size.y })
  to_bridge = if 1 < end < F32(grid.height - 1) { half_size.y - abs(at.y) } else { 99 }
  pier = abs(abs(at.x) - 2.7) * 1.3 + to_bridge - 1.1
  surface = water(point, bank, time, lens) + rgb(0.002, 0.02, 0.07) * smoothstep(-0.4, -3, bank)
  (surface * (0.15 + smoothstep(0, 1.6, to_bridge) * 0.85)).mix(
    sandstone * 0.5,
    lens.cover(pier * 0.6),
  )
}

// A low wall of dressed stone, with a lantern at each end and over each pier.
fn parapet(at: Vec2, half_length: F32, lens: Lens) -> Rgb {
  joint = outline((fract(at.x / 1.35) - 0.5) * 1.35, 0.08)
  along = min(abs(abs(at.x) - 2.7), abs(abs(at.x) - half_length + 0.55))
  lantern = vec2(along, at.y).length()
  wall = sandstone * (1 - at.y * 0.9) * (1 - lens.cover(joint) * 0.6)
  wall.mix(rgb(4, 2.8, 1), lens.cover(lantern - 0.28))
}

// An empty road, with a striped barrier across each end and a no-entry sign between them.
fn shut_road(at: Vec2, half_length: F32, time: F32, lens: Lens) -> Rgb {
  (red, white) = (rgb(1.5, 0.02, 0.02), gray(1.6))
  center_line = max(outline(at.y, 0.16), (abs(fract(at.x / 2) - 0.5) - 0.25) * 2)
  barrier = outline(half_length - abs(at.x) - 0.75, 1.3)
  stripe = lens.cover((abs(fract((at.x + at.y) / 2) - 0.5) - 0.25) * 1.4)
  gray(0.025 + noise(at * 3) * 0.01)
    .mix(gray(0.3), lens.cover(center_line))
    .mix(white.mix(red, stripe), lens.cover(barrier))
    .mix(red * (1 + sin(time * 3) * 0.25), lens.cover(at.length() - 2.2))
    .mix(white, lens.cover(box(at, vec2(1.5, 0.38), 0.05)))
}

// A fluted column on a square plinth.
fn column(at: Vec2, edge: F32, lens: Lens) -> Rgb {
  shaft = at.length() - 1.45 - sin(at.y.atan2(at.x) * 12) * 0.07
  shadow = smoothstep(0.9, 1.9, (at - 0.3).length())
  plinth = stone * (0.12 + shadow * 0.3 + lens.cover(-edge - 0.2) * 0.3)
  plinth.mix(stone * (1.5 - (at.x + at.y) * 0.4), lens.cover(shaft))
}
