// The ambulance from above, the light that it throws, and the lamps and the horn's flash on its
// leading side.
import shading { Quad, Rgb, Rgba, Vec2, direction, exp, gray, rgb, saturate, sin, smoothstep, vec2 }
import ../field { Cell, Field, ambulance_breadth, ambulance_length }
import ../lens { Lens }
import ../round { Round }
import ./shapes { box }

pub const half_size = vec2(F32(ambulance_length), F32(ambulance_breadth)) / 2
const paint_red = rgb(1.1, 0.02, 0.02)
const beacon_red = rgb(1, 0.04, 0.05)
const beacon_blue = rgb(0.04, 0.25, 1)

// How far forward of the center the beacons are.
const beacon_x: F32 = 1.5

pub data Ambulance { center: Vec2, time: F32 }

pub fn Ambulance.of(round: Round) -> Ambulance {
  Ambulance { center: round.shown_center, time: F32(round.crowd.time) }
}

pub fn Ambulance.quad(self) -> Quad { Quad.rectangle(@center, half_size * 2 + 2, 0) }

pub fn Ambulance.color_at(self, point: Vec2, lens: Lens) -> Rgba {
  // It's the same on both sides, apart from its beacons.
  at = vec2(point.x - @center.x, (point.y - @center.y).abs())
  cabin = box(at - vec2(-1.2, 0), vec2(3.2, 1.88), 0.35)
  cab = box(at - vec2(2.6, 0), vec2(1.8, 1.68), 0.75)
  beacon = box(at - vec2(beacon_x, 0.8), vec2(0.3, 0.7), 0.2)
  color = cab_color(at, cab, lens)
    .mix(cabin_color(at, cabin, lens), lens.cover(cabin))
    .mix(@beacon_color(point.y < @center.y), lens.cover(beacon))

  // A shadow sets it off from the brightest tiles.
  edge = min(cabin, cab)
  (color * lens.cover(edge)).with_alpha(max(lens.cover(edge), smoothstep(0.7, 0, edge) * 0.95))
}

fn cabin_color(at: Vec2, edge: F32, lens: Lens) -> Rgb {
  stripe = box(at - vec2(-1.3, 1.5), vec2(2.7, 0.13), 0.05)
  markings = min(stripe, shapes.cross(at - vec2(-1.5, 0), 1.1))
  gray(2.2).mix(paint_red, lens.cover(markings)) * smoothstep(0.2, -0.3, edge)
}

fn cab_color(at: Vec2, edge: F32, lens: Lens) -> Rgb {
  windshield = box(at - vec2(3.1 - at.y * at.y * 0.12, 0), vec2(0.42, 1.4), 0.2)
  headlight = (at - vec2(4.2, 1.15)).length() - 0.3
  (gray(1.5) * smoothstep(0.2, -0.4, edge))
    .mix(rgb(0.01, 0.04, 0.09), lens.cover(windshield))
    .mix(rgb(6, 5, 2), lens.cover(headlight))
}

fn Ambulance.beacon_color(self, is_left: Bool) -> Rgb {
  swing = sin(@time * 5) * 2
  if is_left { beacon_blue * (3 + swing) } else { beacon_red * (3 - swing) }
}

// A red beam and a blue one sweep round, and the headlights shine ahead.
pub fn Ambulance.light_at(self, point: Vec2) -> Rgb {
  away = point - @center - vec2(beacon_x, 0)
  facing = away.normalize_or_zero().dot(direction(@time * 2.5))
  beams = beacon_blue * saturate(facing).powi(6) + beacon_red * (saturate(-facing).powi(6) * 0.6)
  ahead = point.x - @center.x - half_size.x
  headlights =
    smoothstep(-0.3, 0.5, ahead) * smoothstep(2.6 + max(ahead, 0) * 0.3, 0.5, away.y.abs())
  beams * exp(away.length() * -0.2) + rgb(0.2, 0.4, 0.42) * (headlights * exp(ahead.abs() * -0.16))
}

// A lamp in one of the cells that have to be empty for the ambulance to move.
pub data Lamp { center: Vec2, cell: Cell }

pub fn lamps(field: Field) -> List<Lamp> {
  // There's a lamp for each cell of the leading side, and it shows what's in that cell.
  claim result.size
    == if field.has_arrived() { 0 } else if field.heading is :east | :west { 4 } else { 9 }
  claim every k, lamp in result { lamp.cell == field.at(field.leading_side()[k]) }

  if field.has_arrived() { return [] }
  field.leading_side().map(spot => Lamp { center: spot.center(), cell: field.at(spot) })
}

pub fn Lamp.quad(self) -> Quad { Quad.square(@center, 0.6) }

// A clear cell has a green lamp in it, and a tile that's in the way has a red one. A wall or the
// edge has an amber cross.
pub fn Lamp.color_at(self, point: Vec2, lens: Lens) -> Rgba {
  at = point - @center
  if @cell == :wall {
    cross = shapes.cross(vec2(at.x + at.y, at.x - at.y) * 0.707, 0.46)
    return (rgb(2.6, 1.1, 0.02) * lens.cover(cross)).with_alpha(
      lens.cover(box(at, vec2(0.5, 0.5), 0))
    )
  }

  color = if @cell == :gap { rgb(0.05, 2.2, 0.5) } else { rgb(2, 0.03, 0.03) }
  (color * lens.cover(at.length() - 0.27)).with_alpha(lens.cover(at.length() - 0.4))
}

const flash_seconds: F32 = 0.5

// A bar of light along the side that led when the horn sounded. It goes with the ambulance, which
// may move at once. `strength` fades from 1 to 0.
pub data Flash { center: Vec2, half_size: Vec2, strength: F32 }

pub fn Flash.of(round: Round) -> Flash {
  out = round.horn.heading.vector()
  Flash {
    center: round.shown_center + out * (half_size + 0.5),
    half_size: if out.y == 0 { vec2(0.5, half_size.y) } else { vec2(half_size.x, 0.5) },
    strength: saturate(1 - F32(round.horn.recharge.age) / flash_seconds),
  }
}

pub fn Flash.quad(self) -> Quad { Quad.rectangle(@center, @half_size * 2 + 2, 0) }

// It's white, since the tiles that it shoos glow yellow.
pub fn Flash.color_at(self, point: Vec2) -> Rgba {
  glare = smoothstep(1, 0, box(point - @center, @half_size, 0.4)).powi(4)
  gray(5).with_alpha(glare * @strength * @strength)
}
