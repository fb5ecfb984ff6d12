// The tiles. A lively one is a round, glowing bead. As it cools it squares off, until it has all
// but fused with its neighbors into ice.
import shading {
  Quad, Rgb, Rgba, Vec2, direction, mix, noise, rgb, saturate, sin, smoothstep, vec2,
}
import ../crowd { Crowd, Urge, lag_after }
import ../grid { Spot }
import ../lens { Lens }
import ./heat
import ./shapes

const glow_radius: F32 = 4.5

// A yellow glow would turn gray over the blue ice, so it's redder than the tiles are.
const glow_color = rgb(2.6, 0.3, 0.22)

// `age` is how many seconds ago it last moved. The GPU works out all that follows from that.
pub data Tile { cell: Vec2, lag: Vec2, age: F32, grain: F32 }

pub fn of(crowd: Crowd) -> List<Tile> {
  var tiles = List<Tile>()
  for index, mark in crowd.marks {
    spot = Spot.at_index(index)
    if crowd.field.at(spot) != :tile { continue }
    age = crowd.age_of(mark)
    tiles.push(Tile { cell: spot.center(), lag: mark.lag, age, grain: mark.grain })
  }

  tiles
}

fn Tile.center(self) -> Vec2 { @cell + lag_after(@lag, @age) }

// The same tile, shivering as hard as it's urged. That shows where the crowd is being stirred,
// even if nothing there has room to hop.
pub fn Tile.shivering(self, urge: Urge, time: F32) -> Tile {
  amount = min(urge.vigor / 1500, 0.09)
  Tile { ..self, cell: @cell + direction(time * (20 + @grain * 14) + @grain * 700) * amount }
}

pub fn Tile.quad(self) -> Quad { Quad.square(@center(), 0.5) }

// `thaw` is the share of the tiles round about that have moved lately.
pub fn Tile.color_at(self, at: Vec2, thaw: F32, time: F32, lens: Lens) -> Rgba {
  (offset, warmth) = (at - @center(), heat.of_age(@age))
  half_size = mix(0.48, 0.43, smoothstep(0, 0.6, warmth))
  edge = shapes.box(offset, vec2(half_size, half_size), mix(0.08, 0.36, warmth * warmth))
  bevel = smoothstep(-0.2, 0, edge) * -(offset.x + offset.y * 1.5)
  rounding = 1 - smoothstep(-0.3, 0.05, edge) * warmth * 0.6
  surface = heat.color(warmth).mix(@ice(thaw, time), smoothstep(0.06, 0, warmth))
  (surface * rounding * (0.88 + @grain * 0.24 + bevel * 0.6)).with_alpha(lens.cover(edge))
}

// A continent is dark along its shore and paler inland, where a tile glints now and then.
fn Tile.ice(self, thaw: F32, time: F32) -> Rgb {
  inland = smoothstep(0.45, 0, thaw)
  drifts = noise(@cell * 0.07) * 0.65 + noise(@cell * 0.23) * 0.35
  glint = saturate(sin(time * 0.35 + @grain * 900)).powi(600) * smoothstep(0.8, 1, @grain)
  heat.color(0).mix(rgb(0.025, 0.15, 0.24), inland * (0.12 + drifts * drifts * 0.9 + glint))
}

pub fn Tile.glow_quad(self) -> Quad {
  Quad.square(@center(), if heat.of_age(@age) > 0 { glow_radius } else { 0 })
}

// The light that the tile sheds, with its part of the thaw as the alpha. Over a whole patch of
// tiles, the shares add up to 1.
pub fn Tile.glow_at(self, at: Vec2) -> Rgba {
  warmth = heat.of_age(@age)
  share = smoothstep(glow_radius, 0, (at - @center()).length()) / 19
  (glow_color * warmth.powi(3)).with_alpha(smoothstep(0, 0.1, warmth)) * share
}
