// The paint on the road: the bay, and a dashed line that shows a shortest way to it.
import shading { Quad, Rgba, Vec2, fract, rgb, transparent, vec2 }
import ../field { Field, ambulance_at, bay }
import ../lens { Lens }
import ./ambulance { half_size }
import ./shapes { box, outline }

const paint = rgb(0.5, 1.2, 0.9)
pub const bay_center = ambulance_at(bay).center()

pub fn bay_quad(center: Vec2) -> Quad { Quad.rectangle(center, half_size * 2 + 1, 0) }

pub fn bay_color(center: Vec2, point: Vec2, lens: Lens) -> Rgba {
  paint.with_alpha(lens.cover(outline(box(point - center, half_size, 0.2), 0.22)))
}

// The part of the line that one move takes the ambulance's center along. `to_go` is the moves
// that are left before it.
pub data Stretch { from: Vec2, to: Vec2, to_go: F32 }

pub fn line(field: Field) -> List<Stretch> {
  centers = field.way_to_bay().map(place => ambulance_at(place).center())
  moves = centers.size - 1
  List.filled_by(moves, k => Stretch {
    from: centers[k],
    to: centers[k + 1],
    to_go: F32(moves - k),
  })
}

pub fn Stretch.quad(self) -> Quad { Quad.square(@from.mix(@to, 0.5), 0.5) }

// The dashes are counted back from the bay, so that they stay put as the ambulance comes along.
// They leave room for the ambulance and its lamps, and for the bay.
pub fn Stretch.color_at(self, point: Vec2, ambulance: Vec2, lens: Lens) -> Rgba {
  along = (point - @from).dot(@to - @from)
  is_dash = fract((along + 1.5 - @to_go) / 3) < 0.4
  is_in_view = box(point - ambulance, half_size + vec2(2, 1), 0) > 0
    and box(point - bay_center, half_size, 0) > 0
  if not is_dash or not is_in_view { return transparent }

  // A dark edge keeps it clear over the glowing tiles, which crowd round the ambulance.
  distance = shapes.segment(point, @from, @to)
  (paint * lens.cover(distance - 0.09)).with_alpha(lens.cover(distance - 0.22) * 0.75)
}
