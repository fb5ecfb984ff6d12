// Which part of the field the canvas shows. The field's units are cells.
import shading { Camera2d, Vec2, mix, vec2 }
import ./field { ambulance_length }
import ./grid { Heading }

const field_size = vec2(F32(grid.width), F32(grid.height))
const margin: F32 = 1

// How much of the field's length a close-up shows.
const close_share: F32 = 0.42

// On a tall canvas the picture `is_turned`, so that the ambulance drives up it. `pixels` is the
// size of the picture before it's turned.
pub data Lens { camera: Camera2d, pixels: Vec2, is_turned: Bool }

// As `closeness` goes from 0 to 1, the lens closes in from the whole field on `subject`.
pub fn Lens.new(canvas: Vec2, closeness: F32 = 0, subject: Vec2 = Vec2.zero()) -> Lens {
  is_turned = canvas.y > canvas.x
  pixels = if is_turned { vec2(canvas.y, canvas.x) } else { canvas }
  whole = field_size + margin * 2
  size = pixels * ((whole / pixels).max_abs_component() * mix(1, close_share, closeness))

  // The lens stops at the field's edges.
  leeway = ((whole - size) / 2).max(Vec2.zero())
  off_center = (subject - field_size / 2).max(-leeway).min(leeway)
  Lens {
    camera: Camera2d { top_left: (field_size - size) / 2 + off_center, size },
    pixels,
    is_turned,
  }
}

// A point of the canvas as a point of the unturned picture. Both run from (0, 0) to (1, 1).
pub fn Lens.unturn(self, uv: Vec2) -> Vec2 {
  if @is_turned { vec2(1 - uv.y, uv.x) } else { uv }
}

// The way that a heading of the field points on the screen, where north is up.
pub table on_screen(heading: Heading, is_turned: Bool) -> Heading {
  _      | false => heading
  :east  | true  => :north
  :south | true  => :east
  :west  | true  => :south
  :north | true  => :west
}

pub fn Lens.point_under(self, uv: Vec2) -> Vec2 { @camera.top_left + @unturn(uv) * @camera.size }

// How many cells the canvas shows, across and down.
pub fn Lens.span(self) -> Vec2 {
  if @is_turned { vec2(@camera.size.y, @camera.size.x) } else { @camera.size }
}

// How much of a cell one pixel spans.
pub fn Lens.pixel(self) -> F32 { @camera.size.x / @pixels.x }

// How much of a pixel a shape covers, given the pixel's distance outside the shape.
pub fn Lens.cover(self, distance: F32) -> F32 { shading.saturate(0.5 - distance / @pixel()) }

// Eases between the two views, and follows the ambulance's nose too gently to jerk at each move.
pub data Zoom { closeness: F32 = 0, nose: Vec2 = vec2(0, field_size.y / 2) }

pub fn Zoom.follow(edit self, ambulance: Vec2, is_close_up: Bool, seconds: F32) {
  @closeness = mix(@closeness, if is_close_up { 1 } else { 0 }, seconds * 6)
  @nose = @nose.mix(ambulance + vec2(F32(ambulance_length) / 2, 0), seconds * 2)
}

pub fn Zoom.lens(self, canvas: Vec2) -> Lens { Lens(canvas, closeness: @closeness, subject: @nose) }

test "the whole field fits the canvas, in square cells" {
  canvas = each(vec2(1280, 700), vec2(2000, 500), vec2(390, 700), vec2(600, 600))
  lens = Lens(canvas)
  (near, far) = (lens.camera.top_left, lens.camera.top_left + lens.camera.size)
  expect near.x < 0 and near.y < 0 and far.x > 128 and far.y > 72
  expect (lens.camera.size.y / lens.pixels.y - lens.pixel()).abs() < 0.0001
}

test "on a tall canvas, the start is at the bottom" {
  lens = Lens(vec2(370, 650))
  expect (lens.point_under(vec2(0.5, 1)) - vec2(-1, 36)).length() < 0.01
  expect (lens.point_under(vec2(0, 0)) - vec2(129, -1)).length() < 0.01
}

test "going a heading's way on the screen goes that heading on the field" (heading: Heading) {
  (lens, middle) = (Lens(each(vec2(1280, 700), vec2(390, 700))), vec2(0.5, 0.5))
  along = middle + on_screen(heading, lens.is_turned).vector() * 0.1
  moved = lens.point_under(along) - lens.point_under(middle)
  expect (moved.normalize_or_zero() - heading.vector()).length() < 0.01
}

test "a close-up is centered on its subject, until it meets the edge" {
  middle = Lens(vec2(1300, 740), closeness: 1, subject: vec2(50, 36))
  expect (middle.point_under(vec2(0.5, 0.5)) - vec2(50, 36)).length() < 0.01
  edge = Lens(vec2(1300, 740), closeness: 1, subject: vec2(13, 36))
  expect (edge.point_under(vec2(0, 0.5)) - vec2(-1, 36)).length() < 0.01
}

test "a close-up follows the ambulance in every direction" {
  ambulance = each(vec2(40, 20), vec2(40, 55), vec2(90, 36))
  var zoom = Zoom { nose: vec2(64, 36) }
  for _ in 0..300 { zoom.follow(ambulance, true, 1.0 / 60) }
  middle = zoom.lens(each(vec2(1300, 740), vec2(370, 650))).point_under(vec2(0.5, 0.5))
  expect (middle - ambulance - vec2(4.5, 0)).length() < 0.01
}
