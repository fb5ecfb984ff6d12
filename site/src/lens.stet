// Which part of the field the canvas shows. The field's units are cells.
import shading { Camera2d, Vec2, vec2 }
import ./grid

const field_size = vec2(F32(grid.width), F32(grid.height))
const margin: F32 = 1

// On a tall canvas the picture `is_turned`, so that the ambulance drives up it. `pixels` is the
// size of the picture before it's turned.
pub data Lens { camera: Camera2d, pixels: Vec2, is_turned: Bool }

pub fn Lens.new(canvas: Vec2) -> Lens {
  is_turned = canvas.y > canvas.x
  pixels = if is_turned { vec2(canvas.y, canvas.x) } else { canvas }
  size = pixels * ((field_size + margin * 2) / pixels).max_abs_component()
  Lens { camera: Camera2d { top_left: (field_size - size) / 2, size }, pixels, is_turned }
}

// A point of the canvas as a point of the unturned picture. Both run from (0, 0) to (1, 1).
pub fn Lens.unturn(self, uv: Vec2) -> Vec2 {
  if @is_turned { vec2(1 - uv.y, uv.x) } else { uv }
}

pub fn Lens.point_under(self, uv: Vec2) -> Vec2 { @camera.top_left + @unturn(uv) * @camera.size }

// How much of a cell one pixel spans.
pub fn Lens.pixel(self) -> F32 { @camera.size.x / @pixels.x }

// How much of a pixel a shape covers, given the pixel's distance outside the shape.
pub fn Lens.cover(self, distance: F32) -> F32 { shading.saturate(0.5 - distance / @pixel()) }

test "the whole field fits the canvas, in square cells" {
  canvas = each(vec2(1280, 700), vec2(2000, 500), vec2(390, 700), vec2(600, 600))
  lens = Lens(canvas)
  (near, far) = (lens.camera.top_left, lens.camera.top_left + lens.camera.size)
  expect near.x < 0 and near.y < 0 and far.x > 128 and far.y > 72
  expect (lens.camera.size.y / lens.pixels.y - lens.pixel()).abs() < 0.0001
}

test "on a tall canvas, the start is at the bottom" {
  lens = Lens(vec2(370, 650))
  expect (lens.point_under(vec2(0.5, 1)) - vec2(-1, 36)).length() < 0.01
  expect (lens.point_under(vec2(0, 0)) - vec2(129, -1)).length() < 0.01
}
