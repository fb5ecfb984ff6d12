// Draws thousands of small quads as one list of triangles. `draw_quads` makes an instance of each,
// which takes seconds for a frame on the software GPU that the tests use.
import gpu
import graphics { Blend, RenderPass }
import shading { Quad, Rgba, Vec2 }

// `color` is given the pixel's place in the camera's units.
pub fn draw<T: Plain>(
  edit pass: RenderPass,
  items: gpu.Buffer<T>,
  blend: Blend,
  place: pure fn(T) -> Quad,
  color: pure fn(Vec2, T) -> Rgba,
) {
  camera = pass.camera
  pass.draw(
    :triangles,
    items.size * 6,
    1,
    blend,
    (vertex, _) => {
      item = try items.items().get(vertex / 6)
      at = corner(place(item), vertex % 6)
      (camera.project(at), (at, item))
    },
    (_, (at, item), _) => color(at, item),
  )
}

// The six corners of a quad's two triangles.
fn corner(quad: Quad, number: Int) -> Vec2 {
  across = if number is 1 | 4 | 5 { quad.across } else { -quad.across }
  down = if number is 2 | 3 | 5 { quad.down } else { -quad.down }
  quad.center + across + down
}
