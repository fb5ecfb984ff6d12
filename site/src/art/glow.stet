// A blurred picture of the crowd's heat, which lights everything else.
import gpu
import graphics { Frame, Texture }
import shading { Camera2d, Rgb, Rgba, Vec2, transparent, vec2 }
import ../grid
import ./quads
import ./tiles { Tile }

// It has a pixel for each cell of the field, and for a border that's too wide for light to cross.
const border = 8
const width = grid.width + border * 2
const height = grid.height + border * 2

const camera = Camera2d {
  top_left: vec2(-F32(border), -F32(border)),
  size: vec2(F32(width), F32(height)),
}

pub type Glow { texture: Texture }

pub fn Glow.new(edit frame: Frame, crowd: gpu.Buffer<Tile>) -> Glow {
  texture = frame.render_to_texture(width, height, transparent, (edit pass) => {
    pass.camera = camera
    quads.draw(edit pass, crowd, :sum, tile => tile.glow_quad(), (at, tile) => tile.glow_at(at))
  })

  Glow { texture }
}

pub fn Glow.color_at(self, at: Vec2) -> Rgb { @sample(at).rgb() }

// The share of the tiles round about that have moved lately.
pub fn Glow.thaw_at(self, at: Vec2) -> F32 { @sample(at).a }

fn Glow.sample(self, at: Vec2) -> Rgba { @texture.sample((at - camera.top_left) / camera.size) }
