// Draws a round, from the ground up.
import browser
import gpu
import graphics { Frame, RenderPass, Texture }
import shading { Camera2d, Rgb, Rgba, Vec2, black, exp, rgb, transparent, vec2 }
import ../grid
import ../lens { Lens }
import ../round { Round }
import ./quads
import ./tiles { Tile }

const ground = rgb(0.002, 0.003, 0.008)

// The glow is drawn for the whole field and a border, at one pixel to a cell.
const glow_width = grid.width + 16
const glow_height = grid.height + 16

const glow_camera = Camera2d {
  top_left: vec2(-8, -8),
  size: vec2(F32(glow_width), F32(glow_height)),
}

pub fn draw(canvas: HTMLCanvasElement, round: Round, lens: Lens) {
  var frame = Frame.new(canvas)
  crowd = gpu.Buffer.of(tiles.of(round.crowd))
  glow = frame.render_to_texture(glow_width, glow_height, transparent, (edit pass) => {
    pass.camera = glow_camera
    quads.draw(edit pass, crowd, :sum, tile => tile.glow_quad(), (at, tile) => tile.glow_at(at))
  })

  (width, height) = if lens.is_turned {
    (frame.height, frame.width)
  } else {
    (frame.width, frame.height)
  }

  picture = frame.render_to_texture(width, height, ground.opaque(), (edit pass) => {
    pass.camera = lens.camera
    draw_tiles(edit pass, crowd, glow, round.crowd.time, lens)
  })

  frame.render_to_screen(black, (edit pass) => pass.fill(pixel => {
    haze = glow_at(glow, lens.point_under(pixel.uv)).rgb() * 0.05
    lit = pixel.sample(picture, lens.unturn(pixel.uv)).rgb() + haze
    lit.map(expose)
  }))
}

fn draw_tiles(
  edit pass: RenderPass,
  crowd: gpu.Buffer<Tile>,
  glow: Texture,
  time: F32,
  lens: Lens,
) {
  quads.draw(
    edit pass,
    crowd,
    :alpha,
    tile => tile.quad(),
    (at, tile) => {
      nearby = glow_at(glow, tile.cell)
      color = tile.color_at(at, nearby.a, time, lens)
      (color.rgb() + nearby.rgb() * 0.3).with_alpha(color.a)
    },
  )
}

fn glow_at(glow: Texture, at: Vec2) -> Rgba {
  glow.sample((at - glow_camera.top_left) / glow_camera.size)
}

// Bright light fades toward white, as it does on film.
fn expose(light: F32) -> F32 { 1 - exp(light * -1.25) }
