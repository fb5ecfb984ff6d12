// Draws a round, from the ground up.
import browser
import gpu
import graphics { Frame, RenderPass }
import shading { black, exp, rgb }
import ../lens { Lens }
import ../round { Round }
import ./ambulance { Ambulance, Flash }
import ./glow { Glow }
import ./quads
import ./rings
import ./road
import ./scenery { Prop }
import ./tiles { Tile }

const ground = rgb(0.002, 0.003, 0.008)

pub fn draw(canvas: HTMLCanvasElement, round: Round, lens: Lens) {
  var frame = Frame.new(canvas)
  crowd = gpu.Buffer.of(tiles.of(round.crowd))
  light = Glow(edit frame, crowd)
  (width, height) = if lens.is_turned {
    (frame.height, frame.width)
  } else {
    (frame.width, frame.height)
  }

  picture = frame.render_to_texture(width, height, ground.opaque(), (edit pass) => {
    pass.camera = lens.camera
    draw_tiles(edit pass, round, crowd, light, lens)
    draw_scenery(edit pass, round, light, lens)
    draw_road(edit pass, round, lens)
    draw_ambulance(edit pass, round, lens)
    draw_rings(edit pass, round, lens)
  })

  frame.render_to_screen(black, (edit pass) => pass.fill(pixel => {
    haze = light.color_at(lens.point_under(pixel.uv)) * 0.018
    (pixel.sample(picture, lens.unturn(pixel.uv)).rgb() + haze).map(expose)
  }))
}

// Bright light fades toward white, as it does on film.
fn expose(light: F32) -> F32 { 1 - exp(light * -1.25) }

fn draw_tiles(
  edit pass: RenderPass,
  round: Round,
  crowd: gpu.Buffer<Tile>,
  light: Glow,
  lens: Lens,
) {
  (hand, time, parked) = (round.hand, F32(round.crowd.time), round.parked)
  vehicle = Ambulance.of(round)
  quads.draw(
    edit pass,
    crowd,
    :alpha,
    still => still.shivering(hand.urge_at(still.cell), time).quad(),
    (at, still) => {
      tile = still.shivering(hand.urge_at(still.cell), time)
      own = tile.color_at(at, light.thaw_at(tile.cell), time, lens)

      // A hot tile takes little of the ambulance's light, which would bleach it.
      beams = vehicle.light_at(at) * (0.5 / (1 + own.r * 3))
      shed = light.color_at(tile.cell) * 0.25 + rings.welcome_at(tile.cell, parked)
      (own.rgb() + beams + shed).with_alpha(own.a)
    },
  )
}

fn draw_scenery(edit pass: RenderPass, round: Round, light: Glow, lens: Lens) {
  time = F32(round.crowd.time)
  props = gpu.Buffer.of(round.district.fixtures().map(Prop.of))
  quads.draw(
    edit pass,
    props,
    :alpha,
    prop => prop.quad(),
    (at, prop) => {
      color = prop.color_at(at, time, lens)
      (color.rgb() + light.color_at(at) * 0.15).with_alpha(color.a)
    },
  )
}

fn draw_road(edit pass: RenderPass, round: Round, lens: Lens) {
  (line, vehicle) = (gpu.Buffer.of(road.line(round.crowd.field)), round.shown_center)
  quads.draw(edit pass, line, :alpha, it => it.quad(), (at, it) => it.color_at(at, vehicle, lens))

  bays = gpu.Buffer.of([road.bay_center])
  quads.draw(edit pass, bays, :alpha, road.bay_quad, (at, it) => road.bay_color(it, at, lens))
}

fn draw_ambulance(edit pass: RenderPass, round: Round, lens: Lens) {
  vehicles = gpu.Buffer.of([Ambulance.of(round)])
  quads.draw(edit pass, vehicles, :alpha, it => it.quad(), (at, it) => it.color_at(at, lens))

  flashes = gpu.Buffer.of([Flash.of(round)])
  quads.draw(edit pass, flashes, :add, it => it.quad(), (at, it) => it.color_at(at))

  lamps = gpu.Buffer.of(ambulance.lamps(round.crowd.field))
  quads.draw(edit pass, lamps, :alpha, it => it.quad(), (at, it) => it.color_at(at, lens))
}

fn draw_rings(edit pass: RenderPass, round: Round, lens: Lens) {
  waves = gpu.Buffer.of([round.siren])
  quads.draw(edit pass, waves, :add, rings.siren_quad, (at, it) => rings.siren_color(it, at, lens))

  (hands, time) = (gpu.Buffer.of([round.hand]), F32(round.crowd.time))
  quads.draw(
    edit pass,
    hands,
    :add,
    rings.hand_quad,
    (at, it) => rings.hand_color(it, at, time, lens),
  )
}
