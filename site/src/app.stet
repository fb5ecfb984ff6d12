// The page: it steps the round 60 times a second, and draws it on each frame.
import browser
import gpu
import graphics
import shading { Vec2, vec2 }
import ./art/scene
import ./game { Game }
import ./hand { Touch }
import ./lens { Lens }

const step_seconds = 1.0 / 60.0

var has_gpu: Bool? = none
var pointer: Pointer? = none

// `uv` runs from (0, 0) to (1, 1) across the canvas.
data Pointer { uv: Vec2, is_pressed: Bool }

fn follow(event: PointerEvent, is_pressed: Bool) {
  uv = vec2(F32(event.x / max(event.width, 1.0)), F32(event.y / max(event.height, 1.0)))
  @pointer = Pointer { uv, is_pressed }
}

// A browser may take its GPU away, as after a long sleep, and then have none for a while.
task find_gpu {
  loop {
    @has_gpu = await gpu.start()
    if @has_gpu == true {
      await gpu.lost()
      @has_gpu = none
    }

    await sleep(2s)
  }
}

// Nothing is kept on the GPU between frames, so a round only pauses while the GPU is away.
fn play(canvas: HTMLCanvasElement) {
  var game = Game()
  var last_frame = await Window.next_frame(), unspent = step_seconds / 4.0
  loop {
    now = await Window.next_frame()

    // Steps are all the same length. A hidden tab gets no frames, so the gap is limited.
    unspent = min(unspent + (now - last_frame) / 1000.0, 6.25 * step_seconds)
    last_frame = now
    if @has_gpu != true { continue }

    graphics.resize_to_display(canvas)
    lens = Lens(vec2(F32(canvas.width), F32(canvas.height)))
    touch = @pointer.map(it => Touch { at: lens.point_under(it.uv), is_pressed: it.is_pressed })
    while unspent >= step_seconds {
      game.step(touch, F32(step_seconds))
      unspent -= step_seconds
    }

    scene.draw(canvas, game.round, lens)
  }
}

view Page() {
  <main>
    <canvas
      role="img"
      aria-label="A crowd of tiles, which glow where they have just moved."
      on.mount={await play(element)}
      on.pointerdown={follow(event, true)}
      on.pointermove={follow(event, @pointer?.is_pressed == true)}
      on.pointerup={follow(event, false)}
      on.pointerleave={@pointer = none}
      on.pointercancel={@pointer = none}
    ></canvas>
    if @has_gpu == false { <p>"This page needs WebGPU."</p> }
  </main>
}
