// The page: it steps the round 60 times a second, and draws it on each frame.
import browser
import gpu
import graphics
import shading { vec2 }
import ./art/scene
import ./lens { Lens }
import ./round { Round }

const step_seconds = 1.0 / 60.0

var has_gpu: Bool? = none

// A browser may take its GPU away, as after a long sleep, and then have none for a while.
task find_gpu {
  loop {
    @has_gpu = await gpu.start()
    if @has_gpu == true {
      await gpu.lost()
      @has_gpu = none
    }

    await sleep(2s)
  }
}

// Nothing is kept on the GPU between frames, so a round only pauses while the GPU is away.
fn play(canvas: HTMLCanvasElement) {
  var round = Round(:market, 1)
  var last_frame = await Window.next_frame(), unspent = step_seconds / 4.0
  loop {
    now = await Window.next_frame()

    // Steps are all the same length. A hidden tab gets no frames, so the gap is limited.
    unspent = min(unspent + (now - last_frame) / 1000.0, 6.25 * step_seconds)
    last_frame = now
    if @has_gpu != true { continue }

    graphics.resize_to_display(canvas)
    while unspent >= step_seconds {
      round.step(F32(step_seconds))
      unspent -= step_seconds
    }

    scene.draw(canvas, round, Lens(vec2(F32(canvas.width), F32(canvas.height))))
  }
}

view Page() {
  <main>
    <canvas
      role="img"
      aria-label="A crowd of tiles, which glow where they have just moved."
      on.mount={await play(element)}
    ></canvas>
    if @has_gpu == false { <p>"This page needs WebGPU."</p> }
  </main>
}
