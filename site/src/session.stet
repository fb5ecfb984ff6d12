// Runs the game in the page: it passes input on, steps it 60 times a second, and draws each frame.
import browser
import gpu
import graphics
import shading { Vec2, vec2 }
import ./art/scene
import ./game { Game, Order }
import ./grid { Heading }
import ./hand { Touch }
import ./lens { Lens, Zoom }
import ./records
import ./status { Status }

const step_seconds = 1.0 / 60.0

// The keys work a pointer of their own, with an id that no browser gives out. Until it's pressed,
// it goes this many cells in a second.
const keyboard_id = -2
const keyboard_speed: F32 = 30

pub var has_gpu: Bool? = none
pub var latest: Status? = none
pub var is_close_up = false
pub var is_turned = false
pub var is_paused = false
var inputs: List<Input> = []
var pointer: Pointer? = none
var held_arrows = Set<Heading>()

// `uv` runs from (0, 0) to (1, 1) across the canvas.
data Pointer { id: Int, uv: Vec2, is_pressed: Bool }

// What has come since the last frame. A press needs the next one's lens to find it on the field.
type Input = order(Order) | press(uv: Vec2)

pub fn give(order: Order) { @inputs.push(:order(order)) }

pub fn set_paused(is_paused: Bool) { @is_paused = is_paused }

pub fn toggle_close_up() { @is_close_up = not @is_close_up }

// The other buttons open menus, after which their release is never reported.
pub fn press(event: PointerEvent) {
  if event.button == 0 and not is_second_pointer(event.id) { @inputs.push(:press(uv_of(event))) }
  follow(event, event.button == 0)
}

pub fn move_pointer(event: PointerEvent) { follow(event, @pointer?.is_pressed == true) }

pub fn release(event: PointerEvent) { follow(event, false) }

pub fn lose_pointer(event: PointerEvent) {
  if not is_second_pointer(event.id) { @pointer = none }
}

fn follow(event: PointerEvent, is_pressed: Bool) {
  if is_second_pointer(event.id) { return }
  @pointer = Pointer { id: event.id, uv: uv_of(event), is_pressed }
}

fn uv_of(event: PointerEvent) -> Vec2 {
  vec2(F32(event.x / max(event.width, 1.0)), F32(event.y / max(event.height, 1.0)))
}

fn is_second_pointer(id: Int) -> Bool {
  @pointer is some(held) and held.is_pressed and held.id != id
}

table arrow_of(key: Str) -> Heading? {
  "ArrowRight" => :east
  "ArrowDown"  => :south
  "ArrowLeft"  => :west
  "ArrowUp"    => :north
  else         => none
}

// The arrows move the pointer, and the space bar is its button.
pub fn press_key(event: KeyEvent) {
  (arrow, is_button) = (arrow_of(event.key), event.key == " ")
  if (arrow is none and not is_button) or event.ctrl or event.alt or event.meta { return }
  event.prevent_default()
  if is_second_pointer(keyboard_id) { return }

  was_pressed = @pointer?.is_pressed == true
  uv = @pointer?.uv else vec2(0.5, 0.5)
  if is_button and not was_pressed { @inputs.push(:press(uv)) }
  if arrow is some(heading) { @held_arrows.add(heading) }
  @pointer = Pointer { id: keyboard_id, uv, is_pressed: was_pressed or is_button }
}

pub fn release_key(event: KeyEvent) {
  if arrow_of(event.key) is some(heading) { _ = @held_arrows.swap_remove(heading) }
  if edit @pointer is some(keys) and keys.id == keyboard_id and event.key == " " {
    keys.is_pressed = false
  }
}

// A key that's let go after the focus has left is never reported.
pub fn lose_keys() {
  @held_arrows = Set()
  if @pointer?.id == keyboard_id { @pointer = none }
}

fn follow_arrows(lens: Lens, seconds: F32) {
  var way = Vec2.zero()
  for heading in @held_arrows { way += heading.vector() }
  if edit @pointer is some(keys) and keys.id == keyboard_id {
    speed = if keys.is_pressed { hand.trailing_speed } else { keyboard_speed }
    moved = keys.uv + way.normalize_or_zero() * (speed * seconds) / lens.span()
    keys.uv = moved.map(shading.saturate)
  }
}

// A browser may take its GPU away, as after a long sleep, and then have none for a while.
task find_gpu {
  loop {
    @has_gpu = await gpu.start()
    if @has_gpu == true {
      await gpu.lost()
      @has_gpu = none
    }

    await sleep(2s)
  }
}

// Nothing is kept on the GPU between frames, so the game only pauses while the GPU is away.
pub fn play(canvas: HTMLCanvasElement) {
  var game = Game(), zoom = Zoom {}
  var last_frame = await Window.next_frame(), unspent = step_seconds / 4.0
  loop {
    now = await Window.next_frame()

    // Steps are all the same length. A hidden tab gets no frames, so the gap is limited.
    unspent = min(unspent + (now - last_frame) / 1000.0, 6.25 * step_seconds)
    last_frame = now
    if @has_gpu != true { continue }

    graphics.resize_to_display(canvas)
    pixels = vec2(F32(canvas.width), F32(canvas.height))
    lens = zoom.lens(pixels)
    @is_turned = lens.is_turned
    for input in replace(edit @inputs, []) {
      match input {
        :order(order) => game.obey(order)
        :press(uv) => game.obey(:press(lens.point_under(uv)))
      }
    }

    if @is_paused { unspent = 0.0 }
    while unspent >= step_seconds {
      follow_arrows(lens, F32(step_seconds))
      touch = @pointer.map(it => Touch { at: lens.point_under(it.uv), is_pressed: it.is_pressed })
      game.step(touch, F32(step_seconds))
      zoom.follow(game.round.shown_center, @is_close_up, F32(step_seconds))
      unspent -= step_seconds
    }

    publish(Status.of(game))
    scene.draw(canvas, game.round, lens)
  }
}

fn publish(now: Status) {
  has_just_arrived = now.has_arrived() and @latest?.has_arrived() != true
  if has_just_arrived and not now.was_helped { records.enter(now) }
  @latest = now
}
